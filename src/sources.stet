// Each channel's sources, their ranking and their delays.
import error
import json { Json }
import sql { Row }
import server/db { Tx }
import server/http { Created, SignedIn }
import server/row
import server/tables
import server/verbs { Verbs }
import ./channels { Name }
import ./merge { Rank }
import ./minutes { Delay }
import ./quota

const max_sources_per_channel = 100

pub data Source is Json, Row { id: Int, name: Text, rank: Rank, delay_minutes: Delay }

type Sources {}

Sources is tables.Shared {
  name = "source"
  fixed = ["channel_id"]
}

pub fn add_routes(edit router: http.Router<Text>) {
  router.query("GET /channels/:channel_id/sources", list_sources)
  router.write("POST /channels/:channel_id/sources", add_source)
  router.write("DELETE /channels/:channel_id/sources/:source_id", remove_source)
  router.write("PUT /channels/:channel_id/ranking", set_ranking)
  router.write("PUT /channels/:channel_id/sources/:source_id/delay", set_delay)
}

// Highest rank first.
pub fn of_channel(edit tx: Tx, channel_id: Int) -> List<Source> {
  tx.all<Source>("select * from {Sources.rows()} where channel_id = {channel_id} order by rank")
}

// Fails with 404 unless the source is that channel's.
pub fn find(edit tx: Tx, channel_id: Int, source_id: Int) -> Source {
  error.found(tx.find<Source>(Sources.rows().where("channel_id = {channel_id}"), source_id))
}

data Ranked is Json { items: List<Source> }

fn list_sources(_: SignedIn<Text>, edit tx: Tx, channel_id: Int) -> Ranked {
  channel = channels.find(edit tx, channel_id)
  Ranked { items: of_channel(edit tx, channel.id) }
}

data NewSource is Json { name: Name, delay_minutes: Delay = 0 }

// A new source is ranked last, so that it displaces nothing until an editor says so.
fn add_source(_: SignedIn<Text>, channel_id: Int, new: NewSource) -> Created<Source> {
  channels.change(channel_id, (tx, channel) => {
    channels.mark_stale(edit tx, channel)
    others = of_channel(edit tx, channel.id)
    if others.any(other => other.name == new.name) {
      fail error.conflict("The channel already has a source of that name.", code: "name_taken")
    }

    if others.size >= max_sources_per_channel {
      fail error.conflict("A channel can have {max_sources_per_channel} sources.", code: "quota")
    }

    Created(row.required(tx.execute_one<Source>("""
      insert into {Sources.rows()} (channel_id, name, rank, delay_minutes)
      values ({channel.id}, {new.name}, {others.size + 1}, {new.delay_minutes}) returning *
      """)))
  })
}

fn remove_source(_: SignedIn<Text>, channel_id: Int, source_id: Int) {
  channels.change(channel_id, (tx, channel) => {
    channels.mark_stale(edit tx, channel)
    source = find(edit tx, channel.id, source_id)
    tx.must_change("delete from {Sources.rows()} where id = {source.id}")
    tx.execute("""
      update {Sources.rows()} set rank = rank - 1
      where channel_id = {channel.id} and rank > {source.rank}
      """)
  })
}

data Ranking is Json { source_ids: List<Int> }

fn set_ranking(_: SignedIn<Text>, channel_id: Int, ranking: Ranking) -> Ranked {
  channels.change(channel_id, (tx, channel) => {
    channels.mark_stale(edit tx, channel)
    known_ids = of_channel(edit tx, channel.id).map(source => source.id)
    if ranking.source_ids.sorted() != known_ids.sorted() {
      fail error.conflict("List each of the channel's sources once.", code: "wrong_sources")
    }

    tx.execute("""
      update {Sources.rows()} set rank = array_position({ranking.source_ids}::bigint[], id)
      where channel_id = {channel.id}
      """)
    Ranked { items: of_channel(edit tx, channel.id) }
  })
}

data NewDelay is Json { delay_minutes: Delay }

// Listings keep the times that were sent, and only a merge delays them. So any delay can be undone.
fn set_delay(_: SignedIn<Text>, channel_id: Int, source_id: Int, new: NewDelay) -> Source {
  channels.change(channel_id, (tx, channel) => {
    channels.mark_stale(edit tx, channel)
    source = error.found(tx.execute_one<Source>("""
      update {Sources.rows()} set delay_minutes = {new.delay_minutes}
      where channel_id = {channel.id} and id = {source_id} returning *
      """))

    // A longer delay can bring past listings back into the window.
    quota.check_listings(edit tx, channel)
    source
  })
}
