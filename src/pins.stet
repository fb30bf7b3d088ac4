// Editors' manual corrections. Adding or removing one merges the channel in the same transaction.
import error
import json { Json }
import sql { Row }
import server/db { Tx }
import server/db_group
import server/http { Created, SignedIn }
import server/tables
import server/verbs { Verbs }
import ./channels
import ./minutes { Time }
import ./schedule { Pin }
import ./schedule_file { Title }
import ./timelines

// No statement can write this table. Only `timelines.edit_and_remerge` does, through its group.
type Pins {}

Pins is tables.Unowned {
  name = "pin"
  Public = StoredPin
}

pub fn add_routes(edit router: http.Router<Text>) {
  router.query("GET /channels/:channel_id/pins", list_pins)
  router.with(timelines.limits, group => {
    group.write("POST /channels/:channel_id/pins", add_pin)
    group.write("DELETE /channels/:channel_id/pins/:pin_id", remove_pin)
  })
}

data PinView is Json { id: Int, title: Text, start: Time, end: Time }

fn view(id: Int, pin: Pin) -> PinView {
  PinView {
    id,
    title: pin.title,
    start: Time { minute: pin.start_minute },
    end: Time { minute: pin.end_minute },
  }
}

data StoredPin is Row { id: Int, channel_id: Int, pin: Pin }
data PinList is Json { items: List<PinView> }

fn list_pins(_: SignedIn<Text>, edit tx: Tx, channel_id: Int) -> PinList {
  channel = channels.find(edit tx, channel_id)
  found = tx.all<StoredPin>(
    "select * from {Pins.readable()} where channel_id = {channel.id} order by start_minute"
  )
  PinList { items: found.map(stored => view(stored.id, stored.pin)) }
}

data NewPin is Json { title: Title, start: Time, end: Time }

fn add_pin(_: SignedIn<Text>, channel_id: Int, new: NewPin) -> Created<PinView> {
  // It adds the pin that was asked for.
  claim if succeeds { timelines.edit_and_remerge returned _ }
  claim before timelines.edit_and_remerge(_, _, change) {
    change is some(:add(_, added))
      and added.title == new.title
      and added.start_minute == new.start.minute
      and added.end_minute == new.end.minute
  }

  span = minutes.between(new.start, new.end) else fail error.bad_request("end: must be after start")
  pin = Pin { title: new.title, start_minute: span.start, end_minute: span.end }
  channels.change(channel_id, (tx, channel) => {
    id = db_group.next_id(edit tx, "pin (id)")
    _ = timelines.edit_and_remerge(edit tx, channel, :add(id, pin))
    Created(view(id, pin))
  })
}

fn remove_pin(_: SignedIn<Text>, channel_id: Int, pin_id: Int) {
  // It removes the pin that was asked for, and no other.
  claim if succeeds { timelines.edit_and_remerge returned _ }
  claim before timelines.edit_and_remerge(_, _, change) { change == some(:remove(pin_id)) }

  channels.change(channel_id, (tx, channel) => {
    _ = timelines.edit_and_remerge(edit tx, channel, :remove(pin_id))
  })
}
