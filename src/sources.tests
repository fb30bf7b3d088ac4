import keys
import tasks
import server/scenarios { TestClient }
import ./desk { new_channel, new_source, rank, signed_in, with_server }

with scenarios
with Keys, keys.KeyChecks = desk.fake_keys()

fn ranking_of(editor: TestClient, channel: Str) -> Text {
  desk.listed(editor, "{channel}/sources", ["rank", "name"])
}

test "a new source comes last, and editors reorder and remove sources" {
  with_server(() => {
    editor = signed_in("admin")
    channel = new_channel(editor, "One")
    [feed, region, sports] = ["feed", "region", "sports"].map(
      name => new_source(editor, channel, name)
    ) else panic("there are three")
    expect ranking_of(editor, channel) == "1 feed, 2 region, 3 sports"
    expect editor.post("{channel}/sources", `{"name":"feed"}`).status() == 409

    expect rank(editor, channel, [sports, feed, region]).status() == 200
    expect ranking_of(editor, channel) == "1 sports, 2 feed, 3 region"

    expect editor.delete("{channel}/sources/{sports}").status() == 204
    expect ranking_of(editor, channel) == "1 feed, 2 region"
  })
}

test "ranking or removing a source leaves other channels' ranks alone" {
  with_server(() => {
    editor = signed_in("admin")
    (channel, other) = (new_channel(editor, "One"), new_channel(editor, "Two"))
    (feed, sports) = (new_source(editor, channel, "feed"), new_source(editor, channel, "sports"))
    for name in ["feed", "region", "sports"] { _ = new_source(editor, other, name) }

    expect rank(editor, channel, [sports, feed]).status() == 200
    expect editor.delete("{channel}/sources/{sports}").status() == 204
    expect ranking_of(editor, channel) == "1 feed"
    expect ranking_of(editor, other) == "1 feed, 2 region, 3 sports"
  })
}

test "a ranking has to list exactly the channel's own sources" {
  with_server(() => {
    editor = signed_in("admin")
    (channel, other) = (new_channel(editor, "One"), new_channel(editor, "Two"))
    (feed, sports) = (new_source(editor, channel, "feed"), new_source(editor, channel, "sports"))
    foreign = new_source(editor, other, "feed")
    expect rank(editor, channel, []).status() == 409
    expect rank(editor, channel, [sports]).status() == 409
    expect rank(editor, channel, [sports, sports]).status() == 409
    expect rank(editor, channel, [sports, feed, feed]).status() == 409
    expect rank(editor, channel, [sports, foreign]).status() == 409
    expect editor.delete("{channel}/sources/{foreign}").status() == 404
    expect editor.get("/channels/99/sources").status() == 404
    expect ranking_of(editor, channel) == "1 feed, 2 sports"
  })
}

test "sources that are added at once get different ranks, up to the quota" {
  with_server(() => {
    editor = signed_in("admin")
    channel = new_channel(editor, "One")
    for i in 4..max_sources_per_channel { _ = new_source(editor, channel, "early {i}") }
    statuses = tasks.map_index(5, i => {
      editor.post("{channel}/sources", desk.named("late {i}")).status()
    })

    expect statuses.sorted() == [201, 201, 201, 201, 409]
    expect editor.get("{channel}/sources").int_at("items.99.rank") == 100
  })
}
