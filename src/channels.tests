import keys
import tasks
import server/db { Db }
import server/scenarios { wait }
import server/test_db
import ./desk { new_channel, signed_in, with_server }

with scenarios
with Keys, keys.KeyChecks = desk.fake_keys()

test "channels are added and listed, each with a name of its own" {
  with_server(() => {
    editor = signed_in("admin")
    expect editor.post("/channels", `{"name":"One"}`).status() == 201
    expect editor.post("/channels", `{"name":"One"}`).status() == 409
    expect editor.post("/channels", `{"name":" "}`).status() == 400

    listed = editor.get("/channels")
    expect listed.int_at("items.size") == 1 and listed.text_at("items.0.name") == "One"
  })
}

// Runs `meanwhile` with the first channel locked, as it is while another copy of the server merges
// it.
fn with_first_channel_locked(meanwhile: fn()) {
  var other_copy = test_db.of_scene()
  other_copy.idle_transaction_timeout = none
  with db.Pool = db.new_pool(), Db = other_copy {
    db.transaction_no_retry(tx => {
      _ = lock(edit tx, 1)
      meanwhile()
    }) catch e {
      panic("{e}")
    }
  }
}

test "merges that are waiting for one channel don't hold up another" {
  with_server(() => {
    editor = signed_in("admin")
    (busy, other) = (new_channel(editor, "One"), new_channel(editor, "Two"))
    (_, statuses) = tasks.all(
      () => with_first_channel_locked(() => {
        wait(2s)
        expect editor.with_timeout(2s).get("{other}/timeline").end is :status(200)
      }),
      () => {
        wait(1s)
        tasks.map_index(20, _ => editor.post("{busy}/merge", "").status())
      },
    )

    expect statuses.all(status => status == 200)
  })
}
