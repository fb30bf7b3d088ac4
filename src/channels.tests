import keys
import tasks
import server/db { Db }
import server/scenarios { Reply, TestClient, wait }
import server/test_db
import ./desk { new_channel, new_source, signed_in, with_server }

with scenarios
with Keys, keys.KeyChecks = desk.fake_keys()

test "channels are added and listed, each with a name of its own" {
  with_server(() => {
    editor = signed_in("admin")
    expect editor.post("/channels", `{"name":"One"}`).status() == 201
    expect editor.post("/channels", `{"name":"One"}`).status() == 409
    expect editor.post("/channels", `{"name":" "}`).status() == 400

    listed = editor.get("/channels")
    expect listed.int_at("items.size") == 1 and listed.text_at("items.0.name") == "One"
  })
}

// Runs `meanwhile` with the first channel locked, as it is while another copy of the server merges
// it.
fn with_first_channel_locked(meanwhile: fn()) {
  var other_copy = test_db.of_scene()
  other_copy.idle_transaction_timeout = none
  with db.Pool = db.new_pool(), Db = other_copy {
    db.transaction_no_retry(tx => {
      _ = lock(edit tx, 1)
      meanwhile()
    }) catch e {
      panic("{e}")
    }
  }
}

test "merges that are waiting for one channel don't hold up another" {
  with_server(() => {
    editor = signed_in("admin")
    (busy, other) = (new_channel(editor, "One"), new_channel(editor, "Two"))
    (_, statuses) = tasks.all(
      () => with_first_channel_locked(() => {
        wait(2s)
        expect editor.with_timeout(2s).get("{other}/timeline").end is :status(200)
      }),
      () => {
        wait(1s)
        tasks.map_index(20, _ => editor.post("{busy}/merge", "").status())
      },
    )

    expect statuses.all(status => status == 200)
  })
}

type Change =
  | add_source
  | remove_source
  | rank
  | upload
  | remove_file
  | add_pin
  | remove_pin
  | merge

// Makes the change to the first channel. Its source, its file and its pin each have the id 1.
fn Change.send(self, editor: TestClient) -> Reply {
  match self {
    :add_source => editor.post("/channels/1/sources", desk.named("sports"))
    :remove_source => editor.delete("/channels/1/sources/1")
    :rank => desk.rank(editor, "/channels/1", [1])
    :upload => desk.upload(editor, "/channels/1/sources/1/files", [("b.csv", "")])
    :remove_file => editor.delete("/channels/1/sources/1/files/1")
    :add_pin => desk.pin(editor, "/channels/1", "Late", "22:00", "23:00")
    :remove_pin => editor.delete("/channels/1/pins/1")
    :merge => editor.post("/channels/1/merge", "")
  }
}

// The status of the first of several that are the same, and of each of the rest.
table statuses_of(change: Change) -> (Int, Int) {
  :add_source or :upload or :add_pin            => (201, 409)
  :remove_source or :remove_file or :remove_pin => (204, 404)
  :rank or :merge                               => (200, 200)
}

test "each kind of change waits for its own channel's lock, and holds up no other channel" {
  change = each(Change.all)
  with_server(() => {
    editor = signed_in("admin")
    (busy, other) = (new_channel(editor, "One"), new_channel(editor, "Two"))
    desk.add_file(editor, busy, new_source(editor, busy, "feed"), "a.csv", "")
    expect desk.pin(editor, busy, "Flash", "19:00", "19:10").status() == 201

    (unlocked_at, replies) = tasks.all(
      () => {
        with_first_channel_locked(() => {
          wait(2s)
          hurried = editor.with_timeout(2s)
          expect hurried.get("{busy}/timeline").end is :status(200)
          expect desk.pin(hurried, other, "Flash", "19:00", "19:10").end is :status(201)
          wait(2s)
        })

        Clock.now()
      },
      () => {
        wait(1s)
        tasks.map_index(20, _ => (change.send(editor).status(), Clock.now()))
      },
    )

    (first, rest) = statuses_of(change)
    expect replies.map(reply => reply.0).sorted() == [first] + List.filled(19, rest)
    expect replies.all(reply => reply.1 > unlocked_at - 1s)
  })
}
