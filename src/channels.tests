import keys
import tasks
import server/db { Db }
import server/scenarios { Reply, TestClient, wait }
import ./desk { add_file, files_of, new_channel, new_editor, new_files, signed_in, with_server }

with scenarios
with Keys, keys.KeyChecks = desk.fake_keys()

test "channels are added and listed, each with a name of its own" {
  with_server(() => {
    editor = signed_in("admin")
    expect editor.post("/channels", `{"name":"One"}`).status() == 201
    expect editor.post("/channels", `{"name":"One"}`).status() == 409
    expect editor.post("/channels", `{"name":" "}`).status() == 400

    listed = editor.get("/channels")
    expect listed.int_at("items.size") == 1 and listed.text_at("items.0.name") == "One"
  })
}

// Runs `meanwhile` with the first channels locked, as they are while other copies of the server
// merge them.
fn with_channels_locked(count: Int, meanwhile: fn()) {
  with db.Pool = db.new_pool(), Db = desk.second_connection() {
    db.transaction_no_retry(tx => {
      for id in 1..=count { _ = lock(edit tx, id) }
      meanwhile()
    }) catch e {
      panic("{e}")
    }
  }
}

// Changes the first channel and then stalls for ten minutes, as a frozen copy does whose
// transaction isn't idle. Returns whether the change was saved. It's for stalls.tests, which can't
// call `lock` itself.
pub fn stall_in_a_change(is_by_server: Bool) -> Bool {
  with db.Pool = db.new_pool(), Db = desk.second_connection() {
    db.transaction_no_retry(tx => {
      channel = if is_by_server { lock(edit tx, 1) } else { Locked { id: 1, revision: 0 } }
      mark_stale(edit tx, channel)
      wait(10m)
    }) catch _ {
      return false
    }
  }

  true
}

test "merges that are waiting for one channel don't hold up another" {
  with_server(() => {
    editor = signed_in("admin")
    (busy, other) = (new_channel(editor, "One"), new_channel(editor, "Two"))
    (_, statuses) = tasks.all(
      () => with_channels_locked(1, () => {
        wait(2s)
        expect editor.with_timeout(2s).get("{other}/timeline").end is :status(200)
      }),
      () => {
        wait(1s)
        tasks.map_index(20, _ => editor.post("{busy}/merge", "").status())
      },
    )

    expect statuses.all(status => status == 200)
  })
}

test "merges of many channels leave connections for reading" {
  with_server(() => {
    editor = signed_in("admin")
    busy = List.filled_by(20, i => new_channel(editor, "Channel {i}"))
    (_, statuses) = tasks.all(
      () => with_channels_locked(busy.size, () => {
        wait(2s)
        expect editor.with_timeout(2s).get("{busy[0]}/timeline").end is :status(200)
      }),
      () => {
        wait(1s)
        tasks.map_index(busy.size, i => editor.post("{busy[i]}/merge", "").status())
      },
    )

    expect statuses.all(status => status == 200)
  })
}

test "an editor who is removed while their change waits its turn changes nothing" {
  with_server(() => {
    (ann, admin) = (new_editor("ann"), signed_in("admin"))
    channel = new_channel(admin, "One")
    ann_id = admin.get("/editors").text_at("items.1.id")
    (_, merged, pinned) = tasks.all(
      () => with_channels_locked(1, () => {
        wait(3s)
        expect admin.delete("/editors/{ann_id}").status() == 204
      }),
      () => {
        wait(1s)
        admin.post("{channel}/merge", "")
      },
      () => {
        wait(2s)
        desk.pin(ann, channel, "Flash", "19:00", "19:10")
      },
    )

    expect merged.status() == 200 and pinned.status() == 401
    expect admin.get("{channel}/pins").int_at("items.size") == 0
  })
}

type Change =
  | add_source
  | remove_source
  | rank
  | set_delay
  | upload
  | remove_file
  | add_pin
  | remove_pin
  | merge

// Makes the change to the first channel. Its source, its file and its pin each have the id 1.
fn Change.send(self, editor: TestClient) -> Reply {
  match self {
    :add_source => editor.post("/channels/1/sources", desk.named("sports"))
    :remove_source => editor.delete("/channels/1/sources/1")
    :rank => desk.rank(editor, "/channels/1", [1])
    :set_delay => desk.set_delay(editor, "/channels/1", 1, 60)
    :upload => desk.upload(editor, files_of("/channels/1", 1), [("b.csv", "")])
    :remove_file => editor.delete("{files_of("/channels/1", 1)}/1")
    :add_pin => desk.pin(editor, "/channels/1", "Late", "22:00", "23:00")
    :remove_pin => editor.delete("/channels/1/pins/1")
    :merge => editor.post("/channels/1/merge", "")
  }
}

// The status of the first of several that are the same, and of each of the rest.
table statuses_of(change: Change) -> (Int, Int) {
  :add_source or :upload or :add_pin            => (201, 409)
  :remove_source or :remove_file or :remove_pin => (204, 404)
  :rank or :set_delay or :merge                 => (200, 200)
}

test "each kind of change waits for its own channel's lock, and holds up no other channel" {
  change = each(Change.all)
  with_server(() => {
    editor = signed_in("admin")
    (busy, other) = (new_channel(editor, "One"), new_channel(editor, "Two"))
    add_file(editor, new_files(editor, busy), "a.csv", "")
    expect desk.pin(editor, busy, "Flash", "19:00", "19:10").status() == 201

    (unlocked_at, replies) = tasks.all(
      () => {
        with_channels_locked(1, () => {
          wait(2s)
          hurried = editor.with_timeout(2s)
          expect hurried.get("{busy}/timeline").end is :status(200)
          expect desk.pin(hurried, other, "Flash", "19:00", "19:10").end is :status(201)
          wait(2s)
        })

        Clock.now()
      },
      () => {
        wait(1s)
        tasks.map_index(20, _ => (change.send(editor).status(), Clock.now()))
      },
    )

    (first, rest) = statuses_of(change)
    expect replies.map(reply => reply.0).sorted() == [first] + List.filled(19, rest)
    expect replies.all(reply => reply.1 > unlocked_at - 1s)
  })
}

// Expects a request's status, and returns the first channel's revision after it.
fn revision_after(editor: TestClient, reply: Reply, status: Int) -> Int {
  expect reply.status() == status
  editor.get("/channels").int_at("items.0.revision")
}

test "a channel's revision counts the saved changes to what a merge reads" {
  with_server(() => {
    editor = signed_in("admin")
    channel = "/channels/1"
    files = files_of(channel, 1)
    two_files: List<(Text, Text)> = [("a.csv", ""), ("b.csv", "")]
    expect revision_after(editor, editor.post("/channels", desk.named("One")), 201) == 0
    expect revision_after(editor, editor.post("{channel}/sources", desk.named("feed")), 201) == 1
    expect revision_after(editor, desk.upload(editor, files, two_files), 201) == 2
    expect revision_after(editor, desk.rank(editor, channel, [1]), 200) == 3
    expect revision_after(editor, desk.set_delay(editor, channel, 1, 0), 200) == 4
    expect revision_after(editor, editor.post("{channel}/merge", ""), 200) == 4
    expect revision_after(editor, desk.pin(editor, channel, "Flash", "19:00", "19:10"), 201) == 4
    expect revision_after(editor, editor.post("{channel}/sources", desk.named("feed")), 409) == 4
    expect revision_after(editor, editor.delete("{files}/1"), 204) == 5
    expect revision_after(editor, editor.delete("{files}/1"), 404) == 5
    expect revision_after(editor, editor.delete("{channel}/sources/1"), 204) == 6
  })
}
