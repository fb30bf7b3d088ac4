import keys
import tasks
import server/scenarios { kill, start, wait }
import ./channels { stall_in_a_change }
import ./desk { new_channel, signed_in, with_server }

with scenarios
with Keys, keys.KeyChecks = desk.fake_keys()

test "a change that has stalled keeps its channel for two minutes, and then saves nothing" {
  (begins_after, restarts) = (each(0s, 50s, 119s), each(false, true))
  with_server(() => {
    editor = signed_in("admin")
    channel = new_channel(editor, "One")
    wait(begins_after)
    (is_saved, _) = tasks.all(
      () => stall_in_a_change(is_by_server: true),
      () => {
        began = Clock.now()
        wait(110s)
        if restarts {
          kill()
          start([])
        }

        expect editor.post("{channel}/sources", desk.named("feed")).status() == 201
        expect 119s <= Clock.now() - began <= 123s
      },
    )

    expect not is_saved and editor.get("/channels").int_at("items.0.revision") == 1
  })
}

test "a long transaction that isn't the server's, such as an operator's, is left alone" {
  with_server(() => {
    _ = new_channel(signed_in("admin"), "One")
    expect stall_in_a_change(is_by_server: false)
  })
}
