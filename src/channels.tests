import keys
import server/scenarios
import ./desk { signed_in, with_server }

with scenarios
with Keys, keys.KeyChecks = desk.fake_keys()

test "channels are added and listed, each with a name of its own" {
  with_server(() => {
    editor = signed_in("admin")
    expect editor.post("/channels", `{"name":"One"}`).status() == 201
    expect editor.post("/channels", `{"name":"One"}`).status() == 409
    expect editor.post("/channels", `{"name":" "}`).status() == 400

    listed = editor.get("/channels")
    expect listed.int_at("items.size") == 1 and listed.text_at("items.0.name") == "One"
  })
}
