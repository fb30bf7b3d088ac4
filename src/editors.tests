import keys
import server/scenarios { anonymous, as_user, kill, start }
import ./desk { login_of, new_editor, signed_in, with_server }

with scenarios
with Keys, keys.KeyChecks = desk.fake_keys()

test "a session outlasts a restart, and ends at logout" {
  with_server(() => {
    ann = new_editor("ann")
    expect anonymous().get("/channels").status() == 401
    expect anonymous().post("/login", `{"name":"ann","password":"a wrong guess"}`).status() == 401

    kill()
    start([])
    expect ann.get("/channels").status() == 200
    expect ann.post("/logout", "").status() == 204
    expect ann.get("/channels").status() == 401
  })
}

test "only the admin adds and removes editors" {
  with_server(() => {
    (ann, admin) = (new_editor("ann"), signed_in("admin"))
    listed = admin.get("/editors")
    (admin_id, ann_id) = (listed.text_at("items.0.id"), listed.text_at("items.1.id"))
    expect anonymous().post("/editors", login_of("bo")).status() == 401
    expect ann.post("/editors", login_of("bo")).status() == 403
    expect ann.get("/editors").status() == 403
    expect ann.delete("/editors/{admin_id}").status() == 403
    expect admin.post("/editors", login_of("ann")).status() == 409
    expect admin.delete("/editors/{admin_id}").status() == 403

    expect admin.delete("/editors/{ann_id}").status() == 204
    expect ann.get("/channels").status() == 401
    expect anonymous().post("/login", login_of("ann")).status() == 401
  })
}

test "a new password ends the old one and its sessions" {
  with_server(() => {
    ann = new_editor("ann")
    changed = ann.post("/password", `{"password":"ann's password","new_password":"only ann knows"}`)
    expect as_user("ann").with_login(changed).get("/channels").status() == 200
    expect ann.get("/channels").status() == 401
    expect anonymous().post("/login", login_of("ann")).status() == 401
    expect anonymous().post("/login", `{"name":"ann","password":"only ann knows"}`).status() == 200
  })
}
