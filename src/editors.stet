// Editors' accounts and sessions. Nobody joins by themselves: the admin adds and removes editors.
import json { Json }
import server/account
import server/auth
import server/db { Page, Tx }
import server/http { Anyone, Created, NoLimit, Request, Response, SignedIn, Staff }
import server/members { Member }
import server/members_sql
import server/verbs { Verbs }

// An editor's role is 0.
pub const admin_role = 1

const accounts = members_sql.Accounts {}

pub fn add_first_admin() {
  members.add_admin_from_env("ADMIN_NAME", "ADMIN_PASSWORD", accounts, role: admin_role)
}

pub fn sign_in(request: http.SignInRequest) -> auth.SignIn<Text> {
  members_sql.identify_caller(request, accounts)
}

pub fn add_routes(edit router: http.Router<Text>) {
  router.write("POST /logout", log_out)
  router.read("GET /editors", list_editors)
  router.change("DELETE /editors/:id", remove_editor)

  // These hash a password, so they get a longer time limit.
  router.with(members.slow, group => {
    group.write("POST /login", log_in)
    group.write("POST /password", change_password)
    group.write("POST /editors", add_editor)
  })
}

// server/members limits guesses itself.
fn log_in(_: Anyone<NoLimit>, request: Request) -> Response {
  members.log_in_by_name(request, accounts)
}

fn log_out(editor: SignedIn<Text>, request: Request) -> Response {
  members.log_out(request, editor, accounts)
}

fn change_password(editor: SignedIn<Text>, request: Request) -> Response {
  current = account.password_in(request)
  wanted = account.password_in(request, "new_password")
  members.new_password(request, editor, current, wanted, accounts, (_, member) => {
    member.to_response()
  })
}

data Editors is Json { items: List<Member> }

fn list_editors(_: Staff<Text>) -> Editors { Editors { items: members_sql.list().items } }

fn add_editor(_: Staff<Text>, request: Request) -> Response {
  members.sign_up(request, members.login_in(request, "name"), accounts, (_, added) => {
    added.to_member().to_response(201)
  })
}

fn remove_editor(admin: Staff<Text>, edit tx: Tx, id: Str) {
  members.remove_account(edit tx, id, members.as_staff(admin), accounts)
}
