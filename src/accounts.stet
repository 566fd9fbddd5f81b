// Joining, logging in, and appointing and listing moderators.
import error
import json { Json }
import sql { Row }
import unicode
import server/account
import server/db { Page, Tx }
import server/http { Anyone, NoLimit, Request, Response, SignedIn }
import server/members
import server/members_sql
import server/verbs { Verbs }
import ./access { Admin, Role }
import ./database { accounts }
import ./fields { Paging }
import ./queries

pub fn add_routes(edit router: http.Router<Text>) {
  // These hash a password, so they get a longer time limit.
  router.with(members.slow, group => {
    group.write("POST /join", join)
    group.write("POST /login", log_in)
    group.write("POST /password", change_password)
  })

  router.write("POST /logout", log_out)
  queries.add_read(edit router, "GET /moderators", list_moderators)
  router.change("PUT /moderators/:id", appoint)
  router.change("DELETE /moderators/:id", dismiss)
}

// server/members limits the rate of these two itself.
fn join(_: Anyone<NoLimit>, request: Request) -> Response {
  error.check(not mixes_alphabets(members.login_in(request, "name").name), code: "bad_name")
  members.sign_up_by_name(request, accounts)
}

// Many Cyrillic and Greek letters look like Latin ones, so such a name could pass for another.
fn mixes_alphabets(name: Str) -> Bool {
  has_letter(name, :latin) and (has_letter(name, :cyrillic) or has_letter(name, :greek))
}

fn has_letter(name: Str, script: unicode.Script) -> Bool {
  name.char_list().any(c => unicode.is_letter(c) and unicode.script(c) == script)
}

fn log_in(_: Anyone<NoLimit>, request: Request) -> Response {
  members.log_in_by_name(request, accounts)
}

fn log_out(caller: SignedIn<Text>, request: Request) -> Response {
  members.log_out(request, caller, accounts)
}

data PasswordChange is Json { password: account.Password, new_password: account.Password }

fn change_password(caller: SignedIn<Text>, request: Request, change: PasswordChange) -> Response {
  members.new_password(
    request,
    caller,
    change.password,
    change.new_password,
    accounts,
    (_, member) => { member.to_response() },
  )
}

data Listed is Json, Row { id: Text, name: Text }

// A member's id begins with the time at which they joined.
fn list_moderators(_: Admin, paging: Paging) -> Page<Listed> {
  ids = moderator_ids()
  db.page<Listed>(access.names().where("id = any({ids})"), "id", paging.page())
}

// Our statements can't see a member's role, so this goes through all of the members.
fn moderator_ids() -> List<Text> {
  var ids = List<Text>(), after = ""
  loop {
    batch = members_sql.list(after, limit: 1_000)
    for member in batch.items {
      if member.role == Int(Role.moderator) { ids.push(member.id) }
    }

    after = batch.next else return ids
  }
}

fn appoint(admin: Admin, edit tx: Tx, id: Str) { set_role(admin, edit tx, id, :moderator) }

fn dismiss(admin: Admin, edit tx: Tx, id: Str) { set_role(admin, edit tx, id, :player) }

fn set_role(admin: Admin, edit tx: Tx, id: Str, role: Role) {
  if id == admin.id {
    fail error.forbidden("An admin can't lower their own role.", code: "own_role")
  }

  members.set_role(edit tx, id, Int(role), members.as_staff(admin), accounts)
}
