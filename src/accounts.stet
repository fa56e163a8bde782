// Logging in, and the accounts that the admin makes. Nobody signs up by themselves.
import error
import json { Json }
import server/account
import server/http { Anyone, Created, NoLimit, Reply, Request, Response, SignedIn, Staff }
import server/members
import server/verbs { Verbs }
import ./state { database, Role }

pub fn add_routes(edit router: http.Router<Text>) {
  router.write("POST /logout", log_out)
  router.read("GET /accounts", list)
  router.write("DELETE /accounts/:id", remove)

  // These hash a password, so they get a longer time limit.
  router.with(members.slow, group => {
    group.write("POST /login", log_in)
    group.write("POST /password", change_password)
    group.write("POST /accounts", create)
  })
}

// server/members limits the rate of logins itself.
fn log_in(_: Anyone<NoLimit>, request: Request) -> Response {
  members.log_in_by_name(request, database)
}

fn log_out(caller: SignedIn<Text>, request: Request) -> Response {
  members.log_out(request, caller, database)
}

data NewPassword is Json { old_password: account.Password, new_password: account.Password }

fn change_password(caller: SignedIn<Text>, request: Request, given: NewPassword) -> Response {
  members.new_password(
    request,
    caller,
    given.old_password,
    given.new_password,
    database,
    (_, member) => member.to_response(),
  )
}

type RoleName = recruiter | officer
data NewAccount is Json { name: Text, password: Text, role: RoleName, college: Text? }
data AccountView is Json { id: Text, name: Text, role: RoleName, college: Text? }
data AccountList is Json { accounts: List<AccountView> }

fn view(id: Str, name: Str, role: Role) -> AccountView {
  match role {
    :recruiter => AccountView { id, name, role: :recruiter, college: none }
    :officer(college) => AccountView { id, name, role: :officer, college }
  }
}

fn create(admin: Staff<Text>, request: Request, new: NewAccount) -> Response {
  role: Role = match (new.role, new.college) {
    (:recruiter, none) => :recruiter
    (:officer, some(college)) => :officer(college)
    else => fail error.bad_request("an officer needs a college, and a recruiter can't have one")
  }

  password = members.hash_password(new.password, database)
  database.write(request, admin, (state, tx) => {
    if role is :officer(college) and not state.colleges.has(college) {
      fail error.bad_request("there is no such college")
    }

    member = members.add_account(edit tx, new.name, password, database).to_member()
    state.roles.insert(member.id, role)
    Created(view(member.id, member.name, role)).respond()
  })
}

fn list(_: Staff<Text>, request: Request) -> AccountList {
  roles = database.read(request, state => state.roles.all().to_list())
  everyone = database.members()

  // An account that's removed between those two reads is left out.
  AccountList {
    accounts: roles.filter_map(((id, role)) => view(id, (try everyone.get(id)).name, role)),
  }
}

// What an officer uploaded and decided belongs to their college, and stays.
fn remove(admin: Staff<Text>, request: Request, id: Str) -> Response {
  database.write(request, admin, (state, tx) => {
    _ = error.found(state.roles.get(id))
    members.remove_account(edit tx, id, members.as_staff(admin), database)
    state.roles.remove(id)
    http.empty(204)
  })
}
