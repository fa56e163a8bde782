// The stored data, and the rules that every change to it has to pass.
import server/private_rows { Private }
import server/saved_state { Tx }
import server/store
import ./roster { Student }

// A college's short name in paths, such as "nit-trichy".
pub type CollegeCode = Text
  where is_college_code(it), "must be 1 to 40 lower-case letters, digits and hyphens"

fn is_college_code(code: Str) -> Bool {
  1 <= code.size <= 40 and code.bytes.all(byte => byte is 'a'..='z' | '0'..='9' | '-')
}

pub type CollegeName = Text where not it.is_blank() and it.size <= 200, "must be 1 to 200 bytes"
pub data College { name: CollegeName }

// The role in server/members of the firm's admin.
pub const admin_role = 1

// What an account is for. An officer's role holds their college's code. The admin has no Role.
pub type Role = recruiter | officer(Text)

pub type State {
  pub roles: store.Table<Text, Role> = store.Table(),        // by member id
  pub colleges: store.Table<Text, College> = store.Table(),  // by code

  // By college and `Student.key`.
  pub students: store.Table<(Text, Text), Private<Student>> = store.Table(),
}

pub State is store.Tables

pub const database = saved_state.Database<State>.new()

pub State is saved_state.Stored {
  keeps_members = true

  fn rules(before: State, after: State, edit tx: Tx) {
    // A new table won't compile until it's listed here.
    State { roles, colleges, students } = after

    by_admin = colleges.all_changes(before.colleges, (_, _, _) => tx.role >= admin_role)
      and roles.all_changes(before.roles, (_, _, _) => tx.role >= admin_role)
    tx.guard_rule("only the admin changes colleges and roles", by_admin)

    own_students = students.all_changes(before.students, ((college, _), _, row) => {
      may_save(before.roles.get(tx.user_id), college, row?.owner)
    })

    tx.guard_rule("only a college's officers change its roster", own_students)
  }
}

// Whether `role` may save a row of `owner`'s under a college's key. A removed row has no owner.
fn may_save(role: Role?, college: Str, owner: Text?) -> Bool {
  role is some(:officer(own)) and own == college and (owner is none or owner == some(own))
}
