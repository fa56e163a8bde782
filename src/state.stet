// The stored data, and the rules that every change to it has to pass.
part invariants

import server/private_rows { Private }
import server/saved_state { Tx }
import server/store
import ./roster { Roster, Student }
import ./turns
import ./uploads { Upload }
import ./word_list { WordList }

// A college's short name in paths, such as "nit-trichy".
pub type CollegeCode = Text
  where is_college_code(it), "must be 1 to 40 lower-case letters, digits and hyphens"

fn is_college_code(code: Str) -> Bool {
  1 <= code.size <= 40 and code.bytes.all(byte => byte is 'a'..='z' | '0'..='9' | '-')
}

pub type CollegeName = Text where not it.is_blank() and it.size <= 200, "must be 1 to 200 bytes"
pub data College { name: CollegeName }

// The role in server/members of the firm's admin.
pub const admin_role = 1

// What an account is for. An officer's role holds their college's code. The admin has no Role.
pub type Role = recruiter | officer(Text)

pub type State {
  pub roles: store.Table<Text, Role> = store.Table(),        // by member id
  pub colleges: store.Table<Text, College> = store.Table(),  // by code

  // By college and `Student.key`.
  pub students: store.Table<(Text, Text), Private<Student>> = store.Table(),

  // By college and id, which is in the order of upload.
  pub files: store.Table<(Text, Text), Private<Upload>, store.InMemory, FileIndexes> =
    store.Table(),

  // By college. One that has never saved a list has no row.
  pub ignored_words: store.Table<Text, Private<WordList>> = store.Table(),
  pub saved_turns: turns.Saved = store.Table(),
}

pub State is store.Tables

pub data FileIndexes {
  // the college, and the key of the student that it's linked to
  student: store.Index<(Text, Text)>,
  content: store.Index<(Text, Text, Text)>,  // the college, the hash and the filename
  waiting: store.Index<(Text, Text)>,  // the college and the sender, of a file that's in review
}

pub FileIndexes is store.Indexes<(Text, Text), Private<Upload>> {
  fn add_keys(edit self, key: (Text, Text), stored: Private<Upload>) {
    upload = stored.read_for_index(@student)
    if upload.filing.student() is some(student) { @student.add((key.0, student)) }
    @content.add_unique((key.0, upload.content.sha256, upload.filing.filename))
    if upload.filing.sender is some(sender) and upload.filing.status() is :review {
      @waiting.add((key.0, Text(sender)))
    }
  }
}

pub const database = saved_state.Database<State>.new()

pub State is saved_state.Stored {
  keeps_members = true
  keeps_files = true

  fn rules(before: State, after: State, edit tx: Tx) {
    // A new table won't compile until it's listed here.
    State { roles, colleges, students, files, ignored_words, saved_turns } = after

    by_admin = colleges.all_changes(before.colleges, (_, _, _) => tx.role >= admin_role)
      and roles.all_changes(before.roles, (_, _, _) => tx.role >= admin_role)
    kept_admin_only = tx.keeps_rule("only the admin changes colleges and roles", by_admin)
    proved require kept_admin_only

    own_students = students.all_changes(before.students, ((college, _), _, row) => {
      may_save(before.roles.get(tx.user_id), college, row?.owner)
    })

    own_files = files.all_changes(before.files, ((college, _), _, row) => {
      may_save(before.roles.get(tx.user_id), college, row?.owner)
    })

    kept_officers_only = tx.keeps_rule(
      "only a college's officers change its roster and files",
      own_students and own_files,
    )
    proved require kept_officers_only

    own_words = ignored_words.all_changes(before.ignored_words, (college, _, row) => {
      may_save(before.roles.get(tx.user_id), college, row?.owner)
    })

    kept_own_words = tx.keeps_rule("only a college's officers change its ignored words", own_words)
    proved require kept_own_words

    // A link can be broken by saving a file or by removing a student.
    links_hold = files.all_changes(before.files, ((college, _), _, row) => {
      row is not some(stored)
        or stored.read(private_rows.read_as(college))?.filing.student() is not some(student)
        or students.has((college, student))
    })
      and students.all_changes(before.students, (key, _, row) => {
        row is not none or files.count_by(it => it.student, key) == 0
      })

    tx.guard_rule("a file is linked only to a student on its own college's roster", links_hold)

    keeps_students = students.all_changes(before.students, ((college, _), _, row) => {
      row is not none or students.count_under(college) > 0
    })

    tx.guard_rule("a college that has students is never left with none", keeps_students)

    is_in_turn = students.all_changes(before.students, ((college, _), _, _) => {
      turns.has_advanced(before.saved_turns, saved_turns, college, :roster)
    })
      and ignored_words.all_changes(before.ignored_words, (college, _, _) => {
        turns.has_advanced(before.saved_turns, saved_turns, college, :ignored_words)
      })

    tx.guard_rule("a roster or a list is replaced only by a later one", is_in_turn)

    // A new list of ignored words counts as a roster update.
    keeps_roster = students.all_changes(before.students, (_, _, _) => false)
      and ignored_words.all_changes(before.ignored_words, (_, _, _) => false)
    keeps_decisions = files.all_changes(before.files, ((college, _), old_row, new_row) => {
      reader = private_rows.read_as(college)
      old_row?.read(reader)?.filing.decision == new_row?.read(reader)?.filing.decision
    })

    kept_decisions =
      tx.keeps_rule("a roster update changes no decision", keeps_roster or keeps_decisions)
    proved require kept_decisions

    keeps_files = files.all_changes(before.files, ((college, _), old_row, new_row) => {
      reader = private_rows.read_as(college)
      match (old_row?.read(reader), new_row?.read(reader)) {
        (some(was), some(now)) => now.is_same_file(was)
        (some(_), none) => keeps_roster
        (none, _) => true
      }
    })

    kept_files =
      tx.keeps_rule("a file is never overwritten, or lost to a roster update", keeps_files)
    proved require kept_files

    keeps_senders = files.all_changes(before.files, ((college, _), old_row, new_row) => {
      reader = private_rows.read_as(college)
      first = old_row?.read(reader)?.filing.sender
      first is none or new_row is none or new_row?.read(reader)?.filing.sender == first
    })

    kept_senders = tx.keeps_rule("a file's first sender stays", keeps_senders)
    proved require kept_senders

    // These would take too long to check at each change, so they're only proved.
    if not tx.skips_proof {
      proved require if before.has_true_keys() { after.has_true_keys() }
      proved require if before.has_true_keys() and before.has_current_verdicts() {
        after.has_current_verdicts()
      }

      proved require if before.has_true_keys() and before.has_current_links() {
        after.has_current_links()
      }

      proved require if before.has_true_keys() { after.passes_no_file_on(before) }
    }
  }
}

// Whether `role` may save a row of `owner`'s under a college's key. A removed row has no owner.
fn may_save(role: Role?, college: Str, owner: Text?) -> Bool {
  role is some(:officer(own)) and own == college and (owner is none or owner == some(own))
}
