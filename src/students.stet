// The routes by which an officer keeps their college's roster, and sees who has a resume.
import error
import json { Json }
import server/http { Request, Response, SignedIn }
import server/private_rows { Private }
import server/verbs { Verbs }
import ./access { Officer }
import ./addresses { Address }
import ./marks { Marks }
import ./paging
import ./rematching { Replacement, Stored }
import ./revisions
import ./roster { Entry, Roster, Student }
import ./state { database, State }
import ./turns { Subject, Turns }
import ./words
import ./roster_changes
import ./roster_csv

pub fn add_routes(edit router: http.Router<Text>) {
  router.with(rematching.route_limits(), group => {
    group.write("PUT /colleges/:college/roster", put_roster)
  })

  router.read("GET /colleges/:college/students", list)
  router.read("GET /colleges/:college/students/:roll", show)
}

data RosterChange is Json { students: Int, added: Int, removed: Int, changed: Int }

fn put_roster(caller: SignedIn<Text>, request: Request, college: Str, body: http.Body) -> Response {
  turn = Turns.next()
  _ = access.officer(database.state(), caller.id, college)  // A stranger's file isn't parsed.
  students = request.compute(() => Frozen.of(roster_csv.read(body.bytes)))
  rematching.save(caller, request, college, NewRoster { students }, turn)
}

data NewRoster { students: Frozen<List<Student>> }

NewRoster is Replacement {
  fn subject(self) -> Subject { :roster }

  fn roster(self, state: State, officer: Officer) -> Roster {
    Roster(@students, officer.ignored_words(state))
  }

  fn is_out_of_date(self, state: State, officer: Officer, roster: Roster) -> Bool {
    officer.ignored_words(state) != roster.ignored_words
  }

  fn store(self, edit state: State, officer: Officer, roster: Roster) -> Stored {
    taken_over = taken_over_rolls(state, officer, roster)
    Stored { reply: http.json_of(200, replace_students(edit state, officer, roster)), taken_over }
  }
}

fn taken_over_rolls(state: State, officer: Officer, roster: Roster) -> Set<Text> {
  // It has every roll number that will have changed hands once this roster is stored.
  claim every after: State, roll: Text {
    if state.has_true_keys()
        and after.has_roster(officer.college(), roster)
        and after.has_changed_hands(state, officer.college(), roll) {
      result.has(roll)
    }
  }

  roster_changes.taken_over(roster, officer.students(state))
}

fn replace_students(edit state: State, officer: Officer, roster: Roster) -> RosterChange {
  claim if (old state).has_true_keys() { state.has_roster(officer.college(), roster) }
  claim state.changes_only_students_of(old state, officer.college())

  spec college = officer.college()
  spec is_valid = state.has_true_keys()
  var left_out = Map.of(officer.students(state), student => (student.key(), student))
  var change = RosterChange { students: roster.entries.size, added: 0, removed: 0, changed: 0 }
  prove if is_valid {
    every key: Text { left_out.get(key) == state.student(college, key) }
  }

  for at, entry in roster.entries {
    invariant state.changes_only_students_of(old state, college)
    invariant if is_valid {
      every key: Text {
        if left_out.has(key) or roster.find(key) is none {
          left_out.get(key) == state.student(college, key)
        }
      }
    }

    invariant if is_valid {
      every done in roster.entries[..at] {
        not left_out.has(done.key) and state.student(college, done.key) == some(done.student)
      }
    }

    Entry { student, key, .. } = entry
    match left_out.swap_remove(key) {
      none => change.added += 1
      some(before) if before != student => change.changed += 1
      some(_) => continue
    }

    state.students.put(officer.key(key), Private(officer.college(), student))
  }

  for key, _ in left_out {
    invariant state.changes_only_students_of(old state, college)
    invariant if is_valid {
      every other: Text {
        _rest.has(other) or state.student(college, other) == roster.find(other)?.student
      }
    }

    state.students.remove(officer.key(key))
  }

  change.removed = left_out.size
  change
}

data StudentSummary { roll: Text, name: Text, revisions: Int, emails: List<Address>, waiting: Int }
data StudentList { students: List<StudentSummary>, next: Text? }
StudentList is Json { writes_null = true }

// `missing` picks the students who have no resume, or those who have one.
data StudentFilter is http.Query { missing: Bool?, from: Text = "", limit: paging.PageSize = 200 }

fn list(
  caller: SignedIn<Text>,
  request: Request,
  college: Str,
  wanted: StudentFilter,
) -> StudentList {
  database.read(request, state => {
    officer = access.officer(state, caller.id, college)
    rows = state.students.all().under(officer.college())
    page = rows.page<StudentSummary>(wanted.from, wanted.limit, (key, stored) => {
      count = state.files.count_by(it => it.student, key)
      if wanted.missing is some(is_missing) and is_missing != (count == 0) { return none }
      student = officer.open(stored)
      StudentSummary {
        roll: student.roll,
        name: student.name,
        revisions: count,
        emails: student.emails,
        waiting: officer.waiting_count(state, student),
      }
    })

    StudentList { students: page.items, next: page.next }
  })
}

data RevisionView { id: Text, filename: Text, uploaded_at: Moment, is_current: Bool, marks: Marks }

data StudentView is Json {
  roll: Text,
  name: Text,
  revisions: List<RevisionView>,
  emails: List<Address>,
  waiting: Int,
}

fn show(caller: SignedIn<Text>, request: Request, college: Str, roll: Str) -> StudentView {
  database.read(request, state => {
    officer = access.officer(state, caller.id, college)
    key = words.roll_key(roll)
    student = officer.open(error.found(state.students.get(officer.key(key))))
    files = officer.revisions(state, key)
    current_id = revisions.current(files)?.id
    StudentView {
      roll: student.roll,
      name: student.name,
      revisions: revisions.current_first(files).map(revision => RevisionView {
        id: revision.id,
        filename: revision.upload.filing.filename,
        uploaded_at: revision.upload.uploaded_at,
        is_current: current_id == some(revision.id),
        marks: revision.upload.filing.assessment.marks,
      }),
      emails: student.emails,
      waiting: officer.waiting_count(state, student),
    }
  })
}
