// The routes by which an officer keeps their college's roster.
import json { Json }
import server/http { Request, Response, SignedIn }
import server/private_rows { Private }
import server/verbs { Verbs }
import ./access { Officer }
import ./paging { Paging }
import ./roster { Student }
import ./state { database, State }

pub fn add_routes(edit router: http.Router<Text>) {
  router.with(http.Options { max_body: 5 << 20, cpu: 60s }, group => {
    group.write("PUT /colleges/:college/roster", put_roster)
  })

  router.read("GET /colleges/:college/students", list)
}

data RosterChange is Json { students: Int, added: Int, removed: Int, changed: Int }

fn put_roster(caller: SignedIn<Text>, request: Request, college: Str, body: http.Body) -> Response {
  _ = access.officer(database.state(), caller.id, college)  // A stranger's file isn't parsed.
  students = request.compute(() => roster.read_csv(body.bytes))
  database.write(request, caller, (state, tx) => {
    officer = access.officer(state, tx.user_id, college)
    http.json_of(200, replace_students(edit state, officer, students))
  })
}

fn replace_students(edit state: State, officer: Officer, students: [Student]) -> RosterChange {
  var left_out = Map.of(officer.students(state), student => (student.key(), student))
  var change = RosterChange { students: students.size, added: 0, removed: 0, changed: 0 }
  for student in students {
    key = student.key()
    match left_out.swap_remove(key) {
      none => change.added += 1
      some(before) if before != student => change.changed += 1
      some(_) => continue
    }

    state.students.put(officer.key(key), Private(officer.college(), student))
  }

  for key, _ in left_out { state.students.remove(officer.key(key)) }
  change.removed = left_out.size
  change
}

data StudentList { students: List<Student>, next: Text? }
StudentList is Json { writes_null = true }

fn list(caller: SignedIn<Text>, request: Request, college: Str, paging: Paging) -> StudentList {
  database.read(request, state => {
    officer = access.officer(state, caller.id, college)
    rows = state.students.all().under(officer.college())
    page = rows.page<Student>(paging.from, paging.limit, (_, stored) => officer.open(stored))
    StudentList { students: page.items, next: page.next }
  })
}
