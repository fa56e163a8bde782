// Who may do what. Handlers don't test the caller themselves, and can look inside a college's rows
// only through this module.
import error
import server/http { SignedIn }
import server/private_rows { Private, Reader }
import ./revisions { Revision }
import ./roster { Student }
import ./state { admin_role, State }
import ./uploads { Upload }

// An officer knows only their own college. Recruiters and the admin know them all.
pub fn sees_college(state: State, caller: SignedIn<Text>, college: Str) -> Bool {
  match state.roles.get(caller.id) {
    some(:officer(own)) => own == college
    some(:recruiter) => true
    none => caller.role >= admin_role
  }
}

// The right to read and change one college's rows.
pub check Officer { reader: Reader }

// Another college gets 404 from an officer, as if it didn't exist.
pub fn officer(state: State, member_id: Str, college: Str) -> Officer {
  claim succeeds == (state.roles.row(member_id) is some(:officer(own)) and own == college)
  claim if succeeds { result.reader.owner == college }

  some(:officer(own)) = state.roles.get(member_id)
    else fail error.forbidden("only the college's placement officers may do that")
  if own != college { fail error.not_found() }
  Officer { reader: private_rows.read_as(college) }
}

pub fn Officer.college(self) -> Str { @reader.owner }

// The key of one of the college's rows.
pub fn Officer.key(self, id: Str) -> (Text, Text) { (@college(), id) }

// `stored` has to come from under the college's key.
pub fn Officer.open<T>(self, stored: Private<T>) -> read T { open(stored, @reader) }

pub fn Officer.students(self, state: State) -> List<Student> {
  state.students.all().under(@college()).map(row => copy @open(row.value()))
}

pub fn Officer.file(self, state: State, id: Str) -> Upload {
  @open(error.found(state.files.get(@key(id))))
}

// The files that are linked to a student, by their key.
pub fn Officer.revisions(self, state: State, student: Str) -> List<Revision> {
  linked_files(state, @reader, student)
}

// The right to read one college's current resumes, and nothing else of it. The college's own
// officers and the admin have it too.
pub check Recruiter { reader: Reader }

pub fn recruiter(state: State, caller: SignedIn<Text>, college: Str) -> Recruiter {
  claim if succeeds {
    result.reader.owner == college and match state.roles.row(caller.id) {
      some(role) => role is not :officer(own) or own == college
      none => caller.role >= admin_role
    }
  }

  if not (state.colleges.has(college) and sees_college(state, caller, college)) {
    fail error.not_found()
  }

  Recruiter { reader: private_rows.read_as(college) }
}

pub data Resume { student: Student, upload: Upload }

// The current resume of the student with this key, if there is such a student and they have one.
pub fn Recruiter.resume(self, state: State, key: Str) -> Resume? {
  // It's a file that's linked to this student, so it's never doubtful or rejected.
  claim if result is some(resume) { resume.upload.filing.student() == some(key) }

  student = open(try state.students.get((@reader.owner, key)), @reader)
  current = try revisions.current(linked_files(state, @reader, key))
  Resume { student, upload: current.upload }
}

fn linked_files(state: State, reader: Reader, student: Str) -> List<Revision> {
  claim every revision in result { revision.upload.filing.student() == some(student) }

  state.files
    .all_with_key(it => it.student, (reader.owner, student))
    .to_list()
    .map((((_, id), stored)) => Revision { id, upload: open(stored, reader) })
}

fn open<T>(stored: Private<T>, reader: Reader) -> read T {
  stored.read(reader) else panic("a row under a college's key belongs to that college")
}
