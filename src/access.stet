// Who may do what. Handlers don't test the caller themselves, and can look inside a college's rows
// only through this module.
import error
import server/http { SignedIn }
import server/private_rows { Private, Reader }
import ./revisions { Revision }
import ./roster { Roster, Student }
import ./state { admin_role, State }
import ./uploads { Upload }
import ./word_list { WordList }

// An officer knows only their own college. Recruiters and the admin know them all.
pub fn sees_college(state: State, caller: SignedIn<Text>, college: Str) -> Bool {
  match state.roles.get(caller.id) {
    some(:officer(own)) => own == college
    some(:recruiter) => true
    none => caller.role >= admin_role
  }
}

// The right to read and change one college's rows.
pub check Officer { reader: Reader }

// Another college gets 404 from an officer, as if it didn't exist.
pub fn officer(state: State, member_id: Str, college: Str) -> Officer {
  claim succeeds == (state.roles.row(member_id) is some(:officer(own)) and own == college)
  claim if succeeds { result.reader.owner == college }

  some(:officer(own)) = state.roles.get(member_id)
    else fail error.forbidden("only the college's placement officers may do that")
  if own != college { fail error.not_found() }
  Officer { reader: private_rows.read_as(college) }
}

pub fn Officer.college(self) -> Str { @reader.owner }

// The key of one of the college's rows.
pub fn Officer.key(self, id: Str) -> (Text, Text) { (@college(), id) }

// `stored` has to come from under the college's key.
pub fn Officer.open<T>(self, stored: Private<T>) -> read T { open(stored, @reader) }

pub fn Officer.students(self, state: State) -> List<Student> {
  claim if state.has_true_keys() {
    every student in result {
      student.key() returns _ and state.student(@college(), student.key()) == some(student)
    }
  }

  claim every key: Text {
    if state.students.row((@college(), key)) is not none {
      state.student(@college(), key) is some(student) and result.has(student)
    }
  }

  var students = List<Student>()
  for row in state.students.all().under(@college()) {
    invariant every key: Text {
      if state.students.row((@college(), key)) is not none
          and _rest.rows_left().get((@college(), key)) is none {
        state.student(@college(), key) is some(student) and students.has(student)
      }
    }

    stored = row.value()
    spec own_key = row.key()
    prove own_key.0 == @college() and state.student(@college(), own_key.1) == stored.read(@reader)
    students.push(@open(stored))
  }

  students
}

pub fn Officer.ignored_words(self, state: State) -> WordList {
  claim state.has_list(@college(), result)

  @open(state.ignored_words.get(@college()) else return WordList.empty())
}

pub fn Officer.roster(self, state: State) -> Roster {
  claim if state.has_true_keys() { state.has_roster(@college(), result) }
  claim state.has_list(@college(), result.ignored_words)

  Roster(@students(state), @ignored_words(state))
}

// Whether the college's stored students are just this roster's.
pub fn Officer.has_students_of(self, state: State, roster: Roster) -> Bool {
  claim if result and state.has_true_keys() { state.has_roster(@college(), roster) }

  @students(state) == roster.entries.map(entry => entry.student)
}

pub fn Officer.file(self, state: State, id: Str) -> Upload {
  @open(error.found(state.files.get(@key(id))))
}

// The files that are linked to a student, by their key.
pub fn Officer.revisions(self, state: State, student: Str) -> List<Revision> {
  linked_files(state, @reader, student)
}

// How many of the files that came from a student's addresses are in review.
pub fn Officer.waiting_count(self, state: State, student: Student) -> Int {
  student.emails.sum(address => state.files.count_by(it => it.waiting, @key(Str(address))))
}

// The right to read one college's current resumes, and nothing else of it. The college's own
// officers and the admin have it too.
pub check Recruiter { reader: Reader }

pub fn recruiter(state: State, caller: SignedIn<Text>, college: Str) -> Recruiter {
  claim if succeeds {
    result.reader.owner == college and match state.roles.row(caller.id) {
      some(role) => role is not :officer(own) or own == college
      none => caller.role >= admin_role
    }
  }

  // A recruiter is never refused a college that exists.
  claim if state.colleges.row(college) is not none
      and state.roles.row(caller.id) is some(:recruiter) {
    succeeds
  }

  if not (state.colleges.has(college) and sees_college(state, caller, college)) {
    fail error.not_found()
  }

  Recruiter { reader: private_rows.read_as(college) }
}

pub data Resume { student: Student, revision: Revision }

// The current resume of the student with this key, if there is such a student and they have one.
pub fn Recruiter.resume(self, state: State, key: Str) -> Resume? {
  // It's a file that's linked to this student, so it's never doubtful or rejected.
  claim if result is some(resume) { resume.revision.upload.filing.student() == some(key) }

  // A student who has any file has a resume.
  claim every id: Text {
    if state.students.row((@reader.owner, key)) is not none
        and linked_file(state, @reader, key, id) is not none {
      result is not none
    }
  }

  // It's one of this college's files, and no other file of the student's supersedes it.
  claim if result is some(Resume { revision, .. }) {
    linked_file(state, @reader, key, revision.id) == some(revision) and every id: Text {
      if linked_file(state, @reader, key, id) is some(other) {
        not revisions.supersedes(other, revision)
      }
    }
  }

  student = open(try state.students.get((@reader.owner, key)), @reader)
  Resume { student, revision: try revisions.current(linked_files(state, @reader, key)) }
}

fn linked_files(state: State, reader: Reader, student: Str) -> List<Revision> {
  claim every revision in result {
    linked_file(state, reader, student, revision.id) == some(revision)
  }

  claim every id: Text {
    if linked_file(state, reader, student, id) is some(revision) { result.has(revision) }
  }

  state.files
    .all_with_key(it => it.student, (reader.owner, student))
    .to_list()
    .map((((_, id), stored)) => Revision { id, upload: open(stored, reader) })
}

// The college's file with this id, if it's linked to this student.
spec fn linked_file(state: State, reader: Reader, student: Str, id: Text) -> Revision? {
  upload = try state.files.row((reader.owner, id))?.read(reader)
  if upload.filing.student() == some(student) { Revision { id, upload } } else { none }
}

fn open<T>(stored: Private<T>, reader: Reader) -> read T {
  stored.read(reader) else panic("a row under a college's key belongs to that college")
}
