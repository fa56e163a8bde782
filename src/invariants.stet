// What `State.rules` proves of the stored rows. None of this runs.
part of state

type Students = store.Table<(Text, Text), Private<Student>>
type WordLists = store.Table<Text, Private<WordList>>

// A proof's texts have no limit on their size, but a table's keys do.
spec fn student_in(students: Students, college: Text, key: Text) -> Student? {
  if max(college.size, key.size) > Size.max_items() { return none }
  students.row((college, key))?.read(private_rows.read_as(college))
}

pub spec fn State.student(self, college: Text, key: Text) -> Student? {
  student_in(@students, college, key)
}

pub spec fn State.file(self, key: (Text, Text)) -> Upload? {
  if max(key.0.size, key.1.size) > Size.max_items() { return none }
  @files.row(key)?.read(private_rows.read_as(key.0))
}

// Each student is stored under their own roll number.
pub spec fn State.has_true_keys(self) -> Bool {
  every college: Text, key: Text {
    if @student(college, key) is some(student) { student.key() returns _ and student.key() == key }
  }
}

// `roster` has the college's stored students, and no others.
pub spec fn State.has_roster(self, college: Text, roster: Roster) -> Bool {
  is_roster_in(@students, college, roster)
}

// This takes just the one table, so that a change to the files plainly leaves it true.
spec fn is_roster_in(students: Students, college: Text, roster: Roster) -> Bool {
  every key: Text {
    student_in(students, college, key) == roster.find(key)?.student
  }
}

// `listed` is the college's list of ignored words, which is empty until one is saved.
pub spec fn State.has_list(self, college: Text, listed: WordList) -> Bool {
  is_list_in(@ignored_words, college, listed)
}

spec fn is_list_in(lists: WordLists, college: Text, listed: WordList) -> Bool {
  if college.size > Size.max_items() { return false }
  stored = lists.row(college) else return listed == WordList.empty()
  stored.read(private_rows.read_as(college)) == some(listed)
}

// A student's row differs only if it's under this college, and is gone or belongs to it.
pub spec fn State.changes_only_students_of(self, before: State, college: Text) -> Bool {
  every other: Text, key: Text {
    row = @students.row((other, key))
    identical(row, before.students.row((other, key)))
      or (other == college and (row is not some(stored) or stored.owner == college))
  }
}

// Each file's verdict is of its own name and sender, and its own college's current roster and list.
pub spec fn State.has_current_verdicts(self) -> Bool {
  every key: (Text, Text) {
    if @file(key)?.filing is some(filing) {
      any roster: Roster {
        @has_roster(key.0, roster)
          and @has_list(key.0, roster.ignored_words)
          and filing.assessment.is_of(filing.filename, roster, filing.sender)
      }
    }
  }
}

// Each file that an officer linked stands as its college's current roster has it stand.
pub spec fn State.has_current_links(self) -> Bool {
  every key: (Text, Text) {
    if @file(key)?.filing is some(filing) and filing.decision?.ruling is some(:link(roll, chosen)) {
      any roster: Roster {
        @has_roster(key.0, roster) and filing.suits(roll, chosen, roster)
      }
    }
  }
}

// Rule 4 follows, whatever the matcher or an officer made of a file.
pub proof fn files_stay_in_their_college(state: State, key: (Text, Text)) {
  require state.has_current_verdicts(), state.has_current_links()

  claim if state.file(key)?.filing.student() is some(roll) {
    state.student(key.0, roll) is not none
  }
}

// Rule 10. A file that no officer has decided is with the student who sent it, or with nobody.
pub proof fn files_go_only_to_their_sender(state: State, key: (Text, Text), roll: Text) {
  require state.has_current_verdicts()

  claim if state.file(key)?.filing is some(filing)
      and filing.decision is none
      and filing.sender is some(address)
      and state.student(key.0, roll) is some(student)
      and student.emails.has(address) {
    filing.student() is none or filing.student() == some(roll)
  }
}

// Rule 7, for a link that has left its roll number. It's with a student who has the chosen name and
// one of the chosen student's addresses.
pub proof fn links_move_only_with_their_student(state: State, key: (Text, Text)) {
  require state.has_current_links()

  claim if state.file(key)?.filing is some(filing)
      and filing.decision?.ruling is some(:link(roll, chosen))
      and filing.student() is some(linked)
      and linked != roll {
    state.student(key.0, linked) is some(holder)
      and chosen.is_namesake_of(holder)
      and holder.has_an_address_of(chosen)
  }
}

// Rule 7. If an officer's link was waiting or had moved, or its roll number has changed hands since
// `before`, then it's under that number now only for a student with the chosen name.
spec fn State.passes_no_file_on(self, before: State) -> Bool {
  every key: (Text, Text) {
    if @file(key)?.filing is some(filing)
        and filing.decision?.ruling is some(:link(roll, chosen))
        and not filing.has_left_chosen_roll
        and @student(key.0, roll) is some(holder)
        and (before.file(key)?.filing.has_left_chosen_roll == true
          or @has_changed_hands(before, key.0, roll)) {
      chosen.is_namesake_of(holder)
    }
  }
}

// Whether this roll number's name has changed, and the two differ by a replaced part, or the new
// one was a classmate's, or the old one is now under a roll number that didn't have it.
pub spec fn State.has_changed_hands(self, before: State, college: Text, roll: Text) -> Bool {
  last_holder = before.student(college, roll) else return false
  holder = @student(college, roll) else return false
  not last_holder.is_namesake_of(holder)
    and (holder.replaces_a_part_of(last_holder)
      or (any other: Text {
        before.student(college, other) is some(classmate) and classmate.is_namesake_of(holder)
      })
      or any other: Text {
        @student(college, other) is some(moved)
          and moved.is_namesake_of(last_holder)
          and not (before.student(college, other) is some(was) and was.is_namesake_of(moved))
      })
}

pub proof fn new_state_is_valid() {
  claim State {}.has_true_keys()
    and State {}.has_current_verdicts()
    and State {}.has_current_links()
}
