// Compares a roster with the one that it replaces, to find the roll numbers that changed hands.
import ./names
import ./roster { Entry, Roster, Student }

// The keys that have passed to someone else since `earlier`, which `roster` replaces:
// their name has changed to one that was a classmate's, or has had a part replaced, or the name
// that they had has moved to another key.
pub fn taken_over(roster: Roster, earlier: [Student]) -> Set<Text> {
  // It has every roll number that has changed hands.
  claim every student in earlier {
    if roster.find(student.key()) is some(entry)
        and is_someone_else(roster, entry.student, student, earlier) {
      result.has(student.key())
    }
  }

  // It has no other, so a mere correction leaves a link alone.
  claim every key in result {
    roster.find(key) is some(entry) and any student in earlier {
      student.key() == key and is_someone_else(roster, entry.student, student, earlier)
    }
  }

  (classmates, arrivals) = (Names(earlier), Names(arrivals_on(roster, earlier)))
  var keys = Set<Text>()
  for at, student in earlier {
    invariant every done in earlier[..at] {
      if roster.find(done.key()) is some(entry)
          and is_someone_else(roster, entry.student, done, earlier) {
        keys.has(done.key())
      }
    }

    entry = roster.find(student.key()) else continue
    if names.is_same(student.name, entry.student.name) { continue }
    if classmates.has_namesake_of(entry.student)
        or arrivals.has_namesake_of(student)
        or names.replaces_a_part(student.name, entry.student.name) {
      keys.add(entry.key)
    }
  }

  keys
}

// Whether a roll number's `holder` isn't the one who held it on the `earlier` roster.
spec fn is_someone_else(
  roster: Roster,
  holder: Student,
  last_holder: Student,
  earlier: [Student],
) -> Bool {
  not last_holder.is_namesake_of(holder)
    and (holder.replaces_a_part_of(last_holder)
      or (any classmate in earlier { classmate.is_namesake_of(holder) })
      or any moved in roster.entries {
        moved.student.is_namesake_of(last_holder) and has_arrived(moved, earlier)
      })
}

// The students whose roll number didn't have their name on the `earlier` roster.
fn arrivals_on(roster: Roster, earlier: [Student]) -> List<Student> {
  claim every entry in roster.entries {
    result.has(entry.student) or not has_arrived(entry, earlier)
  }

  claim every student in result {
    any entry in roster.entries { entry.student == student and has_arrived(entry, earlier) }
  }

  var stayed = Set<Text>()
  for at, student in earlier {
    invariant every entry in roster.entries {
      stayed.has(entry.key) != has_arrived(entry, earlier[..at])
    }

    entry = roster.find(student.key()) else continue
    if names.is_same(student.name, entry.student.name) { stayed.add(entry.key) }
  }

  roster.entries.filter(entry => not stayed.has(entry.key)).map(entry => entry.student)
}

spec fn has_arrived(entry: Entry, earlier: [Student]) -> Bool {
  every student in earlier {
    student.key() != entry.key or not student.is_namesake_of(entry.student)
  }
}

// Students, for looking up by name.
type Names { students: ProofOnly<List<Student>>, by_letters: Map<List<Char>, List<Student>> }
  claim every student in @students {
    names.letters(student.name) returns _
      and @by_letters.get(names.letters(student.name)) is some(alike)
      and alike.has(student)
  }
  claim every _, alike in @by_letters {
    every student in alike { @students.has(student) }
  }

fn Names.new(students: [Student]) -> Names {
  claim result.students == students

  by_letters = students.group_by(student => names.letters(student.name))

  // Without this step, the proof needs a long search.
  prove every student in students { names.letters(student.name) returns _ }
  Names { students: proof_only(students), by_letters }
}

fn Names.has_namesake_of(self, other: Student) -> Bool {
  claim result == any student in @students { student.is_namesake_of(other) }

  @by_letters.get(names.letters(other.name)) is some(alike)
    and alike.any(student => names.is_same(student.name, other.name))
}
