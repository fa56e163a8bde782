// Roll numbers, and the names that contradict them.
import ../matching { assess }
import ../roster { Roster, Student }
import ../roster_csv
import ./helpers { Gap, Name, class, enrolled, outcome, scored, scores, spaced }

test "a count that happens to be a roll number needs the name too" {
  numbered = Roster(roster_csv.read("roll,name\n1,Rahul Sharma\n2,Priya Nair"))
  expect outcome("resume 2.pdf", numbered) == "weak_match"
  expect outcome("Priya 2.pdf", numbered) == "2"
  expect outcome("Rahul Sharma 2.pdf", numbered) == "roll_contradicts_name"
  expect outcome("Rahul Sharma (2).pdf", numbered) == "1"
}

test "a roll number and a count aren't taken for a classmate's longer roll number" {
  roster = Roster(roster_csv.read("roll,name\nCS1,Rahul Sharma\nCS12,Priya Nair\nCS1A,Amit Kumar"))
  (filename, expected) = each(
    ("CS1 2.pdf", "weak_match"),
    ("CS1_2 resume.pdf", "weak_match"),
    ("CS1 A.pdf", "weak_match"),
    ("CS1 2 Rahul Sharma.pdf", "roll_contradicts_name"),
    ("CS1-A Amit.pdf", "cs1a"),
    ("CS1A.pdf", "cs1a"),
    ("CS-12.pdf", "cs12"),
    ("CS1 3.pdf", "cs1"),
  )

  expect outcome(filename, roster) == expected
}

test "a roll number is read inside a longer one that isn't on the roster" {
  roster = Roster([Student { roll: "101", name: "Om Puri" }])
  expect outcome("22CS101.pdf", roster) == "101" and scores("22CS101.pdf", roster) == [100]
}

test "a roll number with a classmate's name always goes to review" {
  roster = class()
  for holder in roster.entries {
    for named in roster.entries {
      (roll, name) = (holder.student.roll, named.student.name)
      expected = if name == holder.student.name { holder.key } else { "roll_contradicts_name" }
      expect outcome("{roll}_{name}.pdf", roster) == expected
      expect outcome("final {name.upper_ascii()} {roll} v2.pdf", roster) == expected
    }
  }
}

test "a student's own name and roll number never lead to a classmate" (names: List<Name>) {
  students = enrolled(names.map(it => spaced(it)))
  roster = Roster(students)
  for student in students {
    for filename in [student.name, student.name.replace(" ", ""), "{student.roll} {student.name}"] {
      if assess(filename, roster).verdict is :clear(key) { expect key == student.key() }
    }
  }
}

// No two of these are alike, though some begin alike, or as "Jun", "ver" and "new" do.
type PlainPart = amit | anil | sharma | sanjay | zoya | junaid | vera | newton
type PlainName = List<PlainPart> where 1 <= it.size <= 3

table Noise | text: Str {
  resume    | "Resume"
  final     | "FINAL"
  version   | "v2"
  copied    | "(1)"
  year      | "2027"
  degree    | "B.Tech"
}

// The proofs begin at the words that were read from a filename, and this begins at the filename.
test "a roll number is held if a part of the name is replaced, whatever is around them" (
  holder: PlainName,
  named: PlainName,
  noise: List<(Noise, u8)>,
  roll_at: u8,
  gap: Gap,
  is_in_capitals: Bool,
) {
  var items = named.map(part => "{part}")
  for (word, at) in noise { items.insert(Int(at) % (items.size + 1), word.text) }
  items.insert(Int(roll_at) % (items.size + 1), "21cs001")
  filename = items.join(gap.text) + ".pdf"

  // With no classmate to fit the name better, only the clash can hold the file.
  roster = Roster([Student { roll: "21CS001", name: spaced(holder) }])
  has_extra = named.any(part => named.count(it => it == part) > holder.count(it => it == part))
  lacks_part = holder.any(part => holder.count(it => it == part) > named.count(it => it == part))
  expect outcome(if is_in_capitals { filename.upper_ascii() } else { filename }, roster)
    == if has_extra and lacks_part { "roll_contradicts_name" } else { "21cs001" }
}

test "a classmate's name isn't read as an initial and the name of the roll number's holder" {
  (filename, holder, classmate) = each(
    ("21CS001 Varun.pdf", "Arun Verma", "Varun Nair"),
    ("21CS001 Varun Kumar.pdf", "Arun V Kumar", "Varun Kumar"),
    ("21CS001 Priya.pdf", "Riya Prasad", "Priya Menon"),
  )

  expect scored(filename, [holder, classmate]).starts_with("roll_contradicts_name")
}

test "a classmate's name contradicts a roll number even if it spells the holder's with an initial" {
  (word, holder, score) =
    each(("Varun", "V Arun", 150), ("Amita", "Amit A", 125), ("Omi", "Om I", 150))
  expect scored("21CS001 {word}.pdf", [holder, "{word} Nair"]) == "roll_contradicts_name {score} 40"
  expect scored("21CS001 {word}.pdf", [holder, "Zoya Khan"]) == "21cs001 165 0"
}

// Several of these are another with a letter before or after it, and none is a misspelling.
type GivenName = arun | varun | tarun | riya | priya | om | omi | ram
type LaterPart = verma | thomas | prasad | iyer | kumar | v | t | p | i
type LaterParts = List<LaterPart> where it.size <= 2

test "a roll number is held beside the name of a classmate who has another given name" (
  holders_rest: LaterParts,
  classmates_rest: LaterParts,
  is_whole: Bool,
) {
  for own in GivenName.all {
    for other in GivenName.all {
      holder = (["{own.name}"] + holders_rest.map(part => "{part.name}")).join(" ")
      classmate = (["{other.name}"] + classmates_rest.map(part => "{part.name}")).join(" ")
      written = if is_whole { classmate } else { "{other.name}" }
      if own != other {
        expect scored("21CS001 {written}", [holder, classmate]).starts_with("roll_contradicts_name")
      }

      expect scored("21CS001 {holder}", [holder, classmate]).starts_with("21cs001")
    }
  }
}
