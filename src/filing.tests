import ./roster_changes
import ./roster_csv

// No upload gives an empty roster, but a college starts with one, and older data may have one.
fn roster_of(rows: Str) -> Roster {
  if rows.is_empty() { Roster([]) } else { Roster(roster_csv.read("roll,name\n{rows}")) }
}

fn Filing.take_roster(edit self, earlier_rows: Str, rows: Str) {
  roster = roster_of(rows)
  taken_over =
    roster_changes.taken_over(roster, roster_of(earlier_rows).entries.map(entry => entry.student))
  @rematch(Assessor(Frozen.of(roster)), taken_over)
}

const first_rows = "1,Priya Nair\n2,Zoya Khan"

// The matcher gives this file to Zoya Khan, but an officer has given it to Priya Nair.
fn overruled() -> Filing {
  roster = roster_of(first_rows)
  var filing = Filing("Zoya Khan.pdf", roster)
  expect filing.student() == "2"
  filing.link(roster.entries[0], "olga", Moment.epoch())
  filing
}

test "a link survives a correction to the student's name" {
  var filing = overruled()
  name = each("Priya Nair", "NAIR PRIYA", "Priyaa Nair", "Priya N", "Priya K Nair")
  filing.take_roster(first_rows, "1,{name}\n2,Zoya Khan")
  expect filing.student() == "1"
}

test "a link survives when a name is completed to tell two students apart" {
  var filing = overruled()
  filing.take_roster("{first_rows}\n3,NAIR PRIYA", "1,Priya Suresh Nair\n3,Priya Nair")
  expect filing.student() == "1"
}

test "a link waits if the name that's replaced turns up under another roll number" {
  var filing = overruled()
  moved = each("3,Priya Nair", "2,NAIR PRIYA")
  filing.take_roster(first_rows, "1,Priya Suresh Nair\n{moved}")
  expect filing.doubt() == :student_gone
}

test "a link waits while its student is gone, and comes back with them" {
  var filing = overruled()
  rows = each(
    "2,Zoya Khan",
    "1,Zoya Khan",
    "1,Priya Menon\n2,Priya Nair",
    "1,Priya Menon",
    "1,Priyaa Nayar",
    "",
  )

  filing.take_roster(first_rows, rows)
  expect filing.status() is :review and filing.decision == overruled().decision
  filing.take_roster(rows, first_rows)
  expect filing.student() == "1"
}

test "a correction doesn't bring back a link that's waiting" {
  var filing = overruled()
  filing.take_roster(first_rows, "")
  filing.take_roster("", "1,Priya K Nair")
  expect filing.doubt() == :student_gone
  filing.take_roster("1,Priya K Nair", "1,NAIR. PRIYA")
  expect filing.student() == "1"
}

// Stored data may have such a link, from before names were compared as they are now.
test "a link to the wrong name waits, even if the update changes nothing" {
  var filing = overruled()
  filing.take_roster("1,Priya Menon", "1,Priya Menon")
  expect filing.doubt() == :student_gone
}

test "a rejection survives until it's withdrawn" {
  var filing = overruled()
  filing.reject("olga", Moment.epoch())
  filing.take_roster(first_rows, "7,Zoya Khan")
  expect filing.status() is :rejected
  filing.withdraw_decision()
  expect filing.student() == "7"
}

test "a doubt is shown only until an officer decides" {
  roster = roster_of(first_rows)
  var filing = Filing("scan.pdf", roster)
  filing.link(roster.entries[0], "olga", Moment.epoch())
  expect filing.doubt() is none
  filing.reject("olga", Moment.epoch())
  expect filing.doubt() is none
  filing.withdraw_decision()
  expect filing.doubt() == :no_match
}

// With so few parts, classmates often differ by a letter, an initial or one part. `spells` is the
// same for two parts if one is a small misspelling of the other.
table Part | spells: Str {
  amit     | "amit"
  anil     | "anil"
  arjun    | "arjun"
  arun     | "arjun"
  kumar    | "kumar"
  kumari   | "kumar"
  a        | "a"
  k        | "k"
}

type Name = List<Part> where 1 <= it.size <= 3
type Class = List<Name> where 1 <= it.size <= 4

fn rows_of(class: [Name]) -> Text {
  List
    .filled_by(class.size, at => "{at + 1},{class[at].map(part => "{part.name}").join(" ")}")
    .join("\n")
}

// A file that an officer has given to the class's first student.
fn given_to_first(class: [Name]) -> Filing {
  roster = roster_of(rows_of(class))
  var filing = Filing("scan.pdf", roster)
  filing.link(roster.entries[0], "olga", Moment.epoch())
  filing
}

fn is_same(a: Name, b: Name) -> Bool {
  Part.all.all(part => a.count(it => it == part) == b.count(it => it == part))
}

type Move = leave(u8) | swap(u8) | send_again | restore

test "however a class is renumbered, a file is with its own student or waits" (
  first: Class,
  moves: List<Move>,
) {
  var class: List<Name> = copy first, filing = given_to_first(first)
  for move in moves {
    before = copy class
    match move {
      :leave(at) => if not class.is_empty() { class.remove(Int(at) % class.size) }
      :swap(at) => if not class.is_empty() { class.swap(0, Int(at) % class.size) }
      :send_again => {}
      :restore => class = first
    }

    filing.take_roster(rows_of(before), rows_of(class))
    is_in_place = class.first() is some(name) and is_same(name, first[0])
    expect filing.status() == if is_in_place { :linked } else { :review }
    expect filing.decision == given_to_first(first).decision
  }
}

test "a newcomer who pushes a class down never gets a differently named student's file" (
  class: Class,
  newcomer: Name,
) {
  var filing = given_to_first(class)
  filing.take_roster(rows_of(class), rows_of([newcomer] + class))
  expect filing.status() == if is_same(newcomer, class[0]) { :linked } else { :review }
}

fn Part.is_initial(self) -> Bool { @name.size == 1 }

// Crosses off the parts that are the same, then the misspellings, and then the initials. If both
// names have something left, a part was replaced.
fn replaces_a_part(a: Name, b: Name) -> Bool {
  var left: List<Part> = copy a, right: List<Part> = copy b
  for round in 0..3 {
    for part in copy left {
      at = right.find_where(other => match round {
        0 => other == part
        1 => other.spells == part.spells
        else => other.name[0] == part.name[0] and (other.is_initial() or part.is_initial())
      }) else continue

      right.remove(at)
      left.remove(left.find(part) else panic("each part is crossed off once"))
    }
  }

  not left.is_empty() and not right.is_empty()
}

fn corrects(a: Name, b: Name) -> Bool {
  not replaces_a_part(a, b)
    and a.any(part => not part.is_initial() and b.any(other => other.spells == part.spells))
}

// Each changes the chosen roll number's name.
type Edit = add(Part) | drop_first | set_last(Part) | take_classmates(u8) | undo_all | keep

// In the same update, the name that it had may be given to a new roll number, or to a classmate's.
type Shift = stay | to_the_end | to_classmates(u8)

test "a link follows corrections of the chosen name, and nothing else" (
  first: Class,
  edits: List<(Edit, Shift)>,
) {
  var class: List<Name> = copy first, filing = given_to_first(first), is_linked = true
  for (change, shift) in edits {
    (chosen, before) = (first[0], copy class)
    var name: List<Part> = copy class[0]
    match change {
      :add(part) => if name.size < 3 { name.push(part) }
      :drop_first => if name.size > 1 { name.remove(0) }
      :set_last(part) => name[name.size - 1] = part
      :take_classmates(at) => name = class[Int(at) % class.size].reversed()
      :undo_all => name = chosen.reversed()
      :keep => {}
    }

    match shift {
      :stay => {}
      :to_the_end => class.push(before[0])
      :to_classmates(at) => class[Int(at) % before.size] = before[0].reversed()
    }

    class[0] = name
    var has_moved = false
    for at in 1..class.size {
      had_it = before.get(at) is some(was) and is_same(was, before[0])
      if is_same(class[at], before[0]) and not had_it { has_moved = true }
    }

    if is_same(name, chosen) {
      is_linked = true
    } else if not is_same(name, before[0]) {
      is_linked = is_linked
        and corrects(chosen, name)
        and not replaces_a_part(before[0], name)
        and not before[1..].any(classmate => is_same(classmate, name))
        and not has_moved
    }

    filing.take_roster(rows_of(before), rows_of(class))
    expect filing.status() == if is_linked { :linked } else { :review }
  }
}

// Each row has a roll number, a name and two cells for addresses.
fn mail_roster(rows: Str) -> Roster { Roster(roster_csv.read("roll,name,mail,mail\n{rows}")) }

// Where a file that an officer gave to the first roster's first student ends up.
fn place_after(rosters: [Str]) -> Text {
  var last = mail_roster(rosters[0]), filing = Filing("scan.pdf", last)
  filing.link(last.entries[0], "olga", Moment.epoch())
  decision = copy filing.decision
  for rows in rosters[1..] {
    next = mail_roster(rows)
    taken_over = roster_changes.taken_over(next, last.entries.map(entry => entry.student))
    filing.rematch(Assessor(Frozen.of(next)), taken_over)
    last = next
  }

  expect filing.decision == decision
  expect filing.doubt() == if filing.student() is none { :student_gone } else { none }
  filing.student() else "waits"
}

test "a link follows its addresses only to the one student who has them and the chosen name" {
  (rows, expected) = each(
    ("2,NAIR PRIYA,b@c,", "2"),
    ("1,Priya Nair,,\n2,Priya Nair,a@c,b@c", "2"),
    ("2,Priya Nair,a@c,b@c\n3,Zoya Khan,b@c,", "2"),  // b@c is now nobody's.
    ("2,Priya K Nair,a@c,b@c", "waits"),
    ("1,Priya Nair,,\n2,Zoya Khan,a@c,", "waits"),
    ("2,Priya Nair,a@c,\n3,Priya Nair,b@c,", "waits"),
    ("1,Priya Nair,a@c,\n2,Priya Nair,b@c,", "waits"),
    ("1,Priya K Nair,a@c,b@c", "1"),
    ("1,Priya Menon,a@c,b@c", "waits"),
    ("1,Priya Nair,new@c,", "1"),
  )

  expect place_after(["1,Priya Nair,a@c,b@c", rows]) == expected
}

test "a link doesn't remember an address that was shared, or that came later" {
  moved = "1,Priya Nair,,\n2,Priya Nair,a@c,"
  expect place_after(["1,Priya Nair,a@c,\n2,Priya Nair,a@c,", moved]) == "1"
  expect place_after(["1,Priya Nair,,", "1,Priya Nair,a@c,", moved]) == "1"
}

test "a link that has moved doesn't go back to a classmate whose name reads as a correction" {
  expect place_after([
    "1,Priya Nair,a@c,",
    "1,Priya K Nair,,\n2,Priya Nair,a@c,",
    "1,Priya K Nair,,\n2,Priya Nair,,",
  ]) == "waits"
}

type Leaver = stays | leaves

test "however a class with addresses is renumbered, a link is with its very own student" (
  class: Class,
  updates: List<(u8, Leaver)>,
) {
  var rosters = List<Text>(), expected = "1"
  opening: List<(u8, Leaver)> = [(0, :stays)]
  for (turn, leaver) in opening + updates {
    var rows = List<Text>()
    for at, name in class {
      roll = "{(at + Int(turn)) % class.size + 1}"
      spelled = name.map(part => "{part.name}").join(" ")
      if at == 0 {
        expected = if leaver is :stays { roll } else { "waits" }
      }

      // If the first student leaves, a stranger takes their place and their address.
      rows.push("{roll},{if at == 0 and leaver is :leaves { "Zoya" } else { spelled }},{at}@c,")
    }

    rosters.push(rows.join("\n"))
  }

  expect place_after(rosters.map(rows => rows[..])) == expected
}
