// The words on a college's own list.
import ../clues { Clues }
import ../matching { assess, score_everyone }
import ../filenames { pieces_of }
import ../roster { Roster, Student }
import ../roster_csv
import ./helpers { class, enrolled, ignoring, other_papers, outcome, with_addresses }

test "only a whole listed word is set aside" {
  (written, expected) = each(
    ("Infosys", "21cs002"),
    ("INFOSYS2", "21cs002"),
    ("PriyaInfosys", "21cs002"),
    ("infosysresume", "21cs002"),
    ("Cvent", "21cs002"),
    ("Infosystems", "roll_contradicts_name"),
    ("Infosis", "roll_contradicts_name"),
    ("priyainfosys", "roll_contradicts_name"),
    ("InfoSys", "roll_contradicts_name"),
  )

  expect outcome("21CS002 {written}.pdf") == "roll_contradicts_name"
  expect outcome("21CS002 {written}.pdf", ignoring(["infosys", "cvent"])) == expected
}

// A # stands for the word that's set aside.
table Fragment | text: Str {
  word         | "#"
  space        | " "
  name         | "Priya"
  surname      | "nair"
  initial      | "N"
  roll         | "21CS002"
  ending       | "003"
  count        | "2"
  version      | "v2"
  resume       | "resume"
  final        | "FINAL"
  photo        | "Photo"
}

type Fragments = List<Fragment> where it.size <= 8

// The two differ only in the middle, since a capital at either end may go to the next word.
test "a listed word is read just as campus is" (fragments: Fragments) {
  pattern = fragments.map(fragment => fragment.text).join("") + ".pdf"
  roster = ignoring(["cactus"])
  for (listed, known) in [("cactus", "campus"), ("Cactus", "Campus"), ("CACTUS", "CAMPUS")] {
    // Only a built-in word is found inside "campuscampus" or "CAMPUSresume".
    is_joined = match listed {
      "cactus" => pattern.replace("resume", "").contains("##")
      "Cactus" => false
      else => pattern.replace("FINAL", "").contains("##")
        or ["#r", "#n", "#v"].any(join => pattern.contains(join))
    }

    if is_joined { continue }
    found = clues.read(pattern.replace("#", listed), roster)
    expected = clues.read(pattern.replace("#", known), class())
    expect left_over(found).replace("cact", "camp") == left_over(expected)
    expect found.rolls == expected.rolls
    expect found.marks == expected.marks and found.papers == expected.papers
  }
}

fn left_over(found: Clues) -> Text {
  (found.strays + found.words.map(word => word.text)).join(" ")
}

test "listing a part of a student's name doesn't hide a contradiction" {
  roster = Roster(roster_csv.read("roll,name\nCS1,Priya Nair\nCS2,Priya Menon\nCS3,Om\nCS4,Md Ali"))
  word = each("Nair", "Om", "Md")
  expect outcome("CS2 Priya {word}.pdf", ignoring([word], roster)) == "roll_contradicts_name"
}

test "a listed name is set aside once nobody on the roster has it" {
  roster = ignoring(["Priya", "Nair"], Roster([Student { roll: "CS1", name: "Rahul Sharma" }]))
  expect outcome("CS1 Priya Nair.pdf", roster) == "cs1"
}

test "listing another paper doesn't make it a resume" {
  roster = ignoring(other_papers().flat_map(paper => pieces_of(paper).map(it => it.text)))
  for paper in other_papers() {
    expect outcome("21CS001 {paper}.pdf", roster) == "not_a_resume"
  }
}

test "a listed word still counts in a roll number, and as the mark of a revision" {
  filename = each("21 CS 001", "21ME001 Rahul Sharma", "Rahul Sharma draft", "21CS001 final ver2")
  expect assess(filename, ignoring(["cs", "me", "draft", "final", "ver"]))
    == assess(filename, class())
}

test "a listed word that may be a classmate's name still contradicts" {
  names: List<Text> = [
    "Priya Nair", "Amritha Nair", "Md Khan", "Salim Khan", "Sai Krishna Nair", "Priya RV",
  ]
  roster =
    ignoring(["Amrita", "Mohammed", "Saikrishna", "RV", "Infosys"], with_addresses(enrolled(names)))
  filename = each(
    "21CS001 Amrita Nair",
    "21CS004 Mohammed Khan",
    "21CS001 Saikrishna Nair",
    "21CS001 Priya RV",
  )
  expect outcome("{filename}.pdf", roster) == "roll_contradicts_name"
  expect outcome("Amrita Nair.pdf", roster, "0@c") == "sender_disagrees"
  expect outcome("21CS001 Priya Infosys.pdf", roster) == "21cs001"
  expect score_everyone(clues.read("21CS001 Priya Infosys.pdf", roster), roster)[0].score == 140
}

table Spelling | other: Str {
  amritha      | "amrita"
  pooja        | "puja"
  krishna      | "krishan"
  md           | "muhammad"
  mohammed     | "md"
  kumar        | "kr"
  sai          | "sai"
  rv           | "rv"
}

type Spellings = List<Spelling> where 1 <= it.size <= 3

test "listing any way of writing a classmate's name changes nothing that's read" (
  parts: Spellings,
) {
  name = parts.map(part => "{part.name}") + ["nair"]
  roster = Roster(enrolled(["Priya Menon", name.join(" ")]))
  var ways = name + parts.map(part => "{part.other}")
  for at, part in name {
    for other in name[at + 1..].filter(it => it.size > 2 or part.size > 2) {
      ways += [part + other, other + part]
    }
  }

  for word in ways {
    for filename in ["21CS001 {word}.pdf", "Priya {word.upper_ascii()}", "{word}resume"] {
      expect clues.read(filename, ignoring([word], roster)).words.map(it => it.text)
        == clues.read(filename, roster).words.map(it => it.text)
    }
  }
}

test "other initials are set aside if they're listed, and so are two students' parts" {
  word = each("RV", "SKN", "Snair", "Sainairkrishna", "Saisai", "Priyanair")
  roster = ignoring([word], Roster(enrolled(["Om Puri", "Priya R V", "Sai Krishna Nair"])))
  expect outcome("21CS001 {word}.pdf", roster) == "21cs001"
}
