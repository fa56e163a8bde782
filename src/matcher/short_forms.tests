// The forms of Mohammed and Kumar, whose shortest can also be initials.
import ../clues
import ../evidence { Finding }
import ../matching { score_everyone }
import ../roster { Roster, Student }
import ./helpers { outcome, pairs_of_forms, scored }

test "Md and Mohd are forms of Mohammed" {
  khans: List<Text> = ["Farhan Khan", "Mohammed Farhan Khan"]
  filename = each("Md Farhan Khan.pdf", "Mohd_Farhan_Khan.pdf", "Muhammad Farhan Khan.pdf")
  expect scored(filename, khans) == "21cs002 70 115"
  expect scored("Farhan Khan.pdf", khans) == "too_close 90 80"
  expect scored("21CS002 Md Farhan Khan.pdf", khans) == "21cs002 70 215"
  expect scored("21CS001 Md Farhan Khan.pdf", khans) == "roll_contradicts_name 170 115"
  expect scored("Mohammed Farhan Khan.pdf", ["Farhan Khan", "Mohd Farhan Khan"]) == "21cs002 70 115"
}

test "Kr is a form of Kumar, and can still be two initials" {
  expect scored("Omkar Kr Patil.pdf", ["Omkar Patel", "Omkar Kumar Patil"]) == "21cs002 55 115"
  expect scored("Priya KR.pdf", ["Priya K R"]) == "21cs001 80"
  expect scored("KR Priya.pdf", ["Priya K R", "Priya Kumar"]) == "too_close 80 75"
  expect scored("Priya KR.pdf", ["Priya K R", "Priya Kumar"]) == "too_close 80 75"
}

test "MD and KR are initials for a student who has those initials" {
  (filename, name, score) = each(
    ("Priya KR", "Priya KR", 80),
    ("Priya K R", "Priya KR", 80),
    ("Priya KR", "Priya Kumar Reddy", 80),
    ("Priya KR", "Priya Kumar Reddy Nair", 70),
    ("Md Farhan Khan", "MD FARHAN KHAN", 120),
    ("Md Khan", "Mohammed Danish Khan", 80),
    ("Mohammed Danish Khan", "MD Khan", 80),
    ("Priya Kumar", "Priya K R", 55),  // Initials that are written apart aren't a short form.
    ("Priya K R", "Priya Kumar", 55),
  )

  expect scored(filename, [name]) == "21cs001 {score}"
}

test "a short form doesn't take a letter that another part accounts for" {
  expect scored("R Kr Sharma", ["Rahul Kumar Sharma"]) == "21cs001 90"
  expect scored("R Kumar Sharma", ["Rahul Kr Sharma"]) == "21cs001 90"
  expect scored("Kr sharmarahul", ["Rahul Kumar Sharma"]) == "21cs001 90"
  expect scored("Rahul Kumar Singh", ["Amit Kr Singh"]) == "weak_match 25"
  expect scored("Kumar Rahul", ["Rahul Kr", "Rahul K Umar"]) == "too_close 75 75"
}

// Some of these begin as Md and Kr do, or as their second letters.
type OtherPart = farhan | manoj | danish | khan | rahul | reddy
type OtherParts = List<OtherPart> where 1 <= it.size <= 3

fn with_part(parts: [OtherPart], extra: Str, at: u8) -> Text {
  var texts = parts.map(part => "{part.name}")
  texts.insert(Int(at) % (parts.size + 1), extra)
  texts.join(" ")
}

test "a student who writes another form of a part gets their own file" (
  parts: OtherParts,
  classmates: List<OtherParts>,
  roster_at: u8,
  filename_at: u8,
) {
  for (in_roster, in_filename) in pairs_of_forms() {
    // One classmate has the same name without that part.
    names = [with_part(parts, in_roster, roster_at)]
      + ([parts] + classmates).map(name => with_part(name, "", 0))
    roster = Roster(List.filled_by(names.size, at => Student { roll: "CS{at}", name: names[at] }))
    filename = with_part(parts, in_filename, filename_at)
    found = clues.read(filename, roster)

    expect score_everyone(found, roster)[0].score == 40 * parts.size + 25 + 10
    expect evidence.findings(found, roster.entries[0]).has(Finding {
      kind: :misspelled_part,
      in_filename: in_filename.lower_ascii(),
      in_roster: in_roster.lower_ascii(),
    })

    expect outcome(filename, roster) is "cs0" | "too_close"
    expect outcome("CS0 {filename}", roster) == "cs0"
  }
}
