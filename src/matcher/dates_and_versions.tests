// Dates and versions, which are neither initials nor roll numbers.
import ../matching { assess }
import ../roster { Roster, Student }
import ./helpers { class, in_each_case, outcome, priya_scores, priyas, scores }

test "a date isn't an unknown roll number" {
  (roll, date) = each(("1001", "07-01-2027"), ("21BCE1234", "07Jan2027"))
  expect outcome("Om Puri {date}.pdf", Roster([Student { roll, name: "Om Puri" }]))
    == roll.lower_ascii()
}

fn usual_dates() -> List<Str> {
  [
    "2027", "20270107", "07012027", "07-01-2027", "28.12.2026", "12-28-2026", "2027-01-07",
    "28-12-26", "7 Jan 2027", "07Jan2027", "15 December",
  ]
}

test "a date doesn't hold a file, whatever the college's roll numbers look like" {
  roll = each("21CS001", "45", "1001", "210001", "21000001", "21BCE1234")
  roster = Roster([Student { roll, name: "Om Puri" }])
  for date in usual_dates() {
    for filename in ["Om Puri {date}.pdf", "{date}_Om_Puri.pdf", "{roll} Om Puri CV {date}.pdf"] {
      expect outcome(filename, roster) == roll.lower_ascii()
    }
  }
}

test "a day after CV holds a file if the two are shaped like a roll number" {
  roster = Roster([Student { roll: "CS2101", name: "Anil Rao" }])
  filename = "Anil Rao CV 28-12-2026.pdf"
  expect outcome(filename, roster) == "unknown_roll" and scores(filename, roster) == [90]
}

test "a date doesn't change which revision a file is" {
  stem = each("Om", "Om Resume", "Om final", "Om final v2", "Om resume3", "Om old 4")
  for date in usual_dates() {
    expect assess("{stem} {date}.pdf", class()).marks == assess("{stem}.pdf", class()).marks
  }
}

test "the ending of a day is no initials, even if the day is a roll number" {
  (day, ending) = each((1, "st"), (2, "nd"), (23, "rd"), (28, "th"))
  roster = Roster([
    Student { roll: each("{day}", "CS1"), name: "Priya {ending.upper_ascii()}" },
    Student { roll: "CS2", name: "Priya Menon" },
  ])

  for written in in_each_case(ending) {
    for rest in ["", " Jan", "Jan", "jan", "JAN2027", "draft"] {
      expect outcome("Priya Resume {day}{written}{rest}.pdf", roster) == "weak_match"
    }

    expect outcome("Priya CS2{written}.pdf", roster) == "roll_contradicts_name"
  }
}

test "the v of a version that's run into another word isn't a classmate's initial" {
  filename = each("priya_resumev2.pdf", "PRIYA_FINALV2.pdf")
  expect outcome(filename, priyas()) == "weak_match"
  expect outcome("21CS001 {filename}", priyas()) == "21cs001"
}

test "a version means the same whether or not it's run into the word before it" {
  word = each("resume", "CV", "Biodata", "FINAL", "Updated", "new", "draft", "old", "resumefinal")
  version = each("v2", "V3", "v12", "ver4", "Version5", "rev6")
  (apart, together) = ("Priya_{word}_{version}.pdf", "Priya_{word}{version}.pdf")
  for written in [together, together.upper_ascii(), together.lower_ascii()] {
    expect priya_scores(written) == priya_scores("Priya")
    expect assess(written, priyas()).marks == assess(apart, priyas()).marks
  }
}
