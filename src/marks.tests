import ./clues
import ./roster { Roster, Student }

fn marks(filename: Str) -> Marks {
  clues.read(filename, Roster([Student { roll: "21CS045", name: "May Thomas" }])).marks
}

expect marks("Rahul 2027.pdf") == Marks {}
expect marks("final_final_v3 (2)") == Marks { updates: 2, version: 3, copy_number: 2 }
expect marks("rahulfinal2") == Marks { updates: 1, version: 2 }
expect marks("Rahul draft version 12") == Marks { is_draft: true, version: 12 }
expect marks("final2 Jan 2027") == Marks { updates: 1 }
expect marks("PriyaV21CS045") == Marks {}

fn version(words: Str) -> Int { marks("Rahul Sharma {words}.pdf").version }

test version {
  "final version 28-12-2026" => 0
  "Resume 2"                 => 2
  "Resume 2 28-12-2026"      => 2
  "Resume v2 Dec 2026"       => 2
}

test "a number in brackets is a copy number, and nothing else" {
  stem = each("Rahul", "Rahul resume", "Rahul final", "Rahul v3", "Rahul 21CS045", "Rahul cv 12")
  for number in 1..=99 {
    expect marks("{stem} ({number}).pdf") == Marks { ..marks(stem), copy_number: number }
  }
}

test "a number is a version just if it's written as in v2, or no more of a date follows it" {
  word = each("v", "Resume ", "Resume", "CV_", "final-", "rahulfinal", "old ", "rev ", "Version")
  date_ends: List<Str> = [
    "st",
    "nd",
    "RD",
    "th",
    "th Dec",
    " th Dec",
    "th year",
    " Dec",
    "Dec",
    "-DEC-26",
    "_january",
    " May",
    "-12",
    "-1-27",
    "-12-2026",
    "-12-26 10.30",
    "\u{2011}12",
  ]

  others: List<Str> = [
    "", " 2027", " 28-12-2026", " - 2027", "-Rahul", " Mayank", " S T", "Thomas", ".5",
  ]
  for number in 1..=31 {
    for rest in date_ends {
      expect version("{word}{number}{rest}") == if word == "v" { number } else { 0 }
    }

    for rest in others { expect version("{word}{number}{rest}") == number }
  }
}
