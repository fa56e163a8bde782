// Files that aren't resumes.
import ../roster { Roster, Student }
import ./helpers { Gap, other_papers, outcome, scored }

test "another paper is held only if it would be linked, and keeps its score" {
  (filename, expected) = each(
    ("Rahul Sharma marksheet.pdf", "not_a_resume 70 0"),
    ("._Rahul Sharma.pdf", "not_a_resume 90 0"),
    ("Rahul Sharma Resume with photo.pdf", "21cs001 50 0"),
    ("Rahul Sharma Photoshop.pdf", "21cs001 70 0"),
    ("marksheet.pdf", "no_match 0 0"),
    ("21CS002 Rahul Sharma marksheet.pdf", "roll_contradicts_name 70 20"),
  )

  expect scored(filename, ["Rahul Sharma", "Priya Nair"]) == expected
}

test "another paper is held as that, even if its lead is a guess" {
  expect scored("Priya Marksheet.pdf", ["Priya M", "Priya Nair"]) == "not_a_resume 65 0"
}

// Each bit of `capitals` is for one letter.
fn in_any_case(text: Str, capitals: u16) -> Text {
  List
    .filled_by(text.size, at => {
      letter = text[at..at + 1]
      if (capitals >> at) & 1 == 1 { letter.upper_ascii() } else { "{letter}" }
    })
    .join("")
}

// With the roll number and the whole name, the file is Rahul's whatever else it says.
fn outcome_for_rahul(before: Str, after: Str, roll: Str = "21CS001") -> Text {
  outcome("{before}{roll} Rahul Kumar Sharma{after}.pdf", Roster([
    Student { roll, name: "Rahul Kumar Sharma" },
  ]))
}

test "a listed paper is held however it's written, unless it's also called a resume" (
  capitals: u16,
  gap: Gap,
) {
  for paper in other_papers() {
    for written in [in_any_case(paper, capitals), paper.upper_ascii(), paper] {
      for rest in ["", "2", " (1)", " biodata", " C V", " resumed", " opencv"] {
        expect outcome_for_rahul("", "{gap.text}{written}{rest}") == "not_a_resume"
      }

      expect outcome_for_rahul(written, "") == "not_a_resume"
    }

    for resume in ["resume", "resumes", "cv", "cvs"] {
      written = in_any_case(resume, capitals)
      expect outcome_for_rahul("{written}{gap.text}", " {paper}") == "21cs001"
      expect outcome_for_rahul("{paper}{gap.text}", " {written}2") == "21cs001"
    }
  }
}

test "a word that's only a part of a listed paper, or has one inside it, holds nothing" {
  word = each(
    "Photoshop",
    "photography",
    "telephoto",
    "Transcription",
    "certified",
    "mark",
    "sheet",
    "cover",
    "offer",
    "letter",
    "discover letter",
    "cover lettering",
    "sheet mark",
    "pho to",
    "Résumé photo",
  )

  expect outcome_for_rahul("", " {word}") == "21cs001"
}

test "a paper that isn't listed is linked as a resume" {
  names: List<Text> = ["Priya B", "Priya Verma", "Priya Reddy", "Rahul Sharma"]
  expect scored("Rahul Sharma passport.pdf", names) == "21cs004 0 0 0 70"
}

test "a Mac's or Word's own file is held, even if it's called a resume" {
  (prefix, rest) = (each("._", "~$"), each("", " Resume", " CV final"))
  expect outcome_for_rahul(prefix, rest) == "not_a_resume"
  expect outcome_for_rahul("new{prefix}", rest) == "21cs001"
  expect outcome_for_rahul(prefix[..1], rest) == "21cs001"
}

test "a Mac's or Word's own file is held inside a folder too" {
  expect outcome("__MACOSX/._Rahul Sharma.pdf") == "not_a_resume"
  expect outcome(`inbox\~$Rahul Sharma.docx`) == "not_a_resume"
  expect outcome("inbox/Rahul Sharma.pdf") == "21cs001"
}

// That's the usual code for civil engineering.
test "the CV of a roll number doesn't make another paper a resume" {
  (roll, written) = each(
    ("1RV21CV001", "1RV21CV001"),
    ("1RV21CV001", "21CV001"),
    ("1RV21CV001", "CV001"),
    ("21/CV/001", "21_CV_001"),
    ("CV12", "CV 12"),
  )

  roster = Roster([Student { roll, name: "Rahul Sharma" }])
  expect outcome("{written} Rahul Sharma marksheet.pdf", roster) == "not_a_resume"
  expect outcome("{written} Rahul Sharma CV photo.pdf", roster) == roster.entries[0].key
}
