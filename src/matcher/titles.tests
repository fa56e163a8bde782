// Mr, Ms, Mrs and Miss, on a roster or in a filename.
import ../clues
import ../matching { assess, score_everyone }
import ../names as name_changes
import ../roster { Roster, Student }
import ../roster_changes { taken_over }
import ./helpers { WholeName, enrolled, ignoring, priya_scores, scored, spaced }

table Title | text: Str {
  untitled  | ""
  mr        | "Mr "
  ms        | "Ms. "
  mrs       | "MRS."
  miss      | "miss. "
  attached  | "Mrs"
  doubled   | "Mr. Mr "
}

type TitledNames = List<(Title, WholeName)> where 1 <= it.size <= 4

fn with_title(title: Title, name: WholeName) -> Text {
  text = spaced(name)
  "{title.text}{text[..1].upper_ascii()}{text[1..]}"
}

fn titled_students(class: TitledNames, keeps_titles: Bool) -> List<Student> {
  names =
    class.map(((title, name)) => with_title(if keeps_titles { title } else { :untitled }, name))
  enrolled(names)
}

test "a roster with titles gets the answers that it would without them" (
  class: TitledNames,
  earlier: TitledNames,
) {
  (titled, plain) = (titled_students(class, true), titled_students(class, false))
  (was_titled, was_plain) = (titled_students(earlier, true), titled_students(earlier, false))
  (roster, expected) = (ignoring(["miss"], Roster(titled)), ignoring(["miss"], Roster(plain)))
  for student in titled + was_titled {
    for extra in ["", "21CS001", "M", "21CS002 MR", "MISS"] {
      filename = "{student.name} {extra}.pdf"
      expect assess(filename, roster) == assess(filename, expected)
      expect score_everyone(clues.read(filename, roster), roster)
        == score_everyone(clues.read(filename, expected), expected)
    }
  }

  expect taken_over(roster, was_titled) == taken_over(expected, was_plain)
  for at, student in titled {
    expect name_changes.is_same(student.name, plain[at].name)
    expect name_changes.is_correction(was_titled[0].name, student.name)
      == name_changes.is_correction(was_plain[0].name, plain[at].name)
  }
}

test "a filename's title changes nobody's score" {
  title = each("Mr ", "Ms_", "Mrs", "Miss-", "MR.", "ms. ", "mRs.", "MRs. ", "MISS.", "Ms Resume ")
  for filename in ["#Priya.pdf", "CV #Priya S", "21CS001#Priya", "D'Souza, #Priya"] {
    expect priya_scores(filename.replace("#", title)) == priya_scores(filename.replace("#", ""))
  }
}

test "a bare MR or MS is initials, and so is one that's before no name" {
  filename = each("MS Priya.pdf", "ms priya.pdf", "Priya Ms.pdf", "Priya.MS.Resume.pdf")
  expect scored(filename, ["Priya Mohan Singh"]) == "21cs001 80"
}

test "a title that helps spell a name is kept" {
  filename = each("Ms Dhoni", "MS.Dhoni CV", "Mr. MS. Dhoni", "Mr M.S. Dhoni")
  expect scored(filename, ["Mr. MS Dhoni", "Dhoni"]) == "21cs001 80 30"
}
