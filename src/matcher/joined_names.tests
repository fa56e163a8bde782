// Parts of a name that a filename runs together, or splits in two.
import ../clues
import ../matching { score_everyone }
import ../roster { Roster, Student }
import ../roster_csv
import ./helpers { outcome, scored, spaced }

test "a joined name that can be divided in two ways goes to review" {
  iyers = Roster(roster_csv.read("roll,name\n1,Priya Iyer\n2,Riya Prasad Iyer"))
  expect outcome("priyaiyer CV.pdf", iyers) == "too_close"
  expect outcome("priya.pdf", Roster(roster_csv.read("roll,name\n1,P Riya\n2,Priya")))
    == "too_close"

  // This is one student's joined name, and a misspelling of another's.
  other = Roster(
    roster_csv.read("roll,name\n1,Priya R\n2,Riya Rahil P\n3,Sai Krishna Rao\n4,Saikrishnan Rao")
  )
  expect outcome("rao saikrishna.pdf", other) == "too_close"

  // A whole name in order is divided as the roster has it.
  expect outcome("priyar.pdf", other) == "too_close"
  expect outcome("saikrishna rao.pdf", other) == "3"
}

test "two words that happen to join into a part don't cost its student points" {
  filename = each("A_Subramanian.pdf", "Subramanian_A.pdf")
  expect scored(filename, ["Arjun Subramanian Kumari", "Arjun Subramaniana"]) == "too_close 55 50"
}

table Joining  | first: Str    | second: Str {
  subramaniana | "subramanian" | "a"
  venkateshk   | "venkatesh"   | "k"
  saikrishna   | "sai"         | "krishna"
  karun        | "k"           | "arun"
  priyaks      | "priya"       | "ks"
}

type Joinings = List<Joining> where 1 <= it.size <= 3
type Single = arun | kumar | sai | krishnan | priya | s | a
type Singles = List<Single> where it.size <= 3

// Zoya is nobody's name. It comes between each two words or after them, so only the joins differ.
test "two words that join into a part never score less than they do apart" (
  joinings: Joinings,
  others: Singles,
  also_written: Singles,
) {
  name = (joinings.map(it => it.name) + others.map(it => it.name)).join(" ")
  roster = Roster([Student { roll: "CS1", name }])
  scores = List.filled_by(1 << joinings.size, apart => {
    var filename = spaced(also_written)
    for at, joining in joinings {
      (between, after) = if (apart >> at) & 1 == 1 { ("zoya", "") } else { ("", "zoya") }
      filename.add(" {joining.first} {between} {joining.second} {after}")
    }

    score_everyone(clues.read(filename, roster), roster)[0].score
  })

  expect scores.max() == scores[0]
}

test "in the longest name, each split part is read the way that scores more" {
  name = "Saikrishna Subramaniana Arun ".repeat(4)
  expect scored(
    "Subramanian Arun Sai Krishna Subramanian A ".repeat(2) + "Sai Krishna ".repeat(2),
    [name],
  ) == "21cs001 {4 * 40 + 4 * 25 + 2 * 40 + 2 * 15 + 10}"
}
