// What the matcher's tests share.
import ../addresses { Address }
import ../clues
import ../matching { assess, score_everyone }
import ../roster { Roster, Student }
import ../roster_csv
import ../word_list { WordList }

// Rosters.

pub fn class() -> Roster {
  Roster(roster_csv.read("""
    roll,name
    21CS001,Rahul Sharma
    21CS002,Priya Nair
    21CS003,Priya Menon
    21CS004,Amit Kumar
    21CS005,Amit Kumar
    21CS006,K. S. Lakshmi
    21CS007,Venkata Saikrishna Reddy
    21CS008,Ramesh
    21CS009,Pooja Kumari
    21CS010,Anjali Deshpande
    21CS011,Anjali Desai
    21CS012,Rahul Varma
    21CS013,Rahul Verma
    21CS014,अनन्या गुप्ता
    """))
}

pub fn priyas() -> Roster {
  Roster(
    roster_csv.read("roll,name\n21CS001,Priya Nair\n21CS002,Priya Sharma\n21CS003,Priya Verma")
  )
}

// A class that has a Priya for every initial, and one called Md.
pub fn every_priya() -> Roster {
  others = "abcdefghijklmnopqrstuvwxyz".char_list().map(letter => "{letter}") + ["Md", "D'Souza"]
  Roster(enrolled(others.map(other => "Priya {other}")))
}

// Numbers the students from 21CS001, in this order.
pub fn enrolled(names: [Text]) -> List<Student> {
  List.filled_by(names.size, at => Student { roll: "21CS{(at + 1).zero_pad(3)}", name: names[at] })
}

// The student at position 0 has the address 0@c, and so on.
pub fn with_addresses(students: [Student]) -> Roster {
  Roster(List.filled_by(students.size, at => Student {
    ..students[at],
    emails: [Address.read("{at}@c") else panic("that's an address")],
  }))
}

pub fn ignoring(words: [Text], roster: Roster = class()) -> Roster {
  listed = WordList.read(words) else panic("those words can be listed")
  Roster(roster.entries.map(entry => entry.student), listed)
}

// What the matcher makes of a filename.

// The student's key, or the doubt's name.
pub fn outcome(filename: Str, roster: Roster = class(), sender: Str = "") -> Text {
  match assess(filename, roster, Address.read(sender)).verdict {
    :clear(key) => key
    :doubtful(doubt) => "{doubt.name}"
  }
}

// In the roster's order.
pub fn scores(filename: Str, roster: Roster) -> List<Int> {
  score_everyone(clues.read(filename, roster), roster).map(fit => fit.score)
}

// The outcome, and each student's score, with these students numbered from 21CS001.
pub fn scored(filename: Str, names: [Text]) -> Text {
  roster = Roster(enrolled(names))
  "{outcome(filename, roster)} {spaced(scores(filename, roster))}"
}

// Any stray letter or word in a filename changes these.
pub fn priya_scores(filename: Str, roster: Roster = every_priya()) -> List<Int> {
  scores(filename, roster)
}

// Ways of writing words.

// Drawn words, as they'd be written.
pub fn spaced<T: Shown>(parts: [T]) -> Text { parts.map(part => "{part}").join(" ") }

pub fn in_each_case(word: Str) -> List<Text> {
  [word, word.upper_ascii(), word[..1].upper_ascii() + word[1..]]
}

pub table Gap | text: Str {
  space       | " "
  line        | "_"
  dash        | " - "
  dot         | "."
}

const forms_of_mohammed = "Md Mohd Mohamed Mohammad Mohammed Muhammad Muhammed"

// Every pair of different forms of one name part.
pub fn pairs_of_forms() -> List<(Str, Str)> {
  var pairs = List<(Str, Str)>()
  for forms in [forms_of_mohammed, "Kr Kumar"] {
    for a in forms.words() {
      for b in forms.words() {
        if a != b { pairs.push((a, b)) }
      }
    }
  }

  pairs
}

// README.md's list, singular and plural, with each way of dividing a two-word name.
pub fn other_papers() -> List<Text> {
  var papers: List<Text> = ["transcript", "certificate", "photo", "aadhaar"]
  for divider in ["", " ", "_", "-", ".", " - "] {
    papers.append(["mark{divider}sheet", "cover{divider}letter", "offer{divider}letter"])
  }

  papers + papers.map(paper => "{paper}s")
}

// Names to draw.

// With so few names, classmates often share one, or differ by a letter or an initial.
pub type NamePart = rahul | rahil | kumar | kumari | sharma | priya | riya | p | r | k
pub type Name = List<NamePart> where 1 <= it.size <= 3

// Several of these are others run together, or can be read as their initials.
pub type Syllables =
  | raj
  | kumar
  | rajkumar
  | k
  | v
  | s
  | kvs
  | kvsr
  | cvr
  | md
  | mohammed
  | khan
  | singh

pub type WholeName = List<Syllables> where 1 <= it.size <= 3
