// How a verdict is reached. src/matcher has the tests of each thing that's read in a filename.
import ./matcher/helpers {
  Name, NamePart, class, enrolled, outcome, scored, spaced, with_addresses,
}
import ./roster { Student }
import ./roster_csv

// For tests that need the verdict on clues that they've read in another way.
pub fn verdict_on(found: Clues, roster: Roster, sender: Address? = none) -> Verdict {
  address = sender else return judge(found, roster)
  owner = roster.owner_of(address) else panic("a student sent it")
  judge_sent(found, roster, SenderClue { address, key: owner.key })
}

// Scores and the margin.

test "careless filenames are linked" {
  (filename, key) = each(
    ("Rahul_Sharma_Resume_FINAL (2).pdf", "21cs001"),
    ("sharma rahul cv.docx", "21cs001"),
    ("rahulsharmaresume.pdf", "21cs001"),
    ("R.Sharma.pdf", "21cs001"),
    ("Rahul_Shrama_2027.pdf", "21cs001"),
    ("Rahul Sharma Infosys.pdf", "21cs001"),
    ("21-cs-001.pdf", "21cs001"),
    ("21CS001_RS_final.pdf", "21cs001"),
    ("PriyaN.pdf", "21cs002"),
    ("Priya 003.pdf", "21cs003"),
    ("Amit_Kumar_21CS005.pdf", "21cs005"),
    ("laxmi ks.pdf", "21cs006"),
    ("Sai Krishna Reddy.pdf", "21cs007"),
    ("Ramesh.pdf", "21cs008"),
    ("Puja_Kumari.pdf", "21cs009"),
    ("Rahul Verma.pdf", "21cs013"),  // Its lead over Rahul Varma is exactly the margin.
    ("गुप्ता_अनन्या.pdf", "21cs014"),
  )

  expect outcome(filename) == key
}

test "doubtful filenames aren't" {
  (filename, doubt) = each(
    ("resume_final.pdf", "no_match"),
    ("Zoya Khan.pdf", "no_match"),
    ("", "no_match"),
    ("Pooja.pdf", "weak_match"),
    ("VSR.pdf", "weak_match"),
    ("Priya Iyer.pdf", "no_match"),
    ("Amit Kumar.pdf", "too_close"),
    ("Anjali D.pdf", "too_close"),
    ("Rahul Virma.pdf", "too_close"),
    ("21CS001_Priya_Nair.pdf", "roll_contradicts_name"),
    ("21CS002_Priya_Menon.pdf", "roll_contradicts_name"),
    ("21CS002_Priya_M.pdf", "roll_contradicts_name"),
    ("21CS001_Zoya.pdf", "roll_contradicts_name"),
    ("21CS012_Rahul_Verma.pdf", "roll_contradicts_name"),
    ("21CS001_Rahul_Sharma_Priya_Nair.pdf", "roll_contradicts_name"),
    ("21CS001_21CS002.pdf", "several_rolls"),
    ("21CS099_Rahul_Sharma.pdf", "unknown_roll"),
    ("Rahul Sharma 002.pdf", "unknown_roll"),
  )

  expect outcome(filename) == doubt
}

expect outcome("Rahul Sharma.pdf", Roster([])) == "no_match"

// The margin is proved of whatever the points are, so these are worked out by hand from README.md.
test "each kind of evidence is worth its points" {
  roster = Roster(roster_csv.read("""
    roll,name
    21CS001,Rahul Sharma
    7,Priya R
    8,Sai Ram
    9,Om Puri
    10,Purioma
    11,Sairam
    """))

  (filename, at, points) = each(
    ("21CS001", 0, 100),
    ("7", 1, 40),
    ("Rahul 001", 0, 40 + 20),
    ("Rahul Sharma", 0, 40 + 40 + 10),
    ("Shrama", 0, 25),
    ("rsharma", 0, 55 + 10),
    ("sairam", 2, 40 + 10),
    ("puriom", 3, 25 + 10),
    ("R Sharma", 0, 15 + 40 + 10),
    ("Priya Rao", 1, 40 + 15 + 10),
    ("R S", 0, 5 + 5),
    ("Rahul Sharma Zoya", 0, 90 - 20),
    ("Rahul Sharma Z", 0, 90 - 10),
    ("Rahul Zoya", 0, 40 - 20 - 20),
    ("Rahul Z", 0, 40 - 10 - 20),
  )

  expect score_everyone(clues.read(filename, roster), roster)[at].score == points
}

test "the roster's order doesn't matter" (names: List<Name>, name: Name, roll: u8?) {
  students = enrolled(names.map(it => spaced(it)))
  filename = spaced(name)
    + if roll is some(number) { " 21CS{(Int(number) % 10 + 1).zero_pad(3)}" } else { "" }
  expect outcome(filename, Roster(students)) == outcome(filename, Roster(students.reversed()))
}

test "an assessor gives the same answer whether or not it was prepared" {
  roster = Roster(roster_csv.read("roll,name,mail\n1,Priya Nair,p@c\n2,Rahul Sharma,r@c"))
  var assessor = Assessor(Frozen.of(roster))
  assessor.prepare("Priya Nair v2.pdf", Address.read(each("", "r@c")))
  sender = Address.read(each("", "p@c", "r@c"))
  filename = each("Priya Nair v2.pdf", "priya nair V2.pdf", "Rahul Sharma.pdf")
  expect assessor.assess(filename, sender) == assess(filename, roster, sender)
}

test "any filename can be assessed" (filename: Text) { _ = outcome(filename) }

// Guesses.

test "a stray word doesn't pick among students who share a name" {
  (filename, expected) = each(
    ("Priya Software Resume.pdf", "weak_match 65 0"),
    ("Priya Subramanian.pdf", "weak_match 65 0"),
    ("Priya S.pdf", "21cs001 65 10"),
    ("Priya Subramanian 001.pdf", "21cs001 85 0"),
    ("21CS001 Priya Subramanian.pdf", "21cs001 165 0"),
    ("Priya Nair Software Resume.pdf", "21cs002 45 70"),
  )

  expect scored(filename, ["Priya S", "Priya Nair"]) == expected
}

test "nor does a second stray word that could take the first one's place" {
  expect scored("Sai Priya Software Systems.pdf", ["Sai Priya S", "Sai Priya Nair"])
    == "weak_match 85 20"
}

test "a small number doesn't pick among students who share a name" {
  roster = Roster(roster_csv.read("roll,name\n2,Priya Nair\n7,Priya Menon\n12,Rahul Sharma"))
  (filename, expected) = each(
    ("Priya final 2.pdf", "weak_match"),
    ("Priya 7 Jan.pdf", "weak_match"),
    ("Priya Nair 2.pdf", "2"),
    ("Priya M 7.pdf", "7"),
    ("Rahul 12.pdf", "12"),
    ("Priya Menon 2.pdf", "roll_contradicts_name"),
  )

  expect outcome(filename, roster) == expected
}

// These are nobody's names, and only they begin with the roster's initials.
type Stray = software | systems | senior | kerala | zoho
type Strays = List<Stray> where it.size <= 3
type Initial = s | k
type Initials = List<Initial> where it.size <= 2
type LongPart = priya | lakshmi | laxmi | nair
type LongParts = List<LongPart> where 1 <= it.size <= 3
type Classmates = List<(LongParts, Initials)> where 1 <= it.size <= 4

fn with_strays(name: Str, strays: [Stray]) -> Text { "{name} {spaced(strays)}" }

// Each student sends the parts that the roster spells out, with stray words and perhaps a number.
// The guesses are then crossed out of the filename itself.
test "a file is linked just when its lead doesn't come from a guess" (
  classmates: Classmates,
  strays: Strays,
  has_number: Bool,
) {
  names = classmates.map(((parts, _)) => spaced(parts))
  roster = Roster(List.filled_by(classmates.size, at => Student {
    roll: "{at + 1}",
    name: "{names[at]} {spaced(classmates[at].1)}",
  }))

  for sender, name in names {
    filename = with_strays(name, strays) + if has_number { " {sender + 1}" } else { "" }
    expected = match choose(score_everyone(clues.read(filename, roster), roster)) {
      :nobody(doubt) => "{doubt.name}"
      :student(at) => {
        initials = classmates[at].1
        var unguessed: List<Stray> = copy strays
        for initial in initials {
          if unguessed.find_where(it => it.name[0] == initial.name[0]) is some(guess_at) {
            unguessed.remove(guess_at)
          }
        }

        unguessable = strays.filter(it => initials.all(initial => it.name[0] != initial.name[0]))
        is_sure = [unguessed, unguessable].all(rest => {
          fits = score_everyone(clues.read(with_strays(name, rest), roster), roster)
          fits.count(rival => rival.score > fits[at].score - 15) == 1
        })

        if is_sure { "{at + 1}" } else { "weak_match" }
      }
    }

    expect outcome(filename, roster) == expected
  }
}

test "students who share a name aren't told apart by stray words or a small number" (
  shared: LongParts,
  initials: Initials,
  others_initials: Initials,
  strays: Strays,
) {
  name = spaced(shared)
  (own, other) = (initials.map(it => " {it.name}"), others_initials.map(it => " {it.name}"))
  roster = Roster([
    Student { roll: "7", name: "{name}{own.join("")} S" },
    Student { roll: "12", name: "{name}{other.join("")} Menon" },
  ])

  for number in ["", "7", "7 Jan", "final 12", "(12)", "1 2"] {
    expect assess("{with_strays(name, strays)} {number}.pdf", roster).verdict is :doubtful(_)
  }
}

// Senders.

test "a sender is no guess, and settles what a guess couldn't" {
  roster =
    with_addresses([Student { roll: "2", name: "Priya S" }, Student { roll: "7", name: "Priya N" }])
  filename = each("Priya Software Resume.pdf", "Resume 2.pdf", "Priya final 2.pdf")
  expect outcome(filename, roster) == "weak_match"
  expect outcome(filename, roster, "0@c") == "2"
  expect outcome(filename, roster, "1@c") == "sender_disagrees"
}

test "a sender links no other paper, and no file with the end of a classmate's roll number" {
  (filename, doubt) = each(
    ("Rahul Sharma marksheet.pdf", "not_a_resume"),
    ("~$Resume.docx", "not_a_resume"),
    ("marksheet.pdf", "sender_disagrees"),
    ("Resume 002.pdf", "unknown_roll"),
  )

  roster = with_addresses(class().entries.map(entry => entry.student))
  expect outcome(filename, roster, "0@c") == doubt
}

test "a sender's points come on top of their roll number's" {
  roster = with_addresses([Student { roll: "21CS000", name: "K" }])
  (word, expected) = each(("photo", "not_a_resume"), ("Infosys", "21cs000"))
  filename = "rahul rahul kumar {word} 21CS000.pdf"
  expect outcome(filename, roster) == "weak_match"
  expect outcome(filename, roster, "0@c") == expected
}

table Extra | text: Str {
  nothing   | ""
  first     | "21CS001"
  second    | "21CS002"
  ending    | "002"
  stranger  | "22CS777"
  company   | "Infosys"
  photo     | "photo"
}

type ShortClass = List<Name> where 1 <= it.size <= 4
type Words = List<NamePart> where it.size <= 3

// A roll number that's written twice scores once, but the sender's 100 points come on top of it.
fn outcome_with_roll_doubled(filename: Str, roster: Roster) -> Text {
  found = clues.read(filename, roster)
  match judge(Clues { ..found, rolls: found.rolls + found.rolls }, roster) {
    :clear(key) => key
    :doubtful(doubt) => "{doubt.name}"
  }
}

// This never gives the matcher a sender to work out what's expected. It writes the sender's roll
// number in the filename, which is worth the same 100 points.
test "a sender counts as README.md's four steps say" (
  names: ShortClass,
  others: Words,
  extras: [Extra; 2],
  is_side_file: Bool,
) {
  roster = with_addresses(enrolled(names.map(it => spaced(it))))
  for written in names.map(name => spaced(name)) + [spaced(others)] {
    stem = "{if is_side_file { "._" } else { "" }}{written} {extras[0].text} {extras[1].text}"
    alone = outcome("{stem}.pdf", roster)
    expect outcome("{stem}.pdf", roster, "office@c") == alone
    for at, sender in roster.entries {
      beside = outcome("{stem} {sender.student.roll}.pdf", roster)
      expected = if alone is "several_rolls" | "roll_contradicts_name" or alone == sender.key {
        alone
      } else if beside is "several_rolls" | "roll_contradicts_name" {
        "sender_disagrees"
      } else if stem.contains(sender.student.roll) {
        outcome_with_roll_doubled("{stem}.pdf", roster)
      } else {
        beside
      }

      expect outcome("{stem}.pdf", roster, "{at}@c") == expected
    }
  }
}
