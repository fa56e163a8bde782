// How a verdict is reached. src/matcher has the tests of each thing that's read in a filename.
import ./matcher/helpers {
  Gap, Name, NamePart, WholeName, class, enrolled, ignoring, outcome, pairs_of_forms, scored,
  spaced, with_addresses,
}
import ./roster { Student }
import ./words { Word }

test "careless filenames are linked" {
  (filename, key) = each(
    ("Rahul_Sharma_Resume_FINAL (2).pdf", "21cs001"),
    ("sharma rahul cv.docx", "21cs001"),
    ("rahulsharmaresume.pdf", "21cs001"),
    ("R.Sharma.pdf", "21cs001"),
    ("Rahul_Shrama_2027.pdf", "21cs001"),
    ("Rahul Sharma Infosys.pdf", "21cs001"),
    ("21-cs-001.pdf", "21cs001"),
    ("21CS001_RS_final.pdf", "21cs001"),
    ("PriyaN.pdf", "21cs002"),
    ("Priya 003.pdf", "21cs003"),
    ("Amit_Kumar_21CS005.pdf", "21cs005"),
    ("laxmi ks.pdf", "21cs006"),
    ("Sai Krishna Reddy.pdf", "21cs007"),
    ("Ramesh.pdf", "21cs008"),
    ("Puja_Kumari.pdf", "21cs009"),
    ("Rahul Verma.pdf", "21cs013"),  // Its lead over Rahul Varma is exactly the margin.
    ("गुप्ता_अनन्या.pdf", "21cs014"),
  )

  expect outcome(filename) == key
}

test "doubtful filenames aren't" {
  (filename, doubt) = each(
    ("resume_final.pdf", "no_match"),
    ("Zoya Khan.pdf", "no_match"),
    ("", "no_match"),
    ("Pooja.pdf", "weak_match"),
    ("VSR.pdf", "weak_match"),
    ("Priya Iyer.pdf", "no_match"),
    ("Amit Kumar.pdf", "too_close"),
    ("Anjali D.pdf", "too_close"),
    ("Rahul Virma.pdf", "too_close"),
    ("21CS001_Priya_Nair.pdf", "roll_contradicts_name"),
    ("21CS002_Priya_Menon.pdf", "roll_contradicts_name"),
    ("21CS002_Priya_M.pdf", "roll_contradicts_name"),
    ("21CS001_Zoya.pdf", "roll_contradicts_name"),
    ("21CS012_Rahul_Verma.pdf", "roll_contradicts_name"),
    ("21CS001_Rahul_Sharma_Priya_Nair.pdf", "roll_contradicts_name"),
    ("21CS001_21CS002.pdf", "several_rolls"),
    ("21CS099_Rahul_Sharma.pdf", "unknown_roll"),
    ("Rahul Sharma 002.pdf", "unknown_roll"),
  )

  expect outcome(filename) == doubt
}

expect outcome("Rahul Sharma.pdf", Roster([])) == "no_match"

// The margin is proved of whatever the points are, so these are worked out by hand from README.md.
test "each kind of evidence is worth its points" {
  roster = Roster(roster.read_csv("""
    roll,name
    21CS001,Rahul Sharma
    7,Priya R
    8,Sai Ram
    9,Om Puri
    10,Purioma
    11,Sairam
    """))

  (filename, at, points) = each(
    ("21CS001", 0, 100),
    ("7", 1, 40),
    ("Rahul 001", 0, 40 + 20),
    ("Rahul Sharma", 0, 40 + 40 + 10),
    ("Shrama", 0, 25),
    ("rsharma", 0, 55 + 10),
    ("sairam", 2, 40 + 10),
    ("puriom", 3, 25 + 10),
    ("R Sharma", 0, 15 + 40 + 10),
    ("Priya Rao", 1, 40 + 15 + 10),
    ("R S", 0, 5 + 5),
    ("Rahul Sharma Zoya", 0, 90 - 20),
    ("Rahul Sharma Z", 0, 90 - 10),
    ("Rahul Zoya", 0, 40 - 20 - 20),
    ("Rahul Z", 0, 40 - 10 - 20),
  )

  expect score_everyone(clues.read(filename, roster), roster)[at].score == points
}

test "the roster's order doesn't matter" (names: List<Name>, name: Name, roll: u8?) {
  students = enrolled(names.map(it => spaced(it)))
  filename = spaced(name)
    + if roll is some(number) { " 21CS{(Int(number) % 10 + 1).zero_pad(3)}" } else { "" }
  expect outcome(filename, Roster(students)) == outcome(filename, Roster(students.reversed()))
}

test "an assessor gives the same answer whether or not it was prepared" {
  roster = Roster(roster.read_csv("roll,name,mail\n1,Priya Nair,p@c\n2,Rahul Sharma,r@c"))
  var assessor = Assessor(Frozen.of(roster))
  assessor.prepare("Priya Nair v2.pdf", Address.read(each("", "r@c")))
  sender = Address.read(each("", "p@c", "r@c"))
  filename = each("Priya Nair v2.pdf", "priya nair V2.pdf", "Rahul Sharma.pdf")
  expect assessor.assess(filename, sender) == assess(filename, roster, sender)
}

test "any filename can be assessed" (filename: Text) { _ = outcome(filename) }

test "a stray word doesn't pick among students who share a name" {
  (filename, expected) = each(
    ("Priya Software Resume.pdf", "weak_match 65 0"),
    ("Priya Subramanian.pdf", "weak_match 65 0"),
    ("Priya S.pdf", "21cs001 65 10"),
    ("Priya Subramanian 001.pdf", "21cs001 85 0"),
    ("21CS001 Priya Subramanian.pdf", "21cs001 165 0"),
    ("Priya Nair Software Resume.pdf", "21cs002 45 70"),
  )

  expect scored(filename, ["Priya S", "Priya Nair"]) == expected
}

test "nor does a second stray word that could take the first one's place" {
  expect scored("Sai Priya Software Systems.pdf", ["Sai Priya S", "Sai Priya Nair"])
    == "weak_match 85 20"
}

test "a small number doesn't pick among students who share a name" {
  roster = Roster(roster.read_csv("roll,name\n2,Priya Nair\n7,Priya Menon\n12,Rahul Sharma"))
  (filename, expected) = each(
    ("Priya final 2.pdf", "weak_match"),
    ("Priya 7 Jan.pdf", "weak_match"),
    ("Priya Nair 2.pdf", "2"),
    ("Priya M 7.pdf", "7"),
    ("Rahul 12.pdf", "12"),
    ("Priya Menon 2.pdf", "roll_contradicts_name"),
  )

  expect outcome(filename, roster) == expected
}

// These are nobody's names, and only they begin with the roster's initials.
type Stray = software | systems | senior | kerala | zoho
type Strays = List<Stray> where it.size <= 3
type Initial = s | k
type Initials = List<Initial> where it.size <= 2
type LongPart = priya | lakshmi | laxmi | nair
type LongParts = List<LongPart> where 1 <= it.size <= 3
type Classmates = List<(LongParts, Initials)> where 1 <= it.size <= 4

// Each student sends the parts that the roster spells out, with stray words and perhaps a number.
// The guesses are then crossed out of the filename itself.
test "a file is linked just when its lead doesn't come from a guess" (
  classmates: Classmates,
  strays: Strays,
  has_number: Bool,
) {
  names = classmates.map(((parts, _)) => spaced(parts))
  roster = Roster(List.filled_by(classmates.size, at => Student {
    roll: "{at + 1}",
    name: "{names[at]} {spaced(classmates[at].1)}",
  }))

  for sender, name in names {
    filename = with_strays(name, strays) + if has_number { " {sender + 1}" } else { "" }
    expected = match choose(score_everyone(clues.read(filename, roster), roster)) {
      :nobody(doubt) => "{doubt.name}"
      :student(at) => {
        initials = classmates[at].1
        var unguessed: List<Stray> = copy strays
        for initial in initials {
          if unguessed.find_where(it => it.name[0] == initial.name[0]) is some(guess_at) {
            unguessed.remove(guess_at)
          }
        }

        unguessable = strays.filter(it => initials.all(initial => it.name[0] != initial.name[0]))
        is_sure = [unguessed, unguessable].all(rest => {
          fits = score_everyone(clues.read(with_strays(name, rest), roster), roster)
          fits.count(rival => rival.score > fits[at].score - 15) == 1
        })

        if is_sure { "{at + 1}" } else { "weak_match" }
      }
    }

    expect outcome(filename, roster) == expected
  }
}

fn with_strays(name: Str, strays: [Stray]) -> Text { "{name} {spaced(strays)}" }

test "students who share a name aren't told apart by stray words or a small number" (
  shared: LongParts,
  initials: Initials,
  others_initials: Initials,
  strays: Strays,
) {
  name = spaced(shared)
  (own, other) = (initials.map(it => " {it.name}"), others_initials.map(it => " {it.name}"))
  roster = Roster([
    Student { roll: "7", name: "{name}{own.join("")} S" },
    Student { roll: "12", name: "{name}{other.join("")} Menon" },
  ])

  for number in ["", "7", "7 Jan", "final 12", "(12)", "1 2"] {
    expect assess("{with_strays(name, strays)} {number}.pdf", roster).verdict is :doubtful(_)
  }
}

test "a sender is no guess, and settles what a guess couldn't" {
  roster =
    with_addresses([Student { roll: "2", name: "Priya S" }, Student { roll: "7", name: "Priya N" }])
  filename = each("Priya Software Resume.pdf", "Resume 2.pdf", "Priya final 2.pdf")
  expect outcome(filename, roster) == "weak_match"
  expect outcome(filename, roster, "0@c") == "2"
  expect outcome(filename, roster, "1@c") == "sender_disagrees"
}

test "a sender links no other paper, and no file with the end of a classmate's roll number" {
  (filename, doubt) = each(
    ("Rahul Sharma marksheet.pdf", "not_a_resume"),
    ("~$Resume.docx", "not_a_resume"),
    ("marksheet.pdf", "sender_disagrees"),
    ("Resume 002.pdf", "unknown_roll"),
  )

  roster = with_addresses(class().entries.map(entry => entry.student))
  expect outcome(filename, roster, "0@c") == doubt
}

table Extra | text: Str {
  nothing   | ""
  first     | "21CS001"
  second    | "21CS002"
  ending    | "002"
  stranger  | "22CS777"
  company   | "Infosys"
  photo     | "photo"
}

type ShortClass = List<Name> where 1 <= it.size <= 4
type Words = List<NamePart> where it.size <= 3

// A roll number that's written twice scores once, but the sender's 100 points come on top of it.
fn outcome_with_roll_doubled(filename: Str, roster: Roster) -> Text {
  found = clues.read(filename, roster)
  match judge(Clues { ..found, rolls: found.rolls + found.rolls }, roster) {
    :clear(key) => key
    :doubtful(doubt) => "{doubt.name}"
  }
}

test "a sender's points come on top of their roll number's" {
  roster = with_addresses([Student { roll: "21CS000", name: "K" }])
  (word, expected) = each(("photo", "not_a_resume"), ("Infosys", "21cs000"))
  filename = "rahul rahul kumar {word} 21CS000.pdf"
  expect outcome(filename, roster) == "weak_match"
  expect outcome(filename, roster, "0@c") == expected
}

// This never gives the matcher a sender to work out what's expected. It writes the sender's roll
// number in the filename, which is worth the same 100 points.
test "a sender counts as README.md's four steps say" (
  names: ShortClass,
  others: Words,
  extras: [Extra; 2],
  is_side_file: Bool,
) {
  roster = with_addresses(enrolled(names.map(it => spaced(it))))
  for written in names.map(name => spaced(name)) + [spaced(others)] {
    stem = "{if is_side_file { "._" } else { "" }}{written} {extras[0].text} {extras[1].text}"
    alone = outcome("{stem}.pdf", roster)
    expect outcome("{stem}.pdf", roster, "office@c") == alone
    for at, sender in roster.entries {
      beside = outcome("{stem} {sender.student.roll}.pdf", roster)
      expected = if alone is "several_rolls" | "roll_contradicts_name" or alone == sender.key {
        alone
      } else if beside is "several_rolls" | "roll_contradicts_name" {
        "sender_disagrees"
      } else if stem.contains(sender.student.roll) {
        outcome_with_roll_doubled("{stem}.pdf", roster)
      } else {
        beside
      }

      expect outcome("{stem}.pdf", roster, "{at}@c") == expected
    }
  }
}

test "a student's own name is theirs with other dots or capitals" {
  (own, classmate, filename) = each(
    ("KVSN Raju", "K Venkata Raju", "K.V.S.N. Raju Resume.pdf"),
    ("ASR Murthy", "Suresh Ram Murthy", "A.S.R. Murthy.pdf"),
    ("Sivaramakrishna Reddy", "Rama Krishna Reddy", "SivaRamaKrishna Reddy.pdf"),
  )

  roster = Roster(enrolled([own, classmate]))
  expect outcome(filename, roster) == "21cs001"
  expect outcome("21CS001 {filename}", roster) == "21cs001"
  expect outcome("21CS002 {filename}", roster) == "roll_contradicts_name"
}

test "a name in other capitals is its student's, unless its words are then a classmate's" {
  roster = Roster(enrolled([
    "Rajkumar S",
    "Raj Kumar Singh",
    "Sivaramakrishna Reddy",
    "Rama Krishna Reddy",
  ]))
  (filename, expected) = each(
    ("RajKumar S Resume.pdf", "weak_match"),
    ("Rajkumar S Resume.pdf", "too_close"),
    ("21CS001 RajKumar S Resume.pdf", "roll_contradicts_name"),
    ("21CS001 Rajkumar S Resume.pdf", "21cs001"),
    ("RajKumar Singh.pdf", "21cs002"),
    ("RamaKrishna Reddy.pdf", "21cs004"),
  )

  expect outcome(filename, roster) == expected
}

type WholeNames = List<WholeName> where 2 <= it.size <= 5

// Each bit of `cuts` says whether a letter begins a word.
fn divided(name: Str, cuts: u32, gap: Str) -> Text {
  letters = name.replace(" ", "")
  var text = ""
  for at in 0..letters.size {
    letter = letters[at..at + 1]
    text.add(if at > 0 and (cuts >> at) & 1 == 1 { gap + letter.upper_ascii() } else { "{letter}" })
  }

  text
}

const other_forms = Set.of(pairs_of_forms().map(((a, b)) => "{a} {b}".lower_ascii()))

// README.md's rule for words that are all one name's, which tries every way of pairing them.
fn has_every_word(name: [Text], found: [Text]) -> Bool {
  [word, ..] = found else return true
  for at, part in name {
    if name[..at].has(part) { continue }
    others = name[..at] + name[at + 1..]
    is_run = part.size > 1 and words.is_initials(part)
    is_used = word == part or other_forms.has("{word} {part}") or (word == part[..1] and not is_run)
    if is_used and has_every_word(others, found[1..]) { return true }
    if is_run
        and word.size == 1
        and part.contains(word)
        and has_every_word(others + one_by_one(part), found) {
      return true
    }
  }

  word.size > 1 and has_every_word(name, one_by_one(word) + found[1..])
}

fn one_by_one(word: Str) -> List<Text> { word.char_list().map(letter => "{letter}") }

test "however a whole name is divided, it's matched as README.md says, and to no classmate" (
  class: WholeNames,
  cuts: u32,
  gap: Gap?,
) {
  names = class.map(name => spaced(name))
  roster = Roster(enrolled(names))
  for name in names {
    owners = roster.entries.filter(it => it.student.name.replace(" ", "") == name.replace(" ", ""))
    divided_name = divided(name, cuts, gap?.text else "")
    filename = "{divided_name} Resume v2.pdf"
    if assess(filename, roster).verdict is :clear(key) {
      expect owners.any(owner => owner.key == key)
    }

    // Dividing a name may leave a word that's set aside, as in "KuMar" and "cvrraj".
    kept = read_as_written(filename, roster).words.map(word => word.text)
    if owners is [owner] and kept.join("") == name.replace(" ", "") {
      is_a_classmates =
        roster.entries.any(it => it.key != owner.key and has_every_word(it.written, kept))
      is_regrouped = kept != owner.written and has_every_word(owner.written, kept)
      for roll in ["", "21CS001", "21CS002"] {
        expected = if is_a_classmates or (is_regrouped and owner.parts.all(it => it.is_initial())) {
          read_as_written("{roll} {filename}", roster)
        } else if is_regrouped {
          Clues { ..clues.read("{roll} {name}", roster), regrouped_for: owner.key }
        } else {
          clues.read("{roll} {name}", roster)
        }

        expect score_everyone(clues.read("{roll} {filename}", roster), roster)
          == score_everyone(expected, roster)
      }
    }
  }
}

test "a whole name waits if a classmate outscores its student" {
  (filename, own, classmate, doubt) = each(
    ("Md K Resume.pdf", "Md K", "Mohammed Khan", "weak_match"),
    ("Md K S.pdf", "Md K S", "Mohammed Sai Kumar", "weak_match"),
    ("cvsnraju.pdf", "CVSN Raju", "S N Raju", "weak_match"),
    ("Rajkumar CS.pdf", "Rajkumar CS", "Raj Kumar", "too_close"),
    ("Raj Kumar CS.pdf", "Rajkumar CS", "Raj Kumar", "weak_match"),
    ("Sai Krishna Nair.pdf", "Saikrishna Nair", "Krishna Nair", "weak_match"),
  )

  students = [Student { roll: "1", name: own }, Student { roll: "2", name: classmate }]
  roster = ignoring(["Sai"], Roster(students))
  expect outcome(filename, roster) == doubt
  expect outcome("2 {filename}", roster) == "weak_match"  // That roll number is only a guess.
}

test "initials that the roster writes as a built-in word aren't lost" {
  expect scored(each("C.V. Raman.pdf", "CVraman.pdf"), ["CV Raman", "Raman"]) == "21cs001 80 30"
}

test "a filename whose words are all a classmate's is scored as it's written" {
  (filename, first, second, expected) = each(
    ("Deepak Resume.pdf", "Deepa K", "Deepak Sharma", "weak_match 25 40"),
    ("DeepaK.pdf", "Deepa K", "Deepak Sharma", "21cs001 65 40"),
    ("Arun A.pdf", "Aruna", "Arun Anand", "weak_match 50 65"),
    ("21CS001 Arun A.pdf", "Aruna", "Arun Anand", "roll_contradicts_name 150 65"),
    ("21CS002 Arun A.pdf", "Aruna", "Arun Anand", "21cs002 50 165"),
    ("Aruna.pdf", "Aruna", "Arun Anand", "21cs001 50 25"),
    ("Vijaya Kumar.pdf", "Vijay A Kumar", "Vijaya Kumar Reddy", "weak_match 65 80"),
    (
      "21CS001 Vijaya Kumar.pdf",
      "Vijay A Kumar",
      "Vijaya Kumar Reddy",
      "roll_contradicts_name 165 80",
    ),
    ("21CS002 Vijaya Kumar.pdf", "Vijay A Kumar", "Vijaya Kumar Reddy", "21cs002 65 180"),
    ("Priya Kr.pdf", "Priya K R", "Priya Kumar", "too_close 80 75"),
    ("21CS002 Priya Kr.pdf", "Priya K R", "Priya Kumar", "21cs002 80 175"),
    ("21CS001 Priya KR.pdf", "Priya K R", "Priya Kumar", "21cs001 180 75"),
    ("Priya K R.pdf", "Priya K R", "Priya Kumar", "21cs001 80 55"),
    ("RajKumar S Resume.pdf", "Rajkumar S", "Raj Kumar Singh", "weak_match 65 105"),
    (
      "21CS001 RajKumar S Resume.pdf",
      "Rajkumar S",
      "Raj Kumar Singh",
      "roll_contradicts_name 165 105",
    ),
  )

  expect scored(filename, [first, second]) == expected
}

test "a given name isn't divided into a classmate's name and initial" {
  roster =
    Roster(enrolled(["Praveen A", "Praveena M", "Krishna N", "P Krishnan", "V Arun", "Varun Nair"]))
  (given, at, doubt) =
    each(("Praveena", 1, "weak_match"), ("Krishnan", 3, "weak_match"), ("Varun", 5, "too_close"))
  expect outcome("{given} Resume.pdf", roster) == doubt

  numbered = "21CS00{at + 1} {given} Resume.pdf"
  expect outcome(numbered, roster) == "21cs00{at + 1}"
  expect score_everyone(clues.read(numbered, roster), roster)[at].score == 140
}

expect scored("Varun Resume.pdf", ["V Arun", "Varun Nair"]) == "too_close 50 40"

test "a whole name is still divided as the roster has it if no classmate has all of its words" {
  expect scored("aruns.pdf", ["Arun S", "Arun K"]) == "21cs001 65 10"
  expect scored("Deepak Resume.pdf", ["Deepa K", "Dipak Sharma"]).starts_with("21cs001 65 ")
  expect scored("21CS001 Varun Kumar.pdf", ["V Arun Kumar", "Varun Nair"])
    .starts_with("roll_contradicts_name")
}

// The classmate's name is the given name, cut in two at any letter.
test "a given name never goes to a classmate, and its student's roll number or address links it" {
  given = each("Deepak", "Praveena", "Krishnan", "Varun", "Amita", "Omi", "Saikrishna")
  rest = each("Sharma", "M", "Kumar Reddy")
  for cut in 1..given.size {
    roster = with_addresses(enrolled(["{given[..cut]} {given[cut..]}", "{given} {rest}"]))
    expect outcome("{given} Resume.pdf", roster) is "weak_match" | "too_close"
    expect outcome("21CS002 {given}.pdf", roster) == "21cs002"
    expect outcome("{given}.pdf", roster, "1@c") == "21cs002"
  }
}

// If everyone has a namesake, no filename spells just one student's name, so none is divided.
fn read_as_written(filename: Str, roster: Roster) -> Clues {
  students = roster.entries.map(entry => entry.student)
  namesakes = students.map(it => Student { roll: it.roll.replace("CS", "EE"), name: it.name })
  clues.read(filename, Roster(students + namesakes))
}

table OwnPart | other_form: Str {
  deepak      | "deepak"
  kumar       | "kr"
  kr          | "kumar"
  md          | "mohammed"
  mohd        | "muhammad"
  mohammed    | "md"
  ram         | "ram"
  ks          | "ks"
  k           | "k"
  r           | "r"
  a           | "a"
}

type Style = whole | other_form | initial | joined_initial | left_out

// Each part of a name, how a filename writes it, and where.
type StyledName = List<(OwnPart, Style, u8)> where 1 <= it.size <= 4

fn StyledName.on_roster(self) -> Text { @map(((part, _, _)) => "{part.name}").join(" ") }

fn StyledName.in_filename(self) -> Text {
  var found = List<Text>(), initials = ""
  for (part, style, _) in @sorted_by(((_, _, place)) => place) {
    if style is :whole | :other_form | :initial and not initials.is_empty() {
      found.push(replace(edit initials, ""))
    }

    match style {
      :whole => found.push(part.name)
      :other_form => found.push(part.other_form)
      :initial => found.push(part.name[..1])
      :joined_initial => initials.add(part.name[..1])
      :left_out => {}
    }
  }

  (found + [initials]).join(" ")
}

// The first student's whole name is the filename's letters, divided in any way.
test "however a student writes their name, it isn't divided into a classmate's" (
  name: StyledName,
  cuts: u32,
) {
  written = name.in_filename()
  if written.is_blank() { return }
  roster = with_addresses(enrolled([divided(written, cuts, " "), name.on_roster()]))
  for roll in ["", "21CS001", "21CS002"] {
    filename = "{roll} {written} Resume.pdf"
    plain = read_as_written(filename, roster)
    expect score_everyone(clues.read(filename, roster), roster) == score_everyone(plain, roster)
    expect assess(filename, roster).verdict == judge(plain, roster)
    for owner in roster.entries {
      address = owner.student.emails[0]
      expect assess(filename, roster, address).verdict == judge_sent(plain, roster, address, owner)
    }
  }
}

type OwnParts = List<OwnPart> where 1 <= it.size <= 4

// The extra word may be a repeat, a misspelling, parts run together or someone else's.
test "words are all a name's just when some way of pairing them uses no part twice" (
  name: StyledName,
  other: OwnParts,
) {
  written = words.name_words(name.in_filename())
  expect words.are_all_of(written.map(it => Word(it)), words.name_parts(name.on_roster()))
  for parts in [words.name_words(name.on_roster()), other.map(it => "{it.name}")] {
    for extra in [""] + written + OwnPart.all.map(it => "{it.name}") + ["dipak", "ramk"] {
      found = words.name_words("{extra} {name.in_filename()}")
      expect words.are_all_of(found.map(it => Word(it)), words.parts_of(parts))
        == has_every_word(parts, found)
    }
  }
}

test "grouping a student's initials as the roster does neither holds their file nor gives it away" {
  (written, own, classmate) = each(
    ("ASR Murthy", "A S R Murthy", "ASR Reddy"),
    ("Priya K R", "Priya KR", "Priya Kumar"),
    ("M.D. Khan", "Md Khan", "Mohammed Khan"),
    ("M D K", "Md K", "Mohammed Khan"),
  )

  roster = with_addresses(enrolled([own, classmate]))
  expect outcome("21CS001 {written}.pdf", roster) == "21cs001"
  expect outcome("{written}.pdf", roster, "0@c") == "21cs001"
  expect outcome("21CS002 {written}.pdf", roster) == "roll_contradicts_name"
  expect outcome("{written}.pdf", roster, "1@c") == "sender_disagrees"
}

// No classmate has all of these words, so they're still scored as the roster has them.
expect scored("Priya K R.pdf", ["Priya KR", "Priya Kumar"]) == "too_close 80 75"

// Initials, and the name of a classmate who may score more if they're grouped another way.
table Letters | lookalike: Str {
  kr          | "kumar"
  md          | "mohammed"
  k           | "khan"
  ks          | "kumar sharma"
  asr         | "asr"
  om          | "om"
}

type OwnLetters = List<Letters> where 1 <= it.size <= 2

test "however a student groups their initials, the roster's grouping does them no harm" (
  initials: OwnLetters,
  roster_cuts: u32,
  filename_cuts: u32,
) {
  letters = initials.map(it => it.name).join("")
  for (given, classmates_given) in [("Priya", "Priya"), ("Priya", "Zoya"), ("", "")] {
    classmate = "{classmates_given} {initials.map(it => it.lookalike).join(" ")}"
    roster = with_addresses(enrolled(["{given} {divided(letters, roster_cuts, " ")}", classmate]))
    written = "{given} {divided(letters, filename_cuts, " ")}"
    plain = read_as_written(written, roster)
    if not has_every_word(roster.entries[0].written, plain.words.map(it => it.text)) { continue }
    for at, holder in roster.entries {
      (numbered, address) = ("{holder.student.roll} {written}", holder.student.emails[0])
      for (verdict, as_written) in [
        (assess(numbered, roster).verdict, judge(read_as_written(numbered, roster), roster)),
        (assess(written, roster, address).verdict, judge_sent(plain, roster, address, holder)),
      ] {
        // The student keeps each link that they'd have, and the classmate gains none.
        if (if at == 0 { as_written } else { verdict }) is :clear(_) {
          expect verdict == as_written
        }
      }
    }
  }
}
