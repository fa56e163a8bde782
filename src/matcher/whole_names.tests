// Filenames that spell one student's whole name, however they divide it.
import ../clues { Clues }
import ../matching { assess, score_everyone, verdict_on }
import ../roster { Roster, Student }
import ../words { Word }
import ./helpers {
  Gap, WholeName, enrolled, ignoring, outcome, pairs_of_forms, scored, scores, spaced,
  with_addresses,
}

// They're divided as the roster has the name.

test "a student's own name is theirs with other dots or capitals" {
  (own, classmate, filename) = each(
    ("KVSN Raju", "K Venkata Raju", "K.V.S.N. Raju Resume.pdf"),
    ("ASR Murthy", "Suresh Ram Murthy", "A.S.R. Murthy.pdf"),
    ("Sivaramakrishna Reddy", "Rama Krishna Reddy", "SivaRamaKrishna Reddy.pdf"),
  )

  roster = Roster(enrolled([own, classmate]))
  expect outcome(filename, roster) == "21cs001"
  expect outcome("21CS001 {filename}", roster) == "21cs001"
  expect outcome("21CS002 {filename}", roster) == "roll_contradicts_name"
}

test "initials that the roster writes as a built-in word aren't lost" {
  expect scored(each("C.V. Raman.pdf", "CVraman.pdf"), ["CV Raman", "Raman"]) == "21cs001 80 30"
}

test "a whole name is still divided as the roster has it if no classmate has all of its words" {
  expect scored("aruns.pdf", ["Arun S", "Arun K"]) == "21cs001 65 10"
  expect scored("Deepak Resume.pdf", ["Deepa K", "Dipak Sharma"]).starts_with("21cs001 65 ")
  expect scored("21CS001 Varun Kumar.pdf", ["V Arun Kumar", "Varun Nair"])
    .starts_with("roll_contradicts_name")
}

test "a whole name waits if a classmate outscores its student" {
  (filename, own, classmate, doubt) = each(
    ("Md K Resume.pdf", "Md K", "Mohammed Khan", "weak_match"),
    ("Md K S.pdf", "Md K S", "Mohammed Sai Kumar", "weak_match"),
    ("cvsnraju.pdf", "CVSN Raju", "S N Raju", "weak_match"),
    ("Rajkumar CS.pdf", "Rajkumar CS", "Raj Kumar", "too_close"),
    ("Raj Kumar CS.pdf", "Rajkumar CS", "Raj Kumar", "weak_match"),
    ("Sai Krishna Nair.pdf", "Saikrishna Nair", "Krishna Nair", "weak_match"),
  )

  students = [Student { roll: "1", name: own }, Student { roll: "2", name: classmate }]
  roster = ignoring(["Sai"], Roster(students))
  expect outcome(filename, roster) == doubt
  expect outcome("2 {filename}", roster) == "weak_match"  // That roll number is only a guess.
}

// But not if their words are all a classmate's.

test "a name in other capitals is its student's, unless its words are then a classmate's" {
  roster = Roster(enrolled([
    "Rajkumar S",
    "Raj Kumar Singh",
    "Sivaramakrishna Reddy",
    "Rama Krishna Reddy",
  ]))
  (filename, expected) = each(
    ("RajKumar S Resume.pdf", "weak_match"),
    ("Rajkumar S Resume.pdf", "too_close"),
    ("21CS001 RajKumar S Resume.pdf", "roll_contradicts_name"),
    ("21CS001 Rajkumar S Resume.pdf", "21cs001"),
    ("RajKumar Singh.pdf", "21cs002"),
    ("RamaKrishna Reddy.pdf", "21cs004"),
  )

  expect outcome(filename, roster) == expected
}

test "a filename whose words are all a classmate's is scored as it's written" {
  (filename, first, second, expected) = each(
    ("Deepak Resume.pdf", "Deepa K", "Deepak Sharma", "weak_match 25 40"),
    ("DeepaK.pdf", "Deepa K", "Deepak Sharma", "21cs001 65 40"),
    ("Arun A.pdf", "Aruna", "Arun Anand", "weak_match 50 65"),
    ("21CS001 Arun A.pdf", "Aruna", "Arun Anand", "roll_contradicts_name 150 65"),
    ("21CS002 Arun A.pdf", "Aruna", "Arun Anand", "21cs002 50 165"),
    ("Aruna.pdf", "Aruna", "Arun Anand", "21cs001 50 25"),
    ("Vijaya Kumar.pdf", "Vijay A Kumar", "Vijaya Kumar Reddy", "weak_match 65 80"),
    (
      "21CS001 Vijaya Kumar.pdf",
      "Vijay A Kumar",
      "Vijaya Kumar Reddy",
      "roll_contradicts_name 165 80",
    ),
    ("21CS002 Vijaya Kumar.pdf", "Vijay A Kumar", "Vijaya Kumar Reddy", "21cs002 65 180"),
    ("Priya Kr.pdf", "Priya K R", "Priya Kumar", "too_close 80 75"),
    ("21CS002 Priya Kr.pdf", "Priya K R", "Priya Kumar", "21cs002 80 175"),
    ("21CS001 Priya KR.pdf", "Priya K R", "Priya Kumar", "21cs001 180 75"),
    ("Priya K R.pdf", "Priya K R", "Priya Kumar", "21cs001 80 55"),
    ("RajKumar S Resume.pdf", "Rajkumar S", "Raj Kumar Singh", "weak_match 65 105"),
    (
      "21CS001 RajKumar S Resume.pdf",
      "Rajkumar S",
      "Raj Kumar Singh",
      "roll_contradicts_name 165 105",
    ),
  )

  expect scored(filename, [first, second]) == expected
}

test "a given name isn't divided into a classmate's name and initial" {
  roster =
    Roster(enrolled(["Praveen A", "Praveena M", "Krishna N", "P Krishnan", "V Arun", "Varun Nair"]))
  (given, at, doubt) =
    each(("Praveena", 1, "weak_match"), ("Krishnan", 3, "weak_match"), ("Varun", 5, "too_close"))
  expect outcome("{given} Resume.pdf", roster) == doubt

  numbered = "21CS00{at + 1} {given} Resume.pdf"
  expect outcome(numbered, roster) == "21cs00{at + 1}"
  expect score_everyone(clues.read(numbered, roster), roster)[at].score == 140
}

expect scored("Varun Resume.pdf", ["V Arun", "Varun Nair"]) == "too_close 50 40"

// The classmate's name is the given name, cut in two at any letter.
test "a given name never goes to a classmate, and its student's roll number or address links it" {
  given = each("Deepak", "Praveena", "Krishnan", "Varun", "Amita", "Omi", "Saikrishna")
  rest = each("Sharma", "M", "Kumar Reddy")
  for cut in 1..given.size {
    roster = with_addresses(enrolled(["{given[..cut]} {given[cut..]}", "{given} {rest}"]))
    expect outcome("{given} Resume.pdf", roster) is "weak_match" | "too_close"
    expect outcome("21CS002 {given}.pdf", roster) == "21cs002"
    expect outcome("{given}.pdf", roster, "1@c") == "21cs002"
  }
}

test "the usual scoring still reads a classmate's words as split or joined" {
  expect scored("21CS001 Arun A.pdf", ["Aruna", "Arun Anand Kumar"]) == "21cs001 150 55"
  expect scored("Varun Kr.pdf", ["V Arun K R", "Varun Kumar Nair"]) == "21cs001 80 65"
}

test "a roll number under 100 is still a guess beside a classmate's whole name" {
  roster =
    Roster([Student { roll: "1", name: "Deepa K" }, Student { roll: "2", name: "Deepak Sharma" }])
  expect outcome("2 Deepak.pdf", roster) == "weak_match"
  expect scores("2 Deepak.pdf", roster) == [25, 80]
}

// The student's own initials may be grouped another way.

test "grouping a student's initials as the roster does neither holds their file nor gives it away" {
  (written, own, classmate) = each(
    ("ASR Murthy", "A S R Murthy", "ASR Reddy"),
    ("Priya K R", "Priya KR", "Priya Kumar"),
    ("M.D. Khan", "Md Khan", "Mohammed Khan"),
    ("M D K", "Md K", "Mohammed Khan"),
  )

  roster = with_addresses(enrolled([own, classmate]))
  expect outcome("21CS001 {written}.pdf", roster) == "21cs001"
  expect outcome("{written}.pdf", roster, "0@c") == "21cs001"
  expect outcome("21CS002 {written}.pdf", roster) == "roll_contradicts_name"
  expect outcome("{written}.pdf", roster, "1@c") == "sender_disagrees"
}

// No classmate has all of these words, so they're still scored as the roster has them.
expect scored("Priya K R.pdf", ["Priya KR", "Priya Kumar"]) == "too_close 80 75"

// Drawn names, against a slow model of the rule.

// Each bit of `cuts` says whether a letter begins a word.
fn divided(name: Str, cuts: u32, gap: Str) -> Text {
  letters = name.replace(" ", "")
  var text = ""
  for at in 0..letters.size {
    letter = letters[at..at + 1]
    text.add(if at > 0 and (cuts >> at) & 1 == 1 { gap + letter.upper_ascii() } else { "{letter}" })
  }

  text
}

const other_forms = Set.of(pairs_of_forms().map(((a, b)) => "{a} {b}".lower_ascii()))

// README.md's rule for words that are all one name's, which tries every way of pairing them.
fn has_every_word(name: [Text], found: [Text]) -> Bool {
  [word, ..] = found else return true
  for at, part in name {
    if name[..at].has(part) { continue }
    others = name[..at] + name[at + 1..]
    is_run = part.size > 1 and words.is_initials(part)
    is_used = word == part or other_forms.has("{word} {part}") or (word == part[..1] and not is_run)
    if is_used and has_every_word(others, found[1..]) { return true }
    if is_run
        and word.size == 1
        and part.contains(word)
        and has_every_word(others + one_by_one(part), found) {
      return true
    }
  }

  word.size > 1 and has_every_word(name, one_by_one(word) + found[1..])
}

fn one_by_one(word: Str) -> List<Text> { word.char_list().map(letter => "{letter}") }

// If everyone has a namesake, no filename spells just one student's name, so none is divided.
fn read_as_written(filename: Str, roster: Roster) -> Clues {
  students = roster.entries.map(entry => entry.student)
  namesakes = students.map(it => Student { roll: it.roll.replace("CS", "EE"), name: it.name })
  clues.read(filename, Roster(students + namesakes))
}

type WholeNames = List<WholeName> where 2 <= it.size <= 5

test "however a whole name is divided, it's matched as README.md says, and to no classmate" (
  class: WholeNames,
  cuts: u32,
  gap: Gap?,
) {
  names = class.map(name => spaced(name))
  roster = Roster(enrolled(names))
  for name in names {
    owners = roster.entries.filter(it => it.student.name.replace(" ", "") == name.replace(" ", ""))
    divided_name = divided(name, cuts, gap?.text else "")
    filename = "{divided_name} Resume v2.pdf"
    if assess(filename, roster).verdict is :clear(key) {
      expect owners.any(owner => owner.key == key)
    }

    // Dividing a name may leave a word that's set aside, as in "KuMar" and "cvrraj".
    kept = read_as_written(filename, roster).words.map(word => word.text)
    if owners is [owner] and kept.join("") == name.replace(" ", "") {
      is_a_classmates =
        roster.entries.any(it => it.key != owner.key and has_every_word(it.written, kept))
      is_regrouped = kept != owner.written and has_every_word(owner.written, kept)
      for roll in ["", "21CS001", "21CS002"] {
        expected = if is_a_classmates or (is_regrouped and owner.parts.all(it => it.is_initial())) {
          read_as_written("{roll} {filename}", roster)
        } else if is_regrouped {
          Clues { ..clues.read("{roll} {name}", roster), clash_as_written: :all_but(owner.key) }
        } else {
          clues.read("{roll} {name}", roster)
        }

        expect score_everyone(clues.read("{roll} {filename}", roster), roster)
          == score_everyone(expected, roster)
      }
    }
  }
}

table OwnPart | other_form: Str {
  deepak      | "deepak"
  kumar       | "kr"
  kr          | "kumar"
  md          | "mohammed"
  mohd        | "muhammad"
  mohammed    | "md"
  ram         | "ram"
  ks          | "ks"
  k           | "k"
  r           | "r"
  a           | "a"
}

type Style = whole | other_form | initial | joined_initial | left_out

// Each part of a name, how a filename writes it, and where.
type StyledName = List<(OwnPart, Style, u8)> where 1 <= it.size <= 4

fn StyledName.on_roster(self) -> Text { @map(((part, _, _)) => "{part.name}").join(" ") }

fn StyledName.in_filename(self) -> Text {
  var found = List<Text>(), initials = ""
  for (part, style, _) in @sorted_by(((_, _, place)) => place) {
    if style is :whole | :other_form | :initial and not initials.is_empty() {
      found.push(replace(edit initials, ""))
    }

    match style {
      :whole => found.push(part.name)
      :other_form => found.push(part.other_form)
      :initial => found.push(part.name[..1])
      :joined_initial => initials.add(part.name[..1])
      :left_out => {}
    }
  }

  (found + [initials]).join(" ")
}

// The first student's whole name is the filename's letters, divided in any way.
test "however a student writes their name, it isn't divided into a classmate's" (
  name: StyledName,
  cuts: u32,
) {
  written = name.in_filename()
  if written.is_blank() { return }
  roster = with_addresses(enrolled([divided(written, cuts, " "), name.on_roster()]))
  for roll in ["", "21CS001", "21CS002"] {
    filename = "{roll} {written} Resume.pdf"
    plain = read_as_written(filename, roster)
    expect score_everyone(clues.read(filename, roster), roster) == score_everyone(plain, roster)
    expect assess(filename, roster).verdict == verdict_on(plain, roster)
    for owner in roster.entries {
      address = owner.student.emails[0]
      expect assess(filename, roster, address).verdict == verdict_on(plain, roster, address)
    }
  }
}

type OwnParts = List<OwnPart> where 1 <= it.size <= 4

// The extra word may be a repeat, a misspelling, parts run together or someone else's.
test "words are all a name's just when some way of pairing them uses no part twice" (
  name: StyledName,
  other: OwnParts,
) {
  written = words.name_words(name.in_filename())
  expect words.are_all_of(written.map(it => Word(it)), words.name_parts(name.on_roster()))
  for parts in [words.name_words(name.on_roster()), other.map(it => "{it.name}")] {
    for extra in [""] + written + OwnPart.all.map(it => "{it.name}") + ["dipak", "ramk"] {
      found = words.name_words("{extra} {name.in_filename()}")
      expect words.are_all_of(found.map(it => Word(it)), words.parts_of(parts))
        == has_every_word(parts, found)
    }
  }
}

// Initials, and the name of a classmate who may score more if they're grouped another way.
table Letters | lookalike: Str {
  kr          | "kumar"
  md          | "mohammed"
  k           | "khan"
  ks          | "kumar sharma"
  asr         | "asr"
  om          | "om"
}

type OwnLetters = List<Letters> where 1 <= it.size <= 2

test "however a student groups their initials, the roster's grouping does them no harm" (
  initials: OwnLetters,
  roster_cuts: u32,
  filename_cuts: u32,
) {
  letters = initials.map(it => it.name).join("")
  for (given, classmates_given) in [("Priya", "Priya"), ("Priya", "Zoya"), ("", "")] {
    classmate = "{classmates_given} {initials.map(it => it.lookalike).join(" ")}"
    roster = with_addresses(enrolled(["{given} {divided(letters, roster_cuts, " ")}", classmate]))
    written = "{given} {divided(letters, filename_cuts, " ")}"
    plain = read_as_written(written, roster)
    if not has_every_word(roster.entries[0].written, plain.words.map(it => it.text)) { continue }
    for at, holder in roster.entries {
      (numbered, address) = ("{holder.student.roll} {written}", holder.student.emails[0])
      for (verdict, as_written) in [
        (assess(numbered, roster).verdict, verdict_on(read_as_written(numbered, roster), roster)),
        (assess(written, roster, address).verdict, verdict_on(plain, roster, address)),
      ] {
        // The student keeps each link that they'd have, and the classmate gains none.
        if (if at == 0 { as_written } else { verdict }) is :clear(_) {
          expect verdict == as_written
        }
      }
    }
  }
}
