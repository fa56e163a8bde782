// A college's students, and the lookups that matching needs.
import json { Json }
import unicode
import server/store
import ./addresses { Address }
import ./names
import ./word_list { WordList }
import ./words { Word }

// The roll number and the name are as the roster spells them. `emails` has the addresses that are
// on this student's row and on no other. A reply that should show them has to list them itself.
pub data Student { roll: Text, name: Text, emails: List<Address> = [] }
pub Student is Json { skip emails }
pub Student is store.Row

pub fn Student.key(self) -> Text { words.roll_key(@roll) }

// A claim can use these three of students that the code had no need to compare.
pub spec fn Student.is_namesake_of(self, other: Student) -> Bool {
  @name == other.name
    or (names.is_same(@name, other.name) returns _ and names.is_same(@name, other.name))
}

pub spec fn Student.corrects(self, earlier: Student) -> Bool {
  names.is_correction(earlier.name, @name) returns _ and names.is_correction(earlier.name, @name)
}

pub spec fn Student.replaces_a_part_of(self, earlier: Student) -> Bool {
  names.replaces_a_part(earlier.name, @name) returns _
    and names.replaces_a_part(earlier.name, @name)
}

pub spec fn Student.has_an_address_of(self, other: Student) -> Bool {
  any address in other.emails { @emails.has(address) }
}

// A student, with what filenames are compared to. Priya RV is two `written` words, and three parts.
pub data Entry { student: Student, key: Text, written: List<Text>, parts: List<Word> }

pub fn Entry.letters(self) -> Text { @written.join("") }

// One college's students, prepared for matching, and the words that it sets aside.
pub type Roster {
  pub readonly entries: List<Entry> = [],
  pub readonly ignored_words: WordList,
  positions: Map<Text, Size> = Map(),          // by key
  owners: Map<Address, Size> = Map(),          // each address's student's position
  whole_names: Map<Text, List<Size>> = Map(),  // the positions of those who have these letters

  // The words of the names, divided as the roster writes them. Priya RV gives priya and rv, and
  // Priya R V gives priya, r and v.
  name_words: Set<Text> = Set(),

  // The parts that are scored, by their text. Each initial is a part, so both of those names give
  // priya, r and v. An Md or a Kr is here both whole and as its two initials.
  name_parts: Map<Text, Word> = Map(),

  // Each run of two or more initials, joined, so both of those names give just rv.
  initials: Set<Text> = Set(),

  roll_shapes: Set<Text> = Set(),  // such as 99aa999, for 21CS001
  pub readonly longest_key: Size = 0,
  pub readonly longest_name: Size = 0,
}
  claim every key, at in @positions { at < @entries.size and @entries[at].key == key }
  claim every at, entry in @entries { @positions.get(entry.key) == some(at) }
  claim every entry in @entries {
    entry.student.key() returns _ and entry.key == entry.student.key()
  }
  claim every entry in @entries {
    words.name_parts(entry.student.name) returns _
      and entry.parts == words.name_parts(entry.student.name)
  }
  claim every entry in @entries { entry.key.size <= @longest_key }
  claim every address, at in @owners {
    at < @entries.size and @entries[at].student.emails.has(address)
  }
  claim every at, entry in @entries {
    every address in entry.student.emails { @owners.get(address) == some(at) }
  }

pub fn Roster.new(students: [Student], take ignored_words: WordList = WordList.empty()) -> Roster {
  claim result.entries.size == students.size and result.ignored_words == ignored_words
  claim every at, student in students { result.entries[at].student == student }

  var roster = Roster { ignored_words }
  for position, student in students {
    written = words.name_words(student.name)
    roster.name_words.extend(written)
    entry = Entry { student, key: student.key(), parts: words.parts_of(written), written }
    if roster.positions.has(entry.key) { panic("a roster's roll numbers are unique") }
    roster.positions[entry.key] = position
    add_owner(edit roster.owners, student.emails, position)
    for at, part in entry.parts {
      roster.name_parts[part.text] = part
      if words.short_form_at(entry.parts[at..]) is some(form) {
        roster.name_parts[form] = Word(form)
      }
    }

    letters = entry.letters()
    roster.longest_name = max(roster.longest_name, letters.size)
    roster.whole_names.get_or_insert(letters, []).push(position)
    roster.initials.extend(runs_of_initials(entry.parts))
    roster.roll_shapes.add(shape_of(entry.key))
    roster.longest_key = max(roster.longest_key, entry.key.size)
    roster.entries.push(entry)
  }

  roster
}

fn runs_of_initials(parts: [Word]) -> List<Text> {
  parts
    .split_where(part => not part.is_initial())
    .filter(run => run.size > 1)
    .map(run => run.map(initial => initial.text).join(""))
}

fn add_owner(edit owners: Map<Address, Size>, emails: [Address], position: Size) {
  claim every address in emails { not (old owners).has(address) }
  claim every address: Address {
    owners.get(address)
      == if emails.has(address) { some(position) } else { (old owners).get(address) }
  }

  for address in emails {
    if owners.has(address) { panic("an address belongs to one student") }
    owners[address] = position
  }
}

pub fn Roster.find(self, key: Str) -> read Entry? {
  claim never panics
  claim if result is some(found) { found.key == key and @entries.has(found) }
  claim every entry in @entries { entry.key != key or result == some(entry) }

  @entries[try @positions.get(key)]
}

// The student that an address belongs to.
pub fn Roster.owner_of(self, address: Address) -> read Entry? {
  claim never panics
  claim if result is some(owner) { owner.student.emails.has(address) and @entries.has(owner) }
  claim every entry in @entries {
    not entry.student.emails.has(address) or result == some(entry)
  }

  @entries[try @owners.get(address)]
}

// A student may be called May, but a student with the initials CV doesn't own every "cv".
pub fn Roster.is_name(self, word: Str) -> Bool { word.size >= 3 and @name_parts.has(word) }

pub fn Roster.has_whole_name(self, letters: Str) -> Bool { @whole_names.has(letters) }

// The student whose whole name has these letters in this order, unless a classmate's does too.
pub fn Roster.only_one_called(self, letters: Str) -> read Entry? {
  claim if result is some(found) { @entries.has(found) }

  [at] = try @whole_names.get(letters) else return none
  @entries[at]
}

// Whether a student has just these initials in a row or in one word, as C.V.R. Murthy has "cvr".
pub fn Roster.has_initials(self, word: Str) -> Bool {
  @initials.has(word) or (words.is_initials(word) and @name_words.has(word))
}

pub type Likeness = exact | misspelled

// How close `word` comes to a part of any student's name.
pub fn Roster.likeness_to_a_name(self, word: Word) -> Likeness? {
  if @name_parts.has(word.text) { return :exact }
  if @name_parts.any((_, part) => word.is_misspelling_of(part)) { :misspelled } else { none }
}

// Whether `word` is a way of writing some of a student's name, so that listing it mustn't hide it.
pub fn Roster.may_be_a_name(self, word: Str) -> Bool {
  @name_words.has(word) or @likeness_to_a_name(Word(word)) is not none or @joins_two_parts(word)
}

// Initials alone don't count.
fn Roster.joins_two_parts(self, word: Str) -> Bool {
  for (at, _) in unicode.char_indices(word) {
    halves: List<Text> = [word[..at], word[at..]]
    if halves.all(half => @name_words.has(half))
        and not halves.all(half => words.is_initials(half))
        and @entries.any(entry => entry.has_words(halves)) {
      return true
    }
  }

  false
}

fn Entry.has_words(self, wanted: [Text]) -> Bool {
  wanted.all(word => @written.count(it => it == word) >= wanted.count(it => it == word))
}

// Whether `key` has its letters and digits where some student's roll number does.
pub fn Roster.has_roll_shaped_like(self, key: Str) -> Bool { @roll_shapes.has(shape_of(key)) }

fn shape_of(key: Str) -> Text {
  var shape = ""
  for byte in key.bytes {
    shape.push(if byte.is_digit() { '9' } else { 'a' })
  }

  shape
}

// Whether an address of `chosen`'s belongs to a student who has some other key than this.
pub spec fn Roster.has_elsewhere(self, chosen: Student, key: Text) -> Bool {
  any entry in @entries { entry.key != key and entry.student.has_an_address_of(chosen) }
}

// Whether `found` has `chosen`'s name, and is the only one with any of their addresses.
pub spec fn Roster.traces_to(self, chosen: Student, found: Entry) -> Bool {
  chosen.is_namesake_of(found.student) and every entry in @entries {
    entry.student.has_an_address_of(chosen) == (entry.key == found.key)
  }
}
