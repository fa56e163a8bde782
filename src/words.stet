// Splits names, roll numbers and filenames into words, and says which words are alike.
import text_search
import unicode

// A run of letters or of digits, in lower case and without accents. It's attached if nothing
// separates it from the piece before, as with the "cs" and the "045" of "21CS045". It's bracketed
// if it's alone in its brackets, as the "12" of "(12)" is.
pub data Piece {
  text: Text,
  is_number: Bool,
  is_attached: Bool,
  is_bracketed: Bool = false,
  is_hyphened_to_number: Bool = false,  // as the "28" of "28-12" is
  follows_capital: Bool = false,        // as the "sharma" of "RKSharma" does
  may_be_title: Bool = false,           // It is one if a name comes after it.
}

type CharKind = capital | letter | digit | separator

fn kind_of(char: Char) -> CharKind {
  if char.is_digit() { return :digit }
  match unicode.category(char) {
    :uppercase_letter | :titlecase_letter => :capital
    // The vowel signs of Indian scripts are marks. Their digits count as letters, so that a number
    // that's written in them is an unknown word, and isn't dropped.
    :lowercase_letter | :modifier_letter | :other_letter => :letter
    :nonspacing_mark | :spacing_mark | :decimal_number => :letter
    else => :separator
  }
}

// Capitals start a piece in "rahulSharma", and the last of several does in "RKSharma".
table starts_piece(before: CharKind, here: CharKind, after: CharKind) -> Bool {
  :digit              | :digit   | _       => false
  :letter or :capital | :letter  | _       => false
  :capital            | :capital | :letter => true
  :capital            | :capital | _       => false
  _                   | _        | _       => true
}

pub fn pieces(text: Str) -> List<Piece> {
  chars = unicode.nfkc(text).char_list()
  kinds = chars.map(char => kind_of(char))
  var found = List<Piece>(), follows_bracket = false, title_end = 0
  for at, kind in kinds {
    if kind is :separator { continue }
    before = kinds.get(at - 1) else :separator
    if at >= title_end and starts_piece(before, kind, kinds.get(at + 1) else :separator) {
      if dotted_title_size(chars[at..]) is some(size) { title_end = at + size }
      follows_bracket = chars.get(at - 1) == some('(')
      found.push(Piece {
        text: "",
        is_number: kind is :digit,
        is_attached: before is not :separator,
        follows_capital: before is :capital and kind is :capital,
        may_be_title: at < title_end,
      })
    }

    edit piece = found[found.size - 1]
    piece.text.push_char(chars[at])
    piece.is_bracketed = follows_bracket and chars.get(at + 1) == some(')')
    piece.is_hyphened_to_number =
      chars.get(at + 1) is some('-' | '\u{2010}') and kinds.get(at + 2) is some(:digit)
  }

  for edit piece in found {
    if titles.has(piece.text) { piece.may_be_title = true }
    piece.text = text_search.fold(piece.text)
  }

  found.retain(piece => not piece.text.is_empty())  // A lone accent folds to nothing.
  found
}

const titles: List<Text> = ["Mr", "Ms", "Mrs", "Miss"]

// The size of the title that these begin with, in any case, if a dot follows it.
fn dotted_title_size(chars: [Char]) -> Size? {
  ['m' | 'M', ..] = chars else return none
  size = try chars.first_items(5).find('.')
  word = chars[..size].map(char => "{char}").join("")
  if titles.any(title => word.equals_no_case_ascii(title)) { size } else { none }
}

// Leaves out each title that's before a word. `has_more` says that a word comes after these pieces.
pub fn without_titles(take name: List<Piece>, has_more: Bool = false) -> List<Piece> {
  if not name.any(piece => piece.may_be_title) { return name }
  last_word = name.find_last_where(piece => not piece.is_number) else return name
  end = if has_more { name.size } else { last_word }
  name[..end].filter(piece => not piece.may_be_title) + name[end..]
}

// What's left of a name after a title at its very start, with that title's dot and one space.
pub fn after_first_title(name: Str) -> Str {
  start = name.first_bytes(5)
  [first, ..] = pieces(start) else return name
  if not (first.may_be_title and start.lower_ascii().starts_with(first.text)) { return name }
  name[first.text.size..].trim_prefix(".").trim_prefix(" ")
}

// What identifies a roll number, so that "21/CS/045" and "21cs045" are the same one.
pub fn roll_key(roll: Str) -> Text { pieces(roll).map(piece => piece.text).join("") }

// A name part that's written in several ways, the shortest of which could also be two initials.
table Family | short_form: Str {
  mohammed   | "md"
  kumar      | "kr"
}

table family_of(text: Str) -> Family? {
  "md" or "mohd" or "mohamed" or "mohammad" or "mohammed" or "muhammad" or "muhammed" => :mohammed
  "kr" or "kumar" => :kumar
  else            => none
}

pub type Word {
  pub readonly text: Text,
  pub readonly letters: List<Char>,
  sound: Text,
  family: Family?,  // The first initial of a roster's "Md" or "Kr" has one too.
} where not letters.is_empty()

pub fn Word.new(text: Str) -> Word {
  require not text.is_empty()

  Word { text, letters: text.char_list(), sound: sound_of(text), family: family_of(text) }
}

pub fn Word.is_initial(self) -> Bool { @letters.size == 1 }

pub fn Word.is_short_form(self) -> Bool { @family is some(family) and @text == family.short_form }

// Whether this word and a roster's `part` are forms of one name part, and just one of them is its
// short form. On the roster, that's the first of two initials.
pub fn Word.differs_by_short_form(self, part: Word) -> Bool {
  @family is not none
    and @family == part.family
    and not @is_initial()
    and @is_short_form() != part.is_initial()
}

// The "md" or "kr" that `name_parts` split into the first two of these parts, if it did.
pub fn short_form_at(parts: [Word]) -> Str? {
  [first, second, ..] = parts else return none
  text = (try first.family).short_form
  if text.strip_prefix(first.text) == some(second.text[..]) { text } else { none }
}

// Whether each word is one of a name's `parts`, another form of one, or initials of some, with no
// part used twice. A misspelling doesn't count.
pub fn are_all_of(found: [Word], parts: [Word]) -> Bool {
  // Most names are ruled out here, with nothing copied.
  if not found.all(word => parts.any(part => part.letters[0] == word.letters[0])) { return false }

  // Md and Kr choose last, since they can be initials instead.
  var unused = copy parts, initials = List<Char>()
  for word in found.sorted_by(it => it.is_short_form()) {
    if unused.find_where(part => word.is_form_of(part)) is some(at) {
      unused.remove(at)
    } else if unused.find_where(part => word.differs_by_short_form(part)) is some(at) {
      unused.remove_range(at, at + 2)  // the two initials of a roster's Md or Kr
    } else {
      initials.extend(word.letters)
    }
  }

  initials.all(
    letter => initials.count(it => it == letter) <= unused.count(it => it.letters[0] == letter)
  )
}

// Whether `part` is spelled out, and this word is that part in any of its forms.
fn Word.is_form_of(self, part: Word) -> Bool {
  not part.is_initial() and (@text == part.text or (@family is not none and @family == part.family))
}

// Indian names have several usual spellings in Latin letters, such as Pooja and Puja.
const same_sounds: List<(Text, Text)> = [
  ("ksh", "x"),
  ("oo", "u"),
  ("ee", "i"),
  ("aa", "a"),
  ("w", "v"),
  ("th", "t"),
  ("sh", "s"),
  ("dh", "d"),
  ("bh", "b"),
]

fn sound_of(text: Str) -> Text {
  var sound: Text = text
  for (spelling, plain) in same_sounds { sound = sound.replace(spelling, plain) }
  sound
}

// The words of a person's name, as it's divided, and without a title.
pub fn name_words(name: Str) -> List<Text> {
  var found = List<Text>()
  for piece in without_titles(pieces(name)) {
    if not piece.is_number { found.push(piece.text) }
  }

  found
}

pub fn name_parts(name: Str) -> List<Word> { parts_of(name_words(name)) }

// Each initial is a part of its own.
pub fn parts_of(written: [Text]) -> List<Word> {
  var parts = List<Word>()
  for word in written {
    if is_initials(word) {
      first = parts.size
      for letter in word.chars { parts.push(Word("{letter}")) }
      parts[first].family = family_of(word)
    } else {
      parts.push(Word(word))
    }
  }

  parts
}

// That's so of one letter, and of a short word with no vowel, as in "Priya KS".
pub fn is_initials(word: Str) -> Bool {
  word.char_count() == 1 or (word.size <= 3 and word.bytes.all(byte => consonants.has(byte)))
}

const consonants = ascii_set("bcdfghjklmnpqrstvwxz")

// Whether two different words could be one name. A typo has to leave the first letter alone, and a
// short word gets none, since Tarun isn't Varun and Amit isn't Ajit.
pub fn Word.is_misspelling_of(self, other: Word) -> Bool {
  if @is_initial() or other.is_initial() or @text == other.text { return false }
  if @sound == other.sound or (@family is not none and @family == other.family) { return true }
  longer = max(@letters.size, other.letters.size)
  typos = if longer >= 9 { 2 } else if longer >= 5 { 1 } else { 0 }
  @letters[0] == other.letters[0] and is_within_typos(@letters, other.letters, typos)
}

// A typo adds, drops or changes a letter, or swaps two neighbors.
fn is_within_typos(a: [Char], b: [Char], typos: Int) -> Bool {
  decreases a.size + b.size

  if (a.size - b.size).abs() > typos { return false }
  var same = 0
  while same < a.size and same < b.size and a[same] == b[same] { same += 1 }
  if same == a.size or same == b.size { return true }
  if typos == 0 { return false }

  (x, y) = (a[same..], b[same..])
  is_swap = x.size >= 2 and y.size >= 2 and x[0] == y[1] and x[1] == y[0]

  // allow(deep-input): Each call spends a typo, and there are at most two.
  is_within_typos(x[1..], y[1..], typos - 1)
    or is_within_typos(x[1..], y, typos - 1)
    or is_within_typos(x, y[1..], typos - 1)
    or (is_swap and is_within_typos(x[2..], y[2..], typos - 1))
}
