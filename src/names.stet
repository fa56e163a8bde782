// Compares the names that two rosters give, without their titles, case, punctuation or order.
import unicode
import ./evidence
import ./words { Word }

// Numbers count here, since a roster may tell namesakes apart as Amit Kumar 1 and Amit Kumar 2.
pub fn is_same(a: Str, b: Str) -> Bool {
  claim if a == b { result } else if result { letters(a) == letters(b) }

  if a == b { return true }
  if letters(a) != letters(b) { return false }
  (x, y) = spaced_alike(a, b)
  sorted_parts(x) == sorted_parts(y)
}

fn sorted_parts(name: Str) -> List<Text> {
  numbers = words.pieces(name).filter(piece => piece.is_number).map(piece => piece.text)
  (words.name_parts(name).map(part => part.text) + numbers).sorted()
}

// Names that are the same have the same letters, so these can be used to look one up.
pub fn letters(name: Str) -> List<Char> {
  words.without_titles(words.pieces(name)).flat_map(piece => piece.text.char_list()).sorted()
}

// Whether they differ only by misspellings, by initials, and by parts that one of them lacks, and
// still share a part that's spelled out.
pub fn is_correction(a: Str, b: Str) -> Bool {
  overlaps(a, b).any(overlap => overlap.shares_a_part and not overlap.replaces_a_part)
}

pub fn replaces_a_part(a: Str, b: Str) -> Bool {
  overlaps(a, b).all(overlap => overlap.replaces_a_part)
}

// Only one side of an overlap may run parts together, as "AK Sharma" does, so each name has a turn.
fn overlaps(a: Str, b: Str) -> List<evidence.Overlap> {
  (x, y) = spaced_alike(a, b)
  var left = List<Word>(), right = words.name_parts(y)

  // An initial that both have stands for nothing else, or Amit A could be corrected to A Anil.
  for part in words.name_parts(x) {
    if part.is_initial() and right.find_where(other => other.text == part.text) is some(at) {
      right.remove(at)
    } else {
      left.push(part)
    }
  }

  // An overlap sees Md or Kr only in its second name, so the other one would take it for initials.
  both = [evidence.overlap(left, right), evidence.overlap(right, left)]
  has_short_form = both.any(overlap => overlap.reads_short_form)
  both.filter(overlap => overlap.reads_short_form == has_short_form)
}

// Capitals and punctuation may or may not divide a name, as in D'Souza, DSouza and DSOUZA. So this
// joins the pieces of each name that the other writes as one, and puts spaces between the rest.
fn spaced_alike(a: Str, b: Str) -> (Text, Text) {
  (x, y) = (groups_of(a), groups_of(b))
  (spaced_like(x, y), spaced_like(y, x))
}

// The pieces between two spaces.
type Group = List<Text>

fn groups_of(name: Str) -> List<Group> {
  groups = unicode.words(name).map(group => words.pieces(group))
  last = groups.find_last_where(group => group.any(piece => not piece.is_number))
  List.filled_by(groups.size, at => {
    has_more = last is some(end) and at < end
    words.without_titles(groups[at], has_more).map(piece => piece.text)
  })
}

fn spaced_like(groups: [Group], others: [Group]) -> Text {
  var parts = List<Text>()
  for group in groups {
    var rest: [Text] = group
    while not rest.is_empty() {
      var size = rest.size
      while size > 1 and not has_as_one(others, rest[..size].join("")) { size -= 1 }
      parts.push(rest[..size].join(""))
      rest = rest[size..]
    }
  }

  parts.join(" ")
}

fn has_as_one(groups: [Group], text: Text) -> Bool {
  groups.any(group => group.has(text) or group.join("") == text)
}
