// Finds the roster's roll numbers in a filename, and the strays that only look like one.
import ./dates
import ./marks { is_version_mark }
import ./roster { Roster }
import ./words { Piece }
import ./fillers

// A roll number that's on the roster. It's weak if it could as well be a count, a year or a date,
// or a classmate's roll number and a count.
pub data RollClue { key: Text, is_weak: Bool }

pub fn is_under_100(key: Str) -> Bool { key.to_u64() is some(number) and number < 100 }

// `others` has each run of pieces before, between or after the roll numbers.
pub data Split { rolls: List<RollClue>, others: List<[Piece]> }

pub fn split(pieces: [Piece], roster: Roster) -> Split {
  claim every roll in result.rolls { roster.find(roll.key) is not none }
  claim every at in 0..pieces.size {
    if has_roll_at(pieces, at, roster) {
      result.rolls.any(roll => is_written_over(roll.key, pieces, at))
    }
  }

  var rolls = List<RollClue>(), others = List<[Piece]>()
  var start = 0, at = 0
  while at < pieces.size {
    invariant every done in 0..at {
      if has_roll_at(pieces, done, roster) {
        rolls.any(roll => is_written_over(roll.key, pieces, done))
      }
    }

    size = longest_run(pieces[at..], roster, key => roster.find(key) is not none)
    is_version =
      size == 1 and pieces[at].text.size == 1 and at > start and is_version_mark(pieces[at - 1..])
    if size == 0 or is_version {
      prove not has_roll_at(pieces, at, roster)
      at += 1
      continue
    }

    add_roll(edit rolls, pieces[at..at + size], roster)
    if start < at { others.push(pieces[start..at]) }

    // The 2 of "2nd" may be a roll number, but the nd isn't initials.
    start = if size == 1 and dates.begins_with_ordinal(pieces[at..]) { at + 2 } else { at + size }
    at += size
  }

  others.push(pieces[start..])
  Split { rolls, others }
}

fn add_roll(edit rolls: List<RollClue>, pieces: [Piece], roster: Roster) {
  key = joined(pieces)
  if rolls.any(roll => roll.key == key) { return }
  is_weak = pieces.all(piece => piece.is_number)
    and (pieces.size > 1 or is_under_100(key) or dates.is_date(key))
  rolls.push(RollClue { key, is_weak: is_weak or begins_with_a_roll(pieces, roster) })
}

// Whether a shorter roll number stands apart at the start, as CS1 does in "CS1 2". That may well be
// CS1's second file, and not CS12's.
fn begins_with_a_roll(pieces: [Piece], roster: Roster) -> Bool {
  for at in 1..pieces.size {
    if not pieces[at].is_attached and roster.find(joined(pieces[..at])) is not none { return true }
  }

  false
}

// How many pieces from the start look like a roll number, if any do. They have none of the
// roster's.
pub fn stray_size(pieces: [Piece], roster: Roster) -> Size? {
  shaped = longest_run(pieces, roster, key => roster.has_roll_shaped_like(key))
  if shaped > 0 {
    last = pieces[shaped - 1]

    // as in "CV 2027"
    is_dated = dates.is_date(last.text) and (shaped == 1 or not last.is_attached)
    if not is_dated { return shaped }
  }

  // A mistyped roll number, or another college's, has some other shape, such as "21CS45".
  if not pieces[0].is_number { return none }
  var size: Size = 1
  while pieces[size..] is [letters, digits, ..]
      and letters.is_attached
      and digits.is_attached
      and digits.is_number
      and not fillers.months.has(letters.text)
      and not is_version_mark(pieces[size..]) {
    size += 2
  }

  if size > 1 or (pieces[0].text.size >= 3 and not dates.is_date(pieces[0].text)) {
    size
  } else {
    none
  }
}

// How many pieces from the start make the longest key that `is_wanted`, or 0 if none do.
fn longest_run(pieces: [Piece], roster: Roster, is_wanted: pure fn(Str) -> Bool) -> Size {
  claim result <= pieces.size
  claim result == 0 or any key: Text { key.bytes == spelled(pieces[..result]) and is_wanted(key) }
  claim every size in result + 1..=pieces.size {
    every key: Text {
      if key.bytes == spelled(pieces[..size]) and key.size <= roster.longest_key {
        not is_wanted(key)
      }
    }
  }

  var key = "", longest: Size = 0
  for at, piece in pieces {
    key.add(piece.text)
    prove key.bytes == spelled(pieces[..at + 1])
    if key.size > roster.longest_key { break }
    if is_wanted(key) { longest = at + 1 }
  }

  longest
}

pub fn joined(pieces: [Piece]) -> Text {
  claim result.bytes == spelled(pieces)

  pieces.map(piece => piece.text).join("")
}

// Whether a student's roll number is written from this piece on. The 2 of "v2" isn't one.
pub spec fn has_roll_at(pieces: [Piece], at: Int, roster: Roster) -> Bool {
  if at < 0 or at >= pieces.size { return false }
  any size in 1..=pieces.size - at {
    is_version = size == 1
      and at > 0
      and pieces[at].text.size == 1
      and is_version_mark([pieces[at - 1], pieces[at]])
    not is_version
      and any entry in roster.entries { entry.key.bytes == spelled(pieces[at..][..size]) }
  }
}

// Whether `key` is written with pieces that include this one.
pub spec fn is_written_over(key: Str, pieces: [Piece], at: Int) -> Bool {
  0 <= at < pieces.size and any from in 0..=at {
    any to in at + 1..=pieces.size { key.bytes == spelled(pieces[from..to]) }
  }
}

spec fn spelled(pieces: [Piece]) -> [u8] { pieces.flat_map(piece => piece.text.bytes) }
