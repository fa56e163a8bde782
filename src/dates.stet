// Finds dates in a filename, so that they aren't taken for versions, initials or roll numbers.
import ./fillers
import ./words { Piece }

// How many pieces to pass over as a date, from this one on. A month's name isn't counted, since it
// may be a student's too, as May is.
pub fn size_at(pieces: [Piece], at: Size) -> Size? {
  is_ordinal_ending = at > 0 and begins_with_ordinal(pieces[at - 1..])
  if is_ordinal_ending or begins_with_day_and_month(pieces[at..]) { return 1 }
  if begins_with_numeric_date(pieces[at..]) { 3 } else { none }
}

// That's so of "2nd" and "28 th Dec", but the ND of "2 ND" and "002ND" is initials.
pub fn begins_with_ordinal(pieces: [Piece]) -> Bool {
  [number, ending, ..] = pieces else return false
  number.is_number
    and number.text.size <= 2
    and fillers.ordinal_endings.has(ending.text)
    and (ending.is_attached or (pieces.get(2) is some(next) and begins_with_month(next.text)))
}

// Whether the first piece, a number, may be a day, as in "28th", "28 Dec" or "28-12". That's enough
// to keep it from being a version, though it's less than `size_at` asks for.
pub fn may_begin_a_date(pieces: [Piece]) -> Bool {
  pieces[0].is_hyphened_to_number
    or (pieces.get(1) is some(next)
      and (fillers.ordinal_endings.has(next.text) or begins_with_month(next.text)))
}

fn begins_with_month(word: Str) -> Bool {
  fillers.joined_in(word) is some(found) and fillers.months.has(found[0])
}

// That's so of "7 Jan" and "07Jan2027". It isn't so of "21MAR0045", or of a number that's joined to
// a word and not to its month, as in "final2 Jan". That 2 still may begin a date, so it's no
// version.
fn begins_with_day_and_month(pieces: [Piece]) -> Bool {
  [day, month, ..] = pieces else return false
  if pieces.get(2) is some(next) and next.is_attached and next.is_number and next.text.size > 2 {
    if not is_date(next.text) { return false }
  }

  day.text.size <= 2
    and day.text.to_u64() is some(1..=31)
    and fillers.months.has(month.text)
    and (month.is_attached or not day.is_attached)
}

// A date in three numbers, such as 2027-01-07, 28.12.2026, 12-28-2026 or 28-12-26.
fn begins_with_numeric_date(pieces: [Piece]) -> Bool {
  numbers = pieces.first_items(3).filter_map(piece => piece.text.to_u64())
  [first, second, third] = numbers else return false
  is_last_number = pieces.get(3) is not some(Piece { is_number: true, .. })
  match (pieces[0].text.size, pieces[1].text.size, pieces[2].text.size) {
    (4, 1 | 2, 1 | 2) => is_day(first, second, third)
    (1 | 2, 1 | 2, 4) => is_day(third, second, first) or is_day(third, first, second)
    (1 | 2, 1 | 2, 2) => is_last_number and is_day(2000 + third, second, first)
    else => false
  }
}

// A year, or a whole date with its year first or last.
pub fn is_date(text: Str) -> Bool {
  number = text.to_u64() else return false
  if text.size == 4 { return 2000 <= number <= 2099 }
  text.size == 8
    and (is_day(number / 10_000, number / 100 % 100, number % 100)
      or is_day(number % 10_000, number / 10_000 % 100, number / 1_000_000))
}

fn is_day(year: u64, month: u64, day: u64) -> Bool {
  2000 <= year <= 2099 and 1 <= month <= 12 and 1 <= day <= 31
}
