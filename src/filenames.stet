// Divides a filename into the pieces that are read. None of this depends on a roster.
import text_search
import unicode
import ./fillers
import ./marks
import ./words { Piece }

// The pieces of a filename, without its extension, its possessives or a short copy number.
pub fn pieces_of(filename: Str) -> List<Piece> {
  var text = marks.without_short_copy_numbers(without_extensions(filename))
  for apostrophe in ["'", "’", "‘", "`", "´", "ʼ"] { text = without_possessives(text, apostrophe) }
  words.pieces(with_words_apart(text))
}

// Only these are taken for extensions, since a name may follow a dot too, as in "R.Sharma".
const extensions = fillers.word_set("""
  pdf doc docx docm dotx odt ott rtf txt wps pages tex html htm ppt pptx odp xls xlsx
  jpg jpeg jfif png heic heif webp gif bmp tif tiff svg zip rar
  """)

// There may be several, as in "Priya.pptx.pdf". But the Md of "Khan.Md.pdf" is a name.
fn without_extensions(filename: Str) -> Str {
  var stem = filename
  loop {
    (before, after) = stem.cut_last('.')
    ending = (after else return stem).lower_ascii()
    is_markdown = ending == "md" and stem.size == filename.size
    if not (is_markdown or extensions.has(ending)) { return stem }
    stem = before
  }
}

// The s of "Priya's resume" isn't an initial.
fn without_possessives(text: Str, apostrophe: Str) -> Text {
  var kept = ""
  for at, part in text.split_text(apostrophe) {
    if at == 0 {
      kept.add(part)
    } else if begins_with_lone_s(part) {
      kept.add(" {part[1..]}")
    } else {
      kept.add("{apostrophe}{part}")
    }
  }

  kept
}

// That's so of "s CV" and "sresume", but not of "Souza", or of a roll number such as "S21".
fn begins_with_lone_s(text: Str) -> Bool {
  ['s' | 'S', ..] = text.bytes else return false
  if text.get(1) is some(next) and next.is_digit() { return false }
  rest = words.pieces(text)[0].text.trim_prefix("s")
  rest.is_empty()
    or fillers.is_filler(rest)
    or fillers.begins_with_fillers(text_search.fold(text[1..]))
}

// Divides "resumev2" and "FINALv2" before the v, but not "Gaurav2". Divides "2ndjan" after the
// ending, but not "2thomas".
fn with_words_apart(text: Str) -> Text {
  lower = text.lower_ascii()
  var spaced = ""
  for (at, char) in unicode.char_indices(text) {
    (before, after) = (lower[..at], lower[at..])
    if (begins_with_version(after) and fillers.numbered_words.any(word => before.ends_with(word)))
        or (ends_with_ordinal(before) and fillers.begins_with_fillers(after)) {
      spaced.push(' ')
    }

    spaced.push_char(char)
  }

  spaced
}

const ascii_digits = ascii_set("0123456789")

fn begins_with_version(text: Str) -> Bool {
  digit_at = text.find_in(ascii_digits) else return false
  text[..digit_at] == "v" or fillers.version_words.has(text[..digit_at])
}

fn ends_with_ordinal(text: Str) -> Bool {
  text.get(text.size - 3) is some('0'..='9') and fillers.ordinal_endings.has(text.last_bytes(2))
}
