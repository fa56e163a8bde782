// The built-in words that are set aside in a filename, such as "resume" and "final".

pub fn word_set(text: Str) -> Set<Text> { Set.of(text.words().map(word => "{word}")) }

pub const update_words = word_set("final finalised finalized latest new revised update updated")
pub const draft_words = word_set("draft old rough")
pub const version_words = word_set("rev revision ver version")
const resume_words = word_set("biodata cv resume resme resum resumee reume")
pub const numbered_words = update_words.union(draft_words).union(resume_words)  // as in "final2"
pub const ordinal_endings = word_set("st nd rd th")
pub const months = word_set("""
  jan feb mar apr may jun jul aug sep sept oct nov dec
  january february march april june july august september october november december
  """)

const other_fillers = word_set("""
  pdf doc docx odt rtf txt jpg jpeg png compressed converted copy edited curriculum vitae profile
  my of for the roll no reg usn campus placement placements fresher batch
  btech mtech tech mba mca bca cs cse it ece eee mech civil
  """)

const all_fillers = numbered_words.union(version_words).union(months).union(other_fillers)

pub fn is_filler(word: Str) -> Bool { all_fillers.has(word) }

// These are also found at either end of a word, as in "rahulresumefinal".
pub const glued: List<Text> = ["resume", "final", "updated", "latest", "cv"]

// The first of those that's at either end of `text`, and what's left without it or a plural's s.
pub fn cut_glued(text: Str) -> (Str, Str)? {
  singular = if ends_with_a_plural(text) { text.trim_suffix("s") } else { text }
  filler = try glued.first_where(it => singular.starts_with(it) or singular.ends_with(it))
  (filler, singular.strip_prefix(filler) else singular.trim_suffix(filler))
}

// As in "resumes" and "priyacvs".
fn ends_with_a_plural(text: Str) -> Bool {
  text.strip_suffix("s") is some(stem) and glued.any(word => stem.ends_with(word))
}

pub fn ends_with_a_filler(text: Str) -> Bool {
  ends_with_a_plural(text) or all_fillers.any(word => text.ends_with(word))
}

// The built-in words that `text` is made of, if it has nothing else, as "mycvfinal" and "resumes"
// don't. A plural is given as its singular.
pub fn joined_in(text: Str) -> List<Text>? {
  if text.is_empty() or not text.is_ascii() { return none }

  // By each position from which the rest is all such words, the first of them and where it ends.
  var steps = Map<Int, (Text, Int)>()
  for end in reverse 1..=text.size {
    if end < text.size and not steps.has(end) { continue }
    for word in all_fillers {
      is_plural = text[end - 1] == 's' and glued.has(word)
      stem = text[..if is_plural { end - 1 } else { end }]
      if stem.strip_suffix(word) is some(before) { steps[before.size] = (word, end) }
    }
  }

  var found = List<Text>(), at = 0
  while at < text.size {
    (word, end) = try steps.get(at)
    found.push(word)
    at = end
  }

  found
}

// Names that would otherwise read as two built-in words.
pub const lookalike_names = word_set("janit janmay junit marit marjan marjun nomar novit revit")

pub fn is_only_fillers(text: Str) -> Bool { joined_in(text) is not none }

const small_letters = ascii_set_where(byte => byte is 'a'..='z')

pub fn begins_with_fillers(text: Str) -> Bool {
  glued.any(filler => text.starts_with(filler))
    or is_only_fillers(text[..text.skip(0, small_letters)])
}
