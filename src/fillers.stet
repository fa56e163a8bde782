// The built-in words that are set aside in a filename, such as "resume" and "final".

pub fn word_set(text: Str) -> Set<Text> { Set.of(text.words().map(word => "{word}")) }

pub const update_words = word_set("final finalised finalized latest new revised update updated")
pub const draft_words = word_set("draft old rough")
pub const version_words = word_set("rev revision ver version")
const resume_words = word_set("biodata cv resume resme resum resumee reume")
pub const numbered_words = update_words.union(draft_words).union(resume_words)  // as in "final2"
pub const ordinal_endings = word_set("st nd rd th")
pub const months = word_set("""
  jan feb mar apr may jun jul aug sep sept oct nov dec
  january february march april june july august september october november december
  """)

const other_fillers = word_set("""
  pdf doc docx odt rtf txt jpg jpeg png compressed converted copy edited curriculum vitae profile
  my of for the roll no reg usn campus placement placements fresher batch
  btech mtech tech mba mca bca cs cse it ece eee mech civil
  """)

pub fn is_filler(word: Str) -> Bool {
  update_words.has(word)
    or draft_words.has(word)
    or version_words.has(word)
    or resume_words.has(word)
    or months.has(word)
    or other_fillers.has(word)
}

// These are also found at either end of a word, as in "rahulresumefinal".
pub const glued: List<Text> = ["resume", "final", "updated", "latest", "cv"]
