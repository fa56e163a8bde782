// When a filename's words contradict a student's name. Only claims use this, and it says nothing of
// how words are paired or scored.
import ./words { Word }

// Something in the filename can't be read as any part of the name, and some part of the name can't
// be found in the filename.
pub spec fn contradicts(words: [Word], parts: [Word]) -> Bool {
  (any word in 0..words.size {
    every part in 0..parts.size { not may_stand_for(words, word, parts, part) }
  })
    and any part in 0..parts.size {
      every word in 0..words.size { not may_stand_for(words, word, parts, part) }
    }
}

// Every way that README.md gives for writing a part of a name.
pub spec fn may_stand_for(words: [Word], word_at: Int, parts: [Word], part_at: Int) -> Bool {
  opaque
  word = words.get(word_at) else return false
  part = parts.get(part_at) else return false
  word.text == part.text
    or word.is_misspelling_of(part)
    or (word.letters[0] == part.letters[0] and (word.is_initial() or part.is_initial()))
    or word.differs_by_short_form(part)
    or (parts.get(part_at - 1) is some(first)
      and first.is_initial()
      and word.differs_by_short_form(first))
    or (words.get(word_at + 1) is some(next) and part.text == word.text + next.text)
    or (words.get(word_at - 1) is some(last) and part.text == last.text + word.text)
    or runs_together(word.letters, parts, part_at)
}

// Whether the letters are all parts of the name and their initials, with the `needed` part among
// them.
pub spec fn runs_together(letters: [Char], parts: [Word], needed: Int?) -> Bool {
  decreases letters.size

  if letters.size == 0 { return needed is none }
  any at, part in parts {
    any size in 1..=letters.size {
      ((size == 1 and letters[0] == part.letters[0]) or letters[..size] == part.letters)
        and (runs_together(letters[size..], parts, needed)
          or (needed == some(at) and runs_together(letters[size..], parts, none)))
    }
  }
}
