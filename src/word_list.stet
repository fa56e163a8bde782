// The words that a college's officers want set aside in its filenames, such as a firm's name.
import json { Json }
import server/store

const max_words = 200

pub type ListedWord = Text where 2 <= it.size <= 40 and it.bytes.all(byte => byte is 'a'..='z')

// Sorted, and without repeats.
pub type WordList { words: List<ListedWord> = [] }
pub WordList is Json
pub WordList is store.Row
pub WordList is Equal

pub fn WordList.empty() -> WordList { WordList {} }

// None if there are too many words, or one of them can't be listed.
pub fn WordList.read(sent: [Text]) -> WordList? {
  if sent.size > max_words { return none }
  var words = List<ListedWord>()
  for word in sent { words.push_unique(try ListedWord.of(word.lower_ascii())) }
  WordList { words: words.sorted() }
}

pub fn WordList.has(self, word: Str) -> Bool { @words.any(listed => listed == word) }
