// The order in which rosters and lists arrived, so that a slow one can't replace a later one.
import error
import server/store

pub type Subject = roster | ignored_words

// A request takes one as soon as it has wholly arrived, and a later request's is greater.
pub type Turn = Int

pub locked port Turns = Counter

pub port type Counter { last: Turn = 0 }

pub fn Counter.new() -> Counter { Counter {} }

pub fn Counter.next(edit self) -> Turn {
  @last += 1
  @last
}

// By college and subject, the turn of the one that's stored. No request outlives the process, so
// these needn't either.
pub type Saved = store.Table<(Text, Text), Turn, store.Unsaved>

// Call this in the change that saves the roster or the list, so that one that's refused supersedes
// nothing.
pub fn record(edit saved: Saved, college: Str, subject: Subject, turn: Turn) {
  key: (Text, Text) = (college, subject.name)
  if saved.get(key) is some(stored) and stored > turn {
    fail error.conflict("a later one has already been saved", code: "superseded")
  }

  saved.put(key, turn)
}

pub fn has_advanced(before: Saved, after: Saved, college: Str, subject: Subject) -> Bool {
  key: (Text, Text) = (college, subject.name)
  after.get(key) is some(now) and (before.get(key) is not some(was) or was < now)
}
