// The files that are linked to one student are revisions of their resume, and one is current.
import ./uploads { Upload }

pub data Revision { id: Text, upload: Upload }

// Revisions are compared by these fields, in this order. A folder is uploaded in no useful order,
// so within a day the filename decides. But last month's "final" mustn't hide today's resume.
data Rank {
  is_finished: Bool,
  day: Int,  // in India, counted from 1970
  updates: Int,
  version: Int,
  copy_number: Int,
  id: Text,  // A later upload has a greater id.
}

Rank is Ordered

const india_offset = 330m

fn Revision.rank(self) -> Rank {
  marks = @upload.filing.assessment.marks
  Rank {
    is_finished: not marks.is_draft,
    day: (@upload.uploaded_at.ms() + india_offset.ms()).floor_div(24h.ms()),
    updates: marks.updates,
    version: marks.version,
    copy_number: marks.copy_number,
    id: @id,
  }
}

pub fn current(revisions: [Revision]) -> Revision? {
  // A student who has any file has a current one, and it's one of theirs.
  claim (result is none) == revisions.is_empty()
  claim if result is some(chosen) { revisions.has(chosen) }

  // It ranks highest.
  claim if result is some(chosen) {
    every other in revisions { not supersedes(other, chosen) }
  }

  revisions.max_by(revision => revision.rank())
}

pub fn current_first(revisions: [Revision]) -> List<Revision> {
  claim is_permutation(result, revisions)
  claim every at in 1..result.size { not supersedes(result[at], result[at - 1]) }

  revisions.sorted_by(revision => revision.rank()).reversed()
}

// The order that README.md gives.
pub spec fn supersedes(a: Revision, b: Revision) -> Bool {
  (x, y) = (a.upload.filing.assessment.marks, b.upload.filing.assessment.marks)
  if x.is_draft != y.is_draft { return y.is_draft }
  if day_in_india(a) != day_in_india(b) { return day_in_india(a) > day_in_india(b) }
  if x.updates != y.updates { return x.updates > y.updates }
  if x.version != y.version { return x.version > y.version }
  if x.copy_number != y.copy_number { return x.copy_number > y.copy_number }
  a.id > b.id
}

spec fn day_in_india(revision: Revision) -> Int {
  (revision.upload.uploaded_at.ms() + 19_800_000).floor_div(86_400_000)
}
