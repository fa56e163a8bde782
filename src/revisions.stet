// The files that are linked to one student are revisions of their resume, and one is current.
import time
import ./uploads { Upload }

pub data Revision { id: Text, upload: Upload }

// Revisions are compared by these fields, in this order. A folder is uploaded in no useful order,
// so within a day the filename decides. But last month's "final" mustn't hide today's resume.
data Rank {
  is_finished: Bool,
  day: time.Date,
  updates: Int,
  version: Int,
  copy_number: Int,
  id: Text,  // A later upload has a greater id.
}

Rank is Ordered

const india_offset = 330m

fn Revision.rank(self) -> Rank {
  marks = @upload.filing.assessment.marks
  Rank {
    is_finished: not marks.is_draft,
    day: time.date(@upload.uploaded_at + india_offset),
    updates: marks.updates,
    version: marks.version,
    copy_number: marks.copy_number,
    id: @id,
  }
}

pub fn current(revisions: [Revision]) -> Revision? {
  // A student who has any file has a current one, and it's one of theirs.
  claim (result is none) == revisions.is_empty()
  claim if result is some(chosen) { revisions.has(chosen) }

  revisions.max_by(revision => revision.rank())
}

pub fn current_first(revisions: [Revision]) -> List<Revision> {
  revisions.sorted_by(revision => revision.rank()).reversed()
}
