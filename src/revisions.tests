import time
import server/attachments
import ./filing { Filing }
import ./roster { Roster }

// Each filename comes with its time of upload, and they're uploaded in this order.
fn uploaded(files: [(Str, Str)]) -> List<Revision> {
  List.filled_by(files.size, at => Revision {
    id: at.zero_pad(3),
    upload: Upload {
      filing: Filing(files[at].0, Roster([])),
      content: attachments.fake_file(),
      uploaded_at: time.parse("2027-01-{files[at].1}:00+05:30") else panic("that's a time"),
    },
  })
}

fn current_name(files: [(Str, Str)]) -> Text? { current(uploaded(files))?.upload.filing.filename }

test "within a day the filename decides, whichever file came first" {
  oldest_first: List<Str> = [
    "om draft v9", "om", "om (1)", "om v2", "om v10", "om final", "om final v2", "om final final",
  ]

  for later in 0..oldest_first.size {
    for earlier in 0..later {
      (newer, older) = (oldest_first[later], oldest_first[earlier])
      expect current_name([(older, "07T00:00"), (newer, "07T23:59")]) == newer
      expect current_name([(newer, "07T00:00"), (older, "07T23:59")]) == newer
    }
  }
}

expect current_name([("om final", "07T23:59"), ("om", "08T00:00")]) == "om"
expect current_name([("om", "07T10:00"), ("om old", "09T10:00")]) == "om"
expect current_name([("om a", "07T10:00"), ("om b", "07T10:00")]) == "om b"
expect current_name([("om v2", "07T10:00"), ("om resumev3", "07T10:00")]) == "om resumev3"
expect current_name([("om (9)", "07T10:00"), ("om (10)", "07T10:00")]) == "om (10)"
expect current_name([("om cv (10)", "07T10:00"), ("om cv v2", "07T10:00")]) == "om cv v2"
expect current_name([]) is none

test "the day of a date isn't a version" {
  (december, later) = ("om resume 28-12-2026", each("om resume 5 Jan 2027", "om resume v2"))
  expect current_name([(december, "07T10:00"), (later, "07T10:01")]) == later
}

test "the current revision is listed first" {
  revisions = uploaded([("om v2", "07T10:00"), ("om v3", "07T10:01"), ("om v1", "07T10:02")])
  expect current_first(revisions).map(revision => revision.id) == ["001", "000", "002"]
}
