// Tells an officer which students a filename may mean, and why.
import json { Json }
import ./addresses { Address }
import ./clues { SenderClue }
import ./evidence
import ./matching
import ./roster { Roster }

const max_candidates = 5

pub data Candidate { roll: Text, name: Text, score: Int, evidence: List<Evidence> }
pub Candidate is Json

pub data Evidence {
  kind: evidence.Kind,
  points: Int,
  in_filename: Text?,
  in_roster: Text?,
  note: Text,
}

// The likeliest students, best first. A student whose roll number is in the filename, or who sent
// the file, is never crowded out by those who only have the name.
pub fn candidates(filename: Str, roster: Roster, sender: Address? = none) -> List<Candidate> {
  found = clues.read(filename, roster).with_sender(SenderClue.find(sender, roster))
  fits = matching.score_everyone(found, roster)
  var likely = List<Size>()
  for at, fit in fits {
    if fit.has_roll or fit.is_sender or fit.score > 0 { likely.push(at) }
  }

  likely.sort_by(at => (not (fits[at].has_roll or fits[at].is_sender), -fits[at].score))
  likely.truncate(max_candidates)
  likely.sort_by(at => -fits[at].score)
  likely.map(at => {
    entry = roster.entries[at]
    Candidate {
      roll: entry.student.roll,
      name: entry.student.name,
      score: fits[at].score,
      evidence: evidence.findings(found, entry).map(finding => describe(finding)),
    }
  })
}

fn describe(finding: evidence.Finding) -> Evidence {
  Evidence {
    kind: finding.kind,
    points: finding.kind.points,
    in_filename: unless_empty(finding.in_filename),
    in_roster: unless_empty(finding.in_roster),
    note: finding.kind.meaning,
  }
}

fn unless_empty(text: Str) -> Text? {
  if text.is_empty() { none } else { text }
}
