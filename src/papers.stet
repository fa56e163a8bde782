// Tells from a filename's words whether it's a resume or another of a student's papers.
import ./words { Piece }

// What a Mac or Word leaves beside a document.
pub fn is_side_file(filename: Str) -> Bool {
  claim result == is_marked_as_side_file(filename.bytes)

  slash_at = filename.bytes.find_last_where(byte => byte is '/' | '\\')
  begins_with_mark(filename.bytes)
    or (slash_at is some(at) and begins_with_mark(filename.bytes[at + 1..]))
}

fn begins_with_mark(name: [u8]) -> Bool { name is ['.', '_', ..] | ['~', '$', ..] }

// `._` or `~$` is at the start, or straight after the last slash or backslash.
pub spec fn is_marked_as_side_file(name: [u8]) -> Bool {
  any at in 0..name.size - 1 {
    (name[at], name[at + 1]) is ('.', '_') | ('~', '$')
      and (at == 0
        or (name[at - 1] is '/' | '\\'
          and every later in at..name.size { name[later] is not '/' | '\\' }))
  }
}

pub type Paper = resume | other

table paper_called(name: Str) -> Paper? {
  "resume" or "cv" => :resume
  "transcript" or "certificate" or "photo" or "aadhaar" => :other
  "mark sheet" or "cover letter" or "offer letter" => :other
  "marksheet" or "coverletter" or "offerletter" => :other
  else             => none
}

// The paper whose name, or its plural, these pieces begin with. Capitals may have divided one word
// into several pieces, as they do "PHOTOs".
pub fn named_first(pieces: [Piece]) -> Paper? {
  var name = ""
  for at, piece in pieces {
    if at > 0 and not piece.is_attached { name.push(' ') }
    name.add(piece.text)
    if paper_called(name.trim_suffix("s")) is some(paper) { return paper }
  }

  none
}
