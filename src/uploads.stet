// An uploaded file.
import server/attachments
import ./filing { Filing }

pub const max_file_bytes = 10 << 20
pub const max_files_per_college = 10_000
pub const max_bytes_per_college = 20 << 30

pub data Upload { filing: Filing, content: attachments.File, uploaded_at: Moment }

// Whether they differ at most in where they stand.
pub fn Upload.is_same_file(self, other: Upload) -> Bool {
  @filing.filename == other.filing.filename
    and @content == other.content
    and @uploaded_at == other.uploaded_at
}

// A file is never sent as a type that a browser would run, whatever it's called.
table Format | media_type: Str {
  pdf        | "application/pdf"
  doc        | "application/msword"
  docx       | "application/vnd.openxmlformats-officedocument.wordprocessingml.document"
  odt        | "application/vnd.oasis.opendocument.text"
  rtf        | "application/rtf"
  txt        | "text/plain"
  jpg        | "image/jpeg"
  jpeg       | "image/jpeg"
  png        | "image/png"
}

fn Upload.format(self) -> Format? {
  Format.from_name((try @filing.filename.cut_last('.').1).lower_ascii())
}

pub fn Upload.media_type(self) -> Str { @format()?.media_type else "application/octet-stream" }

// With its dot. It's empty unless it's a known format's, so that no resume is saved as a program.
pub fn Upload.extension(self) -> Text {
  if @format() is some(format) { ".{format.name}" } else { "" }
}
