// The routes by which a recruiter gets each student's current resume.
import error
import json { Json }
import server/attachments
import server/http { Request, SignedIn }
import server/verbs { Verbs }
import ./access { Resume }
import ./paging { Paging }
import ./state { database }
import ./words

pub fn add_routes(edit router: http.Router<Text>) {
  router.read("GET /colleges/:college/resumes", list)
  router.stream("GET /colleges/:college/resumes/:roll", download)
}

data ResumeView {
  roll: Text,
  name: Text,
  filename: Text,
  bytes: Int,
  sha256: Text,
  uploaded_at: Moment,
  download: Text,
}

data ResumeList { resumes: List<ResumeView>, next: Text? }
ResumeList is Json { writes_null = true }

fn list(caller: SignedIn<Text>, request: Request, college: Str, paging: Paging) -> ResumeList {
  database.read(request, state => {
    recruiter = access.recruiter(state, caller, college)
    rows = state.students.all().under(college)
    page = rows.page<ResumeView>(paging.from, paging.limit, ((_, key), _) => {
      resume = try recruiter.resume(state, key)
      ResumeView {
        roll: resume.student.roll,
        name: resume.student.name,
        filename: tidy_filename(resume),
        bytes: resume.revision.upload.content.blob.size,
        sha256: resume.revision.upload.content.sha256,
        uploaded_at: resume.revision.upload.uploaded_at,
        download: "/colleges/{college}/resumes/{key.percent_encode()}",
      }
    })

    ResumeList { resumes: page.items, next: page.next }
  })
}

fn download(
  caller: SignedIn<Text>,
  edit out: http.Stream,
  request: Request,
  college: Str,
  roll: Str,
) {
  resume = database.read(request, state => {
    error.found(access.recruiter(state, caller, college).resume(state, words.roll_key(roll)))
  })

  upload = resume.revision.upload
  folder = database.upload_folder()
  attachments.send(
    request,
    folder,
    upload.content,
    upload.media_type(),
    tidy_filename(resume),
    edit out,
  )
}

// Such as "21CS001_rahul_sharma.pdf". No two students of a college have the same one.
fn tidy_filename(resume: Resume) -> Text {
  name = words.name_parts(resume.student.name).map(part => part.text).join("_")
  "{resume.student.key().upper_ascii()}_{name}{resume.revision.upload.extension()}"
}
