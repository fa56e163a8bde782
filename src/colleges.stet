// The colleges that the firm recruits from.
import error
import json { Json }
import server/http { Created, Reply, Request, Response, Staff }
import server/verbs { Verbs }
import ./state { College, CollegeCode, CollegeName, database }

pub fn add_routes(edit router: http.Router<Text>) { router.write("POST /colleges", create) }

data CollegeBody is Json { code: CollegeCode, name: CollegeName }

fn create(admin: Staff<Text>, request: Request, new: CollegeBody) -> Response {
  database.write(request, admin, (state, _) => {
    if state.colleges.has(new.code) { fail error.conflict("that code is in use", code: "taken") }
    state.colleges.insert(new.code, College { name: new.name })
    Created(new).respond()
  })
}
