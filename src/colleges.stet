// The colleges that the firm recruits from.
import error
import json { Json }
import server/http { Created, Reply, Request, Response, SignedIn, Staff }
import server/verbs { Verbs }
import ./access
import ./state { College, CollegeCode, CollegeName, database }

pub fn add_routes(edit router: http.Router<Text>) {
  router.write("POST /colleges", create)
  router.read("GET /colleges", list)
}

data CollegeBody is Json { code: CollegeCode, name: CollegeName }

fn create(admin: Staff<Text>, request: Request, new: CollegeBody) -> Response {
  database.write(request, admin, (state, _) => {
    if state.colleges.has(new.code) { fail error.conflict("that code is in use", code: "taken") }
    state.colleges.insert(new.code, College { name: new.name })
    Created(new).respond()
  })
}

data CollegeList is Json { colleges: List<CollegeBody> }

fn list(caller: SignedIn<Text>, request: Request) -> CollegeList {
  database.read(request, state => {
    var colleges = List<CollegeBody>()
    for (code, college) in state.colleges.all().to_list() {
      if access.sees_college(state, caller, code) {
        colleges.push(CollegeBody { code, name: college.name })
      }
    }

    CollegeList { colleges }
  })
}
