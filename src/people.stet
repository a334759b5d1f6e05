// The routes for accounts.
import json { Json }
import server/http { Anyone, NoLimit, Request, Response, SignedIn }
import server/members
import server/verbs { Verbs }
import ./state { database }

pub fn add_routes(edit router: http.Router<Text>) {
  router.read("GET /people", list)

  // These hash a password, so they get a longer time limit.
  router.with(members.slow, group => { group.write("POST /login", log_in) })
}

data People is Json { people: List<Text> }

fn list(_: SignedIn<Text>, request: Request) -> People {
  database.read(request, state => {
    People { people: state.people.all_by(it => it.name).values().map(person => person.name) }
  })
}

// server/members limits the guessing of passwords itself.
fn log_in(_: Anyone<NoLimit>, request: Request) -> Response {
  members.log_in_by_name(request, database)
}
