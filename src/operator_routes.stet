// The routes by which operators submit titles and follow them.
import json { Json }
import server/http { Created, Reply, Request, Response, Staff }
import server/verbs { Verbs }
import ./brief { Brief }
import ./state { database }

pub fn add_routes(edit router: http.Router<Text>) {
  // allow(mass-assignment): all of a Brief is the operator's to set
  router.write("POST /titles", submit)
}

data Submitted is Json { id: Text }

fn submit(operator: Staff<Text>, request: Request, brief: Brief) -> Response {
  database.write(request, operator, (state, tx) => {
    id = tx.new_id()
    state.titles.insert(id, brief)
    Created(Submitted { id }).respond()
  })
}
