// The routes by which operators submit titles and follow them.
import error
import server/http { Created, Reply, Request, Response, Staff }
import server/verbs { Verbs }
import ./brief { Brief }
import ./coordinator
import ./evidence { Evidence }
import ./state { database }
import ./views { TitleView }

pub fn add_routes(edit router: http.Router<Text>) {
  // allow(mass-assignment): all of a Brief is the operator's to set
  router.write("POST /titles", submit)
  router.read("GET /titles/:id", show)
  router.read("GET /titles/:id/evidence", show_evidence)
}

fn submit(operator: Staff<Text>, request: Request, brief: Brief) -> Response {
  database.write(request, operator, (state, tx) => {
    id = tx.new_id()
    coordinator.submit(edit state, id, brief)
    Created(views.title(state, id)).respond()
  })
}

fn show(_: Staff<Text>, request: Request, id: Str) -> TitleView {
  database.read(request, state => views.title(state, id))
}

fn show_evidence(_: Staff<Text>, request: Request, id: Str) -> Evidence {
  database.read(request, state => Evidence.of(error.found(state.titles.get(id))))
}
