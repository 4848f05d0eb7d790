// The routes by which operators submit titles and follow them.
import error
import json { Json }
import server/http { Created, Reply, Request, Response, Staff }
import server/verbs { Verbs }
import ./brief { Changes, Submission }
import ./coordinator
import ./evidence { Evidence }
import ./search { BadRevision }
import ./state { database }
import ./views { JobView, Summary, TitleView }

pub fn add_routes(edit router: http.Router<Text>) {
  claim before http.Router.adds(_, route, _) { route.entry is :staff }

  // allow(mass-assignment): all of a Submission is the operator's to set
  router.write("POST /titles", submit)
  router.read("GET /titles", list)
  router.read("GET /titles/:id", show)
  router.read("GET /titles/:id/evidence", show_evidence)
  router.read("GET /titles/:id/jobs", list_jobs)
  router.write("POST /titles/:id/approve", approve)
  router.write("POST /titles/:id/revisions", revise)
  router.write("POST /titles/:id/jobs/:number/retry", retry)
  router.write("DELETE /titles/:id", remove)
}

fn submit(operator: Staff<Text>, request: Request, sent: Submission) -> Response {
  database.write(request, operator, (state, tx) => {
    id = tx.new_id()

    // allow(slow-guard): the check that the id is new is one lookup
    coordinator.submit(edit state, id, sent.brief())
    Created(views.title(state, id)).respond()
  })
}

fn show(_: Staff<Text>, request: Request, id: Str) -> TitleView {
  database.read(request, state => views.title(state, id))
}

fn show_evidence(_: Staff<Text>, request: Request, id: Str) -> Evidence {
  database.read(request, state => Evidence.of(error.found(state.titles.get(id))))
}

type PageSize = Int where 1 <= it <= 200
data Paging is http.Query { from: Text = "", limit: PageSize = 50 }

data Titles is Json { titles: List<Summary>, next: Text? }

fn list(_: Staff<Text>, request: Request, paging: Paging) -> Titles {
  database.read(request, state => {
    newest_first = state.titles.all().reversed()
    page =
      newest_first.page(paging.from, paging.limit, (id, search) => views.summary(state, id, search))
    Titles { titles: page.items, next: page.next }
  })
}

data Jobs is Json { jobs: List<JobView>, next: Text? }

fn list_jobs(_: Staff<Text>, request: Request, id: Str, paging: Paging) -> Jobs {
  database.read(request, state => {
    if not state.titles.has(id) { fail error.not_found() }
    jobs = state.jobs.all().under(id)
    page = jobs.page(paging.from, paging.limit, ((_, number), job) => JobView.of(number, job))
    Jobs { jobs: page.items, next: page.next }
  })
}

fn approve(operator: Staff<Text>, request: Request, id: Str) -> Response {
  database.write(request, operator, (state, _) => {
    if not coordinator.approve(edit state, id, error.found(state.titles.get(id))) {
      fail error.conflict("the title has no ladder to approve", code: "cannot_approve")
    }

    http.json_of(200, views.title(state, id))
  })
}

fn revise(operator: Staff<Text>, request: Request, id: Str, changes: Changes) -> Response {
  database.write(request, operator, (state, tx) => {
    if not state.titles.has(id) { fail error.not_found() }
    new_id = tx.new_id()

    // allow(slow-guard): the check that the id is new is one lookup
    coordinator.revise(edit state, new_id, id, changes) catch reason { fail refused(reason) }
    Created(views.title(state, new_id)).respond()
  })
}

fn refused(reason: BadRevision) -> error.Error {
  match reason {
    :drops_a_picture => error.bad_request("pictures must keep each of the original's sizes")
    :too_many_reports =>
      error.bad_request("trial_budget and the inherited reports can't pass 10,000 together")
    :original_is_busy => error.conflict("the title has unfinished jobs", code: "cannot_revise")
  }
}

fn retry(operator: Staff<Text>, request: Request, id: Str, number: Int) -> Response {
  database.write(request, operator, (state, _) => {
    var job = error.found(state.jobs.get((id, number)))
    if not job.retry() {
      fail error.conflict("only a full encode that has failed can be retried", code: "cannot_retry")
    }

    state.jobs.put((id, number), job)
    http.json_of(200, JobView.of(number, job))
  })
}

fn remove(operator: Staff<Text>, request: Request, id: Str) -> Response {
  database.write(request, operator, (state, _) => {
    if not state.titles.has(id) { fail error.not_found() }
    coordinator.remove(edit state, id)
    http.empty(204)
  })
}
