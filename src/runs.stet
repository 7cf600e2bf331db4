// The routes that create, show, start and delete runs.
import error
import json { Json }
import server/http { Created, Reply, Request, Response, SignedIn }
import server/private_rows { Private }
import server/verbs { Verbs }
import ./access
import ./plan { Plan }
import ./state { database, Run }
import ./views { RunSummary, RunView }

pub fn add_routes(edit router: http.Router<Text>) {
  router.write("POST /runs", create)
  router.read("GET /runs", list)
  router.read("GET /runs/:id", show)
  router.write("POST /runs/:id/start", start_run)
  router.write("DELETE /runs/:id", delete)
}

fn create(caller: SignedIn<Text>, request: Request, plan: Plan) -> Response {
  database.write(request, caller, (state, tx) => {
    (id, run) = (tx.new_id(), Run(plan))
    state.runs.insert(id, Private(tx.user_id, run))
    Created(views.view(id, tx.user_id, run)).respond()
  })
}

type PageSize = Int where 1 <= it <= 200
data Wanted is http.Query { from: Text = "", limit: PageSize = 50 }

data RunList { runs: List<RunSummary>, next: Text? }
RunList is Json { writes_null = true }

// The newest run comes first.
fn list(caller: SignedIn<Text>, request: Request, wanted: Wanted) -> RunList {
  database.read(request, state => {
    viewer = access.viewer_for(caller)
    page = if viewer.only_operator() is some(operator) {
      state.runs
        .all_with_key(it => it.operator, operator)
        .reversed()
        .page(wanted.from, wanted.limit, (id, stored) => views.summary(viewer, id, stored))
    } else {
      state.runs.all()
        .reversed()
        .page(wanted.from, wanted.limit, (id, stored) => views.summary(viewer, id, stored))
    }

    RunList { runs: page.items, next: page.next }
  })
}

fn show(caller: SignedIn<Text>, request: Request, id: Str) -> RunView {
  database.read(request, state => {
    stored = error.found(state.runs.get(id))
    views.view(id, stored.owner, error.found(access.read_run(access.viewer_for(caller), stored)))
  })
}

fn start_run(caller: SignedIn<Text>, request: Request, id: Str) -> Response {
  database.write(request, caller, (state, tx) => {
    run = access.own_open_run(state, tx, id)
    if not run.missing_logs().is_empty() {
      fail error.conflict("Each station needs a log.", code: "missing_logs")
    }

    state.save_status(edit tx, id, run.with_status(:queued))
    http.empty(202)
  })
}

fn delete(caller: SignedIn<Text>, request: Request, id: Str) -> Response {
  database.write(request, caller, (state, tx) => {
    _ = access.own_run(state, tx, id)
    state.runs.remove(id)
    http.empty(204)
  })
}
