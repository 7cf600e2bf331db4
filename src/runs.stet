// The routes that create, show, start and delete runs.
import error
import json { Json }
import server/http { Created, Reply, Request, Response, SignedIn }
import server/private_rows { Private }
import server/saved_state { Tx }
import server/verbs { Verbs }
import ./access { Viewer }
import ./plan { Plan }
import ./state { database, Run, State }
import ./views { RunSummary, RunView }

pub fn add_routes(edit router: http.Router<Text>) {
  router.write("POST /runs", create)
  router.read("GET /runs", list)
  router.read("GET /runs/:id", show)
  router.write("POST /runs/:id/start", start_run)
  router.write("DELETE /runs/:id", delete)
}

fn create(caller: SignedIn<Text>, request: Request, plan: Plan) -> Response {
  database.write(request, caller, (state, tx) => {
    (id, run) = (tx.new_id(), Run(plan))
    state.runs.insert(id, Private(tx.user_id, run))
    Created(views.view(id, tx.user_id, run).with_name(tx.members)).respond()
  })
}

type PageSize = Int where 1 <= it <= 200
data Wanted is http.Query { from: Text = "", limit: PageSize = 50 }

data RunList { runs: List<RunSummary>, next: Text? }
RunList is Json { writes_null = true }

// The newest run comes first.
fn list(caller: SignedIn<Text>, request: Request, wanted: Wanted) -> RunList {
  page = database.read(request, state => {
    viewer = access.viewer_for(caller)
    if viewer.only_operator() is some(operator) {
      state.runs
        .all_with_key(it => it.operator, operator)
        .reversed()
        .page(wanted.from, wanted.limit, (id, stored) => views.summary(viewer, id, stored))
    } else {
      state.runs.all()
        .reversed()
        .page(wanted.from, wanted.limit, (id, stored) => views.summary(viewer, id, stored))
    }
  })

  members = database.members()
  RunList { runs: page.items.map(run => run.with_name(members)), next: page.next }
}

fn show(caller: SignedIn<Text>, request: Request, id: Str) -> RunView {
  run = database.read(request, state => run_to_show(state, access.viewer_for(caller), id))
  run.with_name(database.members())
}

pub fn run_to_show(state: State, viewer: Viewer, id: Str) -> RunView {
  stored = error.found(state.runs.get(id))
  views.view(id, stored.owner, error.found(access.read_run(viewer, stored)))
}

fn start_run(caller: SignedIn<Text>, request: Request, id: Str) -> Response {
  database.write(request, caller, (state, tx) => {
    run = run_to_start(state, tx, id)
    state.save_status(edit tx, id, run.with_status(:queued))
    http.empty(202)
  })
}

pub fn run_to_start(state: State, tx: Tx, id: Str) -> Run {
  claim succeeds == (access.own_open_run(state, tx, id) returns open and open.has_every_log())

  run = access.own_open_run(state, tx, id)
  if not run.missing_logs().is_empty() {
    fail error.conflict("Each station needs a log.", code: "missing_logs")
  }

  run
}

fn delete(caller: SignedIn<Text>, request: Request, id: Str) -> Response {
  database.write(request, caller, (state, tx) => {
    _ = access.own_run(state, tx, id)
    state.runs.remove(id)
    http.empty(204)
  })
}
