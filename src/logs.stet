// The routes that upload and download each station's pressure log.
import error
import server/attachments
import server/http { Request, SignedIn }
import server/private_rows { Private }
import server/rules
import server/saved_state { Tx }
import server/verbs { Verbs }
import ./access { Viewer }
import ./plan { StationName }
import ./state { database, Run, State }

const max_log_bytes = 32 << 20

pub fn add_routes(edit router: http.Router<Text>) {
  router.with(
    http.Options { max_body: max_log_bytes, stream_body: true, time_limit: 30m },
    group => { group.write_stream("PUT /runs/:id/logs/:station", upload) },
  )

  router.stream("GET /runs/:id/logs/:station", download)
}

// Returns the run, if this change may give that station a log.
pub fn run_taking_log(state: State, tx: Tx, id: Str, station: Str) -> Run {
  run = access.own_open_run(state, tx, id)
  if not run.plan.stations.any(each => each.name == station) { fail error.not_found() }
  run
}

// The log isn't parsed here, since that's work for the shared workers.
fn upload(
  caller: SignedIn<Text>,
  edit out: http.Stream,
  request: Request,
  id: Str,
  station: StationName,
) {
  attachments.receive(
    request,
    rules.caller(caller),
    database.upload_folder(),
    max_log_bytes,
    edit out,
    database,
    (state, tx) => {
      _ = run_taking_log(state, tx, id, station)
      tx.user_id
    },
    (state, tx, file) => {
      var run = run_taking_log(state, tx, id, station)
      run.set_log(station, file)
      state.runs.put(id, Private(tx.user_id, run))
      http.empty(204)
    },
  )
}

fn download(
  caller: SignedIn<Text>,
  edit out: http.Stream,
  request: Request,
  id: Str,
  station: StationName,
) {
  file = database.read(request, state => log_to_send(state, access.viewer_for(caller), id, station))
  attachments.send(request, database.upload_folder(), file, "text/csv", "{station}.csv", edit out)
}

pub fn log_to_send(
  state: State,
  viewer: Viewer,
  id: Str,
  station: StationName,
) -> attachments.File {
  run = error.found(access.read_run(viewer, error.found(state.runs.get(id))))
  error.found(run.logs.get(station))
}
