// The live feed. /events says when a job has ended, and /results has the runs in the order that
// they ended, so a client that was away misses none.
import json { Json }
import server/http { Request, SignedIn }
import server/updates
import server/verbs { Verbs }
import ./access
import ./state { database }
import ./views { RunView }

pub fn add_routes(edit router: http.Router<Text>) {
  router.stream("GET /events", watch)
  router.read("GET /results", list_results)
}

fn watch(caller: SignedIn<Text>, edit out: http.Stream, request: Request) {
  audience = access.viewer_for(caller).audience()
  updates.notify_on_change(request, caller.id, edit out, () => {
    state = database.state()
    latest = state.runs.all_by(it => it.ended).under(audience).reversed().limit(1)
    some(latest.map(row => row.walk_key()))
  })
}

const page_size = 20

// A position is the `status_id` of the last run that the client was given, or is empty at first.
type Position = Text where is_position(it), "must be empty, or a position from /results"

fn is_position(text: Str) -> Bool {
  text.size is 0 | 32 and text.bytes.all(c => c is '0'..='9' | 'a'..='f')
}

data Wanted is http.Query { after: Position = "" }
data Results is Json { runs: List<RunView>, position: Text }

fn list_results(caller: SignedIn<Text>, request: Request, wanted: Wanted) -> Results {
  page = database.read(request, state => {
    viewer = access.viewer_for(caller)
    audience = viewer.audience()
    ended = state.runs.all_by(it => it.ended).under(audience).after((audience, wanted.after))
    var results = Results { runs: [], position: wanted.after }
    for row in ended.limit(page_size) {
      stored = row.value()
      run = access.read_run(viewer, stored) else panic("an audience may see the runs in its feed")
      results.runs.push(views.view(row.key(), stored.owner, run))
      results.position = run.status_id
    }

    results
  })

  members = database.members()
  Results { ..page, runs: page.runs.map(run => run.with_name(members)) }
}
