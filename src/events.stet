// The live feed, which sends each run as its job ends.
import json
import sse
import server/http { Request, SignedIn }
import server/private_rows { Private }
import server/rules
import server/store
import server/updates
import server/verbs { Verbs }
import ./access { Viewer }
import ./state { database, Run, State }
import ./views

pub fn add_routes(edit router: http.Router<Text>) { router.stream("GET /events", watch) }

const batch_size = 20

// An event's id is its run's `status_id`, and this comes before all of those.
const beginning = "0"

// A position is the id of the last event that the client was sent. A new client has none.
fn watch(caller: SignedIn<Text>, edit out: http.Stream, request: Request) {
  viewer = access.viewer_for(caller)
  position: Text? = request.header("last-event-id")
  updates.stream(
    request,
    rules.caller(caller),
    updates.Options {},
    edit out,
    position,
    () => (database.state(), database.members()),
    (state, position_now, events) => next_events(state, viewer, edit position_now, edit events),
  )
}

fn next_events(
  state: State,
  viewer: Viewer,
  edit position: Text?,
  edit events: List<sse.Event>,
) -> updates.Next {
  last_sent = copy position else {
    // This gives a new client an id to resume from, even if it's cut off before any run ends.
    latest = ended_runs(state, viewer).reversed().limit(1).map(row => row.walk_key().1).first()
      else beginning
    events.push(sse.Event { name: "ready", id: latest, data: "\{}" })
    position = latest
    return :more
  }

  for row in ended_runs(state, viewer).after((viewer.audience(), last_sent)).limit(batch_size) {
    (stored, status_id) = (row.value(), row.walk_key().1)
    run = access.read_run(viewer, stored) else panic("an audience may see the runs in its feed")
    events.push(sse.Event {
      name: "run",
      id: status_id,
      data: json.encode(views.view(row.key(), stored.owner, run)),
    })

    position = status_id
  }

  if events.size == batch_size { :more } else { :wait }
}

fn ended_runs(
  state: State,
  viewer: Viewer,
) -> store.Iter<Text, Private<Run>, store.InMemory, store.ByIndex<(Text, Text)>> {
  state.runs.all_by(it => it.ended).under(viewer.audience())
}
