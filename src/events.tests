import tasks
import server/scenarios { anonymous, kill, start }
import ./clients { log_in, prepare_run, replay_run, sign_up, with_server }

with scenarios

test "the control room is sent each run as its job ends, and an operator only their own" {
  with_server(() => {
    (ann, bo) = (sign_up("ann"), sign_up("bo"))
    _ = replay_run(ann, prepare_run(ann))  // This ended before anyone was watching.
    (control_feed, ann_feed) = (log_in("control").stream("/events"), ann.stream("/events"))
    expect control_feed.next(1s).header("event") == "ready"
    expect ann_feed.next(1s).header("event") == "ready"

    bad_run = prepare_run(bo)
    _ = bo.put("{bad_run}/logs/a", "", :text)
    (failed, finished) = (replay_run(bo, bad_run), replay_run(ann, prepare_run(ann)))
    expect finished.int_at("report.passages.size") == 3
    expect control_feed.read_for(1s).map(event => event.body) == [failed.body, finished.body]
    expect ann_feed.read_for(1s).map(event => event.body) == [finished.body]
    expect anonymous().get("/events").status() == 401
  })
}

test "a client that comes back is sent what it missed, even across a restart" {
  with_server(() => {
    (ann, control) = (sign_up("ann"), log_in("control"))
    feed = control.stream("/events")
    position = feed.next(1s).header("id")
    feed.close()

    missed = List.filled_by(batch_size + 5, _ => replay_run(ann, prepare_run(ann)).body)
    kill()
    start([])
    events = control.with_header("last-event-id", position).stream("/events").read_for(1s)
    expect events.map(event => event.body) == missed

    rest =
      control.with_header("last-event-id", events[2].header("id")).stream("/events").read_for(1s)
    expect rest.map(event => event.body) == missed[3..]
  })
}

test "runs that end at the same time are each sent once" {
  with_server(() => {
    operators = [sign_up("ann"), sign_up("bo"), sign_up("cy")]
    runs = operators.map(operator => prepare_run(operator))
    feed = log_in("control").stream("/events")
    _ = feed.next(1s)
    events = simulate(only: [], () => {
      _ = tasks.map_index(3, i => operators[i].post("{runs[i]}/start", ""))
      feed.read_for(5s)
    })

    expect events.map(event => "/runs/{event.text_at("id")}").sorted() == runs
  })
}
