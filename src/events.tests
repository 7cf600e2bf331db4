import tasks
import server/scenarios { TestClient, anonymous, kill, start }
import ./clients { log_in, prepare_run, replay_run, sign_up, with_server }

with scenarios

// Returns each run that has ended after the position, as JSON, and moves the position on.
fn catch_up(client: TestClient, edit position: Text) -> List<Text> {
  var runs = List<Text>()
  loop {
    page = client.get("/results?after={position}")
    position = page.text_at("position")
    if page.int_at("runs.size") == 0 { return runs }
    for i in 0..page.int_at("runs.size") { runs.push(page.json_at("runs.{i}")) }
  }
}

test "the control room is told of each run as its job ends, and an operator only of their own" {
  with_server(() => {
    (ann, bo, control) = (sign_up("ann"), sign_up("bo"), log_in("control"))
    (control_feed, ann_feed) = (control.stream("/events"), ann.stream("/events"))
    for feed in [control_feed, ann_feed] { expect feed.next(1s).header("event") == "changed" }
    var control_position = "", ann_position = ""

    bad_run = prepare_run(bo)
    _ = bo.put("{bad_run}/logs/a", "", :text)
    failed = replay_run(bo, bad_run)
    expect control_feed.read_for(2s).size == 1 and ann_feed.read_for(2s).is_empty()
    expect catch_up(control, edit control_position) == [failed.body]

    finished = replay_run(ann, prepare_run(ann))
    expect finished.int_at("report.passages.size") == 3
    expect control_feed.read_for(2s).size == 1 and ann_feed.read_for(2s).size == 1
    expect catch_up(control, edit control_position) == [finished.body]
    expect catch_up(ann, edit ann_position) == [finished.body]
    for path in ["/events", "/results"] { expect anonymous().get(path).status() == 401 }
  })
}

test "a client that comes back is given what it missed, even across a restart" {
  with_server(() => {
    (ann, control) = (sign_up("ann"), log_in("control"))
    var position = ""
    _ = replay_run(ann, prepare_run(ann))
    expect catch_up(control, edit position).size == 1

    missed = List.filled_by(page_size + 5, _ => replay_run(ann, prepare_run(ann)).body)
    kill()
    start([])
    expect catch_up(control, edit position) == missed
    expect catch_up(control, edit position) == []
  })
}

test "a client that reads at each event gets each run once, when several end at the same time" {
  with_server(() => {
    (operators, control) = ([sign_up("ann"), sign_up("bo"), sign_up("cy")], log_in("control"))
    runs = operators.map(operator => prepare_run(operator))
    feed = control.stream("/events")
    var position = "", seen = List<Text>()
    simulate(only: [], () => {
      _ = tasks.all(
        () => while seen.size < 3 {
          expect feed.next(5s).header("event") == "changed"
          seen.append(catch_up(control, edit position))
        },
        () => tasks.map_index(3, i => operators[i].post("{runs[i]}/start", "")),
      )
    })

    expect seen.sorted() == runs.map(run => control.get(run).body)
  })
}

test "a position that a script made up is refused, and a deleted run's still works" {
  with_server(() => {
    ann = sign_up("ann")
    run = prepare_run(ann)
    first = replay_run(ann, run).body
    for wrong in ["null", "undefined", "0"] {
      refusal = ann.get("/results?after={wrong}")
      expect refusal.status() == 400 and refusal.text_at("message").starts_with("after: ")
    }

    var position = ""
    expect catch_up(ann, edit position) == [first]
    expect ann.delete(run).status() == 204
    second = replay_run(ann, prepare_run(ann)).body
    expect catch_up(ann, edit position) == [second]
  })
}

// What a client might do to a position before it sends it back.
type Slip = cut_short(Place) | lengthened(Char) | mistyped(Place, Char) | quoted | upper_cased
type Place = Int where 0 <= it < 32

fn Slip.applied_to(self, position: Str) -> Text {
  match self {
    :cut_short(place) => position[..place]
    :lengthened(char) => "{position}{char}"
    :mistyped(place, char) => "{position[..place]}{char}{position[place + 1..]}"
    :quoted => "\"{position}\""
    :upper_cased => position.upper_ascii()
  }
}

test "a position that has lost its form is refused by name" (slips: List<Slip>) {
  with_server(() => {
    ann = sign_up("ann")
    _ = replay_run(ann, prepare_run(ann))
    position = ann.get("/results").text_at("position")
    for slip in slips {
      reply = ann.get("/results?after={slip.applied_to(position).percent_encode()}")
      if slip is :cut_short(0) | :mistyped(_, '0'..='9' | 'a'..='f') {
        expect reply.status() == 200
      } else {
        expect reply.status() == 400 and reply.text_at("field") == "after"
      }
    }
  })
}
