// Tests of the whole server, which find each route by themselves.
import json
import server/access_test { Customer }
import server/request_search
import server/scenarios { Reply, TestClient, anonymous, day, start, wait }
import server/two_worlds
import ./clients { create_run, log_in, prepare_run, replay_run, sign_up, with_server }
import ./fixtures { log_with_step, three_stations }

with scenarios

fn set_up_operator(name: Str) -> Customer {
  (operator, spare) = (sign_up(name), log_in(name))
  _ = operator.put("{create_run(operator)}/logs/a", "{name}'s log", :text)
  _ = prepare_run(operator)
  _ = operator.post("{prepare_run(operator)}/start", "")
  Customer {
    people: [operator],
    staff: [log_in("control")],
    leavers: [(spare, spare.new_request("POST", "/logout", ""))],
  }
}

test "each route keeps operators apart" {
  set_time_limit(5m)
  access_test.run(with_server, set_up_operator)
}

// The search may delete the control room, join under its name and then restart the server, which
// rightly refuses to start if it's given that name. So its restarts aren't given one.
fn with_unnamed_restarts(scene: fn()) {
  with_server(() => {
    start(["CONTROL_ROOM_NAME="])
    scene()
  })
}

test "no sequence of requests breaks a rule" (seed: request_search.Seed) {
  request_search.run(with_unnamed_restarts, seed, set_up_operator)
}

test "nobody else can tell that Ann has a run" {
  two_worlds.run(with_server, worlds => {
    (ann, bo) = (sign_up("ann"), set_up_operator("bo").people[0])
    plan = json.encode(three_stations("ann's line"))
    _ = worlds.secretly(owner: ann, outsiders: [bo, anonymous()], () => ann.post("/runs", plan))
  })
}

// How far Ann takes her run.
type Stage = uploaded | finished | failed

// Returns the run as Ann then sees it.
fn take_run_to(stage: Stage, ann: TestClient) -> Reply {
  run = prepare_run(ann)
  if stage is :failed {
    expect ann.put("{run}/logs/b", "not a log", :text).status() == 204
  }

  if stage is :uploaded { return ann.get(run) }
  ended = replay_run(ann, run)
  expect ended.text_at("status") == stage.name
  ended
}

// These need a run's id and one of its stations to agree, so two_worlds wouldn't make them up.
fn try_every_route(outsider: TestClient, run: Str) {
  for station in ["a", "z"] {
    _ = outsider.get("{run}/logs/{station}")
    _ = outsider.put("{run}/logs/{station}", log_with_step(100), :text)
  }

  _ = outsider.get(run)
  _ = outsider.post("{run}/start", "")
  _ = outsider.delete(run)
}

test "nobody else can tell that Ann has a run, from its uploads, its job or its result" {
  set_time_limit(5m)
  stage = each(Stage.all)
  two_worlds.run(with_server, worlds => {
    (ann, bo) = (sign_up("ann"), sign_up("bo"))
    _ = replay_run(bo, prepare_run(bo))
    (position, feed) = (bo.get("/results").text_at("position"), bo.stream("/events"))

    outsiders = [bo, anonymous()]
    id = worlds
      .secretly(owner: ann, outsiders: outsiders, () => take_run_to(stage, ann))
      .text_at("id")
    _ = feed.read_for(2s)
    for outsider in outsiders { try_every_route(outsider, "/runs/{id}") }

    // Bo's logs are the same as Ann's, and his run gets its id and its place in the feed after
    // hers.
    _ = replay_run(bo, prepare_run(bo))
    _ = feed.read_for(2s)
    worlds.also_get(["/runs?limit=1", "/runs?from={id}", "/results?after={position}"])
  })
}

test "an old session needs the password to delete the account" {
  with_server(() => {
    ann = sign_up("ann")
    wait(day)
    expect ann.delete("/me").status() == 403
    expect ann.call("DELETE", "/me", `{"password":"ann password"}`).status() == 204
  })
}
