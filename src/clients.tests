// The steps that the scenes share. A scene runs the real server on a simulated network, disk and
// clock.
import json
import server/scenarios { Reply, TestClient, anonymous, as_user, becomes_true }
import ./fixtures { log_with_step, three_stations }
import ./main
import ./plan { Plan }

pub fn with_server(scene: fn()) {
  settings = ["CONTROL_ROOM_NAME=control", "CONTROL_ROOM_PASSWORD=control password"]
  scenarios.run(main.main, settings: settings, scene)
}

// Unless it's given another, an account's password is its name and then " password".
fn login_of(name: Str, password: Str?) -> Text {
  json.object().put("name", name).put("password", password else "{name} password").finish()
}

pub fn try_sign_up(name: Str, password: Str? = none, from: TestClient = anonymous()) -> Reply {
  from.post("/join", login_of(name, password))
}

pub fn try_log_in(name: Str, password: Str? = none) -> Reply {
  anonymous().post("/login", login_of(name, password))
}

pub fn sign_up(name: Str, from: TestClient = anonymous()) -> TestClient {
  as_user(name).with_login(try_sign_up(name, from: from))
}

pub fn log_in(name: Str, password: Str? = none) -> TestClient {
  as_user(name).with_login(try_log_in(name, password))
}

// Returns the path of a new draft, and uploads each of these logs for the station that's named
// beside it. The plan is JSON.
pub fn create_run_with(operator: TestClient, plan: Str, logs: [(Text, Text)] = []) -> Text {
  created = operator.post("/runs", plan)
  expect created.status() == 201
  run = "/runs/{created.text_at("id")}"
  for (station, log) in logs {
    expect operator.put("{run}/logs/{station}", log, :text).status() == 204
  }

  run
}

fn plan_for(operator: TestClient) -> Plan { three_stations("{operator.name}'s line") }

// Returns the path of a new run with the stations a, b and c, and no logs.
pub fn create_run(operator: TestClient) -> Text {
  create_run_with(operator, json.encode(plan_for(operator)))
}

// Returns the path of a run that can be started. Its stations, which are a, b and c unless it's
// given a plan, have steps at these seconds.
pub fn prepare_run(
  operator: TestClient,
  steps: [Int] = [100, 600, 900],
  plan: Plan? = none,
) -> Text {
  chosen = plan else plan_for(operator)
  logs = List.filled_by(steps.size, i => (Text(chosen.stations[i].name), log_with_step(steps[i])))
  create_run_with(operator, json.encode(chosen), logs)
}

// Waits for a run's job to end, and returns the run.
pub fn replayed(operator: TestClient, run: Str) -> Reply {
  expect becomes_true(1m, () => operator.get(run).text_at("status") != "queued")
  operator.get(run)
}

pub fn replay_run(operator: TestClient, run: Str) -> Reply {
  expect operator.post("{run}/start", "").status() == 202
  replayed(operator, run)
}
