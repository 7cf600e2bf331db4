// The steps that the scenes share. A scene runs the real server on a simulated network, disk and
// clock.
import json
import server/scenarios { Reply, TestClient, anonymous, as_user, becomes_true }
import ./fixtures { log_with_step, three_stations }
import ./main

pub fn with_server(scene: fn()) {
  settings = ["CONTROL_ROOM_NAME=control", "CONTROL_ROOM_PASSWORD=control password"]
  scenarios.run(main.main, settings: settings, scene)
}

// Unless it's given another, an account's password is its name and then " password".
fn login_of(name: Str, password: Str?) -> Text {
  json.object().put("name", name).put("password", password else "{name} password").finish()
}

pub fn try_sign_up(name: Str, password: Str? = none, from: TestClient = anonymous()) -> Reply {
  from.post("/join", login_of(name, password))
}

pub fn try_log_in(name: Str, password: Str? = none) -> Reply {
  anonymous().post("/login", login_of(name, password))
}

pub fn sign_up(name: Str, from: TestClient = anonymous()) -> TestClient {
  as_user(name).with_login(try_sign_up(name, from: from))
}

pub fn log_in(name: Str, password: Str? = none) -> TestClient {
  as_user(name).with_login(try_log_in(name, password))
}

// Returns the path of a new run with the stations a, b and c.
pub fn create_run(operator: TestClient) -> Text {
  created = operator.post("/runs", json.encode(three_stations("{operator.name}'s line")))
  expect created.status() == 201
  "/runs/{created.text_at("id")}"
}

// Returns the path of a run that can be started. Its stations have steps at these seconds.
pub fn prepare_run(operator: TestClient, steps: [Int] = [100, 600, 900]) -> Text {
  run = create_run(operator)
  for i, name in ["a", "b", "c"] {
    expect operator.put("{run}/logs/{name}", log_with_step(steps[i]), :text).status() == 204
  }

  run
}

// Waits for a run's job to end, and returns the run.
pub fn replayed(operator: TestClient, run: Str) -> Reply {
  expect becomes_true(1m, () => operator.get(run).text_at("status") != "queued")
  operator.get(run)
}

pub fn replay_run(operator: TestClient, run: Str) -> Reply {
  expect operator.post("{run}/start", "").status() == 202
  replayed(operator, run)
}
