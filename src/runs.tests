import tasks
import server/scenarios {
  TestClient, anonymous, as_user, becomes_true, checkpoint, count_files_containing, kill,
  set_disk_fault, start, wait,
}
import ./clients {
  create_run, create_run_with, log_in, prepare_run, replay_run, sign_up, try_sign_up, with_server,
}
import ./fixtures { log_with_step, three_stations }
import ./plan { max_stations, Plan, Station }

with scenarios

test "a run is saved once for each idempotency key, and survives a crash" {
  with_server(() => {
    ann = sign_up("ann").with_header("idempotency-key", "k")
    expect create_run(ann) == create_run(ann)

    kill()
    start([])
    expect ann.get("/runs").int_at("runs.size") == 1
  })
}

test "a run needs an operator and a sound plan" {
  with_server(() => {
    plan = json.encode(three_stations())
    expect anonymous().post("/runs", plan).status() == 401

    refused = sign_up("ann").post("/runs", plan.replace("2000", "1000"))
    expect refused.status() == 400 and refused.contains("can't share a name or a distance")
  })
}

// A plan of one station, in JSON, with this value in place of the field's usual one.
fn plan_with(field: Str, value: Str) -> Text {
  usual = `{"title":"t","speed_m_per_s":{"min":1,"max":4},"window_samples":4,"hold_samples":1,`
    + `"stations":[{"name":"a","distance_m":0,"threshold_mbar":100,"clock_ahead_s":0}]}`
  (before, rest) = usual.cut_text("\"{field}\":")
  (_, after) = (rest else panic("the plan has that field")).cut(',')
  "{before}\"{field}\":{value},{after else panic("it isn't the last field")}"
}

test "a plan's field may be at its limit, and one past that is refused by name" {
  with_server(() => {
    (ann, title, name) = (sign_up("ann"), "é".repeat(100), "n".repeat(64))
    for (field, largest, too_large) in [
      ("title", json.quote(title), json.quote("{title}x")),
      ("window_samples", "1000", "1001"),
      ("hold_samples", "1000", "1001"),
      ("name", json.quote(name), json.quote("{name}n")),
      ("distance_m", "20000000", "20000001"),
      ("threshold_mbar", "10000000", "10000001"),
    ] {
      expect ann.post("/runs", plan_with(field, largest)).status() == 201
      refused = ann.post("/runs", plan_with(field, too_large))
      expect refused.status() == 400 and refused.text_at("field").ends_with(field)
      expect refused.text_at("message").contains(field)
    }
  })
}

test "runs are listed newest first, a page at a time" {
  with_server(() => {
    ann = sign_up("ann")
    runs = List.filled_by(3, _ => create_run(ann))
    first = ann.get("/runs?limit=2")
    second = ann.get("/runs?limit=2&from={first.text_at("next")}")
    ids = [first.text_at("runs.0.id"), first.text_at("runs.1.id"), second.text_at("runs.0.id")]
    expect ids.map(id => "/runs/{id}") == runs.reversed()
    expect second.json_at("next") == "null"
  })
}

test "a page has 50 runs, unless it's given a limit of 1 to 200" {
  with_server(() => {
    ann = sign_up("ann")
    runs = List.filled_by(51, _ => create_run(ann))
    first = ann.get("/runs")
    expect first.int_at("runs.size") == 50

    last = ann.get("/runs?from={first.text_at("next")}")
    expect last.int_at("runs.size") == 1 and "/runs/{last.text_at("runs.0.id")}" == runs[0]
    expect last.json_at("next") == "null"

    expect ann.get("/runs?limit=200").int_at("runs.size") == 51
    for limit in [0, 201] { expect ann.get("/runs?limit={limit}").status() == 400 }
  })
}

test "the control room sees every run and changes none, and an operator sees only their own" {
  with_server(() => {
    (ann, bo, control) = (sign_up("ann"), sign_up("bo"), log_in("control"))
    (anns, _) = (create_run(ann), create_run(bo))
    expect control.get("/runs").int_at("runs.size") == 2
    expect control.get(anns).json_at("plan") == json.encode(three_stations("ann's line"))
    expect control.delete(anns).status() == 404

    expect bo.get("/runs").int_at("runs.size") == 1
    expect bo.get(anns).status() == 404 and bo.delete(anns).status() == 404
    expect ann.get(anns).status() == 200
  })
}

// Returns the `operator` and any `operator_name` of the run at this path in the reply.
fn operator_at(reply: scenarios.Reply, path: Str) -> (Text, Text?) {
  run = json.parse(if path.is_empty() { copy reply.body } else { reply.json_at(path) })
  (run.at("operator").text(), run.at("operator_name").opt_text())
}

test "each reply about a run has its operator's id and name, as /join returned them" {
  with_server(() => {
    control = log_in("control")
    for i, name in ["ann", "bo", "Cy"] {
      joined = try_sign_up(name)
      operator = as_user(name).with_login(joined)
      expected = (joined.text_at("id"), some(joined.text_at("name")))

      expect operator_at(operator.post("/runs", json.encode(three_stations())), "") == expected
      run = prepare_run(operator)
      expect operator_at(replay_run(operator, run), "") == expected
      expect operator_at(control.get(run), "") == expected
      expect operator_at(control.get("/runs"), "runs.0") == expected
      expect operator_at(control.get("/results"), "runs.{i}") == expected
    }
  })
}

// A slow disk keeps the last of Ann's runs there for a while after she has left.
test "a run has no name once its operator has left, even if someone else has taken that name" {
  with_server(() => {
    (ann, control) = (sign_up("ann"), log_in("control"))
    for _ in 0..100 { _ = create_run(ann) }
    run = prepare_run(ann)
    nameless: (Text, Text?) = (replay_run(ann, run).text_at("operator"), none)

    set_disk_fault(:slow(100ms))
    expect ann.delete("/me").status() == 204
    expect operator_at(control.get(run), "") == nameless

    _ = create_run(sign_up("ann"))
    listed = control.get("/runs")
    (new_id, new_name) = operator_at(listed, "runs.0")
    expect new_id != nameless.0 and new_name == "ann"
    expect operator_at(listed, "runs.1") == nameless
    expect operator_at(control.get("/results"), "runs.0") == nameless
    expect operator_at(control.get(run), "") == nameless
    expect not control.get(run).contains("operator_name")
  })
}

test "when two requests delete the same run, only one succeeds" {
  with_server(() => {
    ann = sign_up("ann")
    run = create_run(ann)
    statuses = simulate(only: [], () => tasks.map_index(2, _ => ann.delete(run).status()))
    expect statuses.has(204) and statuses.has(404)
    expect ann.get(run).status() == 404
  })
}

test "a run can't start until each station has a log" {
  with_server(() => {
    ann = sign_up("ann")
    run = create_run(ann)
    for name in ["a", "b", "c"] {
      expect ann.post("{run}/start", "").text_at("error") == "missing_logs"
      expect ann.get(run).text_at("status") == "draft"
      _ = ann.put("{run}/logs/{name}", log_with_step(100), :text)
    }

    expect log_in("control").post("{run}/start", "").status() == 404
    expect ann.post("{run}/start", "").status() == 202
  })
}

test "of two starts only one succeeds, and an upload that races them is either in time or refused" {
  with_server(() => {
    ann = sign_up("ann")
    run = prepare_run(ann)
    statuses = simulate(only: [], () => tasks.map_index(3, i => {
      if i == 0 {
        return ann.put("{run}/logs/c", log_with_step(1000), :text).status()
      }

      ann.post("{run}/start", "").status()
    }))

    expect statuses[1..].sorted() == [202, 409]
    expect statuses[0] is 204 | 409
    expect ann.get("{run}/logs/c").body
      == log_with_step(if statuses[0] == 204 { 1000 } else { 900 })
    expect ann.put("{run}/logs/c", "", :text).text_at("error") == "started"
  })
}

test "an operator who leaves takes their runs, logs and results, and nobody else's" {
  with_server(() => {
    (ann, bo, control) = (sign_up("ann"), sign_up("bo"), log_in("control"))
    (anns, bos) = (prepare_run(ann), replay_run(bo, prepare_run(bo)))
    _ = ann.put("{anns}/logs/a", "ann's log", :text)
    _ = replay_run(ann, anns)
    expect count_files_containing("ann's log") == 1

    expect ann.delete("/me").status() == 204
    expect becomes_true(1m, () => count_files_containing("ann's log") == 0)
    expect control.get(anns).status() == 404
    expect control.get("/results").json_at("runs") == "[{bos.body}]"
  })
}

// The store logs a warning for a change that's large enough to hold up other writers.
test "an operator who has thousands of logs can leave without holding up everyone else" {
  set_time_limit(5m)
  stations =
    List.filled_by(max_stations, i => Station { name: "s{i}", distance_m: i, threshold_mbar: 1 })
  plan = json.encode(Plan { ..three_stations(), stations })
  logs: List<(Text, Text)> = stations.map(station => (Text(station.name), ""))
  with_server(() => {
    (ann, control) = (sign_up("ann"), log_in("control"))
    for _ in 0..15 { _ = create_run_with(ann, plan, logs) }

    since = checkpoint()
    expect ann.delete("/me").status() == 204
    expect becomes_true(1m, () => control.get("/runs").int_at("runs.size") == 0)
    expect not since.was_logged("can make other changes wait")
  })
}

type Operator = ann | bo
type Write = upload_good_log | upload_bad_log | start | delete

// There are three runs, and each begins as a draft that has all its logs. The last is Bo's.
type RunNumber = Int where 0 <= it < 3
type Action = send(Operator, Write, RunNumber) | crash
type Actions = List<Action> where it.size <= 20

// A job ends before the next action, so no run here is queued.
type ModelStatus = draft | finished | failed | deleted

data ModelRun {
  path: Text,
  owner: Operator,
  has_bad_log: Bool = false,
  status: ModelStatus = :draft,
}

data Model { runs: List<ModelRun>, ended: List<RunNumber> = [] }

// Returns the status that the write should get.
fn Model.apply(edit self, operator: Operator, write: Write, number: RunNumber) -> Int {
  edit run = @runs[number]
  if run.owner != operator or run.status is :deleted { return 404 }
  if run.status is :finished and write is not :delete { return 409 }
  match write {
    :upload_good_log | :upload_bad_log => run.has_bad_log = write is :upload_bad_log
    :start => {
      run.status = if run.has_bad_log { :failed } else { :finished }
      @ended = @ended.filter(other => other != number) + [number]
    }
    :delete => run.status = :deleted
  }

  if write is :start { 202 } else { 204 }
}

fn send(client: TestClient, write: Write, run: Str) -> Int {
  match write {
    :upload_good_log => client.put("{run}/logs/b", log_with_step(600), :text).status()
    :upload_bad_log => client.put("{run}/logs/b", "not a log", :text).status()
    :start => client.post("{run}/start", "").status()
    :delete => client.delete(run).status()
  }
}

// Expects the page to have just those of these runs that still exist and that the client may see.
fn expect_listed(client: TestClient, page: Str, runs: [ModelRun]) {
  reply = client.get(page)
  listed = List.filled_by(reply.int_at("runs.size"), i => {
    (id, status) = (reply.text_at("runs.{i}.id"), reply.text_at("runs.{i}.status"))
    "/runs/{id} {status} {reply.text_at("runs.{i}.operator_name")}"
  })

  visible = runs.filter(run => client.name == "control" or client.name == run.owner.name)
  expect listed == visible
    .filter(run => run.status is not :deleted)
    .map(run => "{run.path} {run.status.name} {run.owner.name}")
}

fn expect_same_as_model(actions: [Action]) {
  with_server(() => {
    clients = [sign_up("ann"), sign_up("bo"), log_in("control")]
    var model = Model {
      runs: [Operator.ann, :ann, :bo].map(owner => ModelRun {
        path: prepare_run(clients[Int(owner)]),
        owner,
      }),
    }

    for action in actions {
      match action {
        :send(operator, write, number) => {
          status = send(clients[Int(operator)], write, model.runs[number].path)
          expect status == model.apply(operator, write, number)
        }
        :crash => {
          kill()
          start([])
        }
      }

      wait(1s)
      for client in clients {
        expect_listed(client, "/runs", model.runs.reversed())
        expect_listed(client, "/results", model.ended.map(number => model.runs[number]))
      }
    }
  })
}

test "the runs and the results agree with a plain list" (actions: Actions) {
  set_time_limit(5m)
  expect_same_as_model(actions)
}

test "a run that ends again moves to the end of the results, and leaves them when it's deleted" {
  expect_same_as_model([
    :send(:ann, :upload_bad_log, 0),
    :send(:ann, :start, 0),
    :send(:ann, :start, 1),
    :send(:ann, :start, 0),
    :send(:bo, :start, 2),
    :send(:ann, :upload_good_log, 0),
    :send(:ann, :start, 0),
    :send(:ann, :upload_bad_log, 0),
    :send(:ann, :delete, 1),
  ])
}
