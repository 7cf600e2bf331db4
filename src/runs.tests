import tasks
import server/scenarios { anonymous, kill, start }
import ./clients { create_run, log_in, prepare_run, sign_up, with_server }
import ./fixtures { log_with_step, three_stations }

with scenarios

test "a run is saved once for each idempotency key, and survives a crash" {
  with_server(() => {
    ann = sign_up("ann").with_header("idempotency-key", "k")
    expect create_run(ann) == create_run(ann)

    kill()
    start([])
    expect ann.get("/runs").int_at("runs.size") == 1
  })
}

test "a run needs an operator and a sound plan" {
  with_server(() => {
    plan = json.encode(three_stations())
    expect anonymous().post("/runs", plan).status() == 401

    refused = sign_up("ann").post("/runs", plan.replace("2000", "1000"))
    expect refused.status() == 400 and refused.contains("can't share a name or a distance")
  })
}

test "runs are listed newest first, a page at a time" {
  with_server(() => {
    ann = sign_up("ann")
    runs = List.filled_by(3, _ => create_run(ann))
    first = ann.get("/runs?limit=2")
    second = ann.get("/runs?limit=2&from={first.text_at("next")}")
    ids = [first.text_at("runs.0.id"), first.text_at("runs.1.id"), second.text_at("runs.0.id")]
    expect ids.map(id => "/runs/{id}") == runs.reversed()
    expect second.json_at("next") == "null"
  })
}

test "the control room sees every run and changes none, and an operator sees only their own" {
  with_server(() => {
    (ann, bo, control) = (sign_up("ann"), sign_up("bo"), log_in("control"))
    (anns, _) = (create_run(ann), create_run(bo))
    expect control.get("/runs").int_at("runs.size") == 2
    expect control.get(anns).json_at("plan") == json.encode(three_stations("ann's line"))
    expect control.delete(anns).status() == 404

    expect bo.get("/runs").int_at("runs.size") == 1
    expect bo.get(anns).status() == 404 and bo.delete(anns).status() == 404
    expect ann.get(anns).status() == 200
  })
}

test "when two requests delete the same run, only one succeeds" {
  with_server(() => {
    ann = sign_up("ann")
    run = create_run(ann)
    statuses = simulate(only: [], () => tasks.map_index(2, _ => ann.delete(run).status()))
    expect statuses.has(204) and statuses.has(404)
    expect ann.get(run).status() == 404
  })
}

test "a run can't start until each station has a log" {
  with_server(() => {
    ann = sign_up("ann")
    run = create_run(ann)
    for name in ["a", "b", "c"] {
      expect ann.post("{run}/start", "").text_at("error") == "missing_logs"
      expect ann.get(run).text_at("status") == "draft"
      _ = ann.put("{run}/logs/{name}", log_with_step(100), :text)
    }

    expect log_in("control").post("{run}/start", "").status() == 404
    expect ann.post("{run}/start", "").status() == 202
  })
}

test "of two starts only one succeeds, and an upload that races them is either in time or refused" {
  with_server(() => {
    ann = sign_up("ann")
    run = prepare_run(ann)
    statuses = simulate(only: [], () => tasks.map_index(3, i => {
      if i == 0 {
        return ann.put("{run}/logs/c", log_with_step(1000), :text).status()
      }

      ann.post("{run}/start", "").status()
    }))

    expect statuses[1..].sorted() == [202, 409]
    expect statuses[0] is 204 | 409
    expect ann.get("{run}/logs/c").body
      == log_with_step(if statuses[0] == 204 { 1000 } else { 900 })
    expect ann.put("{run}/logs/c", "", :text).text_at("error") == "started"
  })
}
