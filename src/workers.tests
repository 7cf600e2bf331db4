import json
import server/scenarios
import ./clients { prepare_run, replay_run, sign_up, with_server }
import ./fixtures { log_with_step, three_stations }
import ./plan { Plan }

with scenarios

test "a report lists the passages, each segment's speed and the stations where the pig went unseen" {
  with_server(() => {
    ann = sign_up("ann")
    run = replay_run(ann, prepare_run(ann, [100, 110, 3100]))
    expect run.text_at("status") == "finished"
    expect run.json_at("report.passages")
      == `[{"station":"a","distance_m":0,"at":"1970-01-01T00:01:40.000Z"},`
        + `{"station":"c","distance_m":2000,"at":"1970-01-01T00:51:40.000Z"}]`
    expect run.json_at("report.segments") == `[{"from":"a","to":"c","speed_m_per_s":0.667}]`
    expect run.json_at("report.unseen") == `[{"station":"b","distance_m":1000,"steps_rejected":1}]`
  })
}

// Each log's rise is 300 mbar, and has five samples on each side.
test "a replay uses the run's window and hold, and each station's own threshold" {
  (window_samples, hold_samples, threshold_at_b, seen) =
    each((5, 5, 300, 3), (5, 5, 301, 2), (6, 1, 300, 0), (1, 6, 300, 0))

  var plan = Plan { ..three_stations(), window_samples, hold_samples }
  plan.stations[1].threshold_mbar = threshold_at_b
  with_server(() => {
    ann = sign_up("ann")
    run = "/runs/{ann.post("/runs", json.encode(plan)).text_at("id")}"
    for i, name in ["a", "b", "c"] {
      _ = ann.put("{run}/logs/{name}", log_with_step(500 * i), :text)
    }

    expect replay_run(ann, run).int_at("report.passages.size") == seen
  })
}

test "a bad log fails its run, which can be mended and started again, but only until it finishes" {
  with_server(() => {
    ann = sign_up("ann")
    run = prepare_run(ann)
    _ = ann.put("{run}/logs/b", "{log_with_step(600)}1970-01-01T01:00:00Z,high,0\n", :text)
    failed = replay_run(ann, run)
    expect failed.text_at("status") == "failed"
    expect failed.text_at("problem")
      == "The log of b can't be read: upstream_mbar: must be a whole number, on line 12."

    expect ann.put("{run}/logs/b", log_with_step(600), :text).status() == 204
    expect replay_run(ann, run).int_at("report.passages.size") == 3
    expect ann.post("{run}/start", "").status() == 409
  })
}
