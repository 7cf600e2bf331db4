import tasks
import server/scenarios { becomes_true, count_files_containing, power_loss, start }
import ./clients { create_run, log_in, sign_up, with_server }

with scenarios

test "a log is kept with its run, through a power loss" {
  with_server(() => {
    ann = sign_up("ann")
    run = create_run(ann)
    expect ann.get("{run}/logs/b").status() == 404
    expect ann.put("{run}/logs/b", "the log of b", :text).status() == 204

    power_loss()
    start([])
    expect ann.get("{run}/logs/b").body == "the log of b"
    expect ann.get(run).json_at("missing_logs") == `["a","c"]`
  })
}

test "only a run's operator can upload, and only for its stations" {
  with_server(() => {
    (ann, bo, control) = (sign_up("ann"), sign_up("bo"), log_in("control"))
    run = create_run(ann)
    expect ann.put("{run}/logs/a", "ann's", :text).status() == 204
    expect ann.put("{run}/logs/z", "ann's", :text).status() == 404
    expect bo.put("{run}/logs/a", "bo's", :text).status() == 404
    expect control.put("{run}/logs/a", "control's", :text).status() == 404

    expect bo.get("{run}/logs/a").status() == 404
    expect control.get("{run}/logs/a").body == "ann's"
  })
}

test "logs that are uploaded at the same time are all kept" {
  with_server(() => {
    ann = sign_up("ann")
    run = create_run(ann)
    names = ["a", "b", "c"]
    _ = simulate(
      only: [],
      () => tasks.map(names, name => ann.put("{run}/logs/{name}", name, :text)),
    )
    for name in names { expect ann.get("{run}/logs/{name}").body == name }
  })
}

test "a log's file is deleted when it's replaced, and when its run is" {
  with_server(() => {
    ann = sign_up("ann")
    run = create_run(ann)
    for log in ["first draft", "second draft"] { _ = ann.put("{run}/logs/a", log, :text) }
    expect becomes_true(1m, () => count_files_containing("first draft") == 0)
    expect count_files_containing("second draft") == 1

    expect ann.delete(run).status() == 204
    expect becomes_true(1m, () => count_files_containing("second draft") == 0)
  })
}
