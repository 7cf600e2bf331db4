import tasks
import server/scenarios {
  TestClient, becomes_true, checkpoint, kill, main_host, remove_file, send_sigterm, set_disk_fault,
  start, wait,
}
import ./clients { prepare_run, replay_run, replayed, sign_up, with_server }
import ./fixtures { log_with_step }
import ./stored_logs { make_readable, make_unreadable, path_of }

with scenarios

test "a bad log fails its run, which can be mended and started again, but only until it finishes" {
  with_server(() => {
    ann = sign_up("ann")
    run = prepare_run(ann)
    _ = ann.put("{run}/logs/b", "{log_with_step(600)}1970-01-01T01:00:00Z,high,0\n", :text)
    failed = replay_run(ann, run)
    expect failed.text_at("status") == "failed"
    expect failed.text_at("problem")
      == "The log of b can't be read: upstream_mbar: must be a whole number, on line 12."

    expect ann.put("{run}/logs/b", log_with_step(600), :text).status() == 204
    expect replay_run(ann, run).int_at("report.passages.size") == 3
    expect ann.post("{run}/start", "").status() == 409
  })
}

fn count_queued(operator: TestClient) -> Int {
  operator.get("/runs?limit=200").body.count(`"status":"queued"`)
}

// A replay takes no simulated time, so a slow disk stands in for long work.
test "one operator's backlog doesn't hold up another's run, even after a restart" {
  is_restarted = each(false, true)
  with_server(() => {
    (ann, bo) = (sign_up("ann"), sign_up("bo"))
    (backlog, urgent) = (List.filled_by(60, _ => prepare_run(ann)), prepare_run(bo))

    set_disk_fault(:slow(100ms))
    _ = tasks.map(backlog, run => ann.post("{run}/start", ""))
    expect bo.post("{urgent}/start", "").status() == 202
    if is_restarted {
      kill()
      start([])
    }

    expect becomes_true(1m, () => count_queued(bo) == 0)
    expect count_queued(ann) >= 30
    expect becomes_true(5m, () => count_queued(ann) == 0)
  })
}

test "whatever fails, a run whose start was acknowledged gets its report" {
  set_time_limit(5m)
  with_server(() => {
    operators = [sign_up("ann"), sign_up("bo")]
    runs = operators.map(operator => prepare_run(operator))
    starts = simulate(() => {
      replies = tasks.map_index(2, i => operators[i].post("{runs[i]}/start", ""))
      wait(1s)
      replies
    })

    for i, operator in operators {
      // An operator whose start was cut off or refused sends it again.
      if starts[i].end is not :status(202) { _ = operator.post("{runs[i]}/start", "") }
      expect replayed(operator, runs[i]).int_at("report.passages.size") == 3
    }
  })
}

test "runs that are queued at a shutdown, or while the disk is full, finish afterward" {
  is_shut_down = each(false, true)
  with_server(() => {
    ann = sign_up("ann")
    runs = List.filled_by(20, _ => prepare_run(ann))
    set_disk_fault(:slow(100ms))
    _ = tasks.map(runs, run => ann.post("{run}/start", ""))
    if is_shut_down {
      send_sigterm()
      start([])
    } else {
      set_disk_fault(:full)
      wait(1m)
    }

    expect count_queued(ann) > 0
    set_disk_fault(:ok)
    for run in runs {
      expect replayed(ann, run).int_at("report.passages.size") == 3
    }
  })
}

test "a run that's deleted while it's queued or being replayed doesn't come back" {
  with_server(() => {
    ann = sign_up("ann")
    run = prepare_run(ann)
    simulate(only: [], () => {
      _ = tasks.all(() => ann.post("{run}/start", ""), () => ann.delete(run))
      wait(1s)
    })

    expect ann.get(run).status() == 404
  })
}

// The simulation above found this case and the next.
test "a read that fails once doesn't fail a run" {
  with_server(() => {
    ann = sign_up("ann")
    (run, since) = (prepare_run(ann), checkpoint())
    simulate(replay: "error(Disk.read_at_yielding, 1, failed(other))", () => {
      _ = ann.post("{run}/start", "")
      wait(1s)
    })

    expect since.was_logged("will be replayed again")
    expect replayed(ann, run).int_at("report.passages.size") == 3
  })
}

test "a log that can't be read for 20 s doesn't fail its run" {
  with_server(() => {
    ann = sign_up("ann")
    run = prepare_run(ann)
    make_unreadable(log_with_step(600))
    expect ann.post("{run}/start", "").status() == 202

    wait(20s)
    expect ann.get(run).text_at("status") == "queued"
    make_readable()
    expect replayed(ann, run).int_at("report.passages.size") == 3
  })
}

test "a job that's stopped for memory doesn't fail its run, or leave it queued" {
  with_server(() => {
    ann = sign_up("ann")
    run = prepare_run(ann)
    simulate(only: [:task_panic], () => {
      _ = ann.post("{run}/start", "")
      wait(1s)
    })

    // The request may have been what was stopped.
    if ann.get(run).text_at("status") == "draft" { _ = ann.post("{run}/start", "") }
    expect replayed(ann, run).int_at("report.passages.size") == 3
  })
}

test "a run whose log has been lost from the disk fails, and finishes once it's uploaded again" {
  with_server(() => {
    ann = sign_up("ann")
    run = prepare_run(ann)
    remove_file(path_of(log_with_step(600)))

    failed = replay_run(ann, run)
    expect failed.text_at("status") == "failed"
    expect failed.text_at("problem")
      == "The server couldn't read its copy of the log of b. Upload it again."

    expect ann.put("{run}/logs/b", log_with_step(600), :text).status() == 204
    expect replay_run(ann, run).int_at("report.passages.size") == 3
  })
}

test "an operator's four runs that are being retried hold up their fifth, and nobody else's" {
  with_server(() => {
    (ann, bob) = (sign_up("ann"), sign_up("bob"))
    lost = List.filled_by(4, i => prepare_run(ann, [100, 601 + i, 900]))
    for i in 0..4 { remove_file(path_of(log_with_step(601 + i))) }
    (fifth, bobs) = (prepare_run(ann), prepare_run(bob))
    for run in lost + [fifth] { expect ann.post("{run}/start", "").status() == 202 }
    expect bob.post("{bobs}/start", "").status() == 202

    wait(10s)
    expect bob.get(bobs).text_at("status") == "finished" and count_queued(ann) == 5
    for run in lost {
      expect replayed(ann, run).text_at("problem").contains("Upload it again")
    }

    expect replayed(ann, fifth).text_at("status") == "finished"
  })
}

test "a run gives up after 30 more tries, a second apart, and gets as many when it's started again" {
  with_server(() => {
    ann = sign_up("ann")
    run = prepare_run(ann)
    make_unreadable()
    for _ in 0..2 {
      (since, began) = (checkpoint(), Clock.monotonic())
      expect replay_run(ann, run).text_at("status") == "failed"
      expect since.log_lines().count(line => line.contains("couldn't replay run")) == 31
      expect Clock.monotonic() - began >= 31s
    }
  })
}

// What can happen to a file, and not pass by itself.
type Damage = lost | unreadable | cut_short(Percent) | bit_flipped(Percent) | lengthened
type Percent = Int where 0 <= it < 100
type StationNumber = Int where 0 <= it < 3

fn Damage.apply(self, log: Str) {
  (path, host) = (path_of(log), main_host())
  match self {
    :lost => host.edit_disk(disk => _ = disk.files.swap_remove(path))
    :unreadable => make_unreadable(log)
    :cut_short(percent) =>
      host.edit_disk(disk => disk.files[path].truncate(log.size * percent / 100))
    :bit_flipped(percent) => host.edit_disk(disk => disk.files[path][log.size * percent / 100] ^= 1)
    :lengthened => host.edit_disk(disk => disk.files[path].push('\n'))
  }
}

test "whatever has become of a log, its run fails and names it, and is then left alone" (
  damage: Damage,
  number: StationNumber,
  is_restarted: Bool,
) {
  set_time_limit(5m)
  with_server(() => {
    (ann, steps) = (sign_up("ann"), [100, 600, 900])
    (run, station, log) =
      (prepare_run(ann, steps), ["a", "b", "c"][number], log_with_step(steps[number]))
    damage.apply(log)

    expect ann.post("{run}/start", "").status() == 202
    if is_restarted {
      kill()
      start([])
    }

    expect replayed(ann, run).text_at("problem").contains("the log of {station}.")
    since = checkpoint()
    wait(1m)
    expect not since.was_logged("replay")

    expect ann.put("{run}/logs/{station}", log, :text).status() == 204
    expect replay_run(ann, run).int_at("report.passages.size") == 3
  })
}
