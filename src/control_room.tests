import server/scenarios {
  TestClient, as_user, checkpoint, count_files_containing, run_command, send_sigterm, start,
}
import ./clients { create_run, log_in, prepare_run, replayed, sign_up, try_log_in, try_sign_up }
import ./main
import ./stored_logs { make_readable, make_unreadable }

with scenarios

const first = "a long passphrase"
const second = "another long passphrase"
const third = "a third long passphrase"

fn start_as(name: Str, password: Str) {
  start(["CONTROL_ROOM_NAME={name}", "CONTROL_ROOM_PASSWORD={password}"])
}

// The scene is given Ann and her run.
fn with_control_room(scene: fn(TestClient, Str)) {
  scenarios.run(main.main, autostart: false, () => {
    start_as("control", first)
    ann = sign_up("ann")
    scene(ann, create_run(ann))
  })
}

fn expect_no_start(name: Str, password: Str, blamed: Str) {
  if scenarios.program_is_running() { send_sigterm() }
  ended = run_command("CONTROL_ROOM_NAME='{name}' CONTROL_ROOM_PASSWORD='{password}' DATA=data")
  expect ended.exit_code == 2 and ended.stderr.contains("{blamed}: ")
  expect password.size < 2 or not (ended.stdout + ended.stderr).contains(password)
}

test "a new password withdraws the old one and its tokens, and the same one keeps them" {
  with_control_room((ann, run) => {
    control = log_in("control", first)
    start_as("control", first)
    expect control.get(run).status() == 200

    start_as("control", second)
    expect control.get(run).status() == 401
    expect try_log_in("control", first).status() == 401
    expect log_in("control", second).get(run).status() == 200
    expect ann.get(run).status() == 200
  })
}

test "a new name shuts out the old account, until it's named again" {
  with_control_room((ann, run) => {
    start_as("control", second)
    control = log_in("control", second)
    own_run = create_run(control)

    start_as("desk", second)
    desk = log_in("desk", second)
    expect desk.get(run).status() == 200 and desk.get(own_run).text_at("operator_name") == "control"
    expect try_log_in("control", second).status() == 403
    expect control.get(run).status() == 401

    expect_no_start("ann", second, blamed: "CONTROL_ROOM_NAME")
    expect_no_start("desk", "x", blamed: "CONTROL_ROOM_PASSWORD")
    start_as("", "")
    expect desk.get(run).status() == 200 and ann.get(run).status() == 200

    start_as("control", third)
    for past in [first, second] { expect try_log_in("control", past).status() == 401 }
    back = log_in("control", third)
    expect back.get(run).status() == 200 and back.delete(own_run).status() == 204
    expect desk.get(run).status() == 401 and try_log_in("desk", second).status() == 403
  })
}

test "a login that joining would refuse stops the server, and changes no account" {
  (name, password, blamed) = each(
    ("ANN", second, "CONTROL_ROOM_NAME"),
    (" desk", second, "CONTROL_ROOM_NAME"),
    ("desk", "", "CONTROL_ROOM_PASSWORD"),
    ("control", "7 chars", "CONTROL_ROOM_PASSWORD"),
    ("control", "iloveyou", "CONTROL_ROOM_PASSWORD"),
    ("night desk", "Night Desk", "CONTROL_ROOM_PASSWORD"),
  )

  with_control_room((ann, run) => {
    control = log_in("control", first)
    expect try_sign_up(name, password).status() is 400 | 409
    expect_no_start(name, password, blamed)

    start_as("", "")
    expect try_log_in(name, password).status() != 200
    for client in [control, log_in("control", first), ann, log_in("ann")] {
      expect client.get(run).status() == 200
    }
  })
}

test "an operator who takes a deleted control room's name isn't made the control room" {
  with_control_room((_, run) => {
    expect log_in("control", first).delete("/me").status() == 204
    namesake = sign_up("control")
    expect_no_start("control", first, blamed: "CONTROL_ROOM_NAME")

    start_as("desk", first)
    expect namesake.get(run).status() == 404 and log_in("desk", first).get(run).status() == 200
  })
}

test "a former control room's name stays taken, and a deleted one is made again at the next start" {
  scenarios.run(main.main, autostart: false, () => {
    start_as("control", first)
    run = create_run(sign_up("bob"))
    start_as("desk", first)
    expect try_sign_up("control").status() == 409

    desk = log_in("desk", first)
    expect desk.delete("/me").status() == 204
    start_as("desk", first)
    expect desk.get(run).status() == 401 and log_in("desk", first).get(run).status() == 200
  })
}

test "a 21st login ends the first one's token, and no other" {
  with_control_room((_, run) => {
    statuses = List.filled_by(21, _ => log_in("control", first)).map(it => it.get(run).status())
    expect statuses == [401] + List.filled(20, 200)
  })
}

test "a password is taken as it's written, and is never printed or saved" {
  password = " tabs\tand spaces "
  with_control_room((_, run) => {
    since = checkpoint()
    start_as("control", password)
    control = log_in("control", password)
    start_as("Control", password)
    expect control.get(run).status() == 200
    expect not since.output().contains("and spaces") and since.places_reached("and spaces") == []
    expect count_files_containing(password) == 0
  })
}

test "a run that the control room started still finishes once it's shut out" {
  with_control_room((_, _) => {
    control = log_in("control", first)
    run = prepare_run(control)
    make_unreadable()
    expect control.post("{run}/start", "").status() == 202

    start_as("desk", second)
    make_readable()
    expect replayed(log_in("desk", second), run).text_at("status") == "finished"
  })
}

// Does what an earlier version did as it started, which was to add an account for each new name.
fn earlier_version() -> u8 {
  {
    with saved_state.Store = database.open() {
      members.add_admin_from_env("CONTROL_ROOM_NAME", "CONTROL_ROOM_PASSWORD", database)
      database.close()
    }
  } catch _ {
    return 1
  }

  0
}

test "the first start after an upgrade leaves one of the control rooms that were there" {
  scenarios.run(main.main, autostart: false, other_programs: _ => earlier_version(), () => {
    for name in ["control", "desk", "night"] {
      given = "CONTROL_ROOM_NAME={name} CONTROL_ROOM_PASSWORD='{first}' DATA=data"
      expect run_command(given, program: "earlier").exit_code == 0
    }

    start([])
    earlier = ["control", "desk", "night"].map(name => log_in(name, first))
    start_as("desk", second)
    expect log_in("desk", second).get(create_run(sign_up("ann"))).status() == 200
    for client in earlier {
      expect client.get("/runs").status() == 401
      expect try_log_in(client.name, first).status() is 401 | 403
    }
  })
}

test "a name with no password adds nobody, and stops a server that has no accounts" {
  scenarios.run(main.main, autostart: false, () => {
    ended = run_command("CONTROL_ROOM_NAME=control DATA=data")
    expect ended.exit_code == 2 and ended.stderr.contains("CONTROL_ROOM_PASSWORD: it isn't set")

    start([])
    _ = sign_up("ann")
    since = checkpoint()
    start(["CONTROL_ROOM_NAME=control"])
    expect since.was_logged("CONTROL_ROOM_PASSWORD: it isn't set")
    expect try_sign_up("control").status() == 200
  })
}

test "a name that an earlier version used needs no password, even once there are no accounts" {
  scenarios.run(main.main, autostart: false, other_programs: _ => earlier_version(), () => {
    given = "CONTROL_ROOM_NAME=control CONTROL_ROOM_PASSWORD='{first}' DATA=data"
    expect run_command(given, program: "earlier").exit_code == 0
    start(["CONTROL_ROOM_NAME=control"])
    expect log_in("control", first).delete("/me").status() == 204

    start([])
    expect try_log_in("control", first).status() == 401
  })
}

type Name = control | desk | night
type PasswordNumber = Int where 0 <= it < 2
type Event = started(Name, PasswordNumber) | started_unset | refused | left

data Token { client: TestClient, is_live: Bool }

test "after any series of starts, only the latest login and its own tokens see anything" (
  events: [Event; 5],
) {
  set_time_limit(5m)
  passwords = [first, second]
  with_control_room((ann, run) => {
    var current: (Name, Int)? = (:control, 0)
    var tokens: List<Token> = [Token { client: log_in("control", first), is_live: true }]
    for event in events {
      previous = current
      match event {
        :started(name, number) => {
          start_as(name.name, passwords[number])
          current = (name, number)
        }
        :started_unset => start_as("", "")
        :refused => {
          expect_no_start("ann", third, blamed: "CONTROL_ROOM_NAME")
          start_as("", "")
        }
        :left => if tokens.last_where(token => token.is_live) is some(token) {
          expect token.client.delete("/me").status() == 204
          current = none
        }
      }

      for edit token in tokens { token.is_live = token.is_live and current == previous }
      for name in Name.all {
        for number, password in passwords {
          reply = try_log_in(name.name, password)
          if current == (name, number) {
            tokens.push(Token { client: as_user(name.name).with_login(reply), is_live: true })
          } else {
            expect reply.status() is 401 | 403
          }
        }
      }

      for token in tokens {
        expect token.client.get(run).status() == if token.is_live { 200 } else { 401 }
      }

      for operator in [ann, log_in("ann")] { expect operator.get(run).status() == 200 }
    }
  })
}
