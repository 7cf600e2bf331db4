import json
import server/scenarios { Reply, TestClient, anonymous, as_user, run_command, send_sigterm, start }
import ./clients { create_run, sign_up }
import ./main

with scenarios

const first = "a long passphrase"
const second = "another long passphrase"
const third = "a third long passphrase"

fn start_as(name: Str, password: Str) {
  start(["CONTROL_ROOM_NAME={name}", "CONTROL_ROOM_PASSWORD={password}"])
}

// The scene is given Ann and her run.
fn with_control_room(scene: fn(TestClient, Str)) {
  scenarios.run(main.main, autostart: false, () => {
    start_as("control", first)
    ann = sign_up("ann")
    scene(ann, create_run(ann))
  })
}

fn send_login(path: Str, name: Str, password: Str) -> Reply {
  anonymous().post(path, json.object().put("name", name).put("password", password).finish())
}

fn logged_in(name: Str, password: Str) -> TestClient {
  as_user(name).with_login(send_login("/login", name, password))
}

fn expect_no_start(name: Str, password: Str, blamed: Str) {
  send_sigterm()
  ended = run_command("CONTROL_ROOM_NAME='{name}' CONTROL_ROOM_PASSWORD='{password}' DATA=data")
  expect ended.exit_code == 2 and ended.stderr.contains("{blamed}: ")
  expect password.size < 2 or not (ended.stdout + ended.stderr).contains(password)
}

test "a new password withdraws the old one and its tokens, and the same one keeps them" {
  with_control_room((ann, run) => {
    control = logged_in("control", first)
    start_as("control", first)
    expect control.get(run).status() == 200

    start_as("control", second)
    expect control.get(run).status() == 401
    expect send_login("/login", "control", first).status() == 401
    expect logged_in("control", second).get(run).status() == 200
    expect ann.get(run).status() == 200
  })
}

test "a new name shuts out the old account, until it's named again" {
  with_control_room((ann, run) => {
    start_as("control", second)
    control = logged_in("control", second)
    own_run = create_run(control)

    start_as("desk", second)
    desk = logged_in("desk", second)
    expect desk.get(run).status() == 200 and desk.get(own_run).text_at("operator_name") == "control"
    expect send_login("/login", "control", second).status() == 403
    expect control.get(run).status() == 401

    expect_no_start("ann", second, blamed: "CONTROL_ROOM_NAME")
    expect_no_start("desk", "x", blamed: "CONTROL_ROOM_PASSWORD")
    start_as("", "")
    expect desk.get(run).status() == 200 and ann.get(run).status() == 200

    start_as("control", third)
    for past in [first, second] { expect send_login("/login", "control", past).status() == 401 }
    back = logged_in("control", third)
    expect back.get(run).status() == 200 and back.delete(own_run).status() == 204
    expect desk.get(run).status() == 401 and send_login("/login", "desk", second).status() == 403
  })
}

type Name = control | desk | night
type PasswordNumber = Int where 0 <= it < 2
type Event = started(Name, PasswordNumber) | started_unset | refused | left

data Token { client: TestClient, is_live: Bool }

test "after any series of starts, only the latest login and its own tokens see anything" (
  events: [Event; 5],
) {
  set_time_limit(5m)
  passwords = [first, second]
  with_control_room((ann, run) => {
    var current: (Name, Int)? = (:control, 0)
    var tokens: List<Token> = [Token { client: logged_in("control", first), is_live: true }]
    for event in events {
      previous = current
      match event {
        :started(name, number) => {
          start_as(name.name, passwords[number])
          current = (name, number)
        }
        :started_unset => start_as("", "")
        :refused => {
          expect_no_start("ann", third, blamed: "CONTROL_ROOM_NAME")
          start_as("", "")
        }
        :left => if tokens.last_where(token => token.is_live) is some(token) {
          expect token.client.delete("/me").status() == 204
          current = none
        }
      }

      for edit token in tokens { token.is_live = token.is_live and current == previous }
      for name in Name.all {
        for number, password in passwords {
          reply = send_login("/login", name.name, password)
          if current == (name, number) {
            tokens.push(Token { client: as_user(name.name).with_login(reply), is_live: true })
          } else {
            expect reply.status() is 401 | 403
          }
        }
      }

      for token in tokens {
        expect token.client.get(run).status() == if token.is_live { 200 } else { 401 }
      }

      for operator in [ann, clients.log_in("ann")] { expect operator.get(run).status() == 200 }
    }
  })
}
