import tasks
import server/scenarios {
  TestClient, anonymous, as_user, checkpoint, count_files_containing, main_host, run_command, start,
  write_bytes,
}
import ./clients { create_run, sign_up, try_log_in, try_sign_up, with_server }
import ./main

with scenarios

const code = "north-line-2027-pigs"

fn with_code(sent: Str) -> TestClient { anonymous().with_header("Join-Code", sent) }

test "a name and a password may be sent as a form" {
  with_server(() => {
    for path in ["/join", "/login"] {
      ann = as_user("ann")
        .with_login(anonymous().post(path, "name=ann&password=ann+password", :form))
      _ = create_run(ann)
    }
  })
}

test "while a code is set, only a request that has exactly that code can join" {
  with_server(() => {
    _ = sign_up("ann")
    start(["JOIN_CODE={code}"])
    refusal = try_sign_up("bo")
    expect refusal.status() == 403

    strangers = [
      anonymous(),
      clients.log_in("ann"),
      with_code("north-line-2027-pig"),
      with_code("{code}s"),
      with_code(code.upper_ascii()),
    ]

    // The name may be free, taken or unusable.
    for stranger in strangers {
      for name in ["bo", "ann", "control", ""] {
        reply = try_sign_up(name, from: stranger)
        expect reply.status() == 403 and reply.body == refusal.body
      }
    }

    expect try_log_in("bo").status() != 200
    expect try_sign_up("ann", from: with_code(code)).status() == 409
    expect try_sign_up("bo", from: with_code(code)).status() == 200
    expect try_log_in("bo").status() == 200
  })
}

// A TestClient can't send these.
test "a header that's empty, repeated or not UTF-8 gets the same 403" {
  header = each(
    copy "Join-Code:".bytes,
    concat(["Join-Code: a guess\r\nJoin-Code: {code}"]),
    concat(["Join-Code: {code}", [0xff]]),
  )

  body = `{"name":"bo","password":"bo password"}`
  request = concat([
    "POST /join HTTP/1.1\r\nhost: 127.0.0.1\r\ncontent-type: application/json\r\n",
    header,
    "\r\ncontent-length: {body.size}\r\n\r\n{body}",
  ])

  with_server(() => {
    start(["JOIN_CODE={code}"])
    reply = write_bytes("stranger", request, 1s).body
    expect reply.starts_with("HTTP/1.1 403") and reply.ends_with(try_sign_up("bo").body)
    expect try_log_in("bo").status() != 200
  })
}

test "if no code is set, anyone may join, whatever header they send" {
  with_server(() => expect try_sign_up("ann", from: with_code("anything")).status() == 200)
}

test "accounts work without the code, also after it changes, but the old code is of no more use" {
  with_server(() => {
    ann = sign_up("ann")
    run = create_run(ann)
    start(["JOIN_CODE={code}"])
    bo = sign_up("bo", from: with_code(code))
    expect clients.log_in("ann").get(run).status() == 200

    start(["JOIN_CODE=south-line-2028-pigs"])
    for client in [ann, clients.log_in("ann"), clients.log_in("control")] {
      expect client.get(run).status() == 200
    }

    for client in [bo, clients.log_in("bo")] { _ = create_run(client) }
    expect try_sign_up("cy", from: with_code(code)).status() == 403
    expect try_sign_up("cy", from: with_code("south-line-2028-pigs")).status() == 200
  })
}

test "a stranger who races an operator for a name doesn't get it" {
  with_server(() => {
    start(["JOIN_CODE={code}"])
    racers =
      [anonymous(), with_code(code)].map(client => client.with_header("idempotency-key", "k"))
    statuses = simulate(
      only: [],
      () => tasks.map(racers, client => try_sign_up("bo", from: client).status()),
    )
    expect statuses == [403, 200]

    // Nor is the stranger given the operator's reply, as if they were repeating that request.
    expect try_sign_up("bo", from: racers[0]).status() == 403
  })
}

test "a code of under 16 characters stops the server before it touches its data" {
  short = each("", "short", "fifteen-letters", "é".repeat(15))
  scenarios.run(main.main, autostart: false, () => {
    ended = run_command("JOIN_CODE='{short}' DATA=data")
    expect ended.exit_code == 2
    expect ended.stderr.contains("JOIN_CODE: must have at least 16 characters")
    expect short.is_empty() or not (ended.stdout + ended.stderr).contains(short)
    expect main_host().edit_disk(disk => disk.files.is_empty())
  })
}

test "a code of 16 characters will do" {
  shortest = each("sixteen letters!", "é".repeat(16))
  with_server(() => {
    start(["JOIN_CODE={shortest}"])
    expect try_sign_up("ann").status() == 403
    expect try_sign_up("ann", from: with_code(shortest)).status() == 200
  })
}

test "the code is never sent back, printed or saved" {
  with_server(() => {
    since = checkpoint()
    start(["JOIN_CODE={code}"])
    for client in [anonymous(), with_code("{code}s"), with_code(code)] {
      for name in ["ann", "ann", ""] { expect not try_sign_up(name, from: client).contains(code) }
      expect not client.post("/join", "\{").contains(code)
    }

    start([])
    expect since.places_reached(code) == [] and not since.output().contains(code)
    expect count_files_containing(code) == 0
  })
}
