import server/scenarios { anonymous, kill, start, stored_rows }
import ./clients { create_run, sign_up, with_server }
import ./fixtures { three_stations }

with scenarios

test "a run is saved once for each idempotency key, and survives a crash" {
  with_server(() => {
    ann = sign_up("ann").with_header("idempotency-key", "k")
    expect create_run(ann) == create_run(ann)

    kill()
    start([])
    expect stored_rows("runs").size == 1
  })
}

test "a run needs an operator and a sound plan" {
  with_server(() => {
    plan = json.encode(three_stations())
    expect anonymous().post("/runs", plan).status() == 401

    refused = sign_up("ann").post("/runs", plan.replace("2000", "1000"))
    expect refused.status() == 400 and refused.contains("can't share a name or a distance")
  })
}
