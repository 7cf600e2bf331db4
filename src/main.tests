// Tests of the whole server, which find each route by themselves.
import json
import server/access_test { Customer }
import server/request_search
import server/scenarios { anonymous, day, wait }
import server/two_worlds
import ./clients { create_run, log_in, prepare_run, sign_up, with_server }
import ./fixtures { three_stations }

with scenarios

fn set_up_operator(name: Str) -> Customer {
  (operator, spare) = (sign_up(name), log_in(name))
  _ = operator.put("{create_run(operator)}/logs/a", "{name}'s log", :text)
  _ = prepare_run(operator)
  _ = operator.post("{prepare_run(operator)}/start", "")
  Customer {
    people: [operator],
    staff: [log_in("control")],
    leavers: [(spare, spare.new_request("POST", "/logout", ""))],
  }
}

test "each route keeps operators apart" {
  set_time_limit(5m)
  access_test.run(with_server, set_up_operator)
}

test "no sequence of requests breaks a rule" (seed: request_search.Seed) {
  request_search.run(with_server, seed, set_up_operator)
}

test "nobody else can tell that Ann has a run" {
  two_worlds.run(with_server, worlds => {
    (ann, bo) = (sign_up("ann"), set_up_operator("bo").people[0])
    plan = json.encode(three_stations("ann's line"))
    _ = worlds.secretly(owner: ann, outsiders: [bo, anonymous()], () => ann.post("/runs", plan))
  })
}

test "an old session needs the password to delete the account" {
  with_server(() => {
    ann = sign_up("ann")
    wait(day)
    expect ann.delete("/me").status() == 403
    expect ann.call("DELETE", "/me", `{"password":"ann password"}`).status() == 204
  })
}
