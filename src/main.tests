// Tests of the whole server, which find each route by themselves.
import server/access_test { Customer }
import server/request_search
import server/scenarios { anonymous, day, wait }
import ./clients { create_run, log_in, sign_up, with_server }

with scenarios

fn set_up_operator(name: Str) -> Customer {
  (operator, spare) = (sign_up(name), log_in(name))
  _ = create_run(operator)
  Customer { people: [operator], leavers: [(spare, spare.new_request("POST", "/logout", ""))] }
}

test "each route keeps operators apart" {
  set_time_limit(5m)
  access_test.run(with_server, set_up_operator)
}

test "no sequence of requests breaks a rule" (seed: request_search.Seed) {
  request_search.run(with_server, seed, set_up_operator)
}

test "an old session needs the password to delete the account" {
  with_server(() => {
    ann = sign_up("ann")
    wait(day)
    expect ann.delete("/me").status() == 403
    expect ann.call("DELETE", "/me", `{"password":"ann password"}`).status() == 204
  })
}
