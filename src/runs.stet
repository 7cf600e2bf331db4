// The routes for an operator's runs.
import json { Json }
import server/http { Created, Reply, Request, Response, SignedIn }
import server/private_rows { Private }
import server/verbs { Verbs }
import ./plan { Plan }
import ./state { database, Run }

pub fn add_routes(edit router: http.Router<Text>) { router.write("POST /runs", create) }

data NewRun is Json { id: Text }

fn create(caller: SignedIn<Text>, request: Request, plan: Plan) -> Response {
  database.write(request, caller, (state, tx) => {
    id = tx.new_id()
    state.runs.insert(id, Private(tx.user_id, Run { plan }))
    Created(NewRun { id }).respond()
  })
}
