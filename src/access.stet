// Who may do what. An operator sees and changes their own runs. The control room sees every run.
// Other modules look inside a stored run only through these functions.
import error
import settings { Secret }
import sha256
import server/http
import server/private_rows { Private }
import server/saved_state { Operator, Tx }
import ./secret_setting
import ./state { control_room_audience, Run, State }

pub const control_room_role = 1

// Who may make an operator's account.
pub type Joining = open | needs_code(Secret)

const min_join_code_chars = 16

pub fn joining_from_settings() -> Joining {
  match secret_setting.read("JOIN_CODE") {
    :unset => :open
    :given(code) if code.expose().char_count() >= min_join_code_chars => :needs_code(code)
    :given(_) | :empty => fail settings.invalid(
      "JOIN_CODE",
      "must have at least {min_join_code_chars} characters, or be unset",
    )
  }
}

// Gives 403 unless this request may make an account.
pub fn check_may_join(joining: Joining, request: http.Request) {
  claim succeeds == match joining {
    :open => true
    :needs_code(code) =>
      request.header(http.HeaderToRead.of("join-code")) returns some(sent) and sent == code.expose()
  }

  :needs_code(code) = joining else return

  // A header that's repeated, or isn't UTF-8, is just another wrong code.
  header = request.header("join-code") catch error.Error { status: 400, .. } { none }
  if not (header is some(sent) and sha256.constant_time_eq(sent, code.expose())) {
    fail error.forbidden("Joining needs the right Join-Code header.", code: "join_code")
  }
}

// Who is reading. The fields are private, so that handlers can't test a role themselves.
pub check Viewer { id: Text, is_control_room: Bool }

pub fn viewer_for(caller: http.SignedIn<Text>) -> Viewer {
  claim result.id == caller.id and result.is_control_room == (caller.role >= control_room_role)

  Viewer { id: caller.id, is_control_room: caller.role >= control_room_role }
}

// The one operator whose runs the viewer's lists are narrowed to, or none for all of them.
pub fn Viewer.only_operator(self) -> Text? {
  claim (result is none) == @is_control_room
  claim if result is some(id) { id == @id }

  if @is_control_room { none } else { @id }
}

// Whose feed of ended runs the viewer watches.
pub fn Viewer.audience(self) -> Text { @only_operator() else control_room_audience }

// Returns none if the viewer may not see this run.
pub fn read_run(viewer: Viewer, stored: Private<Run>) -> Run? {
  claim (result is not none) == (viewer.is_control_room or stored.owner == viewer.id)

  stored.read(private_rows.read_as(if viewer.is_control_room { stored.owner } else { viewer.id }))
}

// A worker replays anyone's run. The store gives its `Operator` to background tasks, and never to
// a route. It's the server itself, and has nothing to do with a pipeline's operator.
pub fn run_for_worker(_server: Operator, stored: Private<Run>) -> Run? {
  stored.read(private_rows.read_as(stored.owner))
}

// Returns a run that this change may edit. Any other gets 404, as if it didn't exist.
pub fn own_run(state: State, tx: Tx, id: Str) -> Run {
  claim succeeds == (state.runs.row(id)?.owner == tx.user_id)
  claim if succeeds {
    state.runs.row(id) is some(stored) and stored.read(private_rows.read_as(stored.owner)) == result
  }

  error.found(error.found(state.runs.get(id)).read(private_rows.read_as(tx.user_id)))
}

// Like `own_run`, but gives 409 for a run that's queued or finished.
pub fn own_open_run(state: State, tx: Tx, id: Str) -> Run {
  claim succeeds == (own_run(state, tx, id) returns own and own.status is :draft | :failed(_))
  claim if succeeds { result == own_run(state, tx, id) }

  run = own_run(state, tx, id)
  if not run.is_open() {
    fail error.conflict("The run has been started.", code: "started")
  }

  run
}
