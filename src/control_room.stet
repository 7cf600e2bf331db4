// Makes the account that the settings name the only control room, as the server starts.
import error
import settings { Secret }
import unicode
import server/account
import server/members { PasswordHash }
import server/rules
import server/saved_state { Tx }
import ./access { control_room_role }
import ./secret_setting
import ./state { database, Appointment }

// The password is hashed twice. server/members keeps the account's hash to itself, so the
// appointment has its own, by which a later start can tell whether the password has changed.
pub type Login { name: Text, password: Secret, appointment_hash: Text }

// Returns none unless both settings are given. Fails if joining would refuse the password.
pub fn login_from_settings() -> Login? {
  name = try settings.text("CONTROL_ROOM_NAME")
  password = match secret_setting.read("CONTROL_ROOM_PASSWORD") {
    :unset => return none
    :empty => fail bad_password("it's empty")
    :given(secret) => secret
  }

  if unicode.name_key(password.expose()) == unicode.name_key(name) {
    fail bad_password("it can't be the same as the name")
  }

  appointment_hash = account.check_and_hash(password.expose(), account.PasswordRules {}) catch e {
    if e.status != 400 { fail e }
    fail bad_password(e.client_message() else e.reason)
  }

  Login { name: copy Str(name), password, appointment_hash }
}

pub fn set_up(given: Login?) {
  login = given else return report_missing_settings()
  if not is_appointed(login) { appoint(login) }
}

// Logs what's missing, or fails if there's a name with no password and the server has no accounts.
// With a setting missing, that's all that the library's call does. It can't be done here instead,
// since a name that an earlier version added is let off, and only the library has those names.
fn report_missing_settings() {
  members.add_admin_from_env(
    "CONTROL_ROOM_NAME",
    "CONTROL_ROOM_PASSWORD",
    database,
    role: control_room_role,
  )
}

// Gives the control room this login, and shuts out every other account that has had its role.
fn appoint(login: Login) {
  account_hash = members.hash_password(login.password.expose(), database)
  database.change(rules.no_caller(), (state, tx) => {
    tx.allow_when_full()
    id = open_account(edit tx, login.name, account_hash)
    for other in tx.members.list().items {
      if other.role >= control_room_role and other.id != id {
        // It keeps its role, by which a later start can tell it from an operator.
        members.disable(edit tx, other.id, members.allowed_by_app(), database)
      }
    }

    state.control_room = Appointment { member_id: id, password_hash: login.appointment_hash }
  })
}

// Whether the settings are as they were at the last start that had both.
fn is_appointed(login: Login) -> Bool {
  last = database.state().control_room else return false
  database.members().by_name(login.name)?.id == last.member_id
    and account.any_unthrottled_check(login.name, last.password_hash, login.password.expose())
      is not none
}

// Returns the id of a control room's account that has this name and password, and no sessions.
fn open_account(edit tx: Tx, name: Str, account_hash: PasswordHash) -> Text {
  // This is no way to get an operator's account without the join code.
  claim after members.add_account(_, _, _, _) returned added {
    members.set_role(id: added.id, role: control_room_role) called
  }

  permission = members.allowed_by_app()
  member = tx.members.by_name(name) else {
    new = members.add_account(
      edit tx,
      name,
      account_hash,
      database,
    ) catch error.Error { status: 400, .. } {
      fail settings.invalid("CONTROL_ROOM_NAME", "it isn't a valid name")
    }

    members.set_role(edit tx, new.id, control_room_role, permission, database)
    return new.id
  }

  if member.role < control_room_role {
    fail settings.invalid("CONTROL_ROOM_NAME", "an operator has that name")
  }

  members.set_password(edit tx, member.id, account_hash, permission, database)
  members.enable(edit tx, member.id, permission, database)
  member.id
}

fn bad_password(reason: LogLine) -> settings.Invalid {
  settings.invalid("CONTROL_ROOM_PASSWORD", reason)
}
