// Reads a secret from the environment. `settings` takes an empty variable for one that isn't set,
// so a secret that was left empty by mistake would let anyone join, or keep a leaked password.
import settings { Secret }

pub type SecretSetting = unset | empty | given(Secret)

pub fn read(name: Literal) -> SecretSetting {
  if not Env.names().has(name) { return :unset }
  :given(settings.secret(name) else return :empty)
}
