// Who a client is, and what it may ask for.
import net
import server/auth_throttle
import server/config
import ./protocol { Request }
import ./rejection { Rejection }

pub type Role = camera | office | staff

// Only `sign_in` makes one, so a function that takes a Client is serving someone who has a token.
pub type Client { pub readonly role: Role, pub readonly name: Text }

pub type Tokens { camera: config.Tokens, office: config.Tokens, staff: config.Tokens }

pub fn tokens_from_env() -> Tokens {
  camera = config.tokens_from_env("CAMERA_TOKENS")
  office = config.tokens_from_env("OFFICE_TOKENS")
  staff = config.tokens_from_env("STAFF_TOKENS")
  if camera.overlaps(office) or camera.overlaps(staff) or office.overlaps(staff) {
    fail config.exit_error(2, "two roles can't share a token")
  }

  if not (camera.names() + office.names() + staff.names()).all(name => protocol.is_word(name)) {
    fail config.exit_error(2, "a token's name has to be printable ASCII, with no spaces")
  }

  Tokens { camera, office, staff }
}

pub fn Tokens.sign_in(self, socket: net.Conn, role: Role, token: Str) -> Client {
  accepted = match role {
    :camera => @camera
    :office => @office
    :staff => @staff
  }

  match auth_throttle.verify_token_text(socket, token, accepted) {
    :valid(name) => Client { role, name }
    :invalid => fail Rejection.bad_token
    :try_later => fail Rejection.try_later
  }
}

pub fn Role.may(self, request: Request) -> Bool {
  match request {
    :ping => true
    :enter(_) => self is :camera
    :command(:update(_, _) | :events(_) | :acknowledge(_) | :forget(_)) => self is :office
    :command(:inside(_) | :revoke(_) | :passes(_) | :overdue(_)) => self is :office | :staff
    :command(:clear(_, _) | :issue(_, _)) => self is :staff
  }
}
