// Who may do what. Other modules look inside rows only through a Viewer, and don't test roles.
import error
import settings
import sha256
import server/http { SignedIn }
import server/private_rows { Private, Reader }
import server/saved_state { Tx }
import ./state { Role, State }

// A member of one project's team.
pub check Viewer { reader: Reader, pub readonly member: Text, role: Role }

// To anyone outside its team, a project doesn't exist.
fn admit(state: State, member: Str, project: Str) -> Viewer {
  claim succeeds == state.seats.has((project, member))
  claim if succeeds { result.reader.owner == project and result.member == member }
  claim if succeeds { state.seats.row((project, member)) == result.role }

  role = error.found(state.seats.get((project, member)))
  Viewer { reader: private_rows.read_as(project), member, role }
}

pub fn viewer_for(state: State, caller: SignedIn<Text>, project: Str) -> Viewer {
  admit(state, caller.id, project)
}

// Use this one inside a change.
pub fn writer_for(state: State, tx: Tx, project: Str) -> Viewer {
  admit(state, tx.user_id, project)
}

pub fn Viewer.project(self) -> Str { @reader.owner }

// The key of one of the project's numbered rows.
pub fn Viewer.key(self, number: Int) -> (Text, Int) { (@project(), number) }

pub fn Viewer.seal<T>(self, take row: T) -> Private<T> { Private(@project(), row) }

pub fn Viewer.open<T>(self, stored: Private<T>) -> read T {
  stored.read(@reader) else panic("a row is stored under another project's key")
}

pub fn Viewer.require_researcher(self) {
  claim succeeds == (@role is :researcher)

  if @role is not :researcher {
    fail error.forbidden("only the researcher can do that", code: "researcher_only")
  }
}

pub fn Viewer.require_self_or_researcher(self, member: Str) {
  if member != @member { @require_researcher() }
}

// Who may make an account. Without a code, anyone may.
pub type Joining { code: settings.Secret? }

// An empty code is too short, though `settings` takes it for one that isn't set.
pub fn Joining.from_settings() -> Joining {
  code = settings.secret("JOIN_CODE")
  is_long_enough = code is some(secret) and secret.expose().char_count() >= 16
  if Env.names().has("JOIN_CODE") and not is_long_enough {
    fail settings.invalid("JOIN_CODE", "must have at least 16 characters")
  }

  Joining { code }
}

pub fn Joining.require_code(self, sent: Text?) {
  claim succeeds
    == (@code is not some(secret) or (sent is some(text) and text.bytes == secret.expose().bytes))

  code = @code else return
  if not (sent is some(text) and sha256.constant_time_eq(code.expose(), text)) {
    fail error.forbidden("joining needs the right code", code: "wrong_code")
  }
}
