// Signing up, logging in and logging out.
import error
import settings
import sha256
import server/account
import server/http { Anyone, NoLimit, Request, Response, SignedIn }
import server/members
import server/verbs { Verbs }
import ./state { database }

const min_code_bytes = 12

pub fn add_routes(edit router: http.Router<Text>) {
  router.write("POST /logout", log_out)

  // These hash a password, so they get a longer time limit.
  router.with(members.slow, group => {
    group.write("POST /join", join)
    group.write("POST /login", log_in)
  })
}

// What it takes to join. With no code, anyone may.
pub type Door { code: settings.Secret? }
  // Wrong guesses aren't slowed down, so only its length protects a code.
  claim if @code is some(secret) { secret.expose().size >= 12 }

fn fault_in(code: Str) -> LogLine? {
  if code.is_blank() {
    "can't be blank, and needs at least {min_code_bytes} bytes. Unset it to let anyone join"
  } else if code.size < min_code_bytes {
    "needs at least {min_code_bytes} bytes, or it's easy to guess"
  } else {
    none
  }
}

pub fn Door.from_settings() -> Door {
  // `secret` takes an empty setting for one that's unset, which would let everyone in.
  is_set = Env.names().has("JOIN_CODE")
  code = settings.secret("JOIN_CODE")
  if code is none and not is_set { return Door { code: none } }

  if fault_in(code?.expose() else "") is some(fault) { fail settings.invalid("JOIN_CODE", fault) }
  Door { code }
}

// Codes are compared by their hashes, so that the time it takes doesn't tell even their length.
fn Door.admits(self, request: Request) -> Bool {
  code = @code else return true
  sent = account.text_in(request, "code") catch _ { return false }
  sha256.constant_time_eq(sha256.sha256(sent), sha256.sha256(code.expose()))
}

// server/members limits the rate of sign-ups and logins itself.
fn join(_: Anyone<NoLimit>, request: Request) -> Response {
  claim before members.sign_up_and_log_in(_, _, _, _) { Door.admits returned true }

  // This comes first, or a stranger could learn which names are taken.
  if not settings.Given<Door>.get().admits(request) {
    fail error.forbidden("Joining needs the right code.", code: "bad_code")
  }

  login = members.login_in(request, "name")
  members.sign_up_and_log_in(request, login, database, (_, member) => {
    // Nothing here can confirm an address, and until it's confirmed nobody can add it to a site.
    if member.unconfirmed {
      fail error.bad_request("A name can't have an @ in it, as an address does.", code: "bad_name")
    }

    member.to_member().to_response()
  })
}

fn log_in(_: Anyone<NoLimit>, request: Request) -> Response {
  members.log_in_by_name(request, database)
}

fn log_out(caller: SignedIn<Text>, request: Request) -> Response {
  members.log_out(request, caller, database)
}
