// Who may call: the archive and the volunteers, each by a bearer token. Both may read, and neither
// may post what the other does.
import error
import settings
import server/auth
import server/config
import server/http { SignedIn }
import server/verbs

const archive_role = 1
const volunteer_role = 2

pub type Tokens { archive: config.Tokens, volunteers: config.Tokens }

pub fn read_tokens() -> Tokens {
  archive = config.tokens_from_env("ARCHIVE_TOKENS")
  volunteers = config.tokens_from_env("VOLUNTEER_TOKENS")

  // Two callers with one name would be sent each other's stored responses.
  if archive.overlaps(volunteers) or archive.names().any(name => volunteers.has(name)) {
    fail settings.invalid("VOLUNTEER_TOKENS", "shares a name or a token with ARCHIVE_TOKENS")
  }

  Tokens { archive, volunteers }
}

pub fn Tokens.sign_in(self, request: http.SignInRequest) -> auth.SignIn<Text> {
  if auth.verify_token(request.bearer(), @archive) is some(proof) {
    return auth.by_proof(proof, archive_role)
  }

  auth.by_proof(auth.verify_token(request.bearer(), @volunteers), volunteer_role)
}

pub check Archive { pub caller: SignedIn<Text> }

pub Archive is verbs.Caller<Text> {
  checks = ["archive"]
  fn admit(take by: SignedIn<Text>, _given: (), edit _tx: verbs.NoDatabase) -> Archive {
    if by.role != archive_role { fail error.forbidden() }
    Archive { caller: by }
  }
}

pub check Volunteer { pub caller: SignedIn<Text> }

pub Volunteer is verbs.Caller<Text> {
  checks = ["volunteer"]
  fn admit(take by: SignedIn<Text>, _given: (), edit _tx: verbs.NoDatabase) -> Volunteer {
    if by.role != volunteer_role { fail error.forbidden() }
    Volunteer { caller: by }
  }
}
