// Who may change the catalog. Staff send a bearer token, and shoppers send nothing.
import settings
import server/auth
import server/config
import server/http
import server/verbs

// A higher role includes the lower one.
pub const clerk_role = 1
pub const manager_role = 2

pub type Clerk = verbs.HasRole<Text, clerk_role>
pub type Manager = verbs.HasRole<Text, manager_role>

pub type Tokens { managers: config.Tokens, clerks: config.Tokens }

pub fn read_tokens() -> Tokens {
  managers = config.tokens_from_env("MANAGER_TOKENS")
  clerks = if settings.has("CLERK_TOKENS") {
    config.tokens_from_env("CLERK_TOKENS")
  } else {
    config.empty_tokens()
  }

  // A shared token would make a clerk a manager, and a shared name would make them one caller.
  if clerks.overlaps(managers) or clerks.names().any(name => managers.has(name)) {
    fail settings.invalid("CLERK_TOKENS", "shares a name or a token with MANAGER_TOKENS")
  }

  Tokens { managers, clerks }
}

pub fn Tokens.sign_in(self, request: http.SignInRequest) -> auth.SignIn<Text> {
  if auth.verify_token(request.bearer(), @managers) is some(proof) {
    return auth.by_proof(proof, manager_role)
  }

  auth.by_proof(auth.verify_token(request.bearer(), @clerks), clerk_role)
}
