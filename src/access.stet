// Who is asking, and what they may do. Everyone in the kitchen may read everything.
import settings
import server/auth
import server/config
import server/http
import server/saved_state { Tx }
import ./batch { Batch }

pub const baker_role = 0
pub const lead_role = 1

pub fn is_lead(role: Int) -> Bool { role >= lead_role }

// Everyone who may sign in. A caller's id is the name that's listed beside their token.
pub type Roster { leads: config.Tokens, bakers: config.Tokens }

pub fn read_roster() -> Roster {
  leads = config.tokens_from_env("LEAD_TOKENS")
  bakers = if settings.has("BAKER_TOKENS") {
    config.tokens_from_env("BAKER_TOKENS")
  } else {
    config.empty_tokens()
  }

  // A baker who held a lead's token would make decisions under that lead's name.
  if bakers.overlaps(leads) {
    fail settings.invalid("BAKER_TOKENS", "has a token that LEAD_TOKENS has too")
  }

  Roster { leads, bakers }
}

pub fn Roster.sign_in(self, request: http.SignInRequest) -> auth.SignIn<Text> {
  if auth.verify_token(request.bearer(), @leads) is some(proof) {
    return auth.by_proof(proof, lead_role)
  }

  auth.by_proof(auth.verify_token(request.bearer(), @bakers), baker_role)
}

// A batch is in the hands of its own baker, and of every lead.
pub fn may_change(tx: Tx, changed: Batch) -> Bool {
  tx.user_id == changed.baker or is_lead(tx.role)
}

// The routes and `State.rules` both ask the functions above, so a slip there would be in both.
pub proof fn bakers_keep_to_their_own(tx: Tx, dough: Batch) {
  claim is_lead(lead_role) and not is_lead(baker_role)
  claim if tx.role == baker_role { may_change(tx, dough) == (dough.baker == tx.user_id) }
  claim if tx.role == lead_role { may_change(tx, dough) }
}
