// Helpers for the tests that run the real server on a simulated network, disk and clock.
import json
import server/scenarios { TestClient, as_user }

// Lea and Max are leads, and Ann and Bo are bakers.
pub const tokens: List<Text> = [
  "LEAD_TOKENS=lea:token-of-lea-0123456789,max:token-of-max-0123456789",
  "BAKER_TOKENS=ann:token-of-ann-0123456789,bo:token-of-bo-0123456789",
]

pub fn person(name: Str) -> TestClient {
  as_user(name).with_header("authorization", "Bearer token-of-{name}-0123456789")
}

pub fn limits(min_minutes: Int, max_minutes: Int) -> Text {
  "\{\"min_proof_minutes\":{min_minutes},\"max_proof_minutes\":{max_minutes}}"
}

pub fn capacity(trays: Int) -> Text { json.object().put("capacity", trays).finish() }
