// Helpers for the tests that run the real server on a simulated network, disk and clock.
import json
import server/scenarios { Reply, TestClient, as_user }
import ./main

pub fn with_server(scene: fn()) {
  tokens = ["MANAGER_TOKENS=mia:[REDACTED]", "CLERK_TOKENS=cal:[REDACTED]"]
  scenarios.run(main.main, settings: tokens, scene)
}

pub fn manager() -> TestClient {
  as_user("mia").with_header("authorization", "Bearer [REDACTED]")
}

pub fn clerk() -> TestClient {
  as_user("cal").with_header("authorization", "Bearer [REDACTED]")
}

pub fn try_category(key: Str, parent: Str?) -> Reply {
  body = json.object().put("key", key).put("name", key.upper_ascii()).put("parent", parent)
  manager().post("/categories", body.finish())
}

pub fn add_category(key: Str, parent: Str?) { expect try_category(key, parent).status() == 201 }

pub fn move_category(key: Str, parent: Str?) -> Reply {
  manager().patch("/categories/{key}", json.object().put("parent", parent).finish())
}
