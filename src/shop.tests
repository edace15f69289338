// Helpers for the tests that run the real server on a simulated network, disk and clock.
import server/scenarios { TestClient, as_user }
import ./main

pub fn with_server(scene: fn()) {
  tokens = ["MANAGER_TOKENS=mia:[REDACTED]", "CLERK_TOKENS=cal:[REDACTED]"]
  scenarios.run(main.main, settings: tokens, scene)
}

pub fn manager() -> TestClient {
  as_user("mia").with_header("authorization", "Bearer [REDACTED]")
}

pub fn clerk() -> TestClient {
  as_user("cal").with_header("authorization", "Bearer [REDACTED]")
}
