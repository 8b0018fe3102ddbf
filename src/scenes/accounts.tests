// Signing up, and logging in and out.
import server/scenarios { anonymous, kill, start }
import ../main { with_server }
import ./steps { log_in, sign_up }

with scenarios

test "someone whose password is too short is told so" {
  with_server(() => {
    expect anonymous().post("/join", "name=ann&password=short", :form).text_at("message")
      == "the password is too short. It needs at least 8 characters"
  })
}

test "logging out ends just that session, even after a kill, and /healthz needs none" {
  with_server(() => {
    (first, second) = (sign_up("Ann"), log_in("Ann"))
    expect first.post("/logout", "").status() == 204
    for is_restarted in [false, true] {
      if is_restarted {
        kill()
        start([])
      }

      expect first.get("/bookings").status() == 401
      expect second.get("/bookings").status() == 200
      expect anonymous().get("/healthz").status() == 200
    }
  })
}
