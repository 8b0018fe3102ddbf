// Signing up, and logging in and out.
import server/scenarios { anonymous }
import ../main { with_server }

with scenarios

test "someone whose password is too short is told so" {
  with_server(() => {
    expect anonymous().post("/join", "name=ann&password=short", :form).text_at("message")
      == "the password is too short. It needs at least 8 characters"
  })
}
