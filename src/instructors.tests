import keys
import server/scenarios
import ./school { password_of, school_keys, try_login, with_server }

with scenarios
with Keys, keys.KeyChecks = school_keys()

test "the head instructor logs in with the password from the settings" {
  with_server(() => {
    expect try_login("sensei", password_of("sensei")).int_at("role") == head_role
    expect try_login("sensei", "a wrong guess").status() == 401
    expect try_login("nobody", password_of("sensei")).status() == 401
  })
}
