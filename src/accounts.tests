// Logging in and out, on the real server.
import server/scenarios
import ./clients { sign_up, with_server }

with scenarios

test "a token works until it's logged out" {
  with_server(() => {
    (phone, laptop) = (sign_up("ann"), clients.log_in("ann"))
    expect phone.post("/logout", "").status() == 204
    expect phone.get("/meets").status() == 401 and laptop.get("/meets").status() == 200
  })
}
