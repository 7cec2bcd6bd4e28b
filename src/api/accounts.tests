import server/scenarios { anonymous }
import ./scenes { signed_in, with_server }

with scenarios

test "the administrator is a duty officer, until they log out" {
  with_server(() => {
    expect anonymous().get("/me").status() == 401
    admin = signed_in("admin")
    expect admin.get("/me").body == `{"name":"admin","role":"duty_officer"}`
    expect admin.post("/logout", "").status() == 204
    expect admin.get("/me").status() == 401
  })
}
