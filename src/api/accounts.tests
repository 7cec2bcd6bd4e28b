import server/scenarios { anonymous }
import ./scenes { enroll, signed_in, with_server }

with scenarios

test "the administrator is a duty officer, until they log out" {
  with_server(() => {
    expect anonymous().get("/me").status() == 401
    admin = signed_in("admin")
    expect admin.get("/me").body == `{"name":"admin","role":"duty_officer"}`
    expect admin.post("/logout", "").status() == 204
    expect admin.get("/me").status() == 401
  })
}

test "only the administrator adds people and changes their roles" {
  with_server(() => {
    admin = signed_in("admin")
    cora = enroll(admin, "cora", "'commander'")
    expect cora.put("/people/cora/role", `{"role":"duty_officer"}`).status() == 403
    expect cora.post("/people", `{"name":"x","password":"x password","role":"commander"}`).status()
      == 403
    expect admin.post("/people", `{"name":"Cora","password":"x password","role":"commander"}`)
        .status()
      == 409

    expect admin.put("/people/cora/role", `{"role":"duty_officer"}`).status() == 200
    expect cora.get("/me").text_at("role") == "duty_officer"
    first_page = admin.get("/people?limit=1")
    expect admin.get("/people?from={first_page.text_at("next")}").text_at("items.0.name") == "cora"
  })
}

test "someone who is removed is signed out, and their name isn't given to another" {
  with_server(() => {
    admin = signed_in("admin")
    cora = enroll(admin, "cora", "'commander'")
    expect admin.delete("/people/cora").status() == 204
    expect cora.get("/me").status() == 401
    expect admin.put("/people/cora/role", `{"role":"commander"}`).status() == 404
    expect admin.post("/people", `{"name":"cora","password":"x password","role":"commander"}`)
        .status()
      == 409
    expect admin.delete("/people/admin").status() == 403
  })
}

test "a person can replace the password that they were given" {
  with_server(() => {
    cora = enroll(signed_in("admin"), "cora", "'commander'")
    expect cora.put("/me/password", `{"old_password":"a guess","password":"my own secret"}`)
        .status()
      == 403
    expect cora.put("/me/password", `{"old_password":"cora password","password":"my own secret"}`)
        .status()
      == 200
    expect anonymous().post("/login", `{"name":"cora","password":"cora password"}`).status() == 401
    expect anonymous().post("/login", `{"name":"cora","password":"my own secret"}`).status() == 200
  })
}

test "someone who is named by an email address can be removed too" {
  with_server(() => {
    admin = signed_in("admin")
    _ = enroll(admin, "cora@example.com", "'commander'")
    expect admin.delete("/people/cora@example.com").status() == 204
  })
}
