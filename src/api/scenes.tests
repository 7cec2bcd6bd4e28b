// Helpers for the tests that run the real server on a simulated network, disk and clock.
import server/scenarios { Reply, TestClient, anonymous, as_user }
import ../main

pub fn with_server(scene: fn()) {
  scenarios.run(main.main, settings: ["ADMIN_NAME=admin", "ADMIN_PASSWORD=admin password"], scene)
}

pub fn signed_in(name: Str) -> TestClient {
  as_user(name)
    .with_login(anonymous().post("/login", "name={name}&password={name}+password", :form))
}

// Tests write JSON with single quotes, since only an ordinary string can interpolate.
pub fn object(members: Str) -> Text { "\{{members.replace("'", "\"")}}" }

pub fn enroll(admin: TestClient, name: Str, role: Str) -> TestClient {
  person = object("'name':'{name}','password':'{name} password','role':{role}")
  expect admin.post("/people", person).status() == 201
  signed_in(name)
}

pub fn is_refused(reply: Reply, status: Int, code: Str) -> Bool {
  reply.status() == status and reply.text_at("error") == code
}
