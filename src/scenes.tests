// What the tests that run the whole server have in common.
import json
import server/scenarios { Reply, TestClient, anonymous, as_user }

pub fn sign_up(name: Str) -> TestClient {
  as_user(name).with_login(anonymous().post("/join", "name={name}&password={name}+password", :form))
}

pub fn log_in(name: Str) -> TestClient {
  as_user(name)
    .with_login(anonymous().post("/login", "name={name}&password={name}+password", :form))
}

pub fn register(client: TestClient, release: Str, markers: List<Text>) -> Reply {
  client.put("/releases/{release}", json.object().put("markers", markers).finish())
}
