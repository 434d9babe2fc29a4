// Steps that the tests of the whole server share. It runs on a simulated network, disk and clock,
// which starts on 2027-03-01 just after 09:00 UTC.
import json
import server/scenarios { TestClient, anonymous, as_user }
import ./main

pub fn with_server(scene: fn()) {
  scenarios.run(main.main, settings: ["ADMIN_NAME=root", "ADMIN_PASSWORD=root password"], scene)
}

pub fn sign_up(name: Str) -> TestClient { enter("/join", name) }

pub fn log_in(name: Str) -> TestClient { enter("/login", name) }

fn enter(path: Str, name: Str) -> TestClient {
  as_user(name).with_login(anonymous().post(path, "name={name}&password={name}+password", :form))
}

// Registers a bakery whose SIRET is `number`, and returns its id.
pub fn new_bakery(admin: TestClient, owner: Str, number: Int) -> Text {
  shop = json.object()
    .put("owner", owner)
    .put("name", "{owner}'s bakery")
    .put("siret", number.zero_pad(14))
    .put("trade", "bakery")
  admin.post("/shops", shop.finish()).text_at("id")
}
