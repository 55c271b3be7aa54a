// Steps that the scenes share. A scene runs the real server on a simulated network, disk and clock.
import json
import server/scenarios { Reply, TestClient, anonymous, as_user }
import ./main
import ./purchase { Purchase }

pub fn with_server(scene: fn()) { scenarios.run(main.main, scene) }

pub fn sign_up(name: Str) -> TestClient {
  as_user(name).with_login(anonymous().post("/join", "name={name}&password={name}+password", :form))
}

pub fn buy(feed: TestClient, id: Str, purchase: Purchase) -> Reply {
  feed.post("/transactions", json.object().put("id", id).put("purchase", purchase).finish())
}
