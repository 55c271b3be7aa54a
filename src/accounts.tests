import server/scenarios { anonymous, as_user, start, TestClient }
import ./samples { purchase }
import ./scenes { admin, buy, with_server, with_team }

with scenarios

test "a member can act only while they have the role" {
  with_server(() => {
    ann = scenes.join("ann")
    expect buy(ann.client, "t1", purchase()).text_at("error") == "wrong_role"
    expect scenes.set_role(admin(), ann.id, :feed).text_at("role") == "feed"
    expect buy(ann.client, "t1", purchase()).status() == 201
    expect scenes.set_role(admin(), ann.id, :unassigned).status() == 200
    expect buy(ann.client, "t2", purchase()).status() == 403
  })
}

test "only the admin gives roles, and never to themselves" {
  with_server(() => {
    ann = scenes.join("ann")
    expect scenes.set_role(scenes.hire("mia", :manager), ann.id, :manager).status() == 403
    expect scenes.set_role(admin(), ann.id, :admin).status() == 400
    expect scenes.set_role(admin(), "nobody", :analyst).status() == 404

    root = admin().get("/members?limit=1")
    expect root.text_at("items.0.role") == "admin"
    expect scenes.set_role(admin(), root.text_at("items.0.id"), :manager).status() == 403
    expect admin().get("/members?cursor={root.text_at("next")}").int_at("items.size") == 2
  })
}

// An empty name leaves the setting unset.
fn start_with_admin(name: Str) {
  start(["ADMIN_NAME={name}", "ADMIN_PASSWORD={name} password"])
}

fn logged_in(name: Str) -> TestClient {
  as_user(name)
    .with_login(anonymous().post("/login", "name={name}&password={name}+password", :form))
}

// Each member's name and role, in the order that they joined.
fn roles(by: TestClient) -> Text {
  listed = json.decode<List<MemberView>>(by.get("/members").json_at("items"))
  listed.map(member => "{member.name}={member.role.name}").join(" ")
}

test "a new admin replaces the old one, for good" {
  with_team(team => {
    (root, sam) = (admin(), scenes.join("sam"))
    others = "feed=feed ann=analyst pat=analyst mia=manager max=manager sam=unassigned"
    start_with_admin("ann")
    expect roles(root) == "root=admin {others}"

    for name in ["root2", "root", ""] {
      start_with_admin(name)
      for shut_out in [root, logged_in("root")] {
        expect shut_out.get("/members").status() == 403
        expect scenes.set_role(shut_out, sam.id, :manager).status() == 403
      }

      expect roles(logged_in("root2")) == "root=unassigned {others} root2=admin"
    }

    expect scenes.set_role(logged_in("root2"), sam.id, :manager).status() == 200
    expect team.large_purchase("t1") == "allow"
  })
}
