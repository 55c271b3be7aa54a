import server/scenarios
import ./samples { purchase }
import ./scenes { admin, buy, with_server }

with scenarios

test "a member can act only while they have the role" {
  with_server(() => {
    ann = scenes.join("ann")
    expect buy(ann.client, "t1", purchase()).text_at("error") == "wrong_role"
    expect scenes.set_role(admin(), ann.id, :feed).text_at("role") == "feed"
    expect buy(ann.client, "t1", purchase()).status() == 201
    expect scenes.set_role(admin(), ann.id, :unassigned).status() == 200
    expect buy(ann.client, "t2", purchase()).status() == 403
  })
}

test "only the admin gives roles, and never to themselves" {
  with_server(() => {
    ann = scenes.join("ann")
    expect scenes.set_role(scenes.hire("mia", :manager), ann.id, :manager).status() == 403
    expect scenes.set_role(admin(), ann.id, :admin).status() == 400
    expect scenes.set_role(admin(), "nobody", :analyst).status() == 404

    root = admin().get("/members?limit=1")
    expect root.text_at("items.0.role") == "admin"
    expect scenes.set_role(admin(), root.text_at("items.0.id"), :manager).status() == 403
    expect admin().get("/members?cursor={root.text_at("next")}").int_at("items.size") == 2
  })
}
