import server/scenarios { move_clock, start, TestClient }
import ./main
import ./samples { purchase }
import ./scenes { admin, buy, logged_in, with_server, with_team }

with scenarios

test "a member can act only while they have the role" {
  with_server(() => {
    ann = scenes.join("ann")
    expect buy(ann.client, "t1", purchase()).text_at("error") == "wrong_role"
    expect scenes.set_role(admin(), ann.id, :feed).text_at("role") == "feed"
    expect buy(ann.client, "t1", purchase()).status() == 201
    expect scenes.set_role(admin(), ann.id, :unassigned).status() == 200
    expect buy(ann.client, "t2", purchase()).status() == 403
  })
}

test "only the admin gives roles, and never to themselves" {
  with_server(() => {
    ann = scenes.join("ann")
    expect scenes.set_role(scenes.hire("mia", :manager), ann.id, :manager).status() == 403
    expect scenes.set_role(admin(), ann.id, :admin).status() == 400
    expect scenes.set_role(admin(), "nobody", :analyst).status() == 404

    root = admin().get("/members?limit=1")
    expect root.text_at("items.0.role") == "admin"
    expect scenes.set_role(admin(), root.text_at("items.0.id"), :manager).status() == 403
    expect admin().get("/members?cursor={root.text_at("next")}").int_at("items.size") == 2
  })
}

// An empty name leaves the setting unset.
fn start_with_admin(name: Str) {
  start(["ADMIN_NAME={name}", "ADMIN_PASSWORD={name} password"])
}

fn members_seen(by: TestClient) -> List<MemberView> {
  json.decode<List<MemberView>>(by.get("/members").json_at("items"))
}

// Each member's name and role, in the order that they joined.
fn roles(by: TestClient) -> Text {
  members_seen(by).map(member => "{member.name}={member.role.name}").join(" ")
}

test "a new admin replaces the old one, for good" {
  with_team(team => {
    (root, sam) = (admin(), scenes.join("sam"))
    others = "feed=feed ann=analyst pat=analyst mia=manager max=manager sam=unassigned"
    start_with_admin("ann")
    expect roles(root) == "root=admin {others}"

    for name in ["root2", "root", ""] {
      start_with_admin(name)
      for shut_out in [root, logged_in("root")] {
        expect shut_out.get("/members").status() == 403
        expect scenes.set_role(shut_out, sam.id, :manager).status() == 403
      }

      expect roles(logged_in("root2")) == "root=unassigned {others} root2=admin"
    }

    expect scenes.set_role(logged_in("root2"), sam.id, :manager).status() == 200
    expect team.spend("t1") == "allow"
  })
}

type Name = root | ada | bea | cyd
type Event = start_as(Name?) | join(Name) | promote(Name)
type Events = List<Event> where 1 <= it.size <= 8

test "whatever starts there have been, only the last admin to be added can hand out a role" (
  events: Events,
) {
  set_time_limit(120s)
  with_server(() => {
    sam = scenes.join("sam")
    var clients = Map.of_pairs([(Name.root, admin())]), newest = Name.root
    var expected = Map.of_pairs([(Name.root, Role.admin)])
    for event in events {
      match event {
        :start_as(name) => {
          start_with_admin(name?.name else "")
          if name is some(new) and not clients.has(new) {
            (expected[newest], expected[new]) = (Role.unassigned, Role.admin)
            clients[new] = logged_in(new.name)
            newest = new
          }
        }
        :join(name) => if not clients.has(name) {
          clients[name] = scenes.join(name.name).client
          expected[name] = :unassigned
        }
        :promote(name) => if clients.has(name) and name != newest {
          id = members_seen(clients[newest]).first_where(it => it.name == name.name)?.id
            else panic("they joined")
          expect scenes.set_role(clients[newest], id, :manager).status() == 200
          expected[name] = :manager
        }
      }

      for name, client in clients {
        expect scenes.set_role(client, sam.id, :feed).status()
          == if name == newest { 200 } else { 403 }
      }

      shown = members_seen(clients[newest]).filter(it => it.name != "sam")
      expect shown.map(it => it.role) == expected.values()
    }
  })
}

// This runs many times, with a crash, a power loss, a full disk or a failed sync at each write.
test "whatever fails as an admin is replaced, there's one admin" {
  set_time_limit(120s)
  with_server(() => {
    root = admin()
    simulate(() => start_with_admin("root2"))

    start_with_admin("")
    if root.get("/members").status() == 200 {
      expect roles(root) == "root=admin"
    } else {
      expect roles(logged_in("root2")) == "root=unassigned root2=admin"
    }

    start_with_admin("root2")
    expect roles(logged_in("root2")) == "root=unassigned root2=admin"
  })
}

// Data from an earlier release can have several admins.
fn main_after_adding_admin() -> u8 {
  {
    with saved_state.Store = database.open() {
      members.add_admin_from_env("EARLIER_NAME", "EARLIER_PASSWORD", database, Role.admin.number)
    }

    main.main()
  } catch _ {
    1
  }
}

test "several earlier admins stay until a new one is added, who replaces them all" {
  settings = ["EARLIER_NAME=root", "EARLIER_PASSWORD=root password"]
  scenarios.run(main_after_adding_admin, settings: settings, () => {
    start(["EARLIER_NAME=root2", "EARLIER_PASSWORD=root2 password"])
    start_with_admin("root2")
    expect roles(admin()) == "root=admin root2=admin"

    start_with_admin("root3")
    expect roles(logged_in("root3")) == "root=unassigned root2=unassigned root3=admin"
  })
}

// These two limits are the library's defaults, and README.md gives them to the feed.
test "a token ends 30 days after its login, even in daily use, and the purchase can be resent" {
  with_server(() => {
    feed = scenes.hire("feed", :feed)
    for day in 1..=30 {
      move_clock(if day == 1 { 24h - 1m } else { 24h })
      expect buy(feed, "t{day}", purchase()).status() == 201
    }

    move_clock(1m)
    expect buy(feed, "late", purchase()).status() == 401
    expect buy(logged_in("feed"), "late", purchase()).status() == 201
  })
}

test "an idle token ends after 20 more logins, and the purchase can be resent" {
  with_server(() => {
    (feed, logins) = (scenes.hire("feed", :feed), each(19, 20))
    for _ in 0..logins { _ = logged_in("feed") }
    expect buy(feed, "t1", purchase()).status() == if logins < 20 { 201 } else { 401 }
    expect buy(logged_in("feed"), "t1", purchase()).status() == if logins < 20 { 200 } else { 201 }
  })
}

test "logging out ends just that token, for good" {
  with_team(team => {
    second = logged_in("feed")
    expect team.feed.post("/logout", "").status() == 204
    for _ in 0..2 {
      expect buy(team.feed, "t1", purchase()).status() == 401
      expect team.ann.get("/transactions/t1").status() == 404
      start([])
    }

    expect buy(second, "t1", purchase()).status() == 201
  })
}
