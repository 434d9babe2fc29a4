import server/scenarios { Reply, TestClient }
import ./scenes { sign_up, with_server }

with scenarios

// In order of rank.
const roles: List<Text> = ["owner", "processor", "admin", "chief"]

fn give(client: TestClient, name: Str, role: Str) -> Reply {
  client.put("/members/{name}/role", json.object().put("role", role).finish())
}

fn new_member(name: Str, role: Str) -> TestClient {
  if role == "chief" {
    scenarios.start(["ADMIN_NAME={name}", "ADMIN_PASSWORD={name} password"])
    return scenes.log_in(name)
  }

  member = sign_up(name)
  expect give(scenes.log_in("root"), name, role).status() == 204
  member
}

fn try_log_in(name: Str, password: Str) -> Reply {
  login = json.object().put("name", name).put("password", password)
  scenarios.anonymous().post("/login", login.finish())
}

fn role_of(name: Str) -> Text { roles[try_log_in(name, "{name} password").int_at("role")] }

test "only a chief makes an administrator, or locks one out" {
  with_server(() => {
    (root, bo, cy) = (scenes.log_in("root"), new_member("bo", "admin"), new_member("cy", "admin"))
    _ = sign_up("ann")
    expect give(bo, "ann", "admin").status() == 403
    expect give(bo, "cy", "owner").status() == 403
    expect give(root, "bo", "chief").status() == 400
    expect give(root, "root", "admin").status() == 403
    expect give(root, "zed", "admin").status() == 404

    expect cy.put("/categories/bread", `{"class":"eligible"}`).status() == 200
    expect give(root, "cy", "owner").status() == 204
    expect cy.put("/categories/bread", `{"class":"eligible"}`).status() == 403
  })
}

test "a role is changed only by an administrator who outranks both the old one and the new" {
  set_time_limit(120s)
  (caller, target) = (each(0..4), each(0..4))
  with_server(() => {
    (ann, _) = (new_member("ann", roles[caller]), new_member("bo", roles[target]))
    for wanted, role in roles {
      expected = if caller < 2 {
        403
      } else if role == "chief" {
        400
      } else if target < caller and wanted < caller {
        204
      } else {
        403
      }

      expect give(ann, "bo", role).status() == expected
      expect role_of("bo") == if expected == 204 { role } else { roles[target] }
      if expected == 204 { _ = give(scenes.log_in("root"), "bo", roles[target]) }
    }
  })
}

test "ADMIN_NAME makes no chief of someone who's already a member" {
  with_server(() => {
    _ = new_member("bo", "admin")
    scenarios.start(["ADMIN_NAME=bo", "ADMIN_PASSWORD=another password"])
    expect role_of("bo") == "admin" and role_of("root") == "chief"
  })
}
