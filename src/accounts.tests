import tasks
import server/scenarios { Reply, TestClient }
import ./scenes { give, new_member, new_shop, sign_up, with_server }

with scenarios

// In order of rank.
const roles: List<Text> = ["owner", "processor", "admin", "chief"]

fn try_log_in(name: Str, password: Str) -> Reply {
  login = json.object().put("name", name).put("password", password)
  scenarios.anonymous().post("/login", login.finish())
}

fn role_of(name: Str) -> Text { roles[try_log_in(name, "{name} password").int_at("role")] }

test "only a chief makes an administrator, or locks one out" {
  with_server(() => {
    (root, bo, cy) = (scenes.log_in("root"), new_member("bo", "admin"), new_member("cy", "admin"))
    _ = sign_up("ann")
    expect give(bo, "ann", "admin").status() == 403
    expect give(bo, "cy", "owner").status() == 403
    expect give(root, "bo", "chief").status() == 400
    expect give(root, "root", "admin").status() == 403
    expect give(root, "zed", "admin").status() == 404

    expect cy.put("/categories/bread", `{"class":"eligible"}`).status() == 200
    expect give(root, "cy", "owner").status() == 204
    expect cy.put("/categories/bread", `{"class":"eligible"}`).status() == 403
  })
}

test "a role is changed only by an administrator who outranks both the old one and the new" {
  set_time_limit(120s)
  (caller, target) = (each(0..4), each(0..4))
  with_server(() => {
    (ann, _) = (new_member("ann", roles[caller]), new_member("bo", roles[target]))
    for wanted, role in roles {
      expected = if caller < 2 {
        403
      } else if role == "chief" {
        400
      } else if target < caller and wanted < caller {
        204
      } else {
        403
      }

      expect give(ann, "bo", role).status() == expected
      expect role_of("bo") == if expected == 204 { role } else { roles[target] }
      if expected == 204 { _ = give(scenes.log_in("root"), "bo", roles[target]) }
    }
  })
}

test "ADMIN_NAME makes no chief of someone who's already a member" {
  with_server(() => {
    _ = new_member("bo", "admin")
    scenarios.start(["ADMIN_NAME=bo", "ADMIN_PASSWORD=another password"])
    expect role_of("bo") == "admin" and role_of("root") == "chief"
  })
}

fn change(client: TestClient, old_password: Str, new_password: Str) -> Reply {
  body = json.object().put("old_password", old_password).put("new_password", new_password)
  client.put("/password", body.finish())
}

fn reset(client: TestClient, name: Str, password: Str) -> Reply {
  client.put("/members/{name}/password", json.object().put("password", password).finish())
}

fn is_signed_in(client: TestClient) -> Bool {
  status = client.get("/shops").status()
  expect status is 200 | 401
  status == 200
}

test "a change of password needs the old one, and ends every earlier token" {
  with_server(() => {
    (ann, spare) = (sign_up("ann"), scenes.log_in("ann"))
    expect change(scenarios.anonymous(), "ann password", "her new password").status() == 401
    expect change(ann, "a wrong password", "her new password").status() == 403
    expect is_signed_in(ann) and is_signed_in(spare)
    expect try_log_in("ann", "her new password").status() == 401

    changed = change(ann, "ann password", "her new password")
    expect changed.status() == 200
    if each(false, true) {
      scenarios.power_loss()
      scenarios.start([])
    }

    expect not is_signed_in(ann) and not is_signed_in(spare)
    expect is_signed_in(scenarios.as_user("ann").with_login(changed))
    expect try_log_in("ann", "her new password").status() == 200
    expect try_log_in("ann", "ann password").status() == 401
  })
}

test "an administrator lets an owner back in to their shops" {
  with_server(() => {
    (bo, bank, ann) = (new_member("bo", "admin"), new_member("bank", "processor"), sign_up("ann"))
    _ = new_shop(bo, "ann", 1)
    shops = ann.get("/shops").body
    expect reset(bank, "ann", "her new password").status() == 403
    expect reset(bo, "zed", "her new password").status() == 404
    expect reset(bo, "bo", "his new password").status() == 403
    expect reset(bo, "root", "short").status() == 403

    expect reset(bo, "ann", "her new password").status() == 204
    expect not is_signed_in(ann) and is_signed_in(bo)
    expect try_log_in("ann", "ann password").status() == 401
    back = scenarios.as_user("ann").with_login(try_log_in("ann", "her new password"))
    expect back.get("/shops").body == shops
  })
}

test "a password is set only by an administrator who outranks its member" {
  set_time_limit(120s)
  (caller, target) = (each(0..4), each(0..4))
  with_server(() => {
    (ann, bo) = (new_member("ann", roles[caller]), new_member("bo", roles[target]))
    is_allowed = caller >= 2 and target < caller
    expect reset(ann, "bo", "his new password").status() == if is_allowed { 204 } else { 403 }
    expect is_signed_in(bo) == not is_allowed
    expect (try_log_in("bo", "his new password").status() == 200) == is_allowed
    expect (try_log_in("bo", "bo password").status() == 200) == not is_allowed
  })
}

test "a thief who changes a password while it's being reset is still locked out" {
  set_time_limit(120s)
  with_server(() => {
    (root, thief) = (scenes.log_in("root"), sign_up("ann"))
    replies = simulate(only: [], () => tasks.map_index(2, i => {
      if i == 0 {
        change(thief, "ann password", "the thief's own")
      } else {
        reset(root, "ann", "her new password")
      }
    }))

    expect replies[1].status() == 204 and not is_signed_in(thief)
    if replies[0].status() == 200 {
      expect not is_signed_in(scenarios.as_user("ann").with_login(replies[0]))
    }

    expect try_log_in("ann", "the thief's own").status() == 401
    expect try_log_in("ann", "her new password").status() == 200
  })
}

test "a reset that's under way is refused once its sender no longer outranks the member" {
  (name, role) = each(("ann", "admin"), ("bo", "owner"))
  with_server(() => {
    (root, bo, ann) = (scenes.log_in("root"), new_member("bo", "admin"), sign_up("ann"))
    statuses = tasks.map_index(2, i => {
      if i == 0 {
        return reset(bo.with_slow_body(2s), "ann", "her new password").status()
      }

      scenarios.wait(1s)
      give(root, name, role).status()
    })

    expect statuses == [403, 204] and is_signed_in(ann)
  })
}

test "a new password is refused just when it would be on joining" {
  set_time_limit(120s)
  (password, is_allowed) = each([
    ("", false),
    ("7 chars", false),
    ("8 chars.", true),
    ("iloveyou", false),
    ("Élodie-Zoé", false),
    (" éLODIE-ZOÉ ", false),
    ("E\u{301}lodie-Zoe\u{301}", false),
    ("Elodie-Zoe", true),
    ("with a \u{0} in it", true),
    ("xy".repeat(2_048), true),
    ("xy".repeat(2_048) + "z", false),
  ])

  with_server(() => {
    name = "Élodie-Zoé"
    joining = json.object().put("name", name).put("password", password).finish()
    way = each("join", "change", "reset")
    reply = match way {
      "join" => scenarios.anonymous().post("/join", joining)
      "change" => change(sign_up(name), "{name} password", password)
      else => {
        _ = sign_up(name)
        reset(scenes.log_in("root"), name.percent_encode(), password)
      }
    }

    if not is_allowed {
      expect reply.status() == 400 and reply.text_at("error") == "bad_password"
    }

    expect (try_log_in(name, password).status() == 200) == is_allowed
  })
}

fn try_join(name: Str) -> Reply {
  joining = json.object().put("name", name).put("password", "{name}'s password")
  scenarios.anonymous().post("/join", joining.finish())
}

test "nobody joins with an @ in their name" {
  name = each("ann@boulangerie.fr", "ann@", "@ann")
  with_server(() => {
    form = "name={name.percent_encode()}&password={name.percent_encode()}'s+password"
    for reply in [try_join(name), scenarios.anonymous().post("/join", form, :form)] {
      expect reply.status() == 400 and reply.text_at("error") == "bad_name"
      expect reply.text_at("message").contains("@")
    }

    expect try_log_in(name, "{name}'s password").status() == 401
  })
}

fn expect_can_be_given_all(name: Str) {
  root = scenes.log_in("root")
  bought = scenes.sell_to(root, new_shop(root, name, 2), name, 1)
  expect give(root, name.percent_encode(), "processor").status() == 204
  expect reset(root, name.percent_encode(), "{name}'s new password").status() == 204

  login = try_log_in(name, "{name}'s new password")
  expect roles[login.int_at("role")] == "processor"
  expect scenarios.as_user("ann").with_login(login).get("/shops/{bought}").status() == 200
}

test "a member whose name has a dot is given a shop, a role and a password" {
  with_server(() => {
    expect try_join("ann.fr").status() == 200
    expect_can_be_given_all("ann.fr")
  })
}

test "ADMIN_NAME may have an @, and its member can log in" {
  with_server(() => {
    chief = new_member("bo@network.fr", "chief")
    expect chief.put("/categories/bread", `{"class":"eligible"}`).status() == 200
  })
}

// Each of these means something in an address, a path, a query or JSON, or has another spelling.
const name_parts: List<Char> = "a@./\\%?#;:+&\" *É\u{301}İß＠．".char_list()

type NamePart = Int where 0 <= it < name_parts.size

test "every name that joining accepts can be given a shop, a role and a password" (
  start: Text,
  parts: [NamePart?; 3],
) {
  set_time_limit(120s)
  name = start + parts.filter_map(part => "{name_parts[try part]}").join("")
  with_server(() => {
    reply = try_join(name)
    if reply.status() == 200 {
      expect_can_be_given_all(name)
    } else {
      expect reply.text_at("error")
        == if name.lower_ascii() == "root" { "taken" } else { "bad_name" }
    }
  })
}

test "a member keeps 20 tokens" {
  with_server(() => {
    tokens = List.filled_by(21, i => {
      scenarios.wait(1s)
      if i == 0 { sign_up("ann") } else { scenes.log_in("ann") }
    })

    expect not is_signed_in(tokens[0]) and tokens[1..].all(token => is_signed_in(token))
  })
}
