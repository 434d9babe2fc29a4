import server/scenarios { anonymous }
import ./scenes { log_in, sign_up, with_server }

with scenarios

const eligible = `{"class":"eligible"}`

test "only an administrator classifies a category" {
  with_server(() => {
    expect anonymous().put("/categories/bread", eligible).status() == 401
    expect sign_up("ann").put("/categories/bread", eligible).status() == 403

    admin = log_in("root")
    expect admin.put("/categories/%20Pain%2FBl%C3%89", eligible).text_at("category") == "pain/blé"
    expect admin.put("/categories/%20", eligible).status() == 400
  })
}

test "an owner can page through the categories that haven't been withdrawn" {
  with_server(() => {
    (admin, ann) = (log_in("root"), sign_up("ann"))
    for name in ["soup", "bread", "cake"] { _ = admin.put("/categories/{name}", eligible) }
    expect admin.delete("/categories/CAKE").status() == 204
    expect admin.delete("/categories/cake").status() == 404

    first = ann.get("/categories?limit=1")
    expect first.json_at("items") == `[{"category":"bread","class":"eligible"}]`
    rest = ann.get("/categories?from={first.text_at("next")}")
    expect rest.body == `{"items":[{"category":"soup","class":"eligible"}],"next":null}`
  })
}

test "a page has 50 items, unless another limit from 1 to 200 is asked for" {
  with_server(() => {
    admin = log_in("root")
    for n in 0..51 { _ = admin.put("/categories/food{n}", eligible) }

    first = admin.get("/categories")
    expect first.int_at("items.size") == 50 and first.json_at("next") != "null"
    all = admin.get("/categories?limit=200")
    expect all.int_at("items.size") == 51 and all.json_at("next") == "null"
    for limit in [0, 201] {
      expect admin.get("/categories?limit={limit}").status() == 400
    }
  })
}

test "an administrator sets one trade's thresholds" {
  with_server(() => {
    (admin, ann) = (log_in("root"), sign_up("ann"))
    policy = `{"minimum_percent":40,"full_percent":60,"probation_months":6}`
    expect ann.put("/trades/grocer", policy).status() == 403
    expect admin.put("/trades/florist", policy).status() == 404
    expect admin.put("/trades/grocer", policy.replace("40", "61")).status() == 400
    expect admin.put("/trades/grocer", policy).status() == 200

    expect ann.get("/trades").json_at("grocer") == policy
    expect ann.get("/trades").int_at("bakery.full_percent") == 80
  })
}
