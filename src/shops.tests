import server/scenarios
import ./scenes { log_in, new_bakery, sign_up, with_server }

with scenarios

test "an owner sees only their own shops, and an administrator sees them all" {
  with_server(() => {
    (admin, ann, bo) = (log_in("root"), sign_up("ann"), sign_up("bo"))
    (anns, bos) = (new_bakery(admin, "ann", 1), new_bakery(admin, "bo", 2))

    expect ann.get("/shops/{anns}").text_at("siret") == "00000000000001"
    expect ann.get("/shops/{bos}").status() == 404
    expect admin.get("/shops/{bos}").status() == 200
    expect bo.get("/shops").int_at("items.size") == 1
    expect bo.get("/shops").text_at("items.0.id") == bos
    expect admin.get("/shops").int_at("items.size") == 2
  })
}

test "a shop needs an administrator, an owner's account and a SIRET of its own" {
  with_server(() => {
    (admin, ann) = (log_in("root"), sign_up("ann"))
    shop = `{"owner":"ann","name":"Au Bon Pain","siret":"73282932000074","trade":"bakery"}`

    expect ann.post("/shops", shop).status() == 403
    expect admin.post("/shops", shop.replace("ann", "zed")).text_at("field") == "owner"
    expect admin.post("/shops", shop.replace("74", "")).text_at("field") == "siret"
    expect admin.post("/shops", shop).status() == 201
    expect admin.post("/shops", shop).text_at("error") == "siret_taken"
  })
}
