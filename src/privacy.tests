// Each scene is played twice, with a different secret, and no outsider's reply may differ.
import server/scenarios { anonymous }
import server/two_worlds
import ./scenes { log_in, new_shop, pay, place, report, sell_to, sign_up, with_server }

with scenarios

test "neither another owner nor a buyer can tell what a shop sold" {
  set_time_limit(120s)
  is_sold = each(false, true)
  two_worlds.run(with_server, worlds => {
    (admin, ann, bo) = (log_in("root"), sign_up("ann"), sign_up("bo"))
    _ = admin.put("/categories/bread", `{"class":"eligible"}`)
    (anns, bos) = (new_shop(admin, "ann", 1), new_shop(admin, "bo", 2))
    _ = place(admin, "T1", anns)
    _ = report(bo, bos, "2027-02")

    _ = worlds.secretly_either(
      owner: ann,
      outsiders: [bo, anonymous()],
      () => report(ann, anns, "2027-02"),
      () => report(ann, anns, "2027-02", bread: 7, wine: 900),
    )

    _ = report(bo, anns, "2027-02")  // This guess is right in the first world.
    if is_sold { _ = sell_to(admin, anns, "bo", 3) }
    worlds.also_get(["/shops/{anns}/summaries/2027-02"])
  })
}

test "an owner can't tell that their terminal took a payment while it was at another shop" {
  set_time_limit(120s)
  two_worlds.run(with_server, worlds => {
    (admin, ann, bo) = (log_in("root"), sign_up("ann"), sign_up("bo"))
    (anns, bos) = (new_shop(admin, "ann", 1), new_shop(admin, "bo", 2))
    for (shop, day) in [(bos, 10), (anns, 12), (bos, 14)] {
      _ = place(admin, "T1", shop, "2027-02-{day}T00:00:00Z")
    }

    for day in [11, 15] { _ = pay(admin, "T1", "p{day}", "2027-02-{day}T00:00:00Z") }
    _ = worlds.secretly(
      owner: ann,
      outsiders: [bo],
      () => pay(admin, "T1", "p13", "2027-02-13T00:00:00Z"),
    )

    own = "/shops/{bos}/terminals/T1/payments"
    worlds.also_get([own, "{own}?limit=1", "{own}?limit=2", "/shops/{anns}/terminals/T1/payments"])
  })
}
