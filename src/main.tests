// These tests run the real server on a simulated network, disk and clock.
import server/scenarios { anonymous }
import ./scenes { log_in, sign_up }

fn with_server(scene: fn()) { scenarios.run(main, settings: scenes.admin_settings, scene) }

test "only an administrator classifies a category" with scenarios {
  with_server(() => {
    eligible = `{"class":"eligible"}`
    expect anonymous().put("/categories/bread", eligible).status() == 401
    expect sign_up("ann").put("/categories/bread", eligible).status() == 403

    admin = log_in("root")
    expect admin.put("/categories/%20Pain%2FBl%C3%89", eligible).text_at("category") == "pain/blé"
    expect admin.put("/categories/%20", eligible).status() == 400
  })
}
