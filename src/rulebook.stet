// The routes for the administrators' rules.
import error
import json { Json }
import server/http { Request, Response, SignedIn }
import server/verbs { Verbs }
import ./access { Admin }
import ./paging { Listing, Wanted }
import ./review { Policy }
import ./sales { Category, Class }
import ./state { database }
import ./trades { Policies, Trade }

pub fn add_routes(edit router: http.Router<Text>) {
  router.read("GET /categories", list_categories)
  router.write("PUT /categories/:name*", classify)
  router.write("DELETE /categories/:name*", unclassify)
  router.read("GET /trades", show_policies)
  router.write("PUT /trades/:trade", set_policy)
}

data Classification is Json { class: Class }
data CategoryView is Json { category: Text, class: Class }

fn list_categories(_: SignedIn<Text>, request: Request, wanted: Wanted) -> Listing<CategoryView> {
  database.read(request, state => {
    rows = state.categories.all()
    Listing(rows.page(wanted.from, wanted.limit, (category, class) => CategoryView {
      category,
      class,
    }))
  })
}

fn classify(
  admin: Admin,
  request: Request,
  name: http.WithSlashes,
  body: Classification,
) -> Response {
  category =
    error.check_field("name", Category.of(name.text), "must have 1 to 100 bytes, and not be blank")
  key = sales.category_key(category)
  database.write(request, admin, (state, _) => {
    state.categories.put(key, body.class)
    http.json_of(200, CategoryView { category: key, class: body.class })
  })
}

fn unclassify(admin: Admin, request: Request, name: http.WithSlashes) -> Response {
  key = sales.category_key(name.text)
  database.write(request, admin, (state, _) => {
    if not state.categories.has(key) { fail error.not_found() }
    state.categories.remove(key)
    http.empty(204)
  })
}

fn show_policies(_: SignedIn<Text>) -> Policies { database.state().policies }

fn set_policy(admin: Admin, request: Request, trade: Trade, policy: Policy) -> Response {
  database.write(request, admin, (state, _) => {
    state.policies.of(trade) = policy
    http.json_of(200, policy)
  })
}
