// The routes for the administrators' rules.
import error
import json { Json }
import server/http { Request, Response }
import server/verbs { Verbs }
import ./access { Admin }
import ./sales { Category, Class }
import ./state { database }

pub fn add_routes(edit router: http.Router<Text>) {
  router.write("PUT /categories/:name*", classify)
}

data Classification is Json { class: Class }
data CategoryView is Json { category: Text, class: Class }

fn classify(
  admin: Admin,
  request: Request,
  name: http.WithSlashes,
  body: Classification,
) -> Response {
  category =
    error.check_field("name", Category.of(name.text), "must have 1 to 100 bytes, and not be blank")
  key = sales.category_key(category)
  database.write(request, admin, (state, _) => {
    state.categories.put(key, body.class)
    http.json_of(200, CategoryView { category: key, class: body.class })
  })
}
