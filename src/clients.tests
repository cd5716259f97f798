// The steps that scenes take as designers and volunteers.
import json
import server/scenarios { TestClient, anonymous, as_user }

pub fn sign_up(name: Str) -> TestClient { enter("/join", name) }

pub fn log_in(name: Str) -> TestClient { enter("/login", name) }

fn enter(path: Str, name: Str) -> TestClient {
  as_user(name).with_login(anonymous().post(path, "name={name}&password={name}+password", :form))
}

// Returns the new theme's path.
pub fn add_theme(designer: TestClient, name: Str = "Dusk") -> Text {
  id = designer.post("/themes", json.object().put("name", name).finish()).text_at("id")
  "/themes/{id}"
}

pub fn pair_body(name: Str, first: Str = "#d33", second: Str = "#393") -> Text {
  colors = json.object().put("first", first).put("second", second)
  json.object().put("name", name).object("colors", colors).finish()
}

// Returns the new pair's path.
pub fn add_pair(designer: TestClient, theme: Str, name: Str = "error and success") -> Text {
  "/pairs/{designer.post("{theme}/pairs", pair_body(name)).text_at("id")}"
}
