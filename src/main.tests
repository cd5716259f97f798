// These tests run the real server on a simulated network, disk and clock.
import server/access_test { Customer }
import server/request_search
import server/scenarios { anonymous, day, wait }
import ./clients { add_pair, add_theme, log_in, pair_body, sign_up }

fn with_server(scenario: fn()) { scenarios.run(main, scenario) }

fn set_up_customer(name: Str) -> Customer {
  (owner, spare) = (sign_up(name), log_in(name))
  _ = add_pair(owner, add_theme(owner, "{name}'s theme"), "{name}'s pair")
  Customer { people: [owner], leavers: [(spare, spare.new_request("POST", "/logout", ""))] }
}

test "each route keeps members apart" with scenarios {
  set_time_limit(5m)
  access_test.run(with_server, set_up_customer)
}

test "no sequence of requests breaks a rule" (seed: request_search.Seed) with scenarios {
  request_search.run(with_server, seed, set_up_customer)
}

test "an old login needs the password to delete the account" with scenarios {
  with_server(() => {
    ann = sign_up("ann")
    wait(day)
    expect ann.delete("/me").status() == 403
    expect ann.call("DELETE", "/me", `{"password":"ann password"}`).status() == 204
  })
}

test "a theme needs a designer and a name" with scenarios {
  with_server(() => {
    ann = sign_up("ann")
    expect anonymous().post("/themes", `{"name":"Dusk"}`).status() == 401
    expect ann.post("/themes", `{"name":""}`).status() == 400
    expect ann.post("/themes", `{"name":"Dusk"}`).status() == 201
  })
}

test "a designer submits pairs, and withdraws them" with scenarios {
  with_server(() => {
    ann = sign_up("ann")
    theme = add_theme(ann)
    expect ann.get("/themes").text_at("themes.0.name") == "Dusk"
    expect ann.post("{theme}/pairs", pair_body("glass", "#ff000080")).status() == 400
    expect ann.post("/themes/none/pairs", pair_body("lost")).status() == 404

    diff = add_pair(ann, theme, "diff")
    _ = add_pair(ann, theme, "links")
    expect ann.get(theme).json_at("pairs.0.colors") == `{"first":"#dd3333","second":"#339933"}`
    expect ann.delete(diff).status() == 204
    expect ann.get(theme).text_at("pairs.0.name") == "links"

    expect ann.delete(theme).status() == 204
    expect ann.get(theme).status() == 404
    expect scenarios.stored_rows("pairs").is_empty()
  })
}
