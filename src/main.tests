// Scenes about accounts, themes and who may see what. Each other feature's are in a file of their
// own, such as session_scenes.tests.
import server/access_test { Customer }
import server/request_search
import server/scenarios { Reply, TestClient, anonymous, day, stored_rows, wait }
import server/two_worlds
import ./clients {
  add_grays, add_pair, add_theme, answer, fix, judge, log_in, pair_body, palette_body,
  separation_shown, session_path, sign_up, start_session, with_server, with_theme,
}

with scenarios

fn set_up_customer(name: Str) -> Customer {
  (owner, spare) = (sign_up(name), log_in(name))
  theme = add_theme(owner, "{name}'s theme")
  _ = add_pair(owner, theme, "{name}'s pair")
  (ink, paper) = ("{name}'s ink", "{name}'s paper")
  colors: List<(Text, Text)> = [(ink, "#555"), (paper, "#888"), ("edge", "#aaa")]
  _ = owner.post("{theme}/palette", palette_body(colors, [(ink, paper), (paper, "edge")]))
  _ = fix(owner, theme, [paper])
  _ = judge(owner, count: 1, _ => true)
  Customer { people: [owner], leavers: [(spare, spare.new_request("POST", "/logout", ""))] }
}

test "each route keeps members apart" {
  set_time_limit(5m)
  access_test.run(with_server, set_up_customer)
}

test "no sequence of requests breaks a rule" (seed: request_search.Seed) {
  request_search.run(with_server, seed, set_up_customer)
}

test "an old login needs the password to delete the account" {
  with_server(() => {
    ann = sign_up("ann")
    wait(day)
    expect ann.delete("/me").status() == 403
    expect ann.call("DELETE", "/me", `{"password":"ann password"}`).status() == 204
  })
}

test "a theme needs a designer and a name" {
  with_server(() => {
    ann = sign_up("ann")
    expect anonymous().post("/themes", `{"name":"Dusk"}`).status() == 401
    expect ann.post("/themes", `{"name":""}`).status() == 400
    expect ann.post("/themes", `{"name":"Dusk"}`).status() == 201
  })
}

test "a designer submits pairs, and withdraws them" {
  with_theme((ann, theme) => {
    expect ann.get("/themes").text_at("themes.0.name") == "Dusk"
    expect ann.post("{theme}/pairs", pair_body("glass", ("#ff000080", "#393"))).status() == 400
    expect ann.post("/themes/none/pairs", pair_body("lost")).status() == 404

    diff = add_pair(ann, theme, "diff")
    _ = add_pair(ann, theme, "links")
    expect ann.get(theme).json_at("pairs.0.colors") == `{"first":"#dd3333","second":"#339933"}`
    expect ann.delete(diff).status() == 204
    expect ann.get(theme).text_at("pairs.0.name") == "links"

    expect ann.delete(theme).status() == 204
    expect ann.get(theme).status() == 404
    expect stored_rows("pairs").is_empty()
  })
}

// two_worlds can't make up a palette, so this gives it one to copy.
fn try_palette(outsider: TestClient) { _ = add_grays(outsider, add_theme(outsider)) }

test "nobody else can learn what Ann calls her theme or her pair" {
  two_worlds.run(with_server, worlds => {
    (ann, bo) = (sign_up("ann"), sign_up("bo"))
    _ = worlds.secretly_either(
      owner: ann,
      outsiders: [bo, anonymous()],
      () => ann.post("{add_theme(ann, "Dusk")}/pairs", pair_body("links")),
      () => ann.post("{add_theme(ann, "Dawn")}/pairs", pair_body("diffs")),
    )
    _ = judge(bo, _ => true)
    try_palette(bo)
  })
}

test "nobody else can tell how an unfinished or failed session went" {
  count = each(15, 16)
  two_worlds.run(with_server, worlds => {
    (ann, bo, cy) = (sign_up("ann"), sign_up("bo"), sign_up("cy"))
    _ = add_pair(ann, add_theme(ann))
    _ = worlds.secretly_either(
      owner: bo,
      outsiders: [ann, cy, anonymous()],
      () => judge(bo, count: 15, _ => true),
      () => judge(bo, count: count, _ => false),
    )
    _ = judge(cy, count: 2, _ => true)
    try_palette(cy)
  })
}

test "nobody, even its volunteer, can tell that an open session has missed a control" {
  two_worlds.run(with_server, worlds => {
    (ann, bo, cy) = (sign_up("ann"), sign_up("bo"), sign_up("cy"))
    _ = add_pair(ann, add_theme(ann))
    var session = start_session(bo)
    while separation_shown(session) < 100 { session = answer(bo, session) }

    // Somebody has to be able to tell the two worlds apart, so Cy keeps a note of the secret.
    _ = worlds.secretly_either(
      owner: cy,
      outsiders: [bo, ann, anonymous()],
      () => note(cy, "right", answer(bo, session)),
      () => note(cy, "wrong", answer(bo, session, is_right: false)),
    )

    // This stops halfway, so that the probes which follow don't reach the end, which does tell.
    session = bo.get(session_path(session))
    while session.int_at("trial.number") < 8 { session = answer(bo, session) }
    try_palette(bo)
  })
}

fn note(member: TestClient, text: Str, reply: Reply) -> Reply {
  _ = add_theme(member, text)
  reply
}
