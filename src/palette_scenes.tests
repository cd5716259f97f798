// These tests run the real server, on themes that have a palette.
import tasks
import server/scenarios { Reply, TestClient, anonymous, stored_rows }
import server/two_worlds
import ./clients {
  add_grays, add_pair, add_theme, answer, grays, judge, pair_body, palette_body, sign_up,
  start_session,
}
import ./main

with scenarios

fn with_server(scene: fn()) { scenarios.run(main.main, scene) }

// Runs a scene in which Ann has an empty theme. It's given her and its path.
fn with_theme(scene: fn(TestClient, Str)) {
  with_server(() => {
    ann = sign_up("ann")
    scene(ann, add_theme(ann))
  })
}

// Reads a field of each item of a list.
fn texts_at(reply: Reply, list: Str, field: Str) -> List<Text> {
  List.filled_by(reply.int_at("{list}.size"), at => reply.text_at("{list}.{at}{field}"))
}

test "a palette's pairs join the theme in order, as if they were submitted singly" {
  with_theme((ann, theme) => {
    reply = ann.post("{theme}/palette", palette_body(grays, [("note", "text"), ("dim", "text")]))
    expect reply.status() == 201
    expect texts_at(reply, "pairs", ".name") == ["note / text", "dim / text"]
    expect texts_at(ann.get(theme), "pairs", ".id") == texts_at(reply, "pairs", ".id")

    single = ann.post("{theme}/pairs", pair_body("note / text", "#888", "#808080"))
    expect reply.json_at("pairs.0")
      == single.body.replace(single.text_at("id"), reply.text_at("pairs.0.id"))
  })
}

const primaries: List<(Text, Text)> = [("red", "#d33"), ("green", "#393"), ("blue", "#36c")]

test "without pairs, each color is paired with every later one" {
  with_theme((ann, theme) => {
    expect texts_at(ann.post("{theme}/palette", palette_body(primaries)), "pairs", ".name")
      == ["red / green", "red / blue", "green / blue"]
  })
}

fn numbered_grays(count: Size) -> List<(Text, Text)> {
  List.filled_by(count, at => ("{at}", "#777"))
}

test "a bad palette gets 400, and adds nothing" {
  bodies = [
    palette_body(numbered_grays(1)),
    palette_body(numbered_grays(33)),
    palette_body(grays + [("dim", "#000")]),
    palette_body(grays + [("n".repeat(41), "#000")]),
    palette_body(grays + [("", "#000")]),
    palette_body(grays + [("glass", "#ff000080")]),
    palette_body(grays, [("dim", "text"), ("dim", "link")]),
    palette_body(grays, [("link", "dim")]),
    palette_body(grays, [("dim", "dim")]),
    palette_body(grays, [("dim", "text"), ("text", "dim")]),
    palette_body(grays, [("dim", "text"), ("dim", "text")]),
    palette_body(grays, []),
  ]
  with_theme((ann, theme) => {
    for body in bodies { expect ann.post("{theme}/palette", body).status() == 400 }
    expect stored_rows("pairs").is_empty() and stored_rows("palettes").is_empty()
  })
}

test "a palette's pairs are charged to the quota, all or none" {
  set_time_limit(120s)
  with_theme((ann, theme) => {
    // These are 496, 496, 6 and 1 pairs.
    for count in [32, 32, 4] {
      _ = ann.post("{add_theme(ann)}/palette", palette_body(numbered_grays(count)))
    }

    last = add_pair(ann, theme)
    refusal = add_grays(ann, theme)
    expect refusal.status() == 409 and refusal.contains("You have too many pairs.")
    expect stored_rows("pairs").size == 999 and stored_rows("palettes").size == 3

    _ = ann.delete(last)
    expect add_grays(ann, theme).status() == 201
  })
}

test "a theme has one palette, which its designer can delete and submit afresh" {
  with_theme((ann, theme) => {
    bo = sign_up("bo")
    _ = add_grays(ann, theme)
    session = start_session(bo)
    _ = add_pair(ann, theme, "single")
    second = add_grays(ann, theme)
    expect second.status() == 409 and second.text_at("error") == "palette_exists"
    expect add_grays(bo, theme).status() == 404 and bo.delete("{theme}/palette").status() == 404

    expect ann.delete("{theme}/palette").status() == 204
    expect texts_at(ann.get(theme), "pairs", ".name") == ["single"]
    expect answer(bo, session).status() == 410
    expect ann.delete("{theme}/palette").status() == 404
    expect add_grays(ann, theme).status() == 201

    expect ann.delete(theme).status() == 204
    expect stored_rows("palettes").is_empty() and stored_rows("pairs").is_empty()
  })
}

test "of two palettes that are submitted together, one is added" {
  with_theme((ann, theme) => {
    statuses = simulate(only: [], () => tasks.map_index(2, _ => add_grays(ann, theme).status()))
    expect statuses.sorted() == [201, 409] and stored_rows("pairs").size == 2
  })
}

test "nobody else can learn what Ann calls her colors" {
  two_worlds.run(with_server, worlds => {
    (ann, bo) = (sign_up("ann"), sign_up("bo"))
    path = "{add_theme(ann)}/palette"
    _ = worlds.secretly_either(
      owner: ann,
      outsiders: [bo, anonymous()],
      () => ann.post(path, palette_body([("ink", "#555"), ("paper", "#888")])),
      () => ann.post(path, palette_body([("oil", "#555"), ("water", "#888")])),
    )
    _ = judge(bo, _ => true)

    // two_worlds can't make these up, so this gives it some to copy.
    own = add_theme(bo)
    _ = (add_grays(bo, own), add_pair(bo, own))
  })
}
