// What scenes read from a report, and expect of it. `at` is a pair's position in its theme.
import json
import server/scenarios { Reply }
import ./vision { Vision }

// Two colors, as they're written in a request or a reply.
pub type Hexes = (Text, Text)

pub fn colors_json(colors: Hexes) -> Text {
  json.object().put("first", colors.0).put("second", colors.1).finish()
}

// Reads a field of each item of a list.
pub fn texts_at(reply: Reply, list: Str, field: Str) -> List<Text> {
  List.filled_by(reply.int_at("{list}.size"), at => reply.text_at("{list}.{at}{field}"))
}

// Where a group is in a report.
pub fn group_path(vision: Vision, at: Int = 0) -> Text { "pairs.{at}.groups.{Int(vision)}" }

fn group_field(report: Reply, vision: Vision, at: Int, field: Str) -> Text {
  expect report.text_at("{group_path(vision, at)}.vision") == vision.name
  "{group_path(vision, at)}.{field}"
}

pub fn answers_of(report: Reply, vision: Vision, at: Int = 0) -> Int {
  report.int_at(group_field(report, vision, at, "answers"))
}

pub fn estimate_of(report: Reply, vision: Vision, at: Int = 0) -> Int {
  report.int_at(group_field(report, vision, at, "estimate"))
}

pub fn checks_of(report: Reply, vision: Vision, at: Int = 0) -> Int {
  report.int_at(group_field(report, vision, at, "checks"))
}

pub fn expect_rejected(report: Reply, vision: Vision, colors: Hexes?, at: Int = 0) {
  expect report.json_at(group_field(report, vision, at, "rejected"))
    == if colors is some(rejected) { colors_json(rejected) } else { "null" }
}

pub fn lacks_evidence(report: Reply, vision: Vision, at: Int = 0) -> Bool {
  texts_at(report, "pairs.{at}.lacking_evidence", "").has(vision.name)
}

// Expects just these groups to lack evidence, both for the first pair and for the theme.
pub fn expect_lacking(report: Reply, visions: [Vision]) {
  names = json.encode(visions.map(vision => copy vision.name))
  expect report.json_at("pairs.0.lacking_evidence") == names
  expect report.json_at("lacking_evidence") == names
}

// `vision` is the most demanding group. If the theme has no other pair, its need is this one's.
pub fn expect_suggestion(
  report: Reply,
  colors: Hexes,
  need: Int,
  vision: Vision = :deutan,
  at: Int = 0,
  is_changed: Bool = true,
) {
  expect report.json_at("pairs.{at}.suggestion.colors") == colors_json(colors)
  expect report.json_at("pairs.{at}.suggestion.is_changed") == "{is_changed}"
  expect report.int_at("pairs.{at}.suggestion.needed_separation") == need
  expect report.text_at("pairs.{at}.suggestion.most_demanding") == vision.name
  if report.int_at("pairs.size") == 1 { expect report.int_at("needed_separation") == need }
}

// Expects these colors to be suggested for the palette. They're separated by spaces.
pub fn expect_palette(report: Reply, colors: Str) {
  expect report.text_at("palette.status") == "suggested"
  expect report.json_at("palette.blocking") == "[]"
  expect texts_at(report, "palette.colors", ".suggested").join(" ") == colors
}

// Expects the pairs at these positions to be in the way, and nothing to be suggested.
pub fn expect_blocked(report: Reply, status: Str, positions: [Int]) {
  expect report.text_at("palette.status") == status
  expect texts_at(report, "palette.blocking", "")
    == positions.map(at => report.text_at("pairs.{at}.id"))
  for at in 0..report.int_at("palette.colors.size") {
    expect report.json_at("palette.colors.{at}.suggested") == "null"
  }

  for at in 0..report.int_at("pairs.size") {
    expect report.json_at("pairs.{at}.suggestion") == "null"
  }

  expect report.json_at("needed_separation") == "null"
}

pub fn fixed_names(report: Reply) -> List<Text> {
  var names = List<Text>()
  for at, name in texts_at(report, "palette.colors", ".name") {
    if report.json_at("palette.colors.{at}.is_fixed") == "true" { names.push(name) }
  }

  names
}
