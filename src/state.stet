// The stored data: its tables, and what a designer adds to them. The parts in state/ have the rest.
import server/private_rows { Private }
import server/saved_state { Tx }
import server/store
import ./advice { Group, Offer }
import ./checks { Checks }
import ./color { Color, ColorPair }
import ./palette { Link, Outcome, Palette, Places, Solution }
import ./session { Session }
import ./staircase { Staircase }
import ./twins { CheckedPair, Rejections }
import ./vision { Vision }

part state/counting, state/evidence, state/removal, state/rules, state/upkeep

// Each member's quotas. They also keep a member's rows few enough to delete in one change.
const max_themes = 1_000
const max_pairs = 1_000
pub const max_counted = 10_000  // ordinary sessions and checks together

pub type Name = Text where 1 <= it.size <= 200

pub data Theme { name: Name }

// Volunteers are shown shades of the colors, but the name is for the designer, who is its owner.
pub data Pair {
  theme_id: Text,
  name: Private<Name>,
  colors: ColorPair,
  places: Places? = none,  // This is none unless the pair is one of its theme's palette.
}

pub fn Pair.designer(self) -> Str { @name.owner }

pub fn Pair.theme_key(self) -> (Text, Text) { (@designer(), @theme_id) }

pub data PairIndexes {
  designer: store.Index<Text>,
  theme: store.Index<(Text, Text)>,
  palette: store.Index<(Text, Text)>,
}

pub PairIndexes is store.Indexes<Text, Pair> {
  fn add_keys(edit self, _id: Text, pair: Pair) {
    @designer.add(pair.designer())
    @theme.add(pair.theme_key())
    if pair.places is not none { @palette.add(pair.theme_key()) }
  }
}

// Each kind of vision has a queue of its own. The pairs that aren't settled for it come first, by
// id, which is oldest first, so that scarce volunteers settle some pairs instead of touching them
// all. The rest follow, by how few answers they have. queue.stet merges the checks in.
pub data StaircaseIndexes { queue: store.Index<(Text, Int, Text)> }

pub StaircaseIndexes is store.Indexes<(Text, Text), Staircase> {
  fn add_keys(edit self, key: (Text, Text), staircase: Staircase) {
    (pair_id, vision) = key
    answers = staircase.answer_count()
    rank = if advice.is_settled(answers, staircase.estimate()) { answers } else { 0 }
    @queue.add((vision, rank, pair_id))
  }
}

pub data OfferIndexes { vision: store.Index<Text> }

pub OfferIndexes is store.Indexes<Text, Offer> {
  fn add_keys(edit self, _pair_id: Text, offer: Offer) {
    claim every name: Text {
      @vision.has(name)
        == ((old @vision).has(name) or any vision in offer.visions { vision.name == name })
    }

    for vision in offer.visions { @vision.add(vision.name) }
  }
}

// What a theme's evidence has shown: the colors that its pairs reject, and how its palette came
// out. That's all that a pair's offer needs to know of the theme's other pairs.
pub data ThemeFindings { rejections: Rejections, outcome: Outcome? }

// This takes the place of defaults. A stored field's default is recorded in saved/ with the code
// that it calls, so it would pin `Rejections.new` and all that it uses.
fn ThemeFindings.empty() -> ThemeFindings {
  ThemeFindings { rejections: Rejections(), outcome: none }
}

pub type State {
  // By designer and theme id.
  pub themes: store.Table<(Text, Text), Private<Theme>> = store.Table(),
  // By the key of its theme.
  pub palettes: store.Table<(Text, Text), Palette> = store.Table(),
  // By pair id.
  pub pairs: store.Table<Text, Pair, store.InMemory, PairIndexes> = store.Table(),
  // By pair id and the name of a Vision. Every pair has one for each.
  pub staircases: store.Table<(Text, Text), Staircase, store.InMemory, StaircaseIndexes> =
    store.Table(),
  // Each volunteer's latest session, by their id. Its private fields hide the odd swatches.
  pub sessions: store.Table<Text, Session> = store.Table(),
  // The pairs for which a volunteer has been counted, by volunteer and pair id.
  pub judged: store.Table<(Text, Text), ()> = store.Table(),
  // By pair id. A pair has no row until its first check is counted.
  pub checks: store.Table<Text, Checks> = store.Table(),
  // The checks for which a volunteer has been counted, by volunteer, pair id and colors.
  pub checked: store.Table<(Text, Text, ColorPair), ()> = store.Table(),
  // What `offer_due` gives for each pair id, so that the queue needn't work through every pair.
  pub offers: store.Table<Text, Offer, store.InMemory, OfferIndexes> = store.Table(),
  // What `findings_due` gives for each theme, so that an offer needn't read its other pairs.
  pub findings: store.Table<(Text, Text), ThemeFindings> = store.Table(),
  // The version of the rules by which main last worked out all the offers, and what they rest on.
  pub offers_version: Int = 0,
}

// These are the names that older data has.
pub State is store.Tables {
  removed = ["shades", "has_offers"]
  findings as "standings"
}

pub const database = saved_state.Database<State>.new()

pub fn State.add_pair(edit self, id: Str, take pair: Pair) {
  @pairs.insert(id, pair)
  for vision in Vision.all { @staircases.insert((id, vision.name), Staircase()) }
}

// Whether `earlier` has lost no pair or answer, and any new staircase is a new pair's, and empty.
pub spec fn State.has_only_gained_pairs(self, earlier: State) -> Bool {
  (every id: Text {
    earlier.pairs.row(id) is none or identical(@pairs.row(id), earlier.pairs.row(id))
  })
    and every key: (Text, Text) {
      identical(@staircases.row(key), earlier.staircases.row(key))
        or (earlier.staircases.row(key) is none
          and earlier.pairs.row(key.0) is none
          and @staircases.row(key) == Staircase())
    }
}

// Replaces the palette's list of the colors that mustn't move.
pub fn State.fix_colors(edit self, theme: (Text, Text), fixed: [Size]) {
  claim @palettes.row(theme) is some(later) and later.fixed == fixed

  // No pair, answer, check or session is touched.
  claim identical(self, State {
    ..old self,
    palettes: @palettes,
    findings: @findings,
    offers: @offers,
  })

  stored = @palettes.get(theme) else panic("only a palette has colors to fix")
  @palettes.put(theme, Palette { ..stored, fixed })
  @update_findings(theme)
}
