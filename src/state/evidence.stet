// Reads the stored answers and checks, and works out a theme's rejections and palette from them.
part of state

pub fn State.staircase(self, pair_id: Str, vision: Vision) -> Staircase {
  @staircases.get((pair_id, vision.name)) else panic("every pair has a staircase for each vision")
}

pub fn State.groups(self, pair_id: Str) -> List<Group> {
  claim result == @stored_groups(pair_id)

  Vision.all.map(vision => Group(vision, @staircase(pair_id, vision)))
}

// This is for claims, which can't call `groups`, since it panics if a staircase is missing.
pub spec fn State.stored_groups(self, pair_id: Str) -> [Group] {
  Vision.all.map(vision => Group(vision, @staircases.row((pair_id, vision.name)) else Staircase()))
}

pub fn State.checks_of(self, pair_id: Str) -> Checks { @checks.get(pair_id) else Checks() }

// What's rejected for each set of the theme's twins, read afresh from their checks.
pub fn State.rejections(self, theme: (Text, Text)) -> Rejections {
  claim result.are_those_of(@checked_pairs(theme))
  claim @are_covered(result, theme)

  Rejections(@checked_pairs(theme))
}

fn State.checked_pairs(self, theme: (Text, Text)) -> List<CheckedPair> {
  claim every each in result {
    any id: Text {
      @pairs.row(id) is some(pair)
        and pair.theme_key() == theme
        and each.submitted == pair.colors
        and each.checks == @checks_of(id)
    }
  }

  @pairs
    .all_with_key(it => it.theme, theme)
    .to_list()
    .map(((id, pair)) => CheckedPair { submitted: pair.colors, checks: @checks_of(id) })
}

// Whether these have all that's rejected for any of the theme's pairs.
pub spec fn State.are_covered(self, rejections: Rejections, theme: (Text, Text)) -> Bool {
  every id: Text {
    if @pairs.row(id) is some(pair) and pair.theme_key() == theme {
      every vision: Vision {
        rejections.covers(CheckedPair { submitted: pair.colors, checks: @checks_of(id) }, vision)
      }
    }
  }
}

// Returns none if the theme has no palette. `rejections` are the theme's.
pub fn State.solution(self, theme: (Text, Text), rejections: Rejections) -> Solution? {
  claim (result is none) == (@palettes.row(theme) is none)
  claim if result is some(solution) {
    @palettes.row(theme) is some(stored)
      and solution.solves(stored.colors, stored.fixed, @links(theme, rejections))
  }

  claim if result is some(:suggested(choice)) { @gives_needs(choice, theme, rejections) }

  stored = try @palettes.get(theme)
  palette.solve(stored.colors, stored.fixed, @links(theme, rejections))
}

// The pairs that are left in a theme's palette, oldest first.
pub fn State.links(self, theme: (Text, Text), rejections: Rejections) -> List<Link> {
  claim every link in result { @is_link(link, theme, rejections) }
  claim every id: Text {
    if @pairs.row(id) is some(pair) and pair.theme_key() == theme and pair.places is not none {
      any link in result { link.pair_id == id }
    }
  }

  @pairs.all_with_key(it => it.palette, theme).to_list().map(((pair_id, pair)) => Link {
    pair_id,
    places: pair.places else panic("only a palette's pairs are in this index"),
    need: advice.need(pair.colors, @groups(pair_id), rejections)?.separation,
  })
}

// Whether these colors put each pair of the theme's palette at least as far apart as it needs.
pub spec fn State.gives_needs(
  self,
  choice: [Color],
  theme: (Text, Text),
  rejections: Rejections,
) -> Bool {
  every id: Text {
    if @pairs.row(id) is some(pair) and pair.theme_key() == theme and pair.places is some(places) {
      advice.need(pair.colors, @stored_groups(id), rejections) is some(need)
        and max(places.first, places.second) < choice.size
        and need.separation <= places.pick(choice).separation()
    }
  }
}

spec fn State.is_link(self, link: Link, theme: (Text, Text), rejections: Rejections) -> Bool {
  @pairs.row(link.pair_id) is some(pair)
    and pair.theme_key() == theme
    and pair.places == link.places
    and link.need == advice.need(pair.colors, @stored_groups(link.pair_id), rejections)?.separation
}
