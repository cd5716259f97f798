// Pairs of one theme are twins if they were submitted with the same two colors, in either order.
// They share their rejections, and no other evidence.
import server/store
import ./checks { Checks }
import ./color { ColorPair, Separation }
import ./vision { Vision }

// One of a theme's pairs, and its own checks.
pub data CheckedPair { submitted: ColorPair, checks: Checks }

// What's rejected in one theme. Any number of its pairs may be twins, so each is read just once.
pub type Rejections { separations: Map<(ColorPair, Vision), Separation> = Map() }

pub Rejections is store.Row
pub Rejections is Equal

pub fn Rejections.new(pairs: [CheckedPair] = []) -> Rejections {
  claim result.are_those_of(pairs)

  var found = Rejections {}
  for done, pair in pairs {
    invariant every at in 0..done {
      every vision: Vision { found.covers(pairs[at], vision) }
    }

    for vision in Vision.all {
      invariant found.has_only_those_of(pairs)
      invariant every at in 0..done {
        every other: Vision { found.covers(pairs[at], other) }
      }

      rejected = pair.checks.widest_rejected(vision)?.separation() else continue
      key = (pair.submitted.sorted(), vision)
      found.separations[key] = max(rejected, found.separations.get(key) else rejected)
    }
  }

  found
}

// The greatest separation that this group rejects, for any pair that was submitted like this.
pub fn Rejections.widest(self, submitted: ColorPair, vision: Vision) -> Separation? {
  @separations.get((submitted.sorted(), vision))
}

pub spec fn Rejections.are_those_of(self, pairs: [CheckedPair]) -> Bool {
  @has_only_those_of(pairs) and every pair in pairs {
    every vision: Vision { @covers(pair, vision) }
  }
}

// Whether any colors that the group rejects in the pair's checks are counted for its twins.
pub spec fn Rejections.covers(self, pair: CheckedPair, vision: Vision) -> Bool {
  every colors: ColorPair {
    if pair.checks.verdict(vision, colors) is :rejects {
      @widest(pair.submitted, vision) is some(widest) and colors.separation() <= widest
    }
  }
}

// Whether each rejection that's counted for some colors is in the checks of a pair that has them.
spec fn Rejections.has_only_those_of(self, pairs: [CheckedPair]) -> Bool {
  every submitted: ColorPair {
    every vision: Vision {
      if @widest(submitted, vision) is some(widest) {
        any pair in pairs {
          have_same_colors(pair.submitted, submitted)
            and pair.checks.widest_rejected(vision)?.separation() == widest
        }
      }
    }
  }
}

pub spec fn have_same_colors(one: ColorPair, other: ColorPair) -> Bool {
  one == other or (one.first == other.second and one.second == other.first)
}
