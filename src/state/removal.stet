// Deleting a pair, a palette, a theme or a member, with all that belongs to it. Each public
// function leaves the findings and offers up to date.
part of state

pub fn State.remove_pair(edit self, id: Str) {
  pair = @pairs.get(id) else panic("only a stored pair is withdrawn")
  @drop_pair_rows(id)
  @update_findings(pair.theme_key())
}

pub fn State.remove_palette(edit self, key: (Text, Text)) {
  claim @has_only_lost_evidence(old self)

  // The palette goes, with all of its pairs and no others.
  claim @palettes.row(key) is none and @palettes.differs_only_at(old @palettes, key)
  claim every id: Text {
    (@pairs.row(id) is none) == ((old @pairs).row(id) is none or (old self).is_in_palette(id, key))
  }

  // Its rejections go too, so the theme's findings and its single pairs' offers may change, but
  // only to what's now due. Any other offer is as it was, or has gone with its pair.
  claim @findings.get(key) == @findings_due(key) and @findings.differs_only_at(old @findings, key)
  claim every id: Text {
    @has_kept_offer(old self, id)
      or (@pairs.row(id)?.theme_key() == key and @offers.row(id) == @offer_due(id))
  }

  @palettes.remove(key)
  spec earlier = self
  ids = @pairs.all_with_key(it => it.palette, key).keys()
  for done, id in ids {
    invariant @has_only_lost_pairs(earlier)
    invariant every at in 0..done { @pairs.row(ids[at]) is none }
    invariant every other: Text {
      @pairs.row(other) is not none
        or earlier.pairs.row(other) is none
        or earlier.is_in_palette(other, key)
    }

    @drop_pair_rows(id)
  }

  @update_findings(key)
}

pub fn State.remove_theme(edit self, key: (Text, Text)) {
  claim @has_only_lost_themes(old self)

  @themes.remove(key)
  @palettes.remove(key)
  @findings.remove(key)
  for id in @pairs.all_with_key(it => it.theme, key).keys() {
    invariant @has_only_lost_themes(old self)

    @drop_pair_rows(id)
  }
}

// Deletes what a removed member had. The library calls it as that member. Their answers stay in
// other designers' tallies, which name nobody.
pub fn State.remove_member(edit self, edit tx: Tx, _member_id: Str) {
  claim @has_only_lost_themes(old self)

  // A new table won't compile until it's listed here.
  State {
    themes: _,
    palettes: _,
    pairs: _,
    staircases: _,
    sessions: _,
    judged: _,
    checks: _,
    checked: _,
    offers: _,
    findings: _,
    offers_version: _,
  } = self

  if tx.members.get(tx.user_id) is not none { panic("only a removed member's rows are deleted") }

  for key in @themes.keys_in(:under(tx.user_id)) {
    invariant @has_only_lost_themes(old self)

    @remove_theme(key)
  }

  @sessions.remove(tx.user_id)
  _ = @judged.remove_range(:under(tx.user_id))
  _ = @checked.remove_range(:under(tx.user_id))
}

// This leaves the theme's findings to the caller, so that they're worked out once for many pairs.
fn State.drop_pair_rows(edit self, id: Str) {
  @pairs.remove(id)
  _ = @staircases.remove_range(:under(id))
  @checks.remove(id)
  @offers.remove(id)
}

spec fn State.is_in_palette(self, pair_id: Str, theme: (Text, Text)) -> Bool {
  @pairs.row(pair_id) is some(pair) and pair.theme_key() == theme and pair.places is not none
}

// Whether nothing was added to or edited in the pairs, answers and checks of `earlier`.
spec fn State.has_only_lost_evidence(self, earlier: State) -> Bool {
  (every id: Text {
    @checks.row(id) is none or identical(@checks.row(id), earlier.checks.row(id))
  })
    and (every id: Text {
      @pairs.row(id) is none or identical(@pairs.row(id), earlier.pairs.row(id))
    })
    and every key: (Text, Text) {
      @staircases.row(key) is none or identical(@staircases.row(key), earlier.staircases.row(key))
    }
}

// Whether the pair's offer is as it was in `earlier`, unless they're both gone.
spec fn State.has_kept_offer(self, earlier: State, pair_id: Str) -> Bool {
  identical(@offers.row(pair_id), earlier.offers.row(pair_id))
    or (@offers.row(pair_id) is none and @pairs.row(pair_id) is none)
}

spec fn State.has_only_lost_pairs(self, earlier: State) -> Bool {
  @has_only_lost_evidence(earlier) and every id: Text { @has_kept_offer(earlier, id) }
}

// Also, a pair, a palette or a theme's findings are gone only if that theme is.
spec fn State.has_only_lost_themes(self, earlier: State) -> Bool {
  @has_only_lost_pairs(earlier)
    and (every id: Text {
      if @pairs.row(id) is none and earlier.pairs.row(id) is some(pair) {
        @has_no_theme(pair.theme_key())
      }
    })
    and every theme: (Text, Text) {
      @has_no_theme(theme)
        or (identical(@themes.row(theme), earlier.themes.row(theme))
          and identical(@palettes.row(theme), earlier.palettes.row(theme))
          and identical(@findings.row(theme), earlier.findings.row(theme)))
    }
}

spec fn State.has_no_theme(self, theme: (Text, Text)) -> Bool {
  @themes.row(theme) is none and @palettes.row(theme) is none and @findings.row(theme) is none
}
