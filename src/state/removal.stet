// Deleting a pair, a palette, a theme or a member, with all that belongs to it.
part of state

pub fn State.remove_pair(edit self, id: Str) {
  @pairs.remove(id)
  _ = @staircases.remove_range(:under(id))
  @checks.remove(id)
  @offers.remove(id)
}

pub fn State.remove_palette(edit self, key: (Text, Text)) {
  @palettes.remove(key)
  spec earlier = self
  for id in @pairs.all_with_key(it => it.palette, key).keys() {
    invariant @has_only_lost_pairs(earlier)
    invariant every other: Text {
      @pairs.row(other) is not none
        or earlier.pairs.row(other) is none
        or earlier.pairs.row(other)?.theme_key() == key
    }

    @remove_pair(id)
  }

  @update_findings(key)
}

pub fn State.remove_theme(edit self, key: (Text, Text)) {
  claim @has_only_lost_themes(old self)

  @themes.remove(key)
  @palettes.remove(key)
  @findings.remove(key)
  for id in @pairs.all_with_key(it => it.theme, key).keys() {
    invariant @has_only_lost_themes(old self)

    @remove_pair(id)
  }
}

// Deletes what a removed member had. The library calls it as that member. Their answers stay in
// other designers' tallies, which name nobody.
pub fn State.remove_member(edit self, edit tx: Tx, _member_id: Str) {
  claim @has_only_lost_themes(old self)

  // A new table won't compile until it's listed here.
  State {
    themes: _,
    palettes: _,
    pairs: _,
    staircases: _,
    sessions: _,
    judged: _,
    checks: _,
    checked: _,
    offers: _,
    findings: _,
    offers_version: _,
  } = self

  if tx.members.get(tx.user_id) is not none { panic("only a removed member's rows are deleted") }

  for key in @themes.keys_in(:under(tx.user_id)) {
    invariant @has_only_lost_themes(old self)

    @remove_theme(key)
  }

  @sessions.remove(tx.user_id)
  _ = @judged.remove_range(:under(tx.user_id))
  _ = @checked.remove_range(:under(tx.user_id))
}

// Whether nothing was added to the pairs or evidence of `earlier`, and no offer left its pair.
spec fn State.has_only_lost_pairs(self, earlier: State) -> Bool {
  (every id: Text {
    identical(@offers.row(id), earlier.offers.row(id))
      or (@offers.row(id) is none and @pairs.row(id) is none)
  })
    and (every id: Text {
      @checks.row(id) is none or identical(@checks.row(id), earlier.checks.row(id))
    })
    and (every id: Text {
      @pairs.row(id) is none or identical(@pairs.row(id), earlier.pairs.row(id))
    })
    and every key: (Text, Text) {
      @staircases.row(key) is none or identical(@staircases.row(key), earlier.staircases.row(key))
    }
}

// The same, and a pair, a palette or a theme's findings are gone only if that theme is.
spec fn State.has_only_lost_themes(self, earlier: State) -> Bool {
  @has_only_lost_pairs(earlier)
    and (every id: Text {
      if @pairs.row(id) is none and earlier.pairs.row(id) is some(pair) {
        @has_no_theme(pair.theme_key())
      }
    })
    and every theme: (Text, Text) {
      @has_no_theme(theme)
        or (identical(@themes.row(theme), earlier.themes.row(theme))
          and identical(@palettes.row(theme), earlier.palettes.row(theme))
          and identical(@findings.row(theme), earlier.findings.row(theme)))
    }
}

spec fn State.has_no_theme(self, theme: (Text, Text)) -> Bool {
  @themes.row(theme) is none and @palettes.row(theme) is none and @findings.row(theme) is none
}
