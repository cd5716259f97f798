// Keeps each theme's findings and each pair's offer equal to what the evidence gives.
part of state

// Works out the theme's rejections and its palette's outcome again. Its offers follow them.
pub fn State.update_findings(edit self, theme: (Text, Text)) {
  claim @findings.get(theme) == @findings_due(theme)
  claim @findings.differs_only_at(old @findings, theme)
  claim if @has_due_offers(theme) returns are_due { are_due or identical(@findings, old @findings) }

  // No other theme's offer changes, and one that does change becomes what's due.
  claim every id: Text {
    identical(@offers.row(id), (old @offers).row(id))
      or (@pairs.row(id)?.theme_key() == theme and @offers.row(id) == @offer_due(id))
  }

  due = @findings_due(theme)
  if due == @findings.get(theme) { return }
  if due is some(findings) { @findings.put(theme, findings) } else { @findings.remove(theme) }

  ids = @pairs.all_with_key(it => it.theme, theme).keys()
  for done, id in ids {
    invariant every at in 0..done { @offers.row(ids[at]) == @offer_due(ids[at]) }
    invariant every other: Text {
      identical(@offers.row(other), (old @offers).row(other)) or ids[..done].has(other)
    }

    @update_offer(id)
  }
}

// Returns none if the theme's pairs have nothing to share.
fn State.findings_due(self, theme: (Text, Text)) -> ThemeFindings? {
  if not @themes.has(theme) { return none }

  rejections = @rejections(theme)
  due = ThemeFindings { outcome: @solution(theme, rejections)?.outcome(), rejections }
  if due == ThemeFindings.empty() { none } else { due }
}

fn State.has_due_findings(self, theme: (Text, Text)) -> Bool {
  @findings.get(theme) == @findings_due(theme)
}

pub fn State.update_offer(edit self, pair_id: Str) {
  if @offer_due(pair_id) is some(offer) {
    @offers.put(pair_id, offer)
  } else {
    @offers.remove(pair_id)
  }
}

fn State.offer_due(self, pair_id: Str) -> Offer? {
  pair = try @pairs.get(pair_id)
  groups = @groups(pair_id)
  findings = @findings.get(pair.theme_key()) else ThemeFindings.empty()
  advised = advice.advise(pair.colors, pair.places, findings.outcome, groups, findings.rejections)
  advised.offer(groups, @checks_of(pair_id))
}

fn State.has_due_offers(self, theme: (Text, Text)) -> Bool {
  @pairs.all_with_key(it => it.theme, theme).keys().all(id => @offers.get(id) == @offer_due(id))
}
