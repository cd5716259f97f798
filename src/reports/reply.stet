// The shape of a report, as it's sent.
part of reports

pub data ThemeReport {
  id: Text,
  name: Text,
  needed_separation: Separation?,
  lacking_evidence: List<Vision>,
  pairs: List<PairReport>,
  palette: PaletteReport?,
}

pub ThemeReport is Json { writes_null = true }

data PairReport {
  id: Text,
  name: Text,
  colors: ColorPair,
  separation: Separation,
  suggestion: Suggestion?,
  lacking_evidence: List<Vision>,
  groups: List<GroupReport>,
}

PairReport is Json { writes_null = true }

// `checks` counts only those of the suggested colors.
data GroupReport {
  vision: Vision,
  answers: Int,
  estimate: Separation?,
  checks: Int,
  rejected: ColorPair?,
}

GroupReport is Json { writes_null = true }

type PaletteStatus = waiting | no_fit | suggested

// `blocking` holds the ids of pairs.
data PaletteReport { colors: List<ColorReport>, status: PaletteStatus, blocking: List<Text> }

data ColorReport { name: Text, color: Color, suggested: Color?, is_fixed: Bool }
ColorReport is Json { writes_null = true }
