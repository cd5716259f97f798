// What the scripts send to the server, and read from it.
import json { Json }

pub data Created is Json { id: Text }

pub data Colors { first: Text, second: Text }
pub data NewPair is Json { name: Text, colors: Colors }

pub data NamedColor { name: Text, color: Text }
pub data NamedPair { first: Text, second: Text }
pub data NewPalette is Json { colors: List<NamedColor>, pairs: List<NamedPair>? = none }

pub type Vision = typical | protan | deutan | tritan | monochrome

pub data Trial { number: Int, swatches: List<Text> }
pub data Session is Json { id: Text, status: Text, trial: Trial? }

pub data Report is Json {
  id: Text,
  name: Text,
  needed_separation: Int?,
  lacking_evidence: List<Vision>,
  pairs: List<PairReport>,
  palette: PaletteReport?,
}

pub data PairReport {
  id: Text,
  name: Text,
  colors: Colors,
  separation: Int,
  suggestion: Suggestion?,
  lacking_evidence: List<Vision>,
  groups: List<Group>,
}

pub fn PairReport.group(self, vision: Vision) -> Group {
  @groups.first_where(group => group.vision == vision) else panic("a group is missing")
}

pub data Suggestion {
  colors: Colors,
  is_changed: Bool,
  needed_separation: Int,
  most_demanding: Vision,
}

pub data Group { vision: Vision, answers: Int, estimate: Int?, checks: Int, rejected: Colors? }

pub data PaletteReport { colors: List<ColorReport>, status: Text, blocking: List<Text> }
pub data ColorReport { name: Text, color: Text, suggested: Text?, is_fixed: Bool }
