// The routes by which a designer submits a theme's palette, fixes its colors, and deletes it.
import error
import json { Json }
import server/http { Created, Reply, Request, Response, SignedIn }
import server/private_rows { Private }
import server/verbs { Verbs }
import ./access
import ./color { Color }
import ./palette { ColorName, Palette, Places }
import ./state { database, Name, Pair }
import ./themes { PairResponse }

pub fn add_routes(edit router: http.Router<Text>) {
  // 496 pairs take about 250 KB, if every byte of their names is escaped.
  router.with(http.Options { max_body: 512 << 10 }, group => {
    group.write("POST /themes/:id/palette", add_palette)
  })

  router.write("PUT /themes/:id/palette/fixed", fix_colors)
  router.write("DELETE /themes/:id/palette", delete_palette)
}

data NamedColor { name: ColorName, color: Color }
data NamedPair { first: ColorName, second: ColorName }
type NamedColors = List<NamedColor> where 2 <= it.size <= 32
data NewPalette is Json { colors: NamedColors, pairs: List<NamedPair>? = none }

// Fails with 400 unless the names differ, and the pairs are distinct pairs of them.
fn NewPalette.places(self) -> List<Places> {
  names = @colors.map(named => named.name)
  if Set.of(names).size < names.size { fail error.bad_request("Two colors have the same name.") }

  pairs = @pairs else return every_pair_of(names.size)
  if pairs.is_empty() { fail error.bad_request("A palette needs a pair.") }

  var found = List<Places>()
  for pair in pairs {
    (some(first), some(second)) = (names.find(pair.first), names.find(pair.second))
      else fail error.bad_request("A pair names a color that isn't in the palette.")
    if first == second { fail error.bad_request("A color is paired with itself.") }

    places = Places { first, second }
    if found.has(places) or found.has(Places { first: second, second: first }) {
      fail error.bad_request("A pair is repeated.")
    }

    found.push(places)
  }

  found
}

fn every_pair_of(count: Size) -> List<Places> {
  var pairs = List<Places>()
  for first in 0..count {
    for second in first + 1..count { pairs.push(Places { first, second }) }
  }

  pairs
}

data PaletteResponse is Json { pairs: List<PairResponse> }

fn add_palette(caller: SignedIn<Text>, request: Request, id: Str, new: NewPalette) -> Response {
  all_places = new.places()
  (names, colors) = (new.colors.map(named => named.name), new.colors.map(named => named.color))
  database.write(request, caller, (state, tx) => {
    viewer = access.writer_for(tx)
    _ = viewer.theme(state, id)
    if state.palettes.has(viewer.key(id)) {
      fail error.conflict("This theme already has a palette.", code: "palette_exists")
    }

    state.palettes.insert(viewer.key(id), Palette { names: Private(tx.user_id, names), colors })
    var pairs = List<PairResponse>()
    spec earlier = state
    for places in all_places {
      invariant state.has_only_gained_pairs(earlier)

      pair_id = tx.new_id()
      name: Name = "{names[places.first]} / {names[places.second]}"
      pair = Pair {
        theme_id: id,
        name: Private(tx.user_id, name),
        colors: places.pick(colors),
        places,
      }

      pairs.push(PairResponse { id: pair_id, name, colors: pair.colors })
      state.add_pair(pair_id, pair)
    }

    Created(PaletteResponse { pairs }).respond()
  })
}

data FixedColors is Json { names: List<Text> }

// Fails with 400 unless the names differ, and are all among the palette's.
fn FixedColors.positions(self, known: [ColorName]) -> List<Size> {
  claim if succeeds {
    result.size == @names.size and every done, at in result { known.get(at) == @names[done] }
  }

  var found = List<Size>()
  for name in @names {
    at = known.find_where(each => each == name)
      else fail error.bad_request("A name isn't in the palette.")
    if found.has(at) { fail error.bad_request("A name is repeated.") }
    found.push(at)
  }

  found
}

fn fix_colors(caller: SignedIn<Text>, request: Request, id: Str, fixed: FixedColors) -> Response {
  database.write(request, caller, (state, tx) => {
    viewer = access.writer_for(tx)
    names = viewer.open(error.found(state.palettes.get(viewer.key(id))).names)
    state.fix_colors(viewer.key(id), fixed.positions(names))
    http.empty(204)
  })
}

fn delete_palette(caller: SignedIn<Text>, request: Request, id: Str) -> Response {
  database.write(request, caller, (state, tx) => {
    key = access.writer_for(tx).key(id)
    _ = error.found(state.palettes.get(key))
    state.remove_palette(key)
    http.empty(204)
  })
}
