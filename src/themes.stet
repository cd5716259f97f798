// The routes by which a designer keeps her themes and their pairs.
import json { Json }
import server/http { Created, Reply, Request, Response, SignedIn }
import server/private_rows { Private }
import server/verbs { Verbs }
import ./access
import ./color { Color, ColorPair }
import ./state { database, Name, Pair, Theme }

pub fn add_routes(edit router: http.Router<Text>) {
  router.write("POST /themes", add_theme)
  router.read("GET /themes", list_themes)
  router.write("DELETE /themes/:id", delete_theme)

  // allow(mass-assignment): the designer chooses both of a pair's colors, which is all that it has.
  router.write("POST /themes/:id/pairs", add_pair)
  router.write("DELETE /pairs/:id", delete_pair)
}

data NewTheme is Json { name: Name }
data ThemeResponse is Json { id: Text, name: Text }

fn add_theme(caller: SignedIn<Text>, request: Request, new: NewTheme) -> Response {
  database.write(request, caller, (state, tx) => {
    id = tx.new_id()
    state.themes.insert(
      access.writer_for(tx).key(id),
      Private(tx.user_id, Theme { name: new.name }),
    )
    Created(ThemeResponse { id, name: new.name }).respond()
  })
}

data ThemeList is Json { themes: List<ThemeResponse> }

fn list_themes(caller: SignedIn<Text>, request: Request) -> ThemeList {
  database.read(request, state => {
    viewer = access.viewer_for(caller)
    rows = state.themes.all().under(viewer.member()).to_list()
    themes = rows.map((((_, id), stored)) => ThemeResponse { id, name: viewer.open(stored).name })
    ThemeList { themes }
  })
}

fn delete_theme(caller: SignedIn<Text>, request: Request, id: Str) -> Response {
  database.write(request, caller, (state, tx) => {
    viewer = access.writer_for(tx)
    _ = viewer.theme(state, id)
    state.remove_theme(viewer.key(id))
    http.empty(204)
  })
}

data NewPair is Json { name: Name, colors: ColorPair }
pub data PairResponse is Json { id: Text, name: Text, colors: ColorPair }

fn add_pair(caller: SignedIn<Text>, request: Request, id: Str, new: NewPair) -> Response {
  database.write(request, caller, (state, tx) => {
    _ = access.writer_for(tx).theme(state, id)
    pair_id = tx.new_id()
    pair = Pair { theme_id: id, name: Private(tx.user_id, new.name), colors: new.colors }
    state.add_pair(pair_id, pair)
    Created(PairResponse { id: pair_id, name: new.name, colors: new.colors }).respond()
  })
}

fn delete_pair(caller: SignedIn<Text>, request: Request, id: Str) -> Response {
  database.write(request, caller, (state, tx) => {
    _ = access.writer_for(tx).pair(state, id)
    state.remove_pair(id)
    http.empty(204)
  })
}
