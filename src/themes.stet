// The routes by which a designer keeps her themes.
import json { Json }
import server/http { Created, Reply, Request, Response, SignedIn }
import server/private_rows { Private }
import server/verbs { Verbs }
import ./access
import ./state { database, Name, Theme }

pub fn add_routes(edit router: http.Router<Text>) { router.write("POST /themes", create) }

data NewTheme is Json { name: Name }
data ThemeResponse is Json { id: Text, name: Text }

fn create(caller: SignedIn<Text>, request: Request, new: NewTheme) -> Response {
  database.write(request, caller, (state, tx) => {
    id = tx.new_id()
    state.themes.insert(
      access.writer_for(tx).key(id),
      Private(tx.user_id, Theme { name: new.name }),
    )
    Created(ThemeResponse { id, name: new.name }).respond()
  })
}
