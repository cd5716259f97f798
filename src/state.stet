// The stored data, and the rules that every change to it has to pass.
import server/private_rows { Private }
import server/saved_state { Tx }
import server/store

const max_themes = 1_000  // for each designer

pub type Name = Text where 1 <= it.size <= 200

pub data Theme { name: Name }

pub type State {
  // By designer and theme id.
  pub themes: store.Table<(Text, Text), Private<Theme>> = store.Table(),
}

pub State is store.Tables

pub const database = saved_state.Database<State>.new()

// Deletes what a removed member had. The library calls it as that member.
pub fn State.remove_member(edit self, edit tx: Tx, _member_id: Str) {
  State { themes: _ } = self  // A new table won't compile until it's listed here.
  _ = @themes.remove_range(:under(tx.user_id))
}

pub State is saved_state.Stored {
  keeps_members = true

  fn rules(before: State, after: State, edit tx: Tx) {
    State { themes } = after  // A new table won't compile until it's listed here.
    member = tx.user_id

    own_themes = themes.all_changes(before.themes, ((designer, _), _, _) => designer == member)
      and themes.all_new_values(before.themes, row => row.owner, owner => owner == member)
    tx.guard_rule("a designer can change only their own themes", own_themes)

    tx.guard_rule(
      "a designer's themes are within the quota",
      themes.count_under(member) <= max_themes,
      message: "You have too many themes.",
    )
  }
}
