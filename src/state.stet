// The stored data, and the rules that every change to it has to follow.
import server/saved_state { Tx }
import server/store
import ./access
import ./brief { Brief }

pub type State { pub titles: store.Table<Text, Brief> = store.Table() }
pub State is store.Tables

pub const database = saved_state.Database<State>.new()

pub State is saved_state.Stored {
  fn rules(before: State, after: State, edit tx: Tx) {
    // A new table won't compile until it's listed here.
    State { titles } = after

    same_titles =
      titles.all_changes(before.titles, (_, was, now) => was is not none and now is not none)
    tx.guard_rule(
      "only an operator adds or removes a title",
      same_titles or tx.role >= access.operator_role,
    )
  }
}
