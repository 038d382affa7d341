// The stored data, and the rules that it follows. Rows are kept in memory, and each change is
// synced to a log on disk before its response is sent.
import server/saved_state { Tx }
import server/store
import ./access
import ./library { Library }

pub type State { pub library: Library = Library() }
pub State is store.Tables

pub const database = saved_state.Database<State>.new()

pub State is saved_state.Stored {
  keeps_members = true

  // This runs after every change, whichever route or job made it. If a rule is broken, nothing is
  // saved. state.tests breaks each rule on purpose.
  fn rules(before: State, after: State, edit tx: Tx) {
    // A new table won't compile until it's listed here.
    Library { books } = after.library

    by_moderator = books.all_changes(before.library.books, (_, _, _) => access.moderates(tx.role))
    kept_by_moderator = tx.keeps_rule("only a moderator changes the catalog", by_moderator)
    proved require kept_by_moderator
  }
}
