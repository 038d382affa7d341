// The stored data, and the rules that it follows. Rows are kept in memory, and each change is
// synced to a log on disk before its response is sent.
import server/saved_state { Tx }
import server/store
import ./access
import ./library { Library }

pub type State { pub library: Library = Library() }
pub State is store.Tables

pub const database = saved_state.Database<State>.new()

pub State is saved_state.Stored {
  keeps_members = true

  // This runs after every change, whichever route or job made it. If a rule is broken, nothing is
  // saved. state.tests breaks each rule on purpose.
  fn rules(before: State, after: State, edit tx: Tx) {
    // A new table won't compile until it's listed here.
    Library { books, reviews } = after.library

    by_moderator = books.all_changes(before.library.books, (_, _, _) => access.moderates(tx.role))
    kept_by_moderator = tx.keeps_rule("only a moderator changes the catalog", by_moderator)
    proved require kept_by_moderator

    own_reviews = reviews.all_old_rows(before.library.reviews, row => row.reviewer == tx.user_id)
      and reviews.all_new_values(
        before.library.reviews,
        row => row.reviewer,
        id => id == tx.user_id,
      )
    kept_own_reviews = tx.keeps_rule("only its reviewer writes or removes a review", own_reviews)
    proved require kept_own_reviews

    // An honest request can break a quota, so it has a message and isn't proved.
    few_reviews = reviews.count_by(it => it.reviewer, tx.user_id) <= 5_000
    tx.guard_rule(
      "a member's reviews are limited",
      few_reviews,
      message: "You have too many reviews.",
    )
  }
}
