// The stored data, and the rules that it follows. Rows are kept in memory, and each change is
// synced to a log on disk before its response is sent.
import json { Json }
import server/saved_state { Tx }
import server/store
import ./access
import ./groups { Groups }
import ./library { Library }
import ./running_counts { RunningCounts }

// A scan that has finished. It read the votes as they were at `started_at`.
pub data Scan { started_at: Moment, votes_examined: Int }
pub Scan is Json

pub type State {
  pub library: Library = Library(),
  pub groups: Groups = Groups(),
  pub running_counts: RunningCounts = RunningCounts(),
  pub last_scan: Scan? = none,
}

pub State is store.Tables

// The claims about replies and scores start from this.
pub spec fn State.is_valid(self) -> Bool {
  @library.is_valid() and @groups.is_valid() and @running_counts.are_exact_for(@library, @groups)
}

pub proof fn new_state_is_valid() { claim State {}.is_valid() }

pub const database = saved_state.Database<State>.new()

// What every change ends with, after a route's or a job's own edits.
fn State.follow(edit self, before: State) {
  @groups.take_cast_votes(before.library, @library)
  @running_counts.follow(before.library, before.groups, @library, @groups)
}

pub State is saved_state.Stored {
  keeps_members = true
  keeps_jobs = true

  fn add_to_change(before: State, edit after: State, edit _tx: Tx) { after.follow(before) }

  // This runs after every change, whichever route or job made it. If a rule is broken, nothing is
  // saved. state.tests breaks each rule on purpose.
  fn rules(before: State, after: State, edit tx: Tx) {
    // A new table won't compile until it's listed here.
    Library { books, moves, reviews, tallies, votes, last_turn: _ } = after.library

    by_moderator = books.all_changes(before.library.books, (_, _, _) => access.moderates(tx.role))
    kept_by_moderator = tx.keeps_rule("only a moderator changes the catalog", by_moderator)
    proved require kept_by_moderator

    own_reviews = reviews.all_old_rows(before.library.reviews, row => row.reviewer == tx.user_id)
      and reviews.all_new_values(
        before.library.reviews,
        row => row.reviewer,
        id => id == tx.user_id,
      )
    kept_own_reviews = tx.keeps_rule("only its reviewer writes or removes a review", own_reviews)
    proved require kept_own_reviews

    unedited = books.all_changes(before.library.books, (_, _, now) => now is not none)
      and reviews.all_changes(before.library.reviews, (_, was, now) => was is none or now is none)
    kept_unedited = tx.keeps_rule("books aren't removed, and reviews aren't edited", unedited)
    proved require kept_unedited

    corrects_no_book = books.all_old_rows(before.library.books, _ => false)
    reviews_stay = corrects_no_book
      or (reviews.all_old_rows(before.library.reviews, _ => false)
        and votes.all_old_rows(before.library.votes, _ => false))
    kept_reviews_stay =
      tx.keeps_rule("a corrected book keeps its reviews, and they keep their votes", reviews_stay)
    proved require kept_reviews_stay

    remembered = moves.all_old_rows(before.library.moves, _ => false)
      and books.all_changes(before.library.books, (id, old_book, new_book) => {
        was = old_book else return true
        new_book?.genre == was.genre or moves.count_under(id) > before.library.moves.count_under(id)
      })

    kept_remembered = tx.keeps_rule("a book's changes of genre are remembered", remembered)
    proved require kept_remembered

    listed = after.library.keeps_reviews_listed(before.library)
    kept_listed = tx.keeps_rule("a review is listed under its book until it goes", listed)
    proved require kept_listed

    own_votes = votes.all_changes(before.library.votes, ((id, voter), _, _) => {
      voter == tx.user_id or not reviews.has(id)
    })

    kept_own_votes =
      tx.keeps_rule("only its voter changes a vote, while the review exists", own_votes)
    proved require kept_own_votes

    for_others = votes.all_changes(before.library.votes, ((id, voter), _, new_vote) => {
      vote = new_vote else return true
      vote.review == id and reviews.get(id) is some(review) and review.reviewer != voter
    })

    kept_for_others = tx.keeps_rule("a vote is on someone else's review", for_others)
    proved require kept_for_others

    helpful_adds_up = votes.totals_match(
      before.library.votes,
      key: vote => vote.review,
      amount: vote => if vote.opinion is :helpful { 1 } else { 0 },
      totals: tallies,
      totals_before: before.library.tallies,
      total: tally => tally.helpful,
    )
    kept_helpful_adds_up = tx.keeps_rule("the helpful counts are exact", helpful_adds_up)
    proved require kept_helpful_adds_up

    unhelpful_adds_up = votes.totals_match(
      before.library.votes,
      key: vote => vote.review,
      amount: vote => if vote.opinion is :unhelpful { 1 } else { 0 },
      totals: tallies,
      totals_before: before.library.tallies,
      total: tally => tally.unhelpful,
    )
    kept_unhelpful_adds_up = tx.keeps_rule("the unhelpful counts are exact", unhelpful_adds_up)
    proved require kept_unhelpful_adds_up

    fair_verdicts = after.groups.has_fair_verdicts(before.groups, tx)
    kept_fair_verdicts =
      tx.keeps_rule("only a moderator with no part in a group decides on it", fair_verdicts)
    proved require kept_fair_verdicts

    members_stay = after.groups.keeps_members(before.groups, tx)
    kept_members_stay =
      tx.keeps_rule("a group keeps its members, and gains none unseen by a verdict", members_stay)
    proved require kept_members_stay

    fair_openings = after.groups.has_fair_openings(before.groups, tx)
    kept_fair_openings =
      tx.keeps_rule("only a moderator with no part in a group opens it", fair_openings)
    proved require kept_fair_openings

    limited = after.groups.limits_opened_groups(before.groups)
    kept_limited =
      tx.keeps_rule("an opened group gains no members, and no votes while it's cleared", limited)
    proved require kept_limited

    marks_stay = after.groups.keeps_marks(before.groups, after.library, tx)
    kept_marks_stay = tx.keeps_rule("a marked vote stays in its group", marks_stay)
    proved require kept_marks_stay

    own_marks = after.groups.marks_only_covered_votes(before.groups, after.library)
    kept_own_marks = tx.keeps_rule("a group is marked only with its own votes", own_marks)
    proved require kept_own_marks

    honored = after.groups.honors_confirmations(before.groups)
    kept_honored = tx.keeps_rule("a confirmed group gets the new votes that it covers", honored)
    proved require kept_honored

    held = after.groups.holds_cast_votes(before.groups, before.library, after.library)
    kept_held = tx.keeps_rule("a confirmed group gets a free vote as it's cast", held)
    proved require kept_held

    // An honest request can break a quota, so it has a message and isn't proved.
    few_reviews = reviews.count_by(it => it.reviewer, tx.user_id) <= 5_000
    tx.guard_rule(
      "a member's reviews are limited",
      few_reviews,
      message: "You have too many reviews.",
    )

    few_votes = votes.count_by(it => it.voter, tx.user_id) <= 100_000
    tx.guard_rule("a member's votes are limited", few_votes, message: "You have too many votes.")

    if not tx.skips_proof {
      proved require if before.library.is_valid() { after.library.is_valid() }
      proved require if before.groups.is_valid() { after.groups.is_valid() }
      proved require if before.running_counts.are_exact_for(before.library, before.groups) {
        after.running_counts.are_exact_for(after.library, after.groups)
      }
    }
  }
}
