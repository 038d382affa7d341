// Removes what a deleted review or a departed member leaves behind. Either may have any number of
// votes, so this works in the background, a batch at a time.
import server/http
import server/jobs
import server/members
import server/saved_state { Tx }
import ./state { database, State }

const batch_size = 500

pub fn add_tasks(edit router: http.Router<Text>) {
  router.background(() => {
    jobs.when_due(database, state => state.library.tallies.times(it => it.cleanup), after_review)
  })

  database.background(edit router, operator => {
    members.clean_up_removed(operator, database, after_member)
  })
}

fn after_review(edit state: State, edit _tx: Tx, review: Str) {
  claim state.library.is_same_change((old state).library)

  if state.library.reviews.has(review) { panic("only a deleted review is due for cleanup") }
  for (_, voter) in state.library.votes.all().under(review).limit(batch_size).keys() {
    state.library.remove_vote(review, voter)
  }

  has_more = state.groups.forget_review(review, batch_size)
  state.library.end_cleanup_step(review, has_more)
}

// Returns whether there may be more to remove. The change is made as the member who left.
fn after_member(edit state: State, edit tx: Tx, _member: Str) -> Bool {
  claim state.library.is_same_change((old state).library)

  if tx.members.get(tx.user_id) is not none { panic("only a member who has left is cleaned up") }

  reviews =
    state.library.reviews.all_with_key(it => it.reviewer, tx.user_id).limit(batch_size).keys()
  for id in reviews { state.library.remove_review(id, tx.user_id, tx.now) }

  votes = state.library.votes.all_with_key(it => it.voter, tx.user_id).limit(batch_size).keys()
  for (review, _) in votes { state.library.remove_vote(review, tx.user_id) }

  // The marks go last, or a vote that's waiting its turn would count in full meanwhile.
  if not reviews.is_empty() or not votes.is_empty() { return true }
  prove every review: Text { not state.library.votes.has((review, tx.user_id)) }
  state.groups.forget_member(tx.user_id, batch_size)
}
