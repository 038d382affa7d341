// Edits that no route can make, with which state.tests breaks the rules.

pub fn force_vote(edit library: Library, review: Str, voter: Str) {
  library.votes.put((review, voter), Vote { review, opinion: :helpful, cast_at: Moment.epoch() })
  library.add_to_tally(review, :helpful, 1)
}

pub fn miscount(edit library: Library, review: Str, opinion: Opinion) {
  library.add_to_tally(review, opinion, 1)
}
