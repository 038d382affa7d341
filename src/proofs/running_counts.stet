// What makes the running counts exact, and the lemmas behind the claims in running_counts.stet.
part of running_counts

pub spec fn all_votes(library: Library) -> [VoteKey] {
  claim is_distinct(result)
  claim every key: VoteKey { result.has(key) == (library.votes.row(key) is not none) }

  library.votes.contents().entry_list().map(row => row.key)
}

// What one vote adds to a group's count on a review.
pub spec fn share(library: Library, groups: Groups, review: Str, group: Str, key: VoteKey) -> Int {
  vote = library.votes.row(key) else return 0
  if key.0 != review or groups.owner_of(key.0, key.1, vote.opinion) != group { return 0 }
  if vote.opinion is :helpful { 1 } else { -1 }
}

// A group's count on a review the slow way, from every stored vote.
pub spec fn plain_count(library: Library, groups: Groups, review: Str, group: Str) -> Int {
  opaque

  all_votes(library).sum(key => share(library, groups, review, group, key))
}

pub spec fn are_exact(
  counts: Map<Text, Int>,
  library: Library,
  groups: Groups,
  review: Str,
) -> Bool {
  every group: Text {
    (counts.get(group) else 0) == plain_count(library, groups, review, group)
  }
}

// Whether this is the row that the review should have. A deleted review has none.
pub spec fn is_exact_row(
  row: ReviewCounts?,
  library: Library,
  groups: Groups,
  review: Str,
) -> Bool {
  tally = library.tallies.row(review) else return row is none
  filed = row else return tally.cleanup_at is not none
  tally.cleanup_at is none
    and filed.book == tally.book
    and filed.net == tally.helpful - tally.unhelpful
    and are_exact(filed.coordinated, library, groups, review)
}

spec fn has_same_counts(row: ReviewCounts?, other: ReviewCounts?) -> Bool {
  a = row else return other is none
  b = other else return false
  a.book == b.book and a.net == b.net and identical(a.coordinated, b.coordinated)
}

spec fn RunningCounts.genre_of(self, filed: ReviewCounts) -> Text? {
  if filed.genre is some(genre) { genre } else { @large_books.row(filed.book) }
}

pub spec fn RunningCounts.is_filed_in(self, scope: Scope, review: Str) -> Bool {
  filed = @rows.row(review) else return false
  match scope {
    :everything => true
    :genre(genre) => @genre_of(filed) == genre
    :book(book) => filed.book == book
  }
}

spec fn RunningCounts.is_in_bucket(self, bucket: Bucket, review: Str) -> Bool {
  filed = @rows.row(review) else return false
  if bucket == ("everything", "") { return true }
  genre = filed.genre else return bucket.0 == "overflow" and bucket.1 == filed.book
  (bucket.0 == "genre" and bucket.1 == genre) or (bucket.0 == "book" and bucket.1 == filed.book)
}

// Whether the review, if it's filed, is in the genre that its book has in the library.
spec fn RunningCounts.has_right_genre(self, library: Library, review: Str) -> Bool {
  filed = @rows.row(review) else return true
  genre = @genre_of(filed) else return false
  book = library.books.row(filed.book) else return true
  genre == book.genre
}

pub spec fn RunningCounts.has_right_genres(self, library: Library) -> Bool {
  every review: Text { @has_right_genre(library, review) }
}

pub spec fn RunningCounts.are_exact_for(self, library: Library, groups: Groups) -> Bool {
  opaque

  @has_right_genres(library)
    and every review: Text { is_exact_row(@rows.row(review), library, groups, review) }
}

pub spec fn is_one_change(
  old_library: Library,
  old_groups: Groups,
  library: Library,
  groups: Groups,
) -> Bool {
  library.is_same_change(old_library) and groups.is_same_change(old_groups)
}

// Whether the vote, and the group that it's in, are the same in both states.
spec fn is_unchanged(
  old_library: Library,
  old_groups: Groups,
  library: Library,
  groups: Groups,
  key: VoteKey,
) -> Bool {
  identical(library.votes.row(key), old_library.votes.row(key))
    and groups.owner_of(key.0, key.1, :helpful) == old_groups.owner_of(key.0, key.1, :helpful)
    and groups.owner_of(key.0, key.1, :unhelpful) == old_groups.owner_of(key.0, key.1, :unhelpful)
}

// A count moves by as much as the shares of the votes that changed.
proof fn count_moves(
  old_library: Library,
  old_groups: Groups,
  library: Library,
  groups: Groups,
  review: Str,
  group: Str,
  voters: [Text],
) {
  require is_distinct(voters)
  require every key: VoteKey {
    key.0 != review
      or voters.has(key.1)
      or is_unchanged(old_library, old_groups, library, groups, key)
  }

  claim plain_count(library, groups, review, group)
      - voters.sum(it => share(library, groups, review, group, (review, it)))
    == plain_count(old_library, old_groups, review, group)
      - voters.sum(it => share(old_library, old_groups, review, group, (review, it)))

  keys = without_repeats(all_votes(old_library) + all_votes(library))
  same_sum(keys, all_votes(library), key => share(library, groups, review, group, key))
  same_sum(keys, all_votes(old_library), key => share(old_library, old_groups, review, group, key))
  same_sum(keys, voters.map(it => (review, it)), key => {
    share(library, groups, review, group, key) - share(old_library, old_groups, review, group, key)
  })
}

proof fn count_is_voters(
  library: Library,
  groups: Groups,
  review: Str,
  group: Str,
  voters: [Text],
) {
  require is_distinct(voters)
  require every voter: Text {
    voters.has(voter) or share(library, groups, review, group, (review, voter)) == 0
  }

  claim plain_count(library, groups, review, group)
    == voters.sum(it => share(library, groups, review, group, (review, it)))

  same_sum(
    all_votes(library),
    voters.map(it => (review, it)),
    key => share(library, groups, review, group, key),
  )
}

proof fn stays_exact(
  row: ReviewCounts?,
  old_library: Library,
  old_groups: Groups,
  library: Library,
  groups: Groups,
  review: Str,
) {
  require is_exact_row(row, old_library, old_groups, review)
  require identical(library.tallies.row(review), old_library.tallies.row(review))
  require every key: VoteKey {
    key.0 != review or is_unchanged(old_library, old_groups, library, groups, key)
  }

  claim is_exact_row(row, library, groups, review)

  prove every group: Text {
    plain_count(library, groups, review, group)
      == plain_count(old_library, old_groups, review, group)
  } by {
    count_moves(old_library, old_groups, library, groups, review, group, [])
  }
}
