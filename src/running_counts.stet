// What each live review's score is made from, filed so that a list can find the best reviews
// without reading their votes. Nothing here depends on a group's status or size, so a verdict has
// nothing to update. The table isn't saved: it's filled at each start, and follows every change.
part proofs/running_counts

import sha256
import server/store
import ./changes { changed_keys }
import ./discount { full_weight }
import ./groups { Groups }
import ./library { Genre, Library, Scope, Tally, VoteKey }
import ./proofs/sums { is_distinct, same_sum, without_repeats }

// Reviews in one tier have the same counts, so they tie whatever the verdicts are. A tier is the
// most that they could score, in whole votes, and a hash of their coordinated counts.
type Tier = (Int, [u8; 32])

// A correction has to refile the reviews that are under their book's genre, all in one change. So a
// book has at most this many there. The rest are its overflow, which is filed under the book, and
// which a genre's list looks up for each of its large books.
const room_in_genre = 1_000

// Both kinds of count are of helpful votes less unhelpful ones. `net` is of all the review's votes,
// and `coordinated` is of each group's. A review in its book's overflow has no `genre`.
pub data ReviewCounts {
  book: Text,
  genre: Genre?,
  net: Int,
  coordinated: Map<Text, Int>,
  tier: Tier,
}

fn ReviewCounts.new(
  tally: Tally,
  take genre: Genre?,
  take coordinated: Map<Text, Int>,
) -> ReviewCounts {
  net = tally.helpful - tally.unhelpful
  ReviewCounts { book: tally.book, genre, net, tier: tier_of(net, coordinated), coordinated }
}

fn tier_of(net: Int, coordinated: Map<Text, Int>) -> Tier {
  counts = coordinated.map((group, votes) => "{group}={votes}").sorted().join(",")
  (net - coordinated.values().sum(votes => min(votes, 0)), sha256.sha256(counts))
}

// Where reviews are filed together, which is a scope's key or a book's overflow.
type Bucket = (Text, Text)

// A bucket and a tier.
type BucketTier = (Text, Text, Int, [u8; 32])

// `rank` is ordered by those, and then by review.
data CountIndexes { rank: store.Index<(Text, Text, Int, [u8; 32], Text)> }

CountIndexes is store.Indexes<Text, ReviewCounts> {
  fn add_keys(edit self, review: Text, filed: ReviewCounts) {
    (ceiling, hash) = filed.tier

    // A proof can't tell which rows an index has if a loop adds them.
    @rank.add(("everything", "", ceiling, hash, review))
    if filed.genre is some(genre) {
      @rank.add(("genre", genre, ceiling, hash, review))
      @rank.add(("book", filed.book, ceiling, hash, review))
    } else {
      @rank.add(("overflow", filed.book, ceiling, hash, review))
    }
  }
}

pub type RunningCounts {
  rows: store.Table<Text, ReviewCounts, store.Unsaved, CountIndexes> = store.Table(),

  // The genre of each book that has had any overflow.
  large_books: store.Table<Text, Text, store.Unsaved> = store.Table(),
}

pub RunningCounts is store.Tables

pub fn RunningCounts.new() -> RunningCounts { RunningCounts {} }

pub fn RunningCounts.get(self, review: Str) -> ReviewCounts {
  @rows.get(review) else panic("each live review has running counts")
}

// ## Finding the best

pub data Ranked { review: Text, score: Int }

// Review ids grow with time, so the newer review wins a tie.
fn is_worse(a: Ranked, b: Ranked) -> Bool { (a.score, a.review[..]) < (b.score, b.review[..]) }

// Returns the best `count` reviews, best first.
pub fn RunningCounts.best(
  self,
  scope: Scope,
  count: Size,
  score_of: fn(Str) -> Int,
) -> List<Ranked> {
  require count > 0

  claim result.size <= count
  claim every it in result { it.score == score_of(it.review) }
  claim every i in 1..result.size { result[i - 1].score >= result[i].score }
  claim every it in result { @is_filed_in(scope, it.review) }
  claim result.size == count or every id: Text {
    if @is_filed_in(scope, id) {
      any it in result { it.review == id }
    }
  }

  var kept = Heap<Ranked>()
  buckets = @buckets_of(scope)
  for done, bucket in buckets {
    invariant kept.size <= count
    invariant every it in kept.items() { it.score == score_of(it.review) }
    invariant every it in kept.items() { @is_filed_in(scope, it.review) }
    invariant kept.size == count or every id: Text {
      if (any it in buckets[..done] { @is_in_bucket(it, id) }) {
        any it in kept.items() { it.review == id }
      }
    }

    @keep_best(edit kept, bucket, count, score_of)
  }

  var ranked = kept.into_list()
  ranked.sort_with((a, b) => is_worse(b, a))
  ranked
}

// Each of the scope's reviews is in one of these. Overflow comes first, since it's mostly newer.
fn RunningCounts.buckets_of(self, scope: Scope) -> List<Bucket> {
  claim every id: Text {
    @is_filed_in(scope, id) == any bucket in result { @is_in_bucket(bucket, id) }
  }

  var buckets = List<Bucket>()
  match scope {
    :everything => {}
    :book(book) => buckets.push(("overflow", book))
    :genre(genre) => for row in @large_books.all().reversed() {
      invariant every it in buckets { it.0 == "overflow" and @large_books.row(it.1) == genre }
      invariant every book: Text {
        if @large_books.row(book) == genre {
          _rest.rows_left().has(book) or buckets.has(("overflow", book))
        }
      }

      if row.value() == genre { buckets.push(("overflow", row.key())) }
    }
  }

  buckets.push(scope.key())
  buckets
}

// Adds the bucket's reviews to `kept`, which holds the best `count` so far.
//
// This goes down the tiers, and through each from its newest review. It leaves a tier at the first
// review that doesn't get in, and stops at the first tier whose ceiling is too low.
fn RunningCounts.keep_best(
  self,
  edit kept: Heap<Ranked>,
  bucket: Bucket,
  count: Size,
  score_of: fn(Str) -> Int,
) {
  require count > 0 and kept.size <= count

  claim (old kept).size <= kept.size <= count
  claim every it in kept.items() {
    (old kept).items().has(it)
      or (it.score == score_of(it.review) and @is_in_bucket(bucket, it.review))
  }

  claim kept.size == count or every it in (old kept).items() { kept.items().has(it) }
  claim kept.size == count or every id: Text {
    if @is_in_bucket(bucket, id) {
      any it in kept.items() { it.review == id }
    }
  }

  var below: BucketTier? = none
  loop {
    invariant (old kept).size <= kept.size <= count and (below is none or kept.size == count)
    invariant every it in kept.items() {
      (old kept).items().has(it)
        or (it.score == score_of(it.review) and @is_in_bucket(bucket, it.review))
    }

    invariant kept.size == count or every it in (old kept).items() { kept.items().has(it) }

    var skipped: BucketTier? = none
    for row in @rows.all_by(it => it.rank).under(bucket).before(below).reversed() {
      invariant (old kept).size <= kept.size <= count and skipped is none
      invariant below is none or kept.size == count
      invariant every it in kept.items() {
        (old kept).items().has(it)
          or (it.score == score_of(it.review) and @is_in_bucket(bucket, it.review))
      }

      invariant kept.size == count or every it in (old kept).items() { kept.items().has(it) }
      invariant kept.size == count or every id: Text {
        if @is_in_bucket(bucket, id) {
          _rest.rows_left().has(id) or any it in kept.items() { it.review == id }
        }
      }

      prove @is_in_bucket(bucket, row.key())
      next = Ranked { review: row.key(), score: score_of(row.key()) }
      if kept.size == count and kept.peek() is some(worst) and is_worse(next, worst) {
        (kind, name, ceiling, hash, _) = row.walk_key()
        if ceiling * full_weight >= worst.score { skipped = (kind, name, ceiling, hash) }
        break
      }

      kept.push(next, is_worse)
      if kept.size > count { kept.pop(is_worse) }
    }

    if skipped is none { break }
    below = skipped
  }
}

// ## Keeping up

// Counts these reviews from scratch.
pub fn RunningCounts.fill(edit self, library: Library, groups: Groups, reviews: [Text]) {
  claim every review: Text {
    is_exact_row(@rows.row(review), library, groups, review)
      or (not reviews.has(review) and identical(@rows.row(review), (old @rows).row(review)))
  }

  claim if (old self).has_right_genres(library) { @has_right_genres(library) }

  for review in reviews { @count_again(library, groups, review) }
}

// Takes in one change, by reading just the votes that it cast, withdrew or marked, and the books
// that it corrected. It returns nothing and can't fail, so the change's reply can't come to depend
// on the groups.
pub fn RunningCounts.follow(
  edit self,
  old_library: Library,
  old_groups: Groups,
  library: Library,
  groups: Groups,
) fails nothing {
  claim if is_one_change(old_library, old_groups, library, groups)
      and (old self).are_exact_for(old_library, old_groups) {
    @are_exact_for(library, groups)
  }

  spec was_exact = is_one_change(old_library, old_groups, library, groups)
    and @are_exact_for(old_library, old_groups)

  @follow_books(old_library, library)
  prove if was_exact {
    every it: Text { is_exact_row(@rows.row(it), old_library, old_groups, it) }
  }

  changed = changes_by_review(old_library, old_groups, library, groups)
  proof if was_exact {
    prove every review: Text {
      changed.has(review) or is_exact_row(@rows.row(review), library, groups, review)
    } by {
      if not changed.has(review) {
        stays_exact(@rows.row(review), old_library, old_groups, library, groups, review)
      }
    }
  }

  for review, changed_voters in changed {
    invariant if was_exact { @has_right_genres(library) }
    invariant if was_exact {
      every it: Text {
        if _rest.has(it) {
          is_exact_row(@rows.row(it), old_library, old_groups, it)
        } else {
          is_exact_row(@rows.row(it), library, groups, it)
        }
      }
    }

    if @rows.get(review) is some(was)
        and library.live_tally(review) is some(tally)
        and tally.book == was.book {
      var counts = copy was.coordinated
      voters = changed_voters.keys()
      add_votes(edit counts, old_library, old_groups, review, voters, -1)
      add_votes(edit counts, library, groups, review, voters, 1)
      proof if was_exact {
        prove every group: Text {
          (counts.get(group) else 0) == plain_count(library, groups, review, group)
        } by {
          count_moves(old_library, old_groups, library, groups, review, group, voters)
        }
      }

      @rows.put(review, ReviewCounts(tally, was.genre, counts))
    } else {
      @count_again(library, groups, review)
    }
  }
}

fn RunningCounts.follow_books(edit self, old_library: Library, library: Library) {
  claim every review: Text { has_same_counts(@rows.row(review), (old @rows).row(review)) }
  claim if library.is_same_change(old_library) and (old self).has_right_genres(old_library) {
    @has_right_genres(library)
  }

  books = changed_keys(library.books, old_library.books)
  for id in books {
    invariant every review: Text { has_same_counts(@rows.row(review), (old @rows).row(review)) }
    invariant if library.is_same_change(old_library) and (old self).has_right_genres(old_library) {
      every review: Text {
        if @rows.row(review) is some(it) {
          if _rest.has(it.book) {
            @has_right_genre(old_library, review)
          } else {
            @has_right_genre(library, review)
          }
        }
      }
    }

    if library.books.get(id) is some(book) and old_library.books.get(id)?.genre != book.genre {
      @refile(id, book.genre)
    }
  }
}

fn RunningCounts.refile(edit self, book: Str, genre: Genre) {
  claim every review: Text { has_same_counts(@rows.row(review), (old @rows).row(review)) }
  claim every review: Text {
    if @rows.row(review) is some(now) and (old @rows).row(review) is some(was) {
      if was.book != book {
        @genre_of(now) == (old self).genre_of(was)
      } else if (old self).genre_of(was) is not none {
        @genre_of(now) == genre
      }
    }
  }

  reviews = @rows.all_by(it => it.rank).under(("book", book)).keys()
  prove every review: Text { reviews.has(review) == @is_in_bucket(("book", book), review) }
  for done, review in reviews {
    invariant identical(@large_books, old @large_books)
    invariant every id: Text { has_same_counts(@rows.row(id), (old @rows).row(id)) }
    invariant every id: Text {
      if @rows.row(id) is some(now) and (old @rows).row(id) is some(was) {
        if reviews[..done].has(id) { now.genre == genre } else { now.genre == was.genre }
      }
    }

    _ = @rows.update(review, filed => filed.genre = genre)
  }

  if @large_books.has(book) { @large_books.put(book, genre) }
}

// Returns each review that the change touched, with the voters whose votes on it were touched.
fn changes_by_review(
  old_library: Library,
  old_groups: Groups,
  library: Library,
  groups: Groups,
) -> Map<Text, Set<Text>> {
  claim if is_one_change(old_library, old_groups, library, groups) {
    (every review: Text {
      result.has(review) or identical(library.tallies.row(review), old_library.tallies.row(review))
    })
      and every key: VoteKey {
        (result.get(key.0) is some(voters) and voters.has(key.1))
          or is_unchanged(old_library, old_groups, library, groups, key)
      }
  }

  var changed = Map<Text, Set<Text>>()
  reviews = changed_keys(library.tallies, old_library.tallies)
  for review in reviews { changed[review] = Set() }

  keys = changed_keys(library.votes, old_library.votes).keys() + groups.changed_marks(old_groups)
  for done, key in keys {
    invariant every review in reviews { changed.has(review) }
    invariant every it in keys[..done] { changed.get(it.0) is some(voters) and voters.has(it.1) }

    _ = changed.get_or_insert(key.0, Set()).add(key.1)
  }

  changed
}

fn RunningCounts.count_again(edit self, library: Library, groups: Groups, review: Str) {
  claim is_exact_row(@rows.row(review), library, groups, review)
  claim @rows.differs_only_at(old @rows, review)
  claim if (old self).has_right_genres(library) { @has_right_genres(library) }

  tally = library.live_tally(review) else return @rows.remove(review)
  var counts = Map<Text, Int>()
  voters = groups.marked_voters(review).keys()
  add_votes(edit counts, library, groups, review, voters, 1)
  prove every group: Text {
    (counts.get(group) else 0) == plain_count(library, groups, review, group)
  } by {
    count_is_voters(library, groups, review, group, voters)
  }

  genre = library.book(tally.book).genre
  if @rows.all_by(it => it.rank).under(("book", tally.book)).count() < room_in_genre {
    @rows.put(review, ReviewCounts(tally, genre, counts))
  } else {
    @rows.put(review, ReviewCounts(tally, none, counts))
    @large_books.put(tally.book, genre)
  }
}

// Adds each of these voters' coordinated votes on the review to its group's count, `sign` times.
fn add_votes(
  edit counts: Map<Text, Int>,
  library: Library,
  groups: Groups,
  review: Str,
  voters: [Text],
  sign: Int,
) {
  claim every group: Text {
    (counts.get(group) else 0)
      == ((old counts).get(group) else 0)
        + sign * voters.sum(it => share(library, groups, review, group, (review, it)))
  }

  for voter in voters {
    vote = library.votes.get((review, voter)) else continue
    group = groups.owner(review, voter, vote.opinion) else continue
    total = (counts.get(group) else 0) + if vote.opinion is :helpful { sign } else { -sign }
    if total == 0 { _ = counts.swap_remove(group) } else { counts[group] = total }
  }
}
