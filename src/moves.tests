// How a scan judges votes when their books change genre. books.tests has the route that corrects a
// book, and the lists that follow it.
import random
import server/scenarios { move_clock }
import ./allowance { Poets, poets_voting, with_one_poet }
import ./communities { Community, five, hour, skewed }
import ./findings { Finding }
import ./library { BookDetails, Genre, Opinion, add_review_of, move_book }
import ./scenes {
  Member, Site, add_review, join, join_many, large_site, move_books, reviews_by, run_scan, trade,
  vote_all, with_server,
}

pub const sections: [Genre] = ["poetry", "fantasy", "drama", "essays"]

// ## A vote is judged in the genre that its book had when it was cast

// Each review has a book of its own, so this moves those whose ids begin with `prefix`.
pub fn move(edit community: Community, prefix: Str, genre: Genre) {
  for id in community.library.books.all().with_prefix(prefix).keys() {
    move_book(edit community.library, id, genre)
  }
}

test "wherever books are moved afterward, a small genre's votes stay allowed" (
  seed: u64,
  poets: Poets,
) {
  var rng = random.new(seed), community = poets_voting(seed, poets, 100)
  genres: [Genre] = ["poetry", "fantasy", "drama"]

  // Rule 7 is for up to 20 reviewers, so no more strangers than that leaves room for may move in.
  books = community.library.books.all().with_prefix("poet").keys()
    + List.filled_by(20 - poets, i => "fantasy{i}/0")
  for _ in 0..4 {
    chance = rng.below(100)
    for id in books.filter(_ => rng.below(100) < chance) {
      move_book(edit community.library, id, genres[rng.below(3)])
    }

    expect community.found() == []
  }
}

test "those who vote for all that they find in their genre are never a ring, as books come and go" (
  seed: u64,
) {
  var rng = random.new(seed), community = Community {}, now = hour(0)
  community.add_strangers(30)
  poets = List.filled_by(3 + skewed(edit rng, 4), i => "poet{i}")
  for _ in 0..40 {
    poet = poets[skewed(edit rng, poets.size)][..]
    ids = community.library.reviews.all().keys()
    match rng.below(10) {
      0..=1 => community.write([poet], 1 + rng.below(12), "poetry", now)
      2..=6 => for id in ids.filter(id => community.library.book(id).genre == "poetry") {
        if not id.starts_with("{poet}/") { community.vote([poet], id, now) }
      }
      7..=8 => {
        prefixes: [Str] = [poet, "poet", "fantasy1", "{poet}/1"]
        genre: Genre = if rng.below(2) == 0 { "poetry" } else { "fantasy" }
        move(edit community, prefixes[rng.below(4)], genre)
      }
      else => now += 24h * rng.below(120)
    }

    now += 1m * (1 + rng.below(180))
    expect community.rings(now) == []
  }
}

test "reviews that were moved in count as passed over only by later votes" {
  var community = Community {}
  community.write(["ann", "bo"], 10, "poetry")
  community.write(["cy"], 30)
  is_moved_first = each(true, false)
  if is_moved_first { move(edit community, "cy/", "poetry") }
  community.swap(0, 10, hour(1))
  move(edit community, "cy/", "poetry")
  expect community.found() == if is_moved_first { ["ann bo"] } else { [] }
}

test "those whose books are moved to a large genre are judged there for their later votes" {
  var community = Community {}
  community.add_strangers(30)
  community.write(["ann", "bo"], 10, "poetry")
  is_moved_first = each(true, false)
  if not is_moved_first { community.swap(0, 10, hour(1)) }
  for member in ["ann/", "bo/"] { move(edit community, member, "fantasy") }
  if is_moved_first { community.swap(0, 10, hour(1)) }
  expect community.found() == if is_moved_first { ["ann bo"] } else { [] }
}

test "those whose books are moved to a small genre have its allowance for their later votes" {
  var community = Community {}
  community.add_strangers(30)
  community.write(["ann", "bo"], 10)
  community.write(["cy"], 1, "poetry")
  community.vote(["ann", "bo"], "cy/0", hour(1))
  is_moved_first = each(true, false)
  if not is_moved_first { community.swap(0, 10, hour(1)) }
  for member in ["ann/", "bo/"] { move(edit community, member, "poetry") }
  if is_moved_first { community.swap(0, 10, hour(1)) }
  expect community.found() == if is_moved_first { [] } else { ["ann bo"] }
}

test "a move doesn't turn a poet's colleagues into her readers, except for their later votes" {
  var community = with_one_poet()
  community.write(five, 1, "poetry")
  (moves_hers, moves_theirs) = each((true, false), (false, true), (true, true))
  is_moved_first = each(true, false)
  if not is_moved_first { community.vote(five, "poet/0", hour(1)) }
  if moves_hers { move(edit community, "poet/0", "fantasy") }
  if moves_theirs {
    for member in five { move(edit community, "{member}/", "fantasy") }
  }

  if is_moved_first { community.vote(five, "poet/0", hour(1)) }
  expect community.found() == if is_moved_first { ["a b c d e"] } else { [] }
}

test "a move doesn't excuse a pile-on by new accounts, or by a large genre's reviewers" {
  var community = with_one_poet()
  community.write(five, each(0, 1))
  community.vote(five, "poet/0", hour(1))
  move(edit community, "poet/0", each<Genre>("fantasy", "drama"))
  expect community.found() == ["a b c d e"]
}

test "moving one of a ring's books doesn't hide it, and nor does correcting every title" {
  var community = Community {}
  community.add_strangers(60)
  community.write(["ann", "bo"], 10)
  community.swap(0, 10, hour(1))
  for member in ["ann/0", "bo/0"] { move(edit community, member, "drama") }
  for (id, book) in community.library.books.all().to_list() {
    community.library.correct_book(id, BookDetails {
      title: "Kim",
      author: "Kipling",
      genre: book.genre,
    })
  }

  expect community.found() == ["ann bo"]
}

test "a ring can't hide its earlier votes by voting once more while outsiders' books are away" {
  var community = Community {}
  community.add_strangers(60)
  community.write(["ann", "bo"], 11)
  community.swap(0, 10, hour(1))
  move(edit community, "fantasy", "drama")
  community.trade(["ann", "bo"], 10, 11)
  expect community.found() == ["ann bo"]
}

// Ann and Bo write this many more poems each, and vote for each other's as they come.
fn carry_on(edit community: Community, poems: Int, genre: Genre) {
  for _ in 0..poems {
    number = community.library.reviews.count_by(it => it.reviewer, "ann")
    community.write(["ann", "bo"], 1, genre)
    community.swap(number, number + 1, hour(0))
  }
}

test "a colleague's few reviews aren't expected to get more votes once other books have left" {
  var community = Community {}
  community.write(["cy"], 2, "poetry")
  for i in 0..2 { community.vote(["ann", "bo"], "cy/{i}", hour(0)) }
  carry_on(edit community, 80, "poetry")
  for member in ["ann/", "bo/"] { move(edit community, member, "drama") }
  carry_on(edit community, 1, "poetry")
  expect community.found() == []
}

test "nor again in each genre that they're moved to" {
  var community = Community {}
  community.write(["cy"], 3, "poetry")
  for i in 0..3 { community.vote(["ann", "bo"], "cy/{i}", hour(0)) }
  for genre in sections {
    move(edit community, "cy/", genre)
    carry_on(edit community, 20, genre)
  }

  expect community.found() == []
}

// ## Rule 12, on generated catalogs whose books have many reviews

const book_count = 16

type Catalog { community: Community = Community {}, now: Moment = hour(0) }

fn Catalog.new() -> Catalog {
  var catalog = Catalog {}
  for i in 0..book_count {
    catalog.community.library.add_book("{i}", BookDetails {
      title: "Kim",
      author: "Kipling",
      genre: "poetry",
    })
  }

  catalog
}

fn Catalog.review(edit self, member: Str, book: Int) {
  id = "{member}/{book}"
  if @community.library.reviews.has(id) { return }
  add_review_of(edit @community.library, "{book}", id, member, @now)
}

fn Catalog.reviews_by(self, prefix: Str) -> List<Text> {
  @community.library.reviews.all().with_prefix(prefix).keys()
}

fn Catalog.move_any(edit self, edit rng: random.Rng) {
  move_book(edit @community.library, "{rng.below(book_count)}", sections[skewed(edit rng, 4)])
}

fn Catalog.findings(self) -> List<Finding> { @community.findings(@now) }

// Strangers write, friends write and trade, mobs vote, books move and time passes.
fn Catalog.take_step(edit self, edit rng: random.Rng) {
  friends = five.first_items(2 + rng.below(4))
  book = rng.below(book_count)
  match rng.below(12) {
    0..=1 => for _ in 0..rng.below(30) { @review("m{rng.below(30)}", book) }
    2..=4 => for friend in friends { @review(friend, book) }
    5..=6 => for friend in friends {
      for id in @reviews_by("{friend}/") {
        @community.vote(friends.filter(it => it != friend), id, @now)
      }
    }
    7 => if rng.choice(@reviews_by("m")) is some(id) { @community.vote(friends, id, @now) }
    8 => if rng.choice(@reviews_by("")) is some(id) {
      mob = List
        .filled_by(5, i => "m{5 * (book % 6) + i}")
        .filter(it => not id.starts_with("{it}/"))
      @community.vote(mob.map(it => it[..]), id, @now, Opinion.all[rng.below(2)])
    }
    9..=10 => @move_any(edit rng)
    else => @now += 12h * skewed(edit rng, 100)
  }
}

test "a scan after any corrections finds just what it would have found without them" (seed: u64) {
  var rng = random.new(seed), catalog = Catalog()
  for _ in 0..60 { catalog.take_step(edit rng) }
  found = catalog.findings()
  for _ in 0..5 {
    for _ in 0..=rng.below(book_count) { catalog.move_any(edit rng) }
    expect catalog.findings() == found
  }
}

test "so does one after books were moved away and straight back, whatever came next" (seed: u64) {
  var rng = random.new(seed), same_rng = random.new(seed), catalog = Catalog(), detoured = Catalog()
  for step in 0..60 {
    catalog.take_step(edit rng)
    detoured.take_step(edit same_rng)
    id = "{step * 7 % book_count}"
    for genre in [sections[step % 4], catalog.community.library.book(id).genre] {
      move_book(edit detoured.community.library, id, genre)
    }
  }

  expect detoured.findings() == catalog.findings()
}

test "those who vote for all that they find in a genre are never a ring, wherever books go" (
  seed: u64,
) {
  var rng = random.new(seed), catalog = Catalog()
  for _ in 0..60 {
    match rng.below(8) {
      0 => for _ in 0..rng.below(30) { catalog.review("m{rng.below(30)}", rng.below(book_count)) }
      1..=2 => for friend in ["a", "b"] { catalog.review(friend, rng.below(book_count)) }
      3..=4 => {
        genre = sections[skewed(edit rng, 4)]
        for (id, review) in catalog.community.library.reviews.all().to_list() {
          if catalog.community.library.book(review.book).genre != genre { continue }
          catalog.community.vote(five[..2].filter(it => it != review.reviewer), id, catalog.now)
        }

        expect catalog.community.rings(catalog.now + 72h) == []
      }
      5..=6 => for _ in 0..=rng.below(book_count) { catalog.move_any(edit rng) }
      else => catalog.now += 12h * skewed(edit rng, 100)
    }
  }
}

// ## Through the real server

test "moving a book doesn't hide a pile-on, even if the clock is set back" with scenarios {
  (moves_back, step) = (each(false, true), each(0h, -1h))
  with_server(() => {
    site = Site("fiction")
    members = join_many("m", 25, site.books)
    vote_all(members[10..20], members[0].reviews, "unhelpful")
    move_clock(step)
    move_books(site.root, site.books, "drama")
    if moves_back { move_books(site.root, site.books, "fiction") }
    expect site.scan() == ["pile_on: m10 m11 m12 m13 m14 m15 m16 m17 m18 m19"]
    expect site.scores(members[0].reviews) == [-1_000]
  })
}

test "a moderator can't hide her ring by moving its books" with scenarios {
  moves_all = each(false, true)
  with_server(() => {
    (site, _, _) = large_site()
    theirs = site.add_books("fantasy", 4)
    ring = ["ann", "bob", "cyd"].map(name => join(name, theirs))
    site.appoint(ring[0])
    trade(ring)
    if moves_all {
      move_books(ring[0].client, site.books + theirs, "sff")
    } else {
      for genre in ["drama", "fantasy"] { move_books(ring[0].client, theirs, genre) }
    }

    expect site.scan() == ["ring: ann bob cyd"]
    expect site.scores(reviews_by(ring)) == List.filled(12, 666)
  })
}

test "moving a book doesn't make a ring of those who passed over nobody" with scenarios {
  set_time_limit(2m)
  with_server(() => {
    site = Site("fiction")
    _ = join_many("f", 25, site.books)
    poetry = site.add_books("poetry", 4)
    poets = join_many("p", 6, poetry) + join_many("q", 15, poetry[..3])
    trade(poets)
    move_books(site.root, poetry[3..], "fiction")
    expect site.scan() == []
    expect site.scores(reviews_by(poets)) == List.filled(69, 20_000)
  })
}

test "a correction doesn't give earlier votes the allowance" with scenarios {
  with_server(() => {
    site = Site("poetry")
    (ann, drama) = (join("ann", site.books), site.add_books("drama"))
    vote_all(join_many("f", 5, drama), ann.reviews)
    move_books(site.root, drama, "poetry")
    expect site.scan() == ["pile_on: f0 f1 f2 f3 f4"] and site.scores(ann.reviews) == [1_000]
  })
}

test "poets whose books are moved to a large genre are suspected only if they go on trading"
    with scenarios {
  with_server(() => {
    (site, _, _) = large_site()
    odes = site.add_books("poetry", 4)
    poets = ["ann", "bob", "cyd"].map(name => join(name, odes))
    trade(poets)
    move_books(site.root, odes, "fantasy")
    run_scan(site.root)
    expect site.suspected() == []

    trade(poets.map(poet => {
      Member { ..poet, reviews: site.books.map(book => add_review(poet.client, book)) }
    }))

    run_scan(site.root)
    expect site.suspected().size == 1
  })
}
