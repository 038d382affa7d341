// Rule 7: the allowance for small genres, and where it stops. moves.tests has what becomes of it
// when a book changes genre.
import random
import server/scenarios { TestClient, kill, start, wait }
import ./communities { Community, five, hour, names_in, skewed, trio }
import ./findings { Evidence }
import ./library { BookDetails, Genre, Library, Opinion, add_review_of, move_book }
import ./pile_ons
import ./recent
import ./rings
import ./scenes {
  Member, Site, add_book, add_review, admin, column, join, join_many, log_in, move_books, sign_up,
  trade, vote, vote_all, with_server,
}

// ## What a small genre's reviewers may do

pub type Poets = Int where 2 <= it <= 20

// Each poet has up to eight reviews, and `chance` in 100 of voting for each of the others'. The
// votes come at once, or over hours or weeks.
pub fn poets_voting(seed: u64, poets: Poets, chance: Int) -> Community {
  var rng = random.new(seed), community = Community {}
  community.add_strangers(30)
  for i in 0..poets {
    community.write(["poet{i}"], 1 + skewed(edit rng, 8), "poetry")
  }

  spread = [1, 180, 60 * 24 * 30][rng.below(3)]
  for id in community.library.reviews.all().with_prefix("poet").keys() {
    for i in 0..poets {
      if not id.starts_with("poet{i}/") and rng.below(100) < chance {
        community.vote(["poet{i}"], id, hour(0) + 1m * rng.below(spread))
      }
    }
  }

  community
}

test "a small genre's reviewers may vote for all of each other's reviews, at any pace" (
  seed: u64,
  poets: Poets,
) {
  expect poets_voting(seed, poets, 100).found().is_empty()
}

test "they're never a pile-on for voting one of themselves up" (seed: u64, poets: Poets) {
  expect poets_voting(seed, poets, each(5, 30)).pile_ons().is_empty()
}

type Several = Int where 2 <= it <= 8

test "the only reviewers in a genre are never a ring" (people: Several, reviews: Several) {
  var community = Community {}
  community.add_strangers(100)
  names = List.filled_by(people, i => "poet{i}")
  poets = names.map(name => name[..])
  community.write(poets, reviews, "poetry")
  community.trade(poets, 0, reviews)
  expect community.rings().is_empty()
}

// The poets write in bursts, and each turns up now and then to vote for whatever they've missed.
// Readers dig up old reviews, and a scan may come at any point.
test "those who vote for every review that they find are never a ring, whatever others do" (
  seed: u64,
) {
  var rng = random.new(seed), community = Community {}, now = hour(0)
  poets = List.filled_by(3 + skewed(edit rng, 4), i => "poet{i}")
  for step in 0..40 {
    poet = poets[skewed(edit rng, poets.size)][..]
    ids = community.library.reviews.all().keys()
    match rng.below(10) {
      0..=2 => community.write([poet], 1 + rng.below(12), "poetry", now)
      3..=7 => for id in ids.filter(id => not id.starts_with("{poet}/")) {
        community.vote([poet], id, now)
      }
      8 => for id in ids { community.vote(["reader{step}"], id, now) }
      else => now += 24h * rng.below(120)
    }

    now += 1m * (1 + rng.below(180))
    expect community.rings(now) == []
  }
}

// Each poet reads one colleague at a time, and a scan follows every visit. They put the rest off,
// but within 72 hours of any vote they've voted for everything that was there when they cast it.
test "nor are those who take up to 72 hours over it" (seed: u64) {
  var rng = random.new(seed), community = Community {}, now = hour(0)
  poets = List.filled_by(3 + skewed(edit rng, 4), i => "poet{i}")
  var behind_since = Map<Text, Moment>()
  for poet in poets { community.write([poet], 1 + rng.below(12), "poetry") }
  for _ in 0..30 {
    now += 1m * rng.below(if rng.below(8) == 0 { 96 * 60 } else { 4 * 60 })
    for poet, since in copy behind_since {
      if now < since + 72h { continue }
      for colleague in poets { read_all(edit community, poet, colleague, since + 72h) }
      _ = behind_since.swap_remove(poet)
    }

    (poet, colleague) = (poets[skewed(edit rng, poets.size)][..], poets[rng.below(poets.size)][..])
    if poet == colleague {
      community.write([poet], 1 + skewed(edit rng, 30), "poetry", now)
    } else {
      read_all(edit community, poet, colleague, now)
      _ = behind_since.get_or_insert(poet, now)
    }

    expect community.rings(now) == []
  }
}

fn read_all(edit community: Community, poet: Str, colleague: Str, at: Moment) {
  if poet == colleague { return }
  for id in community.library.reviews.all().with_prefix("{colleague}/").keys() {
    community.vote([poet], id, at)
  }
}

// ## Who counts as one of them

pub fn with_one_poet() -> Community {
  var community = Community {}
  community.add_strangers(30)
  community.write(["poet"], 3, "poetry")
  community
}

test "the readers of a genre's only reviewer are suspected if five of them vote within an hour" {
  var community = with_one_poet()
  (voters, gap) = (each(4, 5), each(15m, 15m + 1ms))
  for i in 0..voters { community.vote([five[i]], "poet/0", hour(0) + gap * i) }
  expect community.found() == if voters == 5 and gap == 15m { ["a b c d e"] } else { [] }
}

test "its readers aren't suspected if over a third of their votes go to anyone else" {
  var community = with_one_poet()
  for_poet = each(1, 2)
  community.write(["other poet"], 1, "poetry")
  community.vote(five, "other poet/0", hour(9))
  for i in 0..for_poet { community.vote(five, "poet/{i}", hour(0)) }
  expect community.found() == if for_poet == 2 { ["a b c d e"] } else { [] }
}

test "it takes a review in that genre, from the 90 days before the vote, to be its reviewer" {
  var community = with_one_poet()
  (is_poetry, cast_at) = (each(true, false), each(hour(24 * 90), hour(24 * 90) + 1ms))
  community.write(five, 1, if is_poetry { "poetry" } else { "drama" })  // at hour 0
  community.vote(five, "poet/0", cast_at)
  is_allowed = is_poetry and cast_at == hour(24 * 90)
  for now in [cast_at, cast_at + 24h * 90] {
    expect community.pile_ons(now).size == if is_allowed { 0 } else { 1 }
  }
}

test "a clock that was set a year ahead and then back hasn't aged anyone's reviews" {
  var community = with_one_poet()
  community.write(five, 1, "poetry")
  community.vote(["reader"], "fantasy0/0", hour(24 * 365))
  community.vote(five, "poet/0", hour(1))
  expect community.found() == []
}

test "a small genre's own reviewers may all turn up at once, but strangers may not" {
  var community = Community {}
  community.add_strangers(30)
  community.write(["poet"], 1, "poetry")
  community.vote(five, "poet/0", hour(0))
  expect community.pile_ons() == ["a b c d e"]
  community.write(five, 1, "poetry")
  community.add_strangers(14, "poetry")
  expect community.pile_ons().is_empty()
  community.write(["the 21st"], 1, "poetry")
  expect community.pile_ons().is_empty()
}

test "readers earn that allowance by reviewing there, but not once it has 20 reviewers" {
  var community = Community {}
  community.add_strangers(30)
  others = each(19, 20)
  community.add_strangers(others, "poetry")
  community.vote(five, "poetry0/0", hour(0))
  community.write(["a"], 1, "poetry")
  expect community.pile_ons() == if others == 20 { ["a b c d e"] } else { [] }
}

// ## Voting a colleague down, or passing her over

test "a small genre's reviewers are suspected once they've voted down three reviews together" {
  var community = with_one_poet()
  community.write(five, 1, "poetry")
  for i in 0..2 { community.vote(five, "poet/{i}", hour(i), :unhelpful) }
  expect community.found().is_empty()
  community.vote(five, "poet/2", hour(2), :unhelpful)
  expect community.found() == ["a b c d e"]
}

test "two of a small genre's reviewers are a ring if they trade and pass over the third" {
  var community = Community {}
  community.write(["ann", "bo", "cy"], 10, "poetry")
  community.trade(["ann", "bo"], 0, 9)
  expect community.found().is_empty()
  community.trade(["ann", "bo"], 9, 10)
  expect community.found() == ["ann bo"]
}

test "a small genre's regulars may miss a newcomer, but not shun most of its reviewers" {
  var community = Community {}
  community.add_strangers(100)
  outsiders = each(2, 25)
  community.add_strangers(outsiders, "poetry")
  community.write(trio, 8, "poetry")
  community.trade(trio, 0, 8)
  expect community.rings().size == if outsiders == 2 { 0 } else { 1 }
}

test "a genre of their own doesn't cover for trading in a large one" {
  var community = Community {}
  community.add_strangers(100)
  community.write(trio, 4)
  community.write(trio, 40, "poetry")
  community.trade(trio, 0, 44)
  expect community.rings() == ["ann bo cy"]
}

test "a small genre's reviewers haven't passed over reviews that were written after they voted" {
  var community = Community {}
  community.write(["ann", "bo"], 10, "poetry")
  community.trade(["ann", "bo"], 0, 10)
  community.write(["newcomer"], 10, "poetry", at: hour(24 * 10))
  expect community.found() == []
}

test "nor old reviews that they've voted on already" {
  var community = Community {}
  poets: [Str] = ["ann", "bo", "cy"]
  community.write(poets, 10, "poetry")
  community.trade(poets, 0, 10)

  now = hour(24 * 200)
  community.write(["ann", "bo"], 10, "poetry", at: now)
  for i in 10..20 {
    community.vote(["ann", "cy"], "bo/{i}", now)
    community.vote(["bo", "cy"], "ann/{i}", now)
  }

  for i in 0..10 { community.vote(["reader"], "cy/{i}", now) }
  expect community.rings(now) == []
}

// ## The 72 hours

test "a small genre's reviewers have 72 hours to get to a colleague" {
  var community = Community {}
  community.write(["ann", "bo", "cy"], 10, "poetry")
  community.swap(0, 10, hour(0))
  for now in [hour(0), hour(71), hour(72) - 1ms] { expect community.rings(now) == [] }
  for now in [hour(72), hour(73)] { expect community.rings(now) == ["ann bo"] }

  for i in 0..10 { community.vote(["ann", "bo"], "cy/{i}", hour(71)) }
  for day in 1..=7 { expect community.rings(hour(71 + 24 * day)) == [] }
}

test "a genre with over 20 reviewers gets no such time" {
  var community = Community {}
  others = each(18, 19)
  community.add_strangers(others, "poetry")
  community.write(["ann", "bo"], 10, "poetry")
  community.swap(0, 10, hour(0))
  expect community.rings(hour(0)) == if others == 19 { ["ann bo"] } else { [] }
  expect community.rings(hour(73)) == ["ann bo"]
}

test "a small genre's new votes make partners, count for outsiders and are discounted" {
  var community = Community {}
  community.write(trio, 12, "poetry")
  community.write(["di"], 3, "poetry")
  community.write(["cy"], 100, "poetry")
  community.trade(["ann", "bo"], 0, 10)
  for i in 0..10 { community.vote(["di"], "ann/{i}", hour(24 * i)) }

  now = hour(24 * 90)
  community.swap(10, 11, now)
  for i in 0..3 { community.vote(["ann"], "di/{i}", now) }
  community.vote(["di"], "ann/10", now)
  community.vote(["bo"], "cy/0", now)

  findings = rings.find(community.activity())
  expect names_in(findings) == ["ann bo di"]
    and findings[0].votes.count(it => it.cast_at == now) == 6
  expect findings[0].members["bo"]
    == Evidence { votes_examined: 12, to_outsiders: 1, partners: 1, expected_to_outsiders: 9 }
}

test "nor can such a vote raise what's expected of the older ones" {
  var community = Community {}
  community.write(trio, 2, "poetry")
  community.trade(trio, 0, 2)
  for day in 2..80 {
    community.write(["ann", "bo"], 1, "poetry", at: hour(24 * day))
    community.swap(day, day + 1, hour(24 * day))
  }

  community.write(["cy"], 80, "poetry", at: hour(24 * 90))
  community.write(["ann", "bo"], 1, "poetry", at: hour(24 * 90))
  community.swap(80, 81, hour(24 * 90))
  expect community.rings().is_empty()
}

test "only a small genre's own reviewers get time to catch up, and only for their votes there" {
  var community = Community {}
  community.add_strangers(100)
  community.write(trio, 3)
  community.add_strangers(5, "poetry")
  is_poet = each(true, false)
  if is_poet { community.write(["ann", "bo"], 1, "poetry") }
  community.write(["cy"], 3, "poetry")

  // Cy trades with each of them, and they with each other in the large genre.
  now = hour(24 * 90)
  for i in 0..3 {
    community.swap(i, i + 1, now)
    community.vote(["ann", "bo"], "cy/{i + 3}", now)
    for friend in ["ann", "bo"] { community.vote(["cy"], "{friend}/{i}", now) }
  }

  community.vote(["ann", "bo"], "poetry0/0", now)
  expect community.rings() == if is_poet { [] } else { ["ann bo cy"] }
}

// ## Generated stories, against a plain model of README.md's words

// A review is written, if there's no voter, or else voted on. `genres` has each book's at the time.
data Deed { at: Moment, book: Text, reviewer: Text, voter: Text?, genres: Map<Text, Genre> }

type Story { library: Library = Library(), now: Moment = hour(0), deeds: List<Deed> = [] }

fn Story.genres(self) -> Map<Text, Genre> {
  Map.of(@library.books.all().to_list(), ((id, book)) => (copy id, copy book.genre))
}

fn Story.write(edit self, book: Str, reviewer: Str) {
  id = "{reviewer}/{book}"
  if @library.reviews.has(id) { return }
  add_review_of(edit @library, book, id, reviewer, @now)
  @deeds.push(Deed { at: @now, book, reviewer, voter: none, genres: @genres() })
}

fn Story.vote(edit self, review: Str, voter: Str, opinion: Opinion) {
  (reviewer, book) = review.cut('/')
  if reviewer == voter { return }
  @library.cast_vote(review, voter, opinion, @now)
  @deeds.push(Deed {
    at: @now,
    book: book else panic("an id has its book"),
    reviewer,
    voter,
    genres: @genres(),
  })
}

fn Deed.genre(self) -> Genre { @genres[@book] }

// Who reviewed in the genre of this deed's book, once the deed was done.
fn Story.reviewers_at(self, position: Size) -> Set<Text> {
  deed = @deeds[position]
  lately = @deeds[..position + 1].filter(it => deed.at - it.at <= 24h * 90)
  Set.of(lately.filter(it => deed.genres[it.book] == deed.genre()).map(it => copy it.reviewer))
}

// Whether the deed makes its review count, when that's new or had stopped counting.
fn Story.makes_a_reviewer(self, position: Size) -> Bool {
  deed = @deeds[position]
  not @deeds[..position].any(it => {
    it.book == deed.book and it.reviewer == deed.reviewer and deed.at - it.at <= 24h * 90
  })
}

fn Story.has_allowance(self, position: Size, voter: Str) -> Bool {
  if @reviewers_at(position).size > 20 { return false }
  if @reviewers_at(position).has(voter) { return true }
  for later in position + 1..@deeds.size {
    if @deeds[later].reviewer == voter
        and @deeds[later].genre() == @deeds[position].genre()
        and @makes_a_reviewer(later)
        and @reviewers_at(later).size <= 20 {
      return true
    }
  }

  false
}

const titles: [Str] = ["odes", "elegies", "sonnets", "plays"]
const squads = 6

fn squad(number: Int) -> List<Text> { List.filled_by(5, i => "s{number}-{i}") }

// Each squad of five votes together on one review, and on nothing else. So it's a pile-on just if
// none of those votes has the allowance. A reader's lone votes keep reviews alive, or revive them.
fn Story.take_step(edit self, edit rng: random.Rng) {
  (book, members) = (titles[rng.below(titles.size)], squad(rng.below(squads)))
  reviews = @library.reviews.all().keys()
  match rng.below(12) {
    0..=1 => for _ in 0..rng.below(40) / (1 + rng.below(8)) { @write(book, "m{rng.below(26)}") }
    2..=3 => for member in members.first_items(1 + rng.below(5)) { @write(book, member) }
    4..=5 => if rng.choice(reviews) is some(review) and @library.tally(review).helpful == 0 {
      if @deeds.any(it => it.voter == members[0] or it.voter == members[1]) { return }
      for member in members { @vote(review, member, :helpful) }
    }
    6..=7 => for review in reviews.filter(_ => rng.below(8) == 0) {
      @vote(review, "reader{@deeds.size}", :unhelpful)
    }
    8..=9 => move_book(edit @library, book, if rng.below(3) == 0 { "drama" } else { "poetry" })
    else => @now += 24h * 15 * rng.below(5) + 1ms * rng.below(2)
  }
}

fn Story.check(self) {
  found =
    Set.of(pile_ons.find(recent.activity_at(@library, @now)).flat_map(it => it.members.keys()))
  for number in 0..squads {
    var suspects = 0
    for position, deed in @deeds {
      voter = deed.voter else continue
      if squad(number).has(voter) and @now - deed.at <= 24h * 90 {
        if not @has_allowance(position, voter) { suspects += 1 }
      }
    }

    expect found.has(squad(number)[0]) == (suspects == 5)
  }
}

test "whoever comes, goes quiet or is moved, just the votes with no allowance are suspected" (
  seed: u64,
) {
  var rng = random.new(seed), story = Story {}
  for book in titles {
    genre: Genre = if book == "plays" { "drama" } else { "poetry" }
    story.library.add_book(book, BookDetails { title: "Odes", author: "Keats", genre })
  }

  for step in 1..=40 {
    story.take_step(edit rng)
    if step % 4 == 0 { story.check() }
  }
}

// ## Through the real server

test "a genre's 21st reviewer ends its allowance for later votes alone" with scenarios {
  (restarts, is_moved_in) = (each(false, true), each(false, true))
  with_server(() => {
    site = Site("poetry")
    poets = join_many("p", 20, site.books)
    drama = site.add_books("drama")
    if is_moved_in { _ = join("last", drama) }
    vote_all(poets[1..6], poets[0].reviews)
    if is_moved_in { move_books(site.root, drama, "poetry") } else { _ = join("last", site.books) }
    if restarts { restart() }
    expect site.scan() == [] and site.scores(poets[0].reviews) == [5_000]

    vote_all(poets[7..12], poets[6].reviews)
    if restarts { restart() }
    expect site.scan() == ["pile_on: p10 p11 p7 p8 p9"]
    expect site.scores(poets[0].reviews + poets[6].reviews) == [5_000, 1_000]
  })
}

fn restart() {
  kill()
  start([])
}

test "a repeated vote keeps its allowance, but not one that's cast again" with scenarios {
  with_server(() => {
    site = Site("poetry")
    poets = join_many("p", 20, site.books)
    (review, voters) = (poets[0].reviews[0], poets[1..6])
    vote_all(voters, [review])
    _ = join("last", site.books)
    vote_all(voters, [review])
    expect site.scan() == [] and site.scores([review]) == [5_000]

    for voter in voters {
      expect voter.client.delete("/reviews/{review}/vote").status() == 204
    }

    vote_all(voters, [review])
    expect site.scan() == ["pile_on: p1 p2 p3 p4 p5"] and site.scores([review]) == [1_000]
  })
}

fn delete_reviews(members: [Member]) {
  for member in members {
    for id in member.reviews { expect member.client.delete("/reviews/{id}").status() == 204 }
  }
}

test "poets lose the allowance by deleting their own reviews" with scenarios {
  with_server(() => {
    site = Site("poetry")
    poets = join_many("p", 20, site.books)
    vote_all(poets[1..6], poets[0].reviews)
    delete_reviews(poets[1..6])
    expect site.scan() == ["pile_on: p1 p2 p3 p4 p5"] and site.scores(poets[0].reviews) == [1_000]
  })
}

test "they gain it if the 21st deletes hers" with scenarios {
  with_server(() => {
    site = Site("poetry")
    poets = join_many("p", 21, site.books)
    vote_all(poets[1..6], poets[0].reviews)
    delete_reviews(poets[20..])
    expect site.scan() == [] and site.scores(poets[0].reviews) == [5_000]
  })
}

test "a genre's readers get its allowance by going on to review there" with scenarios {
  with_server(() => {
    site = Site("poetry")
    (ann, fans) = (join("ann", site.books), join_many("f", 5))
    vote_all(fans, ann.reviews)
    for fan in fans { _ = add_review(fan.client, site.books[0]) }
    expect site.scan() == [] and site.scores(ann.reviews) == [5_000]
  })
}

test "poets who get to a colleague within 72 hours aren't suspected, and those who don't are"
    with scenarios {
  set_time_limit(2m)
  catches_up = each(true, false)
  with_server(() => {
    (root, ann, bob, cyd) = (admin(), sign_up("ann"), sign_up("bob"), sign_up("cyd"))
    books = List.filled_by(10, i => add_book(root, "Odes {i}", "poetry"))
    written = [ann, bob, cyd].map(poet => books.map(book => add_review(poet, book)))
    for review in written[1] { _ = vote(ann, review) }
    for review in written[0] { _ = vote(bob, review) }

    wait(71h)
    expect top_scores(root) == List.filled(20, "1000")
    if catches_up {
      for review in written[2] {
        for poet in [ann, bob] { _ = vote(poet, review) }
      }
    }

    wait(if catches_up { 24h * 7 } else { 2h })
    expect root.get("/moderation/groups").int_at("groups.size") == if catches_up { 0 } else { 1 }
    if not catches_up { expect top_scores(root) == List.filled(20, "500") }
  })
}

fn top_scores(moderator: TestClient) -> List<Text> {
  column(moderator.get("/moderation/preview"), "current", "score")
}

test "poets keep their 72 hours, and get no more, when their genre stops being small"
    with scenarios {
  set_time_limit(2m)
  is_moved = each(false, true)
  with_server(() => {
    site = Site("fantasy")
    _ = join_many("f", 24, site.books)
    poetry = site.add_books("poetry", 10)
    poets = join_many("p", 3, poetry)
    trade(poets[..2])
    wait(1h)
    if is_moved {
      move_books(site.root, poetry, "fantasy")
    } else {
      _ = join_many("late", 18, poetry[..1])
    }

    wait(70h)
    expect site.scan() == []
    wait(2h)
    expect site.scan() == ["ring: p0 p1"]
    expect site.scores(poets[0].reviews + poets[1].reviews) == List.filled(20, 500)
  })
}

test "poets aren't suspected when their own reviews get old" with scenarios {
  set_time_limit(2m)
  with_server(() => {
    var site = Site("poetry")
    poets = join_many("p", 6, site.books)
    trade(poets)
    wait(24h * 85)
    latest = add_review(log_in("p0"), add_book(admin(), "Odes", "poetry"))
    for i in 1..6 { Member { ..poets[i], client: log_in("p{i}") }.vote([latest]) }
    for days in [4, 2, 9] {
      wait(24h * days)
      site.root = admin()  // The last session may have expired.
      expect site.scan() == [] and site.scores([latest]) == [5_000]
    }
  })
}

test "a small genre isn't suspected months after it has gone quiet" with scenarios {
  set_time_limit(2m)
  with_server(() => {
    book = add_book(admin(), "Odes", "poetry")
    poets = List.filled_by(6, i => sign_up("poet{i}"))
    for i, review in poets.map(poet => add_review(poet, book)) {
      for j in 1..6 { expect vote(poets[(i + j) % 6], review).status() == 200 }
      wait(48h)
    }

    expect admin().get("/moderation/groups").int_at("groups.size") == 0
    wait(24h * 91)
    expect admin().get("/moderation/groups").int_at("groups.size") == 0
  })
}

test "a dormant review counts as passed over once a reader revives it" with scenarios {
  set_time_limit(2m)
  with_server(() => {
    var site = Site("poetry", books: 10)
    cyd = join("cyd", site.books)
    wait(24h * 100)
    (ann, bob) = (join("ann", site.books), join("bob", site.books))
    trade([ann, bob])
    wait(24h * 4)
    site.root = admin()  // The last session may have expired.
    expect site.scan() == [] and site.scores(ann.reviews[..1]) == [1_000]

    join("reader").vote(cyd.reviews, "unhelpful")
    expect site.scan() == ["ring: ann bob"] and site.scores(ann.reviews[..1]) == [500]
  })
}
