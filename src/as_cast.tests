// A vote is judged as things stood when it was cast. These scenes go through the real server.
import server/scenarios { TestClient, kill, move_clock, start, wait }
import ./scenes {
  Member, Site, add_book, add_review, admin, column, correct_book, log_in, run_scan, trade,
  with_server,
}

with scenarios

// Adds books to a genre. Those who join the result review them.
fn shelf(genre: Str, books: Size = 1) -> Site {
  root = admin()
  Site {
    root,
    books: List.filled_by(books, _ => add_book(root, "Odes", genre)),
    tams: [],
    umas: [],
  }
}

// They each review all of its books.
fn join_all(site: Site, prefix: Str, count: Size) -> List<Member> {
  List.filled_by(count, i => site.join("{prefix}{i}", site.books.size))
}

fn vote_all(voters: [Member], reviews: [Text], opinion: Str = "helpful") {
  for voter in voters { voter.vote(reviews, opinion) }
}

// Scans, and returns each suspected group's pattern and members.
fn scan() -> List<Text> {
  root = admin()
  run_scan(root)
  column(root.get("/moderation/groups"), "groups", "id").map(id => {
    names = column(root.get("/moderation/groups/{id}/members"), "members", "member.name")
    "{root.get("/moderation/groups/{id}").text_at("pattern")}: {names.sorted().join(" ")}"
  })
}

fn restart() {
  kill()
  start([])
}

test "a genre's 21st reviewer ends its allowance for later votes alone" {
  (restarts, is_moved_in) = (each(false, true), each(false, true))
  with_server(() => {
    poetry = shelf("poetry")
    poets = join_all(poetry, "p", 20)
    drama = shelf("drama")
    if is_moved_in { _ = drama.join("last", 1) }
    vote_all(poets[1..6], poets[0].reviews)
    if is_moved_in { move(drama.root, drama.books, "poetry") } else { _ = poetry.join("last", 1) }
    if restarts { restart() }
    expect scan() == [] and poetry.scores(poets[0].reviews) == [5_000]

    vote_all(poets[7..12], poets[6].reviews)
    if restarts { restart() }
    expect scan() == ["pile_on: p10 p11 p7 p8 p9"]
    expect poetry.scores(poets[0].reviews + poets[6].reviews) == [5_000, 1_000]
  })
}

test "poets keep their 72 hours, and get no more, when their genre stops being small" {
  set_time_limit(2m)
  is_moved = each(false, true)
  with_server(() => {
    _ = join_all(shelf("fantasy"), "f", 24)
    poetry = shelf("poetry", 10)
    poets = join_all(poetry, "p", 3)
    trade(poets[..2])
    wait(1h)
    if is_moved {
      move(poetry.root, poetry.books, "fantasy")
    } else {
      for i in 0..18 { _ = poetry.join("late{i}", 1) }
    }

    wait(70h)
    expect scan() == []
    wait(2h)
    expect scan() == ["ring: p0 p1"]
    expect poetry.scores(poets[0].reviews + poets[1].reviews) == List.filled(20, 500)
  })
}

test "poets aren't suspected when their own reviews get old" {
  set_time_limit(2m)
  with_server(() => {
    poets = join_all(shelf("poetry"), "p", 6)
    trade(poets)
    wait(24h * 85)
    latest = add_review(log_in("p0"), shelf("poetry").books[0])
    for i in 1..6 { Member { ..poets[i], client: log_in("p{i}") }.vote([latest]) }
    for days in [4, 2, 9] {
      wait(24h * days)
      expect scan() == [] and shelf("poetry", 0).scores([latest]) == [5_000]
    }
  })
}

test "a genre's readers get its allowance by going on to review there" {
  with_server(() => {
    poetry = shelf("poetry")
    ann = poetry.join("ann", 1)
    fans = List.filled_by(5, i => poetry.join("f{i}", 0))
    vote_all(fans, ann.reviews)
    for fan in fans { _ = add_review(fan.client, poetry.books[0]) }
    expect scan() == [] and poetry.scores(ann.reviews) == [5_000]
  })
}

// ## Corrections

fn move(moderator: TestClient, books: [Text], genre: Str) {
  for book in books {
    expect correct_book(moderator, book, "Odes", genre).status() == 200
  }
}

test "moving a book doesn't hide a pile-on, even if the clock is set back" {
  (moves_back, step) = (each(false, true), each(0h, -1h))
  with_server(() => {
    fiction = shelf("fiction")
    members = join_all(fiction, "m", 25)
    vote_all(members[10..20], members[0].reviews, "unhelpful")
    move_clock(step)
    move(fiction.root, fiction.books, "drama")
    if moves_back { move(fiction.root, fiction.books, "fiction") }
    expect scan() == ["pile_on: m10 m11 m12 m13 m14 m15 m16 m17 m18 m19"]
    expect fiction.scores(members[0].reviews) == [-1_000]
  })
}

test "a moderator can't hide her ring by moving its books" {
  moves_all = each(false, true)
  with_server(() => {
    (site, theirs) = (Site(), shelf("fantasy", 4))
    ring = ["ann", "bob", "cyd"].map(name => theirs.join(name))
    expect site.root.put("/moderators/{ring[0].id}", "").status() == 204
    trade(ring)
    if moves_all {
      move(ring[0].client, site.books + theirs.books, "sff")
    } else {
      for genre in ["drama", "fantasy"] { move(ring[0].client, theirs.books, genre) }
    }

    expect scan() == ["ring: ann bob cyd"]
    expect site.scores(ring.flat_map(it => copy it.reviews)) == List.filled(12, 666)
  })
}

test "moving a book doesn't make a ring of those who passed over nobody" {
  set_time_limit(2m)
  with_server(() => {
    _ = join_all(shelf("fiction"), "f", 25)
    poetry = shelf("poetry", 4)
    poets = List.filled_by(21, i => poetry.join("p{i}", if i < 6 { 4 } else { 3 }))
    trade(poets)
    move(poetry.root, poetry.books[3..], "fiction")
    expect scan() == []
    expect poetry.scores(poets.flat_map(it => copy it.reviews)) == List.filled(69, 20_000)
  })
}

test "a correction doesn't give earlier votes the allowance" {
  with_server(() => {
    (poetry, drama) = (shelf("poetry"), shelf("drama"))
    ann = poetry.join("ann", 1)
    vote_all(join_all(drama, "f", 5), ann.reviews)
    move(drama.root, drama.books, "poetry")
    expect scan() == ["pile_on: f0 f1 f2 f3 f4"] and poetry.scores(ann.reviews) == [1_000]
  })
}
