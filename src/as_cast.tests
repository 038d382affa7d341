// A vote is judged as things stood when it was cast. These scenes go through the real server.
import server/scenarios { TestClient, kill, move_clock, start, wait }
import ./scenes {
  Member, Site, add_book, add_review, admin, correct_book, join, join_many, large_site, log_in,
  reviews_by, trade, vote_all, with_server,
}

with scenarios

fn restart() {
  kill()
  start([])
}

test "a genre's 21st reviewer ends its allowance for later votes alone" {
  (restarts, is_moved_in) = (each(false, true), each(false, true))
  with_server(() => {
    site = Site("poetry")
    poets = join_many("p", 20, site.books)
    drama = site.add_books("drama")
    if is_moved_in { _ = join("last", drama) }
    vote_all(poets[1..6], poets[0].reviews)
    if is_moved_in { move(site.root, drama, "poetry") } else { _ = join("last", site.books) }
    if restarts { restart() }
    expect site.scan() == [] and site.scores(poets[0].reviews) == [5_000]

    vote_all(poets[7..12], poets[6].reviews)
    if restarts { restart() }
    expect site.scan() == ["pile_on: p10 p11 p7 p8 p9"]
    expect site.scores(poets[0].reviews + poets[6].reviews) == [5_000, 1_000]
  })
}

test "poets keep their 72 hours, and get no more, when their genre stops being small" {
  set_time_limit(2m)
  is_moved = each(false, true)
  with_server(() => {
    site = Site("fantasy")
    _ = join_many("f", 24, site.books)
    poetry = site.add_books("poetry", 10)
    poets = join_many("p", 3, poetry)
    trade(poets[..2])
    wait(1h)
    if is_moved {
      move(site.root, poetry, "fantasy")
    } else {
      _ = join_many("late", 18, poetry[..1])
    }

    wait(70h)
    expect site.scan() == []
    wait(2h)
    expect site.scan() == ["ring: p0 p1"]
    expect site.scores(poets[0].reviews + poets[1].reviews) == List.filled(20, 500)
  })
}

test "poets aren't suspected when their own reviews get old" {
  set_time_limit(2m)
  with_server(() => {
    var site = Site("poetry")
    poets = join_many("p", 6, site.books)
    trade(poets)
    wait(24h * 85)
    latest = add_review(log_in("p0"), add_book(admin(), "Odes", "poetry"))
    for i in 1..6 { Member { ..poets[i], client: log_in("p{i}") }.vote([latest]) }
    for days in [4, 2, 9] {
      wait(24h * days)
      site.root = admin()  // The last session may have expired.
      expect site.scan() == [] and site.scores([latest]) == [5_000]
    }
  })
}

test "a genre's readers get its allowance by going on to review there" {
  with_server(() => {
    site = Site("poetry")
    (ann, fans) = (join("ann", site.books), join_many("f", 5))
    vote_all(fans, ann.reviews)
    for fan in fans { _ = add_review(fan.client, site.books[0]) }
    expect site.scan() == [] and site.scores(ann.reviews) == [5_000]
  })
}

// ## Corrections

fn move(moderator: TestClient, books: [Text], genre: Str) {
  for book in books {
    expect correct_book(moderator, book, "Odes", genre).status() == 200
  }
}

test "moving a book doesn't hide a pile-on, even if the clock is set back" {
  (moves_back, step) = (each(false, true), each(0h, -1h))
  with_server(() => {
    site = Site("fiction")
    members = join_many("m", 25, site.books)
    vote_all(members[10..20], members[0].reviews, "unhelpful")
    move_clock(step)
    move(site.root, site.books, "drama")
    if moves_back { move(site.root, site.books, "fiction") }
    expect site.scan() == ["pile_on: m10 m11 m12 m13 m14 m15 m16 m17 m18 m19"]
    expect site.scores(members[0].reviews) == [-1_000]
  })
}

test "a moderator can't hide her ring by moving its books" {
  moves_all = each(false, true)
  with_server(() => {
    (site, _, _) = large_site()
    theirs = site.add_books("fantasy", 4)
    ring = ["ann", "bob", "cyd"].map(name => join(name, theirs))
    site.appoint(ring[0])
    trade(ring)
    if moves_all {
      move(ring[0].client, site.books + theirs, "sff")
    } else {
      for genre in ["drama", "fantasy"] { move(ring[0].client, theirs, genre) }
    }

    expect site.scan() == ["ring: ann bob cyd"]
    expect site.scores(reviews_by(ring)) == List.filled(12, 666)
  })
}

test "moving a book doesn't make a ring of those who passed over nobody" {
  set_time_limit(2m)
  with_server(() => {
    site = Site("fiction")
    _ = join_many("f", 25, site.books)
    poetry = site.add_books("poetry", 4)
    poets = join_many("p", 6, poetry) + join_many("q", 15, poetry[..3])
    trade(poets)
    move(site.root, poetry[3..], "fiction")
    expect site.scan() == []
    expect site.scores(reviews_by(poets)) == List.filled(69, 20_000)
  })
}

test "a correction doesn't give earlier votes the allowance" {
  with_server(() => {
    site = Site("poetry")
    (ann, drama) = (join("ann", site.books), site.add_books("drama"))
    vote_all(join_many("f", 5, drama), ann.reviews)
    move(site.root, drama, "poetry")
    expect site.scan() == ["pile_on: f0 f1 f2 f3 f4"] and site.scores(ann.reviews) == [1_000]
  })
}
