// These scenes go through the real server.
import server/scenarios { move_clock }
import ./scenes {
  Site, join, join_many, large_site, move_books, reviews_by, trade, vote_all, with_server,
}

with scenarios

// ## Corrections

test "moving a book doesn't hide a pile-on, even if the clock is set back" {
  (moves_back, step) = (each(false, true), each(0h, -1h))
  with_server(() => {
    site = Site("fiction")
    members = join_many("m", 25, site.books)
    vote_all(members[10..20], members[0].reviews, "unhelpful")
    move_clock(step)
    move_books(site.root, site.books, "drama")
    if moves_back { move_books(site.root, site.books, "fiction") }
    expect site.scan() == ["pile_on: m10 m11 m12 m13 m14 m15 m16 m17 m18 m19"]
    expect site.scores(members[0].reviews) == [-1_000]
  })
}

test "a moderator can't hide her ring by moving its books" {
  moves_all = each(false, true)
  with_server(() => {
    (site, _, _) = large_site()
    theirs = site.add_books("fantasy", 4)
    ring = ["ann", "bob", "cyd"].map(name => join(name, theirs))
    site.appoint(ring[0])
    trade(ring)
    if moves_all {
      move_books(ring[0].client, site.books + theirs, "sff")
    } else {
      for genre in ["drama", "fantasy"] { move_books(ring[0].client, theirs, genre) }
    }

    expect site.scan() == ["ring: ann bob cyd"]
    expect site.scores(reviews_by(ring)) == List.filled(12, 666)
  })
}

test "moving a book doesn't make a ring of those who passed over nobody" {
  set_time_limit(2m)
  with_server(() => {
    site = Site("fiction")
    _ = join_many("f", 25, site.books)
    poetry = site.add_books("poetry", 4)
    poets = join_many("p", 6, poetry) + join_many("q", 15, poetry[..3])
    trade(poets)
    move_books(site.root, poetry[3..], "fiction")
    expect site.scan() == []
    expect site.scores(reviews_by(poets)) == List.filled(69, 20_000)
  })
}

test "a correction doesn't give earlier votes the allowance" {
  with_server(() => {
    site = Site("poetry")
    (ann, drama) = (join("ann", site.books), site.add_books("drama"))
    vote_all(join_many("f", 5, drama), ann.reviews)
    move_books(site.root, drama, "poetry")
    expect site.scan() == ["pile_on: f0 f1 f2 f3 f4"] and site.scores(ann.reviews) == [1_000]
  })
}
