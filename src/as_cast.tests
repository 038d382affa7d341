// A vote is judged as things stood when it was cast. These scenes go through the real server.
import server/scenarios { kill, start, wait }
import ./scenes {
  Member, Site, add_book, add_review, admin, column, log_in, run_scan, trade, with_server,
}

with scenarios

// Adds books to a genre. Those who join the result review them.
fn shelf(genre: Str, books: Size = 1) -> Site {
  root = admin()
  Site {
    root,
    books: List.filled_by(books, _ => add_book(root, "Odes", genre)),
    tams: [],
    umas: [],
  }
}

// They each review all of its books.
fn join_all(site: Site, prefix: Str, count: Size) -> List<Member> {
  List.filled_by(count, i => site.join("{prefix}{i}", site.books.size))
}

fn vote_all(voters: [Member], reviews: [Text], opinion: Str = "helpful") {
  for voter in voters { voter.vote(reviews, opinion) }
}

// Scans, and returns each suspected group's pattern and members.
fn scan() -> List<Text> {
  root = admin()
  run_scan(root)
  column(root.get("/moderation/groups"), "groups", "id").map(id => {
    names = column(root.get("/moderation/groups/{id}/members"), "members", "member.name")
    "{root.get("/moderation/groups/{id}").text_at("pattern")}: {names.sorted().join(" ")}"
  })
}

fn restart() {
  kill()
  start([])
}

test "a genre's 21st reviewer ends its allowance for later votes alone" {
  restarts = each(false, true)
  with_server(() => {
    poetry = shelf("poetry")
    poets = join_all(poetry, "p", 20)
    vote_all(poets[1..6], poets[0].reviews)
    _ = poetry.join("last", 1)
    if restarts { restart() }
    expect scan() == [] and poetry.scores(poets[0].reviews) == [5_000]

    vote_all(poets[7..12], poets[6].reviews)
    if restarts { restart() }
    expect scan() == ["pile_on: p10 p11 p7 p8 p9"]
    expect poetry.scores(poets[0].reviews + poets[6].reviews) == [5_000, 1_000]
  })
}

test "poets keep their 72 hours, and get no more, when their genre stops being small" {
  set_time_limit(2m)
  with_server(() => {
    poetry = shelf("poetry", 10)
    poets = join_all(poetry, "p", 3)
    trade(poets[..2])
    wait(1h)
    for i in 0..18 { _ = poetry.join("late{i}", 1) }

    wait(70h)
    expect scan() == []
    wait(2h)
    expect scan() == ["ring: p0 p1"]
    expect poetry.scores(poets[0].reviews + poets[1].reviews) == List.filled(20, 500)
  })
}

test "poets aren't suspected when their own reviews get old" {
  set_time_limit(2m)
  with_server(() => {
    poets = join_all(shelf("poetry"), "p", 6)
    trade(poets)
    wait(24h * 85)
    latest = add_review(log_in("p0"), shelf("poetry").books[0])
    for i in 1..6 { Member { ..poets[i], client: log_in("p{i}") }.vote([latest]) }
    for days in [4, 2, 9] {
      wait(24h * days)
      expect scan() == [] and shelf("poetry", 0).scores([latest]) == [5_000]
    }
  })
}

test "a genre's readers get its allowance by going on to review there" {
  with_server(() => {
    poetry = shelf("poetry")
    ann = poetry.join("ann", 1)
    fans = List.filled_by(5, i => poetry.join("f{i}", 0))
    vote_all(fans, ann.reviews)
    for fan in fans { _ = add_review(fan.client, poetry.books[0]) }
    expect scan() == [] and poetry.scores(ann.reviews) == [5_000]
  })
}
