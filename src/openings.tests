import tasks
import server/scenarios { Reply, TestClient, anonymous, stored_rows, wait }
import ./scenes {
  Member, Site, add_book, add_review, column, counts, join, join_many, large_site, reviews_by,
  run_scan, trade, vote_all, with_server,
}

with scenarios

fn ring(members: [Member]) -> NewGroup {
  NewGroup {
    pattern: :ring,
    target: none,
    opinion: none,
    members: members.map(it => copy it.id),
    reason: "They take turns.",
    since: none,
  }
}

fn pile_on(members: [Member], target: Str) -> NewGroup {
  NewGroup { ..ring(members), pattern: :pile_on, target, opinion: :helpful }
}

fn send(by: TestClient, new: NewGroup) -> Reply { by.post("/moderation/groups", json.encode(new)) }

// Returns the group's path, once its scan has ended.
fn open_group(site: Site, new: NewGroup) -> Text {
  reply = send(site.root, new)
  expect reply.status() == 201
  wait(2s)
  "/moderation/groups/{reply.text_at("id")}"
}

fn evidence(site: Site, group_path: Str) -> List<Text> {
  reply = site.root.get("{group_path}/members")
  List.filled_by(reply.int_at("members.size"), i => reply.json_at("members.{i}.evidence"))
}

test "a moderator opens a group, which starts a scan and is listed like any other" {
  with_server(() => {
    (site, tam, _) = large_site()
    trio = site.join_trio()
    trio[0].vote(tam.reviews[..1])
    reply = send(site.root, pile_on(trio, tam.id))
    expect reply.status() == 201 and reply.text_at("status") == "suspected"
    expect reply.int_at("size") == 3 and reply.int_at("vote_weight") == 333
    expect reply.text_at("target.name") == "tam" and reply.text_at("opened_by.name") == "root"
    expect reply.text_at("reason") == "They take turns." and reply.is_time_near("since", 24h * -90)

    path = "/moderation/groups/{reply.text_at("id")}"
    expect site.suspected() == [path] and site.root.get(path).body == reply.body
    expect column(site.root.get("{path}/members"), "members", "member.name")
      == ["ann", "bob", "cyd"]
    wait(2s)
    expect site.root.get("/moderation/scans/latest").int_at("votes_examined") == 1
  })
}

test "a request that breaks a rule gets 400, and changes nothing" {
  with_server(() => {
    (site, tam, _) = large_site()
    (trio, dee) = (site.join_trio(), join("dee", site.books[..4]))
    (ann, bob) = (trio[0].id, trio[1].id)
    expect dee.client.delete("/me").status() == 204
    run_scan(site.root)
    (rows, last_scan) = (stored_rows(), site.root.get("/moderation/scans/latest").body)

    for new in [
      NewGroup { ..ring(trio), members: [ann, "unknown"] },
      ring(trio + [dee]),
      pile_on(trio, ann),
      pile_on(trio, "unknown"),
      pile_on(trio, dee.id),
      NewGroup { ..ring(trio), target: tam.id },
      NewGroup { ..ring(trio), opinion: :helpful },
      NewGroup { ..pile_on(trio, tam.id), target: none },
      NewGroup { ..pile_on(trio, tam.id), opinion: none },
      NewGroup { ..ring(trio), since: Clock.now() + 24h },
      NewGroup { ..ring(trio), since: Clock.now() - 24h * 91 },
      NewGroup { ..ring(trio), members: [ann, "x".repeat(60_000)] },
    ] {
      expect send(site.root, new).status() == 400
    }

    // A NewGroup can't hold these.
    pair: List<Text> = [ann, bob]
    odd_ones: List<(Text, List<Text>, Text)> = [
      ("ring", [ann], "Why."),
      ("ring", List.filled_by(201, i => "{i}"), "Why."),
      ("ring", [ann, bob, ann], "Why."),
      ("ring", pair, ""),
      ("ring", pair, " \n"),
      ("ring", pair, "é".repeat(1_001)),
      ("circle", pair, "Why."),
    ]

    for (pattern, members, reason) in odd_ones {
      body = json.object().put("pattern", pattern).put("members", members).put("reason", reason)
      expect site.root.post("/moderation/groups", body.finish()).status() == 400
    }

    wait(2s)
    expect stored_rows() == rows and site.root.get("/moderation/scans/latest").body == last_scan
    expect send(site.root, NewGroup { ..ring(trio), reason: "é".repeat(1_000) }).status() == 201
  })
}

test "a group has 2 to 200 members" {
  size = each(1, 2, 200, 201)
  expect (Roster.of(List.filled_by(size, i => "{i}")) is not none) == (size is 2 | 200)
}

test "only a moderator with no part in a group opens it" {
  with_server(() => {
    (site, _, _) = large_site()
    trio = site.join_trio()
    ann = trio[0]
    expect send(anonymous(), ring(trio[1..])).status() == 401
    expect send(ann.client, ring(trio[1..])).status() == 403

    site.appoint(ann)
    for new in [ring(trio), pile_on(trio[1..], ann.id)] {
      expect send(ann.client, new).status() == 403
    }

    expect site.suspected().is_empty()
    expect send(ann.client, ring(trio[1..])).status() == 201
  })
}

test "a request that deserves both 400 and 403 gets 400" {
  with_server(() => {
    (site, ann, bob) = (Site(), join("ann"), join("bob"))
    site.appoint(ann)
    tomorrow = Clock.now() + 24h
    expect send(ann.client, NewGroup { ..ring([ann, bob]), since: tomorrow }).status() == 400
    expect site.suspected() == []
    expect send(ann.client, ring([ann, bob])).status() == 403
    expect site.suspected() == []
  })
}

test "the reason stays whoever leaves, and no table keeps a leaver's name" {
  with_server(() => {
    (site, _, _) = large_site()
    (trio, opener, target) =
      (site.join_trio(), join("wilhelmina", site.books[..4]), join("maximilian", site.books[..4]))
    site.appoint(opener)
    keyed = opener.client.with_header("idempotency-key", "key-for-opening")
    first = send(keyed, pile_on(trio, target.id))
    repeat = send(keyed, pile_on(trio, target.id))
    expect repeat.status() == 201 and repeat.body == first.body and site.suspected().size == 1

    expect target.client.delete("/me").status() == 204
    wait(1m)
    expect not stored_rows().any(row => row.value.contains("maximilian"))

    for member in [opener, trio[0]] { expect member.client.delete("/me").status() == 204 }
    wait(1m)
    group = site.root.get(site.suspected()[0])
    expect group.text_at("reason") == "They take turns." and group.int_at("size") == 3
    expect group.text_at("opened_by.id") == opener.id and not group.contains("wilhelmina")
  })
}

test "someone who leaves as their group is opened is left in no group" {
  set_time_limit(2m)
  with_server(() => {
    site = Site(books: 1)  // It has no other members, so that a simulation gets more runs.
    trio = ["ann", "bob", "cyd"].map(name => join(name))
    (opened, left) = simulate(only: [], () => {
      tasks.all(() => send(site.root, ring(trio)), () => trio[2].client.delete("/me"))
    })

    expect opened.status() is 201 | 400 and left.status() == 204
    wait(1m)
    expect stored_rows("groups.suspects").size == if opened.status() == 201 { 2 } else { 0 }
  })
}

test "scans add nobody to an opened group, and a cleared one shelters nobody from them" {
  with_server(() => {
    (site, _, _) = large_site()
    trio = site.join_trio()
    is_cleared = each(false, true)
    opened = open_group(site, ring(if is_cleared { trio[..] } else { trio[..2] }))
    if is_cleared { site.decide(opened, "clear") }
    trade(trio)
    run_scan(site.root)

    expect site.root.get(opened).int_at("size") == if is_cleared { 3 } else { 2 }
    found = site.suspected().filter(path => path != opened)
    expect found.size == 1 and site.root.get(found[0]).int_at("size") == 3
    if is_cleared { expect site.group_votes(found[0], "review_id").size == 24 }
  })
}

test "a member's evidence is their standing votes from `since` on, counted when it's asked for" {
  with_server(() => {
    (site, tam, uma) = large_site()
    (ann, bob) = (join("ann", site.books[..4]), join("bob", site.books[..4]))
    ann.vote(uma.reviews[..1])
    wait(1s)
    path = open_group(site, NewGroup { ..ring([ann, bob]), since: Clock.now() })
    none_yet = `{"votes_examined":0,"to_outsiders":0}`
    expect evidence(site, path) == [none_yet, none_yet]

    // A ring doesn't cover an unhelpful vote, even for one of its members.
    ann.vote(bob.reviews[..3] + tam.reviews[..1])
    ann.vote(bob.reviews[3..], "unhelpful")
    expect evidence(site, path) == [`{"votes_examined":5,"to_outsiders":2}`, none_yet]

    site.decide(path, "clear")
    expect ann.client.delete("/reviews/{bob.reviews[0]}/vote").status() == 204
    expect bob.client.delete("/reviews/{bob.reviews[1]}").status() == 204
    expect evidence(site, path) == [`{"votes_examined":3,"to_outsiders":2}`, none_yet]
  })
}

// ## Which votes an opened group gets

test "ten accounts that boost two reviewers are opened as a pile-on against one" {
  with_server(() => {
    (site, tam, uma) = large_site()
    boosted: List<Text> = [tam.reviews[0], uma.reviews[0]]
    fans = join_many("fan", 10)
    vote_all(fans, boosted)
    run_scan(site.root)
    expect site.suspected().is_empty()

    on_tams = "/moderation/reviews/{boosted[0]}/votes"
    expect column(site.root.get(on_tams), "votes", "weight") == List.filled(10, "1000")
    expect not site.root.get(on_tams).contains("group_id")
    for fan in fans {
      expect site.root.get("/moderation/members/{fan.id}/votes").int_at("votes.size") == 2
    }

    path = open_group(site, pile_on(fans, tam.id))
    group = site.root.get(path)
    expect group.int_at("size") == 10 and group.int_at("vote_weight") == 100
    expect site.scores(boosted) == [1_000, 10_000] and counts(boosted[0]) == (10, 0)
    expect column(site.root.get(on_tams), "votes", "weight") == List.filled(10, "100")
    expect column(site.root.get(on_tams), "votes", "group_id")
      == List.filled(10, group.text_at("id"))
    expect evidence(site, path) == List.filled(10, `{"votes_examined":2,"to_outsiders":1}`)
    expect site.root.get("{path}/preview").int_at("without_discount.1.score") == 10_000

    site.decide(path, "confirm")
    expect site.scores(boosted) == [0, 10_000] and counts(boosted[0]) == (10, 0)
    site.decide(path, "clear")
    expect site.scores(boosted) == [10_000, 10_000] and counts(boosted[0]) == (10, 0)
  })
}

test "a one-way circle is opened as a ring and cleared, and is then found trading" {
  with_server(() => {
    (site, _, _) = large_site()
    trio = site.join_trio()
    reviews = reviews_by(trio)
    for i, member in trio { member.vote(trio[(i + 1) % 3].reviews) }
    run_scan(site.root)
    expect site.suspected().is_empty()

    opened = open_group(site, ring(trio))
    expect site.scores(reviews) == List.filled(12, 333)
    site.decide(opened, "clear")
    expect site.scores(reviews) == List.filled(12, 1_000)

    trade(trio)
    run_scan(site.root)
    found = site.suspected()
    expect found.size == 1 and site.root.get(found[0]).int_at("size") == 3
    expect site.group_votes(found[0], "review_id").size == 12
    expect site.scores(reviews) == List.filled(12, 1_333)
  })
}

test "a vote from before `since` stays free if it's repeated, but not if it's cast again" {
  with_server(() => {
    (site, _, _) = large_site()
    (ann, bob) = (join("ann", site.books[..4]), join("bob", site.books[..4]))
    ann.vote(bob.reviews[..1])
    wait(1ms)
    ann.vote(bob.reviews[1..2])
    bob.vote(ann.reviews[..1])
    reviews: List<Text> = [bob.reviews[0], bob.reviews[1], ann.reviews[0]]
    second = site.root.get("/moderation/reviews/{reviews[1]}/votes").json_at("votes.0.cast_at")

    path = open_group(site, NewGroup { ..ring([ann, bob]), since: json.decode<Moment>(second) })
    expect site.root.get(path).json_at("since") == second
    expect site.scores(reviews) == [1_000, 500, 500]
    site.decide(path, "confirm")
    expect site.scores(reviews) == [1_000, 0, 0]

    ann.vote(reviews[..1])
    expect site.scores(reviews) == [1_000, 0, 0]
    run_scan(site.root)
    expect site.scores(reviews) == [1_000, 0, 0]

    expect ann.client.delete("/reviews/{reviews[0]}/vote").status() == 204
    ann.vote(reviews[..1])
    expect site.scores(reviews) == [0, 0, 0]
  })
}

test "an opened ring gets its members' later votes, and a newcomer's form a new group" {
  with_server(() => {
    (site, _, _) = large_site()
    (trio, dee) = (site.join_trio(), join("dee", site.books[..4]))
    opened = open_group(site, ring(trio))
    trade(trio + [dee])
    run_scan(site.root)

    groups = site.suspected()
    expect groups[0] == opened and groups.map(it => site.root.get(it).int_at("size")) == [3, 4]
    (voters, reviewers) =
      (site.group_votes(opened, "voter.id"), site.group_votes(opened, "reviewer.id"))
    expect voters.size == 24 and not (voters + reviewers).has(dee.id)
    expect site.group_votes(groups[1], "voter.id").size == 24
    expect site.scores(trio[0].reviews + dee.reviews) == List.filled(4, 916) + List.filled(4, 750)
  })
}

test "a confirmed group comes before an older opened one, if it reaches back to the vote" {
  with_server(() => {
    (site, _, _) = large_site()
    trio = site.join_trio()
    (early, late) = (trio[1].reviews[0], trio[1].reviews[1])
    _ = open_group(site, ring(trio))
    younger = open_group(site, NewGroup { ..ring(trio[..2]), since: Clock.now() })
    trio[0].vote([early])
    wait(1s)
    youngest =
      open_group(site, NewGroup { ..pile_on([trio[0], trio[2]], trio[1].id), since: Clock.now() })
    expect site.scores([early]) == [333]

    trio[0].vote([late])
    for path in [youngest, younger] { site.decide(path, "confirm") }
    run_scan(site.root)
    expect site.scores([early, late]) == [333, 0]
      and site.group_votes(younger, "review_id") == [late]
  })
}

test "a vote from before a confirmed group's `since` goes to an opened one that reaches it" {
  with_server(() => {
    (site, _, _) = large_site()
    trio = site.join_trio()
    trio[0].vote(trio[1].reviews[..1])
    wait(1s)
    site.decide(open_group(site, NewGroup { ..ring(trio), since: Clock.now() }), "confirm")
    _ = open_group(site, ring(trio[..2]))
    expect site.scores(trio[1].reviews[..1]) == [500]
  })
}

test "a pattern's votes from before `since` go to an opened group only if it's confirmed" {
  with_server(() => {
    (site, _, _) = large_site()
    trio = site.join_trio()
    for i, member in trio { member.vote(trio[(i + 1) % 3].reviews) }
    wait(1s)
    opened = open_group(site, NewGroup { ..ring(trio), since: Clock.now() })
    is_confirmed = each(false, true)
    if is_confirmed { site.decide(opened, "confirm") }
    trade(trio)
    run_scan(site.root)

    sizes = (if is_confirmed { [opened] } else { site.suspected() }).map(
      path => site.group_votes(path, "review_id").size
    )
    expect sizes == if is_confirmed { [24] } else { [12, 12] }
  })
}

test "the allowance for small genres doesn't limit an opened group" {
  with_server(() => {
    (site, _, _) = large_site()
    (book, poets) = (add_book(site.root, "Odes", "poetry"), ["ann", "bob"].map(it => join(it)))
    reviews = poets.map(poet => add_review(poet.client, book))
    for i, poet in poets { poet.vote([reviews[1 - i]]) }
    _ = open_group(site, ring(poets))
    expect site.scores(reviews) == [500, 500]
  })
}

test "whatever fails, an acknowledged group is opened once and gets its votes" {
  set_time_limit(2m)
  with_server(() => {
    site = Site(books: 1)  // It has no other members, so that a simulation gets more runs.
    pair = ["ann", "bob"].map(name => join(name, site.books))
    trade(pair)
    keyed = site.root.with_header("idempotency-key", "key-for-opening")
    replies = simulate(() => tasks.map_index(2, _ => send(keyed, ring(pair))))

    // This is too soon for a scheduled scan.
    wait(5m)
    groups = site.suspected().size
    expect groups == 1 or (groups == 0 and not replies.any(reply => reply.end is :status(201)))
    expect site.scores(pair[0].reviews) == [if groups == 1 { 500 } else { 1_000 }]
  })
}
