import tasks
import server/scenarios { Reply, TestClient, anonymous, stored_rows, wait }
import ./scenes { Member, Site, column, id_of, run_scan, trade, with_server }

with scenarios

fn ring(members: [Member]) -> NewGroup {
  NewGroup {
    pattern: :ring,
    target: none,
    opinion: none,
    members: members.map(it => copy it.id),
    reason: "They take turns.",
    since: none,
  }
}

fn pile_on(members: [Member], target: Str) -> NewGroup {
  NewGroup { ..ring(members), pattern: :pile_on, target, opinion: :helpful }
}

fn send(by: TestClient, new: NewGroup) -> Reply { by.post("/moderation/groups", json.encode(new)) }

// Returns the group's path, once its scan has ended.
fn open_group(site: Site, new: NewGroup) -> Text {
  reply = send(site.root, new)
  expect reply.status() == 201
  wait(2s)
  "/moderation/groups/{reply.text_at("id")}"
}

fn trio_on(site: Site) -> List<Member> { ["ann", "bob", "cyd"].map(name => site.join(name)) }

test "a moderator opens a group, which starts a scan and is listed like any other" {
  with_server(() => {
    site = Site()
    trio = trio_on(site)
    trio[0].vote(site.tams[..1])
    reply = send(site.root, pile_on(trio, id_of("tam")))
    expect reply.status() == 201 and reply.text_at("status") == "suspected"
    expect reply.int_at("size") == 3 and reply.int_at("vote_weight") == 333
    expect reply.text_at("target.name") == "tam" and reply.text_at("opened_by.name") == "root"
    expect reply.text_at("reason") == "They take turns." and reply.is_time_near("since", 24h * -90)

    path = "/moderation/groups/{reply.text_at("id")}"
    expect site.suspected() == [path] and site.root.get(path).body == reply.body
    expect column(site.root.get("{path}/members"), "members", "member.name")
      == ["ann", "bob", "cyd"]
    wait(2s)
    expect site.root.get("/moderation/scans/latest").int_at("votes_examined") == 1
  })
}

test "a request that breaks a rule gets 400, and changes nothing" {
  with_server(() => {
    site = Site()
    (trio, dee, tam) = (trio_on(site), site.join("dee"), id_of("tam"))
    (ann, bob) = (trio[0].id, trio[1].id)
    expect dee.client.delete("/me").status() == 204
    run_scan(site.root)
    (rows, last_scan) = (stored_rows(), site.root.get("/moderation/scans/latest").body)

    for new in [
      NewGroup { ..ring(trio), members: [ann, "unknown"] },
      ring(trio + [dee]),
      pile_on(trio, ann),
      pile_on(trio, "unknown"),
      pile_on(trio, dee.id),
      NewGroup { ..ring(trio), target: tam },
      NewGroup { ..ring(trio), opinion: :helpful },
      NewGroup { ..pile_on(trio, tam), target: none },
      NewGroup { ..pile_on(trio, tam), opinion: none },
      NewGroup { ..ring(trio), since: Clock.now() + 24h },
      NewGroup { ..ring(trio), since: Clock.now() - 24h * 91 },
      NewGroup { ..ring(trio), members: [ann, "x".repeat(60_000)] },
    ] {
      expect send(site.root, new).status() == 400
    }

    // A NewGroup can't hold these.
    pair: List<Text> = [ann, bob]
    odd_ones: List<(Text, List<Text>, Text)> = [
      ("ring", [ann], "Why."),
      ("ring", List.filled_by(201, i => "{i}"), "Why."),
      ("ring", [ann, bob, ann], "Why."),
      ("ring", pair, ""),
      ("ring", pair, " \n"),
      ("ring", pair, "é".repeat(1_001)),
      ("circle", pair, "Why."),
    ]

    for (pattern, members, reason) in odd_ones {
      body = json.object().put("pattern", pattern).put("members", members).put("reason", reason)
      expect site.root.post("/moderation/groups", body.finish()).status() == 400
    }

    wait(2s)
    expect stored_rows() == rows and site.root.get("/moderation/scans/latest").body == last_scan
    expect send(site.root, NewGroup { ..ring(trio), reason: "é".repeat(1_000) }).status() == 201
  })
}

test "a group has 2 to 200 members" {
  size = each(1, 2, 200, 201)
  expect (Roster.of(List.filled_by(size, i => "{i}")) is not none) == (size is 2 | 200)
}

test "only a moderator with no part in a group opens it" {
  with_server(() => {
    site = Site()
    trio = trio_on(site)
    ann = trio[0]
    expect send(anonymous(), ring(trio[1..])).status() == 401
    expect send(ann.client, ring(trio[1..])).status() == 403

    expect site.root.put("/moderators/{ann.id}", "").status() == 204
    for new in [ring(trio), pile_on(trio[1..], ann.id)] {
      expect send(ann.client, new).status() == 403
    }

    expect site.suspected().is_empty()
    expect send(ann.client, ring(trio[1..])).status() == 201
  })
}

test "the reason stays whoever leaves, and no table keeps a leaver's name" {
  with_server(() => {
    site = Site()
    (trio, opener, target) = (trio_on(site), site.join("wilhelmina"), site.join("maximilian"))
    expect site.root.put("/moderators/{opener.id}", "").status() == 204
    keyed = opener.client.with_header("idempotency-key", "key-for-opening")
    first = send(keyed, pile_on(trio, target.id))
    repeat = send(keyed, pile_on(trio, target.id))
    expect repeat.status() == 201 and repeat.body == first.body and site.suspected().size == 1

    expect target.client.delete("/me").status() == 204
    wait(1m)
    expect not stored_rows().any(row => row.value.contains("maximilian"))

    for member in [opener, trio[0]] { expect member.client.delete("/me").status() == 204 }
    wait(1m)
    group = site.root.get(site.suspected()[0])
    expect group.text_at("reason") == "They take turns." and group.int_at("size") == 3
    expect group.text_at("opened_by.id") == opener.id and not group.contains("wilhelmina")
  })
}

test "someone who leaves as their group is opened is left in no group" {
  set_time_limit(2m)
  with_server(() => {
    site = Site()
    trio = trio_on(site)
    (opened, left) = simulate(only: [], () => {
      tasks.all(() => send(site.root, ring(trio)), () => trio[2].client.delete("/me"))
    })

    expect opened.status() is 201 | 400 and left.status() == 204
    wait(1m)
    expect stored_rows("groups.suspects").size == if opened.status() == 201 { 2 } else { 0 }
  })
}

test "scans add nobody to an opened group, and a cleared one shelters nobody from them" {
  with_server(() => {
    site = Site()
    trio = trio_on(site)
    is_cleared = each(false, true)
    opened = open_group(site, ring(if is_cleared { trio[..] } else { trio[..2] }))
    if is_cleared { site.decide(opened, "clear") }
    trade(trio)
    run_scan(site.root)

    expect site.root.get(opened).int_at("size") == if is_cleared { 3 } else { 2 }
    found = site.suspected().filter(path => path != opened)
    expect found.size == 1 and site.root.get(found[0]).int_at("size") == 3
    if is_cleared { expect site.group_votes(found[0], "review_id").size == 24 }
  })
}
