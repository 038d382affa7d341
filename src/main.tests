// Tests of the whole server, which find each route by themselves.
import json
import server/access_test { Customer }
import server/request_search
import server/scenarios { Reply, TestClient, anonymous, day, wait }
import server/two_worlds
import ./scenes {
  add_book, add_review, admin, column, correct_book, id_of, log_in, run_scan, send_verdict, sign_up,
  site_with_trio, trade, vote, vote_all, with_server,
}

with scenarios

fn send_pile_on(by: TestClient, members: List<Text>, target: Str) -> Reply {
  new = json.object()
    .put("pattern", "pile_on")
    .put("target", target)
    .put("opinion", "unhelpful")
    .put("members", members)
    .put("reason", "They came together.")
    .put("since", "2027-03-01T00:00:00Z")
  by.post("/moderation/groups", new.finish())
}

fn set_up_customer(name: Str) -> Customer {
  (root, member, spare) = (admin(), sign_up(name), log_in(name))
  book = add_book(root, "A bok", "poetry")
  review = add_review(member, book)
  expect correct_book(root, book, "A book", "fantasy").status() == 200
  _ = vote(member, add_review(root, add_book(root, "Another book")))

  // A pile-on gives the moderators' routes a group to work on.
  for i in 0..5 { _ = vote(sign_up("mob{i}-{name}"), review, "unhelpful") }
  run_scan(root)
  group = "/moderation/groups/{root.get("/moderation/groups").text_at("groups.0.id")}"
  expect send_verdict(root, group, "clear", 1).status() == 204
  expect send_verdict(root, group, "confirm", 2).status() == 204

  opened =
    send_pile_on(root, [id_of("mob0-{name}"), id_of("mob1-{name}")], id_of(name)).text_at("id")

  // Otherwise the next customer would take it for the one that their scan found.
  expect send_verdict(root, "/moderation/groups/{opened}", "confirm", 1).status() == 204

  Customer {
    people: [member],
    staff: [root],
    staff_only: ["POST /books", "PUT /books/:id", "/moderation/*", "/moderators/*"],
    leavers: [(spare, spare.new_request("POST", "/logout", ""))],
  }
}

test "no route lets a member act as another, or as a moderator" {
  set_time_limit(5m)

  // The catalog and the reviews are public.
  access_test.run(with_server, set_up_customer, [
    :shared("GET /books/*"),
    :shared("GET /front-page"),
    :shared("GET /reviews/:id"),
    :shared_input("POST /books/:id/reviews", "id"),
    :shared_input("PUT /reviews/:id/vote", "id"),
  ])
}

// This sends thousands of generated requests, and fails if one breaks a rule in state.stet, causes
// a panic or gets a 500.
test "no sequence of requests breaks a rule" (seed: request_search.Seed) {
  request_search.run(with_server, seed, set_up_customer)
}

test "an old session needs the password to delete the account" {
  with_server(() => {
    ann = sign_up("ann")
    wait(day)
    expect ann.delete("/me").status() == 403
    expect ann.call("DELETE", "/me", `{"password":"ann password"}`).status() == 204
  })
}

// This runs in two worlds, and a group is found and confirmed in only one. Then the readers try
// every route, and the test fails if they're sent anything different. The order has to differ where
// a discount matters, so Ann's review has enough honest votes to stay on top whatever they try.
test "apart from the order, no reader can tell that a group has been found" {
  set_time_limit(2m)
  two_worlds.run(with_server, worlds => {
    (root, ann, bo) = (admin(), sign_up("ann"), sign_up("bo"))
    book = add_book(root, "Emma")
    review = add_review(ann, book)
    for regular in [bo, sign_up("cy"), sign_up("di")] {
      _ = add_review(regular, book)
      _ = vote(regular, review)
    }

    fans = List.filled_by(5, i => sign_up("fan{i}"))
    for fan in fans { _ = vote(fan, review) }

    _ = worlds.secretly(owner: root, outsiders: [ann, bo, fans[0], anonymous()], () => {
      run_scan(root)
      group = root.get("/moderation/groups").text_at("groups.0.id")
      send_verdict(root, "/moderation/groups/{group}", "confirm", 1)
    })

    for outsider in [ann, bo, fans[0], anonymous()] {
      _ = send_pile_on(outsider, [id_of("fan0"), id_of("fan1")], id_of("ann"))
    }
  })
}

// The same for a ring and for pile-ons of both kinds, whatever the moderator decides. Two reviews
// have coordinated votes, and honest ones keep the first on top and the second at the bottom.
test "nor can they tell for any kind of group, with any verdict or none" {
  set_time_limit(5m)
  verdict = each<Str?>(none, "confirm", "clear")
  two_worlds.run(with_server, worlds => {
    (site, trio, _) = site_with_trio()
    trade(trio)
    (root, di, ed) = (site.root, sign_up("di"), sign_up("ed"))
    (top, bottom) = (copy trio[0].reviews[0], add_review(di, site.books[0]))
    regulars = [log_in("hal"), log_in("ivy"), di, ed]
    for i, regular in regulars {
      // With only the one vote, they'd be taken for fans.
      for review in [top, add_review(root, site.books[i])] { _ = vote(regular, review) }
    }

    vote_all(trio, [bottom], "unhelpful")

    fans = List.filled_by(6, i => sign_up("fan{i}"))
    mob = List.filled_by(5, i => sign_up("mob{i}"))
    for fan in fans { _ = vote(fan, top) }
    for member in mob { _ = vote(member, bottom, "unhelpful") }

    outsiders = [trio[0].client, di, mob[0], anonymous()]
    _ = worlds.secretly(owner: root, outsiders: outsiders, () => {
      run_scan(root)
      found = root.get("/moderation/groups")
      expect column(found, "groups", "pattern") == ["ring", "pile_on", "pile_on"]
      expect column(found, "groups", "opinion").sorted() == ["helpful", "helpful", "unhelpful"]
      ids = column(found, "groups", "id")
      if verdict is some(action) {
        for id in ids {
          expect send_verdict(root, "/moderation/groups/{id}", action, 1).status() == 204
        }
      }

      root.get("/moderation/groups/{ids[0]}")
    })

    (suspects, target) = ([id_of("fan0"), id_of("fan1")], id_of("ann"))
    for outsider in outsiders { _ = send_pile_on(outsider, suspects, target) }

    // The ring's other reviews have no honest votes to hold them in place.
    for member in trio {
      for review in member.reviews.filter(it => it != top) {
        expect member.client.delete("/reviews/{review}").status() == 204
      }
    }

    worlds.also_get(["/front-page?limit=1", "/front-page?limit=200"])
  })
}
