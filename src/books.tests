import tasks
import server/scenarios { TestClient, anonymous, kill, start, stored_rows }
import ./scenes {
  Site, add_book, add_review, admin, column, correct_book, counts, id_of, join, listed, run_scan,
  send_verdict, sign_up, vote, with_server,
}

with scenarios

const emma = `{"title":"Emma","author":"Jane Austen","genre":"romance"}`

test "only a moderator adds a book" {
  with_server(() => {
    expect anonymous().post("/books", emma).status() == 401
    expect sign_up("ann").post("/books", emma).status() == 403
    added = admin().post("/books", emma)
    expect added.status() == 201 and added.text_at("genre") == "romance"
  })
}

test "a book needs a title, and a genre in lower case" {
  with_server(() => {
    expect admin().post("/books", emma.replace("Emma", " ")).status() == 400
    expect admin().post("/books", emma.replace("romance", "Romance")).status() == 400
  })
}

test "anyone can page through the catalog" {
  with_server(() => {
    root = admin()
    ids = ["Emma", "Kim", "Ulysses"].map(title => add_book(root, title))
    first = anonymous().get("/books?limit=2")
    expect first.int_at("books.size") == 2
    expect anonymous().get("/books?from={first.text_at("next")}").text_at("books.0.id") == ids[2]
    expect anonymous().get("/books/{ids[1]}").text_at("title") == "Kim"
  })
}

// ## Corrections

test "a corrected title and author show wherever the book or its review does" {
  with_server(() => {
    root = admin()
    slip = emma.replace("Emma", "Emmma").replace("Austen", "Austin")
    book = root.post("/books", slip).text_at("id")
    review = add_review(sign_up("ann"), book)
    before = vote(sign_up("bob"), review).body

    corrected = root.put("/books/{book}", emma)
    expect corrected.status() == 200
    expect corrected.body == emma.replace(`{`, `{"id":"` + book + `",`)
    expect anonymous().get("/books/{book}").body == corrected.body
    catalog = anonymous().get("/books")
    expect catalog.int_at("books.size") == 1 and catalog.json_at("books.0") == corrected.body

    shown = anonymous().get("/reviews/{review}")
    expect shown.text_at("book_title") == "Emma" and shown.int_at("helpful") == 1
    expect shown.body == before.replace("Emmma", "Emma")
    for path in ["/books/{book}/reviews", "/front-page"] {
      expect anonymous().get(path).json_at("reviews.0") == shown.body
    }
  })
}

fn front_page(genre: Str) -> List<Text> { listed("/front-page?genre={genre}&limit=200") }

fn move_dune(moderator: TestClient, dune: Str, genre: Str) {
  expect correct_book(moderator, dune, "Dune", genre).status() == 200
}

test "a book's reviews take their places in its new genre, each time that it's moved" {
  with_server(() => {
    (root, ann, bob, cyd) = (admin(), sign_up("ann"), sign_up("bob"), sign_up("cyd"))
    dune = add_book(root, "Dune", "romance")
    (anns, bobs) = (add_review(ann, dune), add_review(bob, dune))
    cyds_of_emma = add_review(cyd, add_book(root, "Emma", "romance"))
    dees = add_review(sign_up("dee"), add_book(root, "Solaris", "sci-fi"))
    for voter in [bob, cyd] { _ = vote(voter, anns) }
    for review in [cyds_of_emma, dees] { _ = vote(ann, review) }
    expect listed("/front-page") == [anns, dees, cyds_of_emma, bobs]

    move_dune(root, dune, "sci-fi")
    expect front_page("sci-fi") == [anns, dees, bobs] and front_page("romance") == [cyds_of_emma]
    expect listed("/front-page") == [anns, dees, cyds_of_emma, bobs]
    cyds_of_dune = add_review(cyd, dune)
    expect front_page("sci-fi") == [anns, dees, cyds_of_dune, bobs]

    kill()
    start([])
    expect front_page("sci-fi") == [anns, dees, cyds_of_dune, bobs]
    expect front_page("romance") == [cyds_of_emma]

    move_dune(root, dune, "classics")
    expect front_page("classics") == [anns, cyds_of_dune, bobs] and front_page("sci-fi") == [dees]
    move_dune(root, dune, "romance")
    expect front_page("romance") == [anns, cyds_of_emma, cyds_of_dune, bobs]
    expect front_page("classics") == []
    expect ann.post("/books/{dune}/reviews", `{"rating":1,"text":"Again."}`).status() == 409
  })
}

test "a review takes its discount to the new genre, and its group stays as it was" {
  with_server(() => {
    root = admin()
    dune = add_book(root, "Dune", "romance")
    review = add_review(sign_up("ann"), dune)
    for i in 0..5 { _ = vote(sign_up("fan{i}"), review) }
    run_scan(root)
    group = "/moderation/groups/{root.get("/moderation/groups").text_at("groups.0.id")}"
    (found, votes) = (root.get(group), root.get("{group}/votes"))
    expect votes.int_at("votes.size") == 5 and counts(review) == (5, 0)

    move_dune(root, dune, "sci-fi")
    for path in ["/moderation/preview", "{group}/preview"] {
      preview = root.get("{path}?genre=sci-fi")
      expect column(preview, "current", "review.id") == [review]
      expect preview.int_at("current.0.score") == 1_000
      expect preview.int_at("without_discount.0.score") == 5_000
      expect root.get("{path}?genre=romance").body == `{"current":[],"without_discount":[]}`
    }

    expect root.get(group).body == found.body and root.get("{group}/votes").body == votes.body
    expect counts(review) == (5, 0)
    for i, (action, score) in [("confirm", 0), ("clear", 5_000)] {
      expect send_verdict(root, group, action, found.int_at("revision") + i).status() == 204
      expect root.get("/moderation/preview?genre=sci-fi").int_at("current.0.score") == score
      expect counts(review) == (5, 0)
    }
  })
}

fn stored_books() -> List<Text> { stored_rows("library.books").map(row => copy row.value) }

test "a correction needs a moderator, a known book and three good fields" {
  with_server(() => {
    (root, ann) = (admin(), sign_up("ann"))
    path = "/books/{root.post("/books", emma).text_at("id")}"
    (before, kim) = (stored_books(), emma.replace("Emma", "Kim"))
    for (client, to, body, status) in [
      (anonymous(), path, kim, 401),
      (ann, path, kim, 403),
      (root, Text("/books/missing"), kim, 404),
      (root, path, kim.replace("Kim", " "), 400),
      (root, path, kim.replace("Jane Austen", "a".repeat(301)), 400),
      (root, path, kim.replace("romance", "Sci-Fi"), 400),
      (root, path, kim.replace(`,"genre":"romance"`, ""), 400),
      (root, path, Text(emma), 200),
    ] {
      expect client.put(to, body).status() == status
      expect stored_books() == before
    }

    expect root.put("/moderators/{id_of("ann")}", "").status() == 204
    expect ann.put(path, kim).status() == 200
    expect anonymous().get(path).text_at("title") == "Kim"
  })
}

test "a bad field gets 400 even if the book is unknown" {
  with_server(() => {
    (site, ann) = (Site(books: 0), join("ann"))
    site.appoint(ann)
    expect correct_book(ann.client, "missing", "Dune", "Sci-Fi").status() == 400
    expect correct_book(ann.client, "missing", "Dune", "sci-fi").status() == 404
  })
}

test "200 reviews move, less one that has just been deleted" {
  with_server(() => {
    root = admin()
    dune = add_book(root, "Dune", "romance")
    members = List.filled_by(200, i => sign_up("member{i}"))
    var reviews = members.map(member => add_review(member, dune))
    expect members[77].delete("/reviews/{reviews.remove(77)}").status() == 204
    move_dune(root, dune, "sci-fi")
    expect front_page("sci-fi") == reviews.reversed() and front_page("romance") == []
  })
}

test "whatever fails as two corrections race a new review, the reviews are in the book's genre" {
  with_server(() => {
    (root, ann, bob) = (admin(), sign_up("ann"), sign_up("bob"))
    dune = add_book(root, "romance", "romance")
    first = add_review(ann, dune)
    _ = simulate(() => {
      tasks.all(
        () => correct_book(root, dune, "sci-fi", "sci-fi"),
        () => correct_book(root, dune, "classics", "classics"),
        () => bob.post("/books/{dune}/reviews", `{"rating":4,"text":"Sandy."}`),
      )
    })

    (book, reviews) = (anonymous().get("/books/{dune}"), listed("/books/{dune}/reviews"))
    expect book.text_at("title") == book.text_at("genre") and reviews.last() == first
    for genre in ["romance", "sci-fi", "classics"] {
      expect front_page(genre) == if genre == book.text_at("genre") { reviews } else { [] }
    }
  })
}
