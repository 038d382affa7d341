import server/scenarios { anonymous }
import ./scenes { add_book, admin, sign_up, with_server }

with scenarios

const emma = `{"title":"Emma","author":"Jane Austen","genre":"romance"}`

test "only a moderator adds a book" {
  with_server(() => {
    expect anonymous().post("/books", emma).status() == 401
    expect sign_up("ann").post("/books", emma).status() == 403
    added = admin().post("/books", emma)
    expect added.status() == 201 and added.text_at("genre") == "romance"
  })
}

test "a book needs a title, and a genre in lower case" {
  with_server(() => {
    expect admin().post("/books", emma.replace("Emma", " ")).status() == 400
    expect admin().post("/books", emma.replace("romance", "Romance")).status() == 400
  })
}

test "anyone can page through the catalog" {
  with_server(() => {
    root = admin()
    ids = ["Emma", "Kim", "Ulysses"].map(title => add_book(root, title))
    first = anonymous().get("/books?limit=2")
    expect first.int_at("books.size") == 2
    expect anonymous().get("/books?from={first.text_at("next")}").text_at("books.0.id") == ids[2]
    expect anonymous().get("/books/{ids[1]}").text_at("title") == "Kim"
  })
}
