import server/scenarios { anonymous }
import ./scenes { admin, sign_up, with_server }

with scenarios

const emma = `{"title":"Emma","author":"Jane Austen","genre":"romance"}`

test "only a moderator adds a book" {
  with_server(() => {
    expect anonymous().post("/books", emma).status() == 401
    expect sign_up("ann").post("/books", emma).status() == 403
    added = admin().post("/books", emma)
    expect added.status() == 201 and added.text_at("genre") == "romance"
  })
}

test "a book needs a title, and a genre in lower case" {
  with_server(() => {
    expect admin().post("/books", emma.replace("Emma", " ")).status() == 400
    expect admin().post("/books", emma.replace("romance", "Romance")).status() == 400
  })
}
