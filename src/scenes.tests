// Steps that the scenario tests share. Those run the real server on a simulated network, disk and
// clock.
import json
import server/scenarios { Reply, TestClient, anonymous, as_user }
import ./main

pub fn with_server(scene: fn()) {
  scenarios.run(main.main, settings: ["ADMIN_NAME=root", "ADMIN_PASSWORD=root password"], scene)
}

pub fn sign_up(name: Str) -> TestClient {
  as_user(name).with_login(anonymous().post("/join", "name={name}&password={name}+password", :form))
}

pub fn log_in(name: Str) -> TestClient {
  as_user(name)
    .with_login(anonymous().post("/login", "name={name}&password={name}+password", :form))
}

pub fn admin() -> TestClient { log_in("root") }

// Returns the book's id.
pub fn add_book(moderator: TestClient, title: Str, genre: Str = "fantasy") -> Text {
  book = json.object().put("title", title).put("author", "A. Writer").put("genre", genre)
  moderator.post("/books", book.finish()).text_at("id")
}

// Returns the review's id.
pub fn add_review(reviewer: TestClient, book: Str) -> Text {
  reviewer.post("/books/{book}/reviews", `{"rating":4,"text":"A good read."}`).text_at("id")
}

pub fn vote(voter: TestClient, review: Str, opinion: Str = "helpful") -> Reply {
  voter.put("/reviews/{review}/vote", json.object().put("opinion", opinion).finish())
}

// Returns the helpful and unhelpful counts that a reader sees.
pub fn counts(review: Str) -> (Int, Int) {
  reply = anonymous().get("/reviews/{review}")
  (reply.int_at("helpful"), reply.int_at("unhelpful"))
}

// Returns the text at `field` in each item of a reply's list.
pub fn column(reply: Reply, list: Str, field: Str) -> List<Text> {
  List.filled_by(reply.int_at("{list}.size"), i => reply.text_at("{list}.{i}.{field}"))
}

// Returns the ids of the reviews that a reader sees at `path`.
pub fn listed(path: Str) -> List<Text> { column(anonymous().get(path), "reviews", "id") }
