// Steps that the scenario tests share. Those run the real server on a simulated network, disk and
// clock.
import json
import server/scenarios { Reply, TestClient, anonymous, as_user, wait }
import ./main

pub fn with_server(scene: fn()) {
  scenarios.run(main.main, settings: ["ADMIN_NAME=root", "ADMIN_PASSWORD=root password"], scene)
}

pub fn sign_up(name: Str) -> TestClient {
  as_user(name).with_login(anonymous().post("/join", "name={name}&password={name}+password", :form))
}

pub fn log_in(name: Str) -> TestClient {
  as_user(name)
    .with_login(anonymous().post("/login", "name={name}&password={name}+password", :form))
}

pub fn id_of(name: Str) -> Text {
  anonymous().post("/login", "name={name}&password={name}+password", :form).text_at("id")
}

pub fn admin() -> TestClient { log_in("root") }

fn book_json(title: Str, genre: Str) -> Text {
  json.object().put("title", title).put("author", "A. Writer").put("genre", genre).finish()
}

// Returns the book's id.
pub fn add_book(moderator: TestClient, title: Str, genre: Str = "fantasy") -> Text {
  moderator.post("/books", book_json(title, genre)).text_at("id")
}

pub fn correct_book(moderator: TestClient, book: Str, title: Str, genre: Str) -> Reply {
  moderator.put("/books/{book}", book_json(title, genre))
}

// Returns the review's id.
pub fn add_review(reviewer: TestClient, book: Str) -> Text {
  reviewer.post("/books/{book}/reviews", `{"rating":4,"text":"A good read."}`).text_at("id")
}

pub fn vote(voter: TestClient, review: Str, opinion: Str = "helpful") -> Reply {
  voter.put("/reviews/{review}/vote", json.object().put("opinion", opinion).finish())
}

// Returns the helpful and unhelpful counts that a reader sees.
pub fn counts(review: Str) -> (Int, Int) {
  reply = anonymous().get("/reviews/{review}")
  (reply.int_at("helpful"), reply.int_at("unhelpful"))
}

// Returns the text at `field` in each item of a reply's list.
pub fn column(reply: Reply, list: Str, field: Str) -> List<Text> {
  List.filled_by(reply.int_at("{list}.size"), i => reply.text_at("{list}.{i}.{field}"))
}

// Returns the ids of the reviews that a reader sees at `path`.
pub fn listed(path: Str) -> List<Text> { column(anonymous().get(path), "reviews", "id") }

pub fn run_scan(moderator: TestClient) {
  expect moderator.post("/moderation/scans", "").status() == 202
  wait(2s)
}

// Ann, Bo and Cy have four reviews each. Hal and Ivy have two each, and one of those has one vote.
// Sixteen others have one each, so that the genre isn't small.
pub data Town {
  root: TestClient,
  ring: List<TestClient>,
  books: List<Text>,
  ring_reviews: List<Text>,  // Ann's, Bo's and Cy's, in turn
  honest_review: Text,
}

pub fn Town.new() -> Town {
  (root, ring) = (admin(), ["ann", "bo", "cy"].map(name => sign_up(name)))
  books = List.filled_by(4, i => add_book(root, "Book {i}"))
  others = ["hal", "ivy"].map(name => sign_up(name))
  honest_reviews = others.flat_map(member => books[..2].map(book => add_review(member, book)))
  for i in 0..16 { _ = add_review(sign_up("stranger{i}"), books[i % 4]) }
  expect vote(others[1], honest_reviews[0]).status() == 200

  ring_reviews = List.filled_by(12, i => add_review(ring[i % 3], books[i / 3]))
  Town { root, ring, books, ring_reviews, honest_review: honest_reviews[0] }
}

// The three vote for all of each other's reviews.
pub fn Town.trade(self) {
  for i, review in @ring_reviews {
    for friend in [i + 1, i + 2] { expect vote(@ring[friend % 3], review).status() == 200 }
  }
}

// Has the ring trade and be found, and returns its group's path.
pub fn Town.catch_ring(self) -> Text {
  @trade()
  run_scan(@root)
  "/moderation/groups/{@root.get("/moderation/groups").text_at("groups.0.id")}"
}

pub fn send_verdict(moderator: TestClient, group_path: Str, action: Str, revision: Int) -> Reply {
  moderator.post("{group_path}/{action}", json.object().put("revision", revision).finish())
}

// ## The site that the cases for opened groups start on

// One genre has 24 reviewers with five reviews each. Tam and Uma are two of them.
pub data Site { root: TestClient, books: List<Text>, tams: List<Text>, umas: List<Text> }

pub fn Site.new() -> Site {
  root = admin()
  books = List.filled_by(5, i => add_book(root, "Book {i}"))
  written = List.filled_by(24, i => {
    reviewer = sign_up(match i {
      0 => "tam"
      1 => "uma"
      else => "reviewer{i}"
    })

    books.map(book => add_review(reviewer, book))
  })

  Site { root, books, tams: written[0], umas: written[1] }
}

pub data Member { client: TestClient, id: Text, reviews: List<Text> }

pub fn Site.join(self, name: Str, reviews: Size = 4) -> Member {
  client = sign_up(name)
  Member {
    client,
    id: id_of(name),
    reviews: @books[..reviews].map(book => add_review(client, book)),
  }
}

pub fn Member.vote(self, reviews: [Text], opinion: Str = "helpful") {
  for review in reviews { expect vote(@client, review, opinion).status() == 200 }
}

// They vote for all of each other's reviews.
pub fn trade(members: [Member]) {
  for voter in members {
    for other in members.filter(it => it.id != voter.id) { voter.vote(other.reviews) }
  }
}

pub fn Site.scores(self, reviews: [Text]) -> List<Int> {
  preview = json.parse(@root.get("/moderation/preview?limit=200").body)
  var scores = Map<Text, Int>()
  for item in preview.at("current").items() {
    scores[item.at("review").at("id").text()] = item.at("score").int()
  }

  reviews.map(review => scores[review])
}

// Returns the paths of the suspected groups, oldest first.
pub fn Site.suspected(self) -> List<Text> {
  column(@root.get("/moderation/groups"), "groups", "id").map(id => "/moderation/groups/{id}")
}

pub fn Site.decide(self, group_path: Str, action: Str) {
  revision = @root.get(group_path).int_at("revision")
  expect send_verdict(@root, group_path, action, revision).status() == 204
}

// Returns `field` of each vote that's listed under a group.
pub fn Site.group_votes(self, group_path: Str, field: Str) -> List<Text> {
  column(@root.get("{group_path}/votes?limit=200"), "votes", field)
}
