// Steps that the scenario tests share. Those run the real server on a simulated network, disk and
// clock.
import json
import server/scenarios { Reply, TestClient, anonymous, as_user, wait }
import ./main

pub fn with_server(scene: fn()) {
  scenarios.run(main.main, settings: ["ADMIN_NAME=root", "ADMIN_PASSWORD=root password"], scene)
}

fn send_password(path: Str, name: Str) -> Reply {
  anonymous().post(path, "name={name}&password={name}+password", :form)
}

pub fn sign_up(name: Str) -> TestClient { as_user(name).with_login(send_password("/join", name)) }

pub fn log_in(name: Str) -> TestClient { as_user(name).with_login(send_password("/login", name)) }

pub fn id_of(name: Str) -> Text { send_password("/login", name).text_at("id") }

pub fn admin() -> TestClient { log_in("root") }

fn book_json(title: Str, genre: Str) -> Text {
  json.object().put("title", title).put("author", "A. Writer").put("genre", genre).finish()
}

// Returns the book's id.
pub fn add_book(moderator: TestClient, title: Str, genre: Str = "fantasy") -> Text {
  moderator.post("/books", book_json(title, genre)).text_at("id")
}

pub fn correct_book(moderator: TestClient, book: Str, title: Str, genre: Str) -> Reply {
  moderator.put("/books/{book}", book_json(title, genre))
}

pub fn move_books(moderator: TestClient, books: [Text], genre: Str) {
  for book in books {
    expect correct_book(moderator, book, "Odes", genre).status() == 200
  }
}

// Returns the review's id.
pub fn add_review(reviewer: TestClient, book: Str) -> Text {
  reviewer.post("/books/{book}/reviews", `{"rating":4,"text":"A good read."}`).text_at("id")
}

pub fn vote(voter: TestClient, review: Str, opinion: Str = "helpful") -> Reply {
  voter.put("/reviews/{review}/vote", json.object().put("opinion", opinion).finish())
}

// Returns the helpful and unhelpful counts that a reader sees.
pub fn counts(review: Str) -> (Int, Int) {
  reply = anonymous().get("/reviews/{review}")
  (reply.int_at("helpful"), reply.int_at("unhelpful"))
}

// Returns the text at `field` in each item of a reply's list.
pub fn column(reply: Reply, list: Str, field: Str) -> List<Text> {
  List.filled_by(reply.int_at("{list}.size"), i => reply.text_at("{list}.{i}.{field}"))
}

// Returns the ids of the reviews that a reader sees at `path`.
pub fn listed(path: Str) -> List<Text> { column(anonymous().get(path), "reviews", "id") }

pub fn run_scan(moderator: TestClient) {
  expect moderator.post("/moderation/scans", "").status() == 202
  wait(2s)
}

pub fn send_verdict(moderator: TestClient, group_path: Str, action: Str, revision: Int) -> Reply {
  moderator.post("{group_path}/{action}", json.object().put("revision", revision).finish())
}

// ## Members

pub data Member { client: TestClient, id: Text, reviews: List<Text> }

// Signs up a member, who reviews each of these books.
pub fn join(name: Str, books: [Text] = []) -> Member {
  joined = send_password("/join", name)
  client = as_user(name).with_login(joined)
  Member { client, id: joined.text_at("id"), reviews: books.map(book => add_review(client, book)) }
}

// Their names are the prefix and a number, from 0.
pub fn join_many(prefix: Str, count: Size, books: [Text] = []) -> List<Member> {
  List.filled_by(count, i => join("{prefix}{i}", books))
}

pub fn Member.vote(self, reviews: [Text], opinion: Str = "helpful") {
  for review in reviews { expect vote(@client, review, opinion).status() == 200 }
}

pub fn vote_all(voters: [Member], reviews: [Text], opinion: Str = "helpful") {
  for voter in voters { voter.vote(reviews, opinion) }
}

// They vote for all of each other's reviews.
pub fn trade(members: [Member]) {
  for voter in members {
    for other in members.filter(it => it.id != voter.id) { voter.vote(other.reviews) }
  }
}

pub fn reviews_by(members: [Member]) -> List<Text> { members.flat_map(it => copy it.reviews) }

// ## The site, as its admin sees it

// `books` are those that it started with.
pub data Site { root: TestClient, books: List<Text> }

pub fn Site.new(genre: Str = "fantasy", books: Size = 1) -> Site {
  var site = Site { root: admin(), books: [] }
  site.books = site.add_books(genre, books)
  site
}

pub fn Site.add_books(self, genre: Str, count: Size = 1) -> List<Text> {
  List.filled_by(count, i => add_book(@root, "Book {i}", genre))
}

pub fn Site.appoint(self, member: Member) {
  expect @root.put("/moderators/{member.id}", "").status() == 204
}

// Ann, Bob and Cyd join, and each review the first four books.
pub fn Site.join_trio(self) -> List<Member> {
  ["ann", "bob", "cyd"].map(name => join(name, @books[..4]))
}

pub fn Site.scores(self, reviews: [Text]) -> List<Int> {
  preview = json.parse(@root.get("/moderation/preview?limit=200").body)
  var scores = Map<Text, Int>()
  for item in preview.at("current").items() {
    scores[item.at("review").at("id").text()] = item.at("score").int()
  }

  reviews.map(review => scores[review])
}

// Returns the paths of the suspected groups, oldest first.
pub fn Site.suspected(self) -> List<Text> {
  column(@root.get("/moderation/groups"), "groups", "id").map(id => "/moderation/groups/{id}")
}

// Scans, and describes each suspected group, as in "ring: ann bob".
pub fn Site.scan(self) -> List<Text> {
  run_scan(@root)
  @suspected().map(path => {
    names = column(@root.get("{path}/members"), "members", "member.name")
    "{@root.get(path).text_at("pattern")}: {names.sorted().join(" ")}"
  })
}

// Has the members trade and be found, and returns their group's path.
pub fn Site.catch_ring(self, members: [Member]) -> Text {
  trade(members)
  run_scan(@root)
  @suspected()[0]
}

pub fn Site.decide(self, group_path: Str, action: Str) {
  revision = @root.get(group_path).int_at("revision")
  expect send_verdict(@root, group_path, action, revision).status() == 204
}

// Returns `field` of each vote that's listed under a group.
pub fn Site.group_votes(self, group_path: Str, field: Str) -> List<Text> {
  column(@root.get("{group_path}/votes?limit=200"), "votes", field)
}

// ## Sites that many scenes start on

// Hal and Ivy have two reviews each, and sixteen others have one, so that the genre isn't small.
// Returns the site, its trio, and the only review with a vote, which is Hal's.
pub fn site_with_trio() -> (Site, List<Member>, Text) {
  site = Site(books: 4)
  (hal, ivy) = (join("hal", site.books[..2]), join("ivy", site.books[..2]))
  for i in 0..16 { _ = join("stranger{i}", [site.books[i % 4]]) }
  ivy.vote(hal.reviews[..1])
  trio = site.join_trio()
  (site, trio, hal.reviews[0])
}

// Twenty-four members have each reviewed its five books. Returns the site and two of them, Tam and
// Uma.
pub fn large_site() -> (Site, Member, Member) {
  site = Site(books: 5)
  (tam, uma) = (join("tam", site.books), join("uma", site.books))
  _ = join_many("reviewer", 22, site.books)
  (site, tam, uma)
}
