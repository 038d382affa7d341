import server/scenarios
import ./scenes { Town, column, listed, run_scan, send_verdict, sign_up, vote, with_server }

with scenarios

test "a preview lifts one discount or all of them, and clearing gives exactly that preview" {
  with_server(() => {
    town = Town()
    town.trade()
    for i in 0..5 {
      _ = vote(sign_up("mob{i}"), town.ring_reviews[0], "unhelpful")
    }

    unsuspected = town.root.get("/moderation/preview?limit=200").json_at("current")
    ring = town.catch_ring()
    mob = "/moderation/groups/{town.root.get("/moderation/groups").text_at("groups.1.id")}"
    discounted = listed("/front-page?limit=200")

    without_any = town.root.get("/moderation/preview?limit=200")
    expect without_any.json_at("without_discount") == unsuspected
    expect column(without_any, "current", "review.id") == discounted

    // The review that both groups voted on comes last, and keeps the mob's discount.
    without_ring = town.root.get("{ring}/preview?limit=200")
    expect without_ring.int_at("current.31.score") == 666 - 1_000
    expect town.root.get("{mob}/preview?limit=200").int_at("without_discount.31.score")
      == 666 - 5_000
    expect listed("/front-page?limit=200") == discounted

    expect send_verdict(town.root, ring, "clear", 1).status() == 204
    expect town.root.get("/moderation/preview?limit=200").json_at("current")
      == without_ring.json_at("without_discount")
    expect send_verdict(town.root, mob, "clear", 1).status() == 204
    expect town.root.get("/moderation/preview?limit=200").json_at("current") == unsuspected
  })
}

test "a preview is for moderators, and may be of one genre" {
  with_server(() => {
    town = Town()
    expect town.ring[0].get("/moderation/preview").status() == 403
    expect town.root.get("/moderation/groups/missing/preview").status() == 404
    expect town.root.get("/moderation/preview?genre=poetry").int_at("without_discount.size") == 0
  })
}
