import server/scenarios
import ./scenes { column, listed, send_verdict, sign_up, site_with_trio, trade, vote, with_server }

with scenarios

test "a preview lifts one discount or all of them, and clearing gives exactly that preview" {
  with_server(() => {
    (site, trio, _) = site_with_trio()
    trade(trio)
    for i in 0..5 { _ = vote(sign_up("mob{i}"), trio[0].reviews[0], "unhelpful") }

    unsuspected = site.root.get("/moderation/preview?limit=200").json_at("current")
    ring = site.catch_ring(trio)
    mob = site.suspected()[1]
    discounted = listed("/front-page?limit=200")

    without_any = site.root.get("/moderation/preview?limit=200")
    expect without_any.json_at("without_discount") == unsuspected
    expect column(without_any, "current", "review.id") == discounted

    // The review that both groups voted on comes last, and keeps the mob's discount.
    without_ring = site.root.get("{ring}/preview?limit=200")
    expect without_ring.int_at("current.31.score") == 666 - 1_000
    expect site.root.get("{mob}/preview?limit=200").int_at("without_discount.31.score")
      == 666 - 5_000
    expect listed("/front-page?limit=200") == discounted

    expect send_verdict(site.root, ring, "clear", 1).status() == 204
    expect site.root.get("/moderation/preview?limit=200").json_at("current")
      == without_ring.json_at("without_discount")
    expect send_verdict(site.root, mob, "clear", 1).status() == 204
    expect site.root.get("/moderation/preview?limit=200").json_at("current") == unsuspected
  })
}

test "a preview is for moderators, and may be of one genre" {
  with_server(() => {
    (site, trio, _) = site_with_trio()
    expect trio[0].client.get("/moderation/preview").status() == 403
    expect site.root.get("/moderation/groups/missing/preview").status() == 404
    expect site.root.get("/moderation/preview?genre=poetry").int_at("without_discount.size") == 0
  })
}
