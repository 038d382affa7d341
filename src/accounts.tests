import server/scenarios { anonymous, start }
import ./scenes { Site, id_of, send_verdict, sign_up, site_with_trio, with_server }

with scenarios

test "only the admin appoints and dismisses moderators" {
  with_server(() => {
    (site, trio, _) = site_with_trio()
    (ann, hal, path) = (trio[0].client, scenes.log_in("hal"), "/moderators/{id_of("hal")}")
    expect hal.put(path, "").status() == 403
    expect site.root.put(path, "").status() == 204
    expect hal.get("/moderation/groups").status() == 200
    expect hal.put("/moderators/{id_of("ann")}", "").status() == 403
    expect ann.get("/moderation/groups").status() == 403

    expect site.root.delete(path).status() == 204
    expect hal.get("/moderation/groups").status() == 403
    expect site.root.put("/moderators/missing", "").status() == 404
  })
}

test "a moderator can't clear their own ring" {
  with_server(() => {
    (site, trio, _) = site_with_trio()
    group = site.catch_ring(trio)
    for name in ["ann", "hal"] { _ = site.root.put("/moderators/{id_of(name)}", "") }
    expect send_verdict(trio[0].client, group, "clear", 1).status() == 403
    expect send_verdict(scenes.log_in("hal"), group, "clear", 1).status() == 204
  })
}

test "logging out ends one session, and leaves the member's others" {
  with_server(() => {
    (path, review) = ("/books/{Site().books[0]}/reviews", `{"rating":4,"text":"A good read."}`)
    (first, second) = (sign_up("ann"), scenes.log_in("ann"))
    expect first.post("/logout", "").status() == 204
    expect first.post(path, review).status() == 401
    expect second.post(path, review).status() == 201
  })
}

test "the admin may leave, and a start with a new name adds another" {
  with_server(() => {
    (site, ann) = (Site(), scenes.join("ann"))
    expect site.root.delete("/me").status() == 204
    start(["ADMIN_NAME=heir", "ADMIN_PASSWORD=heir password"])
    expect anonymous().get("/books/{site.books[0]}").status() == 200
    expect scenes.log_in("heir").put("/moderators/{ann.id}", "").status() == 204
    expect ann.client.get("/moderation/groups").status() == 200
  })
}
