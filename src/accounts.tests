import server/scenarios
import ./scenes { id_of, send_verdict, site_with_trio, with_server }

with scenarios

test "only the admin appoints and dismisses moderators" {
  with_server(() => {
    (site, trio, _) = site_with_trio()
    (ann, hal, path) = (trio[0].client, scenes.log_in("hal"), "/moderators/{id_of("hal")}")
    expect hal.put(path, "").status() == 403
    expect site.root.put(path, "").status() == 204
    expect hal.get("/moderation/groups").status() == 200
    expect hal.put("/moderators/{id_of("ann")}", "").status() == 403
    expect ann.get("/moderation/groups").status() == 403

    expect site.root.delete(path).status() == 204
    expect hal.get("/moderation/groups").status() == 403
    expect site.root.put("/moderators/missing", "").status() == 404
  })
}

test "a moderator can't clear their own ring" {
  with_server(() => {
    (site, trio, _) = site_with_trio()
    group = site.catch_ring(trio)
    for name in ["ann", "hal"] { _ = site.root.put("/moderators/{id_of(name)}", "") }
    expect send_verdict(trio[0].client, group, "clear", 1).status() == 403
    expect send_verdict(scenes.log_in("hal"), group, "clear", 1).status() == 204
  })
}
