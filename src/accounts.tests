import server/scenarios
import ./scenes { Town, id_of, send_verdict, with_server }

with scenarios

test "only the admin appoints and dismisses moderators" {
  with_server(() => {
    town = Town()
    (ann, hal, path) = (town.ring[0], scenes.log_in("hal"), "/moderators/{id_of("hal")}")
    expect hal.put(path, "").status() == 403
    expect town.root.put(path, "").status() == 204
    expect hal.get("/moderation/groups").status() == 200
    expect hal.put("/moderators/{id_of("ann")}", "").status() == 403
    expect ann.get("/moderation/groups").status() == 403

    expect town.root.delete(path).status() == 204
    expect hal.get("/moderation/groups").status() == 403
    expect town.root.put("/moderators/missing", "").status() == 404
  })
}

test "a moderator can't clear their own ring" {
  with_server(() => {
    town = Town()
    group = town.catch_ring()
    for name in ["ann", "hal"] { _ = town.root.put("/moderators/{id_of(name)}", "") }
    expect send_verdict(town.ring[0], group, "clear", 1).status() == 403
    expect send_verdict(scenes.log_in("hal"), group, "clear", 1).status() == 204
  })
}
