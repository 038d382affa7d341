import ./communities { Community, hour }
import ./moves { move, sections }

// Leaves just what an earlier release would have saved, had it made every move at this time.
fn as_earlier_release(edit library: Library, moved_at: Moment) {
  for id in library.reviews.all().keys() {
    _ = library.reviews.update(id, it => it.saved_turn = unnumbered)
  }

  for key in library.votes.all().keys() {
    _ = library.votes.update(key, it => it.saved_turn = unnumbered)
  }

  for (id, _) in library.moves.all().keys() {
    _ = library.books.update(id, it => it.moved_at = moved_at)
  }

  forget_moves(edit library)
  library.last_turn = 0
}

test "a book that an earlier release moved was in a genre of its own until then" {
  var community = Community {}
  community.add_strangers(30)
  community.write(["ann", "bo"], 10, "poetry")
  community.swap(0, 10, hour(1))
  for member in ["ann/", "bo/"] { move(edit community, member, "fantasy") }
  moved_at = each(hour(1) - 1ms, hour(1))
  as_earlier_release(edit community.library, moved_at)
  for genre in sections {
    expect community.found() == if moved_at < hour(1) { ["ann bo"] } else { [] }
    move(edit community, "", genre)
  }
}

test "an earlier release's votes are judged by their times" {
  var community = Community {}
  community.add_strangers(20, "poetry")
  arrives_at = each(hour(1) - 1ms, hour(1) + 1ms)
  community.write(["the 21st"], 1, "poetry", arrives_at)
  community.vote(["poetry1", "poetry2", "poetry3", "poetry4", "poetry5"], "poetry0/0", hour(1))
  as_earlier_release(edit community.library, hour(0))
  expect community.found().size == if arrives_at < hour(1) { 1 } else { 0 }
}
