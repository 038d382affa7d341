import server/saved_state
import ./discount { Status }
import ./findings { Evidence, Finding }
import ./groups { Groups, SampleGroup, edit_group }
import ./library { VoteDetails, add_sample_review }

type Few = Int where 0 <= it <= 3

// How many votes a review has from a ring, from a mob that votes it down, and from everyone else.
data Kind { ring: Few, mob: Few, helpful: Few, unhelpful: Few }

// Ann has 30 reviews of each kind, and both groups have been found.
fn with_kinds(kinds: [Kind]) -> State {
  var state = State {}, tx = saved_state.fake_tx("", Moment.epoch()), found = List<VoteDetails>()
  for i in 0..30 * kinds.size {
    (review, kind) = (i.zero_pad(3), kinds[i % kinds.size])
    add_sample_review(edit state.library, review, "ann")
    for (name, count, opinion) in [
      ("friend", kind.ring, Opinion.helpful),
      ("rival", kind.mob, Opinion.unhelpful),
      ("fan", kind.helpful, Opinion.helpful),
      ("critic", kind.unhelpful, Opinion.unhelpful),
    ] {
      for voter in List.filled_by(count, n => "{name}{n}") {
        state.library.cast_vote(review, voter, opinion, tx.now)
        found.push(VoteDetails { review, reviewer: "ann", voter, opinion, cast_at: tx.now })
      }
    }
  }

  evidence = Evidence { votes_examined: 1, to_outsiders: 0 }
  ring = Finding {
    pattern: :ring,
    members: Map.of(["ann", "friend0", "friend1", "friend2"], name => (Text(name), evidence)),
    votes: found,
  }

  mob = Finding {
    pattern: :pile_on("ann", :unhelpful),
    members: Map.of(["rival0", "rival1", "rival2"], name => (Text(name), evidence)),
    votes: found,
  }

  state.groups.record_all(edit tx, state.library, [ring, mob])
  state.running_counts.fill(state.library, state.groups, state.library.reviews.all().keys())
  state
}

test "a list's work depends on how many kinds of review there are, and not on how many of each" (
  drawn: [Kind; 3],
  on_ring: Status,
  on_mob: Status,
  extra: Few,
) {
  kinds = [Kind { ring: 3, mob: 3, helpful: 0, unhelpful: 0 }, drawn[0], drawn[1], drawn[2]]
  var state = with_kinds(kinds), scored = 0
  edit_group(edit state.groups, SampleGroup.ring, group => group.status = on_ring)
  edit_group(edit state.groups, SampleGroup.pile_on, group => group.status = on_mob)
  count = extra + 1
  ranked = state.running_counts.best(:everything, count, review => {
    scored += 1
    score(state, review, :all)
  })

  all = state.library.reviews.all()
    .keys()
    .map(id => Ranked { review: id, score: score_in(state, id) })
  expect ranked == all.sorted_by(it => it.score).reversed().first_items(count)
  expect scored <= kinds.size * (count + 1)
}

// ## For other tests

pub fn score_in(state: State, review: Str) -> Int { score(state, review, :all) }

// The score that a server would give, if it started on this data.
pub fn score_at_start(library: Library, groups: Groups, review: Str) -> Int {
  var state = State { library: copy library, groups: copy groups }
  state.running_counts.fill(library, groups, [review])
  score_in(state, review)
}
