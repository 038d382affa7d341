import ./library { add_sample_review }

type Few = Int where 0 <= it <= 3
data Sample { helpful: Few, shortfall: Few, is_poetry: Bool, is_deleted: Bool }

test "the best reviews are those that a sort of them all puts first" (
  samples: List<Sample>,
  extra: Few,
  only_poetry: Bool,
) {
  var library = Library(), scores = Map<Text, Int>(), all = List<Ranked>()
  for i, sample in samples {
    id = i.zero_pad(6)
    add_sample_review(edit library, id, "ann", if sample.is_poetry { "poetry" } else { "poetry-2" })
    for voter in 0..sample.helpful { library.cast_vote(id, "{voter}", :helpful, Moment.epoch()) }
    scores[id] = sample.helpful * 1_000 - sample.shortfall * 500
    if sample.is_deleted {
      library.remove_review(id, "ann", Moment.epoch())
    } else if sample.is_poetry or not only_poetry {
      all.push(Ranked { review: id, score: scores[id] })
    }
  }

  // The sort is stable, so ties end up newest first.
  expected = all.sorted_by(it => it.score).reversed()
  scope: Scope = if only_poetry { :genre("poetry") } else { :everything }
  expect best(library, scope, extra + 1, id => scores[id]) == expected.first_items(extra + 1)
}

test "reviews that can't get in aren't scored" {
  var library = Library(), scored = 0
  for i in 0..100 { add_sample_review(edit library, i.zero_pad(3), "ann") }
  _ = best(library, :everything, 3, _ => {
    scored += 1
    0
  })

  expect scored == 3
}

// For histories.tests.
pub fn score_in(state: State, review: Str) -> Int { score(state, review, :all) }
