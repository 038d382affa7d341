import ./library { add_sample_review }

type Few = Int where 0 <= it <= 3
data Sample { helpful: Few, shortfall: Few, lift: Few, is_poetry: Bool, is_deleted: Bool }

test "the best reviews are those that a sort of them all puts first" (
  samples: List<Sample>,
  extra: Few,
  only_poetry: Bool,
) {
  var library = Library(), standings = Standings(), scores = Map<Text, Int>(), all = List<Ranked>()
  for i, sample in samples {
    id = i.zero_pad(6)
    add_sample_review(edit library, id, "ann", if sample.is_poetry { "poetry" } else { "poetry-2" })
    for voter in 0..sample.helpful { library.cast_vote(id, "{voter}", :helpful, Moment.epoch()) }
    counts: Map<Text, Int> = Map.of_pairs([("ring", Int(sample.shortfall)), ("mob", -sample.lift)])
    standings.rows.put(id, Standing(library.tally(id), library.book(id).genre, counts))
    scores[id] = sample.helpful * 1_000 - sample.shortfall * 500 + sample.lift * 1_000
    if sample.is_deleted {
      before = copy library
      library.remove_review(id, "ann", Moment.epoch())
      standings.follow(before, Groups(), library, Groups())
    } else if sample.is_poetry or not only_poetry {
      all.push(Ranked { review: id, score: scores[id] })
    }
  }

  // The sort is stable, so ties end up newest first.
  expected = all.sorted_by(it => it.score).reversed()
  scope: Scope = if only_poetry { :genre("poetry") } else { :everything }
  expect standings.best(scope, extra + 1, id => scores[id]) == expected.first_items(extra + 1)
}

test "once a review doesn't get in, those that can't beat it aren't scored" {
  var library = Library(), standings = Standings(), scored = 0
  for i in 0..100 { add_sample_review(edit library, i.zero_pad(3), "ann") }
  standings.fill(library, Groups(), library.reviews.all().keys())
  _ = standings.best(:everything, 3, _ => {
    scored += 1
    0
  })

  expect scored == 4
}

// For histories.tests.
pub fn all_standings(standings: Standings) -> List<(Text, Standing)> {
  standings.rows.all().to_list()
}
