import ./communities { hour }
import ./library { BookDetails, Library, add_review_of, add_sample_review, move_book }
import ./recent

type Title = dune | emma | kim
type Section = poetry | drama
type Step = write(Title) | move(Title, Section) | look

test "a shelf counts the reviews that were in its genre at a turn, or at any of several" (
  steps: [Step; 30],
) {
  var library = Library()
  for title in Title.all {
    library.add_book(title.name, BookDetails { title: "Kim", author: "Kipling", genre: "poetry" })
  }

  // Each look is a vote on this review, which stays in poetry.
  add_sample_review(edit library, "first", "ann", "poetry")
  var turns = List<Turn>(), seen = List<List<Text>>()
  for i, step in steps {
    match step {
      :write(title) => add_review_of(edit library, title.name, "r{i}", "m{i}")
      :move(title, section) => move_book(edit library, title.name, section.name)
      :look => {
        library.cast_vote("first", "m{i}", :helpful, hour(0))
        turns.push(library.last_turn)
        reviews = library.reviews.all().to_list()
        seen.push(
          reviews.filter(it => library.book(it.1.book).genre == "poetry").map(it => copy it.0)
        )
      }
    }
  }

  activity = recent.activity_at(library, hour(0))
  poetry = activity.ballots.first()?.genre else return
  shelf = Shelves(activity, activity.ballots).in_genre[poetry]
  for last, turn in turns {
    expect shelf.count_at(turn) == seen[last].size
    for first in 0..=last {
      expect shelf.count_over(turns[first..last + 1])
        == Set.of(seen[first..last + 1].flat_map(it => copy it)).size
    }
  }
}
