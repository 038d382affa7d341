import ./library { Opinion, add_review_of, add_sample_review, move_book }

type Few = Int where 0 <= it <= 3

data Sample {
  helpful: Few,
  shortfall: Few,
  lift: Few,
  is_poetry: Bool,
  is_overflow: Bool,
  is_deleted: Bool,
}

test "the best reviews are those that a sort of them all puts first" (
  samples: List<Sample>,
  extra: Few,
  only_poetry: Bool,
) {
  var library = Library()
  var running_counts = RunningCounts()
  var scores = Map<Text, Int>()
  var all = List<Ranked>()
  for i, sample in samples {
    id = i.zero_pad(6)
    add_sample_review(edit library, id, "ann", if sample.is_poetry { "poetry" } else { "poetry-2" })
    for voter in 0..sample.helpful { library.cast_vote(id, "{voter}", :helpful, Moment.epoch()) }
    counts: Map<Text, Int> = Map.of_pairs([("ring", Int(sample.shortfall)), ("mob", -sample.lift)])
    genre = library.book(id).genre
    running_counts.rows.put(
      id,
      ReviewCounts(library.tally(id), if sample.is_overflow { none } else { genre }, counts),
    )
    if sample.is_overflow { running_counts.large_books.put(id, genre) }
    scores[id] = sample.helpful * 1_000 - sample.shortfall * 500 + sample.lift * 1_000
    if sample.is_deleted {
      before = copy library
      library.remove_review(id, "ann", Moment.epoch())
      running_counts.follow(before, Groups(), library, Groups())
    } else if sample.is_poetry or not only_poetry {
      all.push(Ranked { review: id, score: scores[id] })
    }
  }

  // The sort is stable, so ties end up newest first.
  expected = all.sorted_by(it => it.score).reversed()
  scope: Scope = if only_poetry { :genre("poetry") } else { :everything }
  expect running_counts.best(scope, extra + 1, id => scores[id]) == expected.first_items(extra + 1)
}

test "once a review doesn't get in, those that can't beat it aren't scored" {
  var library = Library(), running_counts = RunningCounts(), scored = 0
  for i in 0..100 { add_sample_review(edit library, i.zero_pad(3), "ann") }
  running_counts.fill(library, Groups(), library.reviews.all().keys())
  _ = running_counts.best(:everything, 3, _ => {
    scored += 1
    0
  })

  expect scored == 4
}

// ## Large books

type Title = dune | emma | kim
type Section = romance | classics

type Step =
  | write(Title)
  | vote(Title, from_newest: Few, Opinion)
  | delete_oldest(Title)
  | delete_newest(Title)
  | correct(Title, Section)
  | restart

type LargeBooks {
  library: Library = Library(),
  running_counts: RunningCounts = RunningCounts(),
  written: Int = 0,
}

// Dune has overflowed, Emma is about to, and Kim has hardly any reviews.
fn LargeBooks.new() -> LargeBooks {
  var books = LargeBooks {}
  for (title, count) in [(Title.dune, room_in_genre + 2), (:emma, room_in_genre - 1), (:kim, 1)] {
    add_sample_review(edit books.library, title.name, "ann", "romance")
    for _ in 1..count { books.write(title) }
  }

  books.restart()
  books
}

fn LargeBooks.write(edit self, title: Title) {
  @written += 1
  add_review_of(edit @library, title.name, "z{@written.zero_pad(6)}", "member{@written}")
}

fn LargeBooks.restart(edit self) {
  @running_counts = RunningCounts()
  @running_counts.fill(@library, Groups(), @library.reviews.all().keys())
}

// Returns the oldest first.
fn LargeBooks.reviews_of(self, title: Title) -> List<Text> {
  @library.tallies.all().keys().filter(id => @library.live_tally(id)?.book == title.name)
}

fn LargeBooks.delete(edit self, review: Text?) {
  id = review else return
  reviewer = @library.reviews.get(id)?.reviewer else panic("it's live")
  @library.remove_review(id, reviewer, Moment.epoch())
}

fn LargeBooks.take_step(edit self, step: Step) {
  before = copy @library
  match step {
    :write(title) => @write(title)
    :vote(title, from_newest, opinion) => {
      if @reviews_of(title).reversed().get(from_newest) is some(id) {
        @library.cast_vote(id, "bo", opinion, Moment.epoch())
      }
    }
    :delete_oldest(title) => @delete(@reviews_of(title).first())
    :delete_newest(title) => @delete(@reviews_of(title).last())
    :correct(title, section) => move_book(edit @library, title.name, section.name)
    :restart => @restart()
  }

  @running_counts.follow(before, Groups(), @library, Groups())
}

fn LargeBooks.check_lists(self) {
  var all = List<(Ranked, Text)>()
  for (id, review) in @library.reviews.all().to_list() {
    tally = @library.tally(id)
    all.push((Ranked { review: id, score: 1_000 * (tally.helpful - tally.unhelpful) }, review.book))
  }

  best_first = all.sorted_by(it => it.0.score).reversed()
  @check_list(:everything, best_first.map(it => copy it.0))
  for title in Title.all {
    @check_list(:book(title.name), best_first.filter(it => it.1 == title.name).map(it => copy it.0))
  }

  for section in Section.all {
    in_genre = best_first.filter(it => @library.book(it.1).genre == section.name)
    @check_list(:genre(section.name), in_genre.map(it => copy it.0))
  }
}

fn LargeBooks.check_list(self, scope: Scope, best_first: [Ranked]) {
  for count in [1, 4, best_first.size + 1] {
    expect @running_counts.best(scope, count, id => 1_000 * @running_counts.get(id).net)
      == best_first.first_items(count)
  }
}

test "whatever happens to large books, each list is what a sort of its reviews gives" (
  steps: [Step; 12],
) {
  set_time_limit(2m)
  var books = LargeBooks()
  for i, step in steps {
    books.take_step(step)
    if i % 4 == 3 { books.check_lists() }
  }
}

test "a correction refiles no more reviews than a book has room for in its genre" {
  var books = LargeBooks()
  for _ in 0..2 { books.take_step(:write(:emma)) }
  (title, before) = (each(Title.dune, Title.emma), copy books.running_counts.rows)
  books.take_step(:correct(title, :classics))
  expect books.reviews_of(title).size > room_in_genre
  expect changed_keys(books.running_counts.rows, before).size == room_in_genre
  books.check_lists()
}

// For histories.tests.
pub fn all_running_counts(running_counts: RunningCounts) -> List<(Text, ReviewCounts)> {
  running_counts.rows.all().to_list()
}
