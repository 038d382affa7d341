// The ranked lists that readers see. They show the order and never a score, since a score beside
// the raw counts would say exactly which votes are discounted. For the same reason, they're paged
// by position and not by a cursor, which would hold a score.
import error
import json { Json }
import server/http { Anyone, Request }
import server/verbs { Verbs }
import ./groups { Groups }
import ./library { Genre, Scope }
import ./paging { PageSize }
import ./ranking
import ./reviews { ReviewView }
import ./running_counts { RunningCounts }
import ./state { database, State }

pub fn add_routes(edit router: http.Router<Text>) {
  router.read("GET /front-page", front_page)
  router.read("GET /books/:id/reviews", reviews_of_book)
}

data ReviewList is Json { reviews: List<ReviewView> }

// The handlers only pass their inputs to this, which the proof below covers, so put new logic here.
fn ranked_list(state: State, scope: Scope, offset: Size, limit: PageSize) -> ReviewList {
  if scope is :book(id) and not state.library.books.has(id) { fail error.not_found() }
  ranked = ranking.order(state, scope, offset + limit)
  page = ranked.last_items(max(ranked.size - offset, 0))
  ReviewList { reviews: page.map(id => reviews.view(state.library, id)) }
}

pub data FrontPageWanted { genre: Genre? = none, limit: PageSize = 20 }
pub FrontPageWanted is http.Query

pub fn FrontPageWanted.scope(self) -> Scope {
  if @genre is some(genre) { :genre(genre) } else { :everything }
}

fn front_page(_: Anyone, request: Request, wanted: FrontPageWanted) -> ReviewList {
  database.read(request, state => ranked_list(state, wanted.scope(), 0, wanted.limit))
}

data PartWanted is http.Query { offset: u32 = 0, limit: PageSize = 20 }

fn reviews_of_book(_: Anyone, request: Request, id: Str, wanted: PartWanted) -> ReviewList {
  database.read(request, state => ranked_list(state, :book(id), wanted.offset, wanted.limit))
}

type Outcome = replied(ReviewList) | refused(error.Error)

fn outcome_of(state: State, scope: Scope, offset: Size, limit: PageSize) -> Outcome {
  :replied(ranked_list(state, scope, offset, limit) catch refusal { return :refused(refusal) })
}

// Whatever the groups are, a reader gets the same list or the same refusal, unless the order
// differs. Nothing calls this. It's here to be proved.
pub fn groups_show_only_in_order(
  edit state: State,
  take other_groups: Groups,
  take other_running_counts: RunningCounts,
  scope: Scope,
  offset: Size,
  limit: PageSize,
) -> ProofOnly<Bool> fails nothing {
  claim result

  (order, outcome) =
    (ranking.order(state, scope, offset + limit), outcome_of(state, scope, offset, limit))
  state.groups = other_groups
  state.running_counts = other_running_counts
  if ranking.order(state, scope, offset + limit) != order { return proof_only(true) }
  other_outcome = outcome_of(state, scope, offset, limit)
  proof_only(identical(other_outcome, outcome))
}
