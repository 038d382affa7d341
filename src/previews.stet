// The routes where moderators see the front page as it would be without a discount. They change
// nothing.
import json { Json }
import server/http { Request, Staff }
import server/verbs { Verbs }
import ./front_page { FrontPageWanted }
import ./ranking { Discounts }
import ./reviews { ReviewView }
import ./state { database, State }

pub fn add_routes(edit router: http.Router<Text>) {
  router.read("GET /moderation/preview", without_any)
  router.read("GET /moderation/groups/:id/preview", without_one)
}

data ScoredReview is Json { score: Int, review: ReviewView }
data Preview is Json { current: List<ScoredReview>, without_discount: List<ScoredReview> }

fn without_any(staff: Staff<Text>, request: Request, wanted: FrontPageWanted) -> Preview {
  database.read(request, state => preview(staff, state, wanted, :off))
}

fn without_one(staff: Staff<Text>, request: Request, id: Str, wanted: FrontPageWanted) -> Preview {
  database.read(request, state => {
    _ = state.groups.find(staff, id)
    preview(staff, state, wanted, :all_but(id))
  })
}

fn preview(
  staff: Staff<Text>,
  state: State,
  wanted: FrontPageWanted,
  discounts: Discounts,
) -> Preview {
  Preview {
    current: scored_page(staff, state, wanted, :all),
    without_discount: scored_page(staff, state, wanted, discounts),
  }
}

fn scored_page(
  staff: Staff<Text>,
  state: State,
  wanted: FrontPageWanted,
  discounts: Discounts,
) -> List<ScoredReview> {
  ranking.with_scores(staff, state, wanted.scope(), wanted.limit, discounts).map(it => {
    ScoredReview { score: it.score, review: reviews.view(state.library, it.review) }
  })
}
