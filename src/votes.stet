// The routes for a member's own vote on a review. Nobody else is shown it, except a moderator.
import error
import json { Json }
import server/http { Request, Response, SignedIn }
import server/verbs { Verbs }
import ./library { Opinion }
import ./reviews { ReviewView }
import ./state { database }

pub fn add_routes(edit router: http.Router<Text>) {
  router.write("PUT /reviews/:id/vote", cast)
  router.read("GET /reviews/:id/vote", show)
  router.write("DELETE /reviews/:id/vote", withdraw)
}

data OwnVote is Json { opinion: Opinion }

fn cast(caller: SignedIn<Text>, request: Request, id: Str, vote: OwnVote) -> ReviewView {
  // The store keeps a write's reply for a day if it has a key, so the review is read afterward.
  _ = database.write(request, caller, (state, tx) => {
    state.library.cast_vote(id, tx.user_id, vote.opinion, tx.now)
    http.empty(204)
  })

  reviews.view(database.state().library, id)
}

fn show(caller: SignedIn<Text>, id: Str) -> OwnVote {
  OwnVote { opinion: error.found(database.state().library.votes.get((id, caller.id))).opinion }
}

fn withdraw(caller: SignedIn<Text>, request: Request, id: Str) -> Response {
  database.write(request, caller, (state, tx) => {
    if not state.library.votes.has((id, tx.user_id)) { fail error.not_found() }
    state.library.remove_vote(id, tx.user_id)
    http.empty(204)
  })
}
