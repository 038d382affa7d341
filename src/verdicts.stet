// The routes where moderators confirm or clear a group.
import json { Json }
import server/http { Request, Response, Staff }
import server/verbs { Verbs }
import ./groups { Verdict }
import ./state { database }

pub fn add_routes(edit router: http.Router<Text>) {
  router.write("POST /moderation/groups/:id/confirm", confirm)
  router.write("POST /moderation/groups/:id/clear", clear)
}

// The group's revision when the moderator looked at it.
data Seen is Json { revision: Int }

fn confirm(staff: Staff<Text>, request: Request, id: Str, seen: Seen) -> Response {
  decide(staff, request, id, :confirmed, seen)
}

fn clear(staff: Staff<Text>, request: Request, id: Str, seen: Seen) -> Response {
  decide(staff, request, id, :cleared, seen)
}

fn decide(staff: Staff<Text>, request: Request, id: Str, verdict: Verdict, seen: Seen) -> Response {
  database.write(request, staff, (state, tx) => {
    state.groups.decide(tx, id, verdict, seen.revision)
    http.empty(204)
  })
}
