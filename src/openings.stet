// The route where a moderator opens a group by hand.
import error
import json { Json }
import server/http { Created, Request, Staff }
import server/verbs { Verbs }
import ./findings { Pattern }
import ./groups { Reason, Roster }
import ./library { Opinion }
import ./moderation { GroupView }
import ./scans
import ./state { database }

pub fn add_routes(edit router: http.Router<Text>) { router.write("POST /moderation/groups", open) }

type PatternName = ring | pile_on

data NewGroup is Json {
  pattern: PatternName,
  target: Text?,
  opinion: Opinion?,
  members: Roster,
  reason: Reason,
  since: Moment?,
}

fn pattern_of(new: NewGroup) -> Pattern {
  match (new.pattern, new.target, new.opinion) {
    (:ring, none, none) => :ring
    (:ring, _, _) => fail error.bad_request("a ring has no target or opinion")
    (:pile_on, some(target), some(opinion)) => :pile_on(target: target, opinion: opinion)
    (:pile_on, _, _) => fail error.bad_request("a pile-on needs a target and an opinion")
  }
}

fn open(staff: Staff<Text>, request: Request, new: NewGroup) -> Created<GroupView> {
  pattern = pattern_of(new)

  // The store keeps a write's reply for a day if it has a key, and a group's view has names that
  // have to go when their members do. So only the id is kept, and the group is read afterward.
  kept = database.write(request, staff, (state, tx) => {
    id = state.groups.open(edit tx, pattern, new.members, new.reason, new.since)
    scans.add_job(edit tx)
    http.text(201, id)
  })

  id = kept.bytes()?.utf8() else panic("the kept reply is the id")
  Created(moderation.show(staff, id))
}
