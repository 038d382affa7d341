// The routes where moderators see the evidence against a group.
import json { Json }
import server/http { Request, Staff }
import server/members { Members }
import server/verbs { Verbs }
import ./activity { Evidence }
import ./discount { Status }
import ./groups { Group }
import ./library { Opinion }
import ./paging { PageSize, PageWanted }
import ./state { database }

pub fn add_routes(edit router: http.Router<Text>) {
  router.read("GET /moderation/groups", list)
  router.read("GET /moderation/groups/:id", show)
  router.read("GET /moderation/groups/:id/members", list_members)
  router.read("GET /moderation/groups/:id/votes", list_votes)
}

// Someone who has left has no name.
data Person is Json { id: Text, name: Text? }

fn person(members: Members, id: Str) -> Person { Person { id, name: members.get(id)?.name } }

data GroupView is Json {
  id: Text,
  pattern: Text,
  target: Person?,
  opinion: Opinion,
  size: Int,
  status: Status,
  vote_weight: Int,
  revision: Int,
  found_at: Moment,
  decided_by: Person?,
  decided_at: Moment?,
}

fn view(members: Members, id: Str, group: Group) -> GroupView {
  (pattern, opinion) = match group.pattern {
    :ring => ("ring", Opinion.helpful)
    :pile_on(_, opinion) => ("pile_on", opinion)
  }

  GroupView {
    id,
    pattern,
    target: if group.pattern is :pile_on(target, _) { person(members, target) } else { none },
    opinion,
    size: group.size,
    status: group.status,
    vote_weight: discount.weight(group.status, group.size),
    revision: group.revision,
    found_at: group.found_at,
    decided_by: group.last_decision.map(it => person(members, it.moderator)),
    decided_at: group.last_decision?.at,
  }
}

data GroupsWanted is http.Query {
  status: Status = :suspected,
  from: Text = "",
  limit: PageSize = 50,
}

data GroupPage is Json { groups: List<GroupView>, next: Text? }

fn list(staff: Staff<Text>, request: Request, wanted: GroupsWanted) -> GroupPage {
  members = database.members()
  database.read(request, state => {
    page =
      state.groups.page(staff, wanted.status, PageWanted { from: wanted.from, limit: wanted.limit })
    GroupPage { groups: page.items.map(((id, group)) => view(members, id, group)), next: page.next }
  })
}

fn show(staff: Staff<Text>, id: Str) -> GroupView {
  view(database.members(), id, database.state().groups.find(staff, id))
}

data SuspectView is Json { member: Person, evidence: Evidence }
data SuspectPage is Json { members: List<SuspectView>, next: Text? }

fn list_members(staff: Staff<Text>, request: Request, id: Str, wanted: PageWanted) -> SuspectPage {
  members = database.members()
  page = database.read(request, state => state.groups.suspects_in(staff, id, wanted))
  SuspectPage {
    members: page.items.map(((member, evidence)) => {
      SuspectView { member: person(members, member), evidence }
    }),
    next: page.next,
  }
}

// A vote isn't standing if it has since been withdrawn or changed.
data VoteView is Json {
  review_id: Text,
  reviewer: Person,
  voter: Person,
  cast_at: Moment,
  is_standing: Bool,
}

data VotePage is Json { votes: List<VoteView>, next: Text? }

fn list_votes(staff: Staff<Text>, request: Request, id: Str, wanted: PageWanted) -> VotePage {
  members = database.members()
  database.read(request, state => {
    page = state.groups.votes_of(staff, id, wanted)
    votes = page.items.map(vote => VoteView {
      review_id: vote.review,
      reviewer: person(members, vote.reviewer),
      voter: person(members, vote.voter),
      cast_at: vote.cast_at,
      is_standing: groups.is_standing(vote, state.library),
    })

    VotePage { votes, next: page.next }
  })
}
