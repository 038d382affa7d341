// The routes where moderators see the evidence against a group, and who voted on what.
import error
import json { Json }
import server/http { Request, Staff }
import server/members { Members }
import server/verbs { Verbs }
import ./discount { Status }
import ./findings { Evidence }
import ./groups { Group }
import ./library { Opinion, Vote, VoteKey }
import ./paging { PageSize, PageWanted }
import ./state { database, State }

pub fn add_routes(edit router: http.Router<Text>) {
  router.read("GET /moderation/groups", list)
  router.read("GET /moderation/groups/:id", show)
  router.read("GET /moderation/groups/:id/members", list_members)
  router.read("GET /moderation/groups/:id/votes", list_votes)
  router.read("GET /moderation/reviews/:id/votes", list_review_votes)
  router.read("GET /moderation/members/:id/votes", list_member_votes)
}

// Someone who has left has no name.
pub data Person is Json { id: Text, name: Text? }

fn person(members: Members, id: Str) -> Person { Person { id, name: members.get(id)?.name } }

pub data GroupView is Json {
  id: Text,
  pattern: Text,
  target: Person?,
  opinion: Opinion,
  size: Int,
  status: Status,
  vote_weight: Int,
  revision: Int,
  found_at: Moment,
  decided_by: Person?,
  decided_at: Moment?,
  opened_by: Person?,
  reason: Text?,
  since: Moment?,
}

fn view(members: Members, id: Str, group: Group) -> GroupView {
  (pattern, opinion) = match group.pattern {
    :ring => ("ring", Opinion.helpful)
    :pile_on(_, opinion) => ("pile_on", opinion)
  }

  GroupView {
    id,
    pattern,
    target: if group.pattern is :pile_on(target, _) { person(members, target) } else { none },
    opinion,
    size: group.size,
    status: group.status,
    vote_weight: discount.weight(group.status, group.size),
    revision: group.revision,
    found_at: group.found_at,
    decided_by: group.last_decision.map(it => person(members, it.moderator)),
    decided_at: group.last_decision?.at,
    opened_by: group.opening.map(it => person(members, it.moderator)),
    reason: group.opening?.reason,
    since: group.opening?.since,
  }
}

data GroupsWanted is http.Query {
  status: Status = :suspected,
  from: Text = "",
  limit: PageSize = 50,
}

data GroupPage is Json { groups: List<GroupView>, next: Text? }

fn list(staff: Staff<Text>, request: Request, wanted: GroupsWanted) -> GroupPage {
  members = database.members()
  database.read(request, state => {
    page =
      state.groups.page(staff, wanted.status, PageWanted { from: wanted.from, limit: wanted.limit })
    GroupPage { groups: page.items.map(((id, group)) => view(members, id, group)), next: page.next }
  })
}

pub fn show(staff: Staff<Text>, id: Str) -> GroupView {
  view(database.members(), id, database.state().groups.find(staff, id))
}

data SuspectView is Json { member: Person, evidence: Evidence }
data SuspectPage is Json { members: List<SuspectView>, next: Text? }

fn list_members(staff: Staff<Text>, request: Request, id: Str, wanted: PageWanted) -> SuspectPage {
  members = database.members()
  page = database.read(request, state => state.groups.suspects_in(staff, state.library, id, wanted))
  SuspectPage {
    members: page.items.map(((member, evidence)) => {
      SuspectView { member: person(members, member), evidence }
    }),
    next: page.next,
  }
}

// A vote isn't standing if it has since been withdrawn or changed.
data VoteView is Json {
  review_id: Text,
  reviewer: Person,
  voter: Person,
  cast_at: Moment,
  is_standing: Bool,
}

data VotePage is Json { votes: List<VoteView>, next: Text? }

fn list_votes(staff: Staff<Text>, request: Request, id: Str, wanted: PageWanted) -> VotePage {
  members = database.members()
  database.read(request, state => {
    page = state.groups.votes_of(staff, id, wanted)
    votes = page.items.map(vote => VoteView {
      review_id: vote.review,
      reviewer: person(members, vote.reviewer),
      voter: person(members, vote.voter),
      cast_at: vote.cast_at,
      is_standing: state.library.is_standing(vote),
    })

    VotePage { votes, next: page.next }
  })
}

// ## The votes on a review, and by a member

data StandingVote is Json {
  review_id: Text,
  reviewer: Person,
  voter: Person,
  opinion: Opinion,
  cast_at: Moment,
  weight: Int,
  group_id: Text?,
}

data StandingVotePage is Json { votes: List<StandingVote>, next: Text? }

// Returns none for a vote on the moderator's own review, or on one that has been deleted.
fn shown_vote(
  staff: Staff<Text>,
  state: State,
  members: Members,
  key: VoteKey,
  vote: Vote,
) -> StandingVote? {
  claim (result is not none)
    == (state.library.reviews.row(key.0) is some(it) and it.reviewer != staff.id)

  (review, voter) = key
  reviewer = try state.library.reviews.read(review, it => copy it.reviewer)
  if reviewer == staff.id { return none }
  (group_id, weight) = state.groups.weight_of(staff, review, voter, vote.opinion)
  StandingVote {
    review_id: review,
    reviewer: person(members, reviewer),
    voter: person(members, voter),
    opinion: vote.opinion,
    cast_at: vote.cast_at,
    weight,
    group_id,
  }
}

fn list_review_votes(
  staff: Staff<Text>,
  request: Request,
  id: Str,
  wanted: PageWanted,
) -> StandingVotePage {
  members = database.members()
  page = database.read(request, state => {
    if error.found(state.library.reviews.get(id)).reviewer == staff.id {
      fail error.forbidden(code: "own_review")
    }

    rows = state.library.votes.all().under(id)
    rows.page(
      wanted.from,
      wanted.limit,
      (key, vote) => shown_vote(staff, state, members, key, vote),
    )
  })

  StandingVotePage { votes: page.items, next: page.next }
}

fn list_member_votes(
  staff: Staff<Text>,
  request: Request,
  id: Str,
  wanted: PageWanted,
) -> StandingVotePage {
  members = database.members()
  if members.get(id) is none { fail error.not_found() }
  page = database.read(request, state => {
    rows = state.library.votes.all_with_key(it => it.voter, id)
    rows.page(
      wanted.from,
      wanted.limit,
      (key, vote) => shown_vote(staff, state, members, key, vote),
    )
  })

  StandingVotePage { votes: page.items, next: page.next }
}
