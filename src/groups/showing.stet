// What moderators are shown. Each read takes a caller whom the router has admitted as staff.
part of groups

pub fn Groups.find(self, _by: Staff<Text>, id: Str) -> Group { error.found(@groups.get(id)) }

pub fn Groups.page(
  self,
  _by: Staff<Text>,
  status: Status,
  wanted: PageWanted,
) -> Page<(Text, Group)> {
  rows = @groups.all_with_key(it => it.status, status.name)
  rows.page(wanted.from, wanted.limit, (id, group) => (id, group))
}

pub fn Groups.suspects_in(
  self,
  by: Staff<Text>,
  library: Library,
  id: Str,
  wanted: PageWanted,
) -> Page<(Text, Evidence)> {
  group = @find(by, id)
  rows = @suspects.all().under(id)
  var page = rows.page(wanted.from, wanted.limit, ((_, member), why) => (member, why))
  if group.opening is some(opening) {
    for edit item in page.items { item.1 = @count_evidence(library, id, item.0, opening.since) }
  }

  page
}

// No scan has examined an opened group's members, so this counts their standing votes now.
fn Groups.count_evidence(self, library: Library, id: Str, member: Str, since: Moment) -> Evidence {
  var evidence = Evidence { votes_examined: 0, to_outsiders: 0 }
  for key in library.votes.all_with_key(it => it.voter, member).keys() {
    vote = library.standing_vote(key) else continue
    if vote.cast_at < since { continue }
    evidence.votes_examined += 1
    if not @covers(id, vote) { evidence.to_outsiders += 1 }
  }

  evidence
}

pub fn Groups.votes_of(self, by: Staff<Text>, id: Str, wanted: PageWanted) -> Page<VoteDetails> {
  _ = @find(by, id)
  @marks.all_with_key(it => it.group, id).page(wanted.from, wanted.limit, (_, mark) => mark.vote)
}

// Returns the id of the group that a vote belongs to, if any, and the vote's present weight.
pub fn Groups.weight_of(
  self,
  _by: Staff<Text>,
  review: Str,
  voter: Str,
  opinion: Opinion,
) -> (Text?, Int) {
  id = @marks.get((review, voter, opinion.name))?.group else return (none, discount.full_weight)
  Group { status, size, .. } = @group(id)
  (id, discount.weight(status, size))
}
