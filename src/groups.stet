// The groups that have been found, and their coordinated votes. The tables are private to this
// module, and it shows who is in a group only to a caller whom the router has admitted as staff.
import error
import server/http { Staff }
import server/saved_state { Tx }
import server/store { Page }
import ./activity { Evidence, Finding, FoundVote, Pattern }
import ./discount { Coordinated, GroupSize, Status }
import ./library { Library, Opinion }
import ./paging { PageWanted }

// `size` counts everyone who has been in the group, so that leaving can't lighten its discount.
// `revision` goes up when it gains members or gets a verdict.
pub data Group {
  pattern: Pattern,
  size: GroupSize,
  found_at: Moment,
  status: Status = :suspected,
  revision: Int = 1,
}

data GroupIndexes { status: store.Index<Text> }

GroupIndexes is store.Indexes<Text, Group> {
  fn add_keys(edit self, _id: Text, group: Group) { @status.add(group.status.name) }
}

data SuspectIndexes { member: store.Index<Text> }

SuspectIndexes is store.Indexes<(Text, Text), Evidence> {
  fn add_keys(edit self, key: (Text, Text), _evidence: Evidence) { @member.add(key.1) }
}

// A mark says that a vote is one group's. It outlasts the vote's withdrawal, so casting the vote
// again doesn't shed the discount.
pub data Mark { group: Text, vote: FoundVote }

// The review, the voter and the opinion's name.
type MarkKey = (Text, Text, Text)

fn mark_key(vote: FoundVote) -> MarkKey { (vote.review, vote.voter, vote.opinion.name) }

data MarkIndexes { group: store.Index<Text>, voter: store.Index<Text> }

MarkIndexes is store.Indexes<MarkKey, Mark> {
  fn add_keys(edit self, _key: MarkKey, mark: Mark) {
    @group.add(mark.group)
    @voter.add(mark.vote.voter)
  }
}

pub type Groups {
  groups: store.Table<Text, Group, store.InMemory, GroupIndexes> = store.Table(),

  // by group and member
  suspects: store.Table<(Text, Text), Evidence, store.InMemory, SuspectIndexes> = store.Table(),
  marks: store.Table<MarkKey, Mark, store.InMemory, MarkIndexes> = store.Table(),
}

pub Groups is store.Tables

pub fn Groups.new() -> Groups { Groups {} }

fn Groups.group(self, id: Str) -> Group { @groups.get(id) else panic("groups are never removed") }

pub fn is_standing(vote: FoundVote, library: Library) -> Bool {
  library.reviews.has(vote.review) and library.has_vote(vote.review, vote.voter, vote.opinion)
}

// Returns those of a review's present votes that are some group's.
pub fn Groups.coordinated_on(self, library: Library, review: Str) -> List<Coordinated> {
  marks = @marks.all().under(review).values().filter(mark => is_standing(mark.vote, library))
  marks.map(mark => {
    Group { status, size, .. } = @group(mark.group)
    Coordinated { opinion: mark.vote.opinion, group: mark.group, status, size }
  })
}

// ## What moderators see

pub fn Groups.find(self, _by: Staff<Text>, id: Str) -> Group { error.found(@groups.get(id)) }

pub fn Groups.page(
  self,
  _by: Staff<Text>,
  status: Status,
  wanted: PageWanted,
) -> Page<(Text, Group)> {
  rows = @groups.all_with_key(it => it.status, status.name)
  rows.page(wanted.from, wanted.limit, (id, group) => (id, group))
}

pub fn Groups.suspects_in(
  self,
  by: Staff<Text>,
  id: Str,
  wanted: PageWanted,
) -> Page<(Text, Evidence)> {
  _ = @find(by, id)
  @suspects.all().under(id).page(wanted.from, wanted.limit, ((_, member), why) => (member, why))
}

pub fn Groups.votes_of(self, by: Staff<Text>, id: Str, wanted: PageWanted) -> Page<FoundVote> {
  _ = @find(by, id)
  @marks.all_with_key(it => it.group, id).page(wanted.from, wanted.limit, (_, mark) => mark.vote)
}

// ## Recording what a scan found

// Whether the vote is still there, and isn't yet any group's.
pub fn Groups.is_news(self, library: Library, vote: FoundVote) -> Bool {
  not @marks.has(mark_key(vote)) and is_standing(vote, library)
}

// Marks a finding's votes. Any that a verdict covers go to that group, so a cleared group isn't
// suspected again for carrying on. The rest go to a suspected group.
pub fn Groups.record(edit self, edit tx: Tx, library: Library, finding: Finding) {
  if finding.members.size < 2 { return }  // The others have left since the scan began.

  var uncovered = List<FoundVote>()
  for vote in finding.votes.filter(vote => @is_news(library, vote)) {
    match @decided_group_for(finding.pattern, vote) {
      some(group) => @marks.insert(mark_key(vote), Mark { group, vote })
      none => uncovered.push(vote)
    }
  }

  if uncovered.is_empty() { return }
  group = @open_group_for(edit tx, finding)
  for vote in uncovered { @marks.insert(mark_key(vote), Mark { group, vote }) }
}

// Returns the member's groups that have this pattern, oldest first.
fn Groups.groups_of(self, member: Str, pattern: Pattern) -> List<Text> {
  ids = @suspects.all_with_key(it => it.member, member).keys().map(key => copy key.0)
  ids.filter(id => @group(id).pattern == pattern)
}

// A verdict covers only the members whom the moderator saw.
fn Groups.decided_group_for(self, pattern: Pattern, vote: FoundVote) -> Text? {
  copy @groups_of(vote.voter, pattern).first_where(id => {
    @group(id).status is not :suspected
      and (pattern is not :ring or @suspects.has((id, vote.reviewer)))
  })
}

// Adds the finding's members to the oldest suspected group that has one of them, or to a new one.
fn Groups.open_group_for(edit self, edit tx: Tx, finding: Finding) -> Text {
  related = finding.members.keys().flat_map(member => @groups_of(member, finding.pattern))
  var id = ""
  if related.filter(it => @group(it).status is :suspected).min() is some(oldest) {
    id = oldest
    joining = finding.members.count((member, _) => not @suspects.has((id, member)))
    group = @group(id)
    if joining > 0 {
      @groups.put(id, Group { ..group, size: group.size + joining, revision: group.revision + 1 })
    }
  } else {
    id = tx.new_id()
    @groups.insert(id, Group {
      pattern: finding.pattern,
      size: finding.members.size,
      found_at: tx.now,
    })
  }

  for member, evidence in finding.members {
    if @suspects.get((id, member)) != evidence { @suspects.put((id, member), evidence) }
  }

  id
}

// ## Cleaning up

// These two remove up to `limit` rows of each table, and return whether they removed any.
pub fn Groups.forget_review(edit self, review: Str, limit: Int) -> Bool {
  not @marks.remove_range(:under(review), limit).is_empty()
}

pub fn Groups.forget_member(edit self, member: Str, limit: Int) -> Bool {
  marks = @marks.remove_range_by(it => it.voter, :exactly(member), limit)
  suspects = @suspects.remove_range_by(it => it.member, :exactly(member), limit)
  not marks.is_empty() or not suspects.is_empty()
}
