// The groups that have been found or opened, and their coordinated votes. This file has the tables,
// which are private to it and its parts. Each part in groups/ does one job with them.
part groups/opening, groups/deciding, groups/showing
part groups/casting, groups/collecting, groups/recording
part groups/lookups, groups/forgetting, groups/rules

import error
import server/http { Staff }
import server/saved_state { Tx }
import server/store { Page }
import ./access
import ./activity { Activity }
import ./changes { changed_keys }
import ./discount { Coordinated, GroupSize, Status }
import ./findings { Evidence, Finding, Pattern }
import ./library { Library, Opinion, VoteDetails, VoteKey }
import ./paging { PageWanted }

pub type Verdict = Status where it is not :suspected
pub data Decision { moderator: Text, at: Moment }

pub type Reason = Text
  where not it.is_blank() and it.char_count() <= 1_000, "needs 1 to 1,000 characters"

pub type Roster = List<Text>
  where 2 <= it.size <= 200 and Set.of(it).size == it.size, "needs 2 to 200 different members"

// Who opened a group by hand, why, and how far back it reaches.
pub data Opening { moderator: Text, reason: Reason, since: Moment }

// `size` counts everyone who has been in the group, so that leaving can't lighten its discount.
// `revision` goes up when it gains members or gets a verdict.
pub data Group {
  pattern: Pattern,
  size: GroupSize,
  found_at: Moment,
  status: Status = :suspected,
  revision: Int = 1,
  last_decision: Decision? = none,
  opening: Opening? = none,  // none if a scan found it
}

// A pile-on's target and its opinion's name. Both are empty for a ring.
fn pattern_key(pattern: Pattern) -> (Text, Text) {
  match pattern {
    :ring => ("", "")
    :pile_on(target, opinion) => (target, opinion.name)
  }
}

data GroupIndexes { status: store.Index<Text>, pattern: store.Index<(Text, Text)> }

GroupIndexes is store.Indexes<Text, Group> {
  fn add_keys(edit self, _id: Text, group: Group) {
    @status.add(group.status.name)
    @pattern.add(pattern_key(group.pattern))
  }
}

// `place` is ordered by member, and then by group.
data SuspectIndexes { member: store.Index<Text>, place: store.Index<(Text, Text)> }

SuspectIndexes is store.Indexes<(Text, Text), Evidence> {
  fn add_keys(edit self, key: (Text, Text), _evidence: Evidence) {
    @member.add(key.1)
    @place.add((key.1, key.0))
  }
}

// A mark says that a vote is one group's. It outlasts the vote's withdrawal, so casting the vote
// again doesn't shed the discount.
pub data Mark { group: Text, vote: VoteDetails }

// The review, the voter and the opinion's name.
type MarkKey = (Text, Text, Text)

fn mark_key(vote: VoteDetails) -> MarkKey { (vote.review, vote.voter, vote.opinion.name) }

data MarkIndexes { group: store.Index<Text>, voter: store.Index<Text> }

MarkIndexes is store.Indexes<MarkKey, Mark> {
  fn add_keys(edit self, key: MarkKey, mark: Mark) {
    @group.add(mark.group)
    @voter.add(key.1)
  }
}

type MarkTable = store.Table<MarkKey, Mark, store.InMemory, MarkIndexes>

pub type Groups {
  groups: store.Table<Text, Group, store.InMemory, GroupIndexes> = store.Table(),

  // by group and member
  suspects: store.Table<(Text, Text), Evidence, store.InMemory, SuspectIndexes> = store.Table(),
  marks: MarkTable = store.Table(),
}

pub Groups is store.Tables

pub fn Groups.new() -> Groups { Groups {} }

fn Groups.group(self, id: Str) -> Group { @groups.get(id) else panic("groups are never removed") }

// A ring covers its members' helpful votes for each other, and a pile-on its members' votes its way
// on its target.
fn Groups.covers(self, id: Str, vote: VoteDetails) -> Bool {
  group = @groups.get(id) else return false
  @suspects.has((id, vote.voter)) and match group.pattern {
    :ring => vote.opinion is :helpful and @suspects.has((id, vote.reviewer))
    :pile_on(target, opinion) => vote.opinion == opinion and vote.reviewer == target
  }
}

// Whether the member is in the group, or is its target.
fn Groups.involves(self, id: Str, group: Group, member: Str) -> Bool {
  claim if @suspects.has((id, member)) { result }
  claim if group.pattern is :pile_on(target, _) and target == member { result }

  @suspects.has((id, member)) or (group.pattern is :pile_on(target, _) and target == member)
}

// ## What the scores are made from

// Returns the group that a vote is marked as belonging to.
pub fn Groups.owner(self, review: Str, voter: Str, opinion: Opinion) -> Text? {
  claim result == @owner_of(review, voter, opinion)

  @marks.get((review, voter, opinion.name))?.group
}

pub fn Groups.marked_voters(self, review: Str) -> Set<Text> {
  claim every voter: Text {
    result.has(voter)
      or (@owner_of(review, voter, :helpful) is none
        and @owner_of(review, voter, :unhelpful) is none)
  }

  Set.of(@marks.keys_in(:under(review)).map(key => copy key.1))
}

// Returns the votes that have gained or lost a mark since `before`, earlier in the same change.
pub fn Groups.changed_marks(self, before: Groups) -> List<VoteKey> {
  claim if @is_same_change(before) {
    every key: VoteKey {
      result.has(key)
        or (@owner_of(key.0, key.1, :helpful) == before.owner_of(key.0, key.1, :helpful)
          and @owner_of(key.0, key.1, :unhelpful) == before.owner_of(key.0, key.1, :unhelpful))
    }
  }

  changed_keys(@marks, before.marks).keys().map(key => (copy key.0, copy key.1))
}

pub spec fn Groups.is_same_change(self, before: Groups) -> Bool {
  @marks.has_same_origin(before.marks)
}

// Returns a count of one group's votes, with that group as it stands now.
pub fn Groups.weigh(self, id: Str, votes: Int) -> Coordinated {
  Group { status, size, .. } = @group(id)
  Coordinated { group: id, votes, status, size }
}

pub spec fn Groups.owner_of(self, review: Str, voter: Str, opinion: Opinion) -> Text? {
  @marks.row((review, voter, opinion.name))?.group
}

pub spec fn Groups.row(self, id: Str) -> Group? { @groups.row(id) }
