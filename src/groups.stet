// The groups that have been found or opened, and their coordinated votes. The tables are private to
// this module, and it shows who is in a group only to a caller whom the router has admitted as
// staff.
import error
import server/http { Staff }
import server/saved_state { Tx }
import server/store { Page }
import ./access
import ./activity { Activity, Evidence, Finding, FoundVote, Pattern }
import ./changes { changed_keys }
import ./discount { Coordinated, GroupSize, Status }
import ./library { Library, Opinion, Vote, VoteKey }
import ./paging { PageWanted }

pub type Verdict = Status where it is not :suspected
pub data Decision { moderator: Text, at: Moment }

pub type Reason = Text
  where not it.is_blank() and it.char_count() <= 1_000, "needs 1 to 1,000 characters"

pub type Roster = List<Text>
  where 2 <= it.size <= 200 and Set.of(it).size == it.size, "needs 2 to 200 different members"

// Who opened a group by hand, why, and how far back it reaches.
pub data Opening { moderator: Text, reason: Reason, since: Moment }

// `size` counts everyone who has been in the group, so that leaving can't lighten its discount.
// `revision` goes up when it gains members or gets a verdict.
pub data Group {
  pattern: Pattern,
  size: GroupSize,
  found_at: Moment,
  status: Status = :suspected,
  revision: Int = 1,
  last_decision: Decision? = none,
  opening: Opening? = none,  // none if a scan found it
}

// Whether scans give the group the free votes that it covers, with or without a pattern.
fn Group.is_collecting(self) -> Bool {
  @status is :confirmed or (@status is :suspected and @opening is not none)
}

// It collects only those that were cast from its `since` on, or from when a scan found it.
fn Group.collects(self, cast_at: Moment) -> Bool {
  claim result == match (@status, @opening) {
    (:cleared, _) | (:suspected, none) => false
    (:confirmed, none) => @found_at <= cast_at
    (_, some(opening)) => opening.since <= cast_at
  }

  @is_collecting() and (@opening?.since else @found_at) <= cast_at
}

// A pile-on's target and its opinion's name. Both are empty for a ring.
fn pattern_key(pattern: Pattern) -> (Text, Text) {
  match pattern {
    :ring => ("", "")
    :pile_on(target, opinion) => (target, opinion.name)
  }
}

data GroupIndexes { status: store.Index<Text>, pattern: store.Index<(Text, Text)> }

GroupIndexes is store.Indexes<Text, Group> {
  fn add_keys(edit self, _id: Text, group: Group) {
    @status.add(group.status.name)
    @pattern.add(pattern_key(group.pattern))
  }
}

// `place` is ordered by member, and then by group.
data SuspectIndexes { member: store.Index<Text>, place: store.Index<(Text, Text)> }

SuspectIndexes is store.Indexes<(Text, Text), Evidence> {
  fn add_keys(edit self, key: (Text, Text), _evidence: Evidence) {
    @member.add(key.1)
    @place.add((key.1, key.0))
  }
}

// A mark says that a vote is one group's. It outlasts the vote's withdrawal, so casting the vote
// again doesn't shed the discount.
pub data Mark { group: Text, vote: FoundVote }

// The review, the voter and the opinion's name.
type MarkKey = (Text, Text, Text)

fn mark_key(vote: FoundVote) -> MarkKey { (vote.review, vote.voter, vote.opinion.name) }

data MarkIndexes { group: store.Index<Text>, voter: store.Index<Text> }

MarkIndexes is store.Indexes<MarkKey, Mark> {
  fn add_keys(edit self, key: MarkKey, mark: Mark) {
    @group.add(mark.group)
    @voter.add(key.1)
  }
}

type MarkTable = store.Table<MarkKey, Mark, store.InMemory, MarkIndexes>

pub type Groups {
  groups: store.Table<Text, Group, store.InMemory, GroupIndexes> = store.Table(),

  // by group and member
  suspects: store.Table<(Text, Text), Evidence, store.InMemory, SuspectIndexes> = store.Table(),
  marks: MarkTable = store.Table(),
}

pub Groups is store.Tables

pub fn Groups.new() -> Groups { Groups {} }

fn Groups.group(self, id: Str) -> Group { @groups.get(id) else panic("groups are never removed") }

pub fn is_standing(vote: FoundVote, library: Library) -> Bool {
  library.reviews.has(vote.review) and library.has_vote(vote.review, vote.voter, vote.opinion)
}

fn standing_vote(library: Library, key: VoteKey) -> FoundVote? {
  claim (result is not none) == (library.votes.has(key) and library.reviews.has(key.0))
  claim if result is some(vote) {
    (vote.review == key.0 and vote.voter == key.1)
      and library.reviews.row(key.0)?.reviewer == vote.reviewer
      and library.votes.row(key) is some(row)
      and row.opinion == vote.opinion
      and row.cast_at == vote.cast_at
  }

  Vote { opinion, cast_at, .. } = try library.votes.get(key)
  reviewer = try library.reviews.read(key.0, review => copy review.reviewer)
  FoundVote { review: key.0, reviewer, voter: key.1, opinion, cast_at }
}

// Returns the group that a vote is marked as belonging to.
pub fn Groups.owner(self, review: Str, voter: Str, opinion: Opinion) -> Text? {
  claim result == @owner_of(review, voter, opinion)

  @marks.get((review, voter, opinion.name))?.group
}

pub fn Groups.marked_voters(self, review: Str) -> Set<Text> {
  claim every voter: Text {
    result.has(voter)
      or (@owner_of(review, voter, :helpful) is none
        and @owner_of(review, voter, :unhelpful) is none)
  }

  Set.of(@marks.keys_in(:under(review)).map(key => copy key.1))
}

// Returns the votes that have gained or lost a mark since `before`, earlier in the same change.
pub fn Groups.changed_marks(self, before: Groups) -> List<VoteKey> {
  claim if @is_same_change(before) {
    every key: VoteKey {
      result.has(key)
        or (@owner_of(key.0, key.1, :helpful) == before.owner_of(key.0, key.1, :helpful)
          and @owner_of(key.0, key.1, :unhelpful) == before.owner_of(key.0, key.1, :unhelpful))
    }
  }

  changed_keys(@marks, before.marks).keys().map(key => (copy key.0, copy key.1))
}

pub spec fn Groups.is_same_change(self, before: Groups) -> Bool {
  @marks.has_same_origin(before.marks)
}

// Returns a count of one group's votes, with that group as it stands now.
pub fn Groups.weigh(self, id: Str, votes: Int) -> Coordinated {
  Group { status, size, .. } = @group(id)
  Coordinated { group: id, votes, status, size }
}

pub spec fn Groups.owner_of(self, review: Str, voter: Str, opinion: Opinion) -> Text? {
  @marks.row((review, voter, opinion.name))?.group
}

pub spec fn Groups.row(self, id: Str) -> Group? { @groups.row(id) }

// ## What moderators see

pub fn Groups.find(self, _by: Staff<Text>, id: Str) -> Group { error.found(@groups.get(id)) }

pub fn Groups.page(
  self,
  _by: Staff<Text>,
  status: Status,
  wanted: PageWanted,
) -> Page<(Text, Group)> {
  rows = @groups.all_with_key(it => it.status, status.name)
  rows.page(wanted.from, wanted.limit, (id, group) => (id, group))
}

pub fn Groups.suspects_in(
  self,
  by: Staff<Text>,
  library: Library,
  id: Str,
  wanted: PageWanted,
) -> Page<(Text, Evidence)> {
  group = @find(by, id)
  rows = @suspects.all().under(id)
  var page = rows.page(wanted.from, wanted.limit, ((_, member), why) => (member, why))
  if group.opening is some(opening) {
    for edit item in page.items { item.1 = @count_evidence(library, id, item.0, opening.since) }
  }

  page
}

// No scan has examined an opened group's members, so this counts their standing votes now.
fn Groups.count_evidence(self, library: Library, id: Str, member: Str, since: Moment) -> Evidence {
  var evidence = Evidence { votes_examined: 0, to_outsiders: 0 }
  for key in library.votes.all_with_key(it => it.voter, member).keys() {
    vote = standing_vote(library, key) else continue
    if vote.cast_at < since { continue }
    evidence.votes_examined += 1
    if not @is_own_vote(id, vote) { evidence.to_outsiders += 1 }
  }

  evidence
}

pub fn Groups.votes_of(self, by: Staff<Text>, id: Str, wanted: PageWanted) -> Page<FoundVote> {
  _ = @find(by, id)
  @marks.all_with_key(it => it.group, id).page(wanted.from, wanted.limit, (_, mark) => mark.vote)
}

// Returns the id of the group that a vote belongs to, if any, and the vote's present weight.
pub fn Groups.weight_of(
  self,
  _by: Staff<Text>,
  review: Str,
  voter: Str,
  opinion: Opinion,
) -> (Text?, Int) {
  id = @marks.get((review, voter, opinion.name))?.group else return (none, discount.full_weight)
  Group { status, size, .. } = @group(id)
  (id, discount.weight(status, size))
}

// ## Opening a group by hand

// Returns the new group's id. It has no votes until a scan collects them.
pub fn Groups.open(
  edit self,
  edit tx: Tx,
  pattern: Pattern,
  members: Roster,
  reason: Reason,
  since: Moment?,
) -> Text {
  claim identical(@marks, old @marks)
  claim if succeeds {
    not (old @groups).has(result) and @groups.differs_only_at(old @groups, result)
  }

  // The group is as it was asked for, and starts out suspected.
  claim if succeeds {
    @groups.row(result) is some(group)
      and group.pattern == pattern
      and group.size == members.size
      and group.status is :suspected
      and group.opening is some(opening)
      and opening.moderator == tx.user_id
      and opening.reason == reason
      and not @involves(result, group, tx.user_id)
  }

  claim if succeeds {
    tx.role >= 1 and every key: (Text, Text) {
      if key.0 == result and members.has(key.1) {
        @suspects.has(key)
      } else {
        identical(@suspects.row(key), (old @suspects).row(key))
      }
    }
  }

  access.require_moderator(tx)
  var named: List<Text> = copy members
  if pattern is :pile_on(target, _) {
    if members.has(target) {
      fail error.bad_request("the target can't be among the members")
    }

    named.push(target)
  }

  if named.any(member => tx.members.get(member) is none) {
    fail error.bad_request("everyone named has to be a present member")
  }

  // Changes are timed in whole milliseconds, so a finer time that has just passed would look later.
  earliest = tx.now - activity.lookback
  start = since.map(it => Moment.from_ms(it.ms())) else earliest
  opening = Opening { moderator: tx.user_id, reason, since: start }
  if not (earliest <= start <= tx.now) {
    fail error.bad_request("since has to be in the last 90 days")
  }

  (id, group) = (tx.new_id(), Group { pattern, size: members.size, found_at: tx.now, opening })
  @groups.insert(id, group)

  // These rows only say who is in it. Their evidence is counted when it's asked for.
  for member in members {
    @suspects.insert((id, member), Evidence { votes_examined: 0, to_outsiders: 0 })
  }

  // Failing undoes the whole change.
  if @involves(id, group, tx.user_id) { fail error.forbidden(code: "conflict_of_interest") }
  id
}

// ## Verdicts

// A verdict can be changed. It edits only the group's own row, which is all that scores depend on.
pub fn Groups.decide(edit self, tx: Tx, id: Str, verdict: Verdict, revision_seen: Int) {
  // Any moderator with no part in the group can decide on it as they saw it, and nobody else can.
  claim succeeds
    == (tx.role >= 1
      and (old @groups).row(id) is some(was)
      and was.revision == revision_seen
      and not (old @suspects).has((id, tx.user_id))
      and not (was.pattern is :pile_on(target, _) and target == tx.user_id))

  claim if succeeds { @groups.row(id)?.status == verdict }
  claim @groups.differs_only_at(old @groups, id) and identical(@marks, old @marks)

  // So a moderator who hasn't seen this verdict can't overwrite it.
  claim if succeeds {
    @groups.row(id) is some(now) and now.revision > revision_seen
  }

  access.require_moderator(tx)
  group = error.found(@groups.get(id))
  if @involves(id, group, tx.user_id) { fail error.forbidden(code: "conflict_of_interest") }
  if group.revision != revision_seen { fail error.conflict(code: "group_changed") }
  @groups.put(id, Group {
    ..group,
    status: verdict,
    revision: group.revision + 1,
    last_decision: Decision { moderator: tx.user_id, at: tx.now },
  })
}

fn Groups.involves(self, id: Str, group: Group, member: Str) -> Bool {
  claim if @suspects.has((id, member)) { result }
  claim if group.pattern is :pile_on(target, _) and target == member { result }

  @suspects.has((id, member)) or (group.pattern is :pile_on(target, _) and target == member)
}

// ## Rules, which `State.rules` enforces

// A group starts out suspected, and is never removed.
pub fn Groups.has_fair_verdicts(self, before: Groups, tx: Tx) -> Bool {
  @groups.all_changes(before.groups, (id, old_group, new_group) => {
    now = new_group else return false
    was = old_group else return now.status is :suspected
    now.status == was.status
      or (access.moderates(tx.role) and not before.involves(id, was, tx.user_id))
  })
}

// Otherwise someone could shed their part in a group and then decide on it, or be covered by a
// verdict from a moderator who never saw them.
pub fn Groups.keeps_members(self, before: Groups, tx: Tx) -> Bool {
  same_groups = @groups.all_changes(before.groups, (_, old_group, new_group) => {
    was = old_group else return true
    new_group is some(now) and now.pattern == was.pattern and now.size >= was.size
  })

  same_groups and @suspects.all_changes(before.suspects, ((id, member), old_row, new_row) => {
    if new_row is none { return is_leaving(member, tx) }
    now = @groups.get(id) else return false
    is_revised = before.groups.get(id)?.revision != now.revision
    now.status is :suspected and (old_row is not none or is_revised)
  })
}

// A group is opened by a moderator with no part in it, and its opening stays as it was written.
pub fn Groups.has_fair_openings(self, before: Groups, tx: Tx) -> Bool {
  @groups.all_changes(before.groups, (id, old_group, new_group) => {
    now = new_group else return true
    if old_group is some(was) { return now.opening == was.opening }
    opening = now.opening else return true
    access.moderates(tx.role)
      and opening.moderator == tx.user_id
      and not @involves(id, now, tx.user_id)
  })
}

// An opened group has just the members who were named, and gets no votes while it's cleared.
pub fn Groups.limits_opened_groups(self, before: Groups) -> Bool {
  same_members = @suspects.all_changes(before.suspects, ((id, _), _, new_row) => {
    new_row is none or before.groups.get(id)?.opening is none
  })

  same_members and @marks.all_changes(before.marks, (_, old_mark, new_mark) => {
    mark = new_mark else return true
    group = before.groups.get(mark.group) else return true
    old_mark is not none or group.opening is none or group.status is not :cleared
  })
}

// A mark lasts as long as its review and its voter. Otherwise a discount could be shed, or another
// group could take over a cleared group's votes and discount them again.
pub fn Groups.keeps_marks(self, before: Groups, library: Library, tx: Tx) -> Bool {
  @marks.all_changes(before.marks, ((review, voter, _), old_mark, new_mark) => {
    was = old_mark else return true
    if new_mark is some(now) { return now.group == was.group }
    not library.reviews.has(review)
      or (is_leaving(voter, tx) and not library.votes.has((review, voter)))
  })
}

// Whether this change is cleaning up after the member, whose account has gone.
fn is_leaving(member: Str, tx: Tx) -> Bool {
  member == tx.user_id and tx.members.get(member) is none
}

// A group's discount reaches only votes that are its own.
pub fn Groups.marks_only_own_votes(self, before: Groups, library: Library) -> Bool {
  @marks.all_changes(before.marks, (key, _, new_mark) => {
    @is_own_mark(key, new_mark else return true, library)
  })
}

fn Groups.is_own_mark(self, key: MarkKey, mark: Mark, library: Library) -> Bool {
  (review, voter, opinion) = key
  vote = mark.vote
  (vote.review == review and vote.voter == voter and vote.opinion.name == opinion)
    and library.votes.get((review, voter))?.opinion == vote.opinion
    and library.reviews.get(review)?.reviewer == vote.reviewer
    and @is_own_vote(mark.group, vote)
}

// Whether a member of the group cast the vote, for a fellow member or the group's way on its
// target.
fn Groups.is_own_vote(self, id: Str, vote: FoundVote) -> Bool {
  group = @groups.get(id) else return false
  @suspects.has((id, vote.voter)) and match group.pattern {
    :ring => vote.opinion is :helpful and @suspects.has((id, vote.reviewer))
    :pile_on(target, opinion) => vote.opinion == opinion and vote.reviewer == target
  }
}

// A vote that a confirmed group covers goes to a confirmed group. The one exception is a vote from
// before each such group's `since`, which an opened, suspected group may collect.
pub fn Groups.honors_confirmations(self, before: Groups) -> Bool {
  @marks.all_changes(before.marks, (_, old_mark, new_mark) => {
    mark = new_mark else return true
    old_mark is not none
      or before.groups.get(mark.group)?.status == :confirmed
      or before.confirmed_group_for(mark.vote) is none
      or before.is_left_to(mark.group, mark.vote)
  })
}

// Whether the group collects the vote, and no confirmed group does.
fn Groups.is_left_to(self, id: Str, vote: FoundVote) -> Bool {
  claim result == (@collects(id, vote) and @is_uncollected(vote))

  others = @candidates_for(vote)
  @collects(id, vote)
    and not others.any(it => @group(it).status is :confirmed and @collects(it, vote))
}

// A free vote that's cast while a confirmed group covers it goes to such a group in the same
// change.
pub fn Groups.holds_cast_votes(
  self,
  before: Groups,
  old_library: Library,
  library: Library,
) -> Bool {
  library.votes.all_changes(old_library.votes, (key, _, _) => {
    vote = standing_vote(library, key) else return true
    not is_cast(old_library, library, key)
      or before.marks.has(mark_key(vote))
      or @confirmed_group_for(vote) is none
      or (@marks.get(mark_key(vote)) is some(mark)
        and @groups.get(mark.group)?.status == :confirmed)
  })
}

// What's true of all the rows at once. `State.rules` has the proof that every change keeps it so.
pub spec fn Groups.is_valid(self) -> Bool { has_right_keys(@marks) }

spec fn has_right_keys(marks: MarkTable) -> Bool {
  every key: MarkKey {
    if marks.row(key) is some(mark) {
      key.0 == mark.vote.review and key.1 == mark.vote.voter and key.2 == mark.vote.opinion.name
    }
  }
}

// ## Votes as they're cast

// Gives each free vote that one change cast to the oldest confirmed group that covers it. It
// returns nothing and can't fail, so the change's reply can't come to depend on the groups.
pub fn Groups.take_cast_votes(edit self, old_library: Library, library: Library) fails nothing {
  claim identical(@groups, old @groups) and identical(@suspects, old @suspects)
  claim @is_same_change(old self) and @adds_cast_marks(old self, old_library, library)
  claim if library.is_same_change(old_library) {
    every key: VoteKey { @is_dealt_with(old_library, library, key) }
  }

  keys = changed_keys(library.votes, old_library.votes).keys()
  for done, key in keys {
    invariant @adds_cast_marks(old self, old_library, library)
    invariant every it in keys[..done] { @is_dealt_with(old_library, library, it) }

    vote = standing_vote(library, key) else continue
    if not is_cast(old_library, library, key) or @marks.has(mark_key(vote)) { continue }
    group = @confirmed_group_for(vote) else continue
    @marks.insert(mark_key(vote), Mark { group, vote })
  }
}

// Repeating a vote leaves its row as it was, so that isn't casting it.
fn is_cast(old_library: Library, library: Library, key: VoteKey) -> Bool {
  library.votes.get(key) is some(vote) and old_library.votes.get(key) != vote
}

spec fn Groups.adds_cast_marks(
  self,
  earlier: Groups,
  old_library: Library,
  library: Library,
) -> Bool {
  every key: MarkKey {
    identical(@marks.row(key), earlier.marks.row(key))
      or (not earlier.marks.has(key)
        and is_cast(old_library, library, (key.0, key.1))
        and @marks.row(key) is some(mark)
        and earlier.is_own_mark(key, mark, library)
        and earlier.is_confirmed_for(mark.group, mark.vote))
  }
}

// If the vote was cast, it now belongs to a group, or no confirmed one covers it.
spec fn Groups.is_dealt_with(self, old_library: Library, library: Library, key: VoteKey) -> Bool {
  vote = standing_vote(library, key) else return true
  not is_cast(old_library, library, key) or @marks.has(mark_key(vote)) or @is_unconfirmed(vote)
}

// ## Collecting the votes that need no pattern

// Returns the free votes that `collect` would give to a group.
pub fn Groups.to_collect(self, recent: Activity) -> List<VoteKey> {
  is_watched =
    recent.members.map(member => @all_groups_of(member).any(id => @group(id).is_collecting()))

  recent.ballots.filter_map(ballot => {
    if not is_watched[ballot.voter] { return none }
    vote = recent.vote(ballot)
    if @marks.has(mark_key(vote)) or @collector_for(vote) is none { return none }
    (copy vote.review, copy vote.voter)
  })
}

// Gives each of these votes, if it's still free, to the group that collects it now.
pub fn Groups.collect(edit self, library: Library, keys: [VoteKey]) {
  claim identical(@groups, old @groups) and identical(@suspects, old @suspects)
  claim @is_same_change(old self) and @adds_collected_marks(old self, library)

  for key in keys {
    vote = standing_vote(library, key) else continue
    if @marks.has(mark_key(vote)) { continue }
    group = @collector_for(vote) else continue
    @marks.insert(mark_key(vote), Mark { group, vote })
  }
}

spec fn Groups.adds_collected_marks(self, earlier: Groups, library: Library) -> Bool {
  every key: MarkKey {
    identical(@marks.row(key), earlier.marks.row(key))
      or (not earlier.marks.has(key)
        and @marks.row(key) is some(mark)
        and earlier.is_own_mark(key, mark, library)
        and earlier.is_collector_for(mark.group, mark.vote))
  }
}

// The group covers and collects the vote, and it's confirmed if any that does so is.
spec fn Groups.is_collector_for(self, id: Str, vote: FoundVote) -> Bool {
  @collects(id, vote) and (@groups.row(id)?.status == :confirmed or @is_uncollected(vote))
}

// No confirmed group covers and collects the vote.
spec fn Groups.is_uncollected(self, vote: FoundVote) -> Bool {
  every id: Text {
    not (@groups.row(id)?.status == :confirmed and @collects(id, vote))
  }
}

fn Groups.collects(self, id: Str, vote: FoundVote) -> Bool {
  @groups.get(id) is some(group) and group.collects(vote.cast_at) and @is_own_vote(id, vote)
}

// Of the groups that cover the vote and collect it, returns the oldest confirmed one, or else the
// oldest.
fn Groups.collector_for(self, vote: FoundVote) -> Text? {
  claim if result is some(id) { @is_collector_for(id, vote) }
  claim result is not none or every id: Text { not @collects(id, vote) }

  ids = @candidates_for(vote).filter(id => @collects(id, vote))
  copy (ids.first_where(id => @group(id).status is :confirmed) else ids.first())
}

// ## Recording what a scan found

// Whether the vote is still there, and isn't yet any group's.
pub fn Groups.is_news(self, library: Library, vote: FoundVote) -> Bool {
  not @marks.has(mark_key(vote)) and is_standing(vote, library)
}

// Records them in order, so a vote that two of them have goes to the first.
pub fn Groups.record_all(edit self, edit tx: Tx, library: Library, findings: [Finding]) {
  claim @has_marks_of(old self)
  claim @adds_own_marks(old self, library)
  claim @has_members_of(old self) and @grows_openly(old self)
  claim @adds_honored_marks(old self) and @is_same_change(old self)

  for finding in findings {
    invariant @has_marks_of(old self) and @adds_own_marks(old self, library)

    @record(edit tx, library, finding)
  }
}

// Marks a finding's votes. Any that a verdict covers go to that group, so a cleared group isn't
// suspected again for carrying on. The rest go to a suspected group.
pub fn Groups.record(edit self, edit tx: Tx, library: Library, finding: Finding) {
  claim @has_marks_of(old self)
  claim @adds_own_marks(old self, library)
  claim @has_members_of(old self) and @grows_openly(old self)
  claim @adds_honored_marks(old self) and @is_same_change(old self)

  if finding.members.size < 2 { return }  // The others have left since the scan began.

  var uncovered = List<FoundVote>()
  news = finding.votes.filter(vote => @is_news(library, vote) and fits(vote, finding, library))
  for vote in news {
    invariant @adds_own_marks(old self, library)
    invariant every it in uncovered { fits(it, finding, library) and is_standing(it, library) }
    invariant @adds_honored_marks(old self)
    invariant every it in uncovered { (old self).is_unconfirmed(it) }

    match @decided_group_for(finding.pattern, vote) {
      some(group) => @marks.insert(mark_key(vote), Mark { group, vote })
      none => uncovered.push(vote)
    }
  }

  if uncovered.is_empty() { return }
  group = @open_group_for(edit tx, finding)
  for vote in uncovered {
    invariant @adds_own_marks(old self, library) and @adds_honored_marks(old self)

    @marks.insert(mark_key(vote), Mark { group, vote })
  }
}

spec fn Groups.adds_own_marks(self, earlier: Groups, library: Library) -> Bool {
  every key: MarkKey {
    if @marks.row(key) is some(mark) {
      identical(earlier.marks.row(key), some(mark)) or @is_own_mark(key, mark, library)
    }
  }
}

spec fn Groups.adds_honored_marks(self, earlier: Groups) -> Bool {
  every key: MarkKey {
    if @marks.row(key) is some(mark) {
      earlier.marks.has(key)
        or earlier.is_confirmed_for(mark.group, mark.vote)
        or (earlier.is_unconfirmed(mark.vote) and not earlier.is_opened(mark.group))
    }
  }
}

spec fn Groups.is_opened(self, id: Str) -> Bool {
  @groups.row(id) is some(group) and group.opening is not none
}

// A search only proposes votes, and this decides. It leaves out those by or for a member who has
// left since the scan began, which stand until they're cleaned up.
fn fits(vote: FoundVote, finding: Finding, library: Library) -> Bool {
  is_aimed = match finding.pattern {
    :ring => vote.opinion is :helpful and finding.members.has(vote.reviewer)
    :pile_on(target, opinion) => vote.opinion == opinion and vote.reviewer == target
  }

  is_aimed
    and finding.members.has(vote.voter)
    and library.reviews.get(vote.review)?.reviewer == vote.reviewer
}

spec fn Groups.has_marks_of(self, earlier: Groups) -> Bool {
  every key: MarkKey {
    if earlier.marks.row(key) is some(mark) { @marks.row(key)?.group == mark.group }
  }
}

spec fn Groups.has_members_of(self, earlier: Groups) -> Bool {
  (every key: (Text, Text) {
    if earlier.suspects.has(key) { @suspects.has(key) }
  })
    and every id: Text {
      if earlier.groups.row(id) is some(group) { @groups.row(id)?.pattern == group.pattern }
    }
}

spec fn Groups.grows_openly(self, earlier: Groups) -> Bool {
  (every id: Text {
    if earlier.groups.row(id) is some(was) {
      @groups.row(id) is some(now)
        and now.size >= was.size
        and now.revision >= was.revision
        and now.status == was.status
    } else {
      @groups.row(id) is none or @groups.row(id)?.status == :suspected
    }
  })
    and (every id: Text { @groups.row(id)?.opening == earlier.groups.row(id)?.opening })
    and every key: (Text, Text) {
      identical(@suspects.row(key), earlier.suspects.row(key))
        or (@groups.row(key.0) is some(now)
          and now.opening is none
          and now.status is :suspected
          and (earlier.suspects.has(key) or earlier.groups.row(key.0)?.revision != now.revision))
    }
}

// Returns the member's groups that a scan found in this pattern, oldest first.
fn Groups.groups_of(self, member: Str, pattern: Pattern) -> List<Text> {
  claim every id in result {
    @suspects.has((id, member))
      and @groups.row(id)?.pattern == pattern
      and @groups.row(id)?.opening is none
  }

  @groups_among(member, [pattern])
    .filter(id => @group(id).pattern == pattern and @group(id).opening is none)
}

// A verdict covers only the members whom the moderator saw. A confirmation outranks a clearing.
fn Groups.decided_group_for(self, pattern: Pattern, vote: FoundVote) -> Text? {
  @confirmed_group_for(vote) else @cleared_group_for(pattern, vote)
}

fn Groups.cleared_group_for(self, pattern: Pattern, vote: FoundVote) -> Text? {
  claim if result is some(id) { @is_own_vote(id, vote) and not @is_opened(id) }

  ids = @groups_of(vote.voter, pattern)
  copy ids.first_where(id => @group(id).status is :cleared and @is_own_vote(id, vote))
}

// Returns the oldest confirmed group that covers the vote. Its pattern needn't be the finding's, or
// a cleared ring would shelter a confirmed pile-on's votes, since rings are recorded first.
fn Groups.confirmed_group_for(self, vote: FoundVote) -> Text? {
  claim if result is some(id) { @is_confirmed_for(id, vote) }
  claim result is not none or @is_unconfirmed(vote)

  ids = @candidates_for(vote)
  copy ids.first_where(id => @group(id).status is :confirmed and @is_own_vote(id, vote))
}

spec fn Groups.is_confirmed_for(self, id: Str, vote: FoundVote) -> Bool {
  @groups.row(id)?.status == :confirmed and @is_own_vote(id, vote)
}

spec fn Groups.is_unconfirmed(self, vote: FoundVote) -> Bool {
  every id: Text { not @is_confirmed_for(id, vote) }
}

// Adds the finding's members to the oldest found, suspected group that has one of them, or to a
// new one.
fn Groups.open_group_for(edit self, edit tx: Tx, finding: Finding) -> Text {
  claim @groups.row(result)?.pattern == finding.pattern and not (old self).is_opened(result)
  claim every member, _ in finding.members { @suspects.has((result, member)) }
  claim @has_members_of(old self) and identical(@marks, old @marks)
  claim @grows_openly(old self)

  related = finding.members.keys().flat_map(member => @groups_of(member, finding.pattern))
  var id = ""
  if related.filter(it => @group(it).status is :suspected).min() is some(oldest) {
    id = oldest
    joining = finding.members.count((member, _) => not @suspects.has((id, member)))
    group = @group(id)
    if joining > 0 {
      @groups.put(id, Group { ..group, size: group.size + joining, revision: group.revision + 1 })
    }
  } else {
    id = tx.new_id()
    @groups.insert(id, Group {
      pattern: finding.pattern,
      size: finding.members.size,
      found_at: tx.now,
    })
  }

  for member, evidence in finding.members {
    if @suspects.get((id, member)) != evidence { @suspects.put((id, member), evidence) }
  }

  id
}

// ## Finding a member's groups

// Returns some of its voter's groups, oldest first, including all that cover the vote.
fn Groups.candidates_for(self, vote: FoundVote) -> List<Text> {
  claim every id: Text {
    if @is_own_vote(id, vote) { result.has(id) }
  }

  @groups_among(vote.voter, [:ring, :pile_on(vote.reviewer, vote.opinion)])
}

// Up to this many, it's quicker to read all of a member's groups than to search among them.
const few_groups = 4

// Returns some of the member's groups, oldest first, including all that have one of these patterns.
fn Groups.groups_among(self, member: Str, patterns: [Pattern]) -> List<Text> {
  claim every id in result { @suspects.has((id, member)) }
  claim every id: Text {
    if @suspects.has((id, member))
        and @groups.row(id) is some(group)
        and patterns.has(group.pattern) {
      result.has(id)
    }
  }

  first_few = @suspects.all_with_key(it => it.member, member).limit(few_groups + 1).keys()
  if first_few.size <= few_groups { return first_few.map(key => copy key.0) }
  patterns.flat_map(pattern => @groups_with(member, pattern)).sorted()
}

// Returns the member's groups, oldest first.
fn Groups.all_groups_of(self, member: Str) -> List<Text> {
  claim every id: Text { result.has(id) == @suspects.has((id, member)) }

  @suspects.all_with_key(it => it.member, member).keys().map(key => copy key.0)
}

// Returns the member's groups that have this pattern, oldest first.
//
// A mob's member may be in thousands of groups, and a target may have as many. So this leapfrogs
// through the two lists, and reads neither whole. A scan adds a pattern's groups one after another,
// so one leap passes them all.
fn Groups.groups_with(self, member: Str, pattern: Pattern) -> List<Text> {
  claim every id: Text {
    result.has(id) == (@suspects.has((id, member)) and @groups.row(id)?.pattern == pattern)
  }

  var ids = List<Text>(), at = ""
  loop {
    invariant every id: Text {
      ids.has(id)
        == (id < at and @suspects.has((id, member)) and @groups.row(id)?.pattern == pattern)
    }

    if @suspects.has((at, member)) and @groups.get(at)?.pattern == pattern { ids.push(at) }
    own = @next_group_of(member, at) else return ids
    at = @first_group_with(pattern, own) else return ids
  }
}

fn Groups.next_group_of(self, member: Str, after: Str) -> Text? {
  claim if result is some(id) { after < id }
  claim every id: Text {
    if after < id and @suspects.has((id, member)) { result is some(next) and next <= id }
  }

  found = @suspects.all_by(it => it.place).after((member, after)).through(member).limit(1).keys()
  if found.is_empty() { return none }
  next = copy found[0].0

  // A proof knows which rows that walk has, but not that its limit keeps the first.
  if not @has_no_group_between(member, after, next) { panic("a walk goes in order") }
  next
}

fn Groups.has_no_group_between(self, member: Str, low: Str, high: Str) -> Bool {
  claim if result {
    every id: Text { not (@suspects.has((id, member)) and low < id and id < high) }
  }

  @suspects
    .all_by(it => it.place)
    .after((member, low))
    .before((member, high))
    .limit(1)
    .keys()
    .is_empty()
}

fn Groups.first_group_with(self, pattern: Pattern, from: Str) -> Text? {
  claim if result is some(id) { @groups.row(id)?.pattern == pattern and from <= id }
  claim every id: Text {
    if from <= id and @groups.row(id)?.pattern == pattern { result is some(first) and first <= id }
  }

  copy @groups
    .all_with_key(it => it.pattern, pattern_key(pattern))
    .from(from)
    .limit(1)
    .keys()
    .first()
}

// ## Cleaning up

// These two remove up to `limit` rows of each table, and return whether there may be more. So a
// cleanup seldom takes more steps for someone who is suspected.
pub fn Groups.forget_review(edit self, review: Str, limit: Int) -> Bool {
  claim identical(@groups, old @groups) and identical(@suspects, old @suspects)
  claim @is_same_change(old self)
  claim every key: MarkKey {
    identical(@marks.row(key), (old @marks).row(key))
      or (@marks.row(key) is none and key.0 == review)
  }

  marks = @marks.all().under(review).limit(limit).keys()
  for key in marks { @marks.remove(key) }

  marks.size == limit
}

pub fn Groups.forget_member(edit self, member: Str, limit: Int) -> Bool {
  claim identical(@groups, old @groups) and @is_same_change(old self)
  claim every key: MarkKey {
    identical(@marks.row(key), (old @marks).row(key))
      or (@marks.row(key) is none and key.1 == member)
  }

  claim every key: (Text, Text) {
    identical(@suspects.row(key), (old @suspects).row(key))
      or (@suspects.row(key) is none and key.1 == member)
  }

  marks = @marks.all_with_key(it => it.voter, member).limit(limit).keys()
  for key in marks { @marks.remove(key) }

  suspects = @suspects.all_with_key(it => it.member, member).limit(limit).keys()
  for key in suspects { @suspects.remove(key) }

  marks.size == limit or suspects.size == limit
}
