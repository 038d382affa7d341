// Finding a member's groups, and those that cover a vote. A lookup with "may" in its name can
// return other groups too, so its caller has to test each one.
part of groups

// Returns the member's groups, oldest first.
fn Groups.all_groups_of(self, member: Str) -> List<Text> {
  claim every id: Text { result.has(id) == @suspects.has((id, member)) }

  @suspects.all_with_key(it => it.member, member).keys().map(key => copy key.0)
}

// Returns the member's groups that a scan found in this pattern, oldest first.
fn Groups.found_groups_of(self, member: Str, pattern: Pattern) -> List<Text> {
  claim every id in result {
    @suspects.has((id, member))
      and @groups.row(id)?.pattern == pattern
      and @groups.row(id)?.opening is none
  }

  @groups_that_may_match(member, [pattern])
    .filter(id => @group(id).pattern == pattern and @group(id).opening is none)
}

// Returns the oldest confirmed group that covers the vote. Its pattern needn't be the finding's, or
// a cleared ring would shelter a confirmed pile-on's votes, since rings are recorded first.
fn Groups.confirmed_group_for(self, vote: VoteDetails) -> Text? {
  claim if result is some(id) { @is_confirmed_for(id, vote) }
  claim result is not none or @is_unconfirmed(vote)

  ids = @groups_that_may_cover(vote)
  copy ids.first_where(id => @group(id).status is :confirmed and @covers(id, vote))
}

spec fn Groups.is_confirmed_for(self, id: Str, vote: VoteDetails) -> Bool {
  @groups.row(id)?.status == :confirmed and @covers(id, vote)
}

spec fn Groups.is_unconfirmed(self, vote: VoteDetails) -> Bool {
  every id: Text { not @is_confirmed_for(id, vote) }
}

// Returns some of its voter's groups, oldest first, including all that cover the vote.
fn Groups.groups_that_may_cover(self, vote: VoteDetails) -> List<Text> {
  claim every id: Text {
    if @covers(id, vote) { result.has(id) }
  }

  @groups_that_may_match(vote.voter, [:ring, :pile_on(vote.reviewer, vote.opinion)])
}

// Up to this many, it's quicker to read all of a member's groups than to search among them.
const few_groups = 4

// Returns some of the member's groups, oldest first, including all that have one of these patterns.
fn Groups.groups_that_may_match(self, member: Str, patterns: [Pattern]) -> List<Text> {
  claim every id in result { @suspects.has((id, member)) }
  claim every id: Text {
    if @suspects.has((id, member))
        and @groups.row(id) is some(group)
        and patterns.has(group.pattern) {
      result.has(id)
    }
  }

  first_few = @suspects.all_with_key(it => it.member, member).limit(few_groups + 1).keys()
  if first_few.size <= few_groups { return first_few.map(key => copy key.0) }
  patterns.flat_map(pattern => @groups_that_match(member, pattern)).sorted()
}

// Returns the member's groups that have this pattern, oldest first.
//
// A mob's member may be in thousands of groups, and a target may have as many. So this leapfrogs
// through the two lists, and reads neither whole. A scan adds a pattern's groups one after another,
// so one leap passes them all.
fn Groups.groups_that_match(self, member: Str, pattern: Pattern) -> List<Text> {
  claim every id: Text {
    result.has(id) == (@suspects.has((id, member)) and @groups.row(id)?.pattern == pattern)
  }

  var ids = List<Text>(), at = ""
  loop {
    invariant every id: Text {
      ids.has(id)
        == (id < at and @suspects.has((id, member)) and @groups.row(id)?.pattern == pattern)
    }

    if @suspects.has((at, member)) and @groups.get(at)?.pattern == pattern { ids.push(at) }
    own = @next_group_of(member, at) else return ids
    at = @first_group_with(pattern, own) else return ids
  }
}

fn Groups.next_group_of(self, member: Str, after: Str) -> Text? {
  claim if result is some(id) { after < id }
  claim every id: Text {
    if after < id and @suspects.has((id, member)) { result is some(next) and next <= id }
  }

  found = @suspects.all_by(it => it.place).after((member, after)).through(member).limit(1).keys()
  if found.is_empty() { return none }
  next = copy found[0].0

  // A proof knows which rows that walk has, but not that its limit keeps the first.
  if not @has_no_group_between(member, after, next) { panic("a walk goes in order") }
  next
}

fn Groups.has_no_group_between(self, member: Str, low: Str, high: Str) -> Bool {
  claim if result {
    every id: Text { not (@suspects.has((id, member)) and low < id and id < high) }
  }

  @suspects
    .all_by(it => it.place)
    .after((member, low))
    .before((member, high))
    .limit(1)
    .keys()
    .is_empty()
}

fn Groups.first_group_with(self, pattern: Pattern, from: Str) -> Text? {
  claim if result is some(id) { @groups.row(id)?.pattern == pattern and from <= id }
  claim every id: Text {
    if from <= id and @groups.row(id)?.pattern == pattern { result is some(first) and first <= id }
  }

  copy @groups
    .all_with_key(it => it.pattern, pattern_key(pattern))
    .from(from)
    .limit(1)
    .keys()
    .first()
}
