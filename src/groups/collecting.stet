// The second way that a vote goes to a group: a scan gives confirmed and opened groups the free
// votes that they cover, with or without a pattern.
part of groups

// Whether scans give the group the free votes that it covers, with or without a pattern.
fn Group.is_collecting(self) -> Bool {
  @status is :confirmed or (@status is :suspected and @opening is not none)
}

// It collects only those that were cast from its `since` on, or from when a scan found it.
fn Group.collects(self, cast_at: Moment) -> Bool {
  claim result == match (@status, @opening) {
    (:cleared, _) | (:suspected, none) => false
    (:confirmed, none) => @found_at <= cast_at
    (_, some(opening)) => opening.since <= cast_at
  }

  @is_collecting() and (@opening?.since else @found_at) <= cast_at
}

// Returns the free votes that `collect` would give to a group.
pub fn Groups.to_collect(self, recent: Activity) -> List<VoteKey> {
  is_watched =
    recent.members.map(member => @all_groups_of(member).any(id => @group(id).is_collecting()))

  recent.ballots.filter_map(ballot => {
    if not is_watched[ballot.voter] { return none }
    vote = recent.vote(ballot)
    if @marks.has(mark_key(vote)) or @collector_for(vote) is none { return none }
    (copy vote.review, copy vote.voter)
  })
}

// Gives each of these votes, if it's still free, to the group that collects it now.
pub fn Groups.collect(edit self, library: Library, keys: [VoteKey]) {
  claim identical(@groups, old @groups) and identical(@suspects, old @suspects)
  claim @is_same_change(old self) and @adds_collected_marks(old self, library)

  for key in keys {
    vote = library.standing_vote(key) else continue
    if @marks.has(mark_key(vote)) { continue }
    group = @collector_for(vote) else continue
    @marks.insert(mark_key(vote), Mark { group, vote })
  }
}

spec fn Groups.adds_collected_marks(self, earlier: Groups, library: Library) -> Bool {
  every key: MarkKey {
    identical(@marks.row(key), earlier.marks.row(key))
      or (not earlier.marks.has(key)
        and @marks.row(key) is some(mark)
        and earlier.is_covered_mark(key, mark, library)
        and earlier.is_collector_for(mark.group, mark.vote))
  }
}

// The group covers and collects the vote, and it's confirmed if any that does so is.
spec fn Groups.is_collector_for(self, id: Str, vote: VoteDetails) -> Bool {
  @collects(id, vote) and (@groups.row(id)?.status == :confirmed or @is_uncollected(vote))
}

// No confirmed group covers and collects the vote.
spec fn Groups.is_uncollected(self, vote: VoteDetails) -> Bool {
  every id: Text {
    not (@groups.row(id)?.status == :confirmed and @collects(id, vote))
  }
}

fn Groups.collects(self, id: Str, vote: VoteDetails) -> Bool {
  @groups.get(id) is some(group) and group.collects(vote.cast_at) and @covers(id, vote)
}

// Of the groups that cover the vote and collect it, returns the oldest confirmed one, or else the
// oldest.
fn Groups.collector_for(self, vote: VoteDetails) -> Text? {
  claim if result is some(id) { @is_collector_for(id, vote) }
  claim result is not none or every id: Text { not @collects(id, vote) }

  ids = @groups_that_may_cover(vote).filter(id => @collects(id, vote))
  copy (ids.first_where(id => @group(id).status is :confirmed) else ids.first())
}
