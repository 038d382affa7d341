// The third way that a vote goes to a group: a scan finds it in a pattern while it's still free.
part of groups

// Whether the vote is still there, and isn't yet any group's.
pub fn Groups.is_news(self, library: Library, vote: VoteDetails) -> Bool {
  not @marks.has(mark_key(vote)) and library.is_standing(vote)
}

// Records them in order, so a vote that two of them have goes to the first.
pub fn Groups.record_all(edit self, edit tx: Tx, library: Library, findings: [Finding]) {
  claim @has_marks_of(old self)
  claim @adds_covered_marks(old self, library)
  claim @has_members_of(old self) and @grows_while_suspected(old self)
  claim @adds_honored_marks(old self) and @is_same_change(old self)

  for finding in findings {
    invariant @has_marks_of(old self) and @adds_covered_marks(old self, library)

    @record(edit tx, library, finding)
  }
}

// Marks a finding's votes. Any that a verdict covers go to that group, so a cleared group isn't
// suspected again for carrying on. The rest go to a suspected group.
fn Groups.record(edit self, edit tx: Tx, library: Library, finding: Finding) {
  claim @has_marks_of(old self)
  claim @adds_covered_marks(old self, library)
  claim @has_members_of(old self) and @grows_while_suspected(old self)
  claim @adds_honored_marks(old self) and @is_same_change(old self)

  if finding.members.size < 2 { return }  // The others have left since the scan began.

  var undecided = List<VoteDetails>()
  news = finding.votes.filter(vote => @is_news(library, vote) and fits(vote, finding, library))
  for vote in news {
    invariant @adds_covered_marks(old self, library)
    invariant every it in undecided { fits(it, finding, library) and library.is_standing(it) }
    invariant @adds_honored_marks(old self)
    invariant every it in undecided { (old self).is_unconfirmed(it) }

    match @decided_group_for(finding.pattern, vote) {
      some(group) => @marks.insert(mark_key(vote), Mark { group, vote })
      none => undecided.push(vote)
    }
  }

  if undecided.is_empty() { return }
  group = @suspect_members(edit tx, finding)
  for vote in undecided {
    invariant @adds_covered_marks(old self, library) and @adds_honored_marks(old self)

    @marks.insert(mark_key(vote), Mark { group, vote })
  }
}

spec fn Groups.adds_covered_marks(self, earlier: Groups, library: Library) -> Bool {
  every key: MarkKey {
    if @marks.row(key) is some(mark) {
      identical(earlier.marks.row(key), some(mark)) or @is_covered_mark(key, mark, library)
    }
  }
}

spec fn Groups.adds_honored_marks(self, earlier: Groups) -> Bool {
  every key: MarkKey {
    if @marks.row(key) is some(mark) {
      earlier.marks.has(key)
        or earlier.is_confirmed_for(mark.group, mark.vote)
        or (earlier.is_unconfirmed(mark.vote) and not earlier.is_opened(mark.group))
    }
  }
}

spec fn Groups.is_opened(self, id: Str) -> Bool {
  @groups.row(id) is some(group) and group.opening is not none
}

// A search only proposes votes, and this decides. It leaves out those by or for a member who has
// left since the scan began, which stand until they're cleaned up.
fn fits(vote: VoteDetails, finding: Finding, library: Library) -> Bool {
  is_aimed = match finding.pattern {
    :ring => vote.opinion is :helpful and finding.members.has(vote.reviewer)
    :pile_on(target, opinion) => vote.opinion == opinion and vote.reviewer == target
  }

  is_aimed
    and finding.members.has(vote.voter)
    and library.reviews.get(vote.review)?.reviewer == vote.reviewer
}

spec fn Groups.has_marks_of(self, earlier: Groups) -> Bool {
  every key: MarkKey {
    if earlier.marks.row(key) is some(mark) { @marks.row(key)?.group == mark.group }
  }
}

spec fn Groups.has_members_of(self, earlier: Groups) -> Bool {
  (every key: (Text, Text) {
    if earlier.suspects.has(key) { @suspects.has(key) }
  })
    and every id: Text {
      if earlier.groups.row(id) is some(group) { @groups.row(id)?.pattern == group.pattern }
    }
}

// No verdict or opening has changed, and only a found, suspected group has gained members.
spec fn Groups.grows_while_suspected(self, earlier: Groups) -> Bool {
  (every id: Text {
    if earlier.groups.row(id) is some(was) {
      @groups.row(id) is some(now)
        and now.size >= was.size
        and now.revision >= was.revision
        and now.status == was.status
    } else {
      @groups.row(id) is none or @groups.row(id)?.status == :suspected
    }
  })
    and (every id: Text { @groups.row(id)?.opening == earlier.groups.row(id)?.opening })
    and every key: (Text, Text) {
      identical(@suspects.row(key), earlier.suspects.row(key))
        or (@groups.row(key.0) is some(now)
          and now.opening is none
          and now.status is :suspected
          and (earlier.suspects.has(key) or earlier.groups.row(key.0)?.revision != now.revision))
    }
}

// A verdict covers only the members whom the moderator saw. A confirmation outranks a clearing.
fn Groups.decided_group_for(self, pattern: Pattern, vote: VoteDetails) -> Text? {
  @confirmed_group_for(vote) else @cleared_group_for(pattern, vote)
}

fn Groups.cleared_group_for(self, pattern: Pattern, vote: VoteDetails) -> Text? {
  claim if result is some(id) { @covers(id, vote) and not @is_opened(id) }

  ids = @found_groups_of(vote.voter, pattern)
  copy ids.first_where(id => @group(id).status is :cleared and @covers(id, vote))
}

// Adds the finding's members to the oldest found, suspected group that has one of them, or to a
// new one. Returns that group's id.
fn Groups.suspect_members(edit self, edit tx: Tx, finding: Finding) -> Text {
  claim @groups.row(result)?.pattern == finding.pattern and not (old self).is_opened(result)
  claim every member, _ in finding.members { @suspects.has((result, member)) }
  claim @has_members_of(old self) and identical(@marks, old @marks)
  claim @grows_while_suspected(old self)

  related = finding.members.keys().flat_map(member => @found_groups_of(member, finding.pattern))
  var id = ""
  if related.filter(it => @group(it).status is :suspected).min() is some(oldest) {
    id = oldest
    joining = finding.members.count((member, _) => not @suspects.has((id, member)))
    group = @group(id)
    if joining > 0 {
      @groups.put(id, Group { ..group, size: group.size + joining, revision: group.revision + 1 })
    }
  } else {
    id = tx.new_id()
    @groups.insert(id, Group {
      pattern: finding.pattern,
      size: finding.members.size,
      found_at: tx.now,
    })
  }

  for member, evidence in finding.members {
    if @suspects.get((id, member)) != evidence { @suspects.put((id, member), evidence) }
  }

  id
}
