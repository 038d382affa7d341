// What every change to the groups has to satisfy. `State.rules` enforces these.
part of groups

// A group starts out suspected, and is never removed.
pub fn Groups.has_fair_verdicts(self, before: Groups, tx: Tx) -> Bool {
  @groups.all_changes(before.groups, (id, old_group, new_group) => {
    now = new_group else return false
    was = old_group else return now.status is :suspected
    now.status == was.status
      or (access.moderates(tx.role) and not before.involves(id, was, tx.user_id))
  })
}

// Otherwise someone could shed their part in a group and then decide on it, or be covered by a
// verdict from a moderator who never saw them.
pub fn Groups.keeps_members(self, before: Groups, tx: Tx) -> Bool {
  same_groups = @groups.all_changes(before.groups, (_, old_group, new_group) => {
    was = old_group else return true
    new_group is some(now) and now.pattern == was.pattern and now.size >= was.size
  })

  same_groups and @suspects.all_changes(before.suspects, ((id, member), old_row, new_row) => {
    if new_row is none { return is_leaving(member, tx) }
    now = @groups.get(id) else return false
    is_revised = before.groups.get(id)?.revision != now.revision
    now.status is :suspected and (old_row is not none or is_revised)
  })
}

// A group is opened by a moderator with no part in it, and its opening stays as it was written.
pub fn Groups.has_fair_openings(self, before: Groups, tx: Tx) -> Bool {
  @groups.all_changes(before.groups, (id, old_group, new_group) => {
    now = new_group else return true
    if old_group is some(was) { return now.opening == was.opening }
    opening = now.opening else return true
    access.moderates(tx.role)
      and opening.moderator == tx.user_id
      and not @involves(id, now, tx.user_id)
  })
}

// An opened group has just the members who were named, and gets no votes while it's cleared.
pub fn Groups.limits_opened_groups(self, before: Groups) -> Bool {
  same_members = @suspects.all_changes(before.suspects, ((id, _), _, new_row) => {
    new_row is none or before.groups.get(id)?.opening is none
  })

  same_members and @marks.all_changes(before.marks, (_, old_mark, new_mark) => {
    mark = new_mark else return true
    group = before.groups.get(mark.group) else return true
    old_mark is not none or group.opening is none or group.status is not :cleared
  })
}

// A mark lasts as long as its review and its voter. Otherwise a discount could be shed, or another
// group could take over a cleared group's votes and discount them again.
pub fn Groups.keeps_marks(self, before: Groups, library: Library, tx: Tx) -> Bool {
  @marks.all_changes(before.marks, ((review, voter, _), old_mark, new_mark) => {
    was = old_mark else return true
    if new_mark is some(now) { return now.group == was.group }
    not library.reviews.has(review)
      or (is_leaving(voter, tx) and not library.votes.has((review, voter)))
  })
}

// Whether this change is cleaning up after the member, whose account has gone.
fn is_leaving(member: Str, tx: Tx) -> Bool {
  member == tx.user_id and tx.members.get(member) is none
}

// A group's discount reaches only votes that it covers.
pub fn Groups.marks_only_covered_votes(self, before: Groups, library: Library) -> Bool {
  @marks.all_changes(before.marks, (key, _, new_mark) => {
    @is_covered_mark(key, new_mark else return true, library)
  })
}

// Whether the mark is under its vote's key, that vote stands, and the mark's group covers it.
fn Groups.is_covered_mark(self, key: MarkKey, mark: Mark, library: Library) -> Bool {
  (review, voter, opinion) = key
  vote = mark.vote
  (vote.review == review and vote.voter == voter and vote.opinion.name == opinion)
    and library.votes.get((review, voter))?.opinion == vote.opinion
    and library.reviews.get(review)?.reviewer == vote.reviewer
    and @covers(mark.group, vote)
}

// A vote that a confirmed group covers goes to a confirmed group. The one exception is a vote from
// before each such group's `since`, which an opened, suspected group may collect.
pub fn Groups.honors_confirmations(self, before: Groups) -> Bool {
  @marks.all_changes(before.marks, (_, old_mark, new_mark) => {
    mark = new_mark else return true
    old_mark is not none
      or before.groups.get(mark.group)?.status == :confirmed
      or before.confirmed_group_for(mark.vote) is none
      or before.is_left_to(mark.group, mark.vote)
  })
}

// Whether the group collects the vote, and no confirmed group does.
fn Groups.is_left_to(self, id: Str, vote: VoteDetails) -> Bool {
  claim result == (@collects(id, vote) and @is_uncollected(vote))

  others = @groups_that_may_cover(vote)
  @collects(id, vote)
    and not others.any(it => @group(it).status is :confirmed and @collects(it, vote))
}

// A free vote that's cast while a confirmed group covers it goes to such a group in the same
// change.
pub fn Groups.holds_cast_votes(
  self,
  before: Groups,
  old_library: Library,
  library: Library,
) -> Bool {
  library.votes.all_changes(old_library.votes, (key, _, _) => {
    vote = library.standing_vote(key) else return true
    not is_cast(old_library, library, key)
      or before.marks.has(mark_key(vote))
      or @confirmed_group_for(vote) is none
      or (@marks.get(mark_key(vote)) is some(mark)
        and @groups.get(mark.group)?.status == :confirmed)
  })
}

// What's true of all the rows at once. `State.rules` has the proof that every change keeps it so.
pub spec fn Groups.is_valid(self) -> Bool { has_right_keys(@marks) }

spec fn has_right_keys(marks: MarkTable) -> Bool {
  every key: MarkKey {
    if marks.row(key) is some(mark) {
      key.0 == mark.vote.review and key.1 == mark.vote.voter and key.2 == mark.vote.opinion.name
    }
  }
}
