// Opening a group by hand.
part of groups

// Returns the new group's id. It has no votes until a scan collects them.
pub fn Groups.open(
  edit self,
  edit tx: Tx,
  pattern: Pattern,
  members: Roster,
  reason: Reason,
  since: Moment?,
) -> Text {
  claim identical(@marks, old @marks)
  claim if succeeds {
    not (old @groups).has(result) and @groups.differs_only_at(old @groups, result)
  }

  // The group is as it was asked for, and starts out suspected.
  claim if succeeds {
    @groups.row(result) is some(group)
      and group.pattern == pattern
      and group.size == members.size
      and group.status is :suspected
      and group.opening is some(opening)
      and opening.moderator == tx.user_id
      and opening.reason == reason
      and not @involves(result, group, tx.user_id)
  }

  claim if succeeds {
    tx.role >= 1 and every key: (Text, Text) {
      if key.0 == result and members.has(key.1) {
        @suspects.has(key)
      } else {
        identical(@suspects.row(key), (old @suspects).row(key))
      }
    }
  }

  access.require_moderator(tx)
  var named: List<Text> = copy members
  if pattern is :pile_on(target, _) {
    if members.has(target) {
      fail error.bad_request("the target can't be among the members")
    }

    named.push(target)
  }

  if named.any(member => tx.members.get(member) is none) {
    fail error.bad_request("everyone named has to be a present member")
  }

  // Changes are timed in whole milliseconds, so a finer time that has just passed would look later.
  earliest = tx.now - activity.lookback
  start = since.map(it => Moment.from_ms(it.ms())) else earliest
  opening = Opening { moderator: tx.user_id, reason, since: start }
  if not (earliest <= start <= tx.now) {
    fail error.bad_request("since has to be in the last 90 days")
  }

  (id, group) = (tx.new_id(), Group { pattern, size: members.size, found_at: tx.now, opening })
  @groups.insert(id, group)

  // These rows only say who is in it. Their evidence is counted when it's asked for.
  for member in members {
    @suspects.insert((id, member), Evidence { votes_examined: 0, to_outsiders: 0 })
  }

  // Failing undoes the whole change.
  if @involves(id, group, tx.user_id) { fail error.forbidden(code: "conflict_of_interest") }
  id
}
