// Confirming or clearing a group.
part of groups

// A verdict can be changed. It edits only the group's own row, which is all that scores depend on.
pub fn Groups.decide(edit self, tx: Tx, id: Str, verdict: Verdict, revision_seen: Int) {
  // Any moderator with no part in the group can decide on it as they saw it, and nobody else can.
  claim succeeds
    == (tx.role >= 1
      and (old @groups).row(id) is some(was)
      and was.revision == revision_seen
      and not (old @suspects).has((id, tx.user_id))
      and not (was.pattern is :pile_on(target, _) and target == tx.user_id))

  claim if succeeds { @groups.row(id)?.status == verdict }
  claim @groups.differs_only_at(old @groups, id) and identical(@marks, old @marks)

  // So a moderator who hasn't seen this verdict can't overwrite it.
  claim if succeeds {
    @groups.row(id) is some(now) and now.revision > revision_seen
  }

  access.require_moderator(tx)
  group = error.found(@groups.get(id))
  if @involves(id, group, tx.user_id) { fail error.forbidden(code: "conflict_of_interest") }
  if group.revision != revision_seen { fail error.conflict(code: "group_changed") }
  @groups.put(id, Group {
    ..group,
    status: verdict,
    revision: group.revision + 1,
    last_decision: Decision { moderator: tx.user_id, at: tx.now },
  })
}
