// Removing what a deleted review or a departed member leaves in the groups' tables.
part of groups

// These two remove up to `limit` rows of each table, and return whether there may be more. So a
// cleanup seldom takes more steps for someone who is suspected.
pub fn Groups.forget_review(edit self, review: Str, limit: Int) -> Bool {
  claim identical(@groups, old @groups) and identical(@suspects, old @suspects)
  claim @is_same_change(old self)
  claim every key: MarkKey {
    identical(@marks.row(key), (old @marks).row(key))
      or (@marks.row(key) is none and key.0 == review)
  }

  marks = @marks.all().under(review).limit(limit).keys()
  for key in marks { @marks.remove(key) }

  marks.size == limit
}

pub fn Groups.forget_member(edit self, member: Str, limit: Int) -> Bool {
  claim identical(@groups, old @groups) and @is_same_change(old self)
  claim every key: MarkKey {
    identical(@marks.row(key), (old @marks).row(key))
      or (@marks.row(key) is none and key.1 == member)
  }

  claim every key: (Text, Text) {
    identical(@suspects.row(key), (old @suspects).row(key))
      or (@suspects.row(key) is none and key.1 == member)
  }

  marks = @marks.all_with_key(it => it.voter, member).limit(limit).keys()
  for key in marks { @marks.remove(key) }

  suspects = @suspects.all_with_key(it => it.member, member).limit(limit).keys()
  for key in suspects { @suspects.remove(key) }

  marks.size == limit or suspects.size == limit
}
