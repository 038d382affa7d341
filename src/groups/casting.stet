// The first way that a vote goes to a group: a confirmed group takes it as it's cast.
part of groups

// Gives each free vote that one change cast to the oldest confirmed group that covers it. It
// returns nothing and can't fail, so the change's reply can't come to depend on the groups.
pub fn Groups.take_cast_votes(edit self, old_library: Library, library: Library) fails nothing {
  claim identical(@groups, old @groups) and identical(@suspects, old @suspects)
  claim @is_same_change(old self) and @adds_cast_marks(old self, old_library, library)
  claim if library.is_same_change(old_library) {
    every key: VoteKey { @is_dealt_with(old_library, library, key) }
  }

  keys = changed_keys(library.votes, old_library.votes).keys()
  for done, key in keys {
    invariant @adds_cast_marks(old self, old_library, library)
    invariant every it in keys[..done] { @is_dealt_with(old_library, library, it) }

    vote = library.standing_vote(key) else continue
    if not is_cast(old_library, library, key) or @marks.has(mark_key(vote)) { continue }
    group = @confirmed_group_for(vote) else continue
    @marks.insert(mark_key(vote), Mark { group, vote })
  }
}

// Repeating a vote leaves its row as it was, so that isn't casting it.
fn is_cast(old_library: Library, library: Library, key: VoteKey) -> Bool {
  library.votes.get(key) is some(vote) and old_library.votes.get(key) != vote
}

spec fn Groups.adds_cast_marks(
  self,
  earlier: Groups,
  old_library: Library,
  library: Library,
) -> Bool {
  every key: MarkKey {
    identical(@marks.row(key), earlier.marks.row(key))
      or (not earlier.marks.has(key)
        and is_cast(old_library, library, (key.0, key.1))
        and @marks.row(key) is some(mark)
        and earlier.is_covered_mark(key, mark, library)
        and earlier.is_confirmed_for(mark.group, mark.vote))
  }
}

// If the vote was cast, it now belongs to a group, or no confirmed one covers it.
spec fn Groups.is_dealt_with(self, old_library: Library, library: Library, key: VoteKey) -> Bool {
  vote = library.standing_vote(key) else return true
  not is_cast(old_library, library, key) or @marks.has(mark_key(vote)) or @is_unconfirmed(vote)
}
