// What a search for groups finds.
import json { Json }
import ./library { Opinion, VoteDetails }

pub type Pattern = ring | pile_on(target: Text, opinion: Opinion)

// Why one member is suspected. For a pile-on, an outsider is anyone but its target. In an opened
// group, `to_outsiders` is the votes that the group doesn't cover.
pub data Evidence {
  votes_examined: Int,
  to_outsiders: Int,

  // For a ring: how many members they trade with, and how many of their votes would have gone to
  // anyone else by chance.
  partners: Int? = none,
  expected_to_outsiders: Int? = none,
}

pub Evidence is Json

// A pattern that a search found, with its members and their coordinated votes.
pub data Finding { pattern: Pattern, members: Map<Text, Evidence>, votes: List<VoteDetails> }
