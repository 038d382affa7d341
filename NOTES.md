# Notes

## Open questions
- **How much may the order give away?** The spec wants exact raw counts and a discounted ranking, so
  a reader who compares the two can tell that a review has discounted votes, and may guess at its
  author. We show no score, voter, group or verdict, and accept that much.
- **Does "descend on a target" include voting someone down?** We take it to, so a vote says either
  helpful or unhelpful, and a group is discounted whichever way it pushes.
- **Does the discount wait for a moderator?** We take it not to, since clearing "restores" scores.
  It starts when a group is found, and confirming makes it total.

## Rules that must always hold
1. The vote counts that I see are exact. Each member has one vote on a review, and none on their own.
2. If my group is discounted, my other votes still count in full, and so do everyone else's.
3. No review disappears because of a discount. Only I can remove my review, or change my vote.
4. Once we're cleared, every score is exactly what it would have been had we never been suspected.
5. No reader is told that I'm suspected, and neither am I.
6. Only a moderator with no part in a group can confirm or clear it.
7. We aren't suspected just for being the only people in a small genre.
