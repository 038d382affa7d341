# Notes

## Open questions
- **How much may the order give away?** The spec wants exact raw counts and a discounted ranking, so
  a reader who compares the two can tell that a review has discounted votes, and may guess at its
  author. One who votes and watches the order can narrow down by how much. We show no score, voter,
  group or verdict, and accept that much.
- **Does "descend on a target" include voting someone down?** We take it to, so a vote says either
  helpful or unhelpful, and a group is discounted whichever way it pushes.
- **Does the discount wait for a moderator?** We take it not to, since clearing "restores" scores.
  It starts when a group is found, and confirming makes it total.
- **Should a small genre be able to lead the site's front page?** Friends who have a genre to
  themselves may all vote for each other unsuspected (rule 7), and their votes count everywhere. So
  that they can't invent such a genre, only moderators add books. But anyone may move into one:
  19 new accounts that each write a review there can then vote together, either way, unsuspected.
- **Should the scan look harder for rings?** It misses 30 friends who vote for each other's two reviews,
  and five who bury their traded reviews among hundreds of their own. Lower thresholds would suspect
  more honest members, and we have no real votes to tune them on.

## Rules that must always hold
1. The vote counts that I see are exact. Each member has one vote on a review, and none on their own.
2. If my group is discounted, my other votes still count in full, and so do everyone else's.
3. No review disappears because of a discount. Only I can remove my review, or change my vote.
4. For as long as we're cleared, every score is exactly what it would have been had the scans passed
   over our group's votes, so that it was never suspected. Those votes count in full, even one that
   a second pattern would otherwise have discounted. Any other group keeps its discount on its own
   votes, which may include others of ours, and we still count toward its size.
5. Nobody but a moderator is told that I'm suspected.
6. Only a moderator with no part in a group can confirm or clear it.
7. We aren't suspected just for being the only reviewers in a small genre. With up to 20 of us, we may
   vote for all of each other's reviews, at any pace, with one limit: once a vote of mine there is 72
   hours old, a colleague whom I've still left for later can count as passed over. Reviews written
   after we voted aren't held against us, and nor is going quiet. The allowance stops at its readers:
   five who vote on a review within an hour, and give its reviewer two thirds of their votes, are
   suspected even if she's the genre's only one. Nor does it cover voting one of us down again and again.
8. No clearing shelters a newly found vote that a confirmed group covers.
9. Every list is in the order of its exact scores at that moment, and a full list has the best reviews.
   The order never lags behind a vote, a withdrawal, a deletion or a verdict.

## Other rules
- The front page has no age limit: it ranks every review. It takes at most 50 ms beside a ring of 45
  with a million votes, whether that's suspected, confirmed or cleared.
- A member reviews a book once. A review can't be edited, and deleting it deletes its votes. Books
  can't be edited or removed.
- A review has up to 10,000 characters, and a title or an author 300. A member may have 5,000 reviews
  and 100,000 votes.
- Repeating a vote keeps its time. Changing it, or withdrawing and casting it again, gives it a new one.
- A vote's reply is the review as it is just afterward, or 404 if it has gone. A repeat with the same
  `idempotency-key` isn't cast again, and gets the review as it is by then.
- A member who leaves takes their reviews, votes and evidence with them, within moments. Their
  groups keep their size, so nobody else's discount changes.
- A vote is discounted only once a scan has found it, even in a confirmed group. Someone who leaves
  during a scan isn't added to a group, and that scan marks no ring vote for them and none of theirs.
- A coordinated vote stays so if it's withdrawn and cast again. The opposite vote counts in full.
- A vote stays in the first group that it goes to, and rings are recorded before pile-ons. So a
  cleared vote counts in full even if it fits a second pattern too, or a group that's confirmed later.
- A group stays suspected until a moderator decides, even if its members mend their ways or the
  evidence grows older than 90 days. Until then, later scans may add members to it.
- A verdict can be changed, and never expires. It also covers what later scans find among the same
  members, against the same target if it's a pile-on. Votes that involve anyone new form a new
  suspected group, which lists the old members too.
- A newly found vote goes to the oldest confirmed group that covers it, whether it was found in a ring
  or a pile-on. Failing that, it goes to the oldest cleared one of the pattern that it was found in.
- A member's evidence is as of the last scan that added votes while the group was suspected.
- The admin may leave like anyone else. To get another, start the server with a new `ADMIN_NAME`.
- A moderator sees every group, even one that they're in or the target of, but can't decide on that one.
