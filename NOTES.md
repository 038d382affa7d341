# Notes

## Open questions
None.

## Rules that must always hold
1. The vote counts that I see are exact. Each member has one vote on a review, and none on their own.
2. If my group is discounted, my other votes still count in full, and so do everyone else's.
3. No review disappears because of a discount. Only I can remove my review, or change my vote.
4. For as long as we're cleared, every score is exactly what it would have been had the scans passed
   over our group's votes, so that it was never suspected. Those votes count in full, even one that
   a second pattern would otherwise have discounted. Any other group keeps its discount on its own
   votes, which may include others of ours, and we still count toward its size.
5. Nobody but a moderator is told that I'm suspected, though the order of a list may hint at it.
6. Only a moderator with no part in a group can confirm or clear it.
7. We aren't suspected just for being the only reviewers in a small genre. With up to 20 of us, we may
   vote for all of each other's reviews, at any pace, with one limit: once a vote of mine there is 72
   hours old, a colleague whom I've still left for later can count as passed over. Reviews written
   after we voted aren't held against us, and nor is going quiet. The allowance stops at its readers:
   five who vote on a review within an hour, and give its reviewer two thirds of their votes, are
   suspected even if she's the genre's only one. Nor does it cover voting one of us down again and again.
8. No clearing shelters a newly found vote that a confirmed group covers.
9. Every list is in the order of its exact scores at that moment, and a full list has the best reviews.
   The order never lags behind a vote, a withdrawal, a deletion or a verdict.

## Other rules
- The front page has no age limit: it ranks every review. It takes at most 50 ms beside a ring of 45
  with a million votes, whether that's suspected, confirmed or cleared.
- Readers see no score, voter, group or verdict. But one who compares the order with the raw counts
  can tell that a review has discounted votes, and by voting can narrow down by how much.
- A small genre's votes count on the site's front page, so its reviewers may lead that unsuspected.
  Anyone may move into such a genre: 19 new accounts that each review there can then vote together.
- A member reviews a book once. A review can't be edited, and deleting it deletes its votes. Books
  can't be edited or removed.
- A review has up to 10,000 characters, and a title or an author 300. A member may have 5,000 reviews
  and 100,000 votes.
- Repeating a vote keeps its time. Changing it, or withdrawing and casting it again, gives it a new one.
- A vote's reply is the review as it is just afterward, or 404 if it has gone. A repeat with the same
  `idempotency-key` isn't cast again, and gets the review as it is by then.
- A member who leaves takes their reviews, votes and evidence with them, within moments. Their
  groups keep their size, so nobody else's discount changes.
- Voting someone down counts as descending on them, so a group is discounted whichever way it pushes.
- The discount starts at suspicion, without waiting for a moderator.
- A vote is discounted only once a scan has found it, even in a confirmed group. Someone who leaves
  during a scan isn't added to a group, and that scan marks no ring vote for them and none of theirs.
- A coordinated vote stays so if it's withdrawn and cast again. The opposite vote counts in full.
- A vote stays in the first group that it goes to, and rings are recorded before pile-ons. So a
  cleared vote counts in full even if it fits a second pattern too, or a group that's confirmed later.
- A group stays suspected until a moderator decides, even if its members mend their ways or the
  evidence grows older than 90 days. Until then, later scans may add members to it.
- A verdict can be changed, and never expires. It also covers what later scans find among the same
  members, against the same target if it's a pile-on. Votes that involve anyone new form a new
  suspected group, which lists the old members too.
- A newly found vote goes to the oldest confirmed group that covers it, whether it was found in a ring
  or a pile-on. Failing that, it goes to the oldest cleared one of the pattern that it was found in.
- A member's evidence is as of the last scan that added votes while the group was suspected.
- The admin may leave like anyone else. To get another, start the server with a new `ADMIN_NAME`.
- A moderator sees every group, even one that they're in or the target of, but can't decide on that one.
