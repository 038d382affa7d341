# Notes

## Rules that must always hold
1. The vote counts that I see are exact. Each member has one vote on a review, and none on their own.
2. A group never gets a vote that it doesn't cover. If my group is discounted, my other votes still
   count in full, and so do everyone else's.
3. No review disappears because of a discount. Only I can remove my review, or change my vote.
4. For as long as we're cleared, every score is exactly what it would have been had our group's votes
   been passed over, so that it was never suspected. Those votes count in full, even one that
   a second pattern would otherwise have discounted. Any other group keeps its discount on its own
   votes, which may include others of ours, and we still count toward its size.
5. Nobody but a moderator is told that I'm suspected, or how I voted, though the order of a list may
   hint at it. A vote's reply and the raw counts are as if there were no groups.
6. Only a moderator with no part in a group can open, confirm or clear it. Its opener may decide on it.
7. No scan suspects us just for being the only reviewers in a small genre. With up to 20 of us, we may
   vote for all of each other's reviews, at any pace, though a colleague whom I leave for over 72 hours
   can count as passed over. A vote that had this allowance never loses it because others arrive, books
   move or time passes. Reviews written after we voted aren't held against us, and nor is going quiet.
   README.md says where the allowance stops.
8. A confirmation sticks. A free vote that's cast while a confirmed group covers it goes to the oldest
   such group, and weighs nothing from its first moment, for as long as that group stays confirmed. Nor
   does any clearing shelter a free vote that a scan finds in a pattern, if a confirmed group covers it.
9. Every list is in the order of its exact scores at that moment, and a full list has the best reviews.
   The order never lags behind a vote, a withdrawal, a deletion, a verdict or a correction.
10. An opened group never gains a member, and gets no votes while it's cleared. Its reason stays as
    written, whoever leaves.
11. Only a moderator can correct a book. It keeps all of its reviews, and they keep their votes.
12. If nothing else happens, a scan after any corrections finds just what it would have found without them.
13. However many groups a scan finds, the site goes on taking writes.

## Other rules
- The front page has no age limit: it ranks every review. It takes at most 50 ms beside a ring of 45
  with a million votes, whether that's suspected, confirmed or cleared.
- A member reviews a book once, and deleting a review deletes its votes.
- A book can be corrected any number of times, however many reviews it has. A bad field gets 400 even if
  the book is unknown. Of two corrections at once, the one that's saved last stands whole.
- A genre's reviewers are counted just after each vote, so a vote on a dormant review brings in its
  reviewer first. One who reviews there later is counted too, so the 21st earns no allowance.
- A reader's vote earns the allowance later only if its genre was small both when it was cast and when
  the reader's review there was written, or revived by a vote. It needn't have been small in between.
  Such a review earns it even if a correction had already made them a reviewer.
- What came before a vote goes by the order of saving, even within a millisecond or if the clock is set
  back. Data from earlier releases is ordered by its times.
- Repeating a vote keeps its time. Changing it, or withdrawing and casting it again, gives it a new one.
- A coordinated vote stays so if it's withdrawn and cast again. The opposite vote counts in full.
- A vote's reply is the review as it is just afterward, or 404 if it has gone. A repeat with the same
  `idempotency-key` isn't cast again, and gets the review as it is by then.
- Logging out ends only the session whose token was sent.
- A member who leaves takes their reviews, votes and evidence with them, within moments. Their
  groups keep their size, so nobody else's discount changes.
- Someone who leaves during a scan isn't added to a group, and the patterns that it finds leave out
  their votes and any ring vote for them.
- A group stays suspected until a moderator decides, even if its members mend their ways or the
  evidence grows older than 90 days. Until then, later scans may add members to one that a scan found.
- A verdict can be changed, and never expires. Confirming a group doesn't start a scan.
- If a decided group's members are found again with anyone new, the votes that involve the newcomer form
  a new suspected group, which lists the old members too.
- In a group that a scan found, a member's evidence is as of the last scan that added votes while it
  was suspected.
- An opened group's `found_at` is when it was opened, and its `since` is rounded down to the
  millisecond. Two groups may have the same members.
- A request to open a group gets 400 before 403, if it deserves both. A repeat with the same
  `idempotency-key` opens no second group, and gets the first as it is by then.
