# Reviews

## 2027-01-09, of d492375
Everything here was seen through the built server, each case on a new site. "Scan" means
`POST /moderation/scans`, and the scores are those of `GET /moderation/preview`.

### Bugs, worst first

**1. A small genre's 21st reviewer gets the others suspected for votes that they had already cast.**
- *Input.* Twenty members each review one book in `poetry`. Five of them vote the first one's review
  helpful within a minute, and cast no other vote. A scan finds nothing. A 21st member then reviews the
  book, and nobody votes again. Scan.
- *Right answer.* No group, and the review still scores 5,000. Rule 7 allowed those votes, and says
  "Reviews written after we voted aren't held against us".
- *What happened.* The five are a suspected pile-on, and the review scores 1,000.

**2. Correcting a book's genre gets members suspected as a ring for votes from before the correction.**
- *Input.* In `fiction`, 25 members each review one book. In `poetry`, 21 others each review three books,
  and six of those also review a fourth. The 21 vote all of each other's reviews helpful, so they pass over
  nobody. A scan finds nothing. The fourth book is corrected to `fiction`, and nobody votes again. Scan.
- *Right answer.* No group, and the same scores. NOTES.md says "A change of genre isn't held against
  earlier votes", and README.md says the same. Neither limits that to small genres.
- *What happened.* The 15 who didn't review that book are a suspected ring, and their 45 reviews fall from
  20,000 to 6,924. The evidence that was looked at expects 6 votes for outsiders, though the genre had no
  outsider. Putting the book back doesn't undo it. With 20 in place of 21, nobody is suspected.

**3. A mob that votes down many reviewers makes one scan take minutes, and holds up the next.**
- *Input.* N members each review the same three books. Ten new accounts vote every review unhelpful, all
  within a minute or two. Scan. That's 12,000 votes each at most, well inside the quota.
- *Right answer.* A pile-on for each reviewer, in seconds. README.md has a scan finding a ring of a million
  votes in 14 s.
- *What happened.* It found N groups, but took four times as long each time that N was doubled. With
  N = 2,000, a group of two that was opened a second into the scan waited over a minute for its one vote.
  Other reads and writes were answered meanwhile.

  | N | Votes | The scan |
  |-|-|-|
  | 500 | 15,000 | 4 s |
  | 1,000 | 30,000 | 14 s |
  | 2,000 | 60,000 | 63 s |
  | 4,000 | 120,000 | 265 s |

### For the owner to decide
These follow README.md and NOTES.md, but could hurt a user.
- **A move between two large genres hides earlier cheating,** though neither gave any allowance. Ten of a
  book's 25 reviewers vote down another of them, and the book is moved before the next scan. No group is
  found, and her review stays at -10,000 in place of -1,000. A ring of four is missed in the same way.
- **A moderator can use that to hide their own ring.** After four trade on four books, the one who's a
  moderator moves each book away and straight back. No scan finds them, and the books look untouched.
- **A moderator can shelter their ring's other members.** The one in a ring of four opens a group of the
  other three before they trade, and clears it after the scan. The ring is still suspected, but the three's
  reviews score 2,250 in place of 750.
- **A small genre's earlier votes can lose their allowance in two more ways.** The five of bug 1 are also
  suspected if a moved book brings in the 21st reviewer, or if they delete their own reviews there.
- **A mob can move into a small genre.** Nineteen new accounts that each reviewed there voted its one real
  reviewer to -19,000 and each other to 18,000, unsuspected. Those scores count on the site's front page.
- **Simple cheats aren't found.** Ten friends with two reviews each reached 9,000. Ten new accounts that
  voted for two reviewers, in place of one, gave 10,000.
- **A moderator can learn who voted on their own review.** As a pile-on's target they're shown its voters'
  names. They can also open a group with any member: its evidence counted a vote that the member's list hid.
- **A reader can tell that a review is discounted.** One with 5 helpful votes was listed below one with 2.

### Tried, with nothing found
- Books of 1,300, 1,100, 1,000 and 30 reviews, through 25 rounds of corrections, votes, deletions, new
  reviews and scans at the same time, with verdicts and seven kills. Each book's list, each front page and
  each preview's present scores matched a plain model.
- Corrections with odd text, bad fields or a repeated `idempotency-key`, and by a stranger, a member and a
  dismissed moderator. Odd limits, offsets, cursors and values of `since`.
- Whether a page's cursor shows a moderator a vote on their own review.
- A member with 5,000 of the longest reviews who leaves, just before a kill.
- Data from the build before corrections, and a log cut short, which opens up to the cut and says so.

Not tried: anything that needs the clock to move, such as the 72 hours or the 90 days.

## 2027-01-09, of e60d480
The code is that of the review above, so its bugs still stand. This one looked where that didn't, and
above all at time passing. The cases that wait were scenario tests, which run the real server and its
scheduled scans on a simulated clock. The rest went through the built server.

### Bugs, worst first

**4. A small genre's reviewers are suspected for going quiet.**
- *Input.* On day 0, six members each review one book in `poetry`, and vote all of each other's reviews
  helpful. On day 85 one of them reviews a second book there, and the other five vote that helpful within
  a minute. Nobody does anything more. Look on day 89, and again just after day 90.
- *Right answer.* No group, and the new review still scores 5,000. All five were the genre's reviewers
  when they voted, and passed over nobody. Rule 7 allows those votes, and says that "going quiet" isn't
  held against them.
- *What happened.* On day 89 there was no group. On day 90 the five were a suspected pile-on, and the
  review scored 1,000. A test in src/searches.tests ("it takes a review in that genre…") expects the same
  of a vote on day 89, so it disagrees with rule 7 too.

**More on bug 3: the slow scan can also hold up writes.**
- *Input.* 7,000 members each review three books, and one more then reviews 200. Five new accounts vote
  every review unhelpful (106,000 votes). Scan, and add a book five times a second meanwhile.
- *Right answer.* Each write is answered at once, as it was for the rest of the scan (0.1 s at most).
- *What happened.* The scan took over six minutes. Near its end a write waited 7.9 s, and the log said
  that a change had run for over a second, "and no other change can run meanwhile".

### For the owner to decide
These follow README.md and NOTES.md, but could hurt a user. The first four get honest members suspected.
- **Any reader can turn a small genre's only reviewers into a ring.** Cyd wrote ten reviews in `poetry`
  100 days ago, and nobody voted on them. Ann and Bob, now its only reviewers, write ten each and vote for
  all of each other's. Four days later there's no group. A new account then votes Cyd's ten unhelpful, and
  the next scan suspects Ann and Bob, with no 72 hours to catch up. Their reviews fell from 1,000 to 500.
- **Voting a colleague down counts as passing her over.** Ann, Bob and Cyd have ten reviews each in
  `poetry`. Ann and Bob vote each other's helpful, and all of Cyd's unhelpful, as they would for spam. After
  72 hours they're a ring. Each cast 20 votes, but the evidence shows 10, with none for outsiders.
- **A new pile-on drags in honest votes from months before.** Five regulars vote for 12 reviews on day 0,
  and for Hal's on day 30. On day 95, five new accounts vote for Hal's. The group has all ten, so confirming
  it would void the regulars' votes too.
- **Someone else's deletion can get voters suspected.** Five accounts vote for two members' reviews, and a
  scan finds nothing. One member deletes her review. The five are then a pile-on on the other, whose review
  fell from 5,000 to 1,000.
- **A ring can hide from every scheduled scan,** since those come on the quarter hour. Three who withdrew
  their votes a minute before each, and cast them again a minute after, had full scores for 13 minutes
  in 15. Eight scans found nothing.
- **A small genre's ring can keep its 72 hours for ever.** Two who passed over the third, and withdrew and
  cast their votes again every two days, were unsuspected after 20 days. They were found once they stopped.
- **An admin can't be removed.** A second one, added with a new `ADMIN_NAME`, gets 403 for dismissing the
  first. There's no route to change a password either, so a stolen admin's password stays good.

### Tried, with nothing found
- Data from the first release (757b64c) and from before opened groups (751d731), with suspected, confirmed
  and cleared groups. The scores, lists and evidence were the same, and scans and corrections worked on it.
- A kill or a shutdown while a scan was recording a ring of 73,500 votes, with a verdict just before or none.
- One pile-on of 20,000 accounts and 500,000 votes (a scan took 23 s), a restart, and its target leaving.
- 198 groups opened by four callers at once, each of which got its vote. Each list with a cursor, by ones.
- The clock set a year ahead and then back. The first scan afterward missed a pile-on, and the next found it.
- Memory filled to a limit of 256 MB. Long lists got 503, but votes, a verdict, a scan, a deletion and a
  restart worked.
- A second server on the same data, and a stranger who takes the admin's name, before or after the admin has it.

Not tried: backups, and the quotas through the built server.
