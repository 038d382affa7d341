# Reviews

## 2027-01-09, of d492375
Everything here was seen through the built server, each case on a new site. "Scan" means
`POST /moderation/scans`, and the scores are those of `GET /moderation/preview`.

### Bugs, worst first

**1. A small genre's 21st reviewer gets the others suspected for votes that they had already cast.**
- *Input.* Twenty members each review one book in `poetry`. Five of them vote the first one's review
  helpful within a minute, and cast no other vote. A scan finds nothing. A 21st member then reviews the
  book, and nobody votes again. Scan.
- *Right answer.* No group, and the review still scores 5,000. Rule 7 allowed those votes, and says
  "Reviews written after we voted aren't held against us".
- *What happened.* The five are a suspected pile-on, and the review scores 1,000.

**2. Correcting a book's genre gets members suspected as a ring for votes from before the correction.**
- *Input.* In `fiction`, 25 members each review one book. In `poetry`, 21 others each review three books,
  and six of those also review a fourth. The 21 vote all of each other's reviews helpful, so they pass over
  nobody. A scan finds nothing. The fourth book is corrected to `fiction`, and nobody votes again. Scan.
- *Right answer.* No group, and the same scores. NOTES.md says "A change of genre isn't held against
  earlier votes", and README.md says the same. Neither limits that to small genres.
- *What happened.* The 15 who didn't review that book are a suspected ring, and their 45 reviews fall from
  20,000 to 6,924. The evidence that was looked at expects 6 votes for outsiders, though the genre had no
  outsider. Putting the book back doesn't undo it. With 20 in place of 21, nobody is suspected.

**3. A mob that votes down many reviewers makes one scan take minutes, and holds up the next.**
- *Input.* N members each review the same three books. Ten new accounts vote every review unhelpful, all
  within a minute or two. Scan. That's 12,000 votes each at most, well inside the quota.
- *Right answer.* A pile-on for each reviewer, in seconds. README.md has a scan finding a ring of a million
  votes in 14 s.
- *What happened.* It found N groups, but took four times as long each time that N was doubled. With
  N = 2,000, a group of two that was opened a second into the scan waited over a minute for its one vote.
  Other reads and writes were answered meanwhile.

  | N | Votes | The scan |
  |-|-|-|
  | 500 | 15,000 | 4 s |
  | 1,000 | 30,000 | 14 s |
  | 2,000 | 60,000 | 63 s |
  | 4,000 | 120,000 | 265 s |

### For the owner to decide
These follow README.md and NOTES.md, but could hurt a user.
- **A move between two large genres hides earlier cheating,** though neither gave any allowance. Ten of a
  book's 25 reviewers vote down another of them, and the book is moved before the next scan. No group is
  found, and her review stays at -10,000 in place of -1,000. A ring of four is missed in the same way.
- **A moderator can use that to hide their own ring.** After four trade on four books, the one who's a
  moderator moves each book away and straight back. No scan finds them, and the books look untouched.
- **A moderator can shelter their ring's other members.** The one in a ring of four opens a group of the
  other three before they trade, and clears it after the scan. The ring is still suspected, but the three's
  reviews score 2,250 in place of 750.
- **A small genre's earlier votes can lose their allowance in two more ways.** The five of bug 1 are also
  suspected if a moved book brings in the 21st reviewer, or if they delete their own reviews there.
- **A mob can move into a small genre.** Nineteen new accounts that each reviewed there voted its one real
  reviewer to -19,000 and each other to 18,000, unsuspected. Those scores count on the site's front page.
- **Simple cheats aren't found.** Ten friends with two reviews each reached 9,000. Ten new accounts that
  voted for two reviewers, in place of one, gave 10,000.
- **A moderator can learn who voted on their own review.** As a pile-on's target they're shown its voters'
  names. They can also open a group with any member: its evidence counted a vote that the member's list hid.
- **A reader can tell that a review is discounted.** One with 5 helpful votes was listed below one with 2.

### Tried, with nothing found
- Books of 1,300, 1,100, 1,000 and 30 reviews, through 25 rounds of corrections, votes, deletions, new
  reviews and scans at the same time, with verdicts and seven kills. Each book's list, each front page and
  each preview's present scores matched a plain model.
- Corrections with odd text, bad fields or a repeated `idempotency-key`, and by a stranger, a member and a
  dismissed moderator. Odd limits, offsets, cursors and values of `since`.
- Whether a page's cursor shows a moderator a vote on their own review.
- A member with 5,000 of the longest reviews who leaves, just before a kill.
- Data from the build before corrections, and a log cut short, which opens up to the cut and says so.

Not tried: anything that needs the clock to move, such as the 72 hours or the 90 days.
