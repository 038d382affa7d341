# Helpful Votes Without Cliques

This is an HTTP service for book reviews. Members review books and vote on each other's reviews, and the
front page ranks the reviews by those votes. A few friends could keep each other on top by trading votes,
and a mob could bury someone. So the service looks for such groups, and gives less weight to the votes
that they coordinate. Moderators see the evidence, preview the front page without the discount, and
confirm or clear each group. No review is removed, the raw counts stay exact, and readers aren't told who
is suspected.

## Running it
The server listens on `HOST` and `PORT`, which are 127.0.0.1 and 8080 by default. It keeps its data in the
folder that `DATA` names, or else in data. `ADMIN_NAME` and `ADMIN_PASSWORD` create the admin, who is the
first moderator.

In this example, five new accounts vote a review up together, and a scan catches them. Run it from the
project's folder. It needs curl and python3.

```sh
stet build
DATA=$(mktemp -d) ADMIN_NAME=root ADMIN_PASSWORD='a long password' tmp/main >/dev/null 2>&1 &
url=127.0.0.1:8080
curl -s -o /dev/null --retry 10 --retry-connrefused $url/healthz

post() { curl -s $url/$1 -H "authorization: Bearer $2" --json "$3"; }
pick() { python3 -c "import json, sys; print(json.load(sys.stdin)$1)"; }
token() { curl -s $url/$1 --json "{\"name\": \"$2\", \"password\": \"a long password\"}" | pick "['token']"; }

# The admin adds a book, and Ann reviews it.
root=$(token login root)
book=$(post books $root '{"title": "Emma", "author": "Jane Austen", "genre": "romance"}' | pick "['id']")
review=$(post books/$book/reviews $(token join ann) '{"rating": 5, "text": "Sly and kind."}' | pick "['id']")

for i in 1 2 3 4 5; do
  curl -s -o /dev/null -X PUT $url/reviews/$review/vote \
    -H "authorization: Bearer $(token join fan$i)" --json '{"opinion": "helpful"}'
done

post moderation/scans $root ''; sleep 1
moderate() { curl -s $url/moderation/$1 -H "authorization: Bearer $root"; }
moderate groups | pick "['groups'][0]['pattern']"             # pile_on
moderate preview | pick "['current'][0]['score']"             # 1000
moderate preview | pick "['without_discount'][0]['score']"    # 5000
curl -s $url/front-page | pick "['reviews'][0]['helpful']"    # 5, and readers see no score
kill $!
```

## Groups and scores
A helpful vote adds 1,000 to a review's score, and an unhelpful one takes 1,000 away. The newer review wins
a tie. A vote is *standing* until it's withdrawn or changed, or its review is deleted.

There are two kinds of group, and each *covers* only some of its members' votes:
- A **ring** trades votes. It covers its members' helpful votes for each other.
- A **pile-on** votes one way, up or down, on one reviewer, who is its *target*. It covers its members'
  votes that way on that target.

A scan finds a group, or a moderator opens one by hand. It starts out suspected, and a moderator may then
confirm or clear it. A vote is *free* until it goes to a group that covers it, and is then one of that
group's *coordinated* votes. Those votes, and no others, weigh less:

| The group is | Each coordinated vote weighs |
|-|-|
| suspected | 1,000 divided by the group's size, rounded down, so the whole group counts as one voter |
| confirmed | 0 |
| cleared | 1,000 |

## How a scan finds groups
Every 15 minutes, or when a moderator asks, a scan reads the last 90 days of votes and looks for the two
patterns. It acts on one only if that has a vote from the week before the last scan, or later. So nobody is
newly suspected for votes that have passed a week of scans, unless the pattern gets a new one.

**A ring** is made of insular partners, and the timely votes between them are coordinated (src/rings.stet).
- A vote is *timely* if one is returned within a day, or if it's within an hour of a vote on that review by
  another of the reviewer's mutual voters.
- Two members are *partners* if each has cast three timely votes for the other. Anyone else is an *outsider*.
- Going by who wrote the reviews in the genres where a member votes, some number of their votes would go to
  outsiders by chance. They're *insular* if that number is at least five, and outsiders got at most a third
  of it. An outsider's review doesn't count if it was written after the vote, or if the member had already
  voted on it before those 90 days, or voted for it in another genre.

**A pile-on** is five or more suspects who vote the same way on one review within an hour, and are at least
half of those who do around then (src/pile_ons.stet). A suspect is someone who casts two thirds of their
votes that way on that one reviewer, or who has joined such crowds to vote down three of that reviewer's
reviews.

**Small genres have an allowance,** since everyone there knows each other (src/allowance.stet). A genre's
reviewers are those with a review there that was written or voted on in the 90 days before. Up to 20 of
them may vote for all of each other's reviews, at any pace.

A vote has the allowance if its genre had at most 20 reviewers when it was cast, and its voter was one of
them. It also has it if its voter later became one while the genre was small, other than by a correction.
It keeps the allowance however the genre grows, whoever goes quiet and wherever books move. Such a vote
can't make its voter a suspect under the two-thirds test, and adds nothing to the number that's expected
for outsiders until it's 72 hours old. It's otherwise like any other, so the allowance doesn't protect:
- a genre's readers. Five who vote for its only reviewer within an hour are suspected, unless over a third
  of their votes went to others.
- reviewers who trade among themselves and pass over the genre's others. They have 72 hours from each vote
  to get to those. After that, a scan can't tell leaving a colleague for later from passing her over.
- reviewers who join crowds to vote down three of one colleague's reviews.

**A vote is judged in the genre that its book had when it was cast,** beside the books that were there then
(src/shelves.stet). So when a moderator corrects a book's genre, that neither hides earlier votes nor is
held against them. Later votes are judged in the new genre.

## Opening a group by hand
A moderator who sees what the scan misses can open a group, if they wouldn't be in it or be its target.
`POST /moderation/groups` takes these fields:
- `pattern` is `ring`, or `pile_on` with a `target` (a member's id) and an `opinion`.
- `members` lists the ids of its members, each once, and without the target.
- `reason` says why, and can't be blank. It stays as written, whoever leaves.
- `since` is how far back the group reaches for votes. It's a time in the last 90 days, written like
  `2027-01-09T12:00:00Z`, and the default is 90 days ago.

The group starts out suspected, and is weighed, previewed and decided like any other, even by its opener.
The allowance for small genres doesn't limit it. Scans never add members to it, and it gets no more votes
while it's cleared. A member's evidence is counted when it's asked for: `votes_examined` is their standing
votes cast from `since` on, and `to_outsiders` is those of them that the group doesn't cover.

## Which group gets a vote
A free vote can go to a group in three ways, and then stays there.
1. **It's cast** while a confirmed group covers it, and goes to the oldest such group at once. Repeating a
   vote isn't casting it.
2. **A scan collects it.** Each scan first gives every free vote of the last 90 days to the oldest confirmed
   group that covers it and reaches back to it. Failing that, it goes to the oldest opened, suspected group
   that does. An opened group reaches back to its `since`, and any other to when a scan found it.
3. **A scan finds it in a pattern,** and it's still free. It goes to the oldest confirmed group that covers
   it, whatever that group's pattern and however far back it reaches. Failing that, it goes to the oldest
   cleared group that covers it and that a scan found in the same pattern. Otherwise it goes to a suspected
   group that this scan or an earlier one found. Rings are recorded before pile-ons.

So clearing a group gives the scores of a history in which its votes were passed over altogether. That
isn't always the history in which only that one suspicion was missing. Say five members trade with a sixth
and vote for nobody else, and five new accounts vote for one of her reviews too. A scan finds a ring of 6
and a pile-on of 10. Once the ring is cleared the review scores 5,500, since the five's votes count in
full, though the pile-on alone would have left it 1,000.

## Routes
Bodies are JSON. A list with a `next` has another page, at `?from=NEXT`.

| Who | Route | Takes or gives |
|-|-|-|
| Anyone | `POST /join`, `POST /login` | `name`, `password`. Gives `id` and a bearer `token` |
| | `GET /front-page?genre=&limit=` | The best reviews, with their raw counts |
| | `GET /books`, `GET /books/:id`, `GET /reviews/:id`, `GET /healthz` | |
| | `GET /books/:id/reviews?offset=&limit=` | All of a book's reviews, best first |
| A member | `POST /books/:id/reviews` | `rating` from 1 to 5, `text` |
| | `DELETE /reviews/:id` | Their own |
| | `PUT`, `GET`, `DELETE /reviews/:id/vote` | Their `opinion`: `helpful` or `unhelpful` |
| | `POST /logout`, `DELETE /me` | Leaving takes `password`, except just after a login |
| A moderator | `POST /books` | `title`, `author`, `genre` such as `sci-fi` |
| | `PUT /books/:id` | All three again. The book keeps its id, and its reviews follow it to a new genre at once |
| | `GET /moderation/groups?status=` | `suspected` (the default), `confirmed` or `cleared` |
| | `POST /moderation/groups` | Opens a group by hand, and starts a scan |
| | `GET /moderation/groups/:id` | Its pattern, size, status, `vote_weight` and `revision`. If it was opened, also `opened_by`, `reason` and `since` |
| | `GET /moderation/groups/:id/members` | Each member, and where their votes went |
| | `GET /moderation/groups/:id/votes` | Each coordinated vote, and when it was cast |
| | `GET /moderation/reviews/:id/votes`, `GET /moderation/members/:id/votes` | The standing votes on a review or by a member, each with its `weight` and any `group_id`. Never those on the moderator's own reviews |
| | `GET /moderation/groups/:id/preview?genre=&limit=` | The front page with scores, with and without its discount |
| | `GET /moderation/preview?genre=&limit=` | The same, with and without every discount |
| | `POST /moderation/groups/:id/confirm`, `…/clear` | The `revision` they saw. 409 if it has changed |
| | `POST /moderation/scans`, `GET /moderation/scans/latest` | Starts a scan, or says when the last finished one began |
| The admin | `PUT`, `DELETE /moderators/:id` | Appoints or dismisses a moderator |

## Limits
**Honest members can be suspected.** The thresholds have been tried only on made-up communities, and these
cases are known:
- A burst of real newcomers can look like a pile-on.
- A reader can revive a dormant colleague's reviews by voting on them. Those then count as passed over, even
  by votes from before they were revived, so her colleagues can become a ring at the next scan.
- Voting a colleague down counts as passing her over, since only helpful votes count for outsiders.
- A new pile-on can take in honest members' old votes on the same reviewer, once their other votes are over
  90 days old. Confirming it then voids their votes too.
- Someone else's deletion can leave most of a member's votes on one reviewer, which makes them a suspect.
- A scan doesn't remember deleted reviews, withdrawn votes or the earlier time of a changed vote. So a vote
  can lose the allowance if its voter deletes their review in that genre, or if the vote that kept that
  review counting is withdrawn. It can also gain it if others delete theirs.

**Some cheats are missed.**
- The scan misses those who spread their votes over days, give outsiders their share, vote in a one-way
  circle, or boost several reviewers from the same accounts.
- It misses friends who have under three reviews each or who pad a genre with their own, and a ring that
  withdraws its votes for outsiders over a week after its last trade.
- Members who withdraw their votes before each scheduled scan, and cast them again after it, dodge those
  scans. Casting a vote again also renews its 72 hours, so a ring in a small genre can keep them for ever.
  One that doesn't is still found three days later than it would be elsewhere.
- Anyone may move into a small genre, so 19 new accounts that each review there can then vote together. Its
  votes count on the site's front page, which its reviewers may lead unsuspected.

**Moderators have to be trusted, and the order gives readers a hint.**
- A moderator can learn who voted on their own review. They see every group, even one that they're in or are
  the target of, and its list of votes includes those on their own reviews. They can also open a group with
  any member, whose evidence then counts such votes.
- A moderator can shelter their ring's other members, by opening a group of them and clearing it after a
  scan. The votes that it has collected then count in full.
- A reader who compares the order with the raw counts can tell that a review has discounted votes, and by
  voting can narrow down by how much.

**An admin can't be dismissed, and no password can be changed.** An admin may leave like anyone else. To get
another, start the server with a new `ADMIN_NAME`.

**Back up the data before upgrading,** since an earlier release refuses newer data. Earlier releases kept
only the time of a book's last move, so until that time the book is taken to have been alone in a genre of
its own. The first scan after an upgrade can therefore suspect voters on a book that an earlier release moved.

**Sizes are limited.** A review has up to 10,000 characters, a reason 1,000, and a title or an author 300. A
genre is up to 40 lower-case letters, digits or hyphens. A member may have 5,000 reviews and 100,000 votes.
An opened group has 2 to 200 members, and a list's `limit` is 1 to 200.

**Large sites take time.** These times were measured on the built server, mostly by the scripts in slow/.

| The site | What it took |
|-|-|
| A million votes (million.sh) | A scan took 0.6 s, the longest front page 4 ms and a restart 1.9 s. |
| A million votes in one ring (large_ring.sh) | The scan that found it took 17 s, the front page under 1 ms, a verdict 1 ms and a restart 3 to 7 s. |
| A million votes in an opened ring of 200 (largest_opening.sh) | Opening it took 2 ms, the scan that gave it those votes 21 s and a later scan 1.8 s. |
| Ten accounts voting down 7,000 reviewers, with 210,000 votes (large_mob.sh) | A scan took 9 s, and no write waited over 0.1 s. With 2,000 reviewers it took 2 s. |
| A book with 20,000 reviews (large_book.sh), or a million (loaded by hand) | Moving it to another genre took 10 ms. |

A list looks at one review for each different set of counts that could get in, at about 2 ms a thousand. A
genre's list also looks at each of its books that has over 1,000 reviews, and with 500 of those its front
page took 1 to 5 ms. An opened group's evidence is counted at about 3 s a million votes, so ask for a
smaller page if its members have more than that.

## What's proved, and what's only tested
`stet prove` runs the proofs, and `stet test --scripts` runs the tests. The numbers in brackets are those of
the rules in NOTES.md. A vote is *marked* once it has gone to a group.

**These are proved for every route and job,** and checked again at each change (src/state.stet):
- (1) A review's stored counts move exactly with its votes, and nobody votes on their own review.
- (2) A group gets a vote only if the vote exists and the group covers it.
- (3) Only its reviewer writes or removes a review, and nobody edits one. While it exists, only its
  voter changes a vote on it, and its counts are filed under its own book, for the lists.
- (4) A marked vote stays in its group until its review is deleted, or its voter leaves the site.
- (6) A group starts out suspected and is never removed. Only a moderator who is neither in it nor its
  target opens it by hand or changes its status.
- (6) A group keeps its target, and its size never falls. It loses a member only when they leave the site.
  It gains one only while it's suspected, and then its revision changes.
- (8) When a vote is marked, it goes to a confirmed group if any covers it. The one exception is a vote
  that no such group reaches back to, which may go to an opened, suspected group that does.
- (8) A free vote that's cast while a confirmed group covers it goes to a confirmed group, in the same
  change.
- (10) An opened group keeps its opener, reason and `since`. It gains no member, and gets no vote while
  it's cleared.
- (11) Only a moderator adds or corrects a book, and nobody removes one. A change that corrects a
  book removes or alters no review and no vote.
- A change of a book's genre adds to the record of its moves, and nothing there is altered or removed.

These rules take two definitions from the code that they judge, so those two are only tested: which votes
a group *covers*, and that a new or changed vote counts as *cast* while a repeated one doesn't.

**These are proved of the functions that replies are made from:**
- (1) Any review that exists can be shown, and its counts are the number of votes stored for it. It
  has its book's present title.
- (11) A correction is accepted for any book that exists, gives it the title, author and genre that were
  sent, and changes no other book, no review and no vote. If it changes the genre, it records the one that
  the book had. If the book had all three already, it stays as it was.
- (1, 6) A vote on someone else's review is accepted, quota aside, and changes no other vote. A verdict
  is accepted from any moderator with no part in the group who sends its present revision, and it
  raises the revision.
- (6) If a group is opened, it has the pattern, members and reason that were sent.
- A moderator's list of the votes on a review, or by a member, hides a vote just when the review is the
  moderator's own or has been deleted.
- (2, 9) The lists go by running counts of each review's votes and of each group's share of them
  (src/running_counts.stet). Every change leaves those exact. A review's score is the sum of its stored
  votes, where a marked one weighs what the table of weights says and any other counts in full. The same
  goes for a preview's scores, with one group's marks or all of them ignored.
- (3, 9) A list has only live reviews of its book, or of the books that are now in its genre, highest
  score first. If it isn't full, it has all of them, whatever is discounted. That goes for a preview's
  lists too. That a full list, as a front page usually is, has the *best* reviews is only tested.
- (4) Clearing a group gives the scores that its preview uses. For as long as it's cleared, every score
  is what it would be with that group's votes unmarked.
- (5) Whatever the groups are, a reader's list or refusal is the same unless the order differs. The
  compiler checks that the modules behind readers' other routes call nothing in src/groups,
  src/running_counts or src/ranking (package.stet), and that listing groups, evidence or scores takes a
  moderator. A route gets no result or error from giving its new votes to confirmed groups, or from
  updating the running counts. Only the ranking may read those counts.

**The proofs leave some things out.** They cover calls that return, so they rule out no panic, and say nothing
of timing. They trust Stet's store and its sign-in. The claims about counts, scores and lists hold in a
*valid* state: it's proved that a new store is one and that every change keeps it so, but stored data
isn't checked as it's loaded. The running counts aren't saved. It's proved that counting a review from
scratch is exact, and only tested that each start does that for all of them. That each route passes its
inputs to the proved function and sends back the result, or the right page of it, is only tested.

**The rest is only tested.**
- (2, 7) Tests check which groups are found, and which of their votes count as coordinated. They also check
  that a found vote is marked at all, which group it goes to beyond rule 8, and that a group's size is the
  number of members that it has had.
- (7) Generated histories of arrivals, moves and passing time compare which votes have the allowance with a
  plain model (src/allowance.tests).
- (12) Generated sites are scanned with and without corrections, and have to give the same findings
  (src/moves.tests). Data from earlier releases has its own tests (src/earlier_releases.tests).
- (13) A scan's work has to grow in step with the votes, however many groups they make, and writes have to
  go on meanwhile (src/scans.tests, test/large_mob.py).
- (8, 9) Generated histories compare each vote's group, and the lists, with a plain model
  (src/histories.tests). That checks that the oldest group gets a vote, and that each scan gives out every
  free vote that a confirmed or opened group is owed. It also checks which reviews make a full list, that no
  list has one twice, and that the newer is first in a tie.
- (4) Each generated history is played again with a cleared group's votes passed over, and has to give the
  same scores, so the group leaves no trace in other groups. Once a group that a scan found is cleared, later
  scans mustn't suspect it for carrying on.
- (5) The server is run with and without a ring and both kinds of pile-on, suspected, confirmed or cleared.
  No route may tell readers who is suspected, apart from what the order shows.
- Tests check which requests to open a group are accepted, the `since` that it's given, and that it starts a
  scan. They also check its members' evidence, and the weights in the lists of votes.
- Tests check which corrections get 400, that one leaves the groups alone, and that its work doesn't grow
  past that for 1,000 reviews (src/running_counts.tests, test/large_book.py).
- A large ring mustn't slow the lists (test/large_ring.py), and their work mustn't grow with the number of
  reviews that have the same counts (src/ranking.tests).
- Simulations check that votes, scans, openings, verdicts and corrections survive crashes and races.
- A test checks that no table keeps a leaver's name or the text of their reviews, unless a moderator wrote it
  in a reason.

**A few things are checked at run time.** Each change checks the quotas, and that the running counts are told
of every row that was edited. The search for a vote's groups checks that it has skipped none of its voter's,
which the proofs of rule 8 rely on.
