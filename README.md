# Helpful Votes Without Cliques

An HTTP book review service that ranks reviews by helpful votes, and discounts the votes of groups
who mostly vote for each other or descend on a target together. Moderators see the evidence, preview
the front page without the discount, and confirm or clear each group. They can also see who voted on
what, open a group by hand, and correct a book.

## Running it

    stet build
    ADMIN_NAME=root ADMIN_PASSWORD='a long password' tmp/main

It listens on `HOST`:`PORT` (127.0.0.1:8080) and keeps its data in the folder `DATA` (data). The
admin is the first moderator. In another shell:

    url=127.0.0.1:8080
    field() { python3 -c "import json, sys; print(json.load(sys.stdin)['$1'])"; }
    sign() { curl -s $url/$1 --json "{\"name\": \"$2\", \"password\": \"a long password\"}" | field token; }
    root="Authorization: Bearer $(sign login root)"
    ann="Authorization: Bearer $(sign join ann)"

    book=$(curl -s $url/books -H "$root" --json '{"title": "Emma", "author": "Jane Austen", "genre": "romance"}' | field id)
    review=$(curl -s $url/books/$book/reviews -H "$ann" --json '{"rating": 5, "text": "Sly and kind."}' | field id)

    # Five new accounts vote it up together.
    for i in 1 2 3 4 5; do
      curl -s -X PUT $url/reviews/$review/vote -H "Authorization: Bearer $(sign join fan$i)" --json '{"opinion": "helpful"}'
    done

    curl -s -X POST $url/moderation/scans -H "$root"; sleep 1
    curl -s $url/moderation/groups -H "$root"     # a suspected pile-on
    curl -s $url/moderation/preview -H "$root"    # it scores 1000, and would score 5000
    curl -s $url/front-page                       # readers see 5 helpful votes, and no score

## Routes
Bodies are JSON. A list with a `next` has another page, at `?from=NEXT`. `limit` is 1 to 200.

| Who | Route | Takes or gives |
|-|-|-|
| Anyone | `POST /join`, `POST /login` | `name`, `password`. Gives `id` and a bearer `token` |
| | `GET /front-page?genre=&limit=` | The best reviews, with their raw counts |
| | `GET /books`, `GET /books/:id`, `GET /reviews/:id`, `GET /healthz` | |
| | `GET /books/:id/reviews?offset=&limit=` | All of a book's reviews, best first |
| A member | `POST /books/:id/reviews` | `rating` from 1 to 5, `text` |
| | `DELETE /reviews/:id` | Their own |
| | `PUT`, `GET`, `DELETE /reviews/:id/vote` | Their `opinion`: `helpful` or `unhelpful` |
| | `POST /logout`, `DELETE /me` | Leaving takes `password`, except just after a login |
| A moderator | `POST /books` | `title`, `author`, `genre` such as `sci-fi` |
| | `PUT /books/:id` | All three again. The book keeps its id, and its reviews follow it to a new genre at once |
| | `GET /moderation/groups?status=` | `suspected` (the default), `confirmed` or `cleared` |
| | `POST /moderation/groups` | Opens a group by hand (below), and starts a scan |
| | `GET /moderation/groups/:id` | Its pattern, size, status, `vote_weight` and `revision`. If it was opened, also `opened_by`, `reason` and `since` |
| | `GET /moderation/groups/:id/members` | Each member, and where their votes went |
| | `GET /moderation/groups/:id/votes` | Each coordinated vote, and when it was cast |
| | `GET /moderation/reviews/:id/votes`, `GET /moderation/members/:id/votes` | The standing votes on a review or by a member, each with its `weight` and any `group_id`. Never those on the moderator's own reviews |
| | `GET /moderation/groups/:id/preview?genre=&limit=` | The front page with scores, with and without its discount |
| | `GET /moderation/preview?genre=&limit=` | The same, with and without every discount |
| | `POST /moderation/groups/:id/confirm`, `…/clear` | The `revision` they saw. 409 if it has changed |
| | `POST /moderation/scans`, `GET /moderation/scans/latest` | Starts a scan, or says when the last finished one began |
| The admin | `PUT`, `DELETE /moderators/:id` | Appoints or dismisses a moderator |

## Scores
A helpful vote adds 1,000 and an unhelpful one takes 1,000 away. The newer review wins a tie. A
group's coordinated votes, and no others, weigh less:

| The group is | Each coordinated vote weighs |
|-|-|
| suspected | 1,000 divided by the group's size, rounded down, so the whole group counts as one voter |
| confirmed | 0 |
| cleared | 1,000 |

A ring *covers* its members' helpful votes for each other, and a pile-on its members' votes its way
on its target. A vote is *free* until it goes to a group, where it then stays:
- If a free vote is cast while a confirmed group covers it, it goes to the oldest such group at once.
  Repeating a vote isn't casting it.
- Each scan gives every free vote of the last 90 days to the oldest confirmed group that covers it and
  whose `since` isn't later than the vote. Failing that, it goes to the oldest opened, suspected group
  of which the same is true. For a group that a scan found, `since` means its `found_at`.
- A vote that the scan finds in a pattern, and that's still free, goes to a confirmed group if one
  covers it, even if a cleared one does too. Otherwise it belongs to the first group that it's found
  in, and rings come before pile-ons.

So clearing a group gives the scores of a history in which its votes were passed over altogether.
That isn't always the history in which only that one suspicion was missing. Say five members trade
with a sixth and vote for nobody else, and five new accounts vote for one of her reviews too. A scan
finds a ring of 6 and a pile-on of 10. Once the ring is cleared the review scores 5,500, since the
five's votes count in full, though the pile-on alone would have left it 1,000.

## How groups are found
Every 15 minutes, a scan reads the last 90 days of votes and looks for two patterns. It acts on one
only if that has a vote from the week before the last scan, or since. So nobody is newly suspected
for votes that have passed a week of scans, unless the pattern gets a new one.

**A ring** trades helpful votes (src/rings.stet).
- *Mutual and close in time.* Two members are partners if each has cast three timely votes for the
  other. A vote is timely if one is returned within a day, or it's within an hour of a vote on that
  review by another of the reviewer's mutual voters.
- *Rarely given to outsiders.* Going by who wrote the reviews in the genres where a member votes,
  some number of their votes would go to outsiders by chance. They're insular if that's at least
  five, and outsiders got at most a third of it. A small genre has few outsiders, so it expects few.
  An outsider's review doesn't count if it was written after the vote, or if the member had already
  voted on it before those 90 days, or voted for it in another genre. A vote that has the allowance for
  small genres adds nothing to the expected number until it's 72 hours old, and is otherwise like any other.
- The timely votes between insular partners are the coordinated ones.

**A pile-on** is five or more suspects who vote the same way on one review within an hour, and are
at least half of those who do around then (src/pile_ons.stet). A suspect is someone who either:
- casts two thirds of their votes that way on that one reviewer, unless this vote has the allowance
  for small genres, or
- has joined such crowds to vote down three of that reviewer's reviews.

**The allowance for small genres** is for their reviewers, meaning those with a review there that was
written or voted on in the 90 days before. Up to 20 of them may vote for all of each other's reviews, at
any pace. A vote has the allowance if its genre had at most 20 reviewers when it was cast, and its voter
was one of them. It also has it if its voter has since become one while the genre was still small, other
than by a correction (src/allowance.stet). It keeps that however the genre grows, whoever goes quiet and
wherever books move. The allowance doesn't cover:
- Readers. Five who vote for a genre's only reviewer within an hour are suspected, unless over a third
  of their votes went to others.
- Reviewers who trade among themselves and pass over the genre's others, who count as outsiders. They
  have 72 hours from each vote to get to those. After that, a scan can't tell leaving a colleague for
  later from passing her over. So a real ring in a small genre is found three days later than elsewhere.
- Reviewers who join crowds to vote down three of one colleague's reviews.

Deleted reviews and withdrawn votes aren't remembered, and nor is the earlier time of a changed vote. So
a scan works out who was a reviewer as if they had never been there. A vote can lose the allowance if its
voter deletes their review in that genre, or the vote that kept that review counting is withdrawn. It can
gain it if others delete theirs.

**A vote is judged in the genre that its book had when it was cast,** beside the books that were there
then (src/shelves.stet). So a correction neither hides earlier votes nor is held against them. Later votes
are judged in the new genre. Earlier releases kept only the time of a book's last move. Until that time,
such a book is taken to have been alone in a genre of its own.

The scan misses cheats who spread their votes over days, give outsiders their share, vote in a one-way
circle, or boost many reviewers from the same accounts. It also misses friends who have under three
reviews each or who pad a genre with their own, a mob that first reviews in a small genre, and a ring
that withdraws its votes for outsiders over a week after its last trade. It can suspect a burst of
real newcomers, or the colleagues of a dormant reviewer whose reviews a reader revives. The thresholds have been tried only on made-up communities.

## Opening a group by hand
A moderator who sees what the scan misses can open a group, if they wouldn't be in it or its target.
`POST /moderation/groups` takes:
- `pattern`: `ring`, or `pile_on` with a `target` (a member's id) and an `opinion`.
- `members`: the ids of 2 to 200 different members, without the target.
- `reason`: 1 to 1,000 characters, not blank. It stays as written, whoever leaves.
- `since`: a time in the last 90 days, written like `cast_at`. The default is 90 days ago.

The group starts out suspected, and is weighed, previewed and decided like any other, even by its
opener. The allowance for small genres doesn't limit it. Scans never add members to it, and while it's
cleared it gets no more votes, so it shelters nobody from later scans. A member's evidence is counted
when it's asked for: `votes_examined` is their standing votes cast from `since` on, and `to_outsiders`
is those of them that the group doesn't cover.

## What's proved, and what's only tested
The numbers are those of the rules in NOTES.md. A vote is *marked* once it has gone to a group.

**Proved for every route and job,** and checked again at each change (src/state.stet):
- (1) A review's stored counts move exactly with its votes, and nobody votes on their own review.
- (2) A group gets a vote only if the vote exists and the group covers it.
- (3) Only its reviewer writes or removes a review, and nobody edits one. While it exists, only its
  voter changes a vote on it, and its counts are filed under its own book, for the lists.
- (4) A marked vote stays in its group until its review is deleted, or its voter leaves the site.
- (6) A group starts out suspected and is never removed. Only a moderator who is neither in it nor its
  target opens it by hand or changes its status.
- (6) A group keeps its target, and its size never falls. It loses a member only when they leave the site.
  It gains one only while it's suspected, and then its revision changes.
- (8) When a vote is marked, it goes to a confirmed group if any covers it. The one exception is a vote
  from before each such group's `since`, which may go to an opened, suspected group that reaches back to it.
- (8) A free vote that's cast while a confirmed group covers it goes to a confirmed group, in the same
  change.
- (10) An opened group keeps its opener, reason and `since`. It gains no member, and gets no vote while
  it's cleared.
- (11) Only a moderator adds or corrects a book, and nobody removes one. A change that corrects a
  book removes or alters no review and no vote.
- A change of a book's genre adds to the record of its moves, and nothing there is altered or removed.

These rules take two definitions from the code that they judge, so those two are only tested: which votes
a group *covers*, and that a new or changed vote counts as *cast* while a repeated one doesn't.

**Proved of the functions that replies are made from:**
- (1) Any review that exists can be shown, and its counts are the number of votes stored for it. It
  has its book's present title.
- (11) A correction is accepted for any book that exists, gives it the title, author and genre that were
  sent, and changes no other book, no review and no vote. If it changes the genre, it records the one that
  the book had. If the book had all three already, it stays as it was.
- (1, 6) A vote on someone else's review is accepted, quota aside, and changes no other vote. A verdict
  is accepted from any moderator with no part in the group who sends its present revision, and it
  raises the revision.
- (6) If a group is opened, it has the pattern, members and reason that were sent.
- A moderator's list of the votes on a review, or by a member, hides a vote just when the review is the
  moderator's own or has been deleted.
- (2, 9) The lists go by running counts of each review's votes and of each group's share of them
  (src/running_counts.stet). Every change leaves those exact. A review's score is the sum of its stored
  votes, where a marked one weighs what the table above says and any other counts in full. The same
  goes for a preview's scores, with one group's marks or all of them ignored.
- (3, 9) A list has only live reviews of its book, or of the books that are now in its genre, highest
  score first. If it isn't full, it has all of them, whatever is discounted. That goes for a preview's
  lists too. That a full list, as a front page usually is, has the *best* reviews is only tested.
- (4) Clearing a group gives the scores that its preview uses. For as long as it's cleared, every score
  is what it would be with that group's votes unmarked.
- (5) Whatever the groups are, a reader's list or refusal is the same unless the order differs. The
  compiler checks that the modules behind readers' other routes call nothing in src/groups,
  src/running_counts or src/ranking (package.stet), and that listing groups, evidence or scores takes a
  moderator. A route gets no result or error from giving its new votes to confirmed groups, or from
  updating the running counts. Only the ranking may read those counts.

**Where the proofs stop.** They cover calls that return, so they rule out no panic, and say nothing of
timing. They trust Stet's store and its sign-in. The claims about counts, scores and lists hold in a
*valid* state: it's proved that a new store is one and that every change keeps it so, but stored data
isn't checked as it's loaded. The running counts aren't saved. It's proved that counting a review from
scratch is exact, and only tested that each start does that for all of them. That each route passes its
inputs to the proved function and sends back the result, or the right page of it, is only tested.

**Only tested:**
- (2, 7) Which groups are found, and which of their votes for each other or on their target count as
  coordinated. Also that a found vote is marked at all, which group it goes to beyond rule 8, and that a
  group's size is the number of members it has had.
- (7) Which votes have the allowance. Generated histories of arrivals, moves and passing time compare
  that with a plain model (src/allowance.tests).
- (12) That corrections change nothing that a scan finds. Generated sites are scanned with and without
  them (src/moves.tests). Data from earlier releases is tested in src/earlier_releases.tests.
- (13) That a scan's work grows in step with the votes, however many groups they make, and that writes
  go on meanwhile (src/scans.tests, test/large_mob.py).
- (8) That the oldest group gets a vote, and that each scan gives out every free vote that a confirmed
  or opened group is owed. Generated histories compare each vote's group with a plain model.
- Which requests to open a group are accepted, the `since` that it's given, and that it starts a scan.
  Also its members' evidence, and the weights in the lists of votes.
- (9) Which reviews make a full list, that no list has one twice, and that the newer is first in a tie.
  Generated histories compare the lists with a plain model (src/histories.tests).
- That a large ring doesn't slow the lists (test/large_ring.py), and that their work doesn't grow with
  the number of reviews that have the same counts (src/ranking.tests).
- Which corrections get 400, that one leaves the groups alone, and that its work doesn't grow past that
  for 1,000 reviews (src/running_counts.tests, test/large_book.py).
- (4) That a cleared group leaves no trace in other groups. Each generated history is played again with
  the cleared group's votes passed over, and has to give the same scores. Also that once a group that a
  scan found is cleared, later scans don't suspect it for carrying on.
- (5) That no route tells readers who is suspected, apart from what the order shows (see NOTES.md). The
  server is run with and without a ring and both kinds of pile-on, suspected, confirmed or cleared.
- That votes, scans, openings, verdicts and corrections survive crashes and races.
- That no table keeps a leaver's name or the text of their reviews, unless a moderator wrote it in a reason.

**Checked at run time:** the quotas, and that the running counts are told of every row that was edited,
at each change. The search for a vote's groups also checks that it has skipped none of its voter's, which
the proofs of rule 8 rely on.

With a million votes (slow/million.sh), a scan took 0.6 s, the longest front page 4 ms and a restart
1.9 s. With a million in one ring (slow/large_ring.sh), the front page took under 1 ms, a verdict 1 ms,
the scan that found it 17 s and a restart 3 to 7 s. A list still looks at one review for each different
set of counts that could get in, at about 2 ms a thousand.

With a million among an opened ring of 200 (slow/largest_opening.sh), opening it took 2 ms, the scan that
gave it those votes 21 s and a later scan 1.8 s. Its members' evidence is counted at about 3 s a million
votes, so ask for a smaller page if they have more than that.

With ten accounts voting down 2,000 reviewers (60,000 votes, test/large_mob.py), a scan took 2 s. With
7,000 (210,000 votes, slow/large_mob.sh) it took 9 s, and no write waited over 0.1 s.

Moving a book took 10 ms whether it had 20,000 reviews (slow/large_book.sh) or a million (loaded by hand).
In return, a genre's list also looks at each of its books that has over 1,000 reviews. With 500 of those,
its front page took 1 to 5 ms.
