# Helpful Votes Without Cliques

An HTTP book review service that ranks reviews by helpful votes, and discounts the votes of groups
who mostly vote for each other or descend on a target together. Moderators see the evidence, preview
the front page without the discount, and confirm or clear each group.

## Running it

    stet build
    ADMIN_NAME=root ADMIN_PASSWORD='a long password' tmp/main

It listens on `HOST`:`PORT` (127.0.0.1:8080) and keeps its data in the folder `DATA` (data). The
admin is the first moderator. In another shell:

    url=127.0.0.1:8080
    field() { python3 -c "import json, sys; print(json.load(sys.stdin)['$1'])"; }
    sign() { curl -s $url/$1 --json "{\"name\": \"$2\", \"password\": \"a long password\"}" | field token; }
    root="Authorization: Bearer $(sign login root)"
    ann="Authorization: Bearer $(sign join ann)"

    book=$(curl -s $url/books -H "$root" --json '{"title": "Emma", "author": "Jane Austen", "genre": "romance"}' | field id)
    review=$(curl -s $url/books/$book/reviews -H "$ann" --json '{"rating": 5, "text": "Sly and kind."}' | field id)

    # Five new accounts vote it up together.
    for i in 1 2 3 4 5; do
      curl -s -X PUT $url/reviews/$review/vote -H "Authorization: Bearer $(sign join fan$i)" --json '{"opinion": "helpful"}'
    done

    curl -s -X POST $url/moderation/scans -H "$root"; sleep 1
    curl -s $url/moderation/groups -H "$root"     # a suspected pile-on
    curl -s $url/moderation/preview -H "$root"    # it scores 1000, and would score 5000
    curl -s $url/front-page                       # readers see 5 helpful votes, and no score

## Routes
Bodies are JSON. A list with a `next` has another page, at `?from=NEXT`. `limit` is 1 to 200.

| Who | Route | Takes or gives |
|-|-|-|
| Anyone | `POST /join`, `POST /login` | `name`, `password`. Gives `id` and a bearer `token` |
| | `GET /front-page?genre=&limit=` | The best reviews, with their raw counts |
| | `GET /books`, `GET /books/:id`, `GET /reviews/:id`, `GET /healthz` | |
| | `GET /books/:id/reviews?offset=&limit=` | All of a book's reviews, best first |
| A member | `POST /books/:id/reviews` | `rating` from 1 to 5, `text` |
| | `DELETE /reviews/:id` | Their own |
| | `PUT`, `GET`, `DELETE /reviews/:id/vote` | Their `opinion`: `helpful` or `unhelpful` |
| | `POST /logout`, `DELETE /me` | Leaving takes `password`, except just after a login |
| A moderator | `POST /books` | `title`, `author`, `genre` such as `sci-fi` |
| | `GET /moderation/groups?status=` | `suspected` (the default), `confirmed` or `cleared` |
| | `GET /moderation/groups/:id` | Its pattern, size, status, `vote_weight` and `revision` |
| | `GET /moderation/groups/:id/members` | Each member, and where their votes went |
| | `GET /moderation/groups/:id/votes` | Each coordinated vote, and when it was cast |
| | `GET /moderation/groups/:id/preview?genre=&limit=` | The front page with scores, with and without its discount |
| | `GET /moderation/preview?genre=&limit=` | The same, with and without every discount |
| | `POST /moderation/groups/:id/confirm`, `…/clear` | The `revision` they saw. 409 if it has changed |
| | `POST /moderation/scans`, `GET /moderation/scans/latest` | Starts a scan, or says when the last finished one began |
| The admin | `PUT`, `DELETE /moderators/:id` | Appoints or dismisses a moderator |

## Scores
A helpful vote adds 1,000 and an unhelpful one takes 1,000 away. The newer review wins a tie. A
group's coordinated votes, and no others, weigh less:

| The group is | Each coordinated vote weighs |
|-|-|
| suspected | 1,000 divided by the group's size, rounded down, so the whole group counts as one voter |
| confirmed | 0 |
| cleared | 1,000 |

A vote belongs to the first group that it's found in, and rings come before pile-ons. So clearing a
group gives the scores of a history in which the scans passed over its votes altogether. That isn't
always the history in which only that one suspicion was missing. Say five members trade with a sixth
and vote for nobody else, and five new accounts vote for one of her reviews too. A scan finds a ring
of 6 and a pile-on of 10. Once the ring is cleared the review scores 5,500, since the five's votes
count in full, though the pile-on alone would have left it 1,000.

## How groups are found
Every 15 minutes, a scan reads the last 90 days of votes and looks for two patterns.

**A ring** trades helpful votes (src/rings.stet).
- *Mutual and close in time.* Two members are partners if each has cast three timely votes for the
  other. A vote is timely if one is returned within a day, or it's within an hour of a vote on that
  review by another of the reviewer's mutual voters.
- *Rarely given to outsiders.* Going by who wrote the reviews in the genres where a member votes,
  some number of their votes would go to outsiders by chance. They're insular if that's at least
  five, and outsiders got at most a third of it. A small genre has few outsiders, so it expects few.
- The timely votes between insular partners are the coordinated ones.

**A pile-on** is five or more suspects who vote the same way on one review within an hour, and are
at least half of those who do around then (src/pile_ons.stet). A suspect is someone who either:
- casts two thirds of their votes that way on that one reviewer, unless they too review in the genre
  and it has at most 20 reviewers, or
- has joined such crowds to vote down three of that reviewer's reviews.

**The allowance for small genres** is for their reviewers, meaning those with a review there that was
written or voted on in the last 90 days. Up to 20 of them may vote for all of each other's reviews, at
any pace. It doesn't cover:
- Readers. Five who vote for a genre's only reviewer within an hour are suspected, unless over a third
  of their votes went to others.
- Reviewers who trade among themselves and pass over the genre's others, who count as outsiders.
- Reviewers who join crowds to vote down three of one colleague's reviews.

The scan misses cheats who spread their votes over days, give outsiders their share, vote in a one-way
circle, or boost many reviewers from the same accounts. It can suspect a burst of real newcomers.
The thresholds have been tried only on made-up communities.

## What's proved, and what's only tested
**Proved for every route and job,** and checked again at each change (src/state.stet):
- A review's stored counts move exactly with its votes, and nobody votes on their own review.
- Only its reviewer writes or removes a review. While it exists, only its voter changes a vote on it.
- A group starts out suspected and is never removed. Only a moderator who is neither in it nor its
  target changes its status. A vote that's marked as one group's is never reassigned to another.
- Only a moderator changes the catalog.

**Proved of the scores** (src/discount.stet, src/ranking.stet):
- Given a review's counts and its coordinated votes, those votes weigh what the table above says,
  and every other vote counts in full. Looking up the coordinated votes is only tested.
- Right after a group is cleared, every review's score is exactly what it would be with that group's
  votes unmarked, which is the score that its preview uses. That it stays so through later scans and
  restarts is only tested.

**Only tested:**
- Which groups are found, including the allowance for small genres.
- The order of the lists, that every review stays in them, and that replies carry the stored counts.
- That readers can't tell who is suspected, apart from what the order shows (see NOTES.md). The
  functions that list groups, evidence or ranked scores also take a moderator, which the compiler checks.
- That votes, scans and verdicts survive crashes and races. Quotas are checked at each change.

With a million votes (slow/million.sh), a scan took 0.4 s, the front page 3 ms, a restart 1.4 s and
the server 170 MB. The front page slows as discounted votes gather near the top: with 200,000 of
them it took 0.1 s.
