// Looks for groups, on a schedule and when a moderator asks.
import cores
import error
import tasks
import server/http { Request, Response, Staff }
import server/jobs
import server/rules
import server/saved_state { Tx }
import server/verbs { Verbs }
import ./findings { Finding }
import ./library { VoteKey }
import ./pile_ons
import ./recent
import ./rings
import ./state { database, Scan, State }

const period = 15m
const rows_per_change = 1_000

// A pattern is left alone once its newest vote has been scanned for this long. After that, the
// votes and reviews that explained it drop out of what a scan reads, and what's left can look
// guilty.
const watched_for = 24h * 7

data Scans {}
Scans is jobs.Queue { name = "scans" }

// The queue has only this owner.
const everyone = "everyone"

pub fn add_routes(edit router: http.Router<Text>) {
  router.write("POST /moderation/scans", ask)
  router.read("GET /moderation/scans/latest", latest)

  router.background(() => jobs.every(database, "scan", period, (_, tx) => add_job(edit tx)))
  router.background(() => {
    options = jobs.Options {
      max_concurrent: 1,
      try_timeout: period,
      limits: tasks.Limits { cpu: :total(period) },
    }

    Scans {}.run(
      database,
      :one_peer,
      _ => scan(),
      (state, _, _, done) => state.last_scan = done,
      options,
    )
  })
}

// A scan that's running may have missed the latest votes, so one more can wait behind it.
pub fn add_job(edit tx: Tx) {
  if Scans {}.count_for(tx, everyone) < 2 { Scans {}.add(edit tx, everyone, "") }
}

fn ask(caller: Staff<Text>, request: Request) -> Response {
  database.write(request, caller, (_, tx) => {
    add_job(edit tx)
    http.empty(202)
  })
}

fn latest(_: Staff<Text>) -> Scan { error.found(database.state().last_scan) }

// The search reads a snapshot, so voting goes on meanwhile. It's safe to stop and run again, since
// a vote is only ever marked once.
//
// Tests with no server call the same three steps, so put new logic in those and not here.
fn scan() -> Scan {
  started_at = Clock.now()
  snapshot = database.state()
  found = cores.compute(() => search(snapshot, started_at))
    else fail error.unavailable("the scan was stopped")

  in_batches(found, rows_per_change, batch => {
    database.change(rules.no_caller(), (state, tx) => save(edit state, edit tx, batch))
  })

  found.scan
}

// The findings leave out the votes that are already marked.
data Search { scan: Scan, to_collect: List<VoteKey>, findings: List<Finding> }

fn search(state: State, now: Moment) -> Search {
  activity = recent.activity_at(state.library, now)
  var findings = rings.find(activity) + pile_ons.find(activity)
  if state.last_scan is some(last) {
    since = last.started_at - watched_for
    findings.retain(finding => finding.votes.any(vote => vote.cast_at >= since))
  }

  for edit finding in findings {
    finding.votes.retain(vote => state.groups.is_news(state.library, vote))
  }

  Search {
    scan: Scan { started_at: now, votes_examined: activity.ballots.size },
    to_collect: state.groups.to_collect(activity),
    findings,
  }
}

// What one change saves.
type Batch = collect([VoteKey]) | record([Finding])

// Other writes wait for a change, and each change waits for the disk. So this splits a large
// finding, and puts small ones together, to make batches of about `size` rows.
fn in_batches<E>(found: Search, size: Size, each_batch: fn(Batch) fails E) {
  // These come first, so that a pattern gets only the votes that are still free.
  for keys in found.to_collect.chunks(size) { each_batch(:collect(keys)) }

  var parts = List<Finding>(), rows = 0
  for finding in found.findings {
    for votes in finding.votes.chunks(size) {
      parts.push(Finding { pattern: finding.pattern, members: finding.members, votes })
      rows += finding.members.size + votes.size
      if rows >= size {
        each_batch(:record(parts))
        parts.clear()
        rows = 0
      }
    }
  }

  if not parts.is_empty() { each_batch(:record(parts)) }
}

// Tests whose members have no accounts pass their own `is_present`.
fn save(
  edit state: State,
  edit tx: Tx,
  batch: Batch,
  is_present: fn(Tx, Str) -> Bool = has_account,
) {
  match batch {
    :collect(keys) => state.groups.collect(state.library, keys)
    :record(found) => {
      // Someone who has left since the snapshot may be cleaned up already, so they mustn't be
      // added.
      var parts: List<Finding> = copy found
      for edit part in parts { part.members.retain((id, _) => is_present(tx, id)) }
      state.groups.record_all(edit tx, state.library, parts)
    }
  }
}

fn has_account(tx: Tx, member: Str) -> Bool { tx.members.get(member) is not none }
