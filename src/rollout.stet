// Merges each new revision into every client's workflow, in the background. For a manual client,
// it only records what the merge would come to.
import cores
import error
import tasks
import server/http
import server/jobs
import server/saved_state { Operator, Tx }
import ./access
import ./state { Holdup, State, database }
import ./workflow { Attempt }

// A job holds the id of the last client who has been given an upgrade job, or "" at first.
data Announcements {}
Announcements is jobs.Queue { name = "announcements" }

// A job holds a client's id. It always aims for the latest revision, so a client needs only one.
data Upgrades {}
Upgrades is jobs.Queue { name = "upgrades" }

// Other writers wait for a change, so one doesn't go through every client.
const clients_per_change = 500

pub fn add_workers(edit router: http.Router<Text>) {
  // A merge only computes, so running many at once would just make each one slower.
  options = jobs.Options {
    give_up: :not_ever,
    max_concurrent: 4,
    limits: tasks.Limits { cpu: :total(1m) },
    try_timeout: 5m,
  }

  router.background(() => Announcements {}.run(database, :exact, _ => (), announce_next, options))
  database.background(
    edit router,
    operator => Upgrades {}.run(
      database,
      :exact,
      job => attempt_upgrade(operator, job.value),
      (edit state, edit tx, client, attempt) => save_attempt(
        edit state,
        edit tx,
        operator,
        client,
        attempt,
      ),
      options,
    ),
  )
}

// Call this in the change that publishes a revision.
pub fn announce(edit tx: Tx) { Announcements {}.add(edit tx, "vendor", "") }

fn announce_next(edit state: State, edit tx: Tx, last_client: Text, _: ()) {
  clients = state.workflows.all().after(last_client).limit(clients_per_change).keys()
  for client in clients { schedule(edit tx, client) }
  if clients.last() is some(last) { Announcements {}.add(edit tx, "vendor", last) }
}

// Call this in a change that may have settled the caller's conflicts, or let their upgrade go live.
pub fn retry_if_behind(state: State, edit tx: Tx, revision: Int) {
  if revision < state.latest_revision() { schedule(edit tx, copy tx.user_id) }
}

fn schedule(edit tx: Tx, client: Str) {
  if Upgrades {}.count_for(tx, client) == 0 { Upgrades {}.add(edit tx, client, client) }
}

// Returns none if the client has left.
fn attempt_upgrade(operator: Operator, client: Str) -> Attempt? {
  (workflow, upgrade) = {
    state = database.state()
    workflow = try access.workflow_for_rollout(state, operator, client)
    (workflow, state.upgrade_for(workflow, state.latest_revision()))
  }

  cores.compute(() => Attempt(workflow, upgrade, :choices(Map())))
    else fail error.unavailable("the merge was put off")
}

fn save_attempt(edit state: State, edit tx: Tx, operator: Operator, client: Str, made: Attempt?) {
  claim if (old state).upgrade_mode(client) is :manual {
    identical(state.workflows, old state.workflows)
  }

  attempt = made else return
  (revision, version) = (attempt.upgrade.revision, attempt.workflow.version)
  current = access.workflow_for_rollout(state, operator, client) else return

  // Whatever changed during the merge found this job still queued, and so didn't add another.
  if version != current.version or revision != state.latest_revision() {
    return Upgrades {}.add(edit tx, client, client)
  }

  tx.act_for(operator, client)
  match attempt.outcome {
    // The setting is read here, since it may have changed during the merge.
    :upgraded(_) => match state.upgrade_mode(client) {
      :automatic => state.save_upgrade(tx, attempt)
      :manual => state.holdups.put(client, Holdup { revision, version, conflict_count: 0 })
    }
    :blocked(conflicts) => {
      conflict_count = conflicts.disputes.size + conflicts.problems.size
      state.holdups.put(client, Holdup { revision, version, conflict_count })
    }
    :already_applied => {}
  }
}
