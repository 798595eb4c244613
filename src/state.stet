// The stored data, and the rules that every change to it follows.
import error
import json { Json }
import server/http { SignedIn }
import server/private_rows { Private }
import server/rules { Actor }
import server/saved_state { Tx }
import server/store
import ./access
import ./diagram { Diagram }
import ./mandatory { is_respected }
import ./soundness { Accepted }
import ./workflow { Attempt, Cause, Upgrade, Workflow, kept_version_count }

// The vendor's accounts have this role, and clients have none.
pub const vendor_role = 1

const max_pins = 5

pub data Revision { standard: Accepted, published_at: Moment }

// Whether the rollout may save a client's clean merge, or has to leave it to them.
pub type UpgradeMode = automatic | manual
pub UpgradeMode is Json

// The last merge that the rollout didn't save for a client, of this revision into this version. It
// has no conflicts if it only waits for a manual client.
pub data Holdup { revision: Int, version: Int, conflict_count: Int }

pub type State {
  pub revisions: store.Table<Int, Revision> = store.Table(),  // of the standard, numbered from 1
  pub workflows: store.Table<Text, Private<Workflow>> = store.Table(),  // by the client's id
  pub holdups: store.Table<Text, Holdup> = store.Table(),  // by the client's id
  pub upgrade_modes: store.Table<Text, UpgradeMode> = store.Table(),  // by the client's id

  // By the client's id and the version. It also has the one before each that's kept, from which its
  // changes are worked out. Storing the changes could take many times the room of a diagram.
  pub earlier_versions: store.Table<(Text, Int), Private<Workflow>> = store.Table(),

  // By the client's id and the version. It's private, so that no other module can drop a pin.
  pins: store.Table<(Text, Int), ()> = store.Table(),
}

pub State is store.Tables

pub fn State.new() -> State { State {} }

pub const database = saved_state.Database<State>.new()

// The caller, for a write that's already safe to repeat. Otherwise each idempotency key would store
// its reply for a day, with the whole diagram in it.
pub fn without_key(caller: SignedIn<Text>) -> Actor<Text> {
  rules.caller(caller).ignore_idempotency_key()
}

// The number of the newest revision, or 0 if the vendor hasn't published one.
pub fn State.latest_revision(self) -> Int { @revisions.size() }

pub fn State.standard(self, revision: Int) -> Accepted {
  @revisions.get(revision)?.standard else panic("a published revision is never removed")
}

// Fails with 404 if there's no such revision. Any that lie between the two are skipped.
pub fn State.upgrade_for(self, workflow: Workflow, revision: Int) -> Upgrade {
  target = error.found(@revisions.get(revision))
  Upgrade {
    revision,
    base: @standard(workflow.revision).diagram,
    standard: target.standard.diagram,
  }
}

pub fn State.upgrade_mode(self, client: Str) -> UpgradeMode {
  @upgrade_modes.get(client) else :automatic
}

// Whether the client's history keeps an earlier version, while `current` is their newest.
pub fn State.keeps(self, client: Str, current: Int, number: Int) -> Bool {
  number > current - kept_version_count or @pins.has((client, number))
}

fn State.drop_unless_needed(edit self, client: Str, current: Int, number: Int) {
  is_needed = @keeps(client, current, number) or @keeps(client, current, number + 1)
  if not is_needed { @earlier_versions.remove((client, number)) }
}

// Saves the client's next version, and moves the one that it replaces to their history.
pub fn State.save_workflow(edit self, tx: Tx, take workflow: Workflow, cause: Cause) {
  claim if (old self).workflows.row(tx.user_id)?.owner == tx.user_id
      and (old self).workflow_of(tx.user_id) is some(was)
      and old workflow.version == was.version + 1 {
    versions_stay(old self, self)
  }

  if @workflows.get(tx.user_id) is some(replaced) {
    previous = workflow.version - 1
    @earlier_versions.insert((tx.user_id, previous), replaced)
    @drop_unless_needed(tx.user_id, workflow.version, previous - kept_version_count)
  }

  @workflows.put(tx.user_id, Private(tx.user_id, workflow.stamped(cause, tx.now)))
}

// Saves the workflow that an attempt led to, if it led to one. Check first that the stored version
// is the one that was merged.
pub fn State.save_upgrade(edit self, tx: Tx, attempt: Attempt) {
  claim upgrades_keep_marks(old self, self) and upgrades_are_settled(old self, self)
  claim restores_are_exact(old self, self) and versions_stay(old self, self)

  :upgraded(next) = attempt.outcome else return
  current = access.workflow_to_change(self, tx)
  if not attempt.is_for(current, @upgrade_for(current, attempt.upgrade.revision)) {
    panic("a workflow's version and a revision's number each stand for one diagram")
  }

  prove are_respected(current, attempt.workflow.accepted.diagram, next)
  prove next.version == current.version + 1
  prove keeps_marks(current, next) and @is_settled_upgrade(current, next)

  // The rollout acts for a client, but it has no caller.
  @save_workflow(tx, next, if tx.caller_id == tx.user_id { :upgraded } else { :auto_upgraded })
}

// Saves a copy of the kept version `to`, if `version` is the current one, and returns it.
pub fn State.save_restore(edit self, tx: Tx, to: Int, version: Int) -> Workflow {
  claim upgrades_keep_marks(old self, self) and upgrades_are_settled(old self, self)
  claim restores_are_exact(old self, self) and versions_stay(old self, self)
  claim succeeds
    == ((old self).workflow_of(tx.user_id)?.version == version
      and (old self).kept_version(tx.user_id, to) is not none)

  // So a repeat fails, as a workflow's version only goes up.
  claim if succeeds {
    (old self).kept_version(tx.user_id, to) is some(kept)
      and @workflow_of(tx.user_id) is some(now)
      and now.has_contents_of(kept)
      and result.has_contents_of(kept)
      and now.version == version + 1
  }

  claim if succeeds and (old self).workflow_of(tx.user_id) is some(was) {
    @upgrade_mode(tx.user_id)
      == if result.revision < was.revision { :manual } else { (old self).upgrade_mode(tx.user_id) }
  }

  current = access.workflow_to_change(self, tx)
  current.check_version(version)
  next = current.restored(error.found(access.version_for_change(self, tx, to)))

  // Otherwise the upgrade would come straight back.
  if next.revision < current.revision { @upgrade_modes.put(tx.user_id, :manual) }
  @save_workflow(tx, next, :restored)
  next
}

// The numbers of the client's pinned versions, newest first.
pub fn State.pinned(self, client: Str) -> List<Int> {
  @pins.all().under(client).reversed().keys().map(((_, number)) => number)
}

pub fn State.pin(edit self, tx: Tx, number: Int) {
  claim identical(self, State { ..old self, pins: @pins })
  claim @pins.differs_only_at(old @pins, (tx.user_id, number))
  claim if succeeds { @is_pinned(tx.user_id, number) }
  claim succeeds
    == ((old self).has_own_version(tx.user_id, number)
      and ((old self).is_pinned(tx.user_id, number) or (old @pins).count_under(tx.user_id) < 5))

  _ = error.found(access.version_for_change(self, tx, number))
  if @pins.has((tx.user_id, number)) { return }
  if @pins.count_under(tx.user_id) >= max_pins {
    fail error.new(422, "at most 5 versions can be pinned", code: "too_many_pins")
  }

  @pins.insert((tx.user_id, number), ())
}

pub fn State.unpin(edit self, tx: Tx, number: Int) {
  claim identical(self, State { ..old self, pins: @pins, earlier_versions: @earlier_versions })
  claim @pins.differs_only_at(old @pins, (tx.user_id, number))
  claim if succeeds { not @is_pinned(tx.user_id, number) }
  claim succeeds == (old self).has_own_version(tx.user_id, number)
  claim versions_stay(old self, self)

  _ = error.found(access.version_for_change(self, tx, number))
  current = access.workflow_to_change(self, tx).version
  @pins.remove((tx.user_id, number))
  @drop_unless_needed(tx.user_id, current, number)
  @drop_unless_needed(tx.user_id, current, number - 1)
}

// The library calls this as the member who has left.
pub fn State.remove_member(edit self, edit tx: Tx, _member_id: Str) {
  // A new table won't compile until it's listed here.
  State { revisions: _, workflows: _, holdups: _, upgrade_modes: _, earlier_versions: _, pins: _ } =
    self
  @workflows.remove(tx.user_id)
  @holdups.remove(tx.user_id)
  @upgrade_modes.remove(tx.user_id)
  _ = @earlier_versions.remove_range(:under(tx.user_id))
  _ = @pins.remove_range(:under(tx.user_id))
}

pub State is saved_state.Stored {
  keeps_members = true
  keeps_jobs = true

  fn rules(before: State, after: State, edit tx: Tx) {
    State { revisions, workflows, holdups: _, upgrade_modes, earlier_versions, pins } = after

    // Each client's customizations are worked out from the revision that they're on.
    is_history_kept = revisions.all_old_rows(before.revisions, _ => false)
    tx.guard_rule("a published revision never changes", is_history_kept)

    is_by_vendor = revisions.all_changes(before.revisions, (_, _, _) => tx.role >= vendor_role)
    tx.guard_rule("only the vendor publishes", is_by_vendor)

    is_own = workflows.all_changes(before.workflows, (client, _, row) => {
      client == tx.user_id and (row is none or row?.owner == client)
    })

    tx.guard_rule("a client changes only their own workflow", is_own)

    // A merge is worked out before its change, and mustn't overwrite an edit that came between.
    moves_forward = workflows.all_changes(before.workflows, (client, old_row, new_row) => {
      (was_row, row) = (old_row else return true, new_row else return true)
      reader = private_rows.read_as(was_row.owner)
      (was, now) = (was_row.read(reader) else return false, row.read(reader) else return false)
      may_go_back = now.cause is :restored and after.upgrade_mode(client) is :manual
      now.version == was.version + 1 and (now.revision >= was.revision or may_go_back)
    })

    tx.guard_rule(
      "a workflow moves on a version at a time, and only a restore goes back",
      moves_forward,
    )

    // A job may act for a client, but it has no caller.
    is_asked_for = workflows.all_changes(before.workflows, (client, _, row) => {
      row is none or client == tx.caller_id or before.upgrade_mode(client) is :automatic
    })

    tx.guard_rule("only a manual client's own request changes their workflow", is_asked_for)

    is_own_choice = upgrade_modes.all_changes(before.upgrade_modes, (client, _, _) => {
      client == tx.caller_id or (client == tx.user_id and not workflows.has(client))
    })

    tx.guard_rule("only a client's own request changes their setting", is_own_choice)

    is_as_saved = earlier_versions.all_changes(before.earlier_versions, ((client, _), was, row) => {
      client == tx.user_id
        and (row is none or (was is none and row == before.workflows.get(client)))
    })

    tx.guard_rule("a history only gains its client's own version, as it was saved", is_as_saved)

    is_own_pin = pins.all_changes(before.pins, ((client, _), _, _) => {
      client == tx.caller_id or (client == tx.user_id and not workflows.has(client))
    })

    tx.guard_rule("only a client's own request changes their pins", is_own_pin)

    // These are only proved. The first two would take seconds to check.
    if not tx.skips_proof {
      proved require upgrades_keep_marks(before, after)
      proved require upgrades_are_settled(before, after)
      proved require restores_are_exact(before, after)
      proved require versions_stay(before, after)
      proved require pins_change_alone(before, after)
    }
  }
}

pub spec fn upgrades_keep_marks(before: State, after: State) -> Bool {
  every client: Text {
    if before.workflow_of(client) is some(was) and after.workflow_of(client) is some(now) {
      now.revision == was.revision or now.cause is :restored or keeps_marks(was, now)
    }
  }
}

pub spec fn upgrades_are_settled(before: State, after: State) -> Bool {
  every client: Text {
    if before.workflow_of(client) is some(was) and after.workflow_of(client) is some(now) {
      now.revision == was.revision or now.cause is :restored or before.is_settled_upgrade(was, now)
    }
  }
}

// The two rules above leave out a restore, so nothing else may pass for one.
pub spec fn restores_are_exact(before: State, after: State) -> Bool {
  every client: Text {
    if after.workflow_of(client) is some(now) and now.cause is :restored {
      identical(before.workflow_of(client), some(now)) or any number: Int {
        before.kept_version(client, number) is some(kept) and now.has_contents_of(kept)
      }
    }
  }
}

// A version stays just as it was saved, until the workflow is deleted, or there are 20 newer ones
// and it isn't pinned. So does the one that its changes are worked out from.
pub spec fn versions_stay(before: State, after: State) -> Bool {
  every client: Text, number: Int {
    if before.kept_version(client, number) is some(kept)
        and after.workflow_of(client) is some(now) {
      if now.version < number + 20 or after.is_pinned(client, number) {
        identical(after.kept_version(client, number), some(kept))
          and identical(after.version_before(client, number), before.version_before(client, number))
      }
    }
  }
}

// No edit, upgrade or restore adds or drops a pin, and no pin changes a workflow or its setting.
pub spec fn pins_change_alone(before: State, after: State) -> Bool {
  every client: Text, number: Int {
    if after.is_pinned(client, number) != before.is_pinned(client, number)
        and after.workflows.row(client) is some(now) {
      identical(before.workflows.row(client), some(now))
        and after.upgrade_modes.row(client) == before.upgrade_modes.row(client)
    }
  }
}

pub spec fn State.kept_version(self, client: Str, number: Int) -> Workflow? {
  current = try @workflow_of(client)
  if number == current.version { return current }
  if number > current.version { return none }
  if number <= current.version - 20 and not @is_pinned(client, number) { return none }
  stored = try @earlier_versions.row((client, number))
  stored.read(private_rows.read_as(client))
}

spec fn State.version_before(self, client: Str, number: Int) -> Private<Workflow>? {
  if number > 1 { @earlier_versions.row((client, number - 1)) } else { none }
}

spec fn State.has_own_version(self, client: Str, number: Int) -> Bool {
  @workflows.row(client)?.owner == client and @kept_version(client, number) is not none
}

spec fn State.is_pinned(self, client: Str, number: Int) -> Bool {
  @pins.row((client, number)) is not none
}

spec fn State.workflow_of(self, client: Str) -> Workflow? {
  stored = try @workflows.row(client)
  stored.read(private_rows.read_as(stored.owner))
}

// The same steps are mandatory, and there's no new way around any of them. The diagram that was
// checked may list the stored one's steps and transitions in another order.
spec fn keeps_marks(was: Workflow, now: Workflow) -> Bool {
  opaque

  now.mandatory == was.mandatory and any checked: Diagram { are_respected(was, checked, now) }
}

spec fn are_respected(was: Workflow, checked: Diagram, now: Workflow) -> Bool {
  checked == was.accepted.diagram
    and every step in was.mandatory { is_respected(checked, now.accepted.diagram, step) }
}

// It's what comes of upgrading between those two published revisions, with no conflict left.
spec fn State.is_settled_upgrade(self, was: Workflow, now: Workflow) -> Bool {
  opaque

  base = @revisions.row(was.revision) else return false
  target = @revisions.row(now.revision) else return false
  any attempt: Attempt {
    attempt.workflow == was
      and attempt.upgrade.base == base.standard.diagram
      and attempt.upgrade.standard == target.standard.diagram
      and attempt.outcome is :upgraded(next)
      and now.version == next.version
      and now.has_contents_of(next)
  }
}
