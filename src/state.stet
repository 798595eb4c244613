// The stored data, and the rules that every change to it follows.
import server/saved_state { Tx }
import server/store
import ./soundness { Accepted }

// The vendor's accounts have this role, and clients have none.
pub const vendor_role = 1

pub data Revision { standard: Accepted, published_at: Moment }

pub type State {
  pub revisions: store.Table<Int, Revision> = store.Table(),  // of the standard, numbered from 1
}

pub State is store.Tables

pub const database = saved_state.Database<State>.new()

// The number of the newest revision, or 0 if the vendor hasn't published one.
pub fn State.latest_revision(self) -> Int { @revisions.size() }

pub State is saved_state.Stored {
  keeps_members = true

  fn rules(before: State, after: State, edit tx: Tx) {
    State { revisions } = after

    // Each client's customizations are worked out from the revision that they're on.
    is_history_kept = revisions.all_old_rows(before.revisions, _ => false)
    tx.guard_rule("a published revision never changes", is_history_kept)

    is_by_vendor = revisions.all_changes(before.revisions, (_, _, _) => tx.role >= vendor_role)
    tx.guard_rule("only the vendor publishes", is_by_vendor)
  }
}
