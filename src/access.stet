// Who may do what. Handlers don't test a caller's role themselves.
import error
import server/saved_state { Tx }

pub const moderator_role = 1
pub const admin_role = 2

pub fn moderates(role: Int) -> Bool { role >= moderator_role }

// The router has already refused other callers. This tests the role that the change is made with,
// which is the one that the rules see.
pub fn require_moderator(tx: Tx) {
  if not moderates(tx.role) { fail error.forbidden() }
}

pub fn require_admin(tx: Tx) {
  if tx.role < admin_role { fail error.forbidden() }
}
