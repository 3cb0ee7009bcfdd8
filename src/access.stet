// Who may do what. Most routes take `Staff`, which the library checks. Every other test of the
// caller is here.
import error
import server/http { Staff }
import ./state { admin_role }

pub fn require_admin(staff: Staff<Text>) {
  if staff.role < admin_role { fail error.forbidden("Only an admin manages accounts.") }
}
