// Who may see and do what. Queries and mutations ask these functions, and don't test the user
// themselves.
import calls
import server/backend { User }
import ./roles { Role }

pub fn may_post(user: User) -> Bool { user.role >= Role.guide.rank() }

pub fn check_may_post(user: User) {
  if not may_post(user) { fail calls.forbidden("Only a guide can post an outing.") }
}
