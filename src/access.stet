// Who may do what. Queries and mutations get their rows from these functions, and don't test the
// user themselves. The page is sent the same answers, so it offers only what the server allows.
import calls
import server/backend { User }
import ./roles
import ./roles { Role }
import ./state { State }
import ./thread { Thread }

pub type Action = read | rule_out

// The first row that matches wins.
table refusal_by_role(action: Action, role: Role) -> Str? {
  :read     | _        => none
  :rule_out | :trainee => "Only a bander can rule a candidate out."
  :rule_out | _        => none
}

// Returns why `user` may not do `action` to this thread, or none if they may.
fn refusal(user: User, _post: Thread, action: Action) -> Str? {
  refusal_by_role(action, roles.with_rank(user.role))
}

pub fn allowed(user: User, post: Thread) -> List<Action> {
  Action.all.filter(action => refusal(user, post, action) is none)
}

// Returns the thread if `user` may do `action` to it. Otherwise the page shows why they may not.
pub fn thread_for(db: State, user: User, id: Str, action: Action) -> Thread {
  post = db.threads.get(id) else fail calls.not_found("There's no such thread.")
  if refusal(user, post, action) is some(reason) { fail calls.forbidden(reason) }
  post
}
