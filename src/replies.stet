// Ruling candidates out.
import calls { Seen }
import server/backend { Tx, User }
import ../share/bird { Bird }
import ../share/candidate { Candidate }
import ../share/evidence { Evidence, Reason }
import ./access
import ./state { State }
import ./thread { Reply }

// Every reply is in its thread's row, so this keeps that row a reasonable size.
const max_replies = 200

// `seen` is the record that the bander reasoned from.
export mutation rule_out(
  user: User,
  edit db: State,
  edit tx: Tx,
  id: Text,
  seen: Seen<Bird>,
  excludes: List<Candidate>,
  evidence: Evidence,
  reason: Reason,
) {
  var post = access.thread_for(db, user, id, :rule_out)
  seen.check_unchanged(post.bird, "The bird's record was just corrected. Check it, and send again.")
  if excludes.is_empty() {
    fail calls.invalid("Tick at least one candidate to rule out.")
  }

  if excludes.first_where(one => not post.candidates.has(one)) is some(unlisted) {
    fail calls.invalid("{unlisted.label()} isn't on this thread's list.")
  }

  if post.replies.size >= max_replies {
    fail calls.invalid("This thread already has {max_replies} replies, which is all that it takes.")
  }

  // This puts them in the thread's order, and drops any repeats.
  listed = post.candidates.filter(one => excludes.has(one))
  reply = Reply { author_id: user.id, posted_at: tx.now, excludes: listed, evidence, reason }
  post.replies.push(reply)
  db.threads.put(id, post)
}
