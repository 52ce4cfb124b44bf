// Ruling candidates out, and taking that back.
import calls { Seen }
import server/backend { Tx, User }
import ../share/bird { Bird }
import ../share/candidate { Candidate }
import ../share/evidence { Evidence, Note, Reason }
import ./access
import ./elimination
import ./history
import ./state { State }
import ./thread { Reply, Thread, Withdrawal }

// Every reply is in its thread's row, so this keeps that row a reasonable size.
const max_replies = 200

const just_corrected = "The bird's record was just corrected. Check it, and send again."

// `seen` is the record that the bander reasoned from.
export mutation rule_out(
  user: User,
  edit db: State,
  edit tx: Tx,
  id: Text,
  seen: Seen<Bird>,
  excludes: List<Candidate>,
  evidence: Evidence,
  reason: Reason,
) {
  claim succeeds
    == ((old db).threads.row(id) is some(was)
      and access.may(user, was, :rule_out)
      and seen.value == was.bird
      and not excludes.is_empty()
      and excludes.all(one => was.candidates.has(one))
      and was.replies.size < 200)

  // The reply that's saved is the one that was sent, and nothing else changes in any thread.
  claim if succeeds {
    db.threads.differs_only_at(old db.threads, id)
      and (old db).threads.row(id) is some(was)
      and db.threads.row(id) is some(now)
      and now.replies.last() is some(added)
      and now == Thread { ..was, replies: now.replies }
      and now.replies == was.replies + [added]
      and (added.author_id, added.evidence, added.reason) == (user.id, evidence, reason)
      and added.withdrawal is none
      and every one: Candidate { added.excludes.has(one) == excludes.has(one) }
  }

  // The screen draws a reply where the history has it, so one with no entry would count unseen.
  claim if succeeds and (old db).threads.row(id) is some(was) {
    db.events.row((id, (old db).events.count_under(id)))?.what == :replied(was.replies.size)
  }

  var post = access.thread_for(db, user, id, :rule_out)
  seen.check_unchanged(post.bird, just_corrected)
  if excludes.is_empty() {
    fail calls.invalid("Tick at least one candidate to rule out.")
  }

  if excludes.first_where(one => not post.candidates.has(one)) is some(unlisted) {
    fail calls.invalid("{unlisted.label()} isn't on this thread's list.")
  }

  if post.replies.size >= max_replies {
    fail calls.invalid("This thread already has {max_replies} replies, which is all that it takes.")
  }

  // This puts them in the thread's order, and drops any repeats.
  listed = post.candidates.filter(one => excludes.has(one))
  reply = Reply { author_id: user.id, posted_at: tx.now, excludes: listed, evidence, reason }
  history.record(edit db, tx, id, :replied(post.replies.size))
  post.replies.push(reply)
  db.threads.put(id, post)
}

// What withdrawing a reply would do. The page passes this back in place of the reply's position, so
// two people who both try to clear a contradiction don't take out two replies between them.
pub data Effect { id: Text, position: Int, remaining: List<Candidate>, restores: List<Candidate> }

pub fn effect_of_withdrawing(id: Str, post: Thread, position: Int) -> Effect {
  Effect {
    id,
    position,
    remaining: elimination.remaining(post),
    restores: elimination.restored_by(post, position),
  }
}

// When a head bander withdraws someone else's reply, the page calls that setting it aside.
// `record` is what they judged the reply against.
export mutation withdraw(
  user: User,
  edit db: State,
  edit tx: Tx,
  seen: Seen<Effect>,
  record: Seen<Bird>,
  note: Note,
) {
  spec chosen = seen.value
  claim succeeds
    == ((old db).threads.row(chosen.id) is some(was)
      and was.replies.get(chosen.position) is some(target)
      and access.may_withdraw(user, was, target)
      and chosen == effect_of_withdrawing(chosen.id, was, chosen.position)
      and record.value == was.bird
      and (user.id == target.author_id or not note.is_blank()))

  // Only that reply is withdrawn, and what then remains is just what the person was told.
  claim if succeeds {
    db.threads.differs_only_at(old db.threads, chosen.id)
      and (old db).threads.row(chosen.id) is some(was)
      and db.threads.row(chosen.id) is some(now)
      and now.replies.get(chosen.position)?.withdrawal?.by_id == user.id
      and (every i, other in now.replies { i == chosen.position or was.replies.get(i) == other })
      and every one: Candidate {
        elimination.remains(now, one) == (chosen.remaining.has(one) or chosen.restores.has(one))
      }
  }

  // The reason that's saved is the one that was sent, the rest of the thread is as it was, and no
  // candidate is lost.
  claim if succeeds {
    (old db).threads.row(chosen.id) is some(was)
      and db.threads.row(chosen.id) is some(now)
      and now.replies.get(chosen.position)?.withdrawal?.note == note
      and now == Thread { ..was, replies: now.replies }
      and every one in was.candidates {
        if elimination.remains(was, one) { elimination.remains(now, one) }
      }
  }

  (id, position) = (seen.value.id, seen.value.position)
  var post = access.thread_to_withdraw_from(db, user, id, position)
  record.check_unchanged(post.bird, just_corrected)
  seen.check_unchanged(
    effect_of_withdrawing(id, post, position),
    "What remains has just changed. Check what this would restore, and press again.",
  )

  if note.is_blank() and post.replies[position].author_id != user.id {
    fail calls.invalid("Tell its author why you're setting it aside.", field: "note")
  }

  elimination.withdraw(edit post, position, Withdrawal { by_id: user.id, at: tx.now, note })
  db.threads.put(id, post)
  history.record(edit db, tx, id, :withdrew(position))
}
