// Ruling candidates out, and taking that back.
import calls { Seen }
import server/backend { Tx, User }
import ../share/bird { Bird }
import ../share/candidate { Candidate }
import ../share/evidence { Evidence, Note, Reason }
import ../share/out_of_date
import ../share/ruling { Ruling, covered, covers }
import ./access
import ./elimination
import ./elimination { Exclusions, exclusions }
import ./history
import ./state { State }
import ./thread { Reply, Thread, Withdrawal }
import ./thread_rules

// Every reply is in its thread's row, so this keeps that row a reasonable size.
const max_replies = 200

const just_corrected = "The bird's record was just corrected. Check it, and send again."

// `seen` is the record that the bander reasoned from, and `begun_at` is how long the history was
// when they began. Comparing lists would miss a change that was undone, and count their own.
// site/src/holding.stet says what the page does when either is out of date.
export mutation rule_out(
  user: User,
  edit db: State,
  edit tx: Tx,
  id: Text,
  seen: Seen<Bird>,
  begun_at: Size,
  rulings: List<Ruling>,
  evidence: Evidence,
  reason: Reason,
) {
  claim succeeds
    == ((old db).threads.row(id) is some(was)
      and access.may(user, was, :rule_out)
      and seen.value == was.bird
      and (every number in begun_at..(old db).events.count_under(id) {
        if (old db).events.row((id, number)) is some(entry) {
          entry.actor_id == user.id or entry.what is not (:added(_) | :took_off(_))
        }
      })
      and rulings.all(it => thread_rules.is_listed(it, was.candidates))
      and was.candidates.any(one => covers(rulings, one))
      and was.replies.size < 200)

  // The reply that's saved is the one that was sent, and nothing else changes in any thread.
  claim if succeeds {
    db.threads.differs_only_at(old db.threads, id)
      and (old db).threads.row(id) is some(was)
      and db.threads.row(id) is some(now)
      and now.replies.last() is some(added)
      and now == Thread { ..was, replies: now.replies }
      and now.replies == was.replies + [added]
      and (added.author_id, added.evidence, added.reason) == (user.id, evidence, reason)
      and added.withdrawal is none
      and added.ticked.is_empty()
      and every it: Ruling { added.rulings.has(it) == rulings.has(it) }
  }

  // The screen draws a reply where the history has it, so one with no entry would count unseen.
  claim if succeeds and (old db).threads.row(id) is some(was) {
    db.events.row((id, (old db).events.count_under(id)))?.what == :replied(was.replies.size)
  }

  var post = access.thread_for(db, user, id, :rule_out)
  seen.check_unchanged(post.bird, just_corrected)
  if history.has_another_changed_list(db, id, user.id, since: begun_at) {
    fail calls.invalid("The candidates changed. Check them, and send again.")
      .with_code(out_of_date.code)
  }

  made = checked_rulings(rulings, post.candidates)
  if post.replies.size >= max_replies {
    fail calls.invalid("This thread already has {max_replies} replies, which is all that it takes.")
  }

  reply = Reply { author_id: user.id, posted_at: tx.now, rulings: made, evidence, reason }
  history.record(edit db, tx, id, :replied(post.replies.size))
  post.replies.push(reply)
  db.threads.put(id, post)
}

// Returns the rulings without any repeats.
fn checked_rulings(rulings: [Ruling], candidates: [Candidate]) -> List<Ruling> {
  claim succeeds
    == (rulings.all(it => thread_rules.is_listed(it, candidates))
      and candidates.any(one => covers(rulings, one)))

  claim if succeeds {
    (every it: Ruling { result.has(it) == rulings.has(it) })
      and result.all(it => thread_rules.is_listed(it, candidates))
      and candidates.any(one => covers(result, one))
  }

  if rulings.is_empty() {
    fail calls.invalid("Tick at least one candidate, species or age to rule out.")
  }

  var made = List<Ruling>()
  for done, it in rulings {
    invariant every other: Ruling { made.has(other) == rulings[..done].has(other) }
    invariant rulings[..done].all(other => thread_rules.is_listed(other, candidates))

    if unlisted_name(it, candidates) is some(name) {
      fail calls.invalid("{name} isn't on this thread's list.")
    }

    if not made.has(it) { made.push(it) }
  }

  prove every one in candidates { covers(made, one) == covers(rulings, one) }
  if covered(candidates, made).is_empty() {
    fail calls.invalid("That excludes nothing, since it doesn't cover every year of any candidate.")
  }

  made
}

fn unlisted_name(ruling: Ruling, candidates: [Candidate]) -> Text? {
  claim (result is none) == thread_rules.is_listed(ruling, candidates)

  match ruling {
    :candidate(one) if not candidates.has(one) => one.label()
    :species(name) if not candidates.any(one => one.species == name) => Text(name)
    else => none
  }
}

// What withdrawing a reply would do. The page passes this back in place of the reply's position, so
// two people who both try to clear a contradiction don't take out two replies between them.
pub data Effect { id: Text, position: Int, remaining: List<Candidate>, restores: List<Candidate> }

pub fn effect_of_withdrawing(id: Str, post: Thread, excluded: Exclusions, position: Int) -> Effect {
  proved require elimination.are_exclusions_of(excluded, post)

  Effect {
    id,
    position,
    remaining: elimination.left_by(post, excluded),
    restores: elimination.restored_by(post, excluded, position),
  }
}

// When a head bander withdraws someone else's reply, the page calls that setting it aside.
// `record` is what they judged the reply against.
export mutation withdraw(
  user: User,
  edit db: State,
  edit tx: Tx,
  seen: Seen<Effect>,
  record: Seen<Bird>,
  note: Note,
) {
  spec chosen = seen.value
  claim succeeds
    == ((old db).threads.row(chosen.id) is some(was)
      and was.replies.get(chosen.position) is some(target)
      and access.may_withdraw(user, was, target)
      and chosen == effect_of_withdrawing(chosen.id, was, exclusions(was), chosen.position)
      and record.value == was.bird
      and (user.id == target.author_id or not note.is_blank()))

  // Only that reply is withdrawn, and what then remains is just what the person was told.
  claim if succeeds {
    db.threads.differs_only_at(old db.threads, chosen.id)
      and (old db).threads.row(chosen.id) is some(was)
      and db.threads.row(chosen.id) is some(now)
      and now.replies.get(chosen.position)?.withdrawal?.by_id == user.id
      and (every i, other in now.replies { i == chosen.position or was.replies.get(i) == other })
      and every one: Candidate {
        elimination.remains(now, one) == (chosen.remaining.has(one) or chosen.restores.has(one))
      }
  }

  // The reason that's saved is the one that was sent, the rest of the thread is as it was, and no
  // candidate is lost.
  claim if succeeds {
    (old db).threads.row(chosen.id) is some(was)
      and db.threads.row(chosen.id) is some(now)
      and now.replies.get(chosen.position)?.withdrawal?.note == note
      and now == Thread { ..was, replies: now.replies }
      and every one in was.candidates {
        if elimination.remains(was, one) { elimination.remains(now, one) }
      }
  }

  (id, position) = (seen.value.id, seen.value.position)
  var post = access.thread_to_withdraw_from(db, user, id, position)
  record.check_unchanged(post.bird, just_corrected)
  seen.check_unchanged(
    effect_of_withdrawing(id, post, exclusions(post), position),
    "What remains has just changed. Check what this would restore, and press again.",
  )

  if note.is_blank() and post.replies[position].author_id != user.id {
    fail calls.invalid("Tell its author why you're setting it aside.", field: "note")
  }

  elimination.withdraw(edit post, position, Withdrawal { by_id: user.id, at: tx.now, note })
  db.threads.put(id, post)
  history.record(edit db, tx, id, :withdrew(position))
}
