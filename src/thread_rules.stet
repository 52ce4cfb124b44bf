// How a saved thread may change. `State.rules` asks each of these about every change, giving it the
// thread as it was and as it's about to be saved. They call nothing that the mutations decide by,
// and their claims only help to prove that the two agree.
import ../share/candidate { Age, Candidate, is_year_of, share_a_year }
import ../share/ruling { Ruling, covers, rules_out }
import ../share/spelling
import ./elimination { excludes, remains }
import ./history { Event }
import ./roles { Role }
import ./thread { Reply, Thread }

// Who is making a change.
pub data Actor { id: Text, rank: Int }

fn Actor.is_bander(self) -> Bool { @rank >= Role.bander.rank() }
fn Actor.is_head_bander(self) -> Bool { @rank >= Role.head_bander.rank() }

// ## Posting and correcting

pub fn is_corrected_by_asker(actor: Actor, was: Thread?, now: Thread?) -> Bool {
  (some(earlier), some(saved)) = (was, now) else return true
  saved.asker_id == earlier.asker_id and (saved.bird == earlier.bird or actor.id == saved.asker_id)
}

pub fn new_record_is_from_1900_on(was: Thread?, now: Thread?) -> Bool {
  saved = now else return true
  was?.bird == saved.bird or saved.bird.caught_on.year > 1899
}

// ## Candidates

pub fn is_valid_list(candidates: [Candidate]) -> Bool {
  2 <= candidates.size <= 16 and every i in 0..candidates.size {
    every j in 0..i { candidates[i] != candidates[j] }
  }
}

pub fn candidates_change_by_right(actor: Actor, was: Thread?, now: Thread?) -> Bool {
  (some(earlier), some(saved)) = (was, now) else return true
  is_any_added = saved.candidates.any(one => not earlier.candidates.has(one))
  is_any_taken_off = earlier.candidates.any(one => not saved.candidates.has(one))
  actor.id == earlier.asker_id or (not is_any_taken_off and (actor.is_bander() or not is_any_added))
}

// Otherwise the asker could force an answer by taking its rivals off the list.
pub fn candidates_are_kept(was: Thread?, now: Thread?) -> Bool {
  (some(earlier), some(saved)) = (was, now) else return true
  saved.replies.is_empty() or earlier.candidates.all(one => saved.candidates.has(one))
}

pub fn gains_no_overlap(was: Thread?, now: Thread?) -> Bool {
  saved = now else return true
  every i in 0..saved.candidates.size {
    every j in 0..i {
      (was is some(earlier)
          and earlier.candidates.has(saved.candidates[i])
          and earlier.candidates.has(saved.candidates[j]))
        or not is_overlap(saved.candidates[j], saved.candidates[i])
    }
  }
}

pub fn is_overlap(a: Candidate, b: Candidate) -> Bool {
  claim result == share_a_year(a, b)

  (one, other) = (span_of(a.age), span_of(b.age))
  one.0 <= other.1
    and other.0 <= one.1
    and spelling.species_key(a.species) == spelling.species_key(b.species)
}

// Otherwise a change could put a candidate out of the rulings' reach.
pub fn spares_nothing_more(was: Thread?, now: Thread?) -> Bool {
  saved = now else return true
  saved.spared.is_empty() or was?.spared == saved.spared
}

// ## Replies and withdrawals

pub fn replies_are_by_banders(actor: Actor, was: Thread?, now: Thread?) -> Bool {
  saved = now else return true
  for position in (was?.replies.size else 0)..saved.replies.size {
    is_own = saved.replies[position].author_id == actor.id
    if not is_own or not actor.is_bander() { return false }
  }

  true
}

pub fn new_replies_exclude_something(was: Thread?, now: Thread?) -> Bool {
  saved = now else return true
  for position in (was?.replies.size else 0)..saved.replies.size {
    reply = saved.replies[position]
    if not reply.ticked.is_empty() or excluded_by(reply, saved.candidates, []).is_empty() {
      return false
    }
  }

  true
}

pub fn replies_name_what_is_listed(post: Thread) -> Bool {
  post.replies.all(reply => names_what_is_listed(reply, post.candidates))
}

fn names_what_is_listed(reply: Reply, candidates: [Candidate]) -> Bool {
  not (reply.rulings.is_empty() and reply.ticked.is_empty())
    and reply.rulings.all(it => is_listed(it, candidates))
    and reply.ticked.all(one => candidates.has(one))
}

pub fn is_listed(ruling: Ruling, candidates: [Candidate]) -> Bool {
  match ruling {
    :candidate(one) => candidates.has(one)
    :species(name) => candidates.any(one => one.species == name)
    :age(_) => true
  }
}

pub fn replies_are_kept(was: Thread?, now: Thread?) -> Bool {
  earlier = was else return true
  saved = now else return earlier.replies.is_empty()
  if saved.replies.size < earlier.replies.size { return false }
  for position, reply in earlier.replies {
    if not is_same_reply(reply, saved.replies[position]) { return false }
  }

  true
}

// All that can happen to a reply is that it's withdrawn, once.
fn is_same_reply(was: Reply, now: Reply) -> Bool {
  now == was or (was.withdrawal is none and Reply { ..now, withdrawal: none } == was)
}

pub fn withdrawals_are_allowed(actor: Actor, was: Thread?, now: Thread?) -> Bool {
  saved = now else return true
  for position, reply in saved.replies {
    withdrawal = reply.withdrawal else continue
    if was is some(earlier) and earlier.replies.get(position) == reply { continue }
    may_withdraw = actor.id == reply.author_id or actor.is_head_bander()
    if not may_withdraw or withdrawal.by_id != actor.id { return false }
  }

  true
}

pub fn setting_aside_is_explained(was: Thread?, now: Thread?) -> Bool {
  saved = now else return true
  for position, reply in saved.replies {
    withdrawal = reply.withdrawal else continue
    if was is some(earlier) and earlier.replies.get(position) == reply { continue }
    if withdrawal.by_id != reply.author_id and withdrawal.note.is_blank() { return false }
  }

  true
}

// ## Closing, reopening and deleting

pub fn is_closed_by_right(actor: Actor, was: Thread?, now: Thread?) -> Bool {
  saved = now else return true
  is_closing = saved.status is not :open and was?.status != saved.status
  not is_closing or actor.id == saved.asker_id or actor.is_head_bander()
}

pub fn is_closed_on_answer_by_trainee(actor: Actor, was: Thread?, now: Thread?) -> Bool {
  now?.status is some(:identified(_) | :species_only(_))
    and was?.status != now?.status
    and not actor.is_bander()
}

// Each correction and added candidate of the asker's is followed by a reply that still stands.
pub fn is_checked(post: Thread, entries: [Event]) -> Bool {
  every i in 0..entries.size {
    entries[i].actor_id != post.asker_id
      or entries[i].what is not (:corrected(_, _) | :added(_))
      or any later in i..entries.size {
        entries[later].what is :replied(position)
          and post.replies.get(position) is some(reply)
          and reply.withdrawal is none
      }
  }
}

pub fn answer_is_all_that_remains(post: Thread) -> Bool {
  :identified(answer) = post.status else return true
  left_in(post) == [answer]
}

pub fn species_is_all_that_remains(post: Thread) -> Bool {
  :species_only(answer) = post.status else return true
  left = left_in(post)
  post.replies.any(reply => reply.withdrawal is none)
    and left.size >= 2
    and left.all(one => spelling.species_key(one.species) == spelling.species_key(answer.species))
    and if left.all(one => one.age is not none) {
      answer.ages == left.filter_map(one => one.age)
    } else {
      answer.ages.is_empty()
    }
}

pub fn stays_as_it_closed(was: Thread?, now: Thread?) -> Bool {
  earlier = was else return true
  saved = now else return earlier.status is :open
  earlier.status is :open
    or saved == earlier
    or saved
      == Thread { ..earlier, status: :open, times_reopened: saved.times_reopened, spared: [] }
}

pub fn is_reopened_by_right(actor: Actor, was: Thread?, now: Thread?) -> Bool {
  (some(earlier), some(saved)) = (was, now) else return true
  is_reopening = earlier.status is not :open and saved.status is :open
  not is_reopening or actor.id == earlier.asker_id or actor.is_bander()
}

// Otherwise a closing that was sent before the reopening would pass for a current one.
pub fn reopenings_are_counted(was: Thread?, now: Thread?) -> Bool {
  (some(earlier), some(saved)) = (was, now) else return true
  if earlier.status is not :open and saved.status is :open {
    saved.times_reopened > earlier.times_reopened
  } else {
    saved.times_reopened == earlier.times_reopened
  }
}

pub fn is_deleted_by_right(actor: Actor, was: Thread?, now: Thread?) -> Bool {
  (some(earlier), none) = (was, now) else return true
  actor.id == earlier.asker_id or actor.is_head_bander()
}

// ## Photos

// `post` is the photo's thread as it was before the change.
pub fn photo_changes_by_right(actor: Actor, post: Thread?, is_removal: Bool) -> Bool {
  earlier = post else return false
  actor.id == earlier.asker_id or (is_removal and actor.is_head_bander())
}

// ## The history

pub fn history_is_kept(actor: Actor, was: Event?, now: Event?) -> Bool {
  earlier = was else return now?.actor_id == actor.id
  earlier.what is :remarked(_)
    and now == Event { ..earlier, what: :removed_remark }
    and (actor.id == earlier.actor_id or actor.is_head_bander())
}

// `is_checked` reads the history from before a closing, and a reply is held by what's new in it, so
// that has to have every amendment. `entry` is the first that this change adds to it.
pub fn amendment_is_entered(was: Thread?, now: Thread?, entry: Event?) -> Bool {
  (some(earlier), some(saved)) = (was, now) else return true
  is_corrected = saved.bird != earlier.bird
  is_any_added = saved.candidates.any(one => not earlier.candidates.has(one))
  is_any_taken_off = earlier.candidates.any(one => not saved.candidates.has(one))
  is_closing = earlier.status is :open and saved.status is not :open
  (not is_corrected or (entry?.what is some(:corrected(_, _)) and not is_closing))
    and (not is_any_added or (entry?.what is some(:added(_)) and not is_closing))
    and (not is_any_taken_off or entry?.what is some(:took_off(_) | :added(_)))
}

// ## What remains, worked out a second way
// The mutations go by elimination.stet and share/ruling.stet, which ask of each year whether an age
// stands for it. This goes by spans of years, so that one slip can't be in both.

// The first and last calendar years of life that an age stands for, with 4 for "or later".
table span_of(age: Age?) -> (Int, Int) {
  some(:hy)  => (1, 1)
  some(:sy)  => (2, 2)
  some(:ty)  => (3, 3)
  some(:ahy) => (2, 4)
  some(:asy) => (3, 4)
  some(:aty) => (4, 4)
  none       => (1, 4)
}

// What a ruling is about. With no key, that's every species.
data Scope { species_key: Text?, span: (Int, Int) }

fn scope_of(ruling: Ruling) -> Scope {
  match ruling {
    :candidate(one) => Scope {
      species_key: spelling.species_key(one.species),
      span: span_of(one.age),
    }
    :species(name) => Scope { species_key: spelling.species_key(name), span: span_of(none) }
    :age(age) => Scope { species_key: none, span: span_of(age) }
  }
}

spec fn holds(scope: Scope, one: Candidate, year: Int) -> Bool {
  scope.span.0 <= min(year, 4) <= scope.span.1
    and (scope.species_key is none or scope.species_key == spelling.species_key(one.species))
}

spec fn is_all_held(one: Candidate, scopes: [Scope]) -> Bool {
  opaque

  every year: Int {
    if is_year_of(one.age, year) {
      any it in scopes { holds(it, one, year) }
    }
  }
}

fn is_in_scope(one: Candidate, scopes: [Scope]) -> Bool {
  claim result == is_all_held(one, scopes)

  (key, (first, last)) = (spelling.species_key(one.species), span_of(one.age))
  for year in first..=last {
    invariant every done in first..year {
      any it in scopes { holds(it, one, done) }
    }

    if not scopes.any(
      it => it.span.0 <= year <= it.span.1 and (it.species_key is none or it.species_key == key)
    ) {
      prove is_year_of(one.age, year) and every it in scopes { not holds(it, one, year) }
      return false
    }
  }

  true
}

fn excluded_by(reply: Reply, candidates: [Candidate], spared: [Candidate]) -> List<Candidate> {
  claim result == candidates.filter(one => excludes(reply, one, spared))

  scopes = reply.rulings.map(it => scope_of(it))
  prove every i in 0..scopes.size { scopes[i] == scope_of(reply.rulings[i]) }
  prove every one in candidates { is_all_held(one, scopes) == covers(reply.rulings, one) } by {
    prove every year: Int {
      every i in 0..scopes.size {
        if year >= 1 {
          holds(scopes[i], one, year) == rules_out(reply.rulings[i], one.species, year)
        }
      }
    }
  }

  candidates.filter(
    one => reply.ticked.has(one) or (is_in_scope(one, scopes) and not spared.has(one))
  )
}

fn left_in(post: Thread) -> List<Candidate> {
  claim result == post.candidates.filter(one => remains(post, one))

  var out = List<Candidate>()
  for done, reply in post.replies {
    invariant every one in post.candidates {
      out.has(one) == any it in post.replies[..done] {
        it.withdrawal is none and excludes(it, one, post.spared)
      }
    }

    if reply.withdrawal is none {
      out.append(excluded_by(reply, post.candidates.filter(one => not out.has(one)), post.spared))
    }
  }

  post.candidates.filter(one => not out.has(one))
}
