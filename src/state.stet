// What the server saves, and the rules that it follows. Rows are held in memory, and each change is
// synced to a log on disk before the reply is sent.
import server/attachments
import server/backend_uploads { SavedFile }
import server/members
import server/saved_state
import server/store
import ../share/spelling
import ./allowance
import ./history { Event }
import ./roles { Role }
import ./thread { Thread }
import ./thread_rules
import ./thread_rules { Actor }

// A form shows the message that follows each `where`.
pub type UserName = Text
  where not it.is_blank() and it.char_count() <= 100, "Enter a name of up to 100 characters."

// Everyone who is signed in may see all of these rows, so no table is private.
pub type State {
  // By user id. Show these to others, and not email addresses.
  pub names: store.Table<Text, UserName> = store.Table(),
  pub threads: store.Table<Text, Thread, store.InMemory, ThreadIndexes> = store.Table(),  // by id
  // By thread and number.
  pub events: store.Table<(Text, Int), Event, store.InMemory, EventIndexes> = store.Table(),
  pub photos: store.Table<(Text, Text), SavedFile> = store.Table(),  // by thread and photo id
}

pub State is store.Tables

pub data ThreadIndexes { by_asker: store.Index<(Text, Moment)> }

pub ThreadIndexes is store.Indexes<Text, Thread> {
  fn add_keys(edit self, _id: Text, post: Thread) { @by_asker.add((post.asker_id, post.asked_at)) }
}

pub data EventIndexes { by_actor: store.Index<(Text, Moment)> }

pub EventIndexes is store.Indexes<(Text, Int), Event> {
  fn add_keys(edit self, _key: (Text, Int), event: Event) {
    @by_actor.add((event.actor_id, event.at))
  }
}

pub const database = saved_state.Database<State>.new()

// Users sign in with an email address that they've shown is theirs. Their session is in a cookie.
pub const store_options: saved_state.Options = saved_state.Options {
  members: members.Options {
    token_transport: :cookie,
    names: :confirmed_emails,
    // So that a head bander who leaves can be removed by another.
    top_role: Role.head_bander.rank(),
  },
  // This keeps one account from filling the disk.
  files: attachments.Options { max_bytes_per_owner: 1_000_000_000, max_files_per_owner: 2_000 },
}

pub State is saved_state.Stored {
  keeps_members = true
  keeps_jobs = true
  keeps_files = true
  staff_role = Role.head_bander.rank()  // The lowest rank for an export that takes `Staff`.

  // This runs after every change, whichever mutation, job or sign-up made it. If a rule is broken,
  // nothing is saved. state.tests breaks each one on purpose, and thread_rules.stet has the same
  // headings.
  fn rules(before: State, after: State, edit tx: saved_state.Tx) {
    State { names, threads, events, photos } = after
    actor = Actor { id: tx.user_id, rank: tx.role }

    // ## Names

    only_own_name = names.all_changes(before.names, (member_id, _, _) => member_id == tx.user_id)
    kept_names = tx.keeps_rule(
      "only a head bander can set someone else's name",
      only_own_name or tx.role >= Role.head_bander.rank(),
    )
    proved require kept_names

    // This isn't an invariant, since an earlier release let accounts share a name.
    kept_names_apart = tx.keeps_rule(
      "nobody comes to have a name that reads the same as another account's",
      names.all_changes(before.names, (member_id, was, now) => {
        key = spelling.person_key(now else return true)
        (was is some(earlier) and spelling.person_key(earlier) == key)
          or names.all()
            .to_list()
            .all(((id, name)) => id == member_id or spelling.person_key(name) != key)
      }),
    )
    proved require kept_names_apart

    // ## Posting and correcting

    is_asker = threads.all_new_values(before.threads, it => it.asker_id, id => id == tx.user_id)
    kept_askers = tx.keeps_rule("nobody posts a thread in someone else's name", is_asker)
    proved require kept_askers

    kept_records = tx.keeps_rule(
      "only whoever posted a thread can correct its record",
      threads.all_changes(
        before.threads,
        (_, was, now) => thread_rules.is_corrected_by_asker(actor, was, now),
      ),
    )
    proved require kept_records

    // This isn't an invariant, since an earlier release took any date in the past.
    kept_dates = tx.keeps_rule(
      "no post or correction is dated before 1900",
      threads.all_changes(
        before.threads,
        (_, was, now) => thread_rules.new_record_is_from_1900_on(was, now),
      ),
    )
    proved require kept_dates

    // ## Candidates

    kept_listers = tx.keeps_rule(
      "only the asker takes a candidate off, and only they or a bander add one",
      threads.all_changes(
        before.threads,
        (_, was, now) => thread_rules.candidates_change_by_right(actor, was, now),
      ),
    )
    proved require kept_listers

    kept_candidates = tx.keeps_rule(
      "no candidate is taken off a thread that has a reply",
      threads.all_changes(
        before.threads,
        (_, was, now) => thread_rules.candidates_are_kept(was, now),
      ),
    )
    proved require kept_candidates

    // This isn't an invariant, since an earlier release let a thread have an overlap.
    kept_ages_apart = tx.keeps_rule(
      "no thread gains an overlap",
      threads.all_changes(before.threads, (_, was, now) => thread_rules.gains_no_overlap(was, now)),
    )
    proved require kept_ages_apart

    kept_reach = tx.keeps_rule(
      "no change spares a candidate from the rulings",
      threads.all_changes(
        before.threads,
        (_, was, now) => thread_rules.spares_nothing_more(was, now),
      ),
    )
    proved require kept_reach

    // ## Replies and withdrawals

    kept_repliers = tx.keeps_rule(
      "only a bander can reply, and only in their own name",
      threads.all_changes(
        before.threads,
        (_, was, now) => thread_rules.replies_are_by_banders(actor, was, now),
      ),
    )
    proved require kept_repliers

    kept_rulings = tx.keeps_rule(
      "a new reply excludes at least one listed candidate, and only by its rulings",
      threads.all_changes(
        before.threads,
        (_, was, now) => thread_rules.new_replies_exclude_something(was, now),
      ),
    )
    proved require kept_rulings

    kept_replies = tx.keeps_rule(
      "nobody rewrites or removes a reply, and a withdrawn one stays withdrawn",
      threads.all_changes(before.threads, (_, was, now) => thread_rules.replies_are_kept(was, now)),
    )
    proved require kept_replies

    kept_withdrawers = tx.keeps_rule(
      "only a reply's author or a head bander can withdraw it, and in their own name",
      threads.all_changes(
        before.threads,
        (_, was, now) => thread_rules.withdrawals_are_allowed(actor, was, now),
      ),
    )
    proved require kept_withdrawers

    kept_explanations = tx.keeps_rule(
      "a head bander who sets someone else's reply aside says why",
      threads.all_changes(
        before.threads,
        (_, was, now) => thread_rules.setting_aside_is_explained(was, now),
      ),
    )
    proved require kept_explanations

    // ## Closing, reopening and deleting

    kept_closers = tx.keeps_rule(
      "only whoever posted a thread or a head bander can close it",
      threads.all_changes(
        before.threads,
        (_, was, now) => thread_rules.is_closed_by_right(actor, was, now),
      ),
    )
    proved require kept_closers

    kept_checks = tx.keeps_rule(
      "a trainee gives no answer to a thread that they've amended since its last standing reply",
      threads.all_changes(before.threads, (id, was, now) => {
        saved = now else return true
        not thread_rules.is_closed_on_answer_by_trainee(actor, was, now)
          or thread_rules.is_checked(saved, before.events.all().under(id).values())
      }),
    )
    proved require kept_checks

    kept_closed = tx.keeps_rule(
      "a closed thread doesn't change until it's reopened",
      threads.all_changes(
        before.threads,
        (_, was, now) => thread_rules.stays_as_it_closed(was, now),
      ),
    )
    proved require kept_closed

    kept_reopeners = tx.keeps_rule(
      "only whoever posted a thread or a bander can reopen it",
      threads.all_changes(
        before.threads,
        (_, was, now) => thread_rules.is_reopened_by_right(actor, was, now),
      ),
    )
    proved require kept_reopeners

    kept_count = tx.keeps_rule(
      "a reopening puts every earlier view of the thread out of date",
      threads.all_changes(
        before.threads,
        (_, was, now) => thread_rules.reopenings_are_counted(was, now),
      ),
    )
    proved require kept_count

    kept_deleters = tx.keeps_rule(
      "only whoever posted a thread or a head bander can delete it",
      threads.all_changes(
        before.threads,
        (_, was, now) => thread_rules.is_deleted_by_right(actor, was, now),
      ),
    )
    proved require kept_deleters

    // ## Photos

    kept_photographers = tx.keeps_rule(
      "only the asker adds a photo, and only they or a head bander remove one",
      photos.all_changes(before.photos, (key, _, now) => {
        thread_rules.photo_changes_by_right(
          actor,
          before.threads.get(key.0),
          is_removal: now is none,
        )
      }),
    )
    proved require kept_photographers

    kept_closed_photos = tx.keeps_rule(
      "a thread's photos change only while it's open",
      photos.all_changes(before.photos, (key, _, _) => before.threads.get(key.0)?.status == :open),
    )
    proved require kept_closed_photos

    kept_photo_limit = tx.keeps_rule(
      "no photo is added to a thread that has 6",
      photos.all_changes(before.photos, (key, _, now) => {
        now is none or photos.count_under(key.0) <= 6
      }),
    )
    proved require kept_photo_limit

    // ## The history

    kept_history = tx.keeps_rule(
      "the history only grows, but a remark's author or a head bander can remove its text",
      events.all_changes(before.events, (key, was, now) => if threads.has(key.0) {
        thread_rules.history_is_kept(actor, was, now)
      } else {
        now is none
      }),
    )
    proved require kept_history

    kept_amendments = tx.keeps_rule(
      "a correction or a change of candidates is entered in the history before any closing",
      threads.all_changes(before.threads, (id, was, now) => {
        thread_rules.amendment_is_entered(was, now, events.get((id, before.events.count_under(id))))
      }),
    )
    proved require kept_amendments

    // ## How much one person may add

    // An honest call can reach these limits, so each has a message, and no mutation tests for it.
    tx.guard_rule(
      "a trainee posts only so many threads a day",
      threads.all_changes(before.threads, (_, was, _) => {
        was is not none or allowance.has_threads_left_today(after, tx)
      }),
      message: "You've posted as many birds as a trainee can in 24 hours.",
    )

    tx.guard_rule(
      "a thread's history stays short enough to read",
      events.all_changes(before.events, (key, was, now) => {
        not allowance.needs_room(was, now) or allowance.has_room_in_thread(after, tx, key.0)
      }),
      message: "This thread has no room for that.",
    )

    tx.guard_rule(
      "a trainee adds only so much history a day",
      events.all_changes(before.events, (_, was, now) => {
        not allowance.needs_room(was, now) or allowance.has_entries_left_today(after, tx)
      }),
      message: "You've added as much as a trainee can in 24 hours.",
    )
  }

  // This runs after every change too, and a new release tests it on the rows that it starts with.
  fn invariants(before: State, after: State, edit checks: saved_state.Checks) {
    State { threads, events, photos, .. } = after

    kept_lists = checks.keeps_rule(
      "a thread has from 2 to 16 candidates, and none is listed twice",
      threads.all_new_values(
        before.threads,
        it => it.candidates,
        it => thread_rules.is_valid_list(it),
      ),
    )
    proved require kept_lists

    // A proof starts from any rows at all, so this lets off a thread that was already wrong. There
    // are none, since a start counts every row as new.
    kept_exclusions = checks.keeps_rule(
      "a reply names something, and no candidate or species that isn't listed",
      threads.all_changes(before.threads, (_, was, now) => {
        saved = now else return true
        thread_rules.replies_name_what_is_listed(saved)
          or (was is some(earlier) and not thread_rules.replies_name_what_is_listed(earlier))
      }),
    )
    proved require kept_exclusions

    kept_answers = checks.keeps_rule(
      "an identified thread has exactly one candidate left, which is its answer",
      threads.all_changes(before.threads, (_, _, now) => {
        saved = now else return true
        thread_rules.answer_is_all_that_remains(saved)
      }),
    )
    proved require kept_answers

    kept_species = checks.keeps_rule(
      "a thread closed as species only has a standing reply, and several ages of just that species",
      threads.all_changes(before.threads, (_, _, now) => {
        saved = now else return true
        thread_rules.species_is_all_that_remains(saved)
      }),
    )
    proved require kept_species

    kept_owners = checks.keeps_rule(
      "every photo and every entry in the history belongs to a thread",
      photos.all_changes(before.photos, (key, _, now) => now is none or threads.has(key.0))
        and events.all_changes(before.events, (key, _, now) => now is none or threads.has(key.0))
        and threads.all_changes(before.threads, (id, _, now) => {
          now is not none or (photos.count_under(id) == 0 and events.count_under(id) == 0)
        }),
    )
    proved require kept_owners
  }
}
