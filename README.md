# Ruling Birds Out

An identification forum for a bird banding station. A trainee posts a puzzling bird, with its measurements, its photos and what it might have been. Banders reply by ruling out candidates, whole species or whole ages, and the answer is whatever is left. If that's several ages of one species, the thread can be closed as species only. If nothing is left, the thread names each reply whose withdrawal alone would restore a candidate, and the head bander can set one aside. A trainee who corrects the record or adds a candidate after the last reply needs a further reply, or a head bander, to close on it. Threads that are identified, or closed as species only, build up into field notes on each species. [NOTES.md](NOTES.md) has the rules, and who may do what.

## Starting it

    ADMIN_EMAIL=you@example.com ADMIN_PASSWORD=a-password stet run --watch

Open http://127.0.0.1:8081 and sign in with those, as the head bander. The server also starts with no settings, but then has no head bander, and nobody can get in. The tests and `--watch` need Node 22.15 or later.

    stet prove            # proves the claims
    stet test --scripts   # runs the tests, and tries the built server
    stet accept           # records the saved types, after they change
    stet build && PROGRAM=tmp/main PORT=8090 URL=http://127.0.0.1:8090 slow/photo_quota.py

## Inviting the crew
People join by invitation only. On the People screen, a head bander enters each person's name, email address and role, and presses Invite. That person is mailed a link, with which they choose a password within a week. Invite the same address again to send a new link. This needs the mail settings under "Putting it online", but `stet run` just prints the mail. The same screen changes roles and disables accounts, and any head bander can demote or disable another. Anyone who joined while joining was open still has their account, so disable any stranger that's listed there.

To open joining again, set `anyone_may_join` to true in share/joining.stet, delete src/invitation_only.tests, and release again. Anyone with an email address can then join as a trainee, read every thread, and see where its photos were taken.

## Names
A species is the same species whatever its case, apostrophes, hyphens or spaces, so "Swainsons Thrush" is Swainson's Thrush. A wrong or missing letter makes another.

In "Post a bird", a whole code or name from the checklist means that species and no other. For any other text, Enter takes the first suggestion, so WREN gives Winter Wren. To keep what you typed, end it with a comma or press Tab.

Nobody is given a name that reads the same as another account's. Comparing people's names ignores case, the kind and number of spaces, invisible characters, and the kind of apostrophe or hyphen. These look-alikes get past: letters from other alphabets (a Cyrillic "С" in "Cy"), full-width letters, an accent ("Zoë" and "Zoe"), letters of a like shape ("Al" and "AI"), added or dropped punctuation or a dropped space ("Cy.", "ONeil" or "JoAnn"), a blank that isn't a space (the Braille one), and a name that's typed backward after a right-to-left mark. The People screen shows the address behind each name.

## What's proved
A *ruling* is one tick in a reply: a candidate, a species at any age, or an age whatever the species. A reply *stands* until it's withdrawn.

**What the server sends for a thread** (`one` in src/reading.stet), whatever has been saved:
- The candidates shown as remaining are exactly those that no single standing reply excludes, whenever they were listed. Each of the rest is listed with exactly the standing replies that exclude it.
- A reply excludes a candidate exactly when its rulings together cover that species in every year of life that the candidate's age allows. So a tick on a candidate, its species or its age always excludes it, and a tick on one age never excludes a species that's listed with no age.
- Old data makes two exceptions. A reply from before there were rulings excludes just what it ticked. And if an earlier release closed a thread that lists its answer's species in two spellings, the answer is *spared*: no ruling excludes it. That the upgrade spares just those answers is only tested.
- When nothing is left, the replies named are exactly those whose withdrawal alone would restore a candidate.
- Each reply comes with its author's name, its rulings, its reason, the candidates that it now excludes, who withdrew it, and just what withdrawing it would restore.
- A thread that has a standing reply says whether its asker has corrected the record or added a candidate since the newest one.
- Its stage, such as "Nothing left", "One left" or "One species left", is right. Its row in the list of threads also has the right stage and what remains, but which rows are listed is only tested.
- The actions offered on the thread and its replies are just those that NOTES.md allows this person, leaving aside its limits on how much they can add.

**Every change that the server can save** (src/state.stet). These are also checked on each change:
- An identified thread has exactly one candidate left, and that's its answer.
- A thread that's closed as species only has a standing reply and two or more candidates left, all of the species that it names. Its ages are theirs, in the list's order, or none if one of them has none.
- A thread has from 2 to 16 candidates, and no two have the same spelling and age. A reply names no candidate or species that isn't listed.
- No thread gains an overlap, which is two candidates of one species that share a year of life. An old thread may already have one, or even list the same species and age in two spellings.
- A new reply excludes at least one listed candidate.
- No change spares a candidate from the rulings, and none stays spared once its thread is reopened.
- Only a reply's author or a head bander withdraws it, and in their own name. Setting someone else's aside takes a reason.
- Only a bander or a head bander replies, and in their own name. No reply is rewritten or removed, and a withdrawn one stays withdrawn.
- Every correction, and every addition or removal of candidates, gets an entry in the thread's history. A trainee who has corrected the record or added a candidate can't close the thread as identified or as species only unless a reply that was sent after it still stands.
- Only a head bander sets someone else's name. Nobody comes to have a name that reads the same as another account's. Which names read the same is only tested.
- Nobody posts a thread in another's name. Only whoever posted it corrects its record, takes a candidate off or adds a photo. Only they or a bander add a candidate or reopen it. Only they or a head bander close it, delete it or remove a photo.
- A closed thread's record, candidates, replies, photos and outcome don't change until it's reopened, and it isn't deleted. A thread that has a reply loses no candidate, and isn't deleted.
- No post or correction is dated before 1900.
- No photo is added to a thread that has 6. A deleted thread leaves no photo or history in the tables.
- The history only grows, apart from a deleted thread, or a remark that its author or a head bander removes.

A release also checks the rows that it starts with against the first three of those, and for photos or history that have no thread.

**How species are compared** (share/spelling.stet and src/field_notes.stet):
- Before two saved names are compared, just their spaces, invisible characters, apostrophes (``' ‘ ’ ʼ ´ ` ′``) and hyphens (`- ‐ ‑ ‒ – — −`) are left out. Names that differ only in those are one species. Rarer marks, such as an ʻokina or a full-width apostrophe, aren't left out.
- The field notes never have two entries for one species. That the checklist's name for an entry is of the same species is checked on every call.

**That valid calls go through,** since those rules would all hold if every call were refused:
- The permission check on a thread and its replies allows exactly what NOTES.md does (src/access.stet).
- A reply, a withdrawal or a closing on an answer is accepted exactly when the person may make it, it's valid, and it's up to date (src/replies.stet and src/closing.stet). For closing as unresolved, reopening and deleting, that's only tested. Up to date means:
  - For a reply, that the bird's record is the one that they saw, and that the history has no candidate that someone else added or took off since the reply was begun. The page says when that was, which is only tested.
  - For a withdrawal, that the record, what remains and what it would restore are as they saw them.
  - For a closing, that the record and what remains are as they saw them, and the thread hasn't been reopened since.
- The reply that's saved has just the rulings that were sent, and gets an entry in the history.
- A withdrawal takes out only the chosen reply, saves the reason that was sent, and restores just what the person was told. Whatever remained still does.
- A thread's answer is the one candidate, or the species and ages, that its closer saw. Closing on it changes nothing else in the thread.

**Where the proofs stop.** They cover calls that return, and not one that panics. They end at an export's result, so nothing about the page is proved. They take Stet's store and sign-in on trust, including who is calling and in what role. The rules about species also rely on three things that are only tested: that what's typed, such as a four-letter code, is saved as the right name, that case is ignored, and that any other difference makes another species.

## What's only checked or tested
- The limits on a thread's history and on a trainee's day (src/allowance.stet) are checked on each change, and tested. That they refuse no reply, withdrawal or closing is only tested.
- That the other calls work, and save what was sent. src/model.tests compares the server with a plain model over random steps on several threads, with changes of role and restarts. Other tests cover stale screens, lost replies, and people who act at the same moment.
- That each rule about saved data refuses a bad change (src/state.tests).
- That a refusal for an overlap names both candidates, and that one for a date is shown at its field.
- That the screens show what the server sends, send the rulings that were ticked, preview them, and keep an unsent post, reply or remark. That a reply is held just once if the record was corrected or someone else changed the candidates since it was begun, that it says which, and that a tick stays on a respelled candidate.
- That each tab keeps its own unsent post, reply or remark, on localhost and over plain http (test/second_tab.py, in Chromium only).
- That a free name is accepted, and that a head bander who is added at a start gets the first free one.
- That a stranger gets no account. Joining by a mailed code is only tested once it's opened again.
- That earlier releases' data and drafts still work, and that a thread which already has an overlap or a date before 1900 stays usable (test/before_unique_names.py, test/before_rulings.py, test/before_spellings.py, test/before_1900.py and src/typing.tests).
- That visitors see nothing. src/access.tests tries every route but those for joining, signing in, following changes and loading the page. Everyone who is signed in may read all the app's own tables, so none of them is private.
- That only head banders see email addresses. Two tests compare what others are sent when only an address differs. package.stet also stops the forum's files from reading the accounts, by `database.members()` or `tx.members`.
- That a post or an addition can't list a candidate again in another case, or with its age typed into its name. Look-alike letters from other alphabets aren't caught.
- That a new name is saved as the checklist spells it, that one with nothing but apostrophes, hyphens or spaces is refused, and what the forms suggest. That a code or a name from the checklist adds no other species is tried in "Post a bird" with every one of them.
- That the page is told who may remove a remark. The rest of the timeline. The searches of threads and of the field notes, "Waiting for you", the rest of the field notes, and the mark on a reply that was written before a correction.
- Size: test/largest.py gives the built server its largest thread, with 1,000 entries, its largest photo, 2,000 other threads, one photo more than a person may keep, and queries of nearly 2 MB. test/most_rulings.py gives it 200 replies of 30 rulings each. slow/photo_quota.py tries the limit of 1 GB.

## Reading the code
Start with src/thread.stet, share/ruling.stet and src/elimination.stet. src/thread_rules.stet says how a saved thread may change, src/unchecked.stet what its asker has changed since the replies, and src/access.stet who may do what. Most other files in src/ export what the screens in site/src/ call, and share/ has the types that both sides use. The species that the forms suggest are in share/checklist.stet. src/before_spellings.stet keeps the answers of threads that were closed before apostrophes, hyphens and spaces were ignored. site/src/tab_drafts.stet keeps tabs' drafts apart over plain http, where Stet's drafts don't.

The page uses Stet's look, data_table, diff_view, zoomable, uploads, dialog, menus, tabs, toasts, combobox and drafts. The People screen keeps the starter's list, since its rows are controls and not figures to compare. A reply's rulings are checkboxes and not a MultiSelect, so that each is one tick. Photos aren't shrunk or stripped of their location, as this copy of Stet has neither extra/thumbnail nor extra/exif. The page warns about the location where photos are added.

## Putting it online
Stet's pages are experimental.

For a hosting service, run `stet release --verify --target x86_64-linux-gnu` and then `stet deploy docker`, which adds a Dockerfile and out/backup. Ship everything in out/, and give it these settings. `stet doc DEPLOY BACKUPS` has the rest.
- HOST=0.0.0.0 serves other machines, and PORT is 8080 by default. HOSTS lists the names that people call it by, separated by commas, such as notes.example.com or a router's nas.lan or nas.fritz.box. The server refuses any other, apart from an address or a local name such as localhost.
- STET_BEHIND_PROXY=https says that a proxy in front of it handles TLS. With no proxy, as on a local network, set it to `none`. Passwords and cookies then travel unencrypted. Each tab still keeps its own unsent post, reply or remark. But without TLS a browser can't tell the page whether another tab has crashed or is only asleep. So after a crash, or when a phone has discarded the tab, what was typed waits for "Continue here".
- DATA is the folder that it saves in, which has to be on a disk that lasts. After the first start, set DATA_THERE=1, so that it won't start empty if that disk is missing. Back it up with `out/backup --from FOLDER --to NEW_FOLDER`, and never with cp. A release that took "Swainsons Thrush" for a species of its own won't start once this one has saved a thread, so back up before upgrading from one.
- ADMIN_EMAIL and ADMIN_PASSWORD add a head bander. Use an address that's yours, since its mail can reset the password. If no head bander can sign in, a new address adds another.
- SMTP is the mail relay's HOST:PORT, and SMTP_LOGIN is user:password@HOST if it needs a login. MAIL_FROM is the sender's address, and SITE_URL is where a mail's links lead.
