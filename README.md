# Ruling Birds Out

This is a forum where a bird banding station works out what a puzzling bird was. A trainee posts what they saw and measured, with the species or ages that it might have been. Banders reply by ruling those candidates out, each with a reason, and the answer is whatever is left. Settled threads build up into the station's own field notes on each species.

## Trying it
Start the server from this folder:

    ADMIN_EMAIL=you@example.com ADMIN_PASSWORD=a-password stet run

1. **Sign in.** Once it prints `ready 8080`, open http://127.0.0.1:8080, and sign in with that address and password. You're the head bander.
2. **Invite a trainee and a bander.** On the People screen, invite Ann at ann@example.com as a Trainee, and Bo at bo@example.com as a Bander. No mail is set up yet, so the server prints each one's link in the terminal.
3. **Post a bird.** Open Ann's link, set a password of `a-password`, press "Sign in with it", and sign in as her. Press "Post a bird", and enter the title `Small gray Empid`, a wing chord of `62.5`, and `Bold eye ring.` for what you saw. In Species, type `LEFL`, `WIFL` and `ALFL`, with Enter after each, and press Post. The thread says "3 of 3 left".
4. **Rule candidates out.** Open Bo's link, and sign in as him in the same way. Open the thread, tick Willow Flycatcher and Alder Flycatcher, and choose "Wing length" under "Going by". Give `Too short for either.` as your reason, and press "Rule out". The thread says "Only Least Flycatcher is left".
5. **Close it on what's left.** Press Bo's name at the top, sign out, and sign in as Ann. Open the thread, and press "Close as identified". Least Flycatcher is now in the field notes.

If several ages of one species are left, the thread can be closed as species only. If nothing is left, it names each reply whose withdrawal alone would restore a candidate, and the head bander can set one aside. [NOTES.md](NOTES.md) says who may do what, and has the other rules.

## Limits
- A thread has from 2 to 16 candidates, and takes 200 replies, counting withdrawn ones. A bird that needs more has to be posted again.
- A title has up to 120 characters, a description 4,000, and a reason or a remark 2,000. A search goes by its first 200 bytes.
- A bird can't be dated before 1900, or on a day that hasn't begun anywhere on Earth.
- A thread has up to 6 photos of 8 MB each, and each person can keep 1 GB of photos, or 2,000 of them. Photos keep any location that the camera saved, and the page warns of that.
- In any 24 hours, a trainee can post 100 birds, and add 600 entries to threads' histories, such as remarks, photos and corrections. Once a thread's history has 500 entries, only banders and whoever posted it can add to it, and from 1,000 only a head bander. Those limits never stop a reply, a withdrawal or a closing.
- Half a name can be saved as a species, and can't be taken off once someone has replied. In "Add a candidate", `swains` and Enter adds "swains". In "Post a bird", a comma or Tab keeps what was typed, but Enter takes the first suggestion, so WREN gives Winter Wren.
- An invitation still works after its sender is disabled, so look through the invitations when you disable a head bander.
- Inviting someone again gives them whichever role the form shows, which is Trainee unless you change it.
- Nobody can take another person's name, but some look-alikes get past. Those have another alphabet's letters, full-width letters, an accent, letters of a like shape ("Al" and "AI"), different punctuation, a dropped space or a Braille blank, or are typed backward after a right-to-left mark. The People screen shows the address behind each name.

## What's proved
The brief's own rules are proved of the server. A reply *stands* until it's withdrawn.
- **A candidate remains exactly when no standing reply excludes it.** The server sends what remains, and the replies that exclude each of the rest. A reply excludes a candidate when its ticks together cover that species in every year of life that the candidate's age allows. NOTES.md has two exceptions for old data.
- **Only a reply's author or a head bander can withdraw it,** and only in their own name.
- **A thread closes as identified only if exactly one candidate remains,** and that candidate is its answer.
- **When nothing is left, the replies named are exactly those whose withdrawal alone would restore a candidate.** Setting one aside restores just what the head bander was told that it would.

These are proved too:
- The server offers each person just the actions on a thread and its replies that NOTES.md allows them, and saves no change to a thread that they may not make. Its offer to remove a remark is only tested.
- A reply, a withdrawal, or a closing as identified or as species only is accepted exactly when it's allowed, valid and up to date, and it saves what was sent or shown.
- No reply is rewritten or removed, a thread that has one loses no candidate, and a closed thread's record, candidates, replies, photos and outcome stay as they are until it's reopened.
- A thread that's closed as species only has a standing reply, and two or more candidates left, all of that species.
- A trainee can't close a thread as identified or as species only unless a standing reply came after their last correction or added candidate.
- Spaces, and the apostrophes and hyphens that NOTES.md lists, never make one species into two, and the field notes never list a species twice. That the checklist's name for an entry is of the same species is checked on every call.
- No change breaks the other rules in src/state.stet, apart from its three limits on how much a person may add. For example, no thread gains two candidates that one bird could both be, and nobody takes another's name.

The proofs cover calls that return, and not one that panics. They end at the server's answer, so nothing about the page is proved. They take Stet's store and sign-in on trust, including who is calling and in what role.

## What's only tested
- The screens are tested against the real server. That covers what they show and send, holding a reply and saying when it was begun, and keeping unsent drafts. Drafts in several tabs are tried in Chromium only.
- The other calls are compared with a plain model over random steps (src/model.tests). Scenes also try stale screens, lost answers, and people who act at the same moment.
- The searches, "Waiting for you", the timeline and the rest of the field notes are only tested.
- So is the rest of how names are read: that a code is saved as the right species, that case is ignored, that any other difference makes another species, and which people's names read the same.
- Tests show that a stranger gets no account, that a visitor sees nothing, and that only head banders see email addresses. Everyone who is signed in may read all of the forum's own tables, so none of them is private.
- The limits on a trainee's day and on a thread's history are checked on each change. That they stop no reply, withdrawal or closing is only tested.
- Scripts start the built server on four earlier releases' data, and give it the largest threads, photos and queries. That an upgrade keeps closed threads' answers is only tested.

## Working on it

    stet run --watch      # serves it at port 8081, and follows your edits
    stet prove            # proves the claims
    stet test --scripts   # runs the tests, and tries the built server
    stet accept           # records the saved types, after they change
    stet build && PROGRAM=tmp/main PORT=8090 URL=http://127.0.0.1:8090 slow/photo_quota.py

The tests and `--watch` need Node 22.15 or later. The last line tries the limit of 1 GB of photos, which the tests leave out. With `--watch`, change 8080 to 8081 in any link that the server prints.

Start reading at src/thread.stet, share/ruling.stet and src/elimination.stet. Then src/access.stet says who may do what, and src/state.stet and src/thread_rules.stet say how saved data may change. Most other files in src/ export what the screens in site/src/ call, and share/ has what both sides use, including the station's species in share/checklist.stet. [AGENTS.md](AGENTS.md) says where a change goes.

The page uses Stet's look, data_table, diff_view, zoomable, uploads, dialog, menus, tabs, toasts, combobox and drafts. The People screen keeps the starter's list, since its rows are controls and not figures to compare. A reply's rulings are checkboxes and not a MultiSelect, so that each is one tick. Photos aren't shrunk or stripped of their location, as this copy of Stet has neither extra/thumbnail nor extra/exif.

## Putting it online
Stet's pages are experimental.

For a hosting service, run `stet release --verify --target x86_64-linux-gnu` and then `stet deploy docker`, which adds a Dockerfile and out/backup. Ship everything in out/, and give it these settings. `stet doc DEPLOY BACKUPS` has the rest.
- HOST=0.0.0.0 serves other machines, and PORT is 8080 by default. HOSTS lists the names that people call it by, separated by commas, such as notes.example.com or a router's nas.lan or nas.fritz.box. The server refuses any other, apart from an address or a local name such as localhost.
- STET_BEHIND_PROXY=https says that a proxy in front of it handles TLS. With no proxy, as on a local network, set it to `none`. Passwords and cookies then travel unencrypted. Each tab still keeps its own unsent post, reply or remark. But without TLS a browser can't tell the page whether another tab has crashed or is only asleep. So after a crash, or when a phone has discarded the tab, what was typed waits for "Continue here".
- DATA is the folder that it saves in, which has to be on a disk that lasts. After the first start, set DATA_THERE=1, so that it won't start empty if that disk is missing. Back it up with `out/backup --from FOLDER --to NEW_FOLDER`, and never with cp. A release that took "Swainsons Thrush" for a species of its own won't start once this one has saved a thread, so back up before upgrading from one.
- ADMIN_EMAIL and ADMIN_PASSWORD add a head bander, and nobody can get in until there is one. Use an address that's yours, since its mail can reset the password. If no head bander can sign in, a new address adds another.
- SMTP is the mail relay's HOST:PORT, and SMTP_LOGIN is user:password@HOST if it needs a login. MAIL_FROM is the sender's address, and SITE_URL is where a mail's links lead.

People join by invitation only, which needs those mail settings. An invitation's link lasts a week, and inviting the same address again sends a new one. The People screen also changes roles and disables accounts, and any head bander can demote or disable another. Anyone who joined while joining was open still has their account, so disable any stranger that's listed there.

To open joining, set `anyone_may_join` to true in share/joining.stet, delete src/invitation_only.tests, and release again. Anyone with an email address can then join as a trainee, read every thread, and see where its photos were taken. Joining by a mailed code is only tested while it's open.
