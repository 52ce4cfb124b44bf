# Ruling Birds Out

An identification forum for a bird banding station. A trainee posts a puzzling bird, with its measurements, its photos and what it might have been. Banders reply by ruling candidates out, and the answer is whatever is left. If nothing is, the thread names each reply whose withdrawal alone would restore a candidate, and the head bander can set one aside. Identified threads build up into field notes on each species. [NOTES.md](NOTES.md) has the rules, and who may do what.

## Starting it

    ADMIN_EMAIL=you@example.com ADMIN_PASSWORD=a-password stet run --watch

Open http://127.0.0.1:8081 and sign in with those, as the head bander. Anyone else joins as a trainee, with a code that's mailed to them, and `stet run` prints that mail. Make them banders on the People screen. Any head bander can demote or disable another. The server also starts with no settings, but then has no head bander. The tests and `--watch` need Node 22.15 or later.

    stet prove            # proves the claims
    stet test --scripts   # runs the tests, and tries the built server
    stet accept           # records the saved types, after they change

## What's proved
For any thread at all, in src/elimination.stet:
- The candidates worked out as remaining are exactly those that no standing reply excludes, and the replies listed against a candidate are exactly the standing ones that exclude it.
- When nothing is left, the replies picked out are exactly those whose withdrawal alone would restore a candidate. A withdrawal restores just what was predicted, and never costs a candidate.

For every change that the server can save, in src/state.stet. These are also checked on each change:
- An identified thread has exactly one candidate left, and that's its answer.
- Only a reply's author or a head bander withdraws it, and in their own name.
- Only a bander or a head bander replies, and in their own name. No reply is rewritten or removed, and a withdrawn one stays withdrawn.
- Nobody posts a thread in another's name. Only whoever posted it corrects its record, and only they or a head bander close it.
- A closed thread's record, candidates, replies and outcome don't change until it's reopened. A thread that has a reply loses no candidate, and isn't deleted.

Those would all hold if every call were refused. It's also proved, in src/access.stet, that the permission check lets an author or a head bander withdraw a standing reply in an open thread. The proofs take Stet's store and sign-in on trust.

## What's only tested
- That the calls which should work do, and save what was sent. src/model.tests compares the server with a plain model over random steps and restarts. Other tests cover stale screens, lost replies, and a closing that races a reply and a withdrawal.
- That the screens show those answers. Nothing about the page is proved.
- Who may reopen or delete a thread, change its candidates, or add and remove photos. That visitors see nothing, and only head banders see email addresses. Everyone who is signed in may read all the app's own tables, so none of them is private.
- The timeline, the search, "Waiting for you" and the field notes. That the history only grows, apart from a removed remark or a deleted thread, is checked on each change.
- Size: test/largest.py gives the built server its largest thread and photo, and 2,000 other threads.

## Reading the code
Start with src/thread.stet and src/elimination.stet. src/thread_rules.stet says how a saved thread may change, and src/access.stet who may do what. Most other files in src/ export what the screens in site/src/ call, and share/ has the types that both sides use. The species that the forms suggest are in share/checklist.stet.

The page uses Stet's look, data_table, diff_view, zoomable, uploads, dialog, menus, tabs, toasts and combobox. The People screen keeps the starter's list, since its rows are controls and not figures to compare. Photos aren't shrunk or stripped of their location, as this copy of Stet has neither extra/thumbnail nor extra/exif. The page warns about the location where photos are added.

## Putting it online
Stet's pages are experimental.

For a hosting service, run `stet release --verify --target x86_64-linux-gnu` and then `stet deploy docker`, which adds a Dockerfile and out/backup. Ship everything in out/, and give it these settings. `stet doc DEPLOY BACKUPS` has the rest.
- HOST=0.0.0.0 serves other machines, and PORT is 8080 by default. HOSTS lists the names that people call it by, separated by commas, such as notes.example.com or a router's nas.lan or nas.fritz.box. The server refuses any other, apart from an address or a local name such as localhost.
- STET_BEHIND_PROXY=https says that a proxy in front of it handles TLS. With no proxy, as on a local network, set it to `none`. Passwords and cookies then travel unencrypted.
- DATA is the folder that it saves in, which has to be on a disk that lasts. After the first start, set DATA_THERE=1, so that it won't start empty if that disk is missing. Back it up with `out/backup --from FOLDER --to NEW_FOLDER`, and never with cp.
- ADMIN_EMAIL and ADMIN_PASSWORD add a head bander. Use an address that's yours, since its mail can reset the password. If no head bander can sign in, a new address adds another.
- SMTP is the mail relay's HOST:PORT, and SMTP_LOGIN is user:password@HOST if it needs a login. MAIL_FROM is the sender's address, and SITE_URL is where a mail's links lead.
