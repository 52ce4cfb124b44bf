# Notes

## Open questions
None.

## Rules that must always hold
1. A candidate remains exactly when no single standing reply excludes it, whether it was listed
   before or after that reply. The exception is a thread that lists its answer's species in two
   spellings, and that an earlier release closed as identified or as species only. What it was
   closed on remains until it's reopened, even if a ruling on the other spelling covers it.
2. Only a reply's author or a head bander can withdraw it, and the thread says which of them did.
3. A thread closes as identified only if exactly one candidate remains at that moment, and that
   candidate is the answer.
4. When nothing is left, the thread names each reply whose withdrawal alone would restore a
   candidate, and no other, even once it's closed as unresolved.
5. Only a bander or a head bander can rule a candidate out, and only in their own name.
6. Nobody rewrites or removes a reply, and a withdrawn reply stays withdrawn.
7. A closed thread's record, candidates, replies, photos and outcome don't change until it's
   reopened.
8. Once a thread has a reply, none of its candidates is taken off the list, and it isn't deleted.
9. Nobody posts a thread in someone else's name, and only whoever posted it can correct its record,
   take a candidate off or add a photo.
10. Only whoever posted a thread or a head bander can close it, delete it or remove a photo. Only
    whoever posted it, a bander or a head bander can reopen it or add a candidate.
11. Someone who isn't signed in sees no thread or photo, and only head banders see email addresses.
12. A thread has from 2 to 16 candidates, and none is listed twice, except that a thread from an
    earlier release keeps any that it lists in two spellings. A reply names only listed candidates
    and species, and excludes at least one listed candidate when it's posted.
13. A trainee never closes a thread as identified, or as species only, when their own correction or
    added candidate is newer than every standing reply.
14. Nobody comes to have a name that reads the same as another account's.
15. A thread that's closed as species only has a standing reply and two or more candidates left, all
    of the species that it names.
16. No thread gains an overlap, which is two candidates of one species that share a year.
17. A reply that was saved before there were rulings excludes just the candidates that it ticked.
18. The field notes never have two entries whose names differ only in apostrophes, hyphens or
    spaces.
19. Names that differ in anything more than case, invisible characters, spaces, and the apostrophes
    and hyphens that are listed below are different species.
20. Entering a code or a name from the checklist never adds any other species.
21. No reply is saved on the first press if someone else changed the candidates after it was begun.
22. Every thread that's already saved reads as before, and can still be used.

## Other rules
Everyone who is signed in reads every thread. "The asker" is whoever posted it, in any role.

| | Trainee | The asker | Bander | Head bander |
|-|-|-|-|-|
| Post a bird, or add a remark | yes | yes | yes | yes |
| Correct the record, add a photo, or take a candidate off | | yes | | |
| Add a candidate, or reopen a thread | | yes | yes | yes |
| Rule candidates out | | | yes | yes |
| Close or delete a thread, or remove a photo | | yes | | yes |
| Withdraw a reply, or remove a remark | their own | their own | their own | anyone's |
| Invite people, give roles and disable accounts | | | | yes |

- People join by invitation only. Those who had joined by themselves keep their accounts.
- A candidate is a species, with or without an age. Wherever species are compared, in old threads
  too, that ignores case, invisible characters, spaces, apostrophes and hyphens. An age that's typed
  into a name is only part of that name, but a candidate is refused if, with its age, it would read
  the same as a listed one in that way.
- Only these apostrophes (``' ‘ ’ ʼ ´ ` ′``) and hyphens (`- ‐ ‑ ‒ – — −`) are ignored, wherever
  these notes speak of them. Any other mark, such as an ʻokina or a full-width apostrophe, counts.
- A new candidate that has a name or a four-letter code from the checklist is saved under the
  checklist's name, even if its thread has another spelling. Any other is saved as it was typed, and
  no saved name is respelled. A code with an apostrophe, a hyphen or a space inside it isn't a code.
- A new name that has nothing but ignored characters is refused, as a blank one is. Any that are
  already saved stay, and count as one species.
- The forms suggest each name on the checklist that has what was typed in it, leaving apostrophes,
  hyphens and spaces out of both. For a whole code or name they suggest that species alone, and in
  "Post a bird", entering it again changes nothing. There an empty field suggests nothing until it's
  clicked, or Up or Down is pressed.
- A thread that already lists two spellings of a species keeps both, and a ruling on either covers
  both, apart from the exception in rule 1. Nothing points out a thread that has that exception.
- An age stands for calendar years of life. HY is the first, SY the second and TY the third. AHY is
  the second or later, ASY the third or later, and ATY the fourth or later. A candidate with no age
  stands for every year.
- A post or an addition that would make an overlap is refused, and the message names both
  candidates. A thread that already has one keeps it, and stays usable.
- A reply makes one or more *rulings*, each by one tick: a listed candidate, a listed species at any
  age, or one of the six ages whatever the species. A species that's listed with no age has one
  tick, since the first two would mean the same.
- A reply excludes a candidate when its rulings together cover every year of that candidate, for
  that species. Partial cover excludes nothing, and separate replies are never added together. A
  candidate that a standing reply already excludes can be added, and arrives ruled out.
- A reply shows its rulings as they were made, and also the candidates that it now excludes, unless
  those are just the ones that it ticked. A withdrawn reply shows only its rulings.
- A bird can't have been caught on a day that hasn't yet begun anywhere on Earth. A post or a
  correction that's dated before 1900 is refused too, with a message at that field. A saved thread
  with such a date stays usable, but its next correction has to mend the date.
- A reply may exclude a candidate that's already out, or the last one left. A thread takes up to 200
  replies. One that has that many, even withdrawn ones, or 16 candidates that are all rightly ruled
  out, has to be posted again.
- A closed thread is reopened before any of its replies is withdrawn.
- A head bander may set a reply aside at any time while its thread is open, whatever is left. They
  have to give a reason.
- A reply still stands if its author is later made a trainee or disabled.
- A correction doesn't withdraw any reply. The thread shows what was changed. Both the thread and
  the field notes mark the replies that were written before it.
- A thread is *unchecked* if it has a standing reply, and its asker has corrected the record or
  added a candidate since the newest standing reply was posted. Someone who is a trainee at that
  moment can't close it as identified or as species only. A head bander can, and so can an asker who
  is a bander. With one candidate or one species left, it tells everyone what changed, and that it
  needs a further reply or a head bander.
- An open thread is at "One species left" when it has a standing reply, and two or more candidates
  remain, all of one species. It can be closed as species only then, and at no other time. It then
  names the species, as the first remaining candidate spells it, and the remaining ages in the
  thread's order, as in "SY or ASY". It gives no ages if a remaining candidate has none.
- A reply, a withdrawal or a closing is refused if the record has been corrected since it was shown.
  So is a withdrawal or a closing if what remains has changed, and a deletion if anything has been
  added to the history. The person can then look, and press again.
- An open thread can be closed as unresolved, whatever remains. That takes a reason, and so does
  reopening.
- A closed thread has to be reopened before it can be deleted. Deleting a thread takes its photos
  and remarks too.
- Remarks exclude nothing, and can be added to a closed thread.
- The only text that a head bander can take down is a remark, or a thread that has no reply. Any
  other title, record, candidate or reason stays for good, unless its asker corrects the record, and
  the history then still has the old one.
- In any 24 hours, a trainee's account can post 100 birds, and add 600 entries to threads'
  histories, such as remarks, photos and corrections.
- Once a thread's history has 500 entries, only the asker and banders can add to it, and from 1,000
  only a head bander. A removed remark still counts. None of these limits stops a reply, a
  withdrawal or a closing.
- A thread has up to 6 photos of up to 8 MB each, which change only while it's open. They're shown
  as they were sent, with any location that the camera saved in them, and the page warns of that
  where they're added. Each person can keep 1 GB of photos, or 2,000 of them.
- "Waiting for you" has a thread with nothing left for those who can close it or withdraw a blocking
  reply, and one with one candidate or one species left for those who can close it on that. One that
  has two or more candidates left, even of one species, waits for each bander who neither posted it
  nor has replied.
- A search goes by its first 200 bytes, which is about 200 letters of English.
- A word in a search also finds a thread if it's part of one listed species' name, leaving
  apostrophes, hyphens and spaces out of both. A word that has nothing else is looked for as typed.
  The search in the field notes finds an entry by its name in the same way.
- The field notes have one entry for all the spellings of a species, and a link to any of them opens
  it. It has the checklist's name, or else a spelling from the oldest thread that it draws on. The
  page of a species that isn't on the checklist is headed as the link spells it.
- The field notes draw only on threads that are identified or closed as species only, and on their
  standing replies. Both count as identified there, and the second has its remaining ages as the
  bird's age. A reply is quoted under each species of which it excludes a listed candidate.
- A post, a reply or a remark that hasn't been sent is kept on that device for that account, even
  through a sign-out. Each tab has its own, over plain http too, and lists the others'. One whose
  tab has been closed, or has left that screen, goes to the next tab that opens the screen. Any
  other moves only by "Continue here". Over plain http that's also how one comes back after the
  browser has ended its tab with no warning, and the button waits until this tab's form is empty.
- A reply is held once if, since it was begun, the record has been corrected or someone else has
  added a candidate or taken one off, even if they then undid that. This goes after a reload too,
  and for a change that lands while the reply is on its way. The message says if the candidates
  changed, and one hold covers all the changes and corrections so far. Its author's own changes to
  the list don't hold it, and nor do other people's replies or remarks. One that an early release
  kept, with no note of when it was begun, counts as begun when the thread was posted.
- A held reply keeps what was entered, apart from ticks that are no longer offered. A tick stays on
  a candidate that comes back in another spelling at the same age.
- People can change their own names, and the new one shows on their old replies too.
- Wherever a name is given, it's refused as taken if it reads the same as another account's. That
  ignores case, invisible characters, the kind and number of spaces, and the kind of apostrophe or
  hyphen, so "ONeil" isn't "O'Neil". Invited and disabled accounts count. People may respell their
  own name, and an invitation may be sent again under the same one. A name that nobody has any
  longer is free.
- Accounts that shared a name before that rule keep it, and may respell it.
- A head bander who is added at the server's start gets the first free name of "Head bander", "Head
  bander 2" and so on.
