# Notes

## Open questions
None.

## Rules that must always hold
"The asker" is whoever posted a thread, in any role. To close *on an answer* is to close as
identified or as species only.

1. A candidate remains exactly when no single standing reply excludes it, whether it was listed
   before or after that reply. Old data makes two exceptions to what a reply excludes. One that was
   saved before there were rulings excludes just the candidates that it ticked. And if an earlier
   release closed a thread on an answer whose species it lists in two spellings, that answer remains
   until the thread is reopened, even if a ruling on the other spelling covers it.
2. Only a reply's author or a head bander can withdraw it, and the thread says which of them did. It
   then stays withdrawn, and nobody rewrites or removes a reply.
3. A thread closes as identified only if exactly one candidate remains at that moment, and that
   candidate is the answer. Closing as species only takes a standing reply, and two or more
   candidates left, all of the species that it names.
4. When nothing is left, the thread names each reply whose withdrawal alone would restore a
   candidate, and no other, even once it's closed as unresolved.
5. People do only what this table allows them, and they post and reply only in their own name.

   | | Trainee | The asker | Bander | Head bander |
   |-|-|-|-|-|
   | Read any thread, post a bird, or add a remark | yes | yes | yes | yes |
   | Correct the record, add a photo, or take a candidate off | | yes | | |
   | Add a candidate, or reopen a thread | | yes | yes | yes |
   | Rule candidates out | | | yes | yes |
   | Close or delete a thread, or remove a photo | | yes | | yes |
   | Withdraw a reply, or remove a remark | their own | their own | their own | anyone's |
   | Invite people, give roles, disable accounts, or see email addresses | | | | yes |

6. Someone who isn't signed in sees no thread or photo.
7. Until a closed thread is reopened, its record, candidates, replies, photos and outcome don't
   change, and it isn't deleted.
8. Once a thread has a reply, none of its candidates is taken off the list, and it isn't deleted.
9. A thread has from 2 to 16 candidates. It never gains one that's already listed, or an *overlap*,
   which is two candidates of one species that share a year of life.
10. A reply names only listed candidates and species, and excludes at least one listed candidate
    when it's posted.
11. A trainee never closes a thread on an answer while it's *unchecked*, which is when its asker has
    corrected the record or added a candidate since its newest standing reply was posted.
12. A reply is *held* if, since it was begun, the record has been corrected, or someone else has
    added a candidate or taken one off, even if they then undid that. That press saves nothing, and
    its message says if the candidates changed. One hold covers all the changes so far. This goes
    after a reload too, and for a change that lands while the reply is on its way. A draft with no
    note of when it was begun counts as begun when the thread was posted. The form keeps what was
    entered, apart from ticks that are no longer offered, and a tick stays on a candidate that comes
    back in another spelling at the same age. Its author's own changes to the list don't hold a
    reply, and nor do other people's replies or remarks.
13. Two names are of one species exactly when they differ only in case, invisible characters,
    spaces, these apostrophes (``' ‘ ’ ʼ ´ ` ′``) and these hyphens (`- ‐ ‑ ‒ – — −`). Any other
    mark, such as an ʻokina or a full-width apostrophe, counts. That goes wherever species are
    compared, so a ruling covers every spelling, and the field notes have one entry for them all.
14. Entering a code or a name from the checklist never adds any other species.
15. Nobody comes to have a name that reads the same as another account's, even an invited or a
    disabled one. That ignores case, invisible characters, the kind and number of spaces, and the
    kind of apostrophe or hyphen.

## Other rules
### Candidates
- A candidate is a species, with or without an age. HY is the first calendar year of life, SY the
  second and TY the third. AHY is the second or later, ASY the third or later, and ATY the fourth or
  later. A candidate with no age stands for every year.
- The refusal of an overlap names both candidates. An old thread may list an overlap, two spellings
  of one candidate, or a name with no letters, and can still have its list changed.
- A code or a name from the checklist is saved under the checklist's name, even if its thread has
  another spelling. A code with an apostrophe, a hyphen or a space inside it isn't a code. Any other
  name is saved as it was typed, and no saved name is respelled.
- A name is refused if it has only characters that rule 13 ignores. An age that's typed into a name
  is only part of that name, but a candidate is refused if, with its age, it reads as a listed one.
- The forms suggest each name on the checklist that has what was typed in it, leaving apostrophes,
  hyphens and spaces out of both. For a whole code or name they suggest that species alone. In "Post
  a bird", entering it again changes nothing, and an empty field suggests nothing until it's
  clicked, or Up or Down is pressed.

### Replies
- A reply makes one or more *rulings*, each by one tick: a listed candidate, a listed species at any
  age, or one of the six ages whatever the species. A species that's listed with no age has one
  tick, since the first two would mean the same.
- Covering only some of a candidate's years excludes nothing, and separate replies are never added
  together. A candidate that a standing reply already excludes can be added, and arrives ruled out.
- A reply may exclude a candidate that's already out, or the last one left.
- A reply shows its rulings as they were made, and also the candidates that it now excludes, unless
  those are just the ones that it ticked. A withdrawn reply shows only its rulings.
- A head bander may set a reply aside whatever is left, and has to give a reason.
- A reply still stands if its author is later made a trainee or disabled, or if the record is
  corrected. The thread shows what a correction changed, and both it and the field notes mark the
  replies that were written before it.

### Threads
- A refused date gets its message at that field. If a saved thread is dated before 1900, its next
  correction has to mend that.
- An unchecked thread with one candidate or one species left tells everyone what changed, and that
  it needs a further reply or a head bander. An asker who is by then a bander can close it too.
- A thread that can be closed as species only is at "One species left". Its answer names the species
  as the first remaining candidate spells it, and the remaining ages in the thread's order, as in
  "SY or ASY". It gives no ages if a remaining candidate has none.
- An open thread can be closed as unresolved, whatever remains. That takes a reason, and so does
  reopening.
- A withdrawal or a closing is refused if the record or what remains has changed since it was shown.
  So is a withdrawal if what it would restore has changed, a closing if the thread has been reopened
  since, and a deletion if anything has been added to the history. The person can look, and press
  again.
- Deleting a thread takes its photos and remarks too.
- Remarks exclude nothing, and can be added to a closed thread. A removed one still counts toward
  the limits on a history.
- The only text that a head bander can take down is a remark, or a thread that has no reply. A
  corrected record stays in the history.
- A post, a reply or a remark that hasn't been sent is kept on that device for that account, even
  through a sign-out. Each tab has its own, and lists the others'. One whose tab has been closed, or
  has left that screen, goes to the next tab that opens the screen. Any other moves only by
  "Continue here", and over plain http that button waits until this tab's form is empty.

### Finding things
- "Waiting for you" has a thread with nothing left for those who can close it or withdraw a blocking
  reply, and one with one candidate or one species left for those who can close it on that. One that
  has two or more candidates left, even of one species, waits for each bander who neither posted it
  nor has replied.
- A word in a search also finds a thread, or an entry in the field notes, if it's part of one
  species' name, leaving apostrophes, hyphens and spaces out of both. A word that has nothing else
  is looked for as typed.
- The field notes draw only on threads that are closed on an answer, and on their standing replies.
  Species only counts as identified there, with its remaining ages as the bird's age. A reply is
  quoted under each species of which it excludes a listed candidate.
- An entry there has the checklist's name, or else a spelling from the oldest thread that it draws
  on. A link to any spelling opens it, and a species that isn't on the checklist is then headed as
  the link spells it.

### People's names
- People can change their own names, and the new one shows on their old replies too. They may
  respell theirs even if an earlier release let them share it. An invitation may be sent again under
  the same name, and a name that nobody has any longer is free.
- A head bander who is added at the server's start gets the first free name of "Head bander", "Head
  bander 2" and so on.
