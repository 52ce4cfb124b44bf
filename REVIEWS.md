# Reviews

## 2027-01-09, at commit 6883999
Two bugs, both on the page, and both new since the release before the ticket on apostrophes
(f7a0c83). I found no lost data, no panic, and no way round the spec's rules on what remains, who
withdraws a reply, or when a thread closes.

### Bugs
1. **Entering a code for a species that's already chosen adds a different species.**
   - Input: in "Post a bird", type `Nashville Warbler`, `MOWA` and `NAWA` in Species, pressing Enter
     after each, and post.
   - Right answer: Nashville Warbler and Mourning Warbler. NOTES.md says that a code from the
     checklist is saved under the checklist's name, and NAWA is Nashville Warbler. The ticket says
     that codes stay as they are, and f7a0c83 lists just those two.
   - It did: the thread also lists **Louisiana Waterthrush**, which nobody typed. The form shows it
     among the chosen species, but gives no warning. Once someone replies, it can't be taken off.
     Likewise `TEWA`, `OCWA`, `TEWA` adds Black-and-white Warbler.
2. **The search box in the field notes misses a species whose apostrophe or hyphen is dropped.**
   - Input: with the data of the ticket's case 5 (`identified` in test/before_spellings.tar.gz),
     open Field notes and search for `swainsons`.
   - Right answer: the entry for Swainson's Thrush. The ticket and NOTES.md ignore those characters
     wherever species are compared, and that word finds the threads on the first screen. On the same
     data, f7a0c83 finds an entry.
   - It did: "No results". On new data too, `Swainsons Thrush` and `graycheeked` find nothing there,
     though both species have entries.

### For the owner to decide
I saw each of these. They may be deliberate, but could hurt someone.
- **Enter takes the first suggestion in "Post a bird".** `WREN`, the code for Wrentit, is posted as
  Winter Wren, and `Wood-Pewee` as Western Wood-Pewee. "Add a candidate" keeps `WREN` as typed.
- **A reply that was written before a candidate was added counts as checking it.** Bo rules out
  Veery, and Cy writes a reply against Hermit Thrush, the last one left. Ann, a trainee, adds "Dodo"
  before he sends it. Only his preview changes, and she can then close the thread as Dodo. A
  correction would have held his reply.
- **An old thread that was closed with two spellings contradicts itself** (the open question in
  NOTES.md). The field notes say "Bo ruled out Swainsons Thrush. It was Swainson's Thrush." Reopening
  it leaves nothing, and the dialog doesn't warn of that. An old open thread that has only those two
  spellings left can be closed as species only, but not as identified.
- **Some spellings still escape a ruling on Swainson's Thrush at any age:** `Swainsonʻs Thrush` with
  an ʻokina, `Swainson＇s Thrush` with a full-width apostrophe, and `Swainson's Thrush (HY)` typed as
  a name. The ticket allows that, but NOTES.md says that marks "of every kind" are ignored.
- **A bander can hide who replied.** Bo can become "Сy", with a Cyrillic С, as README.md says. He can
  also take a name that's just a soft hyphen (U+00AD), and his replies then show no author.
- **At a person's limit on photos, the refusal misleads.** Photo 2,001 gets "This site has no room to
  save that. Please try again later." Waiting doesn't help, and removing their own photos does.
- **What's posted by mistake can be hard to take back.** A photo is served with its location, and
  the text of a reply stays readable after a head bander has set it aside.

### What I tried
- The built server: odd names, dates and queries, a post of 100,000 candidates, photos and their
  limits, repeated invitations, a visitor, and a kill and restart. I raced a closing with a
  withdrawal and an addition, ten uploads to one thread, and two head banders demoting each other.
- The upgrade: 1,500 random threads with mixed spellings, saved by f7a0c83. Every closed one kept its
  answer. What remained in the rest, and after reopening, matched a model of my own, and so did the
  field notes' counts.
- The page, in Chromium: posting, replies begun before and after a correction, reloads, a correction
  from two places, drafts through a sign-out, sorting, and the old threads with two spellings. In
  scenes, I tried odd measurements, and a lost answer followed by a reload. A thread with 199 replies
  and 100 complete rewrites of its longest description took 12 s to draw.
