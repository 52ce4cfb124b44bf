# Reviews

## 2027-01-09, at commit 6883999
Two bugs, both on the page, and both new since the release before the ticket on apostrophes
(f7a0c83). I found no lost data, no panic, and no way round the spec's rules on what remains, who
withdraws a reply, or when a thread closes.

### Bugs
1. **Entering a code for a species that's already chosen adds a different species.**
   - Input: in "Post a bird", type `Nashville Warbler`, `MOWA` and `NAWA` in Species, pressing Enter
     after each, and post.
   - Right answer: Nashville Warbler and Mourning Warbler. NOTES.md says that a code from the
     checklist is saved under the checklist's name, and NAWA is Nashville Warbler. The ticket says
     that codes stay as they are, and f7a0c83 lists just those two.
   - It did: the thread also lists **Louisiana Waterthrush**, which nobody typed. The form shows it
     among the chosen species, but gives no warning. Once someone replies, it can't be taken off.
     Likewise `TEWA`, `OCWA`, `TEWA` adds Black-and-white Warbler.
2. **The search box in the field notes misses a species whose apostrophe or hyphen is dropped.**
   - Input: with the data of the ticket's case 5 (`identified` in test/before_spellings.tar.gz),
     open Field notes and search for `swainsons`.
   - Right answer: the entry for Swainson's Thrush. The ticket and NOTES.md ignore those characters
     wherever species are compared, and that word finds the threads on the first screen. On the same
     data, f7a0c83 finds an entry.
   - It did: "No results". On new data too, `Swainsons Thrush` and `graycheeked` find nothing there,
     though both species have entries.

### For the owner to decide
I saw each of these. They may be deliberate, but could hurt someone.
- **Enter takes the first suggestion in "Post a bird".** `WREN`, the code for Wrentit, is posted as
  Winter Wren, and `Wood-Pewee` as Western Wood-Pewee. "Add a candidate" keeps `WREN` as typed.
- **A reply that was written before a candidate was added counts as checking it.** Bo rules out
  Veery, and Cy writes a reply against Hermit Thrush, the last one left. Ann, a trainee, adds "Dodo"
  before he sends it. Only his preview changes, and she can then close the thread as Dodo. A
  correction would have held his reply.
- **An old thread that was closed with two spellings contradicts itself** (the open question in
  NOTES.md). The field notes say "Bo ruled out Swainsons Thrush. It was Swainson's Thrush." Reopening
  it leaves nothing, and the dialog doesn't warn of that. An old open thread that has only those two
  spellings left can be closed as species only, but not as identified.
- **Some spellings still escape a ruling on Swainson's Thrush at any age:** `Swainsonʻs Thrush` with
  an ʻokina, `Swainson＇s Thrush` with a full-width apostrophe, and `Swainson's Thrush (HY)` typed as
  a name. The ticket allows that, but NOTES.md says that marks "of every kind" are ignored.
- **A bander can hide who replied.** Bo can become "Сy", with a Cyrillic С, as README.md says. He can
  also take a name that's just a soft hyphen (U+00AD), and his replies then show no author.
- **At a person's limit on photos, the refusal misleads.** Photo 2,001 gets "This site has no room to
  save that. Please try again later." Waiting doesn't help, and removing their own photos does.
- **What's posted by mistake can be hard to take back.** A photo is served with its location, and
  the text of a reply stays readable after a head bander has set it aside.

### What I tried
- The built server: odd names, dates and queries, a post of 100,000 candidates, photos and their
  limits, repeated invitations, a visitor, and a kill and restart. I raced a closing with a
  withdrawal and an addition, ten uploads to one thread, and two head banders demoting each other.
- The upgrade: 1,500 random threads with mixed spellings, saved by f7a0c83. Every closed one kept its
  answer. What remained in the rest, and after reopening, matched a model of my own, and so did the
  field notes' counts.
- The page, in Chromium: posting, replies begun before and after a correction, reloads, a correction
  from two places, drafts through a sign-out, sorting, and the old threads with two spellings. In
  scenes, I tried odd measurements, and a lost answer followed by a reload. A thread with 199 replies
  and 100 complete rewrites of its longest description took 12 s to draw.

## 2027-01-09, a second review, at commit d2e0ad1
Two more bugs, both small, and both in what the page keeps before it's sent. I found no loss of
saved data, no panic, and no way round the spec's rules. The code is the same as in the review above,
so its bugs are still open.

### Bugs
1. **On a local network without TLS, a second tab empties the form in the first, and the unsent bird
   can then be lost.**
   - Input: start the server with `STET_BEHIND_PROXY=none`, as README.md offers, and open it over
     http by a local name other than localhost. In "Post a bird", enter a title, a wing, a
     description and two species. Open "Post a bird" in a second tab, for another bird. There, press
     Cancel, or type the other bird over what's shown and post it.
   - Right answer: the first tab still has its bird. NOTES.md says that a post that hasn't been sent
     is kept on that device, and the same steps on localhost do keep it.
   - It did: the first tab's form went blank as soon as the second opened. The second showed the
     bird under "You typed this earlier", with no word that it had been taken from the first. After
     Cancel or Post it was in neither tab, even after a reload. Opening a thread in a second tab also
     empties a half-written reply, though "Continue here" brings that back.
2. **An unsent tick on a candidate is dropped when its apostrophe is mended, and the reply is saved
   without it.**
   - Input: Ann posts `Bells Vireo`, Warbling Vireo and Philadelphia Vireo. Bo ticks the first two,
     and writes his reason. Ann takes `Bells Vireo` off and adds `Bell's Vireo`. Bo presses Rule out.
   - Right answer: only Philadelphia Vireo is left. NOTES.md keeps an unsent reply, and ignores
     apostrophes wherever species are compared. His tick does survive if she adds the same spelling
     again, and with the species listed at HY, a tick on "Any age" survives the respelling.
   - It did: his box was cleared and his preview changed, with no message. The first press saved a
     reply against Warbling Vireo alone, so Bell's Vireo remains. A tick on `Bells Vireo (HY)` is
     lost in the same way.

### For the owner to decide
I saw each of these. They may be deliberate, but could hurt someone.
- **Half a name becomes a species.** In "Add a candidate", `swains` and Enter adds "swains" at once,
  though those keys pick a suggestion in "Post a bird". There, `swains` and Tab does it. If the
  thread has a reply, it can't be taken off.
- **A reply isn't held when a candidate that it ticked is replaced.** Bo ticks Willow and Alder
  Flycatcher. Ann replaces Willow with Willow at HY and at AHY. His reply is saved against Alder
  alone, and he isn't told.
- **Changing the photos doesn't make a thread unchecked.** After Bo's reply, Ann, a trainee, removes
  the photo, adds another, and closes the thread as identified. His reply isn't marked.
- **A head bander's reopening doesn't hold.** The trainee who posted the thread can close it on the
  same answer straight away, with no new reply.
- **Sending an invitation again can demote someone.** The form goes back to Trainee, so a bander who
  is invited again by name and address alone becomes a trainee.
- **An invitation outlives its sender.** A head bander invites another address as a head bander, and
  is then disabled. That link still works, so whoever disables someone has to check the invitations.
- **The search doesn't know the codes.** `LEFL` finds no thread that lists Least Flycatcher, though
  that's how it was typed in.

### What I tried
- Accounts: invitations that were repeated, withdrawn, disabled or sent to an existing member, a
  change of password, and starts with the address of a demoted, invited or new head bander. I sent
  invitations through a mail relay that was down at first, with several forms of SITE_URL.
- Storage: a log that was cut short, changed by one bit or missing, a missing folder of photos, and
  two servers on one folder. Each damaged log was refused or reported. With 6,000 threads of 8
  candidates and 4 replies, the list, the search and the field notes each took under 50 ms.
- Photos: SVG, HEIC, an empty file, HTML that begins like a GIF, odd file names, and eight at once.
- The page, in Chromium: all 91 names and codes in the picker, names such as `A & B #1` in the field
  notes' links, corrections of a single sign, double clicks, dialogs whose thread changes under them,
  two people on one device, a demotion and a disabling while writing, other languages' decimals, and
  a phone's width.
- A bad network: a post, a reply or a remark whose answer was lost was saved once. For a reply I
  tried outages of up to 8 minutes in Chromium and 3 hours in scenes, with and without a correction.
  A reply was saved twice only by pressing again after "Your earlier try was saved".
- Not tried: backing up and restoring, since this machine lacks the tool that `stet deploy` needs.
