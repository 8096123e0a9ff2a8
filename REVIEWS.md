# Reviews

Each finding below has since been fixed, or the owner has kept it as built. README.md and NOTES.md say what holds today.

## 9 January 2027, at 8ef7fe6

I found three bugs. None loses a place, gives a wrong cover or shows a phone number to the wrong person.

### Bugs, worst first

**1. Someone who is on a shift is emailed that they've been taken off it.**
- Input: the built server, with a mail relay that waits 20 seconds before its greeting. Ann keeps locks 1–2, and the coordinator takes her off. Five seconds later, she signs up for 1–2 again.
- Right answer: no email. NOTES.md says that there's none if “by the time that the mail goes … that's no longer where they stand”. A request's email already copes with such a relay.
- What it did: 15 seconds after her sign-up, it sent “The coordinator has taken you off this shift.” The roster still has her on 1–2, so if she believes the email, those locks read as kept and nobody comes. It can only happen while the relay is keeping the server waiting.

**2. A name can be blank, or another volunteer's with a blank after it.**
- Input: Ann renames herself to the one character U+2800, the blank Braille pattern. While Lee has the name “lee”, Tess renames herself to “lee” followed by U+2800.
- Right answer: both are refused, as they are with a zero-width space. NOTES.md refuses a name with “nothing that can be seen”, and says that a character that draws nothing counts as a space. README.md's limit on lookalikes is about letters.
- What it did: it saved both. In Chromium, the tag over Ann's locks is empty, her row in the crew list has no name, and the shift has two people called “lee”.

**3. A move's question is taken away when someone else comes or goes.**
- Input: only Ann is on Saturday, at locks 1–2. She presses “Keeper wanted” over 7–8. While the question is open, Bo claims 8–9, or lock 7. Likewise if Bo keeps lock 3, she presses “Keeper wanted” over 4–6, and he withdraws.
- Right answer: the question stays, and “Move” moves her, since there's still room. NOTES.md says that a move is refused if her own place or partner changes, “but not if someone else comes or goes”. It does stay when Bo claims 8–9 if she began from lock 7's own dialog.
- What it did: the question closed with “This page changed before you could answer”. She's still at 1–2, and has to start again.

### For the owner to decide
README.md or NOTES.md allows each of these. I tried them, and they could still hurt someone.
- **Should the coordinator's request give their number?** The coordinator saved one and asked, and Ed's request said nothing about ringing. That's NOTES.md's open question, and it will be so for most requests on a shift with no lead.
- **Should a move be refused if its cost grows while the question is open?** Ann and Bo both keep 1–2, so her question about moving to 7–8 warns of nothing. Bo withdraws, the question doesn't change, and her “Move” leaves 1–2 bare with no warning.
- **Should a plan move someone whose account is closed?** I closed Ed's after Saturday had ended, and set the clock back. The plan said that moving him would complete the flight, and Lee was told that he'd been asked, though Ed can't sign in to answer.

### What I tried that was right
- On the built server: a stranger's calls, a closed account's, and accepting someone else's request. Two people asking at once, an acceptance sent three times at once, two coordinators demoting each other 40 times, and a kill and restart with a request open.
- Dates from the year 0 to 9999, the longest name and notice, odd phone numbers and addresses, inviting an address again or one that's taken, and starting with ADMIN_EMAIL set to a volunteer's, an invitee's or a closed account's.
- A relay that refuses one recipient, for now or for good, doesn't hold up another's mail.
- On the page: accepting with a lost reply, a late request or no network, two people editing a notice, a page left open past midnight, and loading the sample a second time. I looked at pictures at 320 and 1280 pixels, and of a shift with 14 keepers.
- Two minutes of searching for the crew that's slowest to plan, with up to 18 keepers, found none that took over 1 ms. Of 1.9 million ready moves, accepted in or out of order, none left a shift needing more newcomers than its plan had.

## 9 January 2027, a second review, at 5fedd14

I looked where the first review didn't, and found three more bugs. None loses a place, gives a wrong cover or shows a phone number to the wrong person. The code is unchanged, and I didn't try the first three bugs again.

### Bugs, worst first

**1. After three days without a mail relay, emails about a coming shift are dropped for good.**
- Input: a scene with the ticket's Saturday crew, and Tess training with Ed. On Monday morning the relay goes down, Lee asks Ed to move, and the coordinator takes Tess off. The relay is back 74 hours later, on Thursday.
- Right answer: Ed and Tess each get one email then, as they do if it's back after 70 hours. Ed's request is still open, Tess is still off, and both accounts are open, so none of NOTES.md's exceptions applies.
- What it did: it sent neither, so Tess may come on Saturday for nothing. The plan still marks Ed as asked, and Lee's asking again sends nothing. Three days is the default of Stet's job queues, but README.md and NOTES.md don't mention it, and shifts open 14 days ahead.

**2. Lock numbers are cut off in My shifts and the crew list.**
- Input: in Chromium, Ann keeps 3–5 and Cy 7–8 on a shift with no lead, and Ann opens My shifts at 320 pixels wide. On another day, Ann Price keeps 3–5 with Tess Moore and has saved 07700 900123, and the coordinator opens that shift.
- Right answer: “No lead, and no keeper at locks 1–2, 6 and 9”, and “Keeping locks 3–5, with Tess Moore”, on two lines if need be. SPEC.md has the headline name the gap, and the page elsewhere takes care not to part a run's numbers.
- What it did: My shifts says “No lead, and no keeper at locks 1…”, and at 360 pixels still leaves out lock 9. The crew list says “Keeping locks 3–…” at 320, and the line is cut short at 1280 too. The shift's own headline and its hill have the numbers.
- A smaller fault of the same sort: the name “Venkatanarasimharajuvaripeta” makes its owner's Account page scroll sideways at 320 and 375 pixels.

**3. On a reopened shift, a lock's only qualified keeper is told that she can be spared.**
- Input: a scene in which Ann and Bo both keep 1–2. After the shift ends, the coordinator removes Bo's keeper qualification, and the clock is then set back before 5 pm. Ann opens the shift.
- Right answer: no advice to move. NOTES.md says that someone who has lost their qualification “keeps no lock”.
- What it did: it said “Someone else is keeping each of your locks too, so you could move to a gap.” If she tries, the move's question rightly says the opposite: “Locks 1–2 would have no keeper.”

### For the owner to decide
README.md and NOTES.md don't rule these out. I tried them, and they could still hurt someone.
- **Should reopening an account say that it brings back a coordinator?** People shows a closed coordinator as just “Closed”. “Reopen account” asks nothing, and she's at once a coordinator again, who can close anyone else's account.
- **Should closing an account erase its phone number?** The coordinator still sees it on the shifts that the person worked. Only its owner can clear it, and they can no longer sign in.

### What I tried that was right
- Starting today's server on data from the first release (304c328), killed with an invitation open and with names that are now refused. A second server on the same folder, a missing folder with DATA_THERE, and a log cut short were all refused. With no mail settings, inviting says why it can't.
- In Chromium: double clicks on “I'd rather stay” and “Load the sample”, losing the last place from a lock's dialog, Back with a question open, and People sorting itself again under an open menu or question. Also nine tabs at once, a page left open through 70 seconds with no server, and dark mode.
- Two people on one browser: a number that's typed and not saved isn't shown to the next, after signing out or after a closed account's session ends.
- An invitation to an address with capitals, an apostrophe and a plus, followed through to signing in. One that's 400 days old is refused, and still goes with its sender.
- 5 pm passing with a notice half typed, which is quoted back, and with a question open on the day that the clocks go forward.
- Of 53,659 plans for random crews, followed in order, none ended a later mover's request or moved anyone again.
- With 150 people on each of the 14 shifts, the roster, the strip, People and closing an account each took under 5 ms.

I couldn't try `stet deploy docker`, its backups or the check that `--verify` adds, since this toolchain lacks their tools. The rest of `stet release` passed in a scratch copy.
