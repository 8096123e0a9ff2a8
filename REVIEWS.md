# Reviews

## 9 January 2027, at 8ef7fe6

I found three bugs. None loses a place, gives a wrong cover or shows a phone number to the wrong person.

### Bugs, worst first

**1. Someone who is on a shift is emailed that they've been taken off it.**
- Input: the built server, with a mail relay that waits 20 seconds before its greeting. Ann keeps locks 1–2, and the coordinator takes her off. Five seconds later, she signs up for 1–2 again.
- Right answer: no email. NOTES.md says that there's none if “by the time that the mail goes … that's no longer where they stand”. A request's email already copes with such a relay.
- What it did: 15 seconds after her sign-up, it sent “The coordinator has taken you off this shift.” The roster still has her on 1–2, so if she believes the email, those locks read as kept and nobody comes. It can only happen while the relay is keeping the server waiting.

**2. A name can be blank, or another volunteer's with a blank after it.**
- Input: Ann renames herself to the one character U+2800, the blank Braille pattern. While Lee has the name “lee”, Tess renames herself to “lee” followed by U+2800.
- Right answer: both are refused, as they are with a zero-width space. NOTES.md refuses a name with “nothing that can be seen”, and says that a character that draws nothing counts as a space. README.md's limit on lookalikes is about letters.
- What it did: it saved both. In Chromium, the tag over Ann's locks is empty, her row in the crew list has no name, and the shift has two people called “lee”.

**3. A move's question is taken away when someone else comes or goes.**
- Input: only Ann is on Saturday, at locks 1–2. She presses “Keeper wanted” over 7–8. While the question is open, Bo claims 8–9, or lock 7. Likewise if Bo keeps lock 3, she presses “Keeper wanted” over 4–6, and he withdraws.
- Right answer: the question stays, and “Move” moves her, since there's still room. NOTES.md says that a move is refused if her own place or partner changes, “but not if someone else comes or goes”. It does stay when Bo claims 8–9 if she began from lock 7's own dialog.
- What it did: the question closed with “This page changed before you could answer”. She's still at 1–2, and has to start again.

### For the owner to decide
README.md or NOTES.md allows each of these. I tried them, and they could still hurt someone.
- **Should the coordinator's request give their number?** The coordinator saved one and asked, and Ed's request said nothing about ringing. That's NOTES.md's open question, and it will be so for most requests on a shift with no lead.
- **Should a move be refused if its cost grows while the question is open?** Ann and Bo both keep 1–2, so her question about moving to 7–8 warns of nothing. Bo withdraws, the question doesn't change, and her “Move” leaves 1–2 bare with no warning.
- **Should a plan move someone whose account is closed?** I closed Ed's after Saturday had ended, and set the clock back. The plan said that moving him would complete the flight, and Lee was told that he'd been asked, though Ed can't sign in to answer.

### What I tried that was right
- On the built server: a stranger's calls, a closed account's, and accepting someone else's request. Two people asking at once, an acceptance sent three times at once, two coordinators demoting each other 40 times, and a kill and restart with a request open.
- Dates from the year 0 to 9999, the longest name and notice, odd phone numbers and addresses, inviting an address again or one that's taken, and starting with ADMIN_EMAIL set to a volunteer's, an invitee's or a closed account's.
- A relay that refuses one recipient, for now or for good, doesn't hold up another's mail.
- On the page: accepting with a lost reply, a late request or no network, two people editing a notice, a page left open past midnight, and loading the sample a second time. I looked at pictures at 320 and 1280 pixels, and of a shift with 14 keepers.
- Two minutes of searching for the crew that's slowest to plan, with up to 18 keepers, found none that took over 1 ms. Of 1.9 million ready moves, accepted in or out of order, none left a shift needing more newcomers than its plan had.
