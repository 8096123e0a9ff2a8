# Notes

## Open questions
None.

## Rules that always hold
Who may see and do what:
- A visitor sees only the sign-in form. Nobody joins without a coordinator's invitation, or by one whose known sender has since been demoted or closed.
- Every volunteer sees every shift, with the names of the people on it.
- A keeper may claim locks, a lead may take charge of a shift, and a mentor may be joined by a trainee. Mentors and leads are keepers too. Anyone who isn't a keeper is a trainee.
- Only the coordinator grants or removes a qualification, invites people, closes accounts and sees email addresses. They may qualify themselves, and make other coordinators.
- Only a shift's lead or the coordinator writes its notice, or asks its keepers to move. Only a keeper can say that they're staying put, or take it back.
- A phone number is seen only by its owner, by the coordinator, and between the lead and the crew of a shift that hasn't ended. The waiting list counts as crew. Asking someone to move doesn't share one.

The roster:
- A shift reads as covered exactly when it has a lead and every lock has a qualified keeper. No coming shift counts a sample volunteer without saying so.
- Nobody has two places on one shift, so the lead keeps no lock.
- A shift has at most one lead, a lock at most two keepers, and a mentor at most one trainee. Two people claiming the last place can't both get it.
- A keeper's run is at most three neighbouring locks, and at most six minutes' walk from end to end.
- A trainee is always with a qualified mentor who is keeping locks on that shift, or else on its waiting list. When a mentor withdraws, takes the lead, is taken off, or loses their account or qualification, their trainee moves to that list and everyone else stays put.
- Apart from that, volunteers change only their own places. The coordinator may take anyone off, but can't sign a real person up or move them.
- Nobody gives up one place for another without being told what they give up. No move leaves a lock bare unless its question named that lock, however out of date the page is.
- Nobody holds a place on a coming shift that they aren't qualified for, and a closed account holds none, unless the shift has reopened. So leaving, or losing a qualification, frees the coming places that depended on it.
- A shift that has ended, by the server's clock, never changes.
- No lock number is cut off on the page, from 320 pixels wide up, and a run's numbers stay on one line.

Plans and requests:
- A plan, followed in order and joined by its newcomers, covers the shift, and no plan within the rules below needs fewer newcomers.
- Nobody is moved by being asked, and nobody who is staying put is in a plan.
- Accepting a request never leaves a kept lock bare or a trainee waiting.
- A number on a request or in its email is its asker's, and never one that they had already changed or cleared. Changing a number never makes or ends a request, and never sends an email.

Emails:
- An email about a shift is true, and its reader's account is open, when the relay takes it. None goes after its shift has ended, and until then no outage, however long, loses one that's still true.

## Other rules
Shifts and places:
- There's one shift a day, from 9 am to 5 pm British time. The fortnight is the next 14 shifts that haven't ended, and only those take sign-ups. Places can change until a shift ends, since people arrive late and go home early.
- Setting the server's clock back past 5 pm reopens that shift as it stood. Anyone on it who has since left or lost their qualification stays until they're taken off or it ends again. Someone unqualified takes up room, but doesn't count towards cover and isn't moved by a plan. A plan never counts on their being taken off, so there's none while they hold the lead or fill a bare lock.
- Taking a second place on a shift gives up the first, unless the second is refused. A trainee goes along when their mentor moves to other locks.
- A waiting trainee is shown which mentors are free and chooses one, so being on the list gives no priority. A trainee who qualifies keeps the training places that they had, but can't take new ones.
- A shift's notice has at most 400 characters, and stays when its lead withdraws.

A move's question:
- Every move asks first, once, but a first sign-up doesn't, and nor does leaving the waiting list. The question names both places, any locks that would lose their only qualified keeper, a lost lead and a trainee who would be left waiting, as the page then has them.
- It stays open whoever else comes or goes. One from the roster closes once its place can no longer be taken, and the page says so. One from a request stays even if that ends or stops being ready, and the answer is then refused with the reason.
- The move is refused if the volunteer's own place or partner has changed meanwhile, or if it has come to leave bare a lock that the question didn't name. They're then told which locks, and can start again. A move that costs the same or less goes ahead.

Plans and requests:
- A plan's move takes a keeper to another run, or to an empty lead if they're qualified and have no trainee. Nobody moves twice, and the lead stays. Taken in order, each move has room and leaves no kept lock bare.
- Everyone sees the same plan: the one that needs the fewest newcomers, then has the fewest moves, then keeps the most open requests. It changes nothing in the shift's cover, headline or counts.
- Asking gives a request to each mover who has none, apart from samples. It's refused if the moves or the newcomers' places aren't those that the page showed, or if every mover is a sample. A changed plan asks nobody by itself.
- A request stays open while its move is in the plan, even if the asker leaves. Once the move drops out or the shift ends, it ends for good, even if the shift reopens.
- A request is ready when its move has room and would leave no kept lock bare, wherever it comes in the plan. Until then it can't be accepted, and names the earlier movers who would make that room or take over those locks, even if they're samples.
- Any keeper on a shift may stay put, asked or not. That lasts, on that shift only, until they take it back or their place changes, which a trainee's coming or going doesn't do. A shift that has ended keeps its marks.

Emails and phone numbers:
- A volunteer is emailed when someone else takes them off a shift or leaves them waiting, and once when a request to them is first ready. Nobody is emailed when a mentor comes free. An email that the relay refuses for good, as for an unknown address, isn't tried again.
- A request, ready or waiting, and its email say “You can ring Lee on 07700 900123.” while its owner may see the asker's number, which any coming shift that they share as lead and crew allows. Otherwise they say nothing about ringing.
- A new phone number needs at least six digits, and a blank clears it. A shorter one that's already saved stays until its owner changes it.

People:
- An invitation belongs to whoever sent it last, and People shows its role. When a coordinator is demoted or closed, each of theirs that nobody has accepted ends as if withdrawn, and promoting or reopening them brings none back. One from before senders were saved stays.
- Demoting and closing ask first, and give the name and address of each invitee who would go. If those change while the question is open, it still goes ahead, so that nobody can put off their own removal, and the page then says which ended.
- Volunteers may correct their own names, which changes them on past shifts too. A rename or an invitation is refused if the name has a line break, another control character or a direction mark, or nothing but spaces. Names are compared without their spaces or the case of A to Z, and most characters that draw nothing, such as a zero-width space, count as spaces.
- Closed accounts and samples reserve no names. Anyone may keep the exact name that they have, and reopening an account or adding a coordinator at the start is never refused over one, so two people can still share a name.

Samples and the page:
- The sample fills only the shifts that nobody has signed up for. Once it's removed, shifts that have ended show its people as “Sample volunteer”.
- Samples count towards cover. Until a shift ends, a warning beside its headline gives their number, trainees included, on its page and in My shifts. The strip marks the day “Sample”, and the plan and the lists of crew, trainees and free mentors mark each of them.
- On a phone under 368 pixels wide, the strip has five days to a row. The header shortens a long name, which Account has in full.
