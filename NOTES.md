# Notes

## Open questions
- **When is a canceled session's time over?** A held-up mail that a dog is no longer someone's isn't sent after that. It's taken to be three hours after the session was due to end, as for any other session, and not the planned end itself.

## Rules that must always hold

### The running order
- However the order changes, no handler has two slots in a row, and it fits the session.
- Every dog that's booked has exactly one slot or is set aside, never both. Dogs are set aside only once a shoot has started.
- Setting aside or putting back never changes a slot that's done, and never moves a dog that's posing or being fetched, unless that dog is set aside. Calls never change the order.
- The order has the fewest empty slots possible. Once a shoot has started, this rule and the next apply only to the slots that are free to change, and a dog that's put back counts by its original booking.
- Dogs go in the order they were booked, except where that would give a handler two slots in a row, or cost an extra empty slot. Each slot goes to the earliest booking that can have it. A locked order is worked out afresh by this rule, so before changing the rule, save the orders that are locked.
- No handler can move their booking ahead of an earlier one, even in a session that they're in charge of. A new booking comes last.
- A dog is accepted only if everyone already booked still fits. Nobody is bumped, by another dog, by a dog being handed over or by a session being shortened.
- No session accepts a dog that it already has, whichever apostrophe is typed.
- Handing over changes only who brings that one dog. No booking is added, lost or moved, and the session's details stay as they are.
- Handlers can't alter a locked session. Its dogs and its planned times stay as they are until its photographer unlocks it.
- A shoot starts only once its order is locked. One that's under way or finished can't go straight to open or canceled.
- An empty slot is never cut short by a call unless whoever is in charge confirms it, or no dog is left to come and the call finishes the shoot.
- A canceled session stays canceled.
- There's one backdrop, so sessions don't overlap, counting the slot before each in which its first dog is fetched.
- Only one shoot is under way at a time, however early or late they run. Nobody is cued for two dogs at once.

### Who may see and do what
- **A visitor** sees only the sign-in form, which says to ask the shelter for an invitation. Nobody can create their own account.
- **A handler** is anyone with an account, whether they were invited or joined by themselves while that was open. They see every session, with its dogs, kennels, notes and handlers' names. They reserve, change and withdraw only their own dogs, and only until the session is locked or its start time comes.
- **A photographer** can also post sessions. Only a session's own photographer, or a coordinator, can change, lock, unlock, run or cancel it, set dogs aside and put them back, or take out someone else's dog. Nobody can book or change a dog in someone else's name, except by handing it over.
- Only whoever is in charge hands a dog over, and only while the session is open, even after its start time. It's then the new handler's in every way, and the old one has no say over it.
- A photographer who isn't in charge of a shoot can't change its course, except to end it once its last dog's slot is over, counting from the latest call and by the order as it now is. If it's in an empty slot with no dog to come, that slot has to be over.
- **A coordinator** can also run any session, and gives out the roles.
- Only photographers and coordinators see email addresses, and can invite or disable a handler.
- An invitation that's waiting gives no way in once its sender has lost the right to send it, unless someone who has that right restores it.
- Withdrawing an invitation never leaves a dog without a handler in a session that isn't over or canceled.

## Other rules that a user would notice
- Free slots after the last dog don't count as empty.
- A dog's fetch time is one slot before its portrait, so the first is fetched before the session starts.
- A session has 1 to 48 slots of 2 to 30 minutes, and starts within the next year. One handler can bring a dog for every other slot.
- A session can't have two dogs with the same name and kennel, whatever their case, extra spaces, invisible characters or style of apostrophe. U+0027, U+2018, U+2019, U+02BC, U+00B4 and U+0060 count as one mark, and names are shown as they were typed. If an earlier release booked a dog twice, both bookings stay, and their notes can still be edited.
- Editing a dog keeps its place, so a handler can swap one dog for another.
- A photographer can bring dogs too. Someone who stops being a photographer stops being in charge of their sessions, and a disabled handler's dogs keep their places until they're taken out or handed over.
- A dog can be handed to anyone who isn't disabled, other than its handler, so long as they have room for another dog. That includes whoever is handing it over, and someone who is invited but hasn't accepted. That invitation can be withdrawn only once they have no dog in a session that isn't over or canceled, and the other sessions keep their name. People who share a name are listed with their email addresses.
- A dog can be handed over in an open session that's over, though nobody is mailed.
- Handing a dog over, or taking it out, is refused if it has been edited or handed over since it was shown, even if it has been handed back. Changes to other dogs don't stop it.
- A session with no dogs can't be locked. A lock is refused if the session has changed since the photographer saw it, and a booking is refused if its start time has.
- A shoot can start from an hour before its time, but can't start or resume while an earlier session that's open or locked still has time left. A locked session's first dog is cued by the clock, from its fetch time to the end of its slot, unless another shoot is under way.
- There's no "Fetch the first dog" button. If a shoot may start while its first dog isn't being cued, its photographer is told whom to ask.
- Each call restarts the clock for the slots that follow. Going back undoes the latest call, setting aside or putting back, says which, and restores the order and times from before it. Undoing the start returns to the locked order. Any other going back is refused if, by the times that it restores, the session would be over.
- While a shoot is under way, whoever is in charge can set aside a dog that isn't done, or all such dogs of one handler, and can put a dog back if the new order fits. Neither step mails anyone. The dog in the next slot keeps it, but an empty next slot isn't kept.
- A dog that moves into the next slot gets only what's left of the current one to be fetched, and the photographer calls it when it arrives.
- If the dog that's on is set aside, its slot starts afresh as an empty one. Putting that dog back gives it a later slot, and only going back returns it to its own.
- The controls at the top offer to set aside the dog that's on and the next to come, even if an empty slot is between them. Any other is set aside from its line.
- Dogs that are set aside are listed under the running order, in the order they were booked, and on a printout too. During the shoot their handler is told so, beside any cue for their other dogs.
- Past sessions marks dogs as "set aside" or "not called" if the shoot was finished, or left until it was over. It marks none if the start was undone.
- A call that would end an empty slot before its full length asks first. It names the handler, the dog and the time that's left, to the nearest minute, or in seconds in the last one. Declining changes nothing. Ending a dog's slot early asks nothing, and nor does "Finish the shoot".
- "End the shoot now" asks first, and then finishes a shoot from any slot, cueing nobody. Slots that were never called say so, and aren't shown as done. Going back resumes the shoot at the slot that it was on, with its times. It isn't offered once the session is over.
- A photographer whose shoot can't start because another is under way is told when they can end that one, and given a link to it.
- A session can be canceled until its shoot starts, and that can't be undone. It then stays on the first screen only for those who had dogs in it. No session is deleted.
- A session is over when it's finished, or three hours after it was due to end. Once a slot has been called, that end counts from the latest call, even after the shoot is finished. After those three hours it can't be locked, started or resumed.
- A session that's over, and was never started in the app, can still be canceled or given a new time. A locked one has to be unlocked before it's moved.
- Handlers are mailed when their session is locked, unlocked or canceled, when its start, slot length or place changes, and when someone else takes out their dog. A disabled handler isn't. Nobody is mailed when another photographer ends their shoot, or when a session that's over is unlocked. If mail is held up, fetch times and news of a move go only to a handler who still has a dog in the session, and not once it's over or canceled. Nor are fetch times sent once the order is unlocked, or the shoot has started, unless the photographer goes back to the locked order.
- The mail about an unlocking says that the fetch times no longer hold, and that the page has the latest until the next lock. It goes only while the order is unlocked, the session isn't over and the handler still has a dog in it.
- When a dog is handed over, the new handler is mailed that it's now theirs to bring, and the old one that it no longer is. Whoever did it isn't mailed, and nor is anyone disabled. Each mail goes only if it's still true, and the session isn't over. If it's canceled, only the old handler's goes. For a mail to be true, a dog that's booked again with the same name and kennel is the same dog, and one that's given another name isn't.
- A mail about handing over or taking out gives the kennel that the dog had then, if it had one.
- A coordinator can demote or disable any other coordinator.
- An invitation belongs to whoever sent it last, even after someone else enables it or changes its role. Each time that its sender is disabled, by anyone, or given a role that couldn't invite to the role that it now has, it's disabled too, unless it has been accepted.
