# Notes

Whoever is *in charge* of a session is its photographer or a coordinator. A *call* is the press that starts a slot.

## Rules that must always hold

### The running order
- However the order changes, no handler has two slots in a row, and it fits the session.
- Every dog that's booked has exactly one slot or is set aside, never both. Dogs are set aside only once a shoot has started.
- The order has the fewest empty slots possible. Free slots after the last dog don't count as empty. Once a shoot has started, this rule and the next apply only to the slots that are free to change, and a dog that's put back counts by its original booking.
- Dogs go in the order they were booked, except where that would give a handler two slots in a row, or cost an extra empty slot. Each slot goes to the earliest booking that can have it. A locked order is worked out afresh by this rule, so before changing the rule, save the orders that are locked.
- Setting aside or putting back never changes a slot that's done, and never moves a dog that's posing or being fetched, unless that dog is set aside. Calls never change the order.

### Bookings
- No handler can move their booking ahead of an earlier one, even in a session that they're in charge of. A new booking comes last.
- A dog is accepted only if everyone already booked still fits. Nobody is bumped, by another dog, by a dog being handed over or by a session being shortened.
- No session accepts a dog that it already has, whichever apostrophe is typed.
- Nobody books or changes a dog in someone else's name, except by handing it over. Only whoever is in charge does that, and only while the session is open, even after its start time or once it's over. It changes only who brings that one dog: no booking is added, lost or moved, and the session's details stay as they are. The dog is then the new handler's in every way, and the old one has no say over it.

### Stages and the backdrop
- Handlers can't alter a locked session. Its dogs and its planned times stay as they are until it's unlocked.
- A shoot starts only once its order is locked. One that's under way or finished can't go straight to open or canceled.
- An empty slot is never cut short by a call unless whoever is in charge confirms it, or no dog is left to come and the call finishes the shoot.
- A canceled session stays canceled, and no session is deleted.
- There's one backdrop, so sessions don't overlap, counting the slot before each in which its first dog is fetched.
- Only one shoot is under way at a time, however early or late they run. Nobody is cued for two dogs at once.

### Who may see and do what
- **A visitor** sees only the sign-in form, which says to ask the shelter for an invitation. Nobody can create their own account.
- **A handler** is anyone with an account. They see every session, with its dogs, kennels, notes and handlers' names. They reserve, change and take out only their own dogs, and only until the session is locked or its start time comes.
- **A photographer** can also post sessions, see email addresses, and invite, disable or enable a handler.
- **A coordinator** can do all that, is in charge of every session, and gives out the roles. They can demote or disable any other coordinator.
- Only whoever is in charge can change, lock, unlock, run or cancel a session, set dogs aside and put them back, or take out someone else's dog. Someone who stops being a photographer stops being in charge of their sessions.
- A photographer who isn't in charge of a shoot can't change its course, except to end it once its last dog's slot is over, counting from the latest call and by the order as it now is. If it's in an empty slot with no dog to come, that slot has to be over.

### Invitations
- A waiting invitation gives no way in once its sender has lost the right to send it, unless someone who has that right restores it. Its sender is whoever sent it last, even after someone else enables it or changes its role. It's disabled each time that they are, by anyone, and each time that they're given a role that couldn't invite to the role that it now has.
- Withdrawing an invitation never leaves a dog without a handler in a session that isn't over or canceled. It's refused until then, and the sessions that are over or canceled keep that person's name.

## Other rules that a user would notice

### Sessions and bookings
- A session is over when it's finished, or when its time is over. That's three hours after it was due to end, for a canceled session too. Once a slot has been called, that end counts from the latest call, even after the shoot is finished. Once its time is over, it can't be locked, started or resumed.
- A session that's over, and was never started in the app, can still be canceled or given a new time.
- A session can be canceled until its shoot starts. It then stays on the first screen only for those who had dogs in it.
- Two dogs are the same if they have the same name and kennel, whatever their case, extra spaces, invisible characters or style of apostrophe. U+0027, U+2018, U+2019, U+02BC, U+00B4 and U+0060 count as one mark, and names are shown as they were typed. If an earlier release booked a dog twice, both bookings stay, and their notes can still be edited.
- Editing a dog keeps its place, so a handler can swap one dog for another.
- A dog can be handed to anyone who isn't disabled, other than its handler, so long as they have room for another dog. That includes whoever is handing it over, and someone who is invited but hasn't accepted. People who share a name are listed with their email addresses, even if the namesake isn't in the list.
- A step from an out-of-date screen is refused. For a lock, that's after any change to the session, and for a booking, after a change to its start time. For handing a dog over or taking it out, it's once that dog has been edited or handed over, even if it has been handed back, and changes to other dogs don't count.
- A session with no dogs can't be locked.

### The shoot
- A shoot can't start or resume while an earlier session that's open or locked still has time left. If another shoot is under way, its photographer is told when they can end that one, and given a link to it.
- A locked session's first dog is cued by the clock, from its fetch time to the end of its slot, unless another shoot is under way. If a shoot may start while its first dog isn't being cued, its photographer is told whom to ask.
- Going back undoes the latest call, end, setting aside or putting back, says which, and restores the order and times from before it. Undoing the start returns to the locked order. Any other going back is refused if, by the times that it restores, the session would be over.
- A call that would end an empty slot before its full length asks first. It names the handler, the dog and the time that's left, to the nearest minute, or in seconds in the last one. Declining changes nothing. Ending a dog's slot early asks nothing, and nor does "Finish the shoot".
- "End the shoot now" asks first, and cues nobody. Slots that were never called say so, and aren't shown as done. It isn't offered once the session is over.
- Whoever is in charge can set aside a dog that isn't done, or all such dogs of one handler, and can put a dog back if the new order fits. The controls at the top offer the dog that's on and the next to come, even if an empty slot is between them. Any other is set aside from its line.
- When the order changes, an empty next slot isn't kept. A dog that moves into the next slot gets only what's left of the current one to be fetched, and the photographer calls it when it arrives.
- If the dog that's on is set aside, its slot starts afresh as an empty one. Putting that dog back gives it a later slot, and only going back returns it to its own.
- Dogs that are set aside are listed under the running order, in the order they were booked, and on a printout too. During the shoot their handler is told so, beside any cue for their other dogs.
- Past sessions marks dogs as "set aside" or "not called" if the shoot was finished, or left until it was over. It marks none if the start was undone.

### Mail about a session
These are the only mails about a session. One that's held up is judged when it can be sent, and none goes to anyone who is disabled by then.

| When | Who is mailed | It goes only |
|-|-|-|
| The order is locked | Each handler, with their fetch times | While it's locked, the shoot hasn't started and they have a dog in it |
| The order is unlocked | Each handler, that their times no longer hold and the page has the latest | While it's open and they have a dog in it |
| The start, slot length or place changes | Each handler | While they have a dog in it, and it isn't finished or canceled |
| A dog is handed over | Its new handler | While they have that dog, and the session isn't finished or canceled |
| A dog is handed over | Its old handler | While they don't have that dog, and the session isn't finished |
| Someone else takes a dog out | Its handler | Whatever has happened since |
| The session is canceled | Each handler | Whatever has happened since |

- Only the last two go once the session's time is over.
- Fetch times that are stopped by a shoot's start, and news of a move or a hand-over that's stopped by its finish, still go if the photographer goes back.
- Whoever hands a dog over isn't mailed about it.
- A mail about handing over or taking out gives the kennel that the dog had then, if it had one. For such a mail, a dog that's booked again with the same name and kennel is the same dog, and so is one that changes kennels. One that's given another name isn't.
