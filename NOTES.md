# Notes

## Open questions
- **Can two sessions run at once?** The brief has one photographer, so we assume one shelter with one backdrop, and keep sessions apart. That also stops a handler from having the last slot of one session and the first of the next. A shelter with two studios would need this rule to be about each handler instead.
- **Should strangers be able to join?** Anyone who can reach the site can, and then sees the volunteers' names and when they're at the shelter. share/joining.stet makes it invitation only.

## Rules that must always hold

### The running order
- No handler has two slots in a row.
- Every dog that's booked has exactly one slot.
- The order has the fewest empty slots possible.
- A dog is accepted only if everyone already booked still fits. Nobody is bumped, by another dog or by a session being shortened.
- Handlers can't alter a locked session. Its dogs and its planned times stay as they are until its photographer unlocks it.
- Sessions don't overlap, counting the slot before each in which its first dog is fetched.

### Who may see and do what
- **A visitor** sees only the sign-in form.
- **A handler** is anyone who has joined. They see every session, with its dogs, kennels, notes and handlers' names. They reserve, change and withdraw only their own dogs, and only until the session is locked or its start time comes.
- **A photographer** can also post sessions. Only a session's own photographer, or a coordinator, can change, lock, unlock, run or cancel it, or take out someone else's dog. Nobody can book or change a dog in someone else's name.
- **A coordinator** can also run any session, and gives out the roles.
- Only photographers and coordinators see email addresses, and can invite or disable a handler.
