# Reviews

## 2027-01-09, at f9d81ba

Two small bugs. I saw no lost booking, no panic, no wrong order, and nobody changing what isn't theirs.

### Bugs

1. **A dog is booked twice if its name has an opening curly apostrophe.**
   - Input: in one session, Ann reserves `Rock 'n' Roll` in kennel B4. Bo then reserves `Rock ‘n’ Roll` in kennel B4, which is how a phone's smart punctuation curls it (U+2018, then U+2019).
   - Right answer: Bo is told that the dog is already booked. NOTES.md says that a session can't have two dogs with the same name and kennel, whatever their "style of apostrophe".
   - What it did: it accepted both, on the page and on the built server, so one dog has two slots and two handlers. It also accepts `'Enry` with `‘Enry`, `D'Art` with `DʼArt` (U+02BC), and `D'Or` with `D´Or` (U+00B4). `O'Malley` with `O’Malley` is rightly refused.

2. **On a phone, the hand-over list cuts off the addresses that tell namesakes apart.**
   - Input: invite two people called Alexandra Montgomery, as alexandra.montgomery@example.com and the same at a second domain. Press **Hand over** on any dog, in Chromium at 390 by 800.
   - Right answer: the list fits the dialog, and shows which is which. NOTES.md says that people who share a name are listed with their email addresses.
   - What it did: the field and the list run past the dialog's right edge, and both lines read `Alexandra Montgomery (alexandra.montgomery`.

### For the owner to decide
I saw each of these. The notes allow them or are silent, but they could hurt someone.

- **A handler's last mail can be the false one.** With a relay that took 4 seconds over one mail, I handed Moss from Bo to Cy, and back 2 seconds later. Bo got "now yours", and then "no longer yours". Unlocking and locking again likewise ended with the mail about the unlocking. README.md names this gap.
- **Correcting a dog's name changes which held-up mail goes.** While mail is down, Moss is handed to Di, who renames it Mossy. Di is never mailed. Fig is handed from Bo to Cy and back, and Bo renames it Figgy. Bo's only mail about it says "Fig is no longer yours to bring". NOTES.md counts a renamed dog as another dog.
- **"Taken out" is mailed even when it's no longer true.** While mail is down, Pat takes out Ann's Rex, and Ann books Rex again. She's then mailed that Rex has been taken out.
- **An old handler may hear nothing.** If Bo's only dog is handed over while mail is down, and the session is then canceled, Bo gets no mail. That's the open question in NOTES.md. It also happens with mail working: hand the dog over once the session is over, and then give the session a new time. Bo gets nothing, and the new handler is told only that it has moved.
- **Mail is given up after three days.** A cancellation 19 days ahead arrived after an outage of 70 hours, and didn't after one of 80.
- **One person can get two slots in a row.** Invite Gus at a mistyped address, and hand him Rex. Withdraw that invitation, invite him at the right one, and hand him Pip. The order begins Rex with Gus, Pip with Gus, and nothing shows that Rex's Gus has no account.
- **Whoever is in charge can edit another's dog, or take its place, in several steps.** With Ann's Rex first and Pat's own dog last, Pat hands Rex to Pat, swaps the two dogs' names, and hands the new Rex to Ann. Pat's dog is now first and Rex last. Ann is mailed only "no longer yours" and "now yours". The ticket allows each step, though NOTES.md rules out moving one's own booking ahead.
- **Two dogs with one name aren't told apart everywhere.** If Bo has a Moss in B4 and a Moss in C1, the mail says just "Moss is no longer yours to bring". If the dog that's on and the next are both Max, the menu at the top offers "Set aside Max" twice.
- **A misspelled TZ gives mail in UTC.** With `America/Chicgo` the server starts, and the mail says "09:50  Fetch Rex". Only the line above that says UTC. README.md names this.
- **A shoot that's run from a printout doesn't hold up the next.** The next session's first handler is cued by the clock, though they may still be posing. README.md names this.

### What I tried
- **The built server, with a relay of my own:** a visitor's and a handler's calls, 12 hand-overs of one dog at once, 16 bookings for 6 slots at once, a slow relay, and a refused or full mailbox among good ones.
- **The largest session:** 48 dogs with the longest notes, through 1,500 random tries at calling, ending, going back, setting aside and putting back. The order stayed sound, no step took over 5 ms, and it was the same after the server was killed. With 100 more full sessions, the first screen's query took 44 ms.
- **Scenes:** the hand-over list by keyboard, after Cancel and after a reload; choosing someone who is then disabled; sending while offline; an edit left open past the start time; a photographer inviting an existing member or an invited coordinator; and odd names. I looked at the phone screens with long text and markup in them.
- **Not tried:** an upgrade from an earlier release's data, backups, and open joining.
