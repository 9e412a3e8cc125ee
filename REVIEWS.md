# Reviews

## 2027-01-09, at f9d81ba

Two small bugs. I saw no lost booking, no panic, no wrong order, and nobody changing what isn't theirs.

### Bugs

1. **A dog is booked twice if its name has an opening curly apostrophe.**
   - Input: in one session, Ann reserves `Rock 'n' Roll` in kennel B4. Bo then reserves `Rock ‘n’ Roll` in kennel B4, which is how a phone's smart punctuation curls it (U+2018, then U+2019).
   - Right answer: Bo is told that the dog is already booked. NOTES.md says that a session can't have two dogs with the same name and kennel, whatever their "style of apostrophe".
   - What it did: it accepted both, on the page and on the built server, so one dog has two slots and two handlers. It also accepts `'Enry` with `‘Enry`, `D'Art` with `DʼArt` (U+02BC), and `D'Or` with `D´Or` (U+00B4). `O'Malley` with `O’Malley` is rightly refused.

2. **On a phone, the hand-over list cuts off the addresses that tell namesakes apart.**
   - Input: invite two people called Alexandra Montgomery, as alexandra.montgomery@example.com and the same at a second domain. Press **Hand over** on any dog, in Chromium at 390 by 800.
   - Right answer: the list fits the dialog, and shows which is which. NOTES.md says that people who share a name are listed with their email addresses.
   - What it did: the field and the list run past the dialog's right edge, and both lines read `Alexandra Montgomery (alexandra.montgomery`.

### For the owner to decide
I saw each of these. The notes allow them or are silent, but they could hurt someone.

- **A handler's last mail can be the false one.** With a relay that took 4 seconds over one mail, I handed Moss from Bo to Cy, and back 2 seconds later. Bo got "now yours", and then "no longer yours". Unlocking and locking again likewise ended with the mail about the unlocking. README.md names this gap.
- **Correcting a dog's name changes which held-up mail goes.** While mail is down, Moss is handed to Di, who renames it Mossy. Di is never mailed. Fig is handed from Bo to Cy and back, and Bo renames it Figgy. Bo's only mail about it says "Fig is no longer yours to bring". NOTES.md counts a renamed dog as another dog.
- **"Taken out" is mailed even when it's no longer true.** While mail is down, Pat takes out Ann's Rex, and Ann books Rex again. She's then mailed that Rex has been taken out.
- **An old handler may hear nothing.** If Bo's only dog is handed over while mail is down, and the session is then canceled, Bo gets no mail. That's the open question in NOTES.md. It also happens with mail working: hand the dog over once the session is over, and then give the session a new time. Bo gets nothing, and the new handler is told only that it has moved.
- **Mail is given up after three days.** A cancellation 19 days ahead arrived after an outage of 70 hours, and didn't after one of 80.
- **One person can get two slots in a row.** Invite Gus at a mistyped address, and hand him Rex. Withdraw that invitation, invite him at the right one, and hand him Pip. The order begins Rex with Gus, Pip with Gus, and nothing shows that Rex's Gus has no account.
- **Whoever is in charge can edit another's dog, or take its place, in several steps.** With Ann's Rex first and Pat's own dog last, Pat hands Rex to Pat, swaps the two dogs' names, and hands the new Rex to Ann. Pat's dog is now first and Rex last. Ann is mailed only "no longer yours" and "now yours". The ticket allows each step, though NOTES.md rules out moving one's own booking ahead.
- **Two dogs with one name aren't told apart everywhere.** If Bo has a Moss in B4 and a Moss in C1, the mail says just "Moss is no longer yours to bring". If the dog that's on and the next are both Max, the menu at the top offers "Set aside Max" twice.
- **A misspelled TZ gives mail in UTC.** With `America/Chicgo` the server starts, and the mail says "09:50  Fetch Rex". Only the line above that says UTC. README.md names this.
- **A shoot that's run from a printout doesn't hold up the next.** The next session's first handler is cued by the clock, though they may still be posing. README.md names this.

### What I tried
- **The built server, with a relay of my own:** a visitor's and a handler's calls, 12 hand-overs of one dog at once, 16 bookings for 6 slots at once, a slow relay, and a refused or full mailbox among good ones.
- **The largest session:** 48 dogs with the longest notes, through 1,500 random tries at calling, ending, going back, setting aside and putting back. The order stayed sound, no step took over 5 ms, and it was the same after the server was killed. With 100 more full sessions, the first screen's query took 44 ms.
- **Scenes:** the hand-over list by keyboard, after Cancel and after a reload; choosing someone who is then disabled; sending while offline; an edit left open past the start time; a photographer inviting an existing member or an invited coordinator; and odd names. I looked at the phone screens with long text and markup in them.
- **Not tried:** an upgrade from an earlier release's data, backups, and open joining.

## 2027-01-09, a second look, at 8369085

No new bug. The code is the same as for the review above, so its two bugs still stand. I looked where it didn't: upgrades, damaged data, accounts, time zones, printing and Past sessions.

### For the owner to decide
I saw each of these. The notes allow them or are silent, but they could hurt someone.

- **Disabling a coordinator leaves their invitations working.** Cora invites an address as a coordinator, and is then disabled. That link still sets a password, and the new account is a coordinator. So whoever disables her has to find and withdraw her invitations too.
- **A photographer can enable a handler whom a coordinator disabled.** NOTES.md says who may disable a handler, but not who may undo it.
- **A shoot that has finished keeps the backdrop for all its planned time.** Pat's session has 48 slots from 10:00 and one dog, and finishes at 10:10. Quin's posting of one for 15:00 is refused as a clash, and Pat's can no longer be shortened.
- **The mail about a new slot length doesn't say what changed.** Going from 10 minutes to 30 moves Ann's fetches from 09:50 and 10:10 to 09:30 and 10:30. Her mail says that the session "has a new time or place", and then gives the same time and place as before.
- **Past sessions can mislead about who missed a portrait.** A session that was never locked is listed as "Rex, Pip", "Over", just like one where both were photographed. And a search for a dog called Sid or Ed finds sessions that had no such dog, by the words "set aside" and "not called".
- **The countdown goes by the device's clock.** With that 5 minutes fast, a ten-minute slot that had just been called showed "4 min 55 sec left".
- **Inviting someone again can demote them.** A coordinator sends an invited photographer a new link, typing just the name and the address. The form's role starts as handler, so that's what they become, with no warning.
- **Two screens for a session that's over say too little.** A locked one says "give it a new time", but has no **Edit details** until it's unlocked, and doesn't say so. A shoot that was left until it was over shows clock times for the dogs that Past sessions marks as "not called".

### What I tried
- **Upgrades:** data from the builds of 1bb7d94, 906b55e and 7619e22, each killed with mail queued, an invitation open, and sessions that were open, locked, under way, finished and canceled. All of it came through, and setting aside and going back then worked. An earlier build refuses to start on data that it would lose.
- **Stored data:** each file cut in half or removed, the folder reached through a link, and a second server on the same folder. It either had all the bookings or didn't start.
- **Accounts:** restarting with ADMIN_EMAIL as a demoted, disabled, invited or ordinary member's address; an expired or disabled invitation; and being demoted or disabled with a screen open. On a copy with joining opened, a new address joined, and an invited or taken one was refused.
- **The page:** a start in the hour that the clocks skip or repeat, at midnight, or in an absurd year; double presses; a handler's screen that's offline, hidden or open across a restart; an edit that's canceled, or overtaken by another's; and some 1,200 random steps, from a locked order or a shoot. 48 dogs printed legibly on five pages from dark mode.
- **Size:** with 2,000 canceled sessions of 12 dogs, the query for Past sessions took 25 ms, and the first screen's 139 ms.
- **Not tried:** backups, since `stet deploy backup` made no out/backup with this copy of Stet.
