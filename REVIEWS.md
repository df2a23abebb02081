# Reviews

## 2027-01-09, at fd1650c
Two bugs, one in the mail and one in names. None was found in who goes, the shares, Confirm or corrections.

### What was tried
- About 31,000 random replies, edits, moves, removals, welcomes back, confirmations, corrections and reopenings on the built server, with 139 kills. After each, the list, waiting list, shares, previews and mail matched a model that tries every group.
- 200 races of two Confirms and a withdrawal. Visitors, members, a removed member and a secretary each called what isn't theirs.
- On the page: a reply arriving behind the Confirm dialog while the tab was idle, hidden or offline, or the server restarted. Also one reply from two devices, a lost answer, a reload, twelve ways to type a cost, a phone's width and printing.
- Odd titles, names, addresses, dates and time zones, and a mail relay that was down or refused mail.
- Clubs of 500 in one ring, in couples, and with every limit different. The slowest desk took 2.5 seconds.

### Bugs
**1. Mail that's held up for three days is never sent, even a cancellation.**
- Input: on March 1, Gardens is confirmed for June 1, and Ann has been mailed "You're going". The mail relay goes down, and the secretary cancels Gardens. The relay comes back 73 hours later. In a scene, that's `confirmed_six()`, `set_peer("smtp", :down)`, Cancel, `wait(73h)` and `set_peer("smtp", :ok)`.
- Right answer: Ann is mailed "Canceled". NOTES.md says that every member is, and that held-up mail is dropped if the bus has left or later news has overtaken it. Neither has happened.
- What it did: Ann got nothing in the next two days, even after a restart, so her last mail still says that she's going. The app has no screen that tells the secretary, who was told "Every member will be emailed". A corrected share and a change of day were lost in the same way. After 71 hours, all three arrived.
- One refusal can lose a letter too. When the relay answered "552 5.2.2 Mailbox full" to Ann's cancellation, the built server gave up after that one try, and only logged it.

**2. A member can take a blank name, or one that looks just like another's.** This is minor, as it takes a pasted character.
- Input: Ann is a member. Bo changes his name to "Ann" followed by U+2800, the blank Braille pattern. Cy changes hers to U+2800 alone.
- Right answer: both are refused. NOTES.md says that invisible characters make no difference to a name, and that a wholly invisible one is refused.
- What it did: both were saved. In Chromium, Who's going, the desk and the printed list each showed two people called Ann and one with no name. Companions are chosen by name, and only Bo and Cy can change theirs back. Control characters such as U+0001 are accepted too, though Chromium draws a box for that one.

### For the owner to decide
Each of these was tried, and looks deliberate or is named in NOTES.md or README.md.
- **One passenger's limit stops a correction.** Four are confirmed at $30, which is Ann's limit, and the bill comes to $124. It's refused, so the secretary has to reopen, with all the mail that the ticket wanted to avoid.
- **A lower cost leaves a seat empty.** Di's limit is $25, so three are confirmed for a 4-seat bus at $120. Corrected to $100, they pay $33.33 or $33.34, though all four could go at $25. If it's then canceled, the desk shows all four going at $25, a list that was never confirmed.
- **A yes stands for another trip at any price.** Four said a plain yes to Gardens at $30 each. The secretary edited it to Casino at $1,200 and confirmed at once, so each owes $300 with no chance to answer.
- **Mending an invitation loses whoever named that person.** Ann goes only with Harold, whose invitation went to a mistyped address. It's withdrawn and sent again, and he joins and says yes. Ann is still left out, and the desk says that she needs "a former member". She has to choose him again.
- **A limit can be guessed.** Ann's is $35. Bo changes his yes to a no, which would make it $40 each, and sees her leave the list.
- **Look-alike names pass,** such as "Ann" with a Cyrillic A, or "Pat O'Neil" with a straight and a curly apostrophe. A phone can type the curly one unasked.
- **An unknown time zone is accepted with no warning.** NOTES.md says that it becomes UTC, so replies could close hours early or late. Ten real zones, most under their old names, were all right.

## 2027-01-09, at d5fd957
A second review, of what the first left out. One more bug, again in the mail. The program hasn't changed, so the two above stand.

### What was tried
- A mail relay that was slow, stalled on one letter, or put off ten addresses out of 41.
- Accounts: invitations sent twice, old links after a removal or a new password, a secretary acting on an invited admin, and ADMIN_EMAIL set to a member, an invitee or a removed admin.
- The data folder: each of the store's files cut short, emptied, altered or deleted, a second server on it, and no room to write. It either kept everything or refused to start or save.
- Upgrades from real builds of 6afdb2e and 6f20f6a, with mail held up and pages open, and then a correction.
- In Chromium: two members sharing a browser, two secretaries editing, Back and Forward over forms and dialogs, and a companion renamed or removed under an open form. Also four other languages, a slow first load, the bus leaving under an open page, and 34 runs of random clicks in three tabs.
- Sorting and paging 130 replies, and printing three pages in dark mode.
- 500 members in couples with tight limits, for 49 to 165 seats. The slowest of those desks took 0.8 seconds.

### Bugs
**1. A slow letter arrives after the one that replaces it, so a member's last mail is wrong.** It takes two changes while the relay is still busy with a letter about the first.
- Input: Ann, Bo, Cy and Di are confirmed for Gardens at $120. The secretary corrects the cost to $1,300 by mistake, and to $130 ten seconds later. The relay takes 20 seconds to answer `RCPT TO` for Ann's first letter, and answers everything else at once. This was on the built server.
- Right answer: Ann's last mail says $32.50. NOTES.md says that a later correction replaces one that's held up, and that held-up mail is dropped once later news has overtaken it.
- What it did: Ann got "your share is now $32.50", and ten seconds later "your share is now $325.00". Nothing followed. Neither letter mentions the other, and only their Date headers have the true order.
- The same stall gave her "Canceled" and then "You're going" for a canceled outing, and "You're going" and then "Reopened" for a confirmed one.
- It needs no long stall if the changes are close. With 40 passengers, a relay that took up to 3 seconds a letter, and Confirm a second after Reopen, two were left with "Reopened" as their last mail.

### For the owner to decide
Each of these was tried, and follows from NOTES.md or a gap that README.md names.
- **A member can find out who is waiting.** Four seats are full and Ed is waiting. Gus replies "only with Ed", and is shown number 2 on the waiting list. With Flo, who said no, he's left out instead. So he can try anyone, though a confirmed waiting list is proved private.
- **A member can't move to a new email address.** Nobody can change one, and a removed member keeps their name. So inviting Gus again at his new address is refused with "Another member has that name". He has to take another name, or give up his own before he's removed.
- **A reopened list can be forgotten.** Four are confirmed, and Di is removed the day before, which reopens the list. The secretary doesn't confirm again, and nothing reminds her. Once the bus has left, the desk says "This outing was never confirmed", there's no passenger list, and members no longer see their shares.
