# Notes

## Open questions
- **Should someone who is welcomed back be mailed what they missed?** Nobody is mailed while they're out of the club, and welcoming them back sends nothing. So a passenger who was removed and has come back may still have "You're going" as their last letter. That's read as outside the rule on last letters, since the later news wasn't for them.
- **Should a rise of a few cents be refused for the sake of the waiting list?** Four seats are full at $30, which is Ann's limit, and Ed is waiting. At $120.01, another passenger could pay the odd cent, but reopening would give Ann's seat to Ed. The rule for corrections doesn't ask whether the cost fell, so that's refused too.

## Rules that always hold
Who may see and do what:
- A visitor sees only the sign-in form. People join by invitation.
- A member sees every outing, who is going and the price. They give and change their own reply.
- A member's reply is shown only to them and the secretaries. All that a member is told from the others' replies is who is going, their own share or their own number on the waiting list, confirmed or not, who has named them as a companion, and what their own withdrawal would do. The list is visible before it's confirmed, even though a limit can be guessed by watching who leaves it as the price moves.
- A secretary is a member who also sees every reply. She posts, edits, confirms, reopens and cancels outings, corrects their cost, and invites and removes members.
- An admin is a secretary who also gives out roles.
- Nobody else can change the address of someone who has accepted their invitation, not even an admin.

The list:
1. Nobody is confirmed unless they're in the club, they said yes for that day and all their conditions hold: their companion is confirmed too, and their share is no more than their limit.
2. If everyone who could go fits the bus, nobody is left out who could have gone. So two people who each need the other go together, and so does a longer ring. If they don't fit, nobody waits who could be in a group that works with all the passengers ahead of them in the queue. A list is held to that as it's confirmed. After a correction, the price keeps out nobody who could have had a seat.
3. The shares add up to the bus's cost, to the cent, and no two differ by more than a cent.
4. Only a member can give or change their own reply. Not even an admin can, and moving the day never rewrites it.
5. Confirming fails if any reply, or the outing itself, has changed since the secretary saw the list. That includes a reply that was changed and changed back, and one whose member was removed or welcomed back.
6. While an outing is confirmed, its replies, details, shares and waiting list stay as they are. The one exception is a correction, which changes just the cost and the shares. It never changes who is going, who is waiting or anyone's reply, and rules 1 and 3 still hold after it.
7. Nobody replies once the bus has left or the outing is canceled, and a canceled outing stays canceled.
8. No list, shown or confirmed, has more people than seats.
9. Only a secretary posts or changes an outing.
10. A preview changes nothing, and shows what a real withdrawal would do, including who moves up.
11. Until the bus leaves, everyone on a confirmed list is still in the club, and so is their companion. A list that an earlier release left with a removed passenger stays as it was saved.
12. An outing's details, status, replies and confirmed shares don't change once it's canceled or its time has passed.

The mail:
- The relay is never handed a member's older news of an outing after the newer. So once the mail has gone, their last letter about a coming outing isn't one that later news replaced.
- A letter about an outing is tried until it's sent or dropped, even if the relay refuses it, and goes within an hour once the relay will take it.
- One member's slow or refused mail holds up nobody else's.

## The queue, and who goes
- Yeses queue in the order in which they arrived, even within one instant. Changing a companion or a limit keeps one's place. A yes after a no, or for a new day, joins the back. A yes that counts again, after a move back or a welcome back, has its old place.
- Confirming moves the passengers to the front, in their order, so that they come first if it's reopened.
- Yeses from before there was a queue are in order of their time of reply, and then longest-standing member first. The passengers of a list that was confirmed at the upgrade are at the front.
- The list is worked out in up to three steps:
  1. Leave out those whose conditions fail, until a group remains. If that fits the bus, or the seats are blank, it's the list.
  2. Otherwise leave out everyone whose limit is below a full bus's price, and work it out again. If that fits, it's the list.
  3. Otherwise choose among those who remain. A group *works* if it fits the bus, has each one's companion, and each one's limit covers its price, odd cent included. Of two that work, the better has the earliest person in the queue who is in just one of them. The best goes, or nobody if none works.
- The rest of those in step 3 are waiting, numbered from 1 in queue order. They pay nothing, and aren't in the head count or among the printed passengers.
- Confirm accepts a list with people waiting, so long as someone is going. They're mailed their number, and never that a condition failed.
- Removing someone who is only waiting reopens nothing. A confirmed waiting list keeps them, and everyone's number, until it's reopened.

## Correcting the cost
- A secretary can correct a confirmed outing's cost until the bus leaves. She sees the new price each before she agrees. The passengers split the new cost, with the odd cents as on any list, and reopening keeps it.
- Entering the same cost changes nothing.
- It's refused if the outing has changed since she saw it, or if the passengers can't split the cost within their limits. By rule 11, it's also refused on a list that an earlier release left with a removed passenger. A refusal says why, changes nothing and mails nobody.
- It's refused if reopening at that cost would seat someone who isn't a passenger, and the refusal names them and points to Reopen. That's worked out without anyone who is out of the club, or was when the list was confirmed, so they neither take a seat nor lower the price for another. Someone who would only wait doesn't stop it, and isn't added to the waiting list.
- Who could go isn't judged again when someone leaves or comes back, or at an upgrade. It is at the next correction.
- Each passenger whose share changed is mailed once, with what they now pay and that their place stands. Nobody else is. If that mail is held up, a later correction of their share replaces it, and reopening or canceling drops it.
- Someone who was left out keeps the reason that they were given. If it was the price, they're told which cost that was at.
- The desk's steps, and its count of who could go, use the corrected cost if that leads to the same list. Otherwise they use the cost that was confirmed, and the steps end with the correction. Previews always use the corrected cost, as reopening would.

## Other rules that people will notice
- A reply names at most one companion, who has to be another current member. Three friends can name each other in a ring.
- A share that equals someone's limit is within it.
- To drop out of a confirmed list, a member asks the secretary to reopen it, and changes their reply. She then confirms again at the new price. The app doesn't record who has paid.
- Money is in dollars.
- The price that's shown is the largest share. The odd cents go to the longest-standing members whose limits allow it.
- A member who is going can see how many others their withdrawal would take, how many would get a seat, and the new price, but not who. The secretary's preview names them.
- Someone who is left out is told why, from just the list and their own conditions. A limit below a full bus's price is always the reason, even while there are seats to spare. Otherwise, if their companion isn't going, that's the reason, unless the price would be over their limit even with both of them added. The desk may give the other reason, since it shows which came first.
- On a full bus, a preview's steps skip those who are left out already. The desk's own steps have everyone.
- "Reply by" is a request. Replies are taken until the secretary confirms or the bus leaves.
- The bus leaves by the clock of the device that the outing was posted from, or by UTC if the server doesn't know that time zone.
- A reply, yes or no, is for the day that it was given for. While the outing is on another day it counts nowhere, and the member is yet to reply. It counts again if the day is moved back, unless they've replied since, as only their latest is kept.
- A reply from before days were recorded is for the day that its outing had at the upgrade.
- Any other edit keeps the replies, even a new cost or destination. A reply from a screen that shows the old details is refused.
- If an outing changes while a member has it on their screen, even to a new day, their first press only tells them so.
- Saving the same answer again isn't a change, unless it's for a new day. Then it's a new reply, so it's refused if its companion has since left the club.
- Removing or welcoming back a member stops a Confirm from an older desk even if their reply is for another day, by rule 5.
- When a member is removed from the club, their replies stop counting, and count again if they're welcomed back. Welcoming them back confirms nothing and reopens nothing.
- Removing a member reopens every confirmed outing on which they're a passenger and whose bus hasn't left, in the same change and with Reopen's mail, which they don't get. The secretary is first shown those outings, and the removal is refused if they've changed by the time that she agrees. Any other confirmed list stays as it is, but its previews count today's members, since it would have to be reopened for anyone to withdraw.
- The desk of a canceled or never-confirmed outing isn't frozen. It has no saved list, so it works one out from today's members.
- No two members have the same name, since companions are chosen by name. Case, spacing and invisible characters make no difference, and a name that's wholly invisible is refused. The blank Braille pattern, U+2800, counts as a space, a control character that isn't a space is invisible, and ', ‘, ’ and ʼ are one apostrophe. A name that's already saved keeps working, even if it would be refused today. An admin who is added by ADMIN_EMAIL starts as "Admin", or "Admin 2" and so on if that's taken.
- Each member needs an email address of their own, so a couple can't share one, and someone who has none can't be on a list. Inviting an address again sends a new link to the same person, and is refused under another name. Once a member has a name, only they can change it.
- Whoever may withdraw an invitation may correct its address, under Members: a secretary for an invited member, and an admin for anyone. It stays the same person, with the same name, role and standing, so whoever named them still has. The old link stops working, and a new one is sent, even if the address is the same. An address that's invalid is refused, and so is one that belongs to another member, a former member or another invitation.
- Every member is emailed when an outing is posted or canceled, or its destination, day, time, meeting place or cost is edited. A change of plan says whether their own reply stands, and asks again only those whose reply is for another day. Those who said yes for that day are emailed when it's confirmed or reopened. Someone who hasn't accepted their invitation gets none of these.
- A change of seats isn't mailed, and nor is moving up, since people are told where they stand on confirming.
- Mail that's held up is worded as it's sent. It's dropped if the bus has left, the member is out of the club or later news has overtaken it, but a change of plan still goes out after the list is confirmed.
- A held-up reopening is dropped once the list is confirmed again, except for someone who was sent the first confirmation and isn't sent the second, as when they've withdrawn. They're told that it was confirmed without them.
- Letters about an outing that an earlier release gave up on in the 30 days before the upgrade are tried again.
- A bus costs at most $100,000, and has at most 500 seats. If the seats are left blank, there's no limit on how many go.
- Admins can demote or remove each other.
