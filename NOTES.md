# Notes

## Rules that always hold
Who may see and do what:
- People join by invitation, and a visitor sees only the sign-in form.
- A member sees every outing, who is going and the price, even before the list is confirmed.
- Only a member can give or change their own reply. Not even an admin can, and moving the day never rewrites it.
- A reply is shown only to its member and the secretaries. All that a member is told from the others' replies is who is going, their own share or number on the waiting list, who has named them as a companion, and what their own withdrawal would do.
- Only a secretary posts, edits, confirms, reopens or cancels an outing, corrects its cost, or invites and removes members. She is a member too. An admin is a secretary who also gives out roles.
- Nobody else can change the address of someone who has accepted their invitation, not even an admin.

The list:
1. Nobody is confirmed unless they said yes for that day, their companion is confirmed too, and their share is no more than their limit.
2. If everyone who could go fits the bus, they all go, even two who each need the other, or a longer ring. If they don't fit, nobody waits who could be in a group that works with all the passengers ahead of them in the queue. A list is held to that as it's confirmed.
3. The shares add up to the bus's cost, to the cent, and no two differ by more than a cent.
4. No list, shown or confirmed, has more people than seats.
5. Confirming fails if any reply, or the outing itself, has changed since the secretary saw the list. That includes a reply that was changed and changed back, and one whose member was removed or welcomed back, even if it's for another day.
6. While an outing is confirmed, its replies, details, shares and waiting list stay as they are, except that a correction changes the cost and the shares. Rules 1 and 3 still hold after one, and the new price keeps out nobody who could have had a seat.
7. Until the bus leaves, everyone on a confirmed list is in the club. The exception is a list that an earlier release left with a removed passenger, which stays as it was saved.
8. Once an outing is canceled or its time has passed, its details, status, replies and confirmed shares don't change.
9. A preview changes nothing, and shows what a real withdrawal would do, including who moves up.

The mail:
- The relay is never handed a member's older news of an outing after the newer. So once the mail has gone, their last letter about a coming outing isn't one that later news replaced. The exception is news from while they were out of the club: someone who is welcomed back isn't mailed what they missed, so their last letter may still say "You're going".
- A letter about an outing is tried until it's sent or dropped, even if the relay refuses it, and goes within an hour once the relay will take it.
- One member's slow or refused mail holds up nobody else's.

## Other rules

### Outings
- A bus costs at most $100,000, and has from 1 to 500 seats. If the seats are left blank, there's no limit on how many go.
- A title has up to 80 characters, a meeting place 120 and a description 2,000.
- The bus leaves by the clock of the device that the outing was posted from, or by UTC if the server doesn't know that time zone. If the clocks show that time twice, it's the second. If they skip it, it's read by the clock as it was before.
- "Reply by" is a request. Replies are taken until the secretary confirms or the bus leaves.
- The desk of a canceled or never-confirmed outing has no saved list, so it works one out from today's members.

### Replies
- A reply names at most one companion, who has to be another current member. Someone who is invited can be named, and is listed as yet to reply.
- A reply, yes or no, is for the day that it was given for. While the outing is on another day it counts nowhere, and the member is yet to reply. It counts again if the day is moved back, unless they've replied since. One from before days were recorded is for the day that its outing had at the upgrade.
- Any other edit keeps the replies, even a new cost or destination.
- A reply from a screen that shows the old details is refused. If an outing changes while a member has it on their screen, their first press only tells them so.
- Saving the same answer again isn't a change, unless it's for a new day. Then it's a new reply, so it's refused if its companion has since left the club.

### The queue, and who goes
- Yeses queue in the order in which they arrived, even within one instant. Changing a companion or a limit keeps one's place. A yes after a no, or for a new day, joins the back. A yes that counts again, after a move back or a welcome back, has its old place.
- Confirming moves the passengers to the front, in their order, so that they come first if it's reopened.
- Yeses from before there was a queue are in order of their time of reply, and then longest-standing member first. The passengers of a list that was confirmed at the upgrade are at the front.
- The list is worked out in up to three steps:
  1. Leave out those whose conditions fail, until a group remains. If that fits the bus, it's the list.
  2. Otherwise leave out everyone whose limit is below a full bus's price, and work it out again. If that fits, it's the list.
  3. Otherwise choose among those who remain. A group *works* if it fits the bus, has each one's companion, and each one's limit covers its price, odd cent included. Of two that work, the better has the earliest person in the queue who is in just one of them. The best goes, or nobody if none works.
- The rest of those in step 3 are waiting, numbered from 1 in queue order. They pay nothing, and aren't in the head count or among the printed passengers. Confirm accepts a list with people waiting, so long as someone is going.
- The price that's shown is the largest share. The odd cents go to the longest-standing members whose limits allow it.
- Someone who is left out is told why, from just the list and their own conditions. A limit below a full bus's price is always the reason, even while there are seats to spare. Otherwise, if their companion isn't going, that's the reason, unless the price would be over their limit even with both of them added. The desk may give the other reason, since it shows which came first.
- A member who is going can see how many others their withdrawal would take, how many would get a seat, and the new price, but not who. The secretary's preview names them.
- A preview goes by today's members and today's cost, as reopening would. On a full bus, its steps skip those who are left out already. The desk's own steps have everyone.

### Correcting the cost
- Until the bus leaves, a secretary can correct a confirmed outing's cost, and sees the new price before she agrees. The same passengers split it, and reopening keeps it. Entering the same cost changes nothing.
- It's refused if the outing has changed since she saw it, if the passengers can't split the cost within their limits, or if an earlier release left a removed passenger on the list. A refusal says why, changes nothing and mails nobody.
- It's also refused if reopening at that cost would seat someone who isn't a passenger, even for a rise of a cent or two. The refusal names them and points to Reopen. That's judged only at a correction, and without anyone who is out of the club, or was when the list was confirmed. Someone who would only wait doesn't stop it, and doesn't join the waiting list.
- Someone who was left out keeps the reason that they were given. If it was the price, they're told which cost that was at.
- The desk's steps, and its count of who could go, use the corrected cost if that leads to the same list. Otherwise they use the cost that was confirmed, and the steps end with the correction.

### Members
- No two members have the same name, since companions are chosen by name. Case, spacing and invisible characters make no difference, and a name that's wholly invisible is refused. The blank Braille pattern, U+2800, counts as a space, a control character that isn't a space is invisible, and ', ‘, ’ and ʼ are one apostrophe. Once a member has a name, only they can change it.
- An admin who is added by ADMIN_EMAIL starts as "Admin", or "Admin 2" and so on if that's taken. Admins can demote or remove each other.
- Each member needs an email address of their own, so a couple can't share one, and someone who has none can't be on a list. Inviting an address again sends a new link to the same person, and is refused under another name.
- A secretary may withdraw or readdress a member's invitation, and an admin anyone's. With "Correct the address" it stays the same person, with the same name, role and standing, so whoever named them still has. The old link stops working, and a new one is sent, even to the same address. An address that's invalid is refused, and so is one that belongs to another member, a former member or another invitation. Someone who is invited afresh after a withdrawal is a new person.
- A removed member's replies stop counting. Each confirmed outing on which they're a passenger, and whose bus hasn't left, is reopened in the same change. The secretary is first shown those outings, and the removal is refused if they've changed by the time that she agrees. A confirmed waiting list keeps them, and everyone's number, until it's reopened.
- Welcoming someone back makes their replies count again. It confirms nothing and reopens nothing.

### Who is mailed
- Every member is mailed when an outing is posted or canceled, or its destination, day, time, meeting place or cost is edited. A change of plan says whether their own reply stands, and asks again only those whose reply is for another day.
- Those who said yes for that day are mailed when it's confirmed, or reopened, even by a removal. Someone who is waiting is sent their number, and never that a condition failed.
- After a correction, each passenger whose share changed is mailed once, with what they now pay and that their place stands.
- Nothing else about an outing is mailed, not even a change of seats or moving up.
- A letter is worded as it's sent. It's dropped if by then the bus has left, the member is out of the club or hasn't accepted their invitation, or later news has overtaken it:
  - A new outing is overtaken while the list is confirmed, but a change of plan isn't.
  - A confirmation is overtaken by reopening, and so is a correction, which also gives way to a later correction of that member's share.
  - A reopening is overtaken by the next confirmation, except for someone who was sent the first confirmation and isn't sent the second, as when they've withdrawn. They're told that it was confirmed without them.
  - Canceling overtakes everything.
- Letters about an outing that an earlier release gave up on in the 30 days before the upgrade are tried again.
