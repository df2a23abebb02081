# Club Outings

An outing list for a retirees' club, whose members rarely give a plain yes. The secretary posts an outing with the cost of the bus. Members reply, perhaps "only with my friend" or "only if it's no more than $35". The app works out who can go and what each pays, keeps a waiting list if the bus is full, shows the secretary what any withdrawal would unravel, and emails everyone when she confirms. If the bill then differs from the quote, she can correct the cost without reopening the list. NOTES.md has the rules.

## Starting it

    ADMIN_EMAIL=you@example.com ADMIN_PASSWORD=choose-a-password stet run --watch

Open http://127.0.0.1:8081 and sign in with those. Put in your name under Your account, and invite people under Members. Nobody joins without an invitation, and `stet run` prints each mail instead of sending it, so the links are there. The server starts with no settings too, but then has nobody who can sign in.

`stet prove` checks the proofs, and `stet test --scripts` runs the tests, which need Node 22.15 or later and Python 3.

## What's proved
A list is *right* if it has no more people than seats, everyone on it is a current member who said yes for the day that the outing is on, has their companion on it and pays no more than their limit, and the shares add up to the cost and differ by at most a cent. It also has to have the right people:
- If everyone who could go fits, nobody is left out who is on any other such list, and nobody waits. So people who need each other go together.
- If not, those who go or wait are just those who could go once every limit below a full bus's price is left out. If they fit, they all go.
- Otherwise the passengers are a group that works, the rest wait in queue order, and nobody waits who could be in a group of them that works with all the passengers ahead of them. So no seat stays empty while someone waits who could simply take it.

It's proved that this leaves only one choice of who goes and who waits.

What the server sends, whatever replies are saved:
- The list is the right one or, once it's confirmed, the saved one. That covers the names and the head count, each person's own share or number on the waiting list, and the shares and numbers on the secretary's desk. The price is the largest share.
- An outing is said to be confirmed, or canceled, just when it is. The desk's replies, from which the passenger list is printed, have everyone who replied for that day and nobody else, each under their own name.
- A preview's figures, who it says would get or lose a seat, and what a passenger is told of their own withdrawal, are those of the right list without the people who withdraw.
- If just those people do withdraw, the desk then has the head count and the price that the preview gave, and just those whom it named have got or lost a seat. On an open outing, those who withdraw, drop out and would go add up to the list and those who'd move up. Nobody moves up if everyone fits.
- Of the others' replies, a member is sent only who is going, their own share or number, who has named them, and what their own withdrawal would do. If those are the same, so is every answer or refusal from an outing's screen and the lists of outings. Whether their own reply is taken doesn't depend on the others' at all. The compiler keeps a member's other calls from looking inside anyone else's reply.
- That goes for a confirmed outing too. Whoever else is on its saved waiting list, and however many, a member is sent only their own number. The same is proved of the wording of their mail.

Replying, confirming, correcting and removing:
- A reply is saved as it was given, for the day that the member saw, and only if the outing is as the member saw it. A new reply can only name another current member. A reply that meets those rules, in time and from an up-to-date form, is accepted.
- Confirm saves the very shares that it was sent, and only if they're right, the revision is current and the bus hasn't left. It saves the right waiting list with them, and keeps the passengers in their order as it moves them to the front. It accepts the desk's current list if that has someone on it.
- A correction changes nobody's reply, and leaves the same people going and the same people waiting, in the same order. The shares then add up to the new cost, differ by at most a cent, and are within each passenger's limit.
- It's accepted only if the outing is confirmed, the revision is current and the bus hasn't left. Given those, it's accepted if the passengers are all in the club and there's any way for them to split the cost that meets their conditions. A refusal, or the same cost, saves nothing and asks for no mail, and any mail that a correction asks for is to just those whose share changed.
- Editing an outing rewrites nobody's reply.
- Removing a member reopens just the confirmed lists that they're on whose bus hasn't left, and only if those are the outings that it was sent. They're also the ones that the server names beforehand. Welcoming someone back neither confirms nor reopens anything.

For every mutation, including any that's added later:
- A list is right at the moment that it's confirmed, and everyone has a seat. So nobody is confirmed for a day that they didn't say yes to. After a correction all of that still holds, except that the new cost might have picked other people.
- A changed yes keeps its arrival in the queue, and any other yes is given the newest. Only confirming moves anyone to the front, and it moves just the passengers.
- Nobody is marked as having left the club while they stay on a confirmed list whose bus hasn't left. A passenger's companion is on the list too, so that covers them.
- A reply is for the day that its outing has as it's given. Moving the outing doesn't change which day any reply is for, even one that an earlier release saved.
- Only a member changes their own reply, and only while the outing is open and before the bus leaves.
- Only a secretary posts or changes an outing, marks a member as having left or come back, or adds or removes someone else's name. Nobody changes someone else's name.
- While an outing stays confirmed, its passengers and its waiting list stay the same, and so do its details, apart from the cost. Its shares change only with the cost. A cancellation isn't undone, and an outing's details and status don't change once its time has passed.
- Every change to an outing or its replies raises its revision. So does removing or welcoming back someone who has replied, while it's open.

Where the proofs stop:
- They end at what a query or a mutation returns, and say nothing of a call that panics. They take Stet's store on trust, and its word for who is calling.
- The rules for every mutation are about changes, so a list that an earlier release confirmed isn't checked again unless it's corrected, and may have a passenger who had already been removed. Its price is only proved to be its largest share if its shares are even and add up.
- The queue's order is worked out from those arrivals and moves by `Reply.turn`, which the claims share with the code. It's proved to put the newest yes last and the latest passengers first, given that nothing saved has a later revision than its outing. The order of yeses from before the queue is only tested.
- The privacy proof doesn't cover timing, who is mailed, how a letter is put together from its wording, or what can be guessed from the four things that a member is told. Nor does it cover a later mutation that copies a reply somewhere else, or a new query that reads a saved waiting list, says whether someone has replied, or tests an exact guess at their reply.

## What's checked as it runs
No two members have the same name. The store refuses any change that would break that, and the tests try it. It doesn't catch a look-alike letter from another alphabet, or names that an earlier release let through.

That the group chosen for a full bus can afford it is checked on every call, and the call panics if it can't. That this never happens is only tested, against trying every group in about 48,000 small clubs.

## What's only tested
- Everything that the page shows, including that it sends the revision, the shares and the outings to reopen that the secretary saw, and the price that she's shown before a correction.
- The reason that someone is given for being left out, the desk's steps, how many could go if seats were no limit, the conditions and the names of those who are yet to reply, or to reply again, that it lists, and who gets the odd cents. That includes the reasons and the steps after a correction.
- That, to the other members, a yes that's left out looks just like a no, unless it names them. That's with the seats blank. On a full bus, it may be counted among those who'd get a seat.
- That the queries answer, since their claims are about the answers that they give.
- That a member is shown their own saved reply and told if it's for another day, that an up-to-date removal is accepted, and that Reopen and Cancel are refused from an out-of-date screen.
- Which outings count as upcoming or past, that an outing is saved as it was posted or edited, and when the bus leaves in each time zone.
- The mail and accounts, including that a correction's letters go out and what they say, the number that someone who is waiting is sent, what a change of plan says of someone's reply, that a removed member can't sign in, that withdrawing an invitation can't remove a passenger, and that only a secretary can tell a member's email address.
- Opening an earlier release's data. src/upgrade.tests starts on files that two of them saved.
- Confirm racing with a withdrawal or a removal, a reply with a change of day, yeses for the last seat, and corrections with each other and with Reopen. The gate tries 6 to 10 orders of each, and `stet test src/deciding.tests --only races --for 1m` tries many more of the first two.
- Size. With 500 ordinary replies for 50 seats, the server answered for the desk in 0.01 seconds, and in about half a second for the slowest replies that were tried. It searches harder when tight limits meet a bus that can't be filled, and 500 couples for 499 seats took 17 seconds. With 200 members in one ring of companions, the secretary's desk took under half a second, and that grows with the cube of the size. It took 14 seconds when the bus also cost one cent and nearly everyone's limit was $0, which is the slowest case that's been found. Removing one of the ring from 100 confirmed outings took under half a second. Correcting the cost for 500 passengers took 0.01 seconds. Their desk took 4 seconds while every limit was exactly the price. A page of past outings sorts them all, which took 0.005 seconds for 5,000.

## Finding your way
- src/allotment.stet works out who goes and who waits. It asks src/group.stet who could go, src/queue.stet for their order, src/seating.stet who gets a seat, and src/shares.stet what they pay. src/promises.stet says what they're proved to do.
- src/state.stet and src/rules.stet have the saved data and its rules, and src/access.stet says who may see what.
- src/foresight.stet proves that previews come true, and src/privacy.stet that replies stay private.
- site/src/ is the page, which starts in app.stet.

The page uses Stet's look, data table, MultiSelect, dialogs, menus, toasts, avatars and icons. It leaves out these:
- The combobox for choosing a companion, since a plain select needs no typing.
- The tabs widget, since an outing's two tabs are screens with their own addresses.
- The data table for the members, the waiting list and the printed passengers, which are lists with one order.

## Putting it online
Stet's pages are experimental, and `stet doc KNOWN.pages` lists their known bugs.

For a hosting service, run `stet release --verify --target x86_64-linux-gnu` and then `stet deploy docker`, which adds a Dockerfile and out/backup. Ship everything in out/, and give it these settings. `stet doc DEPLOY BACKUPS` has the rest.
- HOST=0.0.0.0 serves other machines, and PORT is 8080 by default. HOSTS lists the names that people call it by, separated by commas, such as notes.example.com or a router's nas.lan or nas.fritz.box. The server refuses any other, apart from an address or a local name such as localhost.
- STET_BEHIND_PROXY=https says that a proxy in front of it handles TLS. With no proxy, as on a local network, set it to `none`. Passwords and cookies then travel unencrypted.
- DATA is the folder that it saves in, which has to be on a disk that lasts. After the first start, set DATA_THERE=1, so that it won't start empty if that disk is missing. Back it up with `out/backup --from FOLDER --to NEW_FOLDER`, and never with cp.
- Back up before upgrading from a release that had no waiting list, or that couldn't correct a cost. Going back to it takes that backup, since outings and mail are now saved in a form that it refuses.
- ADMIN_EMAIL and ADMIN_PASSWORD add an admin. Use an address that's yours, since its mail can reset the password. If no admin can sign in, a new address adds another.
- SMTP is the mail relay's HOST:PORT, and SMTP_LOGIN is user:password@HOST if it needs a login. MAIL_FROM is the sender's address, and SITE_URL is where a mail's links lead.
