# Club Outings

An outing list for a retirees' club, whose members rarely give a plain yes. The secretary posts an outing with the cost of the bus. Members reply, perhaps "only with my friend" or "only if it's no more than $35". The app works out who can go and what each pays, keeps a waiting list if the bus is full, shows the secretary what any withdrawal would unravel, and emails everyone when she confirms. If the bill then differs from the quote, she can correct the cost without reopening the list. NOTES.md has the rules.

## Starting it

    ADMIN_EMAIL=you@example.com ADMIN_PASSWORD=choose-a-password stet run --watch

Open http://127.0.0.1:8081 and sign in with those. Put in your name under Your account, and invite people under Members. Nobody joins without an invitation, and `stet run` prints each mail instead of sending it, so the links are there. The server starts with no settings too, but then has nobody who can sign in.

`stet prove` checks the proofs, and `stet test --scripts` runs the tests, which need Node 22.15 or later and Python 3.

## What's proved
A list is *sound* if:
- It has no more people than seats.
- Everyone on it is a current member who said yes for the outing's day, has their companion on it and pays no more than their limit.
- The shares add up to the cost, and differ by at most a cent.

A list is *right* if it's sound, or empty, and has the people that these steps choose. It's proved that they leave only one choice of who goes and who waits.
1. If everyone who could go fits the bus, they all go. So people who need each other go together.
2. If not, anyone whose limit is below a full bus's price is left out. If those who could still go now fit, they all go.
3. Otherwise they get seats by the queue, and the rest wait in its order. A group *works* if it fits the bus, has each one's companion, and each one's limit covers its price. The passengers are such a group, and nobody waits who could be in one with all the passengers ahead of them. So no seat stays empty while someone waits who could simply take it.

What the server sends, whatever replies are saved:
- The list is the right one or, once it's confirmed, the saved one. That covers the names and the head count, each person's own share or number on the waiting list, and the shares and numbers on the secretary's desk. The price is the largest share.
- An outing is shown as confirmed, or as canceled, exactly when it is.
- The desk has everyone who replied for that day and nobody else, each under their own name. The passenger list is printed from that.
- A preview of a withdrawal gives the head count, the price and who gets or loses a seat, all from the right list without those people. So does the warning that a passenger gets before withdrawing, though it has counts and no names.
- If those people do withdraw, and nothing else changes, the desk shows what the preview said. On an open outing, a preview accounts for every passenger, and nobody moves up if everyone fits.

What a member can see:
- Of the others' replies, an outing's screen and the lists of outings tell a member only four things: who is going, their own share or number, who has named them, and what their own withdrawal would do. A member's other calls can't look inside anyone else's reply.
- From a confirmed waiting list, a member is sent only their own number. That goes for the wording of their mail too.
- Whether a member's reply is accepted doesn't depend on the others' replies.

Replying, confirming, correcting and removing:
- A reply is saved as it was given, for the day that the member saw, and only if the outing is as the member saw it. A new reply can only name another current member. A reply that meets those rules, in time and from an up-to-date form, is accepted.
- Confirm and a correction are refused once the bus has left, or if the outing or any reply has changed since the secretary saw the desk.
- Confirm saves the very shares that the desk sent, and only if they're right. It saves the right waiting list with them, and keeps the passengers in their order. It accepts an up-to-date list that has someone on it.
- Only a confirmed outing can be corrected. A correction changes nobody's reply, and leaves the same people going and the same people waiting, in the same order. The list is sound at the new cost.
- After a correction, everyone whom the right list at the new cost would seat is a passenger. So if everyone fits, nobody is left out who could be on any sound list. That doesn't count anyone who is out of the club, or whom the list records as out when it was confirmed. Recording that is only tested.
- An up-to-date correction is accepted if the passengers are all in the club and can split the new cost within their limits, and nobody else would get a seat. A refusal, or the same cost, saves nothing and mails nobody.
- A correction picks nobody to mail but those whose share changed. That each of them gets one letter is only tested.
- Editing an outing rewrites nobody's reply.
- Removing a member reopens just the confirmed outings, still to come, on which they're a passenger. The server names those beforehand, and refuses the removal if they've changed. Welcoming someone back neither confirms nor reopens anything.

Invitations:
- The server only asks Stet's accounts to set someone's address while they're marked as invited. That accepting clears the mark, and who may correct whose invitation, are only tested.

For every change to the saved data, including by code that's added later:
- A list is right at the moment that it's confirmed, and after a correction it's still sound, and keeps out nobody who would get a seat, counted as above. Its waiting list isn't judged again then, and nor is either list when someone leaves or comes back.
- A changed yes keeps its recorded place in line, and any other yes is recorded as the newest. Only confirming marks anyone for the front of the queue, and it marks just the passengers.
- Nobody is removed from the club while they stay a confirmed passenger on a bus that hasn't left. That covers a passenger's companion too, but not someone who is only waiting.
- A reply is for the day that its outing has as it's given. Moving the outing doesn't change which day any reply is for, even one that an earlier release saved.
- Only a member changes their own reply, and only while the outing is open and before the bus leaves.
- Only a secretary posts or changes an outing, marks a member as having left or come back, or adds or removes someone else's name. Nobody changes someone else's name.
- While an outing stays confirmed, its passengers and its waiting list stay the same, and so do its details, apart from the cost. Its shares change only with the cost. A cancellation isn't undone, and an outing's details and status don't change once its time has passed.
- Any change to an outing or its replies makes an older desk out of date, even if it's undone. So does removing or welcoming back someone who has replied, while the outing is open.

Where the proofs stop:
- They cover the server's answers, and not the page, the delivery of mail or a call that panics. They take Stet's store on trust, and its word for who is calling.
- That the queue is first come, first served, with confirmed passengers in front, is only partly proved. The rule for ordering it is proved to put the newest yes last and the latest passengers first. Applying that rule to the saved replies (`Reply.turn`) is only tested, and so is the order of yeses from before there was a queue. Every proof above takes the resulting order as given.
- A list that an earlier release confirmed isn't checked again unless it's corrected, and may have a passenger who had already been removed. Its price is only proved to be its largest share if its shares are even and add up.
- The privacy proof doesn't cover timing, who is mailed, how a letter is put together from its wording, or what can be guessed from the four things that a member is told. For one, naming a companion can reveal whether they're waiting: someone who goes only with them then gets a number on the waiting list, and would otherwise be left out. Nor does it cover later code that copies a reply somewhere else, reads a saved waiting list or the unsent mail, says whether someone has replied, or tests an exact guess at their reply.

## What's checked as it runs
No two members have the same name. The store refuses any change that would break that, and the tests try it. Look-alike letters from other alphabets are allowed, so "Ann" with a Cyrillic А counts as another name. Names that an earlier release let through stay as they are.

A member's unsent news of an outing stays in order. The store refuses a change that adds to it anywhere but the back, or takes from it anywhere but the front.

That the group chosen for a full bus can afford it is checked on every call, and the call panics if it can't. That this never happens is only tested, against trying every group in about 48,000 small clubs.

## What's only tested
- Everything that the page shows, including that it sends back the desk and the outings to reopen as the secretary saw them, and the price that she's shown before a correction.
- The reason that someone is given for being left out, the desk's steps, how many could go if seats were no limit, the conditions and the names of those who are yet to reply, or to reply again, that it lists, and who gets the odd cents. That includes the reasons and the steps after a correction.
- That, to the other members, a yes that's left out looks just like a no, unless it names them. That's with the seats blank. On a full bus, it may be counted among those who'd get a seat.
- That the queries answer, since their claims are about the answers that they give.
- That a member is shown their own saved reply and told if it's for another day, that an up-to-date removal is accepted, and that Reopen and Cancel are refused from an out-of-date screen.
- Which outings count as upcoming or past, that an outing is saved as it was posted or edited, and when the bus leaves in each time zone.
- The mail and accounts, including that a correction's letters go out and what they say, the number that someone who is waiting is sent, what a change of plan says of someone's reply, that a removed member can't sign in, that withdrawing an invitation can't remove a passenger, and that only a secretary can tell a member's email address.
- That a member's letters reach the relay in order, outlast an outage or a refusal, and hold up nobody else's. src/delivery.tests draws runs of events while a relay stalls or refuses.
- Whom a refused correction names, and that a corrected invitation keeps its person and has only its new link.
- Opening an earlier release's data, and sending the mail that it left. src/upgrade.tests starts on files that three of them saved.
- Confirm racing with a withdrawal or a removal, a reply with a change of day, yeses for the last seat, corrections with each other and with Reopen, and accepting an invitation with correcting it. The gate tries at least 6 orders of each, and `stet test src/deciding.tests --only races --for 1m` tries many more of the first two.
- Size. With 500 ordinary replies for 50 seats, the server answered for the desk in 0.01 seconds, and in about half a second for the slowest replies that were tried. It searches harder when tight limits meet a bus that can't be filled, and 500 couples for 499 seats took 17 seconds. With 200 members in one ring of companions, the secretary's desk took under half a second, and that grows with the cube of the size. It took 14 seconds when the bus also cost one cent and nearly everyone's limit was $0, which is the slowest case that's been found. Removing one of the ring from 100 confirmed outings took under half a second. Correcting the cost for 500 passengers took 0.01 seconds. Their desk took 4 seconds while every limit was exactly the price. A page of past outings sorts them all, which took 0.005 seconds for 5,000.

## What can still happen to mail
The app keeps trying a letter about an outing, about every ten minutes at the slowest, until the relay takes it or NOTES.md's rules drop it. Failures are logged, and no screen shows them.
- Once the relay has a letter, the app counts it as sent. The relay or the member's mail service can still delay it, deliver it after a later one, file it as spam, bounce it or lose it. The app doesn't read bounces, so the outing's page is what to trust.
- A letter can arrive twice, if the relay takes it and its answer is lost, or the server stops just then. If it has been overtaken by then, it's treated as never sent.
- Up to 16 members are mailed at once. If the relay stalls on that many, the rest wait for a turn.
- Invitations and password links are given up after three days, or at once if the address is refused. Send those again by hand.

## Finding your way
- src/allotment.stet works out who goes and who waits. It asks src/group.stet who could go, src/queue.stet for their order, src/seating.stet who gets a seat, and src/shares.stet what they pay. src/promises.stet says what they're proved to do.
- src/state.stet and src/rules.stet have the saved data and its rules, and src/access.stet says who may see what.
- src/foresight.stet proves that previews come true, and src/privacy.stet that replies stay private.
- src/letters.stet words the mail and sends it, from the backlogs in src/backlog.stet.
- site/src/ is the page, which starts in app.stet.

The page uses Stet's look, data table, MultiSelect, dialogs, menus, toasts, avatars and icons. It leaves out these:
- The combobox for choosing a companion, since a plain select needs no typing.
- The tabs widget, since an outing's two tabs are screens with their own addresses.
- The data table for the members, the waiting list and the printed passengers, which are lists with one order.

## Putting it online
Stet's pages are experimental, and `stet doc KNOWN.pages` lists their known bugs.

For a hosting service, run `stet release --verify --target x86_64-linux-gnu` and then `stet deploy docker`, which adds a Dockerfile and out/backup. Ship everything in out/, and give it these settings. `stet doc DEPLOY BACKUPS` has the rest.
- HOST=0.0.0.0 serves other machines, and PORT is 8080 by default. HOSTS lists the names that people call it by, separated by commas, such as notes.example.com or a router's nas.lan or nas.fritz.box. The server refuses any other, apart from an address or a local name such as localhost.
- STET_BEHIND_PROXY=https says that a proxy in front of it handles TLS. With no proxy, as on a local network, set it to `none`. Passwords and cookies then travel unencrypted.
- DATA is the folder that it saves in, which has to be on a disk that lasts. After the first start, set DATA_THERE=1, so that it won't start empty if that disk is missing. Back it up with `out/backup --from FOLDER --to NEW_FOLDER`, and never with cp.
- Back up before upgrading from a release that had no waiting list, couldn't correct a cost or didn't keep mail in order. Going back to it takes that backup, since outings and mail are now saved in a form that it refuses.
- ADMIN_EMAIL and ADMIN_PASSWORD add an admin. Use an address that's yours, since its mail can reset the password. If no admin can sign in, a new address adds another.
- SMTP is the mail relay's HOST:PORT, and SMTP_LOGIN is user:password@HOST if it needs a login. Try a new login with one invitation first: each member's mail is retried on its own, so a wrong one means many failed sign-ins. MAIL_FROM is the sender's address, and SITE_URL is where a mail's links lead.
