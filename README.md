# Club Outings

This is a web app for a retirees' club, whose members rarely give a plain yes. The secretary posts an outing with the cost of the bus. Members reply, perhaps "only with my friend" or "only if it's no more than $35". The app works out who can go and what each pays, and keeps a waiting list if the bus is full. It shows the secretary what any withdrawal would unravel, and emails people their shares when she confirms.

## Your first outing
Start the server from this folder. It saves in data/, and prints each mail instead of sending it.

    ADMIN_EMAIL=sue@example.com ADMIN_PASSWORD=choose-a-password stet run

When it says that it's listening, open http://127.0.0.1:8080. You'll play Sue, the secretary, and then two members.

1. Sign in with that address and password. Under **Your account**, change your name to Sue and save it.
2. Under **Members**, invite Ann at ann@example.com and Bo at bo@example.com. The server prints a link for each of them.
3. Under **Outings**, press **Post an outing**. Enter Gardens, a day next month, a time, a meeting place and a cost of 100, and press **Post it**.
4. Open Ann's link, set a password such as choose-a-password, and sign in with it as ann@example.com. Open Gardens, say yes only if Bo goes too, and save the reply. She's told "Waiting for your companion".
5. Do the same with Bo's link, but say yes only if his share is no more than 35. He's told "Waiting for a lower price", since two people would pay $50 each.
6. Sign out, and sign in as Sue. Open Gardens, go to **Your reply** and save a plain yes. That brings the price within Bo's limit, so he can go, and so can Ann.
7. Go to **Secretary's desk**, press **Confirm the list**, and then **Yes, confirm**.

The server prints a "You're going" letter for each of them, and **Passenger list** shows this:

    1. Ann   $33.33
    2. Bo    $33.33
    3. Sue   $33.34
    Total   $100.00

Replies are now closed. If someone has to drop out, the secretary presses **Reopen**, they change their reply, and she confirms again. If the bill differs from the quote, **Correct the cost** splits it among the same passengers. Money is in dollars, and the app doesn't record who has paid. NOTES.md has the rest of the rules.

## What's proved
`stet prove` shows that the server does these things, whatever replies are saved.

- **Nobody is confirmed against their conditions.** Each passenger is a current member who said yes for that day, has their companion with them and pays no more than their limit. The shares add up to the cost and differ by at most a cent, and everyone has a seat.
- **Nobody is left out needlessly.** If everyone who could go fits the bus, they all go. Otherwise the seats and the waiting list follow the steps in NOTES.md. The names, shares and numbers that the server sends are those of that list or, once it's confirmed, of the saved one.
- **A preview comes true.** If those people withdraw and nothing else changes, the head count, the price and who gets or loses a seat are as it said.
- **Confirm saves the list that the secretary saw.** It's refused if the outing or any reply has changed since, and it accepts an up-to-date list that has someone on it.
- **A confirmed list stays put.** A correction changes only the cost and the shares, and keeps within everyone's limit. It's refused if reopening at that cost would seat someone else, not counting anyone who is out of the club or is recorded as out at the confirmation. Removing a passenger reopens their lists that are still to come, and no others.
- **Only a member changes their own reply,** and only while the outing is open. Only a secretary changes an outing, and not once it's canceled or its time has passed.
- **Replies are private.** Of the others' replies, a member's outing screens are sent only who is going, their own share or number, who has named them, and what their own withdrawal would do.

The proofs cover the server's answers and what it saves, and not the page or a call that panics. They trust Stet's store, and its word for who is calling. A list that an earlier release confirmed isn't checked again unless it's corrected.

Three more things are checked as the server runs, and aren't proved: that no two members have the same name, that unsent mail stays in order, and that the group chosen for a full bus can afford it.

## What's only tested
`stet test --scripts` runs the tests, which need Node 22.15 or later and Python 3. They're all that covers the rest:

- Everything on the page is only tested, including the example above.
- The proofs take the queue's order as given. Working it out from the saved replies is only tested.
- So are the reason that someone is given for being left out, the desk's steps, who gets the odd cents, who is recorded as out of the club at a confirmation, and time zones.
- Accounts and invitations are tested, and so is the mail: who gets it, what it says, and that it keeps its order and outlasts an outage.
- Other tests have several people act at once, and open the data of three earlier releases.
- A script runs a club of 500. Its desk takes about 0.01 seconds with ordinary replies, and under half a second with awkward ones. The slowest case found so far, 500 couples for 499 seats, took 17 seconds.

## Limits to know about
**Privacy.** The list can be seen before it's confirmed, so a limit can be guessed by watching who leaves it as the price moves. Naming a companion can reveal whether they're waiting: someone who goes only with them then gets a number on the waiting list, and would otherwise be left out. The privacy proof doesn't cover such guesses, timing or who is mailed.

**Names.** Look-alike letters from other alphabets are allowed, so "Ann" with a Cyrillic А counts as another name. A name that an earlier release saved keeps working, even if it would be refused today.

**Mail.** The app keeps trying a letter about an outing, about every ten minutes at the slowest, until the relay takes it or NOTES.md's rules drop it. Failures are logged, and no screen shows them.
- Once the relay has a letter, the app counts it as sent. The relay or the member's mail service can still delay it, deliver it after a later one, file it as spam, bounce it or lose it. The app doesn't read bounces, so the outing's page is what to trust.
- A letter can arrive twice, if the relay takes it and its answer is lost, or the server stops just then. If it has been overtaken by then, it's treated as never sent.
- Up to 16 members are mailed at once. If the relay stalls on that many, the rest wait for a turn.
- Invitations and password links are given up after three days, or at once if the address is refused. Send those again by hand.

## Putting it online
Stet's web pages are still experimental. For a hosting service, run `stet release --verify --target x86_64-linux-gnu` and then `stet deploy docker`, which adds a Dockerfile and out/backup. Verifying and deploying need Stet's extra tools, which are a separate download. Ship everything in out/, and give it these settings.

- HOST=0.0.0.0 serves other machines, and PORT is 8080 by default. HOSTS lists the names that people call it by, separated by commas, such as outings.example.com. The server refuses any other, apart from an address or a local name such as localhost.
- STET_BEHIND_PROXY=https says that a proxy in front of it handles TLS. With no proxy, as on a local network, set it to `none`. Passwords and cookies then travel unencrypted.
- DATA is the folder that it saves in, which has to be on a disk that lasts. After the first start, set DATA_THERE=1, so that it won't start empty if that disk is missing.
- ADMIN_EMAIL and ADMIN_PASSWORD add an admin, without whom nobody can sign in. Use an address that's yours, since its mail can reset the password. If no admin can sign in, a new address adds another.
- SMTP is the mail relay's HOST:PORT, and SMTP_LOGIN is user:password@HOST if it needs a login. Try a new login with one invitation first: each member's mail is retried on its own, so a wrong one means many failed sign-ins. MAIL_FROM is the sender's address, and SITE_URL is where a mail's links lead.

Back up the data with `out/backup --from FOLDER --to NEW_FOLDER`, and never with cp. Do that before upgrading from a release that had no waiting list, couldn't correct a cost or didn't keep mail in order. Going back to one takes that backup, since it refuses the newer data.

## Changing it
The server is in src/ and the page is in site/. AGENTS.md says where each subject is, and what to watch for.

The page uses Stet's look, data table, MultiSelect, dialogs, menus, toasts, avatars and icons. It leaves out the combobox, since a plain select needs no typing, and the tabs widget, since an outing's two tabs have their own addresses. The members, the waiting list and the printed passengers each have one order, so they're lists and not data tables.
