# Club Outings

An outing list for a retirees' club, whose members rarely give a plain yes. The secretary posts an outing with the cost of the bus. Members reply, perhaps "only with my friend" or "only if it's no more than $35". The app works out who can go and what each pays, shows the secretary what any withdrawal would unravel, and emails everyone when she confirms. NOTES.md has the rules.

## Starting it

    ADMIN_EMAIL=you@example.com ADMIN_PASSWORD=choose-a-password stet run --watch

Open http://127.0.0.1:8081 and sign in with those. Put in your name under Your account, and invite people under Members. Nobody joins without an invitation, and `stet run` prints each mail instead of sending it, so the links are there. The server starts with no settings too, but then has nobody who can sign in.

`stet prove` checks the proofs, and `stet test --scripts` runs the tests, which need Node 22.15 or later and Python 3.

## What's proved
For any cost, and any replies from current members:
- Everyone on the list said yes, has their companion on it, and pays no more than their limit.
- The shares add up to the cost, and no two differ by more than a cent.
- Nobody is left out who is on any other list that meets those two rules. So people who need each other go together.
- A preview's list is the largest such list without the people who withdraw.

For every mutation, including any that's added later:
- Nobody is confirmed unless their saved reply is a yes whose conditions hold, the shares add up, and everyone has a seat.
- Only a member changes their own reply, and only while the outing is open and before the bus leaves.
- Only a secretary posts or changes an outing. A confirmed list isn't edited without being reopened, and a cancellation isn't undone.
- Every change to an outing or its replies raises its revision. Today's Confirm succeeds only with the current one.

The proofs take Stet's store on trust.

## What's only tested
- Everything that the page shows, including that it sends the revision that the secretary saw, and the reasons that it gives for leaving someone out.
- That a valid reply or confirmation is accepted, and saved as it was given.
- That a member isn't sent another's limit or companion. The compiler also limits which functions can look inside a reply.
- That the replies of former members stop counting, when the bus leaves in each time zone, the mail, and accounts.
- Size. With 200 members in one ring of companions, which is about the slowest case, the secretary's desk took under half a second. That case grows with the cube of the size.

## Finding your way
- src/group.stet works out who goes, and src/shares.stet what they pay. src/promises.stet says what they're proved to do.
- src/state.stet and src/rules.stet have the saved data and its rules, and src/access.stet says who may see what.
- site/src/ is the page, which starts in app.stet.

The page uses Stet's look, data table, MultiSelect, dialogs, menus, toasts, avatars and icons. It leaves out these:
- The combobox for choosing a companion, since a plain select needs no typing.
- The tabs widget, since an outing's two tabs are screens with their own addresses.
- The data table for the members and the printed passengers, which are short lists with one order.

## Putting it online
Stet's pages are experimental, and `stet doc KNOWN.pages` lists their known bugs.

For a hosting service, run `stet release --verify --target x86_64-linux-gnu` and then `stet deploy docker`, which adds a Dockerfile and out/backup. Ship everything in out/, and give it these settings. `stet doc DEPLOY BACKUPS` has the rest.
- HOST=0.0.0.0 serves other machines, and PORT is 8080 by default. HOSTS lists the names that people call it by, separated by commas, such as notes.example.com or a router's nas.lan or nas.fritz.box. The server refuses any other, apart from an address or a local name such as localhost.
- STET_BEHIND_PROXY=https says that a proxy in front of it handles TLS. With no proxy, as on a local network, set it to `none`. Passwords and cookies then travel unencrypted.
- DATA is the folder that it saves in, which has to be on a disk that lasts. After the first start, set DATA_THERE=1, so that it won't start empty if that disk is missing. Back it up with `out/backup --from FOLDER --to NEW_FOLDER`, and never with cp.
- ADMIN_EMAIL and ADMIN_PASSWORD add an admin. Use an address that's yours, since its mail can reset the password. If no admin can sign in, a new address adds another.
- SMTP is the mail relay's HOST:PORT, and SMTP_LOGIN is user:password@HOST if it needs a login. MAIL_FROM is the sender's address, and SITE_URL is where a mail's links lead.
