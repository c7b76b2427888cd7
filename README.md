# What Papers Will Do

A bank's inquiry desk. Newcomers tick the kinds of document that they hold, and see at once whether those cover identity, address and income. A specialist keeps the rulebook and rules on documents that aren't listed. A clerk sends each customer a list of what to bring and what would fill any gap, and an inquiry comes back to the desk if its list goes out of date.

    ADMIN_EMAIL=you@example.com ADMIN_PASSWORD=… stet run --watch    # http://127.0.0.1:8081
    stet test
    stet prove

Sign in as that admin, start the rulebook from common documents, and invite a clerk and a specialist under People. Customers join by themselves. `stet run` prints each mail, with its code or link. It needs Node 22.15 or later. Any admin can demote or disable another.

NOTES.md has the rules and the open questions. In the code, start with src/matching.stet and src/advising.stet, which work out the answer. src/state.stet has the saved data and its rules, and src/access.stet says who may do what. site/ is the page, and share/ has what both sides use.

## What's proved
- **No document serves as two proofs.** Each one that a customer is told to bring is of a kind that they ticked or had recognized, and is accepted as that proof.
- **Nobody is told that something is missing when three of their documents would cover everything.** The matching never covers fewer proofs than another assignment would.
- **If moving documents along would let a new one fill a gap, the matching finds how,** and its moves are valid. Choosing the kinds to suggest from that is only tested.
- **A list that has been sent is never changed or removed,** by any mutation. Unless it's judged out of date, each document that it says to bring is still held and accepted, and none of its gaps is covered today.
- **No mutation lets the wrong person act.** Only a specialist or an admin makes a ruling or gives a verdict, and every ruling on a kind is kept with who made it. Only a clerk or an admin sends a list. Only a customer changes their own ticks and wording, or opens their inquiry to the desk.
- **Ticks, descriptions and lists can be read only** by their customer, or by a clerk or an admin once that customer has asked for a list. Specialists and admins can also read any description, and the server's rules can read everything. That doesn't cover a copy made after a row is read.

The proofs take Stet's store and sign-in on trust. That a new list matches the documents and rulings of the moment, and names no gap while a verdict is awaited, is checked on every change and isn't proved.

## What's only tested
- Fetching a customer's rows for those proved functions, and everything on the page, including each figure, list and diagram.
- That just the kinds which would fill a gap are suggested. That's compared with a slow model for every hand of four documents.
- That no count, refusal or other reply tells one customer about another's inquiry, and that each role is refused the others' calls.
- Spotting a number in a description, which goes by its digits, so one that's spelled out gets through.
- The trays, the mail, screens that are out of date, people who act at once, lost replies, crashes and restarts.

## Stet's parts
The page uses the look, data_table, tabs, dialog, toasts, menus, combobox, relative_time, avatar and icons. The checklist has plain checkboxes and not combobox's MultiSelect, since a newcomer has to see the choices and their conditions, and may not know what to type. Short lists of letters and rulings aren't tables.

## Putting it online
Stet's pages are experimental, and `stet doc KNOWN.pages` lists their known bugs.

For a hosting service, run `stet release --verify --target x86_64-linux-gnu` and then `stet deploy docker`, which adds a Dockerfile and out/backup. Ship everything in out/, and give it these settings. `stet doc DEPLOY BACKUPS` has the rest.
- HOST=0.0.0.0 serves other machines, and PORT is 8080 by default. HOSTS lists the names that people call it by, separated by commas, such as notes.example.com or a router's nas.lan or nas.fritz.box. The server refuses any other, apart from an address or a local name such as localhost.
- STET_BEHIND_PROXY=https says that a proxy in front of it handles TLS. With no proxy, as on a local network, set it to `none`. Passwords and cookies then travel unencrypted.
- DATA is the folder that it saves in, which has to be on a disk that lasts. After the first start, set DATA_THERE=1, so that it won't start empty if that disk is missing. Back it up with `out/backup --from FOLDER --to NEW_FOLDER`, and never with cp.
- ADMIN_EMAIL and ADMIN_PASSWORD add an admin. Use an address that's yours, since its mail can reset the password. If no admin can sign in, a new address adds another.
- SMTP is the mail relay's HOST:PORT, and SMTP_LOGIN is user:password@HOST if it needs a login. MAIL_FROM is the sender's address, and SITE_URL is where a mail's links lead. Without those, the server starts but nobody can join. To try it on your own machine, set SMTP=log.
