# What Papers Will Do

This is a bank's inquiry desk. It tells newcomers whether the documents that they already hold can open an account.

A customer chooses a type of account, and ticks the kinds of document that they hold. They see at once whether those cover the proofs that it needs, among identity, address and income. If not, they see what would fill each gap, and which other accounts their papers would open. A specialist keeps the rulebook of kinds and types, and rules on documents that aren't listed. A clerk sends each customer a list of what to bring. If that list goes out of date, the inquiry comes back to the desk, and the customer is mailed if the bank's change was the cause.

## Try it
You need Stet, and Node 22.15 or later. Run this in the project's folder. It saves its data in data/, and prints each mail in place of sending it.

    ADMIN_EMAIL=admin@example.com ADMIN_PASSWORD=a-password stet run --watch

These steps follow one inquiry to its list.

1. Open http://127.0.0.1:8081, and sign in as admin@example.com with the password `a-password`. Click "Start from common documents".
2. Open the same address in a private window, and click "Start an inquiry". Enter hal@example.com, the name Hal and the password `a-password`, and click "Join". Copy the code from the mail that's printed in the terminal, and click "Join" again.
3. As Hal, tick Passport and Driving license. Income is missing, and he's told that those two would open Basic account, as identity and address.
4. Tick Bank statement. The answer is now "Your papers will do". Click "Ask for my list".
5. As the admin, click "Desk", then "Hal", and then "Send the list".
6. As Hal, click "Your list". It says to bring Passport as identity, Driving license as address and Bank statement as income.

Customers join by themselves, as Hal did. An admin can do the work of both a clerk and a specialist, and invites those under People. Any admin can demote or disable another.

## Finding your way
SPEC.md is the owner's brief, NOTES.md has the rules, and AGENTS.md says how to make a change. `stet test` runs the tests, and `stet prove` proves the claims.

The server is in src/ and the page is in site/, while share/ has what both use. An answer passes through these files in src/, in this order.

| File | What it does |
|-|-|
| folders.stet | It reads one customer's private rows. |
| counting.stet | It counts their papers. |
| answering.stet | It works out today's answer, with advising.stet and matching.stet. |
| judging.stet | It judges whether their newest list is out of date. |
| standing.stet | It puts their inquiry in a tray. |

The saved data is in src/state.stet, and src/rules.stet has the rules that every change to it must pass. src/access.stet says who may do what.

## Limits
- **One paper that's entered twice can't be detected.** Ticked as one kind and recognized as another, it can be given as two proofs. So can one that's described twice, if separate papers of its kind each count. The form says not to describe what's ticked, and an answer or a list that uses a described document along with another warns that they must be separate papers.
- **Two separate papers can count as one.** A described paper isn't added to the number that's ticked for its kind, since the two may be one paper. So one ticked bank statement and another that's described count as one, until the customer says that they have two. The description tells them to.
- **The check for numbers goes by digits.** It lets through a number with few digits, such as ABCDE1234F, one with words between its groups, and one that's spelled out. So a date such as "12 March 1990" is saved. It refuses some honest words, such as "W-2 2024", "P60 2023/24" and "It shows 850.00 a month". It also refuses a sentence with two years in a language without spaces.
- **Unticking a kind that's off the checklist can't be undone,** short of describing it.
- **Names that look alike can count as two,** as when one has a Latin letter and the other a Cyrillic one.
- **The oldest lists keep titles that they don't show.** Early releases saved a list with the title of every recognized description. A sent list is never changed, so its customer and the clerks are still served those, even once the description is removed.
- **A list gets only one mail about being out of date.** If it becomes current and goes out of date again, there's no second mail.
- **The desk isn't told when a customer can't be reached,** whether they're disabled or their mail was refused. A disabled customer's mail is dropped.
- **A mail can arrive twice** if the server stops just as the relay takes it.
- **Part of an answer can be out of sight.** Only the first other account's name and Switch button are kept in sight beside the checklist, and the specialist's questions can push those below the window. An answer's warnings may need scrolling to.

## What's proved
`stet prove` shows that each of these holds for every input. The proofs take Stet's store and sign-in on trust, go by the role that a person has, and say nothing of a call that panics.

### The answer
These are about the answer as the server works it out. A customer's papers here are those that count, as NOTES.md says, so a paper that's entered as two kinds is two. The claims are in src/advising.stet and src/answering.stet, in the terms of src/promises.stet.

- **It's for the account that the customer chose,** or for the first account while their choice is off offer. It has that account's name, and speaks of just the proofs that it needs.
- **No paper serves as two proofs.** Each one that they're told to bring is theirs, is accepted as that proof, and is of a kind that the account takes.
- **As many of the account's proofs are covered as can be,** so nobody is told that something is missing when their papers would cover everything. Where no preference applies, src/matching.stet puts identity first and then address.
- **The kind that an account prefers is the identity,** if the customer holds it, it can serve as that, and no fewer proofs are then covered. That goes for each other account that's named too. For someone who doesn't hold that kind, the preference changes neither what to bring nor what's suggested.
- **Whatever is suggested for a gap would fill it,** once the customer's papers are rearranged as it says. Every kind on the checklist is suggested if one more paper of it would count and fill the gap. Each gap is taken alone, so suggestions for two gaps may not work together.
- **A kind that counts once is named as filling only one gap if it's suggested for more than one,** by rearranging or not, and no other kind is.
- **Nobody is told that their papers would open an account unless each proof that it needs has a separate paper that it takes.** That goes for their own account and for any other that's named. No account that's off offer is named.
- **An answer with a gap names every other account on offer that the papers would open,** and one with no gap names none.
- **A description's title stands for at most one paper** to bring for an account, and only for one of the kind that it was recognized as.

### Where an inquiry stands
The claims are in src/judging.stet, src/standing.stet, src/lapses.stet and src/descriptions.stet.

- **A customer's newest list is out of date for just the reasons in NOTES.md.** These hold while it's current:
  - It's for the same account as their answer, and each other account that it names would still open.
  - Each paper to bring is still held, accepted and taken.
  - No other use of their papers would cover more proofs, though today's answer may use other papers, or have its gap in another proof.
  - Each kind that it suggests is still on the checklist as it's worded, and each paper that it says to use for another proof is accepted as that.
- **Setting, changing or clearing a preference makes no difference to whether a list is out of date.**
- **An open inquiry is in the "To send" tray** unless it has been answered and its list is current, or it has a gap and a description awaits a verdict.
- **A list is only picked for a mail about being out of date** if it's its customer's newest, their inquiry is open, someone else made the change, and no such mail is on record for it.
- **A description that's reworded is marked as waiting for the specialist** whenever the call succeeds.

### Every change to the saved data
These cover a mutation that's added later too, but say nothing of rows that an earlier release saved. The rules are in src/rules.stet and src/state.stet.

- **A new list is the customer's answer at that moment,** with the same other accounts, and with its account's preference. It keeps only the titles that it shows. It names no gap while a verdict is awaited, and only goes to an open inquiry. An inquiry is only marked as answered along with a new list.
- **A list that has been sent is never changed or removed.** The server reads back its account, advice, other accounts, titles and note as they were saved, whatever has happened to the rulebook.
- **The record that a customer was mailed about an out-of-date list is never changed or removed.**
- **No kind or type is deleted, and the first type is never taken off offer.**
- **No kind is given another kind's name, and no type is given another type's.**
- **A described document is only recognized as a kind that's in the rulebook.**
- **The wrong person can't act.** Only a specialist or an admin changes a kind or a type, gives a verdict, or takes one from someone else's document. Only a clerk or an admin sends a list. Nobody but the customer changes their choice, ticks and wording, or opens or reopens their inquiry.
- **Every change to a kind or a type is kept, with who made it.**

### Who can learn what
The claims are in src/access.stet and src/privacy.stet.

- **Choices, ticks, descriptions and lists can be read only** by their customer, or by a clerk or an admin once that customer has asked for a list. Specialists and admins can also read any description, and the server reads everything to check its rules and pick whom to mail. This is about opening a saved row, and not about where its contents go next.
- **No query's reply to a customer depends on another customer's** name, choice, ticks, descriptions, request or lists, even in a count or a refusal.
- **No query's reply to a specialist depends on a customer's** name, choice, ticks, request or lists. A description does come with its customer's id, so a specialist can tell which are one person's.

The last two cover the queries listed in `privacy.Question`, which are all but the admin's list of people. They make an exception of names that are shown with someone's work, such as the clerk's on a list. They say nothing of a mutation's reply, mail or timing.

## What's checked as it runs
- Only an admin sets someone else's name.
- Every type of account needs identity. Its type refuses any other.
- An answer uses a kind's papers in order, which is how a list knows how many it needs. Its type refuses any other.
- No description that seems to have a number is saved. Its type refuses one, and a claim keeps that test on both its title and its details.

## What's only tested
Nothing here is proved. `stet test --scripts` tries each on examples or on generated inputs.

### The answer
- The right one of two equally good answers is given, and a kind is suggested only once for a gap. The advice is compared with a slow model for every hand of four documents, and of three kinds with up to three papers each, under each set of proofs that an account can need. The hands of three kinds are also tried with each kind preferred.
- The kinds that can fill only one gap are named in the rulebook's order, once each.
- Other accounts come oldest first, once each, and with the same papers as if they'd been chosen.
- The earliest descriptions give their titles to the papers to bring, in order.
- A suggestion on a list that's still current would fill its gap. That's tried for every change of one ruling among three kinds.

### The server
- Each mutation succeeds when it should and saves what was asked, and each query passes on the right answer. src/routes.tests compares the server with a plain model on generated actions.
- An account that's off offer can't be chosen, and a kind that isn't accepted as identity can't be named as a preference.
- Names that read alike count as the same, and a number in a description is spotted.
- Just the lists that have gone out of date are picked for a mail, and each is then mailed and recorded. A change of preference mails nobody. The other mail is only tested too.
- Only an admin can give a role.
- No mutation's reply tells a customer or a specialist what the queries don't, and no reply tells a clerk what someone chose or holds before they ask for a list. src/access.tests plays each scene with and without the secret, and finds new exports by itself.
- The server copes with screens that are out of date, people who act at once, lost replies, crashes and restarts.
- Data from earlier releases gives the same answers and lists. Each script test/before_*.mjs starts the built server on a store from before one feature: separate papers, types of account, preferences, or the warning that a kind fills only one gap.

### The page
- The answer reaches the customer's and the clerk's screens unchanged, and the page shows the right figures, lists, warnings and diagram. The warning that a document can't be moved to two gaps is tried for every hand of two documents.
- A form that says that it's saved has left out nothing. src/forms.tests fills in the forms for kinds and types in generated ways, and other forms are only tried by example.
- A specialist is shown by name what someone else saved in a type's two pickers.
- A dialog prints without the screen behind it, and the button to switch accounts is in sight in a window of 1280 by 800. These tests need Chromium, and so do those of the forms and the pickers.
- The steps under "Try it" work, which src/main.tests follows.

## Stet's parts
The page uses the look, data_table, tabs, dialog, toasts, menus, combobox, relative_time, avatar and icons. A type's form picks the kinds that it doesn't take with combobox's MultiSelect, and the one that it prefers with its SelectField. A form's notice of someone else's change can't name what's in those, so a line of our own follows it. The checklist has plain checkboxes and not a MultiSelect, since a newcomer has to see the choices and their conditions, and may not know what to type. The choice of account has radio buttons for the same reason. Short lists of letters and rulings aren't tables.

## Putting it online
Stet's web pages are experimental.

For a hosting service, run `stet release --verify --target x86_64-linux-gnu` and then `stet deploy docker`, which adds a Dockerfile and out/backup. Ship everything in out/, and give it these settings.
- HOST=0.0.0.0 serves other machines, and PORT is 8080 by default. HOSTS lists the names that people call it by, separated by commas, such as notes.example.com or a router's nas.lan or nas.fritz.box. The server refuses any other, apart from an address or a local name such as localhost.
- STET_BEHIND_PROXY=https says that a proxy in front of it handles TLS. With no proxy, as on a local network, set it to `none`. Passwords and cookies then travel unencrypted.
- DATA is the folder that it saves in, which has to be on a disk that lasts. After the first start, set DATA_THERE=1, so that it won't start empty if that disk is missing. Back it up with `out/backup --from FOLDER --to NEW_FOLDER`, and never with cp.
- ADMIN_EMAIL and ADMIN_PASSWORD add an admin. Use an address that's yours, since its mail can reset the password. If no admin can sign in, a new address adds another.
- SMTP is the mail relay's HOST:PORT, and SMTP_LOGIN is user:password@HOST if it needs a login. MAIL_FROM is the sender's address, and SITE_URL is where a mail's links lead. Without those, the server starts but nobody can join. To try it on your own machine, set SMTP=log.
