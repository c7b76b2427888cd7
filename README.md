# What Papers Will Do

A bank's inquiry desk. Newcomers choose a type of account and tick the kinds of document that they hold. They see at once whether those cover the proofs that it needs, among identity, address and income, and if not, which other accounts they would open. A type of account may prefer one kind of document as identity. A specialist keeps the rulebook of kinds and types, and rules on documents that aren't listed. A clerk sends each customer a list of what to bring and what would fill any gap, and an inquiry comes back to the desk if its list goes out of date. If a change to the rulebook or a verdict did that, the customer is mailed.

    ADMIN_EMAIL=you@example.com ADMIN_PASSWORD=… stet run --watch    # http://127.0.0.1:8081
    stet test
    stet prove

Sign in as that admin, start the rulebook from common documents, which adds Basic account beside Standard account, and invite a clerk and a specialist under People. Customers join by themselves. `stet run` prints each mail, with its code or link. It needs Node 22.15 or later. Any admin can demote or disable another.

NOTES.md has the rules and the open questions. In the code, start with src/matching.stet and src/advising.stet, which work out the answer. src/state.stet has the saved data and its rules, and src/access.stet says who may do what. site/ is the page, and share/ has what both sides use.

## Limits
- **One paper that's entered twice can't be detected.** Ticked as one kind and recognized as another, it can be given as two proofs. So can one that's described twice, if separate papers of its kind each count. The form says not to describe what's ticked, and an answer or a list that uses a described document along with another warns that they must be separate papers.
- **Two separate papers can count as one.** A described paper isn't added to the number that's ticked for its kind, since the two may be one paper. So one ticked bank statement and another that's described count as one, until the customer says that they have two. The description tells them to.
- **The check for numbers goes by digits.** It lets through a number with few digits, such as ABCDE1234F, one with words between its groups, and one that's spelled out. So a date such as "12 March 1990" is saved. It refuses some honest words, such as "W-2 2024" and "P60 2023/24".
- **The oldest lists keep titles that they don't show.** Early releases saved a list with the title of every recognized description. A sent list is never changed, so its customer and the clerks are still served those, even once the description is removed.
- **A mail can arrive twice** if the server stops just as the relay takes it.

## What's proved
**The answer** (src/advising.stet and src/folders.stet, in the terms of src/promises.stet)

A customer's papers here are those that count. A kind counts once, unless its ruling says that separate papers each count. Then it's the larger of the number that they ticked and the number of their descriptions that were recognized as it. So one ticked bank statement and one described count as one, and a paper that's entered as two kinds counts as two.

- **It's for the account that the customer chose,** or for the first account while their choice is off offer. It has that account's name, and speaks of just the proofs that it needs.
- **No paper serves as two proofs.** Each one that they're told to bring is theirs, is accepted as that proof, and is of a kind that the account takes.
- **As many of the account's proofs are covered as can be,** so nobody is told that something is missing when their papers would cover everything.
- **The kind that an account prefers is the identity,** if the customer holds it, it can serve as that, and no fewer proofs are then covered. That goes for each other account that's named too. For someone who doesn't hold that kind, the preference changes neither what to bring nor what's suggested.
- **Whatever is suggested for a gap would fill it,** once the customer's papers are rearranged as it says. Every kind on the checklist is suggested if one more paper of it would count and fill the gap. Each gap is taken alone, so suggestions for two gaps may not work together.
- **A kind that counts once is named as filling only one gap if it's suggested for more than one,** by rearranging or not, and no other kind is. That they come in the rulebook's order, once each, is only tested.
- **Nobody is told that their papers would open an account unless each proof that it needs has a separate paper that it takes.** That goes for their own account and for any other that's named. No account that's off offer is named.
- **An answer with a gap names every other account on offer that the papers would open,** and one with no gap names none. That they come oldest first, once each, and with the same papers as if they'd been chosen, is only tested.
- **A description's title stands for at most one paper** to bring for an account, and only for one of the kind that it was recognized as. That the earliest descriptions are used, in order, is only tested.
- **A customer's newest list is out of date for just the reasons in NOTES.md.** While it's current:
  - It's for the same account as their answer, and each other account that it names would still open.
  - Each paper to bring is still held, accepted and taken.
  - No other use of their papers would cover more proofs, though today's answer may use other papers, or have its gap in another proof.
  - Each kind that it suggests is still on the checklist as it's worded, and each paper that it says to use for another proof is accepted as that. That the suggestion would still fill its gap is only tested.
- **Setting, changing or clearing a preference makes no difference to whether a list is out of date.** That it mails nobody is only tested.
- **An open inquiry is in the "To send" tray** unless it has been answered and its list is current, or it has a gap and a description awaits a verdict.

These are about the answer as the server works it out. That it reaches the customer's and the clerk's screens unchanged is only tested.

**A description that's reworded** (src/descriptions.stet) is marked as waiting for the specialist whenever the call succeeds.

**Mail about a list that's out of date** (src/lapses.stet). A list is only picked for this if it's its customer's newest, their inquiry is open, someone else made the change, and no such mail is on record for it. That just the lists which have gone out of date are picked, and that each is then mailed and recorded, is only tested.

**Every change to the saved data** (src/state.stet and src/rules.stet), including by a mutation that's added later
- **A new list is the customer's answer at that moment,** with the same other accounts, and with its account's preference. It keeps only the titles that it shows. It names no gap while a verdict is awaited, and only goes to an open inquiry. An inquiry is only marked as answered along with a new list.
- **A list that has been sent is never changed or removed.** The server reads back its account, advice, other accounts, titles and note as they were saved, whatever has happened to the rulebook.
- **The record that a customer was mailed about an out-of-date list is never changed or removed.**
- **No kind or type is deleted, and the first type is never taken off offer.**
- **No kind or type is given a name that another has.** Which names count as the same is only tested, and a Latin and a Cyrillic letter that look alike still make two.
- **A described document is only recognized as a kind that's in the rulebook.**
- **The wrong person can't act.** Only a specialist or an admin changes a kind or a type, gives a verdict, or takes one from someone else's document. Only a clerk or an admin sends a list. Nobody but the customer changes their choice, ticks and wording, or opens or reopens their inquiry.
- **Every change to a kind or a type is kept, with who made it.**

These say nothing of rows that an earlier release saved. That a mutation saves what was asked, or ever succeeds, is only tested.

**Who can learn what** (src/access.stet and src/privacy.stet)
- **Choices, ticks, descriptions and lists can be read only** by their customer, or by a clerk or an admin once that customer has asked for a list. Specialists and admins can also read any description, and the server reads everything to check its rules and pick whom to mail. This is about opening a saved row, and not about where its contents go next.
- **No query's reply to a customer depends on another customer's** name, choice, ticks, descriptions, request or lists, even in a count or a refusal.
- **No query's reply to a specialist depends on a customer's** name, choice, ticks, request or lists. A description does come with its customer's id, so a specialist can tell which are one person's.

The last two cover the queries listed in `privacy.Question`, which are all but the admin's list of people. They make an exception of names that are shown with someone's work, such as the clerk's on a list. They say nothing of a mutation's reply, mail or timing.

The proofs take Stet's store and sign-in on trust, and say nothing of a call that panics. They go by the role that a person has. That only an admin can give a role is only tested.

## What's checked as it runs
- That only an admin sets someone else's name.
- That every type of account needs identity. Its type refuses any other.
- That an answer uses a kind's papers in order, which is how a list knows how many it needs. Its type refuses any other.
- That no description which seems to have a number is saved. Its type refuses one, and a claim keeps that test on both its title and its details.

## What's only tested
- That each mutation saves what was asked, and each query passes on the right answer. src/routes.tests compares the server with a plain model on generated actions.
- That an account which is off offer can't be chosen, and that a kind which isn't accepted as identity can't be named as a preference.
- What the page shows, including its figures, lists, warnings and diagram. That includes the warning that a document can't be moved to two gaps, which is tried for every hand of two documents.
- That a form which says that it's saved has left out nothing. src/forms.tests fills in the forms for kinds and types in generated ways, and other forms are only tried by example.
- That a specialist is shown by name what someone else saved in a type's two pickers.
- That a suggestion on a list which is still current would fill its gap. That's tried for every change of one ruling among three kinds.
- Which of two equally good answers is given, and that a kind is suggested only once. Where no preference applies, the matching is proved to put identity first and then address. The advice is compared with a slow model for every hand of four documents, and of three kinds with up to three papers each, under each set of proofs that an account can need. The hands of three kinds are also tried with each kind preferred.
- That no mutation's reply tells a customer or a specialist what the queries don't, and that no reply tells a clerk what someone chose or holds before they ask for a list. src/access.tests plays each scene with and without the secret, and finds new exports by itself.
- Spotting a number in a description.
- That a dialog prints without the screen behind it, and that the button to switch accounts is in sight in a window of 1280 by 800. Those tests need Chromium, and so do those of a type's two pickers.
- That data from earlier releases gives the same answers and lists. test/old_data.mjs starts the built server on some from before separate papers counted, test/before_types.mjs on some from before there were types, test/before_preferences.mjs on some from before they had preferences, and test/before_warnings.mjs on some from before a kind was named as filling only one gap.
- The mail, screens that are out of date, people who act at once, lost replies, crashes and restarts.

## Stet's parts
The page uses the look, data_table, tabs, dialog, toasts, menus, combobox, relative_time, avatar and icons. A type's form picks the kinds that it doesn't take with combobox's MultiSelect, and the one that it prefers with its SelectField. A form's notice of someone else's change can't name what's in those, so a line of our own follows it. The checklist has plain checkboxes and not a MultiSelect, since a newcomer has to see the choices and their conditions, and may not know what to type. The choice of account has radio buttons for the same reason. Short lists of letters and rulings aren't tables.

## Putting it online
Stet's pages are experimental, and `stet doc KNOWN.pages` lists their known bugs.

For a hosting service, run `stet release --verify --target x86_64-linux-gnu` and then `stet deploy docker`, which adds a Dockerfile and out/backup. Ship everything in out/, and give it these settings. `stet doc DEPLOY BACKUPS` has the rest.
- HOST=0.0.0.0 serves other machines, and PORT is 8080 by default. HOSTS lists the names that people call it by, separated by commas, such as notes.example.com or a router's nas.lan or nas.fritz.box. The server refuses any other, apart from an address or a local name such as localhost.
- STET_BEHIND_PROXY=https says that a proxy in front of it handles TLS. With no proxy, as on a local network, set it to `none`. Passwords and cookies then travel unencrypted.
- DATA is the folder that it saves in, which has to be on a disk that lasts. After the first start, set DATA_THERE=1, so that it won't start empty if that disk is missing. Back it up with `out/backup --from FOLDER --to NEW_FOLDER`, and never with cp.
- ADMIN_EMAIL and ADMIN_PASSWORD add an admin. Use an address that's yours, since its mail can reset the password. If no admin can sign in, a new address adds another.
- SMTP is the mail relay's HOST:PORT, and SMTP_LOGIN is user:password@HOST if it needs a login. MAIL_FROM is the sender's address, and SITE_URL is where a mail's links lead. Without those, the server starts but nobody can join. To try it on your own machine, set SMTP=log.
