# Notes

## Open questions
None.

## Rules that always hold
1. No paper serves as two proofs, and none serves as a proof that the bank doesn't accept it for. No kind serves as more proofs than the customer has papers of it that count.
2. As many of the account's proofs are covered as can be. A customer is never told that something is missing when those papers would cover everything.
3. Whatever is suggested for a gap would fill it, and every kind on the checklist is suggested if one more paper of it would. An answer or a new list that suggests one kind for several gaps says so if that kind can fill only one.
4. Nobody is told that their papers would open an account unless each proof that it needs has a separate paper that it takes. An answer with a gap leaves out no account on offer that they would open.
5. A preference makes no difference to the answer of a customer who doesn't hold that kind, or to an answer for another account. Setting, changing or clearing one never puts a list out of date, and mails nobody.
6. A list says what the customer's documents and the rulings came to when it was sent, and names no gap while a described document awaits a verdict. A new list keeps only the titles that it shows.
7. A list that has been sent is never changed or removed, and keeps all that it said, whatever happens to a ruling or to its account.
8. A customer is mailed at most once that a list is out of date, and no mail names a document or a type of account.
9. Nobody is asked for a document's number, and a description that seems to have one isn't saved.
10. A form that says that it's saved has left out nothing that was entered in it.
11. A customer sees only their own inquiry, choice of account, descriptions and lists. A specialist isn't told whose description they're reading, or what that customer has ticked, chosen, asked for or been sent.
12. Only a customer says which documents they hold, and which account they want. Only a clerk (or an admin) sends a list. Only a specialist (or an admin) says what the bank accepts, and each change to a kind or a type of account is recorded with who made it.

| Person | Sees | Does |
|-|-|-|
| Visitor | The welcome page | Joins as a customer, or signs in |
| Customer | The checklist, the accounts on offer, and their own inquiry and lists | Chooses an account, ticks and describes documents, and asks for a list |
| Clerk | The rulebook, and the inquiries whose customers have asked for a list | Sends lists, and closes inquiries |
| Specialist | The rulebook, and descriptions without their customers' names | Records what each kind proves and each type of account needs, and rules on descriptions |
| Admin | What clerks and specialists see, and everyone's account | What clerks and specialists do. Invites people, gives roles and disables accounts |

## Other rules

### The rulebook
- **Names.** Two names count as one if they differ only in case, width, spaces, punctuation or invisible characters. A type's name and the line that describes it have the limits of a kind's name and condition.
- **Off the checklist.** Such a kind isn't offered or suggested, but still counts for those who hold it.
- **Types of account.** A type has a name, a line that describes it, the proofs that it needs, any kinds that it doesn't take, and whether it's on offer. There's always a first one, which can be edited. It starts as "Standard account", which needs all three proofs and takes every kind.
- **A type's form** isn't saved while anything but spaces is left typed among the documents that it doesn't take, and that field says to pick a document or clear the text. If someone else changes that field or the preference meanwhile, the field names what they saved, or says that they left it empty. If both changed it, "Keep mine" and "Use theirs" choose one whole value or the other.
- **The common documents** have rulings that are only examples, and loading them never replaces a ruling. It adds "Basic account", which needs identity and address, unless a type's name reads like that.

### A customer's papers
- **A tick** is taken to mean that the document meets its kind's condition, such as being recent. The branch checks that.
- **How many count.** A kind counts once, unless its ruling says that separate papers each count. That starts off, except for Bank statement and Benefits letter among the common documents. While it's on, a customer who ticks the kind says that they hold one, two or three, and the larger of that number and the number of their descriptions that are recognized as it counts. While it's ticked, each of those descriptions says that it isn't added, and to include it under "How many separate papers?". The number starts at one, and unticking forgets it. While the kind counts once, the number is kept for later, and can't be changed.
- **Descriptions.** A customer can describe up to ten documents. A description is refused if it has more than four digits in a run of words that have digits, so 3/4/1990 is refused and 1/2/27 is saved. A specialist reads any name that's written in one.
- **Verdicts.** A specialist says that a described document is a known kind or a new one, asks about it, or declines it, and can change that later. Rewording a description takes away its verdict, and is how a customer answers a question. Sending the same words again is refused, unless the specialist already has them.

### The answer
- **Its account.** A customer starts on the first type, and may choose any that's on offer. If their choice goes off offer, they're told so, and are answered for the first until it returns or they choose again. An answer, a list and an inquiry at the desk name their account. A proof that it doesn't need takes no paper, and is never counted or called missing.
- **A kind that the account doesn't take** is neither used nor suggested. The checklist says so, and so does a description that was recognized as it, on its customer's screen and at the desk. It can still be ticked, since another account may take it.
- **Ties.** If not everything can be covered, identity comes first and then address. Of two kinds that would do, the one that joined the rulebook first is used, even for a second proof.
- **Preferences.** A type may prefer one kind as identity, and starts with none. A customer who holds that kind, ticked or recognized, brings it as identity unless fewer proofs would then be covered, in which case they're answered as if there were no preference. That's settled before any tie, so it can leave a gap in address in place of one in income. The kind has to be accepted as identity when it's named. While it isn't, or the account doesn't take it, the preference is kept and does nothing. No answer or list mentions a preference.
- **Separate papers.** An answer or a list says that the papers must be separate where it uses a kind more than once, or a described document along with any other. A kind's earliest description names the earliest proof that the kind serves as, and the next names the next. Rewording a description doesn't change its place.
- **Suggestions.** Each gap's are worked out alone, and a kind that the customer already holds is suggested as another one. So the answer, the desk and a new list say that it can fill only one gap if two gaps offer to move the same document, or suggest the same kind that counts once.
- **Other accounts.** An answer or a list with a gap names them oldest first, each with what to bring as if it had been chosen.

### Lists
- **Asking** for a list takes at least one tick or description. After that, clerks see the customer's later changes too.
- **Sending.** An awaited verdict holds back a list only if its account has a gap. A clerk sees the accounts and the titles that a list will show, and is stopped once if those change before it's sent.
- **A list is out of date** for just these reasons:
  - The customer is answered for a different type, or its account's name or proofs have changed.
  - A document to bring is no longer held, accepted or taken by the account, or fewer papers of a kind count than it says to bring.
  - A description that it points to is removed, or no longer counts as that kind.
  - The name or the condition of a document that it says to bring or suggests has changed.
  - A gap is covered, going by the preference that its account had when it was sent.
  - A suggestion would no longer work as written, as when the account stops taking it, or a gap that had no suggestions now has one.
  - Another account that it names is off offer, or what it says of that account would be out of date as a list of its own.
  - It has a gap and names no other account, and the papers would now open one.
- **Closing.** An inquiry that a clerk has closed doesn't return to the desk when its list goes out of date. Only its customer can reopen it.
- **Mail.** A customer is mailed a link when they have a list or a question. They're also mailed a link to their newest list when a ruling, a change to a type or a verdict turns it from current to out of date, unless the inquiry is closed or the change was their own. That's decided as the change is made, so reopening an inquiry sends nothing, and undoing a ruling doesn't take back a mail that has yet to go.

### People and old data
- **Staff can't make inquiries,** so a customer who is given a role can no longer open their own screens or lists. Their inquiry stays at the desk, and they may handle it themselves.
- **Nothing is deleted for its age.**
- **What was saved before a feature existed** reads as if that weren't used: a kind counts once, and a list is for Standard account as it starts, and names no kind as filling only one gap.
