# Notes

## Open questions
None.

## Rules that always hold
1. No paper serves as two proofs, and none serves as a proof that the bank doesn't accept it for. No kind serves as more proofs than the customer has papers of it that count.
2. As many of the account's proofs are covered as can be. A customer is never told that something is missing when those papers would cover everything.
3. Whatever is suggested for a gap would fill it, and every kind on the checklist is suggested if one more paper of it would.
4. A customer sees only their own inquiry, choice of account, descriptions and lists.
5. A list that has been sent is never changed or removed, and keeps all that it said, whatever happens to a ruling or to its account.
6. A list says what the customer's documents and the rulings came to when it was sent, and names no gap while a described document awaits a verdict. A new list keeps only the titles that it shows.
7. Only a specialist (or an admin) says what the bank accepts, and each change to a kind or a type of account is recorded with who made it.
8. Only a clerk (or an admin) sends a list.
9. Only a customer says which documents they hold, and which account they want.
10. Nobody is asked for a document's number, and a description that seems to have one isn't saved.
11. A specialist isn't told whose description they're reading, or what that customer has ticked, chosen, asked for or been sent.
12. A customer is mailed at most once that a list is out of date, and no mail names a document or a type of account.
13. Nobody is told that their papers would open an account unless each proof that it needs has a separate paper that it takes.
14. An answer with a gap leaves out no account on offer that the customer's papers would open.
15. A preference makes no difference to the answer of a customer who doesn't hold that kind, or to an answer for another account.
16. Setting, changing or clearing a preference never puts a list out of date, and mails nobody.
17. A form that says that it's saved has left out nothing that was entered in it.
18. An answer or a new list that suggests one kind for several gaps says so if that kind can fill only one.

### Who may see and do what
| Person | Sees | Does |
|-|-|-|
| Visitor | The welcome page | Joins as a customer, or signs in |
| Customer | The checklist, the accounts on offer, and their own inquiry and lists | Chooses an account, ticks and describes documents, and asks for a list |
| Clerk | The rulebook, and the inquiries whose customers have asked for a list | Sends lists, and closes inquiries |
| Specialist | The rulebook, and descriptions without their customers' names | Records what each kind proves and each type of account needs, and rules on descriptions |
| Admin | What clerks and specialists see, and everyone's account | What clerks and specialists do. Invites people, gives roles and disables accounts |

## Other rules
- A type of account has a name, a line that describes it, the proofs that it needs, any kinds that it doesn't take, and whether it's on offer. It always needs identity. Its name and its line have the limits of a kind's name and condition.
- A type isn't saved or added while anything but spaces is left typed among the documents that it doesn't take. That field says to pick a document or clear the text.
- A type may prefer one kind as identity, and starts with none. The kind has to be accepted as identity when it's named. While it isn't, or the account doesn't take it, the preference is kept and does nothing.
- If someone else changes a type's preference or the documents that it doesn't take while a specialist is editing it, that field names what they saved, or says that they left it empty. If both changed it, "Keep mine" and "Use theirs" choose one whole value or the other.
- A customer who holds the preferred kind, ticked or recognized, brings it as identity unless fewer proofs would then be covered. In that case they're answered as if there were no preference. No answer or list mentions a preference.
- A type is never deleted, and no two have names that read alike, by the same test as for kinds.
- There's always a first type. It starts as "Standard account", which needs all three proofs and takes every kind. It can be edited, but never taken off offer.
- A customer starts on the first type, and may choose any that's on offer. If their choice goes off offer, they're told so, and are answered for the first until it returns or they choose again.
- An answer, a list and an inquiry at the desk are for one account, and name it. A proof that it doesn't need takes no paper, and is never counted or called missing. An awaited verdict holds back a list only if that account has a gap.
- A kind that the account doesn't take is neither used nor suggested. The checklist says so, and so does a description that was recognized as it, on its customer's screen and at the desk. It can still be ticked, since another account may take it.
- An answer or a list with a gap names every other type on offer that the papers would fully cover, oldest first, each with what to bring as if it had been chosen. With no gap, it names none. Beside the checklist, the first one's name and its button to switch stay in sight, however long the answer is.
- A kind's ruling says whether separate papers of it each count. That starts off, and is off for kinds that were saved before there was a choice. Of the common documents, it's on for Bank statement and Benefits letter.
- A customer who ticks such a kind can say that they hold one, two or three. That starts at one, and unticking forgets it. They hold the larger of that number and the number of their descriptions that are recognized as the kind.
- While such a kind is ticked, each description that's recognized as it tells its customer that it isn't added to their number, and to include it under "How many separate papers?".
- With the choice off, a kind counts once. The customer's number is kept but can't be changed, and counts again if the choice comes back on.
- Where a kind is used more than once, the answer and the list say that each is a separate paper. The earliest description names the earliest of those proofs, the next names the next, and none names two. Rewording a description doesn't change its place.
- An answer or a list that uses a described document along with any other says that they must be separate papers. So does a list that an earlier release sent.
- If not everything can be covered, identity comes first and then address. Of two kinds that would do, the one that joined the rulebook first is used, even for a second proof. A preferred identity is settled before either, so it can leave a gap in address in place of one in income.
- A kind that the customer already holds is suggested as another one.
- Each gap's suggestions are worked out alone. If two gaps offer to move the same document, the answer and the list say that it can fill only one.
- If a kind that counts once is suggested for more than one gap, by rearranging or not, the answer, the desk and a new list name it, and say that it can fill only one gap however many the customer has. A list keeps the names that it was sent with, which are none for an earlier release's, and they never put it out of date.
- A tick is taken to mean that the document meets its kind's condition, such as being recent. The branch checks that.
- A kind is never deleted, and no two share a name. Names that differ only in case, width, spaces, punctuation or invisible characters count as one. A kind that's taken off the checklist isn't offered or suggested, but still counts for those who hold it.
- The common documents' rulings are examples. Loading them never replaces a ruling. It adds "Basic account", which needs identity and address, unless a type's name reads like that.
- A specialist says that a described document is a known kind or a new one, asks about it, or declines it, and can change that later. Rewording a description takes away its verdict, and is how a customer answers a question. Sending the same words again is refused, unless the specialist already has them.
- A specialist reads any name that a customer writes in a description, and can tell which descriptions are one person's.
- A customer can describe up to ten documents. A description is refused if it has more than four digits in a run of words that have digits. That refuses a date such as 3/4/1990, but "Born 12 March 1990" and 1/2/27 are saved.
- Asking for a list takes at least one tick or description. After that, clerks see the customer's later changes too.
- A list is out of date once a document to bring is no longer held or accepted, fewer papers of a kind count than it says to bring, the description that it points to is removed or no longer counts as that kind, a name or condition on it changes, a gap is covered, or a suggestion would no longer work as written. A newly accepted kind only makes it so if a gap had no suggestions. Whether a gap is covered goes by the preference that its account had when the list was sent.
- It's also out of date once the customer is answered for a different type, its account's name or proofs change, or its account no longer takes a kind that it says to bring or suggests.
- So is a list that names another account, once that's off offer, or what the list says of it would be out of date as a list of its own. An account that the papers would newly open only makes it so if the list has a gap and names no other.
- A list that was sent before there were types is for Standard account as it starts.
- A clerk sees the accounts and the titles that a list will show, and is stopped once if those change before it's sent.
- An inquiry whose list is out of date returns to the desk, unless a clerk has closed it. Only its customer can reopen it.
- A customer is mailed a link when they have a list or a question.
- They're also mailed a link to their newest list when a ruling, a change to a type or a verdict turns it from current to out of date, unless the inquiry is closed or the change was their own. That's decided as the change is made, so reopening an inquiry sends nothing, and undoing a ruling doesn't take back a mail that has yet to go.
- Nothing is deleted for its age.
- Staff can't make inquiries, so a customer who is given a role can no longer open their own screens or lists. Their inquiry stays at the desk, and they may handle it themselves.
