# Notes

## Open questions
- **Should a list that an earlier release sent lose the titles that it doesn't show?** Those lists were saved with the title of every recognized description, and their customer and the clerks are still served them. We leave them, since a sent list is never changed. The alternative is to leave those titles out of replies, or to erase them.

## Rules that always hold
1. No paper serves as two proofs, and none serves as a proof that the bank doesn't accept it for. No kind serves as more proofs than the customer has papers of it that count.
2. As many proofs are covered as can be. A customer is never told that something is missing when those papers would cover everything.
3. Whatever is suggested for a gap would fill it, and every kind on the checklist is suggested if one more paper of it would.
4. A customer sees only their own inquiry, descriptions and lists.
5. A list that has been sent is never changed or removed, and stays readable after a ruling changes.
6. A list says what the customer's documents and the rulings came to when it was sent, and names no gap while a described document awaits a verdict. A new list keeps only the titles that it shows.
7. Only a specialist (or an admin) says what the bank accepts, and each ruling on a kind is recorded with who made it.
8. Only a clerk (or an admin) sends a list.
9. Only a customer says which documents they hold.
10. Nobody is asked for a document's number, and a description that seems to have one isn't saved.
11. A specialist isn't told whose description they're reading, or what that customer has ticked, asked for or been sent.
12. A customer is mailed at most once that a list is out of date, and no mail names a document.

### Who may see and do what
| Person | Sees | Does |
|-|-|-|
| Visitor | The welcome page | Joins as a customer, or signs in |
| Customer | The checklist, and their own inquiry and lists | Ticks and describes documents, and asks for a list |
| Clerk | The rulebook, and the inquiries whose customers have asked for a list | Sends lists, and closes inquiries |
| Specialist | The rulebook, and descriptions without their customers' names | Records what each kind proves, and rules on descriptions |
| Admin | What clerks and specialists see, and everyone's account | What clerks and specialists do. Invites people, gives roles and disables accounts |

## Other rules
- Every account needs all three proofs.
- A kind's ruling says whether separate papers of it each count. That starts off, and is off for kinds that were saved before there was a choice. Of the common documents, it's on for Bank statement and Benefits letter.
- A customer who ticks such a kind can say that they hold one, two or three. That starts at one, and unticking forgets it. They hold the larger of that number and the number of their descriptions that are recognized as the kind.
- With the choice off, a kind counts once. The customer's number is kept but can't be changed, and counts again if the choice comes back on.
- Where a kind is used more than once, the answer and the list say that each is a separate paper. The earliest description names the earliest of those proofs, the next names the next, and none names two. Rewording a description doesn't change its place.
- An answer or a list that uses a described document along with any other says that they must be separate papers. So does a list that an earlier release sent.
- If not everything can be covered, identity comes first and then address. Of two kinds that would do, the one that joined the rulebook first is used, even for a second proof.
- A kind that the customer already holds is suggested as another one.
- Each gap's suggestions are worked out alone. If two gaps offer to move the same document, the answer and the list say that it can fill only one.
- A tick is taken to mean that the document meets its kind's condition, such as being recent. The branch checks that.
- A kind is never deleted, and no two share a name. Names that differ only in case, width, spaces, punctuation or invisible characters count as one. A kind that's taken off the checklist isn't offered or suggested, but still counts for those who hold it.
- The common documents' rulings are examples. Loading them never replaces a ruling.
- A specialist says that a described document is a known kind or a new one, asks about it, or declines it, and can change that later. Rewording a description takes away its verdict, and is how a customer answers a question. Sending the same words again is refused, unless the specialist already has them.
- A specialist reads any name that a customer writes in a description, and can tell which descriptions are one person's.
- A customer can describe up to ten documents. A description is refused if it has more than four digits in a run of words that have digits, which rules out full dates too.
- Asking for a list takes at least one tick or description. After that, clerks see the customer's later changes too.
- A list is out of date once a document to bring is no longer held or accepted, fewer papers of a kind count than it says to bring, the description that it points to is removed or no longer counts as that kind, a name or condition on it changes, a gap is covered, or a suggestion would no longer work as written. A newly accepted kind only makes it so if a gap had no suggestions.
- A clerk sees the titles that a list will show, and is stopped once if those change before it's sent.
- An inquiry whose list is out of date returns to the desk, unless a clerk has closed it. Only its customer can reopen it.
- A customer is mailed a link when they have a list or a question.
- They're also mailed a link to their newest list when a ruling or a verdict turns it from current to out of date, unless the inquiry is closed or the change was their own. That's decided as the change is made, so reopening an inquiry sends nothing, and undoing a ruling doesn't take back a mail that has yet to go.
- Nothing is deleted for its age.
- Staff can't make inquiries, so a customer who is given a role can no longer open their own screens or lists. Their inquiry stays at the desk, and they may handle it themselves.
