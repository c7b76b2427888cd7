# Notes

## Open questions
- **Does every account need all three proofs?** The brief names identity, address and income, and one kind of account. So all three are required, one document for each.
- **Can two documents of one kind be two proofs?** A customer ticks kinds, and we can't tell two bank statements from one. So a kind counts once, even if it's both ticked and described. Someone with a passport and statements from two banks is therefore told that income is missing. The alternative is to let the specialist mark a description as a separate document.
- **Who should notice that one paper has been entered as two kinds?** If a customer ticks "Residence permit", describes the same card, and the specialist recognizes it as another kind, it serves as two proofs. The specialist can't see the ticks, so only a clerk or the branch can notice. The alternative is to show the specialist the ticks, or to ask the customer.
- **May a list name a gap while the specialist is still looking at a document?** That document might fill the gap, so we say no. A list with no gaps may go at once.
- **How long is an inquiry kept?** The brief doesn't say, so nothing is deleted, apart from a description that its customer takes back. If that had been recognized, its title stays in the data of any list that was sent meanwhile, even one that doesn't show it.
- **Should a customer be mailed when their list goes out of date?** They're only warned on the site, and mailed when a new list is sent. That never happens if the inquiry is closed, or is held back by a question that they don't answer. So they may take an old printout to the branch.
- **How hard should we look for a number?** The test below lets through a number with few digits, such as ABCDE1234F, or with words between its groups. It refuses "W-2 2024" and "P60 2023/24". The alternative is to let a specialist erase one, since any stricter test refuses more honest words.
- **Must a description be untraceable?** Its address has its customer's id, which is the same for all of theirs and encodes when they joined. So a name in one description gives away the rest, and an admin can look the id up. The alternative is an id for each description, but a specialist then couldn't spot one paper described twice.
- **May staff handle an inquiry that they made as a customer?** Today a customer who is made a clerk can send themselves a list, and a specialist can rule on their own descriptions. The alternative is to refuse that, or to refuse a role to anyone who has an inquiry.

## Rules that always hold
1. No document serves as two proofs, and none serves as a proof that the bank doesn't accept it for.
2. As many proofs are covered as can be. A customer is never told that something is missing when another assignment would cover everything.
3. Whatever is suggested for a gap would fill it, and every kind on the checklist that would fill it is suggested.
4. A customer sees only their own inquiry, descriptions and lists.
5. A list that has been sent is never changed or removed, and stays readable after a ruling changes.
6. A list says what the customer's documents and the rulings came to when it was sent, and names no gap while a described document awaits a verdict.
7. Only a specialist (or an admin) says what the bank accepts, and each ruling on a kind is recorded with who made it.
8. Only a clerk (or an admin) sends a list.
9. Only a customer says which documents they hold.
10. Nobody is asked for a document's number, and a description that seems to have one isn't saved.
11. A specialist isn't told whose description they're reading, or what that customer has ticked, asked for or been sent.

### Who may see and do what
| Person | Sees | Does |
|-|-|-|
| Visitor | The welcome page | Joins as a customer, or signs in |
| Customer | The checklist, and their own inquiry and lists | Ticks and describes documents, and asks for a list |
| Clerk | The rulebook, and the inquiries whose customers have asked for a list | Sends lists, and closes inquiries |
| Specialist | The rulebook, and descriptions without their customers' names | Records what each kind proves, and rules on descriptions |
| Admin | What clerks and specialists see, and everyone's account | What clerks and specialists do. Invites people, gives roles and disables accounts |

## Other rules
- If not everything can be covered, identity comes first and then address. Of two kinds that would do, the one that joined the rulebook first is used.
- Each gap's suggestions are worked out alone. If two gaps offer to move the same document, the answer and the list say that it can fill only one.
- A tick is taken to mean that the document meets its kind's condition, such as being recent. The branch checks that.
- A kind is never deleted, and no two share a name. Names that differ only in case, width, spaces, punctuation or invisible characters count as one. A kind that's taken off the checklist isn't offered or suggested, but still counts for those who hold it.
- The common documents' rulings are examples. Loading them never replaces a ruling.
- A specialist says that a described document is a known kind or a new one, asks about it, or declines it, and can change that later. Rewording a description takes away its verdict, and is how a customer answers a question. Sending the same words again is refused, unless the specialist already has them.
- A specialist reads any name that a customer writes in a description.
- A customer can describe up to ten documents. A description is refused if it has more than four digits in a run of words that have digits, which rules out full dates too.
- Asking for a list takes at least one tick or description. After that, clerks see the customer's later changes too.
- A list is out of date once a document to bring is no longer held or accepted, the description that it points to is removed or no longer counts as that kind, a name or condition on it changes, a gap is covered, or a suggestion would no longer work as written. A newly accepted kind only makes it so if a gap had no suggestions.
- An inquiry whose list is out of date returns to the desk, unless a clerk has closed it. Only its customer can reopen it.
- A customer is mailed a link when they have a list or a question. The mail names no document.
- Staff can't make inquiries, so a customer who is given a role can no longer open their own screens or lists. Their inquiry stays at the desk.
