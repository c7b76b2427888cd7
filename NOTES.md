# Notes

## Open questions
- **Does every account need all three proofs?** The brief names identity, address and income, and one kind of account. So all three are required, one document for each.
- **Can two documents of one kind be two proofs?** A customer ticks kinds, and we can't tell two bank statements from one. So a kind counts once, even if it's both ticked and described.
- **May a list name a gap while the specialist is still looking at a document?** That document might fill the gap, so we say no. A list with no gaps may go at once.
- **How long is an inquiry kept?** The brief doesn't say, so nothing is deleted, apart from a description that its customer takes back.

## Rules that always hold
1. No document serves as two proofs, and none serves as a proof that the bank doesn't accept it for.
2. As many proofs are covered as can be. A customer is never told that something is missing when another assignment would cover everything.
3. Whatever is suggested for a gap would fill it, and every kind on the checklist that would fill it is suggested.
4. A customer sees only their own inquiry, descriptions and lists.
5. A list that has been sent is never changed or removed, and stays readable after a ruling changes.
6. A list says what the customer's documents and the rulings came to when it was sent.
7. Only a specialist says what the bank accepts, and each ruling on a kind is recorded with who made it.
8. Only a clerk sends a list.
9. Only a customer says which documents they hold.
10. Nobody is asked for a document's number, and a description that seems to have one isn't saved.

### Who may see and do what
| Person | Sees | Does |
|-|-|-|
| Visitor | The welcome page | Joins as a customer, or signs in |
| Customer | The checklist, and their own inquiry and lists | Ticks and describes documents, and asks for a list |
| Clerk | The rulebook, and the inquiries whose customers have asked for a list | Sends lists, and closes inquiries |
| Specialist | The rulebook, and descriptions without their customers' names | Records what each kind proves, and rules on descriptions |
| Admin | What clerks and specialists see, and everyone's account | What clerks and specialists do. Invites people, gives roles and disables accounts |
