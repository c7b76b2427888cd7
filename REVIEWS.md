# Reviews

## 2027-01-09, at d274f21
No wrong answer, lost data, leak or panic was found. There are two small bugs, both in what staff are shown. Each case below starts from the common documents.

### What was tried
- 10,000 random changes on the built server, to ticks, counts, choices, verdicts, rulings, types and preferences, with 1,620 lists sent. Every answer, tie, suggestion and other account matched a brute-force model. Every current list was safe to follow, no preference lapsed one, and just the expected number of lapses were mailed. Killing and restarting the server changed nothing.
- A stranger and each wrong role, a repeated call, four sends of one list at once, 15 descriptions at once, odd text, and odd pages of the desk.
- 500 kinds, 100 types and 150 inquiries, with one customer ticking all 500. No call that was timed took over 25 ms.
- In Chromium: two specialists in one form, reloading while typing, a slow or absent network, double clicks, Back and Forward between customers, a description removed while it's being ruled on, a mailed link, and the Switch button in several states.

### Bugs
**1. When two people change a preference, the second is shown an id in place of the document's name.**
- Input: Sam opens Standard account and picks National ID card as its preference. Before he saves, Sue saves Residence permit. Sam presses "Save the change".
- Right answer: he's told that it changed to "Residence permit", since he's being asked to choose between that and his own.
- What it did: it said `This changed to “066499cee8dc0a2c9116f90016296d1a” while you were editing.`, beside "Keep mine" and "Use theirs". Both buttons work, and the history has the name.

**2. At the desk, a recognized description doesn't say that the account doesn't take it.**
- Input: Bo ticks Passport and asks for a list. His "Blue card" is recognized as Residence permit, and Standard account is set not to take that kind. A clerk opens his inquiry.
- Right answer: the description says "This account doesn't take it", as it does on Bo's own screen. NOTES.md has "The checklist says so, and so does a description that was recognized as it."
- What it did: it said "Counts as: Residence permit", with the badges Identity and Address, beside an answer in which address is missing. The diagram above it is right, and so is the list.

### For the owner to decide
README.md or NOTES.md names each of these gaps. Each was tried, and could hurt someone. The worst come first.
1. **Two separate papers can count as one.** A customer ticks Passport and one Bank statement, and describes a statement from a second bank, which is recognized as Bank statement. They're told that income is missing, and to find "Another Bank statement". They followed the form, which says not to describe what's ticked. It goes the same way if they describe the first, and tick the one that they then find. Only choosing "Two" helps, and nothing tells them so.
2. **One paper can count as two.** A customer ticks Residence permit and Payslip, and describes the same permit, which is recognized as National ID card. All three proofs are called covered, with only a warning that the papers must be separate.
3. **A list can offer one kind for two gaps when it can fill only one.** With just a passport, Tax notice and Employment contract are each suggested for both address and income, and "Each gap needs a document of its own". Someone who finds two tax notices has done as the list says, but that kind counts once, so income is still missing.
4. **A list can lapse with no mail.** A specialist edits the condition of a kind on a list and puts it back, so its customer is mailed and finds the list current. That kind then stops being accepted, and there's no second mail, though the inquiry does return to the desk. A customer whose inquiry is closed gets neither, and may take a printout to the branch.
5. **Some numbers and full dates are saved.** "No. ABCDE1234F", "Born 12 March 1990" and "expires 1/2/27" all are, though NOTES.md says that the check "rules out full dates too". "W-2 2024" and "P60 2023/24" are refused.
6. **The preferred document isn't always the identity.** With Residence permit preferred, someone with a passport, a permit and a payslip brings the passport as identity. That's the open question in NOTES.md.
7. **A current list and today's answer can name different gaps.** Add Work permit, accepted as identity and income. Someone with that and a residence permit is sent a list that lacks income. Once Residence permit is preferred, their answer lacks address, and the list is still current.
8. **A customer who is made a clerk** can't open their own lists as a customer, and can send themselves a new one.
9. **The Switch button can still be out of sight** at 1280 by 800. A second account's needs the panel to be scrolled. With two questions from the specialist at the top of the page, the first one's is cut off until the page is scrolled.
10. **The oldest lists keep a title that they don't show.** In test/old_data, Cy removes "Child benefit letter", and the desk is still served that title.

## 2027-01-09, a second look, at f74fca6
This went where the review above didn't. There's one new bug, in a specialist's form. The code is the same, so the two bugs above still stand. Each case starts from the common documents.

### What was tried
- **Mail, through an SMTP relay:** full and unknown mailboxes among good ones, and addresses in other scripts. A bad address held up nobody, and a full mailbox got its mail five minutes later.
- **10,000 customers,** of whom 8,335 had a list. The desk took 66 ms, and a ruling that lapsed every list took 107 ms. The server was killed after 655 of those mails, and each customer still got just one.
- **Accounts:** inviting a member, inviting twice, joining while invited, withdrawing, resetting a password, two admins demoting each other at once, demoting or disabling a clerk whose screen is open, and Back after signing out.
- **The store:** a second server on the same folder, and a file cut short. The server refused to start on either.
- **In Chromium:** printing a list of two pages, in dark mode and after a session has ended; windows from 320 pixels wide; markup in names; ticks and choices whose requests are late or whose replies are lost; a description's number used again under an open form; two clerks on one inquiry; and each picker, with text that's typed and not picked. Only a very long word with no break spilled off a screen.

### Bug
**A document that's typed under "Documents that it doesn't take" is dropped, though the form says that it's saved.**
- Input: Sam opens Standard account, types "Payslip" in that field, and clicks "Save the change" without picking it from the list.
- Right answer: the account stops taking payslips, or he's stopped and told to pick one. The preference field just below saves a name that's typed in full, and "It counts as" says "Choose one of the options."
- What it did: it said "The change is saved.", and the field still read "Payslip", but the account still took every kind. Bo, with Passport, Utility bill and Payslip, was told "Your papers will do", with the payslip as income. The only signs are that the name isn't drawn as a chip, and isn't in the history. "Add a type" drops it too. Pressing Enter or clicking the option first works.

### For the owner to decide
Each of these was seen, and an owner could have wanted it. None is in the list above.
1. **Unticking a kind that's off the checklist can't be undone.** A customer has Passport, Utility bill and Scholarship letter, and the letter is taken off the checklist. Its box looks like any other, but one click removes it with no warning, and income is missing. They have to describe it, and wait for a verdict.
2. **The check for numbers refuses more honest words than README.md suggests.** The form asks whether a document shows an amount, but refuses "It shows 850.00 a month". It refuses "Issued in 2023. 2 pages, with my photo." too. In a language with no spaces, a whole sentence counts as one word, so "从2019年到2024年的租房合同" is refused, while "From 2019 to 2024" is saved.
3. **Two specialists can't both add a kind that an account doesn't take.** Sam adds Student card while Sue saves Tax notice. He's told only "This changed while you were editing.", and "Keep mine" makes the account take tax notices again. Her change does show in the history beside the form.
4. **The desk isn't told when a customer can't be reached.** A disabled customer's inquiry looks like any other, and the clerk is told "The list has been sent". The mails for that list and for an earlier lapse are dropped, and don't go once the account is enabled again. A mail that the relay refuses for good is only noted in the server's log.
