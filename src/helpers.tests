// The helpers that scenes share. `play`, which starts a scene, is in main.tests.
//
// `Server.FILE.NAME(…)` makes the call that the page would. A client's `send` sends it and returns
// the result, or fails as it would on the page. `post_call` returns the whole reply.
import calls { Edit, Seen }
import test_tabs { BrowserTab, css }
import extra/data_table { Query }
import server/scenarios {
  Checkpoint, Reply, TestClient, anonymous, as_user, becomes_true, checkpoint, last_as_reply, wait,
}
import ../share/account_types { AccountType }
import ../share/papers { Accepted, Kind, PaperCount, Remark }
import ../share/unlisted { Wording }
import ./account
import ./descriptions { Described }
import ./desk
import ./inquiry
import ./lists { Proposal }
import ./offers
import ./people
import ./referrals { Referral }
import ./reset
import ./roles { Role }
import ./rulebook
import ./standing { Tray }

// ## People

pub fn joined(name: Str) -> TestClient {
  since = checkpoint()
  _ = post_join(name, none)
  as_user(name).with_login(post_join(name, mailed_code(name, since)))
}

pub fn post_join(name: Str, code: Text?) -> Reply {
  anonymous().post_call(Server.account.join(name, "{name}@example.com", "a-password", code))
}

// The settings in `play` add an admin, who is `signed_in("admin")`.
pub fn signed_in(name: Str) -> TestClient {
  signing_in = Server.account.sign_in("{name}@example.com", "a-password")
  as_user(name).with_login(anonymous().post_call(signing_in))
}

// Returns someone whom the admin has invited, and their account's id.
pub fn invited(name: Str, role: Role = :customer) -> (TestClient, Text) {
  (admin, since) = (signed_in("admin"), checkpoint())
  admin.send(Server.people.invite(name, "{name}@example.com", role))
  anonymous().send(Server.reset.set_password(mailed_code(name, since), "a-password"))
  (signed_in(name), id_of(admin, name))
}

pub fn id_of(staff: TestClient, name: Str) -> Text {
  everyone = staff.send(Server.people.list())
  copy (everyone.first_where(it => it.email == "{name}@example.com") else panic("not listed")).id
}

pub fn clerk(name: Str = "cleo") -> TestClient { invited(name, :clerk).0 }

pub fn join_by_form(tab: BrowserTab, name: Str) {
  tab.click("Start an inquiry")
  tab.type("Email", "{name}@example.com")
  tab.type("Name", name)
  tab.type("Password", "a-password")
  since = checkpoint()
  tab.click("Join")
  tab.type("Code", mailed_code(name, since))
  tab.click("Join")
}

pub fn sign_in_by_form(tab: BrowserTab, name: Str, password: Str) {
  tab.type("Email", "{name}@example.com")
  tab.type("Password", password)
  tab.click("Sign in")
}

// ## The rulebook

// Returns a specialist, who has filled the rulebook with the common kinds.
pub fn open_rulebook() -> TestClient {
  (sam, _) = invited("sam", :specialist)
  sam.send(Server.rulebook.add_common())
  sam
}

// Returns the specialist.
pub fn rulebook_preferring_permit() -> TestClient {
  sam = open_rulebook()
  prefer(sam, "Standard account", "Residence permit")
  sam
}

pub fn kind_id(staff: TestClient, name: Str) -> Text {
  found = staff.send(Server.rulebook.entries()).first_where(entry => entry.kind.name == name)
  copy (found else panic("it isn't in the rulebook")).id
}

pub fn change_kind(specialist: TestClient, name: Str, make_edit: fn(edit Kind)) {
  id = kind_id(specialist, name)
  saved = specialist.send(Server.rulebook.entry(id)).kind
  var edited = copy saved
  make_edit(edit edited)
  _ = specialist.send(Server.rulebook.change(id, Edit.of(saved, edited)))
}

pub const savings = AccountType {
  name: "Savings account",
  needs: Accepted { identity: true, income: true },
}

pub const prepaid = AccountType { name: "Prepaid account" }

pub fn type_id(staff: TestClient, name: Str) -> Text {
  found = staff.send(Server.offers.entries()).first_where(entry => entry.account_type.name == name)
  copy (found else panic("it isn't in the rulebook")).id
}

pub fn change_type(specialist: TestClient, name: Str, make_edit: fn(edit AccountType)) {
  id = type_id(specialist, name)
  saved = specialist.send(Server.offers.entry(id)).account_type
  var edited = copy saved
  make_edit(edit edited)
  _ = specialist.send(Server.offers.change(id, Edit.of(saved, edited)))
}

pub fn prefer(specialist: TestClient, type_name: Str, kind_name: Text?) {
  id = kind_name.map(name => kind_id(specialist, name))
  change_type(specialist, type_name, it => it.preferred_id = id)
}

// The account then takes every kind but these.
pub fn set_not_taken(specialist: TestClient, type_name: Str, kind_names: [Str]) {
  ids = Set.of(kind_names.map(name => kind_id(specialist, name)))
  change_type(specialist, type_name, it => it.not_taken = ids)
}

// ## A customer's inquiry

pub const complete_set: [Str] = ["Passport", "Utility bill", "Payslip"]

pub const hostel_letter = "Letter from a hostel or shelter"

// A new customer, who has ticked these.
pub fn holding(name: Str, kind_names: [Str]) -> TestClient {
  customer = joined(name)
  set_ticks(customer, kind_names)
  customer
}

// A new customer, who has ticked these and asked for a list.
pub fn asking(name: Str, kind_names: [Str]) -> TestClient {
  customer = holding(name, kind_names)
  customer.send(Server.inquiry.ask_for_list())
  customer
}

pub fn set_ticks(customer: TestClient, names: [Str], is_ticked: Bool = true) {
  for item in customer.send(Server.inquiry.mine()).checklist {
    if names.has(item.kind.name) { customer.send(Server.inquiry.tick(item.id, is_ticked)) }
  }
}

pub fn say_how_many(customer: TestClient, name: Str, count: PaperCount) {
  for item in customer.send(Server.inquiry.mine()).checklist {
    if item.kind.name == name { customer.send(Server.inquiry.set_count(item.id, count)) }
  }
}

pub fn choose_account(customer: TestClient, name: Str) {
  found =
    customer.send(Server.inquiry.mine()).offers.first_where(it => it.account_type.name == name)
  customer.send(Server.inquiry.choose((found else panic("it isn't on offer")).id))
}

// The kind that today's answer gives for identity, address and income.
pub fn to_bring(customer: TestClient) -> List<Text> {
  advice = customer.send(Server.inquiry.mine()).advice
  papers.Proof.all.map(proof => if advice.get(proof) is :bring(paper) {
    paper.name
  } else {
    "Missing"
  })
}

// ## Descriptions

pub fn describe(customer: TestClient, title: Str) {
  customer.send(Server.descriptions.add(Wording { title, details: "From the town hall." }))
}

pub fn described_by(customer: TestClient) -> List<Described> {
  customer.send(Server.inquiry.mine()).descriptions
}

// The description that has waited longest, as a specialist sees it.
pub fn next_referral(specialist: TestClient, search: Str = "") -> Seen<Referral> {
  row = copy specialist.send(Server.referrals.list(:waiting, Query { search })).page.rows[0]
  Seen.of(specialist.send(Server.referrals.one(row.customer_id, row.number)))
}

pub fn recognize_next(specialist: TestClient, kind_name: Str) {
  id = kind_id(specialist, kind_name)
  specialist.send(Server.referrals.recognize(next_referral(specialist), id))
}

// Describes a document with each title, and has it recognized as this kind.
pub fn describe_as(customer: TestClient, specialist: TestClient, kind_name: Str, titles: [Str]) {
  for title in titles {
    describe(customer, title)
    recognize_next(specialist, kind_name)
  }
}

pub const two_letters: [Str] = ["Housing benefit letter", "Child benefit letter"]

// ## The desk and its lists

// How many inquiries are to send, awaiting a ruling, sent and closed.
pub fn tray_counts(clerk: TestClient) -> List<Int> {
  clerk.send(Server.desk.list(:to_send, Query {})).counts
}

pub fn customer_id(clerk: TestClient, name: Str) -> Text {
  rows = Tray.all.flat_map(tray => clerk.send(Server.desk.list(tray, Query {})).page.rows)
  copy (rows.first_where(row => row.name == name) else panic("they haven't asked")).customer_id
}

// What this clerk would see on opening the customer's inquiry now.
pub fn proposal_for(clerk: TestClient, name: Str) -> Seen<Proposal> {
  Seen.of(clerk.send(Server.desk.one(customer_id(clerk, name))).proposal)
}

pub fn send_list(clerk: TestClient, name: Str, note: Remark = "") {
  clerk.send(Server.lists.send(proposal_for(clerk, name), note))
}

pub fn close(cleo: TestClient, name: Str) {
  ticket = cleo.send(Server.desk.one(customer_id(cleo, name))).ticket
  cleo.send(Server.desk.close(Seen.of(ticket)))
}

// Whether their newest list is.
pub fn is_current(customer: TestClient) -> Bool {
  not customer.send(Server.lists.mine()).is_out_of_date
}

// ## Reading a screen

// What the screen says for each proof that the account needs.
pub fn outcomes(tab: BrowserTab) -> List<Text> {
  tab.texts(css(":not(.its-papers) > .answers .outcome"))
}

// Each other account that the screen names, followed by its proofs and what to bring for them.
pub fn also_opened(tab: BrowserTab) -> List<Text> {
  tab.texts(css(".other-account h3, .other-account .outcome"))
    .map(line => line.replace("Your papers would open ", ""))
}

// The customer's answer, the clerk's copy of it, and the list that the clerk then sends.
pub fn answers_and_list(customer: TestClient, name: Str) -> List<BrowserTab> {
  cleo = clerk()
  send_list(cleo, name)
  [
    customer.open_tab("/inquiry"),
    cleo.open_tab("/desk/{customer_id(cleo, name)}"),
    customer.open_tab("/lists"),
  ]
}

// ## Mail

// Returns the code in the newest mail to them, which starts with that or with a link that ends in
// it.
pub fn mailed_code(name: Str, since: Checkpoint) -> Text {
  to_them: Text = "MAIL {name.lower_ascii()}@example.com"
  expect becomes_true(20s, () => not since.outgoing_calls(to_them).is_empty())
  line = copy last_as_reply(since.outgoing_calls(to_them)).body.lines()[0]
  Text(line.cut('#').1 else line)
}

// The number of the list in each mail that has told this customer of a lapse.
pub fn lapses_mailed(since: Checkpoint, name: Str) -> List<Int> {
  since.outgoing_calls("MAIL {name}@example.com").filter_map(sent => {
    body = copy last_as_reply([sent]).body
    body.cut_text("/lists?number=").1?.trim().to_int()
  })
}

// The same, once any that are on their way have come.
pub fn all_mailed(since: Checkpoint, name: Str) -> List<Int> {
  wait(10s)
  lapses_mailed(since, name)
}
