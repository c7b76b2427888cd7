import tasks
import test_tabs { BrowserTab, css }
import server/scenarios { TestClient, kill, start, wait }
import ../share/account_types { standard_account }
import ../share/papers { Accepted, Proof }
import ./helpers {
  change_kind, change_type, clerk, complete_set, holding, invited, joined, kind_id, open_rulebook,
  outcomes, prefer, savings, set_not_taken, type_id,
}
import ./main { play }
import ./rulebook

with scenarios

fn type_names(staff: TestClient) -> List<Text> {
  staff.send(Server.offers.entries()).map(entry => Text(entry.account_type.name))
}

test "an empty rulebook has Standard account, which needs every proof and takes every kind" {
  play(() => {
    [first] = clerk().send(Server.offers.entries()) else never
    AccountType { name, needs, not_taken, is_on_offer, .. } = first.account_type
    expect name == "Standard account" and needs.proofs() == Proof.all
    expect not_taken.is_empty() and is_on_offer
  })
}

test "the common documents come with Basic account, unless a type has that name" {
  play(() => {
    sam = open_rulebook()
    expect type_names(sam) == ["Standard account", "Basic account"]
    expect sam.send(Server.offers.entries())[1].account_type.needs.proofs()
      == [Proof.identity, :address]

    change_type(sam, "Basic account", it => it.name = "Starter account")
    change_type(sam, each("Standard account", "Starter account"), it => it.name = "BASIC account")
    before = sam.send(Server.offers.entries())
    sam.send(Server.rulebook.add_common())
    expect sam.send(Server.offers.entries()) == before
  })
}

test "each change is recorded with who made it, and the first type stays first" {
  play(() => {
    (sam, (sue, _)) = (open_rulebook(), invited("sue", :admin))
    _ = sam.send(Server.offers.add(savings))
    change_type(sam, "Standard account", it => it.name = "Full account")
    change_type(sue, "Full account", it => it.needs = Accepted { identity: true })
    change_type(sam, "Full account", _ => {})
    kill()
    start([])
    expect type_names(sam) == ["Full account", "Basic account", "Savings account"]
    expect clerk()
        .send(Server.offers.entry(first_type_id)).history
        .map(it => "{it.specialist}: {it.account_type.needs.proofs().size}")
      == ["sue: 1", "sam: 3"]
  })
}

test "a type is refused if its name is taken, it needs no identity, or it's the first and off offer" {
  play(() => {
    sam = open_rulebook()
    before = sam.send(Server.offers.entries())
    in_use = "The rulebook already has a type of account with that name."
    for name in ["basic  ACCOUNT", "Standard-account"] {
      expect sam.send(Server.offers.add(AccountType { name })) fails e and e.message == in_use
    }

    expect change_type(sam, "Standard account", it => it.name = "basic  ACCOUNT") fails e
      and e.message == in_use
    expect change_type(sam, "Standard account", it => it.is_on_offer = false) fails e
      and e.message == "The first type of account is always on offer."
    expect change_type(sam, "Basic account", it => it.not_taken.add("made up")) fails e
      and e.message == "That kind of document isn't in the rulebook."

    // No page could send this, since its type can't hold it.
    body = `{"account_type": {"name": "Nameless", "needs": {"address": true}}}`
    reply = sam.with_header("idempotency-key", "nameless").post("/_calls/offers/add", body)
    expect reply.status() == 400 and reply.contains("Every account needs proof of identity.")
    expect sam.send(Server.offers.entries()) == before
  })
}

test "neither a clerk nor a customer can change a type" {
  play(() => {
    (sam, outsider) = (open_rulebook(), if each(true, false) { clerk() } else { joined("ann") })
    before = sam.send(Server.offers.entries())
    refusal = "Only a specialist can rule on documents."
    expect outsider.send(Server.offers.add(savings)) fails e and e.message == refusal
    expect outsider.send(
      Server.offers.change(first_type_id, Edit.of(standard_account, savings))
    ) fails e and e.message == refusal
    expect sam.send(Server.offers.entries()) == before
  })
}

test "of three specialists who add one name or edit one type at once, one succeeds" {
  play(() => {
    staff = ["al", "bo", "cy"].map(name => invited(name, :specialist).0)
    added = tasks.map_index(3, i => staff[i].post_call(Server.offers.add(savings)))
    changed = tasks.map_index(3, i => {
      renamed = AccountType { ..standard_account, name: "Account {i}" }
      staff[i].post_call(Server.offers.change(first_type_id, Edit.of(standard_account, renamed)))
    })

    for replies in [added, changed] { expect replies.count(reply => reply.status() == 200) == 1 }
    expect type_names(staff[0]).size == 2
  })
}

// ## The screens

const not_taken_field = "Documents that it doesn't take, if any"

fn pick_not_taken(tab: BrowserTab, name: Str) {
  tab.type(not_taken_field, name)
  tab.click(css("[role=option]", text: name))
}

test "a specialist adds a type and changes it, and both are shown" with test_tabs {
  play(() => {
    sam = open_rulebook()
    tab = sam.open_tab("/rulebook")
    tab.click("Types of account")
    tab.click("Add a type")
    expect tab.is_checked("Identity") and tab.is_disabled("Identity")
    tab.type("Name", "basic account")
    tab.type("A line that describes it", "For putting money by.")
    tab.click("Income")
    for name in ["Tax notice", "Payslip"] { pick_not_taken(tab, name) }
    tab.click("Add to the rulebook")
    expect tab.is_visible("The rulebook already has a type of account with that name.")
    tab.type("Name", "Savings account")
    tab.click("Add to the rulebook")
    expect tab.texts(css("tbody a")) == ["Standard account", "Basic account", "Savings account"]
    expect tab.texts(css("tbody td"))[11..]
      == ["For putting money by.", "Identity Income", "Payslip, Tax notice", ""]

    tab.click("Savings account")
    tab.click(css(".chip:first-child .chip-remove"))
    tab.click("Address")
    tab.click("Offer it to customers")
    tab.click("Save the change")
    expect tab.texts(css(".history .badge"))
      == ["Identity", "Address", "Income", "Identity", "Income"]
    expect tab.texts(css(".history p")) == [
      "For putting money by.",
      "Doesn't take: Tax notice",
      "Off offer",
      "For putting money by.",
      "Doesn't take: Payslip, Tax notice",
    ]
    expect tab.texts(css(".history small")).all(line => line.starts_with("sam, Mar 1, 2027"))
    tab.click(css(".back a"))
    expect tab.texts(css("tbody td"))[10] == "Savings account Off offer"
  })
}

test "a clerk reads the types, and the first one's history goes back to how it started"
    with test_tabs {
  play(() => {
    sam = open_rulebook()
    expect not sam.open_tab("/rulebook/types/{first_type_id}").is_visible("Offer it to customers")
    payslip = kind_id(sam, "Payslip")
    change_type(sam, "Standard account", it => {
      it.name = "Full account"
      it.not_taken.add(payslip)
    })

    tab = clerk().open_tab("/rulebook?part=types")
    expect not tab.is_visible("Add a type")
    tab.click("Full account")
    [changed, started] = tab.texts(css(".history li")) else never
    expect changed.contains("Doesn't take: Payslip") and not started.contains("Payslip")
    expect started.contains("Then called “Standard account”") and started.ends_with("As it started")
    expect not tab.is_visible("Save the change")
  })
}

fn expect_told_to_pick(tab: BrowserTab) {
  expect tab.texts(css(".field-error")) == ["Pick a document from the list, or clear this text."]
  expect tab.is_focused(not_taken_field) and tab.count(css(".toast")) == 0
}

test "a change isn't saved while a document's name is typed and not picked" with test_tabs {
  play(() => {
    (sam, bo) = (open_rulebook(), holding("bo", complete_set))
    tab = sam.open_tab("/rulebook/types/{first_type_id}")
    tab.type("A line that describes it", "Reworded.")
    tab.type(not_taken_field, "Payslip")
    tab.click("Save the change")
    expect_told_to_pick(tab)
    expect sam.send(Server.offers.entry(first_type_id)).history.is_empty()

    pick_not_taken(tab, "Payslip")
    tab.click("Save the change")
    expect tab.is_visible("The change is saved.")
    expect tab.texts(css(".history li:first-child p")) == ["Reworded.", "Doesn't take: Payslip"]
    expect outcomes(bo.open_tab("/")) == ["Passport", "Utility bill", "Missing"]
  })
}

test "a type isn't added until only spaces are left after the documents that were picked"
    with test_tabs {
  play(() => {
    sam = open_rulebook()
    tab = sam.open_tab("/rulebook/types/new")
    tab.type("Name", "Savings account")
    pick_not_taken(tab, "Tax notice")
    tab.type(not_taken_field, "Pay")
    tab.click("Add to the rulebook")
    expect_told_to_pick(tab)
    expect type_names(sam).size == 2

    tab.type(not_taken_field, each("", "  ", "\u{a0}\u{3000}"))
    tab.click("Add to the rulebook")
    [_, _, added] = sam.send(Server.offers.entries()) else never
    expect added.account_type.name == "Savings account"
    expect added.account_type.not_taken == Set.of([kind_id(sam, "Tax notice")])
  })
}

// ## Preferring a document as identity

fn preferences(staff: TestClient) -> List<Text?> {
  staff.send(Server.offers.entries()).map(entry => entry.account_type.preferred_id)
}

test "only a specialist can name a preference, and only for a kind that's accepted as identity" {
  play(() => {
    sam = open_rulebook()
    expect preferences(sam) == [none, none]
    prefer(sam, "Standard account", "Residence permit")
    before = (preferences(sam), sam.send(Server.offers.entry(first_type_id)))
    saved = copy before.1.account_type
    for (id, refusal) in [
      (kind_id(sam, "Utility bill"), "That kind of document isn't accepted as identity."),
      ("made up", "That kind of document isn't in the rulebook."),
    ] {
      expect change_type(sam, "Standard account", it => it.preferred_id = id) fails e
        and e.message == refusal
      expect sam.send(Server.offers.add(AccountType { ..savings, preferred_id: id })) fails e
        and e.message == refusal
    }

    edited = AccountType { ..saved, preferred_id: kind_id(sam, "Passport") }
    for outsider in [clerk(), joined("ann")] {
      expect outsider.send(Server.offers.change(first_type_id, Edit.of(saved, edited))) fails e
        and e.message == "Only a specialist can rule on documents."
    }

    expect (preferences(sam), sam.send(Server.offers.entry(first_type_id))) == before
  })
}

const preferred_field = "Document that it prefers as identity, if any"

test "a preference is set, changed and cleared in the form, and each is in the history"
    with test_tabs {
  play(() => {
    (sam, (sue, _)) = (open_rulebook(), invited("sue", :admin))
    tab = sam.open_tab("/rulebook/types/new")
    tab.type("Name", "Savings account")
    tab.type(preferred_field, "card")
    expect tab.texts(css("[role=option]")) == ["National ID card"]
    tab.click(css("[role=option]"))
    tab.click("Add to the rulebook")
    expect tab.texts(css("tbody td")).chunks(5).map(cells => cells[4])
      == ["", "", "National ID card"]

    sues_tab = sue.open_tab("/rulebook/types/{type_id(sue, "Savings account")}")
    expect sues_tab.value(preferred_field) == "National ID card"
    for name in ["Utility bill", "Residence permit", ""] {
      sues_tab.type(preferred_field, name)
      sues_tab.click("Save the change")
      expect sues_tab.screen().contains("Choose a document that's accepted as identity")
        == (name == "Utility bill")
    }

    expect sues_tab.texts(css(".history li")).map(line => line.cut(',').0) == [
      "Identity sue",
      "Identity Prefers as identity: Residence permit sue",
      "Identity Prefers as identity: National ID card sam",
    ]
    expect preferences(sam) == [none, none, none]
  })
}

test "a type keeps a preference that's no longer accepted as identity, and can still be edited"
    with test_tabs {
  play(() => {
    sam = open_rulebook()
    prefer(sam, "Standard account", "Residence permit")
    change_kind(sam, "Residence permit", kind => kind.accepted.identity = false)
    tab = sam.open_tab("/rulebook/types/{first_type_id}")
    expect tab.value(preferred_field) == "Residence permit"
    tab.focus(preferred_field)
    tab.type("A line that describes it", "Reworded.")
    tab.click("Save the change")
    expect tab.texts(css(".history li:first-child p"))
      == ["Reworded.", "Prefers as identity: Residence permit"]

    // It can't be named afresh, for this type or another.
    expect prefer(sam, "Basic account", "Residence permit") fails e and e.kind is :invalid
    prefer(sam, "Standard account", none)
    expect prefer(sam, "Standard account", "Residence permit") fails e and e.kind is :invalid
  })
}

// ## Two specialists in one form

// What the form says of someone else's changes, field by field.
fn told_of_theirs(tab: BrowserTab) -> List<Text> { tab.texts(css(".field-error, .theirs")) }

const asked_to_choose = "This changed while you were editing. Keep mine Use theirs"

test "a specialist is shown by name the preference that someone else saved" with test_tabs {
  play(() => {
    (sam, (sue, _)) = (open_rulebook(), invited("sue", :specialist))
    tab = sam.open_tab("/rulebook/types/{first_type_id}")
    tab.type(preferred_field, "National ID card")
    prefer(sue, "Standard account", "Residence permit")
    tab.click("Save the change")
    expect not tab.screen().contains(kind_id(sam, "Residence permit"))
    expect told_of_theirs(tab) == [asked_to_choose, "Someone else saved “Residence permit”."]
  })
}

test "a specialist is shown by name the documents that someone else saved as not taken"
    with test_tabs {
  play(() => {
    (sam, (sue, _)) = (open_rulebook(), invited("sue", :specialist))
    tab = sam.open_tab("/rulebook/types/{first_type_id}")
    pick_not_taken(tab, "Student card")
    set_not_taken(sue, "Standard account", ["Tax notice", "Payslip"])
    tab.click("Save the change")
    expect told_of_theirs(tab)
      == [asked_to_choose, "Someone else saved “Payslip” and “Tax notice”."]

    tab.click("Use theirs")
    tab.click("Save the change")
    expect tab.is_visible("The change is saved.")
    expect sam.send(Server.offers.entry(first_type_id)).account_type.not_taken
      == Set.of(["Tax notice", "Payslip"].map(name => kind_id(sam, name)))
  })
}

// What one person does to both fields, which begin with Passport.
table Move | names: List<Text> {
  leave    | ["Passport"]
  clear    | []
  to_card  | ["National ID card"]
  to_other | ["Refugee travel document"]
}

fn save_in_both(specialist: TestClient, move: Move) {
  set_not_taken(specialist, "Standard account", move.names.map(name => name[..]))
  prefer(specialist, "Standard account", move.names.first())
}

test "whatever two specialists do to a picker, the second can tell what he's choosing between"
    with test_tabs {
  set_time_limit(2m)
  play(() => {
    (sam, (sue, _)) = (open_rulebook(), invited("sue", :specialist))
    (his, hers) = (each(Move.leave, :clear, :to_card), each(Move.leave, :clear, :to_other))
    save_in_both(sue, :leave)
    tab = sam.open_tab("/rulebook/types/{first_type_id}")
    tab.type("A line that describes it", "Reworded.")
    if his != :leave {
      tab.click(css(".chip-remove"))
      for name in his.names { pick_not_taken(tab, name) }
      tab.type(preferred_field, his.names.join(""))
    }

    // His screen may or may not have heard of her change by the time that he saves.
    save_in_both(sue, hers)
    if each(false, true) { wait(15s) }
    tab.click("Save the change")
    screen = tab.screen()
    expect not sam.send(Server.rulebook.entries()).any(entry => screen.contains(entry.id))

    is_news = hers != :leave
    has_clashed = is_news and his != :leave and his != hers
    notice = if has_clashed { asked_to_choose } else { "This changed while you were editing." }
    saved = if hers.names is [name] { "saved “{name}”" } else { "left this empty" }
    at_field: List<Text> = if is_news { [notice, "Someone else {saved}."] } else { [] }
    expect told_of_theirs(tab) == at_field + at_field

    keeps_his = if has_clashed { each(true, false) } else { his != :leave }
    if has_clashed {
      button = if keeps_his { "Keep mine" } else { "Use theirs" }
      for field in ["#not-taken", "label [role=combobox]"] {
        tab.click(css("form > :has({field}) button", text: button))
      }
    }

    chosen = if keeps_his { his } else { hers }
    expect tab.value(preferred_field) == chosen.names.join("")
    tab.click("Save the change")
    kept = chosen.names.map(name => kind_id(sam, name))
    AccountType { description, not_taken, preferred_id, .. } =
      sam.send(Server.offers.entry(first_type_id)).account_type
    expect description == "Reworded." and not_taken.keys() == kept and preferred_id == kept.first()
    expect told_of_theirs(tab).is_empty()
  })
}
