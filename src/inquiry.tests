import test_tabs { css }
import server/scenarios { becomes_true, kill, start, wait }
import ../share/account_types { first_type_id }
import ./common_kinds { common_kinds }
import ./helpers {
  change_kind, change_type, choose_account, clerk, describe_as, holding, invited, joined, kind_id,
  open_rulebook, outcomes, savings, set_not_taken,
}
import ./main { play }

with scenarios

test "the checklist has each kind under its heading, with what it's accepted as" with test_tabs {
  play(() => {
    _ = open_rulebook()
    tab = joined("ann").open_tab("/")
    expect tab.texts(css(".checklist legend"))
      == ["Passports and ID cards", "Home and bills", "Work and money", "Other papers"]
    expect tab.texts(css(".checklist b")) == common_kinds.map(kind => Text(kind.name))
    expect tab.texts(css(".checklist .badge"))[..8] == [
      "Identity", "Identity", "Identity", "Address", "Identity", "Address", "Identity",
      "Not accepted",
    ]
  })
}

test "the answer follows each tick, and documents are rearranged to cover more" with test_tabs {
  play(() => {
    _ = open_rulebook()
    tab = joined("ann").open_tab("/")
    expect tab.is_visible("Tick a document to begin")

    tab.click("Driving license")
    tab.click("Bank statement")
    expect tab.is_visible("2 of 3 proofs covered")
    expect outcomes(tab) == ["Driving license", "Bank statement", "Missing"]
    expect tab.count(css(".tally .gap")) == 1 and tab.count(css(".tally .gap.proof-income")) == 1
    expect not tab.screen().contains("Each gap needs a document of its own")
    tab.click("More ways, by rearranging")
    expect tab.texts(css(".remedy p")) == [
      "Any one of these would do:",
      "Or use your Bank statement for income, and prove address with one of these:",
      "Or use your Driving license for address and your Bank statement for income, and prove identity with one of these:",
    ]

    for_income: List<Text> = [
      "Payslip",
      "Employment contract",
      "Another Bank statement",
      "Benefits letter",
      "Scholarship letter",
      "Tax notice",
    ]
    for_address: List<Text> = [
      "Residence permit",
      "Tenancy agreement",
      "Utility bill",
      "Letter from a hostel or shelter",
    ]
    for_identity: List<Text> = ["Passport", "National ID card", "Refugee travel document"]
    expect tab.texts(css(".remedy li")) == for_income + for_address + for_identity

    tab.click("Passport")
    expect tab.is_visible("Your papers will do")
    expect outcomes(tab) == ["Passport", "Driving license", "Bank statement"]

    tab.click("Driving license")
    expect outcomes(tab) == ["Passport", "Bank statement", "Missing"]
    tab.click("Passport")
    expect tab.screen().contains("Each gap needs a document of its own")
  })
}

test "a document that the bank doesn't accept covers nothing" with test_tabs {
  play(() => {
    _ = open_rulebook()
    tab = holding("ann", ["Student card"]).open_tab("/")
    expect tab.is_visible("0 of 3 proofs covered")
    expect outcomes(tab) == ["Missing", "Missing", "Missing"]
  })
}

test "an open screen follows a change of ruling" with test_tabs {
  play(() => {
    sam = open_rulebook()
    tab = holding("ann", ["Passport", "Mobile phone bill", "Payslip"]).open_tab("/")
    expect outcomes(tab) == ["Passport", "Missing", "Payslip"]
    change_kind(sam, "Mobile phone bill", kind => kind.accepted.address = true)
    expect becomes_true(15s, () => outcomes(tab) == ["Passport", "Mobile phone bill", "Payslip"])
  })
}

test "a kind that's off the checklist still counts, but isn't offered or suggested" with test_tabs {
  play(() => {
    (sam, ann, bo) = (open_rulebook(), holding("ann", ["Payslip"]), holding("bo", ["Passport"]))
    change_kind(sam, "Payslip", kind => kind.is_listed = false)
    tab = ann.open_tab("/")
    expect tab.is_checked("Payslip") and outcomes(tab)[2] == "Payslip"
    expect not bo.open_tab("/").screen().contains("Payslip")
    expect bo.send(Server.inquiry.tick(each(kind_id(sam, "Payslip"), "made up"), true)) fails e
      and e.message.starts_with("That document is no longer on the checklist.")
  })
}

test "a kind that's off the checklist has no box once it's unticked, but can be described"
    with test_tabs {
  play(() => {
    letter = "Scholarship letter"
    (sam, flo) = (open_rulebook(), holding("flo", ["Passport", "Utility bill", letter]))
    change_kind(sam, letter, kind => kind.is_listed = false)
    tab = flo.open_tab("/")
    expect outcomes(tab)[2] == letter
    tab.click(letter)
    expect not tab.texts(css(".checklist b")).has(letter) and outcomes(tab)[2] == "Missing"

    describe_as(flo, sam, letter, ["Grant letter"])
    tab.reload()
    expect tab.texts(css(".answers .proof-income p"))[..2]
      == [letter, "The one that you described as “Grant letter”"]
    expect not tab.texts(css(".checklist b")).has(letter)
  })
}

test "the checklist and a description say if the account doesn't take a kind" with test_tabs {
  play(() => {
    (sam, ann) = (open_rulebook(), holding("ann", ["Passport", "Payslip"]))
    describe_as(ann, sam, "Tax notice", ["Steuerbescheid"])
    set_not_taken(sam, "Standard account", ["Payslip", "Tax notice"])
    tab = ann.open_tab("/")
    expect tab.texts(css(".choice:has(.warning) b")) == ["Payslip", "Tax notice"]
    expect tab.texts(css(".description .badge")) == ["This account doesn't take it"]
    expect outcomes(tab) == ["Passport", "Missing", "Missing"]
    expect tab.texts(css(".proof-income .remedy li"))
      == ["Employment contract", "Bank statement", "Benefits letter", "Scholarship letter"]
  })
}

test "a tick outlasts a lost reply and a restart, and is nobody else's" with test_tabs {
  play(() => {
    (_, ann, bo) = (open_rulebook(), joined("ann"), joined("bo"))
    tab = ann.open_tab("/")
    tab.set_network(:lost_reply(1))
    tab.click("Passport")
    wait(45s)
    kill()
    start([])
    tab.reload()
    expect tab.is_checked("Passport") and outcomes(tab)[0] == "Passport"
    expect not bo.open_tab("/").is_checked("Passport")
  })
}

test "staff can't make an inquiry" {
  play(() => {
    passport = kind_id(open_rulebook(), "Passport")
    (staff, _) = invited("cleo", each(:clerk, :specialist, :admin))
    expect staff.send(Server.inquiry.tick(passport, true)) fails e
      and e.message == "Only a customer can make an inquiry."
    expect staff.send(Server.inquiry.choose(first_type_id)) fails e
      and e.message == "Only a customer can make an inquiry."
  })
}

// ## Choosing an account

test "a customer starts on the first account, and chooses among those on offer" with test_tabs {
  play(() => {
    (sam, ann, bo) = (open_rulebook(), joined("ann"), joined("bo"))
    _ = sam.send(Server.offers.add(AccountType { ..savings, is_on_offer: false }))
    tab = ann.open_tab("/")
    expect tab.texts(css(".accounts .choice")) == [
      "Standard account Our full account for everyday banking. Needs Identity Address Income",
      "Basic account A simple account for receiving money and paying bills. Needs Identity Address",
    ]
    expect tab.is_checked("Standard account") and not tab.screen().contains("three proofs")

    tab.click("Basic account")
    kill()
    start([])
    tab.reload()
    expect tab.is_checked("Basic account") and tab.is_visible("For Basic account")
    expect tab.texts(css(".answers h3")) == ["Identity", "Address"]
    expect not tab.is_visible("Ask for my list") and bo.open_tab("/").is_checked("Standard account")
  })
}

test "a license alone leaves address as Basic account's only gap" with test_tabs {
  play(() => {
    (_, cy) = (open_rulebook(), holding("cy", ["Driving license"]))
    tab = cy.open_tab("/")
    tab.click("Basic account")
    expect outcomes(tab) == ["Driving license", "Missing"] and tab.count(css(".tally .seal")) == 2
    tab.click("More ways, by rearranging")
    expect tab.texts(css(".remedy p"))[1]
      == "Or use your Driving license for address, and prove identity with one of these:"
    expect tab.texts(css("details li")).has("Passport")
    suggested = tab.texts(css(".remedy li"))
    expect suggested.has("Utility bill") and not suggested.has("Payslip")

    tab.click("Ask for my list")
    expect clerk().open_tab("/").texts(css("tbody td"))[..4]
      == ["cy", "Basic account", "", "Address"]
  })
}

test "a customer whose choice is off offer is answered for the first, until it returns or they choose"
    with test_tabs {
  play(() => {
    (sam, ann) = (open_rulebook(), holding("ann", ["Passport", "Utility bill"]))
    choose_account(ann, "Basic account")
    change_type(sam, "Basic account", it => it.is_on_offer = false)
    tab = ann.open_tab("/")
    expect tab.texts(css(".alert")) == [
      "Basic account is no longer on offer. Your answer is for Standard account until it returns or you choose again.",
    ]
    expect outcomes(tab) == ["Passport", "Utility bill", "Missing"]

    has_chosen = each(true, false)
    if has_chosen { tab.click("Standard account") }
    expect tab.count(css(".alert")) == if has_chosen { 0 } else { 1 }
    change_type(sam, "Basic account", it => it.is_on_offer = true)
    tab.reload()
    expect tab.count(css(".alert")) == 0
    expect tab.is_checked(if has_chosen { "Standard account" } else { "Basic account" })
  })
}

test "an account that's off offer can't be chosen, even from a screen that still has it"
    with test_tabs {
  play(() => {
    (sam, ann) = (open_rulebook(), joined("ann"))
    id = sam.send(Server.offers.add(savings))
    choose_account(ann, "Basic account")
    tab = ann.open_tab("/")
    tab.set_network(:offline)
    tab.click("Savings account")
    change_type(sam, "Savings account", it => it.is_on_offer = false)
    before = ann.send(Server.inquiry.mine())
    tab.set_network(:ok)
    expect becomes_true(20s, () => tab.screen().contains("That account is no longer on offer."))
    expect becomes_true(20s, () => tab.is_checked("Basic account"))
    for refused in [id, "made up"] {
      expect ann.send(Server.inquiry.choose(refused)) fails e and e.kind is :invalid
    }

    expect ann.send(Server.inquiry.mine()) == before
  })
}
