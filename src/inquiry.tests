import test_tabs { BrowserTab, css }
import server/scenarios { TestClient, becomes_true, kill, start, wait }
import ./account { joined }
import ./common_kinds { common_kinds }
import ./main { play }
import ./people { invited }
import ./rulebook { change_kind, kind_id, open_rulebook }

with scenarios

pub fn set_ticks(customer: TestClient, names: [Str], is_ticked: Bool = true) {
  for item in customer.send(Server.inquiry.mine()).checklist {
    if names.has(item.kind.name) { customer.send(Server.inquiry.tick(item.id, is_ticked)) }
  }
}

// A new customer, who has ticked these.
pub fn holding(name: Str, kind_names: [Str]) -> TestClient {
  customer = joined(name)
  set_ticks(customer, kind_names)
  customer
}

// What the screen says for identity, address and income.
pub fn outcomes(tab: BrowserTab) -> List<Text> { tab.texts(css(".answers .outcome")) }

test "the checklist has each kind under its heading, with what it's accepted as" with test_tabs {
  play(() => {
    _ = open_rulebook()
    tab = joined("ann").open_tab("/")
    expect tab.texts(css("legend"))
      == ["Passports and ID cards", "Home and bills", "Work and money", "Other papers"]
    expect tab.texts(css(".choice b")) == common_kinds.map(kind => Text(kind.name))
    expect tab.texts(css(".choice .badge"))[..8] == [
      "Identity", "Identity", "Identity", "Address", "Identity", "Address", "Identity",
      "Not accepted",
    ]
  })
}

test "the answer follows each tick, and documents are rearranged to cover more" with test_tabs {
  play(() => {
    _ = open_rulebook()
    tab = joined("ann").open_tab("/")
    expect tab.is_visible("Tick a document to begin")

    tab.click("Driving license")
    tab.click("Bank statement")
    expect tab.is_visible("2 of 3 proofs covered")
    expect outcomes(tab) == ["Driving license", "Bank statement", "Missing"]
    expect tab.count(css(".tally .gap")) == 1 and tab.count(css(".tally .gap.proof-income")) == 1
    expect not tab.screen().contains("Each gap needs a document of its own")
    tab.click("More ways, by rearranging")
    expect tab.texts(css(".remedy p")) == [
      "Any one of these would do:",
      "Or use your Bank statement for income, and prove address with one of these:",
      "Or use your Driving license for address and your Bank statement for income, and prove identity with one of these:",
    ]

    for_income: List<Text> = [
      "Payslip",
      "Employment contract",
      "Benefits letter",
      "Scholarship letter",
      "Tax notice",
    ]
    for_address: List<Text> = [
      "Residence permit",
      "Tenancy agreement",
      "Utility bill",
      "Letter from a hostel or shelter",
    ]
    for_identity: List<Text> = ["Passport", "National ID card", "Refugee travel document"]
    expect tab.texts(css(".remedy li")) == for_income + for_address + for_identity

    tab.click("Passport")
    expect tab.is_visible("Your papers will do")
    expect outcomes(tab) == ["Passport", "Driving license", "Bank statement"]

    tab.click("Driving license")
    expect outcomes(tab) == ["Passport", "Bank statement", "Missing"]
    tab.click("Passport")
    expect tab.screen().contains("Each gap needs a document of its own")
  })
}

test "a document that the bank doesn't accept covers nothing" with test_tabs {
  play(() => {
    _ = open_rulebook()
    tab = holding("ann", ["Student card"]).open_tab("/")
    expect tab.is_visible("0 of 3 proofs covered")
    expect outcomes(tab) == ["Missing", "Missing", "Missing"]
  })
}

test "an open screen follows a change of ruling" with test_tabs {
  play(() => {
    sam = open_rulebook()
    tab = holding("ann", ["Passport", "Mobile phone bill", "Payslip"]).open_tab("/")
    expect outcomes(tab) == ["Passport", "Missing", "Payslip"]
    change_kind(sam, "Mobile phone bill", kind => kind.accepted.address = true)
    expect becomes_true(15s, () => outcomes(tab) == ["Passport", "Mobile phone bill", "Payslip"])
  })
}

test "a kind that's off the checklist still counts, but isn't offered or suggested" with test_tabs {
  play(() => {
    (sam, ann, bo) = (open_rulebook(), holding("ann", ["Payslip"]), holding("bo", ["Passport"]))
    change_kind(sam, "Payslip", kind => kind.is_listed = false)
    tab = ann.open_tab("/")
    expect tab.is_checked("Payslip") and outcomes(tab)[2] == "Payslip"
    expect not bo.open_tab("/").screen().contains("Payslip")
    expect bo.send(Server.inquiry.tick(each(kind_id(sam, "Payslip"), "made up"), true)) fails e
      and e.message.starts_with("That document is no longer on the checklist.")
  })
}

test "a tick outlasts a lost reply and a restart, and is nobody else's" with test_tabs {
  play(() => {
    (_, ann, bo) = (open_rulebook(), joined("ann"), joined("bo"))
    tab = ann.open_tab("/")
    tab.set_network(:lost_reply(1))
    tab.click("Passport")
    wait(45s)
    kill()
    start([])
    tab.reload()
    expect tab.is_checked("Passport") and outcomes(tab)[0] == "Passport"
    expect not bo.open_tab("/").is_checked("Passport")
  })
}

test "staff can't make an inquiry" {
  play(() => {
    passport = kind_id(open_rulebook(), "Passport")
    (staff, _) = invited("cleo", each(:clerk, :specialist, :admin))
    expect staff.send(Server.inquiry.tick(passport, true)) fails e
      and e.message == "Only a customer can make an inquiry."
  })
}
