// Scenes about when a list goes out of date, and where its inquiry then stands. judging.tests tries
// the reasons with no server, and lapses.tests has the mail.
import calls { Seen }
import test_tabs { css }
import server/scenarios { becomes_true, checkpoint }
import ./descriptions
import ./helpers {
  all_mailed, also_opened, asking, change_kind, change_type, clerk, close, complete_set,
  customer_id, describe, describe_as, described_by, hostel_letter, is_current, open_rulebook,
  outcomes, prepaid, recognize_next, send_list, set_not_taken, set_ticks, to_bring, tray_counts,
  two_letters,
}
import ./lists
import ./main { play }
import ./offers
import ./referrals

with scenarios

test "a list that goes out of date says so, and comes back to the desk" with test_tabs {
  play(() => {
    (sam, cleo, ann) = (open_rulebook(), clerk(), asking("ann", complete_set))
    _ = asking("bo", ["Passport", "Tenancy agreement", "Payslip"])
    for name in ["ann", "bo"] { send_list(cleo, name) }
    tab = ann.open_tab("/lists")
    expect tab.count(css(".alert")) == 0

    change_kind(sam, "Utility bill", kind => kind.accepted.address = false)
    expect becomes_true(15s, () => tab.screen().contains("This list is out of date"))
    expect outcomes(tab) == ["Passport", "Utility bill", "Payslip"]
    expect tray_counts(cleo) == [1, 0, 1, 0]
    expect cleo.open_tab("/").texts(css("tbody td"))[0] == "ann List out of date"

    send_list(cleo, "ann")
    expect becomes_true(15s, () => tab.count(css(".alert")) == 0)
      and tray_counts(cleo) == [0, 0, 2, 0]
    tab.click("List 1")
    expect tab.screen().contains("A newer list has replaced this one.")
  })
}

test "a customer is warned of an old list, and promised a new one unless their inquiry is closed"
    with test_tabs {
  play(() => {
    (_, cleo, ann) = (open_rulebook(), clerk(), asking("ann", complete_set))
    send_list(cleo, "ann")
    expect not ann.open_tab("/").is_visible("Your last list is out of date.")
    set_ticks(ann, ["Payslip"], is_ticked: false)
    is_closed = each(true, false)
    if is_closed { close(cleo, "ann") }

    expect ann.open_tab("/").is_visible("Your last list is out of date.")
    [warning] = ann.open_tab("/lists").texts(css(".alert")) else never
    expect warning.starts_with("This list is out of date")
    expect warning.contains("A clerk will send you a new one.") != is_closed
  })
}

// ## Its own account

test "a list reads as it did once its account stops taking one of its papers" with test_tabs {
  play(() => {
    (sam, cleo, since) = (open_rulebook(), clerk(), checkpoint())
    di = asking("di", ["Passport", hostel_letter, "Payslip"])
    send_list(cleo, "di")
    tab = di.open_tab("/lists")
    as_sent = tab.texts(css(".letter"))
    expect outcomes(tab) == ["Passport", hostel_letter, "Payslip"]

    set_not_taken(sam, "Standard account", [hostel_letter])
    tab.reload()
    expect tab.texts(css(".letter")) == as_sent and not is_current(di)
    expect all_mailed(since, "di") == [1]

    tab.visit("/inquiry")
    expect outcomes(tab) == ["Passport", "Missing", "Payslip"]
    expect tab.texts(css(".choice:has(.warning) :is(b, .badge)"))
      == [hostel_letter, "This account doesn't take it"]
    expect also_opened(tab) == ["Basic account", "Identity", "Passport", "Address", hostel_letter]
  })
}

test "a verdict only holds back an account with a gap, and a list returns with its account"
    with test_tabs {
  play(() => {
    (sam, cleo, since) = (open_rulebook(), clerk(), checkpoint())
    ed = asking("ed", ["Passport", "Utility bill"])
    describe(ed, "Wage slip")
    tab = ed.open_tab("/")
    expect tray_counts(cleo) == [0, 1, 0, 0] and also_opened(tab)[0] == "Basic account"
    expect send_list(cleo, "ed") fails e and e.message.contains("Wait for its ruling.")
    tab.click("Switch to Basic account")
    send_list(cleo, "ed")

    change_type(sam, "Basic account", it => it.is_on_offer = false)
    expect all_mailed(since, "ed") == [1] and tray_counts(cleo) == [0, 1, 0, 0]
    tab.reload()
    expect tab.screen().contains("Basic account is no longer on offer.")
    expect tab.is_visible("For Standard account") and outcomes(tab)[2] == "Not covered yet"

    change_type(sam, "Basic account", it => it.is_on_offer = true)
    expect is_current(ed) and tray_counts(cleo) == [0, 0, 1, 0] and all_mailed(since, "ed") == [1]
  })
}

// ## Described documents

test "a list is out of date if the described document that it names stops counting" {
  play(() => {
    (sam, cleo, ann) = (open_rulebook(), clerk(), asking("ann", complete_set))
    describe(ann, "Reisepass")
    describe(ann, "Old passport")
    for _ in 0..2 { recognize_next(sam, "Passport") }
    send_list(cleo, "ann")

    // She still holds a passport either way, but the list says to bring the first of these.
    number = each(1, 2)
    seen = Seen.of(sam.send(Server.referrals.one(customer_id(cleo, "ann"), number)))
    sam.send(Server.referrals.decline(seen, "It has expired."))
    expect is_current(ann) == (number != 1)
    expect tray_counts(cleo) == if number == 1 { [1, 0, 0, 0] } else { [0, 0, 1, 0] }
  })
}

test "a list names each letter in turn, and is out of date once one is removed" with test_tabs {
  play(() => {
    (sam, cleo, cy) = (open_rulebook(), clerk(), asking("cy", ["Passport"]))
    describe_as(cy, sam, "Benefits letter", two_letters)
    send_list(cleo, "cy")
    tab = cy.open_tab("/lists")
    expect tab.texts(css(".proof-address p"))
      .has("The one that you described as “Housing benefit letter”")
    expect tab.texts(css(".proof-income p"))
      .has("The one that you described as “Child benefit letter”")
    expect is_current(cy)

    cy.send(Server.descriptions.remove(Seen.of(described_by(cy)[1])))
    expect not is_current(cy)
    expect to_bring(cy) == ["Passport", "Benefits letter", "Missing"]
  })
}

test "a list that gives one title twice needs two descriptions with that title" {
  play(() => {
    (sam, cleo, cy) = (open_rulebook(), clerk(), asking("cy", ["Passport"]))
    describe_as(cy, sam, "Benefits letter", ["Letter", "Letter", "Spare"])
    send_list(cleo, "cy")
    removed = each(0, 1, 2)
    cy.send(Server.descriptions.remove(Seen.of(described_by(cy)[removed])))
    expect is_current(cy) == (removed == 2)
  })
}

// ## Other accounts

test "a list that names another account outlasts its rewording and a new one, but not its name"
    with test_tabs {
  play(() => {
    (sam, cleo, since, flo) = (open_rulebook(), clerk(), checkpoint(), asking("flo", ["Passport"]))
    describe_as(flo, sam, "Tenancy agreement", ["Letter from my landlord"])
    send_list(cleo, "flo")
    tab = flo.open_tab("/lists")
    as_sent = tab.texts(css(".letter"))
    expect tab.texts(css(".other-account .proof-address p")) == [
      "Tenancy agreement",
      "The one that you described as “Letter from my landlord”",
      "Signed, and still running",
    ]

    change_type(sam, "Basic account", it => it.description = "Reworded.")
    _ = sam.send(Server.offers.add(prepaid))
    expect is_current(flo) and all_mailed(since, "flo").is_empty()
    expect flo.open_tab("/").texts(css(".its-name > h3"))
      == ["Your papers would open Basic account", "Your papers would open Prepaid account"]

    change_type(sam, "Basic account", it => it.name = "Starter account")
    tab.reload()
    expect tab.texts(css(".letter")) == as_sent and also_opened(tab)[0] == "Basic account"
    expect not is_current(flo) and all_mailed(since, "flo") == [1]
  })
}

test "a list is out of date once what it says of another account no longer holds" {
  play(() => {
    (sam, cleo) = (open_rulebook(), clerk())
    ann = asking("ann", ["Passport", "Tenancy agreement", "Utility bill"])

    // The bill and its title are then only on the list for the other account.
    set_not_taken(sam, "Basic account", ["Tenancy agreement"])
    describe_as(ann, sam, "Utility bill", ["Stromrechnung"])
    send_list(cleo, "ann")
    as_sent = ann.send(Server.lists.mine()).letters
    expect as_sent[0].own_names.is_empty() and is_current(ann)
    match each(0..6) {
      0 => change_type(sam, "Basic account", it => it.is_on_offer = false)
      1 => change_type(sam, "Basic account", it => it.needs.address = false)
      2 => change_type(sam, "Basic account", it => it.needs.income = true)
      3 => set_not_taken(sam, "Basic account", ["Tenancy agreement", "Utility bill"])
      4 => change_kind(sam, "Utility bill", kind => kind.condition = "From last month")
      else => ann.send(Server.descriptions.remove(Seen.of(described_by(ann)[0])))
    }

    expect not is_current(ann) and ann.send(Server.lists.mine()).letters == as_sent
  })
}

test "a new account only lapses a list that has a gap, names no other, and whose papers open it" {
  play(() => {
    (sam, cleo, since) = (open_rulebook(), clerk(), checkpoint())
    gus = asking("gus", ["Passport"])
    _ = (asking("hal", ["Passport", "Utility bill", "Payslip"]), asking("ivy", ["Payslip"]))
    for name in ["gus", "hal", "ivy"] { send_list(cleo, name) }
    _ = sam.send(Server.offers.add(prepaid))
    expect not is_current(gus) and tray_counts(cleo) == [1, 0, 2, 0]
    expect ["gus", "hal", "ivy"].map(name => all_mailed(since, name).size) == [1, 0, 0]
  })
}
