// Scenes about what a list says of accounts, and how long that holds.
import calls { Seen }
import test_tabs { css }
import server/scenarios { checkpoint }
import ./descriptions
import ./helpers {
  all_mailed, also_opened, asking, change_kind, change_type, choose_account, clerk, customer_id,
  describe, describe_as, described_by, is_current, open_rulebook, outcomes, prepaid, proposal_for,
  send_list, set_not_taken, tray_counts,
}
import ./lists
import ./main { play }
import ./offers

with scenarios

const hostel_letter = "Letter from a hostel or shelter"

test "a newcomer with no income is told of Basic account, switches, and gets a list for it"
    with test_tabs {
  play(() => {
    (_, cleo, ann) = (open_rulebook(), clerk(), asking("ann", ["Passport", hostel_letter]))
    send_list(cleo, "ann")
    (since, answer, list) = (checkpoint(), ann.open_tab("/inquiry"), ann.open_tab("/lists"))
    for tab in [answer, list, cleo.open_tab("/desk/{customer_id(cleo, "ann")}")] {
      expect tab.screen().contains("2 of 3 proofs covered")
      expect outcomes(tab) == ["Passport", hostel_letter, "Missing"]
      expect also_opened(tab) == ["Basic account", "Identity", "Passport", "Address", hostel_letter]
    }

    expect not list.is_visible("Switch to Basic account")
    answer.click("Switch to Basic account")
    expect answer.is_visible("Your papers will do") and also_opened(answer).is_empty()
    expect not is_current(ann) and tray_counts(cleo) == [1, 0, 0, 0]
    expect all_mailed(since, "ann").is_empty()

    send_list(cleo, "ann")
    list.reload()
    expect list.is_visible("For ann, to open Basic account") and also_opened(list).is_empty()
    expect list.is_visible("Bring these two documents to the branch.")
    expect outcomes(list) == ["Passport", hostel_letter]
  })
}

test "a list reads as it did once its account stops taking one of its papers" with test_tabs {
  play(() => {
    (sam, cleo, since) = (open_rulebook(), clerk(), checkpoint())
    di = asking("di", ["Passport", hostel_letter, "Payslip"])
    send_list(cleo, "di")
    tab = di.open_tab("/lists")
    as_sent = tab.texts(css(".letter"))
    expect outcomes(tab) == ["Passport", hostel_letter, "Payslip"]

    set_not_taken(sam, "Standard account", [hostel_letter])
    tab.reload()
    expect tab.texts(css(".letter")) == as_sent and not is_current(di)
    expect all_mailed(since, "di") == [1]

    tab.visit("/inquiry")
    expect outcomes(tab) == ["Passport", "Missing", "Payslip"]
    expect tab.texts(css(".choice:has(.warning) :is(b, .badge)"))
      == [hostel_letter, "This account doesn't take it"]
    expect also_opened(tab) == ["Basic account", "Identity", "Passport", "Address", hostel_letter]
  })
}

test "a verdict only holds back an account with a gap, and a list returns with its account"
    with test_tabs {
  play(() => {
    (sam, cleo, since) = (open_rulebook(), clerk(), checkpoint())
    ed = asking("ed", ["Passport", "Utility bill"])
    describe(ed, "Wage slip")
    tab = ed.open_tab("/")
    expect tray_counts(cleo) == [0, 1, 0, 0] and also_opened(tab)[0] == "Basic account"
    expect send_list(cleo, "ed") fails e and e.message.contains("Wait for its ruling.")
    tab.click("Switch to Basic account")
    send_list(cleo, "ed")

    change_type(sam, "Basic account", it => it.is_on_offer = false)
    expect all_mailed(since, "ed") == [1] and tray_counts(cleo) == [0, 1, 0, 0]
    tab.reload()
    expect tab.screen().contains("Basic account is no longer on offer.")
    expect tab.is_visible("For Standard account") and outcomes(tab)[2] == "Not covered yet"

    change_type(sam, "Basic account", it => it.is_on_offer = true)
    expect is_current(ed) and tray_counts(cleo) == [0, 0, 1, 0] and all_mailed(since, "ed") == [1]
  })
}

test "a list that names another account outlasts its rewording and a new one, but not its name"
    with test_tabs {
  play(() => {
    (sam, cleo, since, flo) = (open_rulebook(), clerk(), checkpoint(), asking("flo", ["Passport"]))
    describe_as(flo, sam, "Tenancy agreement", ["Letter from my landlord"])
    send_list(cleo, "flo")
    tab = flo.open_tab("/lists")
    as_sent = tab.texts(css(".letter"))
    expect tab.texts(css(".other-account .proof-address p")) == [
      "Tenancy agreement",
      "The one that you described as “Letter from my landlord”",
      "Signed, and still running",
    ]

    change_type(sam, "Basic account", it => it.description = "Reworded.")
    _ = sam.send(Server.offers.add(prepaid))
    expect is_current(flo) and all_mailed(since, "flo").is_empty()
    expect flo.open_tab("/").texts(css(".its-name > h3"))
      == ["Your papers would open Basic account", "Your papers would open Prepaid account"]

    change_type(sam, "Basic account", it => it.name = "Starter account")
    tab.reload()
    expect tab.texts(css(".letter")) == as_sent and also_opened(tab)[0] == "Basic account"
    expect not is_current(flo) and all_mailed(since, "flo") == [1]
  })
}

test "a list is out of date once what it says of another account no longer holds" {
  play(() => {
    (sam, cleo) = (open_rulebook(), clerk())
    ann = asking("ann", ["Passport", "Tenancy agreement", "Utility bill"])

    // The bill and its title are then only on the list for the other account.
    set_not_taken(sam, "Basic account", ["Tenancy agreement"])
    describe_as(ann, sam, "Utility bill", ["Stromrechnung"])
    send_list(cleo, "ann")
    as_sent = ann.send(Server.lists.mine()).letters
    expect as_sent[0].own_names.is_empty() and is_current(ann)
    match each(0..6) {
      0 => change_type(sam, "Basic account", it => it.is_on_offer = false)
      1 => change_type(sam, "Basic account", it => it.needs.address = false)
      2 => change_type(sam, "Basic account", it => it.needs.income = true)
      3 => set_not_taken(sam, "Basic account", ["Tenancy agreement", "Utility bill"])
      4 => change_kind(sam, "Utility bill", kind => kind.condition = "From last month")
      else => ann.send(Server.descriptions.remove(Seen.of(described_by(ann)[0])))
    }

    expect not is_current(ann) and ann.send(Server.lists.mine()).letters == as_sent
  })
}

test "a new account only lapses a list that has a gap, names no other, and whose papers open it" {
  play(() => {
    (sam, cleo, since) = (open_rulebook(), clerk(), checkpoint())
    gus = asking("gus", ["Passport"])
    _ = (asking("hal", ["Passport", "Utility bill", "Payslip"]), asking("ivy", ["Payslip"]))
    for name in ["gus", "hal", "ivy"] { send_list(cleo, name) }
    _ = sam.send(Server.offers.add(prepaid))
    expect not is_current(gus) and tray_counts(cleo) == [1, 0, 2, 0]
    expect ["gus", "hal", "ivy"].map(name => all_mailed(since, name).size) == [1, 0, 0]
  })
}

test "a list isn't sent if its account or the others have changed since the clerk saw it" {
  play(() => {
    (sam, cleo, ann) = (open_rulebook(), clerk(), asking("ann", ["Passport", "Utility bill"]))
    seen = proposal_for(cleo, "ann")
    match each(0..3) {
      0 => choose_account(ann, "Basic account")
      1 => change_type(sam, "Standard account", it => it.name = "Full account")
      else => _ = sam.send(Server.offers.add(prepaid))
    }

    expect cleo.send(Server.lists.send(seen, "")) fails e and e.code == "changed_elsewhere"
  })
}
