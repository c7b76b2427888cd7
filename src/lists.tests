import tasks
import test_tabs { BrowserTab, css }
import server/scenarios { becomes_true, kill, start }
import ../share/papers { Accepted, Kind }
import ./common_kinds { common_kinds }
import ./descriptions
import ./desk
import ./helpers {
  asking, change_kind, change_type, choose_account, clerk, complete_set, customer_id, describe,
  described_by, invited, is_current, joined, open_rulebook, outcomes, prepaid, proposal_for,
  recognize_next, send_list, set_ticks, tray_counts,
}
import ./inquiry
import ./main { play }
import ./rulebook
import ./offers

with scenarios

test "a clerk sends a list, and its customer alone can read it" with test_tabs {
  play(() => {
    (_, ann) = (open_rulebook(), asking("ann", ["Passport", "Utility bill"]))
    (anns_tab, tab) = (ann.open_tab("/"), clerk().open_tab("/"))
    tab.click("ann")
    tab.type("Add a note, if you like", "We open at nine.")
    tab.click("Send the list")
    expect tab.texts(css("[role=tab] .badge")) == ["0", "0", "1", "0"]

    expect becomes_true(15s, () => anns_tab.is_visible("Read your list"))
    anns_tab.click("Read your list")
    expect outcomes(anns_tab) == ["Passport", "Utility bill", "Missing"]
    expect anns_tab.texts(css(".summary"))[0].starts_with("You still need proof of income.")
    expect anns_tab.count(css(".remedy li")) == 6
    expect anns_tab.texts(css(".remedy li small"))[0] == "From the last three months"
    expect anns_tab.is_visible("From cleo: We open at nine.")
    expect joined("bo").open_tab("/lists?number=1").is_visible("No list yet")
  })
}

test "a list names its account, and asks for as many documents as that needs" with test_tabs {
  play(() => {
    (sam, cleo, ann) = (open_rulebook(), clerk(), asking("ann", complete_set))
    send_list(cleo, "ann")
    change_type(sam, "Standard account", it => {
      it.name = "Prepaid account"
      it.needs = Accepted { identity: true }
    })

    send_list(cleo, "ann")
    tab = ann.open_tab("/lists")
    expect tab.is_visible("For ann, to open Prepaid account") and outcomes(tab) == ["Passport"]
    expect tab.is_visible("Bring this document to the branch.")
    expect tab.texts(css(".sent-list > .muted"))
      == ["1 of 1 proof covered", "3 of 3 proofs covered"]
    tab.click("List 1")
    expect tab.is_visible("For ann, to open Standard account")
    expect tab.is_visible("Bring these three documents to the branch.")
  })
}

test "a list gives each way to fill a gap, or says that there's none" with test_tabs {
  play(() => {
    (sam, cleo) = (invited("sam", :specialist).0, clerk())
    rulings: List<Kind> = [
      Kind { name: "License", accepted: Accepted { identity: true, address: true } },
      Kind { name: "Statement", accepted: Accepted { address: true, income: true } },
      Kind { name: "Passport", accepted: Accepted { identity: true }, condition: "In date" },
      Kind { name: "Lease", accepted: Accepted { address: true }, condition: "Signed" },
    ]

    for kind in rulings { _ = sam.send(Server.rulebook.add(kind)) }
    tab = asking("ann", ["License", "Statement"]).open_tab("/lists")
    send_list(cleo, "ann")
    tab.reload()
    expect tab.texts(css(".remedy p")) == [
      "Use your Statement for income, and prove address with one of these:",
      "Or use your License for address and your Statement for income, and prove identity with one of these:",
    ]
    expect tab.texts(css(".remedy li small")) == ["Signed", "In date"]

    change_kind(sam, "Statement", kind => kind.accepted.income = false)
    send_list(cleo, "ann")
    tab.reload()
    expect tab.texts(css(".remedy")) == [
      "Nothing else on our checklist would fill this gap. Describe any other document that you hold.",
    ]
  })
}

test "a list reads the same after its rulings change, a new one is sent, and a restart"
    with test_tabs {
  play(() => {
    (sam, cleo, ann) = (open_rulebook(), clerk(), asking("ann", complete_set))
    send_list(cleo, "ann")
    tab = ann.open_tab("/lists")
    as_sent = tab.texts(css(".letter"))
    change_kind(sam, "Utility bill", kind => kind = papers.Kind {
      name: "Old bill",
      is_listed: false,
    })

    change_kind(sam, "Passport", kind => kind.condition = "Biometric")
    send_list(cleo, "ann")
    kill()
    start([])

    tab.reload()
    expect outcomes(tab) == ["Passport", "Missing", "Payslip"]
    expect tab.texts(css(".sent-list > .muted"))
      == ["2 of 3 proofs covered", "3 of 3 proofs covered"]
    tab.click("List 1")
    expect tab.texts(css(".letter")) == as_sent
      and outcomes(tab) == ["Passport", "Utility bill", "Payslip"]

    desk = cleo.open_tab("/desk/{customer_id(cleo, "ann")}")
    desk.click("List 1")
    expect desk.texts(css(".letter")) == as_sent
      and desk.is_visible("This list is no longer current.")
  })
}

test "a list says which described document it means, even once that's removed" with test_tabs {
  play(() => {
    (sam, cleo, ann) = (open_rulebook(), clerk(), asking("ann", ["Passport", "Payslip"]))
    describe(ann, "Mietvertrag")
    recognize_next(sam, "Tenancy agreement")
    send_list(cleo, "ann")
    ann.send(Server.descriptions.remove(Seen.of(described_by(ann)[0])))
    expect ann.open_tab("/lists").texts(css(".answers .proof-address p")) == [
      "Tenancy agreement",
      "The one that you described as “Mietvertrag”",
      "Signed, and still running",
    ]
  })
}

test "a title that a list doesn't show is gone once its description is removed" {
  play(() => {
    (sam, cleo, gus) = (open_rulebook(), clerk(), asking("gus", complete_set))
    describe(gus, "My clinic card")
    recognize_next(sam, "Student card")
    send_list(cleo, "gus")
    at_desk = Server.desk.one(customer_id(cleo, "gus"))
    expect cleo.post_call(at_desk).contains("My clinic card")

    gus.send(Server.descriptions.remove(Seen.of(described_by(gus)[0])))
    expect is_current(gus)
    expect not cleo.post_call(at_desk).contains("My clinic card")
    expect not gus.post_call(Server.lists.mine()).contains("My clinic card")
    expect not gus.post_call(Server.inquiry.mine()).contains("My clinic card")
  })
}

test "a list isn't sent if the ticks or a ruling have changed since the clerk saw it" {
  play(() => {
    (sam, cleo, ann) = (open_rulebook(), clerk(), asking("ann", complete_set))
    seen = proposal_for(cleo, "ann")
    if each(true, false) {
      set_ticks(ann, ["Payslip"], is_ticked: false)
    } else {
      change_kind(sam, "Payslip", kind => kind.accepted.income = false)
    }

    expect cleo.send(Server.lists.send(seen, "")) fails e and e.code == "changed_elsewhere"
    expect ann.send(Server.lists.mine()).letters.is_empty()
  })
}

test "a list isn't sent if its account or the others have changed since the clerk saw it" {
  play(() => {
    (sam, cleo, ann) = (open_rulebook(), clerk(), asking("ann", ["Passport", "Utility bill"]))
    seen = proposal_for(cleo, "ann")
    match each(0..3) {
      0 => choose_account(ann, "Basic account")
      1 => change_type(sam, "Standard account", it => it.name = "Full account")
      else => _ = sam.send(Server.offers.add(prepaid))
    }

    expect cleo.send(Server.lists.send(seen, "")) fails e and e.code == "changed_elsewhere"
  })
}

test "a clerk whose screen has changed under them is stopped once" with test_tabs {
  play(() => {
    (_, cleo, ann) = (open_rulebook(), clerk(), asking("ann", complete_set))
    tab = cleo.open_tab("/desk/{customer_id(cleo, "ann")}")
    set_ticks(ann, ["Payslip"], is_ticked: false)
    expect becomes_true(15s, () => outcomes(tab)[2] == "Missing")
    tab.click("Send the list")
    expect tab.screen().contains("has changed since") and tray_counts(cleo) == [1, 0, 0, 0]
    tab.click("Send the list")
    expect tray_counts(cleo) == [0, 0, 1, 0]
  })
}

test "a list with a gap isn't sent while a described document might fill it" with test_tabs {
  play(() => {
    (_, cleo, ann) = (open_rulebook(), clerk(), asking("ann", ["Passport", "Payslip"]))
    seen = proposal_for(cleo, "ann")
    describe(ann, "Mietvertrag")
    expect not cleo.open_tab("/desk/{customer_id(cleo, "ann")}").is_visible("Send the list")
    expect cleo.send(Server.lists.send(seen, "")) fails e
      and e.message.contains("Wait for its ruling.")

    set_ticks(ann, ["Utility bill"])
    send_list(cleo, "ann")
  })
}

test "of three clerks who send at once, one succeeds" {
  play(() => {
    (_, ann, clerks) =
      (open_rulebook(), asking("ann", complete_set), [clerk("al"), clerk("bo"), clerk("cy")])
    sending = Server.lists.send(proposal_for(clerks[0], "ann"), "")
    replies = tasks.map_index(3, i => clerks[i].post_call(sending))
    expect replies.count(reply => reply.status() == 200) == 1
    expect ann.send(Server.lists.mine()).letters.size == 1
  })
}

test "a list is sent once, even if the server crashes or its disk fails" {
  set_time_limit(2m)
  play(() => {
    (_, cleo, ann) = (open_rulebook(), clerk(), asking("ann", complete_set))
    sending = Server.lists.send(proposal_for(cleo, "ann"), "")
    same_call = cleo.with_header("idempotency-key", "first-list")
    _ = simulate(() => same_call.post_call(sending))
    same_call.send(sending)
    expect ann.send(Server.lists.mine()).letters.size == 1 and tray_counts(cleo) == [0, 0, 1, 0]
  })
}

test "neither its customer nor a specialist can send a list" {
  play(() => {
    (sam, cleo, ann) = (open_rulebook(), clerk(), asking("ann", complete_set))
    sending = Server.lists.send(proposal_for(cleo, "ann"), "")
    for outsider in [ann, sam] {
      expect outsider.send(sending) fails e and e.message == "Only a clerk can work on inquiries."
    }
  })
}

// Whatever the page has below its open dialog comes out as blank paper.
fn expect_only_the_dialog_prints(tab: BrowserTab) {
  tab.set_printing(true)
  (page, dialog) = (tab.bounding_box(css("body")), tab.bounding_box(css("dialog[open]")))
  expect page.y + page.height <= dialog.y + dialog.height
}

test "printing a list from the clerk's dialog adds no blank page" with test_tabs {
  play(() => {
    (_, cleo, _) = (open_rulebook(), clerk(), asking("ann", complete_set))
    send_list(cleo, "ann")
    tab = cleo.open_tab("/desk/{customer_id(cleo, "ann")}")
    tab.click("List 1")
    expect_only_the_dialog_prints(tab)
    expect outcomes(tab) == ["Passport", "Utility bill", "Payslip"]
  })
}

test "a dialog prints alone, however long the screen behind it is" with test_tabs {
  set_time_limit(2m)
  play(() => {
    (_, cleo) = (open_rulebook(), clerk())
    ann = asking("ann", common_kinds.map(kind => kind.name[..]))
    for _ in 0..10 { describe(ann, "Card") }
    send_list(cleo, "ann")
    button = each("List 1", "Close the inquiry")
    tab = cleo.open_tab("/desk/{customer_id(cleo, "ann")}")
    tab.click(button)
    for width in [1280, 390] {
      tab.resize(width, 800)
      expect_only_the_dialog_prints(tab)
    }
  })
}
