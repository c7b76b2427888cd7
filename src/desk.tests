import calls { Seen }
import test_tabs { BrowserTab, css }
import server/scenarios { becomes_true, wait }
import ./helpers {
  asking, change_type, choose_account, clerk, close, complete_set, customer_id, describe,
  describe_as, holding, invited, joined, next_referral, open_rulebook, outcomes, recognize_next,
  send_list, set_not_taken, set_ticks, tray_counts,
}
import ./inquiry
import ./main { play }

with scenarios

fn column(tab: BrowserTab, number: Int) -> List<Text> {
  tab.texts(css("tbody td")).chunks(5).map(cells => cells[number])
}

test "the desk lists those who have asked, oldest first, with what each still needs"
    with test_tabs {
  play(() => {
    (_, ann, _) = (open_rulebook(), holding("ann", ["Passport"]), holding("cy", ["Payslip"]))
    _ = asking("bo", ["Passport", "Driving license", "Bank statement"])
    wait(1m)
    anns_tab = ann.open_tab("/")
    anns_tab.click("Ask for my list")
    expect anns_tab.is_visible("A clerk will send your list, and we'll email you when it's here.")

    tab = clerk().open_tab("/")
    expect column(tab, 0) == ["bo", "ann"] and column(tab, 3) == ["Nothing", "Address, Income"]
    expect tab.count(css("tbody .seal.gap")) == 2
    expect tab.texts(css("[role=tab] .badge")) == ["2", "0", "0", "0"]
    tab.click("Customer")
    expect column(tab, 0) == ["ann", "bo"]
    tab.type("Search", "BO")
    expect becomes_true(5s, () => column(tab, 0) == ["bo"])
    expect tab.texts(css("[role=tab] .badge")) == ["1", "0", "0", "0"]
    tab.click("bo")
    expect outcomes(tab) == ["Passport", "Driving license", "Bank statement"]
  })
}

test "the diagram joins each document to the proofs that it's accepted as" with test_tabs {
  play(() => {
    (_, cleo) = (open_rulebook(), clerk())
    _ = asking("ann", ["Student card", "Payslip", "Driving license", "Scholarship letter"])
    tab = cleo.open_tab("/desk/{customer_id(cleo, "ann")}")
    expect tab.texts(css(".diagram b"))
      == ["Driving license", "Payslip", "Student card", "Scholarship letter"]
    expect tab.texts(css(".diagram small"))
      == ["Used for identity", "Used for income", "Not accepted", "Spare"]
    expect tab.count(css(".diagram .seal.gap")) == 1
      and tab.count(css(".diagram .seal.gap.proof-address")) == 1

    expect tab.count(css(".diagram > svg path")) == 4 and tab.count(css("path.used")) == 2
    expect tab.attribute(css("path.used.proof-income"), "d") == "M0 37.5 C50 37.5 50 83.3 100 83.3"
    expect tab.attribute(css("path.proof-address"), "d") == "M0 12.5 C50 12.5 50 50 100 50"
  })
}

test "the desk and its diagram have just the account's proofs, and the kinds that it takes"
    with test_tabs {
  play(() => {
    (sam, cleo) = (open_rulebook(), clerk())
    change_type(sam, "Standard account", it => it.needs.address = false)
    set_not_taken(sam, "Standard account", ["Payslip"])
    _ = asking("ann", ["Driving license", "Utility bill", "Payslip"])
    tab = cleo.open_tab("/")
    expect column(tab, 1) == ["Standard account"] and column(tab, 3) == ["Income"]
    expect tab.attribute(css(".seals"), "aria-label") == "1 of 2" and tab.count(css(".seal")) == 2
    tab.click("ann")
    expect tab.texts(css(".answer hgroup > *")) == ["1 of 2 proofs covered", "For Standard account"]
    expect tab.texts(css(".diagram small"))
      == ["Used for identity", "Spare", "This account doesn't take it"]
    expect tab.count(css(".diagram .seal")) == 2 and tab.count(css(".diagram > svg path")) == 1
    expect tab.attribute(css("path.used"), "d") == "M0 16.6 C50 16.6 50 25 100 25"
  })
}

test "a description at the desk says if the customer's account doesn't take it" with test_tabs {
  play(() => {
    (sam, cleo, gus) = (open_rulebook(), clerk(), asking("gus", ["Passport"]))
    describe_as(gus, sam, "Residence permit", ["Blue card"])
    set_not_taken(sam, "Standard account", ["Residence permit"])
    tab = cleo.open_tab("/desk/{customer_id(cleo, "gus")}")
    expect tab.texts(css(".description .badge")) == ["This account doesn't take it"]

    // A specialist isn't told which account he wants.
    expect sam.open_tab("/referrals/{customer_id(cleo, "gus")}/1").texts(css(".description .badge"))
      == ["Identity", "Address"]

    choose_account(gus, "Basic account")
    tab.reload()
    expect tab.texts(css(".description .badge")) == ["Identity", "Address"]
  })
}

test "an inquiry with a gap waits for the specialist, and one with none doesn't" {
  play(() => {
    (sam, cleo) = (open_rulebook(), clerk())
    describe(asking("ann", ["Passport"]), "Mietvertrag")
    describe(asking("bo", ["Passport", "Utility bill", "Payslip"]), "Club card")
    expect tray_counts(cleo) == [1, 1, 0, 0]
    recognize_next(sam, "Tenancy agreement")
    expect tray_counts(cleo) == [2, 0, 0, 0]
  })
}

test "an inquiry that has only a description waits, and can be sent once that's recognized"
    with test_tabs {
  play(() => {
    (sam, cleo, gus) = (open_rulebook(), clerk(), joined("gus"))
    describe(gus, "Blue card")
    gus.send(Server.inquiry.ask_for_list())
    tab = cleo.open_tab("/")
    tab.click(css("[role=tab]", text: "Awaiting a ruling 1"))
    tab.click("gus")
    expect tab.is_visible("Nothing that the rulebook has.") and not tab.is_visible("Send the list")
    expect outcomes(tab) == ["Not covered yet", "Not covered yet", "Not covered yet"]

    recognize_next(sam, "Residence permit")
    tab.visit("/desk")
    expect tray_counts(cleo) == [1, 0, 0, 0]
    tab.click("gus")
    expect outcomes(tab) == ["Residence permit", "Missing", "Missing"]

    sues_tab = invited("sue", :specialist).0.open_tab("/")
    sues_tab.click(css("[role=tab]", text: "Ruled on 1"))
    sues_tab.click("Blue card")
    expect sues_tab.is_visible("Ruled on by sam. A new ruling replaces this one.")
  })
}

test "nobody can ask for a list before they've named a document" with test_tabs {
  play(() => {
    ann = joined("ann")
    expect not ann.open_tab("/").is_visible("Ask for my list")
    expect ann.send(Server.inquiry.ask_for_list()) fails e
      and e.message == "Tick or describe at least one document first."
  })
}

test "only a clerk can open an inquiry, and only once its customer has asked" {
  play(() => {
    (sam, cleo, ann, bo) = (open_rulebook(), clerk(), joined("ann"), joined("bo"))
    describe(ann, "Club card")
    opening = Server.desk.one(next_referral(sam).value.customer_id)
    expect cleo.send(opening) fails e and e.kind is :not_found
    ann.send(Server.inquiry.ask_for_list())
    expect cleo.send(opening).name == "ann"
    for outsider in [sam, bo] {
      expect outsider.send(opening) fails e and e.kind is :forbidden
    }
  })
}

test "a closed inquiry keeps its list, and stays closed until its customer asks again"
    with test_tabs {
  play(() => {
    (_, cleo, ann) = (open_rulebook(), clerk(), asking("ann", complete_set))
    send_list(cleo, "ann")
    tab = cleo.open_tab("/desk/{customer_id(cleo, "ann")}")
    tab.click("Close the inquiry")
    tab.click("Close it")
    set_ticks(ann, ["Payslip"], is_ticked: false)
    expect tray_counts(cleo) == [0, 0, 0, 1]
    expect send_list(cleo, "ann") fails e and e.message.starts_with("This inquiry has been closed")
    expect outcomes(ann.open_tab("/lists")) == ["Passport", "Utility bill", "Payslip"]

    ann.open_tab("/").click("Ask for my list")
    expect tray_counts(cleo) == [1, 0, 0, 0]
  })
}

test "a customer who asks again after a Close goes to the back of the tray" with test_tabs {
  play(() => {
    (_, cleo, ann) = (open_rulebook(), clerk(), asking("ann", ["Passport"]))
    for name in ["bo", "cy"] {
      wait(1m)
      _ = asking(name, ["Passport"])
    }

    close(cleo, "ann")
    anns_tab = ann.open_tab("/")
    expect anns_tab.is_visible("The desk has closed your inquiry. You can ask again.")
    wait(1m)
    anns_tab.click("Ask for my list")

    tab = cleo.open_tab("/")
    expect column(tab, 0) == ["bo", "cy", "ann"]
    tab.click("Asked")
    expect column(tab, 0) == ["ann", "cy", "bo"]
  })
}

test "a late Close doesn't undo a customer's newer request" {
  play(() => {
    (_, cleo, ann) = (open_rulebook(), clerk(), asking("ann", complete_set))
    closing =
      Server.desk.close(Seen.of(cleo.send(Server.desk.one(customer_id(cleo, "ann"))).ticket))
    expect ann.send(closing) fails e and e.kind is :forbidden
    cleo.send(closing)
    wait(1m)
    ann.send(Server.inquiry.ask_for_list())
    expect cleo.send(closing) fails e and e.code == "changed_elsewhere"
  })
}

test "asking again keeps a customer's place, and doesn't call for a list that they have" {
  play(() => {
    (_, cleo, ann) = (open_rulebook(), clerk(), asking("ann", complete_set))
    opening = Server.desk.one(customer_id(cleo, "ann"))
    ticket = cleo.send(opening).ticket
    wait(1m)
    ann.send(Server.inquiry.ask_for_list())
    expect cleo.send(opening).ticket == ticket
    send_list(cleo, "ann")
    ann.send(Server.inquiry.ask_for_list())
    expect tray_counts(cleo) == [0, 0, 1, 0]
  })
}
