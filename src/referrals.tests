import calls { Edit }
import tasks
import test_tabs { css }
import server/scenarios { TestClient, becomes_true, wait }
import ../share/unlisted { Wording }
import ./helpers {
  asking, change_kind, describe, described_by, holding, invited, joined, kind_id, next_referral,
  open_rulebook, outcomes, recognize_next,
}
import ./inquiry
import ./main { play }

with scenarios

fn reword_first(customer: TestClient) {
  saved = copy described_by(customer)[0]
  edited = Wording { ..saved.wording, details: "It has my photo." }
  _ = customer.send(Server.descriptions.reword(saved.number, Edit.of(saved.wording, edited)))
}

test "the queue has the longest wait first, and can be searched" with test_tabs {
  play(() => {
    (sam, ann, bo) = (open_rulebook(), joined("ann"), joined("bo"))
    describe(bo, "Mietvertrag")
    wait(1h)
    describe(ann, "Anmeldung")
    tab = sam.open_tab("/")
    expect tab.texts(css("tbody a")) == ["Mietvertrag", "Anmeldung"]
    expect tab.texts(css("tbody time"))[0] == "1 hour ago"
    tab.type("Search", "meld")
    expect becomes_true(5s, () => tab.texts(css("tbody a")) == ["Anmeldung"])
  })
}

test "a specialist whose screen has changed under them is stopped once" with test_tabs {
  play(() => {
    (sam, ann) = (open_rulebook(), joined("ann"))
    describe(ann, "Club card")
    tab = sam.open_tab("/")
    tab.click("Club card")
    tab.click("Don't accept it")
    tab.type("Tell the customer why", "It has no photo.")
    reword_first(ann)
    expect becomes_true(15s, () => tab.is_visible("It has my photo."))
    tab.click("Decline it")
    expect tab.screen().contains("has changed since") and described_by(ann)[0].verdict is :waiting
    tab.click("Decline it")
    expect described_by(ann)[0].verdict == :declined("It has no photo.")
  })
}

test "a specialist who looks through the known kinds keeps the question that they'd begun"
    with test_tabs {
  play(() => {
    (sam, ann) = (open_rulebook(), joined("ann"))
    describe(ann, "Club card")
    tab = sam.open_tab("/")
    tab.click("Club card")
    tab.click("Ask for more")
    tab.type("What do you need to know?", "Has it a photo?")
    tab.click("A kind we know")
    tab.click("Ask for more")
    tab.click("Ask the customer")
    expect described_by(ann)[0].verdict == :unclear("Has it a photo?")
  })
}

test "a ruling's screen reads the same after a look at each of its other tabs" with test_tabs {
  play(() => {
    sam = open_rulebook()
    describe(joined("ann"), "Club card")
    tab = sam.open_tab("/")
    tab.click("Club card")
    fill_in: List<(Text, List<Text>)> = [
      ("A kind we know", []),
      ("A new kind", ["Name", "Condition, if any"]),
      ("Ask for more", ["What do you need to know?"]),
      ("Don't accept it", ["Tell the customer why"]),
    ]
    expect tab.texts(css("[role=tab]")) == fill_in.map(((choice, _)) => choice)

    tab.type("It counts as", "tenancy")
    tab.click("Tenancy agreement (address)")
    var as_left = List<Text>()
    for (choice, labels) in fill_in {
      tab.click(choice)
      for label in labels { tab.type(label, "For {label}") }
      if choice == "A new kind" { tab.click("Address") }
      as_left.push(tab.screen())
    }

    for at, (choice, _) in fill_in {
      tab.click(choice)
      expect tab.screen() == as_left[at]
    }
  })
}

test "a document that's recognized fills a gap, and follows its kind's ruling" with test_tabs {
  play(() => {
    (sam, ann) = (open_rulebook(), holding("ann", ["Passport", "Payslip"]))
    describe(ann, "Mietvertrag")
    (anns_tab, tab) = (ann.open_tab("/"), sam.open_tab("/"))
    tab.click("Mietvertrag")
    expect not tab.screen().contains("ann")
    tab.type("It counts as", "tenancy")
    tab.click("Tenancy agreement (address)")
    tab.click("Recognize it")
    expect tab.texts(css("[role=tab] .badge")) == ["0", "0", "1"]
    expect becomes_true(15s, () => outcomes(anns_tab)[1] == "Tenancy agreement")

    change_kind(sam, "Tenancy agreement", kind => kind.accepted.address = false)
    expect becomes_true(15s, () => outcomes(anns_tab)[1] == "Missing")
  })
}

test "a new kind counts for its customer, and is offered to others only if it's listed"
    with test_tabs {
  play(() => {
    (sam, ann, is_listed) = (open_rulebook(), joined("ann"), each(true, false))
    describe(ann, "Anmeldung")
    tab = sam.open_tab("/")
    tab.click("Anmeldung")
    tab.click("A new kind")
    tab.type("Name", "Town registration")
    tab.click("Address")
    if not is_listed { tab.click("Show it on every customer's checklist") }
    tab.click("Add it and recognize it")
    expect outcomes(ann.open_tab("/")) == ["Missing", "Town registration", "Missing"]
    expect joined("bo").open_tab("/").is_visible("Town registration") == is_listed
  })
}

test "a specialist asks for more, reads the answer, and declines" with test_tabs {
  play(() => {
    (sam, ann) = (open_rulebook(), joined("ann"))
    describe(ann, "Club card")
    tab = sam.open_tab("/")
    tab.click("Club card")
    tab.click("Ask for more")
    tab.type("What do you need to know?", "Has it a photo?")
    tab.click("Ask the customer")
    expect tab.texts(css("[role=tab] .badge")) == ["0", "1", "0"]
    anns_tab = ann.open_tab("/")
    expect anns_tab.texts(css(".alert"))
      == ["The specialist has a question about “Club card”. Read it"]
    expect anns_tab.is_visible("The specialist asks: Has it a photo?")

    anns_tab.click("Answer Club card")
    anns_tab.type("Who issued it, and what does it show?", "It has my photo.")
    anns_tab.click("Send to the specialist")
    expect anns_tab.count(css(".alert")) == 0
    tab.reload()
    tab.click("Club card")
    expect tab.is_visible("The specialist had asked: Has it a photo?")
    tab.click("Don't accept it")
    tab.type("Tell the customer why", "Anyone can print one.")
    tab.click("Decline it")
    expect ann.open_tab("/").is_visible("Why not: Anyone can print one.")
  })
}

test "a customer who hasn't answered a question isn't told to wait for the specialist"
    with test_tabs {
  play(() => {
    (sam, ann) = (open_rulebook(), asking("ann", ["Passport"]))
    describe(ann, "Club card")
    sam.send(Server.referrals.ask(next_referral(sam), "Has it a photo?"))
    tab = ann.open_tab("/")
    tab.click("Answer Club card")
    tab.click("Send to the specialist")
    expect tab.screen().contains("You haven't changed anything, so nothing was sent.")
    expect tab.texts(css(".next-step [role=status]"))
      == ["Answer the specialist's question, so that a clerk can send your list."]
  })
}

test "whatever the verdict, a customer is told to wait for the specialist only if it's their turn"
    with test_tabs {
  play(() => {
    (sam, ann) = (open_rulebook(), asking("ann", ["Passport"]))
    describe(ann, "Club card")
    seen = next_referral(sam)
    verdict = each(
      none,
      some(Server.referrals.ask(seen, "Has it a photo?")),
      some(Server.referrals.decline(seen, "No.")),
      some(Server.referrals.recognize(seen, kind_id(sam, "Payslip"))),
    )
    if verdict is some(call) { sam.send(call) }

    tab = ann.open_tab("/")
    tab.click(css(".description button:not(.ghost)"))
    if each(true, false) { tab.type("What is it called?", "Library card") }
    tab.click("Send to the specialist")
    is_queued = sam.send(Server.referrals.list(:waiting, Query {})).page.total == 1
    expect (tab.count(css("#unlisted form")) == 0) == is_queued
    expect tab.screen().contains("once the specialist has ruled") == is_queued
  })
}

test "rewording a recognized document stops it counting" {
  play(() => {
    (sam, ann) = (open_rulebook(), joined("ann"))
    describe(ann, "Reisepass")
    recognize_next(sam, "Passport")
    reword_first(ann)
    expect not ann.send(Server.inquiry.mine()).advice.covers(:identity)
    expect next_referral(sam).value.described.wording.details == "It has my photo."
  })
}

test "a verdict on a description that has changed or gone saves nothing" {
  play(() => {
    (sam, ann) = (open_rulebook(), joined("ann"))
    describe(ann, "Reisepass")
    late = Server.referrals.recognize_as_new(next_referral(sam), Kind { name: "Reisepass" })
    reword_first(ann)
    expect sam.send(late) fails e and e.code == "changed_elsewhere"
    ann.send(Server.descriptions.remove(Seen.of(described_by(ann)[0])))
    expect sam.send(late) fails e and e.message == "The customer has removed that description."
    expect sam.send(Server.rulebook.entries()).size == 16
  })
}

test "of two specialists who rule at once, one succeeds" {
  play(() => {
    specialists = [open_rulebook(), invited("sue", :specialist).0]
    describe(joined("ann"), "Club card")
    declining = Server.referrals.decline(next_referral(specialists[0]), "No.")
    replies = tasks.map_index(2, i => specialists[i].post_call(declining))
    expect replies.count(reply => reply.status() == 200) == 1
  })
}

test "neither its customer nor a clerk can rule on a document" {
  play(() => {
    (sam, ann, (cleo, _)) = (open_rulebook(), joined("ann"), invited("cleo", :clerk))
    describe(ann, "Club card")
    seen = next_referral(sam)
    verdicts = [
      Server.referrals.recognize(seen, kind_id(sam, "Passport")),
      Server.referrals.recognize_as_new(seen, Kind { name: "Club card" }),
      Server.referrals.ask(seen, "Which club?"),
      Server.referrals.decline(seen, "No."),
    ]

    for outsider in [ann, cleo] {
      for verdict in verdicts {
        expect outsider.send(verdict) fails e and e.kind is :forbidden
      }
    }
  })
}
