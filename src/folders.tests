// Scenes about how many papers of a kind count, and which are used.
import calls { Seen }
import test_tabs { BrowserTab, css }
import server/scenarios { checkpoint }
import ./descriptions
import ./desk
import ./helpers {
  all_mailed, also_opened, answers_and_list, asking, change_kind, choose_account, clerk,
  complete_set, customer_id, describe, describe_as, described_by, is_current, kind_id,
  open_rulebook, outcomes, prefer, rulebook_preferring_permit, say_how_many, send_list,
  set_not_taken, set_ticks, to_bring, two_letters,
}
import ./inquiry
import ./main { play }

with scenarios

test "two letters that are recognized as one kind are two proofs" {
  play(() => {
    (sam, cy) = (open_rulebook(), asking("cy", ["Passport"]))
    describe_as(cy, sam, "Benefits letter", two_letters)
    expect to_bring(cy) == ["Passport", "Benefits letter", "Benefits letter"]

    before = cy.send(Server.inquiry.mine()).advice
    set_ticks(cy, ["Benefits letter"])
    expect cy.send(Server.inquiry.mine()).advice == before
  })
}

test "a list names each letter in turn, and is out of date once one is removed" with test_tabs {
  play(() => {
    (sam, cleo, cy) = (open_rulebook(), clerk(), asking("cy", ["Passport"]))
    describe_as(cy, sam, "Benefits letter", two_letters)
    send_list(cleo, "cy")
    tab = cy.open_tab("/lists")
    expect tab.texts(css(".proof-address p"))
      .has("The one that you described as “Housing benefit letter”")
    expect tab.texts(css(".proof-income p"))
      .has("The one that you described as “Child benefit letter”")
    expect is_current(cy)

    cy.send(Server.descriptions.remove(Seen.of(described_by(cy)[1])))
    expect not is_current(cy)
    expect to_bring(cy) == ["Passport", "Benefits letter", "Missing"]
  })
}

test "a list that gives one title twice needs two descriptions with that title" {
  play(() => {
    (sam, cleo, cy) = (open_rulebook(), clerk(), asking("cy", ["Passport"]))
    describe_as(cy, sam, "Benefits letter", ["Letter", "Letter", "Spare"])
    send_list(cleo, "cy")
    removed = each(0, 1, 2)
    cy.send(Server.descriptions.remove(Seen.of(described_by(cy)[removed])))
    expect is_current(cy) == (removed == 2)
  })
}

test "a statement that's both ticked and described counts once" {
  play(() => {
    (sam, di) = (open_rulebook(), asking("di", ["Passport", "Bank statement"]))
    describe_as(di, sam, "Bank statement", ["Kontoauszug"])
    expect to_bring(di) == ["Passport", "Bank statement", "Missing"]
  })
}

const not_added = "This isn't added to the number that you ticked. Include it under “How many separate papers?”, if you haven't already."

test "a described statement says to include it in the number, while that kind is ticked"
    with test_tabs {
  play(() => {
    (sam, ann) = (open_rulebook(), asking("ann", ["Passport", "Bank statement"]))
    describe_as(ann, sam, "Bank statement", ["Statement from my second bank"])
    tab = ann.open_tab("/")
    expect outcomes(tab)[2] == "Missing" and tab.is_visible(not_added)
    cleo = clerk()
    expect not cleo.open_tab("/desk/{customer_id(cleo, "ann")}").is_visible(not_added)

    tab.type("How many separate papers? Bank statement", "2")
    expect tab.is_visible("Your papers will do") and tab.is_visible(not_added)
    tab.click("Bank statement")
    expect not tab.is_visible(not_added)

    flo = asking("flo", ["Driving license"])
    describe_as(flo, sam, "Driving license", ["Führerschein"])
    expect not flo.open_tab("/").is_visible(not_added)
  })
}

test "no paper that could count goes uncounted unless its description says what to do"
    with test_tabs {
  set_time_limit(2m)
  play(() => {
    (sam, cleo, ann) = (open_rulebook(), clerk(), asking("ann", ["Passport", "Benefits letter"]))
    (id, ticked) = (kind_id(sam, "Bank statement"), each(0..=3))
    if ticked > 0 {
      set_ticks(ann, ["Bank statement"])
      say_how_many(ann, "Bank statement", PaperCount(ticked))
    }

    describe_as(ann, sam, "Bank statement", ["First", "Second"])
    describe_as(ann, sam, "Passport", ["Reisepass"])
    describe(ann, "Still waiting")
    (tab, at_desk) = (ann.open_tab("/"), Server.desk.one(customer_id(cleo, "ann")))

    // These go through every mix of counting each, being on the checklist and being taken.
    for bits in 0..8 {
      counts_each = bits & 1 != 0
      change_kind(sam, "Bank statement", kind => {
        kind.counts_each = counts_each
        kind.is_listed = bits & 2 != 0
      })

      set_not_taken(sam, "Standard account", if bits & 4 != 0 { ["Bank statement"] } else { [] })
      tab.reload()
      counted = cleo.send(at_desk).held.count(paper => paper.id.kind_id == id)
      is_short = counts_each and counted < ticked + 2
      expect tab.texts(css(".description")).map(card => card.contains(not_added))
        == [is_short, is_short, false, false]
    }
  })
}

test "the clerk's diagram has a row for each paper that counts" with test_tabs {
  play(() => {
    (sam, cleo, cy) = (open_rulebook(), clerk(), asking("cy", ["Passport"]))
    describe_as(cy, sam, "Benefits letter", two_letters + ["Spare"])
    describe_as(cy, sam, "Passport", ["Reisepass", "Old passport"])
    tab = cleo.open_tab("/desk/{customer_id(cleo, "cy")}")
    expect tab.texts(css(".diagram b"))
      == ["Passport", "Benefits letter", "Another Benefits letter", "Another Benefits letter"]
    expect tab.texts(css(".diagram small"))
      == ["Used for identity", "Used for address", "Used for income", "Spare"]
  })
}

test "an answer and a list ask for two separate statements" with test_tabs {
  play(() => {
    (_, ann) = (open_rulebook(), asking("ann", ["Passport", "Bank statement"]))
    say_how_many(ann, "Bank statement", each(2, 3))
    for tab in answers_and_list(ann, "ann") {
      expect outcomes(tab) == ["Passport", "Bank statement", "Bank statement"]
      expect tab.texts(css(".separate"))
        == ["Bank statement: bring two separate papers, one for address and one for income."]
    }
  })
}

test "the earliest descriptions name the earliest proofs, and none names two" with test_tabs {
  play(() => {
    (sam, cy) = (open_rulebook(), asking("cy", ["Benefits letter"]))
    change_kind(sam, "Benefits letter", kind => kind.accepted.identity = true)
    say_how_many(cy, "Benefits letter", 3)
    describe_as(cy, sam, "Benefits letter", two_letters)
    for tab in answers_and_list(cy, "cy") {
      named = papers.Proof.all.map(proof => {
        tab.texts(css(".answers .proof-{proof.name} p"))
          .filter(line => line.contains("described"))
          .join("")
      })

      expect named == [
        "The one that you described as “Housing benefit letter”",
        "The one that you described as “Child benefit letter”",
        "",
      ]
      expect tab.texts(css(".separate")) == [
        "Benefits letter: bring three separate papers, one for identity, one for address, and one for income.",
      ]
    }
  })
}

// ## One kind suggested for several gaps

fn one_gap_warnings(tab: BrowserTab) -> List<Text> {
  tab.texts(css(".verdict")).filter(line => line.contains("only one gap"))
}

test "a kind that counts once is named as filling one gap, and a list keeps that as it was sent"
    with test_tabs {
  play(() => {
    (sam, cy, since) = (open_rulebook(), asking("cy", ["Passport"]), checkpoint())
    tabs = answers_and_list(cy, "cy")
    both = "Employment contract and Tax notice can each fill only one gap, however many you have."
    for tab in tabs { expect one_gap_warnings(tab) == [both] }

    change_kind(sam, "Tax notice", kind => kind.counts_each = true)
    for tab in tabs { tab.reload() }
    [answer, desk, list] = tabs else never
    for tab in [answer, desk] {
      expect one_gap_warnings(tab)
        == ["Employment contract can fill only one gap, however many you have."]
    }

    expect one_gap_warnings(list) == [both] and is_current(cy)
    expect all_mailed(since, "cy").is_empty()

    answer.click("Basic account")
    expect outcomes(answer) == ["Passport", "Missing"] and one_gap_warnings(answer).is_empty()
  })
}

test "a kind that's suggested for a second gap by rearranging is named too" with test_tabs {
  play(() => {
    (_, held) = (open_rulebook(), each("Bank statement", "Utility bill"))
    named =
      "Residence permit and Driving license can each fill only one gap, however many you have."
    for tab in answers_and_list(asking("di", [held]), "di") {
      expect outcomes(tab) == ["Missing", held, "Missing"]
      expect one_gap_warnings(tab) == if held == "Bank statement" { [named] } else { [] }
    }
  })
}

// ## One paper entered as two kinds

const warning = "These must all be separate papers. One that you entered twice, such as by ticking it and describing it, can serve only once."

test "an answer and a list warn if they use a described document along with another"
    with test_tabs {
  play(() => {
    (sam, flo) = (open_rulebook(), asking("flo", ["Employment contract"]))
    identity = each("Passport", "Missing")
    set_ticks(flo, [identity])
    describe_as(flo, sam, "Payslip", ["Letter from my employer"])
    for tab in answers_and_list(flo, "flo") {
      expect outcomes(tab) == [identity, "Employment contract", "Payslip"]
      expect tab.is_visible(warning) and tab.count(css(".separate")) == 0
    }
  })
}

test "there's no warning if no described document is used, or it's the only one" with test_tabs {
  play(() => {
    (sam, gus) = (open_rulebook(), asking("gus", complete_set))
    if each(false, true) {
      describe_as(gus, sam, "Tax notice", ["Steuerbescheid"])
      set_ticks(gus, complete_set, is_ticked: each(true, false))
    }

    for tab in answers_and_list(gus, "gus") {
      expect outcomes(tab).size == 3 and not tab.is_visible(warning)
    }
  })
}

test "the forms for a description say not to describe what's ticked" with test_tabs {
  play(() => {
    (_, ann) = (open_rulebook(), asking("ann", ["Passport"]))
    describe(ann, "Card")
    tab = ann.open_tab("/")
    tab.click(each("Describe a document", "Edit Card"))
    expect tab.is_visible(
      "Don't describe a document that you've ticked. If you're unsure, untick it and describe it here."
    )
  })
}

// ## A preferred identity

const permit = "Residence permit"

test "the preferred kind is the identity in the answer, at the desk and on a list" with test_tabs {
  play(() => {
    (sam, ann) = (rulebook_preferring_permit(), asking("ann", complete_set + [permit]))
    for tab in answers_and_list(ann, "ann") {
      expect outcomes(tab) == [permit, "Utility bill", "Payslip"]
      expect not tab.screen().lower_ascii().contains("prefer")
    }

    if each(true, false) {
      choose_account(ann, "Basic account")
      expect outcomes(ann.open_tab("/")) == ["Passport", permit]
    } else {
      change_kind(sam, permit, kind => kind.accepted.identity = false)
      expect to_bring(ann) == ["Passport", permit, "Payslip"]
    }
  })
}

test "a preference never leaves a gap that the papers would cover" {
  play(() => {
    (_, flo) = (rulebook_preferring_permit(), asking("flo", ["Passport", permit]))
    expect to_bring(flo) == ["Passport", permit, "Missing"]
    set_ticks(flo, ["Bank statement"])
    expect to_bring(flo) == ["Passport", permit, "Bank statement"]
    say_how_many(flo, "Bank statement", 2)
    expect to_bring(flo) == [permit, "Bank statement", "Bank statement"]
  })
}

test "each other account goes by its own preference" with test_tabs {
  play(() => {
    prefer(rulebook_preferring_permit(), "Basic account", "National ID card")
    cy = asking("cy", ["Passport", "National ID card", "Tenancy agreement"])
    for tab in answers_and_list(cy, "cy") {
      expect outcomes(tab) == ["Passport", "Tenancy agreement", "Missing"]
      expect also_opened(tab)
        == ["Basic account", "Identity", "National ID card", "Address", "Tenancy agreement"]
    }
  })
}

test "a recognized document is preferred too, while the account takes its kind" with test_tabs {
  play(() => {
    (sam, di) = (rulebook_preferring_permit(), asking("di", complete_set))
    describe_as(di, sam, permit, ["Blue card"])
    expect di.open_tab("/").texts(css(".answers .proof-identity p"))[..2]
      == [permit, "The one that you described as “Blue card”"]

    set_not_taken(sam, "Standard account", [permit])
    expect to_bring(di) == ["Passport", "Utility bill", "Payslip"]
    set_not_taken(sam, "Standard account", [])
    expect to_bring(di) == [permit, "Utility bill", "Payslip"]
  })
}
