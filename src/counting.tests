// Scenes about how many papers of a kind count, and which are used.
import json
import test_tabs { css }
import server/scenarios
import ../share/papers { PaperCount }
import ./desk
import ./helpers {
  answers_and_list, asking, change_kind, clerk, customer_id, describe, describe_as, holding,
  kind_id, open_rulebook, outcomes, recognize_next, say_how_many, set_not_taken, set_ticks,
  to_bring, two_letters,
}
import ./inquiry
import ./main { play }

with scenarios

// ## Ticked papers

const how_many_statements = "How many separate papers? Bank statement"

test "a customer says that they have two statements, and unticking forgets that" with test_tabs {
  play(() => {
    _ = open_rulebook()
    tab = holding("ann", ["Passport"]).open_tab("/")
    expect tab.count(css("select")) == 0
    tab.click("Bank statement")
    expect tab.value(how_many_statements) == "1"
    expect outcomes(tab) == ["Passport", "Bank statement", "Missing"]
    expect tab.texts(css(".remedy li")).has("Another Bank statement")

    tab.type(how_many_statements, "2")
    tab.reload()
    expect tab.value(how_many_statements) == "2"
    expect outcomes(tab) == ["Passport", "Bank statement", "Bank statement"]

    for _ in 0..2 { tab.click("Bank statement") }
    expect tab.value(how_many_statements) == "1" and outcomes(tab)[2] == "Missing"
  })
}

test "a customer's number is kept while the choice is off" with test_tabs {
  play(() => {
    (sam, ann) = (open_rulebook(), holding("ann", ["Passport", "Bank statement"]))
    say_how_many(ann, "Bank statement", 3)
    change_kind(sam, "Bank statement", kind => kind.counts_each = false)
    tab = ann.open_tab("/")
    expect tab.count(css("select")) == 0 and outcomes(tab)[2] == "Missing"

    change_kind(sam, "Bank statement", kind => kind.counts_each = true)
    set_ticks(ann, ["Bank statement"])  // as from a screen that's out of date
    tab.reload()
    expect tab.value(how_many_statements) == "3" and outcomes(tab)[2] == "Bank statement"
  })
}

test "the server takes only one, two or three" {
  play(() => {
    (sam, ann) = (open_rulebook(), holding("ann", ["Bank statement"]))
    id = kind_id(sam, "Bank statement")
    for count in 0..=4 {
      body = json.fill(`{"kind_id": ?, "count": ?}`, id, count)
      reply =
        ann.with_header("idempotency-key", "count-{count}").post("/_calls/inquiry/set_count", body)
      expect reply.status() == if 1 <= count <= 3 { 200 } else { 400 }
    }
  })
}

// ## Described papers

test "two letters that are recognized as one kind are two proofs" {
  play(() => {
    (sam, cy) = (open_rulebook(), asking("cy", ["Passport"]))
    describe_as(cy, sam, "Benefits letter", two_letters)
    expect to_bring(cy) == ["Passport", "Benefits letter", "Benefits letter"]

    before = cy.send(Server.inquiry.mine()).advice
    set_ticks(cy, ["Benefits letter"])
    expect cy.send(Server.inquiry.mine()).advice == before
  })
}

test "the earliest descriptions name the earliest proofs, and none names two" with test_tabs {
  play(() => {
    (sam, cy) = (open_rulebook(), asking("cy", ["Benefits letter"]))
    change_kind(sam, "Benefits letter", kind => kind.accepted.identity = true)
    say_how_many(cy, "Benefits letter", 3)
    describe_as(cy, sam, "Benefits letter", two_letters)
    for tab in answers_and_list(cy, "cy") {
      named = papers.Proof.all.map(proof => {
        tab.texts(css(".answers .proof-{proof.name} p"))
          .filter(line => line.contains("described"))
          .join("")
      })

      expect named == [
        "The one that you described as “Housing benefit letter”",
        "The one that you described as “Child benefit letter”",
        "",
      ]
      expect tab.texts(css(".separate")) == [
        "Benefits letter: bring three separate papers, one for identity, one for address, and one for income.",
      ]
    }
  })
}

test "the clerk's diagram has a row for each paper that counts" with test_tabs {
  play(() => {
    (sam, cleo, cy) = (open_rulebook(), clerk(), asking("cy", ["Passport"]))
    describe_as(cy, sam, "Benefits letter", two_letters + ["Spare"])
    describe_as(cy, sam, "Passport", ["Reisepass", "Old passport"])
    tab = cleo.open_tab("/desk/{customer_id(cleo, "cy")}")
    expect tab.texts(css(".diagram b"))
      == ["Passport", "Benefits letter", "Another Benefits letter", "Another Benefits letter"]
    expect tab.texts(css(".diagram small"))
      == ["Used for identity", "Used for address", "Used for income", "Spare"]
  })
}

// ## Papers that are both ticked and described

test "a document that's both ticked and described is still one proof" with test_tabs {
  play(() => {
    (sam, ann) = (open_rulebook(), holding("ann", ["Driving license"]))
    describe(ann, "Führerschein")
    recognize_next(sam, "Driving license")
    expect outcomes(ann.open_tab("/")) == ["Driving license", "Missing", "Missing"]
  })
}

test "a license counts once, however often it's entered" with test_tabs {
  play(() => {
    (sam, ed) = (open_rulebook(), holding("ed", ["Driving license"]))
    describe_as(ed, sam, "Driving license", ["Führerschein", "Permis"])
    tab = ed.open_tab("/")
    expect outcomes(tab) == ["Driving license", "Missing", "Missing"]
    expect tab.count(css("select")) == 0
    expect not tab.texts(css(".remedy li")).any(name => name.contains("Driving license"))
    expect say_how_many(ed, "Driving license", 2) fails e
      and e.message == "That kind of document counts once, however many you hold."
  })
}

test "a statement that's both ticked and described counts once" {
  play(() => {
    (sam, di) = (open_rulebook(), asking("di", ["Passport", "Bank statement"]))
    describe_as(di, sam, "Bank statement", ["Kontoauszug"])
    expect to_bring(di) == ["Passport", "Bank statement", "Missing"]
  })
}

const not_added = "This isn't added to the number that you ticked. Include it under “How many separate papers?”, if you haven't already."

test "a described statement says to include it in the number, while that kind is ticked"
    with test_tabs {
  play(() => {
    (sam, ann) = (open_rulebook(), asking("ann", ["Passport", "Bank statement"]))
    describe_as(ann, sam, "Bank statement", ["Statement from my second bank"])
    tab = ann.open_tab("/")
    expect outcomes(tab)[2] == "Missing" and tab.is_visible(not_added)
    cleo = clerk()
    expect not cleo.open_tab("/desk/{customer_id(cleo, "ann")}").is_visible(not_added)

    tab.type("How many separate papers? Bank statement", "2")
    expect tab.is_visible("Your papers will do") and tab.is_visible(not_added)
    tab.click("Bank statement")
    expect not tab.is_visible(not_added)

    flo = asking("flo", ["Driving license"])
    describe_as(flo, sam, "Driving license", ["Führerschein"])
    expect not flo.open_tab("/").is_visible(not_added)
  })
}

test "no paper that could count goes uncounted unless its description says what to do"
    with test_tabs {
  set_time_limit(2m)
  play(() => {
    (sam, cleo, ann) = (open_rulebook(), clerk(), asking("ann", ["Passport", "Benefits letter"]))
    (id, ticked) = (kind_id(sam, "Bank statement"), each(0..=3))
    if ticked > 0 {
      set_ticks(ann, ["Bank statement"])
      say_how_many(ann, "Bank statement", PaperCount(ticked))
    }

    describe_as(ann, sam, "Bank statement", ["First", "Second"])
    describe_as(ann, sam, "Passport", ["Reisepass"])
    describe(ann, "Still waiting")
    (tab, at_desk) = (ann.open_tab("/"), Server.desk.one(customer_id(cleo, "ann")))

    // These go through every mix of counting each, being on the checklist and being taken.
    for bits in 0..8 {
      counts_each = bits & 1 != 0
      change_kind(sam, "Bank statement", kind => {
        kind.counts_each = counts_each
        kind.is_listed = bits & 2 != 0
      })

      set_not_taken(sam, "Standard account", if bits & 4 != 0 { ["Bank statement"] } else { [] })
      tab.reload()
      counted = cleo.send(at_desk).held.count(paper => paper.id.kind_id == id)
      is_short = counts_each and counted < ticked + 2
      expect tab.texts(css(".description")).map(card => card.contains(not_added))
        == [is_short, is_short, false, false]
    }
  })
}
