import test_tabs { BrowserTab, css }
import server/scenarios { wait }
import ./helpers { asking, describe, described_by, holding, joined, open_rulebook, outcomes }
import ./main { play }

with scenarios

const details_label = "Who issued it, and what does it show?"

fn fill_in(tab: BrowserTab, title: Str, details: Str) {
  tab.click("Describe a document")
  tab.type("What is it called?", title)
  tab.type(details_label, details)
}

test "a customer describes a document, rewords it and removes it" with test_tabs {
  play(() => {
    _ = open_rulebook()
    tab = holding("ann", ["Passport", "Payslip"]).open_tab("/")
    fill_in(tab, "Anmeldung", "From the town hall.")
    tab.click("Send to the specialist")
    expect tab.is_visible("With the specialist") and tab.is_visible("From the town hall.")
    expect outcomes(tab) == ["Passport", "Not covered yet", "Payslip"]

    tab.click("Edit Anmeldung")
    tab.type(details_label, "It has my address.")
    tab.click("Send to the specialist")
    expect tab.texts(css(".written")) == ["It has my address."]

    tab.click("Remove Anmeldung")
    tab.click(css("dialog button", text: "Remove"))
    expect tab.count(css(".description")) == 0
    expect outcomes(tab) == ["Passport", "Missing", "Payslip"]
  })
}

test "a description that has a number is refused, by the page and by the server" with test_tabs {
  play(() => {
    ann = joined("ann")
    tab = ann.open_tab("/")
    fill_in(tab, "Old passport", "It's number C01X00T47.")
    tab.click("Send to the specialist")
    expect tab.screen().contains("Please leave out numbers and dates.")
    expect tab.value("What is it called?") == "Old passport"

    with_number = `{"wording": {"title": "Card", "details": "No. 123456"}}`
    expect ann.post("/_calls/descriptions/add", with_number).contains("leave out numbers")
    expect described_by(ann).is_empty()
  })
}

test "the server refuses a number in a title too" {
  play(() => {
    ann = joined("ann")
    with_number = `{"wording": {"title": "Card 123456", "details": "It's blue."}}`
    expect ann.post("/_calls/descriptions/add", with_number).contains("leave out numbers")
    expect described_by(ann).is_empty()
  })
}

test "a description is saved once, whatever the network does" with test_tabs {
  play(() => {
    ann = joined("ann")
    tab = ann.open_tab("/")
    fill_in(tab, "Anmeldung", "From the town hall.")
    tab.set_network(each(:lost_request(1), :lost_reply(1), :repeat(5s)))
    tab.click("Send to the specialist")
    wait(45s)
    expect described_by(ann).size == 1
  })
}

test "a customer can describe ten documents, and no more" with test_tabs {
  play(() => {
    ann = joined("ann")
    for number in 1..=10 { describe(ann, "Card {number}") }
    expect not ann.open_tab("/").is_visible("Describe a document")
    expect describe(ann, "One more") fails e and e.message.starts_with("You can describe up to 10")
    ann.send(Server.descriptions.remove(Seen.of(described_by(ann)[3])))
    describe(ann, "One more")
    expect described_by(ann)[9].wording.title == "One more"
  })
}

test "nobody can reword or remove another customer's description" {
  play(() => {
    (ann, bo) = (joined("ann"), joined("bo"))
    describe(ann, "Anmeldung")
    anns = copy described_by(ann)[0]
    rewording = Server.descriptions.reword(anns.number, Edit.of(anns.wording, anns.wording))
    expect bo.send(rewording) fails e and e.kind is :not_found
    expect bo.send(Server.descriptions.remove(Seen.of(anns))) fails e and e.kind is :not_found
  })
}

test "the forms for a description say not to describe what's ticked" with test_tabs {
  play(() => {
    (_, ann) = (open_rulebook(), asking("ann", ["Passport"]))
    describe(ann, "Card")
    tab = ann.open_tab("/")
    tab.click(each("Describe a document", "Edit Card"))
    expect tab.is_visible(
      "Don't describe a document that you've ticked. If you're unsure, untick it and describe it here."
    )
  })
}
