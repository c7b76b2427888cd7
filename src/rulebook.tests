import test_tabs { css }
import server/scenarios { anonymous }
import ../share/papers { Accepted }
import ./helpers {
  change_kind, clerk, describe, invited, joined, kind_id, next_referral, open_rulebook,
}
import ./main { play }
import ./referrals

with scenarios

const visa = Kind { name: "Visa", accepted: Accepted { identity: true } }

test "the rulebook starts empty, and only staff can open it" with test_tabs {
  play(() => {
    tab = clerk().open_tab("/rulebook")
    expect tab.is_visible("The rulebook is empty")
    outsider = joined("ann").open_tab("/rulebook")
    expect outsider.is_visible("Only the bank's staff can open the rulebook.")
    expect anonymous().send(Server.rulebook.entries()) fails e and e.kind is :signed_out
  })
}

test "a specialist adds a kind and changes it, and both rulings are shown" with test_tabs {
  play(() => {
    tab = invited("sam", :specialist).0.open_tab("/rulebook")
    tab.click("Add a kind")
    tab.type("Name", "Bank statement")
    tab.click("Address")
    tab.type("Condition, if any", "Recent")
    tab.type("Heading on the checklist", "money")
    tab.click("Add to the rulebook")
    expect tab.texts(css("tbody td"))
      == ["Bank statement", "Work and money", "No", "Yes", "No", "Recent"]

    tab.click("Bank statement")
    tab.click("Address")
    tab.click("Income")
    tab.click("Save the ruling")
    tab.click("Save the ruling")
    expect tab.texts(css(".history .badge")) == ["Income", "Address"]
    expect tab.texts(css(".history small")).all(line => line.starts_with("sam, Mar 1, 2027"))
  })
}

test "a kind that's renamed and taken off the checklist says so, in the table and its history"
    with test_tabs {
  play(() => {
    change_kind(open_rulebook(), "Payslip", kind => {
      kind.name = "Wage slip"
      kind.is_listed = false
    })

    tab = clerk().open_tab("/rulebook")
    expect tab.texts(css("tbody td:first-child:has(.badge)")) == ["Wage slip Off the checklist"]
    tab.click("Wage slip")
    expect tab.texts(css(".history li")).map(line => line.cut(',').0) == [
      "Income From the last three months Off the checklist sam",
      "Income From the last three months Then called “Payslip” sam",
    ]
  })
}

test "whether separate papers each count starts off, and is recorded with the ruling"
    with test_tabs {
  play(() => {
    tab = invited("sam", :specialist).0.open_tab("/rulebook/new")
    expect not tab.is_checked("Separate papers of this kind each count")
    tab.type("Name", "Reference")
    tab.click("Add to the rulebook")
    tab.click("Reference")
    tab.click("Separate papers of this kind each count")
    tab.click("Save the ruling")
    expect tab.texts(css(".history li"))
        .map(ruling => ruling.contains("Separate papers each count"))
      == [true, false]
  })
}

test "of the common kinds, only separate statements and benefits letters each count" {
  play(() => {
    kinds = open_rulebook().send(Server.rulebook.entries()).map(entry => entry.kind)
    expect kinds.filter(kind => kind.counts_each).map(kind => Text(kind.name))
      == ["Bank statement", "Benefits letter"]
  })
}

test "the common kinds are added once, and never replace a ruling" with test_tabs {
  play(() => {
    (sam, _) = invited("sam", :specialist)
    tab = sam.open_tab("/")
    tab.click("Start from common documents")
    expect tab.count(css("tbody tr")) == 16
    expect tab.texts(css("tbody td")).chunks(6).map(cells => cells[..5].join(", "))[1..3] == [
      "Benefits letter, Work and money, No, Yes, Yes",
      "Driving license, Passports and ID cards, Yes, Yes, No",
    ]

    change_kind(sam, "Passport", kind => kind.accepted.address = true)
    sam.send(Server.rulebook.add_common())
    expect sam.send(Server.rulebook.entries()).size == 16
    expect sam.send(Server.rulebook.entry(kind_id(sam, "Passport"))).kind.accepted.address
  })
}

test "two kinds can't have one name, however it's typed" {
  play(() => {
    (sam, _) = invited("sam", :specialist)
    _ = sam.send(Server.rulebook.add(visa))
    _ = sam.send(Server.rulebook.add(Kind { name: "Lease" }))
    in_use = "The rulebook already has a kind with that name."
    expect sam.send(Server.rulebook.add(Kind { name: " VISA" })) fails e and e.message == in_use
    expect change_kind(sam, "Lease", kind => kind.name = "visa") fails e and e.message == in_use
  })
}

test "a second space doesn't put one document on the checklist twice" {
  play(() => {
    twin = Kind { name: "Driving  license", accepted: Accepted { identity: true, address: true } }
    expect open_rulebook().send(Server.rulebook.add(twin)) fails e
      and e.message == "The rulebook already has a kind with that name."
  })
}

// What a keyboard, a paste or a house style can put in a name, and a reader would pass over.
const marks: List<Text> = [
  "", " ", "\t", "\u{a0}", "\u{3000}", "\u{200b}", "\u{200e}", "\u{ad}", "\u{fe0f}", "\u{3164}",
  "'", "’", "-", "–", ".", "(",
]

// The characters of one name: small, capital and wide.
const shapes: List<List<Text>> = [
  ["v", "i", "s", "é", "2"],
  ["V", "I", "S", "E\u{301}", "2"],
  ["ｖ", "ｉ", "ｓ", "ｅ\u{301}", "２"],
]

type Mark = Int where 0 <= it < 16
type Shape = Int where 0 <= it < 3
type Spelling = [(Mark, Shape); 5]

fn spelled(spelling: Spelling) -> Kind {
  var name = ""
  for at, (mark, shape) in spelling { name.add(marks[mark] + shapes[shape][at]) }
  Kind { name }
}

test "no export gives a kind a name that reads like another's" (first: Spelling, second: Spelling) {
  play(() => {
    (sam, twin) = (open_rulebook(), spelled(second))
    _ = sam.send(Server.rulebook.add(spelled(first)))
    describe(joined("ann"), "Card")
    in_use = "The rulebook already has a kind with that name."
    expect sam.send(Server.rulebook.add(twin)) fails e and e.message == in_use
    expect change_kind(sam, "Payslip", kind => kind.name = twin.name) fails e
      and e.message == in_use
    expect sam.send(Server.referrals.recognize_as_new(next_referral(sam), twin)) fails e
      and e.message == in_use

    // A kind's own name can be tidied.
    change_kind(sam, spelled(first).name, kind => kind.name = twin.name)
  })
}

test "names that differ in a letter, an accent, a digit or a symbol are different kinds" {
  play(() => {
    (sam, _) = invited("sam", :specialist)
    for name in [
      "Visa", "Visá", "Visa B", "Visa 2", "Visa <90 days", "Visa >90 days", "护照", "驾照",
    ] {
      _ = sam.send(Server.rulebook.add(Kind { name }))
    }
  })
}

test "a specialist can't overwrite a ruling that they haven't seen" {
  play(() => {
    ((sam, _), (sue, _)) = (invited("sam", :specialist), invited("sue", :specialist))
    id = sam.send(Server.rulebook.add(visa))
    change_kind(sue, "Visa", kind => kind.accepted.identity = false)
    late = Edit.of(visa, Kind { ..visa, condition: "In date" })
    expect sam.send(Server.rulebook.change(id, late)) fails e and e.code == "changed_elsewhere"
  })
}

test "a clerk can read a ruling, but can't make one" with test_tabs {
  play(() => {
    ((sam, _), (cleo, _)) = (invited("sam", :specialist), invited("cleo", :clerk))
    id = sam.send(Server.rulebook.add(visa))
    tab = cleo.open_tab("/rulebook")
    expect not tab.is_visible("Add a kind")
    tab.click("Visa")
    expect tab.is_visible("Identity") and not tab.is_visible("Save the ruling")

    refusal = "Only a specialist can rule on documents."
    expect cleo.send(Server.rulebook.add_common()) fails e and e.message == refusal
    expect cleo.send(Server.rulebook.add(Kind { name: "Lease" })) fails e and e.message == refusal
    expect cleo.send(Server.rulebook.change(id, Edit.of(visa, visa))) fails e
      and e.message == refusal
  })
}
