// Scenes about the other accounts that a customer's papers would open.
import test_tabs { BrowserTab, css }
import server/scenarios { checkpoint }
import ./helpers {
  all_mailed, also_opened, asking, change_type, clerk, customer_id, describe_as, holding,
  hostel_letter, is_current, joined, open_rulebook, outcomes, prefer, savings, send_list,
  set_not_taken, set_ticks, tray_counts,
}
import ./main { play }
import ./offers

with scenarios

test "a newcomer with no income is told of Basic account, switches, and gets a list for it"
    with test_tabs {
  play(() => {
    (_, cleo, ann) = (open_rulebook(), clerk(), asking("ann", ["Passport", hostel_letter]))
    send_list(cleo, "ann")
    (since, answer, list) = (checkpoint(), ann.open_tab("/inquiry"), ann.open_tab("/lists"))
    for tab in [answer, list, cleo.open_tab("/desk/{customer_id(cleo, "ann")}")] {
      expect tab.screen().contains("2 of 3 proofs covered")
      expect outcomes(tab) == ["Passport", hostel_letter, "Missing"]
      expect also_opened(tab) == ["Basic account", "Identity", "Passport", "Address", hostel_letter]
    }

    expect not list.is_visible("Switch to Basic account")
    answer.click("Switch to Basic account")
    expect answer.is_visible("Your papers will do") and also_opened(answer).is_empty()
    expect not is_current(ann) and tray_counts(cleo) == [1, 0, 0, 0]
    expect all_mailed(since, "ann").is_empty()

    send_list(cleo, "ann")
    list.reload()
    expect list.is_visible("For ann, to open Basic account") and also_opened(list).is_empty()
    expect list.is_visible("Bring these two documents to the branch.")
    expect outcomes(list) == ["Passport", hostel_letter]
  })
}

test "each other account comes with its own use of the papers, oldest first" with test_tabs {
  play(() => {
    (sam, bo) = (open_rulebook(), holding("bo", ["Passport", "Bank statement"]))
    _ = sam.send(Server.offers.add(savings))
    tab = bo.open_tab("/")
    expect outcomes(tab) == ["Passport", "Bank statement", "Missing"]
    expect also_opened(tab).chunks(5).map(lines => lines.join(", ")) == [
      "Basic account, Identity, Passport, Address, Bank statement",
      "Savings account, Identity, Passport, Income, Bank statement",
    ]

    tab.click("Switch to Savings account")
    expect tab.is_checked("Savings account") and tab.is_visible("Your papers will do")
    expect also_opened(tab).is_empty()

    tab.click("Bank statement")
    expect tab.is_visible("1 of 2 proofs covered") and also_opened(tab).is_empty()
    expect tab.texts(css(".answers h3")) == ["Identity", "Income"]
    expect tab.texts(css(".remedy li")) == [
      "Payslip",
      "Employment contract",
      "Bank statement",
      "Benefits letter",
      "Scholarship letter",
      "Tax notice",
    ]
  })
}

test "an account isn't named if it's off offer, or would need a paper twice or one that it doesn't take"
    with test_tabs {
  play(() => {
    (sam, ann) = (open_rulebook(), holding("ann", ["Driving license"]))
    expect also_opened(ann.open_tab("/")).is_empty()
    set_ticks(ann, ["Utility bill"])
    expect also_opened(ann.open_tab("/"))[0] == "Basic account"

    if each(true, false) {
      change_type(sam, "Basic account", it => it.is_on_offer = false)
    } else {
      set_not_taken(sam, "Basic account", ["Utility bill"])
    }

    expect also_opened(ann.open_tab("/")).is_empty()
  })
}

// Whether all of an element is in the window, and in the part of the answer that's scrolled to.
fn is_in_sight(tab: BrowserTab, target: Str) -> Bool {
  (box, answer) = (tab.bounding_box(target), tab.bounding_box(css(".answer")))
  box.y >= max(answer.y, 0.0) and box.y + box.height <= min(answer.y + answer.height, 800.0)
}

test "another account's name and button are in sight, however long the answer is" with test_tabs {
  set_time_limit(2m)
  play(() => {
    (sam, ed, is_long) = (open_rulebook(), joined("ed"), each(false, true))
    prefer(sam, "Standard account", "Residence permit")
    if is_long {
      _ = sam.send(Server.offers.add(savings))
      describe_as(ed, sam, "Driving license", ["Führerschein"])
    }

    tab = ed.open_tab("/")
    tab.resize(1280, 800)
    tab.click("Driving license")
    tab.click("Bank statement")
    expect outcomes(tab)[2] == "Missing"
    if is_long {
      tab.click("Ask for my list")
      send_list(clerk(), "ed")
      tab.reload()
      tab.click("More ways, by rearranging")
    } else {
      expect is_in_sight(tab, css(".gap .outcome"))
    }

    for pixels in [-2000.0, 400.0] {
      tab.scroll_by(css(".checklist legend", text: "Home and bills"), 0.0, pixels)
      expect is_in_sight(tab, css("h3", text: "Your papers would open Basic account"))
      expect is_in_sight(tab, "Switch to Basic account")
    }

    tab.click("Switch to Basic account")
    expect tab.is_visible("Your papers will do")
  })
}
