// Scenes about the warnings at the foot of an answer or a list (site/src/warnings.stet).
import test_tabs { BrowserTab, css }
import server/scenarios { checkpoint }
import ../share/advice { Advice }
import ../share/papers { Proof }
import ./helpers {
  all_mailed, answers_and_list, asking, change_kind, clerk, complete_set, describe_as, is_current,
  joined, open_rulebook, outcomes, proposal_for, say_how_many, send_list, set_ticks,
}
import ./main { play }
import ./samples { every_ruling, remedies }

with scenarios

// ## One kind used twice

test "an answer and a list ask for two separate statements" with test_tabs {
  play(() => {
    (_, ann) = (open_rulebook(), asking("ann", ["Passport", "Bank statement"]))
    say_how_many(ann, "Bank statement", each(2, 3))
    for tab in answers_and_list(ann, "ann") {
      expect outcomes(tab) == ["Passport", "Bank statement", "Bank statement"]
      expect tab.texts(css(".separate"))
        == ["Bank statement: bring two separate papers, one for address and one for income."]
    }
  })
}

test "another account warns of separate papers, as its own answer would" with test_tabs {
  play(() => {
    (sam, cy) = (open_rulebook(), joined("cy"))
    change_kind(sam, "Benefits letter", kind => kind.accepted.identity = true)
    describe_as(cy, sam, "Benefits letter", ["Housing letter", "Child letter"])
    tab = cy.open_tab("/")
    as_other = tab.texts(css(".other-account p"))
    expect as_other.has("The one that you described as “Child letter”")
    expect tab.count(css(".other-account .verdict")) == 2
    tab.click("Switch to Basic account")
    expect tab.texts(css(".answers p, .answer > .verdict")) == as_other
  })
}

// ## One paper entered as two kinds

const warning = "These must all be separate papers. One that you entered twice, such as by ticking it and describing it, can serve only once."

test "an answer and a list warn if they use a described document along with another"
    with test_tabs {
  play(() => {
    (sam, flo) = (open_rulebook(), asking("flo", ["Employment contract"]))
    identity = each("Passport", "Missing")
    set_ticks(flo, [identity])
    describe_as(flo, sam, "Payslip", ["Letter from my employer"])
    for tab in answers_and_list(flo, "flo") {
      expect outcomes(tab) == [identity, "Employment contract", "Payslip"]
      expect tab.is_visible(warning) and tab.count(css(".separate")) == 0
    }
  })
}

test "there's no warning if no described document is used, or it's the only one" with test_tabs {
  play(() => {
    (sam, gus) = (open_rulebook(), asking("gus", complete_set))
    if each(false, true) {
      describe_as(gus, sam, "Tax notice", ["Steuerbescheid"])
      set_ticks(gus, complete_set, is_ticked: each(true, false))
    }

    for tab in answers_and_list(gus, "gus") {
      expect outcomes(tab).size == 3 and not tab.is_visible(warning)
    }
  })
}

// ## One kind suggested for several gaps

fn one_gap_warnings(tab: BrowserTab) -> List<Text> {
  tab.texts(css(".verdict")).filter(line => line.contains("only one gap"))
}

test "a kind that counts once is named as filling one gap, and a list keeps that as it was sent"
    with test_tabs {
  play(() => {
    (sam, cy, since) = (open_rulebook(), asking("cy", ["Passport"]), checkpoint())
    tabs = answers_and_list(cy, "cy")
    both = "Employment contract and Tax notice can each fill only one gap, however many you have."
    for tab in tabs { expect one_gap_warnings(tab) == [both] }

    change_kind(sam, "Tax notice", kind => kind.counts_each = true)
    for tab in tabs { tab.reload() }
    [answer, desk, list] = tabs else never
    for tab in [answer, desk] {
      expect one_gap_warnings(tab)
        == ["Employment contract can fill only one gap, however many you have."]
    }

    expect one_gap_warnings(list) == [both] and is_current(cy)
    expect all_mailed(since, "cy").is_empty()

    answer.click("Basic account")
    expect outcomes(answer) == ["Passport", "Missing"] and one_gap_warnings(answer).is_empty()
  })
}

test "a kind that's suggested for a second gap by rearranging is named too" with test_tabs {
  play(() => {
    (_, held) = (open_rulebook(), each("Bank statement", "Utility bill"))
    named =
      "Residence permit and Driving license can each fill only one gap, however many you have."
    for tab in answers_and_list(asking("di", [held]), "di") {
      expect outcomes(tab) == ["Missing", held, "Missing"]
      expect one_gap_warnings(tab) == if held == "Bank statement" { [named] } else { [] }
    }
  })
}

// ## One document moved for two gaps

test "a list that offers one document for two gaps says that it can't fill both" with test_tabs {
  play(() => {
    (sam, cleo, ann) = (open_rulebook(), clerk(), asking("ann", ["Benefits letter"]))
    change_kind(sam, "Benefits letter", kind => kind.accepted.identity = true)
    send_list(cleo, "ann")
    tab = ann.open_tab(each("/lists", "/inquiry"))
    expect tab.is_visible(
      "Your Benefits letter can serve as only one proof, so use it for at most one of these gaps."
    )
  })
}

// What would serve as each proof, for every way of taking one of a list's remedies for each gap. A
// document that the customer has yet to find is none.
fn ways_to_follow(advice: Advice) -> List<List<Text?>> {
  var ways: List<List<Text?>> = [
    Proof.all.map(proof => if advice.get(proof) is :bring(paper) { paper.name } else { none }),
  ]
  for gap in advice.gaps() {
    ways = ways.flat_map(way => remedies(advice.get(gap)).map(remedy => {
      var serving = copy way
      serving[Int(remedy.proof)] = none
      for move in remedy.moves { serving[Int(move.to)] = move.name }
      serving
    }))
  }

  ways
}

test "whatever a customer holds, filling all of a list's gaps never uses a document twice unawares"
    with test_tabs {
  set_time_limit(2m)
  play(() => {
    (sam, cleo, held) = (open_rulebook(), clerk(), ["Student card", "Tax notice"])
    tab = asking("ann", held).open_tab("/lists")
    for first in every_ruling {
      change_kind(sam, held[0], kind => kind.accepted = first)
      for second in every_ruling {
        change_kind(sam, held[1], kind => kind.accepted = second)
        ways = ways_to_follow(proposal_for(cleo, "ann").value.advice)
        send_list(cleo, "ann")
        tab.reload()
        for name in held {
          expect tab.screen().contains("Your {name} can serve as only one proof")
            == ways.any(serving => serving.count(used => used == name) > 1)
        }
      }
    }
  })
}
