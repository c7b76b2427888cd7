// Scenes about what a preferred identity does to an answer and a list. offers.tests has those about
// naming one.
import test_tabs { css }
import server/scenarios { checkpoint }
import ../share/account_types { first_type_id }
import ../share/papers { Proof }
import ./helpers {
  all_mailed, also_opened, answers_and_list, asking, change_kind, choose_account, clerk,
  complete_set, describe_as, invited, open_rulebook, outcomes, prefer, rulebook_preferring_permit,
  say_how_many, send_list, set_not_taken, set_ticks, to_bring, tray_counts,
}
import ./inquiry
import ./lists
import ./main { play }

with scenarios

const permit = "Residence permit"

test "the preferred kind is the identity in the answer, at the desk and on a list" with test_tabs {
  play(() => {
    (sam, ann) = (rulebook_preferring_permit(), asking("ann", complete_set + [permit]))
    for tab in answers_and_list(ann, "ann") {
      expect outcomes(tab) == [permit, "Utility bill", "Payslip"]
      expect not tab.screen().lower_ascii().contains("prefer")
    }

    if each(true, false) {
      choose_account(ann, "Basic account")
      expect outcomes(ann.open_tab("/")) == ["Passport", permit]
    } else {
      change_kind(sam, permit, kind => kind.accepted.identity = false)
      expect to_bring(ann) == ["Passport", permit, "Payslip"]
    }
  })
}

test "a preference never leaves a gap that the papers would cover" {
  play(() => {
    (_, flo) = (rulebook_preferring_permit(), asking("flo", ["Passport", permit]))
    expect to_bring(flo) == ["Passport", permit, "Missing"]
    set_ticks(flo, ["Bank statement"])
    expect to_bring(flo) == ["Passport", permit, "Bank statement"]
    say_how_many(flo, "Bank statement", 2)
    expect to_bring(flo) == [permit, "Bank statement", "Bank statement"]
  })
}

test "each other account goes by its own preference" with test_tabs {
  play(() => {
    prefer(rulebook_preferring_permit(), "Basic account", "National ID card")
    cy = asking("cy", ["Passport", "National ID card", "Tenancy agreement"])
    for tab in answers_and_list(cy, "cy") {
      expect outcomes(tab) == ["Passport", "Tenancy agreement", "Missing"]
      expect also_opened(tab)
        == ["Basic account", "Identity", "National ID card", "Address", "Tenancy agreement"]
    }
  })
}

test "a recognized document is preferred too, while the account takes its kind" with test_tabs {
  play(() => {
    (sam, di) = (rulebook_preferring_permit(), asking("di", complete_set))
    describe_as(di, sam, permit, ["Blue card"])
    expect di.open_tab("/").texts(css(".answers .proof-identity p"))[..2]
      == [permit, "The one that you described as “Blue card”"]

    set_not_taken(sam, "Standard account", [permit])
    expect to_bring(di) == ["Passport", "Utility bill", "Payslip"]
    set_not_taken(sam, "Standard account", [])
    expect to_bring(di) == [permit, "Utility bill", "Payslip"]
  })
}

// ## Lists that were sent before a change of preference

test "a new preference changes the answer, but the list stays current and nobody is mailed"
    with test_tabs {
  play(() => {
    (sam, cleo, since) = (rulebook_preferring_permit(), clerk(), checkpoint())
    bo = asking("bo", complete_set + ["National ID card"])
    send_list(cleo, "bo")
    as_sent = bo.send(Server.lists.mine())
    expect outcomes(bo.open_tab("/lists")) == ["Passport", "Utility bill", "Payslip"]

    prefer(invited("sue", :specialist).0, "Standard account", "National ID card")
    expect outcomes(bo.open_tab("/")) == ["National ID card", "Utility bill", "Payslip"]
    expect bo.send(Server.lists.mine()) == as_sent and not as_sent.is_out_of_date
    expect all_mailed(since, "bo").is_empty() and tray_counts(cleo) == [0, 0, 1, 0]

    tab = sam.open_tab("/rulebook/types/{first_type_id}")
    expect tab.texts(css(".history p")).filter(line => line.starts_with("Prefers"))
      == ["Prefers as identity: National ID card", "Prefers as identity: Residence permit"]
    expect tab.texts(css(".history small")).map(line => line.cut(',').0)
      == ["sue", "sam", "As it started"]
  })
}

test "a list stays current when a preference moves its gap, and lapses once that's filled" {
  play(() => {
    (sam, cleo, since) = (open_rulebook(), clerk(), checkpoint())
    change_kind(sam, "Payslip", kind => kind.accepted.identity = true)
    ann = asking("ann", [permit, "Payslip", "Mobile phone bill"])
    sent_with_preference = each(true, false)
    for step in 0..3 {
      is_preferred = sent_with_preference == (step != 1)
      prefer(sam, "Standard account", if is_preferred { permit } else { none })
      if step == 0 { send_list(cleo, "ann") }
      mine = ann.send(Server.inquiry.mine())
      expect mine.advice.gaps() == [if is_preferred { Proof.address } else { :income }]
      expect not mine.is_out_of_date and all_mailed(since, "ann").is_empty()
    }

    prefer(sam, "Standard account", if each(true, false) { permit } else { none })
    change_kind(sam, "Mobile phone bill", kind => kind.accepted.address = true)
    expect all_mailed(since, "ann") == [1]
  })
}
