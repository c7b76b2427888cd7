import calls { Edit, Seen }
import tasks
import test_tabs { css }
import server/scenarios { TestClient, becomes_true, checkpoint, kill, last_as_reply, start }
import ../share/papers { Accepted, Kind }
import ./descriptions
import ./helpers {
  all_mailed, asking, change_kind, change_type, clerk, close, complete_set, customer_id, describe,
  describe_as, described_by, is_current, kind_id, lapses_mailed, next_referral, open_rulebook,
  say_how_many, send_list, set_ticks, signed_in, tray_counts, two_letters,
}
import ./inquiry
import ./main { play }
import ./people
import ./referrals
import ./rulebook

with scenarios

fn with_two_statements(cleo: TestClient, name: Str) -> TestClient {
  customer = asking(name, ["Passport", "Bank statement"])
  say_how_many(customer, "Bank statement", 2)
  send_list(cleo, name)
  customer
}

fn count_each_statement(specialist: TestClient, is_on: Bool) {
  change_kind(specialist, "Bank statement", kind => kind.counts_each = is_on)
}

test "a list's lapse is mailed once, and not at all if the inquiry is closed" with test_tabs {
  play(() => {
    (sam, cleo, since) = (open_rulebook(), clerk(), checkpoint())
    (ann, bo) = (with_two_statements(cleo, "ann"), with_two_statements(cleo, "bo"))
    close(cleo, "bo")
    as_sent = ann.open_tab("/lists").texts(css(".letter"))

    count_each_statement(sam, false)
    expect all_mailed(since, "ann") == [1]
    mail = last_as_reply(since.outgoing_calls("MAIL ann@example.com"))
    expect mail.header("subject") == "Your list is out of date"
    expect mail.body.lines() == [
      "Your list of what to bring has gone out of date, so please check it before you go to the branch. Sign in to read it:",
      "",
      "https://app.example/lists?number=1",
    ]

    tab = ann.open_tab("/lists?number=1")
    expect tab.texts(css(".letter")) == as_sent
      and tab.screen().contains("This list is out of date")
    expect tray_counts(cleo) == [1, 0, 0, 1]

    count_each_statement(sam, true)
    expect tray_counts(cleo) == [0, 0, 1, 1]
    kill()
    start([])
    count_each_statement(sam, false)
    bo.send(Server.inquiry.ask_for_list())
    expect all_mailed(since, "ann") == [1] and lapses_mailed(since, "bo").is_empty()

    // A new list gets a mail of its own, and so does a list whose inquiry has been reopened.
    count_each_statement(sam, true)
    send_list(cleo, "ann")
    count_each_statement(sam, false)
    expect all_mailed(since, "ann") == [1, 2] and lapses_mailed(since, "bo") == [1]
  })
}

test "a customer's own change isn't mailed, and nor is a ruling on a list that's already old" {
  play(() => {
    (sam, cleo, since, cy) = (open_rulebook(), clerk(), checkpoint(), asking("cy", ["Passport"]))
    describe_as(cy, sam, "Benefits letter", two_letters)
    send_list(cleo, "cy")
    if each(true, false) {
      cy.send(Server.descriptions.remove(Seen.of(described_by(cy)[1])))
    } else {
      set_ticks(cy, ["Passport"], is_ticked: false)
    }

    expect not is_current(cy)
    change_kind(sam, "Passport", kind => kind.condition = "Biometric")
    expect all_mailed(since, "cy").is_empty()
  })
}

test "a specialist isn't mailed about their own ruling" {
  play(() => {
    (_, cleo, since) = (open_rulebook(), clerk(), checkpoint())
    for name in ["ann", "bo"] { _ = with_two_statements(cleo, name) }
    signed_in("admin").send(Server.people.set_role(customer_id(cleo, "ann"), :specialist))
    count_each_statement(signed_in("ann"), false)
    expect all_mailed(since, "bo") == [1] and lapses_mailed(since, "ann").is_empty()
  })
}

test "each kind of verdict is mailed if it takes away a document on the list" {
  play(() => {
    (sam, cleo, since, cy) = (open_rulebook(), clerk(), checkpoint(), asking("cy", ["Passport"]))
    describe_as(cy, sam, "Benefits letter", two_letters + ["Spare"])
    send_list(cleo, "cy")
    number = each(2, 3)
    seen = Seen.of(sam.send(Server.referrals.one(customer_id(cleo, "cy"), number)))
    match each(0..4) {
      0 => sam.send(Server.referrals.decline(seen, "Too old."))
      1 => sam.send(Server.referrals.ask(seen, "How old is it?"))
      2 => sam.send(Server.referrals.recognize(seen, kind_id(sam, "Payslip")))
      else => sam.send(Server.referrals.recognize_as_new(seen, Kind { name: "Leaflet" }))
    }

    expect all_mailed(since, "cy").size == if number == 2 { 1 } else { 0 }
  })
}

test "a new kind is mailed to someone whose list had nothing to suggest" {
  play(() => {
    (admin, since) = (signed_in("admin"), checkpoint())
    _ = admin.send(Server.rulebook.add(Kind {
      name: "Passport",
      accepted: Accepted { identity: true },
    }))

    (_, bo) = (asking("ann", ["Passport"]), asking("bo", ["Passport"]))
    describe(bo, "Wage slip")
    send_list(admin, "ann")
    payslip = Kind { name: "Payslip", accepted: Accepted { income: true } }
    match each(0..3) {
      0 => _ = admin.send(Server.rulebook.add(payslip))
      1 => admin.send(Server.rulebook.add_common())
      else => admin.send(Server.referrals.recognize_as_new(next_referral(admin), payslip))
    }

    expect all_mailed(since, "ann") == [1] and lapses_mailed(since, "bo").is_empty()
  })
}

test "a change to a type is mailed as a ruling is, and the mail names no account" {
  play(() => {
    (sam, cleo, since, _) = (open_rulebook(), clerk(), checkpoint(), asking("ann", complete_set))
    send_list(cleo, "ann")
    change_type(sam, "Standard account", it => it.description = "Reworded.")
    expect all_mailed(since, "ann").is_empty()
    change_type(sam, "Standard account", it => it.needs.income = false)
    expect all_mailed(since, "ann") == [1]
    expect not last_as_reply(since.outgoing_calls("MAIL ann@example.com")).body.contains("account")
  })
}

// The id of a kind, and an edit that has the bank stop accepting it.
fn refusal_of(specialist: TestClient, name: Str) -> (Text, Edit<Kind>) {
  id = kind_id(specialist, name)
  saved = specialist.send(Server.rulebook.entry(id)).kind
  (id, Edit.of(saved, Kind { ..saved, accepted: Accepted {} }))
}

test "three rulings at once send one mail" {
  play(() => {
    (sam, cleo, since, _) = (open_rulebook(), clerk(), checkpoint(), asking("ann", complete_set))
    send_list(cleo, "ann")
    edits = complete_set.map(name => refusal_of(sam, name))
    replies = tasks.map_index(3, i => sam.post_call(Server.rulebook.change(edits[i].0, edits[i].1)))
    expect replies.all(reply => reply.status() == 200)
    expect all_mailed(since, "ann") == [1]
  })
}

test "a lapse's mail isn't lost if the server crashes or its disk fails" {
  set_time_limit(2m)
  play(() => {
    (sam, cleo, since, _) = (open_rulebook(), clerk(), checkpoint(), asking("ann", complete_set))
    send_list(cleo, "ann")
    (id, refusal) = refusal_of(sam, "Payslip")
    same_call = sam.with_header("idempotency-key", "one-ruling")

    // The mail waits until the faults are over, since a crash as the relay takes it can repeat it.
    scenarios.set_peer("smtp", :down)
    _ = simulate(() => same_call.post_call(Server.rulebook.change(id, refusal)))
    _ = same_call.send(Server.rulebook.change(id, refusal))
    scenarios.set_peer("smtp", :ok)
    expect becomes_true(15m, () => not lapses_mailed(since, "ann").is_empty())
    expect all_mailed(since, "ann") == [1]
  })
}
