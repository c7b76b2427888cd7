import test_tabs
import server/scenarios { Checkpoint, becomes_true, checkpoint, last_as_reply, wait }
import ./helpers {
  asking, clerk, complete_set, customer_id, describe, next_referral, open_rulebook, outcomes,
  send_list, signed_in,
}
import ./main { play }
import ./people
import ./referrals

with scenarios

fn mail_to_ann(since: Checkpoint) -> Text {
  expect becomes_true(20s, () => not since.outgoing_calls("MAIL ann@example.com").is_empty())
  expect since.outgoing_calls("MAIL ann@example.com").size == 1
  copy last_as_reply(since.outgoing_calls("MAIL ann@example.com")).body
}

test "a customer is mailed a link to their list, and none of what's in it" {
  play(() => {
    (_, cleo, _) = (open_rulebook(), clerk(), asking("ann", complete_set))
    since = checkpoint()
    send_list(cleo, "ann", "Bring your passport.")
    expect mail_to_ann(since).lines() == [
      "A clerk has sent you a list of what to bring to open your account. Sign in to read it:",
      "",
      "https://app.example/lists",
    ]
  })
}

test "a customer is mailed when the specialist has a question" {
  play(() => {
    sam = open_rulebook()
    describe(asking("ann", ["Passport"]), "Club card")
    since = checkpoint()
    sam.send(Server.referrals.ask(next_referral(sam), "Which club?"))
    text = mail_to_ann(since)
    expect text.contains("https://app.example/inquiry#unlisted")
      and not text.lower_ascii().contains("club")
  })
}

test "a disabled customer's mail is dropped, but they can read their list once they're enabled"
    with test_tabs {
  play(() => {
    (_, cleo, _) = (open_rulebook(), clerk(), asking("ed", complete_set))
    (admin, id, since) = (signed_in("admin"), customer_id(cleo, "ed"), checkpoint())
    admin.send(Server.people.set_disabled(id, true))
    send_list(cleo, "ed")
    wait(1m)
    admin.send(Server.people.set_disabled(id, false))
    wait(20m)
    expect since.outgoing_calls("MAIL ed@example.com").is_empty()
    expect outcomes(signed_in("ed").open_tab("/lists")) == ["Passport", "Utility bill", "Payslip"]
  })
}
