import calls { Edit, Seen }
import extra/data_table { Query }
import server/access_test { Customer }
import server/scenarios { TestClient, anonymous, checkpoint }
import server/two_worlds
import ../share/account_types { AccountType, first_type_id, standard_account }
import ../share/advice { Advice }
import ../share/papers { Kind }
import ../share/unlisted { Wording }
import ./descriptions { Described }
import ./helpers {
  asking, change_kind, change_type, choose_account, clerk, complete_set, customer_id, describe,
  described_by, invited, joined, kind_id, mailed_code, next_referral, open_rulebook, proposal_for,
  recognize_next, savings, say_how_many, send_list, set_ticks, signed_in,
}
import ./inquiry
import ./lists { Proposal }
import ./main { play }
import ./offers
import ./people
import ./referrals { Pile, Referral }
import ./reset
import ./rulebook

// This fails if a user can see or change what's another's, or use what's only for staff. It finds
// each export by itself.
test "each route keeps users apart" with scenarios {
  set_time_limit(5m)
  access_test.run(play, set_up_users, [
    :shared("/_calls/account/join"),
    :shared("/_calls/reset/*"),
    :shared_input("POST /_calls/inquiry/tick", "kind_id"),  // The checklist is everyone's.
    :shared_input("POST /_calls/inquiry/set_count", "kind_id"),
    :shared_input("POST /_calls/inquiry/choose", "type_id"),
  ])
}

// This plays a scene twice, changing only a secret, and fails if any route then sends an outsider
// something different.
test "only an admin can tell what someone's email address is" with scenarios {
  set_time_limit(5m)
  two_worlds.run(play, worlds => {
    (admin, (bo, _)) = (signed_in("admin"), invited("bo"))
    statement = kind_id(open_rulebook(), "Bank statement")
    set_ticks(bo, ["Bank statement"])
    _ = worlds.secretly_either(
      owner: admin,
      outsiders: [bo, anonymous()],
      () => admin.post_call(Server.people.invite("Ann", "ann@example.com", :customer)),
      () => admin.post_call(Server.people.invite("Ann", "amy@example.com", :customer)),
    )
    for outsider in [bo, anonymous()] { try_other_calls(outsider, "nobody", statement) }
  })
}

test "another customer can't tell what someone chose, holds, has described or was sent"
    with scenarios {
  set_time_limit(5m)
  two_worlds.run(play, worlds => {
    (sam, cleo, ann, bo) =
      (open_rulebook(), clerk(), asking("ann", complete_set), asking("bo", ["Passport"]))
    _ = worlds.secretly(owner: ann, outsiders: [bo, anonymous()], () => {
      choose_account(ann, "Basic account")
      set_ticks(ann, ["Benefits letter"])
      say_how_many(ann, "Benefits letter", 2)
      describe(ann, "Card")
      cleo.post_call(Server.lists.send(proposal_for(cleo, "ann"), "A private note."))
    })

    for outsider in [bo, anonymous()] {
      try_other_calls(outsider, customer_id(cleo, "ann"), kind_id(sam, "Benefits letter"))
    }
  })
}

test "a clerk can't tell what someone chose or holds until they ask for a list" with scenarios {
  set_time_limit(5m)
  two_worlds.run(play, worlds => {
    (sam, cleo, ann) = (open_rulebook(), clerk(), joined("ann"))
    describe(ann, "Card")
    (anns_id, passport) = (next_referral(sam).value.customer_id, kind_id(sam, "Passport"))
    _ = asking("bo", ["Passport"])
    _ = worlds.secretly(owner: ann, outsiders: [cleo], () => {
      choose_account(ann, "Basic account")
      describe(ann, "Permit")
      ann.post_call(Server.inquiry.tick(passport, true))
    })

    try_other_calls(cleo, anns_id, passport)
  })
}

test "a specialist can't tell whose description they're reading" with scenarios {
  set_time_limit(5m)
  two_worlds.run(play, worlds => {
    (sam, admin, since) = (open_rulebook(), signed_in("admin"), checkpoint())
    _ = worlds.secretly_either(
      owner: admin,
      outsiders: [sam],
      () => admin.post_call(Server.people.invite("Ann", "ann@example.com", :customer)),
      () => admin.post_call(Server.people.invite("Amy", "ann@example.com", :customer)),
    )
    anonymous().send(Server.reset.set_password(mailed_code("ann", since), "a-password"))
    ann = signed_in("ann")
    for title in ["Card", "Permit", "Pass", "Letter", "Spare"] { describe(ann, title) }
    ann.send(Server.inquiry.ask_for_list())
    rule_in_each_way(sam)
  })
}

test "a specialist can't tell what someone has chosen, ticked, asked for or been sent"
    with scenarios {
  set_time_limit(5m)
  two_worlds.run(play, worlds => {
    (sam, cleo, ann) = (open_rulebook(), clerk(), joined("ann"))
    for title in ["Card", "Permit", "Pass", "Letter", "Spare"] { describe(ann, title) }
    _ = worlds.secretly(owner: ann, outsiders: [sam], () => {
      choose_account(ann, "Basic account")
      set_ticks(ann, complete_set)
      ann.send(Server.inquiry.ask_for_list())
      cleo.post_call(Server.lists.send(proposal_for(cleo, "ann"), "A private note."))
    })

    // Her list lapses, if she has one.
    change_kind(sam, "Utility bill", kind => kind.accepted.address = false)
    change_type(sam, "Basic account", it => it.is_on_offer = false)
    rule_in_each_way(sam)
  })
}

// Gives four descriptions a verdict each, and then reads every pile and what's in it.
fn rule_in_each_way(specialist: TestClient) {
  recognize_next(specialist, "Passport")
  specialist.send(Server.referrals.recognize_as_new(next_referral(specialist), Kind {
    name: "Permit",
  }))

  specialist.send(Server.referrals.ask(next_referral(specialist), "Has it a photo?"))
  specialist.send(Server.referrals.decline(next_referral(specialist), "Too old."))
  for pile in Pile.all {
    for search in ["", "ann"] {
      for row in specialist.send(Server.referrals.list(pile, Query { search })).page.rows {
        _ = specialist.send(Server.referrals.one(row.customer_id, row.number))
      }
    }
  }

  try_other_calls(
    specialist,
    next_referral(specialist).value.customer_id,
    kind_id(specialist, "Passport"),
  )
}

// two_worlds can't make up these calls' arguments by itself.
fn try_other_calls(outsider: TestClient, id: Str, ticked_id: Str = "passport") {
  _ = outsider.post_call(Server.inquiry.set_count(ticked_id, 2))
  _ = outsider.post_call(Server.offers.add(savings))
  reworded = AccountType { ..standard_account, description: "Reworded." }
  _ = outsider.post_call(Server.offers.change(first_type_id, Edit.of(standard_account, reworded)))

  wording = Wording { title: "Card", details: "From the town hall." }
  described = Described { number: 1, wording, verdict: :waiting, kind: none }
  seen = Seen.of(Referral { customer_id: id, described, ruled_by: none })
  _ = outsider.post_call(Server.referrals.recognize(seen, "passport"))
  _ = outsider.post_call(Server.referrals.recognize_as_new(seen, Kind { name: "Card" }))

  advice = Advice { identity: :gap([]), address: :gap([]), income: :gap([]) }
  _ = outsider.post_call(
    Server.lists.send(
      Seen.of(Proposal { customer_id: id, advice, own_names: [], others: [], sent_count: 0 }),
      "",
    )
  )
}

// Refuses a role every route but those of its own account and its `work`, so that a route that's
// added later is tested too.
fn all_but(work: Str) -> Text {
  "/_calls/* except /_calls/account/* /_calls/reset/* /_calls/session /_calls/sign_out {work}"
}

// This is called for each of two users, on one server.
fn set_up_users(name: Str) -> Customer {
  (user, signed_out, admin) = (joined(name), joined("old-{name}"), signed_in("admin"))
  expect signed_out.post("/_calls/sign_out", "").status() == 204
  (desk_clerk, _) = invited("clerk-{name}", :clerk)
  (specialist, _) = invited("specialist-{name}", :specialist)
  (leaver, leaver_id) = invited("left-{name}", :clerk)
  use_each_export(name, user, desk_clerk, specialist)
  Customer {
    people: [user],
    staff: [copy admin, copy desk_clerk, copy specialist],
    staff_only: [
      "/_calls/people/* /_calls/desk/* /_calls/lists/send /_calls/rulebook/* /_calls/referrals/*",
      "/_calls/offers/*",
    ],
    refused: [
      (signed_out, "/_calls/account/me"),
      (
        desk_clerk,
        all_but(
          "/_calls/rulebook/entries /_calls/rulebook/entry /_calls/offers/entries /_calls/offers/entry /_calls/desk/* /_calls/lists/send"
        ),
      ),
      (specialist, all_but("/_calls/rulebook/* /_calls/offers/* /_calls/referrals/*")),
    ],
    leavers: [(leaver, admin.new_call(Server.people.set_disabled(leaver_id, true)))],
  }
}

// The test can't make up the calls that depend on what a page has seen, so this shows it one of
// each.
fn use_each_export(name: Str, user: TestClient, desk_clerk: TestClient, specialist: TestClient) {
  specialist.send(Server.rulebook.add_common())
  not_taken =
    Set.of(["Student card", "Tax notice"].map(kind_name => kind_id(specialist, kind_name)))
  _ = specialist.send(Server.offers.add(AccountType {
    ..savings,
    name: "Type of {name}",
    not_taken,
    preferred_id: kind_id(specialist, "Residence permit"),
  }))

  change_type(specialist, "Type of {name}", it => it.is_on_offer = false)
  set_ticks(user, complete_set + ["Bank statement"])
  choose_account(user, "Basic account")
  say_how_many(user, "Bank statement", 2)
  user.send(Server.inquiry.ask_for_list())
  for title in ["Card", "Permit", "Spare"] { describe(user, "{title} of {name}") }
  spare = copy described_by(user)[2]
  reworded = Wording { ..spare.wording, details: "It belongs to {name}." }
  _ = user.send(Server.descriptions.reword(spare.number, Edit.of(spare.wording, reworded)))

  one_off = Kind { name: "Kind of {name}", is_listed: false }
  specialist.send(
    Server.referrals.recognize_as_new(next_referral(specialist, "Card of {name}"), one_off)
  )
  send_list(desk_clerk, name, "Welcome, {name}.")
  user.send(Server.descriptions.remove(Seen.of(described_by(user)[2])))
}
