import test_tabs { css }
import server/scenarios { anonymous, checkpoint }
import ./helpers { id_of, invited, joined, mailed_code, signed_in }
import ./main { play }
import ./people
import ./reset

test "an admin invites another, demotes them, and disables them" with scenarios, test_tabs {
  play(() => {
    (office, since) = (signed_in("admin").open_tab("/account"), checkpoint())
    office.click("People")
    office.type("Their name", "ann")
    office.type("Their email", "ann@example.com")
    office.type("Their role", "admin")
    office.click("Invite")
    anonymous().send(Server.reset.set_password(mailed_code("ann", since), "a-password"))

    ann = signed_in("ann")
    expect ann.send(Server.people.list()).size == 2
    office.click("Change ann@example.com")
    office.click("Make customer")
    expect ann.send(Server.people.list()) fails e and e.kind is :forbidden
    office.click("Change ann@example.com")
    office.click("Disable")
    expect ann.send(Server.people.list()) fails e and e.kind is :signed_out
  })
}

test "a withdrawn invitation's link is refused, and its address can join as a customer"
    with scenarios, test_tabs {
  play(() => {
    (admin, since) = (signed_in("admin"), checkpoint())
    admin.send(Server.people.invite("di", "di@example.com", :clerk))
    (office, code) = (admin.open_tab("/people"), mailed_code("di", since))
    expect office.texts(css("tbody td:first-child")) == ["Admin", "di Invited"]

    office.click("Change di@example.com")
    office.click("Withdraw the invitation")
    expect office.texts(css("tbody td:first-child")) == ["Admin"]
    expect anonymous().send(Server.reset.set_password(code, "a-password")) fails _
    expect joined("di").send(Server.account.me()).role is :customer
  })
}

test "only an admin can see, invite, promote or disable people" with scenarios {
  play(() => {
    ((ann, _), (_, bo_id)) = (invited("ann", each(:customer, :clerk, :specialist)), invited("bo"))
    inviting = Server.people.invite("cy", "cy@example.com", :customer)
    expect ann.send(inviting) fails e and e.kind is :forbidden
    expect ann.send(Server.people.list()) fails e and e.kind is :forbidden
    expect ann.send(Server.people.set_role(bo_id, :clerk)) fails e and e.kind is :forbidden
    expect ann.send(Server.people.set_disabled(bo_id, true)) fails e and e.kind is :forbidden
  })
}

test "an admin can disable another, even the first, but not themselves" with scenarios {
  play(() => {
    ((ann, ann_id), first) = (invited("ann", :admin), signed_in("admin"))
    ann.send(Server.people.set_disabled(id_of(ann, "admin"), true))
    expect first.send(Server.people.list()) fails e and e.kind is :signed_out
    expect ann.send(Server.people.set_disabled(ann_id, true)) fails e and e.kind is :forbidden
  })
}
