import test_tabs
import server/scenarios { anonymous, checkpoint, stored_rows }
import ./main { play, set_only_account_disabled }
import ./people
import ./reset
import ./helpers/users { id_of, invited, mailed_code, set_enabled, signed_in }

test "an admin invites someone as a moderator, demotes them, and disables them"
    with scenarios, test_tabs {
  play(() => {
    (office, since) = (signed_in("admin").open_tab("/"), checkpoint())
    office.click("People")
    office.type("Their name", "ann")
    office.type("Their email", "ann@example.com")
    office.type("Their role", "moderator")
    office.click("Invite")
    anonymous().send(Server.reset.set_password(mailed_code("ann", since), "a-password"))

    ann = signed_in("ann")
    expect ann.send(Server.people.list()).size == 2
    office.click("Make ann@example.com contributor")
    expect ann.send(Server.people.list()) fails e and e.kind is :forbidden
    office.click("Disable ann@example.com")
    expect ann.send(Server.people.list()) fails e and e.kind is :signed_out
  })
}

test "moderators can't give a role, or change their equals or an admin" with scenarios {
  play(() => {
    ((ann, _), _) = (invited("ann", :moderator), invited("bo", :moderator))
    inviting = Server.people.invite("cy", "cy@example.com", :moderator)
    expect ann.send(inviting) fails e and e.kind is :forbidden
    for person in ann.send(Server.people.list()) {
      expect ann.send(Server.people.set_disabled(person.id, true)) fails e and e.kind is :forbidden
    }
  })
}

test "an admin can disable another, even the first, but not themselves" with scenarios {
  play(() => {
    ((ann, ann_id), first) = (invited("ann", :admin), signed_in("admin"))
    ann.send(Server.people.set_disabled(id_of(ann, "admin"), true))
    expect first.send(Server.people.list()) fails e and e.kind is :signed_out
    expect ann.send(Server.people.set_disabled(ann_id, true)) fails e and e.kind is :forbidden
  })
}

test "the tables say who is disabled, even after a release that changed only the account"
    with scenarios {
  play(() => {
    (admin, (_, ann_id), (_, bo_id)) = (signed_in("admin"), invited("ann"), invited("bo"))
    set_enabled(admin, "ann", false)
    expect stored_rows("disabled").map(row => row.key.contains(ann_id)) == [true]

    set_only_account_disabled(bo_id, true)
    set_only_account_disabled(ann_id, false)
    expect stored_rows("disabled").map(row => row.key.contains(bo_id)) == [true]
    set_enabled(admin, "bo", true)
    expect stored_rows("disabled").is_empty()

    admin.send(Server.people.invite("cy", "cy@example.com", :contributor))
    set_enabled(admin, "cy", false)
    admin.send(Server.people.withdraw(id_of(admin, "cy")))
    expect stored_rows("disabled").is_empty()
  })
}
