import test_tabs { css, open_tab }
import server/scenarios { anonymous, checkpoint }
import ./helpers/accounts { follow_link, id_of, invited, mailed_code, seated, signed_in }
import ./helpers/factories { mix_up }
import ./helpers/records { add_buyer, add_farm }
import ./main { play }
import ./my_farm
import ./people
import ./reset

test "an admin invites someone as staff, demotes them, and disables them"
    with scenarios, test_tabs {
  play(() => {
    (office, since) = (signed_in("admin").open_tab("/account"), checkpoint())
    office.click("People")
    office.click("Invite a colleague")
    office.type("Their name", "ann")
    office.type("Their email", "ann@example.com")
    office.type("Their role", "staff")
    office.click("Send invitation")

    ann = follow_link("ann", since)
    expect ann.send(Server.people.list()).size == 2
    office.click("Manage ann@example.com")
    office.click("Take away staff rights")
    expect ann.send(Server.people.list()) fails e and e.kind is :forbidden
    office.click("Manage ann@example.com")
    office.click("Disable")
    expect ann.send(Server.people.list()) fails e and e.kind is :signed_out
  })
}

test "staff can't give a role, or change their equals or an admin" with scenarios {
  play(() => {
    ((ann, _), _) = (invited("ann", :staff), invited("bo", :staff))
    inviting = Server.people.invite("cy", "cy@example.com", :staff)
    expect ann.send(inviting) fails e and e.kind is :forbidden
    for person in ann.send(Server.people.list()) {
      expect ann.send(Server.people.set_disabled(person.id, true)) fails e and e.kind is :forbidden
    }
  })
}

test "an admin can disable another, even the first, but not themselves" with scenarios {
  play(() => {
    ((ann, ann_id), first) = (invited("ann", :admin), signed_in("admin"))
    ann.send(Server.people.set_disabled(id_of(ann, "admin"), true))
    expect first.send(Server.people.list()) fails e and e.kind is :signed_out
    expect ann.send(Server.people.set_disabled(ann_id, true)) fails e and e.kind is :forbidden
  })
}

test "staff invite a farmer from the farm's row" with scenarios, test_tabs {
  play(() => {
    (staff, _) = invited("ann", :staff)
    _ = add_farm(staff, "Finca Luz", :peru)
    (tab, since) = (staff.open_tab("/farms"), checkpoint())
    tab.click("Invite someone for Finca Luz (Lowlands)")
    tab.type("Their name", "Rosa")
    tab.type("Their email", "rosa@example.com")
    tab.click("Send invitation")
    expect follow_link("rosa", since).send(Server.account.me()).kind is :farmer
    expect tab.texts(css("tbody td")).has("Rosa")
    tab.click("People")
    expect tab.has_text(css("tbody tr", showing: "rosa@example.com"), "Finca Luz")
  })
}

test "a buyer's account can't be made staff, or moved to a farm" with scenarios {
  play(() => {
    admin = signed_in("admin")
    (aare, luz) = (add_buyer(admin, "Aare"), add_farm(admin, "Finca Luz", :peru))
    if each(true, false) {
      _ = seated(admin, "urs", :buyer(aare))
    } else {
      admin.send(Server.people.invite_to(:buyer(aare), "urs", "urs@example.com"))
    }

    expect admin.send(Server.people.set_role(id_of(admin, "urs"), :staff)) fails e
      and e.message.contains("can't be made staff")
    expect admin.send(Server.people.invite("urs", "urs@example.com", :staff)) fails e
      and e.kind is :invalid
    expect admin.send(Server.people.invite_to(:farm(luz), "urs", "urs@example.com")) fails e
      and e.kind is :invalid
  })
}

test "a withdrawn invitation leaves nobody behind" with scenarios, test_tabs {
  play(() => {
    (it, since) = (mix_up(), checkpoint())
    it.staff.send(Server.people.invite_to(:farm(it.luz), "Ines", "typo@example.com"))
    code = mailed_code("typo", since)
    office = it.staff.open_tab("/people", browser: "office")
    office.click("Manage typo@example.com")
    office.click("Withdraw invitation")

    expect anonymous().send(Server.reset.set_password(code, "a-password")) fails e
      and e.kind is :invalid
    expect it.rosa.open_tab("/").is_visible("Who can choose: Rosa (rosa@example.com).")
    office.click("Farms")
    expect office.texts(css("tbody .people")) == ["Kofi", "Rosa"]

    ines = seated(it.staff, "typo", :farm(it.ama), called: "Ines")
    expect ines.send(Server.my_farm.overview()).people
      == ["Kofi (kofi@example.com)", "Ines (typo@example.com)"]
  })
}
