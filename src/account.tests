import test_tabs { open_tab }
import server/scenarios { anonymous, checkpoint, wait }
import ./helpers/accounts { invited, sign_in_by_form, signed_in }
import ./main { play }
import ./people

test "signing in takes the right password, which its owner can change" with scenarios, test_tabs {
  play(() => {
    (_, tab) = (invited("ann"), open_tab("/"))
    sign_in_by_form(tab, "ann", "a-wrong-one")
    expect tab.is_visible("Those details don't match an account.")
    sign_in_by_form(tab, "ann", "a-password")
    tab.visit("/account")
    tab.type("Current password", "a-password")
    tab.type("New password", "another-password")
    tab.click("Change password")
    expect tab.is_visible("Your password has been changed.")
  })
}

test "a visitor with no invitation can't join" with scenarios, test_tabs {
  play(() => {
    admin = signed_in("admin")
    (everyone, since) = (admin.send(Server.people.list()), checkpoint())
    joining =
      Server.account.join("New", "new@example.com", "a-password", each<Text?>(none, "123456"))
    expect anonymous().send(joining) fails e
      and e.kind is :forbidden
      and e.message == "You need an invitation to join."

    wait(1m)
    expect since.outgoing_calls("MAIL").is_empty()
    expect admin.send(Server.people.list()) == everyone
    expect anonymous().send(Server.account.sign_in("new@example.com", "a-password")) fails _

    tab = open_tab("/")
    expect tab.is_visible("Sign in") and not tab.is_visible("Create an account")
  })
}
