import test_tabs { open_tab }
import server/scenarios { Reply, TestClient, anonymous, as_user, checkpoint, wait }
import ./helpers/accounts { invited, mailed_code, sign_in_by_form, signed_in }
import ./main { play }
import ./people

pub fn joined(name: Str) -> TestClient {
  if not anyone_may_join { return invited(name).0 }
  since = checkpoint()
  _ = post_join(name, none)
  as_user(name).with_login(post_join(name, mailed_code(name, since)))
}

fn post_join(name: Str, code: Text?) -> Reply {
  anonymous().post_call(Server.account.join(name, "{name}@example.com", "a-password", code))
}

test "signing in takes the right password, which its owner can change" with scenarios, test_tabs {
  play(() => {
    (_, tab) = (joined("ann"), open_tab("/"))
    sign_in_by_form(tab, "ann", "a-wrong-one")
    expect tab.is_visible("Those details don't match an account.")
    sign_in_by_form(tab, "ann", "a-password")
    tab.visit("/account")
    tab.type("Current password", "a-password")
    tab.type("New password", "another-password")
    tab.click("Change password")
    expect tab.is_visible("Your password has been changed.")
  })
}

test "nobody joins without the code that was mailed to their address" with scenarios {
  play(() => {
    since = checkpoint()
    _ = post_join("ann", none)
    code = if anyone_may_join { mailed_code("ann", since) } else { "" }
    refusal = if anyone_may_join { "That code is wrong" } else { "You need an invitation" }
    expect post_join("bo", code).contains(refusal)
    expect anonymous().send(Server.account.sign_in("bo@example.com", "a-password")) fails _
  })
}

// The helpers and the test above follow `anyone_may_join`. This one says what it has to be.
test "a visitor with no invitation can't join" with scenarios, test_tabs {
  play(() => {
    admin = signed_in("admin")
    (everyone, since) = (admin.send(Server.people.list()), checkpoint())
    joining =
      Server.account.join("New", "new@example.com", "a-password", each<Text?>(none, "123456"))
    expect anonymous().send(joining) fails e
      and e.kind is :forbidden
      and e.message == "You need an invitation to join."

    wait(1m)
    expect since.outgoing_calls("MAIL").is_empty()
    expect admin.send(Server.people.list()) == everyone

    tab = open_tab("/")
    expect tab.is_visible("Sign in") and not tab.is_visible("Create an account")
  })
}
