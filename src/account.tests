import test_tabs { open_tab }
import server/scenarios { anonymous, checkpoint, wait }
import ./helpers { invited, sign_in_by_form }
import ./main { play }
import ./reset

test "signing in takes the right password, which its owner can change" with scenarios, test_tabs {
  play(() => {
    (_, tab) = (invited("ann"), open_tab("/"))
    sign_in_by_form(tab, "ann", "a-wrong-one")
    expect tab.is_visible("Those details don't match an account.")
    sign_in_by_form(tab, "ann", "a-password")
    tab.visit("/account")
    tab.type("Current password", "a-password")
    tab.type("New password", "another-password")
    tab.click("Change password")
    expect tab.is_visible("Your password has been changed.")
  })
}

test "nobody joins without an invitation, even by a direct call" with scenarios, test_tabs {
  play(() => {
    (tab, since) = (open_tab("/"), checkpoint())
    expect tab.is_visible("New here? Ask the editor for an invitation.")
    expect not tab.is_visible("Create an account")

    // This is written out, since `Server.account.join` would follow a change in the fields.
    fields = `"name":"eve","email":"eve@example.com","password":"a-password"`
    code = each("", `,"code":"123456"`)
    reply = anonymous().post("/_calls/account/join", "\{{fields}{code}}")
    expect reply.status() == 403 and reply.contains("You need an invitation to join.")
    anonymous().send(Server.reset.send_link("eve@example.com"))
    wait(1h)
    expect since.outgoing_calls("MAIL").is_empty()
    expect anonymous().send(Server.account.sign_in("eve@example.com", "a-password")) fails _
  })
}

test "an author changes their name" with scenarios, test_tabs {
  play(() => {
    ann = invited("ann")
    tab = ann.open_tab("/account")
    tab.type("Name or pen name", "A. N. Other")
    tab.click("Save name")
    expect ann.send(Server.account.me()).name == "A. N. Other"
  })
}

test "a name of only a direction mark is refused as blank" with scenarios, test_tabs {
  play(() => {
    ann = invited("ann")
    tab = ann.open_tab("/account")
    tab.type("Name or pen name", "\u{200e}")
    tab.click("Save name")
    expect ann.send(Server.account.me()).name == "ann"
    expect tab.is_visible("Enter a name of up to 100 characters.")
  })
}
