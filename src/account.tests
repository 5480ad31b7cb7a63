import test_tabs { css, open_tab }
import server/scenarios { anonymous, checkpoint, wait }
import ./club { joined, sign_in_by_form, signed_in }
import ./main { play }

test "signing in takes the right password, which its owner can change" with scenarios, test_tabs {
  play(() => {
    (_, tab) = (joined("ann"), open_tab("/"))
    sign_in_by_form(tab, "ann", "a-wrong-one")
    expect tab.is_visible("Those details don't match an account.")
    sign_in_by_form(tab, "ann", "a-password")
    tab.visit("/account")
    tab.type("Current password", "a-password")
    tab.type("New password", "another-password")
    tab.click("Change password")
    expect tab.is_visible("Your password has been changed.")
  })
}

test "nobody joins without an invitation, with or without a code" with scenarios {
  play(() => {
    since = checkpoint()
    account = `"name":"Bo","email":"bo@example.com","password":"a-password"`
    for code in ["", `,"code":""`, `,"code":"123456"`] {
      reply = anonymous().post("/_calls/account/join", "\{{account}{code}\}")
      expect reply.status() == 403
      expect reply.text_at("message") == "You need an invitation to join."
    }

    wait(1m)
    expect since.outgoing_calls("MAIL").is_empty()
    expect anonymous().send(Server.account.sign_in("bo@example.com", "a-password")) fails _
  })
}

test "the first admin gives their real name" with scenarios, test_tabs {
  play(() => {
    tab = signed_in("admin").open_tab("/account")
    tab.type("Your name on the board", "Con Doyle")
    tab.click("Save name")
    expect tab.has_text(css(".shell > header"), "Con Doyle")
  })
}
