import test_tabs { css, open_tab }
import server/scenarios { anonymous, checkpoint }
import ./helpers/accounts {
  join_by_form, joined, mailed_code, post_join, sign_in_by_form, signed_in,
}
import ./main { play }

test "signing in takes the right password, which its owner can change" with scenarios, test_tabs {
  play(() => {
    (_, tab) = (joined("ann"), open_tab("/"))
    sign_in_by_form(tab, "ann", "a-wrong-one")
    expect tab.is_visible("Those details don't match an account.")
    sign_in_by_form(tab, "ann", "a-password")
    tab.visit("/account")
    tab.type("Current password", "a-password")
    tab.type("New password", "another-password")
    tab.click("Change password")
    expect tab.is_visible("Your password has been changed.")
  })
}

test "nobody joins without the code that was mailed to their address" with scenarios {
  play(() => {
    since = checkpoint()
    _ = post_join("ann", none)
    expect post_join("bo", mailed_code("ann", since)).contains("That code is wrong")
    expect anonymous().send(Server.account.sign_in("bo@example.com", "a-password")) fails _
  })
}

test "the forms for an account take an address that isn't ASCII" with scenarios, test_tabs {
  play(() => {
    tab = open_tab("/")
    join_by_form(tab, "zoë")
    tab.click("Sign out")
    since = checkpoint()
    tab.click("Forgot your password?")
    tab.type("Email", "zoë@example.com")
    tab.click("Send a link")
    tab.visit("/reset#{mailed_code("zoë", since)}")
    tab.type("Password", "another-password")
    tab.click("Set password")
    tab.click("Sign in with it")
    sign_in_by_form(tab, "zoë", "another-password")
    expect tab.is_visible("Sign out")

    office = signed_in("admin").open_tab("/people")
    office.type("Their name", "Chloé")
    office.type("Their email", "chloé@example.com")
    office.click("Invite")
    expect office.has_text(css(".list"), "Chloé (chloé@example.com)")
  })
}
