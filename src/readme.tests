// The example in README.md, step by step in one tab.
import test_tabs { css, open_tab }
import server/scenarios { checkpoint }
import ./account { join_by_form, mailed_code, sign_in_by_form }
import ./cast { gauge_field }
import ./main { play }

test "a newcomer gets from a new server to an approved size" with scenarios, test_tabs {
  play(() => {
    (tab, since) = (open_tab("/"), checkpoint())
    sign_in_by_form(tab, "admin", "a-password")
    tab.click("People")
    tab.click("Invite someone")
    tab.type("Their name", "Sif")
    tab.type("Their email", "sif@example.com")
    tab.click("Invite")
    tab.click("Sign out")

    tab.visit("/reset#{mailed_code("sif", since)}")
    tab.type("Password", "a-password")
    tab.click("Set password")
    tab.click("Sign in with it")

    join_by_form(tab, "Ann")
    tab.click("Order a sweater")
    tab.click("Fjöll")
    tab.type("Who is it for?", "Dad")
    tab.type("Chest, in cm", "96")
    tab.type("Looseness, in cm", "8")
    tab.click("Place the order")
    tab.click("Sign out")

    sign_in_by_form(tab, "admin", "a-password")
    tab.click(css("nav a[href='/desk']"))
    tab.click("Assign Ann's Fjöll")
    tab.click("Choose Sif, sif@example.com")
    tab.click("Sign out")

    sign_in_by_form(tab, "sif", "a-password")
    tab.click("Ann's Fjöll for Dad")
    tab.type(gauge_field, "18")
    tab.click("Save gauge")
    tab.click("Sign out")

    sign_in_by_form(tab, "ann", "a-password")
    tab.click("Fjöll for Dad")
    expect tab.texts(css(".around")) == ["102.2 cm", "106.7 cm"]
    tab.click("Approve 106.7 cm")
    expect tab.is_visible("Ready to knit")
  })
}
