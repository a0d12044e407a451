// The steps of "A first morning" in README.md, with the labels that it quotes.
import test_tabs { css, open_tab }
import server/scenarios { checkpoint, wait }
import ./helpers { mailed_code, sign_in_by_form }
import ./main { play }

test "a newcomer is invited, waits for an item, and is told that it's finished"
    with scenarios, test_tabs {
  play(() => {
    (admins, since) = (open_tab("/"), checkpoint())
    sign_in_by_form(admins, "admin", "a-password")
    admins.type("What do you plan to do?", "API")
    admins.click("Add")
    admins.click("People")
    admins.type("Their name", "Bo")
    admins.type("Their email", "bo@example.com")
    admins.click("Invite")

    bos = open_tab("/reset#{mailed_code("Bo", since)}", browser: "private")
    bos.type("Password", "another-long-password")
    bos.click("Set password")
    bos.click("Sign in with it")
    sign_in_by_form(bos, "Bo", "another-long-password")
    bos.type("What do you plan to do?", "App")
    bos.click("Add")
    bos.click("Add a wait to App")
    bos.click(css(".choice", showing: "API"))
    expect bos.texts(css(".strip p")) == ["Waiting for Admin: API"]
    bos.type("For the team", "I can start once the API is up.")
    bos.click("Check in")

    admins.click("Team")
    expect admins.texts(css(".note")) == ["I can start once the API is up."]
    admins.click("Today")
    expect admins.is_visible("1 colleague is waiting on you")
    admins.click("Finish API")
    admins.click("Finish it")
    wait(2m + 5s)
    expect bos.texts(css(".strip p")) == ["Admin finished “API” 2 minutes ago"]
  })
}
