// Follows the example in README.md, so change the two together.
import test_tabs { css, open_tab }
import server/scenarios { checkpoint, wait }
import ./helpers { mailed_code, pass_weeks, sign_in_by_form, week }
import ./main { play }

// It starts on a Monday or a Sunday, in spring or just before a new year.
test "the README's first book has the same figures on any date" with scenarios, test_tabs {
  set_time_limit(2m)
  play(() => {
    today = each(0, 42)
    pass_weeks(today)
    wait(24h * each(0, 6))
    (tab, since) = (open_tab("/"), checkpoint())
    sign_in_by_form(tab, "editor", "a-password")
    tab.click("Your weeks")
    tab.type("Words a week", "30,000")
    tab.click("Fill these weeks")
    expect tab.is_visible("Filled 26 weeks.")

    tab.click("People")
    tab.type("Their name", "Ann")
    tab.type("Their email", "ann@example.com")
    tab.click("Invite")
    tab.visit("/reset#{mailed_code("ann", since)}")
    tab.type("Password", "salt-and-tide")
    tab.click("Set password")
    tab.click("Sign in with it")
    sign_in_by_form(tab, "ann", "salt-and-tide")

    tab.click(css("nav a", text: "Plan a book"))
    tab.type("Length in words", "95,000")
    expect tab.value("Ready by Monday") == "{week(today + 1)}"
    summary: List<Text> = [
      "95,000 words in 4 weeks",
      "6 weeks, kept clear",
      "47,500 words in 2 weeks",
    ]
    by_week: List<Text> = ["30,000", "30,000", "30,000", "5,000", "30,000", "17,500"]
    expect tab.texts(css(".phases .muted")) == summary and tab.texts(css(".phases dd")) == by_week
    tab.type("Title", "Salt")
    tab.click("Book these dates")
    expect tab.is_visible("Both readings are booked.")
    booked_dates = tab.texts(css(".phases .dates"))

    tab.click("Preview later dates for Salt")
    tab.type("Ready by Monday", "{week(today + 3)}")
    expect tab.texts(css("h2[role=status]"))[0].ends_with(", 2 weeks later")
    expect tab.texts(css(".phases dd")) == by_week
    expect tab.texts(css(".was del")) == booked_dates and tab.is_enabled("Take the new dates")
    tab.click("Keep the booked dates")
    expect tab.texts(css(".phases .dates")) == booked_dates

    tab.click("Sign out")
    sign_in_by_form(tab, "editor", "a-password")
    expect tab.texts(css(".book .name")) == ["Salt Ann"]
    expect tab.texts(css("#coming-in li"))[0].starts_with("Salt Manuscript from Ann")
  })
}
