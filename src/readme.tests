// Follows the example in README.md step by step, so change the two together.
import test_tabs { css, open_tab }
import server/scenarios { checkpoint, wait }
import ./main { play }
import ./scene_helpers { mailed_code, sign_in_by_form }

test "the README's example runs as shown, on a Monday or a Friday and even after work"
    with scenarios, test_tabs {
  play(() => {
    day = each(1, 5)
    wait(24h * (day - 1) + each(0h, 9h))
    office = open_tab("/")
    sign_in_by_form(office, "admin", "a-password")
    for (title, department, text, minutes, due_day) in [
      ("Welcome", "People", "Hello!", "25", "1"),
      ("Laptop", "IT", "Plug it in.", "25", "2"),
      ("Payroll", "Finance", "You're paid monthly.", "10", "2"),
    ] {
      office.click("Posts")
      office.click("Write a post")
      office.type("Title", title)
      office.type("Department", department)
      office.type("Text", text)
      office.type("Reading time in minutes", minutes)
      office.type("Due on working day", due_day)
      office.click("Post it")
    }

    since = checkpoint()
    office.click("Hires")
    office.click("Add a hire")
    office.type("Name", "Hal")
    office.type("Email", "hal@example.com")
    office.type(css("dialog [type=date]"), "2027-03-0{day}")
    office.click("Add and invite")

    hal = open_tab("/reset#{mailed_code("hal", since)}", browser: "private")
    hal.type("Password", "choose-another")
    hal.click("Set password")
    hal.click("Sign in with it")
    sign_in_by_form(hal, "hal", "choose-another")
    expect hal.is_visible("25 minutes to read today")
    hal.click("Start reading")
    hal.click("Mark as read")
    expect hal.is_visible("That's all for today")

    office.click(css("nav a[href='/late']"))
    expect office.texts(css("article a, .why"))
      == ["Payroll", "Hal", "It takes 10 min, and no day that's early enough has over 5 free."]
    office.click("Hal")
    expect office.is_visible("At 35 min a day, every post would be on time.")
  })
}
