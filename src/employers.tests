import test_tabs { css }
import server/scenarios
import ./account { signed_in }
import ./main { play }
import ./people { clerk_of }

test "an administrator adds and renames employers, whose names have to differ"
    with scenarios, test_tabs {
  play(() => {
    tab = signed_in("admin").open_tab("/employers")
    for name in ["Mill", "Bakery", " MILL"] {
      tab.type("New employer", name)
      tab.click("Add employer")
    }

    expect tab.is_visible("There's already an employer with that name.")
    expect tab.texts(css("li strong")) == ["Bakery", "Mill"]
    tab.click("Rename Bakery")
    tab.type("Name", "Patisserie")
    tab.click("Save")
    expect tab.texts(css("li strong")) == ["Mill", "Patisserie"]
  })
}

test "each employer is listed with its own clerks" with scenarios, test_tabs {
  play(() => {
    (_, _) = (clerk_of("Mill", "ann"), clerk_of("Bakery", "bo"))
    tab = signed_in("admin").open_tab("/employers")
    expect tab.texts(css("li small")) == ["Payroll: bo", "Payroll: ann"]
  })
}
