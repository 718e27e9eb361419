import calls { Edit }
import test_tabs { css }
import server/scenarios
import ./account { signed_in }
import ./main { play }
import ./employers
import ./people { Position, clerk_of, invited }

test "an administrator adds and renames employers, whose names have to differ"
    with scenarios, test_tabs {
  play(() => {
    tab = signed_in("admin").open_tab("/employers")
    for name in ["Mill", "Bakery", " MILL"] {
      tab.type("New employer", name)
      tab.click("Add employer")
    }

    expect tab.is_visible("There's already an employer with that name.")
    expect tab.texts(css("li strong")) == ["Bakery", "Mill"]
    tab.click("Rename Bakery")
    tab.type("Name", "Patisserie")
    tab.click("Save")
    expect tab.texts(css("li strong")) == ["Mill", "Patisserie"]
  })
}

test "each employer is listed with its own clerks" with scenarios, test_tabs {
  play(() => {
    (_, _) = (clerk_of("Mill", "ann"), clerk_of("Bakery", "bo"))
    tab = signed_in("admin").open_tab("/employers")
    expect tab.texts(css("li small")) == ["Payroll: bo", "Payroll: ann"]
  })
}

test "a clerk who has been disabled isn't listed as payroll" with scenarios, test_tabs {
  play(() => {
    admin = signed_in("admin")
    mill = Position.clerk(admin.send(Server.employers.add("Mill")))
    ids = ["ann", "bo", "cy"].map(name => invited(name, mill).1)
    admin.send(Server.people.set_disabled(ids[1], true))
    expect admin.open_tab("/employers").texts(css("li small")) == ["Payroll: ann and cy"]
  })
}

test "an employer can't be renamed to another's name, but can respell its own" with scenarios {
  play(() => {
    admin = signed_in("admin")
    (id, _) = (admin.send(Server.employers.add("Mill")), admin.send(Server.employers.add("Café")))
    expect admin.send(Server.employers.rename(id, Edit.of("Mill", "CAFE\u{301} "))) fails e
      and e.message == "There's already an employer with that name."
    expect admin.send(Server.employers.rename(id, Edit.of("Mill", "MILL"))) == "MILL"
  })
}
