// Follows the example in README.md, button by button.
import test_tabs { css, open_tab }
import server/scenarios { checkpoint }
import ./account { mailed_code, sign_in_by_form, signed_in }
import ./helpers { fill_in, move_clock_to, table_rows }
import ./main { play }

test "the README's example gives its figures, whatever the date" with scenarios, test_tabs {
  play(() => {
    (today, last_month, this_month) = each(
      ("2027-01-01", "December 2026", "January 2027"),
      ("2028-02-29", "January 2028", "February 2028"),
    )

    move_clock_to(today)
    office = signed_in("admin").open_tab("/")
    office.click("Prices")
    for (when, price) in [(last_month, "10"), (this_month, "12")] {
      office.click("Enter a price")
      office.type("Month", when)
      office.type("Unit price", price)
      office.click("Save price")
    }

    office.click("Employers")
    office.type("New employer", "Mill")
    office.click("Add employer")

    since = checkpoint()
    office.click("People")
    office.click("Invite someone")
    office.type("Their name", "Ann")
    office.type("Their email", "ann@example.com")
    office.type("Employer", "Mill")
    office.click("Send invitation")

    payroll = open_tab("/reset#{mailed_code("ann", since)}", browser: "private")
    payroll.type("Password", "ann-at-the-mill-1")
    payroll.click("Set password")
    payroll.click("Sign in with it")
    sign_in_by_form(payroll, "ann", "ann-at-the-mill-1")
    payroll.click("New correction")
    fill_in(payroll, ["A1", "Ida Lund", last_month, "100"])
    expect payroll.has_text(css("aside"), "10.0000 units")
    expect payroll.texts(css(".bill dd")) == ["$100.00", "$20.00", "$120.00"]
    payroll.click("Hand in")

    office.click("Corrections")
    office.click(css("a.row-link"))
    office.click("Accept $120.00")
    office.click("Statements")
    expect table_rows(office) == ["{this_month} so far|Mill|1|$100.00|$20.00|$120.00|$0.00|$120.00"]

    office.click("Payments")
    office.click("Mill")
    office.click("Record a payment")
    office.type("Amount", "120")
    office.type("Bank's reference", "Wire 1")
    office.click("Preview")
    office.click("Save payment")
    expect table_rows(office) == ["A1|Ida Lund|$100.00|$20.00|$120.00|10.0000"]
    office.click("Mill")
    expect office.texts(css(".balance dd")) == ["$120.00", "$120.00", "$0.00", "$0.00"]
  })
}
