// Recording and reversing a payment on the page.
import test_tabs { BrowserTab, css }
import server/scenarios { TestClient, becomes_true, wait }
import ./account { signed_in }
import ./helpers {
  accepting, add_march_bill, change_price, hand_in, month, pay, set_up_bill, set_up_january,
  move_clock_to,
}
import ./main { play }
import ./payments
import ./people { invited }
import ./prices

with scenarios, test_tabs

fn previewing(admin: TestClient, employer_id: Str, amount: Str, reference: Str) -> BrowserTab {
  tab = admin.open_tab("/payments/{employer_id}")
  tab.click("Record a payment")
  tab.type("Amount", amount)
  tab.type("Bank's reference", reference)
  tab.click("Preview")
  tab
}

fn amounts(person: TestClient, employer_id: Str) -> List<Text> {
  person.send(Server.payments.list(employer_id)).rows.map(row => "{row.transfer.amount}")
}

test "a payment is previewed with its price and each statement's part, and then saved once" {
  play(() => {
    (_, _, mill) = set_up_bill()
    (admin, _) = add_march_bill()
    tab = previewing(admin, mill, "25", "Wire 5")
    tab.click("Back")
    tab.type("Amount", "250")
    tab.click("Preview")
    expect tab.texts(css("dialog form:not([hidden]) :is(p, li > *)")) == [
      "$250.00 arrived on Mar 1, 2027, with the reference Wire 5.",
      "It buys units at $15.0000, the price for March 2027.",
      "Statement for January 2027",
      "$240.00",
      "Statement for March 2027",
      "$10.00",
    ]
    expect amounts(admin, mill).is_empty()

    tab.set_network(each(:ok, :lost_reply(1)))
    tab.click("Save payment")
    expect becomes_true(20s, () => tab.address() == "/payments/{mill}/1")
    expect amounts(admin, mill) == ["250.00"]

    // Being told that it may not have been saved could make them record it again.
    if each(false, true) { tab.visit("/payments/{mill}") } else { tab.click("Mill") }
    wait(2s)
    expect not tab.has_text(css("body"), "may not have been saved")
    tab.click("Record a payment")
    expect tab.is_visible("$140.00 is outstanding.")
    expect tab.value("Amount") == "" and tab.value("Bank's reference") == ""
  })
}

test "the form says why a payment is refused" {
  play(() => {
    (admin, _, mill) = set_up_bill()
    _ = pay(admin, mill, 210, "B")
    tab = previewing(admin, mill, "5", "C")
    tab.click("Back")
    for (field, wrong, right, message) in [
      ("Amount", "0", "5", "Enter an amount from $0.01 to $1,000,000,000."),
      ("Amount", "1000000000.01", "5", "Enter an amount from $0.01 to $1,000,000,000."),
      ("Amount", "30.01", "5", "Only $30.00 is outstanding."),
      ("Bank's reference", " ", "C", "Enter a reference of up to 100 characters."),
      ("Bank's reference", " b ", "C", "Payment 1 already has that reference."),
      ("Day it arrived", "2027-01-09", "2027-01-08", "It can't have arrived after today."),
      ("Day it arrived", "2026-12-31", "2027-01-08", "Enter the price for December 2026 first."),
    ] {
      tab.type(field, wrong)
      tab.click("Preview")
      expect tab.has_text(css("dialog"), message) and not tab.is_visible("Save payment")
      tab.type(field, right)
    }
  })
}

test "a preview that's out of date isn't saved, however long the screen has had to catch up" {
  play(() => {
    (admin, _, mill) = set_up_bill()
    tab = previewing(admin, mill, "100", "A")
    is_price = each(false, true)
    if is_price {
      change_price(admin, "2027-01", 12, 13)
      change_price(admin, "2027-01", 13, 12)
    } else {
      _ = pay(invited("zoe", :administrator).0, mill, 100, "B")
    }

    wait(1m)
    tab.click("Save payment")
    expect tab.has_text(css("dialog"), "changed since your preview, so nothing was saved")
    expect amounts(admin, mill).size == if is_price { 0 } else { 1 }

    tab.click("Preview")
    tab.click("Save payment")
    expect amounts(admin, mill).size == if is_price { 1 } else { 2 }
  })
}

test "a payment's day stays as it was when the form opened" {
  play(() => {
    (first_admin, ann) = set_up_january()
    id = hand_in(ann, "M1", "2026-03", 100)
    first_admin.send(accepting(first_admin, [id]))
    move_clock_to("2027-01-31", at: "23:55")
    admin = signed_in("admin")
    tab = previewing(admin, id.employer_id, "120", "A")
    wait(10m)
    admin.send(Server.prices.add(month("2027-02"), 15))
    wait(5s)
    for button in ["Back", "Preview", "Save payment"] { tab.click(button) }
    saved = admin.send(Server.payments.get(id.employer_id, 1)).row
    expect "{saved.transfer.arrived}: {saved.units} at {saved.price}"
      == "2027-01-31: 10.0000 at 12.0000"

    tab.click("Mill")
    tab.click("Record a payment")
    expect tab.value("Day it arrived") == "2027-02-01"
  })
}

test "an administrator reverses a payment with a reason, and a clerk is offered neither form" {
  play(() => {
    (admin, ann, mill) = set_up_bill()
    _ = (pay(admin, mill, 110, "A"), pay(admin, mill, 100, "B"))
    payroll = ann.open_tab("/payments/{mill}")
    expect not payroll.is_visible("Record a payment")
    payroll.click("Payment 1")
    expect payroll.is_visible("Download CSV") and not payroll.is_visible("Reverse")

    office = admin.open_tab("/payments/{mill}/1")
    office.click("Reverse")
    expect office.has_text(css("dialog"), "Its $110.00 will be outstanding again.")
    office.type("Reason", " ")
    office.click("Reverse it")
    expect office.has_text(css("dialog"), "Give a reason")
    office.type("Reason", "The check bounced.")
    office.click("Reverse it")
    expect office.is_visible("The check bounced.") and not office.is_visible("Reverse")
    office.click("Mill")
    expect office.texts(css(".balance dd")) == ["$240.00", "$100.00", "$140.00", "$0.00"]
  })
}
