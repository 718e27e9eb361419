// Reads back the figures on the screens for payments and balances.
import calls { Edit }
import test_tabs { css }
import server/scenarios { move_clock }
import ../share/entries { Name }
import ./account { signed_in }
import ./employers
import ./helpers {
  accepting, add_march_bill, change_price, hand_in, move_clock_to, pay, paying, reversing,
  set_up_bill, table_rows, transfer,
}
import ./main { play }
import ./people { clerk_of, invited }

with scenarios, test_tabs

test "the Payments screen has each balance, and leads to that employer's payments" {
  play(() => {
    ((january, _, mill), bo) = (set_up_bill(), clerk_of("Bakery", "bo"))
    _ = invited("zoe", :administrator)
    january.send(accepting(january, [hand_in(bo, "B1", "2026-03", 100)]))
    bounced = pay(january, mill, 110, "Check 17")
    (admin, ann) = add_march_bill()
    _ = pay(admin, mill, 35, "B")
    move_clock(2h)
    signed_in("zoe").send(reversing(bounced))

    office = admin.open_tab("/")
    office.click("Payments")
    expect office.texts(css("thead th"))
      == ["Employer", "Charged", "Paid", "Outstanding", "Overdue"]
    expect table_rows(office)
      == ["Mill|$390.00|$35.00|$355.00|$205.00", "Bakery|$120.00|$0.00|$120.00|$120.00"]
    office.click("Bakery")
    expect office.is_visible("No payments have been recorded yet.")

    payroll = ann.open_tab("/payments")
    expect table_rows(payroll) == ["Mill|$390.00|$35.00|$355.00|$205.00"]
    payroll.click("Mill")
    expect payroll.texts(css(".balance :is(dt, dd)")).join(" ")
      == "Charged $390.00 Paid $35.00 Outstanding $355.00 Overdue $205.00"
    expect table_rows(payroll) == [
      "Payment 2|Mar 1, 2027|B|$35.00|Administrator · Mar 1, 2027, 9:00 AM|Standing",
      "Payment 1|Jan 8, 2027|Check 17|$110.00|Administrator · Jan 8, 2027, 9:00 AM|Reversed zoe · Mar 1, 2027, 11:00 AM",
    ]
  })
}

test "the Reversed mark is in line with the Standing mark, and has a gap after it" {
  set_time_limit(2m)
  play(() => {
    (admin, ann, mill) = set_up_bill()
    admin.send(reversing(pay(admin, mill, 110, "A")))
    _ = pay(admin, mill, 35, "B")
    tab = ann.open_tab("/payments/{mill}")
    [standing, reversed] = tab.bounding_boxes(css("tbody .badge")) else never
    expect reversed.x == standing.x
    expect tab.bounding_box(css("tbody .badge + span")).x - (reversed.x + reversed.width) >= 8.0
  })
}

test "statements show what's paid and outstanding, and mark what's overdue" {
  play(() => {
    (_, _, mill) = set_up_bill()
    (admin, ann) = add_march_bill()
    _ = pay(admin, mill, 35, "A")
    tab = ann.open_tab("/statements")
    expect table_rows(tab) == [
      "March 2027 so far|Mill|1|$80.00|$70.00|$150.00|$0.00|$150.00",
      "January 2027 overdue|Mill|3|$190.00|$50.00|$240.00|$35.00|$205.00",
    ]

    tab.click("January 2027")
    expect tab.texts(css(".balance :is(dt, dd)")).join(" ")
      == "Paid $35.00 Outstanding $205.00 Overdue $205.00"
    expect tab.has_text(css("main"), "due by Feb 28, 2027") and tab.count(css("dd .danger")) == 1
    tab.visit("/statements/{mill}/2027-03")
    expect tab.texts(css(".balance dd")) == ["$0.00", "$150.00", "$0.00"]
    expect tab.has_text(css("main"), "due by Apr 30, 2027") and tab.count(css("dd .danger")) == 0
  })
}

test "paying a statement changes none of its rows, its sums or its file" {
  play(() => {
    (admin, ann, mill) = set_up_bill()
    tab = ann.open_tab("/statements/{mill}/2027-01")
    unpaid_rows = table_rows(tab)
    tab.click("Download CSV")
    _ = pay(admin, mill, 240, "A")
    tab.reload()
    expect tab.texts(css(".totals dd")) == ["$190.00", "$50.00", "$240.00"]
    expect tab.texts(css(".balance dd")) == ["$240.00", "$0.00", "$0.00"]
    expect unpaid_rows.size == 3 and table_rows(tab) == unpaid_rows
    tab.click("Download CSV")
    expect tab.downloads() is [unpaid, paid]
      and unpaid.name == paid.name
      and unpaid.body == paid.body
  })
}

test "a payment's screen and file have a credit for each member" {
  play(() => {
    (admin, ann, mill) = set_up_bill()
    move_clock_to("2027-01-09")
    _ = admin.send(paying(admin, mill, transfer(240, "Wire 5")))
    tab = each(admin, ann).open_tab("/payments/{mill}")
    tab.click("Payment 1")
    expect tab.texts(css("hgroup > *"))
      == ["Payment 1", "Mill · Arrived Jan 8, 2027 · Reference Wire 5"]
    expect tab.texts(css(".stats :is(dt, dd)")).join(" ")
      == "Shortfall $190.00 Lost growth $50.00 Total $240.00 Units 20.0000"
    expect tab.texts(css("thead th"))
      == ["Member number", "Name", "Shortfall", "Lost growth", "Total", "Units"]
    expect table_rows(tab)
      == ["7|Ida Berg|$140.00|$40.00|$180.00|15.0000", "M2|Max Ek|$50.00|$10.00|$60.00|5.0000"]
    expect tab.has_text(css("main"), "at $12.0000, the price for January 2027")
    expect tab.is_visible("Recorded by Administrator · Jan 9, 2027, 9:00 AM")
    expect not tab.has_text(css("main"), "eversed")

    tab.click("Download CSV")
    file = copy tab.downloads()[0]
    expect file.name == "Mill payment 1.csv" and file.body.starts_with("\u{feff}")
    expect file.text().lines() == [
      "Employer,Member number,Member name,Payment,Status,Shortfall,Lost growth,Total,Units",
      "Mill,7,Ida Berg,1,Standing,140.00,40.00,180.00,15.0000",
      "Mill,M2,Max Ek,1,Standing,50.00,10.00,60.00,5.0000",
    ]
  })
}

test "a reversed payment's screen and file keep its credits, marked as reversed" {
  play(() => {
    (admin, ann, mill) = set_up_bill()
    (first, _) = (pay(admin, mill, 110, "A"), pay(admin, mill, 100, "B"))
    move_clock(3h)
    invited("zoe", :administrator).0.send(reversing(first))
    tab = ann.open_tab("/payments/{mill}/1")
    expect tab.texts(css("main :is(h1, h2)")) == ["Payment 1, reversed", "Reversed credits"]
    expect tab.texts(css(".alert :is(p, small)")) == [
      "This payment was reversed, so take these credits back.",
      "It bounced.",
      "Reversed by zoe · Jan 8, 2027, 12:00 PM",
    ]
    expect table_rows(tab) == ["007|Ida Lund|$100.00|$10.00|$110.00|9.1667"]
    tab.click("Download CSV")
    file = copy tab.downloads()[0]
    expect file.name == "Mill payment 1 reversed.csv"

    // The mark keeps a spreadsheet from dropping the zeros, and a marked row is quoted.
    expect file.text().lines()[1..]
      == [`"Mill","'007","Ida Lund","1","Reversed","100.00","10.00","110.00","9.1667"`]

    tab.visit("/payments/{mill}/2")
    expect tab.count(css(".alert")) == 0
    expect table_rows(tab)
      == ["7|Ida Berg|$30.00|$10.00|$40.00|3.3333", "M2|Max Ek|$50.00|$10.00|$60.00|5.0000"]
  })
}

test "a payment's file has a name that fits on a disk, however long its employer's is" {
  play(() => {
    (admin, ann, mill) = set_up_bill()
    longest = Name.of("𠮷".repeat(100)) else never
    _ = admin.send(Server.employers.rename(mill, Edit.of("Mill", longest)))
    admin.send(reversing(pay(admin, mill, 1, "A")))
    tab = ann.open_tab("/payments/{mill}/1")
    tab.click("Download CSV")
    expect tab.downloads()[0].name == "{"𠮷".repeat(45)} payment 1 reversed.csv"
  })
}

test "an accepted correction shows its standing shares, and the units bought beside those missed" {
  play(() => {
    (_, _, mill) = set_up_bill()
    (admin, ann) = add_march_bill()
    tab = ann.open_tab("/corrections/{mill}/1")
    history = tab.texts(css(".history li"))
    expect tab.texts(css(".paid :is(dt, dd)")).join(" ")
      == "Paid $0.00 Outstanding $120.00 Units bought 0.0000 Units missed 10.0000"

    id = pay(admin, mill, 250, "A")
    change_price(admin, "2027-03", 15, 16)
    tab.reload()
    expect tab.texts(css(".paid dd")) == ["$120.00", "$0.00", "8.0000", "10.0000"]

    admin.send(reversing(id))
    _ = admin.send(paying(admin, mill, transfer(90, "B", arrived: "2027-01-29")))
    _ = pay(admin, mill, 14, "C")
    tab.reload()
    expect tab.texts(css(".paid dd")) == ["$104.00", "$16.00", "8.3750", "10.0000"]
    expect tab.texts(css(".shares :is(a, small, strong)")) == [
      "Payment 2",
      "Jan 29, 2027 · $90.00 shortfall + $0.00 lost growth · 7.5000 units at $12.0000",
      "$90.00",
      "Payment 3",
      "Mar 1, 2027 · $10.00 shortfall + $4.00 lost growth · 0.8750 units at $16.0000",
      "$14.00",
    ]
    expect history.size == 2 and tab.texts(css(".history li")) == history
    tab.click("Payment 3")
    expect tab.title() == "Payment 3"

    tab.visit("/corrections/{mill}/3")
    expect tab.texts(css(".paid dd")) == ["$0.00", "$60.00", "0.0000", "5.0000"]
    tab.visit("/corrections/{mill}/{hand_in(ann, "M5", "2026-03", 5).number}")
    expect tab.count(css(".paid")) == 0
  })
}
