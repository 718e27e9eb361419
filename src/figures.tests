// Reads back the figures on the screens for corrections and statements. The answers were worked out
// by hand, from data in which a likely mistake gives a different one.
import calls { Edit, Seen }
import test_tabs { css }
import extra/data_table { Query }
import server/scenarios { wait }
import ../share/entries { Details, MemberNumber }
import ./account { signed_in }
import ./filing
import ./helpers {
  accepting, change_price, for_members, hand_in, handing_in, importing, missed, month,
  open_correction, preview, returning, set_up_plan, skip_to, table_rows, withdrawing,
}
import ./ledger
import ./main { play }
import ./people { clerk_of }
import ./prices
import ./review { Preview }

with scenarios, test_tabs

test "an accepted correction shows the month, prices and times of its acceptance" {
  play(() => {
    (admin, ann) = set_up_plan()
    _ = hand_in(ann, "M9", "2027-01", 1)
    id = ann.send(handing_in(ann, Details {
      ..missed("m1", "2026-12", 1_250.5),
      member_name: "Ida Lund",
      note: "Overtime",
    }))

    wait(2h)
    admin.send(accepting(admin, [id]))
    skip_to("2027-04-01")
    signed_in("admin").send(Server.prices.add(month("2027-04"), 30))

    tab = open_correction(signed_in("ann"), id)
    expect tab.title() == "Correction 2, Ida Lund"
    expect tab.texts(css("hgroup > *"))
      == ["Ida Lund, December 2026", "Correction 2 · Mill · Member m1"]
    expect tab.texts(css(".working li > *")) == [
      "Left unpaid", "$1,250.50", "for December 2026",
      "Would have bought", "138.9444 units", "at $9.0000 each",
      "Cost in March 2027", "$1,667.34", "at $12.0000 each (+33.3%)",
    ]
    expect tab.has_text(css("main"), "is rounded up to a cent") and tab.is_visible("Overtime")
    expect tab.texts(css(".outcome h2")) == ["Fixed sum"]
      and tab.is_visible("Later prices don't change this sum.")
    expect tab.texts(css(".bill dd")) == ["$1,250.50", "$416.84", "$1,667.34"]
    expect tab.attribute(css(".chart polyline"), "points")
      == "0.0,100.0 33.3,83.3 66.7,0.0 100.0,50.0"
    expect tab.texts(css(".history li > *")) == [
      "Handed in: $1,250.50 for Ida Lund (m1), December 2026",
      "ann · Mar 1, 2027, 9:00 AM",
      "Accepted",
      "Administrator · Mar 1, 2027, 11:00 AM",
    ]
    expect tab.count(css(".alert")) == 0
  })
}

test "an open correction says that it follows the price, and why a fall lowers nothing" {
  play(() => {
    (admin, ann) = set_up_plan()
    tab = open_correction(admin, hand_in(ann, "M1", "2027-02", 150))
    expect tab.texts(css(".outcome h2")) == ["Cost today"]
      and tab.is_visible("This follows the price until it's accepted.")
    expect tab.texts(css(".working small"))[2] == "at $12.0000 each (-20.0%)"
    expect tab.has_text(css("main"), "The price has fallen") and tab.count(css(".bar .growth")) == 0
    expect tab.is_visible("Accept $150.00")
    tab.visit("/")
    expect tab.count(css(".bar .shortfall")) == 1 and tab.count(css(".bar .growth")) == 0
    tab.back()

    change_price(admin, "2027-03", 12, 15)
    tab.reload()
    expect tab.texts(css(".working small"))[2] == "at $15.0000 each (0.0%)"
    expect not tab.has_text(css("main"), "The price has fallen")
    tab.click("Return to employer")
    expect tab.texts(css("dialog h2")) == ["Return it to Mill"]
  })
}

test "a correction with no cost shows its amount, and the month that it's waiting for" {
  play(() => {
    (admin, ann) = set_up_plan()
    id = hand_in(ann, "M1", "2026-06", 70.25)
    tab = open_correction(admin, id)
    expect tab.is_visible(
      "$70.25 was left unpaid. Its cost can be worked out once June 2026 has a price."
    )
    expect tab.texts(css(".alert")) == ["It can't be accepted until June 2026 has a price."]
    expect tab.is_visible("It isn't known yet.")

    ann.send(withdrawing(ann, id))
    tab.reload()
    expect tab.is_visible("This correction for $70.25 was withdrawn.")
    expect tab.texts(css(".history p"))[1..] == ["Withdrawn"]
    tab.visit("/?stage=withdrawn")
    expect table_rows(tab) == ["Member M1 M1|Mill|1|Jun 2026|–|$70.25|–|–"]
      and tab.count(css(".stats")) == 0
  })
}

test "a further amount is shown beside the correction that it adds to" {
  play(() => {
    (admin, ann) = set_up_plan()
    admin.send(accepting(admin, [hand_in(ann, "M1", "2027-01", 100)]))
    admin.send(returning(admin, hand_in(ann, "M1", "2026-12", 45)))
    further = Details { ..missed("M1", "2027-01", 5), member_name: "Ida Lund", is_further: true }
    tab = open_correction(admin, ann.send(handing_in(ann, further)))
    expect tab.has_text(css(".alert"), "Payroll marked this as a further amount")
    expect tab.texts(css(".others :is(a, small, .badge)")) == [
      "December 2026",
      "Correction 2 · Member M1 · $45.00 unpaid",
      "Returned",
      "January 2027",
      "Correction 1 · Member M1 · $100.00 unpaid",
      "Accepted",
    ]
    tab.click("January 2027")
    expect tab.title() == "Correction 1, Member M1"
  })
}

test "a returned correction shows its newest reason, until it's handed in again" {
  play(() => {
    (admin, ann) = set_up_plan()
    _ = hand_in(ann, "M1", "2026-12", 1)
    (id, details) = (hand_in(ann, "M1", "2027-01", 100), missed("M1", "2027-01", 100))
    admin.send(returning(admin, id))
    _ = ann.send(Server.filing.amend(id.employer_id, 2, Edit.of(details, details)))
    tab = open_correction(ann, id)
    expect tab.count(css(".alert")) == 0

    admin.send(Server.review.send_back(Seen.of(preview(admin, id).version), "Still too much."))
    tab.reload()
    expect tab.texts(css(".alert")) == ["Returned to payroll: Still too much."]
    expect tab.texts(css("hgroup p")) == ["Correction 2 · Mill · Member M1"]
    expect tab.texts(css(".outcome h2")) == ["Cost today"]
  })
}

test "a history keeps what each version said" {
  play(() => {
    (_, ann) = set_up_plan()
    id = hand_in(ann, "M1", "2027-01", 100)
    versions = [
      missed("M1", "2027-01", 100), missed("M2", "2026-12", 20), missed("M3", "2027-02", 3),
    ]
    for i in 0..2 {
      _ = ann.send(Server.filing.amend(id.employer_id, 1, Edit.of(versions[i], versions[i + 1])))
    }

    expect open_correction(ann, id).texts(css(".history p")) == [
      "Handed in: $100.00 for Member M1 (M1), January 2027",
      "Amended: $20.00 for Member M2 (M2), December 2026",
      "Amended: $3.00 for Member M3 (M3), February 2027",
    ]
  })
}

test "an administrator's list has each employer's rows, and says what's left out" {
  play(() => {
    ((admin, ann), bo) = (set_up_plan(), clerk_of("Bakery", "bo"))
    _ = [
      hand_in(ann, "m1", "2026-06", 1),
      hand_in(ann, "M2", "2026-12", 2_000),
      hand_in(ann, "M3", "2026-08", 3),
    ]
    _ = hand_in(bo, "B1", "2027-02", 45)
    for member in ["B2", "B3"] {
      admin.send(returning(admin, hand_in(bo, MemberNumber.of(member) else never, "2027-01", 10)))
    }

    tab = admin.open_tab("/")
    expect tab.texts(css("thead th"))[1..]
      == ["Member", "Employer", "No.", "Month", "Units", "Shortfall", "Lost growth", "Owed"]
    expect table_rows(tab) == [
      "|Member m1 m1|Mill|1|Jun 2026|–|$1.00|–|No price yet",
      "|Member M3 M3|Mill|3|Aug 2026|–|$3.00|–|No price yet",
      "|Member M2 M2|Mill|2|Dec 2026|222.2222|$2,000.00|$666.67|$2,666.67",
      "|Member B1 B1|Bakery|1|Feb 2027|3.0000|$45.00|$0.00|$45.00",
    ]
    expect tab.texts(css(".stats dt, .stats dd")) == [
      "Shortfall",
      "$2,049.00",
      "Lost growth",
      "$666.67",
      "Owed at the latest price",
      "$2,715.67",
    ]
    expect tab.is_visible(
      "These figures leave out the lost growth on 2 corrections with no price yet."
    )
    expect tab.is_visible("Corrections are held up with no price for June 2026 and August 2026.")
    tab.click("Enter the price for Aug 2026")
    expect tab.value("Month") == "2026-08"

    for (order, expected) in [("employer", "B1 m1 M2 M3"), ("-id.number", "M3 M2 B1 m1")] {
      tab.visit("/?sort={order}")
      expect tab.texts(css("tbody .member small")).join(" ") == expected
    }

    tab.visit("/?page_size=3")
    expect tab.has_text(css("main"), "of 4")
    tab.click("Filter by Employer")
    tab.click("Bakery")
    expect tab.texts(css(".stats dd")) == ["$45.00", "$0.00", "$45.00"]
    tab.visit("/?stage=accepted")
    expect tab.texts(css(".stats dt"))[2] == "Owed, as fixed"

    _ = hand_in(ann, "M4", "2026-06", 1)
    tab.visit("/")
    expect tab.has_text(css("main"), "lost growth on 3 corrections")

    bakery = bo.open_tab("/")
    expect bakery.is_visible("Late contributions from Bakery.")
    expect bakery.texts(css(".alert"))
      == ["The administrator has returned 2 corrections for you to look at."]
  })
}

test "accepting several counts them, and isn't offered for one with no price" {
  play(() => {
    (admin, ann) = set_up_plan()
    for when in ["2026-06", "2026-12", "2027-01", "2027-02"] { _ = hand_in(ann, "M1", when, 10) }
    tab = admin.open_tab("/")
    for row in 1..=3 { tab.click(css("tbody tr:nth-child({row}) input")) }
    expect tab.is_disabled("Accept selected")
    tab.click(css("tbody tr:nth-child(1) input"))
    tab.click("Accept selected")
    expect tab.is_visible("Accept 2 corrections?")
    tab.click("Accept")
    expect tab.has_text(css("body"), "Accepted 2 corrections.")
  })
}

test "the estimate follows the month, the amount and the newest price" {
  play(() => {
    (_, ann) = set_up_plan()
    tab = ann.open_tab("/corrections/new")
    offered = tab.texts(css("select option"))
    expect offered.size == 361 and offered[1] == "February 2027" and offered[360] == "March 1997"
    tab.type("Amount left unpaid", "45")
    tab.type("Month missed", "February 2027")
    expect tab.texts(css(".bill dd")) == ["$45.00", "$0.00", "$45.00"]
    tab.type("Month missed", "June 2026")
    expect tab.has_text(css("aside"), "June 2026 has no price yet.")
      and tab.count(css(".bill")) == 0

    // An import can name a month that's older than those, and amending it mustn't lose that.
    id = hand_in(ann, "M1", "1997-02", 5)
    tab.visit("/corrections/{id.employer_id}/1/amend")
    expect tab.texts(css("h1")) == ["Amend correction 1"]
    expect tab.value("Month missed") == "1997-02"
      and tab.texts(css("select option"))[361..] == ["February 1997"]

    tab.close()  // An open tab would keep calling the stopped server all month.
    skip_to("2027-04-01")
    april = signed_in("ann").open_tab("/corrections/new")
    april.type("Amount left unpaid", "45")
    april.type("Month missed", "January 2027")
    expect april.has_text(
      css("aside"),
      "4.5000 units at $10.0000. In March 2027, each costs $12.0000.",
    )
  })
}

test "a statement and its file have every figure under its own heading" {
  play(() => {
    (admin, ann) = set_up_plan()
    _ = hand_in(ann, "M9", "2027-01", 1)
    first = ann.send(handing_in(ann, Details {
      ..missed("m1", "2026-12", 2_000),
      member_name: "Lund, Ida",
    }))

    admin.send(accepting(admin, [first]))
    change_price(admin, "2027-03", 12, 12.5)
    second =
      ann.send(handing_in(ann, Details { ..missed("M2", "2027-01", 30), member_name: "=Bo" }))
    admin.send(accepting(admin, [second]))

    tab = ann.open_tab("/statements")

    // The table numbers the columns that it's sorted by.
    expect tab.texts(css("thead th")) == [
      "Accepted in 1", "Employer 2", "Corrections", "Shortfall", "Lost growth", "Owed", "Paid",
      "Outstanding",
    ]
    tab.click("March 2027")
    expect tab.texts(css("hgroup > *"))
      == ["Statement for March 2027", "Mill · 2 corrections accepted so far"]
    expect tab.texts(css("thead th")).join("|")
      == "Member 1|No.|Month 2|Price then|Units|Price fixed|Shortfall|Lost growth|Owed"
    expect table_rows(tab) == [
      "=Bo M2|3|Jan 2027|$10.0000|3.0000|$12.5000|$30.00|$7.50|$37.50",
      "Lund, Ida m1|2|Dec 2026|$9.0000|222.2222|$12.0000|$2,000.00|$666.67|$2,666.67",
    ]

    tab.click("Download CSV")
    file = copy tab.downloads()[0]
    expect file.name == "Mill 2027-03.csv" and file.body.starts_with("\u{feff}")
    expect file.text().lines() == [
      "Employer,Member number,Member name,Correction,Month,Price then,Units,Price fixed,Shortfall,Lost growth,Owed",
      `Mill,m1,"Lund, Ida",2,2026-12,9.0000,222.2222,12.0000,2000.00,666.67,2666.67`,
      // A name that a spreadsheet would run as a formula gets a mark, and its row is quoted.
      `"Mill","M2","'=Bo","3","2027-01","10.0000","3.0000","12.5000","30.00","7.50","37.50"`,
    ]

    tab.close()
    skip_to("2027-04-01")
    later = signed_in("ann").open_tab("/statements/{first.employer_id}/2027-03")
    expect later.texts(css("hgroup > *"))
      == ["Statement for March 2027", "Mill · 2 corrections accepted"]
  })
}

test "a long statement prints all of its rows" {
  play(() => {
    (admin, ann) = set_up_plan()
    ann.send(importing(ann, for_members(150, when: "2027-01", amount: 1)))
    waiting = admin.send(Server.ledger.list(:waiting, Query { page_size: 150 })).page.rows
    admin.send(Server.review.accept(Seen.of(waiting.map(row => Preview {
      version: row.version,
      quote: row.quote,
    }))))

    tab = ann.open_tab("/statements/{waiting[0].id.employer_id}/2027-03")
    tab.set_printing(true)
    expect tab.count(css("tbody .member")) == 150
    expect tab.texts(css("hgroup p")) == ["Mill · 150 corrections accepted so far"]
    expect tab.texts(css(".stats dd"))
      == ["$150.00", "$30.00", "$180.00", "$0.00", "$180.00", "$0.00"]
  })
}
