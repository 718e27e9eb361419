import test_tabs { css }
import server/scenarios { TestClient, wait }
import ../share/entries { Details, MonthlyPrice }
import ./account { signed_in }
import ./filing
import ./helpers {
  employer_of, for_members, hand_in, importing, missed, month, set_up_january, set_up_plan,
}
import ./main { play }
import ./prices
import ./corrections

fn count_members(clerk: TestClient) -> Int { clerk.send(Server.filing.members()).size }

test "a clerk imports a file, after seeing what's in it" with scenarios, test_tabs {
  play(() => {
    tab = set_up_plan().1.open_tab("/")
    tab.click("Import")
    tab.add_file(
      "late.csv",
      "text/csv",
      "member,name,month,amount,note\nM1,Ida,2026-12,100,Bonus\nM1,Ida,Jan 2027,$50,",
    )
    tab.type(css("input[type=file]"), "late.csv")
    expect tab.texts(css("tbody tr:first-child td"))
      == ["Ida", "M1", "Dec 2026", "Bonus", "$100.00"]
    expect tab.texts(css("tbody tr:nth-child(2) td")) == ["Ida", "M1", "Jan 2027", "", "$50.00"]
    expect tab.is_visible("A shortfall of $150.00 in all")
    tab.click("Hand in 2 corrections")
    expect tab.has_text(css("body"), "Handed in 2 corrections.")
    expect tab.address() == "/" and tab.texts(css(".stats dd")) == ["$150.00", "$43.34", "$193.34"]
  })
}

test "every line that's wrong is listed before anything is handed in" with scenarios, test_tabs {
  play(() => {
    (_, ann) = set_up_plan()
    _ = hand_in(ann, "M1", "2027-01", 5)
    tab = ann.open_tab("/corrections/import")
    tab.type(
      "Rows to import",
      """
        member,name,month,amount
        M1,Ida,2027-01,5
        M2,Bo,2027-01,five
        M3,Cy,2027-03,5
        M4,Di,2027-01,5
        m4,Di,2027-01,6
        """,
    )
    wait(1s)
    expect tab.texts(css(".problems li")) == [
      "Line 2: Correction 1 for member M1 and January 2027 is still open. Amend that one instead.",
      "Line 3: “five” isn't an amount from $0.01 to $1,000,000.",
      "Line 4: March 2027 hasn't ended yet.",
      "Line 6: Member M4 is listed twice for January 2027.",
    ]
    expect tab.is_disabled("Hand in 4 corrections")
  })
}

test "ditto marks stop either import, and the page names their line" with scenarios, test_tabs {
  play(() => {
    (admin, ann) = set_up_january()
    refusal = "A cell that begins with a quote doesn't end on this line. Keep each row to one line, with no ditto marks."
    rows = """
      member,name,month,amount,note
      A1,Ida Lund,2026-03,50.00,Overtime
      A2,Max Ek,2026-03,60.00,"
      A3,Una Roy,2026-03,70.00,"
      """
    payroll = ann.open_tab("/corrections/import")
    payroll.paste("Rows to import", rows.replace(",", each("\t", ",")))
    expect payroll.texts(css(".problems li")) == ["Line 3: {refusal}"]
    expect not payroll.has_text(css("main"), "Hand in")

    office = admin.open_tab("/prices/import")
    office.add_file("prices.csv", "text/csv", "month,price,source\n2026-04,12,\"\n2026-05,13,\"")
    office.type(css("input[type=file]"), "prices.csv")
    expect office.texts(css(".problems li")) == ["Line 2: {refusal}"]
    expect office.count(css("main button.primary")) == 0
  })
}

test "pasted cells are handed in with their quotes" with scenarios, test_tabs {
  play(() => {
    (_, ann) = set_up_january()
    tab = ann.open_tab("/corrections/import")
    tab.paste(
      "Rows to import",
      "member\tname\tmonth\tamount\tnote\nA1\tIda \"Red\" Lee\t2026-03\t50.00\t5\" pipe",
    )
    tab.click("Hand in 1 correction")
    saved = ann.send(Server.corrections.get(employer_of(ann), 1)).row.details
    expect saved.member_name == `Ida "Red" Lee` and saved.note == `5" pipe`
  })
}

test "between bars, a comma is part of its cell" with scenarios, test_tabs {
  play(() => {
    (_, ann) = set_up_january()
    tab = ann.open_tab("/corrections/import")
    tab.paste("Rows to import", "member|name|month|amount|note\nA1|Ek, Max|Mar 2026|1,250|50")
    tab.click("Hand in 1 correction")
    expect ann.send(Server.corrections.get(employer_of(ann), 1)).row.details
      == Details { ..missed("A1", "2026-03", 1_250), member_name: "Ek, Max", note: "50" }
  })
}

test "a file of over 1 MB is refused, and the rows that were typed stay" with scenarios, test_tabs {
  play(() => {
    tab = set_up_january().1.open_tab("/corrections/import")
    typed = "member,name,month,amount\nA1,Ida,2026-03,50.00"
    tab.type("Rows to import", typed)
    tab.add_file("large.csv", "text/csv", "a".repeat(1_000_001))
    tab.type(css("input[type=file]"), "large.csv")
    expect tab.is_visible("Choose a CSV file in UTF-8, of up to 1 MB.")
    expect tab.value("Rows to import") == typed and tab.is_enabled("Hand in 1 correction")
  })
}

test "a batch of up to 500 is saved whole, or not at all" with scenarios {
  play(() => {
    (_, ann) = set_up_plan()
    rows = for_members(501, when: "2027-01", amount: 1)
    expect ann.send(importing(ann, rows)) fails e and e.message.contains("up to 500")
    expect ann.send(importing(ann, [rows[0], rows[1], rows[0]])) fails e
      and e.message.contains("listed twice")
    expect count_members(ann) == 0
    ann.send(importing(ann, rows[..500]))
    expect ann.send(importing(ann, rows[499..])) fails e and e.message.contains("still open")
    expect count_members(ann) == 500
  })
}

test "an import of prices adds the new months, and never changes a saved one"
    with scenarios, test_tabs {
  play(() => {
    (admin, _) = set_up_plan()
    tab = admin.open_tab("/prices/import")
    tab.type("Rows to import", "month,price\n2026-11,8\n2026-12,9.5")
    tab.click("Import 2 prices")
    expect tab.has_text(css("body"), "December 2026 already has a price.")
    expect admin.send(Server.prices.list()).rows.size == 4

    tab.type("Rows to import", "month,price\n2026-11,8.1234\n2026-12,9")
    tab.click("Import 2 prices")
    expect tab.texts(css("td.price")) == ["$12.0000", "$15.0000", "$10.0000", "$9.0000", "$8.1234"]
  })
}

test "a month that's listed twice is only imported if both lines have the same price"
    with scenarios, test_tabs {
  play(() => {
    (admin, _) = set_up_january()
    tab = admin.open_tab("/prices/import")
    tab.type("Rows to import", "month,price\n2026-04,11\n2026-04,11.5")
    tab.click("Import 2 prices")
    expect tab.has_text(css("body"), "April 2026 already has a price.")
    expect saved_prices(admin) == ["2026-03 10.0000", "2027-01 12.0000"]

    tab.type("Rows to import", "month,price\n2026-04,11\n2026-04,11.00")
    tab.click("Import 2 prices")
    expect saved_prices(admin) == ["2026-03 10.0000", "2026-04 11.0000", "2027-01 12.0000"]
  })
}

fn saved_prices(admin: TestClient) -> List<Text> {
  admin.send(Server.prices.list()).rows.map(row => "{row.month} {row.price}")
}

test "prices to import are charted in the order of their months" with scenarios, test_tabs {
  play(() => {
    tab = set_up_plan().0.open_tab("/prices/import")
    tab.type("Rows to import", "month,price\n2026-05,6\n2026-01,4\n2026-02,8")
    expect tab.attribute(css(".chart polyline"), "points") == "0.0,100.0 25.0,0.0 100.0,50.0"
    expect tab.is_visible("Import 3 prices")
  })
}

test "each imported price that's far from the nearest month's is warned of, and can be saved"
    with scenarios, test_tabs {
  play(() => {
    admin = signed_in("admin")
    admin.send(Server.prices.add(month("2026-09"), 20))
    tab = admin.open_tab("/prices/import")
    tab.type("Rows to import", "month,price\n2026-10,25\n2026-11,20.50\n2026-12,2.10\n2027-01,21")
    expect tab.texts(css(".alert.warning li")) == [
      "$2.1000 for December 2026 is over 25% away from $20.5000, the price for November 2026.",
      "$21.0000 for January 2027 is over 25% away from $2.1000, the price for December 2026.",
    ]

    tab.click("Import 4 prices")
    expect admin.send(Server.prices.list()).rows.map(row => row.price) == [20, 25, 20.5, 2.1, 21]
  })
}

test "a row that's listed twice is first told of what else is wrong with it" with scenarios {
  play(() => {
    early = missed("M1", "2027-03", 1)
    expect set_up_plan().1.send(Server.filing.check_batch([early, early]))
      == [some("March 2027 hasn't ended yet."), some("March 2027 hasn't ended yet.")]
  })
}

test "up to 500 prices are imported at once" with scenarios {
  play(() => {
    admin = signed_in("admin")
    rows = List.filled_by(501, i => MonthlyPrice {
      month: month("2027-03").plus_months(-i) else never,
      price: 1,
    })

    expect admin.send(Server.prices.add_batch(rows)) fails e and e.message.contains("up to 500")
    admin.send(Server.prices.add_batch(rows[..500]))
    expect admin.send(Server.prices.list()).rows.size == 500
  })
}
