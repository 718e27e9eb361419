import calls { Edit }
import test_tabs { BrowserTab, css }
import server/scenarios { TestClient, becomes_true, kill, start, wait }
import ../share/entries { Details }
import ./account { signed_in }
import ./correction { Id }
import ./helpers {
  accepting, case_file, change_price, hand_in, month, move_clock_to, open_correction, preview,
  returning, set_up_january, set_up_plan, skip_to,
}
import ./main { play }
import ./prices
import ./filing

const price_changed = "The price has changed since your preview"

test "acceptance fixes the sum, through new prices and a restart" with scenarios, test_tabs {
  play(() => {
    (admin, ann) = set_up_plan()
    id = hand_in(ann, "M1", "2027-01", 100)
    open_correction(admin, id).click("Accept $120.00")
    change_price(admin, "2027-03", 12, 20)
    change_price(admin, "2027-01", 10, 5)
    kill()
    start([])
    tab = open_correction(ann, id)
    expect tab.texts(css(".outcome .badge")) == ["Accepted"]
    expect tab.texts(css(".bill dd")) == ["$100.00", "$20.00", "$120.00"]
    expect tab.texts(css(".working strong")) == ["$100.00", "10.0000 units", "$120.00"]
    expect tab.attribute(css(".chart polyline"), "points") == "0.0,100.0 50.0,0.0 100.0,60.0"
  })
}

test "acceptance is refused if either price has changed, even if it was changed back"
    with scenarios {
  play(() => {
    (admin, ann) = set_up_plan()
    id = hand_in(ann, "M1", "2027-01", 100)
    first = accepting(admin, [id])
    change_price(admin, "2027-03", 12, 12.0001)
    expect admin.send(first) fails e and e.message.starts_with(price_changed)
    change_price(admin, "2027-03", 12.0001, 12)
    expect admin.send(first) fails e and e.message.starts_with(price_changed)

    second = accepting(admin, [id])
    change_price(admin, "2027-01", 10, 11)
    expect admin.send(second) fails e and e.message.starts_with(price_changed)

    third = accepting(admin, [id])
    change_price(admin, "2027-02", 15, 16)  // That month has no part in the sum.
    change_price(admin, "2027-03", 12, 12)  // Saving the same price isn't a change.
    admin.send(third)
  })
}

test "if a new price overtakes a press of Accept, the page says so and shows the new sum"
    with scenarios, test_tabs {
  play(() => {
    (admin, ann) = set_up_plan()
    id = hand_in(ann, "M1", "2027-01", 100)
    tab = open_correction(admin, id)
    tab.set_network(:late_request(2s))
    tab.click("Accept $120.00")
    change_price(admin, "2027-03", 12, 13)
    expect becomes_true(
      15s,
      () => tab.has_text(css("body"), price_changed) and tab.is_visible("Accept $130.00"),
    )
    expect case_file(admin, id).row.stage is :waiting
  })
}

test "if the sum changes on the screen, the next press of Accept is stopped"
    with scenarios, test_tabs {
  play(() => {
    (admin, ann) = set_up_plan()
    id = hand_in(ann, "M1", "2027-01", 100)
    tab = open_correction(admin, id)
    change_price(admin, "2027-03", 12, 13)
    expect becomes_true(15s, () => tab.is_visible("Accept $130.00"))
    tab.click("Accept $130.00")
    expect tab.has_text(css("body"), "has changed since")
      and case_file(admin, id).row.stage is :waiting
    tab.click("Accept $130.00")
    expect case_file(admin, id).row.stage is :accepted
  })
}

test "in a new month, nothing is accepted until that has a price" with scenarios, test_tabs {
  play(() => {
    (march_admin, ann) = set_up_plan()
    id = hand_in(ann, "M1", "2027-01", 100)
    from_march = accepting(march_admin, [id])
    skip_to("2027-04-01")
    admin = signed_in("admin")
    expect admin.send(from_march) fails e and e.message == "Enter the price for April 2027 first."

    tab = open_correction(admin, id)
    expect not tab.is_visible("Accept $120.00")
    expect tab.is_visible("It can't be accepted until April 2027 has a price.")
    tab.click("Enter the price for Apr 2027")
    tab.type("Unit price", "12")
    tab.click("Save price")
    expect admin.send(from_march) fails e and e.message.starts_with(price_changed)
    tab.click("Accept $120.00")
    expect case_file(admin, id).row.stage is :accepted
  })
}

test "if the clock is set back a month, nothing is accepted at that month's price"
    with scenarios, test_tabs {
  play(() => {
    (march_admin, ann) = set_up_plan()
    id = hand_in(ann, "M1", "2027-01", 100)
    from_march = accepting(march_admin, [id])
    skip_to("2027-04-01")
    admin = signed_in("admin")
    admin.send(Server.prices.add(month("2027-04"), 20))
    move_clock_to("2027-03-31")

    refusal = "April 2027 has a price, but the server's clock says that it's March 2027."
    expect admin.send(from_march) fails e and e.message.starts_with(refusal)
    tab = open_correction(admin, id)
    tab.click("Accept $200.00")
    expect tab.has_text(css("body"), refusal)

    move_clock_to("2027-04-01")
    tab.click("Accept $200.00")
    expect case_file(admin, id).row.stage is :accepted
  })
}

test "a made-up sum isn't accepted, and nor is a correction whose month has no price"
    with scenarios {
  play(() => {
    (admin, ann) = set_up_plan()
    var forged = preview(admin, hand_in(ann, "M1", "2027-01", 100))
    if edit forged.quote is some(quote) { quote.cost.growth = 0 }
    expect admin.send(Server.review.accept(Seen.of([forged]))) fails e
      and e.code == "changed_elsewhere"
    expect admin.send(accepting(admin, [hand_in(ann, "M1", "2020-01", 100)])) fails e
      and e.message == "Enter the price for January 2020 first."
  })
}

test "the clerk is told why a correction was returned, and it can't then be accepted"
    with scenarios, test_tabs {
  play(() => {
    (admin, ann) = set_up_plan()
    id = hand_in(ann, "M1", "2027-01", 100)
    tab = open_correction(admin, id)
    tab.click("Return to employer")
    tab.type("What should payroll check?", " ")
    tab.click("Return it")
    expect tab.is_visible("Give a reason, in up to 500 characters.")
    tab.type("What should payroll check?", "She left in 2026.")
    tab.click("Return it")
    expect open_correction(ann, id).has_text(css(".alert"), "She left in 2026.")
    expect admin.send(accepting(admin, [id])) fails e and e.message.contains("is with its employer")
  })
}

test "a clerk can't accept or return a correction" with scenarios, test_tabs {
  play(() => {
    (_, ann) = set_up_plan()
    id = hand_in(ann, "M1", "2027-01", 100)
    expect not open_correction(ann, id).is_visible("Accept $120.00")
    expect ann.send(accepting(ann, [id])) fails e and e.kind is :forbidden
    expect ann.send(returning(ann, id)) fails e and e.kind is :forbidden
  })
}

test "an acceptance is saved once, even if its reply is lost or the server crashes" with scenarios {
  play(() => {
    (admin, ann) = set_up_plan()
    id = hand_in(ann, "M1", "2027-01", 100)
    (same_call, acceptance) = (admin.with_header("idempotency-key", "k1"), accepting(admin, [id]))
    _ = simulate(() => same_call.post_call(acceptance))
    same_call.send(acceptance)
    expect case_file(ann, id).history.map(line => line.step is :accepted) == [false, true]
  })
}

test "an administrator accepts the ticked corrections together, after seeing their total"
    with scenarios, test_tabs {
  play(() => {
    (admin, ann) = set_up_plan()
    ids = [
      hand_in(ann, "M1", "2026-12", 100),
      hand_in(ann, "M2", "2027-01", 10),
      hand_in(ann, "M3", "2027-02", 1),
    ]
    tab = admin.open_tab("/")
    tab.click(css("tbody tr:nth-child(1) input"))
    tab.click(css("tbody tr:nth-child(3) input"))
    tab.click("Accept selected")
    expect tab.is_visible(
      "This fixes $134.34 for good: a shortfall of $101.00, and $33.34 of lost growth."
    )
    is_overtaken = each(false, true)
    if is_overtaken { change_price(admin, "2027-02", 15, 6) }
    wait(15s)
    tab.click("Accept")

    stages = ids.map(id => case_file(ann, id).row.stage)
    if is_overtaken {
      expect stages == [:waiting, :waiting, :waiting] and tab.has_text(css("body"), price_changed)
    } else {
      expect stages == [:accepted, :waiting, :accepted] and tab.is_visible("Accepted (2)")
    }
  })
}

// ## A price that's entered after the ticking

// The mill has $100 waiting for March 2026, and $100 for May 2026, which has no price. Both are
// ticked.
fn tick_march_and_may() -> (TestClient, TestClient, List<Id>, BrowserTab) {
  (admin, ann) = set_up_january()
  ids = [hand_in(ann, "M1", "2026-03", 100), hand_in(ann, "M2", "2026-05", 100)]
  tab = admin.open_tab("/")
  for row in [1, 2] { tab.click(css("tbody tr:nth-child({row}) input")) }
  expect tab.is_disabled("Accept selected") and tab.is_visible("Untick those with no price.")
  (admin, ann, ids, tab)
}

fn enter_price_for_may(tab: BrowserTab) {
  tab.click("Enter the price for May 2026")
  tab.type("Unit price", "15")
  tab.click("Save price")
}

test "Accept selected works once the missing price has been entered" with scenarios, test_tabs {
  play(() => {
    (admin, _, ids, tab) = tick_march_and_may()
    enter_price_for_may(tab)
    expect not tab.is_visible("Untick those with no price.")
    tab.click("Accept selected")
    expect tab.texts(css("dialog :is(h2, p)")) == [
      "Accept 2 corrections?",
      "This fixes $220.00 for good: a shortfall of $200.00, and $20.00 of lost growth.",
    ]

    tab.click("Accept")
    expect ids.all(id => case_file(admin, id).row.stage is :accepted)
  })
}

test "one that was ticked at last month's price has to be ticked again once this month has one"
    with scenarios, test_tabs {
  play(() => {
    id = hand_in(set_up_january().1, "M1", "2026-03", 100)
    move_clock_to("2027-02-01")
    admin = signed_in("admin")
    tab = admin.open_tab("/")
    tab.click(css("tbody input"))
    tab.click("Enter the price for Feb 2027")
    tab.type("Unit price", "15")
    tab.click("Save price")
    tab.click("Accept selected")
    expect tab.has_text(css("dialog"), "This fixes $120.00 for good")
    tab.click("Accept")
    expect tab.has_text(css("body"), price_changed) and case_file(admin, id).row.stage is :waiting

    tab.click(css("tbody input"))
    tab.click("Accept selected")
    expect tab.has_text(css("dialog"), "This fixes $150.00 for good")
    tab.click("Accept")
    row = case_file(admin, id).row
    expect row.stage is :accepted and row.quote?.cost.owed() == 150
  })
}

type Change =
  | amend_unpriced
  | amend_priced
  | missed_price
  | price_undone
  | todays_price
  | other_month

test "a missing price never hides another change since the ticking, and nothing else is refused"
    with scenarios, test_tabs {
  set_time_limit(3m)
  play(() => {
    (admin, ann, ids, tab) = tick_march_and_may()
    (change, is_price_first) = (each(Change.all), each(false, true))
    if is_price_first { enter_price_for_may(tab) }
    match change {
      :amend_unpriced => raise_to_900(ann, ids[1])
      :amend_priced => raise_to_900(ann, ids[0])
      :missed_price => change_price(admin, "2026-03", 10, 8)
      :price_undone => {
        change_price(admin, "2026-03", 10, 8)
        change_price(admin, "2026-03", 8, 10)
      }
      :todays_price => change_price(admin, "2027-01", 12, 13)
      :other_month => admin.send(Server.prices.add(month("2026-04"), 8))
    }

    wait(5s)
    if not is_price_first { enter_price_for_may(tab) }
    tab.click("Accept selected")
    tab.click("Accept")
    stages = ids.map(id => case_file(admin, id).row.stage)
    if change is :other_month {
      expect stages == [:accepted, :accepted]
    } else {
      expect stages == [:waiting, :waiting] and tab.has_text(css("body"), "has changed since")
    }
  })
}

fn raise_to_900(clerk: TestClient, id: Id) {
  was = case_file(clerk, id).row.details
  _ = clerk.send(Server.filing.amend(id.employer_id, id.number, Edit.of(was, Details {
    ..was,
    missed: 900,
  })))
}

test "a price that came after the ticking is fixed as it was in the question"
    with scenarios, test_tabs {
  play(() => {
    (admin, _, ids, tab) = tick_march_and_may()
    admin.send(Server.prices.add(month("2026-05"), 15))
    wait(5s)
    change_price(admin, "2026-05", 15, 8)
    wait(5s)
    tab.click("Accept selected")
    expect tab.has_text(css("dialog"), "This fixes $270.00 for good")
    is_overtaken = each(false, true)
    if is_overtaken { change_price(admin, "2026-05", 8, 6) }
    wait(5s)
    tab.click("Accept")
    may = case_file(admin, ids[1]).row
    if is_overtaken {
      expect may.stage is :waiting and tab.has_text(css("body"), price_changed)
    } else {
      expect may.stage is :accepted and may.quote?.cost.owed() == 150
    }
  })
}
