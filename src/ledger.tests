import test_tabs { BrowserTab, css }
import server/scenarios { TestClient, wait }
import ../share/entries { Details }
import ./account { signed_in }
import ./helpers {
  accepting, change_price, hand_in, handing_in, missed, returning, set_up_january, set_up_plan,
  skip_to,
}
import ./main { play }
import ./people { clerk_of, invited }

// The mill has three corrections waiting, one accepted and one returned. The bakery has one
// waiting.
fn set_up_ledger() -> (TestClient, TestClient) {
  (admin, ann) = set_up_plan()
  _ = hand_in(ann, "M1", "2027-02", 120)
  _ = hand_in(ann, "M2", "2026-12", 100)
  _ = hand_in(ann, "M3", "2026-06", 7)
  admin.send(accepting(admin, [hand_in(ann, "M4", "2027-01", 1_000)]))
  admin.send(returning(admin, hand_in(ann, "M5", "2027-01", 30)))
  _ = hand_in(clerk_of("Bakery", "bo"), "B1", "2027-01", 50)
  (admin, ann)
}

fn members(tab: BrowserTab) -> List<Text> { tab.texts(css("tbody .member small")) }
fn totals(tab: BrowserTab) -> List<Text> { tab.texts(css(".stats dd")) }

test "a clerk sees only their employer's corrections, and what those come to"
    with scenarios, test_tabs {
  play(() => {
    tab = set_up_ledger().1.open_tab("/")
    expect tab.texts(css("[role=tab]"))
      == ["Waiting (3)", "Returned (1)", "Accepted (1)", "Withdrawn (0)"]
    expect members(tab) == ["M3", "M2", "M1"]
    expect tab.texts(css("thead th"))
      == ["Member", "No.", "Month", "Units", "Shortfall", "Lost growth", "Owed"]
    expect tab.texts(css("tbody tr:nth-child(1) td"))[1..]
      == ["3", "Jun 2026", "–", "$7.00", "–", "No price yet"]
    expect tab.texts(css("tbody tr:nth-child(2) td"))[1..]
      == ["2", "Dec 2026", "11.1111", "$100.00", "$33.34", "$133.34"]
    expect totals(tab) == ["$227.00", "$33.34", "$260.34"]
    expect tab.has_text(css("main"), "leave out the lost growth on 1 correction")
  })
}

test "a new price moves the open totals, and not the accepted ones" with scenarios, test_tabs {
  play(() => {
    (admin, ann) = set_up_ledger()
    change_price(admin, "2027-03", 12, 20)
    tab = ann.open_tab("/")
    tab.click("Returned (1)")
    expect members(tab) == ["M5"] and totals(tab) == ["$30.00", "$30.00", "$60.00"]
    tab.click("Accepted (1)")
    expect members(tab) == ["M4"] and totals(tab) == ["$1,000.00", "$200.00", "$1,200.00"]
  })
}

test "an administrator sorts, pages and searches through everyone's corrections"
    with scenarios, test_tabs {
  play(() => {
    (admin, _) = set_up_ledger()
    tab = admin.open_tab("/")
    expect members(tab) == ["M3", "M2", "B1", "M1"]
    expect tab.is_visible("Corrections are held up with no price for June 2026.")
    orders = [
      ("-owed", "M2 M1 B1 M3"), ("details.missed", "M3 B1 M2 M1"),
      ("quote.cost.growth", "M1 M3 B1 M2"), ("details.member_name", "B1 M1 M2 M3"),
    ]
    for (order, expected) in orders {
      tab.visit("/?sort={order}")
      expect members(tab).join(" ") == expected
    }

    tab.visit("/?page=2&page_size=3")
    expect members(tab) == ["M1"] and totals(tab) == ["$277.00", "$43.34", "$320.34"]
    tab.type("Search", "december")
    wait(1s)
    expect members(tab) == ["M2"] and totals(tab) == ["$100.00", "$33.34", "$133.34"]
    tab.visit("/employers")
    tab.click("Corrections from Bakery")
    expect members(tab) == ["B1"]
  })
}

test "with nothing to list, the first screen says what to do" with scenarios, test_tabs {
  play(() => {
    tab = signed_in("admin").open_tab("/")
    expect tab.is_visible("Set up the plan") and totals(tab) == ["$0.00", "$0.00", "$0.00"]
    _ = set_up_ledger()
    newcomer = invited("cy").0.open_tab("/")
    expect newcomer.has_text(css("main"), "You have no employer yet.")
    expect newcomer.is_visible("There are no waiting corrections.")
  })
}

test "a clerk is pointed to what's been returned" with scenarios, test_tabs {
  play(() => {
    tab = set_up_ledger().1.open_tab("/")
    tab.click("1 correction")
    expect members(tab) == ["M5"]
  })
}

test "a further amount is marked in the list from which it may be accepted"
    with scenarios, test_tabs {
  play(() => {
    (admin, ann) = set_up_ledger()
    var further = missed("M4", "2027-01", 1_000)
    further.is_further = true
    _ = ann.send(handing_in(ann, further))
    expect members(admin.open_tab("/?search=M4")) == ["M4 · further amount"]
  })
}

test "in a new month, the list keeps the last price and says that a new one is needed"
    with scenarios, test_tabs {
  play(() => {
    _ = set_up_ledger()
    skip_to("2027-04-01")
    tab = signed_in("bo").open_tab("/")
    expect tab.is_visible("Corrections are held up with no price for April 2027.")
    expect totals(tab) == ["$50.00", "$10.00", "$60.00"]
  })
}

test "a search needs all of its words, from any column, and narrows the counts too" with scenarios {
  play(() => {
    (_, ann) = set_up_ledger()
    var named = missed("X-Y", "2027-01", 1)
    named.member_name = "Ida Lund"
    _ = ann.send(handing_in(ann, named))

    // The counts are of those that are waiting, returned, accepted and withdrawn.
    searches: List<(Text, List<Int>)> = [
      ("lund", [1, 0, 0, 0]), ("x-y", [1, 0, 0, 0]), ("january", [1, 1, 1, 0]),
      ("january m5", [0, 1, 0, 0]), ("january 6", [1, 0, 0, 0]), ("B1", [0, 0, 0, 0]),
    ]
    for (search, counts) in searches {
      found = ann.send(Server.ledger.list(:waiting, Query { search }))
      expect found.counts.map(it => it.count) == counts and found.page.total == counts[0]
    }
  })
}

test "a search ignores case and accents, and has room for any name" with scenarios {
  play(() => {
    (_, ann) = set_up_plan()
    var named = missed("M1", "2027-01", 1)
    named.member_name = "Zoë Strauß"
    _ = ann.send(handing_in(ann, named))
    for search in ["ZOE", "zoë", "zoe\u{308}", "STRAUSS", "zoë ".repeat(50)] {
      expect ann.send(Server.ledger.list(:waiting, Query { search })).page.total == 1
    }

    expect ann.send(Server.ledger.list(:waiting, Query { search: "z".repeat(201) })) fails e
      and e.message == "Search for up to 200 characters."
    filter = List.filled_by(400, i => "employer:{i.zero_pad(32)}").join(",")
    expect ann.send(Server.ledger.list(:waiting, Query { filter })).page.total == 0
  })
}

test "Sep names a month but Sept doesn't, and an employer's name isn't searched"
    with scenarios, test_tabs {
  play(() => {
    ((admin, ann), bo) = (set_up_january(), clerk_of("Bakery", "bo"))
    for details in [missed("2026", "2025-09", 100), missed("A1", "2026-09", 100)] {
      _ = ann.send(handing_in(ann, Details { ..details, member_name: "Ida Lund" }))
    }

    _ = bo.send(handing_in(bo, Details {
      ..missed("B1", "2026-03", 100),
      member_name: "Tom Miller",
    }))

    tab = admin.open_tab("/")
    for (search, found) in [("Sep 2026", "A1"), ("Sept 2026", "2026 A1"), ("Mill", "B1")] {
      tab.type("Search", search)
      wait(1s)
      expect members(tab).join(" ") == found
    }
  })
}
