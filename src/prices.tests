import random
import test_tabs { css }
import server/scenarios { wait }
import ./account { signed_in }
import ./helpers { change_price, month, set_up_plan }
import ./main { play }
import ./people { invited }

test "prices are listed newest first, each with its change from the month before"
    with scenarios, test_tabs {
  play(() => {
    tab = signed_in("admin").open_tab("/prices")
    expect tab.is_visible("No prices have been entered yet.")
    for (when, price) in [
      ("2027-02", "12.5"), ("2026-11", "8"), ("2027-03", "12"), ("2027-01", "10"),
    ] {
      tab.click("Enter a price")
      tab.type("Month", when)
      tab.type("Unit price", price)
      tab.click("Save price")
    }

    expect tab.texts(css("td.month"))
      == ["March 2027", "February 2027", "January 2027", "November 2026"]
    expect tab.texts(css("td.price")) == ["$12.0000", "$12.5000", "$10.0000", "$8.0000"]
    expect tab.texts(css("td.move")) == ["-4.0%", "+25.0%", "", ""]
  })
}

test "a price that's changed shows what it was" with scenarios, test_tabs {
  play(() => {
    admin = signed_in("admin")
    admin.send(Server.prices.add(month("2027-03"), 120))
    tab = admin.open_tab("/prices")
    tab.click("Change the price for March 2027")
    tab.type("Unit price", "0")
    tab.click("Save price")
    expect tab.is_visible("Enter a price from $0.01 to $10,000.")
    tab.type("Unit price", "12")
    tab.click("Save price")
    expect tab.texts(css("td.price")) == ["$12.0000"] and tab.is_visible("was $120.0000")
  })
}

test "a new price that doesn't fit is explained, and an earlier one isn't saved in its place"
    with scenarios, test_tabs {
  play(() => {
    admin = signed_in("admin")
    tab = admin.open_tab("/prices")
    tab.click("Enter a price")
    tab.type("Unit price", "12")
    tab.type("Unit price", "12000")
    tab.click("Save price")
    expect tab.is_visible("Enter a price from $0.01 to $10,000.")
    expect admin.send(Server.prices.list()).rows.is_empty()
  })
}

test "a price can't be for a month to come, or overwrite one that wasn't seen" with scenarios {
  play(() => {
    (admin, march) = (signed_in("admin"), month("2027-03"))
    expect admin.send(Server.prices.add(month("2027-04"), 10)) fails e
      and e.message == "April 2027 hasn't begun yet."
    admin.send(Server.prices.add(march, 10))
    expect admin.send(Server.prices.add(march, 11)) fails e
      and e.message == "March 2027 already has a price."
    expect admin.send(Server.prices.change(march, Edit.of(9, 11))) fails e
      and e.code == "changed_elsewhere"
  })
}

test "a clerk can read the prices, but can't enter one" with scenarios, test_tabs {
  play(() => {
    signed_in("admin").send(Server.prices.add(month("2027-03"), 12))
    ann = invited("ann").0
    tab = ann.open_tab("/prices")
    expect tab.texts(css("td.price")) == ["$12.0000"] and not tab.is_visible("Enter a price")
    expect ann.send(Server.prices.add(month("2027-02"), 1)) fails e and e.kind is :forbidden
    expect ann.send(Server.prices.change(month("2027-03"), Edit.of(12, 1))) fails e
      and e.kind is :forbidden
  })
}

test "the chart spaces the prices by their months, and reads out the one that's pointed at"
    with scenarios, test_tabs {
  play(() => {
    (admin, ann) = set_up_plan()
    admin.send(Server.prices.add(month("2026-10"), 5))
    tab = ann.open_tab("/prices")
    expect tab.attribute(css(".chart polyline"), "points")
      == "0.0,100.0 40.0,60.0 60.0,50.0 80.0,0.0 100.0,30.0"
    expect tab.texts(css(".axis span")) == ["$15.0000", "$5.0000", "Oct 2026", "Mar 2027"]
    expect tab.has_text(css("figcaption"), "March 2027: $12.0000")
    tab.hover(css(".dot + .strip + .strip"))
    expect tab.has_text(css("figcaption"), "December 2026: $9.0000")
  })
}

test "a price that's far from the nearest month's gets a warning" with scenarios, test_tabs {
  play(() => {
    tab = set_up_plan().0.open_tab("/prices")
    tab.click("Enter a price")
    tab.type("Month", "October 2026")
    for (price, is_far) in [("89", true), ("8.9", false), ("0.89", true)] {
      tab.type("Unit price", price)
      expect tab.has_text(css("dialog"), "away from $9.0000, the price for December 2026") == is_far
    }
  })
}

test "a far price gets its warning in every spelling that the form would save"
    with scenarios, test_tabs {
  play(() => {
    admin = set_up_plan().0
    tab = admin.open_tab("/prices")
    when = each("November 2026", "December 2026")
    if when == "December 2026" {
      tab.click("Change the price for {when}")
    } else {
      tab.click("Enter a price")
      tab.type("Month", when)
    }

    tab.type("Unit price", each("120 ", " 120", "１２０", "+120"))
    expect tab.has_text(css("dialog"), "over 25% away")
    tab.click("Save price")
    expect admin.send(Server.prices.list()).rows[0].price == 120
  })
}

test "a move of just 25% gets no warning, and a price isn't compared with itself"
    with scenarios, test_tabs {
  play(() => {
    admin = signed_in("admin")
    admin.send(Server.prices.add(month("2027-01"), 8.04))
    admin.send(Server.prices.add(month("2027-03"), 100))
    tab = admin.open_tab("/prices")
    tab.click("Change the price for March 2027")
    expect tab.texts(css("dialog h2")) == ["The price for March 2027"]
    for (price, is_far) in [
      ("10.05", false), ("10.0501", true), ("6.03", false), ("6.0299", true),
    ] {
      tab.type("Unit price", price)
      expect tab.has_text(css("dialog"), "over 25% away from $8.0400, the price for January 2027")
        == is_far
    }
  })
}

test "each price shows when it was entered, and its earlier values in order"
    with scenarios, test_tabs {
  play(() => {
    admin = signed_in("admin")
    admin.send(Server.prices.add(month("2027-01"), 10))
    admin.send(Server.prices.add(month("2027-02"), 1))
    wait(48h, jumps: 2)
    change_price(admin, "2027-02", 1, 110)
    change_price(admin, "2027-02", 110, 11)
    tab = admin.open_tab("/prices")
    expect tab.texts(css("tbody td")).chunks(5).map(cells => cells[..4].join("|")) == [
      "February 2027|Mar 3, 2027 was $1.0000, then $110.0000|$11.0000|+10.0%",
      "January 2027|Mar 1, 2027|$10.0000|",
    ]

    tab.click("Enter a price")
    expect tab.value("Month") == "2027-03" and tab.texts(css("dialog option"))[1] == "March 2027"
  })
}

test "the chart shades what's above the first price, and its dot follows the pointer"
    with scenarios, test_tabs {
  play(() => {
    (admin, ann) = set_up_plan()
    admin.send(Server.prices.add(month("2026-11"), 10.5))
    tab = ann.open_tab("/prices")
    expect tab.attribute(css(".chart polygon"), "points")
      == "0.0,75.0 25.0,100.0 50.0,83.3 75.0,0.0 100.0,50.0 100,75"
    expect tab.attribute(css(".chart rect"), "height") == "75"
    expect tab.attribute(css(".chart line"), "y1") == "75"
      and tab.attribute(css(".chart line"), "y2") == "75"
    expect tab.attribute(css(".dot"), "style") == "left: 100%; top: 50%;"
    expect tab.attribute(css(".dot + .strip + .strip"), "style") == "left: 25%; width: 25%;"
    tab.hover(css(".dot + .strip + .strip"))
    expect tab.attribute(css(".dot"), "style") == "left: 25%; top: 100%;"
  })
}

// The month that this price should be warned of against. It steps outward, earlier month first.
fn far_neighbor(prices: Map<YearMonth, Price>, when: YearMonth, price: Price) -> MonthlyPrice? {
  for step in List.filled_by(11, i => i + 1).flat_map(distance => [-distance, distance]) {
    other = when.plus_months(step) else never
    usual = prices.get(other) else continue
    is_far = price * 100 > usual * 125 or price * 100 < usual * 75
    return if is_far { MonthlyPrice { month: other, price: usual } } else { none }
  }

  none
}

test "however a price is entered, it's warned of just when it's far from the nearest month's" (
  seed: u16,
) with scenarios, test_tabs {
  set_time_limit(5m)
  play(() => {
    admin = signed_in("admin")
    choices: List<Price> = [5.9999, 6, 8, 10, 10.0001, 12.5]
    var rng = random.new(seed), saved = Map<YearMonth, Price>(), all = Map<YearMonth, Price>()
    var lines = List<Text>()
    for when in month("2026-01").through(month("2026-12")) {
      (price, place) = (choices[rng.below(choices.size)], rng.below(7))
      if place > 3 { continue }

      // It's saved, or in the file, or both, or in the file twice.
      all[when] = price
      if place is 0 | 2 { saved[when] = price }
      for _ in 0..[0, 1, 1, 2][place] { lines.push("{when},{price}") }
    }

    admin.send(Server.prices.add_batch(saved.map((when, price) => MonthlyPrice {
      month: when,
      price,
    })))

    added = all.keys().filter(when => not saved.has(when))
    rng.shuffle(edit lines)
    tab = admin.open_tab("/prices/import")
    tab.type("Rows to import", "month,price\n{lines.join("\n")}")
    expect tab.texts(css(".alert.warning li")) == added.filter_map(when => {
      price = all.get(when) else never
      "${price} for {months.name(when)} is {away_from(try far_neighbor(all, when, price))}"
    })

    tab.visit("/prices")
    tab.click("Enter a price")
    for when in added {
      price = all.get(when) else never
      tab.type("Month", "{when}")
      tab.type("Unit price", "{price}")
      expect tab.texts(css("dialog .alert.warning")).first()
        == far_neighbor(saved, when, price)
          .map(it => "That's {away_from(it)} Check it before you save.")
    }
  })
}

fn away_from(usual: MonthlyPrice) -> Text {
  "over 25% away from ${usual.price}, the price for {months.name(usual.month)}."
}
