import test_tabs { css }
import server/scenarios { becomes_true }
import ./helpers { hand_in, month, open_correction, set_up_plan }
import ./main { play }
import ./people { clerk_of, invited }
import ./prices

test "a clerk sees the units, and the shortfall apart from the lost growth"
    with scenarios, test_tabs {
  play(() => {
    (_, ann) = set_up_plan()
    tab = open_correction(ann, hand_in(ann, "M1", "2026-12", 100))
    expect tab.texts(css(".working strong")) == ["$100.00", "11.1111 units", "$133.34"]
    expect tab.texts(css(".working small"))
      == ["for December 2026", "at $9.0000 each", "at $12.0000 each (+33.3%)"]
    expect tab.texts(css(".bill dt")) == ["Shortfall", "Lost growth", "Owed"]
    expect tab.texts(css(".bill dd")) == ["$100.00", "$33.34", "$133.34"]
    expect (tab.attribute(css(".bar .shortfall"), "style") else "").contains("flex-grow: 10000")
    expect (tab.attribute(css(".bar .growth"), "style") else "").contains("flex-grow: 3334")
  })
}

test "after a fall in the price, the whole shortfall is still owed" with scenarios, test_tabs {
  play(() => {
    (_, ann) = set_up_plan()
    tab = open_correction(ann, hand_in(ann, "M1", "2027-02", 150))
    expect tab.texts(css(".working strong")) == ["$150.00", "10.0000 units", "$120.00"]
    expect tab.texts(css(".bill dd")) == ["$150.00", "$0.00", "$150.00"]
  })
}

test "a correction is costed as soon as its month has a price" with scenarios, test_tabs {
  play(() => {
    (admin, ann) = set_up_plan()
    tab = open_correction(ann, hand_in(ann, "M1", "2026-06", 50))
    expect tab.has_text(css("main"), "once June 2026 has a price") and tab.count(css(".bill")) == 0
    admin.send(Server.prices.add(month("2026-06"), 6))
    expect becomes_true(15s, () => tab.texts(css(".bill dd")) == ["$50.00", "$50.00", "$100.00"])
  })
}

test "a member's other corrections are listed, but only from the same employer"
    with scenarios, test_tabs {
  play(() => {
    (admin, ann) = set_up_plan()
    id = hand_in(ann, "M1", "2027-01", 10)
    _ = hand_in(ann, "m1", "2027-02", 20)
    _ = hand_in(ann, "M1", "2026-12", 30)
    _ = hand_in(ann, "M2", "2026-11", 40)
    _ = hand_in(clerk_of("Bakery", "bo"), "M1", "2026-10", 50)
    tab = open_correction(admin, id)
    expect tab.texts(css(".others a")) == ["December 2026", "February 2027"]
    expect tab.texts(css(".others small"))[0] == "Correction 3 · Member M1 · $30.00 unpaid"
  })
}

test "another employer's correction looks just like one that doesn't exist" with scenarios {
  play(() => {
    (_, ann) = set_up_plan()
    id = hand_in(ann, "M1", "2027-01", 10)
    for stranger in [clerk_of("Bakery", "bo"), invited("cy").0] {
      for number in [1, 2] {
        expect stranger.send(Server.corrections.get(id.employer_id, number)) fails e
          and e.message == "There's no such correction."
      }
    }
  })
}
