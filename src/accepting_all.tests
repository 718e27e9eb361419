// The administrator accepts all the waiting corrections that match.
import test_tabs { BrowserTab, css, role }
import extra/data_table { Query }
import server/scenarios { TestClient, kill, start, wait }
import ../share/costing { Cost }
import ../share/entries { Details, MemberNumber, MonthlyPrice }
import ../share/stages { Stage }
import ./account { signed_in }
import ./correction { Id }
import ./helpers {
  accepting, case_file, change_price, for_members, hand_in, hand_in_three, handing_in, importing,
  missed, month, move_clock_to, pay, returning, set_up_january,
}
import ./main { play, play_with_small_changes }
import ./people { clerk_of }
import ./prices
import ./review
import ./statements
import ./ledger

with scenarios, test_tabs

// `ids` has the mill's five corrections, and then the bakery's two.
data Plan { admin: TestClient, ann: TestClient, ids: List<Id> }

// The mill's 4 is for May, which has no price, and its 5 has been returned.
fn set_up() -> Plan {
  ((admin, ann, three), bo) = (hand_in_three(), clerk_of("Bakery", "bo"))
  mill = [
    Details { ..missed("M2", "2026-05", 30), member_name: "Max Ek" },
    Details { ..missed("M5", "2026-03", 70), member_name: "Una Roy" },
  ].map(details => ann.send(handing_in(ann, details)))

  bakery = [
    Details { ..missed("B1", "2026-04", 10.01), member_name: "Ida Holm" },
    Details { ..missed("B2", "2026-04", 10.01), member_name: "Tom Vik" },
  ].map(details => bo.send(handing_in(bo, details)))

  admin.send(returning(admin, mill[1]))
  Plan { admin, ann, ids: three + mill + bakery }
}

const at_first = "waiting waiting waiting waiting returned waiting waiting"

fn Plan.stages(self) -> Text {
  @ids.map(id => case_file(@admin, id).row.stage.name).join(" ")
}

fn Plan.open_mill(self, more: Text = "") -> BrowserTab {
  @admin.open_tab("/?filter=employer:{@ids[0].employer_id}{more}")
}

fn search(tab: BrowserTab, words: Str) {
  tab.type("Search", words)
  wait(1s)
}

// Presses the button, and returns the question.
fn ask(tab: BrowserTab) -> List<Text> {
  tab.click("Accept all")
  tab.texts(css("dialog :is(h2, p)"))
}

test "it takes those on every page, and leaves one with no price" {
  play(() => {
    plan = set_up()
    before = plan.ids.map(id => case_file(plan.admin, id))
    tab = plan.admin.open_tab(each("/", "/?page=2&page_size=2"))
    expect ask(tab) == [
      "Accept 5 corrections?",
      "This fixes $270.04 for good: a shortfall of $210.02, and $60.02 of lost growth. It leaves 1 waiting for want of a price.",
    ]

    tab.click("Cancel")
    expect plan.ids.map(id => case_file(plan.admin, id)) == before

    tab.click("Accept all")
    tab.click("Accept")
    expect tab.is_visible("Accepted 5 corrections.")
    expect plan.stages() == "accepted accepted accepted waiting returned accepted accepted"
    expect plan.admin.send(Server.statements.list())
        .map(it => "{it.employer} {it.month} {it.total.owed()}")
        .sorted()
      == ["Bakery 2027-01 30.04", "Mill 2027-01 240.00"]
    for was in before {
      now = case_file(plan.admin, was.row.id)
      added = now.history[was.history.size..].map(line => (line.step, line.person))
      if now.row.stage is :accepted {
        expect added == [(:accepted, "Administrator")] and now.row.quote == was.row.quote
      } else {
        expect now.row == was.row and now.history == was.history
      }
    }
  })
}

test "it takes just those that match the search and the filter" {
  play(() => {
    plan = set_up()
    tab = plan.admin.open_tab("/")
    search(tab, "ida")
    expect ask(tab) == [
      "Accept 3 corrections?",
      "This fixes $195.02 for good: a shortfall of $150.01, and $45.01 of lost growth. It leaves none waiting for want of a price.",
    ]

    tab.click("Cancel")
    tab.click("Filter by Employer")
    tab.click(role(:checkbox, "Mill"))
    tab.press("escape")
    expect ask(tab) == [
      "Accept 2 corrections?",
      "This fixes $180.00 for good: a shortfall of $140.00, and $40.00 of lost growth. It leaves none waiting for want of a price.",
    ]

    tab.click("Accept")
    expect plan.stages() == "accepted waiting accepted waiting returned waiting waiting"
  })
}

test "it takes no notice of which are ticked, and leaves none ticked" {
  play(() => {
    plan = set_up()
    tab = plan.open_mill("&sort=id.number")
    tab.click(css("tbody tr:nth-child(2) input"))
    expect ask(tab) == [
      "Accept 3 corrections?",
      "This fixes $240.00 for good: a shortfall of $190.00, and $50.00 of lost growth. It leaves 1 waiting for want of a price.",
    ]

    tab.click("Accept")
    expect plan.stages() == "accepted accepted accepted waiting returned waiting waiting"
    expect tab.is_disabled("Accept selected")
  })
}

test "it can't be used when all that match have no price, until that's entered" {
  play(() => {
    plan = set_up()
    tab = plan.admin.open_tab("/")
    search(tab, "may")
    nothing = "There's nothing for Accept all to take."
    expect tab.is_disabled("Accept all") and tab.is_visible(nothing)
    expect plan.admin.send(Server.review.preview_all(Query { search: "may" })) fails e
      and e.message == nothing

    tab.click("Enter the price for May 2026")
    tab.type("Unit price", "15")
    tab.click("Save price")
    expect not tab.is_visible(nothing)
    expect ask(tab) == [
      "Accept 1 correction?",
      "This fixes $30.00 for good: a shortfall of $30.00, and $0.00 of lost growth. It leaves none waiting for want of a price.",
    ]

    tab.click("Accept")
    expect plan.stages() == "waiting waiting waiting accepted returned waiting waiting"
  })
}

test "those that it takes are paid as one acceptance, by number, however the list is sorted" {
  play(() => {
    plan = set_up()
    tab = plan.open_mill("&sort=-id.number")
    for words in ["april", ""] {
      search(tab, words)
      tab.click("Accept all")
      tab.click("Accept")
    }

    _ = pay(plan.admin, plan.ids[0].employer_id, 190, "A")
    expect plan.ids[..3].map(id => case_file(plan.ann, id).shares.sum(it => it.paid.owed()))
      == [120, 10, 60]
  })
}

test "it can't be used until this month has a price" {
  play(() => {
    _ = set_up()
    move_clock_to("2027-02-01")
    (admin, needed) = (signed_in("admin"), "Accept all needs the price for February 2027.")
    tab = admin.open_tab("/")
    expect tab.is_disabled("Accept all") and tab.is_visible(needed)
    expect admin.send(Server.review.preview_all(Query {})) fails e and e.message == needed
  })
}

test "it's only offered to an administrator, on the waiting list, and a clerk is refused" {
  play(() => {
    plan = set_up()
    for stage in Stage.all {
      expect not plan.ann.open_tab("/?stage={stage.name}").has_text(css("main"), "Accept all")
      expect plan.admin.open_tab("/?stage={stage.name}").has_text(css("main"), "Accept all")
        == (stage is :waiting)
    }

    expect plan.ann.send(Server.review.preview_all(Query {})) fails e and e.kind is :forbidden
    expect plan.ann.send(accepting(plan.ann, plan.ids[..3])) fails e and e.kind is :forbidden
    expect plan.stages() == at_first
  })
}

test "one that's handed in or gets its price while the question is open stays waiting" {
  play(() => {
    plan = set_up()
    tab = plan.admin.open_tab("/")
    tab.click("Accept all")
    late = hand_in(plan.ann, "M9", "2026-03", 5_000)
    plan.admin.send(Server.prices.add(month("2026-05"), 15))
    wait(15s)
    tab.click("Accept")
    expect tab.is_visible("Accepted 5 corrections.")
    expect plan.stages() == "accepted accepted accepted waiting returned accepted accepted"
    expect case_file(plan.admin, late).row.stage is :waiting
  })
}

test "if a price or a correction changes while the question is open, none is accepted" {
  play(() => {
    plan = set_up()
    tab = plan.admin.open_tab("/")
    tab.click("Accept all")
    which = each(0..3)
    match which {
      0 => change_price(plan.admin, "2027-01", 12, 13)
      1 => change_price(plan.admin, "2026-04", 8, 9)
      else => plan.admin.send(returning(plan.admin, plan.ids[6]))
    }

    stages = plan.stages()
    wait(15s)
    tab.click("Accept")
    expect tab.has_text(css("body"), "has changed since") and plan.stages() == stages
  })
}

test "a press just after typing goes by what was typed" {
  play(() => {
    tab = set_up().admin.open_tab("/")
    tab.type("Search", "tom")
    expect ask(tab)[0] == "Accept 1 correction?"
  })
}

test "it takes up to 10,000, not counting those with no price" {
  set_time_limit(5m)
  play(() => {
    ((admin, ann), bo) = (set_up_january(), clerk_of("Bakery", "bo"))
    for batch in for_members(10_000).chunks(500) { ann.send(importing(ann, batch)) }
    (unpriced, other) = (hand_in(ann, "M0", "2026-05", 30), hand_in(bo, "B1", "2026-03", 100))

    too_many = "Accept all takes up to 10,000 at once. Narrow the list with the search or the employer filter."
    expect admin.send(Server.review.preview_all(Query {})) fails e and e.message == too_many
    tab = admin.open_tab("/")
    expect tab.is_disabled("Accept all") and tab.is_visible(too_many)
    tab.visit("/?filter=employer:{unpriced.employer_id}")
    expect ask(tab) == [
      "Accept 10,000 corrections?",
      "This fixes $1,200,000.00 for good: a shortfall of $1,000,000.00, and $200,000.00 of lost growth. It leaves 1 waiting for want of a price.",
    ]

    tab.click("Accept")
    expect tab.is_visible("Accepted 10,000 corrections.")
    tab.close()
    kill()
    start([])
    expect admin.send(Server.statements.list()).map(it => (it.employer, it.count, it.total))
      == [("Mill", 10_000, Cost { shortfall: 1_000_000, growth: 200_000 })]
    expect [unpriced, other].all(id => case_file(admin, id).row.stage is :waiting)
  })
}

test "if they're too large to save at once, none is accepted, and the page says to narrow the list" {
  play_with_small_changes(() => {
    (admin, ann) = set_up_january()
    for batch in for_members(1_000).chunks(100) { ann.send(importing(ann, batch)) }
    tab = admin.open_tab("/")
    tab.click("Accept all")
    tab.click("Accept")
    expect tab.has_text(
      css("body"),
      "These are too large to save at once, so none was accepted. Narrow the list with the search or the employer filter.",
    )
    expect tab.is_visible("Waiting (1000)") and admin.send(Server.statements.list()).is_empty()

    // That's M1, M10 to M19 and M100 to M199.
    search(tab, "M1")
    tab.click("Accept all")
    tab.click("Accept")
    expect tab.is_visible("Accepted 111 corrections.")
    expect not tab.has_text(css("body"), "too large")
  })
}

test "a search for a month lists and accepts just that month" {
  set_time_limit(5m)
  play(() => {
    (admin, ann) = set_up_january()
    two_years = month("2025-01").through(month("2026-12"))
    admin.send(Server.prices.add_batch(two_years.map(it => MonthlyPrice { month: it, price: 10 })))
    for when in two_years {
      ann.send(importing(ann, List.filled_by(400, i => Details {
        ..missed(MemberNumber.of("{2001 + i}") else never, "{when}", 100),
        member_name: if i == 99 { "Maya Marchetti" } else { "Ida Lund" },
      })))
    }

    searches = [
      "March 2026",
      "mar 2026",
      "marchetti March 2026",
      "marchetti",
      "March 2026 April 2026",
      "2026 march",
    ]
    expect searches.map(
      it => admin.send(Server.ledger.list(:waiting, Query { search: it })).page.total
    ) == [400, 400, 1, 24, 0, 412]

    tab = admin.open_tab("/")
    search(tab, "March 2026")
    expect tab.is_visible("Waiting (400)")
    expect tab.texts(css(".stats dd")) == ["$40,000.00", "$8,000.00", "$48,000.00"]
    expect ask(tab)[0] == "Accept 400 corrections?"
    tab.click("Accept")
    accepted = admin.send(Server.ledger.list(:accepted, Query { page_size: 1_000 })).page.rows
    expect accepted.size == 400 and accepted.all(row => row.details.month == month("2026-03"))
  })
}
