import test_tabs { css }
import server/scenarios
import ./account { signed_in }
import ./helpers { accepting, hand_in, month, set_up_plan, skip_to }
import ./main { play }
import ./people { clerk_of }
import ./prices

test "a statement has what was accepted from one employer in one month" with scenarios, test_tabs {
  play(() => {
    ((admin, ann), bo) = (set_up_plan(), clerk_of("Bakery", "bo"))
    first = [
      hand_in(ann, "M1", "2026-12", 100),
      hand_in(ann, "M2", "2027-02", 30),
      hand_in(bo, "B1", "2027-01", 7),
    ]
    (later, _) = (hand_in(ann, "M3", "2027-01", 10), hand_in(ann, "M4", "2027-01", 999))
    admin.send(accepting(admin, first))
    skip_to("2027-04-01")
    april_admin = signed_in("admin")
    april_admin.send(Server.prices.add(month("2027-04"), 25))
    april_admin.send(accepting(april_admin, [later]))
    expect april_admin.send(Server.statements.list()).size == 3
    expect signed_in("bo").send(Server.statements.get(later.employer_id, month("2027-03"))) fails e
      and e.kind is :not_found

    tab = signed_in("ann").open_tab("/statements")
    expect tab.texts(css("tbody td")).chunks(8).map(cells => cells.join("|")) == [
      "April 2027 so far|Mill|1|$10.00|$15.00|$25.00|$0.00|$25.00",
      "March 2027|Mill|2|$130.00|$33.34|$163.34|$0.00|$163.34",
    ]

    tab.click("March 2027")
    expect tab.texts(css(".stats dd"))
      == ["$130.00", "$33.34", "$163.34", "$0.00", "$163.34", "$0.00"]
    expect tab.texts(css("tr:has(.member) td"))[1..9].join("|")
      == "1|Dec 2026|$9.0000|11.1111|$12.0000|$100.00|$33.34|$133.34"
    tab.click("Download CSV")
    expect tab.downloads()[0].text().lines()[1..] == [
      "Mill,M1,Member M1,1,2026-12,9.0000,11.1111,12.0000,100.00,33.34,133.34",
      "Mill,M2,Member M2,2,2027-02,15.0000,2.0000,12.0000,30.00,0.00,30.00",
    ]
  })
}
