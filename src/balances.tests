import server/scenarios { TestClient }
import ./account { signed_in }
import ./balances
import ./helpers {
  accepting, add_march_bill, employer_of, hand_in, month, move_clock_to, pay, reversing,
  set_up_bill, transfer,
}
import ./main { play }
import ./payments
import ./people { clerk_of, invited }
import ./recording { Portion }

with scenarios

// Each line has what's charged, paid, outstanding and overdue.
fn balance_lines(person: TestClient) -> List<Text> {
  person.send(Server.balances.list())
    .map(it => "{it.employer} {it.charged} {it.paid} {it.outstanding} {it.overdue}")
}

fn statement_lines(person: TestClient) -> List<Text> {
  person.send(Server.statements.list())
    .map(it => "{it.month} {it.total.owed()} {it.paid} {it.outstanding} {it.overdue}")
}

test "a statement is overdue once the following month has ended" {
  play(() => {
    _ = set_up_bill()
    expect balance_lines(signed_in("ann")) == ["Mill 240.00 0.00 240.00 0.00"]

    move_clock_to("2027-02-28", at: "23:50")
    expect balance_lines(signed_in("ann")) == ["Mill 240.00 0.00 240.00 0.00"]
    move_clock_to("2027-03-01", at: "00:00")
    expect balance_lines(signed_in("ann")) == ["Mill 240.00 0.00 240.00 240.00"]
  })
}

test "a payment clears the overdue statement first, and its reversal brings that back" {
  play(() => {
    (_, _, mill) = set_up_bill()
    (admin, ann) = add_march_bill()
    expect balance_lines(ann) == ["Mill 390.00 0.00 390.00 240.00"]
    expect admin.send(Server.recording.preview(mill, transfer(250, "A", "2027-03-01"))).portions
      == [
        Portion { month: month("2027-01"), amount: 240 },
        Portion { month: month("2027-03"), amount: 10 },
      ]

    id = pay(admin, mill, 250, "A")
    expect balance_lines(ann) == ["Mill 390.00 250.00 140.00 0.00"]
    expect statement_lines(ann)
      == ["2027-01 240.00 240.00 0.00 0.00", "2027-03 150.00 10.00 140.00 0.00"]

    admin.send(reversing(id))
    expect balance_lines(ann) == ["Mill 390.00 0.00 390.00 240.00"]
    _ = pay(admin, mill, 35, "A")
    expect statement_lines(ann)
      == ["2027-01 240.00 35.00 205.00 205.00", "2027-03 150.00 0.00 150.00 0.00"]
  })
}

test "an administrator has every employer's balance, with the largest overdue first" {
  play(() => {
    ((january, _, mill), bo, _) = (set_up_bill(), clerk_of("Bakery", "bo"), invited("cy"))
    for name in ["Dairy", "cannery"] { _ = january.send(Server.employers.add(name)) }
    january.send(accepting(january, [hand_in(bo, "B1", "2026-03", 100)]))
    _ = pay(january, employer_of(bo), 7, "A")
    (admin, _) = add_march_bill()
    expect admin.send(Server.balances.list()).map(it => it.employer)
      == ["Mill", "Bakery", "cannery", "Dairy"]

    _ = pay(admin, mill, 200, "A")
    expect balance_lines(admin) == [
      "Bakery 120.00 7.00 113.00 113.00",
      "Mill 390.00 200.00 190.00 40.00",
      "cannery 0.00 0.00 0.00 0.00",
      "Dairy 0.00 0.00 0.00 0.00",
    ]
    expect balance_lines(signed_in("bo")) == ["Bakery 120.00 7.00 113.00 113.00"]
    expect balance_lines(signed_in("cy")).is_empty()
    expect signed_in("bo").send(Server.payments.list(mill)) fails e and e.kind is :not_found
    expect admin.send(Server.payments.list("nobody")) fails e and e.kind is :not_found
  })
}

test "an employer's payments are listed with the highest number first, even if reversed" {
  play(() => {
    (admin, ann, mill) = set_up_bill()
    admin.send(reversing(pay(admin, mill, 110, "A")))
    _ = pay(admin, mill, 100, "B")
    listed = ann.send(Server.payments.list(mill))
    expect listed.rows.map(row => (row.id.number, row.reversed is none)) == [(2, true), (1, false)]
    expect listed.balance.paid == 100
  })
}
