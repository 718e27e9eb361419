import server/scenarios { move_clock }
import ./account { signed_in }
import ./helpers {
  accepting, change_price, credited, hand_in, hand_in_three, move_clock_to, pay, paying,
  set_up_bill, transfer,
}
import ./main { play }
import ./people { clerk_of }

with scenarios

test "a payment has one credit for each member, named as in their last share" {
  play(() => {
    (admin, ann, mill) = set_up_bill()
    id = pay(admin, mill, 240, "A")
    for person in [admin, ann] {
      expect credited(person, id) == [
        "7, Ida Berg, 140.00 + 40.00 = 180.00, 15.0000",
        "M2, Max Ek, 50.00 + 10.00 = 60.00, 5.0000",
      ]
    }
  })
}

test "a second payment goes on from where the first stopped" {
  play(() => {
    (admin, ann, mill) = set_up_bill()
    (first, second) = (pay(admin, mill, 110, "A"), pay(admin, mill, 100, "B"))
    change_price(admin, "2027-01", 12, 13)
    expect credited(ann, first) == ["007, Ida Lund, 100.00 + 10.00 = 110.00, 9.1667"]
    expect credited(ann, second)
      == ["7, Ida Berg, 30.00 + 10.00 = 40.00, 3.3333", "M2, Max Ek, 50.00 + 10.00 = 60.00, 5.0000"]
  })
}

test "corrections are paid in the order of their acceptance, and a waiting one isn't" {
  play(() => {
    (admin, ann, ids) = hand_in_three()
    admin.send(accepting(admin, [ids[2]]))

    // The second acceptance is later, whatever the clock says.
    move_clock(each(1m, 0s, -1m))
    admin.send(accepting(admin, [ids[0]]))
    expect credited(ann, pay(admin, ids[0].employer_id, 70, "A"))
      == ["007, Ida Lund, 50.00 + 20.00 = 70.00, 5.8333"]
    expect pay(admin, ids[0].employer_id, 110.01, "B") fails e
      and e.message == "Only $110.00 is outstanding."
  })
}

test "a payment buys units in the month that it arrived, though this one has no price" {
  play(() => {
    (_, _, mill) = set_up_bill()
    move_clock_to("2027-02-02")
    admin = signed_in("admin")
    expect credited(
      admin,
      admin.send(paying(admin, mill, transfer(120, "A", arrived: "2027-01-29"))),
    ) == ["007, Ida Lund, 100.00 + 20.00 = 120.00, 10.0000"]
    expect pay(admin, mill, 120, "B") fails e
      and e.message == "Enter the price for February 2027 first."
  })
}

test "a credit adds up its shares' rounded units, in whatever case the number was typed" {
  play(() => {
    (admin, ann, _) = hand_in_three()
    ids = [hand_in(ann, "m5", "2026-03", 0.83), hand_in(ann, "M5", "2026-04", 0.66)]
    admin.send(accepting(admin, ids))
    change_price(admin, "2027-01", 12, 7)

    // $1.00 buys 0.1429 units and $0.02 buys 0.0029, though $1.02 would buy 0.1457.
    expect credited(ann, pay(admin, ids[0].employer_id, 1.02, "A"))
      == ["M5, Member M5, 0.85 + 0.17 = 1.02, 0.1458"]
  })
}

test "another employer's payment is as good as one that doesn't exist" {
  play(() => {
    ((admin, _, mill), bo) = (set_up_bill(), clerk_of("Bakery", "bo"))
    expect credited(bo, PaymentId { employer_id: mill, number: 1 }) fails unpaid
      and unpaid.kind is :not_found
      and credited(bo, pay(admin, mill, 240, "A")) fails paid
      and paid == unpaid
  })
}
