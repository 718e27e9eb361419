import server/scenarios { kill, start }
import ./helpers {
  accepting, change_price, credited, reversing, employer_of, hand_in, hand_in_three, month, pay,
  paying, set_up_bill, transfer,
}
import ./main { play }
import ./payments
import ./people { clerk_of }
import ./recording

with scenarios

test "a payment can't be more than is outstanding, or repeat a reference" {
  play(() => {
    (admin, _, mill) = set_up_bill()
    expect pay(admin, mill, 240.01, "A") fails e and e.message == "Only $240.00 is outstanding."
    expect pay(admin, mill, 110, "A").number == 1 and pay(admin, mill, 100, "B").number == 2
    expect pay(admin, mill, 30.01, "C") fails e and e.message == "Only $30.00 is outstanding."
    expect pay(admin, mill, 5, each(" b ", "\u{a0}B\t")) fails e
      and e.message == "Payment 2 already has that reference."

    bo = clerk_of("Bakery", "bo")
    admin.send(accepting(admin, [hand_in(bo, "B1", "2026-03", 100)]))
    expect pay(admin, employer_of(bo), 120, "B").number == 1
    expect pay(admin, mill, 30, "É").number == 3
    expect pay(admin, mill, 0.01, "é") fails e and e.message.starts_with("Payment 3 already")
    expect pay(admin, mill, 0.01, "D") fails e and e.message == "Only $0.00 is outstanding."
  })
}

test "only accepted corrections are outstanding" {
  play(() => {
    (admin, ann, ids) = hand_in_three()
    expect pay(admin, ids[0].employer_id, 1, "A") fails e
      and e.message == "Only $0.00 is outstanding."
    admin.send(accepting(admin, [hand_in(ann, "M9", "2026-03", 1_000.05)]))
    expect pay(admin, ids[0].employer_id, 1_000_000_000, "A") fails e
      and e.message == "Only $1,200.06 is outstanding."
    expect pay(admin, "nobody", 1, "A") fails e and e.kind is :not_found
  })
}

test "a payment arrived no later than today, in a month with a price" {
  play(() => {
    (admin, _, mill) = set_up_bill()
    shown = admin.send(Server.recording.preview(mill, transfer(100, "A")))
    (day, refusal) = each(
      ("2027-01-09", "It can't have arrived after today."),
      ("2026-12-31", "Enter the price for December 2026 first."),
    )

    late = transfer(100, "A", arrived: day)
    expect admin.send(Server.recording.preview(mill, late)) fails e and e.message == refusal
    expect admin.send(Server.recording.record(Seen.of(PaymentPreview {
      ..shown,
      transfer: late,
    }))) fails e and e.message == refusal

    expect pay(admin, mill, 240, "A").number == 1
  })
}

test "an amount or a reference that's out of range is refused" {
  play(() => {
    (admin, _, mill) = set_up_bill()
    (amount, reference, status) = each(
      ("0.01", "𠮷".repeat(100), 200),
      ("0", Text("A"), 400),
      ("-1", Text("A"), 400),
      ("1.005", Text("A"), 400),
      ("5", Text(""), 400),
      ("5", Text("  "), 400),
      ("5", "A".repeat(101), 400),
    )

    var call = admin.new_call(paying(admin, mill, transfer(77, "REF")))
    call.body = call.body.replace("77.00", amount).replace("REF", reference)
    expect call.send().status() == status
    expect pay(admin, mill, 1, "Z").number == if status == 200 { 2 } else { 1 }
  })
}

test "a payment is refused if its price has changed since the preview, even if it was changed back" {
  play(() => {
    (admin, _, mill) = set_up_bill()
    first = paying(admin, mill, transfer(100, "A"))
    change_price(admin, "2027-01", 12, 13)
    expect admin.send(first) fails e and e.message.starts_with("The price has changed since")
    change_price(admin, "2027-01", 13, 12)
    expect admin.send(first) fails e and e.message.starts_with("The price has changed since")

    second = paying(admin, mill, transfer(240, "A"))
    change_price(admin, "2026-03", 10, 11)  // That month has no part in the payment.
    expect admin.send(second).number == 1
  })
}

test "a payment is refused if that employer has had another since the preview" {
  play(() => {
    ((admin, ann, mill), bo) = (set_up_bill(), clerk_of("Bakery", "bo"))
    (first, second) =
      (paying(admin, mill, transfer(100, "A")), paying(admin, mill, transfer(100, "B")))

    // Neither of these is a change to the mill's payments.
    admin.send(accepting(admin, [
      hand_in(bo, "B1", "2026-03", 100),
      hand_in(ann, "M4", "2026-03", 5),
    ]))
    _ = pay(admin, employer_of(bo), 120, "A")

    expect admin.send(first).number == 1
    expect admin.send(second) fails e and e.message.starts_with("This employer's payments have")
    expect pay(admin, mill, 146, "B").number == 2
  })
}

test "a preview has the price for the month of arrival, and saves nothing" {
  play(() => {
    (admin, _, mill) = set_up_bill()
    shown = admin.send(Server.recording.preview(mill, transfer(130, "A", arrived: "2026-04-30")))
    expect shown.price.month == month("2026-04") and shown.price.price == 8
    expect shown.portions == [Portion { month: month("2027-01"), amount: 130 }]
    expect pay(admin, mill, 240, "A").number == 1
  })
}

test "a clerk can neither preview, record nor reverse a payment" {
  play(() => {
    (admin, ann, mill) = set_up_bill()
    expect ann.send(Server.recording.preview(mill, transfer(1, "A"))) fails e
      and e.kind is :forbidden
    expect ann.send(paying(admin, mill, transfer(1, "A"))) fails e and e.kind is :forbidden
    id = pay(admin, mill, 240, "A")
    expect id.number == 1
    expect ann.send(reversing(id)) fails e and e.kind is :forbidden
    expect ann.send(Server.payments.get(mill, 1)).row.reversed is none
  })
}

test "what a reversed payment paid is outstanding again, and other shares don't move" {
  play(() => {
    (admin, ann, mill) = set_up_bill()
    (first, second) = (pay(admin, mill, 110, "A"), pay(admin, mill, 100, "B"))
    earlier_credits = (credited(ann, first), credited(ann, second))
    admin.send(reversing(first))
    expect pay(admin, mill, 140.01, "C") fails e and e.message == "Only $140.00 is outstanding."

    third = pay(admin, mill, 115, "a")
    for _ in 0..2 {
      expect admin.send(reversing(first)) fails e
        and e.message == "Payment 1 has already been reversed."
      expect (credited(ann, first), credited(ann, second)) == earlier_credits
      expect [1, 2, 3].map(
        number => ann.send(Server.payments.get(mill, number)).row.reversed?.reason
      ) == [some("It bounced."), none, none]
      expect third.number == 3
        and credited(ann, third) == ["7, Ida Berg, 105.00 + 10.00 = 115.00, 9.5834"]
      expect pay(admin, mill, 25.01, "C") fails e and e.message == "Only $25.00 is outstanding."
      kill()
      start([])
    }

    expect admin.send(reversing(PaymentId { ..third, number: 4 })) fails e and e.kind is :not_found
  })
}

test "a reversal makes a preview out of date, even if it undoes a payment that's newer" {
  play(() => {
    (admin, _, mill) = set_up_bill()
    older = pay(admin, mill, 10, "A")
    previewed = paying(admin, mill, transfer(100, "B"))
    admin.send(reversing(if each(false, true) { pay(admin, mill, 5, "C") } else { older }))
    expect admin.send(previewed) fails e and e.message.starts_with("This employer's payments have")
  })
}
