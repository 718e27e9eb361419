import ./correction { Quote, QuotedPrice }
import ./helpers { month }

test "what an earlier release accepted is paid first, by its time and then by its number" {
  start = month("2027-01").first_day().start_of_day()
  price = QuotedPrice { month: month("2027-01"), price: 10, revision: 0 }
  quote = Quote { then: price, now: price, cost: Cost { shortfall: 1 } }
  var accepted = List<Charge>()
  for i, (batch, after) in [("b", 0s), ("a", 1s), ("", 9s), ("", 5s), ("", 9s), ("a", 1s)] {
    id = Id { employer_id: "mill", number: i + 1 }
    accepted.push(Charge {
      id,
      settlement: Settlement { quote, accepted_at: start + after, batch },
    })
  }

  expect in_order_of_acceptance(accepted).map(it => it.id.number) == [4, 3, 5, 2, 6, 1]
}
