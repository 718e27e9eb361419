// How a missed amount becomes today's cost, a step at a time.
import ../../share/costing
import ../../share/money { Amount }
import ../../share/months
import ../../src/correction { QuotedPrice }
import ./figures { dollars, price_move, unit_price, units }

pub view Working(missed: Amount, then: QuotedPrice, now: QuotedPrice) {
  <ol class="working">
    <li>
      <span>"Left unpaid"</span>
      <strong>{dollars(missed)}</strong>
      <small>"for {months.name(then.month)}"</small>
    </li>
    <li>
      <span>"Would have bought"</span>
      <strong>"{units(missed, then.price)} units"</strong>
      <small>"at {unit_price(then.price)} each"</small>
    </li>
    <li>
      <span>"Cost in {months.name(now.month)}"</span>
      <strong>{dollars(costing.value_today(missed, then.price, now.price))}</strong>
      <small>"at {unit_price(now.price)} each ({price_move(then.price, now.price)})"</small>
    </li>
  </ol>
  <p class="muted">
    if now.price < then.price {
      "The price has fallen, so no growth was lost. The employer still owes all that was left unpaid."
    } else {
      "The cost comes from the exact number of units, and is rounded up to a cent."
    }
  </p>
}
