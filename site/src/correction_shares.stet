// What's been paid on an accepted correction, and the units that it has bought.
import locale
import ../../share/costing
import ../../share/money { Amount }
import ../../src/correction { Quote }
import ../../src/corrections { ShareLine }
import ./figures { dollars, unit_count, unit_price, units }
import ./payment_parts { payment_address }

pub view Shares(missed: Amount, quote: Quote, shares: List<ShareLine>) {
  paid = costing.total(shares.map(share => share.paid)).owed()

  <h2>"Payments"</h2>
  <dl class="stats paid">
    <div><dt>"Paid"</dt><dd>{dollars(paid)}</dd></div>
    <div><dt>"Outstanding"</dt><dd>{dollars(quote.cost.owed() - paid)}</dd></div>
    <div><dt>"Units bought"</dt><dd>{unit_count(shares.sum(share => share.units))}</dd></div>
    <div><dt>"Units missed"</dt><dd>{units(missed, quote.then.price)}</dd></div>
  </dl>
  if not shares.is_empty() {
    <ul class="list shares">
      for share in shares {
        <li>
          <div>
            <a href={payment_address(share.payment)}>"Payment {share.payment.number}"</a>
            <small>
              "{locale.date(share.arrived)} · {dollars(share.paid.shortfall)} shortfall + {dollars(share.paid.growth)} lost growth · {unit_count(share.units)} units at {unit_price(share.price)}"
            </small>
          </div>
          <strong>{dollars(share.paid.owed())}</strong>
        </li>
      }
    </ul>
  }
}
