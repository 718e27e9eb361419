// The pieces that several screens use to show what's been paid.
import ../../share/money { Usd }
import ./figures { dollars }

pub view Overdue(amount: Usd) {
  <span class.danger={amount > 0}>{dollars(amount)}</span>
}

// `children` are any figures that go before these.
pub view BalanceStats(paid: Usd, outstanding: Usd, overdue: Usd, children: view() = view() {}) {
  <dl class="stats balance">
    children()
    <div><dt>"Paid"</dt><dd>{dollars(paid)}</dd></div>
    <div><dt>"Outstanding"</dt><dd>{dollars(outstanding)}</dd></div>
    <div><dt>"Overdue"</dt><dd><Overdue amount={overdue}/></dd></div>
  </dl>
}
