// What an administrator can do with a correction that's waiting.
import calls
import time { YearMonth }
import extra/data_table { Query }
import widgets/dialog
import widgets/toasts
import ../../share/accepting_all
import ../../share/costing
import ../../share/months
import ../../src/corrections { Row }
import ../../src/ledger { Ledger }
import ../../src/review { Preview }
import ./figures { dollars }
import ./layout { FormButtons }
import ./price_forms { PriceButton }

pub fn preview_of(row: Row) -> Preview { Preview { version: row.version, quote: row.quote } }

// Returns a month whose price has to be entered before the correction can be accepted.
pub fn price_needed(row: Row, this_month: YearMonth) -> YearMonth? {
  quote = row.quote else return row.details.month
  if quote.now.month < this_month { this_month } else { none }
}

pub view ReviewButtons(row: Row, this_month: YearMonth) {
  live accepting = calls.deciding_on(List.filled(1, preview_of(row)))

  if price_needed(row, this_month) is some(month) {
    <p class="alert warning">"It can't be accepted until {months.name(month)} has a price."</p>
    <PriceButton month={month} this_month={this_month}/>
  } else if row.quote is some(quote) {
    <button class="primary" on.click={await Server.review.accept(@accepting.seen)}>
      "Accept {dollars(quote.cost.owed())}"
    </button>
  }
  <ReturnButton row={row}/>
}

view ReturnButton(row: Row) {
  live decision = calls.deciding_on(row.version)
  var is_asking = false

  <button on.click={@is_asking = true}>"Return to employer"</button>
  if @is_asking {
    <dialog.Dialog aria-label="Return this correction" on.close={@is_asking = false}>
      <h2>"Return it to {row.employer}"</h2>
      <form
        on.submit={
          await Server.review.send_back(@decision.seen, form)
          @is_asking = false
        }
      >
        <div>
          <label>
            "What should payroll check?" <textarea name="reason" rows="3" required></textarea>
          </label>
        </div>
        <FormButtons label="Return it" on.cancel={@is_asking = false}/>
      </form>
    </dialog.Dialog>
  }
}

// `ticked` are as they were when they were ticked, so a correction or a price that has changed
// since is noticed. Only one that had no price then takes its sum from the rows that are `shown`.
pub view AcceptSelected(ticked: List<Row>, shown: List<Row>, on.send) {
  fn ask_and_accept(previews: List<Preview>) {
    if not await ask(previews, sums_of(previews)) { return }
    await on.send()
    await accept(previews)
  }

  rows = ticked.map(row => {
    if row.quote is not none { return row }
    Row { ..row, quote: shown.first_where(it => it.id == row.id)?.quote }
  })

  is_uncosted = rows.any(row => row.quote is none)

  if is_uncosted { <small class="muted">"Untick those with no price."</small> }
  <button
    class="primary"
    disabled={rows.is_empty() or is_uncosted}
    on.click={await ask_and_accept(rows.map(preview_of))}
  >
    "Accept selected"
  </button>
}

// `found` is the list of waiting corrections, and `query` is what's been searched for and filtered.
pub view AcceptAll(found: Ledger, query: Query, on.send) {
  fn ask_and_accept() {
    all = await Server.review.preview_all(query)
    left = if all.unpriced == 0 { "none" } else { all.unpriced.with_commas() }
    detail = "{sums_of(all.previews)} It leaves {left} waiting for want of a price."
    if not await ask(all.previews, detail) { return }

    await on.send()
    await accept(all.previews) catch e {
      if e.status != 413 { fail e }
      fail calls.invalid(
        "These are too large to save at once, so none was accepted. {accepting_all.advice}"
      )
    }
  }

  obstacle = accepting_all.obstacle(
    found.this_month,
    not found.prices_needed.has(found.this_month),
    found.page.total - found.uncosted,
  )

  if obstacle is some(why) {
    <small class="muted" id="accept-all-obstacle">{why}</small>
  }
  <button
    disabled={obstacle is not none}
    aria-describedby={if obstacle is not none { "accept-all-obstacle" }}
    on.click={await ask_and_accept()}
  >
    "Accept all"
  </button>
}

fn how_many(previews: [Preview]) -> Text { previews.size.with_noun("correction", "corrections") }

fn sums_of(previews: [Preview]) -> Text {
  total = costing.total(previews.filter_map(it => it.quote?.cost))
  "This fixes {dollars(total.owed())} for good: a shortfall of {dollars(total.shortfall)}, and {dollars(total.growth)} of lost growth."
}

fn ask(previews: List<Preview>, detail: Text) -> Bool {
  await dialog.confirm("Accept {how_many(previews)}?", detail: detail, accept: "Accept")
}

fn accept(previews: List<Preview>) {
  // allow(unchecked-edit): these are the previews that the question added up, and no refresh changes them.
  await Server.review.accept(calls.Seen.of(previews))
  toasts.show("Accepted {how_many(previews)}.", kind: :success)
}
