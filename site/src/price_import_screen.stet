// An administrator enters many months' prices at once.
import router
import ../../share/entries { MonthlyPrice }
import ../../share/months
import ../../share/price_jumps { Jump }
import ../../share/spreadsheet
import ../../src/prices
import ./figures { unit_price }
import ./layout { Shell }
import ./price_chart { PriceChart }
import ./price_forms { away_from }
import ./sheet_input { Problems, SheetInput }

view ImportPrices() at "/prices/import" in Shell {
  live list = await Server.prices.list()
  live saved = @list.rows.map(row => MonthlyPrice { month: row.month, price: row.price })
  var text = ""
  live sheet = spreadsheet.prices(@text)
  live batch = @sheet.rows.map(row => row.value).sorted_by(it => it.month)
  live jumps = price_jumps.in_import(@batch, @saved)

  <title>"Import prices"</title>
  <header>
    <hgroup>
      <h1>"Import prices"</h1>
      <p>
        "The first line names the columns: month and price. An import never changes a saved price."
      </p>
    </hgroup>
  </header>
  <SheetInput text={edit @text} example={"month,price\n2026-01,21.4075\n2026-02,21.6310"}/>
  if not @sheet.problems.is_empty() { <Problems problems={@sheet.problems}/> }
  if not @jumps.is_empty() { <JumpWarnings jumps={@jumps}/> }
  <PriceChart points={@batch} label="The prices to import"/>
  if not @batch.is_empty() {
    <div class="row">
      <button
        class="primary"
        disabled={not @sheet.problems.is_empty()}
        on.click={
          await Server.prices.add_batch(@batch)
          @text = ""
          router.push("/prices")
        }
      >
        "Import {@batch.size.with_noun("price", "prices")}"
      </button>
    </div>
  }
}

view JumpWarnings(jumps: List<Jump>) {
  <div class="alert warning" role="status">
    <div>
      <strong>"Check these prices before you import them."</strong>
      <ul>
        for jump in jumps key "{jump.new.month}" {
          <li>
            "{unit_price(jump.new.price)} for {months.name(jump.new.month)} is {away_from(jump.neighbor)}."
          </li>
        }
      </ul>
    </div>
  </div>
}
