// An administrator enters many months' prices at once.
import router
import ../../share/spreadsheet
import ../../src/prices
import ./layout { Shell }
import ./price_chart { PriceChart }
import ./sheet_input { Problems, SheetInput }

view ImportPrices() at "/prices/import" in Shell {
  var text = ""
  live sheet = spreadsheet.prices(@text)
  live batch = @sheet.rows.map(row => row.value).sorted_by(it => it.month)

  <title>"Import prices"</title>
  <header>
    <hgroup>
      <h1>"Import prices"</h1>
      <p>
        "The first line names the columns: month and price. An import never changes a saved price."
      </p>
    </hgroup>
  </header>
  <SheetInput text={edit @text} example={"month,price\n2026-01,21.4075\n2026-02,21.6310"}/>
  if not @sheet.problems.is_empty() { <Problems problems={@sheet.problems}/> }
  <PriceChart points={@batch} label="The prices to import"/>
  if not @batch.is_empty() {
    <div class="row">
      <button
        class="primary"
        disabled={not @sheet.problems.is_empty()}
        on.click={
          await Server.prices.add_batch(@batch)
          @text = ""
          router.push("/prices")
        }
      >
        "Import {@batch.size.with_noun("price", "prices")}"
      </button>
    </div>
  }
}
