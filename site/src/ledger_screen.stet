// The first screen: the corrections at each stage, and what they come to.
import icons { Icon }
import locale
import extra/data_table { Column, FilterOption, Query, column }
import widgets/tabs
import ../../share/months
import ../../share/stages { Stage }
import ../../src/account { Me }
import ../../src/employers { Employer }
import ../../src/ledger { Ledger }
import ./correction_cells { CorrectionCell }
import ./correction_parts { Totals }
import ./layout { Shell }
import ./price_forms { PriceButton }
import ./review_buttons { AcceptAll, AcceptSelected }

view LedgerScreen(
  edit stage: Stage = :waiting,
  edit search: Text = "",
  edit filter: Text = "",
  edit sort: Text = "",
  edit page: Int = 1,
  edit page_size: Int = 25,
) at "/" in Shell {
  live me = await Server.account.me()
  live known = await Server.employers.list()

  // An awaited call can only use the screen's parameters, so it can't be passed `@query`.
  live found =
    await Server.ledger.list(@stage, query_of(@search, @filter, @sort, @page, @page_size))
  live query = query_of(@search, @filter, @sort, @page, @page_size)
  live may_accept = @me.is_administrator and @stage is :waiting
  var is_narrow = Window.size().0 < 1_000
  live columns = columns_for(@me, @known, @is_narrow)
  live table = data_table.table(
    @found.page.rows,
    row => "{row.id.employer_id}/{row.id.number}",
    @columns,
    @query,
    default_sort: "details.month",
    selectable: @may_accept,
    server_total: @found.page.total,
    is_loading: @found.page.query != @query,
    on.query: (@search, @filter, @sort, @page, @page_size) = value.parts(),
  )

  <title>"Corrections"</title>
  <Heading me={@me}/>
  if @me.is_administrator and @known.is_empty() { <FirstSteps/> }
  <PricesNeeded found={@found} may_enter={@me.is_administrator}/>
  if not @me.is_administrator and @stage is not :returned {
    <ReturnedNotice count={count_at(@found, :returned)}/>
  }
  <tabs.Tabs
    id="stages"
    aria-label="Stages"
    items={Stage.all}
    selected={@stage}
    on.select={(@stage, @page) = (value, 1)}
  >
    view label(tab) { "{tab.label} ({count_at(@found, tab)})" }
  </tabs.Tabs>
  <tabs.Panel id="stages" class="stack ledger">
    if @stage is not :withdrawn { <Summary found={@found} stage={@stage}/> }
    <data_table.DataTable
      table={@table}
      label="Corrections"
      empty="There are no {@stage.name} corrections."
    >
      view cell(row, field) { <CorrectionCell row={row} field={field}/> }
      view buttons() {
        if @may_accept {
          <AcceptAll found={@found} query={@query} on.send={@table.clear_selection()}/>
          <AcceptSelected
            ticked={@table.rows_when_selected()}
            shown={@found.page.rows}
            on.send={@table.clear_selection()}
          />
        }
      }
    </data_table.DataTable>
  </tabs.Panel>
}

fn query_of(search: Text, filter: Text, sort: Text, page: Int, page_size: Int) -> Query {
  Query { search, filter, sort, page, page_size }
}

fn count_at(found: Ledger, stage: Stage) -> Int {
  found.counts.first_where(it => it.stage == stage)?.count else 0
}

fn columns_for(me: Me, known: [Employer], is_narrow: Bool) -> List<Column> {
  options = known.map(employer => FilterOption { value: employer.id, label: employer.name })
  all = [
    column("details.member_name", "Member", cell_class: "wrap"),
    column("employer", "Employer", options: options, cell_class: "wrap"),
    column("id.number", "No.", hidden: is_narrow),
    column("details.month", "Month"),
    column("units", "Units", sortable: false, hidden: is_narrow, numeric: true),
    column("details.missed", "Shortfall", numeric: true),
    column("quote.cost.growth", "Lost growth", numeric: true),
    column("owed", "Owed", numeric: true),
  ]

  all.filter(it => me.is_administrator or it.field != "employer")
}

view Heading(me: Me) {
  <header>
    <hgroup>
      <h1>"Corrections"</h1>
      <p>
        if me.is_administrator {
          "Late contributions from every employer in the plan."
        } else if me.employer is some(name) {
          "Late contributions from {name}."
        } else {
          "You have no employer yet. Ask the plan's administrator to give you one."
        }
      </p>
    </hgroup>
    if me.employer is not none {
      <a class="button" href="/corrections/import"><Icon name={icons.upload}/>"Import"</a>
      <a class="button primary" href="/corrections/new">
        <Icon name={icons.plus}/>"New correction"
      </a>
    }
  </header>
}

view FirstSteps() {
  <div class="card stack">
    <h2>"Set up the plan"</h2>
    <ol>
      <li><a href="/prices">"Enter the unit prices"</a> " for this month and earlier ones."</li>
      <li><a href="/employers">"Add each employer."</a></li>
      <li>
        <a href="/people">"Invite their payroll clerks,"</a> " whose corrections will arrive here."
      </li>
    </ol>
  </div>
}

view PricesNeeded(found: Ledger, may_enter: Bool) {
  newest = found.prices_needed.last() else return

  <div class="alert warning">
    <div class="row call-out">
      <span>
        "Corrections are held up with no price for {locale.list(found.prices_needed.map(months.name))}."
      </span>
      if may_enter {
        <PriceButton month={newest} this_month={found.this_month}/>
      }
    </div>
  </div>
}

view ReturnedNotice(count: Int) {
  if count == 0 { return }
  <p class="alert warning">
    <span>
      "The administrator has returned "
      <a href="/?stage=returned">{count.with_noun("correction", "corrections")}</a>
      " for you to look at."
    </span>
  </p>
}

view Summary(found: Ledger, stage: Stage) {
  <Totals
    cost={found.total}
    label={if stage is :accepted { "Owed, as fixed" } else { "Owed at the latest price" }}
  />
  if found.uncosted > 0 {
    <p class="muted">
      "These figures leave out the lost growth on {found.uncosted.with_noun("correction", "corrections")} with no price yet."
    </p>
  }
}
