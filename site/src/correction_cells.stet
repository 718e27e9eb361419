// The cells of a table of corrections.
import ../../share/months
import ../../src/corrections { Row }
import ./correction_parts { address_of }
import ./figures { dollars, unit_price, units }

pub view CorrectionCell(row: Row, field: Text) {
  match field {
    "details.member_name" => <MemberCell row={row}/>
    "employer" => "{row.employer}"
    "id.number" => "{row.id.number}"
    "details.month" => "{months.short_name(row.details.month)}"
    "details.missed" => "{dollars(row.details.missed)}"
    else => <QuoteCell row={row} field={field}/>
  }
}

view MemberCell(row: Row) {
  <div class="member">
    <a class="row-link" href={address_of(row.id)}>{row.details.member_name}</a>
    <small class="muted">
      {row.details.member_number}
      if row.details.is_further { " · further amount" }
    </small>
  </div>
}

view QuoteCell(row: Row, field: Text) {
  if row.quote is some(quote) {
    match field {
      "quote.then.price" => "{unit_price(quote.then.price)}"
      "quote.now.price" => "{unit_price(quote.now.price)}"
      "units" => "{units(row.details.missed, quote.then.price)}"
      "quote.cost.growth" => "{dollars(quote.cost.growth)}"
      else => <strong>{dollars(quote.cost.owed())}</strong>
    }
  } else if field == "owed" and row.stage is not :withdrawn {
    <span class="badge warning">"No price yet"</span>
  } else {
    <span class="muted">"–"</span>
  }
}
