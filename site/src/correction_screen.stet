// One correction, with its working, its history and what can be done with it.
import locale
import ../../share/entries { Details, MonthlyPrice }
import ../../share/months
import ../../src/account
import ../../src/correction { Quote }
import ../../src/corrections { CaseFile, HistoryLine, Row }
import ../../src/prices { PriceRow }
import ./correction_parts { Bill, ReturnNotice, StageBadge, address_of }
import ./correction_shares { Shares }
import ./figures { dollars }
import ./filing_screens { ClerkButtons }
import ./layout { Shell }
import ./price_chart { PriceChart }
import ./review_buttons { ReviewButtons }
import ./working { Working }

view CorrectionScreen(
  employer_id: Text,
  number: Int,
) at "/corrections/{employer_id}/{number}" in Shell {
  live file = await Server.corrections.get(employer_id, number)
  live me = await Server.account.me()
  live list = await Server.prices.list()
  live details = @file.row.details

  <title>"Correction {number}, {@details.member_name}"</title>
  <header>
    <hgroup>
      <h1>"{@details.member_name}, {months.name(@details.month)}"</h1>
      <p>"Correction {number} · {@file.row.employer} · Member {@details.member_number}"</p>
    </hgroup>
  </header>
  <div class="with-aside">
    <div class="stack"><Facts file={@file} price_rows={@list.rows}/></div>
    <aside class="stack">
      <Outcome file={@file}>
        if @me.is_administrator and @file.row.stage is :waiting {
          <ReviewButtons row={@file.row} this_month={@file.this_month}/>
        }
        if not @me.is_administrator and @file.row.stage is :waiting | :returned {
          <ClerkButtons row={@file.row}/>
        }
      </Outcome>
      <History lines={@file.history}/>
    </aside>
  </div>
}

view Facts(file: CaseFile, price_rows: List<PriceRow>) {
  details = file.row.details

  <ReturnNotice file={file}/>
  if file.row.quote is some(quote) {
    <Working missed={details.missed} then={quote.then} now={quote.now}/>
    if file.row.stage is :accepted {
      <Shares missed={details.missed} quote={quote} shares={file.shares}/>
    }
    <PriceChart points={points_for(quote, price_rows)} label="The price since then"/>
  } else if file.row.stage is :withdrawn {
    <p class="empty">"This correction for {dollars(details.missed)} was withdrawn."</p>
  } else {
    <p class="empty">
      "{dollars(details.missed)} was left unpaid. Its cost can be worked out once {months.name(details.month)} has a price."
    </p>
  }
  if details.is_further {
    <p class="alert warning">
      "Payroll marked this as a further amount, on top of what's already been accepted for this member and month."
    </p>
  }
  if not details.note.is_blank() {
    <h2>"Note from payroll"</h2>
    <p class="typed">{details.note}</p>
  }
  if not file.others.is_empty() { <OtherCorrections rows={file.others}/> }
}

// The ends come from the quote, since an accepted one keeps its prices even if they're changed.
fn points_for(quote: Quote, rows: [PriceRow]) -> List<MonthlyPrice> {
  Quote { then, now, .. } = quote
  var points: List<MonthlyPrice> = [MonthlyPrice { month: then.month, price: then.price }]
  for row in rows {
    if then.month < row.month < now.month {
      points.push(MonthlyPrice { month: row.month, price: row.price })
    }
  }

  if now.month > then.month {
    points.push(MonthlyPrice { month: now.month, price: now.price })
  }

  points
}

view OtherCorrections(rows: List<Row>) {
  <h2>"This member's other corrections"</h2>
  <ul class="list others">
    for row in rows {
      <li>
        <div>
          <a href={address_of(row.id)}>{months.name(row.details.month)}</a>
          <small>
            "Correction {row.id.number} · {row.details.member_name} · {dollars(row.details.missed)} unpaid"
          </small>
        </div>
        <StageBadge stage={row.stage}/>
      </li>
    }
  </ul>
}

view Outcome(file: CaseFile, children: view()) {
  is_fixed = file.row.stage is :accepted

  <div class="card stack outcome">
    <div class="row">
      <h2>
        if is_fixed { "Fixed sum" } else { "Cost today" }
      </h2>
      <span class="end"><StageBadge stage={file.row.stage}/></span>
    </div>
    if file.row.quote is some(quote) {
      <Bill cost={quote.cost} label="Owed"/>
      <p class="muted">
        if is_fixed {
          "Later prices don't change this sum."
        } else {
          "This follows the price until it's accepted."
        }
      </p>
    } else if file.row.stage is :withdrawn {
      <p class="muted">"Nothing is owed."</p>
    } else {
      <p class="muted">"It isn't known yet."</p>
    }
    children()
  </div>
}

view History(lines: List<HistoryLine>) {
  <h2>"History"</h2>
  <ol class="history">
    for i, line in lines key i {
      <li>
        match line.step {
          :handed_in(details) => <p><strong>"Handed in"</strong> ": {summary(details)}"</p>
          :amended(details) => <p><strong>"Amended"</strong> ": {summary(details)}"</p>
          :returned(reason) => <p class="typed"><strong>"Returned"</strong> ": {reason}"</p>
          :accepted => <p><strong>"Accepted"</strong></p>
          :withdrawn => <p><strong>"Withdrawn"</strong></p>
        }
        <small class="muted">"{line.person} · {locale.date_time(line.at)}"</small>
      </li>
    }
  </ol>
}

fn summary(details: Details) -> Text {
  "{dollars(details.missed)} for {details.member_name} ({details.member_number}), {months.name(details.month)}"
}
