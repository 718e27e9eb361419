// A correction's fields, beside an estimate that follows them.
import editing { Draft }
import text_search
import widgets/combobox
import ../../share/costing
import ../../share/entries { Details, member_key }
import ../../share/months
import ../../src/filing { Member }
import ../../src/prices { PriceList }
import ./correction_parts { Bill }
import ./figures { unit_price, units }
import ./layout { Field }
import ./month_options { MonthOptions }

// `children` are the form's buttons.
pub view CorrectionFields(edit draft: Draft<Details>, list: PriceList, children: view()) {
  <div class="with-aside">
    <div class="stack">
      <div class="pair">
        <MemberField draft={edit @draft}/>
        <Field label="Member's name" value={edit @draft.member_name} required autocomplete="off"/>
        <div>
          <label>
            "Month missed"
            <select value={edit @draft.month} required>
              <MonthOptions
                newest={list.this_month.plus_months(-1) else list.this_month}
                chosen={@draft.month.value()}
              />
            </select>
          </label>
        </div>
        <Field
          label="Amount left unpaid"
          value={edit @draft.missed}
          inputmode="decimal"
          placeholder="0.00"
          required
        />
      </div>
      <div>
        <label>"Note (optional)" <textarea rows="2" value={edit @draft.note}></textarea></label>
      </div>
      <label>
        <input type="checkbox" checked={edit @draft.is_further}/>
        "This is a further amount, on top of an accepted correction"
      </label>
      children()
    </div>
    <aside class="card stack" aria-live="polite">
      <h2>"Estimate"</h2>
      <Estimate draft={@draft} list={list}/>
    </aside>
  </div>
}

// Suggests the members whom this employer has named before. The input is tied to the draft, which a
// `Combobox` can't be, so that a reload puts its text back with the rest of the form.
view MemberField(edit draft: Draft<Details>) {
  live known = Server.filing.members()
  live typed = @draft.member_number.text()
  live matches = (@known else []).filter(it => {
    text_search.contains("{it.number} {it.name}", @typed)
      or member_key(it.number) == member_key(@typed)
  })

  live list = combobox.choices(@matches[..min(@matches.size, 8)], on.pick: pick(value))

  fn pick(member: Member) {
    @draft.member_number.set(member.number)
    @draft.member_name.set(member.name)
  }

  <div>
    <label>
      "Member number"
      <input
        type="text"
        role="combobox"
        autocomplete="off"
        aria-autocomplete="list"
        aria-expanded={@list.is_showing}
        aria-controls={@list.id}
        aria-activedescendant={@list.active_id}
        value={edit @draft.member_number}
        on.input={@list.start_over()}
        on.click={@list.open()}
        on.keydown={_ = @list.press(event)}
        on.blur={@list.close()}
      />
      <combobox.Listbox list={@list} no_options={if @typed.is_empty() { "" } else { "No matches" }}>
        view row(member) { "{member.number} · {member.name}" }
      </combobox.Listbox>
    </label>
  </div>
}

view Estimate(draft: Draft<Details>, list: PriceList) {
  if draft.month.value() is some(month) and draft.missed.value() is some(missed) {
    if list.rows.first_where(it => it.month == month) is some(then)
        and list.rows.last() is some(now) {
      <Bill cost={costing.cost(missed, then.price, now.price)} label="Owed today"/>
      <p class="muted">
        "It would have bought {units(missed, then.price)} units at {unit_price(then.price)}. In {months.name(now.month)}, each costs {unit_price(now.price)}."
      </p>
    } else {
      <p class="muted">
        "{months.name(month)} has no price yet. You can hand this in, and it's costed once there is one."
      </p>
    }
  } else {
    <p class="muted">"Choose a month and enter an amount to see what it costs today."</p>
  }
}
