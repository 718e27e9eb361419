// The pieces that several screens use to show a correction.
import ../../share/costing { Cost }
import ../../share/stages { Stage }
import ../../src/correction { Id }
import ../../src/corrections { CaseFile }
import ./figures { dollars }

pub fn address_of(id: Id) -> Href { "/corrections/{id.employer_id}/{id.number}" }

pub view StageBadge(stage: Stage) { <span class="badge {tone(stage)}">{stage.label}</span> }

table tone(stage: Stage) -> Literal {
  :waiting   => "primary"
  :returned  => "warning"
  :accepted  => "success"
  :withdrawn => "muted"
}

// What's owed, with a bar that shows how much of it is lost growth.
pub view Bill(cost: Cost, label: Str) {
  <div class="bill">
    <SplitBar cost={cost}/>
    <dl>
      <div><dt class="shortfall">"Shortfall"</dt><dd>{dollars(cost.shortfall)}</dd></div>
      <div><dt class="growth">"Lost growth"</dt><dd>{dollars(cost.growth)}</dd></div>
      <div class="sum"><dt>{label}</dt><dd>{dollars(cost.owed())}</dd></div>
    </dl>
  </div>
}

// The same, across the width of the screen. `children` are any figures that go after these.
pub view Totals(cost: Cost, label: Str, children: view() = view() {}) {
  <div class="totals">
    <dl class="stats">
      <div><dt class="shortfall">"Shortfall"</dt><dd>{dollars(cost.shortfall)}</dd></div>
      <div><dt class="growth">"Lost growth"</dt><dd>{dollars(cost.growth)}</dd></div>
      <div><dt>{label}</dt><dd>{dollars(cost.owed())}</dd></div>
      children()
    </dl>
    if cost.shortfall > 0 { <SplitBar cost={cost}/> }
  </div>
}

view SplitBar(cost: Cost) {
  <div class="bar" aria-hidden="true">
    <span class="shortfall" style.flex-grow="{cost.shortfall.units}"></span>
    if cost.growth > 0 {
      <span class="growth" style.flex-grow="{cost.growth.units}"></span>
    }
  </div>
}

pub view ReturnNotice(file: CaseFile) {
  if file.history.last()?.step is some(:returned(reason)) {
    <p class="alert warning typed">
      <span><strong>"Returned to payroll: "</strong> {reason}</span>
    </p>
  }
}
