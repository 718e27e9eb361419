// A line chart of the price. Places in it are percentages, so that it can stretch to any width
// while its labels keep their size.
import time { YearMonth }
import ../../share/entries { MonthlyPrice }
import ../../share/money { Price }
import ../../share/months
import ./figures { unit_price }

data Scale { first: YearMonth, last: YearMonth, low: Price, high: Price }

fn scale_for(points: [MonthlyPrice]) -> Scale? {
  prices = points.map(point => point.price)
  Scale {
    first: try points.first()?.month,
    last: try points.last()?.month,
    low: try prices.min(),
    high: try prices.max(),
  }
}

fn Scale.x(self, month: YearMonth) -> F64 {
  percent(@first.months_until(month), @first.months_until(@last))
}

fn Scale.y(self, price: Price) -> F64 {
  percent(@high.units - price.units, @high.units - @low.units)
}

// An axis with only one value has it in the middle.
fn percent(part: Int, whole: Int) -> F64 {
  if whole == 0 { 50.0 } else { 100.0 * F64(part) / F64(whole) }
}

// The points are in the order of their months. What's above the first price is shaded as growth.
pub view PriceChart(points: List<MonthlyPrice>, label: Str) {
  var pointed_at: MonthlyPrice? = none

  if points.size < 2 { return }

  scale = scale_for(points) else return
  shown = @pointed_at else points[points.size - 1]

  <figure class="chart">
    <figcaption>
      <h2>{label}</h2>
      <span>"{months.name(shown.month)}: " <strong>{unit_price(shown.price)}</strong></span>
    </figcaption>
    <div class="axis prices">
      <span>{unit_price(scale.high)}</span><span>{unit_price(scale.low)}</span>
    </div>
    <div class="plot" on.pointerleave={@pointed_at = none}>
      <Line points={points} scale={scale} label={label}/>
      <span
        class="dot"
        style.left="{scale.x(shown.month)}%"
        style.top="{scale.y(shown.price)}%"
      ></span>
      for i, point in points key i {
        <span
          class="strip"
          style.left="{scale.x(point.month)}%"
          style.width="{percent(1, points.size - 1)}%"
          on.pointerenter={@pointed_at = point}
        ></span>
      }
    </div>
    <div class="axis months">
      <span>{months.short_name(scale.first)}</span><span>{months.short_name(scale.last)}</span>
    </div>
  </figure>
}

view Line(points: List<MonthlyPrice>, scale: Scale, label: Str) {
  start = scale.y(points.first()?.price else return)
  corners =
    points.map(it => "{scale.x(it.month).to_fixed(1)},{scale.y(it.price).to_fixed(1)}").join(" ")

  <svg viewBox="0 0 100 100" preserveAspectRatio="none" role="img" aria-label={label}>
    <clipPath id="above-start"><rect width="100" height={start}/></clipPath>
    <polygon points="{corners} 100,{start}" clip-path="url(#above-start)"/>
    <line x1="0" x2="100" y1={start} y2={start}/>
    <polyline points={corners}/>
  </svg>
}
