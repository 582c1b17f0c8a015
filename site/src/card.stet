// The card, which shows the customer's order and how the evening is going.
import icons { Icon }
import ./commands { give }
import ./report { Progress, Trade }
import ./rules/evening { top_till }
import ./rules/order { Order, customers }
import ./rules/score { Point }

// Only the headline is announced, since the rest changes all the time.
pub view Card(trade: Trade) {
  <section class="order" aria-label="Order card">
    if not trade.is_closed {
      <p class="pair">
        <span class="customer">"Customer {trade.customer} of {customers}"</span>
        <span class="till number">"Till: {trade.till}"</span>
      </p>
    }
    if trade.progress is some(progress) { <Picture order={progress.order}/> }
    <p class="headline" role="status">{headline_for(trade)}</p>
    if trade.progress is some(progress) { <Points progress={progress}/> }
    if trade.is_closed {
      <p class="best">"Best evening: {trade.best}"</p>
      <button class="primary" on.click={give(:next_evening)}>"Next evening"</button>
    }
  </section>
}

fn headline_for(trade: Trade) -> Text {
  if trade.is_closed {
    return "Closing time! The till has {trade.till} of {top_till}."
  }

  trade.progress?.order.words() else "Here comes a customer…"
}

fn earnings(coins: Int) -> Text {
  if coins == 0 { "nothing" } else { coins.with_noun("coin", "coins") }
}

view Points(progress: Progress) {
  <ul class="points">
    for point in Point.all {
      is_met = progress.score.meets(point)
      <li class.met={is_met}>
        <Icon name={if is_met { icons.check } else { icons.minus }}/>
        {point.label}
        <span class="sr-only">
          if is_met { ": met" } else { ": not met" }
        </span>
      </li>
    }
  </ul>
  <p class="pair outlook">
    <span class="number" role="timer">"{progress.seconds_left} s left"</span>
    <strong>
      "Earns {earnings(progress.coins)}"
      <span class="sr-only">" if served now"</span>
    </strong>
  </p>
}

// A scalloped outline, about 36 units across.
const puff = "M0-17q6-4 9 2q7 0 6 6q6 4 2 9q4 6-2 9q0 7-6 6q-4 6-9 2q-6 4-9-2q-7 0-6-6q-6-4-2-9q-4-6 2-9q0-7 6-6q4-6 9-2"

// The cloud is cut open, so each layer is a smaller puff on top of the one outside it.
view Picture(order: Order) {
  layers = if order.pattern is :marbled { order.colors[..1] } else { order.colors[..] }

  <svg class="cut" viewBox="-20 -20 40 46" role="img" aria-label="The cloud, cut open">
    for k, flavor in layers.reversed() key k {
      <path
        class={flavor.name}
        transform="scale({1.0 - F64(k) * 0.9 / F64(layers.size)})"
        d={puff}
      />
    }
    if order.pattern is :marbled {
      <path
        class="swirls {order.colors[1].name}"
        d="M-9-10q4-5 9-1t9-1M-14-2q5-6 10-1t10 0t8-1M-14 5q5-5 10-1t10 0t8-1M-8 12q4-5 8-1t8-1"
      />
    }
    <path class="cone" d="M0 0L1.8 26H-1.8Z"/>
  </svg>
}
