// The buttons, keys and figures that lie over the picture.
import icons { Icon }
import widgets/dialog
import widgets/shortcuts { Command }
import widgets/toasts
import widgets/tooltips
import ./report { Report }
import ./rules/flavor { Flavor }
import ./rules/heat { Degrees }
import ./rules/sugar { Tally }
import ./world { Order }

pub var dial: Degrees = heat.ideal
var orders: List<Order> = []
var shows_help = false
var listener = shortcuts.Listener()

pub fn give(order: Order) { @orders.push(order) }

// The orders that have been given since the last frame.
pub fn take_orders() -> List<Order> { @orders.take() }

type Shortcut = order(Order) | turn_dial(Int) | help

fn key_for(flavor: Flavor) -> Text { "{Int(flavor) + 1}" }

fn commands() -> List<Command<Shortcut>> {
  pours = Flavor.all.map(flavor => Command {
    id: Shortcut.order(:pour(flavor)),
    label: "Pour {flavor.name}",
    keys: key_for(flavor),
  })

  pours + [
    Command { id: Shortcut.turn_dial(-4), label: "Cooler", keys: "c" },
    Command { id: Shortcut.turn_dial(4), label: "Hotter", keys: "h" },
    Command { id: Shortcut.order(:tear_open), label: "Tear the cloud open", keys: "t" },
    Command { id: Shortcut.order(:spin_more), label: "Go back to spinning", keys: "b" },
    Command { id: Shortcut.order(:serve), label: "Serve the cloud", keys: "s" },
    Command { id: Shortcut.help, label: "How to play", keys: "?" },
  ]
}

pub fn hear_key(event: KeyEvent) {
  match @listener.press(event, commands()) else return {
    :order(order) => give(order)
    :turn_dial(change) => @dial = (@dial + change).clamp(heat.coldest, heat.hottest)
    :help => @shows_help = true
  }
}

pub view Controls(report: Report) {
  <div class="controls">
    <Books tally={report.tally}/>
    <p class="advice" role="status">{report.advice.text}</p>
    <div class="dock">
      <div class="sugars" role="group" aria-label="Sugar">
        for flavor in Flavor.all {
          <button
            class="plain sugar {flavor.name}"
            aria-label="Pour {flavor.name}"
            data-tip="Pour {flavor.name}"
            data-tip-keys={key_for(flavor)}
            on.click={give(:pour(flavor))}
          ></button>
        }
      </div>
      <div class="heat">
        <Icon name={icons.flame}/>
        <input
          type="range"
          aria-label="Heat"
          min={heat.coldest}
          max={heat.hottest}
          value={edit @dial}
        />
        <span class="number">"{@dial} °C"</span>
      </div>
      <div class="actions">
        <button
          disabled={not report.has_cloud and not report.is_tearing}
          on.click={give(if report.is_tearing { :spin_more } else { :tear_open })}
        >
          if report.is_tearing { "Spin more" } else { "Tear open" }
        </button>
        <button class="primary" disabled={not report.has_cloud} on.click={give(:serve)}>
          "Serve"
        </button>
        <button
          class="ghost icon"
          aria-label="How to play"
          data-tip="How to play"
          on.click={@shows_help = true}
        >
          <Icon name={icons.circle_question_mark}/>
        </button>
      </div>
    </div>
  </div>
  if @shows_help { <Help/> }
  <toasts.ToastList/>
  <tooltips.Tooltips/>
}

view Books(tally: Tally) {
  <dl class="books" aria-label="Where the sugar is">
    <Entry label="Cup" milligrams={tally.cup}/>
    <Entry label="Air" milligrams={tally.air}/>
    <Entry label="Bowl" milligrams={tally.bowl}/>
    <Entry label="Cloud" milligrams={tally.cloud}/>
    <Entry label="Served" milligrams={tally.served}/>
    <Entry label="Poured" milligrams={tally.poured}/>
  </dl>
}

// Nothing is rounded, so the figures on the screen add up exactly.
view Entry(label: Str, milligrams: Int) {
  <div>
    <dt>{label}</dt>
    <dd class="number">"{milligrams / 1000}.{(milligrams % 1000).zero_pad(3)} g"</dd>
  </div>
}

view Help() {
  <dialog.Dialog aria-label="How to play" on.close={@shows_help = false}>
    <div class="stack">
      <h2>"Spin a Sugar Cloud"</h2>
      <p>
        "Pour some sugar, and hold the stick down among the threads to twirl it. "
        "Move slowly, and the cloud grows large and airy. "
        "The best threads come between {heat.threads_from} and {heat.threads_to} °C."
      </p>
      <shortcuts.Sheet commands={commands()}/>
      <button class="primary" on.click={@shows_help = false}>"Back to the stall"</button>
    </div>
  </dialog.Dialog>
}
