// The buttons, keys and figures that lie over the picture.
import icons { Icon }
import widgets/dialog
import widgets/shortcuts
import widgets/toasts
import widgets/tooltips
import ./game { Command, Question, Request }
import ./pointer
import ./report { Report }
import ./rules/flavor { Flavor }
import ./rules/heat { Degrees }
import ./rules/sugar { Tally }

pub var dial: Degrees = heat.ideal
pub var shows_help = false
var given: List<Command> = []
var listener = shortcuts.Listener()

pub fn give(command: Command) { @given.push(command) }

// The commands that have been given since the last frame.
pub fn take_commands() -> List<Command> { @given.take() }

pub action ask(question: Question) {
  skip if running

  is_yes = await dialog.confirm(
    heading_for(question.request),
    detail: loss_from(question.request, question.loses_cloud, question.loses_servings)
      + loss_of(question.coins_lost),
    accept: "Go ahead",
    is_destructive: true,
  )
  give(:answer(is_yes))
}

table heading_for(request: Request) -> Str {
  :call_vendor  => "Watch the vendor?"
  :start_afresh => "Start afresh?"
  :wipe_down    => "Wipe down?"
}

table loss_from(request: Request, loses_cloud: Bool, loses_servings: Bool) -> Str {
  :call_vendor | _     | _     => "You'll lose the cloud on your stick. He'll take it, and serve it."
  _            | true  | true  => "You'll lose the cloud on your stick, and all that you've served."
  _            | true  | false => "You'll lose the cloud on your stick."
  _            | false | _     => "You'll lose all that you've served."
}

fn loss_of(coins: Int) -> Text {
  if coins == 0 {
    ""
  } else {
    " You'll also lose the {coins.with_noun("coin", "coins")} in the till."
  }
}

type Effect = give(Command) | turn_dial(Int) | help

fn key_for(flavor: Flavor) -> Text { "{Int(flavor) + 1}" }

fn shortcut(keys: shortcuts.Keys, label: Str, id: Effect) -> shortcuts.Command<Effect> {
  shortcuts.Command { id, label, keys }
}

fn all_shortcuts() -> List<shortcuts.Command<Effect>> {
  pours = Flavor.all.map(
    flavor => shortcut(key_for(flavor), "Pour {flavor.name}", :give(:act(:pour(flavor))))
  )
  pours + [
    shortcut("c", "Cooler", :turn_dial(-4)),
    shortcut("h", "Hotter", :turn_dial(4)),
    shortcut("t", "Tear the cloud open", :give(:act(:tear_open))),
    shortcut("b", "Close the cloud", :give(:act(:close))),
    shortcut("s", "Serve the cloud", :give(:act(:serve))),
    shortcut("w", "Wipe down", :give(:request(:wipe_down))),
    shortcut("n", "Next evening, at closing time", :give(:next_evening)),
    shortcut("v", "Watch the vendor", :give(:request(:call_vendor))),
    shortcut("?", "How to play", :help),
  ]
}

pub fn hear_key(event: KeyEvent) {
  if ask.running { return }
  match @listener.press(event, all_shortcuts()) else return {
    // A W that came while the cloud was open mustn't wipe it later, by being held.
    :give(:request(:wipe_down)) if event.repeat => {}
    :give(command) => give(command)
    :turn_dial(change) => @dial = (@dial + change).clamp(heat.coldest, heat.hottest)
    :help => @shows_help = true
  }
}

pub view Controls(report: Report) {
  <h1 class="sign">"Spin a Sugar Cloud"</h1>
  <div class="controls">
    <Books tally={report.tally}/>
    <p class="advice" role="status">{report.advice.text}</p>
    <div class="dock">
      <Sugars/>
      <Dial/>
      <Actions report={report}/>
    </div>
  </div>
  if @shows_help { <Help/> }
  <toasts.ToastList/>
  <tooltips.Tooltips/>
}

fn is_tap(event: PointerEvent) -> Bool {
  event.touch and 0.0 <= event.x <= event.width and 0.0 <= event.y <= event.height
}

// A browser sends no click for a tap while another finger is twirling. If it does send one, that
// pours no more, since the jar is already on its way. While Space is twirling, the picture keeps
// the focus, as it does when a jar is clicked.
view Sugars() {
  <div class="sugars" role="group" aria-label="Sugar">
    for flavor in Flavor.all {
      <button
        class="plain sugar {flavor.name}"
        aria-label="Pour {flavor.name}"
        data-tip="Pour {flavor.name}"
        data-tip-keys={key_for(flavor)}
        on.mousedown={if pointer.is_space_down { event.prevent_default() }}
        on.click={give(:act(:pour(flavor)))}
        on.pointerup={if is_tap(event) { give(:act(:pour(flavor))) }}
      ></button>
    }
  </div>
}

view Dial() {
  <div class="heat">
    <Icon name={icons.flame}/>
    <input type="range" aria-label="Heat" min={heat.coldest} max={heat.hottest} value={edit @dial}/>
    <span class="number">"{@dial} °C"</span>
  </div>
}

view Actions(report: Report) {
  <div class="actions">
    <button
      disabled={not report.has_cloud and not report.is_staying_open}
      on.click={give(:act(if report.is_staying_open { :close } else { :tear_open }))}
    >
      if report.is_staying_open { "Close it" } else { "Tear open" }
    </button>
    <button class="primary" disabled={not report.has_cloud} on.click={give(:act(:serve))}>
      "Serve"
    </button>
    <div class="icons">
      <IconButton
        label="Wipe down"
        icon={icons.brush_cleaning}
        data-tip-keys="W"
        disabled={report.is_open_or_closing}
        on.click={give(:request(:wipe_down))}
      />
      if report.has_vendor {
        <IconButton label="Take the stick" icon={icons.hand} on.click={give(:take_stick)}/>
      } else {
        <IconButton
          label="Watch the vendor"
          icon={icons.play}
          on.click={give(:request(:call_vendor))}
        />
      }
      <IconButton
        label="Start afresh"
        icon={icons.rotate_ccw}
        on.click={give(:request(:start_afresh))}
      />
      <IconButton
        label="How to play"
        icon={icons.circle_question_mark}
        on.click={@shows_help = true}
      />
    </div>
  </div>
}

view IconButton(label: Str, icon: icons.Drawing, ...button) {
  <button class="ghost icon" aria-label={label} data-tip={label} ...><Icon name={icon}/></button>
}

view Books(tally: Tally) {
  <dl class="books" aria-label="Where the sugar is">
    <Entry label="Cup" milligrams={tally.cup}/>
    <Entry label="Air" milligrams={tally.air}/>
    <Entry label="Bowl" milligrams={tally.bowl}/>
    <Entry label="Cloud" milligrams={tally.cloud}/>
    <Entry label="Served" milligrams={tally.served}/>
    <Entry label="Poured" milligrams={tally.poured}/>
  </dl>
}

// Nothing is rounded, so the figures on the screen add up exactly.
view Entry(label: Str, milligrams: Int) {
  <div>
    <dt>{label}</dt>
    <dd class="number">"{milligrams / 1000}.{(milligrams % 1000).zero_pad(3)} g"</dd>
  </div>
}

view Help() {
  <dialog.Dialog aria-label="How to play" on.close={@shows_help = false}>
    <div class="stack">
      // The focus would otherwise go to the button, and scroll the rules out of sight.
      <h2 tabindex="-1" autofocus>"Spin a Sugar Cloud"</h2>
      <p>
        "Pour some sugar, and hold the stick down among the threads to twirl it. "
        "Move slowly, and the cloud grows large and airy. "
        "The best threads come between {heat.threads_from} and {heat.threads_to} °C."
      </p>
      <p>
        "Old sugar spoils the next cloud, so wipe down between orders with the brush, or W. "
        "That clears the cup, the bowl and the stick, and costs no coins. "
        "If the cloud is open, close it first."
      </p>
      <p>
        "Five customers come each evening. Make the cloud on their card and serve it, "
        "and they pay a coin for each of these."
      </p>
      <ul>
        <li>
          <strong>"Colors. "</strong>
          "Each one is at least a tenth of the cloud, and together they're at least four fifths. "
          "Otherwise the customer refuses it, and waits on."
        </li>
        <li>
          <strong>"Pattern. "</strong>
          "For layers, pour the inside color first. For marbling, pour both at once. "
          "For clean layers, twirl from the first pour, and keep away from the wall."
        </li>
        <li><strong>"Weight. "</strong>"If it's too heavy, tear it open and pinch some off."</li>
        <li><strong>"Airiness. "</strong>"It's neither dense nor a lollipop."</li>
        <li>
          <strong>"Time. "</strong>
          "You have 30 seconds. The clock stops while the cloud is open, the vendor has the stick, "
          "or a question or this help is up."
        </li>
      </ul>
      <p>
        "After the fifth sale it's closing time, and you can try for all 25 coins next evening."
      </p>
      <p>
        "With the picture focused, the arrow keys move the stick, and Space twirls it. "
        "Once the cloud is torn open, they move a ring, and Space pinches there."
      </p>
      <shortcuts.Sheet commands={all_shortcuts()}/>
      <button class="primary" on.click={@shows_help = false}>"Back to the stall"</button>
    </div>
  </dialog.Dialog>
}
