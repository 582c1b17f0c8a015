// The shortcuts. pointer.stet has the keys that move the stick.
import widgets/shortcuts
import ./commands { give }
import ./dial
import ./game { Command }
import ./help
import ./presses
import ./questions
import ./rules/flavor { Flavor }

type Effect = give(Command) | turn_dial(Int) | help

var listener = shortcuts.Listener()

pub fn key_for(flavor: Flavor) -> Text { "{Int(flavor) + 1}" }

fn shortcut(keys: shortcuts.Keys, label: Str, id: Effect) -> shortcuts.Command<Effect> {
  shortcuts.Command { id, label, keys }
}

fn all_shortcuts() -> List<shortcuts.Command<Effect>> {
  pours = Flavor.all.map(
    flavor => shortcut(key_for(flavor), "Pour {flavor.name}", :give(:act(:pour(flavor))))
  )
  pours + [
    shortcut("c", "Cooler", :turn_dial(-4)),
    shortcut("h", "Hotter", :turn_dial(4)),
    shortcut("t", "Tear the cloud open", :give(:act(:tear_open))),
    shortcut("b", "Close the cloud", :give(:act(:close))),
    shortcut("s", "Serve the cloud", :give(:act(:serve))),
    shortcut("w", "Wipe down", :give(:request(:wipe_down))),
    shortcut("n", "Next evening, at closing time", :give(:next_evening)),
    shortcut("v", "Watch the vendor", :give(:request(:call_vendor))),
    shortcut("?", "How to play", :help),
  ]
}

pub fn hear(event: KeyEvent) {
  if questions.ask.running { return }
  match @listener.press(event, all_shortcuts()) else return {
    :give(command) => if not presses.is_held_wipe(event, command) { give(command) }
    :turn_dial(change) => dial.turn(change)
    :help => help.open()
  }
}

pub view KeyList() {
  <shortcuts.Sheet commands={all_shortcuts()}/>
}
