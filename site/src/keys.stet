// The keys that work the bench from anywhere on the page. The arrows and Space work only on the
// picture, so they're in stage.stet.
import widgets/shortcuts { Command }
import ./help
import ./lab { Pace }

type Shortcut = send_ring | saw | new_slab | pause | hurry | help

const commands: List<Command<Shortcut>> = [
  Command { id: Shortcut.send_ring, label: "Send a ring", keys: "r" },
  Command { id: Shortcut.saw, label: "Saw off the marked piece", keys: "s" },
  Command { id: Shortcut.new_slab, label: "Start a new slab", keys: "n" },
  Command { id: Shortcut.pause, label: "Stop or start time", keys: "p" },
  Command { id: Shortcut.hurry, label: "Run time fast or normally", keys: "f" },
  Command { id: Shortcut.help, label: "Show this help", keys: "?" },
]

var listener = shortcuts.Listener()

pub fn press(key: KeyEvent) {
  shortcut = @listener.press(key, commands) else return
  match shortcut {
    :send_ring => lab.send_ring()
    :saw => if not key.repeat { lab.saw() }
    :new_slab => lab.discard_slab()
    :pause => if not key.repeat { toggle(:paused) }
    :hurry => if not key.repeat { toggle(:fast) }
    :help => help.open()
  }
}

fn toggle(pace: Pace) {
  lab.set_pace(if lab.pace == pace { :normal } else { pace })
}

pub view KeyList() {
  <shortcuts.Sheet commands={commands}/>
}
