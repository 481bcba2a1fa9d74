// The keyboard shortcuts.
import widgets/shortcuts { Command }
import ./console
import ./playback

type Shortcut = play | back | forward | next_bus | undo | redo

const skip_minutes = 10

const commands: List<Command<Shortcut>> = [
  Command { id: Shortcut.play, label: "Play or pause", keys: "k" },
  Command { id: Shortcut.back, label: "Back {skip_minutes} minutes", keys: "j" },
  Command { id: Shortcut.forward, label: "Forward {skip_minutes} minutes", keys: "l" },
  Command { id: Shortcut.next_bus, label: "Next bus", keys: "n" },
  Command { id: Shortcut.undo, label: "Undo a change", keys: "mod+z" },
  Command { id: Shortcut.redo, label: "Redo a change", keys: "mod+shift+z" },
]

var listener = shortcuts.Listener()

pub fn press(event: KeyEvent) {
  match @listener.press(event, commands) else return {
    :play => playback.toggle()
    :back => playback.jump_to(console.now - skip_minutes)
    :forward => playback.jump_to(console.now + skip_minutes)
    :next_bus => console.select((console.selected + 1) % console.trip.buses.size)
    :undo => console.step_back()
    :redo => console.step_forward()
  }
}

pub view KeyHelp() {
  <details class="panel wide-only">
    <summary>"Keyboard"</summary>
    <shortcuts.Sheet commands={commands}/>
  </details>
}
