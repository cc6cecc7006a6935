// The keyboard's shortcuts, and the help that lists them.
import shading { vec2 }
import widgets/dialog
import widgets/shortcuts { Command }
import ./bench
import ./tools { Tool }
import ./touch

table Way | letter: Str | dx: F32 | dy: F32 {
  up      | "w"         | 0       | -1
  left    | "a"         | -1      | 0
  down    | "s"         | 0       | 1
  right   | "d"         | 1       | 0
}

type Shortcut = choose(Tool) | tap | move(Way) | drag(Way) | undo | pause | hurry | help

const commands: List<Command<Shortcut>> = Tool.all.map(tool => Command {
  id: Shortcut.choose(tool),
  label: tool.label,
  keys: "{Int(tool) + 1}",
})
  + Way.all.map(way => Command {
    id: Shortcut.move(way),
    label: "Point {way.name}",
    keys: way.letter,
  })
  + Way.all.map(way => Command {
    id: Shortcut.drag(way),
    label: "Drag {way.name}",
    keys: "shift+{way.letter}",
  })
  + [
    Command { id: Shortcut.tap, label: "Use the tool", keys: "e" },
    Command { id: Shortcut.undo, label: "Undo", keys: "mod+z" },
    Command { id: Shortcut.pause, label: "Pause", keys: "p" },
    Command { id: Shortcut.hurry, label: "Four times as fast", keys: "f" },
    Command { id: Shortcut.help, label: "Help", keys: "?" },
  ]

var listener = shortcuts.Listener()
var shows_help = false

pub fn show_help() { @shows_help = true }

pub fn press(event: KeyEvent) {
  shortcut = @listener.press(event, commands) else return
  match shortcut {
    :choose(tool) => touch.choose(tool)
    :tap => touch.tap_by_key()
    :move(way) => touch.steer(vec2(way.dx, way.dy), false)
    :drag(way) => touch.steer(vec2(way.dx, way.dy), true)
    :undo => touch.undo()
    :pause => bench.toggle_pause()
    :hurry => bench.toggle_hurry()
    :help => show_help()
  }
}

pub view Help() {
  if @shows_help {
    <dialog.Dialog class="help" aria-label="How it works" on.close={@shows_help = false}>
      // Otherwise the focus would start at Close, and the browser would scroll to that.
      <h2 tabindex="-1" autofocus>"How it works"</h2>
      <p>
        "Atoms from the vapor stick only at the edge of a layer, so a flat face can't grow. A screw defect leaves a step that's pinned at one end. It winds into a spiral, and never runs out."
      </p>
      <p>
        "Richer vapor winds it tighter and faster. Steps cancel where they meet, so the hill that turns fastest takes ground from the rest. Clouds in the vapor keep changing which one that is."
      </p>
      <p>
        "Pinning, changing or erasing a defect makes its step at once, even inside a fence: the crystal slips beneath the dirt, and no step passes between specks. Undo (Ctrl+Z or Cmd+Z) takes back a change to defects or dirt."
      </p>
      <p>
        "To find how growth depends on the vapor, turn off the clouds, and lay the ruler square across the steps near a summit. After each change, wait some 40 seconds of crystal time, or 10 at four times the speed, and press Record. The notebook plots each rate against its vapor."
      </p>
      <p>
        "Scroll or pinch to zoom. To move around, drag with two fingers or with a defect tool. When the face has the focus, the arrow keys move around, and +, − and 0 zoom."
      </p>
      <shortcuts.Sheet commands={commands}/>
      <footer><button class="primary" on.click={@shows_help = false}>"Close"</button></footer>
    </dialog.Dialog>
  }
}
