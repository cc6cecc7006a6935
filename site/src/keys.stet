// The keyboard's shortcuts.
import shading { vec2 }
import widgets/shortcuts { Command }
import ./bench
import ./help
import ./tools { Tool }
import ./touch

table Way | letter: Str | dx: F32 | dy: F32 {
  up      | "w"         | 0       | -1
  left    | "a"         | -1      | 0
  down    | "s"         | 0       | 1
  right   | "d"         | 1       | 0
}

type Shortcut = choose(Tool) | tap | move(Way) | drag(Way) | undo | pause | hurry | help

const commands: List<Command<Shortcut>> = Tool.all.map(tool => Command {
  id: Shortcut.choose(tool),
  label: tool.label,
  keys: "{Int(tool) + 1}",
})
  + Way.all.map(way => Command {
    id: Shortcut.move(way),
    label: "Point {way.name}",
    keys: way.letter,
  })
  + Way.all.map(way => Command {
    id: Shortcut.drag(way),
    label: "Drag {way.name}",
    keys: "shift+{way.letter}",
  })
  + [
    Command { id: Shortcut.tap, label: "Use the tool", keys: "e" },
    Command { id: Shortcut.undo, label: "Undo", keys: "mod+z" },
    Command { id: Shortcut.pause, label: "Pause", keys: "p" },
    Command { id: Shortcut.hurry, label: "Four times as fast", keys: "f" },
    Command { id: Shortcut.help, label: "Help", keys: "?" },
  ]

var listener = shortcuts.Listener()

pub fn press(event: KeyEvent) {
  shortcut = @listener.press(event, commands) else return
  match shortcut {
    :choose(tool) => touch.choose(tool)
    :tap => touch.tap_by_key()
    :move(way) => touch.steer(vec2(way.dx, way.dy), false)
    :drag(way) => touch.steer(vec2(way.dx, way.dy), true)
    :undo => touch.undo()
    :pause => bench.toggle_pause()
    :hurry => bench.toggle_hurry()
    :help => help.open()
  }
}

pub view KeyList() {
  <shortcuts.Sheet commands={commands}/>
}
