// The bar of tools and settings.
import icons { Icon }
import widgets/menus
import ./bench
import ./gauge
import ./help
import ./recorder
import ./results
import ./rules/layout { Habit }
import ./scenes { Scene }
import ./tools { Tool }
import ./touch

// The bar hears the events of all its controls, and any of them ends a drag by keys.
pub view Controls() {
  <footer class="controls">
    <div class="hint-room"><p class="hint">{tools.hint(touch.tool)}</p></div>
    <div
      class="glass bar"
      role="presentation"
      on.click={touch.note_use_of_bar()}
      on.input={touch.note_use_of_bar()}
    >
      <Tools/><Settings/><Records/><Playback/>
    </div>
  </footer>
}

// With no GPU, all that's left to do is to get at the rows.
pub view ControlsWithoutGpu() {
  if not recorder.book.rows.is_empty() {
    <footer class="controls"><div class="glass bar tools"><NotebookButton/></div></footer>
  }
}

view Tools() {
  <div class="tools" role="group" aria-label="Tools">
    for tool in Tool.all {
      <button class="plain" aria-pressed={touch.tool == tool} on.click={touch.choose(tool)}>
        <Icon name={tool.icon}/>
        {tool.label}
      </button>
    }
  </div>
}

view Settings() {
  <label class="supply">
    <span>"Vapor " <b class="number">"{bench.layout.supply}%"</b></span>
    <input
      type="range"
      aria-label="Vapor"
      min="50"
      max="200"
      step="5"
      value={bench.layout.supply}
      on.input={bench.set_supply(value)}
    />
  </label>
  <label class="clouds">
    <input
      type="checkbox"
      role="switch"
      checked={bench.has_clouds}
      on.change={bench.toggle_clouds()}
    />
    "Clouds"
  </label>
  <div class="choices">
    <select aria-label="Shape" value={bench.layout.habit} on.change={bench.set_habit(value)}>
      for habit in Habit.all { <option value={habit.name}>{habit_title(habit)}</option> }
    </select>
    <menus.Menu>
      view label() { "Scenes" <Icon name={icons.chevron_up}/> }
      for scene in Scene.all {
        <menus.MenuItem on.click={bench.open(scene)}>{scene.title}</menus.MenuItem>
      }
    </menus.Menu>
  </div>
}

table habit_title(habit: Habit) -> Str {
  :hexagon   => "Hexagon"
  :triangle  => "Triangle"
  :rectangle => "Rectangle"
}

// Record and Cancel are one button, so that it keeps the focus.
view Records() {
  <div class="tools records">
    <button
      class="plain"
      class.recording={recorder.is_recording}
      disabled={gauge.ruler is none}
      on.click={if recorder.is_recording { recorder.cancel() } else { recorder.record() }}
    >
      <Icon name={if recorder.is_recording { icons.circle_stop } else { icons.circle_dot }}/>
      if recorder.is_recording { "Cancel" } else { "Record" }
    </button>
    <NotebookButton/>
  </div>
}

view NotebookButton() {
  <button class="plain" on.click={results.open()}>
    <Icon name={icons.notebook_text}/>"Notebook"
  </button>
}

view Playback() {
  <div class="playback">
    <IconButton
      label="Undo"
      icon={icons.undo_2}
      disabled={not bench.can_undo}
      on.click={touch.undo()}
    />
    <IconButton
      label="Pause"
      icon={icons.pause}
      aria-pressed={bench.is_paused}
      on.click={bench.toggle_pause()}
    />
    <IconButton
      label="Four times as fast"
      icon={icons.fast_forward}
      aria-pressed={bench.is_hurried}
      on.click={bench.toggle_hurry()}
    />
    <IconButton label="Flatten the face" icon={icons.layers_minus} on.click={bench.flatten()}/>
    <IconButton label="Help" icon={icons.circle_question_mark} on.click={help.open()}/>
  </div>
}

view IconButton(label: Str, icon: icons.Drawing, ...button) {
  <button class="ghost icon" aria-label={label} data-tip={label} ...><Icon name={icon}/></button>
}
