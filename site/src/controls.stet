// The bar of tools and settings.
import icons { Icon }
import ./bench
import ./rules/layout { Habit }
import ./scenes { Scene }
import ./tools { Tool }

pub view Controls() {
  <footer class="controls">
    <p class="hint">{tools.hint(tools.chosen)}</p>
    <div class="glass bar"><Tools/><Settings/><Playback/></div>
  </footer>
}

view Tools() {
  <div class="tools" role="group" aria-label="Tools">
    for tool in Tool.all {
      <button class="plain" aria-pressed={tools.chosen == tool} on.click={tools.choose(tool)}>
        <Icon name={tool.icon}/>
        {tool.label}
      </button>
    }
  </div>
}

view Settings() {
  <label class="supply">
    <span>"Vapor " <b class="number">"{bench.layout.supply}%"</b></span>
    <input
      type="range"
      aria-label="Vapor"
      min="50"
      max="200"
      step="5"
      value={bench.layout.supply}
      on.input={bench.set_supply(value)}
    />
  </label>
  <div class="choices">
    <select aria-label="Shape" value={bench.layout.habit} on.change={bench.set_habit(value)}>
      for habit in Habit.all { <option value={habit.name}>{habit_title(habit)}</option> }
    </select>
    <select aria-label="Scene" value={bench.scene} on.change={bench.open(value)}>
      for scene in Scene.all { <option value={scene.name}>{scene.title}</option> }
    </select>
  </div>
}

table habit_title(habit: Habit) -> Str {
  :hexagon   => "Hexagon"
  :triangle  => "Triangle"
  :rectangle => "Rectangle"
}

view Playback() {
  <div class="playback">
    <Toggle
      label="Pause"
      icon={icons.pause}
      is_on={bench.is_paused}
      on.press={bench.toggle_pause()}
    />
    <Toggle
      label="Four times as fast"
      icon={icons.fast_forward}
      is_on={bench.is_hurried}
      on.press={bench.toggle_hurry()}
    />
    <button
      class="ghost icon"
      aria-label="Flatten the face"
      data-tip="Flatten the face"
      on.click={bench.cut_fresh_face()}
    >
      <Icon name={icons.refresh_cw}/>
    </button>
  </div>
}

view Toggle(label: Str, icon: icons.Drawing, is_on: Bool, on.press) {
  <button
    class="ghost icon"
    aria-label={label}
    data-tip={label}
    aria-pressed={is_on}
    on.click={on.press()}
  >
    <Icon name={icon}/>
  </button>
}
