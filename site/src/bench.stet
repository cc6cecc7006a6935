// The state of the experiment that the person controls. None of it is on the GPU, so it outlasts
// one that's lost.
import shading { Vec2 }
import widgets/toasts
import ./places
import ./rules/atoms { Supply }
import ./rules/cell { Pace }
import ./rules/defects
import ./rules/dirt
import ./rules/layout { Habit, Hand, Layout, Refusal }
import ./scenes { Scene }

pub var scene = Scene.range
pub var layout: Layout = Scene.range.layout()

// The world starts again from a flat face whenever this changes.
pub var faces_cut = 0

pub var is_paused = false
pub var is_hurried = false
pub live pace: Pace = if @is_hurried { 4 } else { 1 }

pub fn open(chosen: Scene) {
  (@scene, @layout) = (chosen, chosen.layout())
  cut_fresh_face()
}

pub fn cut_fresh_face() {
  @faces_cut += 1
  @is_paused = false
}

pub fn toggle_pause() { @is_paused = not @is_paused }

pub fn toggle_hurry() { @is_hurried = not @is_hurried }

pub fn set_supply(supply: Supply) { @layout.supply = supply }

pub fn set_habit(habit: Habit) { @layout.habit = habit }

pub fn pin(at: Vec2, hand: Hand) {
  @layout.pin(places.spot_near(at), hand) catch refusal { explain(refusal) }
}

fn explain(refusal: Refusal) {
  toasts.show(match refusal {
    :too_many_defects => "The face holds {defects.max_defects} defects. Erase one to make room."
    :too_twisted => "A defect can twist by {defects.max_twist} layers at most."
    :too_many_specks => "The face holds {dirt.max_specks} specks. Erase some to make room."
  })
}
