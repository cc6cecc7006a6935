// The state of the experiment that the person controls. None of it is on the GPU, so it outlasts
// one that's lost.
import router
import shading { Vec2 }
import ./places
import ./recorder
import ./refusals
import ./rules/atoms { Supply }
import ./rules/cell { Pace }
import ./rules/fencing { Fence }
import ./rules/history { History }
import ./rules/layout { Habit, Hand, Layout }
import ./scenes { Scene }
import ./strokes

pub var layout: Layout = first_scene().layout()

var past = History()
pub live can_undo = @past.can_undo()

// The world starts again from a flat face whenever this changes, and grows for `head_start` steps
// before it's shown.
pub var faces_cut = 0
pub var head_start = first_scene().head_start

// This isn't part of the layout, since scenes leave it alone.
pub var has_clouds = true

pub var is_paused = Window.matches_media("(prefers-reduced-motion: reduce)")
pub var is_hurried = false
pub live pace: Pace = if @is_hurried { 4 } else { 1 }

// An address that ends in "#pair", say, opens that scene.
fn linked_scene() -> Scene? { Scene.from_name(Window.address().cut('#').1 else "") }

fn first_scene() -> Scene { linked_scene() else :range }

// A browser doesn't load the page again for a link that only differs after the "#".
task follow_links {
  loop {
    await Window.wait_for(["hashchange"])
    if linked_scene() is some(scene) { open(scene) }
  }
}

pub fn open(scene: Scene) {
  recorder.abandon(:scene)
  router.replace("#{scene.name}")
  (@layout, @past) = (scene.layout(), History())
  flatten()
  (@head_start, @is_paused) = (scene.head_start, false)
}

pub fn flatten() {
  recorder.abandon(:flattening)
  @faces_cut += 1
  @head_start = 0
}

pub fn toggle_pause() { @is_paused = not @is_paused }

pub fn toggle_hurry() { @is_hurried = not @is_hurried }

pub fn toggle_clouds() {
  recorder.abandon(:clouds)
  @has_clouds = not @has_clouds
}

pub fn set_supply(supply: Supply) {
  if supply != @layout.supply { recorder.abandon(:vapor) }
  @layout.supply = supply
}

pub fn set_habit(habit: Habit) {
  if habit != @layout.habit { recorder.abandon(:shape) }
  @layout.habit = habit
}

// All that changes from now until the next tap or drag is taken back by one Undo.
pub fn begin_touch() { @past.begin_touch() }

pub fn pin(at: Vec2, hand: Hand) {
  var touched = @layout
  touched.pin(places.spot_near(at), hand) catch refusal { refusals.explain(:change(refusal)) }
  adopt(touched)
}

pub fn drop_speck(at: Vec2) {
  var touched = @layout
  touched.drop_speck(places.spot_near(at)) catch refusal { refusals.explain(:change(refusal)) }
  adopt(touched)
}

pub fn extend_fence(edit fence: Fence, from: Vec2, to: Vec2) {
  var touched = @layout
  for spot in strokes.spots(from, to) {
    fence.extend(edit touched, spot) catch refusal { refusals.explain(:change(refusal)) }
  }

  adopt(touched)
}

pub fn erase(at: Vec2) {
  var touched = @layout
  touched.erase(places.spot_near(at))
  adopt(touched)
}

pub fn undo() {
  var restored = @layout
  @past.undo(edit restored)
  rearrange(restored)
}

fn adopt(take touched: Layout) {
  @past.note(@layout, touched)
  rearrange(touched)
}

// A recording can go on after a touch that changes nothing.
fn rearrange(take touched: Layout) {
  if touched.defects != @layout.defects { recorder.abandon(:defects) }
  if touched.specks != @layout.specks { recorder.abandon(:specks) }
  @layout = touched
}
