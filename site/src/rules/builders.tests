// Who built what, however defects come and go. The model knows every defect that has ever been
// pinned, so it can't mistake one for another that had the same tint.
import math
import ./census
import ./fixtures { even_sky }
import ./lattice { Extent, Spot }
import ./layout { Habit, Hand }

const extent = Extent { columns: 40, rows: 36 }
const sites = List.filled_by(40 * 36, k => Site.of_cell(k % 40, k / 40))

fn index_of(site: Site) -> Int { site.y * 40 + site.column() }

// These places are in four rows of five. They're too far apart to be taken for each other, but
// their cores overlap.
type GridPlace = Int where 0 <= it < 20

fn spot_of(place: GridPlace) -> Spot { Spot { x: 8 + place % 5 * 16, y: 4 + place / 5 * 9 } }

// The face only hears of changes when it's about to grow, so several may reach it at once.
type Ticks = Int where 0 <= it <= 30

type Step =
  | pin(GridPlace, Hand)
  | erase(GridPlace)
  | move(from: GridPlace, to: GridPlace)
  | undo
  | grow(Ticks)

type Steps = List<Step> where it.size <= 24

// `age` is the number of ticks for which it has been on the face, and `born` is its first number.
data Pinned { place: GridPlace, spot: Spot, twist: Int, tint: Tint, born: Int, age: Int = 0 }

// The way from a defect to a site, in half cells.
fn Pinned.way_to(self, site: Site) -> (F64, F64) {
  (F64(site.x - @spot.x), (F64(site.y - @spot.y) - 0.5) * 3.0.sqrt())
}

fn Pinned.cells_to(self, site: Site) -> F64 {
  (across, down) = @way_to(site)
  (across * across + down * down).sqrt().round_to(6) / 2.0
}

// This is in turns, clockwise from the west, so it jumps by a whole one where it passes east.
fn Pinned.bearing_of(self, site: Site) -> F64 {
  (across, down) = @way_to(site)
  (-down).atan2(-across) / math.tau
}

// A right-handed defect's steps go clockwise. Only a stride across its row can pass east of it.
fn Pinned.laps_between(self, from: Site, to: Site) -> Int {
  if (from.y <= @spot.y) == (to.y <= @spot.y) { return 0 }
  clockwise = (@bearing_of(from) - @bearing_of(to)).round().to_int_clamped()
  if @twist > 0 { clockwise } else { -clockwise }
}

// A defect's number is its index in `pinned`. `gone` has numbers, in the order that they went.
data Model { pinned: List<Pinned> = [], gone: List<Int> = [] }

fn Model.present(self) -> List<Int> {
  List
    .filled_by(@pinned.size, number => number)
    .filter(number => not @gone.has(number))
    .sorted_by(number => @pinned[number].born)
}

fn Model.on_face(self) -> List<Pinned> { @present().map(number => @pinned[number]) }

fn Model.defect_at(self, place: GridPlace) -> Int? {
  @present().first_where(number => @pinned[number].place == place)
}

fn Model.last_given(self, tint: Tint) -> Int? {
  @pinned.find_last_where(defect => defect.tint == tint)
}

fn Model.tint_of_ground(self, builder: Int) -> Tint? {
  tint = @pinned[builder].tint
  if @last_given(tint) == builder { tint } else { none }
}

fn Model.core_at(self, site: Site) -> Int? {
  near = @present().filter(number => @pinned[number].cells_to(site) < 6.0)
  near.min_by(number => @pinned[number].cells_to(site))
}

fn Model.next_tint(self) -> Tint {
  if @pinned.size < 16 { return @pinned.size }
  longest_gone = @gone.first_where(number => @last_given(@pinned[number].tint) == number)
  @pinned[longest_gone else panic("one of 16 tints is free")].tint
}

fn Model.pin(edit self, place: GridPlace, hand: Hand) {
  if @defect_at(place) is some(number) {
    @pinned[number].twist = (@pinned[number].twist + hand.twist).clamp(-3, 3)
    if @pinned[number].twist == 0 { @gone.push(number) }
  } else if @present().size < 16 {
    // The places are on upright triangles in every other row, which is where a right hand sits.
    Spot { x, y } = spot_of(place)
    spot = Spot { x: if (y % 2 == 0) == (hand == :right) { x } else { x + 1 }, y }
    @pinned.push(Pinned { place, spot, twist: hand.twist, tint: @next_tint(), born: @pinned.size })
  }
}

// Nothing is left of the hill of a defect whose tint went to another, so it comes back under a new
// number.
fn Model.restore(edit self, earlier: [Pinned]) {
  for number in @present() {
    if not earlier.any(defect => defect.born == @pinned[number].born) { @gone.push(number) }
  }

  for defect in earlier {
    last = @last_given(defect.tint) else panic("its tint was given out")
    if @pinned[last].born == defect.born {
      @gone.retain(number => number != last)
      @pinned[last].twist = defect.twist
    } else {
      @pinned.push(Pinned { ..defect, age: 0 })
    }
  }
}

// A cell's marks, with defects' numbers in place of tints, so that they never need to be wiped.
// `laps` has each defect's number once for each lap that its step has made of it.
data Mark { builder: Int? = none, laps: List<Int> = [] }

fn Mark.laps_of(self, number: Int) -> Int { @laps.count(lapped => lapped == number) }

// `past` has the layout and the model's defects from before each change.
data Trial {
  layout: Layout,
  face: Face,
  model: Model = Model {},
  marks: List<Mark>,
  past: List<(Layout, List<Pinned>)> = [],
}

fn Trial.new(habit: Habit) -> Trial {
  var layout = Layout()
  (layout.supply, layout.habit) = (200, habit)
  Trial { layout, face: Face.new(layout, extent), marks: List.filled(sites.size, Mark {}) }
}

fn Trial.perform(edit self, step: Step) {
  if step is :pin(_, _) | :erase(_) { @past.push((@layout, @model.on_face())) }
  match step {
    :pin(place, hand) => {
      @layout.pin(spot_of(place), hand) catch _ {}
      @model.pin(place, hand)
    }
    :erase(place) => {
      @layout.erase(spot_of(place))
      if @model.defect_at(place) is some(number) { @model.gone.push(number) }
    }
    :move(from, to) => {
      @perform(:erase(from))
      @perform(:pin(to, :right))
    }
    :undo => {
      (earlier, defects) = @past.pop() else return
      @layout.restore(earlier)
      @model.restore(defects)
    }
    :grow(ticks) => {
      @rearrange()
      @grow(ticks)
    }
  }

  expect @layout.defects.map(defect => (Int(defect.twist), defect.tint))
    == @model.present().map(number => (@model.pinned[number].twist, @model.pinned[number].tint))

  // The census is as old as the last growth, as it can be on the page.
  counted = census.combined(census.of_each_row(@face).items())
  expect @layout.defects.map(defect => Int(counted.held_by(defect, @layout, @face.layout)))
    == @model.present().map(number => @marks.count(mark => mark.builder == number))
}

// Every atom stays, and so does the tint of any ground whose builder was the last to be given it.
fn Trial.rearrange(edit self) {
  before = @face.cells.cells.items().map(cell => cell.atoms)
  @face.rearrange(@layout)
  expect @face.cells.cells.items().map(cell => cell.atoms) == before
  @expect_tints()
}

fn Trial.expect_tints(self) {
  tints = List.filled_by(@model.pinned.size, number => @model.tint_of_ground(number))
  expect @face.cells.cells.items().map(cell => cell.builder)
    == @marks.map(mark => tints[try mark.builder])
}

// A defect can't build anything until it has wound its first step, which takes over 20 ticks.
fn Trial.grow(edit self, ticks: Ticks) {
  cores = sites.map(site => @model.core_at(site))
  for _ in 0..ticks {
    before = copy @face
    @face.grow(even_sky(200_000), 4)
    @marks = List.filled_by(sites.size, k => @next_mark(before, sites[k], cores[k]))
  }

  for number in @model.present() { @model.pinned[number].age += ticks }

  @expect_tints()
  expect @marks.all(mark => mark.builder is none or @model.pinned[mark.builder else 0].age > 20)
}

// The model takes the heights and the ways between cells from the face, but never a tint.
fn Trial.next_mark(self, before: Face, site: Site, core: Int?) -> Mark {
  here = cell_at(before.cells, site)
  var highest: Site? = none, steepest = 0
  for direction in Direction.all {
    (link, other) =
      (before.ground.link(site, direction), site.neighbor(direction, extent) else continue)
    rise = here.rise_to(cell_at(before.cells, other), link)
    if link.is_open and rise > steepest { (highest, steepest) = (other, rise) }
  }

  from = highest else return @marks[index_of(site)]
  uphill = @marks[index_of(from)]
  var mark = @model.wound_on(uphill, core, from, site)
  wound_wide = @model.present().first_where(number => {
    mark.laps_of(number) == 10 and @model.pinned[number].laps_between(from, site) > 0
  })

  mark.builder = if cell_at(@face.cells, site).atoms.layer() == here.atoms.layer() {
    @marks[index_of(site)].builder
  } else if core is some(number) and mark.laps_of(number) >= 8 {
    core
  } else if wound_wide is not none {
    wound_wide
  } else {
    uphill.builder
  }

  mark
}

// A step's laps after a stride. `core` is the number of the defect whose core it ends in.
fn Model.wound_on(self, uphill: Mark, core: Int?, from: Site, to: Site) -> Mark {
  var mark = uphill
  for number in @present() {
    (lap, most) = (@pinned[number].laps_between(from, to), if core == number { 8 } else { 10 })
    if lap > 0 and mark.laps_of(number) >= most { return Mark { laps: List.filled(most, number) } }
    if lap > 0 { mark.laps.push(number) }
    if lap < 0 and mark.laps.find(number) is some(k) { _ = mark.laps.remove(k) }
  }

  mark
}

test "ground only ever has the tint of the defect that built it" (habit: Habit, steps: Steps) {
  set_time_limit(10m)
  var trial = Trial.new(habit)
  for place in 0..15 { trial.perform(:pin(place, :right)) }
  for _ in 0..2 { trial.perform(:grow(30)) }
  expect Set.of(trial.marks.map(mark => mark.builder)).size >= 8

  for step in steps { trial.perform(step) }
  trial.perform(:grow(10))
}

// The face is full, so the stranger takes the tint of the defect that was erased.
test "a defect that comes back has its own hill, and none of a stranger's that had its tint" {
  set_time_limit(5m)
  var trial = Trial.new(:hexagon)
  for place in 0..16 { trial.perform(:pin(place, :right)) }
  for step in [Step.pin(7, :right), :grow(30), :grow(30), :erase(7), :grow(2), :undo, :grow(0)] {
    trial.perform(step)
  }

  expect trial.marks.any(mark => mark.builder == 7)
  trial.perform(:move(7, 19))
  for _ in 0..2 { trial.perform(:pin(19, :right)) }
  for _ in 0..2 { trial.perform(:grow(30)) }
  expect trial.marks.any(mark => mark.builder == 16)

  for _ in 0..4 { trial.perform(:undo) }
  for _ in 0..4 { trial.perform(:grow(30)) }
  expect trial.marks.any(mark => mark.builder == 17)

  // This only takes back its second twist, so it keeps what it has built since it came back.
  for step in [Step.undo, :grow(0)] { trial.perform(step) }
}

test "an overrun defect's hill changes hands as the model says, in every habit" {
  set_time_limit(5m)
  for habit in Habit.all {
    for rival in [0, 2, 4, 10, 19] {
      var trial = Trial.new(habit)
      trial.perform(:pin(12, :left))
      for _ in 0..3 { trial.perform(:pin(rival, :right)) }
      for _ in 0..8 { trial.perform(:grow(30)) }
      expect trial.marks.all(mark => mark.builder == 1)
    }
  }
}

// The first two defects are on the fence, and the third is pinned clear of it once they have a
// hill.
test "a fence's hill is won and lost as the model says, in every habit" {
  set_time_limit(10m)
  for habit in Habit.all {
    var trial = Trial.new(habit)
    for k in 0..4 { trial.layout.drop_speck(Spot { x: 18 + 12 * k, y: 22 }) }
    for place in [11, 12] { trial.perform(:pin(place, :right)) }
    for _ in 0..50 { trial.perform(:grow(30)) }
    expect trial.marks.all(mark => mark.builder is not none)

    trial.perform(:pin(4, :left))
    for _ in 0..20 { trial.perform(:grow(30)) }
    expect trial.marks.all(mark => mark.builder == 2)
  }
}
