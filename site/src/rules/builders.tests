// Who built what, however defects come and go. The model knows every defect that has ever been
// pinned, so it can't mistake one for another that had the same tint.
import graphics { Grid }
import ./atoms { Vapor }
import ./census
import ./defects { Tint }
import ./face { Face }
import ./lattice { Extent, Spot }
import ./layout { Hand, Layout }

// These places are too far apart to be taken for each other, but their cores overlap.
type Place = Int where 0 <= it < 20

fn spot_of(place: Place) -> Spot { Spot { x: 8 + place % 5 * 16, y: 4 + place / 5 * 9 } }

// The face only hears of changes when it's about to grow, so several may reach it at once.
type Ticks = Int where 0 <= it <= 30
type Step = pin(Place, Hand) | erase(Place) | move(from: Place, to: Place) | grow(Ticks)
type Steps = List<Step> where it.size <= 24

// `age` is the number of ticks for which it has been on the face.
data Pinned { place: Place, twist: Int, tint: Tint, age: Int = 0 }

// A defect's number is its index in `pinned`. `gone` has numbers, in the order that they went.
data Model { pinned: List<Pinned> = [], gone: List<Int> = [] }

fn Model.present(self) -> List<Int> {
  List.filled_by(@pinned.size, number => number).filter(number => not @gone.has(number))
}

fn Model.defect_at(self, place: Place) -> Int? {
  @present().first_where(number => @pinned[number].place == place)
}

fn Model.last_given(self, tint: Tint) -> Int? {
  @pinned.find_last_where(defect => defect.tint == tint)
}

fn Model.next_tint(self) -> Tint {
  if @pinned.size < 16 { return @pinned.size }
  longest_gone = @gone.first_where(number => @last_given(@pinned[number].tint) == number)
  @pinned[longest_gone else panic("one of 16 tints is free")].tint
}

fn Model.pin(edit self, place: Place, hand: Hand) {
  if @defect_at(place) is some(number) {
    @pinned[number].twist = (@pinned[number].twist + hand.twist).clamp(-3, 3)
    if @pinned[number].twist == 0 { @gone.push(number) }
  } else if @present().size < 16 {
    @pinned.push(Pinned { place, twist: hand.twist, tint: @next_tint() })
  }
}

// `builders` has the number of the defect that built each cell, if its tint is still there.
data Trial { layout: Layout, face: Face, model: Model = Model {}, builders: List<Int?> }

fn Trial.new() -> Trial {
  var layout = Layout()
  layout.supply = 200
  face = Face.new(layout, Extent { columns: 40, rows: 36 })
  Trial { layout, face, builders: List.filled(40 * 36, none) }
}

fn Trial.perform(edit self, step: Step) {
  match step {
    :pin(place, hand) => {
      @layout.pin(spot_of(place), hand) catch _ {}
      @model.pin(place, hand)
    }
    :erase(place) => {
      @layout.erase(spot_of(place))
      if @model.defect_at(place) is some(number) { @model.gone.push(number) }
    }
    :move(from, to) => {
      @perform(:erase(from))
      @perform(:pin(to, :right))
    }
    :grow(ticks) => {
      @rearrange()
      @grow(ticks)
    }
  }

  expect @layout.defects.map(defect => (Int(defect.twist), defect.tint))
    == @model.present().map(number => (@model.pinned[number].twist, @model.pinned[number].tint))

  // The census is as old as the last growth, as it can be on the page.
  counted = census.combined(census.of_each_row(@face).items())
  expect @layout.defects.map(defect => Int(counted.held_by(defect, @layout, @face.layout)))
    == @model.present().map(number => @builders.count(builder => builder == number))
}

// Every atom stays, and so does the tint of any ground whose builder was the last to be given it.
fn Trial.rearrange(edit self) {
  before = @face.cells.cells.items().map(cell => cell.atoms)
  @face.rearrange(@layout)
  for k, cell in @face.cells.cells.items() {
    tint = @builders[k].map(number => @model.pinned[number].tint)
    is_kept = tint is some(kept) and @model.last_given(kept) == @builders[k]
    expect cell.atoms == before[k]
    expect cell.builder == if is_kept { tint } else { none }
  }
}

// A defect can't build anything until it has wound its first step, which takes over 20 ticks.
fn Trial.grow(edit self, ticks: Ticks) {
  for _ in 0..ticks { @face.grow(Grid.filled(1, 1, Vapor(200_000)), 4) }
  for number in @model.present() { @model.pinned[number].age += ticks }

  @builders = @face.cells.cells.items().map(cell => @model.last_given(try cell.builder))
  expect @builders.all(builder => builder is none or @model.pinned[builder else 0].age > 20)
}

test "ground only ever has the tint of the defect that built it" (steps: Steps) {
  set_time_limit(5m)
  var trial = Trial.new()
  for place in 0..15 { trial.perform(:pin(place, :right)) }
  for _ in 0..2 { trial.perform(:grow(30)) }
  expect Set.of(trial.builders).size >= 8

  for step in steps { trial.perform(step) }
  trial.perform(:grow(10))
}
