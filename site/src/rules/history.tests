import ./lattice { Spot }
import ./layout { Hand }

// These are all in one row. Neighbors are within reach of each other, so many touches change
// nothing.
type RowPlace = Int where 0 <= it < 40
type RowPlaces = List<RowPlace> where it.size <= 5
type Touch = pin(RowPlace, Hand) | drop(RowPlaces) | erase(RowPlaces)

fn spot_of(place: RowPlace) -> Spot { Spot { x: 6 * place, y: 20 } }

fn History.perform(edit self, edit layout: Layout, touch: Touch) {
  @begin_touch()
  places: List<RowPlace> = match touch {
    :pin(place, _) => [place]
    :drop(path) | :erase(path) => path
  }

  for place in places {
    before = copy layout
    match touch {
      :pin(_, hand) => layout.pin(spot_of(place), hand) catch _ {}
      :drop(_) => layout.drop_speck(spot_of(place))
      :erase(_) => layout.erase(spot_of(place))
    }

    @note(before, layout)
  }
}

// A step that's none is an Undo. The model keeps every state that there has been, and counts how
// far back it may go.
test "Undo goes back through the last 20 touches that changed something" (steps: List<Touch?>) {
  var history = History(), layout = Layout(), left = 0
  var states = List.filled(1, (layout.defects, layout.specks))
  opening = List.filled_by(18, k => some(Touch.drop([2 * k])))
  for step in opening + steps + List.filled(21, none) {
    if step is some(touch) {
      history.perform(edit layout, touch)
      if states.last() != (layout.defects, layout.specks) {
        states.push((layout.defects, layout.specks))
        left = min(left + 1, 20)
      }
    } else {
      history.undo(edit layout)
      if left > 0 { _ = states.pop() }
      left = max(left - 1, 0)
    }

    expect states.last() == (layout.defects, layout.specks) and history.can_undo() == (left > 0)
  }
}
