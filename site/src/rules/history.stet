// The changes to the defects and specks that can be taken back.
import ./layout { Layout }

const max_changes = 20

// `befores` has the layout from before each change, oldest first. `is_open` says that the newest is
// from the tap or drag that's under way.
pub type History { befores: List<Layout> = [], is_open: Bool = false }
  claim @befores.size <= 20
  claim if @is_open { not @befores.is_empty() }

pub fn History.new() -> History {
  claim not result.can_undo()

  History {}
}

pub fn History.can_undo(self) -> Bool { not @befores.is_empty() }

// A tap or a drag begins. It only counts once it has changed something.
pub fn History.begin_touch(edit self) {
  claim not @is_open and identical(@befores, old @befores)

  @is_open = false
}

// The touch that's under way has made one layout into another.
pub fn History.note(edit self, before: Layout, after: Layout) {
  claim if old @is_open or (after.defects == before.defects and after.specks == before.specks) {
    identical(self, old self)
  } else {
    kept = if (old @befores).size == 20 { (old @befores)[1..] } else { (old @befores)[..] }
    @is_open and identical(@befores, kept + [before])
  }

  if @is_open or (after.defects == before.defects and after.specks == before.specks) { return }
  if @befores.size == max_changes { _ = @befores.remove(0) }
  @befores.push(before)
  @is_open = true
}

pub fn History.undo(edit self, edit layout: Layout) {
  claim if (old @befores).last() is some(before) {
    layout.defects == before.defects
      and layout.specks == before.specks
      and identical(@befores, (old @befores)[..(old @befores).size - 1])
  } else {
    identical(layout, old layout) and not @can_undo()
  }

  claim layout.supply == old layout.supply and layout.habit == old layout.habit
  claim not @is_open

  @is_open = false
  if @befores.pop() is some(before) { layout.restore(before) }
}

// ## What's proved

// The harm would be an Undo that took back part of a drag, or more than it. `dabs` has the layouts
// that a touch goes through, and `last` is any that the face has when Undo is pressed. This
// function is only for its proof.
pub fn undone_after(past: History, first: Layout, dabs: [Layout], last: Layout) -> Layout {
  claim if dabs.any(dab => not is_laid_like(dab, first)) { is_laid_like(result, first) }

  var history = copy past, before = copy first, undone = copy last
  history.begin_touch()
  for at, dab in dabs {
    invariant history.is_open == dabs[..at].any(seen => not is_laid_like(seen, first))
    invariant if not history.is_open { is_laid_like(before, first) }
    invariant if history.is_open {
      history.befores.last() is some(kept) and is_laid_like(kept, first)
    }

    history.note(before, dab)
    before = dab
  }

  history.undo(edit undone)
  undone
}

spec fn is_laid_like(a: Layout, b: Layout) -> Bool {
  a.defects == b.defects and a.specks == b.specks
}
