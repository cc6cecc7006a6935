import ../rules/fixtures { defect_at, grown_face }
import ../rules/layout { layout_with }

test "a mark sits where its step is halfway across the cell" {
  face = grown_face(layout_with(defects: [defect_at(2, 17, 1)]), 1)
  (top, bottom) = (Site.of_cell(30, 12), Site.of_cell(30, 24))
  walk = Loop.through([top, bottom]) else panic("it has corners")
  trail = Trail.new(walk)
  (strides, marks) = (trail.strides.items(), trail.marks_on(face).items())
  marked = List.filled_by(marks.size, k => k).filter(k => marks[k].climb != 0)
  expect marked.map(k => marks[k].climb) == [-1, 1]

  // The cell below the seam has grown a third of a layer, so the step is three quarters of the way
  // to it.
  along =
    marked.map(k => (marks[k].at.y - strides[k].from.y) / (strides[k].to.y - strides[k].from.y))
  expect (along[0] - 0.75).abs() < 0.01 and (along[1] - 0.25).abs() < 0.01
}
