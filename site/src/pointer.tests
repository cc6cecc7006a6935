import shading { vec2 }

fn Pointer.drag_east(edit self, from: F32, to: F32) -> Stroke {
  stroke = @drag_to(vec2(from, 0), vec2(to, 0))
  @keep_drag(stroke)
  stroke
}

test "a drag keeps its start and goes on from where it had reached, until it's ended" {
  var pointer = Pointer()
  first = pointer.drag_east(10, 20)
  second = pointer.drag_east(25, 30)
  expect first.is_new() and first.is_drag() and not second.is_new()
  expect [second.start.x, second.from.x, second.to.x] == [10, 20, 30]

  pointer.end_drag()
  third = pointer.drag_east(35, 40)
  expect third.is_new() and [third.start.x, third.from.x, third.to.x] == [35, 35, 40]
}

test "a tap dabs once, and a drag dabs each cell once, however short its moves are" {
  var tap = Stroke.at(vec2(10, 0))
  expect tap.is_new() and not tap.is_drag() and tap.take_dabs() == [vec2(10, 0)]

  var pointer = Pointer(), dabbed = List<F32>()
  for to in [F32(10.25), 10.5, 11.25, 13.5, 13.75, 14.25] {
    var stroke = pointer.drag_to(vec2(10, 0), vec2(to, 0))
    dabbed += stroke.take_dabs().map(at => at.x.round())
    pointer.keep_drag(stroke)
  }

  expect dabbed == [10, 11, 12, 13, 14]
}
