fn distance(a: Spot, b: Spot) -> F64 { (a.x - b.x).hypot(a.y - b.y) }

test "nobody jumps or leaves the floor, however the calls overlap" (calls: List<(Call, u8)>) {
  var square = Square()
  for (call, pause) in calls.first_items(6) {
    square.begin(call)
    for _ in 0..40 + Int(pause) {
      before = square.poses()
      square.advance(0.005)
      for pose in before {
        expect distance(pose.spot, square.spot(pose.dancer)) < 0.08
        expect distance(pose.spot, Spot {}) < 1.6
      }
    }
  }
}

test "a star gathers everyone in the middle, and they go back out" {
  var square = Square()
  square.begin(:star)
  square.advance(figure_seconds / 2.0)
  expect square.poses().all(pose => distance(pose.spot, Spot {}) < 0.5)
  square.advance(figure_seconds)
  expect not square.is_moving()
  expect square.poses().all(pose => distance(pose.spot, Spot {}) > 1.0)
}

test "a circle moves each couple to the next one's place" {
  var square = Square()
  next_home = square.spot(2)
  square.begin(:circle)
  square.advance(2.0)
  expect distance(square.spot(0), next_home) < 1e-9
}

test "partners have changed sides halfway through a swing or a do-si-do" {
  for call in [Call.swing, Call.dosido] {
    var square = Square()
    expect square.spot(0).x > square.spot(1).x
    square.begin(call)
    square.advance(figure_seconds / 2.0)
    expect square.spot(0).x < square.spot(1).x
  }
}
