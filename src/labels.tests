test "a wall's length is outside the room, and never upside down" {
  (left, right) = (vec2(0.0, 100.0), vec2(200.0, 100.0))
  expect wall_label("1 mm", left, right)?.text().contains("translate(100.0 117.0) rotate(0.0)")
    == true
  expect wall_label("1 mm", right, left)?.text().contains("translate(100.0 83.0) rotate(0.0)")
    == true
}
