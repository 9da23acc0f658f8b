fn Form.at(self, x: Point, y: Point) -> Point { @row(x, [y])[0] }

fn is_value(point: Point, top: Int, bottom: Int) -> Bool {
  point.is_finite() and point.gap_to(Point.of(top, bottom)).is_zero()
}

test "a new form is its operator" {
  (x, y) = (Point.of(3, 2), Point.of(5, 7))
  expect is_value(Form.of(:add).at(x, y), 31, 14)
  expect is_value(Form.of(:sub).at(x, y), 11, 14)
  expect is_value(Form.of(:mul).at(x, y), 15, 14)
  expect is_value(Form.of(:div).at(x, y), 21, 10)
}

test "moving a term in or out keeps the value" (form: Form, x: Point, y: Point, term: Integer) {
  expect form.with_left_term(term).at(x.after(term), y) == form.at(x, y)
  expect form.with_right_term(term).at(x, y.after(term)) == form.at(x, y)
  expect form.after(term).at(x, y) == form.at(x, y).after(term)
}
