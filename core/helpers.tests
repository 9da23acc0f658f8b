import ./corners { Corners }
import ./form { Form, Operator }
import ./point { Point }
import ./range { Range }

pub fn between(low: Int, high: Int) -> Range { :between(Point.of(low, 1), Point.of(high, 1)) }

pub fn exactly(value: Int) -> Range { :exactly(Point.of(value, 1)) }

pub fn corners(left: Range, operator: Operator, right: Range) -> Corners {
  Corners.of(Form.of(operator), left, right) else panic("both ranges are known")
}
