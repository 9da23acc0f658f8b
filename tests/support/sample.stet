// A number beside a model of it, so that a test can put both through the same operations.
import confrac { Number }
import ./fraction { Fraction }

// The tests have their own, so that they share no code with the package.
pub type Operator = add | sub | mul | div

// Returns the schoolbook result, or none for a division by zero.
pub fn Operator.apply(self, x: Fraction, y: Fraction) -> Fraction? {
  match self {
    :add => x.add(y)
    :sub => x.sub(y)
    :mul => x.mul(y)
    :div => x.mul(try y.inverse())
  }
}

pub trait Model { combine(self, operator: Operator, other: Self) -> Self }

pub data Sample<M> { number: Number, model: M }

pub fn combine<M: Model + Owned>(
  take a: Sample<M>,
  operator: Operator,
  take b: Sample<M>,
) -> Sample<M> {
  model = a.model.combine(operator, b.model)
  number = match operator {
    :add => a.number.add(b.number)
    :sub => a.number.sub(b.number)
    :mul => a.number.mul(b.number)
    :div => a.number.div(b.number)
  }

  Sample { number, model }
}
