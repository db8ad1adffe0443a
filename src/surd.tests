import ./ratio { Ratio }
import ./real { Irrational }

type Positive = Int where it > 0
type Step = add(Int, Positive) | multiply(Positive, Positive) | negate | flip

fn fraction(top: Int, bottom: Positive) -> Number {
  Number.of(top).divided_by(Number.of(bottom)) else panic("the bottom isn't zero")
}

test "a root is rounded as in the model, after any steps" (
  top: Positive,
  bottom: Positive,
  steps: [Step; 4],
) {
  radicand = fraction(top, bottom)
  if radicand.power(number.half()) is not none { return }

  var surd = Surd.root_of(radicand), model = Irrational.root(Ratio.of(top, bottom))
  for step in steps {
    (surd, model) = match step {
      :add(a, b) => (surd.plus(fraction(a, b)), Irrational.shifted(model, Ratio.of(a, b)))
      :multiply(a, b) => (surd.times(fraction(a, b)), Irrational.scaled(model, Ratio.of(a, b)))
      :negate => (surd.negated(), model.negated())
      :flip => (surd.reciprocal(), Irrational.flipped(model))
    }
  }

  expect surd.floor().fraction_text() == model.floor().written()
  expect surd.ceiling().fraction_text() == model.floor().plus(Ratio.of(1)).written()
  expect surd.nearest().fraction_text() == model.nearest().written()
}

test "a root that's a hair from a whole number or a half falls on the right side" {
  n = number.parse("7".repeat(each(1, 5, 9, 10, 20, 400))) else panic("it's a number")
  (one, square) = (Number.of(1), n.times(n))
  (under, over) = (Surd.root_of(square.minus(one)), Surd.root_of(square.plus(one)))
  expect under.is_below(n) and not over.is_below(n)
  expect under.floor() == n.minus(one) and over.ceiling() == n.plus(one)
  expect Surd.root_of(square.plus(n)).nearest() == n
  expect Surd.root_of(square.plus(n).plus(one)).nearest() == n.plus(one)
  expect over.plus(n.negated()).reciprocal().floor() == n.plus(n)
}
