// Cuts the rule that the answer or a let is a fraction into checks that link few blanks.
part of split

data Plan { rule: Rule, roots: Roots, known: Known }

// What a part of the formula has to come to. A `nonzero_fraction` is already known not to be 0.
type Wanted = any_value | fraction | nonzero_fraction | assumed_fraction

// If the checks pass, this is true.
spec fn Wanted.is_met(self, formula: Formula, given: Given) -> Bool {
  formula.meaning(given) is some(amount) and (amount is :fraction(_) or self is :any_value)
}

// If this is true, no check rejects the combination.
spec fn Wanted.allows(self, formula: Formula, given: Given) -> Bool {
  formula.meaning(given) is some(amount) and match amount {
    :fraction(x) => x.top != 0 or self is not :nonzero_fraction
    :irrational(_) => self is :any_value | :assumed_fraction
  }
}

fn Wanted.check(self, take formula: Formula, rule: Rule) -> Check {
  Check {
    rule,
    condition: if self is :any_value { :has_value(formula) } else { :is_fraction(formula) },
    is_assumed: self is :assumed_fraction,
  }
}

// What's wanted of an operand that has to be a fraction. If it's never irrational, any value will
// do.
fn Wanted.fraction_from(self, operand: Formula) -> Wanted {
  if self is :assumed_fraction { return self }
  if may_be_irrational(operand) { :fraction } else { :any_value }
}

// `a/b + c/d` has a value if b isn't 0 and d isn't 0, which links none of the four.
fn add_value_checks(edit checks: List<Check>, formula: Formula, wanted: Wanted, plan: Plan) {
  claim every given: Given {
    if formula.has_its_names(given) and all_pass(checks, given) {
      all_pass(old checks, given) and wanted.is_met(formula, given)
    }
  } by {
    formula.parts_have_their_names(given)
  }

  claim every given: Given {
    if plan.known.allow(given)
        and none_rejects(old checks, given)
        and wanted.allows(formula, given) {
      none_rejects(checks, given)
    }
  }

  match formula {
    :constant(_) | :blank(_) | :let(_) | :answer => {}
    _ if wanted is :nonzero_fraction and formula is not :binary(:multiply | :divide, _, _) =>
      add_value_checks(edit checks, formula, :fraction, plan)
    :unary(:floor | :ceil | :round, inner) if wanted is :fraction =>
      add_value_checks(edit checks, inner, :any_value, plan)
    :unary(_, inner) => add_value_checks(edit checks, inner, wanted, plan)
    :binary(operation, left, right)
      if sides_interact(operation, left, right, wanted, plan.known) => match plan.roots {
        :assume_fractions => add_value_checks(edit checks, formula, :assumed_fraction, plan)
        :link_blanks => checks.push(wanted.check(copy formula, plan.rule))
      }
    :binary(:multiply, left, right) => {
      add_value_checks(edit checks, left, wanted.beside(:multiply, right, plan.known), plan)
      add_value_checks(edit checks, right, wanted, plan)
    }
    :binary(:divide, left, right) => {
      add_value_checks(edit checks, left, wanted.beside(:divide, right, plan.known), plan)
      checks.push(wanted.divisor_check(right, plan.rule))
    }
    :binary(:mod, left, right) => {
      add_value_checks(edit checks, left, wanted.fraction_from(left), plan)
      checks.push(wanted.fraction_from(right).divisor_check(right, plan.rule))
    }
    :binary(:power, base, :constant(times)) if times.to_int() is some(n) and n > 0 =>
      add_value_checks(edit checks, base, wanted.fraction_from(base), plan)
    :binary(:power, _, _) => checks.push(wanted.check(copy formula, plan.rule))
    :binary(:add | :subtract, left, right) => {
      add_value_checks(edit checks, left, wanted, plan)
      add_value_checks(edit checks, right, wanted, plan)
    }
    :binary(:gcd | :lcm | :min | :max, left, right) => {
      add_value_checks(edit checks, left, wanted.fraction_from(left), plan)
      add_value_checks(edit checks, right, wanted.fraction_from(right), plan)
    }
  }
}

// Checks that the divisor is what's wanted, and isn't 0.
fn Wanted.divisor_check(self, divisor: Formula, rule: Rule) -> Check {
  claim every given: Given {
    is_zero = divisor.as_fraction(given)?.top == 0
    result.condition.is_true(given) == (@is_met(divisor, given) and not is_zero)
      and result.rejects(given) == (is_zero or not @allows(divisor, given))
  }

  if may_be_irrational(divisor) {
    return @check(:binary(:divide, :constant(Number.of(1)), divisor), rule)
  }

  Check { rule, condition: :compare(:unequal, divisor, :constant(Number.of(0))) }
}

// Whether an irrational value on one side may be allowed or not, depending on the other side: two
// of them have no value, and a 0 turns one into a fraction. The right side is asked first, since
// it's the short one in a long row of operators.
fn sides_interact(
  operation: Binary,
  left: Formula,
  right: Formula,
  wanted: Wanted,
  known: Known,
) -> Bool {
  match (wanted, operation) {
    (:any_value, :add | :subtract | :multiply | :divide) =>
      may_be_irrational(right) and may_be_irrational(left)
    (:fraction, :multiply) => (may_be_irrational(right) and signs.of_formula(left, known).zero)
      or (signs.of_formula(right, known).zero and may_be_irrational(left))
    (:fraction, :divide) => may_be_irrational(right) and signs.of_formula(left, known).zero
    else => false
  }
}

// What's wanted of a left side that doesn't interact with `right`. This keeps what `sides_interact`
// found out about it, so that a long product isn't gone through again for each of its factors.
fn Wanted.beside(self, operation: Binary, right: Formula, known: Known) -> Wanted {
  if self is not :fraction { return self }
  if may_be_irrational(right) { return :nonzero_fraction }
  if operation is :multiply and signs.of_formula(right, known).zero { :any_value } else { self }
}

fn may_be_irrational(formula: Formula) -> Bool {
  claim every given: Given { result or formula.meaning(given) is not some(:irrational(_)) }

  match formula {
    :constant(_) | :blank(_) | :let(_) | :answer | :unary(:floor | :ceil | :round, _) => false
    :unary(:negate | :abs, inner) => may_be_irrational(inner)
    :binary(:add | :subtract | :multiply | :divide, left, right) =>
      may_be_irrational(right) or may_be_irrational(left)
    :binary(:power, _, :constant(exponent)) => exponent.compare(number.half()) == 0
    :binary(:power, _, _) => true
    :binary(:mod | :gcd | :lcm | :min | :max, _, _) => false
  }
}
