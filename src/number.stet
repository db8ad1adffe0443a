// Exact fractions of any size.
import big { Integer, Nat }
import sha256 { Sha256 }
import xxh
import ./divisors { gcd_of }
import ./rational { Rational }
import ./roots

// Small enough that a sum of two products fits in an Int.
const max_small = 2_147_483_647

type SmallTop = Int where -max_small <= it <= max_small
type SmallBottom = Int where 1 <= it <= max_small
data Fraction { top: Integer, bottom: Integer }

type Form = small(SmallTop, SmallBottom) | large(Box<Fraction>)

pub type Number { form: Form }
  // It's in lowest terms, has a positive bottom, and is `small` whenever it fits.
  claim @form.bottom() > 0 and gcd_of(@form.top(), @form.bottom()) == 1
  claim if -max_small <= @form.top() <= max_small and @form.bottom() <= max_small {
    @form is :small(_, _)
  }

spec fn Form.top(self) -> Int {
  match self {
    :small(top, _) => top
    :large(fraction) => fraction.top.value()
  }
}

spec fn Form.bottom(self) -> Int {
  match self {
    :small(_, bottom) => bottom
    :large(fraction) => fraction.bottom.value()
  }
}

spec fn Number.top(self) -> Int { @form.top() }

spec fn Number.bottom(self) -> Int { @form.bottom() }

// The fraction that the number stands for.
pub spec fn Number.exact(self) -> Rational { Rational { top: @top(), bottom: @bottom() } }

pub spec fn all_exact(numbers: [Number]) -> [Rational] { numbers.map(each => each.exact()) }

// Each value has one form, so `==` compares values, however they were worked out.
pub proof fn Number.equals_by_value(self, other: Number) {
  claim (self == other) == @exact().is_same_amount(other.exact())

  if @exact().is_same_amount(other.exact()) {
    divisors.lowest_terms_are_unique(@top(), @bottom(), other.top(), other.bottom())
    if @form is :large(x) and other.form is :large(y) {
      x.top.equals_by_value(y.top)
      x.bottom.equals_by_value(y.bottom)
    }
  }
}

pub inline fn Number.of(whole: Int) -> Number {
  claim result.exact() == rational.whole(whole)

  if SmallTop.of(whole) is some(top) { return Number { form: :small(top, 1) } }
  of_integer(Integer.from_int(whole))
}

pub fn half() -> Number {
  claim result.exact() == rational.half()

  Number { form: :small(1, 2) }
}

fn of_integer(take whole: Integer) -> Number {
  claim result.exact() == rational.whole(whole.value())

  of_lowest_terms(whole, Integer.from_int(1))
}

fn of_lowest_terms(take top: Integer, take bottom: Integer) -> Number {
  proved require bottom.value() > 0 and gcd_of(top.value(), bottom.value()) == 1
  claim result.top() == top.value() and result.bottom() == bottom.value()

  if top.to_int() is some(a) and bottom.to_int() is some(b) {
    if SmallTop.of(a) is some(small_top) and SmallBottom.of(b) is some(small_bottom) {
      return Number { form: :small(small_top, small_bottom) }
    }
  }

  Number { form: :large(Box.of(Fraction { top, bottom })) }
}

// Two numbers, with their greatest common divisor taken out.
data Canceled { top: Integer, bottom: Integer, common: Integer }

fn canceled(take top: Integer, take bottom: Integer) -> Canceled {
  require bottom.sign() > 0
  claim result.top.value() * result.common.value() == top.value()
  claim result.bottom.value() * result.common.value() == bottom.value()
  claim result.bottom.value() > 0 and result.common.value() > 0
  claim gcd_of(result.top.value(), result.bottom.value()) == 1

  common = divisors.of_integers(top, bottom).to_integer()
  if common.to_int() == 1 { return Canceled { top, bottom, common } }

  proof divisors.divides_both(top.value(), bottom.value())
  (a, b) = (exact_quotient(top, common), exact_quotient(bottom, common))
  proof divisors.coprime_after_dividing(
    top.value(),
    bottom.value(),
    common.value(),
    a.value(),
    b.value(),
  )
  Canceled { top: a, bottom: b, common }
}

fn reduced(take top: Integer, take bottom: Integer) -> Number {
  require bottom.sign() > 0
  claim result.exact() == rational.ratio(top.value(), bottom.value()) by {
    rational.ratio_is_unique(result.exact(), top.value(), bottom.value())
  }

  lowest = canceled(top, bottom)
  of_lowest_terms(lowest.top, lowest.bottom)
}

inline fn reduced_ints(top: Int, bottom: Int) -> Number {
  require top > Int.min_value(), bottom > 0
  claim result.exact() == rational.ratio(top, bottom)

  if bottom == 1 { return Number.of(top) }
  common = divisors.of_ints(top, bottom)
  if SmallTop.of(top / common) is some(a) and SmallBottom.of(bottom / common) is some(b) {
    proof divisors.coprime_after_dividing(top, bottom, common, a, b)
    return Number { form: :small(a, b) }
  }

  reduced(Integer.from_int(top), Integer.from_int(bottom))
}

fn quotient(top: Integer, bottom: Integer, rounding: Round) -> Integer {
  top.div_rounded(bottom, rounding) else panic("the divisor isn't zero")
}

fn exact_quotient(top: Integer, bottom: Integer) -> Integer {
  proved require bottom.value() != 0 and top.value() % bottom.magnitude.value() == 0
  claim result.value() * bottom.value() == top.value()

  quotient(top, bottom, :down)
}

fn Number.fraction(self) -> Fraction {
  claim result.top.value() == @top() and result.bottom.value() == @bottom()

  match @form {
    :small(a, b) => Fraction { top: Integer.from_int(a), bottom: Integer.from_int(b) }
    :large(fraction) => fraction.value
  }
}

// Reads digits with an optional decimal point between them, such as "12" or "0.25".
pub fn parse(text: Str) -> Number? {
  (whole, after_point) = text.cut('.')
  places = after_point else ""
  if whole.is_empty() or text.ends_with(".") { return none }
  digits = try Nat.parse_decimal("{whole}{places}", text.size)
  reduced(digits.to_integer(), Integer.from_int(10).pow(places.size))
}

pub fn Number.is_zero(self) -> Bool {
  claim result == (@exact().top == 0)

  @form is :small(0, _)
}

pub fn Number.is_whole(self) -> Bool {
  claim result == @exact().is_whole(), result == (@exact().bottom == 1)

  proof if @exact().is_whole() {
    divisors.lowest_bottom_is_least(@top(), @bottom(), @top() / @bottom(), 1)
  }

  match @form {
    :small(_, bottom) => bottom == 1
    :large(fraction) => fraction.bottom.to_int() == 1
  }
}

// Returns none unless the number is whole and fits.
pub fn Number.to_int(self) -> Int? {
  claim if result is some(whole) { @exact() == rational.whole(whole) }

  if @is_whole() { @fraction().top.to_int() } else { none }
}

// Returns -1, 0 or 1, as this number is less than, equal to or greater than `other`.
pub fn Number.compare(self, other: Number) -> Int {
  claim result == Int(other.exact().is_below(@exact())) - Int(@exact().is_below(other.exact()))

  if @form is :small(a, b) and other.form is :small(c, d) { return (a * d - c * b).sign() }
  (x, y) = (@fraction(), other.fraction())
  x.top.mul(y.bottom).compare(y.top.mul(x.bottom))
}

pub fn Number.negated(self) -> Number {
  claim result.exact() == @exact().negated()

  proof divisors.signs_are_ignored(@top(), @bottom())
  match @form {
    :small(top, bottom) => Number { form: :small(-top, bottom) }
    :large(fraction) => of_lowest_terms(fraction.top.neg(), fraction.bottom)
  }
}

pub fn Number.plus(self, other: Number) -> Number {
  claim result.exact() == @exact().plus(other.exact())

  if @form is :small(a, b) and other.form is :small(c, d) {
    return reduced_ints(a * d + c * b, b * d)
  }

  (x, y) = (@fraction(), other.fraction())

  // Only a factor that the bottoms share can cancel. A gcd is slow if both its numbers are long, as
  // the sum's top and bottom would be.
  bottoms = canceled(x.bottom, y.bottom)
  (b, d) = (bottoms.top, bottoms.bottom)
  spec shared = bottoms.common.value()
  sum = canceled(x.top.mul(d).add(y.top.mul(b)), bottoms.common)
  proof divisors.sum_is_in_lowest_terms(
    @top(),
    b.value(),
    other.top(),
    d.value(),
    shared,
    sum.top.value(),
    sum.bottom.value(),
    sum.common.value(),
  )
  total = of_lowest_terms(sum.top, b.mul(d).mul(sum.bottom))
  proof rational.ratio_is_unique(
    total.exact(),
    @top() * other.bottom() + other.top() * @bottom(),
    @bottom() * other.bottom(),
  )
  total
}

pub fn Number.minus(self, other: Number) -> Number {
  claim result.exact() == @exact().minus(other.exact())

  @plus(other.negated())
}

pub fn Number.times(self, other: Number) -> Number {
  claim result.exact() == @exact().times(other.exact())

  if @form is :small(a, b) and other.form is :small(c, d) { return reduced_ints(a * c, b * d) }
  (x, y) = (@fraction(), other.fraction())

  // Canceling before multiplying keeps the gcds quick, as long as one of the fractions is short.
  (p, q) = (canceled(x.top, y.bottom), canceled(y.top, x.bottom))
  proof divisors.product_is_in_lowest_terms(
    p.top.value(),
    q.bottom.value(),
    q.top.value(),
    p.bottom.value(),
    p.common.value(),
    q.common.value(),
  )
  product = of_lowest_terms(p.top.mul(q.top), p.bottom.mul(q.bottom))
  proof rational.ratio_is_unique(product.exact(), @top() * other.top(), @bottom() * other.bottom())
  product
}

pub fn Number.divided_by(self, other: Number) -> Number? {
  claim (result is none) == other.is_zero()
  claim result?.exact() == @exact().over(other.exact())

  if other.is_zero() { return none }
  if @form is :small(a, b) and other.form is :small(c, d) {
    proof rational.ratio_is_unique(rational.ratio(-a * d, -b * c), a * d, b * c)
    return if c > 0 { reduced_ints(a * d, b * c) } else { reduced_ints(-a * d, -b * c) }
  }

  y = other.fraction()
  proof divisors.order_is_ignored(other.top(), other.bottom())
  proof divisors.signs_are_ignored(other.bottom(), other.top())
  flipped = of_lowest_terms(
    Integer.from_sign_and_magnitude(y.top.negative, y.bottom.magnitude),
    y.top.magnitude.to_integer(),
  )
  proof rational.ratio_is_unique(
    @exact().times(flipped.exact()),
    @top() * other.bottom(),
    @bottom() * other.top(),
  )
  @times(flipped)
}

pub fn Number.abs(self) -> Number {
  claim result.exact() == @exact().abs()

  if @compare(Number.of(0)) < 0 { @negated() } else { self }
}

pub fn Number.rounded(self, rounding: Round) -> Number {
  claim result.exact() == @exact().rounded(rounding)

  if @form is :small(top, bottom) {
    return Number.of(top.mul_div(1, bottom, rounding) else panic("a small quotient fits"))
  }

  fraction = @fraction()
  of_integer(quotient(fraction.top, fraction.bottom, rounding))
}

// The remainder, which has the sign of `other`. Returns none if that's zero.
pub fn Number.modulo(self, other: Number) -> Number? {
  claim result?.exact() == @exact().modulo(other.exact())

  times = try @divided_by(other)
  @minus(other.times(times.rounded(:floor)))
}

// The largest number of which both are whole multiples, or 0 if both are 0.
pub fn Number.gcd(self, other: Number) -> Number {
  claim result.exact() == @exact().gcd(other.exact())

  if @form is :small(a, b) and other.form is :small(c, d) {
    return reduced_ints(divisors.of_ints(a * d, c * b), b * d)
  }

  (x, y) = (@fraction(), other.fraction())
  common = divisors.of_integers(x.top.mul(y.bottom), y.top.mul(x.bottom))
  reduced(common.to_integer(), x.bottom.mul(y.bottom))
}

// The smallest positive number that's a whole multiple of both, or 0 if either is 0.
pub fn Number.lcm(self, other: Number) -> Number {
  claim result.exact() == @exact().lcm(other.exact())

  if @is_zero() { return self }
  @times(other).abs().divided_by(@gcd(other)) else panic("only gcd(0, 0) is 0")
}

// A few characters, such as 9^9^9, can ask for more digits than there's time or memory for.
const max_power_bits = 1_000_000

pub type PowerTooLarge {}

// Returns none if the power isn't a fraction, as with 2^(1/2), or is undefined, as with 0^-1 and
// 0^0.
pub fn Number.power(self, exponent: Number) -> Number? {
  claim if succeeds { result?.exact() == @exact().power(exponent.exact()) }

  if exponent.form is :small(times, degree) and @form is :small(top, bottom) {
    if degree == 1 and times > 0 and top.checked_pow(times) is some(a) and a > Int.min_value() {
      proof rational.whole_power(@exact(), times)
      if bottom.checked_pow(times) is some(b) { return reduced_ints(a, b) }
    }

    if times == 1 and degree == 2 { return small_square_root(top, bottom) }
  }

  @large_power(exponent)
}

fn small_square_root(top: Int, bottom: Int) -> Number? {
  proved require bottom > 0 and gcd_of(top, bottom) == 1
  claim result?.exact() == Rational { top, bottom }.power(Rational { top: 1, bottom: 2 })

  if top < 0 { return none }
  (a, b) = (try roots.exact_square_root(top), try roots.exact_square_root(bottom))
  proof divisors.coprime_powers(a, b, 2, 1)
  proof if top == 0 { rational.ratio_is_unique(Rational { top, bottom }, a, b) }
  reduced_ints(a, b)
}

// If `power` finds no square root, then no fraction is one.
pub proof fn Number.has_no_root(self, top: Int, bottom: Int) {
  require @exact().has_irrational_root(), bottom != 0
  claim top * top * @exact().bottom != @exact().top * bottom * bottom

  if top * top * @bottom() == @top() * bottom * bottom {
    given = Rational { top: max(top, -top), bottom: max(bottom, -bottom) }
    root = rational.ratio(given.top, given.bottom)
    rational.same_amounts_have_same_squares(root, given)  // Reduced, it would still be a root.
    rational.sameness_is_transitive(@exact(), given.squared(), root.squared())
    divisors.coprime_powers(root.top, root.bottom, 1, 2)
    divisors.lowest_terms_are_unique(
      @top(),
      @bottom(),
      root.top * root.top,
      root.bottom * root.bottom,
    )
    roots.is_the_root(@top(), 2, root.top)
    roots.is_the_root(@bottom(), 2, root.bottom)
  }
}

// Returns the whole part of the square root of this number's size. That isn't proved.
pub fn Number.rough_square_root(self) -> Number {
  claim result.exact().bottom == 1

  if @form is :small(top, bottom) { return Number.of((top.abs() / bottom).isqrt()) }
  of_integer(@rounded(:down).fraction().top.magnitude.sqrt().to_integer())
}

fn Number.large_power(self, exponent: Number) -> Number? {
  claim if succeeds { result?.exact() == @exact().power(exponent.exact()) }

  (base, by) = (@fraction(), exponent.fraction())
  if @is_zero() {
    return if by.top.sign() > 0 { self } else { none }
  }

  if base.top.negative and not by.bottom.magnitude.is_odd() { return none }

  top_root = try roots.exact_root(base.top.magnitude, by.bottom.magnitude)
  bottom_root = try roots.exact_root(base.bottom.magnitude, by.bottom.magnitude)
  (a, b) = (raised(top_root, by.top.magnitude), raised(bottom_root, by.top.magnitude))
  (top, bottom) = if by.top.negative { (b, a) } else { (a, b) }
  is_negative = base.top.negative and by.top.magnitude.is_odd()
  proof divisors.signs_are_ignored(@top(), @bottom())
  proof divisors.coprime_powers(
    top_root.value(),
    bottom_root.value(),
    by.bottom.value(),
    by.top.magnitude.value(),
  )
  of_lowest_terms(Integer.from_sign_and_magnitude(is_negative, top), bottom.to_integer())
}

fn raised(base: Nat, exponent: Nat) -> Nat {
  proved require base.value() > 0
  claim if succeeds { result.value() == big.power(base.value(), exponent.value()) }

  proof roots.power_of_one(exponent.value())

  if base.bit_length() <= 1 { return base }
  times = exponent.to_u64() else fail PowerTooLarge {}
  if times > u64(max_power_bits / (base.bit_length() - 1)) { fail PowerTooLarge {} }
  base.pow(Int(times))
}

// Tells numbers apart in a fixed amount of memory.
pub type Fingerprint = small(SmallTop, SmallBottom) | digest([u8; 32])

pub fn Number.fingerprint(self) -> Fingerprint {
  match @form {
    :small(top, bottom) => :small(top, bottom)
    :large(fraction) => {
      var hash = Sha256.new()
      hash.add("{fraction.top.sign()} {fraction.top.magnitude.limbs.size} ")
      for limb in fraction.top.magnitude.limbs { hash.add(limb.le_bytes()) }
      for limb in fraction.bottom.magnitude.limbs { hash.add(limb.le_bytes()) }
      :digest(hash.digest())
    }
  }
}

// Equal numbers have equal hashes, and others seldom do.
pub fn Number.hash(self) -> u64 {
  match @fingerprint() {
    :small(top, bottom) => u64.wrap(top * (max_small + 1) + bottom)
    :digest(digest) => xxh.xxh64(digest)
  }
}

// Returns "7" or "-15/2".
pub fn Number.fraction_text(self) -> Text {
  fraction = @fraction()
  if @is_whole() { "{fraction.top}" } else { "{fraction.top}/{fraction.bottom}" }
}

// Returns the number with exactly this many decimal places, or none if it needs more.
pub fn Number.decimal_text(self, places: Size) -> Text? {
  scaled = @times(of_integer(Integer.from_int(10).pow(places)))
  if not scaled.is_whole() { return none }
  top = scaled.fraction().top
  sign = if top.negative { "-" } else { "" }
  digits = top.magnitude.decimal().pad_start(places + 1, '0')
  point = digits.size - places
  if places == 0 { "{sign}{digits}" } else { "{sign}{digits[..point]}.{digits[point..]}" }
}
