// Lemmas about squares, which show that a root has just one floor.
part of radical

pub proof fn Radical.is_the_floor(self, n: Int) {
  require @has_floor(n)
  claim @floor() == whole(n)

  @is_within_bound(n)
  @is_within_bound(n + 1)
  prove range_list(-@bound(), @bound())[n + @bound()] == n
  found = @floor().top
  prove @has_floor(found)
  if found != n { @stays_below(min(found, n) + 1, max(found, n)) }
}

proof fn Radical.is_within_bound(self, n: Int) {
  claim if n >= @bound() { @is_below(whole(n)) }
  claim if n <= -@bound() { not @is_below(whole(n)) }

  gap = whole(n).minus(@offset)
  reach = @square().abs().top + 1
  if n >= @bound() { signed_squares_keep_order(whole(reach - 1), gap) }
  if n <= -@bound() { signed_squares_keep_order(gap, whole(1 - reach)) }
}

proof fn Radical.stays_below(self, low: Int, high: Int) {
  require low <= high, @is_below(whole(low))
  claim @is_below(whole(high))

  if low < high {
    (near, far) = (whole(low).minus(@offset), whole(high).minus(@offset))
    rational.ratios_keep_order(
      low * @offset.bottom - @offset.top,
      @offset.bottom,
      high * @offset.bottom - @offset.top,
      @offset.bottom,
    )
    signed_squares_keep_order(near, far)
    rational.order_is_transitive(@square(), signed_square(near), signed_square(far))
  }
}

proof fn signed_squares_keep_order(x: Rational, y: Rational) {
  require x.is_below(y)
  claim signed_square(x).is_below(signed_square(y))

  whole_squares_keep_order(x.top * y.bottom, y.top * x.bottom)
  rational.ratios_keep_order(
    x.top * x.abs().top,
    x.bottom * x.bottom,
    y.top * y.abs().top,
    y.bottom * y.bottom,
  )
}

proof fn whole_squares_keep_order(low: Int, high: Int) {
  require low < high
  claim low * max(low, -low) < high * max(high, -high)
}

// The square of factor * sqrt(radicand), which isn't reduced.
pub spec fn Radical.plain_square(self) -> Rational {
  Rational {
    top: @factor.squared().top * @radicand.top,
    bottom: @factor.squared().bottom * @radicand.bottom,
  }
}

pub proof fn Radical.has_plain_square(self) {
  require @radicand.top > 0
  claim @square().abs().is_same_amount(@plain_square())

  size = signed_square(@factor).abs()
  between = Rational { top: size.top * @radicand.top, bottom: size.bottom * @radicand.bottom }
  rational.sameness_is_transitive(@square().abs(), between, @plain_square())
}
