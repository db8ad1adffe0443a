// Why a blank's values rise.
part of blank

proof fn run_rises(run: Run, index: Int) {
  claim run.exact(index).is_below(run.exact(index + 1))

  step = run.step.exact()
  rational.ratios_keep_order(step.top * index, step.bottom, step.top * (index + 1), step.bottom)
  rational.sums_keep_order(
    run.first.exact(),
    step.times(rational.whole(index)),
    step.times(rational.whole(index + 1)),
  )
}

proof fn run_starts_at_first(run: Run) { claim run.exact(0).is_same_amount(run.first.exact()) }

proof fn next_is_higher(runs: [Run], index: Int) {
  require are_rising(runs), 0 <= index < runs.sum(run => run.size) - 1
  claim value_in(runs, index).is_below(value_in(runs, index + 1))
  decreases runs.size

  run = runs[0]
  if index + 1 < run.size {
    run_rises(run, index)
  } else if index + 1 == run.size {
    run_starts_at_first(runs[1])
    rational.order_is_transitive(run.exact(index), runs[1].first.exact(), runs[1].exact(0))
  } else {
    next_is_higher(runs[1..], index - run.size)
  }
}

proof fn runs_rise(runs: [Run], low: Int, high: Int) {
  require are_rising(runs), 0 <= low < high < runs.sum(run => run.size)
  claim value_in(runs, low).is_below(value_in(runs, high))
  decreases high

  next_is_higher(runs, high - 1)
  if low < high - 1 { runs_rise(runs, low, high - 1) }
}
