import tasks
import ./helpers { answer_of, catalog_of }
import ./model { Sample }

test "the commonest answer and its share are the model's" {
  has_lets = each(false, true)
  for seed in 0..200 {
    sample = if has_lets { Sample.with_lets(seed) } else { Sample.new(seed) }
    answers = sample.usable().filter_map(values => sample.answer_to(values))
    found = find(catalog_of(sample.file()))
    expect (found is none) == (answers.size < 2)
    commonest = found else continue

    var counts = Map<Text, Int>()
    for answer in answers { counts.increment(answer.written()) }

    most = counts.values().max() else panic("there are answers")
    expect counts.get(commonest.answer.fraction_text()) == most
    expect commonest.hits * answers.size == most * commonest.tried and not commonest.is_estimate
    expect commonest.verdict()
      == if most * 2 > answers.size { :dominates } else { :does_not_dominate }
  }
}

test "beyond the limit, the share is estimated from usable versions alone" {
  catalog = catalog_of(
    "wording: \{a} \{b}\nblank a: 1..40\nblank b: 1..10\nanswer: gcd(a, b)\nrequire: mod(a, 2) = 1"
  )
  exact = find(catalog, Effort { exact_up_to: 200 })
  expect exact == Commonest { answer: Number.of(1), hits: 168, tried: 200, is_estimate: false }

  estimate =
    find(catalog, Effort { exact_up_to: 199, sample_size: 10_000 }) else panic("there are versions")
  expect estimate.is_estimate and estimate.answer == Number.of(1)
  expect estimate.tried == 10_000 and 8250 < estimate.hits < 8550
}

// Finds the commonest answer for a from 1 to 4,000, with only 4 MB to do it in.
fn found_in_little_memory(answer: Str) -> Commonest? {
  catalog = catalog_of("wording: \{a}\nblank a: 1..4000\nanswer: {answer}")
  tasks.isolated(limits: tasks.Limits { memory: 4 << 20 }, () => find(catalog))
}

test "the long answers of compound interest aren't all kept" {
  expect found_in_little_memory("a * (1 + 5/36500)^3650")?.hits == 1
}

test "answers of any length are told apart exactly, in little memory" {
  // The first ten values of a have one answer, and each later one has its own.
  answer = each("X * LONG", "X / LONG", "LONG / X", "X + 1 / LONG", "(-1)^X * floor(X / 2) * LONG")
    .replace("LONG", "2^50000")
  first = answer_of(answer.replace("X", "10"))
  found = found_in_little_memory(answer.replace("X", "max(a, 10)"))
  expect found?.hits == 10 and found?.answer == first
}

test "of answers that tie, the first is named" {
  expect found_in_little_memory("floor(abs(a - 2000.5))")?.answer == Number.of(1999)
  expect found_in_little_memory("ceil(a / 2)")?.answer == Number.of(1)
}
