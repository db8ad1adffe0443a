import random

// Each piece's forms have a | between them.
fn stretches(pieces: [Str]) -> List<(Int, Int)> {
  doubtful_stretches(pieces.map(piece => piece.split('|').map(sample => Form { sample })))
    .map(stretch => (Int(stretch.start), Int(stretch.end)))
}

test "pieces that could stand in for each other are in doubt" {
  expect stretches(["y", "|+2x", "|+2x", "=2"]) == [(1, 3)]
  expect stretches(["|+2", "|+2x", "|+2", "|+2x"]) == [(0, 4)]
  expect stretches(["|x", "|x", "|y", "|y"]) == [(0, 2), (2, 4)]
  expect stretches(["2", "", "2"]) == [(0, 3)]
}

test "pieces that can be told apart aren't" {
  expect stretches([]) == []
  expect stretches(["|+2xy", "|+2x", "|+2"]) == []
  expect stretches(["|+2", "+2x", "|+2"]) == []
  expect stretches(["|+2", "+2"]) == []
}

test "only a sample's digits stand for others" {
  power = each("x^1", "x^12")
  pieces: List<Piece> = ["x^1", power].map(after => [Form {}, Form { sample: "+2", after }])
  expect doubtful_stretches(pieces).is_empty() == (power == "x^12")
}

test "choices that give the same text agree on each stretch, and on each piece outside them" {
  texts = ["", "", "x", "y", "xy", "xx", "1", "x1", "1y"]
  var doubted = 0
  for seed in 0..400 {
    var rng = random.new(seed), pieces = List<Piece>(), choices: List<List<Text>> = [[]]
    for _ in 0..4 {
      var piece = List<Form>(), printed = List<Text>()
      for _ in 0..2 {
        text = texts[rng.below(texts.size)]
        is_sample = rng.chance(0.5)
        piece.push(if is_sample { Form { sample: text } } else { Form { after: text } })
        for digits in ["1", "11", "2"].first_items(if is_sample { 3 } else { 1 }) {
          printed.push_unique(text.replace("1", digits))
        }
      }

      pieces.push(piece)
      choices = choices.flat_map(start => printed.map(text => start + [text]))
    }

    found = doubtful_stretches(pieces)
    cuts = [1, 2, 3].filter(at => not found.any(stretch => stretch.start < at < stretch.end))
    var offsets_by_text = Map<Text, List<Int>>()
    for choice in choices {
      offsets = cuts.map(at => choice[..at].sum(text => text.size))
      expect offsets_by_text.get_or_insert(choice.join(""), offsets) == offsets
    }

    if not found.is_empty() { doubted += 1 }
  }

  expect 100 <= doubted <= 300
}
