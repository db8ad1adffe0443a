// Finds where a text that's put together from pieces could be cut back into them in two ways.
//
// It follows two readings of the same text side by side, a byte at a time. If they begin a piece
// together but don't end it together, then all is in doubt until they meet again.

// Each run of digits in `sample` stands for any digits. The other two are printed as they are.
pub data Form { before: Text = "", sample: Text = "", after: Text = "" }

// A piece is printed in one of its forms.
pub type Piece = List<Form>

// The positions from `start` up to `end`.
pub data Stretch { start: Size, end: Size }

// Returns stretches that are in order and don't overlap. If two texts are the same, then so is each
// of these, and each piece outside them.
pub fn doubtful_stretches(pieces: [Piece]) -> List<Stretch> {
  paths = Paths.of(pieces)
  var found = List<Stretch>(), seen = Set<(Spot, Spot)>()
  for start in 0..pieces.size {
    end = paths.last_meeting(start, edit seen)
    if end <= start + 1 { continue }
    if edit found.last() is some(last) and start < last.end {
      last.end = max(last.end, end)
    } else {
      found.push(Stretch { start, end })
    }
  }

  found
}

// Where a reading has got to: the start of a piece, or a step in one of its forms.
type Spot = piece(Size) | step(Size)

type Symbol = byte(u8) | digits

data Step { symbol: Symbol, next: Spot }

// `entries` says where each form of each piece begins.
data Paths { entries: List<List<Spot>> = [], steps: List<Step> = [] }

fn Paths.of(pieces: [Piece]) -> Paths {
  var paths = Paths {}
  for at, piece in pieces {
    var entries = List<Spot>()
    for form in piece {
      var next = Spot.piece(at + 1)
      for symbol in reverse form.symbols() {
        paths.steps.push(Step { symbol, next })
        next = :step(paths.steps.size - 1)
      }

      entries.push(next)
    }

    paths.entries.push(entries)
  }

  paths
}

fn Form.symbols(self) -> List<Symbol> {
  var symbols = @before.bytes.map(byte => Symbol.byte(byte))
  for byte in @sample.bytes {
    if not byte.is_digit() {
      symbols.push(:byte(byte))
    } else if symbols.last() is not some(:digits) {
      symbols.push(:digits)
    }
  }

  symbols + @after.bytes.map(byte => Symbol.byte(byte))
}

// Two readings begin this piece together. Returns the furthest piece that could be the next one
// that they begin together. What's in `seen` is skipped, since an earlier stretch covers it.
fn Paths.last_meeting(self, start: Size, edit seen: Set<(Spot, Spot)>) -> Size {
  var pending = @entries[start].flat_map(a => @entries[start].map(b => (a, b))), last = start
  while pending.pop() is some(pair) {
    match pair {
      (:piece(a), :piece(b)) if a == b => last = max(last, a)
      (:piece(a), :piece(b)) if a > b => pending.push((:piece(b), :piece(a)))
      (:piece(at), other) | (other, :piece(at)) => {
        if at == @entries.size or seen.has((:piece(at), other)) { continue }
        seen.add((:piece(at), other))
        for entry in @entries[at] { pending.push((entry, other)) }
      }
      (:step(a), :step(b)) => {
        (left, right) = (@steps[a], @steps[b])
        if not could_match(left.symbol, right.symbol) { continue }
        pending.push((left.next, right.next))
        if left.symbol is :digits { pending.push((:step(a), right.next)) }
        if right.symbol is :digits { pending.push((left.next, :step(b))) }
      }
    }
  }

  last
}

fn could_match(a: Symbol, b: Symbol) -> Bool {
  match (a, b) {
    (:byte(byte), :digits) | (:digits, :byte(byte)) => byte.is_digit()
    else => a == b
  }
}
