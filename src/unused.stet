// Finds the rules that a fruit is too small for, which get a warning.
import ./grammar { Fork, Fruit }

// A rule that makes sense, but that its fruit is too small for.
pub data UnusedRule { line: Int, reason: Text }

pub fn rules_of(fruit: Fruit) -> List<UnusedRule> {
  largest = largest_pieces(fruit)
  var unused = List<UnusedRule>()
  for rule in fruit.rules {
    reason: Text = match largest.get(rule.piece) {
      none => "only unused rules lead to {rule.piece}"
      some(0) => "there's never enough food to share out {rule.piece}"
      some(most) if most <= rule.over =>
        "{rule.piece} has at most {most.with_noun("mouthful", "mouthfuls")}"
      else => continue
    }

    unused.push(UnusedRule { line: rule.line, reason })
  }

  unused
}

// The pieces that this much fruit leads to, each with a number of mouthfuls that it can't exceed.
// Shares are rounded up, so that a rule which some seed would use is never called unused.
fn largest_pieces(fruit: Fruit) -> Map<Text, Int> {
  var largest = Map<Text, Int>(), waiting = Heap<(Int, Text)>()
  waiting.push((fruit.mouthfuls, fruit.name), (a, b) => a > b)

  // No share is larger than what it's taken from, so a piece is first met at its largest.
  while waiting.pop((a, b) => a > b) is some((most, piece)) {
    if largest.has(piece) { continue }
    largest[piece] = most
    var mouthfuls = most
    while fruit.rule_for(piece, mouthfuls) is some(rule) {
      for fork in rule.forks() {
        for share in largest_shares(fork, mouthfuls) { waiting.push(share, (a, b) => a > b) }
      }

      mouthfuls = rule.over  // This is the most that gets past it, to the rules below.
    }
  }

  largest
}

// The most that each share can get from this much food or less, with its piece.
fn largest_shares(fork: Fork, mouthfuls: Int) -> List<(Int, Text)> {
  rest = fork.rest_of(mouthfuls) else return fork.grabs.map(grab => (0, grab.piece))
  whole = fork.whole_weight()
  fork.grabs.map(grab => {
    most: Int = match grab.amount {
      :weight(weight) => (rest * weight).ceil_div(whole)
      :fixed(size) => size
    }

    (most, grab.piece)
  })
}
