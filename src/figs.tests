// Figs and their rules, for the tests of reading rules, refusing them and warning of them.
import random
import ./grammar { Amount, Fruit, Move }
import ./notation { parse }
import ./samples
import ./shares { share_out }

pub const fig = "fruit fig 12 violet round\n"

pub fn refusal(source: Str) -> Text {
  _ = parse(source) catch e { return "{e.line}: {e.problem}" }
  "accepted"
}

// The lines of the rules that some seed uses, found by making every move.
pub fn lines_used(fruit: Fruit) -> Set<Int> {
  var lines = Set<Int>(), seen = Set<(Text, Size)>()
  var waiting: List<(Text, Size)> = [(fruit.name, fruit.mouthfuls)]
  while waiting.pop() is some((piece, mouthfuls)) {
    if seen.has((piece, mouthfuls)) { continue }
    seen.add((piece, mouthfuls))
    rule = fruit.rules.first_where(it => it.piece == piece and mouthfuls > it.over) else continue
    lines.add(rule.line)
    for move in rule.moves {
      fork = move.fork else continue
      portions = share_out(fork, mouthfuls)
      if portions.size < 2 { continue }
      for portion in portions { waiting.push((portion.piece, portion.mouthfuls)) }
    }
  }

  lines
}

pub fn written(fruit: Fruit) -> Text {
  var source = "fruit {fruit.name} {fruit.mouthfuls} {fruit.chalk.name} {fruit.shape.name}"
  for rule in fruit.rules {
    over: Text = if rule.over > 0 { " over {rule.over}" } else { "" }
    source.add("\n{rule.piece}{over} -> {rule.moves.map(move => written_move(move)).join(" | ")}")
  }

  source
}

fn written_move(move: Move) -> Text {
  zigzag: Text = if move.handoffs > 0 { "zigzag {move.handoffs} " } else { "" }
  fork = move.fork else return zigzag + "eat"
  grabs = fork.grabs.map(grab => "{grab.copies}*{grab.piece}{written_amount(grab.amount)}")
  "{zigzag}{fork.gesture.name} {grabs.join(" ")}"
}

fn written_amount(amount: Amount) -> Text {
  match amount {
    :weight(weight) => ":{weight}"
    :fixed(size) => "={size}"
  }
}

pub fn any_fig(has_fixed: Bool, edit rng: random.Rng) -> Fruit {
  var fruit = samples.any_fruit("fig", 200, edit rng)
  if has_fixed { samples.fix_some_shares(edit fruit, edit rng) }
  fruit
}

pub fn add_copies(edit fruit: Fruit, edit rng: random.Rng) {
  for edit rule in fruit.rules {
    for edit move in rule.moves {
      edit fork = move.fork else continue
      for edit grab in fork.grabs { grab.copies = [1, 1, 2, 5, 1000][rng.below(5)] }
    }
  }
}
