import random
import ./figs { add_copies, any_fig, fig, lines_used, written }
import ./notation { house_fruits, parse }

// Says which of a fig's rules it's too small for, and why. The first of them is on line 2.
fn warnings(rules: Str) -> Text {
  rules_of(parse(fig + rules)[0]).map(rule => "{rule.line}: {rule.reason}").join("; ")
}

test "a rule for more food than its piece ever has is accepted, and called unused" {
  expect warnings("fig over 12 -> eat") == "2: fig has at most 12 mouthfuls"
  expect warnings("fig over 11 -> eat") == ""
  expect warnings("fig -> fan 5*bit\nbit over 3 -> eat") == "3: bit has at most 3 mouthfuls"
  expect warnings("fig -> fan 5*bit\nbit over 2 -> eat") == ""
  expect warnings("fig -> fan 6*bit | split bit bit:3\nbit over 8 -> eat") == ""
  expect warnings("fig over 6 -> split 2*fig\nfig -> split 2*bit\nbit over 3 -> eat")
    == "4: bit has at most 3 mouthfuls"
}

test "a rule for a piece that only unused rules lead to is accepted, and called unused" {
  expect warnings("b -> eat\nfig over 12 -> split 2*a\na -> fan a b")
    == "2: only unused rules lead to b; 3: fig has at most 12 mouthfuls; "
      + "4: only unused rules lead to a"
  expect warnings("fig over 12 -> split 2*a\nfig -> fan 3*a\na -> eat")
    == "2: fig has at most 12 mouthfuls"

  // No fig has a bit this large, since one of more than 12 is eaten whole.
  expect warnings("fig over 12 -> eat\nfig -> fan 2*bit\nbit over 6 -> fan 2*pip\npip -> eat")
    .ends_with("4: bit has at most 6 mouthfuls; 5: only unused rules lead to pip")
}

test "a rule that the exact amounts merely skip isn't called unused" {
  expect warnings("fig over 8 -> eat\nfig -> eat") == ""
}

test "a fixed share's piece has just its size, and the other pieces have only the rest" {
  rules = "fig -> split 2*bit:9 stone=7\n"
  expect warnings(rules + "stone over 6 -> eat\nbit over 2 -> eat") == ""
  expect warnings(rules + "stone over 7 -> eat\nbit over 3 -> eat")
    == "3: stone has at most 7 mouthfuls; 4: bit has at most 3 mouthfuls"
}

test "a piece that there's never enough food for is accepted, and its rules are called unused" {
  pieces = "\nbit -> eat\npip -> eat"
  never_enough = "there's never enough food to share out"
  expect warnings("fig -> fan bit 4*pip=3" + pieces) == "3: {never_enough} bit"
  expect warnings("fig -> fan bit pip=13" + pieces)
    == "3: {never_enough} bit; 4: {never_enough} pip"
  expect warnings("fig -> fan bit pip=13 | fan bit pip=11" + pieces) == ""
}

test "the house's fruits use all of their rules" {
  expect house_fruits().all(fruit => rules_of(fruit).is_empty())
}

// The lines of the rules that would be used if every share were rounded up, and if a piece could
// also be any smaller, so that no rule is skipped.
fn lines_in_reach(fruit: Fruit) -> Set<Int> {
  var lines = Set<Int>(), seen = Set<(Text, Int)>()
  var waiting: List<(Text, Int)> = [(fruit.name, fruit.mouthfuls)]
  while waiting.pop() is some((piece, mouthfuls)) {
    if mouthfuls == 0 or seen.has((piece, mouthfuls)) { continue }
    seen.add((piece, mouthfuls))
    waiting.push((piece, mouthfuls - 1))
    rule = fruit.rules.first_where(it => it.piece == piece and mouthfuls > it.over) else continue
    lines.add(rule.line)
    for move in rule.moves {
      fork = move.fork else continue
      var whole = 0, rest = mouthfuls
      for grab in fork.grabs {
        match grab.amount {
          :weight(weight) => whole += grab.copies * weight
          :fixed(size) => rest -= grab.copies * size
        }
      }

      if rest < 0 { continue }
      for grab in fork.grabs {
        match grab.amount {
          :weight(weight) => waiting.push((grab.piece, (rest * weight + whole - 1) / whole))
          :fixed(size) => waiting.push((grab.piece, size))
        }
      }
    }
  }

  lines
}

test "just the rules that are out of reach are called unused, and no seed uses one" (seed: Int) {
  var rng = random.new(seed)
  has_fixed = each(false, true)
  for _ in 0..20 {
    var made_up = any_fig(has_fixed, edit rng)
    if rng.chance(0.5) { add_copies(edit made_up, edit rng) }
    made_up.mouthfuls = rng.between(1, [5, 40, 200][rng.below(3)])
    fruit = (parse(written(made_up)) catch _ { continue })[0]
    unused = rules_of(fruit).map(rule => rule.line)
    expect not lines_used(fruit).has_any(Set.of(unused))
    in_reach = lines_in_reach(fruit)
    expect unused == fruit.rules.map(rule => rule.line).filter(line => not in_reach.has(line))
  }
}
