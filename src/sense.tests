import random
import ./figs { any_fig, fig, refusal, written }

// Says which of a fig's rules can never be used, and why. The first of them is on line 2.
fn unused(rules: Str) -> Text {
  refusal(fig + rules).replace("this rule can never be used, as ", "")
}

test "a rule that's hidden by one above it is refused" {
  expect refusal(fig + "fig -> split 2*fig\nfig over 4 -> fan 3*fig")
    == "3: this rule can never be used, as line 2 always applies first"
  expect unused("fig -> eat\n\nfig -> eat") == "4: line 2 always applies first"
  expect unused("fig over 8 -> eat\nfig over 4 -> eat\nfig over 4 -> eat")
    == "4: line 3 always applies first"
  expect unused("fig over 5 -> split 2*fig\nfig over 4 -> fan 3*fig\nfig -> eat") == "accepted"
}

test "a rule for a piece that nothing leads to is refused" {
  expect unused("fig -> split 2*fig\nfgi -> fan 3*fig") == "3: nothing leads from fig to fgi"
  expect unused("fig -> eat\nfgi -> fan 3*fgi") == "3: nothing leads from fig to fgi"
  expect unused("a -> fan 2*b\nb -> fan 2*a\nfig -> eat") == "2: nothing leads from fig to a"
  expect unused("b -> eat\na -> eat | fan 2*b\nfig -> eat | eat | split fig a") == "accepted"

  // Each fruit has pieces of its own.
  expect unused("fig -> eat\nfruit date 9 tan oval\ndate -> eat\nfig -> eat")
    == "5: nothing leads from date to fig"
}

test "a stray piece is refused even among rules that the fruit is too small for" {
  expect unused("fig over 12 -> split 2*half\nhalf -> eat\nhlaf over 2 -> eat")
    == "4: nothing leads from fig to hlaf"
  expect unused("fig over 12 -> eat\nfig over 20 -> eat") == "3: line 2 always applies first"
  expect unused("fig over 12 -> split 2*hlaf") == "2: fig has no rule for hlaf"
}

// No rule is hidden, and a chain of rules leads from the fruit to each rule's piece.
fn makes_sense(fruit: Fruit) -> Bool {
  var pieces = Set<Text>()
  pieces.add(fruit.name)
  for _ in fruit.rules {
    for rule in fruit.rules {
      if pieces.has(rule.piece) { pieces.extend(rule.pieces_grabbed()) }
    }
  }

  fruit.rules.all(rule => {
    pieces.has(rule.piece) and fruit.rule_for(rule.piece, rule.over + 1)?.line == rule.line
  })
}

test "rules are accepted just when none is hidden or stray" (seed: Int) {
  var rng = random.new(seed)
  has_fixed = each(false, true)
  for _ in 0..20 {
    fruit = any_fig(has_fixed, edit rng)
    expect (refusal(written(fruit)) == "accepted") == makes_sense(fruit)
  }
}

test "a fruit's size has no say in whether its rules are refused, or why" (seed: Int) {
  var rng = random.new(seed)
  has_fixed = each(false, true)
  for _ in 0..20 {
    fruit = any_fig(has_fixed, edit rng)
    for mouthfuls in [1, rng.between(2, 200), rng.between(201, 999_999), 1_000_000] {
      expect refusal(written(Fruit { ..fruit, mouthfuls })) == refusal(written(fruit))
    }
  }
}
