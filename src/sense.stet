// Refuses a fruit's rules if they make no sense, whatever the fruit's size.
import ./grammar { BadRules, Fruit, Rule }

// `line` is the fruit's own line, above its rules.
pub fn check(fruit: Fruit, line: Int) {
  claim if succeeds { has_no_hidden_rule(fruit) }

  require_rule(fruit, fruit.name, line)
  for rule in fruit.rules {
    for piece in rule.pieces_grabbed() { require_rule(fruit, piece, rule.line) }
  }

  require_none_hidden(fruit)
  require_all_reached(fruit)
}

// A piece with no rule could simply be eaten, but then a misspelled name would go unnoticed.
fn require_rule(fruit: Fruit, piece: Str, line: Int) {
  if not fruit.rules.any(rule => rule.piece == piece) {
    fail BadRules { line, problem: "{fruit.name} has no rule for {piece}" }
  }
}

// A rule is hidden if one above it takes all the food that it would.
fn require_none_hidden(fruit: Fruit) {
  claim succeeds == has_no_hidden_rule(fruit)

  for at, rule in fruit.rules {
    above = fruit.rules[..at].first_where(it => it.piece == rule.piece and it.over <= rule.over)
    if above is some(earlier) {
      fail never_used(rule, "line {earlier.line} always applies first")
    }
  }
}

// Each rule is the first that applies to some amount of its piece, namely the least that it takes.
pub spec fn has_no_hidden_rule(fruit: Fruit) -> Bool {
  every at, rule in fruit.rules {
    fruit.rules.find_where(it => it.piece == rule.piece and rule.over + 1 > it.over) == at
  }
}

// Any rule may lead to a piece, whatever its `over`, so that the fruit's size has no say here.
fn require_all_reached(fruit: Fruit) {
  var leads = Map<Text, List<Text>>()
  for rule in fruit.rules {
    leads.get_or_insert(rule.piece, []).append(rule.pieces_grabbed())
  }

  // A piece's leads are taken out when it's reached, which leaves those of the pieces that aren't.
  var waiting: List<Text> = [fruit.name]
  while waiting.pop() is some(piece) {
    if leads.swap_remove(piece) is some(pieces) { waiting.extend(pieces) }
  }

  if fruit.rules.first_where(rule => leads.has(rule.piece)) is some(stray) {
    fail never_used(stray, "nothing leads from {fruit.name} to {stray.piece}")
  }
}

fn never_used(rule: Rule, reason: Str) -> BadRules {
  BadRules { line: rule.line, problem: "this rule can never be used, as {reason}" }
}
