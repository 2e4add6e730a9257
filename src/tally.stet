// Counts what each of a fruit's rules did in one platter's getaway.
import ./banquet { Banquet }
import ./getaway { Branch, Choice }
import ./grammar { Fruit, Rule }

// `branches` is by their choice, and `monkeys` is by the number of mouthfuls that they eat.
type Tally { branches: Map<Choice?, Int> = Map(), monkeys: Map<Int, Int> = Map() }

fn Tally.branches_with(self, choice: Choice?) -> Int { @branches.get(choice) else 0 }
fn Tally.monkeys_eating(self, helping: Int) -> Int { @monkeys.get(helping) else 0 }

// Counts this branch, and each one above it.
fn Tally.add(edit self, branch: Branch) {
  claim every choice: Choice? {
    @branches_with(choice) == (old self).branches_with(choice) + followers(branch, choice)
  }

  claim every helping: Int {
    @monkeys_eating(helping) == (old self).monkeys_eating(helping) + eaters(branch, helping)
  }

  @branches.get_or_insert(branch.load.choice, 0) += 1
  if branch.is_tip() { @monkeys.get_or_insert(branch.load.mouthfuls, 0) += 1 }
  spec before = self
  for done, share in branch.shares {
    invariant every choice: Choice? {
      @branches_with(choice)
        == before.branches_with(choice) + branch.shares[..done].sum(it => followers(it, choice))
    }

    invariant every helping: Int {
      @monkeys_eating(helping)
        == before.monkeys_eating(helping) + branch.shares[..done].sum(it => eaters(it, helping))
    }

    @add(share)
  }
}

spec fn followers(branch: Branch, choice: Choice?) -> Int {
  own = if branch.load.choice == choice { 1 } else { 0 }
  own + branch.shares.sum(share => followers(share, choice))
}

spec fn eaters(branch: Branch, helping: Int) -> Int {
  own = if branch.load.gesture is none and branch.load.mouthfuls == helping { 1 } else { 0 }
  own + branch.shares.sum(share => eaters(share, helping))
}

fn branches(count: Int) -> Text { count.with_noun("branch", "branches") }
fn monkeys(count: Int) -> Text { count.with_noun("monkey", "monkeys") }

fn Tally.rule_line(self, rule: Rule) -> Text {
  chosen = List.filled_by(rule.moves.size, move => @branches_with(Choice { line: rule.line, move }))
  total = "line {rule.line}: {branches(chosen.sum())}"
  if chosen.size == 1 { return total }
  "{total} ({chosen.map(count => count.with_commas()).join(" | ")})"
}

// The tally of the platter at this position, which has this fruit.
pub fn report(meal: Banquet, at: Size, fruit: Fruit) -> Text uses nothing {
  trunk = meal.trunks[at]
  var tally = Tally {}
  tally.add(trunk)
  mouthfuls = banquet.mouthfuls_label(trunk.load)
  var lines: List<Text> = ["{meal.platter_label(at)}: {monkeys(trunk.monkeys())}, {mouthfuls}"]
  for rule in fruit.rules { lines.push(tally.rule_line(rule)) }
  lines.push("no rule: {branches(tally.branches_with(none))}")
  for helping in tally.monkeys.keys().sorted() {
    fed = monkeys(tally.monkeys_eating(helping))
    lines.push("eating {helping.with_noun("mouthful", "mouthfuls")}: {fed}")
  }

  lines.join("\n")
}
