import random
import ./banquet { Order }
import ./helpers { branches_of }
import ./notation
import ./samples { any_fruit, banquet_of }

fn fig_report(menu: Str, at: Size, rules: Str) -> Text {
  report(banquet_of(menu, 1, rules), at, notation.parse(rules)[0])
}

test "each branch counts once, and its handoffs don't count" {
  rules = """
    fruit fig 11 blue round
      fig -> split half:2 half
      half over 4 -> zigzag 2 fan 3*pip
      half -> split 2*pip
      pip over 2 -> split 2*pip
    """
  expect fig_report("banana fig:2", 2, rules) == """
    platter 3 (fig): 6 monkeys, mouthfuls 212 to 222
    line 2: 1 branch
    line 3: 1 branch
    line 4: 1 branch
    line 5: 1 branch
    no rule: 6 branches
    eating 1 mouthful: 1 monkey
    eating 2 mouthfuls: 5 monkeys
    """
}

test "an unused rule has its line, and a fork that feeds one monkey counts for its rule" {
  rules = "fruit fig 3 blue round\nfig over 12 -> split 2*fig | fan 3*fig\nfig -> split 2*fig"
  expect fig_report("fig", 0, rules) == """
    platter 1 (fig): 3 monkeys, mouthfuls 1 to 3
    line 2: 0 branches (0 | 0)
    line 3: 5 branches
    no rule: 0 branches
    eating 1 mouthful: 3 monkeys
    """
}

test "counts have commas and singulars, and the numbers of mouthfuls have neither" {
  expect fig_report("durian fig", 1, "# Figs\nfruit fig 2000 blue round\nfig over 1 -> split 2*fig")
    == """
      platter 2 (fig): 2,000 monkeys, mouthfuls 29 to 2028
      line 3: 1,999 branches
      no rule: 2,000 branches
      eating 1 mouthful: 2,000 monkeys
      """
  expect fig_report("fig", 0, "fruit fig 1 blue round\nfig -> eat")
    .starts_with("platter 1 (fig): 1 monkey, mouthful 1\n")
  expect fig_report("fig", 0, "fruit fig 1000 blue round\nfig -> eat")
    .ends_with("\neating 1,000 mouthfuls: 1 monkey")
  expect fig_report("fig", 0, "fruit fig 3000 blue round\nfig -> fan 3000*pip\npip -> eat | eat")
    .contains("line 3: 3,000 branches (1,")
}

// This model ignores the branches' choices. Each move has its own number of handoffs, which shows
// how often it was made.
test "the tally agrees with looking up each branch's rule afresh" (seed: Int) {
  var rng = random.new(seed), fruit = any_fruit("fig", 300, edit rng)
  for edit rule in fruit.rules {
    for nth in 0..rule.moves.size { rule.moves[nth].handoffs = nth }
  }

  meal = banquet.lay([Order { fruit, platters: 3 }], seed)
  grown = branches_of(meal.trunks[1])
  var wanted = List<Text>(), left = copy grown
  for rule in fruit.rules {
    own = left.filter(it => it.load.piece == rule.piece and it.load.mouthfuls > rule.over)
    left.retain(it => it.load.piece != rule.piece or it.load.mouthfuls <= rule.over)
    made = List.filled_by(rule.moves.size, nth => "{own.count(it => it.load.handoffs == nth)}")
    each_move: Text = if made.size > 1 { " ({made.join(" | ")})" } else { "" }
    wanted.push("line {rule.line}: {own.size.with_noun("branch", "branches")}{each_move}")
  }

  wanted.push("no rule: {left.size.with_noun("branch", "branches")}")
  for helping in 1..=fruit.mouthfuls {
    fed = grown.count(it => it.shares.is_empty() and it.load.mouthfuls == helping)
    food = helping.with_noun("mouthful", "mouthfuls")
    if fed > 0 {
      wanted.push("eating {food}: {fed.with_noun("monkey", "monkeys")}")
    }
  }

  expect report(meal, 1, fruit).cut('\n').1 == wanted.join("\n")
}
