import random
import ./figs { add_copies, any_fig, fig, lines_used, refusal, written }

test "every part of the notation is read" {
  [fruit] = parse(fig + "fig over 4 -> zigzag 3 fan 2*fig seed:5 | eat  # a note\r\nseed->eat")
    else panic("expected one fruit")
  grabs: List<Grab> = [Grab { piece: "fig", copies: 2 }, Grab { piece: "seed", amount: :weight(5) }]
  fan = Move { handoffs: 3, fork: Fork { gesture: :fan, grabs } }
  expect fruit == Fruit {
    name: "fig",
    mouthfuls: 12,
    chalk: :violet,
    shape: :round,
    rules: [
      Rule { piece: "fig", over: 4, moves: [fan, Move {}], line: 2 },
      Rule { piece: "seed", over: 0, moves: [Move {}], line: 3 },
    ],
  }
}

test "a comment ends at a lone carriage return" {
  expect parse("# mine\rfruit banana 12 red round\rbanana -> eat\r").map(it => it.mouthfuls) == [12]
}

test "rules that make no sense are refused with their line" {
  expect refusal("fig -> eat") == "1: a rule needs a fruit line above it"
  expect refusal("\n" + fig) == "2: fig has no rule for fig"
  expect refusal(fig + "fig -> split fig hlaf") == "2: fig has no rule for hlaf"
  expect refusal(fig + "fig -> eat\n" + fig) == "3: fig is given twice"
  expect refusal(fig + "fig -> split fig") == "2: a split needs at least two shares"
  expect refusal(fig + "fig -> fan 0*fig") == "2: `0` isn't a number from 1 to 1,000,000"
  expect refusal(fig + "fig -> fan 2*fig:1000001").starts_with("2: `1000001` isn't a number")
  expect refusal(fig + "fig -> zigzag 3").starts_with("2: a move ends with")
  expect refusal(fig + "fig -> eat |").starts_with("2: a move ends with")
  expect refusal(fig + "fig under 3 -> eat").starts_with("2: expected `PIECE`")
  expect refusal("fruit <b> 1 red round").starts_with("1: `<b>` isn't a name")
  expect refusal("fruit fig 1 puce round").starts_with("1: `puce` isn't one of white, pink")
  expect refusal("fruit fig 1 red cube").starts_with("1: `cube` isn't one of wedge, crescent")
  expect refusal("fruit fig").starts_with("1: expected `fruit NAME")
}

test "a fixed share is read in any fork, and at any place" {
  gesture = each(Gesture.all)
  rule = parse(fig + "fig -> {gesture.name} fig=1 fig:2 2*fig=3 fig fig=1000000")[0].rules[0]
  expect rule.forks()[0].grabs.map(grab => (grab.copies, grab.amount))
    == [(1, :fixed(1)), (1, :weight(2)), (2, :fixed(3)), (1, :weight(1)), (1, :fixed(1_000_000))]
}

test "a fixed share needs a number from 1 to 1,000,000" {
  size = each("", "0", "-3", "+3", "1.5", "1000001", "99999999999999999999", "three", "3=3", "=3")
  expect refusal(fig + "fig -> split fig={size} fig")
    == "2: `{size}` isn't a number from 1 to 1,000,000"
}

test "a share can't have both a weight and a fixed size" {
  share = each("fig:2=3", "fig=3:2", "2*fig:1=3", "fig=3:", "fig:=3")
  expect refusal(fig + "fig -> split {share} fig")
    == "2: `{share}` can't have both a weight and `=`"
}

test "a fork of fixed shares alone is refused, even if they add up to the fruit" {
  move = each("fan 4*fig=3", "fan fig=5 fig=7", "split fig=1 fig | zigzag 1 fan 2*fig=3")
  expect refusal(fig + "\nfig -> {move}") == "3: a fan needs a share without `=`, to take the rest"
}

test "any fruit is read as written, or is refused at a rule that no seed would use" (seed: Int) {
  var rng = random.new(seed)
  has_fixed = each(false, true)
  for _ in 0..20 {
    var fruit = any_fig(has_fixed, edit rng)
    if rng.chance(0.5) { add_copies(edit fruit, edit rng) }
    fruits = parse(written(fruit)) catch e {
      expect e.problem.starts_with("this rule can never be used")
      expect not lines_used(fruit).has(e.line)
      continue
    }

    expect fruits == [fruit]
  }
}

// What's read from some rules, or the mistake that's found in them.
fn reading(source: Str) -> (List<Fruit>, BadRules?) {
  fruits = parse(source) catch e { return ([], e) }
  (fruits, none)
}

test "line endings, spaces and comments change neither what's read nor its line" (seed: Int) {
  var rng = random.new(seed), plain = "", dressed: Text = each("", "\u{feff}")
  for line in "\n{written(any_fig(each(false, true), edit rng))}".lines() {
    plain.add("{line}\n")
    space = [" ", "\t", "   "][rng.below(3)]
    comment = ["", "#", " # fig -> eat | ทุเรียน"][rng.below(3)]
    ending = ["\n", "\r\n", "\r"][rng.below(3)]
    dressed.add("{space}{line.replace(" ", space)}{comment}{ending}")
  }

  expect reading(dressed) == reading(plain)
}

test "damaged rules are read or refused, and never crash" (position: u16, byte: u8) {
  var source = copy house_rules
  source[Int(position) % source.size] = byte
  _ = parse(source) catch e {
    expect 1 <= e.line <= source.count(each_byte => each_byte == '\n') + 1
  }
}
