import ./grammar
import ./helpers { branches_of }
import ./notation

fn grown(fruit: Fruit, seed: Int = 1) -> Branch {
  var rng = random.new(seed)
  grow(fruit, fruit.name, 1, fruit.mouthfuls, edit rng)
}

fn house(name: Str) -> Fruit {
  notation.house_fruits().first_where(fruit => fruit.name == name) else panic("no such fruit")
}

fn fig(mouthfuls: Int, rules: Str) -> Branch {
  grown(notation.parse("fruit fig {mouthfuls} violet round\n{rules}")[0])
}

// Such as "5(2 3(1 2))".
fn sketch(branch: Branch) -> Text {
  if branch.is_tip() { return "{branch.load.mouthfuls}" }
  "{branch.load.mouthfuls}({branch.shares.map(share => sketch(share)).join(" ")})"
}

fn loads(trunk: Branch) -> List<Load> { branches_of(trunk).map(branch => branch.load) }

test "a watermelon breaks in halves all the way up" {
  route = grown(house("watermelon")).route(each(1, 100, 256))
  expect route.map(load => load.mouthfuls) == [256, 128, 64, 32, 16, 8, 4, 2]
}

test "bananas fan out by the finger" {
  hand = grown(house("banana")).shares[0].shares[0]
  expect hand.load.gesture == :fan
  expect hand.shares.map(share => share.load.piece).join(" ")
    == "finger finger finger finger finger"
}

test "longans burst into sprays" (seed: Int) {
  route = grown(house("longan"), seed).route(each(1, 120, 240))
  expect route[route.size - 2].gesture == :spray
}

test "a durian goes up whole, from paw to paw" {
  durian = grown(house("durian"))
  expect durian.is_tip() and durian.load.handoffs == 15
}

test "rewritten rules are followed" {
  expect sketch(fig(12, "fig over 3 -> split fig:3 fig")) == "12(9(6(4(3 1) 2) 3) 3)"
  expect sketch(fig(6, "fig -> fan 3*bit\nbit -> eat")) == "6(2 2 2)"
}

test "food that's handed on keeps its handoffs, whether it forks or is eaten" {
  trunk = fig(3, "fig -> zigzag 3 fan bit:2 bit\nbit -> zigzag 2 spray 2*pip\npip -> zigzag 1 eat")
  expect sketch(trunk) == "3(2(1 1) 1)"
  expect loads(trunk).map(load => load.handoffs) == [3, 2, 1, 1, 2]
  expect loads(trunk).map(load => load.gesture) == [:fan, :spray, none, none, none]
}

test "the seed chooses each of a rule's moves about as often, and anew each time" {
  choices = each(2, 3, 4, 7)
  moves = List.filled_by(choices, nth => "zigzag {nth + 1} eat").join(" | ")
  bits = fig(choices * 200, "fig -> spray {choices * 200}*bit\nbit -> {moves}").shares
  for handoffs in 1..=choices {
    expect 150 < bits.count(bit => bit.load.handoffs == handoffs) < 250
  }
}

test "a branch remembers its rule, even if the fork feeds only one monkey" {
  trunk = fig(7, "fig over 5 -> split fig:5 fig pip\nfig over 1 -> split fig fig:100\npip -> eat")
  expect sketch(trunk) == "7(5 1 1)"
  expect loads(trunk).map(load => load.choice?.line) == [2, 3, none, 4]
}

test "a branch remembers its move, even among moves that are alike" (seed: Int) {
  rules = "fruit fig 200 red round\nfig -> fan 200*bit\nbit -> eat | zigzag 1 eat | eat"
  bits = grown(notation.parse(rules)[0], seed).shares.map(bit => bit.load)
  expect bits.all(bit => (bit.choice?.move == 1) == (bit.handoffs == 1))
  expect Set.of(bits.filter_map(bit => bit.choice?.move)).size == 3
}

test "another seed makes other choices" {
  longans = List.filled_by(5, seed => sketch(grown(house("longan"), seed)))
  expect Set.of(longans).size == 5
}

test "with too little to go around, nobody grabs an empty share" {
  expect sketch(fig(3, "fig -> spray 9*fig")) == "3(1 1 1)"
  expect sketch(fig(5, "fig -> split fig fig:100")) == "5"
}

test "fixed shares keep their places, and the others are rounded without them" {
  trunk = fig(17, "fig -> fan flesh 2*pip=3 flesh\nflesh -> eat\npip -> eat")
  expect sketch(trunk) == "17(5 3 3 6)"
  expect trunk.shares.map(share => share.load.first) == [1, 6, 9, 12]
}

test "a stone is the same size in any fruit, and beside any weights" {
  (size, weight) = (each(5, 25, 1_000_000), each(1, 1_000_000))
  trunk = fig(size, "fig -> split flesh:{weight} stone=4 flesh\nflesh -> eat\nstone -> eat")
  expect loads(trunk).filter(load => load.piece == "stone").map(load => load.mouthfuls) == [4]
}

test "with too little for its fixed shares, the monkey who has the food eats it all" {
  rules = "fig -> zigzag 2 fan 2*flesh 2*pip=3\nflesh -> eat\npip -> eat"
  expect sketch(fig(7, rules)) == "7(1 3 3)"
  expect sketch(fig(6, rules)) == "6(3 3)"
  short = fig(each(1..=5), rules)
  expect short.is_tip() and short.load.handoffs == 2 and short.load.choice?.line == 2
}

test "the last of a fruit isn't grabbed as a bite" {
  (size, left) = each((7, 1), (8, 2), (9, 3))
  trunk = fig(size, "fig -> split bite=3 fig\nbite -> eat")
  expect sketch(trunk) == "{size}(3 {size - 3}(3 {left}))"
  expect loads(trunk).last()?.piece == "fig"
  expect sketch(fig(6, "fig -> split fig=3 fig")) == "6(3 3)"
}

test "rules that fork more than 1,000 deep are refused" {
  rules = "fig -> split fig:1000000 nibble\nnibble -> eat"
  expect fig(1000, rules).route(1).size == 1000
  expect fig(1001, rules) fails BadRules { line: 2, .. }
  expect fig(5000, rules) fails BadRules { line: 2, .. }
}

test "each bite is a fork, so a cob has room for 999 of them" {
  rules = "fig over 4 -> zigzag 1 split bite=3 fig\nbite -> eat"
  expect fig(3001, rules).monkeys() == 1000
  expect fig(each(3002, 1_000_000), rules) fails BadRules { line: 2, .. }
}

test "a route is every branch that carries the mouthful, and has just one tip" (seed: Int) {
  for fruit in notation.house_fruits() {
    trunk = grown(fruit, seed)
    mouthful = 1 + seed.floor_mod(fruit.mouthfuls)
    expect trunk.route(mouthful) == loads(trunk).filter(load => load.carries(mouthful))
    expect trunk.route(mouthful).count(load => load.is_tip()) == 1
  }
}
