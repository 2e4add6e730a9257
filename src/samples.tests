// Banquets for other modules' tests.
import random { Rng }
import ./banquet { Banquet, Order }
import ./grammar { Chalk, Fork, Fruit, Gesture, Grab, Move, Rule, Shape }
import ./notation

pub fn banquet_of(menu: Str, seed: Int = 1, rules: Str = "") -> Banquet {
  fruits = grammar.rewrite(notation.house_fruits(), notation.parse(rules))
  var orders = List<Order>()
  for word in menu.words() { orders.push(banquet.read_order(word, fruits)) }
  banquet.lay(orders, seed)
}

fn one_of<T: Copy>(choices: [T], edit rng: Rng) -> T { choices[rng.below(choices.size)] }

// A fruit with made-up rules, numbered as if they followed its line. Some may never be used.
pub fn any_fruit(name: Str, max_mouthfuls: Int, edit rng: Rng) -> Fruit {
  mouthfuls = rng.between(1, max_mouthfuls)
  all_pieces: List<Text> = [name, "flesh", "pip"]
  pieces = all_pieces[..rng.between(1, 3)]
  var rules = List<Rule>()
  for piece in pieces {
    for rules_below in reverse 0..rng.between(1, 2) {
      over = if rules_below > 0 or rng.chance(0.2) { rng.below(mouthfuls / 3 + 1) } else { 0 }
      moves = List.filled_by(rng.between(1, 3), _ => any_move(pieces, edit rng))
      rules.push(Rule { piece, over, moves, line: rules.size + 2 })
    }
  }

  chalk = one_of(Chalk.all, edit rng)
  Fruit { name, mouthfuls, chalk, shape: one_of(Shape.all, edit rng), rules }
}

fn any_move(pieces: [Text], edit rng: Rng) -> Move {
  handoffs = one_of([0, 0, 0, 0, 1, 2, 3, 15], edit rng)
  if rng.chance(0.15) { return Move { handoffs } }
  grabs = List.filled_by(one_of([2, 2, 3, 5, 13], edit rng), _ => {
    Grab { piece: one_of(pieces, edit rng), amount: :weight(one_of([1, 1, 1, 2, 7, 40], edit rng)) }
  })

  Move { handoffs, fork: Fork { gesture: one_of(Gesture.all, edit rng), grabs } }
}

// Gives some of the shares a fixed size, but leaves each fork one with a weight.
pub fn fix_some_shares(edit fruit: Fruit, edit rng: Rng) {
  sizes = [1, 1, 2, 3, rng.between(1, fruit.mouthfuls)]
  for edit rule in fruit.rules {
    for edit move in rule.moves {
      edit fork = move.fork else continue
      kept = rng.below(fork.grabs.size)
      for at in 0..fork.grabs.size {
        if at != kept and rng.chance(0.4) {
          fork.grabs[at].amount = :fixed(one_of(sizes, edit rng))
        }
      }
    }
  }
}

// One or two made-up fruits, among up to two of the house's.
pub fn any_banquet(seed: Int, has_fixed: Bool = false) -> Banquet {
  var rng = random.new(seed), fruits = rng.sample(notation.house_fruits(), rng.below(3))
  for name in ["fig", "date"].first_items(rng.between(1, 2)) {
    var fruit = any_fruit(name, one_of([10, 60, 600, 600], edit rng), edit rng)
    if has_fixed { fix_some_shares(edit fruit, edit rng) }
    fruits.push(fruit)
  }

  rng.shuffle(edit fruits)
  banquet.lay(fruits.map(fruit => Order { fruit, platters: one_of([1, 1, 2, 4], edit rng) }), seed)
}

// A fig that loses a mouthful or a few at each fork, so that its trunk is long, thick and made of
// short steps. It's among up to two of the house's fruits.
pub fn any_nibbled_banquet(seed: Int) -> Banquet {
  var rng = random.new(seed), orders = List<Text>()
  for fruit in rng.sample(notation.house_fruits(), rng.below(3)) {
    orders.push("{fruit.name}:{rng.between(1, 6)}")
  }

  orders.push("fig:{rng.between(1, 12)}")
  rng.shuffle(edit orders)
  zigzags: List<Text> = ["", "", "zigzag 1", "zigzag 3", "zigzag 15"]
  ways = List.filled_by(2, _ => one_of(zigzags, edit rng))
  forks: List<Text> = ["fig:1000 pip", "fig:100 pip", "pip fig:200 pip", "fig:400 5*pip"]
  kept = one_of([1, 100, 400, 900], edit rng)
  rules = """
    fruit fig {kept + rng.between(40, 120)} blue round
      fig over {kept} -> {ways[0]} {one_of(Gesture.all, edit rng).name} {one_of(forks, edit rng)}
      pip -> {ways[1]} eat
    """
  banquet_of(orders.join(" "), seed, rules)
}

// A few cobs of up to 100 bites, which may be beside some of the house's fruit.
pub fn any_cobs(seed: Int) -> Banquet {
  var rng = random.new(seed)
  bite = [1, 3, 10][rng.below(3)]
  shares = ["bite corn", "corn bite", "bite corn bite"][rng.below(3)]
  rules = """
    fruit corn {bite * rng.between(2, 100)} yellow oval
      corn over 4 -> zigzag 1 split {shares.replace("bite", "bite={bite}")}
      bite -> eat
    """
  menu = "corn:{rng.between(1, 4)} {["", "banana", "watermelon:3"][rng.below(3)]}"
  banquet_of(menu, seed, rules)
}
