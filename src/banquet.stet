// The platters on the tables, each with the getaway that grows from it.
import random
import ./getaway { Branch, Load }
import ./grammar { BadRules, Chalk, Count, Fruit, Shape }
import ./notation
import ./unused { UnusedRule }

pub data Order { fruit: Fruit, platters: Count }
pub data BadOrder { problem: Text }

pub const house_feast: List<Text> = [
  "watermelon:5", "banana:5", "longan:4", "durian:3", "mango:3", "rambutan:3", "mangosteen:3",
]

// Reads `FRUIT` or `FRUIT:PLATTERS`.
pub fn read_order(word: Str, fruits: [Fruit]) -> Order {
  (name, count) = word.cut(':')
  fruit = find_fruit(name.lower_ascii(), fruits) else {
    menu = fruits.map(known => known.name).join(", ")
    fail BadOrder { problem: "there's no rule for `{name}`, only for {menu}" }
  }

  platters = notation.read_count(count else "1")
    else fail BadOrder { problem: "`{word}` needs a number of platters from 1 to 1,000,000" }

  Order { fruit, platters }
}

fn find_fruit(name: Str, fruits: [Fruit]) -> read Fruit? {
  fruits.first_where(fruit => fruit.name == name)
    else fruits.first_where(fruit => name.strip_prefix(fruit.name) is some("s" | "es"))
}

// The rules that these orders' fruits are too small for, once each and in the order of their lines.
pub fn unused_rules(orders: [Order]) -> List<UnusedRule> {
  var served = Set<Text>(), found = List<UnusedRule>()
  for order in orders {
    if served.has(order.fruit.name) { continue }
    served.add(order.fruit.name)
    found.append(unused.rules_of(order.fruit))
  }

  found.sorted_by(rule => rule.line)
}

pub data Platter { fruit: Text, chalk: Chalk, shape: Shape }

// Each platter's trunk is at the same position as the platter. Mouthfuls are numbered from 1.
pub type Banquet {
  pub readonly platters: List<Platter>,
  pub readonly trunks: List<Branch>,
  pub readonly mouthfuls: Size,
}
  claim @platters.size == @trunks.size
  claim @mouthfuls == @trunks.sum(trunk => trunk.load.mouthfuls)
  claim getaway.are_in_turn(@trunks, 1, @mouthfuls + 1)

pub fn lay(orders: [Order], seed: Int) -> Banquet fails BadRules uses nothing {
  // Only a fruit with more mouthfuls than a route may have branches is refused, at one of its
  // rules.
  claim if fails BadRules { line, .. } {
    any order in orders {
      order.fruit.mouthfuls > 1000 and any rule in order.fruit.rules { rule.line == line }
    }
  }

  claim if succeeds { result.platters.size == orders.sum(order => order.platters) }
  claim if succeeds {
    every at, order in table_plan(orders) {
      serves(result.platters[at], result.trunks[at], orders[order].fruit)
    }
  }

  var platters = List<Platter>(), trunks = List<Branch>(), mouthfuls: Size = 0
  var rng = random.new(seed)
  plan = table_plan(orders)
  for done, order in plan {
    invariant platters.size == done and trunks.size == done

    fruit = orders[order].fruit
    platters.push(Platter { fruit: fruit.name, chalk: fruit.chalk, shape: fruit.shape })
    trunks.push(getaway.grow(fruit, fruit.name, mouthfuls + 1, fruit.mouthfuls, edit rng))
    mouthfuls += fruit.mouthfuls
  }

  Banquet { platters, trunks, mouthfuls }
}

// The platter shows this fruit, and its trunk carries off all of it, by that fruit's own rules.
spec fn serves(platter: Platter, trunk: Branch, fruit: Fruit) -> Bool {
  platter == Platter { fruit: fruit.name, chalk: fruit.chalk, shape: fruit.shape }
    and trunk.load.piece == fruit.name
    and trunk.load.mouthfuls == fruit.mouthfuls
    and getaway.obeys(trunk, fruit)
}

// Says which order each platter is from, left to right. An order's platters are spread evenly along
// the tables, so that the colors mingle.
fn table_plan(orders: [Order]) -> List<Int> {
  claim result.size == orders.sum(order => order.platters)
  claim every order in result { 0 <= order < orders.size }
  claim every at, order in orders { result.count_of(at) == order.platters }

  var places = List<(F64, Int)>()
  for at, order in orders {
    invariant every place in places { 0 <= place.1 < at }
    invariant every done in 0..at {
      places.count(place => place.1 == done) == orders[done].platters
    }

    for nth in 0..order.platters {
      invariant places.count(place => place.1 == at) == nth

      places.push(((F64(nth) + 0.5) / F64(order.platters), at))
    }
  }

  places.sorted_by(place => place.0).map(place => place.1)
}

// Reads a platter's number, or a fruit for its leftmost platter, and gives the platter's position.
pub fn Banquet.find_platter(self, word: Str, fruits: [Fruit]) -> Size {
  claim if succeeds { result < @platters.size }

  laid = @platters.size.with_noun("platter", "platters")
  if find_fruit(word.lower_ascii(), fruits) is some(fruit) {
    return @platters.find_where(platter => platter.fruit == fruit.name)
      else fail BadOrder { problem: "there's no {fruit.name} on the banquet's {laid}" }
  }

  if word.parse_digits(10) is some(number) and 1 <= number <= @platters.size {
    return Int(number) - 1
  }

  fail BadOrder { problem: "there's no platter `{word}`, as the banquet has {laid}" }
}

pub fn Banquet.monkeys(self) -> Size { @trunks.sum(trunk => trunk.monkeys()) }

pub data Trail { platter: Size, loads: List<Load> }

// Follows a mouthful from its platter to the monkey who eats it.
pub fn Banquet.follow(self, mouthful: Int) -> Trail? {
  claim (result is not none) == (1 <= mouthful <= @mouthfuls)
  claim if result is some(trail) {
    trail.platter < @trunks.size
      and getaway.is_route(@trunks[trail.platter], trail.loads)
      and every load in trail.loads { load.carries(mouthful) }
  }

  // No other platter could have been its source.
  claim if result is some(trail) {
    every at in 0..@trunks.size { @trunks[at].load.carries(mouthful) == (at == trail.platter) }
  }

  if not (1 <= mouthful <= @mouthfuls) { return none }
  platter = getaway.find_carrier(@trunks, 1, @mouthfuls + 1, mouthful)
  Trail { platter, loads: @trunks[platter].route(mouthful) }
}

// Its platters, mouthfuls and monkeys, in words.
pub fn Banquet.counts(self) -> List<Text> {
  [
    @platters.size.with_noun("platter", "platters"),
    @mouthfuls.with_noun("mouthful", "mouthfuls"),
    @monkeys().with_noun("satisfied monkey", "satisfied monkeys"),
  ]
}

pub fn Banquet.summary(self) -> Text { @counts().join(", ") }

pub fn Banquet.platter_label(self, at: Size) -> Text { "platter {at + 1} ({@platters[at].fruit})" }

pub fn mouthfuls_label(load: Load) -> Text {
  if load.mouthfuls == 1 {
    "mouthful {load.first}"
  } else {
    "mouthfuls {load.first} to {load.end() - 1}"
  }
}

// Tells a trail backward, from the monkey down to the platter.
pub fn Banquet.tell(self, trail: Trail) -> Text {
  var story = ""
  for load in trail.loads.reversed() {
    story.add(
      if load.gesture is some(gesture) { "grabbed in a {gesture.name} from" } else { "eaten as" }
    )
    story.add(" {load.piece}, {mouthfuls_label(load)}")
    if load.handoffs > 0 {
      story.add(", after {load.handoffs.with_noun("sore paw", "sore paws")}")
    }

    story.add("\n")
  }

  story + "stolen from {@platter_label(trail.platter)}"
}
