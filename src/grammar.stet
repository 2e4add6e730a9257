// The fruits' branching rules. house.rules explains them, and notation.stet reads them.

pub type Count = Int where 1 <= it <= 1_000_000

pub table Chalk | color: Literal {
  white         | "#f1ede2"
  pink          | "#ff8a9b"
  red           | "#f8705e"
  orange        | "#ffab5e"
  yellow        | "#fbe273"
  tan           | "#dfbd90"
  green         | "#b4ea78"
  blue          | "#8fd0f0"
  violet        | "#c9a2f5"
}

// What a fruit looks like on its platter.
pub type Shape = wedge | crescent | cluster | spiky | oval | round

// How the branches leave a fork.
pub type Gesture = split | fan | spray

// A share is a fixed number of mouthfuls, or has a weight in what the fixed shares leave.
pub type Amount = weight(Count) | fixed(Count)

// `copies` monkeys each grab this much of this piece.
pub data Grab { piece: Text, amount: Amount = :weight(1), copies: Count = 1 }
pub data Fork { gesture: Gesture, grabs: List<Grab> }

pub fn Fork.whole_weight(self) -> Int {
  @grabs.sum(grab => if grab.amount is :weight(weight) { grab.copies * weight } else { 0 })
}

// What's left of `total` for the weighted shares, or none if it's too little for the fixed ones.
pub fn Fork.rest_of(self, total: Int) -> Size? {
  Size.of(
    total - @grabs.sum(grab => if grab.amount is :fixed(size) { grab.copies * size } else { 0 })
  )
}

// What happens to a piece: it's handed on whole some number of times, and then forks or is eaten.
pub data Move { handoffs: Size = 0, fork: Fork? = none }

pub data Rule { piece: Text, over: Size, moves: List<Move>, line: Int }

pub fn Rule.forks(self) -> List<Fork> { @moves.filter_map(move => move.fork) }

pub fn Rule.pieces_grabbed(self) -> List<Text> {
  @forks().flat_map(fork => fork.grabs.map(grab => grab.piece))
}

pub data Fruit { name: Text, mouthfuls: Count, chalk: Chalk, shape: Shape, rules: List<Rule> }

pub data BadRules { line: Int, problem: Text }

// The first rule for this piece that applies to this much food.
pub fn Fruit.rule_for(self, piece: Str, mouthfuls: Int) -> read Rule? {
  @rules.first_where(rule => rule.piece == piece and mouthfuls > rule.over)
}

// Adds the new fruits. Each takes the place of any fruit that has its name.
pub fn rewrite(fruits: [Fruit], rewritten: [Fruit]) -> List<Fruit> {
  claim every fruit in rewritten { result.has(fruit) }
  claim every fruit in fruits {
    result.has(fruit) or any other in rewritten { other.name == fruit.name }
  }

  // Nothing else goes by a rewritten fruit's name.
  claim every fruit in result {
    rewritten.has(fruit)
      or (fruits.has(fruit) and every other in rewritten { other.name != fruit.name })
  }

  fruits.filter(fruit => not rewritten.any(other => other.name == fruit.name)) + rewritten
}
