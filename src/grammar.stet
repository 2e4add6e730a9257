// The fruits' branching rules, and the notation that they're written in. house.rules explains it.

pub type Count = Int where 1 <= it <= 1_000_000

pub table Chalk | color: Literal {
  white         | "#f1ede2"
  pink          | "#ff8a9b"
  red           | "#f8705e"
  orange        | "#ffab5e"
  yellow        | "#fbe273"
  tan           | "#dfbd90"
  green         | "#b4ea78"
  blue          | "#8fd0f0"
  violet        | "#c9a2f5"
}

// What a fruit looks like on its platter.
pub type Shape = wedge | crescent | cluster | spiky | oval | round

// How the branches leave a fork.
pub type Gesture = split | fan | spray

// A share is a fixed number of mouthfuls, or has a weight in what the fixed shares leave.
pub type Amount = weight(Count) | fixed(Count)

// `copies` monkeys each grab this much of this piece.
pub data Grab { piece: Text, amount: Amount = :weight(1), copies: Count = 1 }
pub data Fork { gesture: Gesture, grabs: List<Grab> }

pub fn Fork.whole_weight(self) -> Int {
  @grabs.sum(grab => if grab.amount is :weight(weight) { grab.copies * weight } else { 0 })
}

// What's left of `total` for the weighted shares, or none if it's too little for the fixed ones.
pub fn Fork.rest_of(self, total: Int) -> Size? {
  Size.of(
    total - @grabs.sum(grab => if grab.amount is :fixed(size) { grab.copies * size } else { 0 })
  )
}

// What happens to a piece: it's handed on whole some number of times, and then forks or is eaten.
pub data Move { handoffs: Size = 0, fork: Fork? = none }

pub data Rule { piece: Text, over: Size, moves: List<Move>, line: Int }

pub fn Rule.forks(self) -> List<Fork> { @moves.filter_map(move => move.fork) }

pub fn Rule.pieces_grabbed(self) -> List<Text> {
  @forks().flat_map(fork => fork.grabs.map(grab => grab.piece))
}

pub data Fruit { name: Text, mouthfuls: Count, chalk: Chalk, shape: Shape, rules: List<Rule> }

pub data BadRules { line: Int, problem: Text }

// What's wrong with a line, before its number is attached.
type BadLine { problem: Text }

// A study's picture names its rules' lines, so moving a rule in this file changes that picture.
pub const house_rules: [u8] = embed "house.rules"

pub fn house_fruits() -> List<Fruit> {
  parse(house_rules) catch e { panic("house.rules, line {e.line}: {e.problem}") }
}

// The first rule for this piece that applies to this much food.
pub fn Fruit.rule_for(self, piece: Str, mouthfuls: Int) -> read Rule? {
  @rules.first_where(rule => rule.piece == piece and mouthfuls > rule.over)
}

// Adds the new fruits. Each takes the place of any fruit that has its name.
pub fn rewrite(fruits: [Fruit], rewritten: [Fruit]) -> List<Fruit> {
  claim every fruit in rewritten { result.has(fruit) }
  claim every fruit in fruits {
    result.has(fruit) or any other in rewritten { other.name == fruit.name }
  }

  // Nothing else goes by a rewritten fruit's name.
  claim every fruit in result {
    rewritten.has(fruit)
      or (fruits.has(fruit) and every other in rewritten { other.name != fruit.name })
  }

  fruits.filter(fruit => not rewritten.any(other => other.name == fruit.name)) + rewritten
}

pub fn parse(source: [u8]) -> List<Fruit> uses nothing {
  claim if succeeds {
    every fruit in result { has_no_hidden_rule(fruit) }
  }

  var fruits = List<Fruit>(), first_lines = List<Int>(), line = 0
  lines = (source.strip_prefix("\u{feff}") else source).replace("\r\n", "\n").replace("\r", "\n")
  for raw in lines.split('\n') {
    line += 1
    text = raw.cut('#').0.utf8() else fail BadRules { line, problem: "this isn't UTF-8" }
    if text.is_blank() { continue }
    add_line(edit fruits, text, line) catch e { fail BadRules { line, problem: e.problem } }
    first_lines.grow_to(fruits.size, line)
  }

  for at, fruit in fruits {
    require_rule(fruit, fruit.name, first_lines[at])
    for rule in fruit.rules {
      for piece in rule.pieces_grabbed() { require_rule(fruit, piece, rule.line) }
    }

    require_none_hidden(fruit)
    require_all_reached(fruit)
  }

  fruits
}

// A piece with no rule could simply be eaten, but then a misspelled name would go unnoticed.
fn require_rule(fruit: Fruit, piece: Str, line: Int) {
  if not fruit.rules.any(rule => rule.piece == piece) {
    fail BadRules { line, problem: "{fruit.name} has no rule for {piece}" }
  }
}

// A rule is hidden if one above it takes all the food that it would.
fn require_none_hidden(fruit: Fruit) {
  claim succeeds == has_no_hidden_rule(fruit)

  for at, rule in fruit.rules {
    above = fruit.rules[..at].first_where(it => it.piece == rule.piece and it.over <= rule.over)
    if above is some(earlier) {
      fail never_used(rule, "line {earlier.line} always applies first")
    }
  }
}

// Each rule is the first that applies to some amount of its piece, namely the least that it takes.
spec fn has_no_hidden_rule(fruit: Fruit) -> Bool {
  every at, rule in fruit.rules {
    fruit.rules.find_where(it => it.piece == rule.piece and rule.over + 1 > it.over) == at
  }
}

// Any rule may lead to a piece, whatever its `over`, so that the fruit's size has no say here.
fn require_all_reached(fruit: Fruit) {
  var leads = Map<Text, List<Text>>()
  for rule in fruit.rules {
    leads.get_or_insert(rule.piece, []).append(rule.pieces_grabbed())
  }

  // A piece's leads are taken out when it's reached, which leaves those of the pieces that aren't.
  var waiting: List<Text> = [fruit.name]
  while waiting.pop() is some(piece) {
    if leads.swap_remove(piece) is some(pieces) { waiting.extend(pieces) }
  }

  if fruit.rules.first_where(rule => leads.has(rule.piece)) is some(stray) {
    fail never_used(stray, "nothing leads from {fruit.name} to {stray.piece}")
  }
}

fn never_used(rule: Rule, reason: Str) -> BadRules {
  BadRules { line: rule.line, problem: "this rule can never be used, as {reason}" }
}

fn add_line(edit fruits: List<Fruit>, text: Str, line: Int) {
  (head, body) = text.cut_text("->")
  if body is some(moves) {
    if fruits.is_empty() {
      fail BadLine { problem: "a rule needs a fruit line above it" }
    }

    rule = parse_rule(head, moves, line)
    fruits[fruits.size - 1].rules.push(rule)
  } else {
    fruit = parse_fruit(head)
    if fruits.any(other => other.name == fruit.name) {
      fail BadLine { problem: "{fruit.name} is given twice" }
    }

    fruits.push(fruit)
  }
}

fn parse_fruit(text: Str) -> Fruit {
  ["fruit", name, mouthfuls, chalk, shape] = text.words().list() else fail BadLine {
    problem: "expected `fruit NAME MOUTHFULS CHALK SHAPE`, or a rule with `->`",
  }

  Fruit {
    name: parse_name(name),
    mouthfuls: parse_count(mouthfuls),
    chalk: Chalk.from_name(chalk) else fail not_one_of(chalk, Chalk.all.map(it => it.name)),
    shape: Shape.from_name(shape) else fail not_one_of(shape, Shape.all.map(it => it.name)),
    rules: [],
  }
}

fn parse_rule(head: Str, body: Str, line: Int) -> Rule {
  var moves = List<Move>()
  for move in body.split('|') { moves.push(parse_move(move.words().list())) }
  match head.words().list() {
    [piece] => Rule { piece: parse_name(piece), over: 0, moves, line }
    [piece, "over", limit] => Rule {
      piece: parse_name(piece),
      over: parse_count(limit),
      moves,
      line,
    }
    else => fail BadLine { problem: "expected `PIECE` or `PIECE over N` before `->`" }
  }
}

fn parse_move(words: [Str]) -> Move {
  match words {
    ["zigzag", times, ..] => Move { handoffs: parse_count(times), fork: parse_ending(words[2..]) }
    else => Move { fork: parse_ending(words) }
  }
}

// Returns none for `eat`.
fn parse_ending(words: [Str]) -> Fork? {
  if words is ["eat"] { return none }
  gesture = Gesture.from_name(words.first() else "") else fail BadLine {
    problem: "a move ends with `eat`, or with `split`, `fan` or `spray` and shares",
  }

  var grabs = List<Grab>()
  for word in words[1..] { grabs.push(parse_grab(word)) }
  if grabs.sum(grab => Int(grab.copies)) < 2 {
    fail BadLine { problem: "a {gesture.name} needs at least two shares" }
  }

  if grabs.all(grab => grab.amount is :fixed(_)) {
    fail BadLine { problem: "a {gesture.name} needs a share without `=`, to take the rest" }
  }

  Fork { gesture, grabs }
}

// Reads `[COPIES*]PIECE[:WEIGHT]` or `[COPIES*]PIECE=MOUTHFULS`.
fn parse_grab(word: Str) -> Grab {
  if word.has(':') and word.has('=') {
    fail BadLine { problem: "`{word}` can't have both a weight and `=`" }
  }

  (first, after_star) = word.cut('*')
  copies: Count = if after_star is none { 1 } else { parse_count(first) }
  share = after_star else first
  if share.cut('=') is (piece, some(size)) {
    return Grab { piece: parse_name(piece), amount: :fixed(parse_count(size)), copies }
  }

  (piece, weight) = share.cut(':')
  Grab { piece: parse_name(piece), amount: :weight(parse_count(weight else "1")), copies }
}

fn parse_name(word: Str) -> Text {
  if word.is_empty() or not word.bytes.all(byte => byte is 'a'..='z' | '-') {
    fail BadLine { problem: "`{word}` isn't a name, which has only a to z and hyphens" }
  }

  word
}

pub fn read_count(word: Str) -> Count? { Count.of(try word.parse_digits(10)) }

fn parse_count(word: Str) -> Count {
  read_count(word) else fail BadLine { problem: "`{word}` isn't a number from 1 to 1,000,000" }
}

fn not_one_of(word: Str, choices: [Str]) -> BadLine {
  BadLine { problem: "`{word}` isn't one of {choices.join(", ")}" }
}
