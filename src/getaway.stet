// The tree that grows when a fruit's rules are applied, before it's given a place on the slate.
import random { Rng }
import ./grammar { BadRules, Fruit, Gesture, Move }
import ./shares { Portion, due_from, share_out }

// The rule that a branch follows, by its line, and the position of the move that the seed chose.
pub data Choice { line: Int, move: Size }

// The food on one branch. A banquet's mouthfuls are numbered, and a branch carries a run of them.
pub data Load {
  piece: Text,
  first: Size,
  mouthfuls: Size,
  handoffs: Size,
  gesture: Gesture?,  // This is none at a tip, where the load is eaten.
  choice: Choice?,    // This is none if no rule applies.
}

pub fn Load.is_tip(self) -> Bool { @gesture is none }
pub fn Load.end(self) -> Int { @first + @mouthfuls }
pub fn Load.carries(self, mouthful: Int) -> Bool { @first <= mouthful < @end() }

// Two loads that share a mouthful are on one route.
pub fn Load.overlaps(self, other: Load) -> Bool { @first < other.end() and other.first < @end() }

pub type Branch { pub readonly load: Load, pub readonly shares: List<Branch> }
  claim @load.mouthfuls >= 1
  claim if @load.gesture is none { @shares.is_empty() } else { @shares.size >= 2 }
  claim @shares.is_empty() or @shares.sum(share => share.load.mouthfuls) == @load.mouthfuls
  claim @shares.is_empty() or are_in_turn(@shares, @load.first, @load.end())

// The branches carry the mouthfuls from `first` up to `end`, each going on where the last left off.
pub spec fn are_in_turn(branches: [Branch], first: Int, end: Int) -> Bool {
  if branches.size == 0 { return first == end }
  branches[0].load.first == first
    and branches[branches.size - 1].load.end() == end
    and every at in 1..branches.size { branches[at].load.first == branches[at - 1].load.end() }
}

pub fn Branch.is_tip(self) -> Bool { @load.is_tip() }

pub fn Branch.monkeys(self) -> Size {
  if @is_tip() { 1 } else { @shares.sum(share => share.monkeys()) }
}

const longest_route = 1000

// Grows the getaway of a piece of fruit, whose routes have `room` for this many more branches.
pub fn grow(
  fruit: Fruit,
  piece: Str,
  first: Size,
  mouthfuls: Size,
  edit rng: Rng,
  room: Size = longest_route,
) -> Branch {
  require mouthfuls >= 1 and room >= 1
  claim if fails BadRules { line, .. } {
    mouthfuls > room and any rule in fruit.rules { rule.line == line }
  }

  claim if succeeds {
    result.load.piece == piece and result.load.first == first and result.load.mouthfuls == mouthfuls
  }

  claim if succeeds { obeys(result, fruit) }

  plain = Load { piece, first, mouthfuls, handoffs: 0, gesture: none, choice: none }
  rule = fruit.rule_for(piece, mouthfuls) else return Branch { load: plain, shares: [] }
  choice = Choice { line: rule.line, move: rng.below(rule.moves.size) }
  move = rule.moves[choice.move]
  eaten = Load { ..plain, handoffs: move.handoffs, choice }
  fork = move.fork else return Branch { load: eaten, shares: [] }
  portions = share_out(fork, mouthfuls)
  if portions.size < 2 { return Branch { load: eaten, shares: [] } }
  if room == 1 {
    problem = "this rule takes a route past {longest_route.with_commas()} branches"
    fail BadRules { line: rule.line, problem }
  }

  var shares = List<Branch>(), next = first
  for done, portion in portions {
    invariant shares.size == done and are_in_turn(shares, first, next)
    invariant next == first + portions[..done].sum(it => it.mouthfuls)
    invariant next == first + shares.sum(share => share.load.mouthfuls)

    // Each share so far has its portion, and obeys the rules all the way up.
    invariant every at, share in shares { holds(share, portions[at]) and obeys(share, fruit) }

    // Someone else gets a mouthful too, so the food shrinks at least as fast as the room does.
    prove portion.mouthfuls < mouthfuls

    shares.push(grow(fruit, portion.piece, next, portion.mouthfuls, edit rng, room - 1))
    next += portion.mouthfuls
  }

  Branch { load: Load { ..eaten, gesture: fork.gesture }, shares }
}

// This branch, and each one above it, makes one of the moves of the first rule that applies to it,
// and its choice says which. If none applies, its food is eaten with no handoffs.
pub spec fn obeys(branch: Branch, fruit: Fruit) -> Bool {
  load = branch.load
  rule = fruit.rules.first_where(it => it.piece == load.piece and load.mouthfuls > it.over)
    else return load.choice is none and load.handoffs == 0 and branch.shares.is_empty()

  choice = load.choice else return false
  choice.line == rule.line
    and choice.move < rule.moves.size
    and makes(branch, rule.moves[choice.move])
    and every share in branch.shares { obeys(share, fruit) }
}

// The branch has the move's handoffs. It forks as the move says, unless there isn't a mouthful for
// two monkeys.
spec fn makes(branch: Branch, move: Move) -> Bool {
  if branch.load.handoffs != move.handoffs { return false }
  fork = move.fork else return branch.shares.is_empty()
  due = due_from(fork.grabs, branch.load.mouthfuls, fork.grabs.size)
  if due.size < 2 { return branch.shares.is_empty() }
  branch.load.gesture == fork.gesture
    and branch.shares.size == due.size
    and every at, share in branch.shares { holds(share, due[at]) }
}

spec fn holds(branch: Branch, portion: Portion) -> Bool {
  branch.load.piece == portion.piece and branch.load.mouthfuls == portion.mouthfuls
}

// Finds the one branch that carries a mouthful.
pub fn find_carrier(branches: [Branch], first: Int, end: Int, mouthful: Int) -> Size {
  proved require are_in_turn(branches, first, end) and first <= mouthful < end
  claim result < branches.size and branches[result].load.carries(mouthful)
  claim every at in 0..branches.size { branches[at].load.carries(mouthful) == (at == result) }

  var at = 0
  while branches[at].load.end() <= mouthful { at += 1 }

  at
}

// The loads that a mouthful travels in, from this branch up to the monkey who eats it.
pub fn Branch.route(self, mouthful: Int) -> List<Load> {
  proved require @load.carries(mouthful)
  claim is_route(self, result)
  claim every load in result { load.carries(mouthful) }

  if @is_tip() { return [@load] }
  share = @shares[find_carrier(@shares, @load.first, @load.end(), mouthful)]
  [@load] + share.route(mouthful)
}

// The loads begin at this branch, go on by one share at each fork, and stop at a tip.
pub spec fn is_route(branch: Branch, loads: [Load]) -> Bool {
  if loads.size == 0 or loads[0] != branch.load { return false }
  if branch.shares.is_empty() { return loads.size == 1 }
  any share in branch.shares { is_route(share, loads[1..]) }
}
