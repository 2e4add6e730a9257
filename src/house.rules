# The house rules. Save them, change what you like, and pass the file to --rules.
#   fruit NAME MOUTHFULS CHALK SHAPE     begins a fruit, which leaves its platter as the piece NAME
#   PIECE -> MOVE                        says what becomes of one of that fruit's pieces
#   PIECE over N -> MOVE                 the same, but only for more than N mouthfuls
#   PIECE -> MOVE | MOVE                 lets the seed choose, each time
#
# The first rule that applies is used. If none does, the monkey sits down and eats. A rule that's
# hidden by one above is refused, so put a piece's rules in order of their N, largest first. So is
# a rule for a piece that no rule leads to. One that its fruit is too small for only gets a warning,
# when that fruit is served. A MOVE is:
#   eat                                  the route ends here
#   split SHARE SHARE ...                it forks, like the boughs of a tree
#   fan SHARE SHARE ...                  it forks, out and then up, like fingers
#   spray SHARE SHARE ...                it forks, in straight rays
#   zigzag N eat, zigzag N split ...     the food is first handed on whole, N times
#
# A SHARE is a piece, such as `half`. `5*finger` is five of them, and `flesh:3` weighs three times
# as much as a plain share. Mouthfuls stay whole, and a share that comes to none isn't grabbed.
# Rounding favors later shares, so their order matters. For a fig of 500 mouthfuls,
# `fig -> split pip fig:1000` feeds one monkey, where `fig -> split fig:1000 pip` feeds 500.
# `bite=3` is exactly three mouthfuls, as in `corn -> split bite=3 corn`, and `2*pip=3` is two such
# shares. They can't have a weight. The other shares divide the rest, so a fork needs at least one
# without `=`. If there's too little for all of its `=` shares, the monkey who has the food eats it.
#   CHALK: white pink red orange yellow tan green blue violet
#   SHAPE: wedge crescent cluster spiky oval round

fruit watermelon 256 pink wedge
  watermelon -> split 2*half
  half over 2 -> split 2*half

fruit banana 200 yellow crescent
  banana -> split 4*bunch
  bunch -> fan 5*hand
  hand -> fan 5*finger
  finger -> eat

fruit longan 240 tan cluster
  longan -> split bough:2 bough:3
  bough over 40 -> split bough:2 bough:3 | split 3*bough
  bough over 22 -> spray 13*berry
  bough -> spray 9*berry | spray 7*berry
  berry -> eat

fruit durian 28 green spiky
  durian -> zigzag 15 eat

# A cheek is torn from each side, and the stone goes on.
fruit mango 180 orange oval
  mango over 24 -> split cheek mango:4 cheek
  mango -> fan 3*cheek
  cheek over 3 -> split cheek:2 cheek:3

fruit rambutan 162 red cluster
  rambutan over 18 -> split 3*rambutan
  rambutan -> spray 8*tuft
  tuft -> eat

fruit mangosteen 144 violet round
  mangosteen over 14 -> split mangosteen:2 mangosteen | fan 3*mangosteen
  mangosteen over 3 -> fan 5*clove
  clove -> eat
