import ../helpers { check_edge_to_edge, points_along }
import ../samples { any_banquet, any_cobs, any_nibbled_banquet, banquet_of }

const odd_rules = """
  fruit fig 90 violet round
    fig over 20 -> zigzag 3 fan fig:9 fig | spray 4*fig | split fig pip
    fig -> zigzag 1 eat | fan 30*pip
    pip -> eat
  fruit crumb 1 white round
    crumb -> split 2*crumb
  """

table Menu | text: Str? {
  crumb    | "crumb"
  whole    | "durian:5"
  one      | "watermelon"
  modest   | "watermelon banana longan durian"
  odd      | "fig:3 crumb:4 mango rambutan mangosteen"
  made_up  | none
}

fn climb_of(menu: Menu, seed: Int) -> Climb {
  text = menu.text else return plan(any_banquet(seed), seed)
  plan(banquet_of(text, seed, odd_rules), seed)
}

test "the tips are exactly the temple's perches" (menu: Menu, seed: Int) {
  climb = climb_of(menu, seed)
  var rng = random.stream(seed, 1)
  tips = climb.limbs.filter(limb => limb.is_tip()).map(limb => limb.end())
  expect tips.sorted_by(it => (it.x, it.y))
    == climb.temple.perches(edit rng).sorted_by(it => (it.x, it.y))
}

test "at a fork the shares lie edge to edge across their parent's end" (menu: Menu, seed: Int) {
  climb = climb_of(menu, seed)
  check_edge_to_edge(climb.limbs, climb.mouthful_width)
}

test "each trunk rises from its platter, and every route stays on the slate" (
  menu: Menu,
  seed: Int,
) {
  climb = climb_of(menu, seed)
  expect climb.limbs.filter(limb => limb.parent is none).map(limb => limb.start())
    == climb.places.map(place => place.at)
  for limb in climb.limbs {
    expect limb.knots.all(knot => knot.at.x.abs() < 1450 and table_top < knot.at.y < 1750)
    expect limb.knots.all(knot => knot.back.is_finite() and knot.ahead.is_finite())
  }
}

test "three durians take the three summits" {
  climb = plan(banquet_of("durian:3 banana:2"), 1)
  expect climb.limbs.filter(limb => limb.load.piece == "durian").map(limb => limb.end())
    == temple.Tower.all.map(tower => climb.temple.summit(tower))
}

test "a lone durian takes the nearest summit" {
  (menu, tower) =
    each(("durian banana mango", 0), ("banana durian mango", 1), ("banana mango durian", 2))
  climb = plan(banquet_of(menu), 1)
  expect climb.limbs.filter(limb => limb.load.piece == "durian").map(limb => limb.end())
    == [climb.temple.summit(temple.Tower.all[tower])]
}

// The shares that slant away, in one curve, from upright forks of this kind. A share that went
// straight on would look the same for every kind.
fn slanting_shares(climb: Climb, gesture: Gesture) -> List<Limb> {
  climb.limbs.filter(limb => {
    parent = climb.limbs[limb.parent else return false]
    chord = limb.end() - limb.start()
    parent.load.gesture == gesture
      and curves.final_heading(parent.knots).y > 0.98
      and limb.knots.size == 2
      and chord.x.abs() > chord.y / 2
  })
}

// How far each share is above the straight line between its ends, as a fraction of that line's
// length, from the least to the most.
fn bows(shares: [Limb], t: F64) -> List<F64> {
  shares
    .map(share => {
      chord = share.end() - share.start()
      step = curves.along(share.knots[0], share.knots[1], t) - share.start()
      to_the_left = (chord.x * step.y - chord.y * step.x) / chord.dot(chord)
      if chord.x < 0 { -to_the_left } else { to_the_left }
    })
    .sorted_by(it => it)
}

fn median(sorted: [F64]) -> F64 { sorted[sorted.size / 2] }

test "a split bends away like a bough, a fan goes out and then up, and a spray is straight" {
  seed = each(1..=4)
  gesture = each(Gesture.all)
  climb = plan(banquet_of("watermelon banana longan mango rambutan mangosteen", seed), seed)
  shares = slanting_shares(climb, gesture)
  expect shares.size >= 6
  (early, late) = (bows(shares, 0.2), bows(shares, 0.7))
  match gesture {
    :split => { expect early[0] > 0.025 and median(late).abs() < 0.03 }
    :fan => { expect median(early) < 0 and median(late) < -0.08 }
    :spray => { expect (early + late).all(bow => bow.abs() < 0.02) }
  }
}

// How far a zigzag goes to the right, from each of its corners above this height to the next.
fn swings(limb: Limb, above: F64) -> List<F64> {
  corners = zigzags.handoff_joints(limb.knots, limb.load.handoffs).filter(it => it.at.y > above)
  List.filled_by(corners.size - 1, at => corners[at + 1].at.x - corners[at].at.x)
}

fn is_zigzag(swings: [F64], least: F64) -> Bool {
  swings.all(swing => swing.abs() > least)
    and List.filled_by(swings.size - 1, at => swings[at] * swings[at + 1]).all(it => it < 0)
}

test "a durian zigzags upward, by several times its own width" (seed: u8) {
  menu = each("durian", "durian:5", "watermelon banana longan durian", "durian:3 banana:12")
  climb = plan(banquet_of(menu, seed), seed)
  for durian in climb.limbs.filter(limb => limb.load.piece == "durian") {
    on_the_tower = swings(durian, above: 100)
    expect on_the_tower.size >= 9
    expect is_zigzag(on_the_tower, least: max(3 * durian.width, 60))
    expect durian.knots.map(knot => knot.at.y).is_sorted()
  }
}

test "a durian with the temple to itself spans its tower" (seed: u8) {
  durian = plan(banquet_of("durian", seed), seed).limbs[0]
  expect swings(durian, above: 100).any(swing => swing.abs() > 500)
}

test "food zigzags before it forks, and its shares zigzag even at a tower's edge" (seed: u8) {
  rules = "fruit fig 60 red round\nfig -> zigzag 3 fan 60*bit\nbit -> zigzag 8 eat"
  climb = plan(banquet_of("fig", seed, rules), seed)
  expect is_zigzag(swings(climb.limbs[0], above: table_top), least: 10)
  high = climb.limbs.filter(limb => limb.end().y > 600)
  expect high.size > 20
  expect high.all(limb => is_zigzag(swings(limb, above: 100), least: 60))
}

// Points all along the routes.
fn chalk_marks(climb: Climb) -> List<Point> {
  climb.limbs.flat_map(limb => points_along(limb, per_curve: 8, per_line: 8))
}

// Between the towers, outside them, or beside their summits. These numbers are read off the
// picture, so that they don't move with the temple's.
fn is_sky(mark: Point) -> Bool {
  across = mark.x.abs()
  (mark.y > 500 and (420 < across < 490 or across > 1250))
    or (mark.y > 1250 and (350 < across < 620 or across > 1120))
    or (mark.y > 1500 and across > 250)
}

test "the routes alone make three towers, and leave the sky between them empty" (seed: u8) {
  menu =
    each("banana", "mango", "durian:3", "watermelon banana longan durian", "longan:3 rambutan:4")
  marks = chalk_marks(plan(banquet_of(menu, seed), seed))
  for middle in [-870.0, 0, 870] {
    expect marks.any(mark => (mark.x - middle).abs() < 200 and mark.y > 1050)
  }

  expect not marks.any(is_sky)
}

test "a trunk that's nibbled away one mouthful at a time doesn't creep into the sky" {
  rules = "fruit loaf 990 tan oval\nloaf -> split loaf:1000000 nibble\nnibble -> eat"
  marks = chalk_marks(plan(banquet_of("loaf", 1, rules), 1))
  expect not marks.any(is_sky)
}

fn marks_in_the_sky(meal: Banquet, seed: Int) -> List<Point> {
  chalk_marks(plan(meal, seed)).filter(is_sky)
}

test "a zigzag at a tower's edge swings inward" {
  rules = "fruit durian 600 blue round\ndurian -> zigzag 2 fan durian durian:7"
  seed = each(1..=4)
  expect marks_in_the_sky(banquet_of("durian watermelon:5", seed, rules), seed) == []
}

test "a thick zigzag forks under the sky if its shares are bound for two towers" {
  rules = "fruit fig 366 blue round\nfig -> zigzag 15 fan 2*half\nhalf -> eat"
  expect marks_in_the_sky(banquet_of("durian fig:2", 1, rules), 1) == []
}

test "a zigzag with one corner gets to its tower under the sky" {
  rules = "fruit fig 600 blue round\nfig -> zigzag 2 fan bit bit:7\nbit -> zigzag 1 split 2*bit"
  expect marks_in_the_sky(banquet_of("fig:2 banana", 0, rules), 0) == []
}

test "a thin share of a thick branch doesn't drift into the sky" {
  rules = """
    fruit fig 600 blue round
      fig -> zigzag 1 spray bit bit:40
      bit -> zigzag 1 spray fig:40 3*bit
    """
  expect marks_in_the_sky(banquet_of("fig watermelon:5", 4, rules), 4) == []
}

test "a zigzag from a fork that faces the sky turns back in time" (seed: Int) {
  var rng = random.new(seed)
  start = Joint { at: each(point(300, 500), point(375, 697)), heading: point(0.8, 0.6) }
  zigzag = Zigzag { start, goal: point(0, 1450), handoffs: 1, width: 1 }
  knots = zigzag.course(Temple(500), each(-1.0, 1.0), edit rng)
  expect not knots.any(knot => is_sky(knot.at))
}

test "a zigzag doesn't run off the end of a cornice" {
  expect marks_in_the_sky(any_banquet(3312570827081441), 3312570827081441) == []
}

test "a thick trunk that climbs in short steps turns in above the galleries" {
  rules = "fruit fig 728 blue round\nfig over 556 -> split fig:1000 pip\npip -> zigzag 3 eat"
  expect marks_in_the_sky(banquet_of("banana:6 watermelon:5 fig:8", 1120, rules), 1120) == []
}

test "a twig that sets out from a gallery gets to its tower under the sky" {
  rules = "fruit fig 512 blue round\nfig over 400 -> zigzag 15 spray fig:400 5*pip\npip -> eat"
  expect marks_in_the_sky(banquet_of("fig:2 longan:3", 1068, rules), 1068) == []
}

test "no rules send a route into the sky" (seed: Int) {
  expect marks_in_the_sky(any_banquet(seed), seed) == []
}

test "no rules with fixed shares send a route into the sky" (seed: Int) {
  expect marks_in_the_sky(any_banquet(seed, has_fixed: true), seed) == []
}

test "a cob that's bitten all the way up sends no route into the sky" (seed: Int) {
  expect marks_in_the_sky(any_cobs(seed), seed) == []
}

// Few of these have a trunk at the end of a gallery, so this tries more than a generated test
// would.
test "no nibbling sends a route into the sky" {
  set_time_limit(120s)
  seed = each(0..500)
  expect marks_in_the_sky(any_nibbled_banquet(seed), seed) == []
}

fn cob(mouthfuls: Int) -> Text {
  "fruit corn {mouthfuls} yellow oval\ncorn over 4 -> zigzag 1 split bite=3 corn\nbite -> eat"
}

// Where a lone cob forks, from its platter up.
fn bites_of(mouthfuls: Int, seed: Int) -> List<Point> {
  climb = plan(banquet_of("corn", seed, cob(mouthfuls)), seed)
  climb.limbs.filter(limb => not limb.is_tip()).map(limb => limb.end())
}

fn rises(forks: [Point]) -> List<F64> {
  List.filled_by(forks.size - 1, at => forks[at + 1].y - forks[at].y)
}

test "a cob's 32 forks are strung along its way up a tower" (seed: u8) {
  forks = bites_of(100, seed)
  expect forks.size == 32 and rises(forks).all(rise => rise >= 10)
  expect forks[31].y > 800
}

test "a longer cob's forks are spread as far as there's room" (seed: u8) {
  (mouthfuls, least) = each((300, 2.5), (1500, 0.25))
  expect rises(bites_of(mouthfuls, seed)).all(rise => rise > least)
}

// Each of a route's first 40 forks is at least 5 from the one before. That goes for a long stem
// too, since the bites that leave it there have routes of up to 40 forks.
fn Climb.check_forks(self) {
  if @temple.monkeys > 500 { return }
  var forks_below = List<Int>()
  for limb in @limbs {
    below = limb.parent.map(at => forks_below[at] + 1) else 0
    forks_below.push(below)
    if limb.parent is some(at) and not limb.is_tip() and below < 40 {
      expect (limb.end() - @limbs[at].end()).length() >= 5
    }
  }
}

test "no fork is lost in the one before it" (menu: Menu, seed: Int) {
  climb_of(menu, seed).check_forks()
}

test "no fork of fixed shares, a nibbled stem or a cob is lost in the one before it" (seed: Int) {
  for meal in [any_banquet(seed, has_fixed: true), any_nibbled_banquet(seed), any_cobs(seed)] {
    plan(meal, seed).check_forks()
  }
}
