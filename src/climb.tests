import ./samples { banquet_of }

const odd_rules = """
  fruit fig 90 violet round
    fig over 20 -> zigzag 3 fan fig:9 fig | spray 4*fig | split fig pip
    fig -> zigzag 1 eat | fan 30*pip
    pip -> eat
  fruit crumb 1 white round
    crumb -> split 2*crumb
  """

table Menu | text: Str {
  crumb    | "crumb"
  whole    | "durian:5"
  one      | "watermelon"
  modest   | "watermelon banana longan durian"
  odd      | "fig:3 crumb:4 mango rambutan mangosteen"
}

fn climb_of(menu: Menu, seed: Int) -> Climb { plan(banquet_of(menu.text, seed, odd_rules), seed) }

test "the tips are exactly the temple's perches" (menu: Menu, seed: Int) {
  climb = climb_of(menu, seed)
  var rng = random.stream(seed, 1)
  tips = climb.limbs.filter(limb => limb.load.gesture is none).map(limb => limb.end())
  expect tips.sorted_by(it => (it.x, it.y))
    == climb.temple.perches(edit rng).sorted_by(it => (it.x, it.y))
}

test "at a fork the shares lie edge to edge across their parent's end" (menu: Menu, seed: Int) {
  climb = climb_of(menu, seed)
  for _, shares in climb.limbs
      .filter(limb => limb.parent is not none)
      .group_by(limb => limb.parent) {
    parent = climb.limbs[shares[0].parent else panic("it's a share")]
    across = routes.final_heading(parent.knots).perpendicular() * (-climb.mouthful_width / 2)
    var edge = parent.end() - across * F64(parent.load.mouthfuls)
    for share in shares {
      expect (share.start() - across * F64(share.load.mouthfuls) - edge).length() < 1e-6
      edge = share.start() + across * F64(share.load.mouthfuls)
    }

    expect (parent.end() + across * F64(parent.load.mouthfuls) - edge).length() < 1e-6
  }
}

test "each trunk rises from its platter, and every route stays on the slate" (
  menu: Menu,
  seed: Int,
) {
  climb = climb_of(menu, seed)
  expect climb.limbs.filter(limb => limb.parent is none).map(limb => limb.start())
    == climb.places.map(place => place.at)
  for limb in climb.limbs {
    expect limb.knots.all(knot => knot.at.x.abs() < 1450 and table_top < knot.at.y < 1750)
    expect limb.knots.all(knot => knot.back.is_finite() and knot.ahead.is_finite())
  }
}

test "three durians take the three summits" {
  climb = plan(banquet_of("durian:3 banana:2"), 1)
  expect climb.limbs.filter(limb => limb.load.piece == "durian").map(limb => limb.end())
    == temple.Tower.all.map(tower => climb.temple.summit(tower))
}

test "a lone durian takes the nearest summit" {
  (menu, tower) =
    each(("durian banana mango", 0), ("banana durian mango", 1), ("banana mango durian", 2))
  climb = plan(banquet_of(menu), 1)
  expect climb.limbs.filter(limb => limb.load.piece == "durian").map(limb => limb.end())
    == [climb.temple.summit(temple.Tower.all[tower])]
}

// Points all along the routes.
fn chalk_marks(climb: Climb) -> List<Point> {
  var marks = List<Point>()
  for limb in climb.limbs {
    for at in 1..limb.knots.size {
      (from, to) = (limb.knots[at - 1], limb.knots[at])
      for step in 0..8 {
        t = F64(step) / 8
        middle = (from.at + from.ahead).mix(to.at + to.back, t)
        first = from.at.mix(from.at + from.ahead, t).mix(middle, t)
        marks.push(first.mix(middle.mix((to.at + to.back).mix(to.at, t), t), t))
      }
    }
  }

  marks
}

test "the routes alone make three towers, and leave the sky between them empty" (seed: u8) {
  menu =
    each("banana", "mango", "durian:3", "watermelon banana longan durian", "longan:3 rambutan:4")
  marks = chalk_marks(plan(banquet_of(menu, seed), seed))
  for middle in [-870.0, 0, 870] {
    expect marks.any(mark => (mark.x - middle).abs() < 200 and mark.y > 1050)
  }

  expect not marks.any(mark => 420 < mark.x.abs() < 490 and mark.y > 600)
}

test "a trunk that's nibbled away one mouthful at a time doesn't creep into the sky" {
  rules = "fruit loaf 990 tan oval\nloaf -> split loaf:1000000 nibble\nnibble -> eat"
  marks = chalk_marks(plan(banquet_of("loaf", 1, rules), 1))
  expect not marks.any(mark => 420 < mark.x.abs() < 490 and mark.y > 600)
}
