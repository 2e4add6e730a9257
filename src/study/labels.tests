import random
import ../banquet { Order }
import ../helpers { points_along }
import ../samples { any_fruit, banquet_of }

fn marks_of(limb: Limb) -> List<Point> { points_along(limb, per_curve: 100, per_line: 100) }

// Whether a box around this point would touch the letters.
fn Label.meets(self, at: Point, half: Point) -> Bool {
  apart = (at - @middle).abs() - half
  apart.x < lettering.width(@piece) * @height / 2 and apart.y < @height / 2
}

// Each label leads to a branch that carries its piece, and has nothing written or drawn over it.
fn checked_pieces(plan: Crown) -> List<Text> {
  labels = place(plan)
  for nth, label in labels {
    expect not labels[..nth].any(
      it => it.piece == label.piece or label.meets(it.middle, it.half_size())
    )
    expect plan.limbs.any(limb => {
      limb.load.piece == label.piece
        and marks_of(limb).any(at => (at - label.from).length() < limb.width / 2 + 1)
    })

    expect label.meets(label.to, point(1, 1) * (label.height / 2))
    expect not plan.limbs.any(limb => {
      marks_of(limb).any(at => label.meets(at, point(0.35, 0.35) * limb.width))
    })

    expect not plan.seats.any(seat => {
      label.meets(
        plan.limbs[seat.tip].end() + point(0, 0.3) * seat.height,
        point(0.55, 0.7) * seat.height,
      )
    })
  }

  labels.map(label => label.piece)
}

test "every piece of a house fruit is named, in large letters" {
  fruit = each("watermelon", "banana", "longan", "durian", "mango", "rambutan", "mangosteen")
  plan = crown.plan(banquet_of(fruit, each(1..=3)), 0)
  expect place(plan).all(label => label.height > 20)
  expect Set.of(checked_pieces(plan)) == Set.of(plan.limbs.map(limb => limb.load.piece))
}

test "the pieces of made-up rules are named clearly, or not at all" (seed: Int) {
  var rng = random.new(seed)
  meal = banquet.lay([Order { fruit: any_fruit("fig", 60, edit rng), platters: 1 }], seed)
  expect checked_pieces(crown.plan(meal, 0)).has("fig")
}

test "a name that's too long for the slate is left out" {
  long = "a".repeat(400)
  rules = "fruit fig 4 red round\nfig -> fan {long} pip\n{long} -> eat\npip -> eat"
  expect checked_pieces(crown.plan(banquet_of("fig", 1, rules), 0)).join(" ") == "fig pip"
}

test "a twig in the thick of a fan is named too" {
  rules = "fruit fig 121 red round\nfig -> fan 60*pip core 60*pip\npip -> eat\ncore -> eat"
  few = "fruit fig 21 red round\nfig -> fan 10*pip core 10*pip\npip -> eat\ncore -> eat"
  expect checked_pieces(crown.plan(banquet_of("fig", 1, each(few, rules)), 0)).join(" ")
    == "fig pip core"
}
