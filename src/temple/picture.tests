import ../grammar { Chalk }
import ../helpers { between, branches_of }
import ../samples { banquet_of }

// The part of a picture that holds the branches.
fn tree_in(picture: Str) -> Str { between(picture, "<g id=\"tree\"", "</g>\n</g>") }

fn stroke_widths(paths: Str) -> List<F64> {
  paths.split_text("stroke-width=\"").filter_map(it => it.cut('"').0.to_float())
}

test "a durian leaves a print at each sore paw" {
  expect draw(banquet_of("durian:2 banana"), 1).count("href=\"#sore-paw\"") == 30
}

test "the prints of 200 durians are smaller than their branches are wide" {
  meal = banquet_of("durian:200")
  paws = between(draw(meal, 1), "<g id=\"paws\"", "</g>")
  sizes = paws.split_text("scale(").filter_map(it => it.cut(' ').0.to_float())
  expect sizes.size == 3000

  // A paw is 24 across, from its thumb to its last finger.
  width = climb.plan(meal, 1).limbs[0].width
  expect sizes.all(size => 0 < 24 * size.abs() < width)
}

test "each platter is labeled, and the banquet is counted" {
  picture = draw(banquet_of("durian:2 banana"), 1)
  labels = ["durian", "banana", "3 platters", "256 mouthfuls", "102 satisfied monkeys"]
  expect labels.map(label => picture.count("aria-label=\"{label}\"")) == [2, 1, 1, 1, 1]
  expect picture.contains("<title>platter 2 (banana): mouthfuls 29 to 228</title>")
}

test "a traced route is gone over from its platter to its monkey, and no branch moves" {
  meal = banquet_of("watermelon banana")
  traced = draw(meal, 1, 300)
  route = between(traced, "<g id=\"route\"", "</g>")
  expect stroke_widths(route) == [101.6, 25.4, 5.1, 5]
  last_title = traced.split_text("<title>").last() else panic("no titles")
  expect last_title.starts_with("mouthfuls 299 to 300, from platter 2 (banana)")
  expect tree_in(traced) == tree_in(draw(meal, 1))
}

test "each branch is drawn once, as wide as its mouthfuls" {
  meal = banquet_of("watermelon banana longan durian mango")
  picture = draw(meal, 1)
  branches = meal.trunks.flat_map(trunk => branches_of(trunk))
  expect stroke_widths(tree_in(picture)).sorted_by(it => it)
    == branches.map(branch => branch.load.mouthfuls).sorted().map(it => F64(it))
}

test "each platter's branches are drawn as planned, in its own fruit's chalk" {
  meal = banquet_of("watermelon durian banana")
  plan = climb.plan(meal, 1)
  getaways = tree_in(draw(meal, 1)).split_text("<g stroke=\"").list()[1..]
  expect getaways.map(it => it.cut('"').0) == [Chalk.pink, :green, :yellow].map(it => it.color)
  for limb in plan.limbs {
    path = svg.course(limb.knots, plan.mouthful_width)
    expect getaways[limb.platter].contains("\"{limb.load.mouthfuls}\" d=\"{path}\"")
  }
}
