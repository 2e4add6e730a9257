import ../getaway { Branch }
import ../grammar { Chalk }
import ../samples { banquet_of }

fn widths_of(branch: Branch) -> List<Int> {
  [branch.load.mouthfuls] + branch.shares.flat_map(share => widths_of(share))
}

// The part of a picture that holds the branches.
fn tree_in(picture: Str) -> Str {
  (picture.cut_text("<g id=\"tree\"").1 else panic("no tree")).cut_text("</g>\n</g>").0
}

fn stroke_widths(paths: Str) -> List<F64> {
  paths.split_text("stroke-width=\"").filter_map(it => it.cut('"').0.to_float())
}

test "a durian leaves a print at each sore paw" {
  expect draw(banquet_of("durian:2 banana"), 1).count("href=\"#sore-paw\"") == 30
}

test "the prints of 200 durians are smaller than their branches are wide" {
  meal = banquet_of("durian:200")
  paws = (draw(meal, 1).cut_text("<g id=\"paws\"").1 else panic("no paws")).cut_text("</g>").0
  sizes = paws.split_text("scale(").filter_map(it => it.cut(' ').0.to_float())
  expect sizes.size == 3000

  // A paw is 24 across, from its thumb to its last finger.
  width = climb.plan(meal, 1).limbs[0].width
  expect sizes.all(size => 0 < 24 * size.abs() < width)
}

test "each platter is labeled, and the banquet is counted" {
  picture = draw(banquet_of("durian:2 banana"), 1)
  labels = ["durian", "banana", "3 platters", "256 mouthfuls", "102 satisfied monkeys"]
  expect labels.map(label => picture.count("aria-label=\"{label}\"")) == [2, 1, 1, 1, 1]
  expect picture.contains("<title>platter 2 (banana): mouthfuls 29 to 228</title>")
}

test "a traced route is gone over from its platter to its monkey, and no branch moves" {
  meal = banquet_of("watermelon banana")
  traced = draw(meal, 1, 300)
  route = (traced.cut_text("<g id=\"route\"").1 else panic("no route")).cut_text("</g>").0
  expect stroke_widths(route) == [101.6, 25.4, 5.1, 5]
  last_title = traced.split_text("<title>").last() else panic("no titles")
  expect last_title.starts_with("mouthfuls 299 to 300, from platter 2 (banana)")
  expect tree_in(traced) == tree_in(draw(meal, 1))
}

test "each branch is drawn once, as wide as its mouthfuls" {
  meal = banquet_of("watermelon banana longan durian mango")
  picture = draw(meal, 1)
  expect stroke_widths(tree_in(picture)).sorted_by(it => it)
    == meal.trunks.flat_map(trunk => widths_of(trunk)).sorted().map(it => F64(it))
}

test "each platter's branches are drawn as planned, in its own fruit's chalk" {
  meal = banquet_of("watermelon durian banana")
  plan = climb.plan(meal, 1)
  getaways = tree_in(draw(meal, 1)).split_text("<g stroke=\"").list()[1..]
  expect getaways.map(it => it.cut('"').0) == [Chalk.pink, :green, :yellow].map(it => it.color)
  for limb in plan.limbs {
    path = svg.course(limb.knots, plan.mouthful_width)
    expect getaways[limb.platter].contains("\"{limb.load.mouthfuls}\" d=\"{path}\"")
  }
}
