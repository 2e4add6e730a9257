const fig = "fruit fig 12 violet round\n"

fn refusal(source: Str) -> Text {
  _ = parse(source) catch e { return "{e.line}: {e.problem}" }
  "accepted"
}

test "every part of the notation is read" {
  [fruit] = parse(fig + "fig over 4 -> zigzag 3 fan 2*fig seed:5 | eat  # a note\r\nseed->eat")
    else panic("expected one fruit")
  grabs: List<Grab> = [
    Grab { piece: "fig" },
    Grab { piece: "fig" },
    Grab { piece: "seed", weight: 5 },
  ]
  fan = Move { handoffs: 3, fork: Fork { gesture: :fan, grabs } }
  expect fruit == Fruit {
    name: "fig",
    mouthfuls: 12,
    chalk: :violet,
    shape: :round,
    rules: [
      Rule { piece: "fig", over: 4, moves: [fan, Move {}], line: 2 },
      Rule { piece: "seed", over: 0, moves: [Move {}], line: 3 },
    ],
  }
}

test "the first rule that applies is used" {
  fruit = parse(fig + "fig over 8 -> eat\nfig over 4 -> eat")[0]
  expect [9, 8, 5, 4].map(mouthfuls => fruit.rule_for("fig", mouthfuls)?.line) == [2, 3, 3, none]
}

test "rules that make no sense are refused with their line" {
  expect refusal("fig -> eat") == "1: a rule needs a fruit line above it"
  expect refusal("\n" + fig) == "2: fig has no rule for fig"
  expect refusal(fig + "fig -> split fig hlaf") == "2: fig has no rule for hlaf"
  expect refusal(fig + "fig -> eat\n" + fig) == "3: fig is given twice"
  expect refusal(fig + "fig -> split fig") == "2: a split needs at least two shares"
  expect refusal(fig + "fig -> fan 0*fig") == "2: `0` isn't a number from 1 to 1,000,000"
  expect refusal(fig + "fig -> fan 2*fig:1000001").starts_with("2: `1000001` isn't a number")
  expect refusal(fig + "fig -> zigzag 3").starts_with("2: a move ends with")
  expect refusal(fig + "fig -> eat |").starts_with("2: a move ends with")
  expect refusal(fig + "fig under 3 -> eat").starts_with("2: expected `PIECE`")
  expect refusal("fruit <b> 1 red round").starts_with("1: `<b>` isn't a name")
  expect refusal("fruit fig 1 puce round").starts_with("1: `puce` isn't one of white, pink")
  expect refusal("fruit fig 1 red cube").starts_with("1: `cube` isn't one of wedge, crescent")
  expect refusal("fruit fig").starts_with("1: expected `fruit NAME")
}

test "a rewritten fruit replaces the house's, and the others stay" {
  fruits = rewrite(house_fruits(), parse("fruit banana 9 blue oval\nbanana -> eat"))
  expect fruits.size == house_fruits().size
  expect fruits.filter(fruit => fruit.name == "banana").map(fruit => fruit.mouthfuls) == [9]
}

test "damaged rules are read or refused, and never crash" (position: u16, byte: u8) {
  var source = copy house_rules
  source[Int(position) % source.size] = byte
  _ = parse(source) catch e {
    expect 1 <= e.line <= source.count(each_byte => each_byte == '\n') + 1
  }
}
