// getaway [FRUIT[:PLATTERS]...] [-o FILE] [--rules FILE] [--seed N] [--study PLATTER]
//   [--trace MOUTHFUL]
import cli
import io
import system
import ./banquet { Banquet, Order }
import ./grammar { BadRules, Fruit }
import ./notation
import ./tally
import ./study/picture as study
import ./temple/picture as temple

// Draws, in chalk, how the monkeys of Lopburi stole a banquet.
data Options {
  fruits: List<Text>,  // such as `watermelon banana:3 durian`; name none for the house feast
  out: cli.File?,      // save the SVG here, and don't print it
  rules: cli.File?,    // rewrite or add fruits with the rules in this file
  show_rules: Bool,    // print the house rules and their notation, and stop
  seed: Int = 1,       // another number gives another getaway
  study: Text?,        // draw and tally just this platter, given by its number or its fruit
  trace: Int?,         // follow this mouthful back to its platter
}

Options is cli.Cli {
  fruits as "FRUIT", out as "-o --out", study as "--study PLATTER", trace as "--trace MOUTHFUL"
}

type Failure = bad_input(Text) | write_failed(Text)

fn bad_rules(file: Path, mistake: BadRules) -> Failure {
  :bad_input("{file}, line {mistake.line}: {mistake.problem}")
}

fn read_fruits(rules: Path?) -> List<Fruit> {
  file = rules else return notation.house_fruits()
  source = io.read(file) catch e { fail Failure.bad_input("{e}") }
  rewritten = notation.parse(source) catch e { fail bad_rules(file, e) }
  grammar.rewrite(notation.house_fruits(), rewritten)
}

fn read_orders(options: Options, fruits: [Fruit]) -> List<Order> {
  var orders = List<Order>()
  for word in if options.fruits.is_empty() { banquet.house_feast } else { options.fruits } {
    orders.push(banquet.read_order(word, fruits) catch e { fail Failure.bad_input(e.problem) })
  }

  orders
}

fn lay_banquet(orders: [Order], options: Options) -> Banquet {
  rules = options.rules?.path()
  banquet.lay(orders, options.seed) catch e {
    fail bad_rules(rules else panic("the house's fruits are too small to be refused"), e)
  }
}

// The house's fruits use all of their rules, so any that's unused is in this file.
fn warn_of_unused_rules(file: Path, orders: [Order]) {
  for rule in banquet.unused_rules(orders) {
    warning = "{file}, line {rule.line}: warning: this rule is never used, as {rule.reason}"
    Log.line("getaway: {system.unquoted_line(warning)}")
  }
}

fn write(out: Path?, contents: [u8]) {
  io.save_or_print(out, add => add(contents)) catch e { fail Failure.write_failed("{e}") }
}

fn refuse_to_overwrite_rules(options: Options) {
  (some(out), some(rules)) = (options.out, options.rules) else return

  // The output is looked at first, so that any failure to compare them is down to the rules.
  _ = io.stat(out.path()) catch e { fail Failure.write_failed("{e}") }
  is_same = io.is_same_file(out.path(), rules.path()) catch e { fail Failure.bad_input("{e}") }
  if is_same { fail Failure.bad_input("--out would overwrite the rules") }
}

const other_formats: List<Text> = [".png", ".jpg", ".jpeg", ".gif", ".webp", ".bmp", ".ppm", ".pdf"]

fn refuse_other_formats(out: cli.File) {
  name = out.text().lower_ascii()
  if other_formats.first_where(ending => name.ends_with(ending)) is some(ending) {
    fail Failure.bad_input("the picture is SVG, so --out can't end in {ending}")
  }
}

fn tell_story(meal: Banquet, mouthful: Int, studied: Size?) -> Text {
  trail = meal.follow(mouthful)
    else fail Failure.bad_input("--trace needs a mouthful from 1 to {meal.mouthfuls}")

  if studied is some(at) and at != trail.platter {
    (source, subject) = (meal.platter_label(trail.platter), meal.platter_label(at))
    fail Failure.bad_input("mouthful {mouthful} is from {source}, and the study is of {subject}")
  }

  "mouthful {mouthful} was\n{meal.tell(trail)}"
}

fn run(options: Options) {
  if not options.show_rules and options.out is some(out) { refuse_other_formats(out) }
  refuse_to_overwrite_rules(options)
  if options.show_rules { return write(options.out?.path(), notation.house_rules) }
  fruits = read_fruits(options.rules?.path())
  orders = read_orders(options, fruits)
  meal = lay_banquet(orders, options)
  var report = meal.summary(), studied: Size? = none
  if options.study is some(word) {
    at = meal.find_platter(word, fruits) catch e { fail Failure.bad_input(e.problem) }
    fruit = fruits.first_where(it => it.name == meal.platters[at].fruit) else panic("it was served")
    report += "\n{tally.report(meal, at, fruit)}"
    studied = at
  }

  if options.trace is some(mouthful) { report += "\n{tell_story(meal, mouthful, studied)}" }
  picture = match studied {
    some(at) => study.draw(meal, at, options.seed, options.trace)
    none => temple.draw(meal, options.seed, options.trace)
  }

  write(options.out?.path(), picture)
  if options.rules is some(file) { warn_of_unused_rules(file.path(), orders) }
  io.print_error(report)
}

fn report_error(exit_code: u8, message: Str) -> u8 {
  io.report(exit_code, "getaway: {system.unquoted_line(message)}")
}

fn main() -> u8 {
  options = cli.read<Options>("getaway", reject_repeats: true) catch e { return cli.report(e) }
  run(options) catch failure {
    return match failure {
      :bad_input(message) => report_error(2, message)
      :write_failed(message) => report_error(3, message)
    }
  }

  0
}
