// These tests run the real main on a simulated machine.
import random
import server/scenarios { CommandResult, main_host, read_file, run_command, write_file }
import ./samples { banquet_of }

fn with_tool(scene: fn()) { scenarios.run(main, autostart: false, scene) }

fn run_with_rules(arguments: Str, rules: Str) -> CommandResult {
  write_file("mine.rules", rules)
  run_command("{arguments} --rules mine.rules -o meal.svg")
}

fn reported(report: Str) -> CommandResult { CommandResult { exit_code: 0, stderr: "{report}\n" } }

fn refused(message: Str) -> CommandResult {
  CommandResult { exit_code: 2, stderr: "getaway: {message}\n" }
}

fn warning(line: Int, reason: Str) -> Text {
  "getaway: mine.rules, line {line}: warning: this rule is never used, as {reason}\n"
}

fn with_any_capitals(name: Str, edit rng: random.Rng) -> Text {
  name.char_list()
    .map(letter => {
      plain: Text = "{letter}"
      if rng.chance(0.5) { plain.upper_ascii() } else { plain }
    })
    .join("")
}

const corn = """
  fruit corn 40 yellow oval
    corn over 4 -> zigzag 1 split bite=3 corn
    bite -> eat
  """

const shrunk = """
  fruit longan 60 tan cluster
    longan -> split bough:2 bough:3
    bough over 40 -> split bough:2 bough:3 | split 3*bough
    bough over 22 -> spray 13*berry
    bough -> spray 9*berry | spray 7*berry
    berry -> eat
  fruit fig 12 blue round
    fig over 12 -> split 2*half
    fig -> fan 3*pip
    half -> spray 5*pip
    pip -> eat
  """

// Drawing and tracing

test "the same banquet and seed give the same picture, printed or saved" with scenarios {
  with_tool(() => {
    picture = run_command("longan durian").stdout
    expect picture.starts_with("<svg") and picture.ends_with("</svg>\n")
    expect run_command("longan durian -o meal.svg").stdout == ""
    expect read_file("meal.svg") == picture
    expect run_command("longan durian --seed 2").stdout != picture
  })
}

test "the seed decides both how the fruit is shared and how it's drawn" with scenarios {
  with_tool(() => {
    expect run_command("longan --seed 7").stdout == temple.draw(banquet_of("longan", 7), 7)
  })
}

test "a flag or a fruit may be given twice" with scenarios {
  with_tool(() => {
    expect run_command("--show-rules --show-rules").stdout.bytes == notation.house_rules
    expect run_command("durian durian") == run_command("durian:2")
  })
}

test "a mouthful's story is told" with scenarios {
  with_tool(() => {
    expect run_command("banana durian --trace 228").stderr == """
      2 platters, 228 mouthfuls, 101 satisfied monkeys
      mouthful 228 was
      eaten as durian, mouthfuls 201 to 228, after 15 sore paws
      stolen from platter 2 (durian)

      """
  })
}

test "a mouthful is traced to its platter among another order's" with scenarios {
  with_tool(() => {
    expect run_command("Mangoes:2 durian --trace 181 -o meal.svg") == reported("""
      3 platters, 388 mouthfuls, 151 satisfied monkeys
      mouthful 181 was
      eaten as durian, mouthfuls 181 to 208, after 15 sore paws
      stolen from platter 2 (durian)
      """)
  })
}

// Studies

test "a study takes the temple's place, printed or saved" with scenarios {
  with_tool(() => {
    picture = study.draw(banquet_of("longan:3", 7), 1, 7)
    expect run_command("longan:3 --seed 7 --study 2").stdout == picture
    expect run_command("longan:3 --seed 7 --study 2 -o study.svg").stdout == ""
    expect read_file("study.svg") == picture
    expect run_command("longan:3 --seed 7 --study 2 --trace 300").stdout
      == study.draw(banquet_of("longan:3", 7), 1, 7, 300)
  })
}

test "a platter is chosen by its number, or by its fruit for the leftmost" with scenarios {
  with_tool(() => {
    bananas = run_command("--study Bananas")
    expect bananas.stderr.starts_with("""
      26 platters, 4,782 mouthfuls, 2,239 satisfied monkeys
      platter 2 (banana): 100 monkeys, mouthfuls 257 to 456

      """)
    expect run_command("--study 2") == bananas
    expect run_command("durian:3 --study 1").stderr.contains("\nplatter 1 (durian): 1 monkey")
    expect run_command("durian:3 --study 3").stderr.contains("\nplatter 3 (durian): 1 monkey")
  })
}

test "a study's tally comes after the warnings and the summary, and before the story"
    with scenarios {
  with_tool(() => {
    rules = "fruit fig 3 blue round\nfig over 12 -> split 2*fig | fan 3*fig\nfig -> split 2*fig"
    expect run_with_rules("durian fig --study fig --trace 29", rules) == reported(
      warning(2, "fig has at most 3 mouthfuls") + """
          2 platters, 31 mouthfuls, 4 satisfied monkeys
          platter 2 (fig): 3 monkeys, mouthfuls 29 to 31
          line 2: 0 branches (0 | 0)
          line 3: 5 branches
          no rule: 0 branches
          eating 1 mouthful: 3 monkeys
          mouthful 29 was
          eaten as fig, mouthful 29
          grabbed in a split from fig, mouthfuls 29 to 31
          stolen from platter 2 (fig)
          """
    )
  })
}

test "a fruit that I haven't rewritten is tallied by the lines of --show-rules" with scenarios {
  with_tool(() => {
    write_file("mine", shrunk)
    at = run_command("--show-rules").stdout.lines().find("  durian -> zigzag 15 eat")
      else panic("it's a house rule")

    expect run_command("watermelon durian --study durian --trace 260 --rules mine").stderr == """
      2 platters, 284 mouthfuls, 129 satisfied monkeys
      platter 2 (durian): 1 monkey, mouthfuls 257 to 284
      line {at + 1}: 1 branch
      no rule: 0 branches
      eating 28 mouthfuls: 1 monkey
      mouthful 260 was
      eaten as durian, mouthfuls 257 to 284, after 15 sore paws
      stolen from platter 2 (durian)

      """
  })
}

// Rewriting the rules

test "the house rules can be printed, rewritten and used" with scenarios {
  with_tool(() => {
    write_file("mine", run_command("--show-rules").stdout.replace("5*finger", "2*finger"))
    expect run_command("banana --rules mine").stderr
      == "1 platter, 200 mouthfuls, 40 satisfied monkeys\n"
  })
}

test "the notation says that rounding favors later shares, with a true example" with scenarios {
  with_tool(() => {
    notation = run_command("--show-rules").stdout
    expect notation.contains("Rounding favors later shares")
    for (rule, fed) in [("fig -> split pip fig:1000", 1), ("fig -> split fig:1000 pip", 500)] {
      expect notation.contains(rule)
      expect banquet_of("fig", 1, "fruit fig 500 blue round\n{rule}\npip -> eat").monkeys() == fed
    }
  })
}

test "the notation explains fixed shares, with a true example" with scenarios {
  with_tool(() => {
    rule = "corn -> split bite=3 corn"
    expect run_command("--show-rules").stdout.contains("exactly three mouthfuls, as in `{rule}`")
    expect banquet_of("corn", 1, "fruit corn 30 yellow oval\n{rule}\nbite -> eat").monkeys() == 10
  })
}

// Fixed shares

test "each monkey takes a bite of three mouthfuls from the corn" with scenarios {
  with_tool(() => {
    expect run_with_rules("banana corn:2 --study 3", corn) == reported("""
      3 platters, 280 mouthfuls, 126 satisfied monkeys
      platter 3 (corn): 13 monkeys, mouthfuls 241 to 280
      line 2: 12 branches
      line 3: 12 branches
      no rule: 1 branch
      eating 3 mouthfuls: 12 monkeys
      eating 4 mouthfuls: 1 monkey
      """)
  })
}

test "a cob's last bite is eaten as corn, and skips the bite's rules" with scenarios {
  with_tool(() => {
    rules = """
      fruit corn 9 yellow oval
        corn -> split bite=3 corn
        bite -> fan 3*kernel
        kernel -> eat
      """
    expect run_with_rules("corn --trace 8", rules) == reported("""
      1 platter, 9 mouthfuls, 7 satisfied monkeys
      mouthful 8 was
      eaten as corn, mouthfuls 7 to 9
      grabbed in a split from corn, mouthfuls 4 to 9
      grabbed in a split from corn, mouthfuls 1 to 9
      stolen from platter 1 (corn)
      """)
  })
}

test "a peach's flesh is divided around its stone" with scenarios {
  with_tool(() => {
    rules = """
      fruit peach 25 orange round
        peach -> split flesh:2 flesh stone=4
        flesh -> eat
        stone -> eat
      """
    expect run_with_rules("peach --study 1", rules) == reported("""
      1 platter, 25 mouthfuls, 3 satisfied monkeys
      platter 1 (peach): 3 monkeys, mouthfuls 1 to 25
      line 2: 1 branch
      line 3: 2 branches
      line 4: 1 branch
      no rule: 0 branches
      eating 4 mouthfuls: 1 monkey
      eating 7 mouthfuls: 1 monkey
      eating 14 mouthfuls: 1 monkey
      """)
  })
}

test "a fixed share is traced like any other" with scenarios {
  with_tool(() => {
    rules = """
      fruit fig 17 blue round
        fig -> fan flesh 2*pip=3 flesh
        flesh -> eat
        pip -> eat
      """
    expect run_with_rules("fig --trace 9", rules) == reported("""
      1 platter, 17 mouthfuls, 4 satisfied monkeys
      mouthful 9 was
      eaten as pip, mouthfuls 9 to 11
      grabbed in a fan from fig, mouthfuls 1 to 17
      stolen from platter 1 (fig)
      """)
  })
}

test "a fixed share goes on by its piece's own rules" with scenarios {
  with_tool(() => {
    rules = """
      fruit mango 100 orange oval
        mango over 24 -> split cheek=12 mango cheek=12
        cheek -> fan skin=2 2*slice
        skin -> eat
        slice -> eat
      """
    expect run_with_rules("mango --study 1", rules) == reported("""
      1 platter, 100 mouthfuls, 25 satisfied monkeys
      platter 1 (mango): 25 monkeys, mouthfuls 1 to 100
      line 2: 4 branches
      line 3: 8 branches
      line 4: 8 branches
      line 5: 16 branches
      no rule: 1 branch
      eating 2 mouthfuls: 8 monkeys
      eating 4 mouthfuls: 1 monkey
      eating 5 mouthfuls: 16 monkeys
      """)
  })
}

test "a weighted share that the fixed ones leave nothing for isn't grabbed" with scenarios {
  with_tool(() => {
    rules = """
      fruit fig 7 blue round
        fig -> spray 4*crumb 2*pip=3
        crumb -> eat
        pip -> eat
      """
    expect run_with_rules("fig --study 1", rules) == reported("""
      1 platter, 7 mouthfuls, 3 satisfied monkeys
      platter 1 (fig): 3 monkeys, mouthfuls 1 to 7
      line 2: 1 branch
      line 3: 1 branch
      line 4: 2 branches
      no rule: 0 branches
      eating 1 mouthful: 1 monkey
      eating 3 mouthfuls: 2 monkeys
      """)
  })
}

test "with too little for all the fixed shares, nobody grabs" with scenarios {
  with_tool(() => {
    rules = """
      fruit fig 20 blue round
        fig -> split part:3 part
        part -> fan flesh 2*pip=3
        flesh -> eat
        pip -> eat
      """
    run = run_with_rules("fig --study 1", rules)
    expect run.exit_code == 0 and run.stderr.contains("""
      platter 1 (fig): 4 monkeys, mouthfuls 1 to 20
      line 2: 1 branch
      line 3: 2 branches
      line 4: 1 branch
      line 5: 2 branches
      no rule: 0 branches
      eating 3 mouthfuls: 2 monkeys
      eating 5 mouthfuls: 1 monkey
      eating 9 mouthfuls: 1 monkey
      """)
  })
}

// Unused rules

test "a fruit can be shrunk without spoiling its file of rules" with scenarios {
  with_tool(() => {
    write_file("mine", run_command("--show-rules").stdout.replace("longan 240", "longan 60"))
    expect run_command("banana --rules mine") == run_command("banana")
    expect run_command("longan --rules mine").exit_code == 0
  })
}

test "a served fruit's unused rules get one warning each, in order of line" with scenarios {
  with_tool(() => {
    write_file("mine.rules", shrunk)
    bough = warning(3, "bough has at most 36 mouthfuls")
    halves =
      warning(8, "fig has at most 12 mouthfuls") + warning(10, "only unused rules lead to half")
    expect run_command("longan:2 banana --rules mine.rules -o meal.svg") == CommandResult {
      exit_code: 0,
      stderr: bough + "3 platters, 320 mouthfuls, 152 satisfied monkeys\n",
    }

    expect run_command("fig --rules mine.rules").stderr
      == halves + "1 platter, 12 mouthfuls, 3 satisfied monkeys\n"
    expect run_command("fig:2 longan Figs longan --rules mine.rules").stderr
      .starts_with(bough + halves + "5 platters")
    expect run_command("--rules mine.rules").stderr.starts_with(bough + "26 platters")
    expect run_command("banana --rules mine.rules") == run_command("banana")
  })
}

test "a piece that the fixed shares leave nothing for gets a warning" with scenarios {
  with_tool(() => {
    rules = "fruit fig 12 blue round\nfig -> fan flesh 4*pip=3\nflesh -> eat\npip -> eat"
    starved = warning(3, "there's never enough food to share out flesh")
    expect run_with_rules("fig", rules)
      == reported(starved + "1 platter, 12 mouthfuls, 4 satisfied monkeys")
  })
}

test "the rules that are used draw the same picture as they would alone" with scenarios {
  with_tool(() => {
    write_file("mine", shrunk)
    is_used = [true, true, false, true, true, true, true, false, true, false, true]
    var pruned = ""
    for at, line in shrunk.lines() {
      if is_used[at] { pruned.add("{line}\n") }
    }

    write_file("pruned", pruned)
    picture = run_command("longan:2 fig --rules pruned").stdout
    expect picture.starts_with("<svg")
    expect run_command("longan:2 fig --rules mine").stdout == picture
  })
}

// Refusals of the command line

test "a mistake in an order is refused" with scenarios {
  with_tool(() => {
    menu = "watermelon, banana, longan, durian, mango, rambutan, mangosteen"
    expect run_command("fig") == refused("there's no rule for `fig`, only for {menu}")
    expect run_command("banana:0")
      == refused("`banana:0` needs a number of platters from 1 to 1,000,000")
  })
}

test "an option that takes a value is refused if it's given twice" with scenarios {
  (options, name) = each(
    ("--rules a.rules --rules b.rules", "--rules"),
    ("--rules=a.rules -o a.svg --rules a.rules", "--rules"),
    ("--study banana --study banana", "--study"),
    ("--study 1 --study durian", "--study"),
    ("-o a.svg --out b.svg", "--out"),
    ("--out=a.svg -ob.svg", "--out"),
    ("-o a.svg -o a.svg", "--out"),
    ("--show-rules -o a.svg -o b.svg", "--out"),
    ("--seed 1 --seed 1", "--seed"),
    ("--trace 1 --trace 2", "--trace"),
  )
  with_tool(() => {
    write_file("a.rules", "fruit banana 10 yellow crescent\nbanana -> eat")
    write_file("b.rules", corn)
    expect run_command("banana durian {options}") == refused("{name} was given twice (see --help)")
    expect read_file("a.svg") is none and read_file("b.svg") is none
  })
}

test "a trace past the last platter's last mouthful is refused" with scenarios {
  with_tool(() => {
    expect run_command("durian --trace 29") == refused("--trace needs a mouthful from 1 to 28")
    expect run_command("durian:2 --trace 57") == refused("--trace needs a mouthful from 1 to 56")
  })
}

test "a study of what isn't there is refused, and nothing is written" with scenarios {
  with_tool(() => {
    for word in ["3", "0", "-1", "1.5", "99999999999999999999", "turnip", "banana:2"] {
      expect run_command("banana:2 --study {word} -o study.svg")
        == refused("there's no platter `{word}`, as the banquet has 2 platters")
    }

    expect run_command("banana durian --study Mangoes -o study.svg")
      == refused("there's no mango on the banquet's 2 platters")

    // An order for figs would get the second of these.
    write_file("mine", "fruit fig 1 red round\nfig -> eat\nfruit figs 1 red round\nfigs -> eat")
    expect run_command("fig --study figs --rules mine -o study.svg")
      == refused("there's no figs on the banquet's 1 platter")
    expect run_command("watermelon durian --study durian --trace 256 -o study.svg") == refused(
      "mouthful 256 is from platter 1 (watermelon), and the study is of platter 2 (durian)"
    )
    expect run_command("durian:2 --study durian --trace 29 -o study.svg")
      == refused("mouthful 29 is from platter 2 (durian), and the study is of platter 1 (durian)")
    expect run_command("durian --study 1 --trace 29 -o study.svg")
      == refused("--trace needs a mouthful from 1 to 28")
    expect read_file("study.svg") is none
    expect run_command("--show-rules --study 99") == run_command("--show-rules")
  })
}

// Refusals of the rules

test "rules that are missing or mistaken are refused, and nothing is drawn" with scenarios {
  with_tool(() => {
    write_file("typo", "fruit fig 9 red round\nfig -> fan 3*fgi")
    write_file("stray", "fruit fig 10 red round\nfig -> split 2*fig\nfgi -> fan 3*fig")
    write_file("deep", "fruit fig 5000 red round\nfig -> split fig:1000000 pip\npip -> eat")
    expect run_command("--rules lost") == refused("\"lost\": no such file or folder")
    expect run_command("--rules typo") == refused("typo, line 2: fig has no rule for fgi")
    expect run_command("{each("fig", "banana")} --rules stray")
      == refused("stray, line 3: this rule can never be used, as nothing leads from fig to fgi")
    expect run_command("fig --rules deep")
      == refused("deep, line 2: this rule takes a route past 1,000 branches")
  })
}

test "a hidden rule is refused with its line, however the lines end" with scenarios {
  with_tool(() => {
    rules = "# My fig.\rfruit fig 12 blue round\r  fig over 4 -> split 2*fig\r\n"
    expect run_with_rules("fig", rules + "  fig over 8 -> fan 3*fig\n")
      == refused("mine.rules, line 4: this rule can never be used, as line 3 always applies first")
  })
}

test "a mistake in a fixed share is refused with its line" with scenarios {
  with_tool(() => {
    expect run_with_rules("corn", corn.replace("bite=3", "bite=0"))
      == refused("mine.rules, line 2: `0` isn't a number from 1 to 1,000,000")
    expect run_with_rules("corn", corn.replace("bite=3", "bite:2=3"))
      == refused("mine.rules, line 2: `bite:2=3` can't have both a weight and `=`")
    rules = "fruit fig 12 blue round\nfig -> split half=6 half\nhalf -> fan 2*pip=3\npip -> eat"
    expect run_with_rules("fig", rules)
      == refused("mine.rules, line 3: a fan needs a share without `=`, to take the rest")
    expect read_file("meal.svg") is none
  })
}

test "a cob with too many bites for one route is refused with its line" with scenarios {
  with_tool(() => {
    expect run_with_rules("corn", corn.replace("corn 40", "corn 3002"))
      == refused("mine.rules, line 2: this rule takes a route past 1,000 branches")
  })
}

// Refusals of the picture's file, and failures to save it

test "an SVG isn't passed off as a PNG" with scenarios {
  with_tool(() => {
    run = run_command("banana -o meal.png")
    expect run.exit_code == 2 and run.stderr.contains("the picture is SVG")
    expect read_file("meal.png") is none
  })
}

test "a name that promises another format is refused, and any other is used" (seed: u8)
    with scenarios {
  var rng = random.new(Int(seed))
  with_tool(() => {
    picture = run_command("durian").stdout
    for format in ["png", "jpg", "jpeg", "gif", "webp", "bmp", "ppm", "pdf"] {
      stem = ["meal", "", "./meal.svg", "ทุเรียน"][rng.below(4)]
      ending = with_any_capitals(format, edit rng)
      name = "{stem}.{ending}"
      before: Text? = if rng.chance(0.5) { "a photograph" } else { none }
      if before is some(contents) { write_file(name, contents) }
      run = run_command("durian -o {name}")
      expect run.exit_code == 2 and run.stdout == "" and run.stderr.contains("the picture is SVG")
      expect read_file(name) == before

      // The rules aren't a picture, so they may have any name.
      expect run_command("--show-rules -o {name}") == CommandResult { exit_code: 0 }
      expect read_file(name)?.bytes == notation.house_rules

      for other in ["{name}.svg", "{name}s", "{stem}{ending}", "{stem}.a{ending}"] {
        expect run_command("durian -o {other}").exit_code == 0
        expect read_file(other) == picture
      }
    }
  })
}

test "a name that promises another format is refused whether or not it could be saved"
    with scenarios {
  with_tool(() => {
    write_file("mine", "")
    expect run_command("durian --rules mine -o {each("meal", "lost/x", "a".repeat(300))}.PNG")
      == refused("the picture is SVG, so --out can't end in .png")
  })
}

test "the rules aren't overwritten by their picture, even under another spelling" with scenarios {
  with_tool(() => {
    write_file("mine.rules", corn)
    expect run_command("corn --rules mine.rules -o ./mine.rules")
      == refused("--out would overwrite the rules")
    expect read_file("mine.rules") == corn
    write_file("typo", "fruit fig 9 red round\nfig -> fan 3*fgi")
    expect run_command("--rules typo -o ./typo") == refused("--out would overwrite the rules")
  })
}

test "a picture that can't be saved is reported" with scenarios {
  with_tool(() => {
    run = run_command("durian -o lost/meal.svg")
    expect run.exit_code == 3 and run.stdout == "" and run.stderr.contains("lost/meal.svg")
  })
}

test "a name that's too long to save isn't blamed on the rules" with scenarios {
  with_tool(() => {
    write_file("mine", "")
    expect run_command("durian --rules mine -o {"a".repeat(300)}").exit_code == 3
  })
}

test "whatever is wrong with a path, the exit code says which option had it" with scenarios {
  with_tool(() => {
    write_file("mine", "")
    write_file("locked", "")
    main_host().edit_disk(disk => disk.denied = ["locked"])
    too_long = "a".repeat(300)
    for path in ["lost/x", "mine/x", ".", "locked", too_long, "{too_long}/x"] {
      for others in ["", "--rules mine", "--show-rules", "--show-rules --rules mine"] {
        expect run_command("durian -o {path} {others}").exit_code == 3
      }

      for others in ["", "-o new.svg", "-o mine"] {
        expect run_command("durian --rules {path} {others}").exit_code == 2
      }
    }
  })
}
