// The slate in its frame, which every picture is drawn on. The chalk's texture comes from the
// filters in chalk.svg.
import markup
import random { Rng }
import ./monkeys
import ./plane { point, wobble }
import ./svg { pair }

const definitions: Html = embed "chalk.svg"

// A picture's layers, from the back to the front. The branches are drawn with the side of the
// chalk, and the figures with its point. Each layer is in parts, since joining vast ones is slow.
pub data Picture { subject: Text, backdrop: List<Html>, branches: List<Html>, figures: List<Html> }

// If a mouthful is traced, the branches are dimmed, so that its route stands out.
pub fn Picture.into_svg(take self, traced: Int?) -> Text {
  Picture { subject, backdrop, branches, figures } = take self
  whole: Html = """
    <svg xmlns="http://www.w3.org/2000/svg" viewBox="-1500 -1850 3000 2400">
    <title>The Great Fruit Getaway: {subject}</title>
    <defs>{definitions}{monkeys.definitions()}</defs>{on_own_lines(backdrop)}<g filter="url(#dragged)" opacity="{if traced is none { 1.0 } else { 0.5 }}">{branches}</g>
    <g filter="url(#pointed)">{on_own_lines(figures)}</g>
    {frame}
    </svg>

    """
  whole.into_text()
}

// Puts a line break before each part, and after the last.
pub fn on_own_lines(take parts: List<Html>) -> List<Html> {
  var lines: List<Html> = ["\n"]
  for part in take parts {
    lines.push(part)
    lines.push("\n")
  }

  lines
}

pub fn background(edit rng: Rng) -> Html {
  var wipes = List<Html>()
  for _ in 0..9 {
    from = point(wobble(edit rng, 1500) - 400, 800 + wobble(edit rng, 1000))
    step = point(800 + wobble(edit rng, 300), wobble(edit rng, 300))
    arc = "M{pair(from)}q{pair(step * 0.5 + point(0, 220))} {pair(step)}"
    wipes.push("<path d=\"{arc}\" stroke-width=\"{rng.between(90, 220)}\"/>")
  }

  """
    <rect x="-1500" y="-1850" width="3000" height="2400" fill="url(#slate)"/>
    <rect x="-1500" y="-1850" width="3000" height="2400" filter="url(#haze)"/>
    <g fill="none" stroke="#fff" stroke-opacity=".025" stroke-linecap="round" filter="url(#rubbed)">{wipes}</g>
    """
}

const frame: Html = """
  <g fill="none">
  <rect x="-1500" y="-1850" width="3000" height="2400" stroke="#0c0f11" stroke-width="66"/>
  <rect x="-1500" y="-1850" width="3000" height="2400" stroke="#8a6540" stroke-width="56"/>
  <rect x="-1500" y="-1850" width="3000" height="2400" stroke="#684a2d" stroke-width="44"/>
  </g>
  """
