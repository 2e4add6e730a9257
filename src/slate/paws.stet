// The print of a sore paw, which stands beside each handoff. It's drawn in chalk.svg.
import markup
import ../grammar { Chalk }

pub fn print(transform: Str) -> Html { "<use href=\"#sore-paw\" transform=\"{transform}\"/>" }

// Prints that don't catch the pointer let it through, to the titles of the branches below.
pub fn group(prints: [Html], catches_pointer: Bool) -> Html {
  pointer_events: Literal? = if catches_pointer { none } else { "none" }
  """
    <g id="paws" fill="{Chalk.white.color}" stroke="{Chalk.white.color}" opacity=".85" pointer-events="{pointer_events}">{prints}</g>
    """
}
