// Where the temple's paw prints go, and how large they are.
import markup
import ../slate/paws
import ../slate/plane { Point, point }
import ../slate/svg { number, pair }
import ./climb { Climb }
import ./zigzags

// The routes can still be followed under this many paw prints of size 1.
const room_for_paws = 80.0

// Each print is compared with all the others, which would be slow for more than this many. So many
// are small already.
const most_compared = 1000

// A sore paw's print. It stands beside a zigzag's corner, and faces left (-1) or right (1).
pub data Print { platter: Size, at: Point, facing: F64, size: F64 }

// The circle around its palm and fingers.
pub fn Print.middle(self) -> Point { @at + point(20 * @facing, 3) * @size }
pub fn Print.radius(self) -> F64 { 14 * @size }

// The greatest size at which two prints are clear of each other. One of size 1 is 42 high, and
// reaches 50 ahead.
fn Print.room_beside(self, other: Print) -> F64 {
  step = other.at - @at
  reaching = [step.x * @facing, -step.x * other.facing].count(it => it >= 0)
  if reaching == 0 { return F64.infinity() }
  max(step.y.abs() / 42, step.x.abs() / (50 * F64(reaching)))
}

// There's a print at each corner of a zigzag. The more there are, the smaller they're made.
pub fn place(plan: Climb) -> List<Print> {
  count = plan.limbs.sum(limb => limb.load.handoffs)
  size = min((plan.temple.spacing / 60).clamp(0.75, 1.3), (room_for_paws / F64(count)).sqrt())
  var all = List<Print>()
  for limb in plan.limbs {
    for corner in zigzags.handoff_joints(limb.knots, limb.load.handoffs) {
      at = corner.at + corner.heading * (limb.width / 2)
      all.push(Print { platter: limb.platter, at, facing: corner.heading.x, size })
    }
  }

  if count > most_compared { return all }

  // Where one getaway's prints would run together they shrink further, but never to nothing.
  List.filled_by(count, nth => {
    var room = size
    for at, other in all {
      if at != nth and other.platter == all[nth].platter {
        room = min(room, all[nth].room_beside(other))
      }
    }

    Print { ..all[nth], size: max(room, 0.2) }
  })
}

pub fn draw(prints: [Print]) -> Html {
  marks = prints.map(print => {
    scale = "{number(print.size * print.facing, 4)} {number(print.size, 4)}"
    paws.print("translate({pair(print.at)}) scale({scale})")
  })

  paws.group(marks, catches_pointer: true)
}
