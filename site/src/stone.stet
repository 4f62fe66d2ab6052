// Draws a lump. Its shape comes from its size and color, so it looks the same wherever it falls.
import math { tau }
import random
import ./layout { Cell }
import ./lump { Lump }

const corner_count = 10

// The room for one digit in the widest of the fonts, and from a number to the middle of a fleck.
const digit_width = 19.0
const fleck_margin = 3.5

data Point { x: F64, y: F64 }

fn half_width(lump: Lump, cell: Cell) -> F64 { (0.19 + 0.068 * F64(lump.size).sqrt()) * cell.width }

fn chance_for(lump: Lump) -> random.Rng { random.new(2 * lump.size + Int(lump.color)) }

// Bends a circle toward a square, which gives a lump sides that are flat enough to stack.
fn squared(value: F64) -> F64 {
  if value < 0.0 { -(-value).sqrt() } else { value.sqrt() }
}

// The corners run clockwise from the right.
fn corners(lump: Lump, cell: Cell) -> List<Point> {
  var chance = chance_for(lump)
  List.filled_by(corner_count, corner => {
    angle = tau * (F64(corner) + 0.6 * chance.float() - 0.3) / F64(corner_count)
    reach = 0.86 + 0.16 * chance.float()
    Point {
      x: (squared(angle.cos()) + angle.cos()) / 2.0 * reach * half_width(lump, cell),
      y: squared(angle.sin()) * cell.height / 2.0,
    }
  })
}

// Lapis is flecked with fool's gold, and rock with darker grains.
fn flecks(lump: Lump, cell: Cell) -> List<Point> {
  var chance = chance_for(lump)
  List.filled_by(5, fleck => {
    side = if fleck % 2 == 0 { 1.0 } else { -1.0 }
    Point {
      x: side * (0.45 + 0.3 * chance.float()) * half_width(lump, cell),
      y: (chance.float() - 0.5) * cell.height * 0.6,
    }
  })
}

fn polygon(points: [Point]) -> Text {
  points.map(point => "{point.x.to_fixed(1)},{point.y.to_fixed(1)}").join(" ")
}

// It's centered on the origin. A lump that's about to break shows a crack, and its `split`.
pub view Stone(lump: Lump, cell: Cell = Cell { width: 90.0, height: 46.0 }, split: Str? = none) {
  outline = corners(lump, cell)
  face = outline.map(point => Point { x: point.x * 0.76 - 1.5, y: point.y * 0.66 - 1.5 })
  label = split else "{lump.size}"
  clearance = F64(label.size) * digit_width / 2.0 + fleck_margin

  <g class="stone {lump.color.name}">
    <polygon class="body" points={polygon(outline)}/>
    <polygon class="shade" points={polygon(outline[0..4] + face[0..4].reversed())}/>
    <polygon class="shine" points={polygon(outline[5..9] + face[5..9].reversed())}/>
    <polygon class="face" points={polygon(face)}/>
    for at, fleck in flecks(lump, cell) key at {
      if fleck.x.abs() < clearance { continue }
      <circle class="fleck" cx={fleck.x} cy={fleck.y} r={0.9 + F64(at % 3) * 0.4}/>
    }
    if split is not none {
      <path
        class="crack"
        d="M2 {-cell.height / 2.0} l-5 7 l6 5 l-3 5 M-1 {cell.height / 2.0} l4 -7 l-6 -5 l3 -5"
      />
    }
    <text class.split={split is not none}>{label}</text>
  </g>
}
