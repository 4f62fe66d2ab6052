// Draws the stones in the mortar, at rest or as they tumble after a press.
import ./layout { Layout }
import ./lump { Lump }
import ./mortar { Mortar }
import ./stone { Stone }
import ./stroke { Stroke }
import ./words

fn split(forecast: Stroke?, at: Size, row: Size) -> Text? {
  stroke = try forecast
  if stroke.row == row and stroke.before.breaks(at, row) {
    words.split(stroke.pieces(at))
  } else {
    none
  }
}

// A wedge points at each lump that a press would break.
pub view RestingStones(mortar: Mortar, forecast: Stroke?) {
  layout = Layout(mortar)

  for at, column in mortar.columns key at {
    <g class="stack">
      for row, lump in column.stack key row {
        <g transform="translate({layout.x(at)} {layout.y(row)})">
          <Stone lump={lump} cell={layout.cell} split={split(forecast, at, row)}/>
          if mortar.breaks(at, row) {
            <path class="wedge" d="M{-layout.cell.width / 2.0 - 5.0} -6 l9 6 l-9 6 z"/>
          }
        </g>
      }
    </g>
  }
}

// Each stone is drawn where it ends up, and the style sheet brings it there from `--from`.
pub view TumblingStones(stroke: Stroke) {
  before = Layout(stroke.before)
  after = Layout(stroke.after)

  for at, column in stroke.after.columns key at {
    <g class="tumbling" transform="translate({after.x(at)} 0)" style.--column="{at}">
      for row, lump in column.stack key row {
        <g
          class={if stroke.is_piece(at, row) { "piece" } else { "shifting" }}
          class.jolted={stroke.origin(at, row) == stroke.row}
          style.--from="{before.y(stroke.origin(at, row))}px"
          style.--to="{after.y(row)}px"
          style.--side="{if row == stroke.row { 1 } else { -1 }}"
        >
          <Stone lump={lump} cell={after.cell}/>
        </g>
      }
      if stroke.broken(at) is some(lump) {
        <Burst lump={lump} layout={before} row={stroke.row}/>
        <Sifting pieces={stroke.sifted(at)} from={before.y(stroke.row)}/>
      }
    </g>
  }
}

// A lump in its last moment, and the splinters that fly from it.
view Burst(lump: Lump, layout: Layout, row: Size) {
  <g transform="translate(0 {layout.y(row)})">
    <g class="breaking"><Stone lump={lump} cell={layout.cell}/></g>
    for splinter in 0..9 {
      <g transform="rotate({splinter * 40 + lump.size * 7})">
        <path class="splinter {lump.color.name}" d="M0 -3 l{5 + splinter % 3 * 2} 3 l-6 3 z"/>
      </g>
    }
  </g>
}

view Sifting(pieces: [Lump], from: F64) {
  for at, piece in pieces key at {
    <g class="sifting" style.--from="{from}px" style.--side="{at * 2 - 1}"><Stone lump={piece}/></g>
    <path class="stream {piece.color.name}" d="M{at * 6 - 3} 74 v108"/>
  }
}
