// Draws the workbench: the mortar in cross-section, its pestles and stones, and the jars below.
import ./game
import ./layout { Layout, bench_y, rim_y }
import ./stacks { RestingStones, TumblingStones }
import ./vessels { JarClip, Outlet }
import ./words

const left_edge = -136.0
const right_margin = 66.0

pub view Bench() {
  live layout = Layout(game.mortar)
  width = @layout.width() + right_margin - left_edge

  <svg viewBox="{left_edge} {rim_y - 22.0} {width} 586" role="group" aria-label="The mortar">
    <Paints/>
    <Bowl width={@layout.width()}/>
    <g aria-hidden="true">
      if game.tumbling is some(stroke) {
        <TumblingStones key={game.attempt.presses.size} stroke={stroke}/>
      } else {
        if game.forecast is some(stroke) { <Spotlight row={stroke.row} layout={@layout}/> }
        <RestingStones mortar={game.mortar} forecast={game.forecast}/>
      }
    </g>
    for at, column in game.landed.columns key at {
      <g
        class="outlet"
        role="img"
        aria-label="Column {at + 1} has {words.floor(column)}"
        transform="translate({@layout.x(at)} 0)"
      >
        <Outlet column={column}/>
        if game.forecast is some(stroke) and words.gain(stroke, at) is some(gain) {
          <Gain label={gain} is_grit={stroke.after.columns[at].has_grit()}/>
        }
      </g>
    }
    for row in 0..game.mortar.height() {
      <Pestle row={row} layout={@layout}/>
    }
  </svg>
}

view Paints() {
  <defs>
    <JarClip/>
    <linearGradient id="brass">
      <stop offset="0" stop-color="#b3872f"/>
      <stop offset="0.4" stop-color="#f0d488"/>
      <stop offset="1" stop-color="#a87c28"/>
    </linearGradient>
    <linearGradient id="ultramarine" x2="0" y2="1">
      <stop offset="0" stop-color="#3f66ff"/>
      <stop offset="1" stop-color="#13279c"/>
    </linearGradient>
    <linearGradient id="hollow">
      <stop offset="0" stop-color="#cdbfa4"/>
      <stop offset="0.2" stop-color="#f0e7d3"/>
      <stop offset="0.7" stop-color="#f4ecdb"/>
      <stop offset="1" stop-color="#c9ba9d"/>
    </linearGradient>
    <linearGradient id="porphyry" x2="1" y2="1">
      <stop offset="0" stop-color="#9a5a48"/>
      <stop offset="1" stop-color="#65342c"/>
    </linearGradient>
  </defs>
}

// The outline goes down the inside from the left of the rim, and comes back round the outside.
fn wall_outline(width: F64) -> Text {
  "M-58 {rim_y} h34 c14 86 16 196 16 298 q0 18 18 18 H{width - 10.0} q18 0 18 -18 "
    + "c0 -102 2 -212 16 -298 h34 q6 12 -6 22 c-14 74 -14 184 -14 280 q0 56 -56 56 "
    + "H18 q-56 0 -56 -56 c0 -96 0 -206 -14 -280 q-12 -10 -6 -22 z"
}

pub view Bowl(width: F64) {
  <rect class="benchtop" x="-2000" y={bench_y} width="5000" height="400"/>
  <rect class="bench-edge" x="-2000" y={bench_y} width="5000" height="5"/>
  <path class="leg" d="M-14 20 h24 L-8 {bench_y} h-20 z"/>
  <path class="leg" d="M{width + 14.0} 20 h-24 L{width + 8.0} {bench_y} h20 z"/>
  <path class="hollow" d="M-30 {rim_y + 4.0} H{width + 30.0} L{width + 14.0} 8 H-14 z"/>
  <path class="wall" d={wall_outline(width)}/>
}

view Spotlight(row: Size, layout: Layout) {
  height = layout.cell.height

  <rect
    class="spotlight"
    x="-8"
    y={layout.y(row) - height / 2.0}
    width={layout.width() + 16.0}
    height={height}
    rx="10"
  />
}

view Gain(label: Str, is_grit: Bool) {
  <g class="gain" class.grit={is_grit} transform="translate(0 132)">
    <rect x="-32" y="-16" width="64" height="32" rx="16"/>
    <text>{label}</text>
  </g>
}

// The whole row is the button. A click doesn't give it the focus, or the row would stay aimed at
// after a finger has left it.
view Pestle(row: Size, layout: Layout) {
  is_striking = game.tumbling is some(stroke) and stroke.row == row
  is_idle = game.outcome != :grinding or not game.mortar.can_press(row)
  height = layout.cell.height

  <g
    class="pestle"
    class.advised={game.hint is some(:press(advised, _)) and advised == row}
    role="button"
    tabindex="0"
    aria-label="Press row {row + 1}"
    aria-description={words.row_contents(game.mortar, row)}
    aria-disabled={is_idle}
    transform="translate(0 {layout.y(row)})"
    on.pointerenter={game.aim(:pointer, row)}
    on.pointerleave={game.stop_aiming(:pointer, row)}
    on.focus={game.aim(:focus, row)}
    on.blur={game.stop_aiming(:focus, row)}
    on.mousedown={event.prevent_default()}
    on.click={game.press(row)}
    on.keydown.enter={game.press(row)}
    on.keydown.space.prevent={game.press(row)}
  >
    <rect
      class="reach"
      x="-130"
      y={-height / 2.0}
      width={layout.width() + 136.0}
      height={height}
      rx="12"
    />
    <g class="ram" class.striking={is_striking} key={game.attempt.presses.size}>
      <path class="shaft" d="M-100 -7 L-34 -9 C-16 -17 2 -18 2 0 S-16 17 -34 9 L-100 7 z"/>
      <circle class="knob" cx="-106" r={min(21.0, height / 2.0 - 1.0)}/>
      <text x="-106">"{row + 1}"</text>
    </g>
  </g>
}
