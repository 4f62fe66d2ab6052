// Draws a draft as a mortar, in which each column is a button. Its paints are the workbench's.
import ./bench { Bowl }
import ./column { Column }
import ./draft { DraftColumn }
import ./layout { Layout, rim_y }
import ./mortar { Mortar }
import ./stacks { RestingStones }
import ./vessels { Outlet }
import ./words

const margin = 66.0

pub view Sketch(stones: [DraftColumn], picked: Size, on.pick: Size) {
  // With the floors left out, a lump that would fall through its sieve is drawn where it was put.
  heap = Mortar { columns: stones.map(column => Column(:solid, column.lumps)) }
  layout = Layout(heap)

  <figure class="sketch">
    <svg
      viewBox="{-margin} {rim_y - 12.0} {layout.width() + 2.0 * margin} 582"
      role="group"
      aria-label="The draft"
    >
      <Bowl width={layout.width()}/>
      <g aria-hidden="true"><RestingStones mortar={heap} forecast={none}/></g>
      for at, column in stones key at {
        <g
          class="choice"
          role="button"
          tabindex="0"
          aria-label="Column {at + 1}"
          aria-description={words.column_contents(column)}
          aria-pressed={at == picked}
          transform="translate({layout.x(at)} 0)"
          on.click={on.pick(at)}
          on.keydown.enter={on.pick(at)}
          on.keydown.space.prevent={on.pick(at)}
        >
          <rect
            class="frame"
            x={-layout.cell.width / 2.0}
            y={rim_y + 12.0}
            width={layout.cell.width}
            height="552"
            rx="12"
          />
          <text class="place" y={rim_y + 42.0}>"{at + 1}"</text>
          <Outlet column={Column(column.floor, [])}/>
        </g>
      }
    </svg>
    <figcaption>"Choose a column to change it."</figcaption>
  </figure>
}
