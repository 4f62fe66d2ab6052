// The controls for one column of a draft. They offer only what's within the limits.
import icons { Icon }
import ./column { Floor }
import ./draft { DraftColumn, coarsest_sieve, finest_sieve, largest_lump, most_lumps, most_wanted }
import ./lump { Lump, blue }

table FloorKind | label: Str {
  solid         | "Solid"
  pail          | "Pail"
  jar           | "Jar"
}

table kind_of(floor: Floor) -> FloorKind {
  :solid     => :solid
  :pail(_)   => :pail
  :jar(_, _) => :jar
}

// A pail and a jar hand their sieve on to each other.
fn changed_to(floor: Floor, kind: FloorKind) -> Floor {
  mark = if floor == :solid { finest_sieve } else { floor.mark() }
  match kind {
    :solid => :solid
    :pail => :pail(mark)
    :jar => :jar(grade: mark, wanted: 1)
  }
}

// The lumps are listed from the top down, as they're drawn.
pub view ColumnFields(column: DraftColumn, on.change: DraftColumn) {
  fn set_lumps(lumps: List<Lump>) { on.change(DraftColumn { ..column, lumps }) }

  fn replace_lump(row: Size, lumps: [Lump]) {
    set_lumps(column.lumps[..row] + lumps + column.lumps[row + 1..])
  }

  <button disabled={column.lumps.size == most_lumps} on.click={set_lumps(column.lumps + [blue(7)])}>
    <Icon name={icons.plus}/>"Add a lump"
  </button>
  for row in reverse 0..column.lumps.size {
    lump = column.lumps[row]
    <div class="lump">
      <span>"Row {row + 1}"</span>
      <select
        aria-label="Color in row {row + 1}"
        value={lump.color}
        on.change={replace_lump(row, [Lump { ..lump, color: value }])}
      >
        <option value="blue">"Blue"</option>
        <option value="gray">"Gray"</option>
      </select>
      <select
        aria-label="Size in row {row + 1}"
        value={lump.size}
        on.change={replace_lump(row, [Lump { ..lump, size: value }])}
      >
        <Numbers from={1} to={largest_lump}/>
      </select>
      <button
        class="ghost icon"
        aria-label="Remove the lump in row {row + 1}"
        disabled={column.lumps.size == 1}
        on.click={replace_lump(row, [])}
      >
        <Icon name={icons.trash_2}/>
      </button>
    </div>
  }
  <FloorFields floor={column.floor} on.change={on.change(DraftColumn { ..column, floor: value })}/>
}

view FloorFields(floor: Floor, on.change: Floor) {
  fn set_sieve(mark: Int) {
    on.change(if floor is :jar(_, wanted) { :jar(mark, wanted) } else { :pail(mark) })
  }

  <div class="floor">
    <label>
      "Floor"
      <select value={kind_of(floor)} on.change={on.change(changed_to(floor, value))}>
        for kind in FloorKind.all { <option value={kind.name}>{kind.label}</option> }
      </select>
    </label>
    if floor != :solid {
      <label>
        "Sieve"
        <select value={floor.mark()} on.change={set_sieve(value)}>
          <Numbers from={finest_sieve} to={coarsest_sieve}/>
        </select>
      </label>
    }
    if floor is :jar(grade, wanted) {
      <label>
        "Jar wants"
        <select value={wanted} on.change={on.change(:jar(grade, value))}>
          <Numbers from={1} to={most_wanted}/>
        </select>
      </label>
    }
  </div>
}

view Numbers(from: Int, to: Int) {
  for number in from..=to { <option value="{number}">"{number}"</option> }
}
