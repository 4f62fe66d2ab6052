// Draws what's under one column: its sieve, and the jar or pail that catches what falls through.
import ./column { Column }
import ./layout { bench_y }
import ./lump { Lump, blue }
import ./stone { Stone }

const jar_outline =
  "M-23 80 v12 Q-39 98 -39 114 v60 q0 12 12 12 h54 q12 0 12 -12 v-60 Q39 98 23 92 v-12"

const jar_depth = 74.0

// It's centered on x = 0.
pub view Outlet(column: Column) {
  match column.floor {
    :solid => {}
    :jar(grade, wanted) => {
      <Sieve mark={grade}/>
      <Jar column={column} wanted={wanted}/>
      <Tag column={column} grade={blue(grade)} wanted={wanted}/>
    }
    :pail(mark) => {
      <Sieve mark={mark}/>
      <Pail pieces={column.sifted}/>
    }
  }
}

view Sieve(mark: Int) {
  <g class="sieve">
    <path class="funnel" d="M-42 0 h84 v42 L13 66 v9 h-26 v-9 L-42 42 z"/>
    <rect class="mesh" x="-42" y="0" width="84" height="12"/>
    for wire in -4..=4 { <path class="wire" d="M{wire * 9} 0 v12"/> }
    <text y="31">"≤ {mark}"</text>
  </g>
}

view Jar(column: Column, wanted: Int) {
  share = F64(min(column.pigment(), wanted)) / F64(max(wanted, 1))
  grit = column.sifted.filter(piece => piece.color == :gray)
  dust = column.sifted.size - grit.size - column.pigment()
  surface = bench_y - share * jar_depth

  <g class="jar" class.spoiled={column.has_grit()} class.full={column.shortfall() == 0}>
    <path class="glass" d={jar_outline}/>
    <g clip-path="url(#inside-jar)">
      <path
        class="powder"
        d="M-40 4 Q-20 2 -8 -4 Q0 -8 8 -4 Q20 2 40 4 v90 h-80 z"
        style.translate="0 {if share > 0.0 { surface } else { bench_y + 10.0 }}px"
      />
      <rect class="dust" x="-40" y={bench_y - F64(min(dust * 3, 9))} width="80" height="9"/>
      <Heap pieces={grit} y={surface - 10.0}/>
    </g>
    for step in 1..=wanted {
      <path class="tick" d="M26 {bench_y - F64(step) / F64(wanted) * jar_depth} h12"/>
    }
    <path class="glint" d="M-30 118 v48"/>
    <path class="edge" d={jar_outline}/>
    <rect class="lip" x="-27" y="77" width="54" height="7" rx="3.5"/>
  </g>
}

// The order for a jar, which is pinned to the bench beneath it.
view Tag(column: Column, grade: Lump, wanted: Int) {
  <g
    class="tag"
    class.spoiled={column.has_grit()}
    class.full={column.shortfall() == 0}
    transform="translate(0 {bench_y + 32.0})"
  >
    <rect x="-47" y="-21" width="94" height="42" rx="6"/>
    <g transform="translate(-24 0) scale(0.68)"><Stone lump={grade}/></g>
    <text class="count" x="20">
      if column.has_grit() { "grit" } else { "{column.pigment()}/{wanted}" }
    </text>
  </g>
}

view Pail(pieces: [Lump]) {
  <g class="pail">
    <Heap pieces={pieces} y={110.0}/>
    <path class="staves" d="M-38 112 h76 l-9 74 h-58 z"/>
    <path class="seams" d="M-19 112 l4 74 M0 112 v74 M19 112 l-4 74"/>
    <path class="hoops" d="M-37 124 h74 M-31 172 h62"/>
    <text y={bench_y + 32.0}>"slop"</text>
  </g>
}

// A few loose pieces, of which only the latest show.
view Heap(pieces: [Lump], y: F64) {
  for at, piece in pieces.reversed()[..min(pieces.size, 3)] key at {
    <g transform="translate({[0, -20, 20][at]} {y + F64(min(at, 1)) * 3.0}) scale(0.45)">
      <Stone lump={piece}/>
    </g>
  }
}

// The drawing's <defs> has to hold this.
pub view JarClip() {
  <clipPath id="inside-jar"><path d={jar_outline}/></clipPath>
}
