// The rules, with a small picture for each.
import widgets/dialog
import widgets/shortcuts
import ./commands { named_commands }
import ./lump { Lump, blue, gray }
import ./stone { Stone }

pub view Help(on.close) {
  <dialog.Dialog class="help" aria-label="How to play" on.close={on.close()}>
    <h2 tabindex="-1" autofocus>"How to grind"</h2>
    <p>
      "Ultramarine is made by crushing lapis lazuli. Fill every jar in as few presses as you can."
    </p>
    <Rule row={[gray(3), blue(8)]}>
      <strong>"Press a row, "</strong>
      "and each lump chips its own size off a larger neighbor on its right. The chip drops beneath "
      "the rest, and both keep their color."
    </Rule>
    <Rule row={[gray(2), gray(7), blue(10)]}>
      <strong>"It all happens at once. "</strong>
      "The 7 strikes as a 7, even while the 2 is breaking it."
    </Rule>
    <p>
      <strong>"Small pieces tumble through. "</strong>
      "A sieve marked ≤ 3 passes every piece of 3 or less in its column. Its jar wants blue 3s. Finer "
      "blue is wasted as dust, and any gray spoils the jar. A slop pail takes anything."
    </p>
    <p>
      <strong>"Set a puzzle for a friend. "</strong>
      "“Make an order” lets you lay out your own stones, sieves and jars. Once it has a par, play it, "
      "or choose “Copy link” and send it. “My orders” lists those that you've opened, and N goes there "
      "from one that's filled. They keep their own bests, and paint no feathers."
    </p>
    <p>"The number keys press the rows, and there are keys for the rest."</p>
    <shortcuts.Sheet commands={named_commands}/>
    <footer><button class="primary" on.click={on.close()}>"Back to the mortar"</button></footer>
  </dialog.Dialog>
}

// The picture shows `row` before and after a press, as the game's own rules work it out.
view Rule(row: [Lump], children: view()) {
  <div class="rule">
    <p>children()</p>
    <svg viewBox="0 -100 560 104" aria-hidden="true">
      <path class="arrow" d="M262 -24 h36 m-12 -11 l12 11 l-12 11"/>
      for at, lump in row key at {
        <g transform="translate({210 - (row.size - 1 - at) * 82} -23)"><Stone lump={lump}/></g>
        for level, piece in lump.pieces(row[..at].last()) key level {
          <g transform="translate({345 + at * 82} {-23 - level * 46})"><Stone lump={piece}/></g>
        }
      }
    </svg>
  </div>
}
