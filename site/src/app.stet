import icons { Icon }
import ./bench { Bench }
import ./game
import ./orders { orders }
import ./peacock { Painting }
import ./words { Verdict }

view Page() {
  <main class="workshop dark">
    <header><h1>"Grinding for " <em>"Blue"</em></h1></header>
    <OrderCard/>
    <section class="stage">
      <div class="drawing"><Bench/></div>
      <Caption/>
      <div class="ending" role="status">
        if game.tumbling is none and words.verdict(game.attempt) is some(verdict) {
          <Ending verdict={verdict}/>
        }
      </div>
    </section>
    <Controls/>
    <Painting/>
  </main>
}

view OrderCard() {
  order = game.attempt.order

  <section class="order" id="order">
    <p class="eyebrow">"Order {game.order_index + 1} of {orders.size}"</p>
    <h2>{order.title}</h2>
    <p class="note">{order.note}</p>
    <dl>
      <div><dt>"Presses"</dt><dd>"{game.attempt.presses.size}"</dd></div>
      <div><dt>"Par"</dt><dd>"{order.par}"</dd></div>
      if game.record.best(order.title) is some(best) { <div><dt>"Best"</dt><dd>"{best}"</dd></div> }
    </dl>
  </section>
}

view Caption() {
  <p class="caption" aria-live="polite">
    if game.forecast is some(stroke) {
      {words.forecast(stroke)}
    } else if game.attempt.presses.is_empty() {
      "Point at a row to see what would break. Click or tap to press it."
    }
  </p>
}

view Controls() {
  is_untouched = game.attempt.presses.is_empty()

  <section class="controls">
    <button disabled={is_untouched} on.click={game.undo()}>
      <Icon name={icons.undo_2}/>"Undo"
    </button>
    <button disabled={is_untouched} on.click={game.start_over()}>
      <Icon name={icons.rotate_ccw}/>"Start over"
    </button>
  </section>
}

view Ending(verdict: Verdict) {
  <div class="verdict" class.won={game.outcome == :filled}>
    <div><h3>{verdict.title}</h3><p>{verdict.detail}</p></div>
    if game.outcome == :filled {
      <button class="primary" on.click={game.open_next()}>"Next order"</button>
    } else {
      <button class="primary" on.click={game.undo()}>"Take it back"</button>
    }
  </div>
}
