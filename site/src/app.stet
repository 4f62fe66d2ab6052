import icons { Icon }
import widgets/shortcuts
import widgets/toasts
import ./bench { Bench }
import ./commands { commands, run }
import ./editor { Editor }
import ./game
import ./help { Help }
import ./my_orders { MyOrders, MyOrdersButton }
import ./orders { orders }
import ./panel
import ./peacock { Painting }
import ./saved_bests
import ./sharing { CopyLink }
import ./sound
import ./words { Verdict }

view Page() {
  var keys = shortcuts.Listener()

  <main
    class="workshop dark"
    on.keydown={if panel.shown is none and @keys.press(event, commands) is some(move) { run(move) }}
  >
    <header>
      <h1>"Grinding for " <em>"Blue"</em></h1>
      <button class="ghost" aria-label="Today's order" on.click={game.open_market()}>
        <Icon name={icons.calendar_days}/><span class="wide-only">"Today's order"</span>
      </button>
      <button class="ghost" aria-label="Make an order" on.click={panel.show(:editor)}>
        <Icon name={icons.pencil}/><span class="wide-only">"Make an order"</span>
      </button>
      <button class="ghost" aria-label="How to play" on.click={panel.show(:help)}>
        <Icon name={icons.book_open}/><span class="wide-only">"How to play"</span>
      </button>
      <button
        class="ghost icon"
        aria-label="Sound"
        aria-pressed={not sound.is_muted}
        on.click={sound.toggle()}
      >
        <Icon name={if sound.is_muted { icons.volume_x } else { icons.volume_2 }}/>
      </button>
    </header>
    match panel.shown {
      some(:help) => <Help on.close={panel.close()}/>
      some(:editor) => <Editor/>
      some(:my_orders) => <MyOrders/>
      none => {}
    }
    <OrderCard/>
    <section class="stage">
      <div class="drawing"><Bench/></div>
      <div class="ledge">
        <div class="ending" role="status">
          if game.tumbling is none and words.verdict(game.attempt) is some(verdict) {
            <Ending verdict={verdict}/>
          }
        </div>
        <Caption/>
      </div>
    </section>
    <Controls/>
    <Painting/>
    <toasts.ToastList/>
  </main>
}

view OrderCard() {
  order = game.attempt.order

  <section class="order" class.made={game.choice is :made(_)} id="order">
    <p class="eyebrow">
      match game.choice {
        :feather(index) => "Order {index + 1} of {orders.size}"
        :market(_) => "Market day"
        :made(_) => "A painter's own order"
      }
    </p>
    <h2 dir="auto">{order.title}</h2>
    <p class="note">{order.note}</p>
    <dl>
      <div><dt>"Presses"</dt><dd>"{game.attempt.presses.size}"</dd></div>
      <div><dt>"Par"</dt><dd>"{order.par}"</dd></div>
      if saved_bests.record.best(order.best_key) is some(best) {
        <div><dt>"Best"</dt><dd>"{best}"</dd></div>
      }
    </dl>
    if game.choice is :market(_) {
      <div class="errands">
        <button on.click={game.open_previous_day()}>
          <Icon name={icons.chevron_left}/>"Previous day"
        </button>
        <button disabled={game.next_day is none} on.click={game.open_next_day()}>
          "Next day"<Icon name={icons.chevron_right}/>
        </button>
      </div>
    }
    if game.choice is :made(draft) {
      <div class="errands"><CopyLink draft={draft}/><MyOrdersButton/></div>
    }
  </section>
}

view Caption() {
  <p class="caption" aria-live="polite">
    if game.hint is some(advice) {
      {words.hint(advice, game.attempt)}
    } else if game.forecast is some(stroke) {
      {words.forecast(stroke)}
    } else if not game.attempt.dropped.is_empty() {
      "Started over. Undo brings back your {words.presses(game.attempt.dropped.size)}."
    } else if game.attempt.presses.is_empty() {
      "Point at a row to see what would break. Click or tap to press it."
    }
  </p>
}

view Controls() {
  <section class="controls">
    <button disabled={not game.attempt.can_undo()} on.click={game.undo()}>
      <Icon name={icons.undo_2}/>"Undo"
    </button>
    <button disabled={game.attempt.presses.is_empty()} on.click={game.start_over()}>
      <Icon name={icons.rotate_ccw}/>"Start over"
    </button>
    <button disabled={game.outcome == :filled} on.click={game.ask_for_hint()}>
      <Icon name={icons.lightbulb}/>"Hint"
    </button>
  </section>
}

view Ending(verdict: Verdict) {
  <div class="verdict" class.won={game.outcome == :filled}>
    <div>
      <h3>{verdict.title}</h3>
      <p>{verdict.detail}</p>
      if game.outcome == :filled
          and game.choice is :feather(_)
          and saved_bests.record.count(:unfilled) == 0 {
        <p><strong>"The peacock is finished!"</strong></p>
      }
    </div>
    if game.outcome == :filled {
      <button class="primary" on.click={game.open_next()}>
        match game.choice {
          :feather(_) => "Next order"
          :market(_) => "The day before"
          :made(_) => "My orders"
        }
      </button>
    } else {
      <button class="primary" on.click={game.undo()}>"Take it back"</button>
    }
  </div>
}
