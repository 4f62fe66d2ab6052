// The editor, in which a player makes an order.
import icons { Icon }
import widgets/dialog
import ./appraisal { appraise }
import ./column_fields { ColumnFields }
import ./draft { Draft, DraftColumn, Stones, Title, fewest_columns, longest_title, most_columns }
import ./game
import ./lump { gray }
import ./my_orders { MyOrdersButton }
import ./panel
import ./saved_draft
import ./sharing { CopyLink }
import ./sketch { Sketch }
import ./words

live open_order = Draft.copy_of(game.attempt.order)

fn play(draft: Draft) {
  if game.open_made(draft) { panel.close() }
}

pub view Editor() {
  task start_draft {
    run while not saved_draft.is_loading

    saved_draft.start_with(@open_order)
  }

  <dialog.Dialog class="editor" aria-label="Order editor" on.close={panel.close()}>
    <header>
      <h2 tabindex="-1" autofocus>"Make an order"</h2>
      <MyOrdersButton class="ghost"/>
      <button class="ghost icon" aria-label="Close" on.click={panel.close()}>
        <Icon name={icons.x}/>
      </button>
    </header>
    if not saved_draft.is_loading { <Desk draft={saved_draft.draft else @open_order}/> }
  </dialog.Dialog>
}

view Desk(draft: Draft) {
  // Typing a title leaves the stones as they are, and so starts no search.
  live stones = draft.stones
  live appraisal = appraise(@stones)
  live has_par = @appraisal is :par(_)

  // The draft that a copy of the open order replaced, until this tab or another changes that copy.
  var replaced: Draft? = none

  task end_offer {
    restart on draft

    if draft != @open_order { @replaced = none }
  }

  fn copy_open_order() {
    if saved_draft.draft == @open_order { return }
    @replaced = saved_draft.draft
    saved_draft.save(@open_order)
  }

  fn bring_back(earlier: Draft) {
    saved_draft.save(earlier)
    Window.focus("copy-order")
  }

  <div class="desk">
    <div class="naming">
      <TitleField
        title={draft.title}
        on.change={saved_draft.save(Draft { ..draft, title: value })}
      />
      <button id="copy-order" on.click={copy_open_order()}>"Copy the open order"</button>
      if @replaced is some(earlier) {
        <div class="offer">
          <button on.click={bring_back(earlier)}>
            <Icon name={icons.undo_2}/>"Bring back my draft"
          </button>
        </div>
      }
    </div>
    <Columns stones={@stones} on.change={saved_draft.save(Draft { ..draft, stones: value })}/>
  </div>
  <footer>
    <p class="appraisal" class.playable={@has_par} role="status">{words.appraisal(@appraisal)}</p>
    <CopyLink draft={draft} is_disabled={not @has_par}/>
    <button class="primary" disabled={not @has_par} on.click={play(draft)}>"Play it"</button>
  </footer>
}

// `maxlength` would count an emoji as two, so the field is tied to a var, and that's cut instead.
view TitleField(title: Str, on.change: Title) {
  var typed: Text = title

  // It's where the latest edit left the caret, which is just after whatever went in.
  var caret = 0

  task follow_title {
    restart on title

    @typed = title
  }

  fn fits() -> Bool { @typed.char_count() <= longest_title }

  fn save() {
    if not fits() {
      after = @typed[@caret..].first_chars(longest_title)
      before = @typed[..@caret].first_chars(longest_title - after.char_count())
      Window.place_caret("title", before)
      @typed = before + after
    }

    on.change(@typed)
  }

  <label>
    "Title"
    <input
      id="title"
      dir="auto"
      autocomplete="off"
      placeholder="Untitled"
      value={edit @typed}
      on.input={
        @caret = event.selection?.1 else @typed.size

        // An input method's word is only cut once it's finished, since that would interrupt it.
        if fits() or not event.is_composing { save() }
      }
      on.compositionend={if not fits() { save() }}
    />
  </label>
}

view Columns(stones: Stones, on.change: Stones) {
  var picked: Size = 0

  // The column that was picked may have been removed since, here or in another tab.
  live at = min(@picked, stones.size - 1)

  fn replace_column(columns: [DraftColumn]) {
    on.change(stones[..@at] + columns + stones[@at + 1..])
  }

  fn add_column() {
    next = @at + 1
    replace_column([stones[@at], DraftColumn { floor: :solid, lumps: [gray(7)] }])
    @picked = next
  }

  <Sketch stones={stones} picked={@at} on.pick={@picked = value}/>
  <section class="column" aria-label="The chosen column" tabindex="-1">
    <h3>"Column {@at + 1} of {stones.size}"</h3>
    <ColumnFields column={stones[@at]} on.change={replace_column([value])}/>
    <div class="pair">
      <button disabled={stones.size == most_columns} on.click={add_column()}>"Add a column"</button>
      <button disabled={stones.size == fewest_columns} on.click={replace_column([])}>
        "Remove column"
      </button>
    </div>
  </section>
}
