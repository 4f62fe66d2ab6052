// Copies an order's link, and opens the order in one.
import browser
import icons { Icon }
import router
import widgets/toasts
import ./draft { Draft }
import ./game
import ./link
import ./panel

// A link that's pasted into an open tab changes the address without loading the page again.
task follow_links {
  loop {
    // router.url would leave out the "#" of a link that was cut just after it.
    if window.location.href.has('#') { follow(router.fragment()) }
    await Window.wait_for(["hashchange"])
  }
}

fn follow(fragment: Str) {
  if link.draft_in(fragment) is some(draft) and game.open_made(draft) {
    refuse_link.stop()
    panel.close()
  } else {
    refuse_link()
  }

  // With the link out of the address, a reload stays on whichever order was opened last.
  router.replace("/")
}

action refuse_link() {
  restart if running

  _ = await toasts.show_with_button(
    "This link doesn't hold an order that can be played.",
    "OK",
    kind: :error,
    duration: 0s,
  )
}

// The link shows for as long as it's the draft's. It takes a line of its own in a row that wraps.
pub view CopyLink(draft: Draft, is_disabled: Bool = false) {
  // The link is only made when it's asked for, so typing a title stays quick.
  var copied: Draft? = none
  var address = ""
  var news = ""

  action copy_link() {
    restart if running

    @copied = draft
    @address = "{window.origin}/#{link.fragment_for(draft)}"
    @news = ""
    @news = if await Clipboard.write(@address) { "Copied." } else { "Copy it from here." }
  }

  <button disabled={is_disabled} on.click={copy_link()}>
    <Icon name={icons.link}/>"Copy link"
  </button>
  if @copied == draft {
    <div class="shown-link">
      <input readonly aria-label="Link" value={@address} on.focus={select_all(event.handle)}/>
      <span role="status">{@news}</span>
    </div>
  }
}

fn select_all(event: EventHandle) {
  if browser.event_of(event)?.target?.as<HTMLInputElement>() is some(field) { field.select() }
}
