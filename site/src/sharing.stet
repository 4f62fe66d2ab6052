// Opens the order in a link.
import browser
import router
import widgets/toasts
import ./game
import ./link
import ./panel

// A link that's pasted into an open tab changes the address without loading the page again.
task follow_links {
  loop {
    // router.url would leave out the "#" of a link that was cut just after it.
    if window.location.href.has('#') { follow(router.fragment()) }
    await Window.wait_for(["hashchange"])
  }
}

fn follow(fragment: Str) {
  if link.draft_in(fragment) is some(draft) and game.open_made(draft) {
    refuse_link.stop()
    panel.close()
  } else {
    refuse_link()
  }

  // With the link out of the address, a reload stays on whichever order was opened last.
  router.replace("/")
}

action refuse_link() {
  restart if running

  _ = await toasts.show_with_button(
    "This link doesn't hold an order that can be played.",
    "OK",
    kind: :error,
    duration: 0s,
  )
}
