// Sends a garden as a link, and opens one that arrives.
import browser
import icons { Icon }
import router
import widgets/dialog
import widgets/toasts
import ./garden { Garden }
import ./link
import ./studio
import ./wind { Drift }

// A garden that came by a link, and would replace one that was made here.
var offered: Garden? = none

pub view ShareButton() {
  <button class="ghost" aria-label="Share" on.click={copy_link()}>
    <Icon name={icons.link}/>
    <span class="wide-only">"Share"</span>
  </button>
}

// The link starts from this moment, with the clouds where they are now.
action copy_link() {
  skip if running

  code = link.encode(studio.garden.carried(studio.drift, Drift()))
  if await Clipboard.write("{window.location.origin}{window.location.pathname}#{code}") {
    toasts.show("Copied a link to this garden.", kind: :success)
  } else {
    toasts.show("This browser wouldn't copy the link.", kind: :error)
  }
}

task open_link {
  restart on router.fragment()

  if router.fragment().is_empty() { return }
  if link.decode(router.fragment()) is some(shared) {
    if studio.has_saved_garden { @offered = shared } else { studio.open(shared) }
  } else {
    toasts.show("That link's garden can't be read. It may have been cut short.", kind: :error)
  }

  // Otherwise a reload would open it again, over any changes.
  router.replace("/")
}

// This can't be `dialog.confirm`, which declines by itself when a link is pasted into an open tab.
pub view SharedGardenOffer() {
  if @offered is some(shared) {
    <dialog.AlertDialog class="confirm" aria-labelledby="offer" on.close={@offered = none}>
      <h2 id="offer">"Open the shared garden?"</h2>
      <p>"It takes the place of yours. Undo brings yours back, until you leave the page."</p>
      <div class="confirm-buttons">
        <button on.click={@offered = none}>"Keep mine"</button>
        <button
          class="primary"
          on.click={
            studio.open(shared)
            @offered = none
          }
        >
          "Open it"
        </button>
      </div>
    </dialog.AlertDialog>
  }
}
