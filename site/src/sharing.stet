// Sends a garden as a link, and opens one that arrives.
import browser
import icons { Icon }
import router
import widgets/toasts
import ./link
import ./link_sky
import ./opening
import ./studio
import ./wind { Drift }

pub view ShareButton() {
  <button class="ghost" aria-label="Share" on.click={copy_link()}>
    <Icon name={icons.link}/>
    <span class="wide-only">"Share"</span>
  </button>
}

// The link starts from this moment, with the clouds where they are now.
action copy_link() {
  skip if running

  code = link.encode(link_sky.redrawn(studio.shown, studio.drift, Drift()))
  if await Clipboard.write("{window.location.origin}{window.location.pathname}#{code}") {
    toasts.show("Copied a link to this garden.", kind: :success)
  } else {
    toasts.show("This browser wouldn't copy the link.", kind: :error)
  }
}

task open_link {
  restart on router.fragment()

  if router.fragment().is_empty() { return }
  if link.decode(router.fragment()) is some(shared) {
    opening.offer(shared, "the shared garden")
  } else {
    toasts.show("That link's garden can't be read. It may have been cut short.", kind: :error)
  }

  // Otherwise a reload would open it again, over any changes.
  router.replace("/")
}
