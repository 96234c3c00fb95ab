// Opens a sample or a shared garden, and asks first if that would replace the listener's own work.
import widgets/dialog
import ./garden { Garden }
import ./samples { Sample }
import ./studio

data Offer { garden: Garden, name: Text }

var offered: Offer? = none

pub fn offer(garden: Garden, name: Str) {
  if Sample.all.any(sample => sample.garden() == studio.shown) {
    studio.open(garden)
  } else {
    @offered = Offer { garden, name }
  }
}

// This can't be `dialog.confirm`, which declines by itself when a link is pasted into an open tab.
pub view OpeningQuestion() {
  if @offered is some(waiting) {
    <dialog.AlertDialog class="confirm" aria-labelledby="offer" on.close={@offered = none}>
      <h2 id="offer">"Open {waiting.name}?"</h2>
      <p>
        "It takes the place of yours. Undo can bring yours back for a while, but not once you leave "
        "the page. To keep yours for good, first save its link from Share."
      </p>
      <div class="confirm-buttons">
        <button on.click={@offered = none}>"Keep mine"</button>
        <button
          class="primary"
          on.click={
            studio.open(waiting.garden)
            @offered = none
          }
        >
          "Open it"
        </button>
      </div>
    </dialog.AlertDialog>
  }
}
