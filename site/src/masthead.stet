// The title, and the buttons that act on the whole garden.
import icons { Icon }
import ./garden_menu { GardenMenu }
import ./help { Help }
import ./listening { SoundControls }
import ./sharing { ShareButton }
import ./studio

pub view Masthead() {
  <header class="masthead">
    <h1>"Solar Farm " <em>"Drone Garden"</em></h1>
    <p class="tagline">"Wire the panels, draw some clouds, and listen."</p>
    <GardenMenu/>
    <ShareButton/>
    <button
      class="ghost icon"
      aria-label="Undo"
      data-tip="Undo"
      disabled={not studio.can_undo}
      on.click={studio.undo_change()}
    >
      <Icon name={icons.undo_2}/>
    </button>
    <button
      class="ghost icon"
      aria-label="Redo"
      data-tip="Redo"
      disabled={not studio.can_redo}
      on.click={studio.redo_change()}
    >
      <Icon name={icons.redo_2}/>
    </button>
    <Help/>
    <SoundControls/>
  </header>
}
