// How the toy works.
import icons { Icon }
import widgets/dialog
import widgets/shortcuts
import ./circuit { Light, Member }
import ./commands

pub view Help() {
  var is_open = false

  <button
    class="ghost icon"
    aria-label="How it works"
    data-tip="How it works"
    on.click={@is_open = true}
  >
    <Icon name={icons.circle_question_mark}/>
  </button>
  if @is_open {
    <dialog.Dialog class="help" aria-labelledby="help-title" on.close={@is_open = false}>
      <header>
        <h2 id="help-title">"How it works"</h2>
        <button class="ghost icon" aria-label="Close" on.click={@is_open = false}>
          <Icon name={icons.x}/>
        </button>
      </header>
      <p>
        "Each chain of panels hums one tone. Its pitch is the chain's root times the number of "
        "active panels, and it's louder with more power. Here's one storm on four panels, wired "
        "three ways."
      </p>
      <div class="lessons">
        <Lesson title="A hole" chains={[[100, 0, 100, 100]]} has_bypass={false}>
          "A chain is limited by its darkest panel, so one shadow stops it all."
        </Lesson>
        <Lesson title="A step" chains={[[100, 0, 100, 100]]} has_bypass={true}>
          "With bypasses, a panel drops out whenever that gives more power. The tone goes down an overtone."
        </Lesson>
        <Lesson title="A fade" chains={[[100, 0], [100, 100]]} has_bypass={false}>
          "Separate chains add together. Give them one note, and shade only thins it."
        </Lesson>
      </div>
      <p>
        "The forecast shows the next 45 seconds. Each ribbon is a chain, as high as its pitch and "
        "as thick as its power. Clouds that leave the field come round again."
      </p>
      <h3>"Pace, Blend and Carry"</h3>
      <p>
        "Each cloud goes the wind's way at its own pace, which you set under Clouds. At 100% it "
        "keeps up with the wind, at 200% it goes twice as fast, and at 0 it's anchored. Clouds at "
        "different paces keep meeting in new ways."
      </p>
      <p>
        "With Blend on, clouds of one kind that cross give only the shade of the thickest, so a "
        "haze over a haze stays a haze, while different kinds still stack."
      </p>
      <p>
        "With Carry, drag a cloud to where you want it. The wind leaves it alone while you hold it, "
        "and the forecast shows what would come if you let go. Escape puts it where it would have been."
      </p>
      <h3>"Keys"</h3>
      <p>
        "On the field, the arrows move, in small steps with Shift, and Space uses the tool. Hold "
        "Space to drag. Escape abandons a drag. On the forecast, the arrows and the Page keys look "
        "ahead, and Enter skips there."
      </p>
      <shortcuts.Sheet class="keys" commands={commands.all}/>
    </dialog.Dialog>
  }
}

// The figures come from the real model, so they can't drift from it.
view Lesson(title: Str, chains: List<List<Light>>, has_bypass: Bool, children: view()) {
  live watts = chains.sum(lights => {
    circuit.best_arrangement(lights.map(light => Member { light, has_bypass })).watts()
  })

  <section class="lesson">
    <h3>"{title} "<small>"{@watts} W of 400"</small></h3>
    <div class="sketch" class.with-bypasses={has_bypass} aria-hidden="true">
      for i, lights in chains key i {
        <div class="string">
          for j, light in lights key j { <span class.shaded={light == 0}></span> }
        </div>
      }
    </div>
    <p>children()</p>
  </section>
}
