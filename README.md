# Solar Farm Drone Garden

This is a web page for making slow ambient music. You wire solar panels into chains that hum, draw clouds, and set the wind. The wiring decides whether a shadow is a gentle fade, a step down the overtones or a sudden hole. The page synthesizes all of its sound.

It's written in Stet, whose pages are experimental, and it has only been tried in Chromium.

## Run it, and hear a first piece

Run `stet run --watch`, and open http://127.0.0.1:8080. Press **Listen** to hear the first garden. Under **Gardens**, "Hole, step, fade" shows the whole idea in a minute, and "Long afternoon" takes its time. The **?** button explains the page, and lists its keys.

To make a piece of your own, keep listening, and do this:

1. Choose "Bare field" under **Gardens**, and press **Pause** if the wind is blowing.
2. With **Wire**, drag across four plots in a row. They become Poppy's chain, which plays **C4** at **400 W**.
3. With **Storm**, click the middle of the second panel. The chain falls silent, at **0 W**.
4. With **Bypass**, drag across all four panels. The shaded one drops out, and the chain plays **G3** at **300 W**.
5. Press **Resume**. Within 15 seconds the storm has passed, and the chain is back to **C4** at **400 W**.

## What is proved, and what is only tested

`stet prove` proves the claims, and `stet test` runs the tests. `stet test --scripts` also drives the built page and listens to it, which needs Python 3.10 or later. `stet release` writes the site to site/dist, which has to be served at the top of a site.

### Proved

These hold for every garden, in the code that works out the answers.

- **Each panel belongs to at most one chain.** No plot has two panels, and no chain has more than 12.
- **A change to one panel or chain leaves the others alone,** except that wiring a panel takes it from its old chain. No drag changes both panels and clouds. A drag back along a wire's last stretch plans a chain that ends at the earlier panel. Which plots are along a wire, and which panels a drag then changes, are only tested.
- **A chain chooses the bypasses that give the most power,** and in a tie, the most panels. Only a panel with a bypass can drop out.
- **Each chain has one tone, and separate chains add together.** A clear sky gives 100 W for each wired panel, and the chord has the notes of just the chains with power. Where a panel stands, and which note is nearest to a pitch, are only tested.
- **A chain's overtone number is its count of active panels.** A chain with power has one voice, at that multiple of its root, between 40 and 1,600 Hz. If Stet's experimental model of a page is right, the speaker is sent only those voices, and none while it's muted. That it's told of every change is only tested.
- **Shade never increases total power.** With Blend on or off, adding a cloud or a puff never adds power, and erasing a cloud never costs any.
- **A cloud stops its kind's share of the light at the middle of each puff,** never more, and none beyond its rim. Clouds stack or blend as "Shade and Blend" says. The shares themselves, the distance to a puff, and how a cloud thins out are only tested.
- **A new cloud is kept, up to the eighth, and erasing one leaves the others alone.** That a stroke makes the cloud that you drew, and which cloud the eraser is on, are only tested.
- **A cloud goes the wind's way at exactly its pace.** Changing a pace moves no cloud, and neither that nor a tool changes Blend. The wind's own speed and direction are only tested.
- **Carry takes the last drawn cloud that shades the point, and moves it as far as the hand goes.** It changes nothing else, and nothing at all if the cloud would have been there anyway. Escape is only tested.
- **An arrow moves the cursor only its own way.** Without Shift it goes to a plot, and stays put only if none is further that way. Which plot it picks, and how far Shift goes, are only tested.
- **The garden that Share puts in a link starts with the same light on every plot,** and has the same panels, wind, paces and Blend.
- **The forecast has the tones and the chord that will play at each quarter of a second,** if nobody touches the garden. Skipping ahead takes the clouds just where waiting would. That the forecast is kept up to date is only tested.
- **Changes of wind or pace are gathered into steps as "Undo and Redo" says.** That the page notices each press, release and other change, and which clock it goes by, are only tested.

The limits on a saved or linked garden are checked each time that one is read. The compiler checks that only the code that asks before replacing your garden can open another, but the question itself is only tested.

### Only tested

The page around that code is only tested, and it isn't proved that it never stops with an error.

- **The sound** is rendered to memory in Chromium, where scripts measure its pitches, steps, holes, fades, volume and sides. They check that a full field doesn't clip, and that the music keeps time when timers are held up. No test covers a real sound device, or a browser's rule that sound needs a click. Nobody has judged the timbre by ear.
- **What the page shows and does** is compared with answers that were worked out by hand. That covers the figures, the names of notes and chords, the pictures, the tools and keys, the Blend switch, Undo, saving, other tabs, and links, including old and forged ones.
- **The whole way from panels and clouds to tones** is compared with a plain model that tries every combination of bypasses.
- **Lost releases, hovering and swiping** are tried with Chromium's emulated mouse and touch, and the layout on screens of many shapes. No real phone has been tried. How smoothly the clouds move was measured by hand, and no test holds it.
- **"Long afternoon"** is never silent in its first ten minutes, and has 30 chords or more, at least half of which last 5 seconds.

## The rules

### Power and pitch

- A chain's power, in watts, is its number of active panels times the percentage of sunlight on the darkest of them. Its pitch is its root times that number of panels.
- A bypass lets its panel drop out of the chain. The combination with the most power wins, and in a tie, the one with more panels. So an evenly shaded chain keeps its pitch, and a chain can step back *up* as a cloud covers the last of it.
- You choose each root in the list of chains. The roots are tuned in whole ratios to C, and a note is named after the nearest key of a piano.
- Each chain is played up to 0.4 Hz off its pitch, with a faint twin just above, so that it shimmers.

### Panels and wires

- There are 50 plots, and at most 8 chains of 12 panels. Each chain feeds a flower, which has a petal for each active panel.
- **Panel** moves panels or lays loose ones, **Bypass** fits or removes bypasses, and **Erase** removes panels or a cloud.
- **Wire** makes a chain of the plots that you drag across. It takes a panel from any other chain, whose wire closes around the gap. A wire that's picked up before a chain's last panel leaves the rest of that chain loose.
- A drag that goes back along a chain's wire to an earlier panel ends the chain there. It lays no panel and changes no other chain, whatever the wire passes over. A plot is along the wire if its middle is less than a plot's width from it.
- A drag that's let go anywhere else adds the plots that it has crossed, so one that stops in a gap makes the chain longer.

### Clouds and wind

- There are at most 8 clouds. One that leaves by an edge comes back by the other.
- Each cloud has a **pace**, from 0 to 200% of the wind's speed, which starts at 100%. At 0 it's anchored. Changing a pace moves no cloud, and nothing that's done to one cloud changes where another goes.
- The **Clouds** card has a row for each cloud's pace. Pointing at a row, or focusing it, marks its cloud on the field.
- Clouds are named by their kind and their place in the order of drawing, so erasing one renumbers those after it. The card follows once the stroke or the eraser is let go.
- **Carry** takes the last drawn of the clouds that shade the point, even over a panel. The wind leaves that cloud alone, and it moves as far as the hand does, even if the pointer leaves the field. Escape puts it where it would have been.
- The wind starts paused for someone who has asked for reduced motion. The music keeps time in a hidden tab, though the browser may slow the wind of one that's muted.

### Shade and Blend

- **Haze**, **Cumulus** and **Storm** draw clouds that stop 40%, 80% and all of the light. A panel's light is taken at its middle.
- With **Blend** off, each cloud, in the order of drawing, stops its share of what the others let through. Light is rounded down to a whole percent after each, so three cumulus on a panel make a hole.
- With Blend on, each kind shades a panel once, by as much as its thickest cloud there. So any number of hazes stop at most 40% of the light, and any number of cumulus at most 80%. The kinds stack in the order haze, cumulus, storm, and light is rounded down after each.
- Blend's switch is in the Clouds card. It belongs to the whole garden, so saves, other tabs and links keep it, and so does clearing the sky. It's off in every sample.
- Pressing Blend moves no cloud, and one that's being drawn or carried stays in the hand. Each blended cloud has its own look, row and pace, and is carried and erased by itself.

### The forecast

- The forecast shows the next 45 seconds. Each ribbon is a chain, as high as its pitch and as thick as its power. While you hold a cloud, it shows what would come if you let go.
- It looks at every quarter of a second, so it can miss a chord that's shorter than that.
- To skip ahead, click it, or read along it with the arrows and press Enter.

### Undo and Redo

- Undo goes back 200 steps, and forgets them when the page is left or another tab makes a change.
- Undo and Redo put each cloud where its own pace and its garden's wind would have taken it.
- Each press of Blend is one step. So is each carry, unless it leaves the cloud on the same whole unit of the scene as it would have been on anyway. The scene is 1,400 units wide.
- A run of changes to one setting is one step. The wind is one setting, whichever of its controls is used, and each cloud's pace is another.
  - A change joins the run if it comes less than 2 seconds after the last, however long the run has gone on. So Undo can reach every setting that you let go of and left for 2 seconds.
  - These are the listener's seconds. They pass while the wind is paused, and skipping ahead adds none.
  - One drag of the vane or a slider isn't split, however long it's held still. A press that hasn't yet changed anything joins nothing together.
  - Any other change to the garden, an Undo or a Redo ends the run, even if a second finger makes it in the middle of a drag.

### Saving and sharing

- The page keeps one garden, which is saved in the browser. A change in one tab gives every other tab that garden and that sky.
- **Share** copies a link that holds the garden. Its clouds start on whole units of the scene, so their shade may later come a little sooner or later than yours.
- Opening a sample or a link replaces your garden. The page asks first, unless yours is an unchanged sample.
- A save or a link that has no paces opens with each at 100%, and one that has no Blend opens with it off.
- A save or a link is refused if it has two panels on a plot, a chain of more than 12, or more than 8 clouds. It's also refused if a plot, a puff, a cloud's place, a pace or the wind is out of range. A handwritten pace or direction between two steps of 5 is accepted.

### The mouse, fingers and keys

- A mouse with no button down never changes the garden. If a drag's release is lost, as when a menu takes it, the drag ends where the button was last down, as if you had let go there.
- A finger on the field uses the tool. So on a low screen, such as a phone that's held sideways, the field shrinks until it all fits, and leaves at least 44 pixels to scroll by.
- A swipe that scrolls the page never changes the garden, a slider, Undo or Redo. A finger sets a slider by going sideways, or by a tap, which counts when it lifts.
- A swipe that starts on the vane turns the wind, whichever way it goes, and doesn't scroll.
- An arrow without Shift takes the cursor to the plot that's nearest to one plot's width further on. If no plot is further that way, the cursor stays where it is.

## The code

The page is all in site/src, and test/ has the scripts that run it in Chromium.

| Layer | Files |
|-|-|
| Rules and their claims, with no vars or views | field, farm, circuit, tone, pitch, chord, voice, wind, cloud, garden, shade (proofs only), forecast, chart_scale, gesture, wiring, arrow, change_run, link, link_sky, samples |
| State | studio (the garden, Undo and saving), weather (the clock), outlook (the forecast) |
| Input | hand (the tools), controls (holding the vane or a slider), pointer (lost releases), commands |
| Sound | listening, speaker, synth |
| Views | app, and the rest, most with a style sheet beside it |

The page tests share site/src/helpers.tests, and the scripts share test/hands.py and test/ears.py.

The page uses Stet's look, icons, dialog, menus, toasts, tooltips, shortcuts and extra/undo. It leaves these parts out:

- extra/data_table isn't needed, since the chains and the clouds are short lists of controls, with no columns to sort or filter.
- extra/gestures and extra/zoomable don't fit, since the field is always in full view, and a drag on it draws.
- widgets/range_slider has two thumbs. Each slider is the browser's own, and slider.stet holds back a finger's changes until it goes sideways.
- `dialog.confirm` declines by itself when a link is opened in a tab that already has the page, so that question is an `AlertDialog`.
