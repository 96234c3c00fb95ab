# Solar Farm Drone Garden

A web page for slow ambient music. You wire solar panels into chains that hum, draw clouds, and set the wind. The wiring decides whether a shadow is a gentle fade, a step down the overtones or a sudden hole. The page synthesizes all of its sound.

    stet run --watch     # serves it at http://127.0.0.1:8080
    stet test            # runs the tests, some of them in Chromium
    stet test --scripts  # also listens to the built page, which needs Python 3.10 or later
    stet prove           # proves the claims
    stet release         # writes the site to site/dist, to serve at the top of a site

It's written in Stet, whose pages are experimental. It has only been tried in Chromium.

## Playing it

Press **Listen**. Under **Gardens**, "Hole, step, fade" shows the whole idea in a minute, and "Long afternoon" takes its time.

- **Wire** makes a chain of the plots that you drag across. Each chain feeds a flower, which has a petal for each active panel. Choose its root note in the list of chains.
- **Bypass** lets a panel drop out of its chain. **Panel** moves panels, or lays loose ones.
- **Haze**, **Cumulus** and **Storm** draw clouds that stop 40%, 80% and all of the light. A cloud that leaves by one edge comes back by the other.
- Each cloud has a **pace**, from 0 to 200% of the wind's speed, which is set in the **Clouds** card. At 0 it's anchored. Pointing at a row, or focusing it, marks its cloud on the field.
- With **Blend** on, in the **Clouds** card, clouds of one kind don't pile up their shade, so a haze that crosses a haze stays a haze. Different kinds still stack.
- **Carry** drags a cloud, which the wind leaves alone while it's held. The forecast then shows what would come if you let go, and Escape puts the cloud where it would have been.
- The **forecast** shows the next 45 seconds. Each ribbon is a chain, as high as its pitch and as thick as its power. Click it to skip ahead, or read along it with the arrows and press Enter.
- The garden is saved in the browser, and **Share** copies a link that holds it. The **?** button lists the keys.

## The model

A chain's power, in watts, is its number of active panels times the percentage of sunlight on the darkest of them. Its pitch is its root times that number of panels. The roots are tuned in whole ratios to C, and a note is named after the nearest key of a piano. The synthesizer plays each chain up to 0.4 Hz off its pitch, with a faint twin just above, so that it shimmers.

Where the brief is silent:

- If two bypass combinations give the same power, the one with more panels wins. So a chain that's evenly shaded keeps its pitch, and a chain can step back *up* as a cloud covers the last of it.
- A panel's light is taken at its middle. Where clouds overlap with Blend off, each stops its share of what the others let through. Light is rounded down to a whole percent after each cloud, so three cumulus on a panel make a hole.
- With Blend on, each kind shades a panel once, by as much as its thickest cloud there. So any number of hazes stop at most 40% of the light, and any number of cumulus at most 80%. The kinds are taken in the order haze, cumulus, storm, and light is rounded down after each.
- Blend belongs to the whole garden, so saving, other tabs and links keep it, and so does clearing the sky. It's off in every sample, and in gardens and links from before there was Blend. Each cloud keeps its look, its row and its pace, and is carried and erased by itself.
- Each press of Blend is one step of Undo, and moves no cloud. A cloud that's being drawn or carried stays in the hand.
- There are 50 plots, and at most 8 chains of 12 panels, and 8 clouds.
- Wiring a panel takes it from any other chain, whose wire closes around the gap.
- A drag that goes back along a chain's wire to one of its earlier panels leaves the chain ending there. It lays no panel and changes no other chain, whatever the wire passes over. A drag that's let go anywhere else adds the plots that it has crossed, so one that stops in a gap makes the chain longer. A plot is along the wire if its middle is less than a plot's width from it.
- A mouse with no button down never changes the garden. If a drag's release is lost, as when a menu takes it, the drag ends where the button was last down, as if you had let go there.
- A finger on the field uses the tool. So on a low screen, such as a phone that's held sideways, the field shrinks until it all fits, and leaves at least 44 pixels to scroll by.
- A swipe that scrolls the page never changes the garden. A finger sets a slider by going sideways, or by a tap, which counts when it lifts. A swipe up or down leaves every slider, Undo and Redo as they were. The vane follows a finger in any direction, so the page doesn't scroll from there.
- An arrow without Shift takes the cursor to the plot that's nearest to one plot's width further on. If no plot is further that way, the cursor stays where it is.
- The forecast looks at every quarter of a second, so it can miss a chord that's shorter than that.
- The music keeps time in a hidden tab. If that tab is muted, the browser may slow its wind. The wind starts paused for someone who has asked for reduced motion.
- A new cloud has a pace of 100%. Changing a pace leaves every cloud where it is, and nothing that's done to one cloud changes where another goes. Gardens and links from before there were paces open with every pace at 100%.
- Clouds are named by their kind and their place in the order of drawing, so erasing one renumbers those after it. The card follows once the stroke or the eraser is let go.
- Carry takes the last drawn of the clouds that shade the point, even over a panel. The cloud moves as far as the hand does, even if the pointer leaves the field, and wraps at the edges. One carry is one step of Undo, unless it leaves the cloud on the same whole unit of the scene, which is 1,400 wide, as it would have been on anyway.
- Undo and Redo put each cloud where its own pace and its garden's wind would have taken it. A change in one tab gives every other tab that garden and that sky.
- The page keeps one garden, so opening a sample or a link replaces it. The page asks first, unless that garden is an unchanged sample. Undo goes back 200 steps, and forgets them when the page is left or another tab makes a change.
- Changes of wind that are made at different times are separate steps of Undo. So within its 200 steps, Undo can reach every wind that you let go of and left alone for 2 seconds.
  - A change that comes 2 seconds or more after the last change of wind begins a new step. One that comes sooner joins that step, however long the run has gone on, and whichever of the wind's controls made it.
  - One drag of the vane or of a wind slider, from press to release, is never split, however long it's held still. A press that hasn't yet changed the wind joins nothing together.
  - These are the listener's seconds. They pass while the wind is paused, and skipping ahead in the forecast adds none.
  - Any other change, an Undo or a Redo ends the run, even in the middle of a drag.
- Changes to one cloud's pace are gathered into steps in the same way. The wind and each cloud's pace never share a step, so a change to one ends another's run, even if a second finger makes it in the middle of a drag.

## The rules, and how they're checked

### Proved

These rules are proved for every garden, in the code that works out the answers. The page around that code is only tested: which tool a press or a key uses, where it lands, what's drawn, and Undo, saving and links. Nor is it proved that the page never stops with an error.

- **Each panel belongs to at most one chain.** No plot has two panels, and no chain has more than 12. (farm.stet)
- **A change to one panel leaves the others alone,** whether it's laid, moved, removed, wired or bypassed. A chain's controls change only that chain, and no drag changes both panels and clouds. Which panels a drag changes, and how, is only tested, and it can change ones that it never touches: a wire that's picked up before a chain's last panel leaves the rest of that chain loose. (farm.stet, gesture.stet)
- **Going back along a wire takes it up.** Whatever plots a drag crosses along the last stretch of a wire, when it reaches the panel at the other end, the chain is to be just the wire up to there. Which plots are along a wire, and that the garden then gets that chain, with no panel laid and no other chain changed, are only tested. (gesture.stet)
- **A chain chooses the bypass combination that gives the most power,** and in a tie, the one with the most panels. Only a panel that has a bypass can drop out, so one that has none limits its chain. A chain with a bypass on every panel has power while any of them is lit. (circuit.stet)
- **Each chain has exactly one tone, and separate chains add together.** The tone comes from that chain's own panels, bypasses and light. Under a clear sky, the total is 100 W for each wired panel. The chord has the notes of just the chains that have power. Where each panel stands under the sky, and which note is nearest to a pitch, are only tested. (garden.stet)
- **A chain's overtone number is its count of active panels.** A chain that has power has one voice, at its root's pitch times that count, which is between 40 and 1,600 Hz. Other chains have none. The page sends the speaker only those voices, and none while it's muted, if Stet's experimental model of a page is right. The roots' pitches, loudness, that the speaker is told of every change, and the sound itself are only tested. (voice.stet, pitch.stet, listening.stet, app.stet)
- **Shade never increases total power.** If no panel has more light than before, the total is no higher. With Blend on or off, adding a cloud or a puff never adds power, and erasing a cloud never costs any. (garden.stet, cloud.stet)
- **A cloud stops its kind's share of the light at the middle of each puff,** never more than that, and none beyond its rim. The shares themselves, the distance to a puff, and how a cloud thins out are only tested. (cloud.stet)
- **With Blend on, any number of hazes stop at most 40% of a panel's light, and any number of cumulus at most 80%,** where no other kind shades that panel. Each kind gives the shade of its thickest cloud there, and the kinds stack in the order haze, cumulus, storm, rounded down after each. With Blend off, every cloud stacks, in the order of drawing. Using a tool or changing a pace leaves Blend as it is. The switch itself, and that it moves no cloud, are only tested. (cloud.stet, garden.stet, gesture.stet)
- **A new cloud is kept, up to the eighth, and erasing one leaves the others as they were.** That a stroke makes the cloud that you drew, and which cloud the eraser is on, are only tested. (gesture.stet)
- **A cloud goes the wind's way at exactly its pace's share of the wind's speed,** so at 0 it stays put. The wind's own speed and direction are only tested. (wind.stet)
- **Changing a pace moves no cloud,** and changes neither the light on any plot nor any other cloud's pace. (garden.stet)
- **Carry takes the last drawn of the clouds that shade the point,** and refuses only when there's none. That cloud moves as far as the hand does, whatever the wind, and wraps at the edges. It keeps its shape, its pace and its place in the list, and no other cloud changes. A carry that ends where the cloud would have been anyway changes nothing. Escape is only tested. (gesture.stet, garden.stet, wind.stet)
- **An arrow moves the cursor only its own way,** from anywhere in the scene. Without Shift it goes to a plot, and stays put only when no plot is further that way. Which plot it picks, how far Shift goes, and that a carried cloud is given the cursor's move, are only tested. (arrow.stet)
- **The garden that Share puts in a link starts with the same light on every plot,** and has the same panels, wind, paces and Blend. The light is proved only for that first moment: its clouds start on whole units of the scene, so their shade may later come a little sooner or later than yours. (garden.stet)
- **The forecast has the tones and the chord that the garden will play at each quarter of a second,** if nobody touches it. Skipping ahead takes the clouds just where waiting would. The chords' names, and that the forecast is kept up to date, are only tested. (forecast.stet, wind.stet)
- **Changes of wind or pace are gathered into steps of Undo by the rules under "The model".** A setting that's let go of and left for 2 seconds isn't joined to the next. Holding a drag still doesn't split it. A pace shares a step with neither the wind nor another pace. That the page notices each press, release and other change, and which clock it goes by, are only tested. (change_run.stet)

That the page asks before a sample or a link replaces your garden is only tested. The compiler just checks that `studio.open` is called from nowhere but opening.stet, which has that question.

### Checked as the page runs

A garden from storage or a link is refused if it has two panels on a plot, a chain of more than 12, more than 8 clouds, or a plot, a puff, a cloud's place, a pace or a wind that's out of range. A handwritten pace between two steps of 5 is accepted, as such a direction is. forgery.tests writes 16 gardens that each break one rule, as links and as saved JSON, beside one that's at every limit and is accepted.

### Only tested

- **The sound.** test/sound.py runs the built page in Chromium, and measures the samples that it gives the speakers. It hears the pitches of chains and chords, a step, a sudden hole, a fade, Mute, the volume and the two sides, and that a full field doesn't clip. test/hidden_tab.py hears the music keep time while the timers are held up. The page's audio is rendered to memory there, so no test covers a real sound device, or a browser's rule that sound needs a click. Nobody has judged the timbre by ear.
- The way from panels and clouds to tones, with Blend on and off, against a plain model that tries every combination of bypasses.
- That the forecast is up to date, which the page tests check at its near and far ends after each event, and that its ribbons have each chain's pitch and power, and fit on the chart.
- That a garden comes out of its link the same, and that a save, a link and the samples from before there were paces, or Blend, play as they did. (old_gardens.tests)
- That the first ten minutes of "Long afternoon" are never silent, and have 30 chords or more, at least half of which last 5 seconds.
- That the field fits screens of many shapes, and that a finger can scroll past it. That a swipe from a slider or another control only scrolls. test/swiping.py and test/sliders.py use Chromium's emulated touch, and no real phone has been tried.
- That eight chains and eight clouds fit a laptop, where their lists scroll, and a phone. How smoothly the clouds move was measured by hand, and no test holds it.
- The names of notes and chords, the tools, their keys and saving. Undo is compared with a garden that nobody touched, and two tabs with each other.
- Undo's steps for the wind, by keys, mouse and fingers, in a pause, across a skip and back to the 200th, and its steps for paces, carries and Blend. Blend is also pressed in the middle of a drag, by the mouse, the keys and a second finger. test/hovering.py checks that a drag's step ends even if the page never hears its release.
- Going back along a wire, on chains that are drawn at random, with a hand that lands anywhere on each panel.
- That hovering changes nothing. With every tool, the vane and each slider, test/hovering.py compares a drag whose release is lost with one that's let go.
- What the page shows. Page tests compare its figures, wires, flowers and chart with answers that were worked out by hand.

## The code

The page is all in site/src, and test/ has the scripts that run it in Chromium.

| | |
|-|-|
| Rules, with no vars or views | circuit, farm, field, cloud, wind, change_run, garden, forecast, pitch, chord, voice, gesture, arrow, link, samples, chart_scale |
| State | studio (the garden, Undo and saving), weather (the clock), outlook (the forecast), hand (the pointer and keys), pointer (whether its button is down), commands |
| Sound | listening, speaker, synth |
| Views | app, and the rest, most with a style sheet beside it |

It uses Stet's look, icons, dialog, menus, toasts, tooltips, shortcuts and extra/undo. It leaves these:

- extra/data_table, since the chains and the clouds are short lists of controls, with no columns to sort or filter.
- extra/gestures and extra/zoomable, since the field is always in full view, and a drag on it draws.
- widgets/range_slider, which has two thumbs. Each slider is the browser's own, in slider.stet, which holds back a finger's changes until it goes sideways.
- `dialog.confirm` for opening a garden, since it declined by itself when a link was opened in a tab that already had the page. That question is an `AlertDialog`.
