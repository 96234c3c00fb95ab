# Solar Farm Drone Garden

A web page for slow ambient music. You wire solar panels into chains that hum, draw clouds, and set the wind. The wiring decides whether a shadow is a gentle fade, a step down the overtones or a sudden hole. The page synthesizes all of its sound.

    stet run --watch     # serves it at http://127.0.0.1:8080
    stet test            # runs the tests, some of them in Chromium
    stet test --scripts  # also listens to the built page, which needs Python 3.10 or later
    stet prove           # proves the claims
    stet release         # writes the site to site/dist, to serve at the top of a site

It's written in Stet, whose pages are experimental. It has only been tried in Chromium.

## An open question

**With Blend on, what should the thin edge of a cloud do over a thicker one of its kind?** The ticket asks for the top cloud's shade. But then a cumulus that's drawn with its rim over another's core would lift a chain from 80 W to nearly 400 W, and the brief says that shade never increases total power. So the brief wins just there, and the thicker cloud's shade stays. Wherever the top cloud is at least as thick as those under it, it gives the shade, as the ticket asks.

## Playing it

Press **Listen**. Under **Gardens**, "Hole, step, fade" shows the whole idea in a minute, and "Long afternoon" takes its time.

- **Wire** makes a chain of the plots that you drag across. Each chain feeds a flower, which has a petal for each active panel. Choose its root note in the list of chains.
- **Bypass** lets a panel drop out of its chain. **Panel** moves panels, or lays loose ones.
- **Haze**, **Cumulus** and **Storm** draw clouds that stop 40%, 80% and all of the light. A cloud that leaves by one edge comes back by the other.
- Each cloud has a **pace**, from 0 to 200% of the wind's speed, which is set in the **Clouds** card. At 0 it's anchored. Pointing at a row, or focusing it, marks its cloud on the field.
- With **Blend** on, in the **Clouds** card, clouds of one kind don't pile up their shade, so a haze that crosses a haze stays a haze. Different kinds still stack.
- **Carry** drags a cloud, which the wind leaves alone while it's held. The forecast then shows what would come if you let go, and Escape puts the cloud where it would have been.
- The **forecast** shows the next 45 seconds. Each ribbon is a chain, as high as its pitch and as thick as its power. Click it to skip ahead, or read along it with the arrows and press Enter.
- The garden is saved in the browser, and **Share** copies a link that holds it. The **?** button lists the keys.

## The model

A chain's power, in watts, is its number of active panels times the percentage of sunlight on the darkest of them. Its pitch is its root times that number of panels. The roots are tuned in whole ratios to C, and a note is named after the nearest key of a piano. The synthesizer plays each chain up to 0.4 Hz off its pitch, with a faint twin just above, so that it shimmers.

Where the brief is silent:

- If two bypass combinations give the same power, the one with more panels wins. So a chain that's evenly shaded keeps its pitch, and a chain can step back *up* as a cloud covers the last of it.
- A panel's light is taken at its middle. Where clouds overlap with Blend off, each stops its share of what the others let through. Light is rounded down to a whole percent after each cloud, so three cumulus on a panel make a hole.
- With Blend on, each kind shades a panel once, by as much as its thickest cloud there. So any number of hazes stop at most 40% of the light, and any number of cumulus at most 80%. The kinds are taken in the order haze, cumulus, storm, and light is rounded down after each.
- Blend belongs to the whole garden, so saving, other tabs and links keep it, and so does clearing the sky. It's off in every sample, and in gardens and links from before there was Blend. Each cloud keeps its look, its row and its pace, and is carried and erased by itself.
- Each press of Blend is one step of Undo, and moves no cloud. A cloud that's being drawn or carried stays in the hand.
- There are 50 plots, and at most 8 chains of 12 panels, and 8 clouds.
- Wiring a panel takes it from any other chain, whose wire closes around the gap.
- The forecast looks at every quarter of a second, so it can miss a chord that's shorter than that.
- The music keeps time in a hidden tab. If that tab is muted, the browser may slow its wind. The wind starts paused for someone who has asked for reduced motion.
- A new cloud has a pace of 100%. Changing a pace leaves every cloud where it is, and nothing that's done to one cloud changes where another goes. Gardens and links from before there were paces open with every pace at 100%.
- Clouds are named by their kind and their place in the order of drawing, so erasing one renumbers those after it. The card follows once the stroke or the eraser is let go.
- Carry takes the last drawn of the clouds that shade the point, even over a panel. The cloud moves as far as the hand does, even if the pointer leaves the field, and wraps at the edges. One carry is one step of Undo, unless it leaves the cloud on the same whole unit of the scene, which is 1,400 wide, as it would have been on anyway.
- Undo and Redo put each cloud where its own pace and its garden's wind would have taken it. A change in one tab gives every other tab that garden and that sky.
- The page keeps one garden, so opening a sample or a link replaces it. The page asks first, unless that garden is an unchanged sample. Undo goes back 200 steps, and forgets them when the page is left or another tab makes a change.
- Changes of wind that are made at different times are separate steps of Undo. So within its 200 steps, Undo can reach every wind that you let go of and left alone for 2 seconds.
  - A change that comes 2 seconds or more after the last change of wind begins a new step. One that comes sooner joins that step, however long the run has gone on, and whichever of the wind's controls made it.
  - One drag of the vane or of a wind slider, from press to release, is never split, however long it's held still. A press that hasn't yet changed the wind joins nothing together.
  - These are the listener's seconds. They pass while the wind is paused, and skipping ahead in the forecast adds none.
  - Any other change, an Undo or a Redo ends the run, even in the middle of a drag.
- Changes to one cloud's pace are gathered into steps in the same way. The wind and each cloud's pace never share a step, so a change to one ends another's run, even if a second finger makes it in the middle of a drag.

## The rules, and how they're checked

### Proved

These hold for every input. Most speak only of calls that return, and it isn't proved that the page never panics.

- **Each panel belongs to at most one chain.** No plot has two panels, and no chain has more than 12. Laying, moving, removing, wiring or bypassing a panel changes that panel and no other, and the same goes for a whole chain's controls. (farm.stet) The cloud tools leave the farm alone, and the other tools leave the clouds alone. (gesture.stet) Which plots a drag picks, and that each of the farm's tools makes the right change to them, are only tested.
- **A chain chooses the bypass combination that gives the most power.** Its choice leaves out only panels that have bypasses, and its power is what the model gives for that choice. No other combination gives more, or gives as much with more panels. A panel with no bypass limits its chain, and a chain with a bypass on every panel has power while any of them is lit. (circuit.stet)
- **Each chain has exactly one tone, and separate chains add together.** The tone is chosen in that way from the chain's own panels, each with its own bypass and light. The total is the chains' sum, and under a clear sky that's 100 W for each wired panel. The chord has the notes of just the chains that have power. (garden.stet) Where a panel and the sky above it are, and which note is nearest to a pitch, are only tested.
- **A chain's overtone number is its count of active panels.** Each chain that has power has exactly one voice, and no other chain has one. Its pitch is its root's times that count, and lies between 40 and 1,600 Hz. (voice.stet, pitch.stet) Whenever the page sends the speaker anything, it's those voices for the open garden and the present sky, or none while it's muted. (listening.stet, app.stet) That last proof assumes Stet's experimental model of a page. The roots' own pitches, how loud a voice is, that the speaker is told of every change, and the sound that it then makes are only tested.
- **Shade never increases total power.** If no panel has more light than before, the total power is no higher. Adding a cloud or drawing it further never adds power, and erasing one never costs any, with Blend on or off. (garden.stet, cloud.stet) A cloud stops its kind's share of the light at the middle of a puff, never more than that, and none beyond its rim. The shares themselves, the distance to a puff, and how a cloud thins out are only tested.
- **With Blend on, any number of hazes stop at most 40% of a panel's light, and any number of cumulus at most 80%,** where no other kind shades that panel too. Each kind's shade is that of its thickest cloud there, and the kinds stack in the order haze, cumulus, storm, rounded down after each. With Blend off, every cloud stacks, in the order of drawing. (cloud.stet, garden.stet) No tool, pace or move to a link's start changes Blend. (gesture.stet, garden.stet) The switch itself, that it moves no cloud, its steps of Undo, and that saves and links keep it are only tested.
- **A cloud that's drawn is kept,** up to the eighth, and erasing a cloud removes that one, and leaves the others as they were, in order. Which cloud the eraser is on is only tested. (gesture.stet) Moving a garden's clouds to where a link starts them keeps their paces, and the light on every plot. (garden.stet)
- **A cloud goes the wind's way at exactly its pace's share of the wind's speed,** so at 0 it stays put. (wind.stet) **Changing a pace leaves every cloud where it is,** and the light on every plot. It changes no other cloud, and nor does a carry. (garden.stet) That each slider sets its own cloud's pace, and that the picture follows each cloud, are only tested.
- **Carry takes the last drawn of the clouds that shade the point,** and refuses just when there's none. The cloud moves as far as the hand does and wraps at the edges, and is on the unit where the hand has it however far the wind has blown. It keeps its shape, its pace and its place in the list. The garden is unchanged just when the cloud would have been on that unit anyway. (gesture.stet, garden.stet, wind.stet) Where the hand is, Escape, and that a carry is one step of Undo are only tested.
- **The forecast's steps are the tones that the garden has once the wind has blown for that long,** whatever the paces, and the sky ends up in the same place whether that time passes in one step or two. The forecast's chords cover its steps with no gap or overlap, and each is the chord of every step in it. (forecast.stet, wind.stet) The wind's speed and direction, keeping the forecast up to date, and drawing it are only tested.
- **A change of wind or of a pace begins a new step of Undo just when it should:** when the run was ended, when the last change was to something else, or when it was 2 seconds or more ago and no drag that has changed the same thing is still held. So a wind or a pace that's let go of and left for 2 seconds isn't joined to the next, holding a drag still doesn't split it, and a pace shares a step with neither the wind nor another pace. (change_run.stet) That the page reports each press, release and other change, that it uses the listener's clock, and that Undo then brings the wind, the paces and the clouds back are only tested.

The compiler also checks that only opening.stet, which asks first, can call `studio.open`. That it does ask is only tested.

### Checked as the page runs

A garden from storage or a link is refused if it has two panels on a plot, a chain of more than 12, more than 8 clouds, or a plot, a puff, a cloud's place, a pace or a wind that's out of range. A handwritten pace between two steps of 5 is accepted, as such a direction is. forgery.tests writes 16 gardens that each break one rule, as links and as saved JSON, beside one that's at every limit and is accepted.

### Only tested

- **The sound.** test/sound.py runs the built page in Chromium, and measures the samples that it gives the speakers. It hears the pitches of chains and chords, a step, a sudden hole, a fade, Mute, the volume and the two sides, and that a full field doesn't clip. test/hidden_tab.py hears the music keep time while the timers are held up. The page's audio is rendered to memory there, so no test covers a real sound device, or a browser's rule that sound needs a click. Nobody has judged the timbre by ear.
- The way from panels and clouds to tones, with Blend on and off, against a plain model that tries every combination of bypasses.
- That the forecast is up to date, which the page tests check at its near and far ends after each event, and that its ribbons have each chain's pitch and power, and fit on the chart.
- That a garden comes out of its link the same, and that a save, a link and the samples from before there were paces, or Blend, play as they did. (old_gardens.tests)
- That the first ten minutes of "Long afternoon" are never silent, and have 30 chords or more, at least half of which last 5 seconds.
- That eight chains and eight clouds fit a laptop, where their lists scroll, and a phone. How smoothly the clouds move was measured by hand, and no test holds it.
- The names of notes and chords, the tools, their keys and saving. Undo is compared with a garden that nobody touched, and two tabs with each other.
- Undo's steps for the wind, by keys, mouse and fingers, in a pause, across a skip and back to the 200th, and its steps for paces, carries and Blend. Blend is also pressed in the middle of a drag, by the mouse, the keys and a second finger. test/lost_release.py checks that a drag ends even if the page never hears its release.
- What the page shows. Page tests compare its figures, wires, flowers and chart with answers that were worked out by hand.

## The code

The page is all in site/src, and test/ has the scripts that run it in Chromium.

| | |
|-|-|
| Rules, with no vars or views | circuit, farm, field, cloud, wind, change_run, garden, forecast, pitch, chord, voice, gesture, link, samples, chart_scale |
| State | studio (the garden, Undo and saving), weather (the clock), outlook (the forecast), hand (the pointer and keys), commands |
| Sound | listening, speaker, synth |
| Views | app, and the rest, most with a style sheet beside it |

It uses Stet's look, icons, dialog, menus, toasts, tooltips, shortcuts and extra/undo. It leaves these:

- extra/data_table, since the chains and the clouds are short lists of controls, with no columns to sort or filter.
- extra/gestures and extra/zoomable, since the field is always in full view, and a drag on it draws.
- `dialog.confirm` for opening a garden, since it declined by itself when a link was opened in a tab that already had the page. That question is an `AlertDialog`.
