# Solar Farm Drone Garden

A web page for slow ambient music. You wire solar panels into chains that hum, draw clouds, and set the wind. The wiring decides whether a shadow is a gentle fade, a step down the overtones or a sudden hole. The page synthesizes all of its sound.

    stet run --watch    # serves it at http://127.0.0.1:8080
    stet test           # runs the tests, some of them in Chromium
    stet prove          # proves the claims
    stet release        # writes the site to site/dist, to serve at the top of a site

It's written in Stet, whose pages are experimental. It has only been tried in Chromium.

## Playing it

Press **Listen**. Under **Gardens**, "Hole, step, fade" shows the whole idea in a minute.

- **Wire** makes a chain of the plots that you drag across. Each chain feeds a flower, which has a petal for each active panel. Choose its root note in the list of chains.
- **Bypass** lets a panel drop out of its chain. **Panel** moves panels, or lays loose ones.
- **Haze**, **Cumulus** and **Storm** draw clouds that stop 40%, 80% and all of the light. A cloud that leaves by one edge comes back by the other.
- The **forecast** shows the next 45 seconds. Each ribbon is a chain, as high as its pitch and as thick as its power. Click it to skip ahead.
- The garden is saved in the browser, and **Share** copies a link that holds it. The **?** button lists the keys.

## The model

A chain's power, in watts, is its number of active panels times the percentage of sunlight on the darkest of them. Its pitch is its root times that number of panels. The roots are tuned in whole ratios to C, and a note is named after the nearest key of a piano.

Where the brief is silent:

- If two bypass combinations give the same power, the one with more panels wins. So a chain that's evenly shaded keeps its pitch, and a chain can step back *up* as a cloud covers the last of it.
- A panel's light is taken at its middle. Where clouds overlap, each stops its share of what the others let through.
- There are 50 plots, and at most 8 chains of 12 panels, and 8 clouds.
- Wiring a panel takes it from any other chain, whose wire closes around the gap.
- The forecast looks at every quarter of a second, so it can miss a chord that's shorter than that.
- The wind goes on in a hidden tab. It starts paused for someone who has asked for reduced motion.
- Opening a sample or a link replaces the saved garden. Undo brings it back until the page is left, and a link asks first.

## The rules, and how they're checked

These are proved, for every input:

- **Each panel belongs to at most one chain.** No plot has two panels, and no chain has more than 12. A garden from storage or a link is checked for this as it's read. (farm.stet)
- **A chain chooses the bypass combination that gives the most power.** Its choice leaves out only panels that have bypasses, its power is what the model gives for that choice, and no other combination gives more. (circuit.stet) Every chain has a tone that's chosen in this way. (garden.stet)
- **A chain's overtone number is its count of active panels.** That's its definition, and it's the count that the proved power is made from. Turning it into a pitch is only tested.
- **Shade never increases total power.** If no panel has more light than before, the total power is no higher. Adding a cloud gives no panel more light, and so never adds power. (garden.stet, cloud.stet)
- **The forecast's steps are the tones that the garden has once the wind has blown for that long,** and the sky ends up in the same place whether that time passes in one step or two (for times of up to an hour). (forecast.stet, wind.stet) Keeping the forecast up to date, and drawing it, are only tested.

These are only tested:

- How much light a cloud stops at each point, that each chain is given its own panels' light, and that the total is the chains' sum.
- How ties are broken, against a model that tries every combination.
- The names of notes and chords, the tools, Undo, saving and links.
- What the page shows. Page tests compare its figures, wires, flowers and chart with answers that were worked out by hand.
- What's sent to the synthesizer. No test hears the sound itself, though one runs the real synthesizer. Its output's spectrum was checked once in Chromium against the notes shown.

## The code

It's all in site/src.

| | |
|-|-|
| Rules, with no vars or views | circuit, farm, field, cloud, wind, garden, forecast, pitch, chord, voice, gesture, link, samples, chart_scale |
| State | studio (the garden, Undo and saving), weather (the clock), outlook (the forecast), hand (the pointer and keys), commands |
| Sound | listening, speaker, synth |
| Views | app, and the rest, most with a style sheet beside it |

It uses Stet's look, icons, dialog, menus, toasts, tooltips, shortcuts and extra/undo. It leaves these:

- extra/data_table, since the chains are a short list of controls, with no columns to sort or filter.
- extra/gestures and extra/zoomable, since the field is always in full view, and a drag on it draws.
- `dialog.confirm` for a shared link, since it declined by itself when the link was opened in a tab that already had the page. That question is an `AlertDialog`.
