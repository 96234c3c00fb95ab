# Reviews

## 2027-01-09, at 23b5bba

I drove the built page in headless Chromium, by mouse, keys and emulated touch. Places are in the units of the scene. No real phone, menu or loudspeaker was used.

I found no wrong power, overtone or forecast. These all held:

- 520 random steps with the tools, Blend, paces, the vane, Undo, Redo and skips. Each chain's power and overtone matched a separate model that tries every combination of bypasses. A second tab, links and reloads matched too.
- "Next chord" 30 times in each of the five samples that have chains, against the chord that it had announced.
- A link cut short at every length, one opened twice, and Back after it. Storage that's full or blocked. A tab that was frozen, or came back by Back, after another's change. The sky cleared from another tab in the middle of a carry or an erase.
- Blend by a second finger in the middle of a carry. Undo from a slider and from a root's list. Eight window sizes.
- Three minutes of listening to the fullest garden (50 panels, 240 puffs), and its link.

### Bugs, worst first

Bugs 1 and 2 begin with a *lost release*, as when a menu takes it. I made one as test/lost_release.py does: press the mouse, move it with the button down, and then move it with no button down, without sending a release.

1. **After a lost release on the field, the tool follows the hovering mouse, and the eraser removes panels that were never pressed.**
   - Input: in "First light", choose Erase, press at (205, 130), and lose the release. With no button down, move to (315, 130), (755, 130), (865, 350) and (425, 350). Click there, and reload.
   - Right: hovering erases nothing, so at most the two panels that were pressed are gone. README.md says that "a drag ends even if the page never hears its release".
   - Seen: Poppy and Marigold vanish as the mouse passes, and the click saves that. After the reload, 15 of the 26 panels are left. Before it, Undo is the only way back. Wire, Storm and Carry go on in the same way.
2. **After a lost release on the vane, hovering over it changes the wind.**
   - Input: press on the vane's left side, which gives Direction 270, and lose the release. Draw a haze, wait 3 seconds, and move over the bottom of the vane with no button down. Press Undo, and move over the top of the vane.
   - Right: Direction stays at 270, by the same sentence of README.md, which is about this very control.
   - Seen: the first hover sets Direction to 180 and saves it. The second sets it to 0, and throws away what Redo held.
3. **On a phone that's held sideways, the field can trap the page's scrolling, and the swipes then change the garden.**
   - Input: "First light" at 844×390, by touch. Swipe up from the toolbar without flicking, and then from (422, 330) on the screen. Or scroll the page to 180 pixels, and swipe up or down.
   - Right: there's always somewhere to swipe on toward the forecast and the cards, or back to Undo. README.md says that the page fits a phone, and the ticket that Blend can be reached on one.
   - Seen: the field is 414 pixels high. The first swipe stops at 143, and the second wires a new chain and scrolls nothing. At 180 the field covers the screen, and no swipe scrolls, even from the 8-pixel margins. The same happens at 844×340. A quick flick from the toolbar does get past the field, and upright there's no trouble.

### For the owner to decide

- **Should a drag from a chain's flower end unwire the chain?** The hint says "Drag from a chain's end to make it longer or shorter". In "First light", a drag from (205, 130) to (205, 240) leaves Poppy with 2 panels, not 7, and 5 loose. It shows during the drag, and Undo brings them back.
- **Should Blend take the top cloud, or the thickest?** This is README.md's open question. With a cumulus at (535, 130) and a later one at (535, 215), the ticket's Poppy has 80 W, where the ticket's rule gives 336 W. I'd keep it, since 336 W would break SPEC.md's rule on shade.
- **Should a second tab start from the present sky?** It starts from the sky of the last change. After 10 seconds of play, a cloud was at x = 544 in the first tab, and at 235 in a new one. Pressing Blend in the new tab sent it back to 235 in the first. That follows README.md's rule for tabs, but the ticket says that the switch moves no cloud.
- **Should the page say when it can't read the saved garden?** With the save cut short by hand, it shows "First light" without a word, and the next change takes the save's place. The old text is kept under "garden.unread", which the page never offers. A link that can't be read does get a message. I found no way to make the page itself write such a save.

## 2027-01-09, a second review, at d8632ab

The code is the same as above, so those three bugs are still open. I looked where that review didn't, again in headless Chromium, with emulated touch and no loudspeaker. The wind was paused unless a case needed it, as it is for reduced motion.

These held:

- The sound at 44,100 and 48,000 Hz, where the tests use 32,768. Forty gardens of five or eight chains on one root, at full volume, peaked at 0.87 or less.
- Twelve minutes of the fullest garden on a real AudioContext. It made 39,000 nodes, and neither the live ones nor the memory grew. Holding a cloud in that garden stalled nothing.
- Links with a query, stray punctuation, broken percent signs or 100,000 letters, and one that arrives while the help is open.
- Shortcuts from each kind of control, typing a root's name, a root's list left open while the music plays, and a held Enter on Unwire. Closing the menu or the help by a press on the field uses no tool.
- Forced colors, and that no control moves as the chords change, at four window sizes.

### Bugs, worst first

1. **Dragging back along a wire that spans a gap makes the chain longer, and takes other chains' panels.**
   - Input: in "First light", erase the panel at (645, 130), so that Poppy's wire closes around the gap. With Wire, drag from Poppy's end at (755, 130) straight back along its wire to (425, 130).
   - Right: Poppy has 3 panels, as it does after that drag when there's no gap. The hint says "Drag from a chain's end to make it longer or shorter", and README.md makes such gaps an ordinary thing.
   - Seen: Poppy goes from 5 panels to 6, and from C4 up to E4. The erased panel is back, as the chain's last, though the picture shows a straight chain that ends at (755, 130). A drag from there to (755, 240) then leaves the panel at (645, 130) loose.
   - Moving a panel does it too. With Panel, move (755, 130) to (755, 460), and then with Wire drag from there back along the wire to (645, 130). Poppy has 8 panels, not 5, and one of them was Marigold's.
2. **On an upright phone, a swipe that scrolls the page also changes any slider that it starts on, and that's saved.**
   - Input: "First light" at 390×844, by touch. Scroll to the Clouds card. Put a finger near the left end of Storm 2's slider, well away from its thumb, and swipe straight up 200 pixels to reach the chains. Reload.
   - Right: the page scrolls, and the pace stays at 100%, since nobody set it. README.md says that the page fits a phone, and the sliders take up over half of that card's width.
   - Seen: the page scrolls, and Storm 2's pace is 15%, also after the reload. Strength, and the volume, jump in the same way. Undo takes a pace back, but by then its button is off the screen. A bare slider in Chromium does the same, so try this on a real phone too.
3. **Out in the meadow, an arrow can move the cursor, and a carried cloud, the opposite way.**
   - Input: anchor a one-puff storm at (95, 130), beside a chain of four without bypasses that starts at (205, 130). Focus the field, choose Carry, and press Shift+Left ten times from the first plot. Hold Space, press Left, and let go.
   - Right: the storm goes left, or stays where it is.
   - Seen: it goes 110 units to the right, and the chain falls from 400 W to a blackout.

### For the owner to decide

- **Should a link in a new tab ask, while another tab's Undo holds the only copy of a garden?** Change "First light", open "Staircase" and answer "Open it". That question says that Undo can bring yours back until you leave the page. Leave that tab open, and open a friend's link in a new one. It asks nothing, the first tab's Undo is disabled, and the new tab's reaches only "Staircase". Your garden is gone for good. This follows README.md's rules, but no message warns of it.
- **Should a click on the forecast land on the chord that it names?** In "First light", paused, at 1440×900, pointing at (672, 760) on the screen reads "In 28 s: Fmaj7 … Click to skip there". The click plays Fmaj9, and the forecast then says "In 1 s: Fmaj9". 13 of 120 random clicks gave other notes than they named. That fits the forecast's quarter-second steps, but in a pause the other chord stays.
- **Should a step down ever be louder?** The help says that a chain is "louder with more power". Take eight bypassed panels on F2, and shade them one at a time. From 400 W to 300 W, the sound gets 2 dB louder at 44,100 Hz, and 3 dB at 48,000. On C2 at 44,100 Hz, 200 W is 1 dB louder than 700 W. These are plain levels over 17 seconds, and not weighted for the ear.
- **Should the second half of a double click reach the field?** A double click on "Staircase" in the menu opens it, and then wires a new one-panel chain where the menu was. One on "Keep mine" adds a chain to the garden that was to be kept. Undo takes either back.
- **Should Share show the link when it can't copy it?** With the clipboard refused, it says only "This browser wouldn't copy the link". There's then no way to keep a garden before opening another, though the question says to save its link first.
