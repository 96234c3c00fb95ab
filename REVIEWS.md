# Reviews

## 2027-01-09, at 23b5bba

I drove the built page in headless Chromium, by mouse, keys and emulated touch. Places are in the units of the scene. No real phone, menu or loudspeaker was used.

I found no wrong power, overtone or forecast. These all held:

- 520 random steps with the tools, Blend, paces, the vane, Undo, Redo and skips. Each chain's power and overtone matched a separate model that tries every combination of bypasses. A second tab, links and reloads matched too.
- "Next chord" 30 times in each of the five samples that have chains, against the chord that it had announced.
- A link cut short at every length, one opened twice, and Back after it. Storage that's full or blocked. A tab that was frozen, or came back by Back, after another's change. The sky cleared from another tab in the middle of a carry or an erase.
- Blend by a second finger in the middle of a carry. Undo from a slider and from a root's list. Eight window sizes.
- Three minutes of listening to the fullest garden (50 panels, 240 puffs), and its link.

### Bugs, worst first

Bugs 1 and 2 begin with a *lost release*, as when a menu takes it. I made one as test/lost_release.py does: press the mouse, move it with the button down, and then move it with no button down, without sending a release.

1. **After a lost release on the field, the tool follows the hovering mouse, and the eraser removes panels that were never pressed.**
   - Input: in "First light", choose Erase, press at (205, 130), and lose the release. With no button down, move to (315, 130), (755, 130), (865, 350) and (425, 350). Click there, and reload.
   - Right: hovering erases nothing, so at most the two panels that were pressed are gone. README.md says that "a drag ends even if the page never hears its release".
   - Seen: Poppy and Marigold vanish as the mouse passes, and the click saves that. After the reload, 15 of the 26 panels are left. Before it, Undo is the only way back. Wire, Storm and Carry go on in the same way.
2. **After a lost release on the vane, hovering over it changes the wind.**
   - Input: press on the vane's left side, which gives Direction 270, and lose the release. Draw a haze, wait 3 seconds, and move over the bottom of the vane with no button down. Press Undo, and move over the top of the vane.
   - Right: Direction stays at 270, by the same sentence of README.md, which is about this very control.
   - Seen: the first hover sets Direction to 180 and saves it. The second sets it to 0, and throws away what Redo held.
3. **On a phone that's held sideways, the field can trap the page's scrolling, and the swipes then change the garden.**
   - Input: "First light" at 844×390, by touch. Swipe up from the toolbar without flicking, and then from (422, 330) on the screen. Or scroll the page to 180 pixels, and swipe up or down.
   - Right: there's always somewhere to swipe on toward the forecast and the cards, or back to Undo. README.md says that the page fits a phone, and the ticket that Blend can be reached on one.
   - Seen: the field is 414 pixels high. The first swipe stops at 143, and the second wires a new chain and scrolls nothing. At 180 the field covers the screen, and no swipe scrolls, even from the 8-pixel margins. The same happens at 844×340. A quick flick from the toolbar does get past the field, and upright there's no trouble.

### For the owner to decide

- **Should a drag from a chain's flower end unwire the chain?** The hint says "Drag from a chain's end to make it longer or shorter". In "First light", a drag from (205, 130) to (205, 240) leaves Poppy with 2 panels, not 7, and 5 loose. It shows during the drag, and Undo brings them back.
- **Should Blend take the top cloud, or the thickest?** This is README.md's open question. With a cumulus at (535, 130) and a later one at (535, 215), the ticket's Poppy has 80 W, where the ticket's rule gives 336 W. I'd keep it, since 336 W would break SPEC.md's rule on shade.
- **Should a second tab start from the present sky?** It starts from the sky of the last change. After 10 seconds of play, a cloud was at x = 544 in the first tab, and at 235 in a new one. Pressing Blend in the new tab sent it back to 235 in the first. That follows README.md's rule for tabs, but the ticket says that the switch moves no cloud.
- **Should the page say when it can't read the saved garden?** With the save cut short by hand, it shows "First light" without a word, and the next change takes the save's place. The old text is kept under "garden.unread", which the page never offers. A link that can't be read does get a message. I found no way to make the page itself write such a save.
