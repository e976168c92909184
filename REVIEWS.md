# Reviews

## 2027-01-09, at 506f76f
Two small bugs, both in the page's controls. I found none in the sea's rules.

### Bugs
1. **The message for an eaten squid covers the next card's Hunt it button.**
   - Input: at 320 by 568, press T 0.3 seconds after the page opens, and then F. When "Your squid stood out, and was eaten" appears, follow another squid, by the button or F.
   - Right: the new card can be read and its buttons pressed, and no panel covers another, as case 6 of the hunts ticket asks at this size.
   - Seen: the message lies over the card's row of buttons and the line on how many it misleads, for the rest of its five seconds unless it's dismissed. A press at Hunt it lands on the message, and a phone has no H. It's covered at 568 by 320, 390 by 844 and 1280 by 590 too.
2. **Holding P down starts play again.**
   - Input: while the sea is playing, hold P until the key repeats.
   - Right: it stays paused. README.md says that "a key that was already down when you paused doesn't start play again by repeating".
   - Seen: each repeat switches between pause and play, so the sea runs on, and it's chance whether it's paused when you let go. F repeats in the same way, closing the card and opening it again, and a repeat of F ends a hunt. README.md has no rule for F.

### For the owner to decide
- **"Out of energy" means too little to match what it sees for one second,** which README.md didn't say. In calm water that was a reserve of about 800 at most, of 12,000. In lightning it was as much as 3,600. A fifth of a second after a flash at 15 seconds, 36 squid were their own cause as out of energy, and 21 of them went on for four seconds without ever dimming for lack of it. Should those count as lamps catching up?
- **A second arrow press still takes the hunter toward the squid whose hunt it ended.** At 1280 by 720, shift-click R, wait two seconds, press H, and half a second later press the left arrow twice. The hunter swims right, to past halfway. README.md allows it, but it's against the key's label.
- **A hunt often eats other squid first, or never gets its own.** I hunted each of the 25 squid that start out of energy, from 0.3 seconds. 14 hunts ended within eight seconds, 4 took up to 15, and 7 were still on after 30, by when my hunter had eaten up to three others. README.md allows it, since hunters choose by contrast alone.

### What I tried
- **The page, in Chromium:** held keys, Caps Lock, H with the slider focused, the help opened during a drag by mouse and by touch, letting go over a button, two mouse buttons at once, losing the GPU and hiding the tab in a hunt, 60 random steps, and pictures of a hunt and of small windows.
- **The world, with the proved rules checked as it ran:** three plays of ten minutes, each with 60 hunts among lightning, wind and changes of the moon. At every tick the energy added up, each lamp followed its own eyes, no target was under 18%, no rest was cut short, and no hunt outlasted its squid or went to another hunter. Once a second and at each catch, there were as many trails as squid that showed, and none led to a squid hatched in that tick.
- **A slip, in a copy:** calling every squid at the end of a dark trail out of energy leaves all 202 claims proved. So which kind of cause a trail gets is mostly only tested.
- I didn't try a real GPU, a real phone or another browser.

## 2027-01-09, a second review, at f0cf09b
Four more small bugs, all in the page's panels, and again none in the sea's rules. The code hasn't changed since the review above, so its two bugs still stand.

### Bugs
1. **On a small phone on its side, the card hides the squid that it's about.**
   - Input: on a touch screen of 667 by 375 or 568 by 320, with trails off, press Follow a squid, and wait three seconds.
   - Right: the squid can be seen. The close view is there to watch it, and README.md says that the layout is tried from 320 by 568 up, either way round.
   - Seen: the squid is under the card's right edge, and only part of its white ring sticks out. At 667 by 375 it's at (333, 187), and the card covers (13, 153) to (337, 362). At 320 by 568 the inset's caption is written across it. It's clear at 844 by 390.
2. **A double click on Follow the cause ends the pause.**
   - Input: at 1280 by 720, pause two seconds after the page opens, press T, and shift-click the squid at (785, 560), whose mistake began 22 steps up. Double-click Follow the cause, or tap it twice.
   - Right: the card is the cause's, and the sea is still paused. README.md says that following a squid leaves it paused, and so does case 7 of the trails ticket. Both clicks were on the card, and neither on water that could be seen.
   - Seen: the second click takes hold of the hunter, and play starts. The cause misled 32 squid, and a second later it misleads none, so the trail that was being studied is gone.
3. **The help opens scrolled to its end.**
   - Input: press `?` or the How it works button, at 1280 by 720.
   - Right: it opens at its heading, since it's the page's only explanation of the world.
   - Seen: it opens 329 pixels down, in the middle of a sentence, with the heading and the first three paragraphs out of sight. On a touch screen of 320 by 568 it shows only the list of keys, which a phone doesn't have. It's scrolled at 390 by 844 and 1920 by 950 too.
4. **The second hint is cut off at both ends on the smallest phone.**
   - Input: on a touch screen of 320 by 568, touch the sky, as the first hint asks.
   - Right: "Now drag your hunter under the squid, and let go" fits, as the other hints do at this size.
   - Seen: it reads "ow drag your hunter under the squid, and let g". With a mouse the type is smaller, and the words just fit.

### For the owner to decide
- **A press on the card or the inset goes through to the water,** though both hide it. So a press that just misses a button takes hold of the hunter, and ends a hunt and a pause. The style sheet means the words to let the pointer through. But in play Follow the cause comes and goes: for six of eight squid it went within a second and a half. Should those two panels stop a press?
- **The card says "Digesting in the cheap dark" of squid that aren't.** After a minute, 13 of 100 shift-clicks gave that heading over a gut of 0. It's also said of a squid that has only begun to sink, in water of 907.
- **In the close view, a hunter that's held still leaves the pointer.** Press F just after the page opens, wait two seconds, and hold the pointer down at (900, 400) without moving it. Twelve seconds later the view has risen with the squid, and the hunter is out of the window.

### What I tried
- **The built page, in Chromium:** double clicks and double taps, presses on the panels, the help's scrolling and keys, and a held pointer while the view moves. I looked for panels that overlap or leave the window through five minutes of play, with lightning, wind and followed squid, at eight sizes, by mouse and by touch. Besides bug 4, only the message for an eaten squid did, as the review above found.
- **Limits:** windows from 1 by 1 to 11,520 by 400, with most draws skipped, gave no error. Through ten minutes with trails on, the heap leveled off under 5 MB.
- **Long plays of the world, in a copy:** 125 minutes untouched, which starts the clock over twice, 30 under a full moon, and 30 that began with ten of constant lightning. Nothing panicked. At each fifth minute all three hunters had caught more, the water had over 5 million units, and no trail stopped at a squid that was still copying.
- I didn't try a real GPU, a real phone or another browser.
