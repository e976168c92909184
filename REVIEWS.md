# Reviews

## 2027-01-09, at 506f76f
Two small bugs, both in the page's controls. I found none in the sea's rules.

### Bugs
1. **The message for an eaten squid covers the next card's Hunt it button.**
   - Input: at 320 by 568, press T 0.3 seconds after the page opens, and then F. When "Your squid stood out, and was eaten" appears, follow another squid, by the button or F.
   - Right: the new card can be read and its buttons pressed, and no panel covers another, as case 6 of the hunts ticket asks at this size.
   - Seen: the message lies over the card's row of buttons and the line on how many it misleads, for the rest of its five seconds unless it's dismissed. A press at Hunt it lands on the message, and a phone has no H. It's covered at 568 by 320, 390 by 844 and 1280 by 590 too.
2. **Holding P down starts play again.**
   - Input: while the sea is playing, hold P until the key repeats.
   - Right: it stays paused. README.md says that "a key that was already down when you paused doesn't start play again by repeating".
   - Seen: each repeat switches between pause and play, so the sea runs on, and it's chance whether it's paused when you let go. F repeats in the same way, closing the card and opening it again, and a repeat of F ends a hunt. README.md has no rule for F.

### For the owner to decide
- **"Out of energy" means too little to match what it sees for one second,** which README.md didn't say. In calm water that was a reserve of about 800 at most, of 12,000. In lightning it was as much as 3,600. A fifth of a second after a flash at 15 seconds, 36 squid were their own cause as out of energy, and 21 of them went on for four seconds without ever dimming for lack of it. Should those count as lamps catching up?
- **A second arrow press still takes the hunter toward the squid whose hunt it ended.** At 1280 by 720, shift-click R, wait two seconds, press H, and half a second later press the left arrow twice. The hunter swims right, to past halfway. README.md allows it, but it's against the key's label.
- **A hunt often eats other squid first, or never gets its own.** I hunted each of the 25 squid that start out of energy, from 0.3 seconds. 14 hunts ended within eight seconds, 4 took up to 15, and 7 were still on after 30, by when my hunter had eaten up to three others. README.md allows it, since hunters choose by contrast alone.

### What I tried
- **The page, in Chromium:** held keys, Caps Lock, H with the slider focused, the help opened during a drag by mouse and by touch, letting go over a button, two mouse buttons at once, losing the GPU and hiding the tab in a hunt, 60 random steps, and pictures of a hunt and of small windows.
- **The world, with the proved rules checked as it ran:** three plays of ten minutes, each with 60 hunts among lightning, wind and changes of the moon. At every tick the energy added up, each lamp followed its own eyes, no target was under 18%, no rest was cut short, and no hunt outlasted its squid or went to another hunter. Once a second and at each catch, there were as many trails as squid that showed, and none led to a squid hatched in that tick.
- **A slip, in a copy:** calling every squid at the end of a dark trail out of energy leaves all 202 claims proved. So which kind of cause a trail gets is mostly only tested.
- I didn't try a real GPU, a real phone or another browser.
