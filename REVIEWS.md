# Reviews

## 2027-01-09, at 4717b9a

Addresses below go after the page's own. `USUAL` stands for `?layers=lines.shadows.flats.background`.

### What I tried

- **In Chromium, on the built site:** 170 random steps through the form, the questions, the trail,
  Back and Forward, with each screen's words and canvases compared with a fresh load of its address.
  Also damaged addresses and colors, double clicks, 19 seconds of changes to the color picker,
  dragging a row, and widths from 390 to 1,280. None of that went wrong, and no question had two
  identical pictures. With 155,520 stacks, a pick took under a second, and reloading round 5 took six.
- **In tests that aren't committed:** every stack of every set of layers, with the order given and
  not, taken through the rounds with true answers. In lavender, all of them end, after five lists
  of changes at most. I did the same for the usual four layers in seven other colors, answering by
  what the stack looks like in that color. #404040, #808080, #A07850 and #E0E0E0 all end corrected.

### Bug

**1. With black shadows, true answers lose her stack, and the page asks for the same change forever.**

- **Input.** Her file is right: the usual four layers, with solid black shadows on Multiply, clipped.
  She sets "Paint color" to #000000, and is "Not sure" of the rest. She picks "Lines, colors and
  background all show", "The color meets the line cleanly", "They stay on the character", "They
  cover it with one flat color" and "The colors meet, with no gaps". Each is true of her file.
  That's `USUAL&shade=000000&picks=start.complete.clean.contained.opaque.fills_meet`.
- **Right answer.** Her stack still fits, or else the page says that in her color it can't tell
  Normal from Multiply. README.md says that a stack "stays possible for as long as your picks are
  true of it", and the page has been told her color.
- **What it did.** It says "1 change should fix it: Set the shadows to Multiply", with her shadows
  marked Normal, no doubts, and a "Before" and "After" that are the same byte for byte. After "I've
  made these changes" and the same true answer, it says "1 more change should fix it" and "We asked
  for this last time, and it may not have taken", and again in round 3. The question's note says
  that its pictures are lavender, but not that her own file may then match the wrong one.
- **How far it goes.** In black, 3,804 of the 5,184 stacks are still being given changes after six
  lists. For 420 of them, the repeated change leaves a real fault unmended.
- The ticket says that the same answers lead to the same changes in any color, so the owner may have
  to choose between that and README.md's rule.

### For the owner to decide

1. **White highlights go round the same loop.** White on Screen is solid white, so "They cover it
   with one flat color" is true of a right file. It's told "Set the highlights to Screen" in every
   round, and there's no picker for that color:
   `?layers=lines.highlights.flats.background&picks=start.complete.clean.contained.opaque.fills_meet.changed.opaque`.
2. **Very dark shadows can end in "That should have fixed it" while they spill.** #202020 on Screen,
   unclipped, moves the sky by 8 of 255 at most, so she picks "They stay on the character". Once
   they're on Multiply the spill is nearly black, but round 2 doesn't ask about it, and lists no doubt:
   `USUAL&shade=202020&picks=start.complete.clean.contained.lighter.fills_meet.changed.darker`.
3. **In black or white, a picture can contradict its caption, with no note.** A question keeps her
   color if its pictures differ anywhere, even away from the shadows.
   - "Where do your shadows land?" has no shadows in either picture, and what spills is the highlights:
     `?layers=lines.highlights.shadows.flats.background&shade=000000&picks=start.on_white.clean.contained.lighter.contained.lighter.fills_meet`.
   - "They darken it, and it shows through" is solid black, and "They lighten it" has no shadows:
     `USUAL&shade=000000&picks=start.on_white.clean.unseen.fills_meet.spilling`.
4. **A change can make her picture worse until the next round.** In both cases, what would prevent it
   is only under "If it still looks wrong".
   - With flats that stop short and lie above the line art, the one change is to grow them, which
     covers the ink: `USUAL&picks=start.complete.fringe.contained.darker.gaps`.
   - README.md's limit on white paper is real. With flats on Multiply, over clipped shadows, over a
     scan on Normal, the one change is "Move the line art to the top", which hides all her color:
     `?layers=lines.shadows.flats&picks=start.on_white.clean.spilling.darker.fills_meet.unseen`.
