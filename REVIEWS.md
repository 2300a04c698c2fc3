# Reviews

## 2027-01-09, at 4717b9a

Addresses below go after the page's own. `USUAL` stands for `?layers=lines.shadows.flats.background`.

### What I tried

- **In Chromium, on the built site:** 170 random steps through the form, the questions, the trail,
  Back and Forward, with each screen's words and canvases compared with a fresh load of its address.
  Also damaged addresses and colors, double clicks, 19 seconds of changes to the color picker,
  dragging a row, and widths from 390 to 1,280. None of that went wrong, and no question had two
  identical pictures. With 155,520 stacks, a pick took under a second, and reloading round 5 took six.
- **In tests that aren't committed:** every stack of every set of layers, with the order given and
  not, taken through the rounds with true answers. In lavender, all of them end, after five lists
  of changes at most. I did the same for the usual four layers in seven other colors, answering by
  what the stack looks like in that color. #404040, #808080, #A07850 and #E0E0E0 all end corrected.

### Bug

**1. With black shadows, true answers lose her stack, and the page asks for the same change forever.**

- **Input.** Her file is right: the usual four layers, with solid black shadows on Multiply, clipped.
  She sets "Paint color" to #000000, and is "Not sure" of the rest. She picks "Lines, colors and
  background all show", "The color meets the line cleanly", "They stay on the character", "They
  cover it with one flat color" and "The colors meet, with no gaps". Each is true of her file.
  That's `USUAL&shade=000000&picks=start.complete.clean.contained.opaque.fills_meet`.
- **Right answer.** Her stack still fits, or else the page says that in her color it can't tell
  Normal from Multiply. README.md says that a stack "stays possible for as long as your picks are
  true of it", and the page has been told her color.
- **What it did.** It says "1 change should fix it: Set the shadows to Multiply", with her shadows
  marked Normal, no doubts, and a "Before" and "After" that are the same byte for byte. After "I've
  made these changes" and the same true answer, it says "1 more change should fix it" and "We asked
  for this last time, and it may not have taken", and again in round 3. The question's note says
  that its pictures are lavender, but not that her own file may then match the wrong one.
- **How far it goes.** In black, 3,804 of the 5,184 stacks are still being given changes after six
  lists. For 420 of them, the repeated change leaves a real fault unmended.
- The ticket says that the same answers lead to the same changes in any color, so the owner may have
  to choose between that and README.md's rule.

### For the owner to decide

1. **White highlights go round the same loop.** White on Screen is solid white, so "They cover it
   with one flat color" is true of a right file. It's told "Set the highlights to Screen" in every
   round, and there's no picker for that color:
   `?layers=lines.highlights.flats.background&picks=start.complete.clean.contained.opaque.fills_meet.changed.opaque`.
2. **Very dark shadows can end in "That should have fixed it" while they spill.** #202020 on Screen,
   unclipped, moves the sky by 8 of 255 at most, so she picks "They stay on the character". Once
   they're on Multiply the spill is nearly black, but round 2 doesn't ask about it, and lists no doubt:
   `USUAL&shade=202020&picks=start.complete.clean.contained.lighter.fills_meet.changed.darker`.
3. **In black or white, a picture can contradict its caption, with no note.** A question keeps her
   color if its pictures differ anywhere, even away from the shadows.
   - "Where do your shadows land?" has no shadows in either picture, and what spills is the highlights:
     `?layers=lines.highlights.shadows.flats.background&shade=000000&picks=start.on_white.clean.contained.lighter.contained.lighter.fills_meet`.
   - "They darken it, and it shows through" is solid black, and "They lighten it" has no shadows:
     `USUAL&shade=000000&picks=start.on_white.clean.unseen.fills_meet.spilling`.
4. **A change can make her picture worse until the next round.** In both cases, what would prevent it
   is only under "If it still looks wrong".
   - With flats that stop short and lie above the line art, the one change is to grow them, which
     covers the ink: `USUAL&picks=start.complete.fringe.contained.darker.gaps`.
   - README.md's limit on white paper is real. With flats on Multiply, over clipped shadows, over a
     scan on Normal, the one change is "Move the line art to the top", which hides all her color:
     `?layers=lines.shadows.flats&picks=start.on_white.clean.spilling.darker.fills_meet.unseen`.

## 2027-01-09, a second review, at 2c25c79

The first review followed someone who makes just the numbered changes. This one follows her when she
also does what else the page says. `USUAL` is as above, and the color is lavender unless it's given.

### What I tried

- **In tests that aren't committed:** every stack of every set of layers, taken through the rounds
  with true answers. She obeyed the clipping reminder, with her order given and not, or acted on the
  first doubt, or on all of them. Acting on all of them never went wrong.
- README.md says that some sets of layers end with a fault that's only under "If it still looks
  wrong". With no order given, that plainly changes 3% of the picture at most, so I haven't listed it.
- **In Chromium, on the released site:** each address below, the form by keyboard alone, the browser's
  own color picker with Escape, memory over 800 changes of color, and scrolling and focus on a phone,
  upright and sideways. Also dark mode, the clipboard, and the saved program with two tabs, with
  damaged storage and with none. None of that went wrong. With five layers and mostly "I can't
  tell", round 2 had up to 82,944 stacks, and no step took over two seconds.

### Bug

**1. Obeying the clipping reminder can lose her stack, and end in "That should have fixed it" while
the fringe is still there.**

- **Input.** From the top, she has Background, Highlights, Line art and Flats, and gives that order.
  The line art has a halo ("White, erased") and is on Normal. The highlights are on Multiply, and
  aren't clipped. She's "Not sure" of every setting, answers truly, and gets four changes:
  `?layers=background.highlights.lines.flats&order=known&picks=start.on_white.fringe.spilling.darker`.
  She makes all four. Just above the button, the page says "Afterwards, check that the highlights
  are clipped to the flats". They aren't, so she clips them, goes on, and answers truly again. That
  adds `.changed.complete.fringe.contained.fills_meet.lighter` to the address.
- **Right answer.** "Set the line art to Multiply", since the halo is all that's left. README.md
  says that "if you answer truly, and slip at most once in each list of changes, your stack is still
  possible in every round", and she hasn't slipped at all. It goes on to leave out "anything else",
  but the reminder is given to everyone, with no "if", and is copied with the steps.
- **What it did.** It says "That should have fixed it", with no change and no doubt, though she has
  just picked "A pale fringe runs along the line". It also warns that her answers disagree, and all
  of them were true.
- **It happens with the usual four layers too,** to 22 of the 5,184 stacks when no order is given.
  - 21 aren't offered their look. With Flats, Shadows, Line art, Background, and unclipped shadows
    on Screen, she clips them as told, and round 2 has no "They stay on the character":
    `USUAL&picks=start.lines_buried.clean.behind.lighter.fills_meet.lines_on_scenery.changed.lines_buried`.
  - One is called fixed, with no doubt, while the flats cover the fox's face. It starts as Shadows,
    Line art, Background, Flats, with white paper, short fills, and unclipped shadows on Screen:
    `USUAL&picks=start.lines_on_white.unseen.unseen.spilling.lighter.changed.complete.fringe.contained.darker.gaps.changed.clean.fills_meet`.
- **It can also go on forever,** if she can only do part of what the reminder says. She has Line art,
  Flats, Shadows, Highlights, with nothing clipped, and gives no order. After the one move, she clips
  the shadows, but can't clip the highlights, which are still at the bottom. Every later round says
  "Move the line art to the top", where it already is, and none mentions the order of the highlights:
  `?layers=lines.highlights.shadows.flats&picks=start.on_white.clean.behind.unseen.fills_meet.changed.contained.darker.unseen.changed.contained.unseen`.
- The ticket for later rounds (3d77949) lists a round's candidates exactly, and the page follows that
  list. So the owner may have to choose between it and that ticket's first "Must hold".

### For the owner to decide

1. **Acting on just one doubt can end in a false "That should have fixed it".** README.md names this
   gap, but the page doesn't, and shows the doubts on the same screen as "I've made these changes".
   Of the usual 5,184 stacks, acting on each list's first doubt has 66 called fixed with a fault that
   no doubt covers, and 137 not offered their look. For example, she has Background, Shadows, Line
   art, Flats, with white paper on Multiply and clipped shadows on Normal. She makes both changes,
   and puts the order right as the first doubt says. Her shadows are now solid paint, and round 2
   never asks about their color:
   `USUAL&picks=start.scenery_only.unseen.on_white.clean.spilling.darker.changed.complete.contained`.
2. **One move that unclips both the shadows and the highlights counts as two slips.** With Line art,
   Highlights, Shadows, Background, Flats, both are clipped to the background, and the one change is
   to move the flats. If that unclips both, round 2 has no "They spill past the character" for her
   highlights:
   `?layers=lines.highlights.shadows.flats.background&picks=start.lines_on_scenery.spilling.darker.spilling.lighter.spilling.clean.unseen.unseen.changed.complete.spilling`.
3. **Some ordinary paint colors are swapped for lavender, with a note.** The ticket wants her color
   in the questions, and SPEC.md only rules out pictures that are identical. Of the 571 questions that
   round 1 can ask about the usual layers with no "I can't tell", #404040 loses 50 and the pale lilac
   #E6D7F0 loses 24, as in `USUAL&shade=e6d7f0&picks=start.complete.fringe`. The five grays that I
   tried from #606060 to #D0D0D0 lose none, and nor does #A07850.
