# Reviews

Bugs 1 to 4 have since been fixed, and the guide now gives heights as well as widths. The owner has decided that the other choices below stand as they are.

## 2027-01-08, at 8909638

Two bugs, both seen in the released site in Chromium. Neither takes the interpreter or captions below her minimums, or covers them. Each case starts from a fresh page. A place is given as from left, from top, width × height.

### Bugs

**1. The active interpreter is cut down, even to her bare minimum, when there's room for all that she drew.**

- **Input.** Choose Tablet, start afresh with "Middle", and show Handover. The interpreter is at 0, 540, 820 × 420. Set "Characters in a line" to 20, "Lines" to 5, "Text size" to 32 and "Signer's height" to 320.
- **Right answer.** The interpreter stays 820 × 420. The second interpreter (400 × 360) and the captions (404 × 228) fit side by side above them. The page exists to keep the interpreter large, and README.md says that a block keeps its spare room and gives none to a lower priority.
- **What it did.** It says "Interpreter: trimmed to 400 × 360 to leave room for captions and a handover". That's 42% of the area, for the whole meeting, and leaves no quiet margin. The second interpreter gets 420 × 430, which is more than the one who's signing. Type 0, 0, 400 × 360 for the second interpreter, and the active one is 820 × 420 again.
- **With the usual needs.** On Tablet, type the interpreter's width as 820. A height of 680 is kept, but 700 gives 664 × 571. Put the second interpreter at 0, 0, 300 × 270, and 820 × 700 is kept.

**2. A minor one: a block that both grows and moves isn't said to have moved.**

- **Input.** Choose Tablet, and set "Lines" to 5 and "Text size" to 40.
- **Right answer.** The note says that the captions moved. README.md says that when a block is trimmed, moved or left out, "the page says so".
- **What it did.** The captions jump from under the interpreter (960 from the top) to above them (260), where they push out the slides. The only note is "Captions: set to 820 × 280 to meet your minimum", so nothing says why the slides have no room. Likewise on the laptop, with a signer's height of 420, the second interpreter goes from 0 to 525 from the left, and is only "set to 525 × 473".

### For the owner to decide

README.md names each of these gaps.

- **The margin can vanish, and the guide doesn't say on which screens.** With a signer's height of 420 and a margin of 12, neither of the laptop's interpreters has any. Arrange notes it. The guide asks for 12 px, to be narrowed if need be, and its diagrams have faces against the interpreter. With a margin of 40, *Find a layout* then leaves the one who's signing none, and the one who's watching all of it.
- **"Works for me" allows no gallery at all, and *Find a layout* then won't help.** Choose Monitor, and set the minimum face width to 320. Handover with slides shows only the speaker. A press says that the screen already works, though there's a layout with a place for all three blocks.
- **A found layout may not survive trying a smaller window.** Set the slides' minimum to 980, and press *Find a layout*, which gives "Works for me". Type a window width of 800, and then 1280. The slides are now a pixel short of room and aren't shown. The page warns of it, and Undo is the way back.

### A test that can fail by chance

"whatever she needs and has drawn, a press keeps every rule", in finder.tests, fails at line 146 for 7 of the first 2,500 seeds, such as 313, 406 and 710. It finds that the second interpreter could be wider. In the one such case that was followed through the page, a pixel more cost the speaker their place in Handover, which README.md says is held for them. So the test seems to ask too much. That case is the laptop with a signer's height of 340, 4 lines of 54 characters, slides of 840 and a speaker of 420.

### Tried, with no bug found

- About 2,400 presses of *Find a layout* in Chromium, for random needs, priorities and windows up to 4000 px. None panicked or took over 0.2 s, no second press changed anything, and each offer that was taken gave "Works for me".
- Margins of 12, 20 and 40 in Arrange, at actual size, in the table, and in the copied and printed guide.
- Markup, emoji and Arabic in her name and note, on the page and in the download. A note too large to save, which she's told of.
- Two tabs, Back to a page that another tab had changed, and saves with missing or out-of-range needs. A save edited by hand to put a block a million pixels away is read without a notice, and changing the window's size then gives "Something went wrong". No way was found to make one from the page.
- Odd text in the number fields, a drag released off the stage, Undo, 311 people, an impossible screen during playback, and a 390 px browser window.
- Every scripted caption at 56 px in narrow blocks, in the page's font and in DejaVu Sans. None was cut off.

Nothing was tried outside Chromium, by touch or with a screen reader.

## 2027-01-08, a second review, at 0dff69e

This one looked where the first didn't: at displaced blocks other than the interpreter, the starters, touch, and long runs of changes. It found two more bugs, both seen in the released site in Chromium. Neither takes the interpreter or captions below her minimums, or covers them. Cases and places are given as above.

### Bugs

**3. A block that has to move is also cut to her bare minimum, with empty room beside it, and the note only says that it moved.**

- **Input.** Choose Tablet, and drag the captions up by 100, so that "From top" is 860.
- **Right answer.** They go back under the interpreter at their full size, 0, 960, 820 × 140, with text of 41 px. README.md says that a displaced block "would rather move than lose size", and counts a lost pixel as three of moving. By that count the full size costs 100, and what the page did costs 204.
- **What it did.** They're at 0, 960, 820 × 88, with 52 px empty below them. The text drops to 26 px in the rehearsal, and the guide gives hosts the smaller block. The note is "Captions: moved to make room", though README.md says that the page tells her when a block is trimmed. It's the same from 830 to 900, but at 820 they have their full size again.
- **The slides.** On the laptop, drag the interpreter straight across to the right edge. The slides go from 830 × 500 to 350, 300, 480 × 310, though all of 0, 300, 830 × 420 is free. They too are only "moved".
- **The speaker.** On Monitor, type 440 as the speaker's "From top". They get 680 × 150, under 300 px of empty room. At 450 they keep 680 × 450.

"a block is never trimmed below its minimum", in space.tests, expects this result, so that test and README.md disagree.

**4. A minor one: starting afresh with the interpreter at the "Middle" can put them at the right edge.**

- **Input.** Set the slides' minimum to 1000, and start afresh with "Middle".
- **Right answer.** The interpreter is near the middle, as the button says. With the usual needs they're at 500, 0, 440 × 610.
- **What it did.** They're at 980, 0, 300 × 610, against the right edge and at her minimum width, and the guide calls that "middle right". It gains her nothing, since the slides still aren't shown, and an area of 840 × 460 is empty in Presentation. At 1280 the interpreter is in the same place.

### For the owner to decide

- ***Find a layout* can take most of the interpreter's size, and only says that they moved.** Choose Monitor, set the slides' minimum to 1280, and press it. The interpreter goes from 680 × 630 to 367 × 346, which is 30% of the area, and the slides get 1553 × 896. Typing widths of 640 for the interpreter and 300 for the second one also gives "Works for me". README.md's rule for spare room allows this.
- **A press can put a limit on a situation that had none.** On Tablet, set the speaker's minimum to 630 and the room beside each shoulder to 33. The press mends Presentation, but the speaker is now too small in Handover, as its message implies. The watching interpreter then has 820 × 541, and the one who's signing 335 × 371.
- **The guide gives only a width for the speaker, but judges their height too.** Set the speaker's minimum to 160 and the face width to 140. The guide asks for "at least 160 px wide", and calls the laptop's tile of 166 × 110 too small. A host who gives her a 16:9 tile of the width that's asked for is below her minimum, and can't tell.

### Tried, with no bug found

- About 5,400 random clicks, drags, keys and typed numbers in Chromium, with Undo and Escape in the middle of drags, in browser windows picked from 320 × 256 to 1920 × 1080. Nothing panicked, no tiles overlapped, and the head count always added up. After each of the 12 runs, undoing everything, redoing it and reloading each gave the right guide.
- Emulated touch on a 390 px phone: dragging a block and a corner, reordering the priorities, and a slider within that list.
- Undo while a priority is lifted or a number field has the focus, a drag while a number is half typed, and a reload while her name is.
- Storage that's blocked, which she's told of. Team check-in played to its end in real time. Sorting the table, and then changing the meeting and screen.
- A high-contrast theme on all three tabs, and the print styles in dark mode with a toast showing.
- In a test that isn't committed, 20,000 random sets of needs on the usual drawings, with a press wherever the screen had limits. No press raised the number of limits, and each block's own, shared or missing place was what the layout then showed with slides.

Nothing was tried outside Chromium, on a real touch screen or with a screen reader.
