# Reviews

## 2027-01-08, at 8909638

Two bugs, both seen in the released site in Chromium. Neither takes the interpreter or captions below her minimums, or covers them. Each case starts from a fresh page. A place is given as from left, from top, width × height.

### Bugs

**1. The active interpreter is cut down, even to her bare minimum, when there's room for all that she drew.**

- **Input.** Choose Tablet, start afresh with "Middle", and show Handover. The interpreter is at 0, 540, 820 × 420. Set "Characters in a line" to 20, "Lines" to 5, "Text size" to 32 and "Signer's height" to 320.
- **Right answer.** The interpreter stays 820 × 420. The second interpreter (400 × 360) and the captions (404 × 228) fit side by side above them. The page exists to keep the interpreter large, and README.md says that a block keeps its spare room and gives none to a lower priority.
- **What it did.** It says "Interpreter: trimmed to 400 × 360 to leave room for captions and a handover". That's 42% of the area, for the whole meeting, and leaves no quiet margin. The second interpreter gets 420 × 430, which is more than the one who's signing. Type 0, 0, 400 × 360 for the second interpreter, and the active one is 820 × 420 again.
- **With the usual needs.** On Tablet, type the interpreter's width as 820. A height of 680 is kept, but 700 gives 664 × 571. Put the second interpreter at 0, 0, 300 × 270, and 820 × 700 is kept.

**2. A minor one: a block that both grows and moves isn't said to have moved.**

- **Input.** Choose Tablet, and set "Lines" to 5 and "Text size" to 40.
- **Right answer.** The note says that the captions moved. README.md says that when a block is trimmed, moved or left out, "the page says so".
- **What it did.** The captions jump from under the interpreter (960 from the top) to above them (260), where they push out the slides. The only note is "Captions: set to 820 × 280 to meet your minimum", so nothing says why the slides have no room. Likewise on the laptop, with a signer's height of 420, the second interpreter goes from 0 to 525 from the left, and is only "set to 525 × 473".

### For the owner to decide

README.md names each of these gaps.

- **The margin can vanish, and the guide doesn't say on which screens.** With a signer's height of 420 and a margin of 12, neither of the laptop's interpreters has any. Arrange notes it. The guide asks for 12 px, to be narrowed if need be, and its diagrams have faces against the interpreter. With a margin of 40, *Find a layout* then leaves the one who's signing none, and the one who's watching all of it.
- **"Works for me" allows no gallery at all, and *Find a layout* then won't help.** Choose Monitor, and set the minimum face width to 320. Handover with slides shows only the speaker. A press says that the screen already works, though there's a layout with a place for all three blocks.
- **A found layout may not survive trying a smaller window.** Set the slides' minimum to 980, and press *Find a layout*, which gives "Works for me". Type a window width of 800, and then 1280. The slides are now a pixel short of room and aren't shown. The page warns of it, and Undo is the way back.

### A test that can fail by chance

"whatever she needs and has drawn, a press keeps every rule", in finder.tests, fails at line 146 for 7 of the first 2,500 seeds, such as 313, 406 and 710. It finds that the second interpreter could be wider. In the one such case that was followed through the page, a pixel more cost the speaker their place in Handover, which README.md says is held for them. So the test seems to ask too much. That case is the laptop with a signer's height of 340, 4 lines of 54 characters, slides of 840 and a speaker of 420.

### Tried, with no bug found

- About 2,400 presses of *Find a layout* in Chromium, for random needs, priorities and windows up to 4000 px. None panicked or took over 0.2 s, no second press changed anything, and each offer that was taken gave "Works for me".
- Margins of 12, 20 and 40 in Arrange, at actual size, in the table, and in the copied and printed guide.
- Markup, emoji and Arabic in her name and note, on the page and in the download. A note too large to save, which she's told of.
- Two tabs, Back to a page that another tab had changed, and saves with missing or out-of-range needs. A save edited by hand to put a block a million pixels away is read without a notice, and changing the window's size then gives "Something went wrong". No way was found to make one from the page.
- Odd text in the number fields, a drag released off the stage, Undo, 311 people, an impossible screen during playback, and a 390 px browser window.
- Every scripted caption at 56 px in narrow blocks, in the page's font and in DejaVu Sans. None was cut off.

Nothing was tried outside Chromium, by touch or with a screen reader.
