# Reviews

## 2027-01-09, at d25420b

I drove the released page in headless Chromium, by mouse, touch and keys, and found two bugs.

### Bugs

**1. Tending a cheese in one window while "A week" runs in another loses a day or the care, without a word.**
- **Input.** Open the page in two windows that are both in sight, with animations on, on a cellar of seed 5 that has only waited 28 days. In the second, choose Indigo and pick up Salt. Press "A week" in the first. About a second later, drag over Indigo in the second for half a second, which is 8 dabs.
- **The right answer** is day 35, with the 8 dabs. README.md says that if two tabs act at once, "the deeds of the one that saves later go after the other's". It allows a loss only between saves "within a few milliseconds".
- **What it did.** All 10 tries lost something. Nine ended on day 34, and the other on day 35 with none of the salt. Both windows and the save agreed, and neither window said anything. From day 14, 7 tries of 10 lost something. The save that was lost had been written up to 216 ms before the one that replaced it, and over 30 ms before in 15 of the 17.
- **One click can do it too.** From day 0, with "Salt all over" in place of the stroke, 2 tries of 30 lost the salt and 1 lost a day.
- **So the ticket's case 8 fails in two real windows.** With Blanche switched on, on day 3, I pressed "Wait a day" in both, 0 to 20 ms apart. In all 7 tries both ended on day 4, where the ticket says day 5. A reload showed day 4 too. At 50 ms apart or more it was right. The project's test of this case passes.

**2. On a narrow phone, Cut covers Spin right.**
- **Input.** On a touch screen 320 pixels wide, tap where Spin right is, just after Flip.
- **The right answer** is a spin. The button is there on wider phones, and the project's tests count 320 pixels as a phone that it fits.
- **What it did.** It asked "Cut Blanche open?". Spin right is wholly hidden at 320 pixels, its middle is still covered at 340, and 5 pixels are covered at 360. It's clear at 375. A drag still spins her.

### For the owner to decide

- **A reload during "A week" drops the days still to come.** One after a second left the cellar on day 3. Nothing says that the week was cut short.
- **A tab whose save has failed stops following the others** until its own next save, even once there's room. It showed day 3 while the other had saved day 4. Its next deed brought both to day 5, with nothing lost.
- **A batch that has been cleared can't be got back.** The page does ask first.
- **README.md names two more ways to lose care,** which I couldn't or didn't set up: a killed browser, and an older release that meets a save with a move or a switch. By the last ticket's closing note, a tab that's still open on that release overwrites the save.

### Tried, and found right

- Seven random six-week games of turns, moves, switches and tools, against a separate model. All 28 diaries had the right turns, moves and care. All 294 forecasts came true, 60 of them across the cellar's tip. The shares were the same after a reload.
- Enter held on "Salt all over", "Tip" and the waits, a shortcut pressed under the question about cutting, and a cut on days 0 and 42.
- Full storage and blocked storage, which the page owns up to. Two unreadable saves in a row are both kept, the second under "living-rind.unread.2".
- A save written by hand with 50 waits, an overfull damp box and deeds on a cut cheese. Saves of 16,000 and 60,000 dabs, which open in 3 and 7 seconds.
- Window widths from 300 to 1,700 pixels, where no other controls overlap. I had no screen reader, and no browser but Chromium.

### What's called proved

In a scratch copy I planted three slips, each against a sentence that README.md called proved, and all 135 claims still held. The damp box gave its patches the open shelf's air, the slice left out the day of the cut, and that day counted toward ripeness. Tests caught the first two, and verdict.tests pins the third's figure. README.md now calls these only tested.

## 2027-01-09, at ccaad67

A second look, at what the review above left out. I drove the released page in headless Chromium, with emulated touch, and found one more bug. The code hasn't changed, so the two above still stand.

### Bugs

**3. On a small phone held sideways, the picture traps the page, and a swipe can't scroll it.**
- **Input.** On a touch screen of 667 by 375, open a cellar of seed 5 with Blanche cut on day 20. Flick up from the shelf to see the slice. Then swipe up to read her card, or down to get back to the shelf.
- **The right answer** is that the page scrolls. The knife, the card and the diary are below the picture, and the other cheeses and the calendar are above it.
- **What it did.** The flick stopped with the picture filling the screen, and no button in sight. Neither swipe moved the page. No swipe that began over 20 pixels from the screen's side ever did, even on the bare wall. Nearer the side, only some did.
- **Other sizes.** It's the same at 640 by 360 and 568 by 320, and at that last size with an uncut cheese too. At 844 by 390 there's room to scroll on each side.

### For the owner to decide

- **A stroke that begins while she's still rolling spins her instead.** With Salt in hand, I pressed Flip, and 0.6 seconds later rubbed across her for a second. That left no salt, and saved a spin right, which changes the face that the next tip puts down. Begun after 1.2 seconds, the same stroke left 19 dabs.
- **"A week" stops while its tab is hidden, and goes on when it's shown.** I pressed it on day 0 and went to a second tab, which stayed on day 2. I waited a day there, to day 3. Going back to the first tab then aged the cellar to day 8, with nothing pressed.
- **On a phone 412 pixels wide, "A week" jumps to another row as the days reach two figures,** and "3 days" takes its place. Four taps on one spot gave days 7, 14, 17 and 20. Seven widths from 320 to 393 were right. The width will depend on the font.
- **Going back to an older release replaces the cellar in an open tab, which says nothing.** With this release open on day 17 and a switch on, I opened the release at d1f9add in a second window. It showed its notice, and I waited a day there. The first window turned to day 1 of a fresh batch. The old text was under "living-rind.unread", but the page has no way to bring it back.
- **A killed browser loses recent care without a word,** within README.md's minute. Killed up to 20 seconds after a week's wait, it reopened without that week. After 70 seconds it had it.

### Tried, and found right

- A tab that was left open on d1f9add did not overwrite this release's save, as the review above feared. It stayed on its old day, and at its next deed said that it couldn't save.
- All 1,350 patches, read through the lens on three cheeses, against separate geometry. Turns carried each patch to the right place, and dabs by an edge or a corner reached just the right ones. After a wait, each of 123 new molds, smears and mites had a source within two patches, or a spore. Seven had only a source over an edge.
- Enter or Space held on Cut and on New batch, and Enter twice on Cut, none of which answers the question. Shortcuts with Caps Lock, Ctrl, Alt or Meta, with the knife in focus, and on day 42.
- A stroke that's let go outside the picture, Back after another window's wait, and cutting and saving the picture with the server gone.
- Ninety idle seconds, 200 changes of cheese and 100 steps of the knife, with under 1 MB of growth and no backlog of pictures.
- `stet test --js` passes, so the rules' tests hold in JavaScript too. I had no real phone or screen reader, and no other browser.
