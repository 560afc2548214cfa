# Reviews

## 2027-01-08, at 721165f

Two small bugs. Neither loses saved work or gives a wrong sum. Rows and columns count from 1.

### What was tried

All of it was on the built page, in Chromium.

- 1,360 random workshop moves in two windows, with reloads, against a separate model of the board, Undo and Redo. There were 350 slides, and 21 of them were refused. All agreed.
- 70 generated links, on boards up to 7 by 7, against a model of the totals, goals, ledger and tape. All agreed. Hints won each of them, and all twenty levels in both modes.
- Fiendish scrambles and hints on spirals and on boards full of bends, and opening with 1,000 saved steps. Nothing took over a third of a second.
- 300 changes made while another window's motor was saving, of which none was lost. Full storage, damaged steps and an unreadable board.
- A link cut at every length, odd lucky numbers, and names with `&`, `%`, tags and emoji.
- Drags off the board, two fingers, shortcuts while typing or in the help, and widths from 320 to 1,280 pixels.

### Bugs

1. **A pipe can't be laid while another window's motor runs.**
   - Input: open the workshop in two windows, side by side. In the first, press Blank and Run motor. In the second, choose Pipe, press (2,1), and a second later press (4,7).
   - Right answer: a pipe joins those ends, and the motor stops. The tool says "Press the ends of two rows to join them", and README.md says that a change in one tab stops the others' motors, as painting does.
   - What it did: "Now press the end of another row" showed and vanished by itself, after each press. No pipe was laid in three tries, and the motor ran on. Nothing said why, and the second window's button read "Run motor". With the motor in a hidden tab, two tries failed and the later ones worked.
2. **On the front page, the page's name does nothing once the puzzle is won.**
   - Input: in a fresh browser, open `?by=numbers`. Win Heart by dropping on (3,4), (5,7) and (6,7), carrying left. Press the page's name in the header.
   - Right answer: Gem opens. README.md says that the name leads to `?by=numbers`, which opens the first level not yet drawn. The same steps from `?puzzle=heart&by=numbers` do open Gem.
   - What it did: it stayed on the finished Heart until a reload. It also stays on Heart in Picture, from the bare address.

### For the owner to decide

- **Should a slide that closes a loop be refused?** The ticket doesn't provide for it, and README.md says that it is. On a blank board, put / on (1,7) and (2,1), and \ on (1,1) and (2,7), and slide right. Nothing moves, and the red loop turns at two cells that have no bend. At 390 by 844 the sentence that explains it is below the window's foot, as all the workshop's notices are.
- **Should a link that's cut short before `shared` say that it's damaged?** `?title=Cat&sha` opens the first level not yet drawn, with no warning. So too, `?lucky=tricky&numb` opens a new lucky puzzle.
- **Should Back return to a puzzle that was won on the front page?** Win Heart there, press Next puzzle, and go Back. It shows Gem again.
- **Should one damaged step cost the whole of Undo?** README.md says so, and it does: five good steps and a bad one opened with nothing to undo. It took editing the browser's storage to see that.

## 2027-01-08, second review, at cccf68b

Two more small bugs. Neither loses saved work or gives a wrong sum. The code hasn't changed since the review above, so its findings still stand.

### What was tried

On the built page, in Chromium. Touch, window sizes, high contrast and the keyboard's layout were emulated.

- About 1,400 random moves in Dice by Numbers, with taps, flicks, called-off drags and keys, against a separate model of the lights, Undo, Redo, Restart, the pencil and the best score. All agreed, through 54 wins.
- Fiendish scrambles of 200 random workshop boards, some almost all glass. Each asked for the painted picture. The slowest hint seen took 1.3 seconds, on Fiendish No. 57.
- Storage that's blocked, a frozen tab, and leaving the site and coming Back while another tab changed the board or the scores. With storage blocked the page warns and plays on, and otherwise nothing was lost.
- Back and Forward through lucky dips, hosting in a subfolder, keys after a button is disabled, a phone on its side, a long tape on a scrolled page, and a 90-second motor run with sound.

Outside the browser:

- A separate solver drew each level's named picture in par, and none in fewer.
- 6,000 lucky numbers from 100 up. Each made a puzzle with its difficulty's full par.
- Hints after a good first drop and then wrong ones, on the twenty levels and on Tricky and Fiendish Nos. 1 to 99. Fiendish No. 57 ran out of time in that sweep.

### Bugs

1. **After one slip, a hint can take back a good drop too, which it had just accepted.**
   - Input: open `?lucky=fiendish&number=1`. Drop on (5,1), carrying down, and press Hint. It says "Drop on row 1, column 7, and carry up." Drop on (4,2) instead, carrying down, and press Hint again.
   - Right answer: "Take back 1 drop". README.md says that a hint "offers to go back to the last position from which it knows a way", and it has just shown a way from there. Taking back one drop and following the hints does win in par.
   - What it did: "Par looks out of reach from here. Take back 2 drops", which goes back to the start. The sweep found the same on 25 of the first 99 Fiendish puzzles, always by one drop, and on no level or Tricky puzzle.
2. **In a light high-contrast theme, the Sound button can hardly be seen while sound is on.**
   - Input: in Chromium's developer tools, emulate `forced-colors: active` with a light scheme, and open a puzzle or the workshop.
   - Right answer: the button shows as plainly as the others in the header. Sound starts on, and this is the page's only way to mute it.
   - What it did: its icon and border were almost white (#eef0e6) on white, so the header seemed to have a gap before the help button. It's still there to press.

### For the owner to decide

- **Should holding a cell to read its sum cost a drop?** The tape says "Point at a cell or hold it, and its sum is printed here." On a touch screen, hold a cell for a second and let go, and the drop is made and counted. Undo takes it back. Dragging away and back calls it off, but only README.md says so.
- **Should a hint's words be brought into view on a short phone?** At 390 by 664, open `?puzzle=invader&by=numbers` and press Hint. The button is in view, but the words start just below the window's foot. A hint that says to take drops back has nothing else to show. At 390 by 844 the words fit.
- **Should W A S D work on a keyboard that isn't Latin?** With a Russian layout, the S key doesn't turn the carry. The arrow buttons still do.
