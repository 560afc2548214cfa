# Reviews

## 2027-01-08, at 721165f

Two small bugs. Neither loses saved work or gives a wrong sum. Rows and columns count from 1.

### What was tried

All of it was on the built page, in Chromium.

- 1,360 random workshop moves in two windows, with reloads, against a separate model of the board, Undo and Redo. There were 350 slides, and 21 of them were refused. All agreed.
- 70 generated links, on boards up to 7 by 7, against a model of the totals, goals, ledger and tape. All agreed. Hints won each of them, and all twenty levels in both modes.
- Fiendish scrambles and hints on spirals and on boards full of bends, and opening with 1,000 saved steps. Nothing took over a third of a second.
- 300 changes made while another window's motor was saving, of which none was lost. Full storage, damaged steps and an unreadable board.
- A link cut at every length, odd lucky numbers, and names with `&`, `%`, tags and emoji.
- Drags off the board, two fingers, shortcuts while typing or in the help, and widths from 320 to 1,280 pixels.

### Bugs

1. **A pipe can't be laid while another window's motor runs.**
   - Input: open the workshop in two windows, side by side. In the first, press Blank and Run motor. In the second, choose Pipe, press (2,1), and a second later press (4,7).
   - Right answer: a pipe joins those ends, and the motor stops. The tool says "Press the ends of two rows to join them", and README.md says that a change in one tab stops the others' motors, as painting does.
   - What it did: "Now press the end of another row" showed and vanished by itself, after each press. No pipe was laid in three tries, and the motor ran on. Nothing said why, and the second window's button read "Run motor". With the motor in a hidden tab, two tries failed and the later ones worked.
2. **On the front page, the page's name does nothing once the puzzle is won.**
   - Input: in a fresh browser, open `?by=numbers`. Win Heart by dropping on (3,4), (5,7) and (6,7), carrying left. Press the page's name in the header.
   - Right answer: Gem opens. README.md says that the name leads to `?by=numbers`, which opens the first level not yet drawn. The same steps from `?puzzle=heart&by=numbers` do open Gem.
   - What it did: it stayed on the finished Heart until a reload. It also stays on Heart in Picture, from the bare address.

### For the owner to decide

- **Should a slide that closes a loop be refused?** The ticket doesn't provide for it, and README.md says that it is. On a blank board, put / on (1,7) and (2,1), and \ on (1,1) and (2,7), and slide right. Nothing moves, and the red loop turns at two cells that have no bend. At 390 by 844 the sentence that explains it is below the window's foot, as all the workshop's notices are.
- **Should a link that's cut short before `shared` say that it's damaged?** `?title=Cat&sha` opens the first level not yet drawn, with no warning. So too, `?lucky=tricky&numb` opens a new lucky puzzle.
- **Should Back return to a puzzle that was won on the front page?** Win Heart there, press Next puzzle, and go Back. It shows Gem again.
- **Should one damaged step cost the whole of Undo?** README.md says so, and it does: five good steps and a bad one opened with nothing to undo. It took editing the browser's storage to see that.
