# Reviews

## 2027-01-08, at 5e2d2ea

Four bugs, none of which loses a record or dates a shell wrongly. No proved rule broke.

### What I tried

All of it was on the served page in Chromium, with emulated touch.

- About 19,000 random keys, drags and reloads on 90 reefs, each checked against a separate model of scores, the record, rafts, dating and Put back. 36 more reefs played to the end, with every year guessed.
- On 900 reefs, in that model, every order of dating, with each gap one year out.
- Double clicks, held keys, and keys in the open menu. Two tabs, a frozen tab, and Back to a cached page. Saves that were cut short, edited or had extreme seeds, and full storage.
- Phones upright and sideways, tablets, and 1280 by 800. The slowest of 40 new Outer Walls took 0.2 seconds.

### Bugs, worst first

**1. On a phone that's held sideways, taps choose and move the wrong slice.** Each case starts from a first visit, on a touch screen of 844 by 390.

| Input | Right answer | What the page did |
|-|-|-|
| Scroll to the bottom. Tap Slide later, and tap the same spot again. | Nacre goes to 1940–1977, and nothing else moves. | The first tap scrolled the tools off the screen. The second chose Sable and also slid it, to 1937–1972. Nacre stayed at 1939–1976. It did this five times in five. |
| Scroll to the bottom, and tap the middle of Fathom. | Fathom is chosen. | Ripple was chosen. |
| Date every shell, scroll to the bottom, and tap 1975. | "Only Nacre was scarred in 1975…", as on an upright phone. | The years scrolled off the screen, and the guess got no answer. |

A tap should act on what was under the finger, and one that chooses a slice shouldn't move it. Upright phones were fine.

**2. A refusal blames bands that are right, and its advice ruins the match.**

- Input: set `clamshells` in local storage to `{"reefs":[{"site":"wall","seed":26}]}`, which is a reef that New shells can give. Choose Moss, take three hints and add it. Moss skipped 1923, so the record has no 1923. Choose Wobble and take three hints, which leave it at 1901–1933 with gaps in 1918 and 1923. Move the 1923 gap to 1922 or 1924, and press A.
- Right answer: that one gap is a year out, in the middle of the overlap. Every band older than the record is in its true year. The score is 91 with the gap in any of the three years, so the score can't lead the player there. Elsewhere the page then gives the shell's years.
- The page said "The overlap is right, but the older bands aren’t. Remove any gap among them, or date another shell first." There's no gap among them, and removing the one that's out drops the score to 55.
- By my model, 17 of the Outer Wall's first 300 seeds allow this, once a shell is dated before its turn.

**3. Dating by a key leaves the focus behind, and Enter stops working.**

- Input: on a first visit, focus Nacre, slide it to 1971–2008 and press Enter. Ripple is now chosen. Press F, slide it to 1955–1994 with the arrows, and press Enter.
- Right answer: Ripple has the focus, and is dated. README.md says that "the focus follows the chosen slice when a key changes it".
- The focus went to the panel round the bench, as it does after A. F and the arrows moved Ripple, and it scored 91, but Enter did nothing and said nothing. A screen reader is left on no slice.

**4. On a tablet, a slice's name is cut off.**

- Input: at 768 by 1024, open the Outer Wall and slide Barnaby to 1884–1912.
- Right answer: its name can be read, as at 1280 wide.
- The bench's left edge cuts it to "rnaby". More is cut in narrower windows, down to 704.

### For the owner to decide

I tried these gaps, and each could cost a player work. README.md names all but the first outright.

- **A save that can't be read starts all three reefs over, with no message.** I cut nine characters off its end. The old text is kept under `clamshells.unread`, but the page never says so.
- **A tab whose save failed never saves again once another tab has saved,** even when there's room. It does say that it can't save, but not that the only way out is a reload, which loses its moves.
- **New shells doesn't ask** when slices are lined up but not yet added or joined, or after the storm is revealed. The old reef can't be got back.
- **Put back takes a joined slice out of its raft,** with no question and no undo. Its key, R, is next to both F and T. This is README.md's open question.

## 2027-01-08, a second look, at 45c3e50

Four more bugs, and a wider reach for bug 1. None loses a record or dates a shell wrongly. The code hasn't changed, so bugs 1 to 4 are still open, and the numbers go on from there.

### What I tried

I used the released site, in Chromium with emulated touch. I didn't repeat the random play against a model.

- Doing what a refusal says, and seeing what comes of it. Two gaps side by side, a second mouse button, and letting go outside the window.
- Touch screens from 360 to 1366 wide, with room taken off for the browser's bars. About 110 taps on slices at different scrolls, swipes that start on a slice, and leaving the tab and coming back.
- Short and zoomed windows, high contrast, Tab, modifier keys, and keys in both dialogs. Changing reefs while storage is blocked or full, which lost nothing.
- On 900 reefs, every slice is drawn taller at its young end. The pinned seeds give the same shells in JavaScript.

### Bugs, worst first

Each case starts from a first visit.

**5. Removing a gap, as the page says to, ruins a match that it has just called right.**

- Input: in the lagoon, date Nacre. With Ripple chosen, press G and then F. Slide it to 1954–1994, and move the gap to 1965, where it scores 91. Press A. The page says "The overlap is right, but the older bands aren’t. Remove any gap among them, or date another shell first." Press X.
- Right answer: the overlap stays, and Ripple is at 1955–1994, ready to add. That's what happens if F is pressed before G, though the years, the gap, the score and the message are all the same.
- The overlap moved, and the wrong bands stayed. Ripple went to 1954–1993 and scored -12, and the page said "Keep sliding, or try another shell."
- Unlike in bug 2, the message is true, and this is the teaching reef, played in order. No claim is broken, since README.md only promises that one side of a gap keeps its years.

**6. On a wide touch screen, the tools hide slices, even the chosen one.**

| Input, by touch | Right answer | What the page did |
|-|-|-|
| At 1280 by 800, open the Outer Wall. | All eight lanes show above the tools, as README.md and the ticket say. | The tools took three rows, and hid all of Sable and its name. |
| At 1280 by 800 or 1180 by 740, date Nacre, Ripple and Fathom in the lagoon, each by three taps on Hint and one on Add to record. | Sable is chosen, and can be seen and dragged. | The page said "Try Sable next.", with Sable wholly behind the tools. The player has to scroll to find it. |

**7. On a phone, coming back to the page chooses another slice.**

- Input: on a touch screen of 390 by 844, tap Nacre and drag it to 1954–1991. Drag Ripple to 1943–1982. Go to another tab, come back, and tap Put back.
- Right answer: Ripple is still chosen, and goes back. The player chose nothing in between.
- Nacre was chosen on the return, so Put back sent it to 1938–1975, with no undo, and Ripple stayed. It did this three times in three.

**8. On a phone, scrolling chooses the slice under the finger, and drops the comparison.**

- Input: on a touch screen of 390 by 844, open the Outer Wall and compare Barnaby with Sable. Sable is behind the tools, so swipe up to see it, starting on Drift.
- Right answer: the page scrolls, and Barnaby is still compared with Sable, as when the swipe starts on Barnaby.
- The page scrolled, but Drift was now chosen and compared with the record. So the tools work on Drift, and Join is gone. It did this three times in three.

**Bug 1 isn't only on sideways phones.** A fix should be tried on these too.

- On a tablet of 1024 by 690, tap the middle of the lagoon's Ripple, which is in full view. Fathom was chosen, five times in five.
- On an upright phone of 375 by 553, scroll to the bottom of the Outer Wall and tap Drift. Bosun was chosen, five times in five.
- With a mouse at 640 by 400, which is 1280 by 800 zoomed to 200%, scroll to the bottom and click Slide later. The page scrolled, and a second click on that spot missed the button.

### For the owner to decide

- **On a phone, a spare tap gives away the storm.** At 390 wide, Just show me appears right where the last Add to record was. A second tap 0.3 seconds later was ignored, but one 0.4 seconds later revealed the year, for good. On the Outer Wall, a third tap lands on Dive again, which replaces the finished reef with no question.
- **Tab can't reach the tools without choosing the lowest slice,** since it chooses each one that it passes. Line up Nacre and tab on, and the tools work on Sable, with Add to record disabled. The letter keys do work.
- **After a click on a reef's name, Left and Right change the reef,** and don't slide the slice as How to play says. That's usual for tabs, and no work is lost.
- **In a light high-contrast theme, the dial's number is almost white on white,** and the chosen slice loses its outline.
