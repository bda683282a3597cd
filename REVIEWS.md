# Reviews

## 2027-01-08, at 5e2d2ea

Four bugs, none of which loses a record or dates a shell wrongly. No proved rule broke.

### What I tried

All of it was on the served page in Chromium, with emulated touch.

- About 19,000 random keys, drags and reloads on 90 reefs, each checked against a separate model of scores, the record, rafts, dating and Put back. 36 more reefs played to the end, with every year guessed.
- On 900 reefs, in that model, every order of dating, with each gap one year out.
- Double clicks, held keys, and keys in the open menu. Two tabs, a frozen tab, and Back to a cached page. Saves that were cut short, edited or had extreme seeds, and full storage.
- Phones upright and sideways, tablets, and 1280 by 800. The slowest of 40 new Outer Walls took 0.2 seconds.

### Bugs, worst first

**1. On a phone that's held sideways, taps choose and move the wrong slice.** Each case starts from a first visit, on a touch screen of 844 by 390.

| Input | Right answer | What the page did |
|-|-|-|
| Scroll to the bottom. Tap Slide later, and tap the same spot again. | Nacre goes to 1940–1977, and nothing else moves. | The first tap scrolled the tools off the screen. The second chose Sable and also slid it, to 1937–1972. Nacre stayed at 1939–1976. It did this five times in five. |
| Scroll to the bottom, and tap the middle of Fathom. | Fathom is chosen. | Ripple was chosen. |
| Date every shell, scroll to the bottom, and tap 1975. | "Only Nacre was scarred in 1975…", as on an upright phone. | The years scrolled off the screen, and the guess got no answer. |

A tap should act on what was under the finger, and one that chooses a slice shouldn't move it. Upright phones were fine.

**2. A refusal blames bands that are right, and its advice ruins the match.**

- Input: set `clamshells` in local storage to `{"reefs":[{"site":"wall","seed":26}]}`, which is a reef that New shells can give. Choose Moss, take three hints and add it. Moss skipped 1923, so the record has no 1923. Choose Wobble and take three hints, which leave it at 1901–1933 with gaps in 1918 and 1923. Move the 1923 gap to 1922 or 1924, and press A.
- Right answer: that one gap is a year out, in the middle of the overlap. Every band older than the record is in its true year. The score is 91 with the gap in any of the three years, so the score can't lead the player there. Elsewhere the page then gives the shell's years.
- The page said "The overlap is right, but the older bands aren’t. Remove any gap among them, or date another shell first." There's no gap among them, and removing the one that's out drops the score to 55.
- By my model, 17 of the Outer Wall's first 300 seeds allow this, once a shell is dated before its turn.

**3. Dating by a key leaves the focus behind, and Enter stops working.**

- Input: on a first visit, focus Nacre, slide it to 1971–2008 and press Enter. Ripple is now chosen. Press F, slide it to 1955–1994 with the arrows, and press Enter.
- Right answer: Ripple has the focus, and is dated. README.md says that "the focus follows the chosen slice when a key changes it".
- The focus went to the panel round the bench, as it does after A. F and the arrows moved Ripple, and it scored 91, but Enter did nothing and said nothing. A screen reader is left on no slice.

**4. On a tablet, a slice's name is cut off.**

- Input: at 768 by 1024, open the Outer Wall and slide Barnaby to 1884–1912.
- Right answer: its name can be read, as at 1280 wide.
- The bench's left edge cuts it to "rnaby". More is cut in narrower windows, down to 704.

### For the owner to decide

I tried these gaps, and each could cost a player work. README.md names all but the first outright.

- **A save that can't be read starts all three reefs over, with no message.** I cut nine characters off its end. The old text is kept under `clamshells.unread`, but the page never says so.
- **A tab whose save failed never saves again once another tab has saved,** even when there's room. It does say that it can't save, but not that the only way out is a reload, which loses its moves.
- **New shells doesn't ask** when slices are lined up but not yet added or joined, or after the storm is revealed. The old reef can't be got back.
- **Put back takes a joined slice out of its raft,** with no question and no undo. Its key, R, is next to both F and T. This is README.md's open question.
