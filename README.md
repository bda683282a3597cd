# A Century in Clamshells

This is a puzzle about dating giant clams. A clam adds a band to its shell each year, and neighbors share their good and lean years, so slices of their shells can be lined up. You start with one clam that was collected alive, build a record that goes back a century, and find the year of a great storm.

It's a page of HTML and SVG, written in Stet. The reefs and their clams are invented.

## Run it, and date a first shell

You need Stet, and Node 22.15 or later. Run this in the project's folder, and open http://127.0.0.1:8080.

    stet run --watch

A first visit opens Lantern Lagoon. Each slice lies in its own lane of the bench, and is loose until you date it.

1. The slice called Nacre is already chosen, and lies at 1938–1975.
2. Drag it to the right until it reads 1971–2008. Or press Shift+Right three times, and then Right three times.
3. The dial shows 88, and the page says "Convincing".
4. Click **Add to record**. The page says "Nacre lived 1971–2008, and is now in the record. Try Ripple next."

Ripple was mounted backward, so **Flip** it first. A slice's tall end is its young end, and belongs on the left. If only a part of a slice matches, as Fathom's will, **Add gap** and drag that to the year that the clam skipped. **Hint** does the next step for you, and **How to play** lists the keys. Once every shell is dated, pick the year in which all the living clams were scarred.

There are three reefs, each harder than the last, and **New shells** invents another century for any of them. Your progress is kept in the browser.

## What's proved, and what's only tested

The functions that work out moves, scores, rafts, hints and saves are proved to follow their rules. Above all, no move dates a shell in the wrong years, or disturbs one that's dated. That a reef can be finished is checked as each one is made.

The page around those functions is only tested, and only in Chromium with emulated touch. That covers what it draws, how it words a message, its focus and its scrolling. It also covers that each key, button and drag asks for the right move, and for nothing more.

    stet prove      # proves the claims
    stet test       # runs the tests, and those of the page need Chromium
    stet release    # writes the site to site/dist

The proofs also stop short in these ways:

- No claim stops the page from replacing the whole game with an earlier copy, the saved one or a fresh one. That no key does so is tested.
- The page can read a shell's true years and its scars, and no claim stops it from giving them away.
- A rule says nothing of a move that panics. Laying out a fresh bench, and working out relative growth, a score or the record, are proved never to, for bands up to ten meters wide.
- Some proofs rest on claims that Stet's own library assumes.

## The rules

Each group says which of its rules are proved, and in which files of site/src. **The code calls a slice a "strip".**

### Slices and gaps

Proved, in placement.stet, strip.stet, puzzle.stet and drag.stet:

- Offsets are whole years. A slide moves every band equally, as far as was asked or to the end of the century.
- Bands never change order, and none is lost. They lie as they were mounted, or exactly reversed after a flip.
- A loose slice that's in no raft can always be moved. That changes no other slice, and doesn't change the record.
- A slice takes up to two gaps. Each is one whole year inside it, with no band.
- A moved gap goes where it was put, or stops one band from the end. Its slice stays put, and any other gap stays between the same bands. A drag leaves a gap in the year that was dragged to, if that's inside the slice.
- Removing a gap leaves the bands on one side in their years. Adding a gap and removing it puts every band back, even if the gap was moved in between.
- There's one exception. When a slice convinces against the record, removing a gap that's older than the record's first year leaves the newer bands in their years. The overlap keeps its length and its score.

Only tested:

- The side that's pulled back is the one that made room for the gap, even after a flip.
- The exception holds whatever the slice is compared with, and whether or not you've tried to add it.
- A new gap opens in the overlap with whatever the slice is compared with.
- The tools work on the chosen slice's gap that was added or touched last. After a reload, that's the one that was added last.

### Scores and the record

Proved, in growth.stet, correlation.stet, matching.stet, shell.stet and puzzle.stet:

- A band's relative growth is its width over the average of the bands within five of it, in percent, rounded down.
- A score is Pearson's correlation of relative growth over the shared years, from -100 to 100, to the nearest whole number. It's 0 if either side never varies.
- An overlap convinces just when it has at least 12 years, not counting gaps, and scores at least 75.
- Each year of the record is the average relative growth of the dated shells that have a band in it, rounded down.
- A clam that's larger in any exact ratio has the same relative growth. Laid on the same years, the two score 100 and convince, if they have at least 12 bands and their growth varies at all.
- Those two still convince if each band is up to 1% off the ratio. For that, the large one's relative growth needs a standard deviation of 10 or more, and the small one's must never be over 200.
- In each year of the green stretch, the two sides' relative growth differs by 16 at most.

It's only tested that the green stretch is the longest such one, and that a reef's own shells still convince when they're shrunk or enlarged.

### Dating a shell

Proved, in strip.stet, shell.stet, puzzle.stet and app.stet:

- A slice is dated just when it convinces and every band is in its true year, even if that's before its turn. That changes no other slice, and a dated slice can't be moved or made loose.
- Adding to the record is the only move that dates a shell. No drag or hint does.
- A refusal changes nothing, and counts as no hint.
- A convincing match is only called luck if the slice lies backward, or no band of its overlap is in its true year.
- "The overlap is right" is only said when every wrong band lies in a year that the record lacks.

The highest score isn't always the true place, since a wrong gap can score as well as the right one. If the first Outer Wall's Sable is tried before its turn, it scores 91 with its gap in 1925, and 87 in the true 1923. So a convincing slice that's the right way round, with just a part of its overlap right, gets one of three answers. What each means is proved:

- "The record can't date it yet" means that the true place wouldn't convince.
- "The score can't settle this one" means that the true place would convince, but would score no higher. It gives the shell's true years and just those that it skipped, oldest first. A slice that's put there is accepted.
- "Nearly" means that the true place would be accepted, and would score higher. It counts all the slice's wrong bands.

### Lanes and Put back

Proved, in lanes.stet, puzzle.stet and saving.stet:

- Each shell has just one lane. On a fresh reef, a loose slice's lane alone decides where it starts. From the top down, that's 11, 6, 14, 9, 4, 12 and 7 years into the century, so long as they fit in it.
- **Put back** returns a loose slice to its years on the fresh reef, unflipped and with no gaps, whatever has been dated since. It takes the slice out of any raft. No other slice moves, and the record and the count of hints don't change.
- If the slice already lies as it started, Put back changes nothing.

Only tested:

- The lagoon's lanes are in the order that its shells are needed. The harder reefs sort their loose slices by name, so you have to find which comes next. Tab and a screen reader follow the lanes.
- A slice with no overlap is told that the record may not reach it yet. Only the lagoon's top loose slice, or a reef's last, is told to line up with the record.
- Put back keeps the chosen slice and its target, ends any drag, and says if it took the slice out of a raft. When there's nothing to put back, its button is disabled and its key doesn't even end a drag.

### Rafts

A shell that the record doesn't reach yet may still match a loose neighbor. Pick one under **Compare with**, and **Join** the two into a raft, which moves as one and can be dated together later.

Proved, in rafts.stet, puzzle.stet and dating.stet:

- Two loose slices that don't share a raft join just when the chosen one, by itself, convinces against the other. If the other is in a raft, that raft's yearly average stands in for it. The true years play no part, so a lucky or backward match joins too.
- Joining makes one raft of both and of their rafts, and moves nothing. No other move puts a slice in a raft.
- A raft has two slices or more. A slice is in one at most, and a dated slice is in none.
- While two slices share a raft, no move changes the distance between any of their bands, so their gaps are fixed.
- A slide moves a raft as far as was asked, or until one slice reaches an end of the century. A flip mirrors it within its own years. Neither changes a slice outside it.
- **Take out** frees a slice where it lies. However a slice leaves a raft, the rest stay joined if two or more are left, even if they no longer overlap.
- A raft's slices are dated one by one, each as it would be by itself. If the chosen one is refused, nothing changes. Otherwise dating goes on until none that's left would be accepted. Nothing moves, and nothing outside the raft is dated.

Only tested:

- Compare with offers the record, and then each loose slice outside the chosen one's raft, in the bench's order. The dial, headline, advice, ribbon and green stretch follow that target, and Join takes the place of Add to record, on the same keys. The tag beside the slice still gives its score with the record.
- Choosing another slice, joining, taking a hint or opening a reef goes back to comparing with the record.
- After the chosen slice, a raft is dated topmost first. The message names those that were dated and those that were left, even when the storm's question opens with it.
- A raft keeps its number as it grows. Each of its slices wears the number where it covers no band or scar, and a screen reader also hears who else is in the raft.

### Hints

Proved, in hints.stet:

- A hint works against the record, and says "exactly right" just when the slice would be accepted.
- It names another shell just when this one can't be dated yet, and the one that it names is loose and can be.
- Any other hint makes progress, so three at most put a slice right. The slice ends up just where the hint says.
- No hint takes away a gap between two bands where the clam did skip a year. One that slides a slice puts its newest band in the right year, and counts the gaps that it removes.
- A hint flips or slides a whole raft, unless it changes a gap or would push a slice out of the century. Then it takes the slice out, and no other moves.

It's only tested that the page carries out a hint, and says when that removes gaps or takes a slice out of its raft.

### Reefs and the storm

Each reef is checked as it's made, and thrown away if it isn't fair (fairness.stet). Against a record of just the newer shells, seven of a shell's years in a row have to be in step before it has its gaps, and each gap has to score best in its true year. A shell's young end has to be the taller. It's also checked as the page runs that a shell has a width for each band, and that its scars are on its own bands.

Proved, in reef.stet, fairness.stet, history.stet, puzzle.stet and app.stet:

- Inventing a reef always ends, and only one that passed the check is opened.
- Because of that check, no order of play is a dead end: the newest loose shell can always be dated. The finished record has all 100 years, and just one storm. That a hint's other shell can be dated rests on the check too.
- A storm is a year in which at least two clams were alive, and all of those were scarred. It's among the years to pick from.
- Its year isn't revealed until every shell is dated. Then picking it or asking for it reveals it, and a wrong pick doesn't. Otherwise only a save can.
- While there's a raft, or a shell that the player has dated, New shells only replaces the reef if the player agrees. That lasts until the storm is revealed.

Only tested:

- A reef has its site's number of shells and gaps, and its storm comes before its living clam was born. In any other year with a scar, just one clam has it, and a neighbor was alive.
- A seed gives the shells that it always has. One with no fair reef in 2,000 tries is replaced by a spare seed, which gives a fair one.
- The storm's question opens with its own instruction, and the ending gives the record's best and leanest years.

### Saving

Proved, in saving.stet:

- Given the same shells, a game comes back from its save with the same ones dated, the same rafts, the same count of hints, and every band in the same year. Removing a gap does just what it would have done before.
- Saving one reef leaves the others alone.

Only tested:

- Every finished move reaches the browser's storage, with the seed that grows the shells again. A tab that can't save says so.
- A move in another tab shows in this one. The chosen slice stays chosen while it's loose, and keeps its target while that's on offer. Clearing the storage starts the game over, at once if it's open.
- A save is believed, so someone who edits theirs can date or join shells without matching them. A dated shell is put in its true place and left out of any raft, and a negative count of hints is read as 0.
- An older save opens with no rafts. If it doesn't say which side made room for a gap, removing that gap holds the newer side still. Put back takes its slices to where they'd start today, which may not be where they began.

### Choosing, touch and small screens

These are all only tested, on a few sizes of screen each.

- The chosen slice is loose until all are dated. It only changes when you choose another, a shell is dated, a hint names another, or a reef is opened.
- The focus follows the chosen slice when a key changes it, though the Hint button keeps it for another press.
- A hint's or a refusal's message goes as soon as the slice or a gap moves, during a drag too.
- A tap or click acts on what was under it when it began. It can stray 5 pixels without sliding anything, or 10 for a finger that's choosing a slice.
- A finger chooses a slice by a tap or a sideways drag. A swipe that scrolls changes neither the chosen slice, its target nor the message, and nor does coming back from another tab.
- The page only scrolls up or down for a tapped slice if some of its lane is hidden. A tapped tool or storm year stays where it is on the screen.
- Wherever the tools float over the bench, a slice that the page chooses is brought clear of them. In a window under 480 pixels high they lie below the bench, so the slice may stay out of view.
- At 1280 by 800, all eight of the Outer Wall's lanes show above the tools, with a mouse or by touch.
- On a phone the bench scrolls sideways. At 390 pixels wide, a fresh reef opens with at least 12 years of the record in view, and enough of the chosen slice to drag. Each move then brings that whole slice into view, and its name stays on the screen however the bench is scrolled.

## Limits

These are known, and haven't been fixed. Stet's pages are also experimental.

- **A refusal can blame the wrong bands.** If a gap is a year out beside a year that the record itself skipped, the page says "The overlap is right, but the older bands aren’t", and following its advice ruins the match. It can happen once a shell has been dated before its turn, as with Wobble after Moss on the Outer Wall's seed 26.
- **A tablet can cut off a slice's name** at the bench's left edge. At 768 pixels wide, that happens to the Outer Wall's Barnaby at 1884–1912.
- **On a phone, a spare tap can give away the storm,** since Just show me appears where Add to record was. On the Outer Wall, one more tap lands on Dive again, which replaces the finished reef.
- **A save that can't be read starts all three reefs over, and the page says nothing.** The old text is kept in local storage, under `clamshells.unread`.
- **A tab whose save failed never saves again once another tab has saved.** It says that it can't save, but not that the only way out is a reload, which loses its unsaved moves.
- **Some work can be lost with no question and no undo.** New shells doesn't ask about slices that are only lined up, or about a finished reef. Put back doesn't ask before it takes a slice out of its raft, and its key, R, is next to F and T.
- **Tab can't reach the tools without choosing the lowest slice,** since it chooses each one that it passes. The letter keys work from anywhere.
- **After a click on a reef's name, Left and Right change the reef,** and don't slide the slice.
- **In a light high-contrast theme,** the dial's number is almost white on white, and the chosen slice loses its outline.

## The code

It's all in site/src. The rules are in files with no vars or views, and their longer lemmas are in proofs/. views/ draws the page, and these files lie between the two:

| File | Its job |
|-|-|
| game.stet | It holds the state, makes each move and saves it. |
| commands.stet | It gives each key its move. |
| drag.stet | It turns a pointer's presses and moves into a choice or a drag. |
| focus.stet | It says where the focus goes, and when. |
| gesture.stet | It remembers what the player did last, which decides how views/spotlight.stet scrolls. |
| advice.stet | It words the messages and the advice. |

A subject's tests are in the .tests file of its name, such as fit.tests for the fit on a screen. The page tests share the helpers in player.tests and pointing.tests. The tested claims in game.stet are checked after each event of every page test.

A save holds a seed and not the shells, so a change to reef.stet, fairness.stet or the scoring can change the shells in saved games. A test in reef.tests pins 60 reefs to catch that.

The page uses Stet's look, icons, dialog, menus, tabs, tooltips and shortcuts. It leaves out these parts:

- extra/sortable puts rows in order, but slices slide along an axis of years.
- extra/zoomable takes drags and arrow keys for panning, and the slices need those. On a phone the bench scrolls instead.
- menus.Select keeps the letter keys for itself after a pick, and the game needs those. So Compare with is a menu.
- Toasts go away by themselves, but advice has to stay beside the score while you act on it.
- extra/undo steps the whole puzzle back through earlier copies, and Put back returns just one slice, even after a reload. Any other move has an opposite, and a wrong date is never accepted.
