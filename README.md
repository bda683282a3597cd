# A Century in Clamshells

A puzzle about dating giant clams. Neighbors share their good and lean years, so their growth bands can be lined up. You start with one clam that was collected alive, work back through a century, and find the year of a great storm.

It's a page of HTML and SVG, written in Stet. Stet's pages are experimental, and this one has only been tried in Chromium. The reefs and their clams are invented.

    stet run --watch    # serves the page, and needs Node 22.15 or later
    stet test           # runs the tests, and those of the page need Chromium
    stet prove          # proves the claims
    stet release        # writes the site to site/dist

## How to play

1. **Drag** a slice until its bands meet the record's. The dial scores the overlap, and a green stretch marks years that are in step.
2. **Flip** a slice that was mounted backward. Its tall end is its young end, and belongs on the left.
3. If only a part matches, **add a gap** and drag it to the year that the clam skipped. A slice takes up to two.
4. **Add it to the record** once the match convinces. If it's convincing but wrong, the page says why and leaves it loose.
5. When every shell is dated, pick the year in which all the living clams were scarred.

There are three reefs, each harder than the last, and **New shells** invents another century for any of them. On the two harder ones, you also have to find which shell comes next. So while several are loose there, every slice with no overlap gets the same advice: the record may not reach it yet. In the lagoon, only the top loose slice is told to line up with the record, and any other with no overlap gets that same advice. **Hint** does the next step for you, and **How to play** lists the keys. Your progress is kept in the browser.

At 1280 by 800, all eight of the Outer Wall's lanes show above the tools, with a mouse or by touch. Wherever the tools float over the bench, a slice that the page chooses is brought clear of them. On a phone the bench scrolls sideways. At 390 pixels wide, a fresh reef opens with at least 12 years of the record in view, and enough of the chosen slice to drag. Each move then brings that whole slice into view. Its name hangs under it, and stays on the screen however the bench is scrolled.

**A tap or click acts on what was under it when it began.** One that chooses a slice doesn't slide it, even if a finger strays up to 10 pixels, and the page only scrolls up or down for it if some of its lane is hidden. A tool or a storm year that's tapped stays where it is on the screen. In a window under 480 pixels high the tools lie below the bench, so the chosen slice may then stay out of view.

**The chosen slice only changes** when you choose another, a shell is dated, a hint names another, or a reef is opened. A finger chooses a slice by a tap or a sideways drag. A swipe that scrolls changes neither the chosen slice, its target nor the message, and nor does coming back from another tab.

A band's relative growth is its width over the average of the bands within five of it. A score is the correlation of relative growth, from -100 to 100.

**The highest score isn't always the true place.** A wrong gap can score as well as the right one, or better. So when a convincing slice lies the right way round, but only a part of its overlap is right, the page says the first of these that applies. None of them moves the slice or counts as a hint.

- If the shell wouldn't convince even in its true place, the record can't date it yet, and another shell has to come first.
- If its true place would score no higher against the present record, the score can't settle this one. The page gives the years that the clam lived, and each year that it skipped, or says that it skipped none.
- Otherwise it says "Nearly", and counts the bands that are in the wrong year.

**Removing a gap pulls back the side that made room for it,** so adding a gap and removing it puts every band back. There's one exception. When a slice convinces against the record, removing a gap that's older than the record's first year leaves the newer bands where they are, so the overlap doesn't change. That holds whatever the slice is compared with, and whether or not you've tried to add it.

## Putting a slice back

**Put back** (R, or the round arrow beside Take out) returns the chosen slice to the years that it had when the reef was fresh, the way round that it was mounted, with no gaps. Those years stay the same when its lane changes or the page is reloaded. After New shells, they're the new reef's.

- The slice stays chosen, and Compare with keeps its target. Put back asks no question and isn't a hint. It ends any drag, and is saved like any other move.
- When the slice already lies just as it started, the button is disabled and R does nothing, even to a drag or a raft.
- **A joined slice is taken out of its raft first,** and the message says so. The rest of the raft stays where it lies, joined if two or more are left.
- A save doesn't hold where its slices began. So in one from before slices started by their lanes, they go back to where those shells would start today.

These always hold, and are proved as the tables below say:

- A slice that's put back has every band in the year that it had on the fresh reef.
- Putting a slice back moves no other slice, and doesn't change the record.

## Rafts

A shell that the record doesn't reach yet may still match a loose neighbor. Join the two into a **raft**, which is two or more loose slices that move as one, and date them together later.

- **Compare with** (C steps through it) offers the record, and then each loose slice outside the chosen one's raft, in the bench's order. A slice in a raft stands for its whole raft, averaged as the record is. The dial, headline, advice, ribbon and green stretch then set the chosen slice, by itself, against that target, and a new gap opens in their overlap. The tag beside the chosen slice still gives its score with the record. Choosing another slice, joining, taking a hint or opening a reef goes back to the record. A move in another tab doesn't, while the target is still on offer.
- **Join** takes the place of Add to record, on the same keys, and works just when the match convinces. It makes one raft of both slices and any rafts that they're in, and moves nothing. It never looks at the true years, so a lucky or backward match joins too. Each slice wears its raft's number beside it, or under it on a phone, where it covers no band or scar. A screen reader also hears who else is in the raft.
- **Sliding or dragging** one slice moves its whole raft, which stops when any of them reaches an end of the century. **Flip** turns the raft end for end, within the years that it spans. A joined slice's gaps can't be added, moved or removed.
- **Take out** (T) frees the chosen slice where it lies. The rest stay joined if two or more are left, even if they no longer overlap.
- **Add to record** judges the chosen slice as it would any other. If that's accepted, so is the topmost slice of its raft that would now be accepted by itself, and so on until none would be. The rest stay where they lie, joined if two or more. The message names both lots, even when the storm's question opens with it.
- **A hint** works against the record. One that flips a joined slice flips its raft. One that slides it slides its raft, if that removes no gap and the raft has room. Any other that moves it takes it out first, and says so.
- **Rafts are saved** with the game, and an older save opens with none.

These always hold, and are proved as the tables below say:

- While two slices share a raft, each band keeps its distance in years from every band of both. Moving a raft changes no slice outside it.
- Slices join only on a convincing match, so never on under 12 years. A slice is in one raft at most, and a dated slice is in none.
- A raft gets no shell into the record that wouldn't be accepted by itself at that moment.

## Other rules

- **A shell may be dated before its turn,** if it convinces in its true place. Against that shorter record, its score may not peak at the true gap. On the first Outer Wall, Sable's gap scores 91 in 1925 and 87 in its true year, 1923.
- **New shells asks first once a shell has been dated, or while there's a raft,** until the storm is revealed.
- **Slices in a saved game stay where they were saved,** even if they've never been moved.
- **Clearing the browser's storage starts the game over,** at once if it's open.
- **A save is believed.** Someone who edits theirs can date or join shells without matching them.

## Limits

These are known, and haven't been fixed.

- **A refusal can blame the wrong bands.** If a gap is a year out beside a year that the record itself skipped, the page says "The overlap is right, but the older bands aren’t", and following its advice ruins the match. It can happen once a shell has been dated before its turn, as with Wobble after Moss on the Outer Wall's seed 26.
- **A tablet can cut off a slice's name** at the bench's left edge. At 768 pixels wide, that happens to the Outer Wall's Barnaby at 1884–1912.
- **On a phone, a spare tap can give away the storm,** since Just show me appears where Add to record was. On the Outer Wall, one more tap lands on Dive again, which replaces the finished reef.
- **A save that can't be read starts all three reefs over, and the page says nothing.** The old text is kept in local storage, under `clamshells.unread`.
- **A tab whose save failed never saves again once another tab has saved.** It says that it can't save, but not that the only way out is a reload, which loses its unsaved moves.
- **Some work can be lost with no question and no undo.** New shells doesn't ask about slices that are only lined up, or about a finished reef. Put back doesn't ask before it takes a slice out of its raft, and its key, R, is next to F and T.
- **Tab can't reach the tools without choosing the lowest slice,** since it chooses each one that it passes. The letter keys work from anywhere.
- **After a click on a reef's name, Left and Right change the reef,** and don't slide the slice.
- **In a light high-contrast theme,** the dial's number is almost white on white, and the chosen slice loses its outline.

## The rules, and what's proved

These rules are proved of the functions that work out each move. That the page's keys, buttons and drags call the right ones, and that it shows their answers truly, is only tested. [Where the proofs stop](#where-the-proofs-stop) has the other gaps.

The bench is where the slices lie, one to a lane. A slice is loose until it's dated, which adds it to the record.

| Moving a slice | Where, in site/src |
|-|-|
| Offsets are whole years. A slide moves every band equally, as far as was asked or to the end of the century. | placement.stet |
| Bands never change order, and none is lost. They lie as they were mounted, or exactly reversed after a flip. | placement.stet |
| Each gap takes one whole year inside its slice, with no band in it. | placement.stet |
| A moved gap goes where it was put, or stops one band from the end. Its slice stays put, and any other gap stays between the same bands. A drag leaves a gap in the year that was dragged to, if that's inside the slice. | placement.stet, drag.stet |
| Adding a gap and removing it puts every band back, even if that gap was moved in between, with the one exception in the next row. Whatever else was done, removing a gap leaves the bands on one side of it in their years. | strip.stet, placement.stet |
| When a slice convinces against the record, removing a gap that's older than the record's first year leaves the newer bands in their years. The overlap keeps its length and its score. | strip.stet |
| A loose slice that's in no raft can always be moved. That changes no other slice, and doesn't change the record. | puzzle.stet |
| Each shell has just one lane. On a fresh reef, a loose slice's lane alone decides where it starts. From the top down, that's 11, 6, 14, 9, 4, 12 and 7 years into the century, so long as they fit in it. | lanes.stet, puzzle.stet, saving.stet |
| Put back returns a loose slice to its years on the fresh reef, unflipped and with no gaps, whatever has been dated since. It leaves its raft, and the others stay together. No other slice moves, and the record and the count of hints don't change. If it already lies as it started, nothing changes. | puzzle.stet, saving.stet |

| Scores and the record | Where |
|-|-|
| Relative growth is a band's width over the average of the bands within five of it, in percent, rounded down. A score is Pearson's correlation of it over the shared years, to the nearest percent, or 0 if either side never varies. | growth.stet, correlation.stet, matching.stet |
| Each year of the record is the average relative growth of the dated shells that have a band in it, rounded down. Loose shells play no part. | puzzle.stet, matching.stet |
| A clam that's larger in any exact ratio, such as 3 to 2, has the same relative growth. Laid on the same years, the two score 100 and convince, if they have at least 12 bands and their growth varies at all. | growth.stet, shell.stet |
| Those two still convince if each band is up to 1% off the ratio. For that, the large one's relative growth needs a standard deviation of 10 or more, and the small one's must never be over 200. | shell.stet |
| An overlap of under 12 years is never called convincing, and gaps don't count toward those. One of 12 or more convinces just when it scores at least 75. | matching.stet |
| In each year of the green stretch, the two sides' relative growth differs by 16 at most. | matching.stet |
| A slice is dated just when it convinces and every band is in its true year. That changes no other slice, and a refusal changes nothing. A dated slice can't be moved or made loose. | strip.stet, puzzle.stet |

| Rafts | Where |
|-|-|
| Two loose slices that don't share a raft join just when the chosen one, by itself, convinces against the other. If the other is in a raft, that raft's yearly average stands in for it. Joining makes one raft of both and of their rafts, and moves nothing. No other move puts a slice in a raft. | puzzle.stet, rafts.stet |
| A raft has two slices or more. A slice is in one at most, and a dated slice is in none. Taking a slice out moves nothing, and the others stay together. | rafts.stet, puzzle.stet |
| While two slices share a raft, no move changes the distance between any of their bands. A slide moves a raft as far as was asked, or until one slice reaches an end of the century. A flip mirrors it within its own years. Neither changes a slice outside it. | puzzle.stet, placement.stet |
| A raft's slices are dated one by one, each as it would be by itself. If the chosen one is refused, nothing changes. Otherwise dating goes on until none that's left would be accepted. Nothing moves, nothing outside the raft is dated, and those that are left stay together. | dating.stet, puzzle.stet |

| When a convincing match is refused | Where |
|-|-|
| It's only called luck if the slice lies backward, or no band of its overlap is in its true year. | strip.stet |
| "The overlap is right" is only said when every wrong band lies in a year that the record lacks. That those are "the older bands", as the message goes on, isn't proved. | strip.stet |
| "Nearly", "The record can't date it yet" and "The score can't settle this one" are only said of a slice that's the right way round, with some of its overlap in the true years. | strip.stet |
| "Nearly" means that the true place would be accepted, and would score higher. It counts all the slice's wrong bands. | strip.stet |
| "The record can't date it yet" means that the true place wouldn't convince. | strip.stet |
| "The score can't settle this one" means that the true place would convince, but would score no higher. It gives the shell's true years and just those that it skipped, oldest first. A slice that's put in those years, the same way round, is accepted. | strip.stet, placement.stet, shell.stet |

| Hints | Where |
|-|-|
| A hint says "exactly right" just when the slice would be accepted. It names another shell just when this one can't be dated yet, and the one that it names is loose and can be. Any other hint makes progress, so three at most put a slice right. | hints.stet |
| No hint takes away a gap between two bands where the clam did skip a year. A hint that slides a slice puts its newest band in the right year, and counts the gaps that it removes. | hints.stet |
| A slice ends up just where its hint says. It's taken out of its raft just when the hint changes a gap, or would push a slice of the raft out of the century. Then no other slice moves. | hints.stet |

| The reef, the storm and saves | Where |
|-|-|
| A storm is a year in which at least two clams were alive, and all of those were scarred. Its year isn't revealed until every shell is dated. It's among the years to pick from. Picking it, or asking for it, reveals it, and a wrong pick doesn't. | puzzle.stet, history.stet, app.stet |
| No order of play is a dead end: the newest loose shell can always be dated. The finished record has all 100 years, and just one storm. These hold because every reef is checked as it's made, as described below. | fairness.stet |
| Inventing a reef always ends. | reef.stet |
| Given the same shells, a game comes back from its save with the same ones dated, the same rafts, the same count of hints, and every band in the same year. Removing a gap does just what it would have done before. Saving one reef leaves the others alone. | saving.stet |
| Sliding, flipping, dragging, changing a gap, joining, taking out, putting back and taking a hint never date a shell. Only the storm's question or a save reveals the storm. | game.stet, drag.stet, app.stet |
| While there's a raft, or a shell that the player has dated, New shells only replaces the reef if the player agrees. That lasts until the storm is revealed. | app.stet |

### Where the proofs stop

- No claim says what's drawn, or how a message is worded. Nor does one say that a key, a button or a drag asks for the right move, and for nothing more.
- No move can disturb a dated slice or bend a raft. But no claim stops the page from replacing the whole game with an earlier copy, the saved one or a fresh one. That no key does so is tested. The page does reopen the saved game when the storage is changed from outside.
- The page can read a shell's true years and its scars. No claim stops it from drawing the answer, or working out the storm's year early.
- A save holds a seed, and not the shells. That the page saves the right seed, that a seed gives the same shells again, and that the save reaches the browser's storage are only tested.
- A rule says nothing of a move that panics. Laying out a fresh bench, and working out relative growth, a score or the record, are proved never to, for bands up to ten meters wide. The rest of the page isn't.
- Some proofs rest on claims that Stet's own library assumes.

## What's checked as it runs

- **That a reef is fair** (fairness.stet). Each one is checked as it's made, and thrown away if it fails. It's proved that only a reef that passed is opened. The rules on dead ends, on the finished record and its storm, and on the shell that a hint names all rest on this check. It also asks that a shell's young end is the taller. Against a record of just the newer shells, it asks that seven of a shell's years in a row are in step before it has its gaps, and that each gap scores best in its true year.
- That a shell has a width for each band, and that its scars are on its own bands.

## What's only tested

- That a seed gives the shells that it always has. That one with no fair reef in its tries, of which it gets 2,000, is replaced by a spare seed, and that the spare gives a fair reef.
- That a reef has its site's number of shells and gaps, and that its storm comes before its living clam was born. In any other year with a scar, just one clam has it, and a neighbor was alive.
- That a reef's shells still convince against the record when they're shrunk or enlarged.
- That the green stretch is the longest one, where a new gap opens, and the best and leanest years.
- That every finished move is saved, and that the chosen slice is loose until all are dated. These are checked after each event of every page test, and one of those presses each key during a drag.
- Saving and restoring, with damaged, full or cleared storage and with two tabs. A save that says a shell is dated is believed, and the shell is put in its true place. A negative count of hints is read as 0. A raft is believed too, apart from any dated slice in it, so long as two are left. If an older save doesn't say which side made room for a gap, removing that gap holds its newer side still.
- That a gap's removal is judged against the record, whatever the slice is compared with.
- That the buttons and keys work on the chosen slice's gap that was added or touched last. After a reload, that's the one that was added last.
- That Tab and a screen reader meet the slices in the bench's order, which doesn't give away the next shell.
- That the focus follows the chosen slice when a key changes it, though the Hint button keeps it for another press. That a move in another tab leaves a slice chosen while it's loose.
- That a slice with no overlap is only told to line up with the record if it can be dated. This too is checked after each event of every page test.
- That a refusal words a shell's years as calendar years, and that the lanes are drawn in the bench's order.
- That the page carries out a hint, and says so when it removes wrong gaps or takes a slice out of its raft.
- That Put back keeps the chosen slice and the target, ends a drag, and is disabled when there's nothing to put back.
- What Compare with offers, what follows the target, and when that goes back to the record. That the target is one of those on offer is checked after each event of every page test.
- That a raft's slices are dated topmost first, and that a raft keeps its number as it grows.
- That a hint's or a refusal's message goes as soon as the slice or a gap moves, during a drag too, and that the storm's question opens with its own instruction.
- That a tap or click acts on what was under it, and that a tapped tool or year stays where it is. Those are tried on eight sizes of screen.
- That a swipe that scrolls changes nothing, and that the chosen slice only changes when it should.
- That a slice that the page chooses is clear of the tools, and that a raft's number covers nothing. Each is tried on a few sizes of screen.
- All that the page draws, and how it's worked: dragging, touch, keys, figures, pictures and the fit on a phone.

## The code

The rules are in files with no vars or views, and their longer lemmas are in site/src/proofs. game.stet holds the state, and views/ draws it. A save holds a seed and not the shells, so a change to reef.stet, fairness.stet or the scoring can change the shells in saved games. A test in reef.tests pins 60 reefs to catch that.

The page uses Stet's look, icons, dialog, menus, tabs, tooltips and shortcuts. It leaves out these parts:

- extra/sortable puts rows in order, but slices slide along an axis of years.
- extra/zoomable takes drags and arrow keys for panning, and the slices need those. On a phone the bench scrolls instead.
- menus.Select keeps the letter keys for itself after a pick, and the game needs those. So Compare with is a menu.
- Toasts go away by themselves, but advice has to stay beside the score while you act on it.
- extra/undo steps the whole puzzle back through earlier copies, and Put back returns just one slice, even after a reload. Any other move has an opposite, and a wrong date is never accepted.
