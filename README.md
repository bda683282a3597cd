# A Century in Clamshells

A puzzle about dating giant clams. Neighbors share their good and lean years, so their growth bands can be lined up. You start with one clam that was collected alive, work back through a century, and find the year of a great storm.

It's a page of HTML and SVG, written in Stet. Stet's pages are experimental, and this one has only been tried in Chromium. The reefs and their clams are invented.

    stet run --watch    # serves the page, and needs Node 22.15 or later
    stet test           # runs the tests, some of which need Chromium
    stet prove          # proves the claims
    stet release        # writes the site to site/dist

## How to play

1. **Drag** a slice until its bands meet the record's. The dial scores the overlap, and a green stretch marks years that are in step.
2. **Flip** a slice that was mounted backward. Its tall end is its young end, and belongs on the left.
3. If only a part matches, **add a gap** and drag it to the year that the clam skipped. A slice takes up to two.
4. **Add it to the record** once the match convinces. If it's convincing but wrong, the page says why and leaves it loose.
5. When every shell is dated, pick the year in which all the living clams were scarred.

There are three reefs, each harder than the last, and **New shells** invents another century for any of them. On the two harder ones, you also have to find which shell comes next. So while several are loose there, every slice with no overlap gets the same advice: the record may not reach it yet. **Hint** does the next step for you, and **How to play** lists the keys. Your progress is kept in the browser.

On a phone the bench scrolls sideways. At 390 pixels wide, a fresh reef opens with at least 12 years of the record in view, and enough of the chosen slice to drag. Each move then brings that whole slice into view. Its name hangs under it, and stays on the screen however the bench is scrolled.

A band's relative growth is its width over the average of the bands within five of it. A score is the correlation of relative growth, from -100 to 100.

## The rules, and what's proved

These are proved for every call that returns. It isn't proved that the page never panics.

| Rule | Where, in site/src |
|-|-|
| Offsets are whole years, and a slide moves every band equally. Each gap takes one whole year inside its slice, with no band in it. | placement.stet |
| Bands never change order. They lie as they were mounted, or exactly reversed after a flip, and none is lost. | placement.stet |
| Adding a gap and removing it puts every band back, anywhere on the bench, even if that gap was moved in between. Whatever else was done, removing a gap leaves the bands on one side of it in their years. | strip.stet, placement.stet |
| Size doesn't matter. A clam whose bands are all some whole number of times as wide has exactly the same relative growth, wherever it lies. | growth.stet, shell.stet |
| An overlap of under 12 years is never called convincing, and gaps don't count toward those. One of 12 or more convinces just when it scores at least 75. | matching.stet |
| Adding a slice succeeds just when it convinces and every band is in its true year. A dated slice can't be moved. | strip.stet |
| No hint takes away a gap that's right, which is one between two bands where the clam did skip a year. A hint that slides a slice puts its newest band in the right year, and counts the gaps that it removes. | hints.stet |
| The storm's year is withheld until every shell is dated, and is never a year that a living clam came through unscarred. | puzzle.stet, history.stet |

## What's only tested

- The arithmetic of relative growth, of scores and of the record's averages, and that only dated shells go into the record.
- Which clams were alive or scarred in a year, which the storm's proof relies on, and that the storm is shown at the end.
- That an invented reef covers its century, has just one storm, and can be finished in any order by following hints. Each reef is also checked as it's made (fairness.stet), and thrown away if the newest loose shell could ever fail to convince in its true place.
- Saving and restoring, with damaged or full storage and with two tabs. A save that says a shell is dated is believed, and the shell is put in its true place. A save doesn't say which side made room for a gap, so after a reload, removing one holds its newer side still.
- That the buttons and keys work on the gap that was added or touched last.
- That the page carries out a hint, and says so when a slide removes wrong gaps.
- That a hint's or a refusal's message goes as soon as the slice or a gap moves, during a drag too, and that the storm's question opens with its own instruction.
- All that the page does and draws: dragging, touch, keys, figures, pictures and the fit on a phone.

## The code

The rules are in files with no vars or views. game.stet holds the state, and views/ draws it. A save holds a seed and not the shells, so a change to reef.stet or fairness.stet can change the shells in saved games, and in the page tests.

The page uses Stet's look, icons, dialog, tabs, tooltips and shortcuts. It leaves out these parts:

- extra/sortable puts rows in order, but slices slide along an axis of years.
- extra/zoomable takes drags and arrow keys for panning, and the slices need those. On a phone the bench scrolls instead.
- Toasts go away by themselves, but advice has to stay beside the score while you act on it.
- extra/undo isn't needed, since every move has an opposite and a wrong date is never accepted.
