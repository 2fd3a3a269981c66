# Feathers That Catch the Light

A logic puzzle on a hummingbird's throat. Every feather has one of five tilts, and flashes only when
the head is turned its way. You're told how many feathers flash along each curved row, and you work
out every tilt. The finished throat shimmers as it follows your pointer.

    stet run --watch    # serves it at http://127.0.0.1:8080
    stet test           # needs Node 22.15 or later, and Chromium. Add --scripts for those in test/
    stet release        # writes the site to site/dist

It's written in Stet, whose pages are experimental. It has been tried only in Chromium.

## How to play

- **Turn the head** by picking a flower, by dragging sideways, or with Q and E. The counts round the
  throat are for that pose.
- **Tilt a feather** by picking it, or moving with the arrows, and then choosing 1 to 5. With Notes
  on (N), that only notes a tilt that it might have. However a feather gets its tilt, even from a hint,
  **Erase** brings back the notes that it had just before. A second Erase takes those too.
- **Mark what flashes** with Flashes (F) or Black (B). They keep only those of the feather's options that
  flash, or are black, in this pose.
- **Pick a row** by picking its count, or with R. Flashes and Black then mark the rest of that row.
- **Compare neighboring poses** in the notebook, which writes down the counts of that feather's three
  rows as you see them. If a count rises from pose 2 to pose 3, its row must hold a 4.
- **Hint** (H) explains the next step, or points out a wrong feather.
- **Hide the zeros**, in the list of birds, does without the free moves that a count of 0 gives.

On a phone that's held upright, the throat, the warning line, the tilt buttons, Flashes, Black and the
tally are on one screen. A hint takes the place of those buttons, and the page scrolls back to the throat
when it begins or ends. Choosing any bird in the list, even the open one, or agreeing to start over, brings
the page back to its top. Closing the list, or keeping the work, leaves it where it is.

There are five species, of 7 to 37 feathers, and as many numbered birds of each as you like. Your work
is kept in the browser, and the list of birds leads back to any that you've left unfinished. The address
names the bird, so you can send it to a friend.

If the address has `bird` or `no`, but they don't name a bird, the page says "That link doesn’t name a
bird." It opens what it would with no link, and doesn't guess what was meant. The notice stays until it's
dismissed, or a tilt or a note is changed.

"Start this one over" asks first, and says how many feathers are set. Keeping the work changes nothing,
and starting over is one step for Undo. If another tab changes that bird's feathers meanwhile, the
question closes and nothing is erased.

## Clicks, drags and scrolling

In play, a press that stays within 10 pixels of where it began is a click on what was there. A drag turns
the head once it's 10 pixels or more from there, and further sideways than up or down. From then until it's
let go, the head follows it wherever it goes, and the page doesn't scroll. Any other stroke turns and picks
nothing, so the page can be scrolled over the picture. A pen counts as a finger.

A second finger, anywhere on the page, makes a pinch. Nothing is then turned or picked until every finger
has lifted, though a turn that the first had already made stays. A finished bird and the welcome follow any
pointer, pressed or not.

## Marking what flashes

A feather's *options* are its tilt, or else its notes, or else all five. In a pose it's *flashing* if all
of its options flash, *black* if none does, and otherwise *undecided*. An unset feather that's flashing
glints silver, and one that's black is dimmed to blue.

**Flashes and Black** change only undecided feathers, whether Notes is on or off, and are disabled if
there's none to change. If several options are left, they become the feather's notes. If one is, the
feather is set to it, and its earlier notes stay underneath for Erase to bring back, as under any tilt.
Each press is one move, and one step for Undo. They never bring back a tilt that was ruled out, leave a
feather with none, or consult the answer.

**A row** is picked by its count, even a hidden one, which also outlines its first feather. A tap that
hits nothing picks the nearest count whose middle is within 22 pixels. R steps through the outlined
feather's across, rising and falling rows, and then none. A picked row has a loop round it, and picking
one puts away any hint.

Flashes and Black then act on every undecided feather in the row, even if that breaks a count. The tilts
and Erase still act on the outlined feather alone. The row is tallied beside the buttons, as in "Count 3:
1 flashing, 2 undecided". It stays picked through turns, marks, Undo and Redo, so long as the outlined
feather is on it. Picking a feather, an arrow key, Escape, Hint, finishing or changing bird drops it. It
isn't saved, and each tab has its own.

**Counts and warnings** go by options. A visible count is broken when too many of its row are flashing,
or too many are black, and met when it isn't broken and none is undecided. Touching feathers clash when
every option of one is over two steps from every option of the other. There's never a warning while every
feather's options include its true tilt. A throat is finished only when every feather is set.
Notes that an earlier version saved are judged in the same way, so old work may open with a new warning.

While Notes is on, the outlined feather's notes may be half written, so they break no count and make no
clash. They still glint, are tallied and can meet a count. A count that they would have broken looks
open, and never met.

## Hiding the zeros

The switch is off until the player turns it on. It then hides the counts of 0 in every pose of whichever
bird is open, apart from any that the bird needs. The zeros are tried a row at a time, with each row's
poses in order, and each is hidden if the counts that are left still force every feather. So the same
ones always stay, whatever the player has marked, and they needn't be the fewest possible. No other count
changes.

A hidden zero looks and reads like any other hidden count. It's never met or broken, and neither "Must
hold" nor a hint uses it. A bird has the same answer and the same saved work either way, and counts as
finished once.

Switching takes effect at once, and puts away any hint, in other tabs too. It changes no tilt or note,
isn't a step for Undo, and leaves the list open and all else as it was. It's one setting for all birds and
tabs, and isn't in the address. It's saved apart from the work, outlasts a crash as that does, and is off
if it can't be read.

## Saved work

Saved work outlasts a crash, apart from a move in the last moment before it. What the crash took comes
back just after the page opens, so older work or the welcome may show for an instant, and a move made in
that instant is lost.

Earlier versions of the page saved in another place. All of that is carried over once, and is then left
as it is and never used again. It's what a rollback would show, and moves made later in a tab that still
runs an earlier version aren't carried over. Both texts share the browser's 5 MB, so an earlier save of
over about 2,000 of the largest birds leaves no room for the new one. The page then shows that work, and
says that changes couldn't be saved.

If any saved work can't be read, every visit says "Some of your saved work couldn’t be read." until the
player has changed a tilt or a note. If one bird's entry makes no sense, only that bird starts over. Text
that can't be read at all is copied to "feathers.unread" at the next save, or left in place if an earlier
version saved it. Damage that still reads as a journal, such as one tilt turned to another, isn't noticed.

Tabs share their work. Undo lasts until a reload, a change of bird, or another tab's change to the same
bird's feathers. A tab that has missed such a change ignores a press that would alter it, and shows it
instead. All birds are in one saved text, so if two tabs save within a few milliseconds, one change may
be lost.

## The picture

Whenever the page can be seen and drawn, it shows the open bird whole, whatever happened while it couldn't.
If the browser's graphics restart, the picture comes back by itself as soon as the browser can draw again,
and play is just as it was.

## The rules

1. A feather flashes when the pose matches its tilt or is one step away, and is otherwise black.
   That's so in every pose, and tilts never wrap around.
2. In a solution, touching feathers differ by at most two steps. The page lets you break this while
   you work, and marks the place.
3. The setter hides a count only if the visible ones still force every feather. So does "Hide the zeros".

The brief leaves some things open, and these are the choices made here:

- There are five poses, one for each tilt.
- Each feather is in three rows: one across, and two that slant. Rows across alone couldn't tell left
  from right.
- A count is hidden for one row in one pose. No feather is given at the start.
- "Force" means more than having one solution. The answer has to follow by single steps, each from one
  count, one row's counts in neighboring poses, or one touching feather.
- The shimmer keeps to whole poses too. A feather fades between lit and black for a moment after a turn.
- Birds may share an answer. The first 1,000 bees have 138 between them.
- The welcome shows the answer to the fiery-throated no. 2027.

## What's proved

`stet prove` proves these for every input. Most are about what the game works out. That the
page works from the right bird, pose and feathers, and shows the results, is only tested. Apart from the
search for a hint, nothing is proved never to hang or stop with an error.

**The throat**

- The flashing and touching rules are as stated above, and the head stops at either end.
- Each row runs from edge to edge without a gap, and each feather is in exactly one row of each
  direction. A feather touches just those that are next to it along its rows.
- At rest, a set feather is fully lit if it flashes, and otherwise black. An unset one glints if all of
  its options flash, and is dimmed if none does. That the fading comes to rest is only tested.
- Each frame has the fading of just as many feathers as the bird that it draws.

**The puzzle**

- Every puzzle has exactly one set of tilts that agrees with its visible counts and the touching rule.
  Single steps reach it, in whatever order they're taken.
- The setter checks this each time it hides a count. The check passes exactly when single steps still
  reach the answer.
- Each row's badge is given that row's count for the pose, or no number if that's hidden.
- A throat counts as finished exactly when every feather has that solution's tilt.

**Hiding the zeros**

- The bird keeps its throat and its answer, and all that's proved here of puzzles, warnings and hints
  still holds. Each zero is hidden only if it passes the setter's check.
- Every other count stays, and none is added.
- A zero stays only if single steps wouldn't reach the answer without it, even where that would still be
  the only solution. If they reach it with no zeros at all, none stays.
- A hidden count's badge is never met or broken. That it's drawn and read out like any other is only tested.

**Flashes and Black**

- Each undecided feather that they act on keeps exactly the options that flash, or are black, and is
  set exactly when one is left. No other feather changes. That they act on the outlined feather, or the
  picked row, is only tested.
- They never bring back a tilt that was ruled out, or leave a feather with none. They can't consult the
  answer, since they aren't given the puzzle.
- A row's tally says how many of its feathers are flashing, and how many are undecided.
- Any row that R picks has the outlined feather on it. That it steps through all three is only tested.

**Notes under a tilt**

- A move leaves each set feather's notes as they were, whether the tilt comes by hand, from Flashes or
  Black, or from a hint. Erasing a tilt leaves those notes. That Undo, Redo and a reload keep them is only
  tested.

**Warnings and the notebook**

- A count is judged broken exactly when too many of its row are flashing or too many are black, leaving
  out notes that may be half written. It's met exactly when, with all notes counted, none of its row is
  undecided and it isn't broken.
- The clashes that are found are exactly the touching pairs whose options are all over two steps apart,
  again leaving out notes that may be half written. Whose notes those are is only tested.
- There's no broken count and no clash while every feather's options include its true tilt.
- A full throat that isn't finished always has a broken count or a clash.
- "Must hold" has exactly the tilts that a rise or a fall between two seen, neighboring poses reveals,
  and each really is in that row.

**Hints**

- There's a hint exactly when the throat isn't finished, and a mistake comes before any other.
- A hint never blames a feather that's right, and never rules out a true tilt. A step rules out only
  what its one count, turn or neighbor does, given what the player has marked. That the page outlines
  the hint's feather is only tested.
- Taking a hint erases the mistake, or marks what follows from the step, and changes nothing else. A step
  may mark several feathers of its row, although its words speak only of the outlined one.
- Each hint that's taken brings the throat nearer to the answer, so hints alone finish any sheet.

**Saved work**

- Recording one bird's work leaves every other bird's as it was, and recording which bird is open changes
  no work. Keeping that record in the browser is only tested, and two tabs that save at the same instant
  can lose a move, even on different birds.
- "Start this one over" erases nothing until the player has answered yes. That nothing else blanks a
  throat is only tested.

## What's only tested

- That the setter always finds a puzzle, that it has all five tilts, and that it hides as many counts as
  it should. A plain search also confirms that some of the smaller puzzles have one solution.
- That a bird keeps its puzzle. The shape, the answer and the visible counts are pinned for 15 birds of
  each species.
- That saved work reads back, that a damaged entry costs no other, that the list of birds has all
  unfinished work, and that a tab which missed another's save doesn't erase it.
- That work which can't be read is reported until the next move.
- That an earlier version's save is carried over, and never brings back work that has since changed.
- That work outlasts a crash. test/crash.mjs kills a real Chromium, a second or more after the last
  move. A power cut hasn't been tried, and nor has a real phone.
- That a tab shows the open bird whole after it was hidden, or opened in the background after a crash.
- That the picture is back within two seconds of a restart of the graphics. test/graphics.mjs restarts a
  real Chromium's, which are drawn in software. A real graphics card hasn't been tried.
- What the question of starting over says, that it closes when another tab changes the feathers, and that
  a yes erases only the work that was shown.
- What choosing a tilt or a note does to a feather, and Undo.
- That scrolling, pinching and clicking never turn the head in play, and that a sideways drag does. The
  gestures are drawn at random, with touch emulated, and test/pinch.mjs sees that a pinch still zooms.
- What picks a row and what drops it, the 22 pixels, and that a row's marks are one move that tabs share.
- That the switch changes no tilt or note, leaves Undo, Redo and the picked row alone and puts a hint away,
  that it's saved and shared between tabs, and that it can be turned by touch and by keys. No real screen
  reader has been tried.
- Which of the possible steps a hint picks, and its wording.
- That the throat is in view with a hint, a warning, the tilts, Flashes, Black and the tally, and that the
  captions are clear of the vine, on five upright screens from 320 by 568 to 768 by 1024. A phone on its
  side has a desk's layout.
- That the page goes back to its top when a bird is chosen or started over, and not when the list is closed.
- Where the feathers and badges are placed, and all that the page shows and does. Tests in Chromium play
  by mouse, touch and keys, in two tabs and on a phone's screen, and read back the notebook, the messages
  and the canvas. They read the counts, tilts, notes and poses off the canvas by their pixels, which has
  been tried with DejaVu Sans and Liberation Sans as the system's font.

The bird itself was checked by eye, and so were the swatches, whose hues are also tested to be far apart.

## Limits

- At 568 by 320, a picked row pushes "Tilt 5" and "Hint" off the edge. At 320 by 180 the controls are hard
  to reach. At 800 by 500 the caption covers flower 1.
- A screen reader isn't told the open bird's name, or whether a count in the notebook is met or broken. The
  letter keys need a Latin layout.
- A slow second tap on "Mark it" lands on Notes.
- The question before starting over counts tilts, and not notes.
- On a page that's pinched larger, choosing a bird keeps the zoom.

## The code

| In site/src | What it has |
|-|-|
| rules/ | The puzzle, the setter and the hints, with no vars or views. Start at clues.stet and puzzle.stet. shape.stet and progress.stet are only for the proofs |
| scene/ | What the picture shows, where, how it moves and what a press on it is, as plain values |
| paint/ | The drawing on the canvas |
| game.stet, journal.stet | The state of play, and what's saved |
| app.stet and the rest | The views |

test/ has the scripts that drive the built site in a Chromium of their own.

Saved work and links name a bird by its number, so a change to the setter would give them a different
puzzle. rules/pinned.tests is there to notice that.

The page uses Stet's look, icons, dialog, toasts, shortcuts, data_table and undo. It leaves out
tooltips, since every button but the help's has words on it, and menus, since the list of birds needs a dialog's room.
It leaves out gestures too, whose slack for a click can't be set to 10 pixels, and whose drags may go any way.
