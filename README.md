# Feathers That Catch the Light

This page is a logic puzzle on a hummingbird's throat. You're told how many feathers flash along each
curved row as the bird turns its head, and you work out the tilt of every feather. The finished throat
shimmers as it follows your pointer.

## The puzzle's rules

1. Every feather has a tilt from 1 to 5, and the head has five poses, one for each tilt.
2. A feather flashes when the pose matches its tilt or is one step away, and is otherwise black. That's so
   in every pose, and tilts never wrap around.
3. Each feather is in three rows: one across, one rising and one falling. A row's count says how many of
   its feathers flash in the present pose.
4. In the solution, touching feathers differ by at most two steps.
5. No feather is given, and a row's count may be hidden in any pose, but the visible counts always *force*
   every feather. That means that the answer follows by single steps, each from one count, one row's
   counts in neighboring poses, or one touching feather.

There are five species, of 7 to 37 feathers, and as many numbered birds of each as you like.

## Running it

    stet run --watch    # serves it at http://127.0.0.1:8080
    stet test           # needs Node 22.15 or later, and Chromium. Add --scripts for those in test/
    stet prove          # proves the claims
    stet release        # writes the site to site/dist

To try a first bird, open <http://127.0.0.1:8080/?bird=bee&no=1> and press "Set your first throat". Call
its feathers A to G. The head is in pose 3, and A is outlined.

     A B
    C D E
     F G

1. The row of A and B has a count of 2, so both flash, and A is 2, 3 or 4. Press the F key, for Flashes, to
   note that.
2. Press Q to turn the head to pose 2. The row of A and C now has a count of 0, so A isn't 1, 2 or 3. Press
   the B key, for Black. Only 4 is left, so A is set to it.
3. The rest follow in the same way. To finish, press `Right 2 Down 1 Left 3 Left 5 Down 4 Right 2`, where
   the words are arrow keys. The page says "Every feather is in its place".

## Playing

**Turn the head** by picking a flower, by dragging sideways, or with Q and E. It keeps to whole poses, even
in the shimmer, and a feather fades between lit and black for a moment after a turn. The notebook writes
down the counts of the outlined feather's three rows as you see them. Its "Must hold" compares neighboring
poses: if a count rises from pose 2 to pose 3, the row must hold a 4.

**Tilt a feather** by picking it, or moving with the arrows, and then choosing 1 to 5. With Notes on (N),
that only notes a tilt that it might have. However a feather gets its tilt, Erase brings back the notes that
it had just before, and a second Erase takes those too. A throat is finished only when every feather is set.

**A feather's options** are its tilt, or else its notes, or else all five. In a pose it's *flashing* if all
of its options flash, *black* if none does, and otherwise *undecided*. An unset feather that's flashing
glints silver, and one that's black is dimmed to blue.

**Flashes (F) and Black (B)** keep just those of the outlined feather's options that flash, or are black, in
this pose, whether Notes is on or off. Several options become its notes, and a single one becomes its tilt.
They change only an undecided feather, and are disabled if there's none. Each press is one step for Undo.

**Pick a row** by its count, even a hidden one, which also outlines its first feather. R steps through the
outlined feather's across, rising and falling rows, and then none. A picked row has a loop round it, and a
tally beside the buttons, such as "Count 3: 1 flashing, 2 undecided". Flashes and Black then act on all of
its undecided feathers, even if that breaks a count, while the tilts and Erase still act on the outlined
one. The row stays picked through turns, marks, Undo and Redo, so long as the outlined feather is on it.
Picking a feather, an arrow key, Escape, Hint, finishing or changing bird drops it. It isn't saved, and each
tab has its own.

**Warnings** go by options, even in work that an earlier version saved. The page lets you break a rule, and
shows the place. A visible count is *broken* when too many of its row are flashing or too many are black, and
*met* when it isn't broken and none is undecided. Touching feathers *clash* when every option of one is over
two steps from every option of the other. While Notes is on, the outlined feather's notes may be half
written, so they break no count and make no clash. They still glint, are tallied and can meet a count, but
one that they would have broken looks open.

**Hint (H)** explains the next step, or points out a wrong feather. A step may mark several feathers of its
row, although its words speak only of the outlined one. A hint is put away when a mark changes, a feather or
a row is picked, or any tab switches the zeros.

**"Hide the zeros"**, in the list of birds, does without the free moves that a count of 0 gives, in every
pose. The zeros are tried a row at a time, with each row's poses in order, and each is hidden if the counts
that are left still force every feather. So the same ones stay, whatever you've marked. A hidden zero looks
and reads like any other hidden count, and neither "Must hold" nor a hint uses it. A bird has the same saved
work either way, and counts as finished once. Switching takes effect at once, isn't a step for Undo, and
leaves the list open and the play as it was.

**"Start this one over"**, in the same list, asks first and says how many feathers are set. Keeping the work
changes nothing, and starting over is one step for Undo.

**The address** names the bird, so you can send it to a friend. If it has `bird` or `no`, but they don't name
a bird, the page opens what it would with no link, and doesn't guess. It says "That link doesn’t name a
bird." until you dismiss that, or change a tilt or a note.

**A press on the picture** is a click on what was there if it stays within 10 pixels of where it began. A
click that hits nothing picks the nearest count whose middle is within 22 pixels. A press becomes a drag once
it's 10 pixels or more away, and further sideways than up or down. Until it's let go, the head then follows
it anywhere, and the page doesn't scroll. Any other stroke turns and picks nothing, so the page can be
scrolled over the picture. A pen counts as a finger. A second finger, anywhere on the page, makes a pinch:
nothing is turned or picked until every finger has lifted, though a turn that was already made stays. A
finished bird and the welcome follow any pointer, pressed or not.

**On an upright phone,** the throat, the warning line, the tilts, Flashes, Black and the tally are on one
screen. A hint takes the place of those buttons, and the page scrolls back to the throat when it begins or
ends. Choosing any bird in the list, even the open one, or agreeing to start over, brings the page back to
its top. Closing the list, or keeping the work, leaves it where it is.

**The picture** shows the open bird whole whenever the page can be seen and drawn. If the browser's graphics
restart, it comes back by itself as soon as it can, and play is just as it was.

## Saved work

Your work is kept in the browser, and the list of birds leads back to any that's unfinished. It outlasts a
crash, and comes back just after the page opens. If there's no room to save, play goes on, and the page says
that changes couldn't be saved.

"Hide the zeros" is one setting for all birds and tabs, and isn't in the address. It's saved apart from the
work, and outlasts a crash too. It's off at first, and if it can't be read.

Tabs share their work. Undo lasts until a reload, a change of bird, or another tab's change to the same
bird's feathers. Such a change also closes the question of starting over, and nothing is erased. A tab that
has missed such a change ignores a press that would alter it, and shows it instead.

Earlier versions of the page saved in another place. All of that is carried over once, and is then left as
it is and never used again, so it's what a rollback would show.

If any saved work can't be read, every visit says "Some of your saved work couldn’t be read." until you've
changed a tilt or a note. If one bird's entry makes no sense, only that bird starts over. Text that can't be
read at all is copied to "feathers.unread" at the next save, or left in place if an earlier version saved it.

## What's proved

`stet prove` proves these for every input. Most are about what the game works out. That the page works from
the right bird, pose and feathers, and shows the results, is only tested. Apart from the search for a hint,
nothing is proved never to hang or stop with an error.

**The throat**

- The flashing and touching rules are as stated above, and the head stops at either end.
- Each row runs from edge to edge without a gap, and each feather is in exactly one row of each direction. A
  feather touches just those that are next to it along its rows.
- At rest, a set feather is fully lit or black, and an unset one glints or is dimmed, as the rules say. Each
  frame has the fading of just as many feathers as its bird. That the fading comes to rest is only tested.

**The puzzle**

- Every puzzle has exactly one solution, and single steps reach it in whatever order they're taken. The setter
  checks this each time it hides a count, and the check passes exactly when single steps reach the answer.
- Each row's badge is given that row's count for the pose. A hidden count has no number, and is never met or
  broken.
- A throat counts as finished exactly when every feather has the solution's tilt.
- Hiding the zeros keeps the throat, the answer and every other count, and adds none, so all that's proved
  here still holds. A zero stays only if single steps wouldn't reach the answer without it, and none stays if
  they reach it with no zeros at all.

**Moves**

- Flashes and Black leave each undecided feather that they act on with exactly the options that fit, set it
  exactly when one is left, and change no other. They never bring back a tilt that was ruled out, or leave a
  feather with none. They aren't given the puzzle, so they can't consult the answer.
- A row's tally says how many of its feathers are flashing, and how many are undecided. Any row that R picks
  has the outlined feather on it.
- A move leaves each set feather's notes as they were, whether the tilt comes by hand, from Flashes or Black,
  or from a hint. Erasing a tilt leaves those notes. That Undo, Redo and a reload keep them is only tested.

**Warnings and the notebook**

- Counts are judged broken or met, and clashes are found, exactly as stated above. Whose notes may be half
  written is only tested.
- There's no broken count and no clash while every feather's options include its true tilt. A full throat that
  isn't finished always has one or the other.
- "Must hold" has exactly the tilts that a rise or a fall between two seen, neighboring poses reveals, and
  each really is in that row.

**Hints**

- There's a hint exactly when the throat isn't finished, and a mistake comes before any other.
- A hint never blames a feather that's right, and never rules out a true tilt. A step rules out only what its
  one count, turn or neighbor does, given what you've marked.
- Taking a hint erases the mistake, or marks what follows from the step, and changes nothing else. That brings
  the throat nearer to the answer, so hints alone finish any sheet.

**Saved work**

- Recording one bird's work leaves every other bird's as it was, and recording which bird is open changes no
  work. Keeping that record in the browser is only tested.
- "Start this one over" erases nothing until you've answered yes. That a yes erases only the work that was
  shown, and that nothing else blanks a throat, is only tested.

## What's only tested

- Tests check that the setter finds a puzzle, that it has all five tilts, and that it hides as many counts as
  it should. A plain search confirms that some of the smaller puzzles have one solution. The shape, the answer
  and the visible counts are pinned for 15 birds of each species.
- Page tests play by mouse, touch and keys, in two tabs, and on five upright screens from 320 by 568 to 768 by
  1024, where the captions have to be clear of the vine. They cover the example above, what each control acts
  on, Undo, which step a hint picks and its wording, the switch, and what's saved, shared or damaged. They draw
  gestures at random, and read the counts, tilts, notes and poses off the canvas by their pixels.
- The scripts in test/ kill a real Chromium a second or more after the last move, and look for the work, in a
  background tab too. They also see that the picture is back within two seconds of a restart of the graphics,
  and that a pinch still zooms.

The bird itself was checked by eye, and so were the swatches, whose hues are also tested to be far apart.

## Limits

- It's written in Stet, whose pages are experimental. It has been tried only in Chromium, with touch emulated
  and graphics drawn in software. No real phone, graphics card, screen reader or power cut has been tried. The
  tests' reading of digits has been tried with DejaVu Sans and Liberation Sans as the system's font.
- A phone on its side has a desk's layout. At 568 by 320, a picked row pushes "Tilt 5" and "Hint" off the edge.
  At 320 by 180 the controls are hard to reach. At 800 by 500 the caption covers flower 1.
- On a page that's pinched larger, choosing a bird keeps the zoom.
- A screen reader isn't told the open bird's name, or whether a count in the notebook is met or broken. The
  letter keys need a Latin layout.
- A slow second tap on "Mark it" lands on Notes.
- The question before starting over counts tilts, and not notes.
- Birds may share an answer, and the first 1,000 bees have 138 between them. The welcome shows the answer to
  the fiery-throated no. 2027.
- The zeros that stay needn't be the fewest possible, and one may stay although the bird would have just one
  solution without it.
- A crash may lose a move that's made in the last moment before it. On the next visit, older work or the welcome
  may show for an instant, and a move that's made in that instant is lost.
- All birds are in one saved text. If two tabs save within a few milliseconds, one change may be lost, even on
  different birds.
- Moves that are made later, in a tab that still runs an earlier version, aren't carried over. The earlier save
  and the new one share the browser's 5 MB, so one of over about 2,000 of the largest birds leaves no room to save.
- Damage that still reads as saved work, such as one tilt turned to another, isn't noticed.

## The code

| In site/src | What it has |
|-|-|
| rules/ | The puzzle, the setter, the moves and the hints, with no vars or views. Start at clues.stet and puzzle.stet. shape.stet and progress.stet are only for the proofs |
| scene/ | What the picture shows, where, how it moves and what a press on it is, as plain values |
| paint/ | The drawing on the canvas |
| game.stet, history.stet | The state of play, and the steps for Undo. To follow a move, start at `make` in game.stet |
| journal.stet, saved.stet, zero_switch.stet | What's saved, and how it's kept in the browser and shared between tabs |
| address.stet, arrival.stet | Which bird a visit opens, by a link or after a crash |
| stage.stet, pointer.stet, frames.stet | The canvas, presses on it, and the loop that draws it |
| app.stet, controls.stet, notebook.stet, picker.stet, showing.stet, help.stet | The other views, beginning with the whole page |
| keys.stet, starting_over.stet, scrolling.stet, words.stet | The keyboard, the question before starting over, scrolling to the top, and the sentences that the page makes up |
| support/ | The steps that the page's tests share |

Tests are filed by subject. Most are named for the file that they test, and these are named for a part of the
play: hints, marking, rows, zeros, tabs, picture, numbers (the canvas's digits), phone and background (a tab that
isn't seen). What another tab does to the switch, or to the question before starting over, is tested with
those. The scripts in test/ drive the built site in a Chromium of their own, and share test/support/.

Saved work and links name a bird by its number, so a change to the setter would give them a different puzzle.
rules/pinned.tests is there to notice that.

The page uses Stet's look, icons, dialog, toasts, shortcuts, data_table and undo. It leaves out tooltips, since
every button but the help's has words on it, and menus, since the list of birds needs a dialog's room. It leaves
out gestures too, whose slack for a click can't be set to 10 pixels, and whose drags may go any way.
