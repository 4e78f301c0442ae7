# Cutscenes Safe to Skip

This cutscene editor checks that a player who skips ends up with the same doors, items, flags and
positions as one who watches, and exports what each skip must still do for a game to use.

It's a web page with no server, written in Stet. Stet's pages are experimental, and this one has
been tried only in Chromium. Run this command, with Node 22.15 or later, and open
http://127.0.0.1:8080.

    stet run --watch

## An example

1. The page opens on **The North Gate**. Press **Watch**, and answer **Bluff** when it asks.
2. Press **Skip now**. The skip stops to ask "What do you offer Moth?", since that choice changes
   the ending and has no default. Answer **A favor**. Wren lands at the open gate with the Brass
   key, and the report says "Same as watching".
3. Press **1 choice needs a default**, at the top. The inspector shows what's at stake, such as
   "Coins: 12 or 4". Set **A skip answers** to **A favor**, and the top of the page says "Safe to
   skip at any moment".
4. Choose **Export**, and then **Skip lists, for your game**. You get the-north-gate.skips.json.

Here is its skip point for 12.0s on that branch, on fewer lines than the file uses. The key and the
map have been given by then, so they aren't given again.

```json
{
  "from_ms": 12000,
  "ends_as": [{"id": 22, "name": "Bluff"}, {"id": 23, "name": "A favor"}],
  "apply": [
    {"id": 1, "name": "Wren", "place": {"column": 7, "row": 0}},
    {"id": 2, "name": "Brann", "place": {"column": 9, "row": 0}},
    {"id": 4, "name": "North gate", "set": true},
    {"id": 10, "name": "Owes Moth", "set": true}
  ],
  "undo": ["controls"]
}
```

## For a designer

Press ? for the keys.

### Clips and branches

A track's + adds a *clip*, which is a move, a line, a choice, a lasting change or a temporary one.
Drag a clip to move it, or its end to stretch it. With Shift, all that starts at or after it moves
too, on every branch, and each press of `{` or `}` is such a drag of 0.1s.

To make a branch, set a clip to play only after one of a choice's answers. It can't start before
that choice, and a choice takes its branches with it when it's moved or deleted.

- All the branches share one clock, which ticks every 0.1s. On one tick, clips end first, then
  choices are asked, and then the other clips start, in the order that they were added.
- A character whose moves overlap heads for the one that ends first. If two end together, the one
  that was added last counts.
- If you change what a lasting change is about, giving stays giving and taking stays taking. Give,
  Open and Set all count as giving. The amount is kept from one supply to another, and is 1 when
  anything else becomes a supply.

### Items and their limits

A key item is one of a kind, so giving it twice leaves one. A supply is counted, so two gifts both
count, and taking more than the player has leaves none.

In its inspector, a supply can have a limit from 1 to 9999, and a blank means none. The cast list
shows it beside the starting amount, as in "2 of 3". A clip may give more, but a gift only fills the
supply up to its limit, and the rest is lost.

- The starting amount can't be over the limit, so whichever is being edited stops at the other. A
  file is refused if it breaks that, or has a limit that's out of range or isn't on a supply.
- Text that isn't a number, such as "15e", isn't a blank. The limit stays at the last number that
  was typed. If the field was erased on the way, it goes back to what it was before that entry.
- No player arrives with more than a limit, so the checks and the export count only the players
  within it. With no limit, a player can arrive with any amount, even over 9999.

### Answers that need something

In its choice's inspector, an answer can get one *need*: a key item held or not, a flag set or not,
a door open or closed, or at least 1 to 9999 of a supply. A need takes nothing. It's judged when the
choice is asked, from what the player arrived with and all that has played since, so a clip that
starts on the choice's own tick doesn't count.

An answer whose need isn't met is *locked*, and can't be chosen. On the stage, a long answer wraps,
with its lock and need, and a choice that's too tall scrolls.

- Every choice keeps an answer that needs nothing. An edit or a file that breaks this is refused, as
  is a need on a missing or unsuitable thing. Deleting a thing removes the needs on it.
- An answer may need more than a supply's limit, though no player can then take it. A supply with no
  limit never puts an answer out of every player's reach.

### How a skip answers

The player's own answers stand. At each choice to come, a skip judges locks as they would be once
watching had got there.

1. **If the choice has a default,** the skip takes it. If that would be locked, it takes the
   *fallback*, which is your pick from the answers that need nothing, or else the first of those.
2. **If the choice is marked,** the skip stops and asks. It asks again if an edit locks the answer
   that it was given.
3. **Otherwise** the skip takes the first answer that needs nothing.

A choice with no default is *marked* as needing one in either of two cases. Every answer counts for
this, even one that's locked for every player.

- Changing that answer alone can change the ending for some player, whatever they arrive with. So a
  toll is marked even if the scene starts with no coins.
- A clip on one of its branches changes a thing that's needed at a choice that starts after that
  clip, even if no branch has both.

Your pick of a fallback is forgotten if that answer is deleted or given a need. Otherwise it's kept,
even while the default has no need, but is only used in place of a locked default. A file is refused
if a fallback isn't an answer that needs nothing.

### The preview, the report and the strips

All three are for the player that the cast list describes.

- **The preview** stops at every choice, so watching never takes a locked answer. Moving the
  playhead past a choice shows the branch that's picked, even if that's locked, and a skip from
  there keeps to it.
- **The report** lists what a skip at the playhead must still apply, including anything that it
  drops over a limit, and sets the skip's ending beside the watched one.
- **The strips** are above the tracks. There's one for each branch, with a block for each event
  boundary. Green ends as watching does, and amber has to stop and ask. A branch that this player
  can't take has a lock and the first need that they fail, or says that no player can take it. It
  can still be picked, edited and exported.

*Bare cut* and *Replay all* show what two careless kinds of skip would lose or give twice. The Skip
button never uses them.

### Scenes and Undo

Every tab shows the same scene. A different scene starts at 0.0s on its first branch, with nothing
selected or skipped, however it comes onto the page. An edit to the open scene, or its Undo, leaves
all that as it is.

Undo goes back at most 200 steps, and lasts until a reload or an edit in another tab. In a field
too, Ctrl+Z and Ctrl+Shift+Z do just what the Undo and Redo buttons do, and nothing if that button
is disabled. So does the Undo in the browser's own menus.

Deleting a scene asks first, since it's gone for good once Undo can't reach it. A yes is only for
the scene that the question named, so if another tab has renamed or deleted that scene meanwhile,
nothing is deleted.

### Saving and files

Scenes are saved in the browser. If its storage is full or blocked, a warning stays in sight until
everything is saved, and can't be dismissed. The page tries again at each edit, and meanwhile,
exporting a scene keeps it. A tab with that warning takes in other tabs' work only when it next
tries to save, which ends its earlier Undo steps. A scene that both have changed is then kept twice,
and one that the other tab deleted comes back.

If a saved scene is damaged, the others still open, in their order, or the examples do if there are
no others. If it was the open one, the first opens in its place. A notice offers its text as a
download, with a line for each such scene, until you discard it. Undo doesn't take back a discard.
Scenes that an earlier version of the page hid because of damage come back at the end of the list.

A scene can be exported and imported, and its skip lists can be exported once no choice is marked.
Both kinds of file are named for its title, which is whole inside. A name is cut to 238 bytes if
need be, and ends in ".scene.json" or ".skips.json".

### Sizes and known limits

A scene can have 64 branches, 300 clips and 60 characters and props, and a clip starts within ten
minutes. Everything is checked again after each edit, which takes a second or two at that size, and
over ten if 63 choices are each inside the last. The skip lists of such a scene can come to 360 MB,
and more if its names are long. An export that would have more than 40,000 `apply` lists is refused.

Two bugs are known. An export of about 500 MB or more can fail, sometimes with no message, and a
dragged clip is left behind if the timeline scrolls.

## For a game's programmer

### The file

The file has the title in `scene`, and a list of `branches`, each with its `answers` and
`skip_points`. A field that doesn't apply is left out.
[skip_format.stet](site/src/rules/skip_format.stet) lays out every field.

Each thing, choice or answer has a `name`, and an `id` that holds within one file. A later export
may give that id to something else, as when a thing is deleted and another is added. `undo` and
`undo_at_end` name kinds of temporary change, in the order `controls`, `camera`, `bars` and
`lights`. A file that has outcomes isn't indented if it's over 50 MB without that, since a browser
couldn't save the largest ones otherwise.

### While the scene plays

The game's clock stops while a choice is on screen. The game has to stop each gift at its supply's
limit, and keep track of each thing that an answer needs. Whether a scene may be shown twice is up
to the game.

### When the player skips

1. **Play every clip whose start has come** on the player's branch, even at 0.0s, except those that
   wait for the choice on screen, which start on that choice's own tick. A skip point leaves out
   what has already started, so a key given at 0.0s would otherwise be lost.
2. **Find the skip point.** Look in any branch whose `answers` begin with those given so far. Take
   the last skip point whose `from_ms` has come, and whose `waiting_at` is the choice on screen, or
   is absent if there's none.
3. **Pick an outcome,** if the point has `outcomes` in place of `ends_as` and `apply`. Before
   changing anything, try each one's `when` on what the player has now. Exactly one passes all its
   tests, and has the `ends_as` and `apply` to use.
   - For a key item, flag or door, `is` says whether it must be held, set or open. For a supply, the
     count must be `at_least` one number, `less_than` another, or both.
   - There's an outcome for each way that the skip can go, in the strips' order, and its tests are
     in the cast's order. The outcomes cover every count up to a supply's limit, even one that
     nobody could have after the clips that have played.
4. **Run the steps in `apply`.** They finish the branch whose answers are in `ends_as`.
   - For a supply, take up to `take_up_to`, and then add `give`. If it has a limit, the step also
     has `at_most`, and you then drop whatever is over that. Use the step's number, since a payment
     after a gift lowers it. With a limit of 15, giving 10 and then taking 5 makes it 10, and if a
     skip only takes, it's the limit.
   - `set: true` means that a key item is held, a flag set or a door open, and `set: false` that it
     isn't, however it was before.
   - `place` is the square to put a character on. Its `column` and `row` both count from 0, from the
     left and from the back, so the page's H1 is column 7, row 0.
5. **Undo what's in the point's `undo`,** and nothing else, and end the scene at once.

### When the player watches to the end

Once a branch's `answers` are just those that the player has given, end the scene when the clock
reaches its `ends_at_ms`. Then undo what's in its `undo_at_end`.

## What is proved, and what is only tested

The proofs hold for any scene that the page accepts, any point in it, any answers, and whatever the
player arrives with, within the supplies' limits. The files named here, apart from app.stet, are in
[site/src/rules](site/src/rules).

### The three promises

All three are proved in skipping.stet.

1. **Skipping ends as watching does.** Items, flags, doors and positions are exactly those of
   someone who watched it all with the same choices.
2. **Nothing is granted again.** A skip gives no more of a supply than the rest of the scene would,
   and sets no key item, flag or door that the rest wouldn't. That's within one showing.
3. **Temporary changes are undone.** A skip undoes each one that has begun and not ended, and no
   other, so none is in force afterward.

### Proved about choices and supplies

- **A skip never takes an answer that would have been locked.** It takes each default or fallback
  [as above](#how-a-skip-answers). With no default, it takes the answer that it was given, unless
  that's locked, or else the first that needs nothing. (audit.stet and locks.stet)
- **A skip never guesses at a choice that matters.** If it doesn't stop, it ends as watching does,
  however the choices with no default would have been answered. It stops only at a marked choice on
  its way, and a choice is marked in just the two cases above. That it stops at each one, and goes
  on once that's answered, is only tested. (audit.stet)
- **No player finds every answer locked,** and an answer is locked just when its need isn't met.
  (locks.stet and compile.stet)
- **A branch has a lock just when the cast list's player can't take it.** If it says that no player
  can, none can. That it says so whenever none can, and which need it names, is only tested.
  (players.stet)
- **No player ever has more of a supply than its limit,** while watching or after any skip, even a
  *Bare cut* or *Replay all*. A gift loses only what's over the limit, and the cast list's player
  starts within it. (script.stet, world.stet, audit.stet and compile.stet)
- **What's checked is what the designer laid out.** On each branch, every lasting change, temporary
  change and choice plays exactly once, on time and in order, and nothing else does. Each choice has
  the designer's needs, default and fallback, and each gift its supply's limit. (compile.stet,
  against meaning.stet)
- **Every branch is found.** However a player answers, one of the branches has just the clips that
  they see, and each branch is one that a player can take if nothing is locked. That none is listed
  twice is only tested. (compile.stet and branches.stet)

### Proved about the skip lists

These are about one skip point, or one branch's end, before it's written as JSON. (skip_file.stet
and outcomes.stet, against skip_meaning.stet)

- Whatever a player has, a skip point has exactly one `apply` list for them. It leaves each thing as
  the rest of the scene would, with the answers that their skip should take.
- A step for a supply with a limit has `at_most`. That no other step has one is only tested.
- A skip point undoes just the kinds of temporary change that are in force. So does a branch's end,
  which comes a second after its last clip ends.
- An export is refused just when a choice is marked or there are too many lists. Counting them is
  only tested.

### Proved about editing and saving

- **Changing what a lasting change is about** keeps its direction, and gives it the right amount.
  (editing.stet)
- **Shift-drag, `{` and `}` leave no later clip behind,** and move no earlier one. All go equally
  far, but how far, and where they stop, is only tested. (editing.stet)
- **Deleting a scene needs a yes** to a question that gave its title, and removes only a scene with
  that title. That it's the right one, if two share a title, is only tested. (app.stet and
  saved.stet)
- **A damaged scene hides no other.** Once the saved text has been cut into scenes, each one that
  can be read is kept, in its order, and the text of each other is set aside. Cutting it, and
  reading one scene, are only tested. (saved.stet)
- **Merging two tabs' scenes loses no new work.** Each scene that's unlike all those they began with
  is kept. That a tab merges before it saves, which scenes it takes them to have begun with, and
  that it makes no needless copy, are only tested. (saved.stet)
- **A file's name fits its 238 bytes, and has the right ending.** The rest is only tested.
  (file_names.stet)

### Where the proofs stop

Apart from the yes before a deletion, the proofs are about the functions in rules/, and not about
what the page passes to them, draws or saves. The preview's end undoes every temporary change by
definition.

They also say nothing of a call that panics, as one would if a count overflowed, so an export that
isn't refused can still fail. These rules are checked as the page runs:

- A scene is compiled after each edit, and when it's imported or loaded, and is refused if it has a
  flaw or is too large.
- Each compiled scene is checked to ask a choice once, and before all that depends on it, and to
  stop each gift at its supply's limit. The previewed player is checked to start within the limits.
- An export panics rather than leave a character in mid-walk.

### Only tested

- **That a sensible scene is accepted** is tested on random scenes with needs, limits and up to six
  choices, which model.tests compares with a plain model.
- **The boundaries and the exported file as a whole** are tested by a small game in game.tests. It
  plays the clips, finds the skip point and its `ends_as` at every moment of every branch, and
  compares that skip with watching. It also watches each branch to the end that the file gives. The
  preview's playhead, and where it draws each character, are compared with that game too.
- **The outcomes' order** is tested there as well, as is that some player gets each one, and that
  each has one test for each thing that decides it.
- **Damaged text** is tested in saved.tests, with any mix of six kinds of damage and with a wrong
  byte at every place. Where the text is no longer JSON, the notice's count is a guess, since
  damaged scenes can run together.
- **The page** has tests of the example above, the editing, a scene's greatest size, the saving, the
  warning after each kind of change, and Undo and Redo by key in every field. They read the lists,
  the table, the strips and the stage back, and compare them with answers worked out by hand.

Two things were only tried by hand: the Undo in the browser's menus, and that a browser writes the
longest file name to disk.

## The code

    stet test       # runs the tests, many of which need Chromium
    stet prove      # proves the claims
    stet release    # writes the site to site/dist

The page compiles a scene's clips to a *script*, which is one list of *cues* for all its branches. A
cue is the start or the end of a clip.

| In site/src | What's there |
|-|-|
| rules/ | Plain types and functions, with the claims. Start at world, net, script and skipping. |
| rules/proofs/ | The lemmas behind the longer proofs. |
| state/ | The open scene, its history, the saving, the preview and the selection. |
| views/ | What's drawn, with its styles and its page tests beside it. |
| *.tests | Page tests of what spans several views, such as Undo, failed saves and damaged text. |

Tests build their scenes with rules/building.tests and rules/*_scenes.tests, and use the page
through views/acting.tests and views/reading.tests. The spec functions, model.tests and game.tests
repeat some of the code on purpose, so as to check it, and mustn't be merged with it.

The page uses Stet's look, data table, undo, dragging helper, file button, icons, dialog, menus,
toasts, tooltips and shortcuts. It leaves out these parts:

- extra/panes, since the stage has a fixed shape, and the panels change places on narrow screens.
- extra/zoomable, since the timeline zooms along one axis, and its text has to keep its size.
- extra/sortable's lists, since a clip has a time and not a place in an order.
- extra/tree_view, since each branch is a whole row on the timeline's axis.
- widgets/tabs, since the inspector follows the selection.
