# Cutscenes Safe to Skip

A cutscene editor that checks that a player who skips ends up with the same doors, items, flags and
positions as one who watches. It's a web page with no server, written in Stet. Stet's pages are
experimental, and this one has been tried only in Chromium.

    stet run --watch    # serves it at http://127.0.0.1:8080 (needs Node 22.15 or later)
    stet test           # its tests, many of which need Chromium
    stet prove          # its proofs
    stet release        # writes the site to site/dist

## Using it

- **Watch** the example, and press **Skip now** at any moment. The report lists what that skip must
  still apply, and sets its ending beside the watched one.
- **Lay out a scene** on the tracks. A track's + adds a move, a line, a choice, a lasting change or
  a temporary one. Drag a clip to move it, or its end to stretch it. With Shift, all that starts at
  or after it moves too, on every branch, and each press of `{` or `}` is such a drag of 0.1s. To
  branch, set a clip to play only after one of a choice's answers.
- **Give an answer a need** in its choice's inspector. See [Needs](#needs).
- **Give a supply a limit** in its inspector. See [Limits](#limits).
- **Read the strips** above the tracks. There's one for each branch, with a block for each event
  boundary. Green ends as watching does. Amber has to stop and ask, because a choice has no default.
  *Bare cut* and *Replay all* show what two careless kinds of skip would lose or give twice. They
  are only comparisons, and the Skip button never uses them.
- **Export** the skip lists as JSON for a game, once no choice needs a default. A game looks in any
  branch that begins with the answers given so far. It takes the last skip point whose `from_ms`
  has come and whose `waiting_at` is the choice on screen, or is absent if there's none. That has
  the steps to `apply` and the temporary changes to `undo`. For a supply, take up to `take_up_to`,
  and then add `give`. If it has a limit, its step also has `at_most`, and the game then drops
  whatever the player has over that. Use the step's number, which can be less than the limit.
- **Play what's due before picking a skip point.** The game first plays every clip on the player's
  branch whose start has come, even at 0.0s, except those that wait for the choice on screen. (Those
  are the ones that start on that choice's own tick.) A skip point's steps leave out what has already
  started, so a key given at 0.0s would otherwise be lost.
- **Read a step's `set` and `place`.** `set: true` means that a key item is held, a flag set or a
  door open, and `set: false` that it isn't, however it was before. `place` is the square to put a
  character on. Its `column` and `row` both count from 0, from the left and from the back, so the
  page's H1 is column 7, row 0.
- **Pick an outcome,** if a skip point has `outcomes` in place of `ends_as` and `apply`. There's one
  for each way that the skip can go, in the strips' order. Before changing anything, the game tries
  the tests in each outcome's `when` on what the player has at the moment of the skip. A test has a
  thing's `id` and `name`. For a key item, flag or door, `is` says whether it must be held, set or
  open. For a supply, the count must be `at_least` one number, `less_than` another, or both. Exactly
  one outcome passes all its tests, and the game uses its `ends_as` and `apply`, with the point's
  `undo`. A file that would have more than 40,000 `apply` lists is refused.
- **End a scene that's watched** by the same file. The game's clock stops while a choice is on
  screen. Once a branch's `answers` are just those that the player has given, the scene ends when
  the clock reaches that branch's `ends_at_ms`. The game then undoes each kind of temporary change
  in its `undo_at_end`, which are named and ordered as in `undo`. A skip ends the scene at once, and
  needs only its own `undo`.
- **An `id` holds within one file.** A later export may give it to something else, as when a thing
  is deleted and another is added.

Scenes are saved in the browser, and can be exported and imported. Both kinds of file are named for
the scene's title, which is cut short there if need be, and is whole inside.

Every tab shows the same scene. Undo goes back at most 200 steps, and lasts until a reload or an
edit in another tab. So a deleted scene is gone for good after 200 more edits. Deleting a scene asks
first, and a yes is only for the scene that the question named. If another tab has renamed or
deleted that scene meanwhile, nothing is deleted.

If the browser's storage is full or blocked, a warning stays in sight until everything is saved, and
can't be dismissed. The page tries again at each edit. Meanwhile, exporting a scene keeps it. A tab
with that warning takes in other tabs' work only when it next tries to save, which ends its earlier
Undo steps. A scene that both have changed is then kept twice, and one that the other tab deleted
comes back.

Press ? for the keys. In a field too, Ctrl+Z and Ctrl+Shift+Z do just what the Undo and Redo buttons
do, and nothing if that button is disabled. So does the Undo in the browser's own menus.

If a saved scene is damaged, the others still open, in their order, or the examples do if there are
no others. If it was the open one, the first opens in its place. A notice offers its text as a
download, with a line for each such scene, until you discard it. Undo doesn't take back a discard.
Scenes that an earlier version of the page hid because of damage come back at the end of the list.

### Needs

An answer can have one need: a key item held or not, a flag set or not, a door open or closed, or at
least 1 to 9999 of a supply. A need takes nothing. It's judged when the choice is asked, from what
the player arrived with and all that has played since, and a clip that starts on the choice's own
tick hasn't played yet. An answer whose need isn't met is *locked*, and can't be chosen.
On the stage, a long answer wraps, with its lock and need, and a choice that's too tall scrolls.

- Every choice keeps an answer that needs nothing. An edit or a file that breaks this is refused, as
  is a need on a missing or unsuitable thing. Deleting a thing removes the needs on it.
- A skip takes the default, unless that would be locked by the time that watching reached it. Then
  it takes the *fallback*, which is the designer's pick from the answers that need nothing, or else
  the first of those. Where a skip stops to ask, answers are locked as they would be at that choice.
- Marks are worked out as if no answer were locked. A choice with no default is also marked if a
  clip on one of its branches changes a thing that's needed at a choice that starts after that clip.
- The preview, the report and the strips are for the player that the cast list describes. A branch
  that they can't take has a lock and the first need that they fail, or says that no player can take
  it. It can still be picked, edited and exported.

### Limits

A supply can have a limit, from 1 to 9999, and a blank means none. The cast list shows it beside the
starting amount, as in "2 of 3". A gift fills the supply up to its limit, and the rest is lost.

- Text that isn't a number, such as "15e", isn't a blank. The limit stays at the last number that
  was typed. If the field was erased on the way, it goes back to what it was before that entry.
- No player arrives with more than the limit, so marks, strips and outcomes count only the players
  within it. A clip may give more. An answer may need more, though no player can then take it.
- The starting amount can't be over the limit, so whichever is being edited stops at the other. A
  file is refused if a supply starts over its limit, a limit is outside the range, or something that
  isn't a supply has one.
- Where `at_most` drops something for the player being previewed, the report's list says so.

## The rules that it keeps

The page compiles a scene's clips to a *script*, which is one list of *cues* for all its branches. A
cue is the start or the end of a clip. A choice is *marked* when the page says that it needs a
default.

### Proved

These hold for any scene that the page accepts, any point in it, any answers and whatever the player
arrives with, within the supplies' limits:

1. **Skipping ends as watching does.** Items, flags, doors and positions are exactly those of
   someone who watched it all with the same choices. The answers that the player has given stand,
   and the rest are those of rule 12. ([skipping.stet](site/src/rules/skipping.stet))
2. **Nothing is granted again.** A skip gives no more of a supply than the rest of the scene would,
   and sets no key item, flag or door that the rest wouldn't. (skipping.stet)
3. **Temporary changes are undone.** A skip undoes each one that has begun and not ended, and no
   other, so none is in force afterward. (skipping.stet)
4. **A skip never guesses at a choice that matters.** If it doesn't stop to ask, it ends as watching
   does, however the choices with no default would have been answered. It stops only at a marked
   choice on its way. A choice with no default is marked just when its answer alone can change some
   player's ending, or one of its branches changes a thing that a later choice needs. Every answer
   counts for this, even one that's locked for every player.
   ([audit.stet](site/src/rules/audit.stet))
5. **The script is what the designer laid out.** On each branch, every lasting change, temporary
   change and choice of that branch's clips plays exactly once, on time and in order, and nothing
   else does. Each choice has the designer's needs, default and fallback, and each gift its supply's
   limit. ([compile.stet](site/src/rules/compile.stet), against
   [meaning.stet](site/src/rules/meaning.stet))
6. **Every branch is found.** However a player answers, one of the branches has just the clips that
   they see, and each branch is one that a player can take if nothing is locked. (compile.stet and
   [branches.stet](site/src/rules/branches.stet))
7. **A game that skips by the exported lists ends as watching does.** These parts of that are
   proved. ([files.stet](site/src/rules/files.stet) and
   [outcomes.stet](site/src/rules/outcomes.stet))
   - Whatever a player has, a skip point has exactly one list for them. It leaves each thing as the
     rest of the scene would, with the answers of rule 12.
   - A step for a supply with a limit has `at_most`. That no other step has one is only tested.
   - A skip point undoes just the kinds of temporary change that are in force. So does a branch's
     end, which comes a second after its last cue.
   - An export is refused just when a choice is marked or there are too many lists. Counting them is
     only tested.
8. **Changing what a clip is about never turns taking into giving,** or giving into taking. Give,
   Open and Set all count as giving. From one supply to another it keeps its amount, and from
   anything else to a supply the amount is 1. ([editing.stet](site/src/rules/editing.stet))
9. **A damaged scene hides no other.** Once the saved text has been cut into scenes, each one that
   can be read is kept, in its order, and the text of each other is set aside. Cutting it, and
   reading one scene, are only tested. ([saved.stet](site/src/rules/saved.stet))
10. **"Delete this scene" needs a yes,** to a question that gave the scene's title, and it removes
    only a scene with that title. That it's the right one, if two share a title, is only tested.
    ([app.stet](site/src/app.stet) and saved.stet)
11. **Shift-drag, `{` and `}` leave no later clip behind.** Every clip that starts at or after the
    chosen one moves just as far as it does, on every branch, and no earlier one moves. How far that
    is, and where they stop, is only tested. (editing.stet)
12. **A skip never takes an answer that would have been locked had the player watched.** At each
    choice still to come, it takes the default, or the fallback if that would be locked by then.
    With no default, it takes the answer that the player gave when it stopped to ask, unless that's
    locked, and otherwise the first that needs nothing. (audit.stet and
    [locks.stet](site/src/rules/locks.stet))
13. **No player finds every answer locked.** An answer is locked just when the player, having
    watched up to its choice, doesn't meet its need. (locks.stet and compile.stet)
14. **A branch has a lock just when the cast list's player can't take it.** If it says that no player
    can, none can. That it says so whenever none can, and which need it names, is only tested.
    ([players.stet](site/src/rules/players.stet))
15. **No player ever has more of a supply than its limit,** at any point of watching or after any
    skip, even a *Bare cut* or *Replay all*. A gift loses only what's over the limit, and the cast
    list's player starts within it. ([script.stet](site/src/rules/script.stet),
    [world.stet](site/src/rules/world.stet), audit.stet and compile.stet)
16. **An exported file's name is at most 238 bytes,** whatever the title, and ends in ".scene.json"
    or ".skips.json". What comes before that is only tested. That a browser writes such a name to
    disk was tried by hand. (files.stet)
17. **Merging two tabs' scenes loses no new work.** Each scene that's unlike all those they began
    with is kept. That a tab merges before it saves, which scenes it takes them to have begun with,
    and that it makes no needless copy, are only tested. (saved.stet)

### Where the proofs stop

- Apart from the yes in rule 10, they're about the functions in rules/, and not about what the page
  passes to them, draws or saves.
- They say nothing of a call that panics, as one would if a count overflowed. So an export that
  isn't refused can still fail, as one of about 500 MB or more does. See [REVIEWS.md](REVIEWS.md).
- A game has to do two things itself while a scene is watched: stop each gift at its supply's limit,
  and undo what's in `undo_at_end`. The preview's end undoes every temporary change by definition.
- Rule 7 is about one skip point, or one branch's end, before it's written as JSON. That a game finds
  the right one, by `answers`, `from_ms` and `waiting_at`, is only tested, and so is `ends_as`. The
  game must also keep track of each thing that an answer needs.

### Checked at run time

- A scene is compiled after each edit, and when it's imported or loaded, and is refused if it has a
  flaw or is too large.
- Each new script is checked to ask a choice once, and before all that depends on it, and to stop
  each gift at its supply's limit. The player being previewed is checked to start within the limits.
- An export panics rather than leave a character in mid-walk.

### Only tested

- That a sensible scene is accepted, that no branch is listed twice, and that a skip goes on once
  the player has answered its stops. Random scenes with needs, limits and up to six choices are
  compared with a plain model that reads the clips, in [model.tests](site/src/rules/model.tests).
- Where the boundaries are, and the exported file as a whole. A small game in
  [game.tests](site/src/rules/game.tests) plays the clips, skips by the file at every moment of
  every branch, and compares that with watching. It also watches each branch to the end that the
  file gives for its answers. The preview's playhead, and where it draws each character, are
  compared with it too.
- That outcomes come in the strips' order, that some player gets each one, and that each has one
  test for each thing that decides it. That's in game.tests too.
- Cutting damaged text into scenes, with any mix of six kinds of damage and with a wrong byte at
  every place, in [saved.tests](site/src/rules/saved.tests). Where the text is no longer JSON, the
  notice's count is a guess, since damaged scenes can run together.
- Undo and Redo by key in every field, in [undoing.tests](site/src/undoing.tests), and the warning
  after each kind of change, in [unsaved.tests](site/src/unsaved.tests). The Undo in the browser's
  menus was only tried by hand.
- The editing, a scene's greatest size, the saving, and all that the page draws, such as how much
  the report says is dropped. Page tests read the lists, the table, the strips and the stage back,
  and compare them with answers worked out by hand.

## Where the brief was silent

- A choice needs a default if changing that answer alone can change the ending for some player,
  whatever they arrive with. So a toll needs one even if the scene starts with no coins. A skip
  stops and asks at such a choice. At any other that has no default, it takes the first answer that
  needs nothing.
- The pick of a fallback is forgotten if that answer is deleted or given a need, and a file whose
  fallback isn't an answer that needs nothing is refused. Otherwise the pick is kept, even while the
  default has no need, but it's only used in place of a locked default.
- A later need marks a choice even if no branch has both the clip and the choice with that need.
- A player can arrive with any amount of a supply that has no limit, even more than the cast list's
  9999. So such a supply never makes a branch one that no player can take.
- A payment after a gift lowers `at_most`. With a limit of 15, giving 10 and then taking 5 leaves
  nobody more than 10. If a skip only takes, `at_most` is the limit.
- A skip point's outcomes cover every count up to a supply's limit, even one that nobody could have
  after the clips that have played.
- If an edit locks an answer that the player has given to a skip, the skip asks again.
- Watching stops at every choice, so it never takes a locked answer. Moving the playhead past a
  choice shows the branch that's picked, even if that's locked, and a skip from there keeps to it.
- The tests in a `when` are in the cast's order. A file that has outcomes isn't indented if it's
  over 50 MB without that, since a browser couldn't save the largest ones otherwise.
- A key item is one of a kind, so giving it twice leaves one. A supply is counted, so two clips that
  give it both count. Taking more than the player has leaves none.
- "Already granted" means earlier in this showing of the scene. Whether a scene may be shown twice
  is up to the game.
- All the branches share one clock. A clip can't start before its choice, and a choice takes its
  branches with it when it's moved or deleted. On one tick, clips end first, then choices are asked,
  and then the other clips start, in the order that they were added.
- A character whose moves overlap heads for the one that ends first. If two end together, the one
  that was added last counts.
- A different scene starts at 0.0s on its first branch, with nothing selected or skipped, however it
  comes onto the page. An edit to the open scene, or its Undo, leaves all that as it is.
- A scene can have 64 branches, 300 clips and 60 characters and props, and a clip starts within ten
  minutes. Everything is checked again after each edit, which takes a second or two at that
  size, and over ten if 63 choices are each inside the last. The skip lists of such a scene can
  come to 360 MB, and more if its names are long.

## The code

| In site/src | |
|-|-|
| rules/ | Plain types and functions, with the claims. Start at world, net, script and skipping. |
| rules/proofs/ | The lemmas behind the longer proofs. |
| state/ | The saved scenes and their history, the preview, and the selection. |
| views/ | What's drawn, with its styles and its page tests beside it. |
| *.tests | Page tests of what spans several views, such as saving, switching and deleting scenes. |

It uses Stet's look, data table, undo, dragging helper, file button, icons, dialog, menus, toasts,
tooltips and shortcuts. It leaves out these parts:

- extra/panes, since the stage has a fixed shape, and the panels change places on narrow screens.
- extra/zoomable, since the timeline zooms along one axis, and its text has to keep its size.
- extra/sortable's lists, since a clip has a time and not a place in an order.
- extra/tree_view, since each branch is a whole row on the timeline's axis.
- widgets/tabs, since the inspector follows the selection.
