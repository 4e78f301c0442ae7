# Cutscenes Safe to Skip

A cutscene editor that checks that a player who skips ends up with the same doors, items, flags and
positions as one who watches. It's a web page with no server, written in Stet. Stet's pages are
experimental, and this one has been tried only in Chromium.

    stet run --watch    # serves it at http://127.0.0.1:8080 (needs Node 22.15 or later)
    stet test           # its tests, many of which need Chromium
    stet prove          # its proofs
    stet release        # writes the site to site/dist

## Using it

- **Watch** the example, and press **Skip now** at any moment. The report lists what that skip must
  still apply, and sets its ending beside the watched one.
- **Lay out a scene** on the tracks. A track's + adds a move, a line, a choice, a lasting change or
  a temporary one. Drag a clip to move it, or its end to stretch it. To branch, set a clip to play
  only after one of a choice's answers.
- **Read the strips** above the tracks. There's one for each branch, with a block for each event
  boundary. Green ends as watching does. Amber has to stop and ask, because a choice has no default.
  *Bare cut* and *Replay all* show what two careless kinds of skip would lose or give twice. They
  are only comparisons, and the Skip button never uses them.
- **Export** the skip lists as JSON for a game, once no choice needs a default. Each skip point has
  the steps to `apply` and the temporary changes to `undo`. For a supply, take up to `take_up_to`,
  and then add `give`.

Scenes are saved in the browser, and can be exported and imported. Press ? for the keys.

## The rules that it keeps

The page compiles a scene's clips to a *script*, which is one list of cues for all its branches.
These are **proved**, mostly in [skipping.stet](site/src/rules/skipping.stet), for any script, any
point in it, any answers and any starting inventory:

1. **Skipping ends as watching does.** Items, flags, doors and positions are exactly those of
   someone who watched it all with the same choices. The answers that the player has given stand,
   and the rest come from the defaults.
2. **Nothing is granted again.** A skip's list gives no more of a supply than the cues that haven't
   played would give, and sets no key item, flag or door that they don't.
3. **Temporary changes are undone.** None is in force after a skip, or after the scene's end.

The proofs say nothing of a call that panics, as one would if a count overflowed.

These are **only tested**:

- Compiling clips to a script, deciding which cues a branch plays, which temporary changes are in
  force partway through, finding every branch, and marking the choices that need a default. Scenes
  made by random edits are compared with a plain model that reads the clips, in
  [model.tests](site/src/rules/model.tests). Two searches that the marking and the stop rely on are
  proved to miss nothing in the lists that they're given.
- The editing, the saving, the exported files, and all that the page draws. Page tests read the
  lists, the table, the strips and the stage back, and compare them with answers worked out by hand.

## Where the brief was silent

- A choice needs a default only if changing that answer alone can change the ending, given how the
  scene starts. Otherwise a skip takes its first answer. A skip never guesses at one that matters,
  but stops and asks.
- A key item is one of a kind, so giving it twice leaves one. A supply is counted, so two clips that
  give it both count. Taking more than the player has leaves none.
- "Already granted" means earlier in this showing of the scene. Whether a scene may be shown twice
  is up to the game.
- All the branches share one clock. A clip can't start before its choice, and a choice takes its
  branches with it when it's moved or deleted. On one tick, clips end first, then choices are asked,
  and then the other clips start, in the order that they were added.
- A scene can have 64 branches, 300 clips and 60 characters and props, and a clip starts within ten
  minutes. Everything is checked again after each edit, which takes about a second at those limits.

## The code

| In site/src | |
|-|-|
| rules/ | Plain types and functions, with the claims. Start at world, net, script and skipping. |
| state/ | The saved scenes and their history, the preview, and the selection. |
| views/ | What's drawn, with its styles and its page tests beside it. |

It uses Stet's look, data table, undo, dragging helper, file button, icons, dialog, menus, toasts,
tooltips and shortcuts. It leaves out these parts:

- extra/panes, since the stage has a fixed shape, and the panels change places on narrow screens.
- extra/zoomable, since the timeline zooms along one axis, and its text has to keep its size.
- extra/sortable's lists, since a clip has a time and not a place in an order.
- extra/tree_view, since each branch is a whole row on the timeline's axis.
- widgets/tabs, since the inspector follows the selection.
