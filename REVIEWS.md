# Reviews

Two of the bugs below are still open: the dragged clip that's left behind, and the export that fails
at about 500 MB. The others are fixed. On the questions for the owner, the page stays as it is, and
README.md now explains ids, `set`, `place` and clips at 0.0s.

## 2027-01-09, a second look, at the keys, the pointer and the preview

No wrong skip, mark or lock was found. The four bugs are in Undo, in dragging, and in exporting under
a long title. All were seen in headless Chromium, on the site from `stet build`. The code is as it
was for the review below, whose bugs weren't tried again.

### Bugs, worst first

**1. Ctrl+Z in a field can write a value that nobody typed, or change something else.** In each
input, to *retype* a field is to click it, press Ctrl+A and Backspace, and type. Each begins in The
North Gate as it comes.

| Input | Right | Seen |
|-|-|-|
| Pick "Take 5 Coins", and retype its amount as 8. Press the Undo button, click the amount, and press Ctrl+Z. | It stays 5, since there's nothing left to undo. | The clip takes **55** Coins, and Redo is gone. |
| The same with Coins' starting amount, retyped as 5. | It stays 12. | The player starts with **1212**, and Redo is gone. |
| Retype the title as "Act one". Open The Queen's Vault, press + to add a line, and press Ctrl+Z. | The new line goes. | The line stays, and this scene is renamed **"The Queen's VaultThe North Gate"**. |
| Retype the title as "Act one", add a line, and press Ctrl+Z. | The new line goes. | The line stays, and the title goes back to "The North Gate". |

The help lists Ctrl+Z as Undo, and an undo should only bring back what was there before. Adding a
line or a choice puts the focus in a field, so the last two take no extra click. Each wrong value is
saved with no warning. The Undo button takes it back, if the designer notices.

**2. Undo stops after 200 steps, so a deleted scene can be lost sooner than the page promises.**

- Input: delete The Queen's Vault. Make 200 edits to The North Gate, in the same tab, with no reload.
  I switched its backdrop back and forth. Then undo all that can be undone.
- Right: the scene comes back, or the page names this limit. It says "Undo can bring it back, but only
  until a reload or an edit in another tab", and README.md says that Undo lasts that long.
- Seen: Undo is disabled after 200 steps, and the scene is gone for good. After 199 edits it came back.

**3. A dragged clip is left behind when the timeline scrolls.**

- Input: in The North Gate, in a window 1440 pixels wide, zoom in twice. Drag "Take 5 Coins" a little
  to the right. With the button still down, scroll the timeline sideways by the wheel until the
  pointer is at 9.8s, and let go.
- Right: the clip stays under the pointer, and lands at about 9.8s.
- Seen: it slid away with the timeline, and landed at 5.8s. Holding a clip at the timeline's edge
  doesn't scroll it either.

**4. A scene with a very long title can't be exported.**

- Input: make the title 80 Chinese characters, or "north gate " 24 times, and export the scene.
- Right: a file with a shorter name, or a refusal that says why. A title has no limit.
- Seen: no file arrives, and the page says nothing. With the Chinese title I tried the skip lists
  too, and they fail alike. 70 characters work. A browser with a window might offer another name.

### For the owner to decide

- **A choice can be refused far below 64 branches.** Import a scene with three choices on every
  branch, of 3, 3 and 4 answers, which makes 36 branches. The Choices track's + then says that a scene
  can have at most 64, since a new choice starts out on every branch. Under one answer it would make
  only 45 or 48, but it can't be added there.
- **A deleted thing's id goes to the next new one.** In The North Gate, delete Brass key and add a
  story flag. The flag has id 5, which was the key's. A game that knows things by the exported `id`
  would take one for the other. Should ids last from one export to the next?
- **README.md doesn't explain a step's `set` or `place`.** `place` counts from 0, so the page's H1 is
  column 7, row 0. A game's programmer has to guess that.
- **A misspelled field in an imported file isn't refused.** A scene with `only_afer` in place of a
  clip's `only_after` opens with no message.
- **`[`, `]` and `}` do nothing while Alt or Option is down,** which is how a German Mac types them.
  I sent those key events, and had no such keyboard.
- **A large inventory hides the stage.** With 50 more things held or set, their labels cover the
  characters, and the last ones are cut off.

### What was tried, and held

- 1,856 skips from random boundaries of 232 random scenes, made by the page's own buttons, with 511
  stops answered. A separate model agreed on the stage before and after, the locked answers, the
  report's list, and its table with *Bare cut* and *Replay all*. It also agreed on 115 of those
  scenes watched to the end in real time.
- Deleting or undoing in mid-drag, a drag by the right button, and a drag and a swipe by touch.
  Japanese typed through an input method. Shortcuts with nothing focused, and on a Russian layout.
- Storage blocked, a tab closed straight after an edit, and the site in a folder over plain HTTP.
- 50 files imported at once. Files with ids that were huge, zero or negative, a repeated field, half a
  surrogate pair, a NUL, or Latin-1 text.
- 75 saved scenes of 298 clips loaded in under a second, and took 0.15 seconds for each key typed.
  With one of them damaged, editing, discarding and reloading all worked.

## 2027-01-09, after supplies got limits

No wrong skip, mark, lock or exported list was found. The three bugs are in saving, in exporting
the largest scenes, and in drawing. All were seen in Chromium, on the site from `stet build`.

### Bugs, worst first

**1. Once the "couldn't be saved" notice is dismissed, later work is lost with no warning.**

- Input: edit the title, so that the scenes are saved, and then fill the site's storage. I padded
  `localStorage` under another key. About 150 copies of a 300-clip scene also fill it. Add a line,
  and press Dismiss on "Your changes couldn't be saved on this device." Add two more lines. Choose
  New scene, name it "New work", add a line, wait a minute, add another, and reload.
- Right: the page shows that this work isn't being saved. README.md and the help both say that
  scenes are kept in the browser, and the one notice was about an earlier edit.
- Seen: every edit after Dismiss seemed to work, and the page looked just as it does when it's
  saving. After the reload, "New work" and all the added lines were gone.

**2. A scene within every limit can fail to export, with a crash or with no message.**

- Input: 60 supplies, each starting at 3 with a limit of 99. Six choices on every branch, at 0.1s to
  0.6s, each with two answers, a default and no needs. 234 lines of 0.7s, one a second from 10.0s.
  "Give 2" of each supply, 0.1s apart from 550.0s. That's 300 clips, 64 branches and fewer than
  40,000 lists, and no choice is marked. Name the supplies as below, and export the skip lists.
- Right: a file, or a refusal that says why. README.md said that the lists can be exported just when
  no choice is marked and there aren't too many, and that such a scene comes to 250 MB.
- Seen, after 10 to 20 seconds, with N from 0 to 59:

  | Each supply's name | Result |
  |-|-|
  | "Supply N" | A file of 360 MB. |
  | "Большое зелье восстановления здоровья и маны N" | The page makes 511 MB, no file arrives, and the page says nothing. |
  | "Greater Potion of Restoration, brewed by the witch of the northern marsh (quest reward, not for sale) N" | "Something went wrong.", and no file. |

  With 63 choices each inside the last, and Russian names and answers of 30 to 40 letters, it also
  crashed, with "RangeError: Invalid string length".

**3. A long answer runs off the stage.** This one is only about looks.

- Input: in The North Gate, in a window 1440 pixels wide, change "Bluff" to "I am the royal
  inspector of gates, and I have ridden all night from the capital to see this one. Stand aside!"
- Right: the whole answer can be read where the player picks it.
- Seen: it stays on one line, and the stage cuts off its end. A locked answer of 93 letters lost its
  start, and the end of its need. At a phone's width, its lock and need couldn't be seen at all.

### For the owner to decide

- **A change at 0.0s is in no skip list.** Add a key item, and give it at 0.0s, which is where the
  playhead starts. The exported file never names it, since a skip point takes the clips that start
  at its `from_ms` as played. A game that handles Skip before its first frame's clips would lose the
  key. README.md doesn't tell a game to play those first. Should it?
- **An outcome can lead to a branch that no player can take.** In The North Gate, start with 8 Coins
  of 8, take 1 at 1.0s, and make "Eight coins" a default that needs 8. Its strip says that no player
  can take it, yet the point that waits at 10800 ms has an outcome for it. README.md allows this.
  No player gets a wrong ending, but such outcomes count toward the 40,000 lists.
- **Any edit in a second tab makes a deletion final.** Delete a scene, change another scene's
  backdrop in a second tab, and Undo is gone. The question before deleting does warn of this.

### What was tried, and held

- 385 random scenes with limits, needs, nested choices and many ties were imported into the built
  page, and compared with a separate model on the number of marks and on each strip's lock. 311
  could be exported, and 236,000 skips by their files matched the model's endings, `ends_as` and
  `undo`. So did the report's counts, and the stage's, for a skip at 0.0s.
- 2,160 random clicks, keys and drags gave no panic. Undoing them all, redoing them all and
  reloading each gave the right scenes.
- Odd numbers typed key by key in the limit, the starting amount and the times. Shortcuts in dialogs,
  menus and selects. A refused edit.
- Importing the same file twice, and files that were empty, cut short, deeply nested, in UTF-16, with
  a byte order mark, or with each kind of bad limit. Saved text cut short, or over its limit.
- Two tabs, with one frozen, or left and then reached by Back. With 63 nested choices, an edit took
  up to 5 seconds.
