# Reviews

## 2027-01-09, after supplies got limits

No wrong skip, mark, lock or exported list was found. The three bugs are in saving, in exporting
the largest scenes, and in drawing. All were seen in Chromium, on the site from `stet build`.

### Bugs, worst first

**1. Once the "couldn't be saved" notice is dismissed, later work is lost with no warning.**

- Input: edit the title, so that the scenes are saved, and then fill the site's storage. I padded
  `localStorage` under another key. About 150 copies of a 300-clip scene also fill it. Add a line,
  and press Dismiss on "Your changes couldn't be saved on this device." Add two more lines. Choose
  New scene, name it "New work", add a line, wait a minute, add another, and reload.
- Right: the page shows that this work isn't being saved. README.md and the help both say that
  scenes are kept in the browser, and the one notice was about an earlier edit.
- Seen: every edit after Dismiss seemed to work, and the page looked just as it does when it's
  saving. After the reload, "New work" and all the added lines were gone.

**2. A scene within every limit can fail to export, with a crash or with no message.**

- Input: 60 supplies, each starting at 3 with a limit of 99. Six choices on every branch, at 0.1s to
  0.6s, each with two answers, a default and no needs. 234 lines of 0.7s, one a second from 10.0s.
  "Give 2" of each supply, 0.1s apart from 550.0s. That's 300 clips, 64 branches and fewer than
  40,000 lists, and no choice is marked. Name the supplies as below, and export the skip lists.
- Right: a file, or a refusal that says why. README.md said that the lists can be exported just when
  no choice is marked and there aren't too many, and that such a scene comes to 250 MB.
- Seen, after 10 to 20 seconds, with N from 0 to 59:

  | Each supply's name | Result |
  |-|-|
  | "Supply N" | A file of 360 MB. |
  | "Большое зелье восстановления здоровья и маны N" | The page makes 511 MB, no file arrives, and the page says nothing. |
  | "Greater Potion of Restoration, brewed by the witch of the northern marsh (quest reward, not for sale) N" | "Something went wrong.", and no file. |

  With 63 choices each inside the last, and Russian names and answers of 30 to 40 letters, it also
  crashed, with "RangeError: Invalid string length".

**3. A long answer runs off the stage.** This one is only about looks.

- Input: in The North Gate, in a window 1440 pixels wide, change "Bluff" to "I am the royal
  inspector of gates, and I have ridden all night from the capital to see this one. Stand aside!"
- Right: the whole answer can be read where the player picks it.
- Seen: it stays on one line, and the stage cuts off its end. A locked answer of 93 letters lost its
  start, and the end of its need. At a phone's width, its lock and need couldn't be seen at all.

### For the owner to decide

- **A change at 0.0s is in no skip list.** Add a key item, and give it at 0.0s, which is where the
  playhead starts. The exported file never names it, since a skip point takes the clips that start
  at its `from_ms` as played. A game that handles Skip before its first frame's clips would lose the
  key. README.md doesn't tell a game to play those first. Should it?
- **An outcome can lead to a branch that no player can take.** In The North Gate, start with 8 Coins
  of 8, take 1 at 1.0s, and make "Eight coins" a default that needs 8. Its strip says that no player
  can take it, yet the point that waits at 10800 ms has an outcome for it. README.md allows this.
  No player gets a wrong ending, but such outcomes count toward the 40,000 lists.
- **Any edit in a second tab makes a deletion final.** Delete a scene, change another scene's
  backdrop in a second tab, and Undo is gone. The question before deleting does warn of this.

### What was tried, and held

- 385 random scenes with limits, needs, nested choices and many ties were imported into the built
  page, and compared with a separate model on the number of marks and on each strip's lock. 311
  could be exported, and 236,000 skips by their files matched the model's endings, `ends_as` and
  `undo`. So did the report's counts, and the stage's, for a skip at 0.0s.
- 2,160 random clicks, keys and drags gave no panic. Undoing them all, redoing them all and
  reloading each gave the right scenes.
- Odd numbers typed key by key in the limit, the starting amount and the times. Shortcuts in dialogs,
  menus and selects. A refused edit.
- Importing the same file twice, and files that were empty, cut short, deeply nested, in UTF-16, with
  a byte order mark, or with each kind of bad limit. Saved text cut short, or over its limit.
- Two tabs, with one frozen, or left and then reached by Back. With 63 nested choices, an edit took
  up to 5 seconds.
