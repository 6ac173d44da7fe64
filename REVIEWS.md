# Reviews

## 2027-01-08, at cefcc4f

Three bugs were found, and each needs the browser's storage to be full at a win. None was found in
the lightning, drags, replays, links or kept games.

"1R" blows layer 1 right. Each case starts with nothing saved. To fill storage, one key of
localStorage was grown until no more would fit, and to make room that key was removed.

### Bugs

**1. After one failed save and a win in another tab, a tab saves no more medals.**

- Input: fill storage. In tab A, clear Stromboli by 1R, and dismiss the warning. Make room. In tab B,
  clear Etna by 2L 2L. Back in tab A, clear Sakurajima by 1R 1R, and Hekla by 1R 1R. Reload.
- Right: Volcanoes shows medals for all four. README.md says that medals are saved, and that the
  page says so when it couldn't save. There was room for the last two wins, and the same steps
  without tab B save Stromboli's medals along with Sakurajima's.
- Seen: tab A lists medals for Stromboli, Sakurajima and Hekla, but not Etna, and gives no new
  warning. It goes on saving unfinished games. After the reload only Etna has medals, so nine are
  lost. They're lost too if the first warning is left up.

**2. A win that couldn't be saved isn't tried again at the next change to a game.**

- Input: fill storage, clear Stromboli by 1R, and dismiss the warning. Make room, choose Next
  volcano, blow 1R, and reload.
- Right: Stromboli has three medals. README.md says that when storage is full, the page "tries again
  at the next change to any game", and makes no exception for a game that's won.
- Seen: Etna's gust is saved, no warning shows, and Volcanoes lists the three medals. After the
  reload it lists none. Only another win would have saved them.

**3. The warning about unsaved medals covers the buttons, and makes the page scroll.**

- Input: at 390 by 800, or at 844 by 390, fill storage and clear Stromboli by 1R.
- Right: nothing scrolls or is covered, as README.md says of both sizes.
- Seen: the warning covers the whole toolbar at 390 by 800, and Undo and Restart at 844 by 390. The
  page scrolls by 96 pixels. That lasts until it's dismissed, even on the next volcano. At 1280 by
  720 it covers Restart, Replay, Volcanoes and Rules. If storage is blocked altogether, a win on
  Etna shows the same warning twice.

### For the owner to decide

- **Should a long drag's forecast give the finale?** It counts the bolts of all its gusts, but the
  medal counts the last gust's. On Sakurajima, whose goal is 3, hold layer 3 three cells left. It
  says "3 gusts. Let go to set off 3 bolts, and clear the plume!", and then "ending with 1 bolt",
  with no finale medal.
- **Should a layer be drawn past the gust that clears the plume?** On Etna, hold layer 2 four cells
  left. It's drawn four cells along and priced at "2 gusts.", and the forecast's bolt runs through
  thick ash that it couldn't pay for.
- **Should a Restart be final once the player leaves?** R asks nothing. On Redoubt, blow 1L 4R,
  press R, choose Merapi and go Back: Undo can't bring the game back.
- **Should a drag outlive its mouse button?** If the page never hears the release, the layer goes on
  following the mouse, and the next click on the mountain blows up to four gusts. That was seen only
  with a release that was left out on purpose, since no real menu could be opened here.
- **Should a finger that first slips downward lose its drag?** After a hold, 20 pixels down and then
  three cells right moves nothing, even at 390 by 800, where there's nothing to scroll.

### What was tried

All on the built page in headless Chromium, with emulated touch, unless it says otherwise.

- About 1,100 random steps by mouse, finger and keys, against a model written afresh from README.md:
  gusts, long drags, Escape, Undo, Restart, replays, Play from here, reloads and changes of volcano.
  Every plume, forecast, path, kept game and medal agreed, as did verdicts within two gusts of par.
  The model also agrees with the par and finale of all sixteen volcanoes and four wild plumes.
- Drags of exactly 1.5, 2.5 and 3.5 cells, far off the window, after a long press, with a second
  finger or button, and across a resize. Keys behind dialogs, and a double click on Play from here.
- Nineteen odd addresses and links, Back through a friend's replay, and a kept game of 5,000 gusts.
- Twelve window sizes, in play, in a replay and at a result. Only 568 by 320 scrolls.
- The forge, built as a native program, on about 2,000 numbers. All ended. The one with the most
  steps, 30644, took 7 seconds to open on a busy machine.
- Not tried: other browsers, a real phone, a screen reader, the sound, and killing the browser.
