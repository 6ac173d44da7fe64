# Reviews

## 2027-01-08, at cefcc4f

Three bugs were found, and each needs the browser's storage to be full at a win. None was found in
the lightning, drags, replays, links or kept games.

"1R" blows layer 1 right. Each case starts with nothing saved. To fill storage, one key of
localStorage was grown until no more would fit, and to make room that key was removed.

### Bugs

**1. After one failed save and a win in another tab, a tab saves no more medals.**

- Input: fill storage. In tab A, clear Stromboli by 1R, and dismiss the warning. Make room. In tab B,
  clear Etna by 2L 2L. Back in tab A, clear Sakurajima by 1R 1R, and Hekla by 1R 1R. Reload.
- Right: Volcanoes shows medals for all four. README.md says that medals are saved, and that the
  page says so when it couldn't save. There was room for the last two wins, and the same steps
  without tab B save Stromboli's medals along with Sakurajima's.
- Seen: tab A lists medals for Stromboli, Sakurajima and Hekla, but not Etna, and gives no new
  warning. It goes on saving unfinished games. After the reload only Etna has medals, so nine are
  lost. They're lost too if the first warning is left up.

**2. A win that couldn't be saved isn't tried again at the next change to a game.**

- Input: fill storage, clear Stromboli by 1R, and dismiss the warning. Make room, choose Next
  volcano, blow 1R, and reload.
- Right: Stromboli has three medals. README.md says that when storage is full, the page "tries again
  at the next change to any game", and makes no exception for a game that's won.
- Seen: Etna's gust is saved, no warning shows, and Volcanoes lists the three medals. After the
  reload it lists none. Only another win would have saved them.

**3. The warning about unsaved medals covers the buttons, and makes the page scroll.**

- Input: at 390 by 800, or at 844 by 390, fill storage and clear Stromboli by 1R.
- Right: nothing scrolls or is covered, as README.md says of both sizes.
- Seen: the warning covers the whole toolbar at 390 by 800, and Undo and Restart at 844 by 390. The
  page scrolls by 96 pixels. That lasts until it's dismissed, even on the next volcano. At 1280 by
  720 it covers Restart, Replay, Volcanoes and Rules. If storage is blocked altogether, a win on
  Etna shows the same warning twice.

### For the owner to decide

- **Should a long drag's forecast give the finale?** It counts the bolts of all its gusts, but the
  medal counts the last gust's. On Sakurajima, whose goal is 3, hold layer 3 three cells left. It
  says "3 gusts. Let go to set off 3 bolts, and clear the plume!", and then "ending with 1 bolt",
  with no finale medal.
- **Should a layer be drawn past the gust that clears the plume?** On Etna, hold layer 2 four cells
  left. It's drawn four cells along and priced at "2 gusts.", and the forecast's bolt runs through
  thick ash that it couldn't pay for.
- **Should a Restart be final once the player leaves?** R asks nothing. On Redoubt, blow 1L 4R,
  press R, choose Merapi and go Back: Undo can't bring the game back.
- **Should a drag outlive its mouse button?** If the page never hears the release, the layer goes on
  following the mouse, and the next click on the mountain blows up to four gusts. That was seen only
  with a release that was left out on purpose, since no real menu could be opened here.
- **Should a finger that first slips downward lose its drag?** After a hold, 20 pixels down and then
  three cells right moves nothing, even at 390 by 800, where there's nothing to scroll.

### What was tried

All on the built page in headless Chromium, with emulated touch, unless it says otherwise.

- About 1,100 random steps by mouse, finger and keys, against a model written afresh from README.md:
  gusts, long drags, Escape, Undo, Restart, replays, Play from here, reloads and changes of volcano.
  Every plume, forecast, path, kept game and medal agreed, as did verdicts within two gusts of par.
  The model also agrees with the par and finale of all sixteen volcanoes and four wild plumes.
- Drags of exactly 1.5, 2.5 and 3.5 cells, far off the window, after a long press, with a second
  finger or button, and across a resize. Keys behind dialogs, and a double click on Play from here.
- Nineteen odd addresses and links, Back through a friend's replay, and a kept game of 5,000 gusts.
- Twelve window sizes, in play, in a replay and at a result. Only 568 by 320 scrolls.
- The forge, built as a native program, on about 2,000 numbers. All ended. The one with the most
  steps, 30644, took 7 seconds to open on a busy machine.
- Not tried: other browsers, a real phone, a screen reader, the sound, and killing the browser.

## 2027-01-08, second review, at 619bfbb

This looked where the review above didn't, and the code is the same. It found four more bugs. The
first three need storage to be full, which was done as above, and the last is slight.

### Bugs

**4. When storage is nearly full, a wild game that was just played is lost whole.**

- Input: on Redoubt blow 1L 4R. Blow 1L on each of `?wild=1` to `?wild=10`, in that order. Open
  `?wild=1`, fill storage, and blow 1L five times, which brings the warning. Choose Redoubt from
  Volcanoes and press Restart, which frees a little room. Choose Wild plume, blow 1L, and go Back
  twice, to wild plume 1. The page isn't reloaded after storage is filled.
- Right: Gusts 6. README.md says that the page holds an unsaved game while it's open, and keeps the
  ten wild games that changed most recently. This one is the second most recent. The same steps with
  room in storage give Gusts 6, and drop wild plume 2.
- Seen: Gusts 0. The five held gusts are gone, and so is the one that had been saved. Wild plumes 2
  to 10, which are all older, keep their games.

**5. An old change that couldn't be saved overwrites another tab's later win or Restart.**

- Input: fill storage. In tab A, blow 1L 4R on Redoubt, and make room. In tab B, clear Redoubt by
  3R 2R. In tab A, choose Merapi and blow 1L. Reload tab B.
- Right: Redoubt is at its start. README.md says that of two tabs at one place, the later change is
  kept, and that a cleared plume has no game to keep.
- Seen: Redoubt opens on tab A's older game, with Gusts 2. The medals are safe. The same happens if
  tab B blows 5L and presses Restart, which gives Gusts 0 when storage was never full.

**6. Mute also brings up the warning that covers the buttons.** This is bug 3, with no win needed.

- Input: at 390 by 800, fill storage, open Redoubt and press Mute.
- Right: nothing scrolls or is covered, as README.md says of that size.
- Seen: the warning covers the whole toolbar and the caption, and the page scrolls.

**7. A low window that's just over 640 wide can go without its panel.**

- Input: in a browser whose scroll bars take up room, open Hunga Tonga at 600 by 400, and widen the
  window to 645. Or open it at 650 by 330.
- Right: the panel, which README.md gives to a window that's under 520 high and at least 640 wide.
  A window that's lowered from 645 by 600 to 645 by 400 gets it, and doesn't scroll.
- Seen: no panel, and a page 520 high, which has to be scrolled to reach the buttons.

### For the owner to decide

- **Should the result take the focus from a button that the player has chosen?** On Redoubt, blow
  3R 2R, and Tab to Replay during the lightning. When the result comes, the focus jumps to Next
  volcano, so Enter leaves. A won game isn't kept, so after Back it can't be replayed or shared.
- **Should a screen reader be told of a gust, and of the chosen layer?** On Redoubt, press Down, Down,
  Up and Left. Three bolts fire, but no live region changes, and the chosen layer is marked only by
  its color. This was read from the page's accessibility tree and markup, with no real screen reader.
- **Should the arrows show in a light high-contrast theme?** With forced colors emulated, the arrows
  and the toolbar's icons are black on the night sky, and can hardly be seen.
- **Should Z, R, H, M and V work on a keyboard that isn't Latin?** With a Russian layout's key
  events, the Z key doesn't undo. The other four weren't tried.

### What was tried

All on the built page in headless Chromium.

- About 14,500 random keys, clicks, drags, resizes, Backs and Forwards, with no wait for lightning,
  hints or the forge. Nothing panicked. This looked only for crashes, and checked no answers. Some
  resizes raise a "ResizeObserver loop" error, which the player doesn't see.
- Double clicks and taps on buttons that are replaced under the pointer, a held Enter, keys after the
  focused button is disabled, Caps Lock, wide fingers beside an arrow, a pen, and drags on a scrolled
  page or after Select All. Each did no harm.
- Sixteen odd or damaged saves, with huge numbers and 20,000 nested lists. None cost another record.
  A page that's thawed by Back shows the medals and Mute that were set meanwhile, and keeps them.
- Killing the browser. After 1 second the medals and gusts were lost, as README.md warns. After 10
  and 70 seconds they were kept.
- Ten window sizes, in play, in a replay, at a result and with the footer's warnings, and turning a
  phone back and forth. Nothing overlapped, and only 667 by 331 scrolled, by 9 pixels.
- Hints off the known solution on four of the largest volcanoes, each under 2 seconds. That sound
  starts after a first swipe, held drag, key or click. Copy link without the clipboard API.
- Drags of 0.2 to 0.7 seconds, at full speed and six times slower. Each did as its forecast said. On
  the slowed page, a hold of 0.35 seconds was still forecast and blown as a swipe.
- Not tried: other browsers, a real phone, a real screen reader, and listening to the sound.
