// Walks through the page that the phone scripts share. A tour has an address and its stops. Each
// stop has the buttons to press, words that then show, and whether the player then has a game or a
// medal that needs saving.

export const phoneSizes = [[390, 800], [844, 390]];

// This is the tallest plume, and has the longest captions in a replay. The tour ends on a bolt.
export const hungaTonga = {
  address: "/?volcano=16",
  stops: [
    { press: [], words: "Eighteen pockets", needsSaving: false },
    { press: ["Blow layer 2 right"], words: "Eighteen pockets", needsSaving: true },
    { press: ["Restart"], words: "Eighteen pockets", needsSaving: false },
    {
      press: ["Undo", "Blow layer 4 left", "Blow layer 4 left"],
      words: "Cleared in 3 gusts",
      needsSaving: true,
    },
    {
      press: ["Replay", "Previous rest"],
      words: "Par and the finale are in reach.",
      needsSaving: true,
    },
    {
      press: ["Next rest", "Previous step"],
      words: "Gust 3, bolt 13 of 13: +2 and −2 supply 4, and the path costs 4.",
      needsSaving: true,
    },
  ],
};

// Goes to each stop in turn, on a page that's open at the tour's address, and runs `check` there.
export async function walk(tab, stops, check) {
  for (const stop of stops) {
    await tab.press(...stop.press);
    await tab.waitForWords(stop.words);
    await check(stop);
  }
}
