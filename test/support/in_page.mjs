// Functions that the scripts run inside the page.

// This runs before the page does, and puts a meter beside whatever is connected to the speakers.
export function addMeters() {
  const connect = AudioNode.prototype.connect;
  window.meters = [];
  AudioNode.prototype.connect = function (target, ...rest) {
    if (target instanceof AudioDestinationNode) {
      meters.push(connect.call(this, new AnalyserNode(this.context, { fftSize: 8192 })));
    }

    return connect.call(this, target, ...rest);
  };

  // A closed context's meter would be stuck on the last that it heard.
  const close = AudioContext.prototype.close;
  AudioContext.prototype.close = function () {
    window.meters = meters.filter(meter => meter.context !== this);
    return close.call(this);
  };
}

// The loudest sample that's heard in this long.
export async function listen(milliseconds) {
  const samples = new Float32Array(8192), end = performance.now() + milliseconds;
  let loudest = 0;
  do {
    for (const meter of meters) {
      meter.getFloatTimeDomainData(samples);
      loudest = Math.max(loudest, ...samples.map(Math.abs));
    }

    await new Promise(resolve => setTimeout(resolve, 20));
  } while (performance.now() < end);
  return loudest;
}

export function click(label) {
  const buttons = [...document.querySelectorAll("button")];
  buttons.find(button => (button.ariaLabel ?? button.textContent.trim()) === label).click();
}

export const shows = words => document.body.textContent.includes(words);

// Gusts, Charge and Chain, such as ["1 par 2", "±7", "3 goal 8"].
export const figures = () => [...document.querySelectorAll(".figures dd")].map(dd => dd.textContent);

// How many times the page says that something is unsaved.
export const countWarnings = () => document.body.innerText.split("couldn't be saved").length - 1;

// What scrolls, is cut off or is covered, in a window that should fit it all. The board reaches to
// its arrows, and half a cell above and below them.
export function findMisfits() {
  const page = document.documentElement;
  const misfits = [];
  if (page.scrollWidth > innerWidth || page.scrollHeight > innerHeight) misfits.push("it scrolls");

  const arrows = [...document.querySelectorAll(".arrow")].map(it => it.getBoundingClientRect());
  const board = {
    left: Math.min(...arrows.map(box => box.left)),
    right: Math.max(...arrows.map(box => box.right)),
    top: arrows[0].top - 0.2 * arrows[0].height,
    bottom: arrows.at(-1).bottom + 0.2 * arrows[0].height,
  };

  const parts = [{ name: "the board", box: board }];
  const others = "hgroup, .figures, .notice, .caption, .result, .toolbar > button, .stepper button";
  for (const element of document.querySelectorAll(others)) {
    const name = element.ariaLabel ?? element.textContent;
    parts.push({ name, box: element.getBoundingClientRect() });
    if (element.scrollWidth > element.clientWidth) misfits.push(`${name} spills`);
  }

  parts.forEach(({ name, box }, at) => {
    const isInside = box.left >= 0 && box.top >= 0 && box.right <= innerWidth && box.bottom <= innerHeight;
    if (!isInside) misfits.push(`${name} is cut off`);
    for (const other of parts.slice(0, at)) {
      const across = Math.min(box.right, other.box.right) - Math.max(box.left, other.box.left);
      const down = Math.min(box.bottom, other.box.bottom) - Math.max(box.top, other.box.top);
      if (across > 0.1 && down > 0.1) misfits.push(`${name} covers ${other.name}`);
    }
  });

  // This finds a cover that isn't one of the page's own parts.
  for (const button of document.querySelectorAll("footer button:enabled")) {
    const { x, y, width, height } = button.getBoundingClientRect();
    const topmost = document.elementFromPoint(x + width / 2, y + height / 2);
    if (!button.contains(topmost)) misfits.push(`${button.textContent} can't be pressed`);
  }

  return misfits;
}

// Grows a key of its own until no more fits.
export function fillStorage() {
  let filler = "";
  for (let more = 2 ** 23; more >= 1; more /= 2) {
    try {
      localStorage.filler = filler + "x".repeat(more);
      filler = localStorage.filler;
    } catch {}
  }
}

// This runs before the page does, and refuses it any storage, as a browser's settings can.
export function blockStorage() {
  const get = () => {
    throw new DOMException("Access is denied for this document.", "SecurityError");
  };
  for (const area of ["localStorage", "sessionStorage"]) Object.defineProperty(window, area, { get });
}
