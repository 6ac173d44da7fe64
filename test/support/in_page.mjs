// Functions that the scripts run inside the page.

// This runs before the page does, and puts a meter beside whatever is connected to the speakers.
export function addMeters() {
  const connect = AudioNode.prototype.connect;
  window.meters = [];
  AudioNode.prototype.connect = function (target, ...rest) {
    if (target instanceof AudioDestinationNode) {
      meters.push(connect.call(this, new AnalyserNode(this.context, { fftSize: 8192 })));
    }

    return connect.call(this, target, ...rest);
  };

  // A closed context's meter would be stuck on the last that it heard.
  const close = AudioContext.prototype.close;
  AudioContext.prototype.close = function () {
    window.meters = meters.filter(meter => meter.context !== this);
    return close.call(this);
  };
}

// The loudest sample that's heard in this long.
export async function listen(milliseconds) {
  const samples = new Float32Array(8192), end = performance.now() + milliseconds;
  let loudest = 0;
  do {
    for (const meter of meters) {
      meter.getFloatTimeDomainData(samples);
      loudest = Math.max(loudest, ...samples.map(Math.abs));
    }

    await new Promise(resolve => setTimeout(resolve, 20));
  } while (performance.now() < end);
  return loudest;
}

export function click(label) {
  const buttons = [...document.querySelectorAll("button")];
  buttons.find(button => (button.ariaLabel ?? button.textContent.trim()) === label).click();
}
