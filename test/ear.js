// mute.py puts this in the page before it loads. It listens to all that goes to the speakers.
const contexts = [];

const listener = `registerProcessor("ear", class extends AudioWorkletProcessor {
  process([channels]) {
    if (channels.some(samples => samples.some(sample => sample != 0))) {
      this.port.postMessage(currentTime);
    }
    return true;
  }
})`;

// Times are on each context's own clock, so a busy page can't make a sound seem late.
window.AudioContext = class extends AudioContext {
  heardAt = -Infinity;
  listeningSince = 0;
  #tap = new GainNode(this);

  constructor(...options) {
    super(...options);
    contexts.push(this);
    this.#tap.connect(super.destination);
    const address = URL.createObjectURL(new Blob([listener], { type: "text/javascript" }));
    this.audioWorklet.addModule(address).then(() => {
      const ear = new AudioWorkletNode(this, "ear", { numberOfOutputs: 0 });
      ear.port.onmessage = message => { this.heardAt = message.data; };
      this.#tap.connect(ear);
    });
  }

  get destination() { return this.#tap; }
};

function listenFromNow() {
  for (const context of contexts) context.listeningSince = context.currentTime;
}

// How long after `listenFromNow` the last sound came. That's negative if none has come since.
function secondsHeard() {
  return Math.max(-1, ...contexts.map(context => context.heardAt - context.listeningSince));
}

async function untilHeard() {
  listenFromNow();
  await until(() => secondsHeard() > 0);
}

function listenAndClick(label) {
  listenFromNow();
  return click(label);
}

// Monday's song is 33.6 seconds long.
function songSeconds() { return parseFloat(document.querySelector(".played").style.width) * 0.336; }

async function winMonday() {
  for (const [seconds, type] of [[0, "keydown"], [0, "keyup"], [0.5, "keydown"], [3.5, "keyup"]]) {
    await until(() => songSeconds() >= seconds);
    space(type);
  }

  await until(() => document.body.innerText.includes("Everyone saw it!"));
}

async function untilAnotherEclipse() {
  const before = document.querySelectorAll(".phone.done").length;
  await until(() => document.querySelectorAll(".phone.done").length > before);
}

function fillStorage() {
  for (let size = 2 ** 23; size >= 1; size /= 2) {
    try { localStorage.filler = (localStorage.filler ?? "") + "x".repeat(size); } catch {}
  }
}
