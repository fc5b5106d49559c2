// This is put in the page before it loads, to play it. The song stands still unless `play` moves it.
const realFrame = requestAnimationFrame.bind(window);
const waiting = new Map();
let songClock = 0;

window.requestAnimationFrame = callback => {
  const id = realFrame(runFrame);
  waiting.set(id, callback);
  return id;
};

window.cancelAnimationFrame = id => waiting.delete(id);

function runFrame() {
  for (const [id, callback] of [...waiting]) {
    if (waiting.delete(id)) callback(songClock);
  }
}

async function until(condition) {
  do await new Promise(realFrame); while (!condition());
}

// A frame plays at most a tenth of a second. These don't wait to be painted.
async function play(seconds) {
  await until(() => true);
  for (let tenth = 0; tenth < Math.round(seconds * 10); tenth++) {
    songClock += 100;
    runFrame();
    await scheduler.yield();
  }

  await until(() => true);
}

// After this, the bow lasts for as long as a test needs.
function stopTimers() { window.setTimeout = () => 0; }

async function click(label) {
  const find = () => [...document.querySelectorAll("button, .day")]
    .find(it => it.ariaLabel == label || it.id == label || it.textContent == label);
  await until(find);
  find().click();
  await until(() => true);
}

function space(type) {
  const event = new KeyboardEvent(type, { key: " ", bubbles: true, cancelable: true });
  document.querySelector("#hold").dispatchEvent(event);
}

// Waits for this to be there, and for the page to come to rest.
async function untilShown(selector) {
  await until(() => document.querySelector(selector) && document.getAnimations().length == 0);
}
