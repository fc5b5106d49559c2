// chromium.py puts this in every page before it loads, to play it.

// This keeps the browser's own frames, which song_clock.js takes over from the page.
const realFrame = requestAnimationFrame.bind(window);

function nextFrame() { return new Promise(realFrame); }

// It doesn't wait at all if the condition is true already.
async function until(condition) {
  while (!condition()) await nextFrame();
}

// Waits for this to be there, and for the page to come to rest.
async function untilShown(selector) {
  await nextFrame();
  await until(() => document.querySelector(selector) && document.getAnimations().length == 0);
}

// Clicks a button or a night's tab as soon as it's there, and then lets the page draw a frame.
async function click(label) {
  const find = () => [...document.querySelectorAll("button, .day")]
    .find(it => it.ariaLabel == label || it.id == label || it.textContent == label);
  await until(find);
  find().click();
  await nextFrame();
}

function space(type) {
  const event = new KeyboardEvent(type, { key: " ", bubbles: true, cancelable: true });
  document.querySelector("#hold").dispatchEvent(event);
}
