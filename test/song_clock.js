// With this in the page, the song stands still unless `play` moves it.
const waiting = new Map();
let songClock = 0;

window.requestAnimationFrame = callback => {
  const id = realFrame(runFrame);
  waiting.set(id, callback);
  return id;
};

window.cancelAnimationFrame = id => waiting.delete(id);

function runFrame() {
  for (const [id, callback] of [...waiting]) {
    if (waiting.delete(id)) callback(songClock);
  }
}

// A frame plays at most a tenth of a second. These don't wait to be painted.
async function play(seconds) {
  await nextFrame();
  for (let tenth = 0; tenth < Math.round(seconds * 10); tenth++) {
    songClock += 100;
    runFrame();
    await scheduler.yield();
  }

  await nextFrame();
}

// After this, the bow lasts for as long as a test needs.
function stopTimers() { window.setTimeout = () => 0; }
