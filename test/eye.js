// contrast.py puts this in the page, to read its own screenshots.
let picture;

async function lookAt(screenshot) {
  const bytes = Uint8Array.from(atob(screenshot), letter => letter.charCodeAt(0));
  const image = await createImageBitmap(new Blob([bytes]));
  const canvas = new OffscreenCanvas(image.width, image.height).getContext("2d");
  canvas.drawImage(image, 0, 0);
  picture = canvas.getImageData(0, 0, image.width, image.height);
}

function luminanceAt(x, y) {
  const at = (Math.floor(y * devicePixelRatio) * picture.width + Math.floor(x * devicePixelRatio)) * 4;
  const [red, green, blue] = [0, 1, 2].map(part => (picture.data[at + part] / 255) ** 2.2);
  return 0.2126 * red + 0.7152 * green + 0.0722 * blue;
}

// The points of a box that stand out by 3 to 1 from its corner, which is taken as the background.
function inkIn({ left, top, right, bottom }) {
  const background = luminanceAt(left, top) + 0.05, step = 1 / devicePixelRatio, ink = [];
  for (let y = top; y < bottom; y += step) {
    for (let x = left; x < right; x += step) {
      const contrast = (luminanceAt(x, y) + 0.05) / background;
      if (contrast >= 3 || contrast <= 1 / 3) ink.push({ x, y });
    }
  }

  return ink;
}

// How many pixels of ink there are down a line through the song's track, this far along it.
function inkAcrossTrack(share) {
  const track = document.querySelector(".track").getBoundingClientRect();
  const left = track.left + track.width * share, right = left + 0.5 / devicePixelRatio;
  return inkIn({ left, right, top: track.top - 7, bottom: track.bottom + 7 }).length / devicePixelRatio;
}

function inkOf(selector) {
  return inkIn(document.querySelector(selector).getBoundingClientRect()).length;
}

// Down its middle, a solid star is one long stroke of ink, and a hollow one has only short ones.
function shapeOf(star, style) {
  const box = star.getBoundingClientRect(), step = 1 / devicePixelRatio;
  const center = box.left + (box.width - (parseFloat(style.letterSpacing) || 0)) / 2;
  const middle = inkIn(box).filter(({ x }) => Math.abs(x - center) <= step / 2);
  let longest = 0, stroke = 0, last = -Infinity;
  for (const y of new Set(middle.map(point => point.y))) {
    stroke = y - last < step * 1.5 ? stroke + step : step;
    [longest, last] = [Math.max(longest, stroke), y];
  }

  return longest == 0 ? "unseen" : longest >= parseFloat(style.fontSize) * 0.4 ? "solid" : "hollow";
}

// Every star that's in view, wherever it is, with the shape that it has and the one that it should.
function starsInView() {
  const root = document.querySelector("dialog") ?? document.body, stars = [];
  const texts = document.createTreeWalker(root, NodeFilter.SHOW_TEXT);
  for (let text; text = texts.nextNode();) {
    const holder = text.parentElement;
    if (!holder.checkVisibility()) continue;
    for (const { index } of text.data.matchAll(/[★☆]/g)) {
      const star = new Range();
      star.setStart(text, index);
      star.setEnd(text, index + 1);
      stars.push({
        place: holder.closest("button, .rating, .notice, .track").className || "a tab",
        wanted: holder.matches(".earned, .track-star:not(.passed)") ? "solid" : "hollow",
        seen: shapeOf(star, getComputedStyle(holder)),
      });
    }
  }

  return stars;
}
