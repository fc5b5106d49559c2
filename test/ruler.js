// enlarge.py puts this in the page, to measure an enlarged snapshot.

// A picture's own box leaves out the scenery that's cut off at its edges.
function boxOfPicture(picture) {
  const { x, y, width, height } = picture.viewBox.baseVal, drawn = picture.getScreenCTM();
  const corner = new DOMPoint(x, y).matrixTransform(drawn), scale = Math.hypot(drawn.a, drawn.b);
  return new DOMRect(corner.x, corner.y, width * scale, height * scale);
}

// Each run of words that shows in the dialog, with the size that its type has on the screen.
function wordsIn(dialog, picture) {
  const texts = document.createTreeWalker(dialog, NodeFilter.SHOW_TEXT), words = [];
  for (let text; text = texts.nextNode();) {
    const holder = text.parentElement, range = new Range();
    range.selectNode(text);
    const box = range.getBoundingClientRect();
    if (picture.contains(holder) || box.width == 0) continue;
    const size = parseFloat(getComputedStyle(holder).fontSize) * (holder.getScreenCTM?.().a ?? 1);
    words.push({ name: text.data, box, size });
  }

  return words;
}

function isInside(inner, outer) {
  return inner.left >= outer.left && inner.right <= outer.right
    && inner.top >= outer.top && inner.bottom <= outer.bottom;
}

function overlaps(a, b) {
  return a.left < b.right && b.left < a.right && a.top < b.bottom && b.top < a.bottom;
}

function* faultsOf(dialog, print) {
  const picture = dialog.querySelector(".sun-disc").closest("svg"), box = boxOfPicture(picture);
  const before = print.querySelector("svg").getBoundingClientRect().width;
  if (box.width <= before) yield `it went from ${before | 0} pixels wide to ${box.width | 0}`;

  const words = wordsIn(dialog, picture), allWords = words.map(it => it.name).join("");
  for (const { textContent } of print.querySelectorAll("q, cite, .verdict, .left-early")) {
    if (!allWords.includes(textContent)) yield `"${textContent}" is missing`;
  }

  for (const it of words) {
    if (it.size < 11) yield `"${it.name}" is in type of ${it.size.toFixed(1)} pixels`;
    if (overlaps(it.box, box)) yield `"${it.name}" is on the picture`;
  }

  const buttons = [...dialog.querySelectorAll("button")]
    .map(it => ({ name: it.textContent, box: it.getBoundingClientRect() }));
  if (buttons.length != 2) yield "Save or Close is missing";

  const { clientWidth, clientHeight } = document.documentElement;
  const frames = [new DOMRect(0, 0, clientWidth, clientHeight), dialog.getBoundingClientRect()];
  for (const it of [{ name: "the picture", box }, ...words, ...buttons]) {
    if (!frames.every(frame => isInside(it.box, frame))) yield `"${it.name}" is out of view`;
  }

  if (dialog.scrollHeight > dialog.clientHeight || dialog.scrollWidth > dialog.clientWidth) {
    yield "it scrolls";
  }
}

async function faultsOfEnlarging(selector) {
  const faults = [], prints = document.querySelectorAll(selector);
  for (const print of prints) {
    print.querySelector("button").click();
    await untilShown("dialog");
    faults.push(...faultsOf(document.querySelector("dialog"), print));
    await click("Close");
  }

  return prints.length > 0 ? faults : ["there's no such picture"];
}
