// Reads the poster back from a screenshot.
import assert from "node:assert/strict";

export const laptop = { width: 1280, height: 800 };

// The tiles in each letter, counted by hand.
const tileCounts = {
  A: 18, Ą: 21, C: 13, D: 18, E: 18, É: 20, Ę: 21, F: 14, H: 17, I: 11, L: 11, M: 18,
  N: 19, Ñ: 25, O: 16, R: 18, S: 15, Ş: 19, T: 11, U: 15, Ü: 17, V: 13, W: 18,
};
const tilesIn = (words) => [...words.replaceAll(" ", "")].map((letter) => tileCounts[letter]);

// Runs in the browser, and measures what a screenshot of it shows. A tile is looked for at its
// middle, or at any of these offsets above or below that, in pixels.
export async function measure(screenshot, offsets = [0]) {
  const bytes = Uint8Array.from(atob(screenshot), (character) => character.charCodeAt(0));
  const image = await createImageBitmap(new Blob([bytes]));
  const canvas = new OffscreenCanvas(image.width, image.height).getContext("2d");
  canvas.drawImage(image, 0, 0);
  const pixels = canvas.getImageData(0, 0, image.width, image.height).data;

  const channels = (color) => color.match(/\d+/g).slice(0, 3).map(Number);
  const fillOf = (element) => channels(getComputedStyle(element).fill);
  const shows = (color, { x, y }) => {
    const start = 4 * (Math.floor(y) * image.width + Math.floor(x));
    return color.every((channel, i) => Math.abs(pixels[start + i] - channel) <= 8);
  };

  // Counts the squares, other than grout and thin cords, whose middles show in their own color.
  const tilesSeen = (piece) => [...piece.querySelectorAll("path")].flatMap((path) => {
    const color = fillOf(path);
    return path.getAttribute("d").match(/M[^Z]+/g).filter((outline) => {
      const [left, top, , nextTop, right, bottom] = outline.match(/-?\d+/g).map(Number);
      const middle = new DOMPoint((left + right) / 2, (top + bottom) / 2);
      const isTile = top === nextTop && right - left >= 40 && Math.max(...color) > 30;
      const { x, y } = middle.matrixTransform(path.getScreenCTM());
      return isTile && offsets.some((offset) => shows(color, { x, y: y + offset }));
    });
  }).length;

  // Counts which of ten points, from thigh to shin, show in the color of a leg's last pen.
  const clothSeen = (leg) => {
    const [path, pen] = [leg.querySelector("path"), leg.lastElementChild];
    const cloth = channels(getComputedStyle(pen).stroke);
    return Array.from({ length: 10 }, (_, i) => path.getPointAtLength(200 + 50 * i))
      .filter((point) => shows(cloth, point.matrixTransform(pen.getScreenCTM()))).length;
  };

  const readLine = (text) => {
    const { x, y, width, height } = text.getBBox();
    const [box, ink] = [text.getBoundingClientRect(), fillOf(text)];
    let inked = 0;
    for (let row = box.top; row < box.bottom; row++) {
      for (let column = box.left; column < box.right; column++) {
        if (shows(ink, { x: column, y: row })) inked++;
      }
    }
    return {
      words: text.textContent,
      fits: x > 0 && y > 0 && x + width < 12000 && y + height < 12000,
      inkedShare: inked / (box.width * box.height),
    };
  };

  const isDrawn = (element) => {
    if (!element) return true;
    const { display, opacity } = getComputedStyle(element);
    return display !== "none" && opacity > 0 && isDrawn(element.parentElement);
  };

  const all = (selector) => [...document.querySelectorAll(selector)].filter(isDrawn);
  return {
    oldLetters: all(".old-letter").map(tilesSeen),
    newLetters: all(".new-letter").map(tilesSeen),
    people: all(".person").map(tilesSeen),
    legs: all(".leg").map(clothSeen),
    credit: all("text").map(readLine),
  };
}

export function checkLetters(seen, oldWords, newWords) {
  assert.deepEqual(seen.oldLetters, tilesIn(oldWords));
  assert.deepEqual(seen.newLetters, tilesIn(newWords));
}
