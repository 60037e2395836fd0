// Compares the shapes in a saved file with those on the page.
import assert from "node:assert/strict";
import { seekFile, seekPage } from "./controls.mjs";

// The next three run in the browser.
export function readBackdrop() {
  const paths = document.querySelector("text").parentNode.parentNode.querySelectorAll("path");
  return [...paths].map((path) => `${getComputedStyle(path).fill} ${path.getAttribute("d")}`);
}

export function countAnimations() {
  const isDisplayed = (element) =>
    !element || (getComputedStyle(element).display !== "none" && isDisplayed(element.parentElement));
  return [...document.querySelectorAll("*")]
    .filter((it) => it instanceof SVGAnimationElement && isDisplayed(it.targetElement)).length;
}

function readShapes() {
  const svg = document.querySelector(".person").ownerSVGElement;
  const toPoster = svg.getScreenCTM().inverse();
  return [...svg.querySelectorAll("g[class] :is(path, use):not(defs *)")].map((shape) => {
    const { x, y, width, height } = shape.getBBox();
    const matrix = toPoster.multiply(shape.getScreenCTM());
    const corners = [new DOMPoint(x, y), new DOMPoint(x + width, y + height)]
      .map((corner) => corner.matrixTransform(matrix))
      .flatMap((corner) => [corner.x, corner.y]);
    let opacity = 1;
    for (let node = shape; node !== svg; node = node.parentNode) {
      const style = getComputedStyle(node);
      opacity *= style.display === "none" ? 0 : style.opacity;
    }
    const { fill, stroke, strokeWidth, strokeDasharray } = getComputedStyle(shape);
    const name = shape.closest("[class]").getAttribute("class");
    return { look: [name, fill, stroke, strokeWidth, strokeDasharray].join(), corners, opacity };
  });
}

// Fifteen poster units are about a pixel on a laptop. A loose tile stops dead at the river, and if
// that's between two samples, the file lags by up to a quarter of the 200 that it falls in one.
function areAlike(a, b, time) {
  const limit = a.look.startsWith("loose-tile") && time % 50 !== 0 ? 50 : 15;
  return a.look === b.look && Math.abs(a.opacity - b.opacity) < 0.03 &&
    a.corners.every((value, i) => Math.abs(value - b.corners[i]) < limit);
}

// A shape that's out of order counts as missing, since it could hide another.
function missingFrom(others, shapes, time) {
  let last = -1;
  return shapes.filter((shape) => {
    if (shape.opacity <= 0.03) return false;
    const found = others.findIndex((it, index) => index > last && areAlike(shape, it, time));
    last = Math.max(last, found);
    return found < 0;
  });
}

export async function compare(page, pageTime, file, fileTime) {
  await page.run(seekPage, pageTime);
  await file.run(seekFile, fileTime);
  const [onPage, inFile] = [await page.run(readShapes), await file.run(readShapes)];
  assert.ok(onPage.length > 500);
  assert.deepEqual(missingFrom(inFile, onPage, fileTime), [], `shapes are missing at ${fileTime}`);
  assert.deepEqual(missingFrom(onPage, inFile, fileTime), [], `shapes are added at ${fileTime}`);
}

// With less motion asked for, the file shows the story's end at any time, and animates none of it.
export async function compareStill(page, save, fileName, options) {
  const still = await save(fileName, { ...options, lessMotion: true });
  for (const time of [0, 27300, 40700, 58000]) await compare(page, 50000, still, time);
  assert.deepEqual(await still.run(readBackdrop), await page.run(readBackdrop));
  assert.equal(await still.run(countAnimations), 0);
}
