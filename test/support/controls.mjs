// How every script works the page. These run in the browser, as in `page.run(press, "Dusk")`, and
// whatever else is run there can call them. Each acts at once, and then waits for it to be drawn.

export function nextFrame() {
  return new Promise((resolve) => requestAnimationFrame(() => setTimeout(resolve)));
}

// A script may have put the page in a frame.
export function findAll(selector) {
  return [...(frames[0] ?? window).document.querySelectorAll(selector)];
}

export function setField(selector, value) {
  const [field] = findAll(selector);

  // The timeline would otherwise snap to a tenth of a second.
  if (field.type === "range") field.step = 1;
  field.value = value;

  // Until `change` comes, the page takes a slider to be held, and won't move its thumb.
  for (const name of ["input", "change"]) field.dispatchEvent(new Event(name, { bubbles: true }));
  return nextFrame();
}

export function press(label) {
  findAll("button").find((button) => button.textContent === label).click();
  return nextFrame();
}

export function toggleRepeat() {
  findAll("[role=switch]")[0].click();
  return nextFrame();
}

export async function setPhrases(oldText, newText) {
  await setField("#old-phrase", oldText);
  await setField("#new-phrase", newText);
}

export async function setWindAndSlack(amount) {
  await setField("[aria-label=Wind]", amount);
  await setField("[aria-label=Slack]", amount);
}

export function seekPage(time) {
  return setField(".transport input", time);
}

export function seekFile(time) {
  document.documentElement.pauseAnimations();
  document.documentElement.setCurrentTime(time / 1000);
  return nextFrame();
}
