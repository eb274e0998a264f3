// These run in the tab. Each page that it visits is given them, so code that's passed to `tab.run`
// can call them.

export const element = (selector) => document.querySelector(selector);

export const elements = (selector) => [...document.querySelectorAll(selector)];

// A button's name is its label if it has one, as an icon does, and otherwise its words.
export const button = (name) =>
  elements("button").find((each) => (each.ariaLabel ?? each.textContent) === name);

export const press = (name) => button(name).click();

export const overflowsSideways = () =>
  elements("html, main").some((each) => each.scrollWidth > each.clientWidth);

// The timer comes after the frame's own callbacks, and so sees what they drew.
export const nextFrame = () =>
  new Promise((done) => requestAnimationFrame(() => setTimeout(done)));

// Looks after each frame until `look` finds something, and returns that.
export async function waitFor(look, mostFrames = 3000) {
  for (let frames = 0; frames < mostFrames; frames++) {
    await nextFrame();
    const found = look();
    if (found) return found;
  }
  throw new Error(`This didn't come within ${mostFrames} frames: ${look}`);
}
