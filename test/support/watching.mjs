// These run in the tab that has a poster open, and report what the browser draws. Times are in
// milliseconds from the start of the loop.
import { element, elements } from "./page.mjs";

// Places on the chart, at this moment

export const parts = (name) => elements(`#bars [data-name=${name}]`);

export const shapes = (name) => parts(name).map((part) => part.querySelector("path"));

export const distance = (a, b) => Math.hypot(a.x - b.x, a.y - b.y);

export const place = (shape, x = 0, y = 0) =>
  new DOMPoint(x, y).matrixTransform(element("#bars").getCTM().inverse().multiply(shape.getCTM()));

export function placeAlong(path, part) {
  const spot = path.getPointAtLength(path.getTotalLength() * part);
  return place(path, spot.x, spot.y);
}

export const hands = () => shapes("hand").map((hand) => place(hand));

export const isHeld = (spots) =>
  hands().some((hand) => spots.some((spot) => distance(hand, spot) < 0.3));

export const gateRungs = () =>
  elements("#bars [data-name=gate] path:last-child").map((rung) => placeAlong(rung, 0.5));

export const barRungs = () =>
  elements("[data-name=rungs] path, [data-name=link] path:last-child").flatMap((path) =>
    path.getAttribute("d").split("M").slice(1).map((rung) => {
      const [x1, y1, x2, y2] = rung.split(" ").map(Number);
      return place(path, (x1 + x2) / 2, (y1 + y2) / 2);
    }),
  );

export const partPainted = (stroke) =>
  1 - parseFloat(getComputedStyle(stroke).strokeDashoffset) / 1.01;

// How things look, at this moment

// Every number that says how these shapes look.
export const looks = (selector) =>
  elements(selector).flatMap((shape) => {
    const { d, stroke, strokeDashoffset } = getComputedStyle(shape);
    const { opacity } = getComputedStyle(shape.closest("[data-name]"));
    const matrix = shape.getCTM();
    const styles = `${d} ${stroke} ${strokeDashoffset} ${opacity}`.match(/-?[\d.]+(e-?\d+)?/g);
    return [...styles.map(Number), ...[..."abcdef"].map((name) => matrix[name])];
  });

export const drift = (a, b) => a.reduce((most, x, i) => Math.max(most, Math.abs(x - b[i])), 0);

// The close-up follows her journey, while the whale and the other insets have their own loop.
export const journey = () => looks("#bars path, use");
export const sideshows = () => looks("path:not(#bars path)");
export const everything = () => [...journey(), ...sideshows()];

// Time

export const loopLength = () =>
  Math.max(...elements("[dur]").map((each) => each.getSimpleDuration() * 1000));

// Chromium gives each panel's <svg> a clock of its own.
export function stopAt(time) {
  for (const clock of elements("svg")) {
    clock.pauseAnimations();
    clock.setCurrentTime(time / 1000);
  }
}

export function at(time, look) {
  stopAt(time);
  return look();
}

// What a script may ask

// Ask this first, since the other questions stop the poster.
export async function playsUnasked() {
  const onOpening = everything();
  for (let tries = 0; tries < 100; tries++) {
    await new Promise((resolve) => setTimeout(resolve, 100));
    if (drift(onOpening, everything()) > 1) return true;
  }
  return false;
}

// The times at which she holds no rung, or a stroke is being coloured out of her reach, and how
// often one was seen being coloured.
export function watchHands() {
  const rungs = [...barRungs(), gateRungs()[0]], strokes = shapes("paint"), length = loopLength();
  const isWet = (stroke) => 0.01 < partPainted(stroke) && partPainted(stroke) < 0.99;
  const seen = { lettingGo: [], strayPaint: [], paintings: 0 };

  // Frames are 50 ms apart, or 12.5 ms during a hurried crossing. These moments keep step with
  // neither, so they fall all over the gaps between frames.
  for (let time = 0; time < length; time += 73) {
    stopAt(time);
    if (!isHeld(rungs)) seen.lettingGo.push(time);
    for (const stroke of strokes.filter(isWet)) {
      const edge = placeAlong(stroke, partPainted(stroke));
      if (hands().every((hand) => distance(hand, edge) > 50)) seen.strayPaint.push(time);
      seen.paintings++;
    }
  }
  return seen;
}

export function firstAndLastScenes() {
  const scene = () => ({
    gate: gateRungs().findIndex((gate) => isHeld([gate])),
    paint: shapes("paint").map(partPainted),
    hasCoat: distance(place(shapes("coat")[0]), place(shapes("cardigan")[0])) < 1,
    hasVest: getComputedStyle(parts("vest")[0]).opacity === "1",
  });
  return [at(0, scene), at(loopLength() - 1, scene)];
}

// How far the third loop is off the first.
export const loopDrift = () => drift(at(2125, everything), at(2 * loopLength() + 2125, everything));

export const journeyAt = (times) => times.map((time) => at(time, journey));

export const sideshowsAt = (times) => times.map((time) => at(time, sideshows));

// What a viewer that can't animate shows. It ignores these elements, and a copy has no values left
// over from them. Ask this or the next one last, since the copy takes the poster's place.
export function stillPicture() {
  const poster = document.documentElement, still = poster.cloneNode(true);
  for (const animation of still.querySelectorAll("animate, animateTransform")) animation.remove();
  poster.replaceWith(still);
  return everything();
}

// How far that is off the end of her journey, and the moment at which the sideshows say the most.
export const stillDrift = () =>
  drift([...at(loopLength() - 0.1, journey), ...at(3800, sideshows)], stillPicture());
