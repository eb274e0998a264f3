// This runs in the tab that has a poster open, and reports what the browser draws. It also
// notes how her journey and the sideshows look at any times that it's given.
export async function watchPoster(journeyTimes = [], sideshowTimes = []) {
  const poster = document.documentElement;
  const all = (selector) => [...document.querySelectorAll(selector)];
  const bars = document.getElementById("bars");
  const parts = (name) => all(`#bars [data-name=${name}]`);
  const shape = (part) => part.querySelector("path");

  // Where a point of an element is on the chart, at this moment.
  const place = (element, x = 0, y = 0) =>
    new DOMPoint(x, y).matrixTransform(bars.getCTM().inverse().multiply(element.getCTM()));
  const distance = (a, b) => Math.hypot(a.x - b.x, a.y - b.y);
  const hands = () => parts("hand").map((hand) => place(shape(hand)));
  const isHeld = (spots) =>
    hands().some((hand) => spots.some((spot) => distance(hand, spot) < 0.3));

  const along = (path, part) => {
    const spot = path.getPointAtLength(path.getTotalLength() * part);
    return place(path, spot.x, spot.y);
  };
  const gates = all("#bars [data-name=gate] path:last-child").map((rung) => along(rung, 0.5));
  const rungs = all("[data-name=rungs] path, [data-name=link] path:last-child").flatMap((path) =>
    path.getAttribute("d").split("M").slice(1).map((rung) => {
      const [x1, y1, x2, y2] = rung.split(" ").map(Number);
      return place(path, (x1 + x2) / 2, (y1 + y2) / 2);
    }),
  );
  rungs.push(gates[0]);

  const strokes = parts("paint").map(shape);
  const painted = (stroke) => 1 - parseFloat(getComputedStyle(stroke).strokeDashoffset) / 1.01;
  const scene = () => ({
    gate: gates.findIndex((gate) => isHeld([gate])),
    paint: strokes.map(painted),
    hasCoat: distance(place(shape(parts("coat")[0])), place(shape(parts("cardigan")[0]))) < 1,
    hasVest: getComputedStyle(parts("vest")[0]).opacity === "1",
  });

  // Every number that says how these elements look.
  const looks = (elements) =>
    elements.flatMap((element) => {
      const { d, stroke, strokeDashoffset } = getComputedStyle(element);
      const { opacity } = getComputedStyle(element.closest("[data-name]"));
      const matrix = element.getCTM();
      const styles = `${d} ${stroke} ${strokeDashoffset} ${opacity}`.match(/-?[\d.]+(e-?\d+)?/g);
      return [...styles.map(Number), ...[..."abcdef"].map((name) => matrix[name])];
    });
  const difference = (a, b) => a.reduce((most, x, i) => Math.max(most, Math.abs(x - b[i])), 0);

  // Chromium gives each panel's <svg> a clock of its own.
  const clocks = all("svg");
  const at = (time, look) => {
    for (const clock of clocks) clock.setCurrentTime(time / 1000);
    return look();
  };

  // The close-up follows her journey, while the whale and the other insets have their own loop.
  const journey = () => looks(all("#bars path, use"));
  const sideshows = () => looks(all("path:not(#bars path)"));
  const everything = () => [...journey(), ...sideshows()];

  const onOpening = everything();
  let playsUnasked = false;
  for (let tries = 0; tries < 100 && !playsUnasked; tries++) {
    await new Promise((resolve) => setTimeout(resolve, 100));
    playsUnasked = difference(onOpening, everything()) > 1;
  }

  for (const clock of clocks) clock.pauseAnimations();
  const length = Math.max(...all("[dur]").map((each) => each.getSimpleDuration() * 1000));

  // The frames are 50 ms apart, so these moments fall at every point between them.
  const lettingGo = [], strayPaint = [];
  let paintings = 0;
  for (let time = 0; time < length; time += 73) {
    at(time, () => {
      if (!isHeld(rungs)) lettingGo.push(time);
      for (const stroke of strokes.filter((each) => 0.01 < painted(each) && painted(each) < 0.99)) {
        const edge = along(stroke, painted(stroke));
        if (hands().every((hand) => distance(hand, edge) > 50)) strayPaint.push(time);
        paintings++;
      }
    });
  }

  const start = at(0, scene), end = at(length - 1, scene);
  const loopDrift = difference(at(2125, everything), at(2 * length + 2125, everything));
  const lastFrame = at(length - 0.1, journey);
  const tellingFrame = at(3800, sideshows);
  const journeys = journeyTimes.map((time) => at(time, journey));
  const shows = sideshowTimes.map((time) => at(time, sideshows));

  // A viewer that can't animate ignores these elements. A copy has no values left over from them.
  const still = poster.cloneNode(true);
  for (const animation of still.querySelectorAll("animate, animateTransform")) animation.remove();
  poster.replaceWith(still);
  const picture = everything();
  const stillDrift = difference([...lastFrame, ...tellingFrame], picture);

  return {
    playsUnasked, lettingGo, strayPaint, paintings, start, end, loopDrift, stillDrift,
    length, journeys, shows, picture,
  };
}
