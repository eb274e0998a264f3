# In the Event of Ocean

Type a message, and it becomes monkey bars between two continents. A passenger from an airline
safety card crosses them hand over hand, colouring each stroke. If the words run out, she dangles
and a life vest is demonstrated. If they reach land, someone takes her coat.

It's a web page of HTML and SVG, written in Stet. Stet's pages are experimental, and this one and
its posters have only been tried in Chromium.

    stet run --watch    # serves it at http://127.0.0.1:8080
    stet test           # runs the tests, a few of which need Chromium
    stet prove          # proves the claims
    stet release        # writes the site to site/dist

## Using it

Choose where you are and where they are, and type. The numbered buoys show the letters still needed.
You can pause her, hurry her, move her with the slider, and zoom the chart.

- **Save poster** downloads one SVG file, which loops her whole journey when it's opened in a
  browser. It has no script. A viewer that can't animate SVG gets the last frame.
- **Copy link** copies the card's address. The message is always kept there, so the page's host and
  your browser's history can see it.
- If your device asks for reduced motion, the card shows how each journey ends until you press Play.

## What was decided

- A letter spans 400 km, so a crossing takes from 11 to 43 letters. A digit, a mark, or the space
  between two words counts as a letter. Other spaces don't count.
- There's tubing for A to Z, 0 to 9 and `. , ! ? : ; ' " - + / ( ) & ♥`. Accents are dropped. Any
  other character is left out, as is anything past 80 letters, and the card says so.
- Each pair of continents has one great-circle route by sea, even if they're neighbours. The Earth is
  turned so that she always goes from left to right. The coasts are freehand.
- Up to about a fifth more letters than are needed make an arch. Any more go in curved rows, joined
  by switchbacks, so that nothing is ever upside down. A tall stack of rows can stand over land, and
  the chart zooms out to fit it.

## The rules

| Rule | Proved | Only tested |
|-|-|-|
| She always has a hand on a rung | In every pose along the course, one hand is exactly on her current hold, and her hands take turns. Whatever is typed or pressed, she never holds or reaches for one that's still rising. | Each hold is a rung on a bar, within reach of the last, and rises with its letter. One hand takes hold before the other lets go. Her arms don't stretch. The poster keeps her hand still between its frames. |
| She arrives exactly when the message is long enough | The course has a gangway to the far shore exactly when letters × 400 km covers the distance. She counts as arrived exactly when she's on the last hold of such a course. Once the letters are up and she has raised her hand, she moves at her pace until the bars end. The count of missing letters is right. Spaces are never doubled, or at either end. | The distances. The gangway ends at the gate. On all 42 crossings, the last letter's place touches the right land, and a shorter message ends at sea. |
| Every letter spans the same ocean | | A span is 400 km along the direct route on every chart, and letters are a span apart, on a curve too. |
| Extra words curve the route and stay readable | Breaking into rows loses and reorders no letter, and no row is too wide. | On every crossing and at every length, letters run from left to right, lean by under 30°, and don't touch. On sampled messages, they stay in the frame and clear of the corner signs. |
| She colours each stroke | | She goes along all of every stroke, and the colour follows her. |

Nothing is proved about what the page or the poster draws. Tests read back the signs, the
announcements, her hands, the paint and the saved file.

## The code

In site/src:

- **rules/** has the geography, the alphabet, the route and her movement, with no vars or views.
- **art/** turns those into sprites, which are plain data.
- **poster/** writes the sprites as an animated SVG file.
- **card.stet** is the page's state, and the files beside it draw the same sprites on the page.

It uses Stet's look, icons, toasts and extra/zoomable. No other ready-made part fitted.
