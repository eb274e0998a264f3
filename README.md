# In the Event of Ocean

Type a message, and it becomes monkey bars between two continents. A passenger from an airline
safety card crosses them hand over hand, colouring each stroke. If the words run out, she dangles
and a life vest is demonstrated. If they reach land, someone takes her coat.

Send its link, and the card is delivered to someone who can watch it on a phone, and reply.

It's a web page of HTML and SVG, written in Stet. Stet's pages are experimental, and this one and
its posters have only been tried in Chromium.

    stet run --watch     # serves it at http://127.0.0.1:8080
    stet test            # runs the tests, some of which need Chromium
    stet test --scripts  # also checks saved posters, following, layout and clicks, in Chromium
    stet prove           # proves the claims
    stet release         # writes the site to site/dist

## Using it

Choose where you are and where they are, and type. The numbered buoys show the letters still needed.
You can pause her, hurry her, move her with the slider, and zoom the chart. Choosing the other
end's continent turns the crossing round.

- **Your name** and **Their name** are optional. They make the dedication, such as "For Grandma,
  from Ana", and the recipient is the one who takes her coat.
- **Save poster** downloads one SVG file, which loops her whole journey when it's opened in a
  browser. It has no script. A viewer that can't animate SVG gets the ordinary poster's last
  frame, with the whale and the demonstrations stopped partway.
- With **Hurry, calmly** on, the form saves a hurried poster, whose name ends in `-hurried.svg`. She
  crosses at four times her pace, and the colouring and the close-up keep up. All else keeps its
  speed. In either poster she waits 1 s and rests at least 5 s, and the loop is the shortest
  multiple of 6 s that holds all that. Pause and the slider make no difference to a poster.
- **Copy link** copies the address of the delivered card, which has `view=card`. The message and the
  names are always kept in the address, so the page's host and your browser's history can see them.
  The link holds all that was typed, even what's left out or is past the allowance. A line or page
  break in a link's message becomes one space. If the browser won't copy, the card shows the link.
- **The delivered card** has the dedication in place of the form, and prints the message once she has
  arrived or dangles. If the allowance cut the message, "The rest did not travel." is printed under
  it, and takes the place of "You are expected." on the poster. The card has no other apologies.
- **Reply** opens an empty form with the continents and the names exchanged. So that a double
  click opens just that, the spot that was clicked takes no more clicks for half a second, or until
  something is typed.
- **Follow her** zooms in and glides after her, until you zoom or pan by hand. It starts on in a
  delivered card whose letters would be under 24 px tall, but never with reduced motion.
- If your device asks for reduced motion when the card opens, it shows how each journey ends until
  you press Play or Start again.

## What was decided

- A letter spans 400 km, so a crossing takes from 11 to 43 letters. A digit, a mark, or the space
  between two words counts as a letter. Other spaces don't count, so a closing one counts only once
  a letter follows it. The card counts letters, and not keys.
- There's tubing for A to Z, 0 to 9 and `. , ! ? : ; ' " - + / ( ) & ♥`. Accents are dropped, and
  plain equivalents are used, such as SS for ß and an apostrophe for ´. Any other character is left
  out whole, and the card names it as it was typed. That includes ½ and ², which would read as other
  numbers. Anything past 80 letters is left out too, and the card says so. It also says when the
  message box, which holds 240 characters, is full.
- Where left-out characters stand between two that are built as A to Z or 0 to 9, one space is
  built, so 5€50 is 5 50. Elsewhere they leave nothing. So a word with an unbuildable letter inside
  it is split too. A letter's accents and invisible characters split nothing, but an accent that's
  typed as a character of its own, such as ^ or ¨, is left out like any other.
- Each pair of continents has one great-circle route by sea, even if they're neighbours. The Earth is
  turned so that she always goes from left to right. The coasts are freehand.
- A letter is nearly 400 km tall, and she's taller. So each chart pushes the coasts back from its
  route and squares them off at both ports. A message that's too short is then all at sea, and any
  last letter of one that's long enough touches land.
- Where the land behind a port is too narrow for a gate and a greeter, as in Iceland or Iberia, that
  port's charts enlarge it.
- Up to about a fifth more letters than are needed make an arch. Any more go in curved rows, joined
  by switchbacks, so that nothing is ever upside down. The chart zooms out to fit them. From Europe
  to Africa, 12 or 13 letters make an arch, and 14 make rows.
- An arch or a stack of rows may stand over land. The letters keep their size, and the allowance is
  80 on every ocean.
- A word that's longer than a row is split, and the breaks don't follow syllables. A red hyphen
  shows each break between two of A to Z. There's none at a space, or beside a digit or a mark. It's
  a sign, like the arrows, so she never holds or colours it, and it counts as no letter.
- A post has a footing if its foot is on land, and a ripple if that's at sea, where the ripple may
  lap a nearby shore.
- The whale takes the first of a few dozen places that's open water and clear of the bars. A chart
  with none of those free has no whale.
- A name's 24 characters are counted as its box counts them, so an emoji may take two or more. A
  link's name has its blanks tidied first, and is then cut before the first character that won't fit
  whole.
- The codes that override the direction of text count as control characters, so that one name can't
  turn the other round. So do U+FFFE and U+FFFF, which an SVG file can't hold. A name with nothing
  visible in it is no name.
- A long dedication is printed smaller on the poster, on one line. It's held to a width that's
  worked out without measuring, so that everyone saves the same file. Scripts other than Latin may
  be a little squeezed or stretched by that.
- Followed letters are 44 px tall, or more on a large chart. On a chart that's under 250 px wide
  they're below 40 px, since keeping all of her in view comes first.
- In a window that's wider than it's tall, and is at most 1040 px wide or under 700 px tall, a
  delivered card has its chart and print on the left. They stay there while the rest scrolls beside
  them. Swiping the chart pans it, and swiping anywhere else scrolls.
- On a delivered card, names that are too long for their room scroll inside it.
- The delivered chart is the sender's, so it keeps the buoys and the sign for the missing letters.
- A delivered card saves the ordinary poster even while she's hurried, since nothing that its reader
  does may change the card, and that includes its poster. A link doesn't carry the sender's hurry.
- Reply, Back and Forward each open a card afresh: she isn't paused or hurried, and the zoom and
  Follow her are as they'd be for a new visit.

## Limits

- A reload in the middle of very fast typing can lose the last few keys.
- The link that's shown when copying fails doesn't follow later edits.
- A very quick Back, Reply and Back can leave the site.
- A double click on Reply that takes over half a second counts as two clicks.

## The rules

What's proved is the working-out: which letters are built, where she is, and when. That the page and
the poster draw what's worked out, and that each control does the right thing, is only tested. The
proofs don't rule out a panic, or a calculation that never ends.

A *hold* is a place where she puts a hand, and a letter's *link* is the plain bar that leads to it.

**She always has a hand on a rung.**
- *Proved:* Wherever she is on the bars, one hand is exactly on a hold, and her hands take turns. A
  letter has fully risen before she reaches for it, or for the link to it.
- *Only tested:* Each hold is another rung, within reach of the last. One hand takes hold before the
  other lets go, and her arms don't stretch. The hand that's drawn is on a rung that's drawn,
  through edits that bend the route and restack its rows.

**She arrives exactly when the message is long enough.**
- *Proved:* If the message covers the distance, at 400 km a letter, the bars end at the far gate.
  She arrives when she gets there, having passed every letter. If it's shorter, she dangles from its
  last letter, and the count of missing letters is right.
- *Proved:* She doesn't get stuck. Every letter has risen within 6 s of the last edit, and she's
  ready to go on after at most 0.4 s of play. She then keeps a steady pace to the end of the bars.
- *Only tested:* The distances, the counting of spaces as letters, and all that's about land. On all
  42 crossings, as they're drawn, every possible last letter touches the far continent at the length
  needed. At each greater length, that's tried with a closing `.` and `'`, and with sampled words.
  No letter of a shorter message touches any land, its posts stand in the sea, and she comes to rest
  over water. Both gates and the greeter stand on the chosen continents.

**The bars say what was typed.**
- *Proved:* Once the typing has been turned into the card's alphabet, the bars have each of those
  letters once, in order. Letters are dropped only from the end, once 79 or 80 are built, and the
  message is then marked as cut short. Spaces are never doubled, or at either end.
- *Only tested:* Turning the typing into that alphabet, keeping the spaces between words, and the
  letters' shapes. Each Unicode character is blank, or is built, or is named as it was typed, and
  none that's built splits a word or makes up a digit.

**Leaving something out never joins two letters or digits.**
- *Only tested:* No Unicode character vanishes from between two digits, unless it's an accent or is
  invisible. On sampled typing, a space is built just where one is called for.

**A cut message never passes for a whole one.**
- *Proved:* A message is marked as cut exactly when the allowance has dropped one of its letters.
- *Only tested:* The delivered card and both posters say so just when it's marked, and the card does
  only while the message is printed. Text that the full message box refused never reaches the link,
  so unless the allowance cut the message too, only its sender is told of that.

**Her journey belongs to the bars on the page.**
- *Proved:* The bars are always those for the present crossing and message, and she's always on
  them. An edit never carries her over a new letter. If she's still among the letters before the
  change, she keeps her place, as nearly as the new route allows. Otherwise she goes back to the
  last of them, or to the near gate if there are none. Skipping to the ending, as reduced motion
  does, puts her at the end of the bars with every letter risen.
- *Only tested:* The letters before an edit don't rise again. The announcements are right, including
  the ocean that she's above. A reload keeps the card.

**Every letter spans the same ocean.**
- *Only tested:* From port to port, a span is 400 km on every chart, though a squared coast can be
  up to 250 km from its port. Letters are a span apart, on a curve too.

**Extra words curve the route and stay readable.**
- *Proved:* Breaking into rows loses and reorders no letter, and no row has more letters than the
  limit that's set for it.
- *Only tested:* That limit, and all that makes the words readable. On every crossing and at every
  length, letters run from left to right, lean by under 30°, and don't touch. On sampled messages
  and tall stacks, the letters, posts, gates, greeter and passenger are drawn inside the frame and
  clear of the signs and the zoom buttons.

**There's a red hyphen at every break between two letters of a word, and nowhere else.**
- *Proved:* A letter has a hyphen exactly when a switchback follows it, and both it and the
  message's next character are A to Z.
- *Only tested:* The switchbacks are just where the rows break. A hyphen is red, rises and leans
  with its letter, stays inside the frame, and touches no letter, link, sign or zoom button. The
  chart, the close-up and the poster show it alike.

**Ripples and whales belong to the sea.**
- *Only tested:* On all 42 crossings, as they're drawn, a post has a ripple at sea and a footing on
  land. At every length and with sampled words, the whale and its wake touch no land as they drift,
  and keep off the signs, the gates and the hyphens.

**She colours each stroke.**
- *Only tested:* She goes along all of every stroke, and the colour follows her.

**The poster loops her journey, and has no script.**
- *Only tested:* On every crossing, a poster has only listed elements and attributes, which can't
  run or load anything. Seven saved files are played in Chromium, to check her grip between frames,
  the paint, the ending, the loop, and the picture that's left without animation.

**A hurried poster shows the whole journey.**
- *Proved:* In a poster's schedule, she waits 1 s, crosses at her usual pace or four times that, and
  rests at the end of the bars for 5 s or more. No hold is skipped, and her rest isn't sped up. The
  loop is the shortest multiple of 6 s that holds all that.
- *Only tested:* The file follows that schedule. She keeps her grip, colours every stroke, and
  arrives or dangles just as in the ordinary poster. The close-up keeps up, and her coat, her vest,
  the whale and the other insets keep their speed. Four cards are played at both paces in Chromium.

**Without animation, a hurried poster is the same picture as the ordinary one.**
- *Only tested:* With their animations taken out, the two files are the same, whether she waits,
  dangles or arrives.

**Names are only print, and can't break a poster.**
- *Proved:* A name has no character that an SVG file can't hold. Its only blanks are single spaces
  between words, and tidying its blanks loses and reorders nothing else.
- *Only tested:* A name can't add markup or a script to a poster, since `<` and `&` are escaped. The
  right characters count as blanks, and a name is otherwise kept, up to its 24 characters. Names
  change nothing on the poster but its dedication, and typing one doesn't move her. In eight saved
  files, the dedication is whole and clear of its neighbours, and the line of continents is centred.

**A link delivers the card that was written, and its reader can't change it.**
- *Only tested:* A copied link gives the same names, bars and ending, and the very same ordinary
  poster. It does so after the controls are used, and after a reply is written, reloaded and left.
  Forward has all of the reply, however fast it was typed. With 24 Ws for each name and 80 for the
  message, the card fits a phone of 390 by 800, and its ending doesn't shift the controls.

**A double click on Reply opens one empty reply, with the keyboard in its message box.**
- *Only tested:* In five windows, with a mouse and with a finger, two presses up to 0.3 s apart do
  just what one does. A later click on the same spot works.

**While she's followed, she's never out of view.**
- *Only tested:* On sampled messages, and on tall stacks on all 42 crossings, all of her is in the
  narrowest and the widest view twice in each swing, clear of the zoom buttons, and so is the
  greeter when she arrives. The view stops at the chart's edges, and on sampled messages has no
  other jolts. In Chromium, she's in view with letters of 40 px or more through hurrying, the
  slider, Start again, edits and resizing. Following doesn't change the poster.

**A delivered card's reader can see her, whichever way the phone is held.**
- *Only tested:* With a 16 px font, in windows that are wider than they're tall, from 667 by 375
  up, all of the chart shows without scrolling. Up to 932 by 430, so do the print, Follow her and
  Reply, and a finger can scroll to the rest. That's tried at over 100 sizes, with the longest names
  and message. Turning the phone keeps her place, and she's still followed.

**The writer can see what they type.**
- *Only tested:* With a default font from 16 to 24 px, in sampled windows from 390 px wide, the
  message box shows its label and "see you in june" whole, and the page doesn't scroll sideways.

**Checked at run time,** wherever the compiler hasn't proved them: the two continents differ and
have a sea lane, a line has two points, and each index and sum is in range. A failure panics.

## The code

In site/src:

- **rules/** has the geography, the alphabet, the route, her movement and the names, with no vars or
  views. Its `Trip` holds all that has to agree, and knows nothing of the names or the zoom.
- **art/** turns those into sprites, which are plain data.
- **poster/** writes the sprites as an animated SVG file. Its schedule.stet says where she is when.
- **card.stet** keeps the page's one Trip, and the files beside it draw the same sprites on the page.
  **ocean.stet** keeps the zoom, and aims it at her while she's followed.

test/poster.mjs plays saved posters, test/hurried.mjs compares the two paces, and test/lettering.mjs
measures their words. test/following.mjs watches each frame while she's followed, and test/focus.mjs
checks that each control shows when it has the keyboard. test/windows.mjs fits delivered cards to
windows, test/fonts.mjs enlarges the browser's font, and test/reply.mjs double-clicks Reply. They're
JavaScript, since a page test can't open a saved file, keep real time, read the screen, scroll with
a finger or set the browser's font.

It uses Stet's look, icons, toasts and extra/zoomable. No other ready-made part fitted.
