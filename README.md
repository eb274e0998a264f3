# In the Event of Ocean

This is a web page for sending a short message to someone on another continent. Your letters become
monkey bars across the sea, and a passenger from an airline safety card crosses them hand over hand.
If the words run out, she dangles and a life vest is demonstrated. If they reach land, someone takes
her coat. You can save her journey as an animated poster, or send it as a link.

## Try it

You need Stet, and node 22.15 or later. Start the page from this folder:

    stet run --watch

1. Open http://127.0.0.1:8080. You are in North America, and they are in Europe.
2. Type `Ana` in **Your name**, and `Grandma` in **Their name**.
3. Replace the message with `hi`. She soon runs out of bars, and the card says "She is dangling
   above the Atlantic. This is normal. Type 13 more letters to reach Lisbon."
4. Replace it with `see you in june`. The card says "Your message reaches Lisbon. She is on her
   way." About 40 seconds later, it says "She has arrived in Lisbon. Grandma is there to take her
   coat."
5. Press **Save poster**. The card says "Your poster is ready. Open it in a browser to see it move."
   The file is `in-the-event-of-ocean-north-america-to-europe.svg`.
6. Press **Copy link**. The card says "Link copied. Please pass it to the far continent." This is
   the link:

       http://127.0.0.1:8080/?from=north_america&to=europe&sender=Ana&recipient=Grandma&message=see%20you%20in%20june&view=card

7. Open it to see the delivered card. It says "For Grandma, from Ana" and "A message is on its way
   from Kitty Hawk." When she arrives, SEE YOU IN JUNE is printed under the chart.

That link works only on your own computer. To send one to someone else, run `stet release`, put the
folder site/dist on a web host, and write your card there.

## Using it

- Choose where you are and where they are, and type. The numbered buoys show the letters that are
  still needed. Choosing the other end's continent turns the crossing round.
- The names are optional. They make the dedication, and the recipient takes her coat.
- You can pause her, hurry her, start again, move her with the slider, and zoom the chart.
- **Follow her** zooms in and glides after her, until you zoom or pan by hand.
- **Save poster** downloads one SVG file, which loops her whole journey. While **Hurry, calmly** is
  on, the form saves a hurried poster, whose name ends in `-hurried.svg`.
- **Copy link** copies the delivered card's address. If the browser won't copy, the card shows it.
- **Reply**, on a delivered card, opens an empty form with the continents and the names exchanged.
- If your device asks for reduced motion when the card opens, it shows how each journey ends until
  you press Play or Start again.

The message and the names are always kept in the address, so the page's host and your browser's
history can see them.

## Limits

- Stet's pages are experimental. This page and its posters have only been tried in Chromium.
- A message can have 80 letters, on every ocean. Its box holds 240 characters, and a name's holds 24.
- Text that the full message box refused never reaches the link. So only the sender hears of it,
  unless the message was also cut at 80 letters.
- An accent that's typed by itself, such as ^ or ¨, is left out, and so splits a word.
- A reload in the middle of very fast typing can lose the last few keys.
- The link that's shown when copying fails doesn't follow later edits.
- A very quick Back, Reply and Back can leave the site.
- A double click on Reply that takes over half a second counts as two clicks.
- In a window of about 1041 by 700, very wide names can push a cut message's notice just below it.
- On a chart that's under 250 px wide, followed letters are under 40 px tall, since keeping all of
  her in view comes first.
- A poster may squeeze or stretch a dedication a little, if it isn't in the Latin script.

## What was decided

### The message

- A letter spans 400 km, so a crossing takes from 11 to 43 letters. A digit, a mark, or the space
  between two words counts as a letter. The card counts letters, and not keys, so a closing space
  counts only once a letter follows it, and any other extra one doesn't count.
- There's tubing for A to Z, 0 to 9 and `. , ! ? : ; ' " - + / ( ) & ♥`. Accents are dropped, and
  plain equivalents are used, such as SS for ß and an apostrophe for ´.
- Any other character is left out whole, and the form names it as it was typed. That includes ½ and
  ², which would read as other numbers.
- Left-out characters build one space if they stand between two that are built as A to Z or 0 to 9,
  even inside a word. So 5€50 is 5 50. Elsewhere they leave nothing. A letter's accents and
  invisible characters split nothing.
- Anything past the allowance of 80 letters is cut. The form says so, and also says when its box is
  full. "The rest did not travel." is printed under a cut message on the delivered card, and takes
  the place of "You are expected." on the poster.

### The names

- A name's characters are counted as its box counts them, so an emoji may take two or more. A link's
  name has its blanks tidied, and is then cut before the first character that won't fit whole.
- Control characters count as blanks. So do the codes that override the direction of text, so that
  one name can't turn the other round, and U+FFFE and U+FFFF, which an SVG file can't hold. A name
  with nothing visible in it is no name.

### The chart

- Each pair of continents has one great-circle route by sea, even if they're neighbours. The Earth
  is turned so that she always goes from left to right. The coasts are freehand.
- A letter is nearly 400 km tall, and she's taller. So each chart pushes the coasts back from its
  route and squares them off at both ports. Land that's too narrow for a gate and a greeter, as in
  Iceland or Iberia, is enlarged on that port's charts.
- Up to about a fifth more letters than are needed make an arch. Any more go in curved rows, joined
  by switchbacks, so that nothing is upside down. From Europe to Africa, 12 or 13 letters make an
  arch, and 14 make rows. Either may stand over land. The letters keep their size, and the chart
  zooms out to fit them.
- A word that's longer than a row is split, without regard to syllables. A red hyphen shows each
  break between two of A to Z, and no other. It's a sign, so she never holds or colours it, and it
  counts as no letter.
- A post at sea has a ripple, which may lap a nearby shore. One on land has a footing.
- The whale takes the first of a few dozen places that's open water and clear of the bars. A chart
  with none of those free has no whale.
- Followed letters are 44 px tall, or more on a large chart. Follow her starts on in a delivered
  card whose letters would be under 24 px tall, but never with reduced motion.

### The poster

- In a hurried poster she crosses at four times her pace, and the colouring and the close-up keep
  up. All else keeps its speed. Pause and the slider make no difference to either poster.
- A viewer that can't animate SVG gets the ordinary poster's last frame, with the whale and the
  demonstrations stopped partway.
- A long dedication is printed smaller, on one line. Its width is worked out without measuring, so
  that everyone saves the same file.

### The link and the delivered card

- A link has `view=card`, and holds all that was typed, even what's left out or cut. It doesn't
  carry the sender's hurry. A line or page break in its message becomes one space.
- The delivered card has the dedication in place of the form, and prints the message once she has
  arrived or dangles. It apologises for nothing but a cut. Its chart is the sender's, with the buoys
  and the sign for the missing letters.
- Nothing that its reader does may change the card. So it saves the ordinary poster, even while
  she's hurried.
- In a window that's wider than it's tall, and is at most 1040 px wide or under 700 px tall, the
  chart and the print stay on the left while the rest scrolls beside them. Swiping the chart pans
  it, and swiping anywhere else scrolls. In any window, names too long for their room scroll in it.
- Reply, Back and Forward each open a card afresh. She isn't paused or hurried, and the zoom and
  Follow her are as they'd be on a new visit.
- After a click on Reply, that spot takes no more clicks for half a second, or until something is
  typed.

## What's proved, and what's only tested

The working-out is proved: which letters are built, where she is, and when. That the page and the
poster draw what's worked out, and that each control does the right thing, is only tested. The
proofs don't rule out a panic, or a calculation that never ends.

Some things are checked as the page runs, wherever the compiler hasn't proved them, and a failure
panics. The two continents must differ and have a sea lane, a line must have two points, and each
index and sum must be in range.

Below, a *hold* is a place where she puts a hand, and a letter's *link* is the plain bar that leads
to it.

**She always has a hand on a rung, and she colours each stroke.**
- *Proved:* Wherever she is on the bars, one hand is exactly on a hold, and her hands take turns. A
  letter has fully risen before she reaches for it, or for its link.
- *Only tested:* Each hold is another rung, within reach of the last. One hand takes hold before the
  other lets go, and her arms don't stretch. The hand that's drawn is on a rung that's drawn,
  through edits that bend the route and restack its rows. She goes along all of every stroke, and
  the colour follows her.

**She arrives exactly when the message is long enough.**
- *Proved:* If the message covers the distance, at 400 km a letter, the bars end at the far gate.
  She arrives when she gets there, having passed every letter. If it's shorter, she dangles from its
  last letter, and the count of missing letters is right.
- *Proved:* She doesn't get stuck. Every letter has risen within 6 s of the last edit, and she's
  ready to go on after at most 0.4 s of play. She then keeps a steady pace to the end of the bars.
- *Only tested:* The distances are right, and a space counts as a letter. On all 42 crossings, as
  they're drawn, every possible last letter touches the far continent at the length needed. At each
  greater length, that's tried with a closing `.` and `'`, and with sampled words. No letter of a
  shorter message touches any land, its posts stand in the sea, and she comes to rest over water.
  Both gates and the greeter stand on the chosen continents.

**The bars say what was typed, and a cut message never passes for a whole one.**
- *Proved:* Once the typing has been turned into the card's alphabet, the bars have each of those
  letters once, in order. Letters are dropped only from the end, once 79 or 80 are built, and the
  message is marked as cut exactly then. Spaces are never doubled, or at either end.
- *Only tested:* The typing is turned into that alphabet rightly, the spaces between words are kept,
  and the letters have their shapes. Each Unicode character is blank, or is built, or is named as it
  was typed, and none that's built splits a word or makes up a digit.
- *Only tested:* Leaving something out never joins two letters or digits. No Unicode character
  vanishes from between two digits, unless it's an accent or is invisible, and on sampled typing a
  space is built just where one is called for.
- *Only tested:* The delivered card and both posters tell of a cut just when the message is marked,
  and the card does only while the message is printed.

**Her journey belongs to the bars on the page.**
- *Proved:* The bars are always those for the present crossing and message, and she's always on
  them. An edit never carries her over a new letter. If she's still among the letters before the
  change, she keeps her place, as nearly as the new route allows. Otherwise she goes back to the
  last of them, or to the near gate if there are none. Skipping to the ending, as reduced motion
  does, puts her at the end of the bars with every letter risen.
- *Only tested:* The letters before an edit don't rise again. The announcements are right, including
  the ocean that she's above. A reload keeps the card.

**Every letter spans the same ocean, and extra words curve the route and stay readable.**
- *Proved:* Breaking into rows loses and reorders no letter, and no row has more letters than the
  limit that's set for it. A letter has a hyphen exactly when a switchback follows it, and both it
  and the message's next character are A to Z.
- *Only tested:* From port to port, a span is 400 km on every chart, though a squared coast can be
  up to 250 km from its port. Letters are a span apart, on a curve too.
- *Only tested:* The rows' limit is right, and the switchbacks are just where the rows break. On
  every crossing and at every length, letters run from left to right, lean by under 30°, and don't
  touch. On sampled messages and tall stacks, the letters, posts, gates, greeter and passenger are
  drawn inside the frame, clear of the signs and the zoom buttons.
- *Only tested:* A hyphen is red, rises and leans with its letter, stays inside the frame, and
  touches no letter, link, sign or zoom button. The chart, the close-up and the poster show it alike.

**Ripples and whales belong to the sea.**
- *Only tested:* On all 42 crossings, as they're drawn, a post has a ripple at sea and a footing on
  land. At every length and with sampled words, the whale and its wake touch no land as they drift,
  and keep off the signs, the gates and the hyphens.

**A poster loops her whole journey at either pace, and has no script.**
- *Proved:* In a poster's schedule, she waits 1 s, crosses at her usual pace or four times that, and
  rests at the end of the bars for 5 s or more. No hold is skipped, and her rest isn't sped up. The
  loop is the shortest multiple of 6 s that holds all that.
- *Only tested:* The file follows that schedule. On every crossing, it has only listed elements and
  attributes, which can't run or load anything. At both paces she keeps her grip between frames,
  colours every stroke and ends the same way. When she's hurried the close-up keeps up, and her
  coat, her vest, the whale and the other insets keep their speed. Without animation, the two files
  are the same picture. Seven saved files are played in Chromium, and four more cards at both paces.

**Names are only print, and can't break a poster.**
- *Proved:* A name has no character that an SVG file can't hold. Its only blanks are single spaces
  between words, and tidying its blanks loses and reorders nothing else.
- *Only tested:* A name can't add markup or a script to a poster, since `<` and `&` are escaped. The
  right characters count as blanks, and a name is otherwise kept, up to its 24 characters. Names
  change nothing on the poster but its dedication, and typing one doesn't move her. In eight saved
  files, the dedication is whole and clear of its neighbours, and the line of continents is centred.

**A link delivers the card that was written, and its reader can answer it but can't change it.**
- *Only tested:* A copied link gives the same names, bars and ending, and the very same ordinary
  poster. It does so after the controls are used, and after a reply is written, reloaded and left.
  Forward has all of the reply, however fast it was typed.
- *Only tested:* A double click on Reply opens one empty reply, with the keyboard in its message
  box. In five windows, with a mouse and with a finger, two presses up to 0.3 s apart do just what
  one does. A later click on the same spot works.

**While she's followed she's never out of view, whichever way a reader's phone is held.**
- *Only tested:* On sampled messages, and on tall stacks on all 42 crossings, all of her is in the
  narrowest and the widest view twice in each swing, clear of the zoom buttons. So is the greeter
  when she arrives. The view stops at the chart's edges, and on sampled messages has no other jolts.
  In Chromium, she's in view with letters of 40 px or more through hurrying, the slider, Start
  again, edits and resizing. Following doesn't change the poster.
- *Only tested:* With a 16 px font, all of a delivered chart shows without scrolling in windows that
  are wider than they're tall, from 667 by 375 up. Up to 932 by 430, so do the print, Follow her and
  Reply, and a finger can scroll to the rest. That's tried at over 100 sizes, with the longest names
  and message. With 24 Ws for each name and 80 for the message, the card fits a phone of 390 by 800,
  and its ending doesn't shift the controls. Turning the phone keeps her place, and she's still
  followed.

**The writer can see what they type.**
- *Only tested:* With a default font from 16 to 24 px, in sampled windows from 390 px wide, the
  message box shows its label and "see you in june" whole, and the page doesn't scroll sideways.

## The code

The page is HTML and SVG, written in Stet. These commands check it:

    stet test            # runs the tests, some of which need Chromium
    stet test --scripts  # also runs the scripts in test/, in Chromium
    stet prove           # proves the claims

The program is in site/src. Each file's tests are beside it, and the page tests share the helpers in
browsing.tests.

- **rules/** has the geography, the alphabet, the route, her movement and the names, with no vars or
  views. A `Writing` is all that's written on a card, and a `Trip` keeps the bars and her place on
  them in agreement. journey.stet decides whether she has arrived, and which ending a message gets.
- **art/** turns those into sprites, which are plain data.
- **poster/** writes the sprites as an animated SVG file. Its `Schedule` says where she is when.
- **card.stet** keeps the open card, with the page's one Trip.
- **playback.stet** keeps the pause, the pace and reduced motion, and **clock.stet** lets time pass.
- **address.stet** reads and writes the address, and **history.stet** keeps it in step with the card.
- The other files, from **app.stet** down, draw the page. **ocean.stet** also keeps the zoom, and
  follows her. site/style.css ends with the delivered card's three layouts.

The scripts in test/ are JavaScript, since a page test can't open a saved file, keep real time, read
the screen, scroll with a finger, set the browser's font or refuse the clipboard. Each begins by
saying what it checks. In test/support, chromium.mjs drives the browser, cards.mjs opens cards and
posters, and page.mjs and watching.mjs run in the tab.

The page uses Stet's look, icons, toasts and extra/zoomable. No other ready-made part fitted.
