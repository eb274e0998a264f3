# Reviews

## 2027-01-08, second review, of commit 2d10d14

No new bug was found. This looked where the review below didn't, on the built site in Chromium, with
touch emulated. The code hasn't changed since that review, so its bug and questions are still open.

### For the owner to decide

1. **On a phone that's held sideways, trying to scroll loses her.** Open the delivered birthday card
   at 844 by 390, and swipe up on the chart. That pans it and turns Follow her off, as the ticket
   for following asks. But the page hadn't moved after twelve swipes, and Show all, Follow her and
   Reply were all below the window. Only a swipe outside the chart scrolls, on the heading or a
   margin of 17 px. So the scrolling in the earlier review's third question is hard to do.
2. **The reader isn't told that a message was cut.** `Dear Grandma, we are all well and we miss you
   very much. We land at Lisbon at 11:45. Bring a coat` is delivered as ending in AT 11, which looks
   complete. The sender is told "The rest will not travel", but the copied link holds all of it.
3. **The link that's shown when copying fails goes stale.** With the clipboard refused, press Copy
   link, and then edit the message or press Reply. The notice stays, with the old card's link.
   Each press adds another notice, and at 1280 by 800 they cover the end of the message box.
4. **Back straight after Reply can leave the site.** Type a reply of 72 keys, 60 ms apart, and then
   press Back, Reply and Back about 0.1 s apart. That goes to the page before the card. It didn't
   happen at 0.25 s, unless the keys had no gap at all, so a person is unlikely to meet it.

### What was tried, and held

- Taps, a long press, a double tap, a pinch and a fling while she was followed. Composed typing, as
  from a phone's keyboard, with Copy link in the middle of a word. The caret after Forward.
- The slider while letters rise, while it's held, and with reduced motion.
- 252 posters of random letters and marks, on all 42 crossings and at both paces. Each was sound
  XML with its times in order. She never jumped, and had a hand on a rung in each sampled frame.
- Posters of up to 3 MB, played in real time at 60 frames a second with their panels in step.
  Posters in `<img>` and `<object>`, with Cyrillic, Arabic, Hebrew, Vietnamese and emoji names.
- Links with a fragment or a tracking value, messages that look like addresses, and a link of 8,000
  letters. Leaving the page and coming back, with and without the browser's page cache.
- 224 quick, random steps of typing, Reply, Back and Forward, with a pause between Reply and Back.
  Neither card lost or changed anything.
- Widths from 280 to 3840 px, forced colours, a frozen tab, and 240 edits with no growth in memory
  to speak of. With the processor slowed four times, she kept her pace, but a key took about 0.3 s.

## 2027-01-08, of commit 1b3e91b

One bug was found. All of this was done on the built site, in Chromium.

### Bug

**With a very large browser font on a laptop, the message box shows no text.**
- *Input:* Set the browser's default font size to 24 px (`Page.setFontSizes` in the DevTools
  protocol), which isn't the same as zooming. Open the form in a window of 1366 by 650, or 1280 by
  720, and type `hello`.
- *Right answer:* The box shows what's typed, since writing the message is what the page is for. It
  does at 1024 by 700 with the same font.
- *What it did:* The box is 41 px wide, with no room for a letter or the placeholder, and the card's
  edge cuts its label to YOUR MESS. Key presses build HELLO, but can't be seen in the box. Letters
  that are inserted one at a time as text (`Input.insertText`, which stands in for an input method)
  go in backwards, and the bars read OLLEH. With a 16 px font, those read HELLO. At 1536 by 730 the
  order is right, and there's 9 px for the text.

### For the owner to decide

1. **A delivered card ignores "Hurry, calmly" when it saves.** The birthday card's reader presses it
   and saves, and gets the 108 s poster with the ordinary notice. README.md says so, for the sake of
   an earlier ticket's rule, but TICKET.md makes no such exception.
2. **A character that's left out joins its neighbours.** `love you😘see you soon` is built as LOVE
   YOUSEE YOU SOON, `5€50` as 550, and `2×3` as 23. The form names the missing character, but the
   delivered card and the poster don't.
3. **On a phone that's held sideways, she's followed below the window's edge.** At 844 by 390, the
   delivered birthday card's chart is 477 px tall. Until its reader scrolled, part or all of her was
   off the screen at each of 97 places along the bars. "Never out of view" holds only of the chart.
4. **A double click on Reply takes the keyboard from the message box.** At 1280 by 800, the second
   click lands on Save poster. Typing `thank you` then writes nothing, and its space saves an empty
   poster.
5. **A reload during fast typing loses keys,** as README.md says. Of 78 keys, it lost 3 when they
   were 70 ms apart, and 6 at 30 ms. It lost none at 120 ms.

### What was tried, and held

- The ticket's cards, at both paces and paused: the files' names, the loops, and the same picture
  without animation. Hurried posters of up to 80 letters saved and opened in under a second.
- About 900 random edits, changes of continent, pauses and slider moves while she was followed, at
  three widths. She kept a hand on a drawn rung, stayed in the chart's view, and arrived only when
  she should.
- All 42 crossings by eye, at the longest arch, the shortest stack and 80 letters. In a test that
  isn't committed, every possible last letter touched land at four lengths on each crossing.
- Links from a subfolder, with broken escapes, repeated or unknown values, and `&view=card` in the
  message. Two cards and their replies in one tab, with Back, Forward and reloads among them.
- Undo, pasted line breaks, a dead key, odd Unicode, names that run right to left, the continent
  menus by keyboard, dark mode and reduced motion.
