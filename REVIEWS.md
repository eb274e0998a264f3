# Reviews

## 2027-01-08, of commit 1b3e91b

One bug was found. All of this was done on the built site, in Chromium.

### Bug

**With a very large browser font on a laptop, the message box shows no text.**
- *Input:* Set the browser's default font size to 24 px (`Page.setFontSizes` in the DevTools
  protocol), which isn't the same as zooming. Open the form in a window of 1366 by 650, or 1280 by
  720, and type `hello`.
- *Right answer:* The box shows what's typed, since writing the message is what the page is for. It
  does at 1024 by 700 with the same font.
- *What it did:* The box is 41 px wide, with no room for a letter or the placeholder, and the card's
  edge cuts its label to YOUR MESS. Key presses build HELLO, but can't be seen in the box. Letters
  that are inserted one at a time as text (`Input.insertText`, which stands in for an input method)
  go in backwards, and the bars read OLLEH. With a 16 px font, those read HELLO. At 1536 by 730 the
  order is right, and there's 9 px for the text.

### For the owner to decide

1. **A delivered card ignores "Hurry, calmly" when it saves.** The birthday card's reader presses it
   and saves, and gets the 108 s poster with the ordinary notice. README.md says so, for the sake of
   an earlier ticket's rule, but TICKET.md makes no such exception.
2. **A character that's left out joins its neighbours.** `love you😘see you soon` is built as LOVE
   YOUSEE YOU SOON, `5€50` as 550, and `2×3` as 23. The form names the missing character, but the
   delivered card and the poster don't.
3. **On a phone that's held sideways, she's followed below the window's edge.** At 844 by 390, the
   delivered birthday card's chart is 477 px tall. Until its reader scrolled, part or all of her was
   off the screen at each of 97 places along the bars. "Never out of view" holds only of the chart.
4. **A double click on Reply takes the keyboard from the message box.** At 1280 by 800, the second
   click lands on Save poster. Typing `thank you` then writes nothing, and its space saves an empty
   poster.
5. **A reload during fast typing loses keys,** as README.md says. Of 78 keys, it lost 3 when they
   were 70 ms apart, and 6 at 30 ms. It lost none at 120 ms.

### What was tried, and held

- The ticket's cards, at both paces and paused: the files' names, the loops, and the same picture
  without animation. Hurried posters of up to 80 letters saved and opened in under a second.
- About 900 random edits, changes of continent, pauses and slider moves while she was followed, at
  three widths. She kept a hand on a drawn rung, stayed in the chart's view, and arrived only when
  she should.
- All 42 crossings by eye, at the longest arch, the shortest stack and 80 letters. In a test that
  isn't committed, every possible last letter touched land at four lengths on each crossing.
- Links from a subfolder, with broken escapes, repeated or unknown values, and `&view=card` in the
  message. Two cards and their replies in one tab, with Back, Forward and reloads among them.
- Undo, pasted line breaks, a dead key, odd Unicode, names that run right to left, the continent
  menus by keyboard, dark mode and reduced motion.
