# Reviews

## 9 January 2027, at dfa1eb8

**No bug was found.** All of this was tried on the built site, in Chromium.

- 476 random drafts were opened by links from a separate encoder, and compared with a separate model
  of the game. The 213 pars, their copied links, the 263 refusals and about 1,400 presses and hints
  all agreed.
- Titles with a byte order mark, a zero byte, line breaks, markup, direction marks, wide spaces and
  half an emoji, and typing by an input method.
- Links that were cut, badly escaped, doubled or followed by punctuation, and one opened over the
  editor. Back and Forward, and a page that came back from the browser's cache after another tab's moves.
- Double clicks and double taps on "Remove", two tabs, tabs on two older versions, full storage, a
  damaged list of bests, a killed browser, midnight, and time zones of +14 and -11 hours.
- Six sizes of screen, a heap of nine rows, and a hint 29 presses into an order of 2,806 positions.

### For the owner to decide

These were seen, and could hurt a player, but README.md allows them or an owner could want them. The
worst is first.

1. **An everyday Chinese, Japanese or Korean title gives a link of over 100 characters, even with two
   columns.** This is README.md's open question. Copy order 1, and title it
   `お誕生日おめでとう！この難しい問題を八回以内で解けるかな？頑張って挑戦してね` (38 characters). The link has
   117 characters after the "#", and the page says only "Copied." A Chinese greeting of 38 gave 114,
   and a Korean one of 40 gave 110. Each link is whole, but the ticket asks for at most 100.
2. **A crash can take a whole made order.** Make one, choose "Play it", and kill the browser 20
   seconds later. The draft and the entry in "My orders" are both gone, so without a link the order
   has to be made again. README.md names this limit. Only bests are kept safe from a crash.
3. **Made work can be replaced or removed with no warning and no way back.** "Copy the open order"
   replaces the draft at one click, and on a phone it's right beside the title. "Remove" drops what
   may be the only copy of an order. A friend's link with the same stones replaces your own title.
4. **Typing at the start of a long title eats its end.** Type `A puzzle for my dear friend Alexandria`,
   go to the start, and type `Hard! `. It becomes `Hard! A puzzle for my dear friend Alexan`, and Ctrl+Z
   doesn't bring the rest back. On a phone, the end is out of sight as it goes.
5. **The card goes on saying "Copied." after another link has been copied.** Copy a made order's link
   from its card. Open the editor, add a lump, copy that link, and close it. The card shows the first
   link and "Copied.", while the clipboard has the second.
6. **A link with one wrong letter can open other stones under the right title.** It's rare: 1 of the
   1,701 such changes to a copy of order 2, and none of the 2,709 to a copy of order 18.
   `#BB8FhC5kjXrQG0_QrohFcVqdw3Q.2`, with a "V" for a "t", opens "What Is Left" with Par 2 and not 3.
   README.md says that there's no checksum.

Two of README.md's limits aren't quite what happens. A tab on the version before made orders didn't
drop their presses: it saved nothing, and said so. And a short link that an older tab has refused
doesn't open on a reload: it has to be opened again.

## 9 January 2027, at 1e56dcf

**One bug was found.** This review looked where the last one didn't, on the built site in Chromium.

### The bug: tabs that save at nearly the same time lose each other's orders and presses

It takes two tabs within about half a second, or longer on a day that's slow to make. No tab warns of it.

**A made order goes missing from "My orders".** In a new browser, open these in two background tabs
at once, as "Open all" does for a folder of bookmarks:

    #AfWaeuKvbimaLf4nnrWG6HXEWpFs.2
    #BB8FhC5kjXrQG0_QrohFctqdw3Q.2

- *The right answer:* the list has both. README.md says that it "has each made order that has been opened".
- *What it did:* the tabs showed "A First Pinch" and "What Is Left", but the list had only "What Is
  Left", in 5 tries of 5. Reloading the first tab showed "What Is Left" too. Its link had been taken
  out of the address, so the page had no way back to that order. Of three links, one or two were lost.
- *At a hand's pace:* first choose "Today's order", go by "Previous day" to 11 December 2026, and close
  the tab. Links that were opened half a second apart then lost the first order, in 5 tries of 5. With
  13 March 2027 saved as the open order, three links a second apart left one entry, in 4 of 4.
- Nothing was lost with links three seconds apart after 11 December, or 0.15 seconds apart in a new browser.

**A press in another order is lost too.** Have order 5 open in one tab, and 12 December 2026 in
another. Choose "Previous day" there, and 0.2 seconds later press row 1 in the first tab, which shows
Presses 1. Wait two seconds, and in that tab open order 1 and then order 5.

- *The right answer:* Presses 1. "An order keeps its presses while others are played", and the tabs
  weren't playing the same order.
- *What it did:* Presses 0, in 5 tries of 5. With three seconds between the two moves, it kept the press.

Bests were safe: two tabs that filled different orders in the same instant kept both.

### What else was tried

- All eighteen orders and 205 market days, from 1969 to 2100, were read from the drawing, solved by a
  separate model and filled at par, going on by N. Every par agreed, and no day's stones came twice.
- About 2,800 random steps by mouse, touch and key, many while pieces were falling. The stones, jars,
  forecasts, hints, verdicts and bests agreed with the model.
- About 3,000 random steps in the editor, by mouse and keyboard. Its fields, its drawing, the saved
  draft and 589 pars agreed with the model.
- Double clicks on buttons that close a dialog or change the order, clicks outside a dialog, and the
  keys after a focused button has gone.
- Storage that the browser blocks, seven locales, high contrast, twelve sizes of window, and links
  with a query or "index.html" before the "#".

### For the owner to decide

1. **An English greeting with many emoji can pass 100 characters too.** With the stones of the
   ticket's case 3, `🎂🎉❤️👍🏽🦚💎⭐✨🔥🥳 Happy birthday Grandma! 🇬🇧🎈` gives 116, and
   `С днём рождения, бабушка — «реши» №5 🎂🎉❤` gives 101. Both open whole. This is README.md's open question.
2. **The peacock gets too small to read on a short laptop screen.** At 1366 by 625, open a made order
   with a title of two lines, and copy its link. The feathers' numbers are about 5 pixels high, and
   they're the only way to choose one of the eighteen.
3. **Z doesn't undo on a Russian keyboard layout,** though Ctrl+Z does. On a French one, the top row's
   number keys press a row only with Shift.
