# Reviews

## 9 January 2027, at dfa1eb8

**No bug was found.** All of this was tried on the built site, in Chromium.

- 476 random drafts were opened by links from a separate encoder, and compared with a separate model
  of the game. The 213 pars, their copied links, the 263 refusals and about 1,400 presses and hints
  all agreed.
- Titles with a byte order mark, a zero byte, line breaks, markup, direction marks, wide spaces and
  half an emoji, and typing by an input method.
- Links that were cut, badly escaped, doubled or followed by punctuation, and one opened over the
  editor. Back and Forward, and a page that came back from the browser's cache after another tab's moves.
- Double clicks and double taps on "Remove", two tabs, tabs on two older versions, full storage, a
  damaged list of bests, a killed browser, midnight, and time zones of +14 and -11 hours.
- Six sizes of screen, a heap of nine rows, and a hint 29 presses into an order of 2,806 positions.

### For the owner to decide

These were seen, and could hurt a player, but README.md allows them or an owner could want them. The
worst is first.

1. **An everyday Chinese, Japanese or Korean title gives a link of over 100 characters, even with two
   columns.** This is README.md's open question. Copy order 1, and title it
   `お誕生日おめでとう！この難しい問題を八回以内で解けるかな？頑張って挑戦してね` (38 characters). The link has
   117 characters after the "#", and the page says only "Copied." A Chinese greeting of 38 gave 114,
   and a Korean one of 40 gave 110. Each link is whole, but the ticket asks for at most 100.
2. **A crash can take a whole made order.** Make one, choose "Play it", and kill the browser 20
   seconds later. The draft and the entry in "My orders" are both gone, so without a link the order
   has to be made again. README.md names this limit. Only bests are kept safe from a crash.
3. **Made work can be replaced or removed with no warning and no way back.** "Copy the open order"
   replaces the draft at one click, and on a phone it's right beside the title. "Remove" drops what
   may be the only copy of an order. A friend's link with the same stones replaces your own title.
4. **Typing at the start of a long title eats its end.** Type `A puzzle for my dear friend Alexandria`,
   go to the start, and type `Hard! `. It becomes `Hard! A puzzle for my dear friend Alexan`, and Ctrl+Z
   doesn't bring the rest back. On a phone, the end is out of sight as it goes.
5. **The card goes on saying "Copied." after another link has been copied.** Copy a made order's link
   from its card. Open the editor, add a lump, copy that link, and close it. The card shows the first
   link and "Copied.", while the clipboard has the second.
6. **A link with one wrong letter can open other stones under the right title.** It's rare: 1 of the
   1,701 such changes to a copy of order 2, and none of the 2,709 to a copy of order 18.
   `#BB8FhC5kjXrQG0_QrohFcVqdw3Q.2`, with a "V" for a "t", opens "What Is Left" with Par 2 and not 3.
   README.md says that there's no checksum.

Two of README.md's limits aren't quite what happens. A tab on the version before made orders didn't
drop their presses: it saved nothing, and said so. And a short link that an older tab has refused
doesn't open on a reload: it has to be opened again.
