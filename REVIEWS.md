# Reviews

## 2027-01-09, of 844d02b

**Tried, in Chromium unless it says otherwise:**

- 1,000 generated descriptions with sums, `until`, `align`, groups, variants and pins. The Markdown of about 2,000 of their figures was held to a new model, over 40,000 messages. No offset, width, octet or least value was wrong, nor any formula for an end, and no moved pin was missed.
- About 970 such descriptions with typing mistakes put in. None made the page panic.
- Names with markup, emoji and odd spaces, numbers past 2^53, 64-bit masks, and a phone's width. Some 25 edges of the notation were tried by `stet eval`.
- Pinning twice, Undo and Redo, New and Open over typed work, opening a file twice, two tabs, and full storage.
- Seven texts at the limits. The slowest, with 128 variants of 1,900 lengths that vary, took 13 s to load, type and copy.

### Bugs, worst first

**1. A variant is given another variant's name, on the page and in the exports.**

```
Type: 8
Code: 8
when Type = 1: Cell
  when Code = 1: Start
    Cell: 16
  when Code = 2: Stop
    Cause: 16
when Type = 2: Bearer
  when Code = 1: Add
    Bearer: 16
  when Code = 2: Delete
    Reason: 16
```

- Right: the figure with Reason is headed "Bearer (Type = 2), Delete (Code = 2)". The text calls it that, and README.md says that each export says which variant it's for. Headers like this one are common, as in ICMP.
- Seen: "Bearer (Type = 2), Stop (Code = 2)" in the drawing, the copied text and the Markdown, and the SVG is saved as message-bearer-stop.svg. The buttons under Bearer read "1 Start" and "2 Stop", and Add and Delete are never shown. The page says "No problems."

**2. Undo after New or Open adds a line of the previous message to the new one.**

Type `Type: 8` and `CRC: 16`. Click CRC's box, and "Pin at 8". Open a file of the lines `title Release`, `Cause: 8` and `Timer: 8`, which ends with a line break, and answer Replace. Press Ctrl+Z.

- Right: either the previous message comes back whole, or nothing changes. Nobody wrote a Release with a CRC.
- Seen: Release gains a last line, `CRC: 16`, and goes from 16 bits to 32. The page says "No problems.", and the line is still there after a reload. Redo makes it `CRC: 16 @ 8CRC: 16 @ 8`.
- It happens too with New and "TCP header", and if the earlier edit was to select the line and delete it. It also happens after a second tab has changed the text, and the damage then reaches both tabs. It didn't happen after every edit that was tried.

**3. A 64-bit type field can't have its larger values.**

Type `Magic: 64`, and `when Magic = 0xFFFFFFFFFFFFFFFF` over `A: 8`.

- Right: a variant for that value. It fits the field, and README.md gives no limit on values.
- Seen: the block isn't drawn, and the problem says "Name a type field and one of its values", which the line does. 0x100000000000000 is taken.

### For the owner to decide

Each of these follows README.md or looks deliberate, but could hurt someone.

1. **Should a value that's listed under one Type be drawn under every Type?** In bug 1's text, give Add and Delete the codes 3 and 4, and end with `CRC: 8 @ 32`. The page draws eight variants, four of which the text doesn't describe, such as "Cell (Type = 1), Add (Code = 3)", and flags CRC in those four. Nine types with two codes each are refused as "more than 128 variants", though the text lists 18.
2. **Should "Every pin holds" mention the values that it hasn't checked?** With `T: 8`, an 8-bit field under each of `when T = 1` and `when T = 2`, and `CRC: 8 @ 16`, it says "Every pin holds in all 2 variants." With T = 3, CRC is at 8.
3. **Should a pin guard a group's later entries?** With `repeat Port * 2` over `Gain: 8 @ 0`, adding `New: 4` to the group moves Port[1].Gain from 8 to 12, and every pin holds.
4. **Should a least value say that it needs an entry?** With `Size: 8`, `Count: 8` and `repeat Item * Count` over `Body: Size - 4 bytes`, the key says "Size is at least 4". A message with Count = 0 and Size = 0 is sound, and a receiver that's written from the figure would refuse it.
5. **Should an `until` that can never be met be a problem?** With `Len: 8`, `D: Len bytes`, `CRC: 16` and `pad until Len bytes`, every Len overruns it. The page says "No problems." and "Len is at least 3".
6. **Should two lines that are easily misread get a warning?** In a text with no title, `title length: 8` becomes the title, so later fields are 8 bits early. Under `N: 8`, `repeat Beam × N * 2` is two entries of "Beam × N", so what follows has fixed offsets.

## 2027-01-09, a second review, of ee86f6d

The code hasn't changed since the review above, so its bugs are still open. This one looked where that didn't.

**Tried, on the released site in headless Chromium 156:**

- 1,000 generated figures, at each Row and Ruler. Every drawn bit of a fixed width was in just the box that the table gives it, and the fixed-width text had its walls in the same places. No label ran out of its box or off the sheet.
- 100 sessions of mouse clicks and keys, with about 2,100 steps among boxes, variants, pin buttons, typing, Undo and Redo. They found bug 1. The readout, the selected line and the kept draft were otherwise right.
- Scrolling through tables of up to 1,500 rows of mixed heights, PNGs up to the height that's refused, an input method, Back after another tab's edit, and control characters in the draft and the SVG. All held.
- Opening the wrong file, as seven logs and data files of up to 499,000 bytes. The slowest took 7 s.
- Short windows, long lines, long file names, right-to-left names, and lines that look like the notation but aren't.

### Bugs, worst first

**1. Redo after a pin button can delete the field.**

In a blank message, type `Type: 8`, Enter, `CRC: 16`, Enter and Backspace. Click CRC's box, and "Pin at 8". Press Ctrl+Z, and then Ctrl+Shift+Z.

- Right: the last line is `CRC: 16 @ 8` again. README.md says that Undo and Redo cover the pin buttons.
- Seen: the line is gone, and the message goes from 24 bits to 8. The page says "No problems." Another Undo brings the line back, but after a reload it's lost.
- "Move the pin" and "Unpin" do the same, and Redo of "Pad to" leaves a blank line in place of the padding. Each time, the field was on the last line, and the line break after it had been deleted. It needs no New, Open or second tab, unlike bug 2 above. A bare text field in this Chromium does it too, given the same edit.

**2. A right-to-left name puts a formula out of order in the drawing and the PNG.**

Call a field by the Hebrew word אורך, which is written L here so that this file keeps its order. Type `L: 8` and `Data: L * 4 - 2 bytes`, and download the PNG.

- Right: the key reads "A = 8 + 32 * L - 16", as the copied text has it. README.md says that every formula and width is right, and warns only that such names may swap places in the fixed-width text.
- Seen, from left to right: "A = 8 + 32 * 16 - L", and "Data (2 - 4 * L bytes)" in the box. With L = 1, that key gives 519 where Data ends at 24. The page says "No problems."

**3. A variant with long names isn't downloaded, though the page says that it was.**

Type `title Downlink Data Delivery Status` and six flags, `F1: 1` to `F6: 1`. For each, add a block such as `when F1 = 1: Highest delivered sequence number 1 present` over `SN: 24`. Choose 1 for all six, and Download SVG or Download PNG.

- Right: a file, or else a word that there's none.
- Seen: "Downloaded" and a name of 297 characters, but no file. A name of 243 characters was saved, and one of 259 wasn't. Save gave no file either, with a title of 480 characters. A browser with a window wasn't tried, and may ask for another name.

**4. On a phone that's held sideways, the figure can't be seen.**

Show the first example in a window of 844 by 390 pixels. One of 683 by 330, as on a small laptop at 200% zoom, is no better.

- Right: some rows of the figure and the variants' buttons can be seen, or the page scrolls to them.
- Seen: the figure's pane is 24 pixels high, and the buttons get 12 to 19. The empty readout keeps 126, or 142 with Octets, and the page doesn't scroll.

**5. Minor: clicking a box can select a line that's out of sight.**

Type `Type: 8`, and `Cell: 16` with a note of 80 characters, which scrolls the editor sideways. Click Type's box.

- Right: `Type: 8` is shown, since the click selects it for editing.
- Seen: the editor stays at the end of the note, and marks a line that looks empty.

### For the owner to decide

1. **Should a line that only looks like the notation get a warning?** Each of these has "No problems.", and moves all that follows:
   - `Version: 4, IHL: 4` is one field of 4 bits. So are pasted lines that are joined by a vertical tab or U+2028, of which only the last width counts.
   - `align: 32` is a field of 32 bits. `repeat Beam: 4` is a field of 4 bits, and what's indented under it is drawn once.
   - `when T = 1: Cell: 16` is an empty variant called "Cell: 16".
2. **Should a value with leading zeros be taken as decimal?** Standards often list a type's values in binary. Under `T: 4`, `when T = 0011` is eleven, and is drawn as "T = 11", which still looks like binary.
3. **Should the figure name a group that's written out?** `repeat Tx * 2` and `repeat Rx * 2`, each over `Gain: 8`, come out as Gain[0], Gain[1], Gain[0], Gain[1]. Only the table and the readout say Tx or Rx.
4. **Should a group that has no entries raise a problem?** With `N: 8`, `when N = 0: Empty`, and then `repeat G * N` over `D: N - 1 bytes`, every message is sound. Yet the page lists a problem, and the exported text of Empty warns that D "needs N to be 1 or more". This goes further than question 4 above.
5. **Should a double click on "Move the pin" move two pins?** With eight pins flagged, the next problem's button slides under the pointer and takes the second click. That field is no longer flagged, though nobody looked at it.
