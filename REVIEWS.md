# Reviews

## 2027-01-09, of 844d02b

**Tried, in Chromium unless it says otherwise:**

- 1,000 generated descriptions with sums, `until`, `align`, groups, variants and pins. The Markdown of about 2,000 of their figures was held to a new model, over 40,000 messages. No offset, width, octet or least value was wrong, nor any formula for an end, and no moved pin was missed.
- About 970 such descriptions with typing mistakes put in. None made the page panic.
- Names with markup, emoji and odd spaces, numbers past 2^53, 64-bit masks, and a phone's width. Some 25 edges of the notation were tried by `stet eval`.
- Pinning twice, Undo and Redo, New and Open over typed work, opening a file twice, two tabs, and full storage.
- Seven texts at the limits. The slowest, with 128 variants of 1,900 lengths that vary, took 13 s to load, type and copy.

### Bugs, worst first

**1. A variant is given another variant's name, on the page and in the exports.**

```
Type: 8
Code: 8
when Type = 1: Cell
  when Code = 1: Start
    Cell: 16
  when Code = 2: Stop
    Cause: 16
when Type = 2: Bearer
  when Code = 1: Add
    Bearer: 16
  when Code = 2: Delete
    Reason: 16
```

- Right: the figure with Reason is headed "Bearer (Type = 2), Delete (Code = 2)". The text calls it that, and README.md says that each export says which variant it's for. Headers like this one are common, as in ICMP.
- Seen: "Bearer (Type = 2), Stop (Code = 2)" in the drawing, the copied text and the Markdown, and the SVG is saved as message-bearer-stop.svg. The buttons under Bearer read "1 Start" and "2 Stop", and Add and Delete are never shown. The page says "No problems."

**2. Undo after New or Open adds a line of the previous message to the new one.**

Type `Type: 8` and `CRC: 16`. Click CRC's box, and "Pin at 8". Open a file of the lines `title Release`, `Cause: 8` and `Timer: 8`, which ends with a line break, and answer Replace. Press Ctrl+Z.

- Right: either the previous message comes back whole, or nothing changes. Nobody wrote a Release with a CRC.
- Seen: Release gains a last line, `CRC: 16`, and goes from 16 bits to 32. The page says "No problems.", and the line is still there after a reload. Redo makes it `CRC: 16 @ 8CRC: 16 @ 8`.
- It happens too with New and "TCP header", and if the earlier edit was to select the line and delete it. It also happens after a second tab has changed the text, and the damage then reaches both tabs. It didn't happen after every edit that was tried.

**3. A 64-bit type field can't have its larger values.**

Type `Magic: 64`, and `when Magic = 0xFFFFFFFFFFFFFFFF` over `A: 8`.

- Right: a variant for that value. It fits the field, and README.md gives no limit on values.
- Seen: the block isn't drawn, and the problem says "Name a type field and one of its values", which the line does. 0x100000000000000 is taken.

### For the owner to decide

Each of these follows README.md or looks deliberate, but could hurt someone.

1. **Should a value that's listed under one Type be drawn under every Type?** In bug 1's text, give Add and Delete the codes 3 and 4, and end with `CRC: 8 @ 32`. The page draws eight variants, four of which the text doesn't describe, such as "Cell (Type = 1), Add (Code = 3)", and flags CRC in those four. Nine types with two codes each are refused as "more than 128 variants", though the text lists 18.
2. **Should "Every pin holds" mention the values that it hasn't checked?** With `T: 8`, an 8-bit field under each of `when T = 1` and `when T = 2`, and `CRC: 8 @ 16`, it says "Every pin holds in all 2 variants." With T = 3, CRC is at 8.
3. **Should a pin guard a group's later entries?** With `repeat Port * 2` over `Gain: 8 @ 0`, adding `New: 4` to the group moves Port[1].Gain from 8 to 12, and every pin holds.
4. **Should a least value say that it needs an entry?** With `Size: 8`, `Count: 8` and `repeat Item * Count` over `Body: Size - 4 bytes`, the key says "Size is at least 4". A message with Count = 0 and Size = 0 is sound, and a receiver that's written from the figure would refuse it.
5. **Should an `until` that can never be met be a problem?** With `Len: 8`, `D: Len bytes`, `CRC: 16` and `pad until Len bytes`, every Len overruns it. The page says "No problems." and "Len is at least 3".
6. **Should two lines that are easily misread get a warning?** In a text with no title, `title length: 8` becomes the title, so later fields are 8 bits early. Under `N: 8`, `repeat Beam × N * 2` is two entries of "Beam × N", so what follows has fixed offsets.
