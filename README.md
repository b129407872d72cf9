# revcloud

Finds every real change between two revisions of a one-bit drawing, whether or not the drafter flagged it. It slides the old sheet onto the new one, ignores ink that's close to the other sheet's ink, and draws a numbered revision cloud around each group of what's left.

## Running it

This builds the program, draws a sample bridge with five changes, and compares its two revisions.

    stet build -o tmp/revcloud
    cd tmp
    python3 ../test/bridge.py
    ./revcloud old.pbm new.pbm -o report

It prints:

    The old sheet was moved 37 px right and 21 px up.
    The new sheet starts at 48,69 on the overlay.
    5 clouds: 3134 px added, 713 px removed.
    1. 240x320 at 864,272: 1173 px added, 0 px removed
    2. 160x112 at 1808,656: 1247 px added, 134 px removed
    3. 80x64 at 704,1088: 0 px added, 194 px removed
    4. 240x64 at 1104,1216: 440 px added, 385 px removed
    5. 80x64 at 1536,1312: 274 px added, 0 px removed

The sheets are PBM files at the same resolution, such as `pdftoppm -mono` makes from a PDF. The folder gets these files, in place of an earlier run's:

- `overlay.png` is the whole sheet. Added ink is blue, removed ink is red, unchanged ink is gray, and clouds are orange. Differences within the tolerance are pale blue or pale red, and aren't counted.
- `cloud-001.png` and so on are the close-ups, at full resolution.
- `index.html` is the numbered list, with each close-up and a map of where it is. It's saved last, so a folder without it is unfinished.

| Option | Meaning | Default |
|-|-|-|
| `-t`, `--tolerance N` | Ignore ink within N pixels of the other sheet's ink | 2 |
| `--max-shift N` | Move the old sheet by at most N pixels along each axis | 256 |
| `--arc N` | Make arcs N pixels wide, from 16 to 1024. Wider arcs make fewer, larger clouds | 1/300 of the short side, kept in that range |

It exits with 0 if there are no changes, 1 if there are some, and 2 if it can't read or write a file, or an option is wrong.

On four cores, the sample bridge on A0 at 600 dpi (558 million pixels) takes about 0.4 s and 350 MB, and at 1200 dpi 1.3 s and 1.4 GB. With enough dust for 24,000 clouds, the 600 dpi pair takes 3 s.

## How sure it is

**Proved,** for each word of 64 pixels:
- A pixel is a change just when the sheets differ there and the other sheet has no ink nearby. Finding the nearby ink is only tested.
- Swapping the sheets swaps the added and removed counts. Adding them up over a sheet is only tested.
- An outline or a number never alters the bits that choose the color of ink. Turning those bits into a PNG is only tested.

It's also proved that arcs of every width have a radius large enough to enclose their square of the sheet, and too small to reach arcs two squares away. Choosing the squares and drawing the arcs are only tested.

**Checked on every run:** the changes inside the clouds add up to all the changes on the sheet.

**Only tested,** mostly against pixel-by-pixel models: that outlines are closed and never touch, aligning, reading PBM, writing PNG, and that a crash or a second run can't leave a list beside the wrong pictures.

On all but small sheets, aligning goes from coarse to fine, and isn't certain to find the best offset. The rules above hold for the offset that it prints. It doesn't turn or scale a sheet.
