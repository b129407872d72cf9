# revcloud

Finds every real change between two revisions of a one-bit drawing, whether or not the drafter flagged it. It slides the old sheet onto the new one, ignores ink that's close to the other sheet's ink, and draws a numbered revision cloud around each group of what's left.

## Running it

This builds the program, draws a sample bridge with five changes, and compares its two revisions.

    stet build -o tmp/revcloud
    cd tmp
    python3 ../test/bridge.py
    ./revcloud old.pbm new.pbm -o report

It prints:

    The old sheet was moved 37 px right and 21 px up.
    The new sheet starts at 48,69 on the overlay.
    5 clouds: 3134 px added, 713 px removed.
    1. 240x320 at 864,272: 1173 px added, 0 px removed
    2. 160x112 at 1808,656: 1247 px added, 134 px removed
    3. 80x64 at 704,1088: 0 px added, 194 px removed
    4. 240x64 at 1104,1216: 440 px added, 385 px removed
    5. 80x64 at 1536,1312: 274 px added, 0 px removed

The sheets are PBM files at the same resolution, such as `pdftoppm -mono` makes from a PDF. The folder gets these files, in place of an earlier run's:

- `overlay.png` is the whole sheet. Added ink is blue, removed ink is red, unchanged ink is gray, and clouds are orange. Differences within the tolerance are pale blue or pale red, and aren't counted.
- `cloud-001.png` and so on are the close-ups, at full resolution.
- `index.html` is the numbered list, with each close-up and a map of where it is. It's saved last, so a folder without it is unfinished.

| Option | Meaning | Default |
|-|-|-|
| `-t`, `--tolerance N` | Ignore ink within N pixels of the other sheet's ink | 2 |
| `--max-shift N` | Move the old sheet by at most N pixels along each axis | 256 |
| `--arc N` | Make arcs N pixels wide, from 16 to 1024. Wider arcs make fewer, larger clouds | 1/300 of the short side, kept in that range |

It exits with 0 if there are no changes, 1 if there are some, and 2 if it can't read or write a file, or an option is wrong.

On four cores, a pair of A0 scans that are full of details takes about 0.06 s and 35 MB at 600 dpi (558 million pixels), and 0.14 s and 90 MB at 1200 dpi, once the files are in the page cache. A few hundred specks of dust add about 40% to the time, and enough for 25,000 clouds takes 0.7 s at 600 dpi. Only the tiles of 8 by 8 pixels that have ink are kept, so time and memory mostly follow the ink: two all-black sheets at 600 dpi take 0.3 s and 240 MB. `python3 slow/load.py tmp/load tmp/revcloud` draws twelve such pairs of scans, which take 2.5 GB, and times them.

## How sure it is

**Proved:**
- Added and removed ink are found by the same code, with the sheets swapped. That it finds the right ink, and that aligning and counting treat the sheets alike too, are only tested.
- In each tile, an outline or a number never alters the bits that choose the color of ink. Filling the tiles and turning those bits into a PNG are only tested.

It's also proved that arcs of every width have a radius large enough to enclose their square of the sheet, and too small to reach arcs two squares away. Choosing the squares and drawing the arcs are only tested.

**Checked on every run:** the changes inside the clouds add up to all the changes on the sheet.

**Only tested,** mostly against pixel-by-pixel models and the plain versions in the tests: that a pixel of ink is a change just when the other sheet has none within the tolerance, that outlines are closed and never touch, aligning, reading PBM, writing PNG, and that a crash or a second run can't leave a list beside the wrong pictures.

On all but small sheets, aligning goes from coarse to fine, and isn't certain to find the best offset. The rules above hold for the offset that it prints. It doesn't turn or scale a sheet.
