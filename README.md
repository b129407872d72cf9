# revcloud

Finds every real change between two revisions of a one-bit drawing, whether or not the drafter flagged it. It slides the old sheet onto the new one, ignores ink that's close to the other sheet's ink, and draws a numbered revision cloud around each group of what's left.

## Running it

This builds the program, draws a sample bridge with five changes, and compares its two revisions.

    stet build -o tmp/revcloud
    cd tmp
    python3 ../test/bridge.py
    ./revcloud old.pbm new.pbm -o report

It prints:

    The old sheet was moved 37 px right and 21 px up.
    The new sheet starts at 48,69 on the overlay.
    5 clouds: 3134 px added, 713 px removed.
    1. 240x320 at 864,272: 1173 px added, 0 px removed
    2. 160x112 at 1808,656: 1247 px added, 134 px removed
    3. 80x64 at 704,1088: 0 px added, 194 px removed
    4. 240x64 at 1104,1216: 440 px added, 385 px removed
    5. 80x64 at 1536,1312: 274 px added, 0 px removed

The sheets are PBM files at the same resolution, such as `pdftoppm -mono` makes from a PDF. A report has these files:

- `overlay.png` is the whole sheet. Added ink is blue, removed ink is red, unchanged ink is gray, and clouds are orange. Differences within the tolerance are pale blue or pale red, and aren't in the totals.
- `cloud-001.png` and so on, up to any number, are the close-ups, at full resolution.
- `shading-001.png` and so on are the close-ups of the shaded areas that may hide a change.
- `index.html` lists the clouds and then those areas, with each close-up and a map of where it is. It's saved last, so a folder without it is unfinished.

A run replaces the folder's earlier report, even one that was cut short. If anything there has one of those names and no run put it there, the run names it, changes nothing and exits with 2. Other names are left alone.

- The hidden subfolder `.revcloud` is the program's record, with a hard link to each of the report's files. Keep nothing of your own in it.
- A report's file that you edit in place still counts as the report's, so the next run replaces it. If your editor saves a new file over it, as `sed -i` does, that file is yours. So is any edited file on a disk with no hard links, such as FAT, where the record holds copies.
- Reports that were made before the program kept a record are refused, and a copy of a report may be. Remove their files, or choose another folder.

| Option | Meaning | Default |
|-|-|-|
| `-t`, `--tolerance N` | Ignore ink within N pixels of the other sheet's ink | 2 |
| `--max-shift N` | Move the old sheet by at most N pixels along each axis | 256 |
| `--arc N` | Make arcs N pixels wide, from 16 to 1024. Wider arcs make fewer, larger clouds | 1/300 of the short side, kept in that range |

Gray shading is made of dots, which the tolerance takes for matching ink. So a change that's drawn over shading or a fine hatch may get no cloud, unless you use `-t 0`. After the clouds, the list says where that may have happened:

    Shading 96x96 at 32,32 may hide a change: 210 px added, 0 px removed

The overlay is cut into squares of 32x32 pixels from its top left corner. A square is shaded if, on either sheet, each of its sixteen 8x8 blocks has both ink and paper, and all its pixels are within the tolerance of that sheet's ink. Shaded squares and the eight around each form one area where they touch, even at a corner. An area is listed if it has differing pixels that the tolerance ignored, and its counts are just those. **Shading that fills no whole square isn't noticed.**

It exits with 0 if it lists nothing, 1 if it lists a cloud or a shaded area, and 2 if it can't read or write a file, a file is in the report's way, or an option is wrong.

On four cores, a pair of A0 scans that are full of details takes about 0.07 s and 36 MB at 600 dpi (558 million pixels), and 0.15 s and 94 MB at 1200 dpi, once the files are in the page cache. A few hundred specks of dust add about 40% to the time, and enough for 25,000 clouds takes 1 s at 600 dpi. Only the tiles of 8 by 8 pixels that have ink are kept, so time and memory mostly follow the ink: two all-black sheets at 600 dpi take 0.3 s and 240 MB, and two that are gray all over take 0.7 s. `python3 slow/load.py tmp/load tmp/revcloud` draws twelve such pairs of scans, which take 2.5 GB, and times them.

## How sure it is

**Proved,** for every run that doesn't panic. The claims are beside the code, and the longer reasons are in src/proofs/.

| What's proved | Where | Where the proof stops |
|-|-|-|
| A raw (P4) sheet is cut into tiles with no ink lost, moved or made up. | `pbm.decode`, `input.read_pixels` | It takes the header as it was read, and supposes that the file doesn't change meanwhile. Reading headers and plain (P1) pixels is only tested. |
| A pixel of ink is a change just when the other sheet has no ink within the tolerance, however large that is. The totals are the numbers of those pixels. | `Comparison`, `compare`, `examine` | It holds wherever the old sheet was moved to. Choosing that move is only tested. |
| Swapping two aligned sheets swaps the added and removed totals. | `swapping_swaps_the_counts` | That aligning then makes the opposite move, and that the clouds are the same, are only tested. |
| Every change is in one of a cloud's squares, and the eight around that are clouded too. It's inside an outline, and in the areas of a listed box and its close-up. | `Revision`, `report.entries` | One cloud over everything would satisfy this. That clouds are no larger than NOTES.md says, their order, each one's own counts and the list's text are only tested. |
| Every differing pixel that the tolerance ignored, in or next to a shaded square, is in a listed area's box and its close-up. | `shading.find_areas`, `report.shading_entries` | One area over everything would satisfy this. That the areas are just those described above, their counts, their order, that swapping the sheets gives the same ones, and the list's text are only tested. |
| No two clouds' squares touch, even at a corner, and nor do their outlines. | `Layout`, `strokes_stay_apart` | |
| The outlines that are drawn are just the strokes around the discs of those squares, and have no gap that even a diagonal step could pass. | `outline.draw`, `outlines_are_closed`, `Revision.draw` | Outlines and numbers pass behind ink, so solid ink can hide them altogether. The numbers are proved to erase no outline. What they say and where they go are only tested. |
| Each pixel of an overlay or a close-up has the right paint when it's handed over to be compressed, and no outline or number alters the paint of ink. | `Overlay.write_strip`, `marks_never_hide_ink` | Packing a tile's row into four bytes, and its key in the table of codes, are proved by themselves. That every row is written once and in its place, compressing, and the palette's colors are only tested. |
| The folder is locked and checked for other people's files before the earlier report is removed, and its list goes first. The new list appears only after the pictures have, and after the folder is synced. | `output.save`, `output.remove_report` | What the check refuses, that the lock is held to the end, that each picture is whole and synced, and that no earlier one is left, are only tested. |
| Saving only makes files by calls that fail if the name is taken. It removes one from the report only when its latest look at the record says that a run put it there. | `output.save`, `record.withdraw` | That the record answers rightly, and that emptying it removes nothing else, are only tested. A file that replaces a report's in the instant between that look and the removal would be lost. |
| The only paths that a run opens, reads or looks at are the two sheets and the report's folder, as the command line names them. All else goes through the open sheet or folder. | The top of src/main.stet | The gate checks this, and not the running program, whose limits allow any read so that a sheet can be a link. It trusts std's open folders to follow no link and to let no path out. |

**Checked on every run,** with a panic (exit code 101) if it's false: the clouds' own counts add up to the totals, no sheet has ink outside its edges, and every outline and number fits on the overlay.

**Only tested:** all that the last column names, the options and exit codes, and that a crash or a second run can't leave a list beside the wrong pictures. The tests mostly compare with pixel-by-pixel models and plain versions. test/pixels.py also decodes a full A0 overlay in Python, works out the changes again, and checks the color of all its ink. test/shading.py works out its shaded areas again.

On all but small sheets, aligning goes from coarse to fine. It then tries some of the worst matched spots at every offset nearby, so that a hatch or a grid isn't lined up with the wrong lines. It's still not certain to find the best offset. The rules above hold for the offset that it prints. It doesn't turn or scale a sheet.
