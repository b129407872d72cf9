# revcloud

Finds every real change between two revisions of a one-bit drawing, whether or not the drafter flagged it. It slides the old sheet onto the new one, or turns and stretches one to fit, ignores ink that's close to the other sheet's ink, and draws a numbered revision cloud around each group of what's left.

## Running it

This builds the program, draws a sample bridge with five changes, and compares its two revisions.

    stet build -o tmp/revcloud
    cd tmp
    python3 ../test/bridge.py
    ./revcloud old.pbm new.pbm -o report

It prints:

    The old sheet was moved 37 px right and 21 px up.
    The new sheet starts at 48,69 on the overlay.
    5 clouds: 3134 px added, 713 px removed.
    Ignored within the tolerance: 4805 px added, 4728 px removed. A smaller -t may show a change.
    1. 240x320 at 864,272: 1173 px added, 0 px removed
    2. 160x112 at 1808,656: 1247 px added, 134 px removed
    3. 80x64 at 704,1088: 0 px added, 194 px removed
    4. 240x64 at 1104,1216: 440 px added, 385 px removed
    5. 80x64 at 1536,1312: 274 px added, 0 px removed

The sheets are PBM files, at the same resolution unless you pin them, such as `pdftoppm -mono -r 300` makes from a PDF. **Use at least 300 dpi,** and try `-t 0` on sheets that aren't scans. A report has these files:

- `overlay.png` is the whole sheet. Added ink is blue, removed ink is red, unchanged ink is gray, and clouds are orange. Differences within the tolerance are pale blue or pale red, and aren't in the totals.
- `cloud-001.png` and so on, up to any number, are the close-ups, at full resolution.
- `shading-001.png` and so on are the close-ups of the shaded areas that may hide a change.
- `index.html` lists the clouds and then those areas, with each close-up and a map of where it is. It's saved last, so a folder without it is unfinished.

A run replaces the folder's earlier report, even one that was cut short. If anything there has one of those names and no run put it there, or it has been changed since, the run names it, changes nothing and exits with 2. Once you remove it or move it away, the run works. Other names are left alone.

- The hidden subfolder `.revcloud` is the program's record, with a hard link to each of the report's files, or a copy on a disk with no hard links, such as FAT. Keep nothing of your own in it.
- A page or a picture that no longer has the bytes that a run wrote is yours, even at the same size and time. That's judged by a 64-bit checksum in the record, so a run reads all of the earlier report.
- Reports that were made before the program kept those checksums are refused, and a copy of a report may be. Remove their files, or choose another folder.

| Option | Meaning | Default |
|-|-|-|
| `-t`, `--tolerance N` | Ignore ink within N pixels of the other sheet's ink | 2, or 3 if a sheet is redrawn |
| `--max-shift N` | Move the old sheet by at most N pixels along each axis | 256 |
| `--arc N` | Make arcs N pixels wide, from 16 to 1024. Wider arcs make fewer, larger clouds | 1/300 of the short side, kept in that range |
| `--boxes` | Draw each cloud as a rectangle, and merge those that then touch | |
| `--pin X,Y:X,Y` | Match a point on the old sheet with one on the new, up to three times | |
| `--fit` | Find three pins, starting from the sheets as they lie or from rough pins | |

**A change can lie wholly within the tolerance,** and then it gets no cloud. That can happen to a digit in small lettering, more so with a pin, which makes the default tolerance larger, or to a line along coarse dots. The "Ignored" line is then the list's only sign. It counts the differing pixels that the tolerance ignored and no shaded area counts, and is left out if there are none. So every differing pixel is counted once: by a cloud, a shaded area or that line. On scans, it also counts all the ragged edges.

A cloud follows the shape of its changes. With `--boxes`, it's filled out to the box that the list gives, with no steps, notches or pockets, and the totals begin as in "2 rectangular clouds:". **Clouds whose boxes would overlap or touch become one,** with the box around them all. So there may be fewer clouds, and a long brace takes in the changes beside it. A change to the sheet's frame, or thick dust, can give one cloud over everything. The lining up, the totals of pixels, the "Ignored" line and the shaded areas are the same either way.

Gray shading is made of dots, which the tolerance takes for matching ink. So a change that's drawn over shading or a fine hatch may get no cloud, unless you use `-t 0`, and nor may a thin white mark on black. After the clouds, the list says where that may have happened:

    Shading 96x96 at 32,32 may hide a change: 210 px added, 0 px removed

The overlay is cut into squares of 32x32 pixels from its top left corner. A square is shaded if, on either sheet, each of its sixteen 8x8 blocks has both ink and paper, and all its pixels are within the tolerance of that sheet's ink. It's also shaded if it has a differing pixel that the tolerance ignored, and either sheet is solid ink all over it and for 8 px on every side, 48x48 in all. Shaded squares and the eight around each form one area where they touch, even at a corner. An area is listed if it has differing pixels that the tolerance ignored, and its counts are just those. **Shading that fills no whole square isn't noticed, and white marks on smaller patches of black may not be listed.** Only the "Ignored" line then counts them. Invert a negative first.

It exits with 1 if it lists a cloud or a shaded area, with 0 if it lists neither, whatever it ignored, and with 2 if it can't read or write a file, a file is in the report's way, or an option is wrong.

On four cores, a pair of A0 scans that are full of details takes about 0.07 s and 36 MB at 600 dpi (558 million pixels), and 0.15 s and 94 MB at 1200 dpi, once the files are in the page cache. A few hundred specks of dust add about 40% to the time, and enough for 25,000 clouds takes 1 s at 600 dpi. Only the tiles of 8 by 8 pixels that have ink are kept, so time and memory mostly follow the ink: two all-black sheets at 600 dpi take 0.3 s and 240 MB, and two that are gray all over take 0.7 s. `python3 slow/load.py tmp/load tmp/revcloud` draws twelve such pairs of scans, which take 2.5 GB, and times them.

## Scans that are turned or stretched

For a scan that's slightly skewed or stretched, add `--fit`. For a half-size or sideways print, give two rough pins as well. Here the new sheet is both:

    ./revcloud old.pbm print.pbm -o report --fit --pin 0,0:707,0 --pin 2000,0:707,1000

When a sheet is redrawn, the list and the page begin like this:

    The new sheet was turned 89.14 degrees counterclockwise, and scaled to 200.01% across and 200.02% down.
    To repeat this: --pin 52.8,1370.9:25,31 --pin 73.2,7:707,31 --pin 1990.8,1399.9:25,1000 -t 3
    The old sheet starts at 58,48 on the overlay.

That's the turn of the redrawn sheet's top edge, and the scales of its top and left edges. The second line's options, in place of `--fit` and your pins, give the same report. They leave out `--arc` and `--boxes`, so give those again.

**An enlarged print needs a larger tolerance,** since its rough edges are enlarged too. One half-size print got 448 clouds at the default, and 29 at `-t 6`, as it did at full size.

### Pins

A point is in pixels from its sheet's top left corner, with one decimal at most, so the first pixel's center is 0.5,0.5. One pin moves a sheet, two also turn it and scale it evenly, and three also stretch and shear it. They're met exactly, with no sliding afterwards.

- The sheet whose area the pins enlarge is redrawn onto the other, which is kept. At equal areas, it's the one whose pin numbers are smaller at the first difference, or else the old one. Distances and counts are then in the kept sheet's pixels.
- A redrawn pixel is ink if its center maps back into ink, or an ink pixel's center maps into it. A point on a boundary belongs to the pixel rightward or below. The redrawn sheet is the smallest box of whole pixels around its corners, so nothing is cropped.
- A run exits with 2 and changes nothing for a malformed pin, a fourth, a point off its sheet, points on one sheet that coincide or are three in line, or pins that mirror a sheet or make that box's longer side over five times the sheet's.

### Fitting

**Fitting absorbs a real overall stretch.** If the whole drawing was really made up to about 1% longer, or was turned a little, it gets no clouds. The list's first line is then the only sign, so read it.

**With no frame and few details, one detail's move can pass for a stretch.** If a sheet has just two details, 5000 px apart, and one moves 40 px further, it's scaled to 100.79% across and gets no cloud. The sheets can't settle which is meant, so use exact pins for such a drawing.

If the pins that it finds don't leave fewer differing pixels, before any tolerance, the answer is just as without `--fit`. It's a search, and it can miss:

- It looks as far as 2 degrees, 1% along each axis and `--max-shift` from where it starts, and a little past the first two (about 2.1 degrees and 1.25%). The shift is taken where the sheet moves least, and with rough pins it's in the pixels of the sheet that they'd redraw. Beyond that reach it may settle on wrong pins that match slightly better than none.
- It needs detail that both sheets have, spread over them. A drawing that fills a tenth of the sheet's width lines up well, but the far corners may be more than a pixel out. A sheet that's mostly redrawn, or has little but a hatch or a grid, may be lined up wrongly. A larger `--max-shift` makes the first look coarser.
- One set of pins covers the whole sheet, so it can't follow a fold, a curl or a scanner whose speed wavers.

A miss hides no difference beyond the tolerance, but gives many false clouds, and usually the warning that over a tenth of the ink changed. Then give rough pins, or exact ones.

On four cores, fitting a detailed A0 pair takes about 0.7 s and 110 MB at 600 dpi, and 1.7 s and 360 MB at 1200 dpi. A hatch or gray all over takes about 3 s at 600 dpi. On made-up A0 scans that were turned and stretched up to the limits, the corners were mostly within 0.2 px of their true places, and within 0.8 px where one scan's lines were much heavier. Pins alone take 0.5 s, or 5 s to enlarge an A0 sheet five times.

## How sure it is

**Proved,** for every run that doesn't panic. The claims are beside the code, and the longer reasons are in src/proofs/. Here a *change* is ink that's beyond the tolerance once the sheets are lined up. A cloud is made of square *cells*, each one arc wide.

Three things that most of these rules rest on are only tested:

- **Lining the sheets up.** The rules hold wherever a sheet was put, even if sliding or `--fit` chose badly.
- **Passing on what you asked for:** the options, and which sheet is the old one.
- **Writing the report.** The proofs cover the boxes, totals and colors that are worked out. They don't show that the list and the page give them all, that each saved close-up is of the right place, or that the exit code is right.

| What's proved | Only tested | Where |
|-|-|-|
| Reading a raw (P4) sheet's pixels loses, moves and adds no ink, if the file doesn't change meanwhile. | Reading its header, reading plain (P1) sheets, and which files are refused. | `pbm.decode`, `input.read_pixels` |
| Pins are met exactly. With `--fit`, those are the pins that it ends up with, and not your rough ones. | Which pins are refused, which sheet is redrawn, and that one or two pins don't distort it. | `Warp` |
| A redrawn sheet has just the ink that the rule under "Pins" gives, so none is lost or cropped. The other sheet is only moved. | That the redrawn sheet is no larger than it has to be. | `redraw`, `examine` |
| Ink is a change just when the other sheet has none within the tolerance. The totals count just those pixels. | | `Comparison`, `examine` |
| Swapping two sheets that are already lined up swaps the added and removed totals. | That swapped sheets are lined up in the same way, and get the same clouds. | `swapping_swaps_the_counts` |
| Every change is inside a cloud, with a cell to spare all round, and inside a cloud's box. | That clouds are as small as NOTES.md says, since one over everything would meet this rule. Their order, and each one's own counts. | `Revision`, `report.entries` |
| Every ignored difference in or next to a shaded square is inside a shaded area's box. | That areas are as small as described above. Their order and counts, and that swapping gives the same ones. | `shading.find_areas`, `report.shading_entries` |
| The totals, the shaded areas' counts and the "Ignored" counts add up to just the number of pixels that differ, added and removed apart. | How what was ignored is shared between the areas and that line. That swapping swaps that line's counts, and `--boxes` doesn't change them. | `Revision`, `Comparison.differences` |
| No two clouds touch, even at a corner, and nor do their outlines. Without `--boxes`, their boxes may still overlap. | | `Layout`, `strokes_stay_apart` |
| Every cloud has a closed outline of arcs. It passes behind ink, so solid ink can hide it altogether. | What the numbers say, and where they go. | `outline.draw`, `outlines_are_closed`, `Revision.draw` |
| With `--boxes`, each cloud fills just its box, so its outline is one rectangle of arcs. | That boxes are merged and enlarged no more than they have to be. That the lining up, the totals and the shaded areas are as without `--boxes`. | `Layout`, `report.entries` |
| Each pixel is given the right kind of color, such as "added" or "unchanged". No outline or number hides ink. | Turning those pixels into a PNG file, with its actual colors. | `Overlay.write_strip`, `marks_never_hide_ink` |
| Saving goes in this order: lock the folder, check for your files, remove the old `index.html`, remove the old pictures, add the new ones, sync the folder, and add the new `index.html`. | That each step does its whole job: the lock is held to the end, your files are refused, no old picture is left, and every new one is there and whole. | `output.save`, `output.remove_report` |
| Saving never writes over a file. It removes a report's file only if the record has just said that it's as a run left it. An edit or a file of yours that came in that instant would still be lost. | That the record answers rightly, so that it notices your edits, and that emptying it removes nothing else. | `output.save`, `record.withdraw` |
| A run opens only the two sheets and the report's folder, and what's in that folder. This trusts Stet's library to follow no link out of the folder. The limits in package.stet don't enforce it, since they allow any read so that a sheet can be a link. | | The top of src/main.stet |

**Checked on every run,** with a panic (exit code 101) if it's false: the clouds' own counts add up to the totals, no sheet has ink outside its edges, and every outline and number fits on the overlay.

**The tests** also check that a crash or a second run can't leave a list beside the wrong pictures. They mostly compare with pixel-by-pixel models and plain versions. test/pixels.py also decodes a full A0 overlay in Python, works out the changes again, and checks the color of all its ink, and that the list counts each differing pixel once. test/shading.py works out its shaded areas again, and those of an all-black pair. test/fit.py fits A0 scans whose true corners it knows, and works out some redrawn rows again. test/boxes.py merges an A0 pair's boxes again.

On all but small sheets, aligning goes from coarse to fine. It then tries some of the worst matched spots at every offset nearby, so that a hatch or a grid isn't lined up with the wrong lines. It's still not certain to find the best offset. The rules above hold for the offset that it prints. Without `--fit` or `--pin`, it doesn't turn or scale a sheet.
