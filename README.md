# revcloud

revcloud finds the real changes between two revisions of a black-and-white drawing. It's for a checker who gets a revised sheet, and can't trust that the drafter flagged every change.

It lines the two sheets up, and ignores ink that's close to the other sheet's ink, such as a scanner's ragged edges. It then draws a numbered revision cloud around each group of changes, and saves a colored overlay with a close-up of each cloud.

## Comparing two sheets

Give it the old sheet, the new sheet and a folder for the report. The sheets are PBM files at the same resolution, such as `pdftoppm -mono -r 300` makes from a PDF. **Use at least 300 dpi,** and try `-t 0` on sheets that aren't scans.

These commands build the program, draw a sample bridge with five changes, and compare its two revisions. Run them from the project's top folder.

    stet build -o tmp/revcloud
    cd tmp
    python3 ../test/bridge.py
    ./revcloud old.pbm new.pbm -o report

The program prints this list:

    The old sheet was moved 37 px right and 21 px up.
    The new sheet starts at 48,69 on the overlay.
    5 clouds: 3134 px added, 713 px removed.
    Ignored within the tolerance: 4805 px added, 4728 px removed. A smaller -t may show a change.
    1. 240x320 at 864,272: 1173 px added, 0 px removed
    2. 160x112 at 1808,656: 1247 px added, 134 px removed
    3. 80x64 at 704,1088: 0 px added, 194 px removed
    4. 240x64 at 1104,1216: 440 px added, 385 px removed
    5. 80x64 at 1536,1312: 274 px added, 0 px removed

Open `report/index.html` in a browser to see each change. Read the [limits](#limits) before you rely on a report, since some changes get no cloud.

## The report

A report has these files:

- `index.html` lists the clouds and then any shaded areas, with each close-up and a map of where it is. It's saved last, so a folder without it is unfinished.
- `overlay.png` is the whole sheet. Added ink is blue, removed ink is red, unchanged ink is gray, and clouds are orange. Differences within the tolerance are pale blue or pale red, and aren't in the totals.
- `cloud-001.png` and so on, up to any number, are the close-ups, at full resolution.
- `shading-001.png` and so on are the close-ups of the shaded areas that may hide a change.

The program exits with 1 if it lists a cloud or a shaded area, and with 0 if it lists neither, whatever it ignored. It exits with 2 if it can't read or write a file, a file is in the report's way, or an option is wrong.

### The list

Each numbered line gives a cloud's size and place on the overlay, and how many pixels were added and removed in it.

The "Ignored" line counts the differing pixels that the tolerance ignored and no shaded area counts, and is left out if there are none. So every differing pixel is counted once: by a cloud, a shaded area or that line. On scans, it also counts all the ragged edges.

Gray shading is made of dots, which the tolerance takes for matching ink, so a change there may get no cloud. After the clouds, the list says where that may have happened, in a line such as "Shading 96x96 at 32,32 may hide a change: 210 px added, 0 px removed". It finds those areas like this:

- The overlay is cut into squares of 32x32 pixels from its top left corner.
- A square is shaded if, on either sheet, each of its sixteen 8x8 blocks has both ink and paper, and all its pixels are within the tolerance of that sheet's ink.
- It's also shaded if it has a differing pixel that the tolerance ignored, and either sheet is solid ink all over it and for 8 px on every side, 48x48 in all.
- Shaded squares and the eight around each form one area where they touch, even at a corner. An area is listed if it has differing pixels that the tolerance ignored, and its counts are just those.

### Running again into the same folder

A run replaces the folder's earlier report, even one that was cut short. If anything there has one of a report's names and no run put it there, or it has been changed since, the run names it, changes nothing and exits with 2. Once you remove it or move it away, the run works. Other names are left alone.

The hidden subfolder `.revcloud` is the program's record of its own files, so keep nothing of yours in it. It has a hard link to each of the report's files, or a copy on a disk with no hard links, such as FAT. It also has a 64-bit checksum of each. A page or a picture that no longer has the bytes that a run wrote is yours, even at the same size and time.

## Options

| Option | Meaning | Default |
|-|-|-|
| `-o`, `--out FOLDER` | Save the report in this folder | It's required |
| `-t`, `--tolerance N` | Ignore ink within N pixels of the other sheet's ink | 2, or 3 if a sheet is redrawn |
| `--max-shift N` | Move the old sheet by at most N pixels along each axis | 256 |
| `--arc N` | Make arcs N pixels wide, from 16 to 1024. Wider arcs make fewer, larger clouds | 1/300 of the short side, kept in that range |
| `--boxes` | Draw each cloud as a rectangle, and merge those that then touch | |
| `--pin X,Y:X,Y` | Match a point on the old sheet with one on the new, up to three times | |
| `--fit` | Find three pins, starting from the sheets as they lie or from rough pins | |

### Rectangular clouds

A cloud follows the shape of its changes. With `--boxes`, it's filled out to the box that the list gives, with no steps, notches or pockets, and the totals begin as in "2 rectangular clouds:". Clouds whose boxes would overlap or touch become one, with the box around them all. The lining up, the totals of pixels, the "Ignored" line and the shaded areas are the same either way.

### Scans that are turned or stretched

For a scan that's slightly skewed or stretched, add `--fit`. For a half-size or sideways print, or sheets at different resolutions, give two rough pins as well, at opposite corners. One sheet is then redrawn to match the other.

These commands make a half-size, sideways print of the new sample bridge, and compare the old sheet with it. Run them in `tmp`, after those above.

    python3 ../test/sideways.py new.pbm print.pbm
    ./revcloud old.pbm print.pbm -o report --fit --pin 0,0:707,0 --pin 2000,1414:0,1000

It finds the same five changes. The list and the page begin like this:

    The new sheet was turned 89.20 degrees counterclockwise, and scaled to 199.99% across and 199.61% down.
    To repeat this: --pin 39.2,1371.6:25,43 --pin 58.3,7.8:707,43 --pin 1949.3,1398.4:25,1000 -t 3
    The old sheet starts at 96,48 on the overlay.
    5 clouds: 3073 px added, 686 px removed.

The first line gives the turn of the redrawn sheet's top edge, and the scales of its top and left edges. The second line's options, in place of `--fit` and your pins, give the same report. They leave out `--arc` and `--boxes`, so give those again.

If the pins that `--fit` finds don't leave fewer differing pixels, before any tolerance, the answer is just as without it.

### Pins

A point is in pixels from its sheet's top left corner, with one decimal at most, so the first pixel's center is 0.5,0.5. One pin moves a sheet, two also turn it and scale it evenly, and three also stretch and shear it. Without `--fit`, they're met exactly, with no sliding afterwards.

- The sheet whose area the pins enlarge is redrawn onto the other, which is kept. At equal areas, it's the one whose pin numbers are smaller at the first difference, or else the old one. Distances and counts are then in the kept sheet's pixels.
- A redrawn pixel is ink if its center maps back into ink, or an ink pixel's center maps into it. A point on a boundary belongs to the pixel rightward or below. The redrawn sheet is the smallest box of whole pixels around its corners, so nothing is cropped.
- A run exits with 2 and changes nothing for a malformed pin, a fourth, a point off its sheet, points on one sheet that coincide or are three in line, or pins that mirror a sheet or make that box's longer side over five times the sheet's.

## Limits

### Changes that may get no cloud

- **A change can lie wholly within the tolerance.** That can happen to a digit in small lettering, more so below 300 dpi or with a pin, which makes the default tolerance larger. It can also happen to a line along coarse dots. The "Ignored" line is then the list's only sign.
- **Shading and black can hide a change.** One that's drawn over shading or a fine hatch may get no cloud, unless you use `-t 0`, and nor may a thin white mark on black. Invert a negative first.
- **Not all of those are listed as shading.** Shading that fills no whole square isn't noticed, and white marks on patches of black that are smaller than described above may not be listed. Only the "Ignored" line then counts them.
- **Fitting absorbs a real overall stretch.** If the whole drawing was really made up to about 1% longer, or was turned a little, it gets no clouds with `--fit`. The list's first line is then the only sign, so read it.
- **With no frame and few details, `--fit` can take one detail's move for a stretch.** If a sheet has just two details, 5000 px apart, and one moves 40 px further, it's scaled to 100.79% across and gets no cloud. The sheets can't settle which is meant, so use exact pins for such a drawing.

### Lining the sheets up

A wrong lining up hides no difference beyond the tolerance. But it gives many false clouds, and usually the warning that over a tenth of the ink changed. Then give rough pins with `--fit`, or exact ones.

- **Without `--fit` or `--pin`, a sheet is only slid,** and not turned or scaled. On all but small sheets, that search goes from coarse to fine. It then tries some of the worst matched spots at every offset nearby, so that a hatch or a grid isn't lined up with the wrong lines. It's still not certain to find the best offset.
- **On a sparse sheet, other ink can pull the lining up off the drawing.** A scanner's black edge can, and so can gray dots that stay put on the page. `--fit` doesn't help, but an exact pin mends that.
- **A small excerpt may not be found on its own sheet** without a pin.
- **`--fit` has a limited reach.** It looks as far as 2 degrees, 1% along each axis and `--max-shift` from where it starts, and a little past the first two (about 2.1 degrees and 1.25%). The shift is taken where the sheet moves least, and with rough pins it's in the pixels of the sheet that they'd redraw. Beyond that reach it may settle on wrong pins that match slightly better than none.
- **Two rough pins along one edge can leave a stretched sideways print out of that reach.** It then gets false clouds, with no warning. Pins at opposite corners do better.
- **`--fit` needs detail that both sheets have,** spread over them. A drawing that fills a tenth of the sheet's width lines up well, but the far corners may be more than a pixel out. A sheet that's mostly redrawn, or has little but a hatch or a grid, may be lined up wrongly. A larger `--max-shift` makes the first look coarser.
- **A fit is close, but not exact.** On made-up A0 scans that were turned and stretched up to the limits, the corners were mostly within 0.2 px of their true places, and within 0.8 px where one scan's lines were much heavier.
- **One set of pins covers the whole sheet,** so it can't follow a fold, a curl or a scanner whose speed wavers.

### Clouds that are hard to use

- **An enlarged print needs a larger tolerance,** since its rough edges are enlarged too. One half-size print got 448 clouds at the default, and 29 at `-t 6`, as it did at full size.
- **With `--boxes`, there may be fewer clouds,** since a long brace takes in the changes beside it. A change to the sheet's frame, or thick dust, can give one cloud over everything.
- **Solid ink can hide a cloud altogether,** since an outline passes behind ink.

### The report's folder

- Reports that were made before the program kept checksums are refused, and a copy of a report may be. Remove their files, or choose another folder.
- A run reads all of the earlier report, to check it for your edits.
- An edit or a file of yours is lost if it comes in the instant between a run's last look at a report's file and its removal.

### Time and memory

Only the tiles of 8 by 8 pixels that have ink are kept, so time and memory mostly follow the ink. These figures are for a pair of A0 sheets on four cores, once the files are in the page cache. At 600 dpi, such a sheet has 558 million pixels.

| Sheets | At 600 dpi | At 1200 dpi |
|-|-|-|
| Scans that are full of details | 0.07 s and 36 MB | 0.15 s and 94 MB |
| The same, with enough dust for 25,000 clouds | 1 s | |
| Black all over | 0.3 s and 240 MB | |
| Gray all over | 0.7 s | |
| Detailed scans, with `--fit` | 0.7 s and 110 MB | 1.7 s and 360 MB |
| A hatch or gray all over, with `--fit` | 3 s | |

A few hundred specks of dust add about 40% to the time. Pins alone take 0.5 s, or 5 s to enlarge an A0 sheet five times.

To time it yourself, run `python3 slow/load.py tmp/load tmp/revcloud` from the project's top folder. That first draws twelve pairs of detailed scans, which take 2.5 GB.

## What's proved, and what's only tested

The rules in the table below are proved for every run that doesn't panic. The claims are beside the code, and the longer reasons are in src/proofs/. Here a *change* is ink that's beyond the tolerance once the sheets are lined up. A cloud is made of square *cells*, each one arc wide.

Three things that most of these rules rest on are only tested:

- **Lining the sheets up.** The rules hold wherever a sheet was put, even if sliding or `--fit` chose badly.
- **Passing on what you asked for:** the options, and which sheet is the old one.
- **Writing the report.** The proofs cover the boxes, totals and colors that are worked out. They don't show that the list and the page give them all, that each saved close-up is of the right place, or that the exit code is right.

| What's proved | Only tested | Where |
|-|-|-|
| Reading a raw (P4) sheet's pixels loses, moves and adds no ink, if the file doesn't change meanwhile. | Reading its header, reading plain (P1) sheets, and which files are refused. | `pbm.decode`, `input.read_pixels` |
| Pins are met exactly. With `--fit`, those are the pins that it ends up with, and not your rough ones. | Which pins are refused, which sheet is redrawn, and that one or two pins don't distort it. | `Warp` |
| A redrawn sheet has just the ink that the rule under "Pins" gives, so none is lost or cropped. The other sheet is only moved. | That the redrawn sheet is no larger than it has to be. | `redraw`, `examine` |
| Ink is a change just when the other sheet has none within the tolerance. The totals count just those pixels. | | `Comparison`, `examine` |
| Swapping two sheets that are already lined up swaps the added and removed totals. | That swapped sheets are lined up in the same way, and get the same clouds. | `swapping_swaps_the_counts` |
| Every change is inside a cloud, with a cell to spare all round, and inside a cloud's box. | That clouds are as small as NOTES.md says, since one over everything would meet this rule. Their order, and each one's own counts. | `Revision`, `report.entries` |
| Every ignored difference in or next to a shaded square is inside a shaded area's box. | That areas are as small as described above. Their order and counts, and that swapping gives the same ones. | `shading.find_areas`, `report.shading_entries` |
| The totals, the shaded areas' counts and the "Ignored" counts add up to just the number of pixels that differ, added and removed apart. | How what was ignored is shared between the areas and that line. That swapping swaps that line's counts, and `--boxes` doesn't change them. | `Revision`, `Comparison.differences` |
| No two clouds touch, even at a corner, and nor do their outlines. Without `--boxes`, their boxes may still overlap. | | `Layout`, `strokes_stay_apart` |
| Every cloud has a closed outline of arcs. It passes behind ink, so solid ink can hide it altogether. | What the numbers say, and where they go. | `outline.draw`, `outlines_are_closed`, `Revision.draw` |
| With `--boxes`, each cloud fills just its box, so its outline is one rectangle of arcs. | That boxes are merged and enlarged no more than they have to be. That the lining up, the totals and the shaded areas are as without `--boxes`. | `Layout`, `report.entries` |
| Each pixel is given the right kind of color, such as "added" or "unchanged". No outline or number hides ink. | Turning those pixels into a PNG file, with its actual colors. | `Overlay.write_strip`, `marks_never_hide_ink` |
| Saving goes in this order: lock the folder, check for your files, remove the old `index.html`, remove the old pictures, add the new ones, sync the folder, and add the new `index.html`. | That each step does its whole job: the lock is held to the end, your files are refused, no old picture is left, and every new one is there and whole. | `output.save`, `output.remove_report` |
| Saving never writes over a file. It removes a report's file only if the record has just said that it's as a run left it. An edit or a file of yours that came in that instant would still be lost. | That the record answers rightly, so that it notices your edits, and that emptying it removes nothing else. | `output.save`, `record.withdraw` |
| A run opens only the two sheets and the report's folder, and what's in that folder. This trusts Stet's library to follow no link out of the folder. The limits in package.stet don't enforce it, since they allow any read so that a sheet can be a link. | | The top of src/main.stet |

**Checked on every run,** with a panic (exit code 101) if it's false: the clouds' own counts add up to the totals, no sheet has ink outside its edges, and every outline and number fits on the overlay.

**The tests** also check that a crash or a second run can't leave a list beside the wrong pictures. They mostly compare with pixel-by-pixel models and plain versions. test/pixels.py also decodes a full A0 overlay in Python, works out the changes again, and checks the color of all its ink, and that the list counts each differing pixel once. test/shading.py works out its shaded areas again, and those of an all-black pair. test/fit.py fits A0 scans whose true corners it knows, and works out some redrawn rows again. test/boxes.py merges an A0 pair's boxes again. test/readme.py runs the two examples above.
