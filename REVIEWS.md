# Reviews

## 2027-01-09, at f312222

**No bug found.** All sheets were made up, since no real scan was at hand.

### What I tried
- About 16,000 small random pairs, with pins, `--fit`, `--boxes` and shading, against a model of my own. The lists, the colors of ink and the close-ups agreed. Swapping and "To repeat this" held, and nothing panicked.
- 5,600 larger pairs with a known shift, many with dust, gray or solid areas. Three nearly empty ones were lined up worse than the true shift, and each had the warning.
- 2,100 turned, stretched, reduced or sideways pairs with `--fit`. The worst was 2.2 px out.
- 78 awkward A0 runs (black, gray, unrelated sheets, large shifts), of which the slowest took 4.4 s. Sheets 600,000 px wide or tall.
- 400 rounds of up to four runs into one folder, with kills. A sheet that's replaced or cut short while it's read. Pipes, links, odd names, a report inside a report, and a limit of 64 open files.

### For the owner to decide
These follow the rules as they're written, but could hurt a user. The worst is first. Positions are in pixels, on a 2000x1414 sheet unless another is given.

1. **A change over shading can get no cloud and no "Shading" line, and exit with 0.** `-t 0` finds both of these.
   - *Narrow shading.* Fill 1000x40 at 400,604 with single dots 3 px apart, and add a solid 300x32 block at 700,608. Its 8,600 new pixels give "0 clouds". Of the 32 heights at which such a strip can lie on the squares, a 40 px strip is missed at 21, a 56 px one at 6, and a 64 px one at none. README.md warns of this.
   - *Coarse shading, however large.* Fill 1200x600 at 400,400 with 3x3 dots, one every 6 px. Add a 1000x3 line at 500,700, along a row of dots. Its 1,500 new pixels give "0 clouds". A few pixels between the dots are beyond the tolerance, so no square counts as shaded. README.md's warning doesn't suggest this case.
2. **`--fit` can absorb one detail's move.** On a 7016x4961 sheet with no frame, draw two 400 px squares, each with a diagonal, at 800,2000 and 5800,2000. Move the second 40 px right. Without `--fit` it gets a cloud. With it, the sheet is scaled to 100.79% across, and there are 0 clouds and exit code 0. A frame around a like pair prevented it. README.md only warns of a stretch of the whole drawing.
3. **Copying my own file over a report's loses it.** After a run, `cp mine.html report/index.html` and run again. The page is replaced with no message, since `cp` writes in place, and README.md counts that as an edit of the report's file.
4. **Gray dots that stay put on the page pull the lining up off the drawing.** Draw the sample bridge twice with no changes, the second 36 px right and 20 px up. Give both a 1400x240 gray area that moves with it, but whose 4x4 dots stay on the page's own 8 px grid, as a printer's or a scanner's would. It's moved 32 and 16, and the unchanged lines get 4 clouds. The warning suggests `--fit`, which gives the same answer. An exact pin clears the lines, and leaves one cloud at the gray area.
5. **With `--boxes`, a new frame makes the list useless.** A frame and two small notes get 3 clouds, and with `--boxes` one over the whole sheet. This is the open question in NOTES.md.
6. **Solid ink hides a cloud.** A 10x10 hole in a 600x600 black area is red and listed, but has no visible outline or number. README.md says so.

## 2027-01-09, a second look, at 387396b

**No bug found.** I looked where the review above didn't. The sheets were again made up, but drawn from vectors with Cairo and a real font, so a turned sheet wasn't a resampled one.

### What I tried
- About 4,400 runs over an earlier report, each with an error (such as a full disk) or a signal (INT, TERM or KILL) aimed at one file call. Over half had hard links refused too, as on FAT. Each left the old report, the new one or no list. My own file stayed, and the next run always worked.
- 414 pairs up to 32,000 px wide, with arcs from 16 to 1024, against a model of my own. It checked every pixel of the outlines, the numbers and the close-ups, and the page's lines and links. They agreed, once my model joined corners in reading order too.
- 1,400 shifted sheets of schedules, notes, rebar, hatching and bolts, with details moved or redrawn. One, on which all the text was rewritten, was lined up worse than the true shift, and it had the warning.
- 600 such sheets with `--fit`, up to its limits, at mixed resolutions, sideways, and 2 m long. All but one were within 1.5 px at the corners, and that one was 2.6 px out.
- A0 sheets with 93,872 clouds, with 500 long diagonal ones (4.7 s, the slowest, and a 4 GB report), with `-t 1000`, and as a plain P1 file.
- Three pairs on one core, and under Valgrind, which has no AVX-512. The reports had the same bytes.
- Reports that were copied or moved to another disk, a link in place of `.revcloud`, names that aren't UTF-8, a full or closed output, odd headers and odd options.

### For the owner to decide
These are new, and follow the rules as they're written. The worst is first. The first two exit with 0, and README.md warns of neither.

1. **A changed dimension can be missed at a low resolution.** README.md suggests `pdftoppm -mono` with no resolution, and its default is 150 dpi. On a 2000x1414 sheet with a frame, write "1600" in DejaVu Sans at 14.6 px, which is 1.8 mm lettering at 150 dpi. Change it to "1800". That gives "0 clouds", and so does "1300" to "1500". `-t 1` finds both. The table says how many of the 45 changes of one digit were missed.

   | Lettering | 150 dpi | 200 dpi | 300 dpi and up |
   |-|-|-|-|
   | 1.8 mm | 12 | 0 | 0 |
   | 1.8 mm, with a pin (so `-t 3`) | 34 | 16 | 0 |
   | 2.5 mm | 0 | 0 | 0 |
   | 2.5 mm, with a pin | 13 | 1 | 0 |

2. **A white line on black is missed if it's up to 4 px wide, however long it is.** Fill 1200x600 at 400,400 on both sheets, and clear 1000x4 at 500,700 on the new one. Its 4,000 pixels give "0 clouds" and no "Shading" line. A negative, such as a scan of microfilm, misses new lines in the same way. `-t 1` finds this one.
3. **A scanner's black edge pulls the lining up off the drawing.** Give both sample bridge sheets a black border 20 px wide. The old sheet "wasn't moved", and 149,441 px are changed, not 3,847. The warning suggests `--fit`, which gives the same answer. It's the same kind of case as 4 above.
4. **Two rough pins may not be enough for a sideways print.** Turn an A1 sheet at 300 dpi by 90 degrees, and scale it to 100.7% across and 99.3% down, with no changes. With `--fit` and two pins along the top edge, as in README.md's example, it's fitted at 99.44% down, and gets 96 false clouds with no warning. That's 1.4% from where the pins start it, so it's past the stated reach. Pins at opposite corners, or a third pin, give 0 clouds.
5. **A small excerpt isn't found on its own sheet.** Three 1750x1240 cuts from a 9933x7016 sheet were all put in the wrong place with `--max-shift 10000`, each with the warning. Six larger cuts were right, and so were all nine with `--fit` and one rough pin.

The count of clouds can have a comma, as in "93,872 clouds: 370859 px added", though no other number does. That could trip a script that reads the list.
