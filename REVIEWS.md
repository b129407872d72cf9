# Reviews

## 2027-01-09, at f312222

**No bug found.** All sheets were made up, since no real scan was at hand.

### What I tried
- About 16,000 small random pairs, with pins, `--fit`, `--boxes` and shading, against a model of my own. The lists, the colors of ink and the close-ups agreed. Swapping and "To repeat this" held, and nothing panicked.
- 5,600 larger pairs with a known shift, many with dust, gray or solid areas. Three nearly empty ones were lined up worse than the true shift, and each had the warning.
- 2,100 turned, stretched, reduced or sideways pairs with `--fit`. The worst was 2.2 px out.
- 78 awkward A0 runs (black, gray, unrelated sheets, large shifts), of which the slowest took 4.4 s. Sheets 600,000 px wide or tall.
- 400 rounds of up to four runs into one folder, with kills. A sheet that's replaced or cut short while it's read. Pipes, links, odd names, a report inside a report, and a limit of 64 open files.

### For the owner to decide
These follow the rules as they're written, but could hurt a user. The worst is first. Positions are in pixels, on a 2000x1414 sheet unless another is given.

1. **A change over shading can get no cloud and no "Shading" line, and exit with 0.** `-t 0` finds both of these.
   - *Narrow shading.* Fill 1000x40 at 400,604 with single dots 3 px apart, and add a solid 300x32 block at 700,608. Its 8,600 new pixels give "0 clouds". Of the 32 heights at which such a strip can lie on the squares, a 40 px strip is missed at 21, a 56 px one at 6, and a 64 px one at none. README.md warns of this.
   - *Coarse shading, however large.* Fill 1200x600 at 400,400 with 3x3 dots, one every 6 px. Add a 1000x3 line at 500,700, along a row of dots. Its 1,500 new pixels give "0 clouds". A few pixels between the dots are beyond the tolerance, so no square counts as shaded. README.md's warning doesn't suggest this case.
2. **`--fit` can absorb one detail's move.** On a 7016x4961 sheet with no frame, draw two 400 px squares, each with a diagonal, at 800,2000 and 5800,2000. Move the second 40 px right. Without `--fit` it gets a cloud. With it, the sheet is scaled to 100.79% across, and there are 0 clouds and exit code 0. A frame around a like pair prevented it. README.md only warns of a stretch of the whole drawing.
3. **Copying my own file over a report's loses it.** After a run, `cp mine.html report/index.html` and run again. The page is replaced with no message, since `cp` writes in place, and README.md counts that as an edit of the report's file.
4. **Gray dots that stay put on the page pull the lining up off the drawing.** Draw the sample bridge twice with no changes, the second 36 px right and 20 px up. Give both a 1400x240 gray area that moves with it, but whose 4x4 dots stay on the page's own 8 px grid, as a printer's or a scanner's would. It's moved 32 and 16, and the unchanged lines get 4 clouds. The warning suggests `--fit`, which gives the same answer. An exact pin clears the lines, and leaves one cloud at the gray area.
5. **With `--boxes`, a new frame makes the list useless.** A frame and two small notes get 3 clouds, and with `--boxes` one over the whole sheet. This is the open question in NOTES.md.
6. **Solid ink hides a cloud.** A 10x10 hole in a 600x600 black area is red and listed, but has no visible outline or number. README.md says so.
