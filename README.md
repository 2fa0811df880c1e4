# Ceiling Reflector Shaper

Bend the panels of a lecture hall's ceiling, and see which rows get helpful early reflections, which get echoes and which get nothing. It's a web page with no server, written in Stet. Stet's pages are experimental, and this one has only been tried in Chromium.

    stet run --watch    # serves it at http://127.0.0.1:8080
    stet test           # runs the tests, some of them in Chromium
    stet prove          # proves the claims
    stet release        # writes the site to site/dist

## Using it

- **Drag** a panel, its ends or its bulge, the speaker, or the slope of the seats. The arrow keys move a handle too, Escape abandons a drag, and every figure can be typed.
- **Click a seat** for its paths, its arrival chart, and the reflections that were blocked and by what. **Listen** plays a tap as that row hears it, and **Aim at row** tilts a panel toward it.
- **Enter the limits** for a helpful reflection and for an echo, each as a delay and a strength.
- **Watch a clap** spread through the hall in slow motion.
- **Take away** the hanging heights on paper or as CSV. The design is kept in the browser, and can be saved to a file.

## The rules

1. A reflection counts only if every leg of its path is unobstructed. The panels, the roof, the walls and the floor all block sound, and grazing an edge counts as blocked.
2. Each row gets exactly one verdict. It's **echo** if any reflection comes after the echo delay and reaches the echo strength. Otherwise it's **helped** if any comes within the helpful delay and reaches the helpful strength, and otherwise it's **nothing**. Figures are rounded to a tenth before they're judged, so what's shown is what's judged.
3. An echo warning always names the surface responsible. A row names its strongest echo. After two bounces, the blame goes to the surface whose removal would shorten the path more.

The brief left these open, and they were decided here:

- Panels are circular arcs that reflect from both faces. A hall has up to 8 of them and 30 rows. They can't cross each other or leave the room, and one with under 2.4 m of headroom is marked but allowed.
- A panel that lies right on a wall, the roof or the floor is in front of it, so it takes over the reflections there.
- The floor absorbs sound, and listeners don't block it. There are no side walls and no reverberation.
- Strength is an estimate at 1 kHz, relative to the direct sound. It allows for distance, finish, curvature (with at most 6 dB of focusing), the size of a reflector, and a voice being quieter behind. It hasn't been compared with measurements of a real hall.
- If the direct sound is blocked, the row says so, and is judged against the direct sound that it would have had.

## What's proved

These hold for every hall, in the code under site/src/rules.

- No leg of a counted reflection touches a wall, the roof, the floor or the outline of any panel, and the path runs from the speaker to that row's ear. Every path that was found and is clear is counted (survey, obstruction).
- The test for touching is exact, and never misses a point that two segments share (segment).
- There's one report for each row. Its verdict is the one that rule 2 gives for the reflections counted there and their delays and strengths (survey, verdict).
- An echo verdict names a surface on the path of the row's strongest echo. More reflections or stricter echo limits never clear an echo (verdict).
- Every panel is in the hanging schedule, and the rods listed for its two ends reach from the roof exactly to them (schedule).

That a hall's parts fit together is checked each time a hall is changed or opened.

## What's only tested

- **Finding the paths.** The search is numerical. It's compared with mirror images for flat surfaces, and with a slow search of thousands of rays for curved ones.
- **The outlines that block sound.** A curved panel's is within 3 mm of its arc, and a bounce is placed 5 mm off its surface. So a path that clears an edge by a few millimeters may be judged either way. That segments which don't meet are never said to touch is tested too.
- **Delays, strengths, and which of two surfaces is blamed,** against figures worked out separately.
- **A panel's middle height, its headroom, and the rows listed for each surface.**
- **All that the page shows and does.** Page tests read back the drawing, charts, tables and files, and try interrupted drags, refused entries, damaged files and a second tab. No test hears the sound or sees the printout.

## The code

- site/src/rules has the geometry, the acoustics and the verdicts, with no vars or views. `fan` proposes paths in floating point, `obstruction` decides in whole millimeters, and `survey` joins them.
- site/src/state has the design, its history, the selection and the drag.
- site/src/views draws them.

The page uses Stet's look, data_table, zoomable, undo, uploads, icons, dialog, toasts, tabs, menus, tooltips and shortcuts. It leaves out extra/panes, because the page scrolls as a whole and the drawing's height follows from its width. Stet has no part for charts, so those are SVG.
