# Ceiling Reflector Shaper

Bend the panels of a lecture hall's ceiling, and see which rows get helpful early reflections, which get echoes and which get nothing. It's a web page with no server, written in Stet. Stet's pages are experimental, and this one has only been tried in Chromium.

    stet run --watch    # serves it at http://127.0.0.1:8080
    stet test           # runs the tests, some of them in Chromium
    stet prove          # proves the claims
    stet release        # writes the site to site/dist

## Using it

- **Drag** a panel, its ends or its bulge, the speaker, or the slope of the seats. The arrow keys move a handle too, Escape abandons a drag, and every figure can be typed.
- **Name a panel** as the architect's drawings do, and the page, the paper and the CSV call it that.
- **Add positions** for the speaker, up to four, to judge one ceiling from wherever people speak. Click one or its number to choose it. A grid shows each position's own verdict in each row.
- **Click a seat** for its paths, its arrival chart, and the reflections that were blocked and by what. **Listen** plays a tap as that row hears it, and **Aim at row** tilts a panel toward it. The page says if the reflection still doesn't get there, as when it's blocked, or a panel of 1 m or less can't be aimed finely enough in whole centimeters.
- **Enter the limits** for a helpful reflection and for an echo, each as a delay and a strength.
- **Watch a clap** spread through the hall in slow motion.
- **Take away** the hanging heights on paper or as CSV. The paper also has the grid, and all that it takes to enter the design again. The design is kept in the browser, and can be saved to a file.
- **Go back** to a design of your own that an example or a file replaced, under Examples. Those stay until the browser's data is cleared. Undo lasts only until a reload, or a change in another tab.

## The rules

1. A reflection counts only if every leg of its path is unobstructed. The panels, the roof, the walls and the floor all block sound. Within about 8 mm of an edge, a path may be judged either way, and there's no borderline verdict. A square corner isn't such an edge. Sound that goes right into one comes back exactly once, whether the corner is bare or a flat panel makes it with a wall or the roof.
2. From each speaker position, each row gets exactly one verdict. It's **echo** if any reflection comes after the echo delay and reaches the echo strength. Otherwise it's **helped** if any comes within the helpful delay and reaches the helpful strength, and otherwise it's **nothing**. Figures are rounded to a tenth before they're judged, so what's shown is what's judged.
3. An echo warning always names the surface responsible. A row names its strongest echo. After two bounces, the blame goes to the surface whose removal would shorten the path more. Right in a square corner, where the bounces are within 2 cm, it goes to the one that the sound meets more squarely, or to the upright one if it meets both alike.
4. A panel stays out of the floor. It's **sunk** when its headroom is below 0.00 m, and nothing that's done to the panels or the seats sinks one that wasn't. An entry or an aim that would is refused, naming the first such panel in the alphabet. A drag or an arrow key stops at the floor, and Add never hangs a sunk panel.
5. A kept design, an earlier design or a file that already has a sunk panel opens unchanged. That panel is marked "Sunk in the floor" on the page, on paper and in the CSV. It can be moved or removed, and the rest of the design can be changed. Undo and Redo are never refused.
6. Each of a panel's three rods runs straight up to the roof, and is marked exactly when it touches another panel, even at that panel's very end. The mark names the panel that the rod meets lowest. It's under the rod's figures, and in the CSV it follows any other warning on that point's line. A marked rod keeps its length, and rods block no sound.
7. A design has one to four numbered **positions** for the speaker, each within the speaker's range. They may coincide, and block no sound. Each is judged alone, against its own direct sound, and gives just the reflections and echo warnings that it would give alone.
8. A row's one verdict is the worst that any position gives it, so adding a position never improves it. The position with the strongest echo **decides**, or else the lowest-numbered that gives nothing, or else the one whose strongest help is weakest. Strengths are compared as shown, and ties go to the lowest number. "Helps rows" and "Echoes in rows" list a row if any position earns it.
9. One position is **chosen**, which isn't a step for Undo. The rays, the chosen row's chart and table, Listen, the clap, Aim at row and the speaker's two fields use it. Choosing a row chooses its deciding position too.
10. Positions are kept, saved, set aside and undone with the design. A design from before there were positions opens as position 1, with the same answers. A file with none, over four, a repeated number or one out of range is refused. With one position there's no grid, and no verdict, warning or refusal names it.
11. A panel may have a **name** of up to 24 characters, counted after the spaces at either end are dropped and each run of them inside becomes one. A longer one is refused, and the old name stays. The name and the letter stand wherever "Panel B" would, as in "R2 (B)", so a panel can't be taken for another surface. The drawing and the buttons that choose a panel keep just its letter, and the Name field has the bare name. The CSV has the letter in its first column and the bare name in its last. A long name wraps, and isn't cut off.
12. Naming a panel changes no reflection, figure or verdict. Names are kept, saved, set aside and undone with the design, and a file with one that's too long is refused. New panels, the examples and designs from before there were names have none.
13. A flat panel **lines** the roof if it's level and at most 0.10 m below it, and a wall if it's upright and at most 0.10 m from it. A bounce on it is the stronger of what the panel gives by itself, and what it would give with that whole surface's size and the duller of their two finishes. Lining changes no path, blocking or blame. Any other small panel, or a small absorbing patch, may cure an echo here that it wouldn't in a real hall.
14. An entry is made, or refused with its reason, for the panel or position that it was typed for, whether Enter, a click or a touch ends it. A **figure** may have "-", "−" or "+" before it, a decimal point or comma, and its field's own unit after it. Anything else, such as `4 ft` or `1e3`, "has to be a number". A comma never marks thousands. Lengths are kept to the nearest centimeter and limits to a tenth, and the up and down keys step by that much, or by one row.
15. **Aim** only tilts a panel, about its middle and by the smaller turn, so at most 90°. Past upright, the ends swap names and the bulge changes sign, so that the curve is the same. If that turn would break a rule, it's refused, and the larger one isn't tried. An aim changes the length by at most 1 cm, and repeating it changes nothing.

The smaller rules, and the limits:

- Panels are circular arcs that reflect from both faces. A hall has up to 8 of them and 30 rows. They can't cross each other, the walls or the roof. They may overlap. One with 0.00 to 2.39 m of headroom is allowed, and marked "Too low to walk under". Add prefers a place with headroom, but only tries heights 0.25 m apart, so in a low hall it can miss one and hang the panel too low.
- "Add position" takes the lowest free number, and stands 1 m nearer the seats than the chosen position, or at the stage's edge. "Remove position" chooses the lowest that's left, and so does any other change that takes the chosen one away. A refusal names the lowest position that would be out of range.
- Pressing or moving a position's handle chooses it, but passing it with Tab doesn't. Where positions coincide, their handle moves the chosen one, and each can be dragged by its number. A lone position keeps its number, which isn't shown in the drawing.
- The chosen row's heading, and the sentence under it, are about the deciding position. A second heading names the position that the chart and the table are for. Previous row, Next row and their keys choose the deciding position too.
- A file may list its positions in any order. A page from before there were positions can't open what this one saves.
- A name's characters are those that a person sees, so a letter with its accent is one, however it's encoded. Tabs and no-break spaces count as spaces, and a name in a file is tidied like one that's typed. A panel may have another's name, or a wall's. The Name field is one line, so a name of very wide letters scrolls in it. A screen reader hears a panel's button as "R2 (B)".
- On a phone, a figure that may be negative brings up the whole keyboard, since some keypads have no minus sign.
- In the CSV, a name that looks like a formula or a number that would be changed, such as `=A1`, `007` or `2.01`, has a ' before it, which a spreadsheet may show. One such as `MAR1` has none, and may be read as a date.
- A page from before there were names opens what this one saves, but drops the names with no warning.
- A panel that lies right on a wall, the roof or the floor is in front of it, so it takes over the reflections there.
- At the edge of a step or the stage, headroom is measured from the upper level. So a panel can lie on a tread, but one that's flat against a riser is sunk.
- Aim leaves a panel alone if it's off by no more than rounding its ends to centimeters explains, so a short one may not move for the very next row. Aims at different rows may each change the length by up to 1 cm. A 12 m panel with a bulge of 3.00 m may lose 1 cm of that, since no shorter one may bulge so far.
- A drag is one change, so a sunk panel can be lifted out and put back before it's let go. An entry that would sink a panel and break another rule too is told of the other rule, unless that's only to stay inside the hall. Rarely, an entry that goes through the roof is refused with the floor's message.
- A rod is at its panel's end or middle to the millimeter, and meets a curved panel by its outline. So one that only skims a curve, within 3 mm, may be marked or not. One that passes through its own panel isn't marked.
- The floor absorbs sound, and listeners don't block it. There are no side walls and no reverberation.
- Strength is an estimate at 1 kHz, relative to the direct sound. It allows for distance, finish, curvature (with at most 6 dB of focusing), the size of a reflector, and a voice being quieter behind. It hasn't been compared with a real hall.
- Hanging figures are to the nearest centimeter, and a rod is the roof's height less the listed height. Headroom is rounded down.
- A row whose direct sound is blocked is judged against the direct sound that it would have had. So it can count as helped, or the first sound to reach it can be an echo. The page only says that it's blocked while that row and position are chosen.
- A panel may pass right through the speaker, even one that Add hangs. It then blocks every path, so the echoes go too.
- An echo that's only just blocked gets no warning, though a centimeter's error in hanging could let it through.
- Rarely, the search misses a path to a row that's right on a curve's focus, and the row can then get the wrong verdict.
- The paper has only the part of the drawing that's zoomed in on. It may also show a limit that's been typed but not entered, beside verdicts that don't use it yet.
- If the browser's data is cleared, an open page goes back to "A first sketch" at once, with no message and no Undo. Only a saved file outlasts that.

## What's proved

These hold for every hall, from each of its positions. The claims are in site/src/rules, in the files named in parentheses. They all share three limits:

- They're about the answers that the rules work out, and don't rule out a panic. That a typed figure, a drag or a file reaches the rules as it was meant, and that the page, the paper and the CSV show their answers, is only tested.
- They take the geometry as given. A panel's curve, length, middle and headroom, and the arithmetic of distances, are only tested. So is its *outline*, the chain of straight pieces that stands for it when anything touches it.
- They're about the paths that the search finds, and the strengths that are estimated for them. Both are only tested, and the search can miss a path right at a focus.

Paths:

- **A reflection counts only if its drawn path is clear.** It runs from the speaker to that row's ear, and no leg touches a wall, the roof, the floor or an outline. It turns 5 mm short of each surface, with no other panel or floor in that gap (survey, obstruction). The sound's true path is a few millimeters away, and isn't proved to be clear.
- **The test for touching is exact.** It says yes just when two straight pieces share a point (segment). The walls, the roof and the floor leave no gap, and each ear is 1.2 m above its own step (surface, seating).
- **Every route of one or two bounces is searched,** among both walls, the roof and all the panels, each with its own finish. A path that's found is counted if it's clear, and otherwise is put down to a surface that's in its way (surface, fan, survey). The page lists a blocked path only if it would have helped or echoed, and picking those out is only tested.
- **Sound that goes right into a square corner is found once,** and no way around such a corner is found twice (corner, fan). Telling which surfaces make a corner, and that this path isn't then taken for blocked, are only tested.
- **A delay belongs to the path that's shown.** It's the detour by way of that path's bounces, at 343 m/s. Each bounce is worked out from the surface that it names, and is on the side that faces the speaker, or for a second bounce the ear (acoustics, survey). That it's between the surface's ends, where the angles are equal, is only tested.
- **A row's direct sound is reported as blocked exactly when it is,** and what's named is in the way (survey). The page says so only for the chosen row and position.

Verdicts:

- **Each row has one verdict from each position,** the one that rule 2 gives. More reflections or stricter echo limits never clear an echo (survey, verdict).
- **A position gives what it would give alone,** whatever the other positions are (survey).
- **The verdict that stands is the deciding position's,** by rule 8, so adding a position never improves it (ruling). The page works out each position separately, and putting their answers together is only tested.
- **An echo names a surface on the path of the row's strongest echo** (verdict). Which of two bounces gets the blame is only tested.
- **No two surfaces are called the same,** whatever the panels are named, so a warning identifies just one (surface). That's about their text, and not how a font draws it.
- **The echo warnings agree with the verdicts.** Each lists just the rows that hear an echo from its position which is blamed on its surface. So every row with an echo is listed, and no other row is (warning). Their order is only tested.

Hanging heights:

- **Every panel is listed,** with its ends and its middle to the nearest centimeter. Each height and its rod add up to the roof's height as that's shown (schedule).
- **A panel is marked by its listed headroom:** as sunk just when that's below 0.00 m, and as too low just when it's 0.00 to 2.39 m (schedule).
- **A panel lists just the rows that it helps, and those with an echo that's blamed on it,** from any position (schedule).
- **A rod is marked exactly when it touches another panel's outline,** and it does touch the one that's named (schedule). That this is the lowest is only tested.

Changes:

- **Naming a panel changes nothing else:** no reflection, blocked path, verdict, hanging figure or mark, and no other panel's name. It never makes a hall unacceptable, and no name has over 24 characters (survey, schedule, hall, setting, name). Tidying the spaces, and accepting every name that's short enough, are only tested.
- **An aim changes a panel's length by at most 1 cm, and never turns its bulge by over 90°. Repeating it changes nothing** (rigging). Aim checks each tilt that it tries, and leaves the panel alone if none will do. That it does find one, which sends the sound to the row and keeps the bulge's depth, is only tested.
- **No entry, aim, drag, arrow key or new panel sinks a panel that wasn't sunk.** The check on entries and aims refuses a hall just when its parts don't fit together or a panel would sink (setting, handle, rigging). That a drag goes all the way to the floor is only tested.
- **A hall is accepted exactly when its parts fit together.** The seats and one to four differently numbered positions are in range. Each panel has its own letter, an allowed length and bulge, and a front end that isn't behind its rear end. The outlines stay inside the hall, and don't touch each other (hall). A sunk panel is no bar, so a design with one opens.

The last two hold because they're checked as the page runs: the first on every such change, and the second whenever a hall is changed or opened.

## What's only tested

A slow ray tracer, with geometry of its own, works out whole halls separately: the examples, the largest hall, and random halls of up to 8 panels and 12 rows. It was written from the same description of strength, so it can't show that the estimate suits a real hall.

- **Finding the paths.** Away from square corners, the search is numerical. Each row has to count just the paths that the tracer finds, once each, with every bounce within 1 mm. A path is let off if it comes within a centimeter of an edge or of skimming a curve, if someone is that close to a surface, or if it bounces where two surfaces are within 3 mm without coinciding. That's under one path in twenty. The search is also compared with mirror images, and sound that goes into or just beside every kind of square corner has to be counted once, with the tracer's delay and strength.
- **The outlines that block sound.** A curved panel's runs from end to end, within 3 mm of its arc. So a path that clears or clips an edge by a few millimeters may be judged either way.
- **Strengths,** including what each finish does to them, against the tracer and figures worked out by hand. Delays are compared in the same way, and with the length of the legs that were checked.
- **Linings,** against the tracer, on both sides of 0.10 m and just out of level, upright or flat. A panel that's laid right on a surface of its own finish has to leave every delay and strength as it was.
- **Which of two surfaces is blamed** for an echo, including in every kind of square corner, and that the first of several obstacles is the one that's named.
- **Adding, removing, moving and choosing positions,** and that a design from before there were positions opens from a file, from the browser's storage and from the earlier designs.
- **Reading a figure,** against a plain reader for every run of four keys, and through every field in Chromium. No real phone's keyboard has been tried.
- **Names:** where they show, that they stay through drags, aims, Undo and saving, that a design from before them opens with none, and that 24 Ws fit a phone and the paper.
- **Dragging, adding and aiming panels, and the clap,** whose every flight is compared with the tracer.
- **A panel's middle and its headroom,** and which panel a rod meets first. Those last two are compared with a plumb line. Also which panel a refusal names, the CSV's text, and how row numbers are written as runs.
- **All that the page shows and does.** Page tests read back the drawing, charts, tables, warnings and files, including every row of two crowded halls under unusual limits. They try crowded handles, interrupted drags, refused entries, half-typed ones that a finger ends, damaged files and storage, and a second tab that's awake or frozen. They check that the print styles fit the paper's width. No test hears the sound, breaks the printout into pages or kills the browser.

## Speed

These are frames of a drag with four positions, in Chromium with no GPU. In the finished example one takes about 24 ms. In the largest hall, with 30 rows and 8 deeply curved panels, dragging a position takes about 45 ms, as any drag there does with one position. Dragging a panel there takes about 75 ms, since all four are surveyed again. That's fast enough, and the verdicts mustn't lag behind a drag to make it faster.

## The code

- site/src/rules has the geometry, the acoustics and the verdicts, with no vars or views. `fan` proposes paths in floating point, with `corner` for those around a square corner, `obstruction` decides in whole millimeters, and `survey` joins them for one position. `ruling` takes the worst of the positions. `floor` has headroom, and the rule against sinking a panel. `setting` reads what's typed, and `rigging` adds and aims panels. tracer.tests is the model that they're compared with, and has to stay apart from their code.
- site/src/state has the design, its history, the designs that were set aside, the selection and the drag.
- site/src/views draws them.

The page uses Stet's look, data_table, zoomable, undo, uploads, icons, dialog, toasts, tabs, menus, tooltips and shortcuts. It leaves out extra/panes, because the page scrolls as a whole and the drawing's height follows from its width. Stet has no part for charts, so those are SVG.
