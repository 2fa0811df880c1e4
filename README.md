# Ceiling Reflector Shaper

This page helps an acoustical consultant shape the ceiling of a lecture hall. You bend its hanging panels in side view, and the page follows the speaker's sound through one and two bounces. It shows which rows get helpful early reflections, which get echoes and which get nothing, and it lists the heights to hang the panels at.

## Starting it

The page has no server, and is written in Stet. With Stet and Node installed, run this in the project's folder, and open http://127.0.0.1:8080.

    stet run --watch

To put it on a web host, run `stet release` and upload site/dist. Stet's pages are experimental, and this one has only been tried in Chromium.

## An example

A new browser opens on "A first sketch", which is also under Examples. Ten of its rows are helped, rows 1 and 2 get nothing, and a warning says "Rear wall echoes in rows 5–8".

1. Click **Room**, and make the **Rear wall** a "Fabric absorber". Now 14 rows are helped, and the page says "No row hears an echo."
2. Click **Panels**, where Panel A is chosen. Enter 4.00 for **Front end up** and 4.80 for **Rear end up**. Now all 16 rows are helped.
3. Click the card for **Row 1**, under "Arrivals in every row". It's "Helped by Panel A", 8.2 ms after the direct sound, at −6.9 dB.
4. Click **Download CSV** for the hanging heights. This is the line for the middle of Panel A, which is 3.26 m from the front wall and 4.34 m up, on a rod of 5.66 m:

       A,Middle,3.26,4.34,5.66,"Convex, radius 26.9 m",Timber,3.40,,

For a hall of your own, enter the room, the seats and your limits for help and for echoes. Then drag the panels, their ends and their bulges, the speaker and the slope of the seats. Click a seat to see its paths and what blocked any of them. **Aim at row** tilts a panel toward that row, **Listen** plays a tap as it's heard there, and **Watch a clap** shows the sound spreading. If people speak from several places, use **Add position**, and a grid shows each one's verdicts. **Print** gives the results on paper, with the grid and all that it takes to enter the design again.

## Before you trust it with a real hall

- **Strength is an estimate at 1 kHz, and hasn't been compared with a real hall.** It's relative to the direct sound. It allows for distance, finish, curvature (with at most 6 dB of focusing), the size of a reflector, and a voice being quieter behind.
- **The hall is only a side view.** There are no side walls and no reverberation. The floor absorbs sound, and listeners, speakers and rods don't block it.
- **A small panel or absorbing patch may cure an echo here that it wouldn't in a real hall,** unless it lines the roof or a wall (rule 8).
- **An echo that's only just blocked gets no warning,** though a centimeter's error in hanging could let it through. Within about 8 mm of an edge, a path may be judged either way, and there's no borderline verdict.
- **A row that can't see the speaker may count as helped.** It's judged against the direct sound that it would have had, so the first sound to reach it can also be an echo. The page only says that it's blocked while that row and position are chosen.
- **A panel may pass right through the speaker,** even one that Add hangs. It then blocks every path, so the echoes go too.
- **A row that's right on a curve's focus can get the wrong verdict,** because the search can miss its paths. This is rare.
- **A rod can be in the way and have no mark.** One that passes through its own panel never has one, and one that only skims another's curve, within 3 mm, may not.
- **The paper may not match the design.** It has only the part of the drawing that's zoomed in on. It may also show a limit that's been typed but not entered, beside verdicts that don't use it yet.

## The rules

### These must always hold

1. A reflection counts only if every leg of its path is unobstructed by the panels, the roof, the walls and the floor.
2. Each row gets exactly one verdict from each position of the speaker. It's **echo** if any reflection comes after the echo delay and reaches the echo strength. Otherwise it's **helped** if any comes within the helpful delay and reaches the helpful strength, and otherwise it's **nothing**. Figures are rounded to a tenth first, so what's shown is what's judged. The verdict that stands for a row is the worst that any position gives it.
3. An echo warning always names the surface responsible, in words that can't be taken for another surface.
4. No change sinks a panel that wasn't sunk. A panel is **sunk** when its headroom, which is its least height above the floor under it, is below 0.00 m.
5. An entry is either made or refused with its reason, for the panel or position that it was typed for, whether Enter, a click or a touch ends it.
6. A design that an older page kept, set aside or saved opens unchanged. A lone speaker becomes position 1, panels from before there were names have none, and a sunk panel stays where it is.

### Sound and blame

7. Panels are circular arcs that reflect from both faces. One that lies right on a wall, the roof or the floor is in front of it, and takes over the reflections there.
8. A flat panel **lines** the roof if it's level and at most 0.10 m below it, and a wall if it's upright and at most 0.10 m from it. That affects only strength. A bounce on it is the stronger of what the panel gives by itself, and what it would give with that whole surface's size and the duller of their two finishes.
9. Sound that goes right into a square corner comes back exactly once, whether the corner is bare or a flat panel makes it with a wall or the roof.
10. A row names its strongest echo. After two bounces, the blame goes to the surface whose removal would shorten the path more. In a square corner, where the bounces are within 2 cm, it goes to the one that the sound meets more squarely, or to the upright one if it meets both alike.

### Positions

11. A design has one to four numbered **positions** for the speaker, which may coincide. Each is over the stage, and is judged alone against its own direct sound. A refusal names the lowest that would be out of range. With one position there's no grid of verdicts, and its number isn't shown in the drawing or in any verdict, warning or refusal.
12. The position with the strongest echo **decides** a row, or else the lowest-numbered that gives nothing, or else the one whose strongest help is weakest. Strengths are compared as shown, and ties go to the lowest number. The chosen row's heading and the sentence under it are about that position.
13. One position is **chosen**, which isn't a step for Undo. The rays, Listen, the clap, Aim, the speaker's two fields, and the chosen row's second heading, chart and table all use it. Choosing a row in any way but by the grid or a warning chooses its deciding position too. Pressing or moving a position's handle chooses it, but passing it with Tab doesn't. Where positions coincide, their handle moves the chosen one, and each can be dragged by its number.
14. "Add position" takes the lowest free number, and stands 1 m nearer the seats than the chosen position, or at the stage's edge. The others keep their numbers when one goes. If that was the chosen one, the lowest that's left is chosen.

### Panels

15. A hall has up to 8 panels and 30 rows. Panels may overlap, but can't cross each other, the walls or the roof.
16. An entry or an aim that would sink a panel is refused, and names the first such panel in the alphabet. If it breaks another rule too, it's told of that one, unless that's only to stay inside the hall. A drag or an arrow key stops at the floor. A panel that's already sunk can be moved or removed, and doesn't stop other changes. A drag is one change, so such a panel can be lifted out and put back before it's let go. Undo and Redo are never refused.
17. Add hangs a flat panel where there's headroom to walk under it, if it finds such a place, and never in the floor.
18. **Aim** only tilts a panel, about its middle and by the smaller turn, so by at most 90°. If that turn would break a rule, it's refused, and the larger one isn't tried. Past upright, the ends swap names and the bulge changes sign, so that the curve is the same. Each aim changes the length by at most 1 cm. A panel that's off by no more than rounding its ends to centimeters explains is left alone, so repeating an aim changes nothing. The page says if the reflection still doesn't reach the row.
19. A panel starts with no **name**, and may be given one of up to 24 characters. A longer one is refused. Spaces at either end are dropped first, and each run of them becomes one. Tabs and no-break spaces count as spaces, and a letter with its accent is one character. A name may be the same as another panel's or a wall's, and changes no reflection, figure or verdict.
20. A name stands with its letter wherever "Panel B" would, as in "R2 (B)", and wraps if it's long. The drawing and the buttons that choose a panel show just the letter, though a screen reader hears both. The Name field has the bare name, and the CSV has the letter in its first column and the bare name in its last.

### Hanging heights

21. Figures are to the nearest centimeter, and a rod is the roof's height less the listed height. "Helps rows" and "Echoes in rows" list a row if any position earns it.
22. Headroom is rounded down. At the edge of a step or the stage it's measured from the upper level, so a panel can lie on a tread, but one that's flat against a riser is sunk. On the page, on paper and in the CSV, a panel with 0.00 to 2.39 m is marked "Too low to walk under", and one with less is marked "Sunk in the floor".
23. A panel has three rods, which run straight up to the roof from its ends and its middle, to the millimeter. A rod is marked exactly when it touches another panel, even at its very end, and the mark names the one that it meets lowest. The mark is under the rod's figures, and in the CSV it follows any other warning on that line.
24. In the CSV, a name that looks like a formula or a number that would be changed, such as `=A1`, `007` or `2.01`, has a ' before it.

### Typing, dragging and saving

25. A figure may have "-", "−" or "+" before it, a decimal point or comma, and its field's own unit after it. Anything else, such as `4 ft` or `1e3`, "has to be a number". A comma never marks thousands. Lengths are kept to the nearest centimeter and limits to a tenth, and the up and down keys step by that much, or by one row. On a phone, a figure that may be negative brings up the whole keyboard, since some keypads have no minus sign.
26. The arrow keys move a handle too. A whole drag, or a key that's held down, is one step for Undo. Escape or leaving the tab abandons a drag. The verdicts follow a drag, and mustn't lag behind it for the sake of speed.
27. The design, with its positions and names, is kept in the browser and can be saved to a file. Undo lasts only until a reload, or a change in another tab. A design of your own that an example or a file replaces is set aside under Examples, until the browser's data is cleared.
28. A file may list its positions in any order, and its names are tidied like typed ones. It's refused if it's over 100,000 bytes, if a name is too long, or if it has no position, over four, a repeated number or one out of range.

### Smaller limits

- If the browser's data is cleared, an open page goes back to "A first sketch" at once, with no message and no Undo. Only a saved file outlasts that.
- An older page can't be trusted with what this one saves. One from before there were positions can't open it, and one from before there were names drops them with no warning.
- Add only tries heights 0.25 m apart, so in a low hall it can miss a place with headroom, and hang the panel too low.
- A panel of 1 m or less can't always be aimed finely enough in whole centimeters, and a short one may not move for the very next row. Aims at different rows may each change the length. A 12 m panel with a bulge of 3.00 m may lose 1 cm of that, since no shorter one may bulge so far.
- Rarely, an entry that goes through the roof is refused with the floor's message.
- A spreadsheet may show the ' before a name, and may read a name such as `MAR1`, which has none, as a date.
- The Name field is one line, so a name of very wide letters scrolls in it.

## What's proved

`stet prove` proves these for every hall, in the files of site/src/rules that are named. They're about the answers that the rules work out from the paths that are found, and they don't rule out a panic. They take the geometry as given, including a panel's *outline*, the chain of straight pieces that stands for it when anything touches it.

- **A reflection counts only if its drawn path is clear,** by an exact test, in a hall whose walls, roof and floor leave no gap. That path runs from the speaker to the row's ear, and turns 5 mm short of each surface, with nothing in between. The sound's true path, a few millimeters away, isn't proved to be clear (survey, obstruction, bounce, segment, surface, seating).
- **Every route of one or two bounces is searched.** A path that's found is counted if it's clear, and otherwise is put down to a surface that's in its way, as blocked direct sound is. Sound that goes right into a square corner is found exactly once (search, survey, corner).
- **A delay is its own path's detour,** at 343 m/s, with each bounce worked out from the surface that it names (acoustics, survey).
- **Verdicts follow rules 2 and 12.** No position changes what's heard from another, and adding one never improves a row. More reflections or stricter echo limits never clear an echo (verdict, survey, ruling).
- **An echo names a surface on the path of the row's strongest echo,** and no two surfaces' names are the same text. Each warning lists just the rows with an echo that's blamed on its surface from its position, so the warnings agree with the verdicts (verdict, surface, warning).
- **The hanging heights list every panel** to the nearest centimeter, with each height and its rod adding up to the roof. A panel's mark follows from its listed headroom, and it lists just the rows that it helps or is blamed for. A rod is marked exactly when it touches another panel's outline, and it does touch the one that's named (schedule, service, hanger).
- **Naming a panel changes nothing else,** and no name has over 24 characters (naming, name, hall, survey, schedule).
- **An aim changes a panel's length by at most 1 cm,** never turns its bulge by over 90°, and changes nothing when it's repeated. Aim checks each tilt that it tries, and leaves the panel alone if none will do (aim).
- **No entry, aim, drag, arrow key or new panel sinks a panel.** That's checked on every such change, and the check refuses a hall just when a panel would sink or its parts don't fit together (change, setting, handle, rigging).
- **A hall is accepted exactly when its parts fit together,** which is checked whenever one is changed or opened. The seats and positions are in range, and no number or letter is repeated. Each panel has an allowed length and bulge, its front end isn't behind its rear end, and its outline stays inside the hall and off the others (hall).

## What's only tested

`stet test` runs the tests, some of them in Chromium. A slow ray tracer, with geometry of its own, works out the examples, the largest hall, and random halls of up to 8 panels and 12 rows. It was written from the same description of strength, so it can't show that the estimate suits a real hall.

- **Finding the paths.** Each row has to count just those that the tracer finds, once each, with every bounce within 1 mm. Under one path in twenty is let off, for coming within a centimeter of an edge, skimming a curve or the like. Every kind of square corner has to be recognized, and its path not taken for blocked.
- **Strengths, linings, which of two bounces is blamed, and the clap** are compared with the tracer.
- **The geometry:** distances, and a panel's curve, length, middle and outline, which has to stay within 3 mm of its arc. Headroom, and that a rod names the lowest panel that it meets, are compared with a plumb line.
- **That changes do their job:** a figure is read as it was meant, a name is tidied and accepted, a drag goes all the way to the floor, and Aim finds a tilt that reaches the row and keeps the bulge.
- **All that the page, the paper and the CSV show.** That includes putting the positions' surveys together, ordering the warnings, and picking out the blocked paths that would have mattered. Page tests also follow the example above, and try half-typed entries, damaged and older files, a second tab and a phone's screen.

No test hears the sound, uses a real phone's keyboard, breaks the printout into pages or kills the browser.

Speed is measured by hand, in Chromium with no GPU. In the largest hall, with 30 rows, 8 deeply curved panels and four positions, a frame takes about 35 ms while a position is dragged, and about 75 ms while a panel is.

## Where things are

site/src/app.stet is the page, and site/style.css has its styles. site/src/state has the design and its history (`studio`), the selection, the drag, the entries and the files, and site/src/views draws them. site/src/rules has no vars or views:

| Subject | Files |
|-|-|
| What a design is | `design`, `hall`, `seating`, `panel`, `name`, `position`, `examples` |
| Geometry | `segment` is exact, in whole millimeters. `vector` and `arc` are in meters, and `floor` measures headroom. |
| Finding paths | `search` tries each route among the reflectors in `surface`, by a `fan` of rays or around a `corner`. A path is a list of `bounce`s. |
| Judging them | `acoustics` measures each `reflection`, `obstruction` decides whether it's blocked, and `verdict` judges a row. `survey` does all that for one position, and `ruling` takes the worst of the positions. |
| Results | `warning` and `schedule` list the rows that `service` finds for a surface. `hanger` has the rods, `spreadsheet` the CSV and `wavefront` the clap. |
| Changes | `change` has the rule that every change obeys. `setting` and `naming` read what's typed, `handle` drags, `rigging` adds panels, `aim` tilts them, and `positioning` adds positions. |

Tests are beside their code, in .tests files. They share the steps on a page that are in pages.tests, and the halls in rules/halls.tests. rules/tracer.tests, the tests' other slow models and the `spec` functions look like copies of the code on purpose. Keep them apart from it, so that one slip can't be in both.

The page uses Stet's look, data_table, zoomable, undo, uploads, icons, dialog, toasts, tabs, menus, tooltips and shortcuts. It leaves out extra/panes, because the page scrolls as a whole and the drawing's height follows from its width. Stet has no part for charts, so those are SVG.
