# Reviews

Since these reviews, bugs 1 and 2 of the first and bugs 1 to 3 of the second have been fixed, and the first question of each has been settled. The rest stand, and README.md gives them as limits.

## 2027-01-09, at 60824cd

I drove the built page in Chromium with a mouse, keys and emulated touch. I tried half-typed entries, odd names and figures, damaged and repeated files, 45 earlier designs, a killed browser, files to and from the build before names, and the largest hall printed to PDF. In 30 random halls with 2 to 4 positions, I worked out the verdicts, warnings and helped rows again from the page's tables, added up the rods, and dragged panels at the floor. Those all agreed. I also compared the survey with the tracer in 40,000 halls with concave ceilings, which all agreed, and in 6,000 with round figures, where one path search failed (bug 3).

### Bugs

1. **On a touch screen, a typed name or figure is thrown away without a word.**
   - **Input:** in "A first sketch", tap Name and type `R1`. Without pressing Enter, tap Panel C in the drawing, by its letter or its rear end.
   - **Right:** Panel A is named "R1", as it is when the same is done with a mouse, or by tapping the C button. An entry is either made or refused with a reason.
   - **Seen:** C is chosen, A is still "Panel A" with an empty Name, and there's no message. A "Front end up" of `4` is lost in the same way, and stays 5.00. So is a "Speaker up" of `3` for position 2, when position 1 is tapped in the drawing. The name is lost at 390 and at 1180 pixels wide, and in a test's tab, by `add_touch_screen()`, `type("Name", "R1")` and `tap("Move the rear end of Panel C")`.
2. **A path between two panels with Hebrew names is shown backward.**
   - **Input:** in "A first sketch", give Panel A a "Rear end along" of 1.50 and a "Front end up" of 1.00. Name A `גב` and B `חופה`, and choose row 9.
   - **Right:** the arrow of the path at 15.1 ms points from A's name to B's, since the sound meets A first. Without names it's "Panel A → Panel B".
   - **Seen:** B's name is on the left, then "→", then A's name, so the arrow points from B to A. Only the screen shows this, as the cell's text is in the right order.
3. **A row that's right on a curve's focus loses its strongest reflections, and gets the wrong verdict.** This is rare, and the only hall that I found it in is an unlikely one.
   - **Input:** a hall 17 m long and 10 m high, with an absorber on the roof and the usual limits. It has 10 rows from 4.00 m, 1.00 m apart with no rise, and the speaker is at (0.50, 3.00). Its one panel is timber, from (8.00, 1.00) to (15.50, 8.50), with a bulge of 2.65. Choose row 7.
   - **Right:** "Helped by Panel A". Two clear paths bounce at (9.091, 0.936) and (9.099, 0.936), a meter from the panel's end, each at 0.3 ms and +5.5 dB. The tracer finds both, and a separate calculation to 50 digits gives the same bounces.
   - **Seen:** "Row 7: Nothing helpful", and neither path is listed, even as blocked. With the speaker 1 cm higher, both are counted.

### For the owner to decide

- **Should a name that can't be told from another be refused, or shown with its letter?** In "A vault that focuses", name the panel "Rear wall". The warning is then "Rear wall echoes in rows 2–6, 9–11", which sends the reader to the wrong surface. Two panels may share a name too, and warnings give no letter. A pasted zero-width space is a name, and leaves the warning naming nothing.
- **Should a row that can't see the speaker be marked without being chosen?** In "The same hall, finished", stand a flat panel from (13.00, 2.40) to (13.00, 3.40). Rows 9–11 get no direct sound, but count as helped. With row 1 chosen, nothing on the page says that any direct sound is blocked.
- **Should an echo that's only just blocked be flagged?** Take "A bare room" with a 15.5 m roof and an absorber on the rear wall, and hang a flat panel from (2.00, 6.00) to (4.48, 6.00). Row 7 has no echo. End the panel at 4.47, and it has one at −10.1 dB. Both answers are right, but a centimeter's error in hanging decides between them.
- **Is the ' in the CSV wanted for names such as `2.01`?** It's written `'2.01`, and `stet doc csv.Writer.for_people` says that Excel shows the mark. `MAR1` and `Dec-1` get none, so may be read as dates. I had no spreadsheet to try.
- **Should the paper always have the whole drawing?** It has just the part that's zoomed in on, so the letters that match "R2 (B)" to a panel may be missing.
- **Should an older page refuse a file with names?** The build before names opens one with no warning, and saves it without them.

## 2027-01-09, a second review, at c89a2c5

The code is as it was, so the bugs and questions above still stand. I drove the released page in Chromium, looking where that review didn't: aiming, aiming again and adding panels, panels on a wall or the roof, pasted figures, blocked and cleared storage, and a half-typed entry while dragging, printing or changing the design in another tab. I found nothing wrong with Listen (rendered to samples for three rows, and compared with their tables), sorted tables, the grid as rows come and go, paper in dark mode, or dragging during a clap in the largest hall. The rules' 125 tests pass as JavaScript too. I had no real device, print dialog or other browser.

### Bugs

1. **A plaster panel that lies on the plaster roof cures echoes, though the hall is just as it was.**
   - **Input:** in "A bare room", where the rear wall echoes in rows 5–11, add a flat plaster panel from (19.50, 10.00) to (20.50, 10.00). Choose row 7.
   - **Right:** still an echo at 77.8 ms and −11.4 dB, since the sound meets the same unbroken plane of plaster. README.md says that such a panel takes over the reflections, and that strength allows for a reflector's size, but not that together they can hide an echo.
   - **Seen:** "Row 7: Helped by the roof". The same path is "Too faint" at −24.1 dB, and rows 6–9 leave the warning. They leave it with the panel 5 cm below the roof too. With three such panels, from 18.50 to 19.49, 19.50 to 21.00 and 21.01 to 22.50, no row has an echo.
2. **Aim can turn a curved panel back to front, so that one which spread the sound focuses it.**
   - **Input:** in "A bare room", stand a panel behind the speaker, with its front end at (1.00, 1.00), its rear end at (1.00, 3.00) and a bulge of 0.15, which is toward the seats. Choose row 12, and click "Aim at row 12".
   - **Right:** it's tilted by 7°, and still bulges toward the seats. That's a panel from (0.89, 2.98) to (1.12, 0.99) with a bulge of -0.15, which gives row 12 one reflection at −17.2 dB, and helps no row.
   - **Seen:** it runs from (1.19, 3.01) to (1.42, 1.02), with its hollow side toward the seats. There's no message, and its bulge and its shape still read 0.15 and "Convex". Row 12 gets three helpful reflections from it, at −7.3 to −8.0 dB, and it "helps" rows 12–16. A panel by the rear wall, from (24.30, 5.00) to (24.30, 8.00) with a bulge of -0.30, is turned around in the same way when it's aimed at row 16.
3. **Aiming again at the same row keeps shortening the panel.**
   - **Input:** in "A first sketch", choose Panel C, which is 3.51 m long, and row 15. Click "Aim at row 15" 17 times.
   - **Right:** the first click tilts it, and the rest leave its length alone, since it's already aimed.
   - **Seen:** each click takes off a centimeter, down to 3.34 m, and the rear rod moves from 14.50 m to 14.35 m. Panel A, aimed at row 2, goes from 3.73 m to 3.60 m in 16 clicks, and stops helping row 3 at the eighth.
4. **In a low hall, Add hangs a panel too low although there's a place with headroom.** The panel is marked, so little harm is done.
   - **Input:** in "A bare room", enter "Speaker along" 1, "Rows" 4, "First row at" 4, "Row spacing" 0.8, "Rise per row" 0.6 and "Roof height" 4.2. Add six panels.
   - **Right:** the sixth has headroom, as README.md promises "if there's such a place". From (2.00, 3.10) to (5.00, 3.10), it has 2.50 m.
   - **Seen:** it's hung from (6.00, 4.00) to (9.00, 4.00), with 2.20 m, and is "Too low to walk under".
5. **An entry that goes through the roof can be told of the floor.** It takes an exact figure, and the entry is still refused.
   - **Input:** in "A bare room", hang a panel from (5.00, 9.00) to (5.00, 10.00) with a bulge of -0.13. Enter 10.26 for "Front end up".
   - **Right:** "Panel A has to stay inside the hall.", as for 10.27.
   - **Seen:** "Panel A has to stay above the floor."

### For the owner to decide

- **Should the fields take the minus sign that the page itself prints, and a decimal comma?** Chromium drops both as they're entered, and what's left is accepted with no message. In "A vault that focuses", an "Echo from" of `−5.0` becomes +5.0 dB and clears every warning, where `-5` leaves row 6's. In an English browser, `0,5` puts an end at 5.00 m. The field does show what was taken.
- **Should the paper show a limit that hasn't been entered yet?** In "A first sketch", type 100 for "Echo after", and print without leaving the field. The paper has 100 ms beside an echo at 77.8 ms. I saw this with Chromium's print to PDF, and a real print dialog may enter the figure first.
- **Should an open page keep its design when the browser's data is cleared?** It changes at once to "A first sketch", with no message and no Undo, so there's no chance to save a file.
- **Should a rod that runs through its own panel be marked?** Rule 6 marks only other panels. On one from (1.00, 4.00) to (1.20, 8.00) with a bulge of -0.50, the front rod passes through the panel near its top, and has no mark.
- **May a panel pass through the speaker?** In "A bare room" with a "Speaker up" of 7.50, Add hangs one right through the loudspeaker. All 15 echoes go, and every row has nothing. The chosen row does say that its direct sound is blocked.
