# Reviews

## 2027-01-09, at 60824cd

I drove the built page in Chromium with a mouse, keys and emulated touch. I tried half-typed entries, odd names and figures, damaged and repeated files, 45 earlier designs, a killed browser, files to and from the build before names, and the largest hall printed to PDF. In 30 random halls with 2 to 4 positions, I worked out the verdicts, warnings and helped rows again from the page's tables, added up the rods, and dragged panels at the floor. Those all agreed. I also compared the survey with the tracer in 40,000 halls with concave ceilings, which all agreed, and in 6,000 with round figures, where one path search failed (bug 3).

### Bugs

1. **On a touch screen, a typed name or figure is thrown away without a word.**
   - **Input:** in "A first sketch", tap Name and type `R1`. Without pressing Enter, tap Panel C in the drawing, by its letter or its rear end.
   - **Right:** Panel A is named "R1", as it is when the same is done with a mouse, or by tapping the C button. An entry is either made or refused with a reason.
   - **Seen:** C is chosen, A is still "Panel A" with an empty Name, and there's no message. A "Front end up" of `4` is lost in the same way, and stays 5.00. So is a "Speaker up" of `3` for position 2, when position 1 is tapped in the drawing. The name is lost at 390 and at 1180 pixels wide, and in a test's tab, by `add_touch_screen()`, `type("Name", "R1")` and `tap("Move the rear end of Panel C")`.
2. **A path between two panels with Hebrew names is shown backward.**
   - **Input:** in "A first sketch", give Panel A a "Rear end along" of 1.50 and a "Front end up" of 1.00. Name A `גב` and B `חופה`, and choose row 9.
   - **Right:** the arrow of the path at 15.1 ms points from A's name to B's, since the sound meets A first. Without names it's "Panel A → Panel B".
   - **Seen:** B's name is on the left, then "→", then A's name, so the arrow points from B to A. Only the screen shows this, as the cell's text is in the right order.
3. **A row that's right on a curve's focus loses its strongest reflections, and gets the wrong verdict.** This is rare, and the only hall that I found it in is an unlikely one.
   - **Input:** a hall 17 m long and 10 m high, with an absorber on the roof and the usual limits. It has 10 rows from 4.00 m, 1.00 m apart with no rise, and the speaker is at (0.50, 3.00). Its one panel is timber, from (8.00, 1.00) to (15.50, 8.50), with a bulge of 2.65. Choose row 7.
   - **Right:** "Helped by Panel A". Two clear paths bounce at (9.091, 0.936) and (9.099, 0.936), a meter from the panel's end, each at 0.3 ms and +5.5 dB. The tracer finds both, and a separate calculation to 50 digits gives the same bounces.
   - **Seen:** "Row 7: Nothing helpful", and neither path is listed, even as blocked. With the speaker 1 cm higher, both are counted.

### For the owner to decide

- **Should a name that can't be told from another be refused, or shown with its letter?** In "A vault that focuses", name the panel "Rear wall". The warning is then "Rear wall echoes in rows 2–6, 9–11", which sends the reader to the wrong surface. Two panels may share a name too, and warnings give no letter. A pasted zero-width space is a name, and leaves the warning naming nothing.
- **Should a row that can't see the speaker be marked without being chosen?** In "The same hall, finished", stand a flat panel from (13.00, 2.40) to (13.00, 3.40). Rows 9–11 get no direct sound, but count as helped. With row 1 chosen, nothing on the page says that any direct sound is blocked.
- **Should an echo that's only just blocked be flagged?** Take "A bare room" with a 15.5 m roof and an absorber on the rear wall, and hang a flat panel from (2.00, 6.00) to (4.48, 6.00). Row 7 has no echo. End the panel at 4.47, and it has one at −10.1 dB. Both answers are right, but a centimeter's error in hanging decides between them.
- **Is the ' in the CSV wanted for names such as `2.01`?** It's written `'2.01`, and `stet doc csv.Writer.for_people` says that Excel shows the mark. `MAR1` and `Dec-1` get none, so may be read as dates. I had no spreadsheet to try.
- **Should the paper always have the whole drawing?** It has just the part that's zoomed in on, so the letters that match "R2 (B)" to a panel may be missing.
- **Should an older page refuse a file with names?** The build before names opens one with no warning, and saves it without them.
