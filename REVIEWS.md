# Reviews
Of the bugs below, only 2 is still open. The first question for the owner is settled, as is the one about strokes and names, and README.md has both rules.

## 2027-01-08, at 11dc650
Three bugs, none of them in Best shift or the fleet.

### What I tried
- A model of my own, with a forward search and a depot, against the page in Chromium. On 38 networks, 30 of them near the fleet's limit and two with ten half-hourly lines of twelve stops, they agreed on the average journey, the stranded, the trains, the gray rays, Best shift's minute, its saving and the minute that it names.
- Shifts of up to half a turn on every line of the opening and tight networks, at six times of day, comparing each rider's stop with the one that they had planned.
- Very long lines, ten rings at a station, a phone both ways up, and 120 random steps.
- Seven presses of Best shift at once, a drag during one, Start over and Undo with two tabs open, full storage, and saved lines that were cut short.

### Bugs
**1. A train that slides forward can set its riders down at a stop that wasn't theirs.** Open the page on the tight network: Red, Blue and Pink at :02 and half-hourly, Gold at :15, Green and Violet at :02, and Teal at :05. Pause at 08:30, click :32 on Pink's large dial, and play on. Pink's 08:03 to Averne, which was two minutes from Otterly, slides past both Otterly and Averne. README.md says that riders are then set down at "the one in their latest plan", and that "nobody gets off a train just to wait for the one behind it".

| Riders | Their plan | Right answer | What they did |
|-|-|-|-|
| 77 for Eskby | Change at Otterly | Off at Otterly at 08:31, Teal at 08:51, in at 09:06 | Off at Averne at 08:31, Red at 09:03, in at 09:30 |
| 71 for Galemouth | Change at Averne | Off at Averne at 08:31 | Off at Otterly at 08:31, and on to Averne by the Pink train behind, at 08:33 |

I followed these riders through the rules' own `Traffic`, and the page gave the same counts for that Teal train at 08:55: 2,639 on and 1,907 off. It happens on the opening lines too. At 08:20, click :41 on Red's large dial, and 151 riders for Corvale, who meant to change at Averne, are set down at Brightling, which their train has already left.

**2. The Counts tab gives wrong times for trains that left before midnight.** On a fresh page, pause at 07:51 and draw Saltings, Zennet, Thornby, Yarrow, Rushey, Wyndle, Quill, Upfell, Galemouth, Vesper, Larkfield, Otterly. The rows after "00:00 to Otterly" should be 23:00, 22:00, 21:00 and 20:00. They read "-1:00", "-2:00", "-3:00" and "-4:00". The other way, 23:06 to 20:06 read "00:06", "-1:06", "-2:06" and "-3:06". So two rows are both "00:06 to Saltings", and after a reload they show different counts. The first eight of those towns are enough to give "00:42 to Saltings" twice.

**3. On a phone, a tap on Averne's name can be lost while drawing.** At 390 by 800, pause, press Draw a line, tap Marrow, and then tap the middle of the name Averne. The bar should read "Marrow – Averne", since README.md says that a line is drawn by clicking towns or their names. It still reads "Marrow". The other 23 names work at that size, and all of them do at 1024 by 700.

### For the owner to decide
- **Should Best shift get back within the fleet at a cost in time?** This is README.md's open question. On the tight network with Violet at :01, there are 31 trains and no goal is met, and Best shift leaves Violet there. The ticket would take :02, which meets the goal of 74 and adds under 0.1 minutes to the average journey, but SPEC.md forbids any increase.
- **Saved lines that can't be read give way to the opening ones, with no message.** The old text is kept in the browser as "lines.unread", but the page offers no way back to it.
- **Only three messages show at once.** After seven quick presses of Best shift, the first four were gone within two seconds, and didn't come back.
- **A double click on Close line closes two lines,** Pink and then Teal on a fresh page. Undo brings back one at a time, until the page is reloaded.
- **On a phone that's on its side, the drawing bar covers towns.** At 844 by 390 it hides the names Galemouth and Pellam.

## 2027-01-08, a second review, at 14b1f58
Three more bugs. The code hasn't changed, so those above still stand.

### What I tried
- A forward search of my own against the page in Chromium, on 19 networks of one to ten lines. They agreed on the minutes under the towns' names and the trains to take, for 2,280 pairs of towns, and on the Timetable tab and the standing times of 142 lines.
- Closing a line after its trains had slid back. Also 84 turns that were undone while paused, which delayed nobody, leaving aside riders who were put back.
- Leaving the page and coming Back, or freezing it, while another tab changed the lines. No work was lost.
- A crash of Chromium's GPU process, windows from 200 by 200 to 5120 by 1440, and 50 hours of the clock, over which the heap didn't grow.
- Taps on all 25 stations on a phone, turning a phone while zoomed in, and strokes from stations, rings and names.
- Twenty quick choices of a line, and twenty Scrambles, on ten half-hourly lines of twelve stops. The rays and Best shift still came within five seconds.

### Bugs
They're numbered on from the first review's.

**4. After a train slides back, closing its line can put riders at a stop that's ahead of it, and strand them.** On a fresh page, pause at 07:51 and click :31 on Red's large dial. Its train to Wyndle, which had left Hollin, slides back and calls at Brightling at 07:58. Play until 08:05, when it's between Brightling and Hollin, and press Close line.

README.md says that riders are put back at their last stop, and that "sliding back doesn't change which that is, until they ride through another". They've just ridden through Brightling, so all 4,687 should be put there. Only 781 are. The other 3,906 are put at Hollin, which the train wasn't due at until 08:14, and which now has no line. So they stay there with no way to go, though 3,511 of them would have had one from Brightling, by Green. On the train ahead, 975 riders who have just ridden through Eskby are put at Vesper in the same way.

I followed these riders through the rules' own `Traffic`, and the page gave the same counts at 08:45 for Green's 08:09 to Galemouth: 3,584 on and 857 off.

**5. A stroke that starts on a station's outer ring leaves that town out.** On a fresh page, press Draw a line. Press on Averne's pink ring, on the side that faces Juniper, and drag through the stations of Juniper and Eskby. The bar should read "Averne – Juniper – Eskby", since README.md says that a stroke may start "on a station or its name". It reads "Juniper – Eskby". Pointing at that same spot underlines Averne, and a click there adds it.

Larger stations have more of this. With ten lines at Averne, pointing at its sixth to ninth rings picks no town, and pointing at the tenth, on that same side, picks Juniper.

**6. At 1280 by 720, the town's card hides a digit of the minutes to Galemouth.** On a fresh page, point at Averne at 07:50. Galemouth is 39 minutes away, but the card covers the 3 and the start of the name, so the map reads "EMOUTH, 9 min". The figure is clear of the card at 1366 by 768 and at 1440 by 800.

### For the owner to decide
- **Should a stroke add a town whose name it reaches?** A name only counts where the stroke starts. Dragging from the name Eskby to the name Juniper gives just "Eskby", though clicking those two names gives both.
- **Turning a dial slows the map, whatever the GPU.** README.md says that the frame rate hasn't been measured. With the drawing left out, a frame that takes up a turn took about 50 ms here on the opening lines, and 150 ms on the largest network.
- **Alt+Left, the browser's key for Back, turns the dial that has the focus,** and the new minute is saved.
