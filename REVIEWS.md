# Reviews

## 2027-01-08, at 11dc650
Three bugs, none of them in Best shift or the fleet.

### What I tried
- A model of my own, with a forward search and a depot, against the page in Chromium. On 38 networks, 30 of them near the fleet's limit and two with ten half-hourly lines of twelve stops, they agreed on the average journey, the stranded, the trains, the gray rays, Best shift's minute, its saving and the minute that it names.
- Shifts of up to half a turn on every line of the opening and tight networks, at six times of day, comparing each rider's stop with the one that they had planned.
- Very long lines, ten rings at a station, a phone both ways up, and 120 random steps.
- Seven presses of Best shift at once, a drag during one, Start over and Undo with two tabs open, full storage, and saved lines that were cut short.

### Bugs
**1. A train that slides forward can set its riders down at a stop that wasn't theirs.** Open the page on the tight network: Red, Blue and Pink at :02 and half-hourly, Gold at :15, Green and Violet at :02, and Teal at :05. Pause at 08:30, click :32 on Pink's large dial, and play on. Pink's 08:03 to Averne, which was two minutes from Otterly, slides past both Otterly and Averne. README.md says that riders are then set down at "the one in their latest plan", and that "nobody gets off a train just to wait for the one behind it".

| Riders | Their plan | Right answer | What they did |
|-|-|-|-|
| 77 for Eskby | Change at Otterly | Off at Otterly at 08:31, Teal at 08:51, in at 09:06 | Off at Averne at 08:31, Red at 09:03, in at 09:30 |
| 71 for Galemouth | Change at Averne | Off at Averne at 08:31 | Off at Otterly at 08:31, and on to Averne by the Pink train behind, at 08:33 |

I followed these riders through the rules' own `Traffic`, and the page gave the same counts for that Teal train at 08:55: 2,639 on and 1,907 off. It happens on the opening lines too. At 08:20, click :41 on Red's large dial, and 151 riders for Corvale, who meant to change at Averne, are set down at Brightling, which their train has already left.

**2. The Counts tab gives wrong times for trains that left before midnight.** On a fresh page, pause at 07:51 and draw Saltings, Zennet, Thornby, Yarrow, Rushey, Wyndle, Quill, Upfell, Galemouth, Vesper, Larkfield, Otterly. The rows after "00:00 to Otterly" should be 23:00, 22:00, 21:00 and 20:00. They read "-1:00", "-2:00", "-3:00" and "-4:00". The other way, 23:06 to 20:06 read "00:06", "-1:06", "-2:06" and "-3:06". So two rows are both "00:06 to Saltings", and after a reload they show different counts. The first eight of those towns are enough to give "00:42 to Saltings" twice.

**3. On a phone, a tap on Averne's name can be lost while drawing.** At 390 by 800, pause, press Draw a line, tap Marrow, and then tap the middle of the name Averne. The bar should read "Marrow – Averne", since README.md says that a line is drawn by clicking towns or their names. It still reads "Marrow". The other 23 names work at that size, and all of them do at 1024 by 700.

### For the owner to decide
- **Should Best shift get back within the fleet at a cost in time?** This is README.md's open question. On the tight network with Violet at :01, there are 31 trains and no goal is met, and Best shift leaves Violet there. The ticket would take :02, which meets the goal of 74 and adds under 0.1 minutes to the average journey, but SPEC.md forbids any increase.
- **Saved lines that can't be read give way to the opening ones, with no message.** The old text is kept in the browser as "lines.unread", but the page offers no way back to it.
- **Only three messages show at once.** After seven quick presses of Best shift, the first four were gone within two seconds, and didn't come back.
- **A double click on Close line closes two lines,** Pink and then Teal on a fresh page. Undo brings back one at a time, until the page is reloaded.
- **On a phone that's on its side, the drawing bar covers towns.** At 844 by 390 it hides the names Galemouth and Pellam.
