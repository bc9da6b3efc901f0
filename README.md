# Change at the Clock

This page lets you find out how much good connections matter to a railway. It shows a made-up region at dusk, drawn by WebGPU, in which each of 100,000 passengers is a point of light. When trains meet, people sweep around the station clock from one to the next. When they don't, the station blooms with petals, and each petal is a waiting crowd in the color of the line that it wants.

You turn a dial on each line to shift its departures, draw new lines, and try to make the average journey shorter with a fleet of 30 trains.

## Run it

    stet run

Open http://127.0.0.1:8080 in a browser that has WebGPU. On a first visit, the panel shows the Pink line and an average journey of 90.9 minutes. Press **Best shift**. Pink's dial moves from :58 to :01, and the average journey falls to 85.4 minutes. **Start over** brings back the opening lines, if you've been here before.

To check a change, run `stet prove --thorough` and then `stet test --thorough --scripts`, which needs Chromium. `stet prove --list-claims` prints every claim.

## What is proved, and what is only tested

The proofs cover site/src/rules, and a little of the scene. The controls, saving, what the page hands to the rules and all that it shows are only tested. No proof says how long anything takes, or that nothing panics. Overflows, a line's limit on stops and that the clock never runs backward are checked as the program runs.

**Journeys.** It's proved that the timetable has just the lines' rides, and that each passenger plans the earliest journey that it allows, whenever there is one. Unless the timetable changes, they arrive in the very minute that they planned, and never skip a walk or board a train that they weren't waiting for. Planning and moving everyone always end, and the scene gives each passenger a spot in the right town, train or crowd. It's only tested that skipping minutes changes nothing, and that nobody plans to get off a train for the one behind it.

**Changes of timetable.** It's proved that everyone keeps their goal and plans again, and that no rider arrives later than they could by getting off on the way. Someone who has set off for a train can still catch it, if it leaves when it did and they still have a way to go. A rider is only set down at a passed stop if it's their own. One who's put back is put where their train last called, unless its dial has turned since or that stop is their goal. These are only tested:
- Riders are always set down at their own stop when that's quicker, and it's where they'd really have got off.
- They're put back at the right stop if the dial has turned since their train last called, and none is still aboard once it has called at their goal.

**Counts.** It's proved that On minus Off is always the number aboard, that getting on or off adds just one, and that nobody is lost. No count goes down as the clock runs, until its train is a day old. A shifted train moves just as far as its dial's hand, and keeps its riders and counts if it's still under way, while any other is at 0, 0, 0. Rebuilding the scene after a lost GPU changes no count. It's only tested that On and Off count just the people that a conductor would, and that no line takes as long as a day.

**Best shift.** It's proved that a suggestion never increases the total journey time, saves just what it says, and never adds a train that the fleet doesn't have. The minute that it takes and the quicker one that it names follow the rules below, ties included. The score is worked out from the same total, and no shift can lower that by stranding someone. Adding up the lines' trains is only tested, as are the averages, the count of those with no way to go, and the answering of presses in turn.

**The fleet.** It's proved that every departure has a train which has stood for four minutes, and that however a line's trains were worked, none could be back at its first stop for an earlier departure. No goal is met with over 30 trains, or with anyone who has no way to go. It's only tested that a depot would have to send out just the number shown, and that each goal is met under its own time.

The generated tests try networks up to the largest that you can draw. The page's tests use a GPU that's drawn in software, so the frame rate on a real one hasn't been measured. The gray rays were judged from pictures, and the town card's clearance is only tested with Chromium's fonts.

## The rules

### What must always hold
- Each passenger plans the earliest arrival that the timetable allows, including time to change platforms.
- Boardings minus alightings equal a train's load exactly.
- A suggested shift never increases the total planned journey time, even to get back within the fleet.
- Best shift never adds a train that the fleet doesn't have. Where all of a line's minutes fit, the fleet makes no difference to it.
- The trains shown for a line are enough to run every departure, and no fewer would do.

### Lines and trains
- There's room for ten lines, each with its own color and up to twelve stops. Times are whole minutes, and region.stet gives how long trains run and stand.
- A line's dial sets the minute at which its trains leave the first stop. The way back mirrors the way out about the top of the hour, as in Switzerland, so it shifts the opposite way.
- A line is hourly if it's new, an opening one, or was saved without a frequency. Making it half-hourly adds a train in each direction 30 minutes after each hourly one, with the same stops, platforms and petals. The hand's minute is always given first.
- A train works one line only, and never runs empty to the other end. At either end it stands for at least four minutes, and then takes the next departure back. Trains are never full.
- Each line has its own ring at a station. When a line closes, the rings outside it move in, with the people on their platforms.

### Passengers and the score
- Passengers go back and forth on 10,000 fixed errands, ten to each.
- A change takes two minutes, and one more for every two rings that it crosses. Coming in from the street takes three, but nobody leaves a station in order to change. Nor does anyone plan to get off a train just to wait for the one behind it.
- A journey's time runs from when someone is ready to leave, so it includes the wait for the first train. The total counts each passenger once in each direction. It leaves out those who have no way to go, and the page says how many they are.
- The opening lines use 25 of the 30 trains. The first goal is an average journey of under 80 minutes, which shifts alone can reach, and the second is under 74. Neither is met with over 30 trains, or while anyone has no way to go. Your own changes may go over 30, and you're told by how many.

### When the timetable changes
- Shifting, opening or closing a line and switching its frequency are all changes of timetable. The map takes them up once a frame, so one that's undone within a frame moves nobody and changes no count.
- A train slides along its line, with its riders, just as far as its dial's hand moves. So Undo takes it back to its own time, however long the drag was, and Start over unwinds every turn. Any other hand that jumps goes the short way round, or forward if it's just half a turn.
- A closed line's trains are *withdrawn*, and so are the added trains of a line that's made hourly, while its others run on. Trains that are added, or brought back by Undo, appear empty wherever the timetable has them.
- People who are waiting plan again at once, though they finish any walk that they've begun.
- Riders on every line plan again from where their train now is. They can get off at any stop that it has yet to reach, even the one where they got on or an earlier one. If it's standing at a stop and leaves after this minute, they can get off there in the next minute.
- A rider's *own stop* is where their latest plan had them leave the train, even if the clock hasn't moved since they made it. If the train has slid past it, they're set down there in the next minute, unless staying aboard is as quick. They then take the best way, even if it's the train behind. Nobody is set down at any other passed stop.
- Getting off in these ways takes the usual walk, adds one to Off, and doesn't happen while the clock is paused.
- If a train is withdrawn, or *put off* so that it has yet to start, its riders are put back at their *last stop*. That's where the train last called. A slide never moves a rider's last stop back, and only moves it on to one that the train has come to. Once the clock moves on, any stop that the train stands at counts as a call, even if it slid there.

### Counts
- The Counts tab shows how many got on and off each of the line's trains that the map draws.
- A train keeps its own counts while it's under way, even if it's shifted or empty. Withdrawing it or putting it off ends them, and a train that's new, brought back or yet to start shows 0, 0, 0.
- A train's counts are forgotten once it's empty and a day old, even if turns of a dial made it so. Undo doesn't bring them back.

### Best shift
- A minute *fits* if, with the line's hand there, all the lines together need 30 trains or fewer.
- The rays around the large dial show how good each minute would be, beside the average journey at the best of all 60 and at the worst. The best ray is white, but any that doesn't fit is thin and gray. While some are gray, the poorer of the rest don't fade, so that Silver's can't be mistaken for them.
- Best shift takes the quickest minute that fits or, if none does, the quickest that adds no train. Of equally good minutes, an hourly line takes the first in the hour, and a half-hourly one takes the nearest to its hand, or the one ahead on a tie.
- A line that's at one of those best minutes already stays, with no step for Undo. One whose minute doesn't fit moves even if that saves no time. But if every minute that fits is slower, it stays, and the message says why.
- The message says if the line now needs more trains or fewer. If a minute that it may not take would be quicker than where it ends up, the message names the quickest, and the trains that the network would need there. Ties are broken as above, from where the hand was before the shift.
- Presses on several lines wait their turn. Each is worked out on the timetable and the trains that the earlier ones left, and has its own message and its own step for Undo. Pressing again for an unfinished line adds nothing. Any other change of timetable, even from another tab, drops all that's unfinished, and you're told once.

### The panel
- You turn a dial by dragging it or with the arrow keys. A click, Enter or Space chooses its line without turning it.
- The chosen line's card sets its frequency or closes it. It says how many trains the line needs and how long they stand at each end, and has tabs for its counts and its timetable.
- Undo and Redo take a drag or a held key as one step. Start over can be undone too.
- The lines, their dials and their frequencies are saved in the browser, and are the same in every tab. A reload starts the clock and the passengers afresh, and empties Undo. A change in another tab empties Undo too, so that it can't erase that tab's work.

### The map
- You can drag and zoom the map, and pause, slow or hurry the clock. When the map has the focus, the arrow keys move it, and + and - zoom. If the browser takes the GPU away, the clock and the passengers stand still until it's back.
- Pointing, a click, a tap and the start of a stroke all pick the same town. That's the one whose name is there, or else whose outermost ring is around the spot. Where two stations overlap, the nearer center wins, and a spot just outside them picks the nearest. The minutes that are showing make no difference.
- Pointing at a town shows contours of how far you can get from it, leaving now, and its card lists its worst changes. If you click to pin it and point at another, the card gives the trains to take.
- That card has the map's bottom left corner, or is in the panel if the window has no room for it there. Until you move or zoom the map, it covers no station, name or minutes of the opening lines.
- You draw a line by clicking towns or dragging through them. After its start, a stroke only picks up the towns whose centers it comes close to.
- At most one standing train is drawn at each end of a line, from an arrival until the next departure.
- A petal points at its trains' next stop, as nearly as its neighbors allow. A town's name goes under its station, unless a petal points that way. Then it goes above, or else in the widest gap between the petals, so long as that's on the map. Names have a dark ground, for stations that have no room.

## Known limits
- On a line of about eight hours or more, Counts gives wrong times for trains that left before midnight.
- Saved lines that can't be read give way to the opening ones with no message, and only three messages show at once.
- A double click on Close line closes two lines, and Alt+Left turns the dial that has the focus.
- On a phone, minutes can lie over a neighbor's name. With the phone on its side, the drawing bar covers Galemouth and Pellam.
- A frame that takes up a turn of a dial was measured at 50 to 150 ms, before drawing.

## The code
- site/src/rules has the railway and its passengers. Start with timetable.stet, planner.stet and traffic.stet, and then read replanning.stet for what a change of timetable does. Most claims are stated in the terms of journey.stet, schedule.stet and plans.stet.
- site/src/scene draws the map, starting from world.stet. Once a minute the CPU says which spot each passenger belongs in, and the GPU walks them there.
- site/src/ui has the page's state and controls. Their tests share the helpers in site/src/visitor.tests.

The page uses Stet's look, icons, toasts, tabs, data_table, gestures, undo and zoomable's buttons. It leaves out zoomable's frame, which enlarges a finished picture where this map is drawn afresh at each zoom. It leaves out tooltips, since a card beside a town would hide its contours, panes, since the panel's width only depends on the window's, and shortcuts, since Escape is the only one.
