# Change at the Clock

A made-up region at dusk, drawn by WebGPU. Its trains repeat every hour or half hour, and each of its 100,000 passengers is a point of light. When trains meet, people sweep around the station clock from one to the next. When they don't, the station blooms: each petal is a crowd that's waiting, in the color of the line that it wants.

    stet run    # serves it at http://127.0.0.1:8080

- **Turn a line's dial,** by dragging or with the arrow keys, to shift its departures. A click, Enter or Space chooses the line without turning it. The rays around the large dial show how good each minute would be, and beside them is the average journey at the best of all 60 minutes and at the worst. A minute *fits* if, with the hand there, all the lines together need 30 trains or fewer. The rays of those that don't are thin and gray, even the best one, which is otherwise white. While any are gray, the poorer of the rest don't fade, so that Silver's can't be mistaken for them.
- **Press Best shift** to take the quickest minute that fits. If none fits, it takes the quickest that adds no train. Of equally good minutes, a half-hourly line takes the nearest to its hand, or the one ahead on a tie, and an hourly line takes the first in the hour.
  - A line that's at one of the best of them already stays, with no step for Undo. One whose minute doesn't fit moves even if that saves no time.
  - Best shift never makes journeys longer, even to get back within the fleet. If every minute that fits is slower, the line stays and the message says why. The rays that aren't gray show where to turn it by hand.
  - The message says so if the line then needs more trains or fewer. If a minute that it may not take would be quicker than where it ends up, the message names the quickest, and the trains that the network would need there. Ties are broken in the same way, from where the hand was before the shift.
- **Make a line half-hourly,** or hourly again, on its card. The card also says how many trains the line needs and how long they stand at each end, and has tabs for its counts and its timetable.
- **Press Best shift on several lines,** and each waits its turn. It's worked out on the timetable and the trains as the earlier ones left them, and has its own message and its own step for Undo. Pressing it again for a line that's unfinished adds nothing. Any other change of timetable, even from another tab, drops all that's unfinished, and you're told once.
- **Draw a line** by clicking towns or dragging through them, or close one. There's room for ten lines, of up to twelve stops each. A stroke starts at whichever town a click on that spot would pick. After that it only picks up those whose centers it comes close to, so a name only counts where it begins.
- **Undo and Redo** take a drag or a held key as one step. **Start over** brings back the opening lines, and can be undone too.
- **Point at a town** for contours of how far you can get from it, leaving now, and for its worst changes. Click to pin it, and point at another for the trains to take.
  - Pointing, a click or a tap picks a town on its name, or within its station's outermost ring unless that's on another town's name. Where two stations overlap, the nearer center wins, and a spot just outside them picks the nearest. The minutes that are showing make no difference.
  - The town's card has the map's bottom left corner. Until you move or zoom the map, it covers no station, name or minutes of the opening lines. In a window that has no room for it there, it's in the panel.
- **Drag and zoom** the map to watch people change, and slow the clock or hurry it. When the map has the focus, the arrow keys move it, and + and - zoom.

The average journey starts at 90.9 minutes, with 25 of the fleet's 30 trains. Shifts alone can bring it under 80, and then the page asks for under 74. Best shift never adds a train that the fleet doesn't have, but your other changes may, and you're told how many too many. Neither goal is met with over 30, or while anyone has no way to go.

## How the railway works
- A dial sets the minute at which trains leave a line's first stop. The way back mirrors the way out about the top of the hour, as in Switzerland, so it shifts the opposite way.
- A half-hourly line adds a train in each direction 30 minutes after each hourly one, with the same stops, platforms and petals. Its minutes are always given with the hand's first. Nobody plans to get off a train just to wait for the one behind it. New lines are hourly, as are the opening ones and any that were saved without a frequency.
- A train works one line only, and never runs empty to the other end. At either end it stands for at least four minutes, and then takes the next departure back. The map draws at most one standing train at each end, from an arrival until the next departure, and the counts only list the trains that are drawn.
- Each line has a ring of its own at a station. A change takes two minutes, and one more for every two rings that it crosses. Coming in from the street takes three, so a change across four rings or more takes longer than that. It's the price of piling lines into one station, and nobody leaves a station in order to change. When a line closes, the rings outside it move in, and the people on their platforms go with them.
- Passengers go back and forth on 10,000 fixed errands, ten to each. Trains are never full.
- A journey's time runs from when someone is ready to leave, so it includes the wait for the first train. The total counts each passenger once in each direction, and leaves out those who have no way to go. The page says how many they are.
- When the timetable changes, people who are waiting plan again at once. A shifted train slides along its line with its riders, and riders on every line plan again from where their train now is:
  - If it's standing at a stop, and leaves after this minute, they can get off there in the next minute.
  - They can get off at any stop that it has yet to reach, even the one where they got on, or an earlier one.
  - If it has slid past their stop, they're set down there in the next minute, unless staying aboard is as quick. Their stop is where their latest plan had them leave the train, even if the clock hasn't moved since they made it, and they're set down at no other passed stop. From there they take the best way, even if it's the train behind.
  - Getting off takes the usual walk and adds one to Off. Nobody gets off in these ways while the clock is paused.
  - If their line has closed, or their train now has yet to start, they're put back at their last stop. That's where their train last called, unless it has slid since. A slide never takes it back to an earlier stop, and only takes it on to one that the train has come to.
  - Once a train that slid arrives at a stop, that's the last stop of everyone who stays aboard. So is a stop that it slid to and is standing at, once the clock moves on.
- Switching between hourly and half-hourly is a change of timetable too. The trains at the hand's minute, and their mirror images, keep their riders and counts. The added ones appear empty, wherever the timetable has them, and on switching back they go as a closed line's do. Undo brings them back empty.
- A train moves just as far as its dial's hand does, so Undo takes it back to its own time, however long the drag was, and Start over unwinds every turn. Any other hand that jumps to a minute goes the short way round, or forward if it's just half a turn.
- The Counts tab, under the dial, shows who got on and off each train. A shifted train keeps its own counts, even if it's empty. One that has yet to leave its first stop shows 0, 0, 0, so putting it off until after now starts them afresh.
- A train's counts are forgotten once it's empty and a day old, even if it's many turns of a dial that made it so. Undo then brings it back with 0, 0, 0.
- Closing a line ends its counts. A line that's newly drawn, or brought back by Undo, starts from 0, 0, 0.
- The map takes up changes once a frame, so one that's undone within a frame moves nobody and changes no count. If the browser takes the GPU away, the clock and the passengers stand still until it's back.
- A petal points at its trains' next stop, as nearly as its neighbors allow. A town's name goes under its station, unless a petal points that way. Then it goes above, or else in the widest gap between the petals, so long as that's on the map. Names have a dark ground, for stations that have no room.
- The lines, their dials and their frequencies are saved in the browser, and are the same in every tab. A reload starts the clock and the passengers afresh, and empties Undo. So as not to erase another tab's work, a change there empties Undo too.

## Its rules
They're in site/src/rules, in whole minutes. The claims are stated in the terms of three files: journey.stet says what a journey is, schedule.stet what trains the lines should run, and plans.stet what it is to follow a plan.

The proofs cover the rules, and not the page around them. The controls, saving, what the page hands to the rules, and all that it shows are only tested. Nor do the proofs show that nothing panics, or how long anything takes. Overflows, a line's limit on stops, and that the clock never runs backward are checked at run time, wherever the compiler can't rule them out. REVIEWS.md says which of the bugs that it lists are still open.

**Each passenger plans the earliest arrival that the timetable allows, including time to change platforms.**
- Proved (timetable.stet): the timetable has every ride of every line, in both directions, and no others. A train leaves at its dial's minute, and on a half-hourly line another leaves 30 minutes later from the same platforms. Each runs and stands for the times that region.stet gives, and stops at its own line's ring. The way back mirrors the way out. Each walk takes as long as is said above, so no change of line or direction takes under two minutes.
- Proved, for any timetable (planner.stet): a plan uses only the timetable's trains, leaves time for every walk, and ends at its goal. No such journey arrives earlier, and there's a plan whenever there's a journey. Planning always ends.
- Proved (traffic.stet): everyone in a station is waiting for a train that's in the present timetable, that they can catch, and that gets them to their goal soonest from where they last chose. Every rider is on a train of that timetable.
- Proved (traffic.stet, passengers.stet): unless the timetable changes again, everyone arrives in the very minute that they planned. Nobody skips a walk, or boards a train that they weren't waiting for. Bringing everyone up to date always ends.
- Proved (traffic.stet): when the timetable changes, everyone keeps their goal and plans again. Someone who has begun a walk finishes it first. Riders stay on their train at that moment, unless it has been withdrawn or now has yet to start.
- Proved (traffic.stet, exits.stet): after a change of timetable, no rider arrives later than they could by getting off where their train is standing, or has yet to call.
- Proved (traffic.stet, passengers.stet): a rider is only set down at a stop that their train has passed if their latest plan was to get off there. If they have a way to go, it must also be quicker than staying aboard. It's only tested that they always are set down there when that's quicker, and that the stop which is read from their plan is where they'd really have got off.
- Proved (traffic.stet): a rider who's put back, because their train has been withdrawn or now has yet to start, is put at the stop where it last called, unless its dial has turned since. The claim leaves out a rider whose goal is that very stop, and that nobody is still aboard there is only tested. So is where riders are put back if the dial has turned since.
- Proved (plans.stet): whatever happens to the other lines, someone who has set off for a platform can still catch their train, if it leaves when it did and they still have a way to their goal.
- Proved (scene/world.stet, scene/spots.stet): after each frame, the passengers are using the lines that the map was given, at the minute that it was given. Each is assigned a spot in the town that they're in, on their own train, or in the crowd that's waiting for it.
- Only tested: that a frame which skips minutes leaves everyone just where single minutes would, and that nobody plans to get off a train for the one behind it.

**Boardings minus alightings equal a train's load exactly.**
- Proved (ledger.stet): for every train, at all times, On minus Off is the number of passengers aboard. Moving one passenger moves nobody else, and loses nobody.
- Proved (ledger.stet): getting on adds just one to that train's On, getting off adds just one to its Off, and no other train's counts change. Both start at 0, and are never below it.
- Proved (traffic.stet, passengers.stet): nobody is aboard a train that has yet to leave its first stop, and someone who rides through a stop stays aboard. As the clock runs, no count goes down until its train is a day old.
- Proved (traffic.stet, timetable.stet): when the timetable changes, a shifted train moves just as far as its dial's hand has, and keeps its counts if it's still under way. The trains of a closed line or a new one are at 0, 0, 0, as is any that has yet to start.
- Proved (network.stet, traffic.stet): switching a line's frequency moves no hand, changes no other line and loses nobody. The hourly trains that are under way keep their riders and counts. Added trains start from 0, 0, 0, and when they go, their counts are cleared and their riders are put back.
- Proved (scene/world.stet): rebuilding the scene after a lost GPU changes no passenger and no count.
- Only tested: that no line takes as long as a day, and that On and Off count only the people who really got on and off, as a conductor on each train would (conductors.tests).

**A suggested shift never increases the total planned journey time.**
- Proved (advice.stet): a suggestion never increases the total, and lowers it by just what it says. It always saves time, unless it brings the network back within the fleet. None of the minutes that it may take would do better than where the line ends up, and ties are broken as is said above.
- Proved (network.stet): a shift sets that line's minute, moves its hand there the short way, and changes nothing else. No two lines have the same color.
- Proved (advice.stet, survey.stet): the total adds up each passenger's earliest journey there and back, and the score is worked out from that same total.
- Proved (advice.stet): no shift or change of frequency changes who has a way to go, so none lowers the total by stranding someone.
- Only tested: the averages in the score and beside the rays, the count of those with no way to go, and, against a model (adviser.tests), that presses are answered in turn, each on the timetable and the trains that the earlier ones left. Before it takes a suggestion, the page checks that the timetable is still the one that it was worked out for.

**Best shift never adds a train that the fleet doesn't have. Where all of a line's minutes fit, the fleet makes no difference to it.**
- Proved (advice.stet): a suggestion never takes a network over 30 trains, or adds a train to one that's over already. A line only goes to a minute that fits or, if none does, to one that adds no train. A network is only left over 30 if no minute fits, or if all that do would increase the total.
- Proved (advice.stet): where all 60 minutes fit, the line ends up at the best of them, only moves if that saves time, and has no other minute named.
- Proved (advice.stet): another minute is named if, and only if, one that Best shift may not take is quicker than where the line ends up. It's the quickest of those, with ties broken as is said above, and comes with the trains that the network would need there.
- Only tested: adding up the lines' trains, which these claims and the goals rely on. The advice is also tested against a slow model (advice.tests).

**The trains shown for a line are enough to run every departure, and no fewer would do.**
- Proved (fleet.stet): at each end, a train stands for at least four minutes, and takes the first departure that it's ready for. Every departure has such a train.
- Proved (fleet.stet): when each of a line's trains has left the first stop in turn, the first is back just in time for the next departure. No other way of working them could bring it back for an earlier one.
- Proved (goals.stet): no goal is met if the score counts over 30 trains, or anyone with no way to go.
- Only tested: that a depot which sent out a train whenever none was ready would need just as many (fleet.tests), and that each goal is met under its own time.

The generated tests try networks at four scales, up to ten lines of twelve stops among all 25 towns, with none, some or all of them half-hourly. site/src/app.tests opens the page with a GPU, and looks in the picture for the land, tracks, clocks, trains, crowds and contours. That GPU is drawn in software, so the frame rate on a real one hasn't been measured. How plain the gray rays are was judged from pictures, and that the town's card covers nothing is only tested with Chromium's fonts.

## The code
site/src/scene draws the map, starting from world.stet. Once a minute the CPU says which spot each passenger belongs in, and the GPU walks them there. site/src/ui has the page's state and controls.

The page uses Stet's look, icons, toasts, tabs, data_table, gestures, undo and zoomable's buttons. It leaves out zoomable's frame, which enlarges a finished picture where this map is drawn afresh at each zoom. It leaves out tooltips, since a card beside a town would hide its contours, panes, since the panel's width only depends on the window's, and shortcuts, since Escape is the only one.
