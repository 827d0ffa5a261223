# All Lines Are Busy

A telephone museum's exhibit, drawn in the browser by WebGPU. Seven exchanges are joined by trunks of
wires. A direct call is a gold strand of pulses. When its link is full, a call may detour through a
third exchange, as a slack violet cord that holds two wires. A call that's turned away is a red cross.

On a quiet evening, detours save nearly every call. In a rush they crowd out direct calls, which then
detour too, and about twice as many callers are turned away as if nobody could detour. Reserving the
last two or three wires of each link for direct calls undoes the tangle.

- **Drag** from one exchange to another to lay a trunk of 16 wires, or to add 4 to one, up to 24.
- **Start a rush,** or raise the callers slowly to find where the network tips.
- **Reserve wires** for direct calls, or forbid detours altogether.
- **Tap a trunk** to fan it out for a while. The strip under the map has a lamp for each of its wires, and adds or
  takes out one at a time, by keyboard too.
- **Undo,** in that strip, takes back your latest change of wires.
- **Tap an exchange** to give its town some news to share, or Tab to its name and press Enter.
- **Work a shift:** 90 seconds, one drum of spare wire, and three stars that take both wire and routing.
- **Leave it alone** from the start, or after "Start over", and it tells the story by itself. Two minutes
  after a visitor's last touch, it starts over for the next one.

The scoreboard compares your network with two unseen twins, which have your wires and are offered the
very same calls. One allows every detour, and the other none. Your figure is blue, and theirs are violet
and gold.

    stet run                           # serves it at http://127.0.0.1:8080
    stet prove --thorough
    stet test --thorough --scripts     # takes about 13 minutes, since it draws on a software GPU

## The rules

**Between visitors**

- A press of the pointer, a click or a change of any control stops the demonstration, and the visitor
  takes over. A key that works no control, such as Tab, doesn't stop it.
- After that, 120 seconds with no touch make the exhibit start over, as "Start over" does. Until then, time
  alone changes no trunk's size, and no control but a shift's callers. Those are the exhibit's own seconds,
  which stand still while its tab is hidden or it has no GPU.
- A touch is a press of the pointer or of a key anywhere on the page, or a change of any control. Hovering
  isn't one. While a finger or the mouse's main button is held down on the map, the time doesn't run, and it
  begins again when that's let go.
- For the last 10 seconds, a notice over the map counts down. It moves no control and catches no press. A
  touch removes it, and does whatever it would have done anyway.
- Starting over scrolls back to the top, in any window. When it starts over by itself, nothing of the last
  visitor's is left, so it also drops the focus and any selected text.
- Fingers on a touch screen don't zoom the page, wherever they land. One finger still scrolls and moves the
  sliders. The browser's own zoom, by its menu, keys, wheel or trackpad, is left alone.
- While the demonstration plays, there's no notice and no starting over.
- Starting over and reloading discard the wires, a shift, its card and the best score without asking.

**The map**

- The whole of a name's plate counts as its exchange, for a tap and at either end of a drag.
- A plate wins over a trunk. Another exchange's dial wins over a plate, but only as far as the dial is drawn.

**Double presses**

- A double click or tap counts once on "Start a rush", "End the rush", "Work a shift", "Leave the shift",
  "Try again", "Close" and "Start over". For half a second, another press within 24 pixels of the first changes
  nothing, whatever is there by then. Nor does it stop the demonstration.
- Quick presses of "Add a wire", "Take out a wire" and "Undo" all count, and so do quick keys.

**A shift**

- "Work a shift" begins a fresh network and twins without asking, with calls in progress, 16 wires on all 21
  links, detours allowed and no reserve. The demonstration never works one.
- Starting one scrolls the page to its top, so that the strip isn't under the map, and then down only as far as it
  takes to show the shift's panel.
- It lasts 90 of the exhibit's seconds, and holding the map doesn't stop its clock. The callers stand at 27 a
  second, and at 43 from second 45. Harbor has news from second 15 to second 60, and no other town has any.
  Every shift has the very same calls.
- Meanwhile the callers' slider, the rush button and spreading news are locked, and "Work a shift" becomes
  "Leave the shift", which ends it with no card and no score.
- After either ending, free play goes on with the wires, reserve, switch and calls as they stand, the callers
  at 27, no news, and wire free again. Nobody is cut off during a shift, or by its end.

**The drum**

- It starts with 24 wires. In a shift, those in service, waiting and on the drum always add up to 360, and the
  drum is never below 0. The twins still have your wires.
- Each wire that's added comes off the drum. One that's taken out goes onto it: at once if it's idle in your
  network, and otherwise when its call ends. Until then it's waiting, and putting it back costs nothing.
- A trunk's wires go back in order. So a waiting wire can't be put back while the place before it is empty and
  the drum has nothing to fill that with.
- When a trunk's next wire can't be had, "Add a wire" is disabled, and a drag stops there. If the drum is at 0,
  a drag that lays nothing changes nothing, and shows "The drum is empty" for three seconds, or until it isn't.
  A drag on a full trunk doesn't say that while the drum has wire.

**Undo**

- A change is one drag that laid something, or one press of "Add a wire" or "Take out a wire". The
  demonstration's patch isn't one, and nor is the reserve, the detour switch, the callers or news.
- A press takes back the latest change that's left, of the last 20. That trunk returns to the size that it had
  before, and becomes the chosen one. No other trunk, control, clock or score changes, and there's no redo.
- Starting a shift or starting over forgets all changes. Neither ending of a shift does.
- The drum's rules hold for Undo too. A busy wire that it takes out waits for its call, and a wire that it puts
  back comes off the drum, unless that wire is still waiting.
- The button is disabled when no change is left. It's also disabled while the latest change took out a wire that
  can't be had now, until a waiting wire reaches the drum or the shift ends. It never skips to an earlier change.

**The card**

- At 90 seconds it gives the calls dialed in the shift, and how many each network turned away. The calls that
  were in progress at the start aren't counted.
- Turning away fewer than the generous twin earns one star, fewer than both twins two, and fewer than both and
  under 10% before rounding three. A tie isn't fewer. Short of three, the card says what the next one takes.
- "Your best" is the fewest turned away in any shift finished since the exhibit last started over.
- It stays, unchanged, until another shift starts, "Close" is pressed or the exhibit starts over. It's in the
  console, so it hides neither the map nor the countdown, and free play goes on beside it.
- A shift's panel and its card each take the focus as they appear, which scrolls them into sight.
- At 1280 by 800, "Start over", the line beside it and the three percentages stay in sight in a shift and with
  the card. The chart gives way while the card is up.

**The guide**

- A remark stays up for at least three seconds, though a new shift begins with a new remark, and the one that
  the exhibit or a shift opens with can go at once. Apart from its first three seconds, each fits the figures
  and the controls.
- In a shift the headlines and texts are the same, but the suggestion is toward a good score. It follows the
  controls and the drum at once, and never asks for what's locked or for wire that can't be had.
- "Wire enough, for now" is chosen just when detours are allowed, the callers have stood at 36 a second or
  more for all of the last 15 seconds, and all three figures are under 3% before rounding.
- Under "Holding a few wires back", it suggests "Watch the violet give way to gold" only while five or more of your
  calls are on detours. With fewer, it's "Try a smaller reserve" if the reserve is 4 or more, and otherwise
  "Compare the three figures". Going from one of these to another is a new remark, except in a shift, which shows none
  of them.

**Calls and wires**

- A detour that's already up may finish inside a raised reserve.
- The last wire is the one that's taken out, even if it's busy and others are idle, and its call finishes.
- Callers dial at random, and talk for 2 to 12 seconds. Those who are refused don't redial.

## What's proved, and what's tested

What's proved is listed first, with the files in site/src that have the claims. All of it has these limits:

- The proofs stop at the page. What a button calls, what's shown or drawn, hearing a touch, and keeping time with
  the real clock are only tested.
- They don't rule out a panic. Indexes and sums that the compiler couldn't prove safe are checked at run time.
- Starting over and starting a shift each replace the networks, with their calls, wires and controls. The rules
  about what's kept hold between those fresh starts.

**Proved of calls,** for any order of calls, hang-ups and changes (network.stet):

- A call takes all the wires on its path or none. They were free, they join the right exchanges, and no
  other call shares them.
- Hanging up returns exactly those wires. No wire is ever held by a call that isn't up.
- A call detours only when its direct link is full, and only if detours are allowed.
- When a detour connects, both of its links still have their whole reserve free, and no other
  detour had more room.
- A call is turned away only if its direct link is full and no detour is open to it.
- Nobody is cut off by another call, by the reserve or the detour switch, or by taking out a wire. So a detour
  that's up when the reserve is raised may finish, and so may the call on a wire that's taken out.

**Proved of your network and its twins** (experiment.stet and tally.stet):

- A call keeps the same wires until its time is over, and then it's gone.
- Both twins always have your wires. One allows every detour, and the other none.
- Each new call is offered to all three, and a network refuses it only if it has no way through.
- Your reserve, your detour switch and the way your calls go never change who dials, or what happens in a twin.
- Inside a network, setting the reserve, the detour switch or a trunk's size leaves the other two alone, and no
  call changes any of them. That the visitor's controls each set the right one, and no other, is only tested.
- However long it runs, it keeps only the calls of the last 12 seconds, and each network's last 120 percentages.

**Proved of the time between visitors** (world.stet):

- For 120 seconds after a visitor's last touch, time alone changes no trunk's size, and no control but a shift's
  callers.
- Then the exhibit is exactly as new, with the demonstration playing.
- The countdown runs just in the last 10 of those seconds, and gives the time that's left, rounded up.
- While the demonstration plays, there's no countdown or starting over by itself, and no shift, card or best score.

**Proved of a shift,** whatever is done with the controls (world.stet, shift.stet, drum.stet and score.stet):

- It opens with 16 wires on every link, 24 on the drum, detours allowed and no reserve. Its callers and its
  news keep to the timetable, and it lasts 90 seconds unless it's left or started over.
- The wires in service, waiting and on the drum add up to 360, and the drum is never below 0. Time never
  takes a wire off the drum.
- A wire can be added just when its trunk isn't full, and either the drum has one or that trunk's next wire is
  waiting. A trunk gets as many of the wires that are asked for as can be had.
- Every shift has the very same calls, whatever the visitor does.
- The card counts each call of the shift once, and each network's own refusals. Its stars follow the rules above.
- Nobody is cut off during a shift, or when it's finished or left. Both endings leave the callers at 27 and no news.
- Finishing a shift makes "Your best" the fewest turned away so far. Nothing else changes it but starting over.
- The card changes only by another shift, "Close" or starting over.

**Proved of drags and Undo** (world.stet):

- A drag, or a press of "Add a wire" or "Take out a wire", resizes at most one trunk, and is one change if it does.
  That a drag adds wires, how many, and to which trunk are only tested.
- Nothing else is a change. Starting a shift or starting over forgets them all. Otherwise a change is kept until
  it's undone, or there are 20 later ones.
- Undo works just when a change is left and, in a shift, the drum has any wire that it needs.
- It takes back all of the latest change that's left, and chooses that trunk. It alters no other trunk's size, no
  other control, and no clock, figure, score or card. It cuts nobody off, and keeps the drum's rules.
- Undoing the last few changes, up to 20, leaves every trunk with the size that it had before them.

**Proved of the wires' marks,** from which the map and the lamps are drawn (wire_states.stet):

- A busy wire is marked as a direct call or a detour, whichever really holds it.
- A trunk has as many free wires marked as reserved as the reserve asks for, or all of them if it has fewer.

**Proved of the guide,** at the moment that it chooses what to say (guide.stet, advice.stet and world.stet):

- It doesn't choose a remark that says there's room while your network and the generous twin both lose over 10% of
  their calls, or one that says routing can't help unless all three lose over 40%.
- It chooses "Wire enough, for now" just when the rule above says, and so describes no jam then.
- It chooses to have you watch the violet only with five or more of your calls on detours. It chooses the two
  suggestions that stand in for that only with fewer, and each only for its own sizes of reserve.
- At every later tick, the remark that's up still fits in those ways, unless it's less than three seconds old. So
  apart from then, it never says to watch the violet with fewer than five detours up.
- In a shift, it asks for wire only if some can be had.

The rest of the guide is only tested: that a remark's age is counted from when it went up, that it stays for three
seconds, and that its words are right and helpful.

These are also **only tested**:

- That calls are dialed at the rate that's asked for, and that the scoreboard's sums are right. In
  model.tests, a plain model follows every wire of all three networks at every tick, and every score,
  through rushes with changes of wires and policy. It also works whole shifts, with a ledger for the drum,
  and undoes changes in one from its own record of every trunk's size.
- That the shift's evening can be won: doing nothing earns no star, a reserve alone two, wire alone none, and both
  three, as does following the guide's suggestions.
- What the timetable, the running figures and the card show, when "The drum is empty" shows, and that the
  page disables what's locked.
- That nothing else piles up. The world's memory is measured over a whole day, and the page's and the
  GPU's over five minutes.
- Detours help when it's calm and do harm in a rush, and a reserve mends that. Each is tried on three
  seeds.
- What the pointer, the page's controls, the guide and the demonstration do, and that the scoreboard
  shows each figure under its own name.
- That a name does whatever its dial does, out to the corners of its plate.
- That a double press counts once, whether its second half lands on a button, a slider or the switch.
- What counts as a touch, that holding the map stops the time, what the notice shows, and that the scrolling
  and the focus are put back. Dropping selected text has no test.
- That a pinch doesn't zoom the page, and that one finger still scrolls. The fingers are Chromium's emulated ones.
- That the keyboard reaches every control, tip and exchange, and that the controls can be seen in windows
  from 320 to 1280 pixels wide.
- That every trunk's name has room from 320 pixels up, and that a touch screen of 390 by 800 shows the map,
  Undo, the placard, both buttons and the figures without scrolling, or in a shift the map, Undo, the timetable,
  the running figures, the placard and the reserve, wherever the page was scrolled before. At 320 by 568 the whole
  card is in sight, below the map and its countdown. At 1280 by 800 a shift and its card leave the percentages,
  "Start over" and the line beside it in sight. These are measured in Chromium.
- The picture. The tests count a strand for each call in a rush, and look in its pixels for each kind of
  thing that's drawn. They have never been run on a real GPU.

## The code

It's all in site/src. network.stet has the rules, trial.stet takes one network through a tick, and
experiment.stet offers calls to three of them. world.stet lays one out on the map and follows the visitor's
hand, and keeps the changes for Undo. shift.stet runs a shift by evening.stet's timetable, with drum.stet,
score.stet and advice.stet. picture/ draws it, starting from painter.stet, and console/ has the panels around
it. double_press.stet makes a double click count once.

The page uses Stet's look, icons and tooltips. It leaves out extra/zoomable, since the whole map always
fits and a drag pulls a cord, and toasts, since the guide's remarks have to stay up for as long as
they're true, and the countdown has to lie over the map and let a press through. "The drum is empty" isn't
a toast either, since it has to go when the drum fills, and on a phone a toast would cover the reserve. The
card isn't a dialog, which is modal, and would shut out the countdown, "Work a shift" and free play. Its three
fixed rows need nothing of extra/data_table. The page has no tabs or shortcuts. The chart is drawn by hand, since this copy of Stet has no part for one.

Undo doesn't use extra/undo. That swaps a whole value for an earlier copy, and can't show a step without taking
it. Here the calls go on meanwhile, and the button has to check the latest change against the drum.
