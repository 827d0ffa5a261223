# All Lines Are Busy

This is an exhibit for a telephone museum, drawn in the browser by WebGPU. It lets a visitor feel a network tip
into overload. On a quiet evening, detours save nearly every call. In a rush they crowd out direct calls, which
then detour too, and about twice as many callers are turned away as if nobody could detour. Reserving the last two
or three wires of each link for direct calls undoes the tangle.

## Running it

    stet run                           # serves it at http://127.0.0.1:8080
    stet prove --thorough
    stet test --thorough --scripts     # takes 6 to 13 minutes, since it draws on a software GPU

The **map** has seven exchanges, and each link between two of them has a trunk of wires. A direct call is a gold
strand, a detour is a violet cord, and a call that's turned away is a red cross. The **strip** under the map has a
lamp for each wire of one trunk. The **console** has the guide's placard, the controls and the scoreboard, whose
three **figures** are the shares of calls turned away. Yours is blue, and the violet and gold ones belong to two
unseen **twins** of your network.

Try this first visit. If the exhibit has already begun to demonstrate itself, press "Start over".

1. The placard says "One trunk is missing". Drag from Orchard to Butterfield. The strip shows 16 wires, and the
   placard soon says "A quiet evening".
2. Press "Start a rush". Within half a minute the placard says "Tipped into overload", and you turn away more
   calls than the twin with no detours.
3. Set "Reserve for direct calls" to 3. The placard says "Holding a few wires back", and within half a minute
   "Straight through". You now turn away fewer calls than the twin with generous detours.

After that, "Work a shift" makes a game of it, in which three stars take both wire and routing.

## The rules

Each rule is listed once, as proved or as only tested. The next section says what those mean.

### Calls and the twins

These are proved:

- A call takes all the wires on its path or none. They were free, they join the right exchanges, and no other call
  shares them. It keeps them until its time is over, and then returns exactly those.
- A call detours only if its direct link is full and detours are allowed. It takes the detour with the most room,
  and leaves both links their whole reserve. It's turned away only if it has no way through.
- Nobody is cut off by another call, a control, Undo or the end of a shift. So a detour may finish inside a raised
  reserve, and so may the call on a wire that's taken out.
- Both twins always have your wires and are offered your calls. One allows every detour, and the other none. Your
  routing never changes who dials, or what happens in a twin.
- Inside a network, the reserve, the detour switch and the trunks' sizes each change only when they're set.
- The marks behind the map and the lamps show what really holds each busy wire. As many free wires are marked as
  the reserve asks for, or all of them if there are fewer.
- It keeps only the last 12 seconds of calls, and each network's last 120 figures.

These are only tested:

- Callers dial at random at the rate that's set, talk for 2 to 12 seconds, and don't redial.
- Each figure covers the last 15 seconds, and each control sets only its own value.

### Wires and Undo

These are proved:

- A drag, or a press of "Add a wire" or "Take out a wire", resizes at most one trunk, and is one change if it does.
  Nothing else is a change. The last 20 are kept, until a shift starts or the exhibit starts over.
- Undo takes back all of the latest change that's left, and chooses that trunk. Pressing on leads back through the
  earlier sizes. It alters no other trunk, control, clock, figure, score or card.
- Undo works just when a change is left and, in a shift, the drum has any wire that it needs.

These are only tested:

- A drag between two exchanges lays a trunk of 16 wires, or adds 4 to one, up to 24. The strip adds or takes out
  one at a time, and takes out the last wire even if it's busy. A button that can do nothing is disabled, and
  there's no redo.
- A tap on a trunk fans it out for ten seconds. A tap on an exchange gives its town news, which makes more calls.
- The whole of a name's plate counts as its exchange. It wins over a trunk, but gives way to another exchange's
  dial, as far as that's drawn.

### A shift

These are proved, whatever is done with the controls:

- A shift begins with fresh networks, 16 wires on all 21 links, 24 on the drum, detours allowed and no reserve.
  Every shift has the very same calls.
- It lasts 90 seconds, unless it's left or started over. The callers stand at 27 a second, and at 43 from second 45.
  Only Harbor has news, from second 15 to second 60.
- The wires in service, waiting and on the drum add up to 360. The drum is never below 0, and time takes nothing
  off it. A wire that's taken out goes onto the drum, but a busy one waits for its call to end first.
- A wire can be added just when its trunk isn't full, and either the drum has one or that trunk's next wire is
  waiting, which costs nothing to put back. A trunk gets as many of the wires that are asked for as can be had.
- Whether it's finished or left, free play goes on with your network as it stands, 27 callers, no news and free wire.
- Only a finished shift leaves a **card**, which counts the calls dialed in it and each network's refusals. The card
  stays as it is until another shift starts, it's closed or the exhibit starts over.
- Turning away fewer than the generous twin earns one star, fewer than both twins earns two, and being under 10% as
  well, before rounding, earns three. A tie isn't fewer.
- "Your best" is the fewest turned away in any shift finished since the exhibit last started over.

These are only tested:

- A shift begins without asking, with calls in progress. The callers' slider, the rush button and news are locked,
  and "Work a shift" becomes "Leave the shift".
- A drag that lays nothing while the drum is at 0 shows "The drum is empty" for three seconds, or until it isn't.
- Doing nothing earns no star, and nor does wire alone. A reserve alone earns two, and both earn three, as does
  following the guide. Short of three, the card says what the next star takes.

### The guide

A remark is a topic, which gives the headline and the text, and a suggestion. In a shift, advice toward a good
score takes the suggestion's place.

These are proved:

- It doesn't choose to say that there's room while you and the generous twin both lose over 10%, or that routing
  can't help unless all three lose over 40%.
- "Wire enough, for now" is chosen just when detours are allowed, the callers have stood at 36 or more for 15
  seconds, and all three figures are under 3% before rounding.
- "Holding a few wires back" suggests watching the violet only with five or more of your calls on detours. With
  fewer, it suggests a smaller reserve if that's 4 or more, and otherwise comparing the figures.
- At every later tick, the remark that's up still fits in those ways, unless it's under three seconds old.
- A shift's advice asks for wire only if some can be had.

These are only tested:

- A remark is new, and its age starts again, when what's shown of it changes. It then stays for at least three
  seconds, though a shift begins with a new one, and the one that the exhibit or a shift opens with can go at once.
- A shift's advice follows the controls and the drum at once, and never asks for what's locked.

### Between visitors

These are proved:

- For 120 seconds after a visitor's last touch, time alone changes no trunk's size, and no control but a shift's
  callers. Then the exhibit starts over, exactly as new, with the demonstration playing.
- A countdown runs for just the last 10 of those seconds, and gives the time that's left, rounded up.
- While the demonstration plays, there's no countdown or starting over by itself, and no shift, card or best score.

These are only tested:

- The demonstration tells the story over and over, until a press on the exhibit or a change of any control stops
  it. A key that works no control doesn't.
- A touch is a press of the pointer or of a key anywhere on the page, or a change of any control. Hovering isn't
  one. While the map is held down, the wait doesn't run, though a shift's clock does. Letting go begins it again.
- All of the exhibit's time stands still while its tab is hidden or it has no GPU.
- The countdown lies over the map, moves no control, and lets a press through.
- "Start over" and reloading discard everything without asking. Starting over scrolls back to the top. When it
  happens by itself it also drops the focus and any selected text, though no test selects any.

### The page

These are only tested:

- A double press counts once on the rush's button, the shift's, the card's two and "Start over". For half a second,
  another press within 24 pixels changes nothing, whatever is there by then. Quick keys all count, and so do quick
  presses in the strip.
- Fingers scroll the page and move its sliders, but never zoom it.
- The keyboard reaches every control, tip and exchange. A shift's panel and its card take the focus as they appear.
- Starting a shift scrolls the page to its top, and then down only as far as it takes to show the shift's panel.
- From 320 to 1280 pixels wide, every control can be seen and every trunk's name has room. The card hides neither
  the map nor the countdown, even at 320 by 568.
- A phone of 390 by 800 shows the map, Undo and the placard without scrolling. It also shows both buttons and the
  figures, or in a shift the timetable, the running figures and the reserve.
- At 1280 by 800, a shift and its card leave the figures, "Start over" and the line beside it in sight. The chart
  gives way to the card.

## What's proved, and what's only tested

A proved rule follows from claims in the code, which `stet prove` proves for every order of calls and presses. The
proofs have three limits:

- They stop at the page. What a button calls, what's shown or drawn, which trunk a drag finds, hearing a touch and
  keeping time with the real clock are only tested.
- They don't rule out a panic. Indexes and sums that the compiler couldn't prove safe are checked as it runs.
- Starting over and starting a shift each replace the networks, so the rules about what's kept hold between those.

The other rules are tried on examples. A plain model follows every wire of all three networks at every tick, through
rushes, shifts and Undo. The page's tests measure its layout and read its pixels in Chromium, with emulated fingers.
The world's memory is measured over a whole day, and the page's and the GPU's over five minutes.

## Known limits

- The map follows one finger, so a resting finger blocks another's drag.
- A touch screen never shows the twins' tips.
- A press below the exhibit, in a very tall window, doesn't stop the demonstration.
- A passer-by's Tab leaves its focus and its tip up while the demonstration plays.
- On a phone, a shift's goal is out of sight. Held sideways, or at 320 by 568, its advice takes a scroll too.
- The page doesn't say why the drum holds Undo up, and "The drum is empty" can come back after a drag that worked.
- With every trunk full, the guide may still ask for wire.
- There are no styles for high contrast.
- It has never run on a real GPU or touch screen.

## Where things are

The code is all in site/src, and the claims are beside the code that they're about.

| Subject | Files |
|-|-|
| Calls and wires | network.stet routes a call. trial.stet takes one network through a tick, and experiment.stet has `yours`, `generous` and `direct_only`. |
| A visit | world.stet has what the page holds, and world/ has the methods that the page calls, by subject. It's made of attendance.stet, history.stet, results.stet, hand.stet and animation.stet. |
| A shift | shift.stet follows evening.stet's timetable, with drum.stet and score.stet. |
| The guide | remark.stet says what a remark is, and guide.stet chooses one. advice.stet is for a shift, and console/placard.stet has the words. |
| The page | app.stet puts together stage/, which has the map and keeps the time, and console/, which has the strip and the panels. double_press.stet and scrolling.stet serve them all. |
| The picture | picture/ draws the map, starting from painter.stet. |
| Tests | A module's tests are in it or beside it, and model.tests has the plain model. page_tests/ has a file for each subject, and their shared helpers are in page_tests/helpers/. |

The spec functions and the plain model may look like copies of the code that they check. Keep them apart from it,
or one slip would change both.

The page uses Stet's look, icons and tooltips, and leaves out these parts:

- It has no extra/zoomable, since the whole map always fits and a drag pulls a cord.
- It has no toasts. A remark has to stay while it's true, and a notice has to lie over the map and let a press through.
- The card isn't a dialog, which would shut out free play, and its three fixed rows need no extra/data_table.
- Undo doesn't use extra/undo, which swaps a whole value for an earlier copy, while here the calls go on.
- The chart is drawn by hand, since this copy of Stet has no part for one.
