# Reviews

## 2027-01-08, at f8ce9c2

I found two small bugs in the page, and none in the routing, the drum, the scores or what Undo does.

**What I tried.** Three random sessions of 330 steps through the page, each through a shift and beyond its card,
with every size and every Undo checked against my own list of changes, and the drum against 360. Seven hours of
random play on the world, looking for a panic, a stuck Undo or a remark that contradicts the figures. Double clicks,
Undo and a new shift in the middle of a drag, a drag off the map and back, two mouse buttons at once, the trunk
list by keyboard, a hidden tab and a lost GPU in a shift, and a phone that's been scrolled. It was all in
Chromium on a software GPU, and not on a real GPU or phone.

### Bugs

1. **On a phone, a shift can begin with Undo and the whole strip hidden under the map.**
   - Input: on a touch screen of 390 by 800, open the page and scroll down 130 pixels, which brings the reserve's
     slider into sight. Tap "Work a shift".
   - Right answer: Undo is in sight with the map, the timetable, the running figures, the placard and the reserve,
     as the Undo ticket's case 7 says of a shift.
   - What it did: the page scrolled itself to put the timetable just below the map. The map covered the top 330
     pixels, and Undo lay at 226 to 270. Nothing showed that there was a strip, and the clock was running.
     Undo was also wholly hidden after scrolling 60, 100 or 150 pixels, and in sight after 0, 250 or 400.
2. **A press below the exhibit doesn't stop the demonstration.** This takes a very tall, narrow window.
   - Input: open the page at 390 by 1600, and click the empty space at (100, 1595).
   - Right answer: the visitor takes over. README.md says that a press of the pointer stops the demonstration,
     and the page says "Touch anything to take over".
   - What it did: the demonstration went on.

### For the owner to decide

- **Should Undo say why it's disabled in a shift?** With the drum empty, I moved a wire from Orchard – Butterfield
  to Harbor – Klondike, let a call take it, and pressed Undo. The button was then disabled for 12 of the shift's 90
  seconds, just as if no change were left. README.md has the rule, but the page gives no reason.
- **Should a double click on "Work a shift" count once?** The second click lands on "Leave the shift". So the
  visitor gets no shift, and has lost their wires, which Undo can't bring back.
- **Should "Start over" scroll to the top, as starting over by itself does?** At 390 by 800 it's at the foot of the
  page. After it's tapped, the demonstration plays with its placard hidden under the map. That was still so 130
  seconds later, so it's what the next visitor finds.
- **Should a drag from an exchange's name count?** The placard says "Drag from Orchard to Butterfield". At 1280 by
  800, a drag from the middle of one name to the middle of the other lays nothing. It has to go from dial to dial.
- **Should "The drum is empty" stay away once the drum has refilled?** If a visitor gets that notice, presses Undo
  and drags again within its three seconds, it comes back. It's true, but it suggests that the new drag failed,
  though that laid four wires.
- **Should the guide ask for wire in free play when every trunk is full?** With 24 wires everywhere, 60 callers, a
  reserve of 2 and news in all seven towns, it picks "Too little copper", which says to drag to add wires.

### What the claims permit

In a scratch copy I made these five slips together, and all 164 claims were still proved. The program has none of
them, and README.md now says that these jobs are only tested.

- A drag takes wires out of Orchard – Butterfield, wherever it's made.
- Setting the reserve also turns detours off.
- The world never updates the guide's remark.
- A remark, once chosen, stays for nearly half an hour.
- A shift's advice is worked out from the generous twin, and not from your network.

## 2027-01-08, at 7169a9d

A second review of the same code, which looked where the first didn't. I found one more bug in the page, and none in
the routing, the scores or the demonstration. The two bugs above are still open.

**What I tried.** Two hours of the demonstration, in which all 48 rushes jammed and then cleared. The guide's remarks
in 60 steady mixes of wires, callers and reserve. Ways to get three stars cheaply: the best of 72 timings of the
reserve with no wire laid still turned away 12%, and wire with a brief reserve earned at most one star. On the built
page, a shift and its card in nine windows, including tablets and phones held sideways, windows from 1 to 9,000 pixels
wide, 2 to 144 frames a second, turning a phone in the middle of a drag, a held Enter key, high contrast, no GPU, and
leaving selected text, an open trunk list or a pinch for the next visitor. It was all in Chromium on a software GPU,
with emulated touches and a stepped clock, and not on a real GPU or touch screen.

### Bugs

1. **One visitor's pinch leaves the exhibit zoomed in for those who come after.**
   - Input: on a touch screen of 1280 by 800, put two fingers on the placard, 120 pixels apart, and spread them to
     330. Touch nothing for 121 seconds.
   - Right answer: the whole exhibit is in sight again. README.md says "When it starts over by itself, nothing of
     the last visitor's is left", and the ticket "Be ready for the next visitor" says that this must hold.
   - What it did: it started over, but stayed 2.2 times as large. Orchard, the strip, the three figures and
     "Start over" were off the screen, while the placard said "Drag from Orchard to Butterfield". A zoom also
     outlasted starting over at 390 by 800, and was still there five minutes later.
   - It can be hard to get out of. After a second pinch and a swipe to the right, the screen had only Juniper's corner
     of the map and a sliver of the console's margin. Pinching, swiping and double tapping on the map didn't move or
     shrink it, and nor did starting over again.

### For the owner to decide

- **Should a touch screen say what the twins are?** Their tips are the only place where the page says that they have
  your wires and your callers. Neither a tap nor a long press on "With generous detours" shows its tip.
- **Should a finger that rests on the map block every drag?** With one finger on the open sea, a second finger's drag
  from Orchard to Butterfield lays nothing, with no sign why. Two children at one screen will meet this.
- **Should the guide say "Watch the violet give way to gold" when there's none?** Patch the missing trunk, and set 36
  callers and a reserve of 8. From 20 seconds on, it said so for 79 of the next 90, with never more than two detours up.
  At 45 seconds you lost 5% and the generous twin 0%, so the reserve was the trouble. The same words were called a fault
  with 24 wires, but that ticket left the guide's other choices as they were.
- **Should a passer-by's Tab be tidied away?** It doesn't stop the demonstration, so the exhibit never starts over.
  After tabbing to Mayfair, the tip "Spread some news in Mayfair" was still up 400 of the exhibit's seconds later.
- **Should a phone show a shift's goal?** At 390 by 664, "Turn away as few calls as you can" is out of sight as a
  shift begins. At 844 by 390 the placard is too, so the visitor sees neither the goal nor the advice.
- **Should a double tap on "Close" count once?** At 320 by 568 the second tap lands on the callers' slider, and takes
  it from 27 to 46, which is a rush.
- **Should it work in high contrast?** With forced colors, all 24 lamps are the same empty ring, and the timetable
  loses its bars and its mark for the present.
