# Reviews

## 2027-01-08, at f8ce9c2

I found two small bugs in the page, and none in the routing, the drum, the scores or what Undo does.

**What I tried.** Three random sessions of 330 steps through the page, each through a shift and beyond its card,
with every size and every Undo checked against my own list of changes, and the drum against 360. Seven hours of
random play on the world, looking for a panic, a stuck Undo or a remark that contradicts the figures. Double clicks,
Undo and a new shift in the middle of a drag, a drag off the map and back, two mouse buttons at once, the trunk
list by keyboard, a hidden tab and a lost GPU in a shift, and a phone that's been scrolled. It was all in
Chromium on a software GPU, and not on a real GPU or phone.

### Bugs

1. **On a phone, a shift can begin with Undo and the whole strip hidden under the map.**
   - Input: on a touch screen of 390 by 800, open the page and scroll down 130 pixels, which brings the reserve's
     slider into sight. Tap "Work a shift".
   - Right answer: Undo is in sight with the map, the timetable, the running figures, the placard and the reserve,
     as the Undo ticket's case 7 says of a shift.
   - What it did: the page scrolled itself to put the timetable just below the map. The map covered the top 330
     pixels, and Undo lay at 226 to 270. Nothing showed that there was a strip, and the clock was running.
     Undo was also wholly hidden after scrolling 60, 100 or 150 pixels, and in sight after 0, 250 or 400.
2. **A press below the exhibit doesn't stop the demonstration.** This takes a very tall, narrow window.
   - Input: open the page at 390 by 1600, and click the empty space at (100, 1595).
   - Right answer: the visitor takes over. README.md says that a press of the pointer stops the demonstration,
     and the page says "Touch anything to take over".
   - What it did: the demonstration went on.

### For the owner to decide

- **Should Undo say why it's disabled in a shift?** With the drum empty, I moved a wire from Orchard – Butterfield
  to Harbor – Klondike, let a call take it, and pressed Undo. The button was then disabled for 12 of the shift's 90
  seconds, just as if no change were left. README.md has the rule, but the page gives no reason.
- **Should a double click on "Work a shift" count once?** The second click lands on "Leave the shift". So the
  visitor gets no shift, and has lost their wires, which Undo can't bring back.
- **Should "Start over" scroll to the top, as starting over by itself does?** At 390 by 800 it's at the foot of the
  page. After it's tapped, the demonstration plays with its placard hidden under the map. That was still so 130
  seconds later, so it's what the next visitor finds.
- **Should a drag from an exchange's name count?** The placard says "Drag from Orchard to Butterfield". At 1280 by
  800, a drag from the middle of one name to the middle of the other lays nothing. It has to go from dial to dial.
- **Should "The drum is empty" stay away once the drum has refilled?** If a visitor gets that notice, presses Undo
  and drags again within its three seconds, it comes back. It's true, but it suggests that the new drag failed,
  though that laid four wires.
- **Should the guide ask for wire in free play when every trunk is full?** With 24 wires everywhere, 60 callers, a
  reserve of 2 and news in all seven towns, it picks "Too little copper", which says to drag to add wires.

### What the claims permit

In a scratch copy I made these five slips together, and all 164 claims were still proved. The program has none of
them, and README.md now says that these jobs are only tested.

- A drag takes wires out of Orchard – Butterfield, wherever it's made.
- Setting the reserve also turns detours off.
- The world never updates the guide's remark.
- A remark, once chosen, stays for nearly half an hour.
- A shift's advice is worked out from the generous twin, and not from your network.
