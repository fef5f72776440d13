# Reviews

The five bugs below have since been fixed, and so has the stalled chase. README.md says what holds
today, and gives the limits that the owner chose to keep.

## 2027-01-09, at 494091b

I played the built page in headless Chromium by mouse, touch and keys: Undo in the middle of a drag,
after twirls and on a hanging cord, odd addresses, a reload just after solving, two tabs solving
together, and storage that's blocked. I checked the call and each puzzle in 70 window sizes, and
made 1,350 random inputs while watching the ledger. On the cord alone, 170 sessions of rough play
with 434 Undos compared the picture's turns and kinks with the ledger. None of the spec's three
rules broke, and no best time was lost.

### Bugs

Both are at 1280 by 800, on a freshly opened page.

**1. If the key c is held down, Undo can't take the chase back.**

- *Input:* open `?puzzle=1`. Hold c for two and a half seconds, so that it repeats, and the kinks go
  off the end. Let go, press Undo, and wait five seconds.
- *Right:* "2 kinks" and "3 coils reversed", at coils 39 to 41. One press of the key is one use of
  Chase a kink, and Undo "puts back the kinks and the gold as they were just before the last move".
- *Seen:* "0.1 coils reversed" for a moment, and then "No kinks", with Undo disabled. The move is
  lost. If c is held for just one second, the gold comes back in the wrong place, at about coils 19
  to 22.

**2. A twirl that the cord refuses still takes gold off it.**

- *Input:* in the call, press Pull straight, wait five seconds, press Chase a kink, and wait four.
  Press Twirl right twelve times, wait five seconds, and press Undo. The turns are +6, with
  "2 kinks" and "3 coils reversed", and they stay so. Twirl right is disabled, since the cord is at
  its limit. Press the key d, or scroll one notch down.
- *Right:* nothing changes, as with the disabled button. README.md says that the kinks stay "until
  the cord is twirled or pulled afresh", and it has been neither.
- *Seen:* the turns stay at +6, but within a second there are "No kinks", Twist has gone from +12.0
  to +6.0, and Undo is disabled.
- *Without Undo:* pull straight, drag the first kink until the gold just reaches the phone, and
  drag back until it stalls at "1 kink" and "9 coils reversed". Let go, and press d. The turns stay
  at −6, but there are now "2 kinks" and "5 coils reversed".

### For the owner to decide

- **Undo can be out of reach in a puzzle.** In puzzle 2, drag the first gold to the phone and back,
  until there are "8 coils reversed". Press Chase a kink, and then twirl right four times. Undo is
  disabled. README.md says to let it hang or twirl back, and How it works says to let it hang, but
  the puzzle allows neither.
- **A stalled chase keeps a puzzle from being solved, and nothing says why.** In puzzle 6, drag the
  second gold to the receiver, leaving two or three coils, and press Chase a kink. It stalls with
  gold at both ends, which is the goal, and twenty seconds later it's still unsolved. README.md does
  count that finger as one on a kink.
- **Chase a kink can take a lone kink to the further end.** In puzzle 8, lead the kink to coil 68,
  and press it. The kink goes back toward the phone, undoing the player's work. README.md says "the
  nearer end", which is true of the gold but not of the kink.
- **A double click on Chase a kink is two moves.** In puzzle 1, with the clicks a fifth of a second
  apart, Undo puts the gold at coils 35 to 37, and there's no way back to 39 to 41.
- **Undo after a twirl doesn't bring back the same Twist and Braids,** as the ticket asks, since that
  would change the turns in a held cord. README.md says so, and keeps the spec's rule.
- **On a small phone, the bubble can cover a kink's label.** At 568 by 320, three seconds after Pull
  straight in the call, "(A chair creaks.)" hides one, just as the advice says to drag a kink.
- **On a phone that's 280 wide,** at 280 by 653, Undo is below the foot of the screen. It was in
  sight at every size that I tried from 320 wide up.

## 2027-01-09, at 261f0c5

The code is as it was for the review above, so I looked elsewhere. In headless Chromium I tried
drags that end in odd places, the notepad's ticks, dropping the receiver from six poses with four
windings, a cord that's lifted over the phone, and puzzle 7's hint with 30 timings. I also tried
keys behind the dialogs and after the focus is lost, a second mouse button, large text, short
windows and a slow processor. On the cord alone, 60 sessions of tangling it round the phone and the
receiver, and tugging it far off the stage, compared the picture with the ledger. None of the spec's
three rules broke, and hanging never shifted a kink.

### Bugs

All are at 1280 by 800, on a freshly opened page.

**1. A kink that's dragged from the glass and let go can keep a puzzle from being solved.**

- *Input:* open `?puzzle=3`, press Pull straight, and wait four seconds. Drag the ring in the
  magnifying glass on to the receiver, and let go. Press Ends together.
- *Right:* it's solved a second after Braids reaches +3.0, as it is when the same drag starts from
  the ring on the cord. The player has let go, and the only other finger that README.md counts is
  the one that Chase a kink sends, which wasn't pressed.
- *Seen:* Braids is +4.8, against a goal of "Braids +3.0 or more", and twenty seconds later it's
  still unsolved. The painted finger stays on the kink, and the timer runs on. A click on the ring
  then solves it, with the wait counted in its time. By touch at 390 by 800, it was still unsolved
  after a minute. This is like the stalled chase above, but it takes only a drag.

**2. Chasing the last bit of gold off the end doesn't tick "Chase the kinks off the end".**

- *Input:* in the call, press Pull straight, and wait five seconds. Drag the second kink to just
  short of the phone, until there's "1 kink" and "0.3 coils reversed", and let go. Wait two seconds,
  and press Chase a kink.
- *Right:* the notepad's second thing is ticked, and the advice is "Now let it hang.", as happens
  when 0.8 coils are left. The kinks were chased off the end, and by nothing else.
- *Seen:* there are "No kinks", but it isn't ticked. The advice is "Hold it there, and give it a
  twirl to the left.", so the player has to make new kinks and chase them again. That was three
  times out of three, at 60 frames a second.

**3. With large text, Undo is hidden under the side panel.**

- *Input:* set the browser's font size to 24 pixels, which Chromium calls "Very large". In the call,
  press Pull straight, wait five seconds, press Chase a kink, and look for Undo.
- *Right:* it's in sight, or at least can be scrolled to. README.md promises Undo "in sight and
  uncovered" in windows from 320 to 1400 wide.
- *Seen:* only a blank strip of it shows, about eight pixels wide, and the page doesn't scroll. A
  click where it should be opens How it works. It's covered in puzzle 4 too, and at 1280 by 700. At
  1200 wide Let it hang is covered as well, and at 850 so is Chase a kink. The key u still works.
  With 20-pixel text, Undo was covered only at 821, of twelve widths from there to 1536.

### For the owner to decide

- **On a slow device, the timer runs slow,** and a best time is read from it. With the processor
  slowed ten times, the page drew five frames a second, and showed 0:08 after 15 seconds. At nine
  frames it showed 0:13, and at fifteen it was right. README.md says only that it stops while the
  tab is hidden.
- **The side of the stage can cut a label.** At 320 by 568, after Pull straight in puzzle 3, the
  left edge takes about three pixels off "kink". Labels slide away only from the top and the foot.
