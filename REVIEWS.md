# Reviews

## 2027-01-09, of 4f81099

I found three small bugs, all in the controls, and none in the count or the rule of growth.

**What I tried.** Over 50,000 runs of the rules, looking for a panic or a crack that never settles:
random designs, a thumb held all over each recipe, and random shots, paddles, jiggles and healing. In
Chromium: odd numbers and words in the designer, dragging with an entry unfinished, mangled links, Back
during "Edit a copy", two windows, full storage, Caps Lock, two fingers, 150 random steps, and widths
from 320 to 1280. All 1200 drops in Layer cake ran at about 60 frames a second. Touch was emulated, and
I tried no other browser.

### Bugs

1. **Clicking Heal lifts a thumb that the arrow keys put down, and the pinned crack escapes.**
   - Input: in Free play on Shelf, take a fresh block and give two shots. Focus the block, and press
     Left five times and Up three times. After 15 s it's "Pinned.", with 60 drops inside. Click Heal.
   - Right: the crack stays pinned, as it does with the key H. The ticket and README.md both say that
     the thumb stays as it is.
   - Seen: the thumb goes, and 15 s later all 60 drops have erupted. Any move of the focus lifts that
     thumb, which looks deliberate, but the rule for Heal makes no exception.
2. **Heal and Relax ignore a tap while another finger is on the block.**
   - Input: on a touch screen, let a shot erupt. Hold one finger on the block, and tap Heal with another.
   - Right: the scar goes and the thumb stays. Heal is to be offered wherever Inject is, and Inject does
     take that second finger.
   - Seen: nothing happens, though Heal isn't dimmed. It works once the first finger lifts, so by touch
     alone there's no healing with the thumb down. Relax is the same.
3. **The designer refuses an allowed place if it's typed with two decimals.**
   - Input: in "My block", add a layer, type 12.50 for its "Up", and press Enter.
   - Right: the layer goes to 12.5, which is a half within 3 to 22. README.md has a change made if it
     keeps the limits.
   - Seen: "Layer 1 up: This isn't valid.", with no reason, and the layer stays where it was. 30.00 for
     a flag and 100.0 for the syringe are refused too.

### For the owner to decide

- **Heal leaves any crack that has syrup,** which is README.md's open question. It comes up in ordinary
  play. On Shelf, four shots with the needle at 24 erupt 119 drops and strand one. Heal leaves it, and
  the caption stays "Stalled." through a minute of jiggling, until the block is stretched as well. In
  Layer cake one shot leaves a sill, so after healing the next shot doesn't meet unbroken gelatin.
- **Nothing in a design can be undone.** Untick the goal's box and tick it again, and 40 flecks between
  24 and 28 have become 15 between 10 and 30. Dragging a layer away and back without letting go loses
  the tab's tick, and Escape doesn't call the drag off. A design that "Edit a copy" replaces is gone
  for good, though the page asks first.
- **A pasted question that's too long is thrown away when the focus leaves it.** Paste 224 characters
  into an empty question, and click "Copy link". The field empties and the link has no question. The
  limit is shown, but so is "The link is copied. It holds the whole design."
- **The endless joining** that README.md describes came up once in 40,000 random runs, under a held
  thumb. An earlier ticket chose to leave it.

## 2027-01-09, of 21c064a

A second review, of what the first didn't try. I found five bugs, and again none in the count or the
rule of growth. The code is the same, so the three above still stand.

**What I tried.** In Chromium: a phone held sideways, scrolling by touch, double presses, a press that
ends an entry, high contrast, blocked storage, other languages, keys and buttons let go elsewhere, links
with odd text or huge numbers, and 38 cracks at once by polarized light, which ran at 19 frames a second.
In about 3,000 runs of the rules, I compared the caption with what the crack was doing. Touch and high
contrast were emulated, and I tried no other browser.

### Bugs

1. **On a phone held sideways, the picture fills the screen and the page can't be scrolled off it.**
   - Input: open the page on a touch screen of 800 by 360, or 667 by 375. Flick up gently from the card
     to see the block, so that the page stops about 440 pixels down. Then swipe up or down.
   - Right: the page scrolls on to Inject, or back to the tabs. The tickets ask that it fit a phone.
   - Seen: no swipe scrolls it, even at the screen's very edge. The buttons, the caption, the count and
     the tabs are all out of reach, and a reload comes back to the same place. It's the same in Sill,
     and while designing. Only a flick that's hard enough to carry past the picture gets to Inject.
2. **A double click on a layer's bin button removes two layers.**
   - Input: in "My block", click "Add a layer" three times, and double-click the first row's bin.
   - Right: the layer at 12 up goes, and those at 18 and 6 stay, since only one was pointed at. The page
     does ignore the second half of a double tap on "Edit a copy", where it lands on "Replace mine".
   - Seen: only the layer at 6 is left. That's saved at once, with no message and no way to undo it.
3. **The caption says "Breaking through!" of a tip that the stiff layer has stopped.**
   - Input: in Free play on Layer cake, press D ten times and slide the needle to 38. A second or two
     later, give three shots.
   - Right: "Spreading.", once the upper tip has stopped inside the layer and only the sill's other end
     is growing. A class reads the caption to learn what beats the gelatin.
   - Seen: the tip stays at 10.1 cm from 3.9 s on. Until 6 s the caption still says "The stress at the
     tip beats even the stiff layer.", beside a gauge with a stress of 47 and a strength of 32, where
     the layer's is 160. Then it's "Pooled.", and nothing has broken through.
4. **In high contrast, the three sliders can't be seen.**
   - Input: open the page with forced colors on, as a Windows contrast theme has them.
   - Right: each slider shows a track and a knob, since they're controls like the buttons, which do show.
   - Seen: there's blank space between "Left paddle" and "at rest", and likewise for the other two. The
     bars of the goal, the gauge and the count are gone too, though their figures stay.
5. **A click on a tab misses if it ends an entry that costs the tick.**
   - Input: in a window 1280 wide, tick "My block" and go to "Design". Type 200 for the syringe, and
     without pressing Enter, click the middle of the tab "Lid".
   - Right: the syringe becomes 200, and Lid opens.
   - Seen: the syringe becomes 200, but the tabs jump 22 pixels under the pointer, and the page stays on
     the designer until a second click. Steer is the same, and so is a tap.

### For the owner to decide

- **A stuck caption advises tools that aren't there.** In Shake, one shot empties the syringe and the
  paddles are locked, yet the caption says "It needs more syrup, a stretch or a jiggle."
- **A run that can't be won may never say so.** Design a layer right across at 16.5, with 60 drops, all
  three tools locked and a goal. Two shots pool for good, but the goal isn't lost, since no glitter has
  missed. The card goes on asking for a spill, and doesn't say that the syringe is empty.
- **Scrolling a phone from a slider moves its paddle.** In Steer at 390 wide, a swipe up that began on
  the left slider scrolled the page and also left that paddle 90% in.
- **A link with one wrong character can open as another design,** as README.md allows. One changed
  character moved a flag from 28 to 29, and the link opened with no warning.
- **A design that's shared under its first title gives the class two tabs called "My block".**
