# Reviews

## 2027-01-09, of 4f81099

I found three small bugs, all in the controls, and none in the count or the rule of growth.

**What I tried.** Over 50,000 runs of the rules, looking for a panic or a crack that never settles:
random designs, a thumb held all over each recipe, and random shots, paddles, jiggles and healing. In
Chromium: odd numbers and words in the designer, dragging with an entry unfinished, mangled links, Back
during "Edit a copy", two windows, full storage, Caps Lock, two fingers, 150 random steps, and widths
from 320 to 1280. All 1200 drops in Layer cake ran at about 60 frames a second. Touch was emulated, and
I tried no other browser.

### Bugs

1. **Clicking Heal lifts a thumb that the arrow keys put down, and the pinned crack escapes.**
   - Input: in Free play on Shelf, take a fresh block and give two shots. Focus the block, and press
     Left five times and Up three times. After 15 s it's "Pinned.", with 60 drops inside. Click Heal.
   - Right: the crack stays pinned, as it does with the key H. The ticket and README.md both say that
     the thumb stays as it is.
   - Seen: the thumb goes, and 15 s later all 60 drops have erupted. Any move of the focus lifts that
     thumb, which looks deliberate, but the rule for Heal makes no exception.
2. **Heal and Relax ignore a tap while another finger is on the block.**
   - Input: on a touch screen, let a shot erupt. Hold one finger on the block, and tap Heal with another.
   - Right: the scar goes and the thumb stays. Heal is to be offered wherever Inject is, and Inject does
     take that second finger.
   - Seen: nothing happens, though Heal isn't dimmed. It works once the first finger lifts, so by touch
     alone there's no healing with the thumb down. Relax is the same.
3. **The designer refuses an allowed place if it's typed with two decimals.**
   - Input: in "My block", add a layer, type 12.50 for its "Up", and press Enter.
   - Right: the layer goes to 12.5, which is a half within 3 to 22. README.md has a change made if it
     keeps the limits.
   - Seen: "Layer 1 up: This isn't valid.", with no reason, and the layer stays where it was. 30.00 for
     a flag and 100.0 for the syringe are refused too.

### For the owner to decide

- **Heal leaves any crack that has syrup,** which is README.md's open question. It comes up in ordinary
  play. On Shelf, four shots with the needle at 24 erupt 119 drops and strand one. Heal leaves it, and
  the caption stays "Stalled." through a minute of jiggling, until the block is stretched as well. In
  Layer cake one shot leaves a sill, so after healing the next shot doesn't meet unbroken gelatin.
- **Nothing in a design can be undone.** Untick the goal's box and tick it again, and 40 flecks between
  24 and 28 have become 15 between 10 and 30. Dragging a layer away and back without letting go loses
  the tab's tick, and Escape doesn't call the drag off. A design that "Edit a copy" replaces is gone
  for good, though the page asks first.
- **A pasted question that's too long is thrown away when the focus leaves it.** Paste 224 characters
  into an empty question, and click "Copy link". The field empties and the link has no question. The
  limit is shown, but so is "The link is copied. It holds the whole design."
- **The endless joining** that README.md describes came up once in 40,000 random runs, under a held
  thumb. An earlier ticket chose to leave it.
