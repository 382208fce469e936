# Reviews

## 2027-01-09, at ac0dd95

Three small bugs were found. None loses a gown, a portrait or a score, or gives a wrong likeness.

### Bugs, worst first

1. **Going to the same link a second time does nothing.**
   - Input: open `#thermal-252-354-750-980`, and choose the Bell. In the same tab, go to that very
     address again. `#caller-12` does the same.
   - Right answer: the friend's gown, or Caller 12, is hung. README.md says that such an address
     opens it, and the page has no button that leads back to a friend's gown that wasn't finished.
   - What it did: the Bell stayed, with no offer and no notice. It takes a reload to open the link.
2. **"Redo from dip" looks disabled after a link is sent or a picture is downloaded.**
   - Input: make a Bell of 252-354 and 432-664, and press "Send as a commission" or "Download
     picture".
   - Right answer: "Redo from dip" looks like the buttons round it, since it's still on offer.
   - What it did: it turned gray (an opacity of 0.6, from 1), and was gray on the next portrait too,
     until a reload. It still works if it's pressed.
3. **A slow redo starts behind "Remove this portrait for good?".**
   - Input: make a Bell of 252-354, 5000-5040 and 5100-5500. Press "Redo from dip", and then "Remove
     from gallery" in the two seconds that it's busy. Don't answer yet.
   - Right answer: the portrait stays on show, and the wind waits, until the question is answered.
     It asks about "this portrait", and the ticket has the player go on from the moment at which the
     last kept dip was let go.
   - What it did: the portrait closed, and left the question over the lake. The redone gown was hung
     behind it, and its wind ran on, from the Lull to the Updraft in five seconds.

### For the owner to decide

README.md names or allows each of these, and each was seen.

- **Should a tap that never reaches the water start a link's clock?** Tap at 30-33, watch for three
  minutes, and dip 10962-11064 and 11460-11700. That's a 99% Bell in 12 seconds of real dipping, but
  it can't be sent and has no "Redo from dip".
- **Should an earlier version's long wait still allow a redo?** This is README.md's open question.
  A Bell of 9942-10044 and 10122-10354, redone with 10950-11184, earns 99% in 21 seconds of dipping.
  Its link is refused, and nothing warned of that beforehand.
- **Is a redo by eye if the maker was watched between its dips?** Make the 79% Bell by eye. Then
  play "Watch it made" with "Marks" on, turn "Marks" off, redo dip 2 and dip 750-980. The caption is
  "99% likeness, in 2 dips, by eye".

### What was tried, and held

The page was built, and driven in Chromium with real keys and clicks.

- Redo: the ticket's Bell and Wave, after a reload, on a phone, with no worker or Wasm, called off
  six times running, against "Next", and with its portrait removed in another tab during the question.
- The question about a half-made gown: Space held through it, Escape, and a link's "Hang it".
- Links: cut short, in capitals, badly escaped, with huge numbers, with 5,400 dips, of the full three
  minutes, and reached by Back.
- "Close" in 19 windows from 455x220 to 2560x1440, with the fitting on and off.
- A gallery of 1,005 portraits with all 999 callers finished, and saving on plain HTTP.
- Outside the browser, 44 random gowns of 6 to 2,969 dips, in every wind. Each replayed, and was redone
  from a random dip, knot for knot. The marks earned three stars in each, and none flew apart.

### What's called proved

In a scratch copy, three slips together left every proof passing: a redo removed its own portrait,
going to a caller left "Marks" on, and a tile showed the best by eye as the overall best. The tests
weren't run on that copy. README.md now says that those parts are only tested.
