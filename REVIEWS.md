# Reviews

## 2027-01-09, at ac0dd95

Three small bugs were found. None loses a gown, a portrait or a score, or gives a wrong likeness.

### Bugs, worst first

1. **Going to the same link a second time does nothing.**
   - Input: open `#thermal-252-354-750-980`, and choose the Bell. In the same tab, go to that very
     address again. `#caller-12` does the same.
   - Right answer: the friend's gown, or Caller 12, is hung. README.md says that such an address
     opens it, and the page has no button that leads back to a friend's gown that wasn't finished.
   - What it did: the Bell stayed, with no offer and no notice. It takes a reload to open the link.
2. **"Redo from dip" looks disabled after a link is sent or a picture is downloaded.**
   - Input: make a Bell of 252-354 and 432-664, and press "Send as a commission" or "Download
     picture".
   - Right answer: "Redo from dip" looks like the buttons round it, since it's still on offer.
   - What it did: it turned gray (an opacity of 0.6, from 1), and was gray on the next portrait too,
     until a reload. It still works if it's pressed.
3. **A slow redo starts behind "Remove this portrait for good?".**
   - Input: make a Bell of 252-354, 5000-5040 and 5100-5500. Press "Redo from dip", and then "Remove
     from gallery" in the two seconds that it's busy. Don't answer yet.
   - Right answer: the portrait stays on show, and the wind waits, until the question is answered.
     It asks about "this portrait", and the ticket has the player go on from the moment at which the
     last kept dip was let go.
   - What it did: the portrait closed, and left the question over the lake. The redone gown was hung
     behind it, and its wind ran on, from the Lull to the Updraft in five seconds.

### For the owner to decide

README.md names or allows each of these, and each was seen.

- **Should a tap that never reaches the water start a link's clock?** Tap at 30-33, watch for three
  minutes, and dip 10962-11064 and 11460-11700. That's a 99% Bell in 12 seconds of real dipping, but
  it can't be sent and has no "Redo from dip".
- **Should an earlier version's long wait still allow a redo?** This is README.md's open question.
  A Bell of 9942-10044 and 10122-10354, redone with 10950-11184, earns 99% in 21 seconds of dipping.
  Its link is refused, and nothing warned of that beforehand.
- **Is a redo by eye if the maker was watched between its dips?** Make the 79% Bell by eye. Then
  play "Watch it made" with "Marks" on, turn "Marks" off, redo dip 2 and dip 750-980. The caption is
  "99% likeness, in 2 dips, by eye".

### What was tried, and held

The page was built, and driven in Chromium with real keys and clicks.

- Redo: the ticket's Bell and Wave, after a reload, on a phone, with no worker or Wasm, called off
  six times running, against "Next", and with its portrait removed in another tab during the question.
- The question about a half-made gown: Space held through it, Escape, and a link's "Hang it".
- Links: cut short, in capitals, badly escaped, with huge numbers, with 5,400 dips, of the full three
  minutes, and reached by Back.
- "Close" in 19 windows from 455x220 to 2560x1440, with the fitting on and off.
- A gallery of 1,005 portraits with all 999 callers finished, and saving on plain HTTP.
- Outside the browser, 44 random gowns of 6 to 2,969 dips, in every wind. Each replayed, and was redone
  from a random dip, knot for knot. The marks earned three stars in each, and none flew apart.

### What's called proved

In a scratch copy, three slips together left every proof passing: a redo removed its own portrait,
going to a caller left "Marks" on, and a tile showed the best by eye as the overall best. The tests
weren't run on that copy. README.md now says that those parts are only tested.

## 2027-01-09, a second review, at 2b8058d

This one looked where the first didn't: storage, touch, the fitting, sound and earlier versions. It
found six bugs, each seen in Chromium. The first three can cost the player a gown. Touch was
emulated, and a full device was made by lowering Chromium's quota for the site.

### Bugs, worst first

1. **On a full device, the portraits whose stars are safe can't be removed, and the reason given is
   false.**
   - Input: make a Bell of 252-354 and 750-980, and a Tulip of 430-525 and 760-995, and reload. Fill
     the device, and finish a first Queen, which can't be saved. To make room, remove the Bell or
     the Tulip. `tab.set_storage_full(true)` shows the same in a test.
   - Right answer: it's removed. README.md keeps only "a portrait that alone holds its stars", and
     these two had theirs saved before the reload.
   - What it did: each was refused with "This portrait stays, since its stars couldn't be saved
     without it." After a reload the Bell could be removed, and its 99% stayed. But that reload lost
     the Queen and her stars.
2. **On a full device, removing portraits makes no room for a new one, and they come back.**
   - Input: make three free gowns, fill the device, and make a fourth, which can't be saved. Remove
     the first three, wait ten seconds, and reload, agreeing to leave the page.
   - Right answer: the three are gone "for good", as the question said, and the fourth is kept in
     the room that they left.
   - What it did: the gallery showed the fourth alone, under "Your changes couldn't be saved on this
     device." After the reload it held the three, and the fourth was lost. With no new portrait
     waiting, the same three could be removed. `tab.set_storage_full(true)` also undoes a removal.
3. **On a phone, a link's offer covers "Hold to dip", and trying to dip can throw the gown away.**
   - Input: at 667x375, dip the Bell once, and go to `#thermal-252-354-750-980` in the same tab. To
     go on with the Bell, touch the button's place at (549, 316) for a second and a half.
   - Right answer: the Bell is dipped. README.md has the controls in sight in every window, and a
     half-made gown taken down only if the player says so.
   - What it did: "Hang it" lay there, so the Bell was lost. The offer hides the whole button at
     667x375, 844x390 and 932x430, and most of it at 375x667 and 360x640. It stays until it's
     dismissed, while the wind runs on. At 844x390, "Link copied" hides the button too, for five
     seconds, which can be into the next gown.
4. **The fitting can be four points out, and then names the wrong third, or none.**
   - Input: make a Queen of 269-329, 430-517, 608-699, 780-847 and 939-1059, and press "Fitting".
   - Right answer: hem 89%, middle 96% and top 96%, and "The hem fits worst." Those are the thirds
     of the gown that was scored. README.md allows a third to be only "a point out".
   - What it did: it gave the hem 93%, and said "It fits well all over" below "92% likeness" and two
     stars. Of 3,000 gowns that were dipped near their marks, 50 had a third that was two to four
     points out, and 31 had the wrong finding.
5. **A finger that's still down when the portrait opens presses the button that comes under it.**
   - Input: at 844x390, touch the middle of "Hold to dip", and lift only once the portrait is shown.
   - Right answer: the portrait stays, as it does when Space, Enter or the mouse is let go.
   - What it did: lifting pressed "Make another", and the portrait closed, though it's still in the
     gallery. At 932x430 it pressed "Download picture". A real phone may treat a long touch
     differently.
6. **A band can set with no chime.**
   - Input: make a Wave of 249-353, 418-534, 756-873 and 930-1052, with the sound on.
   - Right answer: 20 chimes, since README.md has one for each band.
   - What it did: it rang 19. In 43 of the 3,000 gowns, two bands set in the same tick, as here.

### For the owner to decide

- **Should the forecast work in a high-contrast theme?** With forced colors on, it has no line for
  the present, no lit gust and no gold bar, while the advice says "wait for the gold mark".
- **Should "Watch it made" show a mark at which the maker doesn't dip?** In the replay of
  `#thermal-762-864-1260-1490`, "Dip 1" crosses the line at tick 252, the advice turns gold, and
  nothing is dipped until a round later.
- **Should choosing the commission in hand hang a new gown, once its gown is finished?** Finish
  Caller 9, and choose it from "Callers". The finished gown stays, and the advice says "Start over,
  or choose a commission."

### What was tried, and held

- Four earlier versions were built, and each saved a portrait in the same browser. Today's page
  opened, fitted and redid all four to the same likeness, and kept their stars after they were
  removed.
- Storage blocked altogether, the network lost after loading, and Back to a page after another tab
  had earned stars.
- Two fingers on the button, Enter held through a whole gown, Escape through stacked dialogs, a 24px
  font, and a link that the browser wouldn't copy.
- On five phones and a tablet, the lake comes into view after "Take it down" and choosing a caller.
- Sorting the callers by each column. Six callers' replays, in three winds, each ended at 100%.
