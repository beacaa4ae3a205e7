# Reviews

## 2027-01-08, of commit 3ffd1fb

I played the page in test tabs, and the built site in headless Chromium. I tried the hints as they're written, keys held together and with modifiers, double clicks, a drag that ends on a button, two mouse buttons, a lost GPU, a hidden tab, a low frame rate, and about 25 window sizes. I had no real phone, GPU or keyboard. Held keys were sent as a keyboard sends them: only the last one pressed repeats.

No proved rule failed. Three untouched minutes gave no light. In 400 seconds of partly random play, with 13 hatchings, 16 changes of wish and four dawns, no egg warmed under the wrong sky, hatched early or kept its warmth through a change.

### Bugs, worst first

**1. A held W or S stops working once another key is pressed, so "hold ← and W" may never hatch the egg.**
- *Input:* play to night 2's third egg, or open the page and press R twice. The wish is green on the left and red on the right, and the hint says "hold ← and W". Put W down, then ← a tenth of a second later, and hold both.
- *Right answer:* the egg hatches, whichever key lands first. README.md says that the arrows work alongside S and W, and that an arrow doesn't end a squeeze or a wave.
- *What it did:* the waves stopped and the right half went dark. After 90 seconds the egg was cold. With ← down first, it hatched in 15.
- *The same with L and R:* hold S until the first egg hatches, and press L and R without lifting it. The wish is green on both sides, and changing it mustn't disturb the field. But the squeeze ended, and 40 seconds later the sky was dark and the egg cold. With clicks on the two buttons instead, it hatched in 12.

**2. In a wide window, "Hold a short drag on the far left" leaves the sky dark.**
- *Input:* at 780×360, hatch night 1's first two eggs with S and W. Then do as the third's hint says: put a finger down at (30, 180), slide it 40 pixels to the right, and hold it.
- *Right answer:* the left half turns green and the egg hatches. The hint is there to say how to make that sky, and this is the last wish before a first dawn.
- *What it did:* after 60 seconds both halves were dark and the egg was cold. So too with a 60-pixel drag from (20, 180), and at 1920×950 with a 100-pixel drag from (50, 475). At 780×360, the 40-pixel drag from (78, 180) hatched it in 19 seconds, so going farther left, as the hint urges, is what fails.

**3. In a short window, such as a phone's with the browser's bars showing, buttons cover the hint and words cover the forest.**
- *Input:* open the page at 780×280 or 802×293. Or open it at 375×553, and press Forest and Squeeze.
- *Right answer:* no words or buttons cover each other, a dinosaur or an egg, as the tickets ask. These sizes aren't among the ten that are tested.
- *What it did:* at 780×280, Squeeze and Shake lie over both lines of the hint, which can't be read. At 780 wide, they overlap the card at any height below 318. At 375×553, "9 of 9 dinosaurs awake" lies across a runner, and the ledger's shade all but hides the three eggs.

**4. A double click on Another night spoils the new night's darkness.**
- *Input:* at 1200×750, reach the dawn and double-click Another night.
- *Right answer:* night 2 begins as the page opens, with no light counted and the invitation showing. The viewer aimed only at a button.
- *What it did:* the second click shook the field. Ten seconds later there were 232 red flashes, which start the night's clock, and the invitation had gone.

### For the owner to decide

- **Should red beside dark be offered in an upright window?** README.md admits that it's hard on a phone. At 390×780, after L, L and R, a still finger 20 pixels from the left edge hadn't hatched the egg in 90 seconds. A tablet is no better: in the world alone, with the reach of 768×1024, it took 74 seconds from 8 pixels in, and hadn't hatched in 90 from 31 or more. The hint doesn't say to turn the screen.
- **May a press skip dark?** The ticket has each half go round dark, red, green. Beside a dark half it goes only between red and green: L, R, R and R end on dark and red, where the ticket's order gives dark and green. This is deliberate, and keeps an egg from hatching with no flash. It needs your yes or no.
- **Should the seconds be real ones on a slow device?** Below about ten frames a second, the whole world slows down. At five, 20 seconds of S gave only 10 of warmth, where the egg usually hatches in 14. "Dawn came after" counts the same slow seconds, and leaves out any time that the tab was hidden.

## 2027-01-08, second review, of commit 39eeae5

I played the built site in headless Chromium, with a mouse, touches and keys, and looked where the review above didn't. I tried the tooltips, the finger's hints with drags of several lengths and in the Forest view, two fingers, other keyboard layouts, large type, nearly square windows, the focus after a dialog or a night, and a browser with no WebGPU. Most runs had their frames stepped by hand, and drawn only for pictures. I had no real phone, GPU or keyboard.

No proved rule failed, and nothing panicked. Each of the six wishes that keys can make hatched within 22 seconds, even straight after 40 seconds of S, of W, or of both with the arrows. A night of 62 minutes and nearly four million flashes ended with "Dawn came after 62:51." The code hasn't changed since the review above, so its bugs stand.

### Bugs, worst first

**1. On an upright phone, "Drag the left and tap the right in turn" fails if the drag is firm.**
- *Input:* at 390×780, press R twice, for night 2's third wish: green on the left and red on the right. Drag from (20, 390) to (180, 390) and hold it, for two seconds in all. Tap (370, 390) twice. Repeat every three seconds.
- *Right answer:* the egg hatches within 30 seconds. Case 7 of the ticket on wishes asks that of "a firm two-second drag on the left and two taps on the right". This hint doesn't ask for a short drag, and README.md asks for one only where a half is dark.
- *What it did:* after 90 seconds both halves were green and the egg was cold. From (60, 390), with taps at (330, 390), a drag of 160 pixels did the same, and one of 120, which is about as long as an arrow's, took 60 seconds. Drags of 50 or 80 took 18. In the Forest view it's the other way round: 160 took 18 seconds, and 50 left both halves red and the egg cold after 90.

**2. A short drag is taken for a still finger, and paints red where the hint promises green.**
- *Input:* at 1920×950, press R, for night 1's third wish, and click Forest. The hint says "Hold a short drag on the far left". Drag the mouse from (100, 475) to (150, 475), and hold it.
- *Right answer:* the left half turns green and the egg hatches. README.md says that a press sends waves only if it stays put, and 50 pixels with a mouse is no tremble.
- *What it did:* it sent waves. After 90 seconds there were 9,650 red flashes and no green one, and the egg was cold. So too with 35 pixels at 1200×750 in the Forest view. In the opening view, 30 pixels at 1920×950 and 40 at 2560×1300 gave only red. Unlike bug 2 above, it's the drag's length that matters: 60 pixels from the same place hatched the egg in 24 seconds.

**3. A tooltip covers the next button, and swallows the click on it.**
- *Input:* at 1200×750, rest the mouse on Squeeze until its tooltip shows. Move straight down to the middle of Gusts, at (1048, 666), and click.
- *Right answer:* the gusts come on. No words may cover a button, and this is one of the tickets' own four windows.
- *What it did:* the tooltip hid the word "Gusts" and part of "Forest", and was still there five seconds after the mouse had moved. The click did nothing, and only a second one worked. The same happens from Shake to Forest and from Forest to How it works, and at 1024×768 and 1278×700. At 1366×768, where the buttons are in one row, the clicks work.

**4. In a nearly square window, the buttons cover an egg and a runner.**
- *Input:* at 720×740, which is half of a laptop's screen, press F and S.
- *Right answer:* no button covers a dinosaur or an egg in the Forest view. This window isn't a short one, as those of bug 3 above are.
- *What it did:* Squeeze covered the edge of the third egg, Shake covered the right runner's legs, and the ledger's shade dimmed the eggs and the left runner.

Bug 4 above also has a twin. Open the explanation in an untouched night, and double-click Close: the second click shakes the field, for 438 red flashes.

### For the owner to decide

- **Should red beside dark work in the Forest view?** README.md warns only of upright phones. The last ticket's case 4 hatches in 16 seconds, but with Forest on, both halves went red and it hadn't hatched in 90. Even 5 pixels from the edge, it took 30. The hint doesn't say to zoom out.
- **Should a click on the card shake the field?** Only its row of buttons stops a click. One on the wish's words, or on "Right now", which is boxed like a button, gave over 200 red flashes, ended the invitation and started the night's clock.
- **Should the buttons work while a finger holds the field?** With one thumb holding a drag, as the hints ask, the other's taps on Gusts, Shake and the wish's left button did nothing. Chromium makes no click for a second finger.
- **Should the letter keys work on a keyboard that isn't Latin?** With a Russian layout, the keys in the places of S and L did nothing. Caps Lock is fine.
- **Should the page fit large type?** With the browser's default size at 24 pixels, at 390×780, the invitation lies over the hint and both judged halves, and the card hides the sky and half of the forest. At 20 pixels, at 780×360, the buttons overlap the card.
