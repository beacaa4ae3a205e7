# Reviews

## 2027-01-08, of commit 3ffd1fb

I played the page in test tabs, and the built site in headless Chromium. I tried the hints as they're written, keys held together and with modifiers, double clicks, a drag that ends on a button, two mouse buttons, a lost GPU, a hidden tab, a low frame rate, and about 25 window sizes. I had no real phone, GPU or keyboard. Held keys were sent as a keyboard sends them: only the last one pressed repeats.

No proved rule failed. Three untouched minutes gave no light. In 400 seconds of partly random play, with 13 hatchings, 16 changes of wish and four dawns, no egg warmed under the wrong sky, hatched early or kept its warmth through a change.

### Bugs, worst first

**1. A held W or S stops working once another key is pressed, so "hold ← and W" may never hatch the egg.**
- *Input:* play to night 2's third egg, or open the page and press R twice. The wish is green on the left and red on the right, and the hint says "hold ← and W". Put W down, then ← a tenth of a second later, and hold both.
- *Right answer:* the egg hatches, whichever key lands first. README.md says that the arrows work alongside S and W, and that an arrow doesn't end a squeeze or a wave.
- *What it did:* the waves stopped and the right half went dark. After 90 seconds the egg was cold. With ← down first, it hatched in 15.
- *The same with L and R:* hold S until the first egg hatches, and press L and R without lifting it. The wish is green on both sides, and changing it mustn't disturb the field. But the squeeze ended, and 40 seconds later the sky was dark and the egg cold. With clicks on the two buttons instead, it hatched in 12.

**2. In a wide window, "Hold a short drag on the far left" leaves the sky dark.**
- *Input:* at 780×360, hatch night 1's first two eggs with S and W. Then do as the third's hint says: put a finger down at (30, 180), slide it 40 pixels to the right, and hold it.
- *Right answer:* the left half turns green and the egg hatches. The hint is there to say how to make that sky, and this is the last wish before a first dawn.
- *What it did:* after 60 seconds both halves were dark and the egg was cold. So too with a 60-pixel drag from (20, 180), and at 1920×950 with a 100-pixel drag from (50, 475). At 780×360, the 40-pixel drag from (78, 180) hatched it in 19 seconds, so going farther left, as the hint urges, is what fails.

**3. In a short window, such as a phone's with the browser's bars showing, buttons cover the hint and words cover the forest.**
- *Input:* open the page at 780×280 or 802×293. Or open it at 375×553, and press Forest and Squeeze.
- *Right answer:* no words or buttons cover each other, a dinosaur or an egg, as the tickets ask. These sizes aren't among the ten that are tested.
- *What it did:* at 780×280, Squeeze and Shake lie over both lines of the hint, which can't be read. At 780 wide, they overlap the card at any height below 318. At 375×553, "9 of 9 dinosaurs awake" lies across a runner, and the ledger's shade all but hides the three eggs.

**4. A double click on Another night spoils the new night's darkness.**
- *Input:* at 1200×750, reach the dawn and double-click Another night.
- *Right answer:* night 2 begins as the page opens, with no light counted and the invitation showing. The viewer aimed only at a button.
- *What it did:* the second click shook the field. Ten seconds later there were 232 red flashes, which start the night's clock, and the invitation had gone.

### For the owner to decide

- **Should red beside dark be offered in an upright window?** README.md admits that it's hard on a phone. At 390×780, after L, L and R, a still finger 20 pixels from the left edge hadn't hatched the egg in 90 seconds. A tablet is no better: in the world alone, with the reach of 768×1024, it took 74 seconds from 8 pixels in, and hadn't hatched in 90 from 31 or more. The hint doesn't say to turn the screen.
- **May a press skip dark?** The ticket has each half go round dark, red, green. Beside a dark half it goes only between red and green: L, R, R and R end on dark and red, where the ticket's order gives dark and green. This is deliberate, and keeps an egg from hatching with no flash. It needs your yes or no.
- **Should the seconds be real ones on a slow device?** Below about ten frames a second, the whole world slows down. At five, 20 seconds of S gave only 10 of warmth, where the egg usually hatches in 14. "Dawn came after" counts the same slow seconds, and leaves out any time that the tab was hidden.
