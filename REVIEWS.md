# Reviews

## 2027-01-08, at a16f4ba

### What I tried
- Eight seeds for 111 years each, with decoys, backings, "Hens copy" and claps at random. Nothing panicked, every map added up on both prairies, and just the hens who chose led chicks. At least 38 hens chose in each spring that had no clap.
- On the page: a spring with no mating, keys pressed behind both dialogs, a new prairie begun from the other one, three underdogs in a row, the maps and the Years table in year 105, taps on a crowded decoy, zooming in, and a card in windows from 320 by 480 to 960 by 600.
- I didn't try a touch screen or a real GPU.

I found two bugs, both small, and no breach of the rules in SPEC.md.

### Bugs
1. **The Years table says that the first spring isn't over, when it is.**
   - Input: on the first screen, press C, and again every five seconds until the summer (case 6 of the ticket on claps). Open the field notes, and then "Years".
   - Right answer: anything true, such as a row for year 1 with no favorite, or words saying that no hen has chosen yet. The page says "Year 1 · Summer" and "No hen chose a mate this spring.", and "Maps" has year 1.
   - What it did: it said "The first spring isn't over yet.", and still did in the spring of year 2. Once that spring ended, the table had a row for year 2, and nothing about year 1.
2. **A tap on a decoy can follow a hen who's behind it, and leave the decoy there.**
   - Input: at 960 by 600, press U on the first screen, close Ike's card, and pause 25.25 seconds later (in a test's tab, at four frames a second). Tap the left half of the decoy to Ike's right, at (568, 345), (568, 347) or (570, 347). All three pixels are the decoy's blue.
   - Right answer: "2 of 6 decoys out". README.md says "tap a decoy to pick it up", and that a decoy is painted in front of any hen who would hide it.
   - What it did: it showed "A hen's opinion", and "3 of 6 decoys out". A tap at (572, 347) did pick it up. In that frame, 26 of the 105 blue pixels that I sampled on the three decoys belonged to a hen.

### For the owner to decide
These look deliberate, but could mislead or disappoint a viewer.
- **Should a hen who has chosen forget at a clap?** The ticket says that every hen who's out forgets and starts over. One who has chosen keeps her bars, lines and mate, so a clap at second 31 of the first spring leaves 13 matings as they were. That keeps to SPEC.md's "at most once a season".
- **Should a decoy that changed nothing count as "Help"?** Leave the first prairie alone until second 50, and give Milo three decoys. He wins 20, as he does without them, and the year is written up as helped by decoys.
- **Should a third underdog take the first one's decoys without a word?** Press U three times on the first screen, and Ike has none.
- **Should the last second of a spring count as one of an underdog's two?** Picked at second 61, he had only one whole spring left in 7 of the first prairie's first 29 years.
- **Is there enough prairie on a small phone?** At 320 by 568, "Back an underdog" opens a card which, with the toolbar, hides all but a thin strip of the dancing ground until it's closed.

## 2027-01-08, a second look, at fd1656f

### What I tried
- The built site in Chromium, with its own mouse, key and touch events: pinches, two-finger and canceled taps, a drag that ends on the toolbar, shortcuts after each way of losing the focus, and Escape on both dialogs.
- Twelve sizes of window, with and without a touch screen, and turning a phone. No panel covered another.
- Decoys put down by hand around each dancer of the first screen, zooming in on a tradition, following a hen into her second year, sorting both tables, and the ends of the maps' slider.
- The founding of 79 grounds on 24 seeds, some with claps, backings or "Hens copy" at 5%. Each ground had at least as many matings that spring as its founder won.
- The touch screen was emulated, and the GPU was a software one.

I found three more bugs, and no breach of the rules in SPEC.md. The two above are still open.

### Bugs
1. **Decoys put right beside a dancer can all count for his rivals.**
   - Input: at 960 by 600, pause on the first screen, before any time has passed. Ike is at (541, 330). Tap the grass to his right, to his left and above him, at (559, 330), (522, 330) and (541, 312). Tap Ike, and then go on to the summer.
   - Right answer: "0 hens, 3 decoys" on his card. The hint says "Tap the grass beside a dancer to put down a decoy hen", and the picture shows all three touching him, and none touching another male. No rings can be seen yet.
   - What it did: his company was "0 hens". Harlan had two of the decoys, and Dell had one. Ike won nothing, and the headline was "Harlan, a good dancer, won 31 of this spring's 40 matings. Without decoys, he won 0 and Milo won 20." Of 94 such taps around that screen's dancers, 11 counted for another male, and 7 for no male.
2. **On a small phone with a touch screen, the toolbar lies over the front of the dancing ground, and a drag can't bring it out.**
   - Input: open the page at 360 by 640 with a touch screen (in a test, `tab.add_touch_screen()`), and pause before any time has passed. Drag the prairie upward. Then tap Cyrus, who shows dimly at (100, 471).
   - Right answer: the dancers can be seen and tapped, at least after a drag, and Cyrus's card opens. 360 by 640 is one of README.md's nine windows.
   - What it did: the toolbar had four rows and was 201 pixels tall, against 117 with a mouse. Of the 15 dancers in the window, five were under it and six more behind the hint, with the top two fifths of the window given to sky. The drag moved nothing. The tap pressed "Back an underdog", whose card left a strip of prairie 24 pixels tall. The toolbar is as tall at 375 by 667, and at 390 by 800 it's 153 pixels, against 81.
3. **A tradition's label vanishes when the viewer zooms in on its ground.**
   - Input: at 960 by 600, press U on the first screen, close Ike's card, and pause at second 34 of year 4. Scroll in by four notches of 100 at (532, 350), where the label's line ends.
   - Right answer: "Ike's Ground" is still shown. README.md leaves a label out only "while the window has no such place for it". The ground is in the middle of the window, and there's empty grass larger than the label around (680, 480).
   - What it did: the label rose to the top edge in three notches. At the fourth, it and its line were gone, and they stayed so at each closer zoom.

### For the owner to decide
- **Should turning a phone keep the dancers in view?** Open the page at 390 by 800 with a touch screen, press "Back an underdog", and turn it to 800 by 390. Half the window is sky, and Ike, his decoys and most of the dancers are under the toolbar. A page that's opened sideways shows him.
- **Should a hidden hen's card say "Looking around"?** Follow the hen at (645, 197) on the first screen, at 960 by 600. For about the first 13 seconds of year 2, it says that, while her circle is on empty grass and a clap does nothing to her. At other times, a hidden hen's card says "Hidden in the grass".
- **Should all of a famous male count as him?** After bug 3's four notches, a tap on Pike's orange air sac, at (320, 218), puts down a decoy and opens no card. Fame makes a male larger, but not the part of him that can be tapped.
