# Reviews

## 2027-01-08, at a16f4ba

### What I tried
- Eight seeds for 111 years each, with decoys, backings, "Hens copy" and claps at random. Nothing panicked, every map added up on both prairies, and just the hens who chose led chicks. At least 38 hens chose in each spring that had no clap.
- On the page: a spring with no mating, keys pressed behind both dialogs, a new prairie begun from the other one, three underdogs in a row, the maps and the Years table in year 105, taps on a crowded decoy, zooming in, and a card in windows from 320 by 480 to 960 by 600.
- I didn't try a touch screen or a real GPU.

I found two bugs, both small, and no breach of the rules in SPEC.md.

### Bugs
1. **The Years table says that the first spring isn't over, when it is.**
   - Input: on the first screen, press C, and again every five seconds until the summer (case 6 of the ticket on claps). Open the field notes, and then "Years".
   - Right answer: anything true, such as a row for year 1 with no favorite, or words saying that no hen has chosen yet. The page says "Year 1 · Summer" and "No hen chose a mate this spring.", and "Maps" has year 1.
   - What it did: it said "The first spring isn't over yet.", and still did in the spring of year 2. Once that spring ended, the table had a row for year 2, and nothing about year 1.
2. **A tap on a decoy can follow a hen who's behind it, and leave the decoy there.**
   - Input: at 960 by 600, press U on the first screen, close Ike's card, and pause 25.25 seconds later (in a test's tab, at four frames a second). Tap the left half of the decoy to Ike's right, at (568, 345), (568, 347) or (570, 347). All three pixels are the decoy's blue.
   - Right answer: "2 of 6 decoys out". README.md says "tap a decoy to pick it up", and that a decoy is painted in front of any hen who would hide it.
   - What it did: it showed "A hen's opinion", and "3 of 6 decoys out". A tap at (572, 347) did pick it up. In that frame, 26 of the 105 blue pixels that I sampled on the three decoys belonged to a hen.

### For the owner to decide
These look deliberate, but could mislead or disappoint a viewer.
- **Should a hen who has chosen forget at a clap?** The ticket says that every hen who's out forgets and starts over. One who has chosen keeps her bars, lines and mate, so a clap at second 31 of the first spring leaves 13 matings as they were. That keeps to SPEC.md's "at most once a season".
- **Should a decoy that changed nothing count as "Help"?** Leave the first prairie alone until second 50, and give Milo three decoys. He wins 20, as he does without them, and the year is written up as helped by decoys.
- **Should a third underdog take the first one's decoys without a word?** Press U three times on the first screen, and Ike has none.
- **Should the last second of a spring count as one of an underdog's two?** Picked at second 61, he had only one whole spring left in 7 of the first prairie's first 29 years.
- **Is there enough prairie on a small phone?** At 320 by 568, "Back an underdog" opens a card which, with the toolbar, hides all but a thin strip of the dancing ground until it's closed.
