# Reviews

## 2027-01-08, after "Fresh pans"

Two small bugs, both in the caption. No grain, leaf, guest or seat was lost in anything I tried, and no proved rule failed. Cases are on `/?seed=7`. The first pan is the one that the tour visits first.

### Bugs, worst first

**1. With two pans in the picture, the caption and the dial can report on the pan that you aren't working in.**
- Input: at 800 by 500, zoom until the picture is 14 meters high, with its middle 6.5 meters east of the first pan's. Both south pans are in full view. Choose Sesame, and draw 13 strokes of 2 meters across the east one.
- Right answer: "seeds left" falls to 0 as you draw, since those are the seeds that you're spending.
- What it did: it said "30,000 seeds left." before, during and after, though that pan's sesame had run out. Once the view was dragged over that pan, it said "0 seeds left."
- The paddle has it too. In the same view, stir the east pan in backward circles through stiff rice for 15 seconds. Its team was out of rhythm for 10.7 of them, and all that while the caption's line was "They heave as one, and the crowd takes up the beat." The dial is the west pan's as well, though README.md says to stir against a team and watch it. I saw the sesame on the page, and the paddle in the visit and its story.

**2. At the refill, the caption says for one frame that the fresh rice is stiffening.**
- Input: at 60 frames a second, press "Fresh pans" at 25 seconds, and read the caption on each frame.
- Right answer: "Fresh pans are coming…" and then "The rice is loose…", since a batch starts with loose rice.
- What it did: between the two came one frame of "The rice stiffens. Every push drags on the other paddles." The story does the same at the refill that comes by itself, at 160 seconds. It's only a flicker, but the line is a live status, so a screen reader may be given it. I didn't try one.

### For the owner to decide

- **Enter can press "Fresh pans" again while the caption says that it opens a leaf.** Click "Fresh pans" with the mouse, and just watch the next batch. During its sharing the caption says "Enter opens the one nearest the middle". The button still has the focus, so Enter opened nothing, and hurried that meal away. That's how buttons work, but the caption doesn't say that the picture needs the focus.
- **A slow second press cuts the new batch at once.** A press at 152 seconds refills the pans at 153.03. Another at 153.3 cuts that raw rice, and the wait is then about 8 seconds. The ticket allows it.
- **In a hurried meal, your own close-up lasts under 4 seconds.** It was open for 3.6 from the seat south of the first pan. At 360 by 360 it covers the caption that says why.
- **The tour can be late for fresh pans.** Scribble through the cut, let go at 102 seconds and press "Fresh pans" at 103. The tour stays close over the first pan until 116, which is 5 seconds into the new batch. That's the 14 seconds that it waits after a hand.
- **The caption says that the ring "marks your portion", but seasoning its middle can miss.** A piece is about 10 to 13 centimeters across. With the cooks left alone, 6 of the fifth pan's 537 guests had their piece's middle over 7 centimeters from the ring's. After hard whisking 26 did, and the worst was 12.7. README.md allows about 15.
- **In a wide, low window, the buttons hide most of the south wall in "Whole yard".** Of its middle 45 meters, about 4 are clear of them at 1153 by 480, 8 at 1153 by 720, and 16 at 1366 by 625. No pan is covered. README.md keeps the walls clear only in small windows.

### What else I tried, and found right

- "Fresh pans" on a pan just filled, at 4 to 144 frames a second on three seeds: the refill took 7.4 to 9.0 seconds. Twelve in a row from a corner seat kept the crowd, the seat and the offerings.
- A lost GPU while the pans were being cut and with a close-up open, and "Another night" during the cutting.
- Seeds that are empty, negative, fractional, huge or not numbers, each with a seat and fresh pans.
- 22 windows from 360 by 360 up, seated, with the cooking's caption and the meal's: every button fits, and no pan is covered in the whole yard's view.
- A leaf with 21,593 black sesame seeds: it has its 110 grains of rice, and its close-up fits 360 by 360.
- 3,000 teams, each refilled at five points in the cooking: none was in rhythm before 20 seconds, and all were by 52 and at the cut.

The page ran on a software GPU. I didn't try a real GPU, a real phone or the sound.
