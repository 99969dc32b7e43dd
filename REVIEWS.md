# Reviews

## 2027-01-08, after "Fresh pans"

Two small bugs, both in the caption. No grain, leaf, guest or seat was lost in anything I tried, and no proved rule failed. Cases are on `/?seed=7`. The first pan is the one that the tour visits first.

### Bugs, worst first

**1. With two pans in the picture, the caption and the dial can report on the pan that you aren't working in.**
- Input: at 800 by 500, zoom until the picture is 14 meters high, with its middle 6.5 meters east of the first pan's. Both south pans are in full view. Choose Sesame, and draw 13 strokes of 2 meters across the east one.
- Right answer: "seeds left" falls to 0 as you draw, since those are the seeds that you're spending.
- What it did: it said "30,000 seeds left." before, during and after, though that pan's sesame had run out. Once the view was dragged over that pan, it said "0 seeds left."
- The paddle has it too. In the same view, stir the east pan in backward circles through stiff rice for 15 seconds. Its team was out of rhythm for 10.7 of them, and all that while the caption's line was "They heave as one, and the crowd takes up the beat." The dial is the west pan's as well, though README.md says to stir against a team and watch it. I saw the sesame on the page, and the paddle in the visit and its story.

**2. At the refill, the caption says for one frame that the fresh rice is stiffening.**
- Input: at 60 frames a second, press "Fresh pans" at 25 seconds, and read the caption on each frame.
- Right answer: "Fresh pans are coming…" and then "The rice is loose…", since a batch starts with loose rice.
- What it did: between the two came one frame of "The rice stiffens. Every push drags on the other paddles." The story does the same at the refill that comes by itself, at 160 seconds. It's only a flicker, but the line is a live status, so a screen reader may be given it. I didn't try one.

### For the owner to decide

- **Enter can press "Fresh pans" again while the caption says that it opens a leaf.** Click "Fresh pans" with the mouse, and just watch the next batch. During its sharing the caption says "Enter opens the one nearest the middle". The button still has the focus, so Enter opened nothing, and hurried that meal away. That's how buttons work, but the caption doesn't say that the picture needs the focus.
- **A slow second press cuts the new batch at once.** A press at 152 seconds refills the pans at 153.03. Another at 153.3 cuts that raw rice, and the wait is then about 8 seconds. The ticket allows it.
- **In a hurried meal, your own close-up lasts under 4 seconds.** It was open for 3.6 from the seat south of the first pan. At 360 by 360 it covers the caption that says why.
- **The tour can be late for fresh pans.** Scribble through the cut, let go at 102 seconds and press "Fresh pans" at 103. The tour stays close over the first pan until 116, which is 5 seconds into the new batch. That's the 14 seconds that it waits after a hand.
- **The caption says that the ring "marks your portion", but seasoning its middle can miss.** A piece is about 10 to 13 centimeters across. With the cooks left alone, 6 of the fifth pan's 537 guests had their piece's middle over 7 centimeters from the ring's. After hard whisking 26 did, and the worst was 12.7. README.md allows about 15.
- **In a wide, low window, the buttons hide most of the south wall in "Whole yard".** Of its middle 45 meters, about 4 are clear of them at 1153 by 480, 8 at 1153 by 720, and 16 at 1366 by 625. No pan is covered. README.md keeps the walls clear only in small windows.

### What else I tried, and found right

- "Fresh pans" on a pan just filled, at 4 to 144 frames a second on three seeds: the refill took 7.4 to 9.0 seconds. Twelve in a row from a corner seat kept the crowd, the seat and the offerings.
- A lost GPU while the pans were being cut and with a close-up open, and "Another night" during the cutting.
- Seeds that are empty, negative, fractional, huge or not numbers, each with a seat and fresh pans.
- 22 windows from 360 by 360 up, seated, with the cooking's caption and the meal's: every button fits, and no pan is covered in the whole yard's view.
- A leaf with 21,593 black sesame seeds: it has its 110 grains of rice, and its close-up fits 360 by 360.
- 3,000 teams, each refilled at five points in the cooking: none was in rhythm before 20 seconds, and all were by 52 and at the cut.

The page ran on a software GPU. I didn't try a real GPU, a real phone or the sound.

## 2027-01-08, a second look

I looked where the review above didn't: the tour's close shots, later batches, a real browser's mouse and touch events, and memory. There are two small bugs, both in how the tour shows the offering. No grain, leaf, guest or seat was lost, and no proved rule failed. Cases are on `/?seed=7`, and the second pan is the one that "Next pan" goes to from the first.

### Bugs, worst first

**1. On a phone that's held sideways, the tour can put the offering under the caption, so a seated visitor misses it.**
- Input: at 640 by 360, take a seat with the middle of the picture 1 meter west and 17 south of the spire, which is in the first pan's back rows. Leave the tour on, and watch from 104 to 111 seconds.
- Right answer: you see the offering laid on its altar. The seat's ticket asks for that, and README.md says that for the back rows the picture holds both the offering and your leaf.
- What it did: the head cook, the offering and the altar were behind the dark caption, under the words "The first portion is carried to the pagoda". They were still there when the tour left to follow my leaf.
- I saw that on the page. In the visit, with the caption's measured size, the offering was never clear of it on its altar for 2 of 10 seats at 640 by 360, and for 3 at 360 by 360. The seat above had 0.7 seconds of it at 800 by 390. At 360 by 640 and 1280 by 800, all ten had about 3 or more.
- Your own leaf can be hidden too. From 24 meters west and 15 north of the spire, at 640 by 360, it was under the caption for 2.5 of its 6.5 seconds on the way.

**2. The caption says that the rest is being shared while the tour is still following the offering to the pagoda.**
- Input: at 960 by 600, take a seat 4.5 meters south of the second pan's middle. Leave the tour on, and read the caption from 107 to 112 seconds.
- Right answer: "The first portion is carried to the pagoda." until it's laid down, at 111.4. That's what the picture shows, and the offering comes first.
- What it did: from 107.5 it said "The rest goes from hand to hand, the farthest first." The picture was a close shot of the head cook halfway up her aisle with the offering, and no other leaf had left her pan.
- It needs no seat, and no second pan in the picture, as the first review's bug did. Left alone, the line is 3.9 seconds early in the fourth, fifth and sixth batches, and 1.7 in the seventh. I saw the seated case on the page, and those in the visit and its story.

### For the owner to decide

- **The ring can be under the caption just when you should season it.** README.md says to do that in the last seconds. In the tour's shot of the pan then, I work out that the ring's middle is covered for about a fifth of the first pan's seats at 640 by 360, a tenth at 800 by 390 and a third at 360 by 360. It isn't for any at 360 by 640.
- **A pinch that starts in a pan drops sesame.** With Sesame chosen, the first finger left 8 seeds, which stay in the marbling. Close up, the pan fills most of the picture.
- **If the browser never reports that the mouse's button came up, the hand stays in the pan.** Four moves with no button down then spent 9,084 seeds. I left the event out on purpose, so I don't count it as a bug. A context menu that opens during a press, as at Control-click on a Mac, may do the same, but I couldn't try one.
- **`/index.html` says "There's nothing at this address."** The built site only works at `/`.

### What else I tried, and found right

- The tour through seven batches, left alone at 1280 by 800: it visits all seven pans. Each time the offering is seen on its altar for 3 seconds or more, and guests' leaves up close for 13 or more.
- 60 crowds: with a steady beat every guest claps, and no guest passes a leaf as far as 2 meters. The same goes for a visitor seated from each of 135 places all over the yard.
- A mouse that's let go over a button or outside the window, a canceled touch and a long press. A phone at three pixels to the point, turned, and a window shrunk to 1 by 1 and back.
- Six hurried batches and twelve new nights in the built site, with the sound on: no errors, and neither the page's memory nor the GPU's grew. "Take a seat" from the whole yard takes about 0.2 seconds, and so does each cut.
- The browser's text at 20 and 24 pixels, in seven windows: every button fits, and a close-up that doesn't fit scrolls.
- Addresses with another parameter, a fragment, two seeds or leading zeros: the page opens.

The page ran in Chromium on a software GPU, and the touches were emulated. I saw that sounds were started, but didn't hear them.
