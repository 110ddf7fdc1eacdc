# Reviews

## 2027-01-08, at 8dda9ec

I drove the built page in Chromium, with real clicks and keys, at a laptop's size and a phone's. I
tried the wary ticket's cases, Teddy's wary hints in all six, a peek at a glance, damaged links, odd
and long names, full storage, visiting with Back and reloads, and two tabs that edit one draft, keep
one house, or delete it during a ride. Two tabs also made 9,000 random moves between them, with no
panic. I found nothing wrong in how a ride is judged. I didn't listen to the sound.

### Bugs, worst first

**1. A visitor's tune is lost without warning if they switch Free play on in a second house.**

- Input: take Send as a puzzle links to two built houses, such as the two in bug 2. In one tab of a
  browser that has kept neither, open the first, and work on its tune (I asked Teddy twice). Switch
  Free play on. Open the second link, and switch Free play on there. Press the browser's Back, which
  returns to the first house, and switch Free play off.
- Right answer: the puzzle tune as you left it, `zzzgzzzggzzgzgzz-oxoooooo-ooo-oooo-ooooo`. README
  says of a link's tune that "a reload keeps" your changes, "and Back returns to them". They do come
  back if Free play isn't touched in the second house.
- What it did: every loop is silent and at its shortest, and Undo is disabled. If you leave the first
  house by Back to mine, the page even says "Your browser's Back button returns to it", and the
  puzzle tune is lost all the same.
- It's also lost with just one house: work on the puzzle, switch Free play on, and press Keep it for
  the same link in another tab. Then, in the first tab, press Keep it and switch Free play off.

**2. Wary grown-up won't switch on in an ordinary built house that can be solved that way, even with
a solution on the map.**

- Input: go to The Houseboat, press Build a house, and under Lines set your own line's Shortest to
  16. Make the tune `zzzgzzzggzzgzgzz-oxoooooo-xxo-xxox-xxooxoo`, open the house, and press Wary
  grown-up. Then make the tune `gzzgzzzzzzgzzzzz-ooooxo-ooo-xoox-xxxoo`, and press it again.
- Right answer: it switches on, with a limit of 10. The ticket gives the switch to every puzzle, and
  rule 3 is no reason to refuse it here, since the second tune reaches Bed at that limit. To see so,
  press Build a house and open that draft unchanged: the switch works in the copy, and a wary ride
  reaches Bed.
- What it did: both times it stayed off, with "Teddy can't find a tune that gets past a wary grown-up
  here". A built house never changes, so nobody who is sent this one can ever use the switch.
- README calls this rare. But of 854 random tunes that would open that draft, Teddy's search fails
  from 251. With a limit of 11 or 12, it also fails from 13 to 27% of such tunes when your line is
  fixed at 15 there, or at 15 or 16 in The Grand Hotel.

**3. On a phone, a wide title pushes the ending's button out of its dialog.** This is only a blemish.

- Input: in a window 360 wide, have a first built house whose title is 16 emoji (I used 👨‍👩‍👧‍👦), and
  ride to Bed in The Grand Hotel.
- Right answer: the "On to …" button fits, since that's an allowed title.
- What it did: the button is cut off on both sides, "On" can't be seen, and the dialog scrolls
  sideways. Sixteen Ws just fit.

### For the owner to decide

- **A house that no wary tune can solve has a switch that never goes on.** This is README's open
  question. I saw it with bells on Home's first ten steps. Whoever builds such a house isn't told as
  they open or send it.
- **Back to mine takes a visitor to the house that any tab last entered.** I was in Flat 3C, picked
  the Cousins' in another tab, and opened a built house's link in the first. Back to mine went to the
  Cousins'. README says "where they last were".
- **Two tabs that save at the same instant lose one edit,** as README says, even in different houses.
  It happened in 6 tries of 6 at the same millisecond, and in none of 3 at 100 ms apart, so a person
  is unlikely to meet it.
