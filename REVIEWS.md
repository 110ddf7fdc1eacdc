# Reviews

## 2027-01-08, at 8dda9ec

I drove the built page in Chromium, with real clicks and keys, at a laptop's size and a phone's. I
tried the wary ticket's cases, Teddy's wary hints in all six, a peek at a glance, damaged links, odd
and long names, full storage, visiting with Back and reloads, and two tabs that edit one draft, keep
one house, or delete it during a ride. Two tabs also made 9,000 random moves between them, with no
panic. I found nothing wrong in how a ride is judged. I didn't listen to the sound.

### Bugs, worst first

**1. A visitor's tune is lost without warning if they switch Free play on in a second house.**

- Input: take Send as a puzzle links to two built houses, such as the two in bug 2. In one tab of a
  browser that has kept neither, open the first, and work on its tune (I asked Teddy twice). Switch
  Free play on. Open the second link, and switch Free play on there. Press the browser's Back, which
  returns to the first house, and switch Free play off.
- Right answer: the puzzle tune as you left it, `zzzgzzzggzzgzgzz-oxoooooo-ooo-oooo-ooooo`. README
  says of a link's tune that "a reload keeps" your changes, "and Back returns to them". They do come
  back if Free play isn't touched in the second house.
- What it did: every loop is silent and at its shortest, and Undo is disabled. If you leave the first
  house by Back to mine, the page even says "Your browser's Back button returns to it", and the
  puzzle tune is lost all the same.
- It's also lost with just one house: work on the puzzle, switch Free play on, and press Keep it for
  the same link in another tab. Then, in the first tab, press Keep it and switch Free play off.

**2. Wary grown-up won't switch on in an ordinary built house that can be solved that way, even with
a solution on the map.**

- Input: go to The Houseboat, press Build a house, and under Lines set your own line's Shortest to
  16. Make the tune `zzzgzzzggzzgzgzz-oxoooooo-xxo-xxox-xxooxoo`, open the house, and press Wary
  grown-up. Then make the tune `gzzgzzzzzzgzzzzz-ooooxo-ooo-xoox-xxxoo`, and press it again.
- Right answer: it switches on, with a limit of 10. The ticket gives the switch to every puzzle, and
  rule 3 is no reason to refuse it here, since the second tune reaches Bed at that limit. To see so,
  press Build a house and open that draft unchanged: the switch works in the copy, and a wary ride
  reaches Bed.
- What it did: both times it stayed off, with "Teddy can't find a tune that gets past a wary grown-up
  here". A built house never changes, so nobody who is sent this one can ever use the switch.
- README calls this rare. But of 854 random tunes that would open that draft, Teddy's search fails
  from 251. With a limit of 11 or 12, it also fails from 13 to 27% of such tunes when your line is
  fixed at 15 there, or at 15 or 16 in The Grand Hotel.

**3. On a phone, a wide title pushes the ending's button out of its dialog.** This is only a blemish.

- Input: in a window 360 wide, have a first built house whose title is 16 emoji (I used 👨‍👩‍👧‍👦), and
  ride to Bed in The Grand Hotel.
- Right answer: the "On to …" button fits, since that's an allowed title.
- What it did: the button is cut off on both sides, "On" can't be seen, and the dialog scrolls
  sideways. Sixteen Ws just fit.

### For the owner to decide

- **A house that no wary tune can solve has a switch that never goes on.** This is README's open
  question. I saw it with bells on Home's first ten steps. Whoever builds such a house isn't told as
  they open or send it.
- **Back to mine takes a visitor to the house that any tab last entered.** I was in Flat 3C, picked
  the Cousins' in another tab, and opened a built house's link in the first. Back to mine went to the
  Cousins'. README says "where they last were".
- **Two tabs that save at the same instant lose one edit,** as README says, even in different houses.
  It happened in 6 tries of 6 at the same millisecond, and in none of 3 at 100 ms apart, so a person
  is unlikely to meet it.

## 2027-01-08, second review, at 0691725

I looked where the first review didn't, on the released page in Chromium. I tried the builder by
keyboard, double clicks, and emulated touch (taps, drags, two fingers, scrolling, a phone on its
side). I also tried an input method, right-to-left names, 60 built houses, blocked storage, a frozen
tab, leaving the site and coming Back, and a ride that ends behind a dialog.

I rode Teddy's answer in all six on a real clock, and compared what reached Web Audio with a separate
model of the rules. Each step had the right number of sounds, on the beat and while it was lit. With
the processor slowed six times, The Grand Hotel ran 1.6 s late but still matched its map. I measured
the sound, and didn't listen to it. I didn't try the first review's bugs again, and the code hasn't
changed since.

### Bugs, worst first

**1. Typing a limit in the builder wipes out stations that the limit allows.**

- Input: open `/#home/oogooz-xoxooooo-xoxo-xooxx`, press Keep it, and Build a house. Under Lines, set
  Keys' May sound to 16. Then, with the focus on that field and its list closed, type `12`.
- Right answer: the limit is 12, and Keys is still `xooxx`. README says that a loop loses stations
  when it no longer fits, and three fit in 12. That's what happens if you open the list first.
- What it did: the limit is 12, but Keys is `xoooo`, and a tune that reached Bed is now caught at
  Doormat. One Undo doesn't bring the stations back, though README says that it takes back a change
  and its effect. It gives a limit of 1, and it takes a second Undo. After a reload they're gone.
- Lengths do it too. Give Dog a Shortest of 13 and a Longest of 16, with 16 stations and the 12th
  sounding, and type `14` in Longest. The loop should have 14 stations and keep the 12th. It has 10,
  and Shortest has become 10.

**2. A kept house can show stamps as earned that vanish when the tab is closed.**

- Input: start bug 1's draft, call it Our House, and open it. Take its Share link to a browser that
  hasn't kept it. In tab A, open the link and ride to Bed. Open the link in tab B too, and press Keep
  it there. In A, press Back to mine, and look at the picker. Close A, and look in a new tab.
- Right answer: the house still has Tucked in and Cheeky. It's one of yours, its card showed them, and
  README says that stamps are saved in the browser and that work isn't lost between two tabs.
- What it did: A's picker shows both stamps on the kept house, even after a reload. The new tab shows
  none. Nothing warns of it: once B has kept the house, A's banner says only "Someone sent you this
  tune. Keeping it replaces yours", and no longer mentions stamps.

**3. The board gives advice that can't be followed where no line runs.** This is a small one.

- Input: in bug 1's draft, set the First stop of both Footsteps and Keys to Doormat.
- Right answer: advice that could work, such as moving the giggle, since none is quieter than 1.
- What it did: "Nothing there is louder than 1. Giggle more often, and each will be smaller."

### For the owner to decide

- **Footsteps may not sound louder than the giggles that they hide.** README's test of that has its
  own measure of loudness. By the usual one for quiet sounds (A-weighted, over 125 ms), 17 of the 80
  giggles in Teddy's six answers are louder than every noise on their step, with eyes shut. The worst
  is by 5.4 dB, under Footsteps, as on the 21st step at the Cousins'. Somebody should listen to that.
- **A sight on a house's very first step leaves 200 ms to open an eye,** since a ride starts with
  both shut. I got it by clicking 150 ms after Carry me in, and missed it at 250 ms. So Nosy is all
  but out of reach there with a mouse alone, and whoever builds the house isn't told.
- **A double click on a line's Remove removes the next line too,** which has moved under the pointer.
  In bug 1's draft, one on Remove Dog also took Keys. Each takes an Undo to bring back.
- **A built house's lines can be hard to tell apart.** README says that no test looks at the colours.
  Dripping tap, Washing machine and Keys are three close blues, and a line that runs the whole way
  has no badge on the map.
