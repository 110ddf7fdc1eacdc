# Night Service to Bed

You're being carried in from the car, wide awake, and you intend to ride all the way. This page is a
puzzle and a sequencer, drawn as a transit map. Each coloured line is a looping household noise, and
you arrange the noises to cover your giggles.

It's written in Stet, makes its own sound, and needs no server. To play, run the first of these
commands and open the address that it prints.

    stet run --watch    # serves the page
    stet prove          # proves the claims
    stet test --scripts # runs the tests; the scripts need Python 3.10 and Chromium
    stet release        # writes site/dist, which has to be served at the top of a site

## Your first ride

On your first visit the page opens at Home. The route is on the map, and each line's loop is beside
it, or below it on a phone. The board names the first trouble, and the trains wait there. It begins
with "A giggle will be heard at Doormat".

1. On the **Footsteps** loop, tap station **1**. A footstep now hides that giggle, and the board
   says "Too long without a snore at Doormat".
2. On the **You** loop, tap station **6** twice, which makes it a giggle and then a snore. The board
   says "A giggle will be heard at Landing".
3. At the end of the **Dog** loop, tap the **›** arrow once, so that it has 6 stations. The barks
   now keep step with your giggles, and the board says "Good service all the way to Bed".
4. Press **Carry me in**, and keep your eyes shut. In about 15 seconds you'll be told "This is Bed",
   and you'll have the Tucked in stamp.

There are six houses, each with three stamps to earn, and it can all be played from the keyboard.

- You can tap stations on the route too, and drag a loop's track to change its length. Pointing at a
  station, or giving it the focus, lights up all its laps.
- **Rehearse** goes round and round while you edit.
- **Open one eye** lets you hear clearly and collect the sights, but shut it before a glance.
- **Ask Teddy** gives away one line of a tune that works.
- **Free play** lifts a house's limits, and **Wary grown-up** makes it a little harder.
- **Share** puts your tune in a link, and **Build a house** makes a puzzle of your own to send.

That's all that you need in order to play.

## The rules

### What must always hold

1. What sounds matches the map, in a draft too. Off the route, the only sounds are the announcer at
   the end of a ride, and a sample of a station that's switched on while the trains are stopped.
2. A giggle is hidden exactly when something louder lands on its step. A tie isn't enough, and
   noises don't add up. What's louder on the map is louder to hear, at every pitch, muffled or not.
   Each 1 of loudness is about 3 dB, over a sound's loudest 125 ms, A-weighted.
3. Every house that can be ridden, whether built, saved or sent, has a rhythm that reaches Bed, and
   Teddy knows it. That holds with a wary grown-up too.
4. A giggle builds by 1 at each step, or 2 at a ticklish stop, and every 4 adds 1 to its loudness.
   Past 16 it bursts out at loudness 5, which nothing hides. The route shows a burst in advance.
5. Suspicion grows at each step, and only a snore with no other sound on its step clears it. You're
   caught when it reaches the house's limit, which is 11 to 13, or 2 less if the grown-up is wary.
   That's exactly where the map marks a snore as overdue.
6. Every synthesized sound is muffled unless your eye is open. If it's open on the step of a glance,
   you're caught. The announcer's words, which are always shown too, aren't muffled.
7. Each line keeps to its range of lengths, its number of stations that may sound, and the stops
   where it can be heard.
8. A link opens exactly the house that was sent. One that's damaged, breaks a limit, or has no
   answer that reaches Bed is refused with a message, and changes nothing.
9. No name or badge on the map covers another, or a station.

### Riding

A ride starts with both eyes shut, and its tune can't be changed on the way. Only a ride that
reaches Bed earns anything, and sights add up over such rides. Any tune counts, even one from a link
or from Teddy, wary or not. Each lap of a rehearsal starts every loop again at the Car, in free play
too. Hiding the tab stops the trains.

### A wary grown-up

Every puzzle has the switch, even one that you're visiting, but free play and the draft don't. While
it's on, the map, the board, the Suspicion gauge, rehearsals and rides all go by the lower limit,
and a ride that reaches Bed ends with "And the grown-up was wary, too."

Switching takes effect at once in a rehearsal, and can't be done during a ride. It isn't saved, put
in links, or a step for Undo. The switch starts off, and goes off by itself only at a reload, a link
that opens, Back to mine, or a change of house or Free play.

It goes on only if Teddy has a tune that gets past, and his hints then come from that tune. That's
his usual answer if it's good enough. If not, he knows another for each of the six, and in a built
house he searches, for up to 30,000 tries. Failing that, he learns the tune on the map if it gets
past, for as long as the switch stays on. Otherwise a message says why the switch stays off, and
that a tune of your own that gets past will let it go on.

### Building a house

**Build a house,** in the picker, starts a draft from the present house as a puzzle, with your own
puzzle tune there. From inside the draft, it starts again from whichever of the six it's drawn as.
There's one draft, which is saved, and replacing it asks first. It has no rides, Teddy, Free play or
Share. The drawing, the pace and the number of stops are fixed, and you can change the rest:

- The title and the stops' names have 1 to 16 characters, and aren't blank. A character is what a
  reader sees as one, such as an accented letter or an emoji. Spaces at the ends are dropped, and a
  name that's refused leaves the old one.
- Any stop can be ticklish, each step can have one event, and the limit on suspicion is 11 to 13.
- There are one to four different noise lines, each with its first and last stop, and 1 to 16
  stations that may sound. A new one starts silent and at its shortest, and one whose noise is
  swapped keeps its stations.
- Every line has a shortest and a longest length, within 3 to 16. Moving one end of a range of
  lengths or stops past the other takes that along too.

A loop that no longer fits takes the nearest allowed length, and then keeps its lowest-numbered
sounding stations. One Undo takes back a change with that effect, or all that you've typed for a
name or a list's value. Typing a value in a list, with no pause of over a second, does what picking
it does, and typing one that isn't there does nothing. Each press of an arrow key is a change of its
own.

**Open the house** works exactly when the draft has just three sights, all different, and its tune
reaches Bed. That tune becomes Teddy's answer and your own, and Cheeky asks for as many giggles as
it hides. The draft is then gone, and the house is listed once, after the six. It never changes, and
can be deleted with its tunes and stamps. Houses that differ only in their answer are different
houses.

### Fine points of links, tabs and Free play

**Links.** A link's tune doesn't replace yours until you press Keep it, which Undo takes back. Until
then your changes to it go in the address, so a reload keeps them, and Back returns to them. Back to
mine opens your own tune for the link's house. Every link from a built house has the whole house in
it, and Send as a puzzle gives one whose loops are silent and at their shortest.

**Visitors.** You're a visitor in a link's house until Keep it adds that to your picker, with the
tune. A visitor's stamps and sights stay in their tab. Once any tab keeps the house, every open tab
adds what it earned there to the saved stamps, and a frozen one does so when it's next shown.

**Tabs.** Tunes and stamps are saved in the browser, and two tabs in the same house show the same
tune. An edit in one reaches the other once any ride there is over, and clears its Undo. Undo also
ends at a reload, a link, or a change of house or Free play. A tab that's in a deleted house goes
Home.

**Free play.** In a built house, switching Free play sets a link's tune aside in the tab. Switching
back brings the tune that you last left there, whichever links have been opened meanwhile, and
whoever has kept the house. That tune replaces a saved one only by Keep it. Pressed in Free play,
Keep it saves the puzzle tune too, unless you've worked on one that's saved there, in which case
it's offered when you switch back.

## What's proved

These hold for every house and tune. Those about the page's state rest on Stet's experimental model
of a page.

- **Steps.** A step has just the noises, giggles and snores that the house and the loops put there,
  apart from bursts. Giggles build, burst and are hidden, and suspicion grows and clears, by the
  figures above (journey.stet).
- **Loops.** None is ever outside its line's limits. A tap changes only its own station, and
  resizing keeps the stations that still fit (line.stet).
- **Rides.** A ride starts with both eyes shut, and is judged by the steps that the map is drawn
  from. It ends early exactly at a heard giggle, an overdue snore or an open eye at a glance, and
  otherwise reaches Bed. Dragging, Undo, Redo and the code that makes an edit can't change its tune
  (ride.stet, service.stet, desk.stet, drags.stet).
- **Stamps.** Only a ride that reaches Bed adds to a travelcard. It adds just the sights that it
  passed with an eye open, each once, and its count of giggles if that's a record. A stamp is earned
  exactly when the card meets its goal (ride.stet, travelcard.stet).
- **Notes.** Sounding a step lights it, and hands the speaker just that step's notes, once. Nothing
  else is played but the announcer's chime, and a sample while the trains are stopped. Every note is
  marked as muffled exactly when your eye is shut (score.stet, service.stet, app.stet).
- **Answers.** Every house but a draft has an answer that reaches Bed. Teddy has a wary one in each
  of the six, and wherever his usual answer or your tune gets past. What his search finds is checked
  on every call (lodging.stet).
- **The wary switch.** It changes neither the tune nor Undo, saves nothing, and can't move in a
  ride. Otherwise, in a puzzle, it always goes on if the tune on the map gets past. The code that
  puts another house on the map switches it off, and ends any ride (wary.stet, desk.stet).
- **Building.** No draft or built house gets round the checks on the builder's limits, even from a
  link or from storage. A loop is fitted to new limits by the rule above, and no other loop changes.
  A draft can become a house exactly when it has three different sights and its tune reaches Bed.
  The code that deletes a house runs only after a yes (draft.stet, built.stet, app.stet).
- **Links.** The text for a link reads back as the same tune, house and mode, and a saved draft's as
  the same draft. Only identical houses share a name in storage (link.stet, packing.stet,
  lodging.stet).

## What's only tested

- **What's drawn.** Page tests read back the map, the board, the gauges and the help, and compare
  the map with what's played, step by step. Scripts in site/test check in Chromium that no name,
  badge or sound is covered, and that a tap on a dot goes to its station, even in the most crowded
  drafts.
- **What's heard.** A meter that shares no code with the synthesizer finds every noise at least 2 dB
  over any giggle that it can hide, muffled or not. A script records the built page at the Cousins',
  where just the drawn sounds have to come out, in time, at their loudness and without clipping.
- **That the page always uses the proved code.** After each event, page tests check that nothing has
  changed a journey in mid-ride, that the step being judged is the one that's lit, that only a
  puzzle has rides, that Teddy's tune solves it, and that the stamps on your own houses are saved.
  Other tests show that the wary switch lowers the limit, and that each change of house switches it
  off.
- **Teddy's search.** It's tried in the six, and in small houses against trying every tune.
- **The builder.** Tests cover counting a name's characters, finding it blank, each field's change,
  and that typing does what picking does. They check that no allowed change is refused, that Cheeky
  asks for the right count, and that Send as a puzzle sends silent loops.
- **Keeping your work.** Tests cover Undo, saving, deleting, refusing a damaged link or a bad house
  in storage, and all the fine points of links, tabs and Free play.
- **Playing.** Tests take the first ride above, show that every stamp can be earned, and try
  tapping, dragging, the keys, the focus, the announcer's words and the layout.

## Known limits

- Nobody has listened to the page, though its sound has been measured.
- It has been tried only in Chromium, and keeping time on a real clock only by hand.
- The announcer speaks in the device's own English voice, if it has one. Only stand-ins have been
  tried.
- A house has room for one set-aside puzzle tune. A second replaces it without warning, unless it's
  silent loops that you haven't touched.
- A visitor's tab that's closed while frozen loses the stamps that it hadn't saved.
- If two tabs save within a few milliseconds, an edit to a tune or the draft may be lost, even in
  different houses. A kept house can't be.
- From a house that isn't yours, Back to mine goes to the house or draft that any tab last entered.
- A house can be built that no wary tune solves. Its switch never goes on, and its builder isn't
  told.
- Teddy's search can miss a wary tune where your own loop has to be long, and you then have to find
  one.
- A sight on a house's very first step leaves 200 ms to open an eye, and its builder isn't told.
- Where no line runs, the board still says to giggle more often, though no giggle is quieter than 1.
- A double click on a line's Remove can take the next line too, and each needs its own Undo.
- A name that's refused, or typed back to what it was, can end Redo, and leave Undo enabled with
  nothing to change.
- On a phone, a very wide title, such as 16 emoji, pushes the ending's "On to" button out of its
  dialog.
- Dripping tap, Washing machine and Keys are close blues, and a line that runs the whole way has no
  badge on the map. No test looks at the colours.

## The code

Seven types stand for a house, and variables are named after them.

| Type | What it is |
|-|-|
| `House` | The stops, the lines and the limit on suspicion, which are all that the rules need |
| `Level` | One of the six: a House with a title, a drawing, a pace and Teddy's answer |
| `Blueprint` | A House that someone has designed, with its title and the Level that it's drawn as |
| `Draft` | A Blueprint and a tune, both within the builder's limits |
| `Built` | A Draft that has been opened, so it has three sights and its tune reaches Bed |
| `Lodging` | A house that can be ridden, which is a Level or a Built |
| `Venue` | A Lodging as a puzzle or in free play, each of which has its own saved tune |

`Whereabouts` says where you are: in a Venue with your own tune, in one with a link's, or in the
draft.

| Files in site/src | What they have |
|-|-|
| sound, sight, line, house, journey, ride, travelcard | The rules of a ride |
| houses, level, lodging, venue, whereabouts, search | The houses, and Teddy's search |
| naming, typing, limits, blueprint, draft, built | The rules for building |
| notation, packing, link, announcer | Tunes, houses and events as text |
| score, voices, wave, speaker | From a step to notes, to samples, to the browser |
| track, plans, oval, badges, lettering | Where things are drawn |
| desk, steps, drags, wary, teddy | What's on the map, the changes to it, and Undo |
| moving, borrowing, drafting | Changing house, a link's tune, and starting and opening the draft |
| saves, shelf, wallet, other_tabs | The saved tunes, houses and stamps, and following other tabs |
| aside, visitor_cards | A visitor's tunes and stamps, which stay in their tab |
| service, stations, keys | The trains, the pointer and the shortcuts |
| The rest | The views, with their style sheets beside them |

The tests of x.stet are in x.tests. They share the houses and tunes in samples.tests, the steps in
acting.tests, and the ways to read, listen and measure in reading.tests, listening.tests and
meter.tests. A `tested claim` is tried after each event of every page test.

A built house's name, in links and in storage, is `built.PARCEL.house`, where PARCEL is the whole
house and its answer (packing.stet). Its link is `#NAME/TUNE/CHECKSUM`. So the answer isn't on show,
but it's no secret.

The page uses Stet's look, icons, dialog, tabs, toasts, tooltips, shortcuts, list_keys,
extra/gestures and extra/undo. Some parts that might have fitted were left. extra/zoomable zooms on
a double click, which here makes a snore. In the picker, widgets/tabs would put the houses in a row
that a phone hasn't room for. widgets/range_slider would take a loop's stations at each value that
it was dragged past, so a line's limits are selects. list_keys' Typeahead reads 11 as 1, and waits
less than a browser's second for the next key, so typing.stet does that job.
