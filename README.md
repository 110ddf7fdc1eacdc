# Night Service to Bed

You're being carried in from the car, wide awake, and you intend to ride all the way. This is a
sequencer drawn as a transit map, where you arrange the noises of a house to cover your giggles.

It's written in Stet, whose pages are experimental. It has been tried only in Chromium.

    stet run --watch    # serves the page, and prints its address
    stet prove
    stet test --scripts # the scripts need Python 3.10 and Chromium
    stet release        # writes site/dist, which has to be served at the top of a site

## How to play

- **Tap a station,** on its loop or on the route, to make it sound. On your own line, tap once to
  giggle and twice to snore. Pointing at a station, or giving it the focus, lights up all its laps.
- **Drag a loop's track** to lengthen or shorten it. The map shows where every lap then falls.
- **Rehearse** goes round and round while you edit. **Carry me in** is for real.
- **Open one eye** to hear clearly and collect the sights, and shut it before the grown-up's glance.
- The board names the first trouble, and the trains wait there. **Ask Teddy** gives away one line of
  a tune that works.

There are six houses, each with three stamps to earn. **Free play** lifts a house's limits, and
**Wary grown-up** makes it a little harder. **Share** puts a tune in a link. **Build a house** makes
one of your own, to send as a puzzle. It can all be played from the keyboard.

## The rules

1. What sounds matches the map, in a draft too. Off the route, the only sounds are the announcer at
   the end of a ride, and a sample of a station that's switched on while the trains are stopped.
2. A giggle is hidden exactly when something louder lands on its step. A tie isn't enough, and
   noises don't add up. What's louder on the map is louder to hear, at every pitch, muffled or not.
   The measure is a sound's loudest 125 ms, A-weighted, and each level is about 3 dB.
3. Every house that can be ridden, whether built, saved or sent, has a rhythm that reaches Bed, and
   Teddy knows it. That holds with a wary grown-up too.
4. A giggle builds by 1 at each step, or 2 at a ticklish stop, and every 4 makes it a level louder.
   Past 16 it bursts out at loudness 5, which nothing hides. The route shows a burst in advance.
5. Suspicion grows at each step, and only a snore with no other sound on its step clears it. You're
   caught when it reaches the house's limit, which is 11 to 13, or 2 less if the grown-up is wary.
   That's exactly where the map marks a snore as overdue.
6. Every synthesized sound is muffled unless your eye is open. If it's open on the step of a glance,
   you're caught. The announcer, who speaks once the ride is over, isn't muffled.
7. Each line has a range of lengths, a number of stations that may sound, and stops where it can be
   heard.
8. A link opens exactly the house that was sent.
9. No name or badge on the map covers another, or a station.

A ride starts with both eyes shut, and its tune can't be changed on the way. Only one that reaches
Bed earns anything, and sights add up over such rides. Any tune earns stamps, even one from a link or
from Teddy. Each lap of a rehearsal starts every loop again at the Car, in free play too. Hiding the
tab stops the trains.

Tunes and stamps are saved in the browser. Two tabs in the same house show the same tune. An edit in
one reaches the other once any ride there is over, and clears its Undo. Undo isn't saved, so it also
ends at a reload, a link, or a change of house or Free play.

A tune from a link doesn't replace yours until you press **Keep it**, which Undo takes back. Until
then your changes to it go in the address, so a reload keeps them, and Back returns to them.
**Back to mine** opens your own tune for the link's house.

A link that's damaged, breaks a limit, or has no answer that reaches Bed is refused with a message,
and changes nothing.

### A wary grown-up

Every puzzle has the switch, even one that you're only visiting. Free play and the draft don't. While
it's on, the map, the board, the Suspicion gauge, rehearsals and rides all go by the lower limit. The
house, your tune and your stamps are the same, and a wary ride earns stamps as any other does. If it
reaches Bed, its ending adds "And the grown-up was wary, too."

Switching takes effect at once in a rehearsal, isn't a step for Undo, and can't be done during a ride.
The switch isn't saved or put in links. It starts off, and is off again after a reload, a link, Back
to mine, or a change of house or Free play. Keep it, a refused link and another tab's edit leave
it on.

While it's on, Teddy's hints come from a tune that reaches Bed at the lower limit. That's his usual
answer if it's good enough. If not, he knows another for each of the six, and in a built house he
searches for one as you switch on. His search gives up after 30,000 tries. If he finds none, he
learns the tune that's on the map, provided that it gets past, and his hints lead back to it for as
long as the switch stays on. So the switch always goes on with a solution on the map.

Where neither Teddy nor the map has such a tune, the switch stays off, even if his search only gave
up. A message says so, and that a tune of your own that gets past will let it go on.

### Building a house

**Build a house,** in the picker, starts a draft from the present house as a puzzle, with your own
puzzle tune there. It keeps that house's drawing, pace and number of stops. You can change:

- The title and the stops' names, which have 1 to 16 characters and aren't blank. A character is what
  a reader sees as one, such as a letter with its accents, or an emoji. Spaces at the ends are dropped.
- Which stops are ticklish, the limit on suspicion (11 to 13), and each step's one event.
- The noise lines: one to four different ones, each with its stops, and 1 to 16 stations that may sound.
- Every line's shortest and longest length, within 3 to 16. Moving one end of a range past the other
  takes that along too, and so it is with a line's stops.

A new line starts silent, at its shortest. A line whose noise is swapped keeps its stations. A loop
that no longer fits takes the nearest allowed length, and then keeps its lowest-numbered sounding
stations. One Undo takes back the change and that effect, or all of a name that you've typed. A name
that's refused leaves the old one.

Typing a value in any of the builder's lists, with no pause of over a second, gives the same draft
as picking it, and one Undo takes it back. Typing one that the list hasn't got changes nothing. Each
press of an arrow key is a change of its own.

There's one draft, which is saved, and replacing it asks first. It has no rides, Teddy, Free play or
Share. Building from inside it starts again from whichever of the six it's drawn as.

**Open the house** works exactly when the draft has just three sights, all different, and its tune
reaches Bed. That tune becomes Teddy's answer and your own, and Cheeky asks for as many giggles as it
hides. The draft is then gone, and the house is listed after the six, once. It never changes, and can
be deleted with its tunes and stamps. A tab that's in a deleted house goes Home. Built houses that
differ only in their answer are different houses.

**Send as a puzzle** gives a link whose loops are silent and at their shortest. Every link from a
built house has the whole house in it. **Keep it** adds the house to a visitor's picker, with the
tune. Until then, their stamps and sights stay in their tab, and **Back to mine** goes to the house
that any tab last entered. Once any tab keeps the house, every open tab adds what it earned there to
the saved stamps. One that the browser has frozen does so when it's next shown.

In a built house, **Free play** sets a link's tune aside in the tab. Switching back brings the tune
that you last left in that house, whichever links have been opened meanwhile, and whether or not
another tab has kept the house. So a second tune that you leave in the same house takes the first
one's place, though silent loops that you haven't touched don't. A tune that's set aside replaces a
saved one only by Keep it. Pressed in Free play, that saves the puzzle tune too, unless one of your
own is saved there, in which case it's offered when you switch back.

## What's proved

These rules hold for every house and tune. That the page uses them is only tested, except where the
second list says more. So it's tests that show that the map marks an overdue snore, that the switch
lowers the limit, that Cheeky asks for the right count, and that Send as a puzzle sends silent loops.
The files are in site/src.

- A step's noises are just those that the loops and the house mark there. You giggle and snore where
  your line says, apart from bursts (journey.stet, house.stet).
- The notes for a step are its sounds and no others, each at its own loudness, and marked as muffled
  exactly when the eye is shut (score.stet).
- A giggle is hidden exactly when a louder noise is on its step (journey.stet).
- A giggle builds up until it's let out, and every 4 makes it a level louder. Past 16 it bursts at
  loudness 5, and is always heard. Suspicion grows by 1 at each step, and only a snore in the quiet
  clears it (journey.stet).
- A ride ends early exactly when a giggle is heard, a snore is overdue, or an eye is open at a
  glance, and its reason is the first of those three that applies. It reaches Bed only by passing
  every step. The first trouble is the earliest step with a heard giggle or an overdue snore
  (ride.stet).
- Wary or not, you're caught for want of a snore exactly on a step where suspicion reaches the limit,
  unless a giggle is heard there too. No ride gets past such a step (ride.stet).
- A ride collects a sight exactly when it gets past that step with an eye open, and counts just the
  giggles that it has got past (ride.stet).
- A ride that reaches Bed adds its own sights to a travelcard, each once, and its count of giggles if
  that's a record. One that's caught adds nothing, and none takes anything off. A stamp is earned
  exactly when the card has reached Bed, has three sights, or has enough giggles (travelcard.stet).
- No loop is ever outside its line's limits, even one from a link or from storage. A tap changes only
  its own station, on your line to a giggle and then a snore. Resizing keeps the stations that still
  fit (line.stet, notation.stet, link.stet).
- The text that's written for a link reads back as the same tune, house and mode, and a saved
  draft's as the same draft. Two houses have the same name in storage only if they're identical
  (link.stet, notation.stet, packing.stet, lodging.stet).
- No draft or built house is ever outside the builder's limits, even one from a link or from storage.
  Counting a name's characters, and finding it blank, are only tested (draft.stet, blueprint.stet).
- Under new limits, a loop takes the nearest allowed length and keeps its lowest-numbered sounding
  stations. No other loop changes, and a new line is silent and at its shortest (line.stet,
  draft.stet).
- A draft can become a house exactly when it has three sights, all different, and its tune reaches
  Bed. Otherwise there's a reason to give (built.stet, announcer.stet).
- A built house's count for Cheeky is the number of giggles in its answer. Its tune for Send as a
  puzzle has every loop silent and at its shortest (built.stet).
- Every house but a draft, whether one of the six, built, saved or sent, has an answer within its
  limits that reaches Bed with both eyes shut (lodging.stet, ride.stet).
- A wary house has the same stops and lines, and a limit that's 2 lower (house.stet).
- Teddy has a tune that gets past a wary grown-up in each of the six, and in a built house whose own
  answer does so. In any other built house he searches, and what he finds is checked on every call.
  He may find nothing, even where there's a tune, but he always has one if yours gets past. So
  there, rule 3 holds for a wary grown-up only because the switch stays off unless he has one
  (lodging.stet).
- Working out a journey, its notes and a ride's next step never panics.

For each of the six, the build rides a known answer through the same code that the page uses. Its
limit on suspicion is 11 to 13, each stop tickles by 1 or 2, and no two of its events share a step
(level.stet).

These are about the page itself. They rest on Stet's experimental model of a page, and they stop at
the Speaker port, before Web Audio.

- Notes are played only for a step, a station's sample or the announcer's chime, and each is marked
  as muffled exactly when your eye is shut. Only the announcer speaks (app.stet).
- Sounding a step lights it, and hands the speaker that step's notes, once. No sample is played
  unless the trains are stopped (service.stet).
- A ride starts at the car with both eyes shut, and is judged by the steps and the limit that the map
  is drawn from (service.stet).
- During a ride, dragging a loop, Undo and Redo leave the tune as it is. So does the code that makes
  the change for a tap, Clear or a hint (desk.stet).
- The Wary grown-up switch changes neither the tune nor Undo, saves nothing, and can't be changed
  during a ride. In a puzzle, outside a ride, it always goes on if the tune on the map reaches Bed
  at the lower limit (desk.stet).
- The code that puts another house or tune on the map ends any ride, and switches Wary grown-up off.
  That each link and change of house goes through that code is only tested (desk.stet).
- The code that deletes a house runs only after a question has been answered with a yes (app.stet).

## What's only tested

- That nothing else changes a journey in mid-ride, that the step being judged is the one that's lit,
  that free play and the draft have no rides and no wary grown-up, that Teddy's tune solves the
  puzzle that's on the map, wary or not, that the tune belongs to the open house or draft, and that
  the stamps shown on one of your own houses are the saved ones. These are `tested claim`s, which
  are tried after each event of every page test (service.stet, desk.stet, stamps.stet).
- That the page draws the steps, and sounds each in its turn. In the six and one built house, as
  puzzles and in free play, and in a draft while it's changed, page tests read the map back and
  compare it with what a fake speaker is asked to play. They also check each puzzle's lanes,
  interchanges, glances and sights.
- That a tap anywhere on a dot of the route goes to its station, and that no sound or warning is
  hidden behind another symbol. site/test/map.py asks Chromium, at a laptop's size and a phone's.
- That no name or badge covers another, or a station. That script checks the six, and
  site/test/drafts.py checks each drawing with the widest names, an event on every step, and lines
  that start and end between each two stops.
- That the map, the board, the gauge and the ending follow the Wary grown-up switch, and that a
  rehearsal plays on through it.
- That Teddy's search finds a wary tune in the six, and in small houses wherever trying every tune
  does (search.stet). It can miss one in a built house where your own loop has to be long.
- That each of the builder's fields makes its change, and that no allowed change is refused. In each
  kind of list, every value is both typed and picked, and the drafts are compared (fields.tests).
- That a damaged link is refused, that a refused one changes nothing, and that a bad house in storage
  is left out. That Keep it, Delete and opening a draft save and remove the right things, that
  replacing the draft asks first, and that Teddy's hints come from the house's answer.
- What comes out of Web Audio (speaker.stet). site/test/web_audio.py records the built page in
  Chromium, at the Cousins'. Each drawn sound has to come out on its step, at its loudness, muffled
  or clear. No other may be started, and neither a tune with every station sounding nor the loudest
  draft may clip.
- The synthesizer. By rule 2's measure, on a meter that shares none of its code (meter.tests), every
  noise is at least 2 dB louder than any giggle that it can hide, at any two pitches, muffled or
  not. No sound clips, and muffling removes treble.
- That How to play and each loop's legend give the figures that the rules use.
- That every stamp can be earned and goes on the right house's card, that a rehearsal earns nothing,
  and that a link's text gets to and from the address and the clipboard.
- That work isn't lost between two tabs, in an interrupted drag, on leaving a link's tune, or while
  a visitor is in Free play. That several visitors' stamps add up when their house is kept.
- Tapping, dragging, the keys, the focus, Undo, hints, saving, the announcer's words and the layout.
  site/test/picker.py checks the picker's focus ring.

The builder's limits and a built house's answer are checked each time that one is made or read, and
what fails is refused. The proofs show that there's no way round those checks. The usual guards
remain, such as that a tapped station exists.

## What isn't checked

Nobody has yet listened to the page. The recording is made on a simulated clock, so keeping time on a
real device has only been measured by hand, in Chromium. No test looks at the map's colours.

A browser has no lock on its storage, so if two tabs save within a few milliseconds, one edit to a tune
or the draft may be lost. A house can't be, since each has a key of its own.

The announcer's last words are spoken by the device's own English voice, if it has one, and aren't
muffled. The choice of voice is tested with stand-ins, but no real one has been tried. The words are
always shown too.

## The code

| Files | What they have |
|-|-|
| sound, sight, line, house, journey, ride, travelcard | The rules |
| naming, typing, blueprint, draft, built | The rules for building |
| houses, level, lodging, venue | The six houses, built ones, and free play |
| search | How Teddy looks for a tune that gets past a wary grown-up |
| notation, packing, link, announcer | Tunes, houses and events as text |
| score, voices, wave, speaker | From a step to notes, to samples, to the browser |
| track, plans, oval, badges, lettering | Where things are drawn |
| desk, shelf, aside, service, stations, stamps, keys | The state: the tune, the trains and what's saved |
| The rest | The views, with their style sheets beside them |

A built house's name, in links and in storage, is `built.PARCEL.house`, where PARCEL is the whole
house and its answer (packing.stet). Its link is `#NAME/TUNE/CHECKSUM`. So the answer isn't on show,
but it's no secret.

It uses Stet's look, icons, dialog, tabs, toasts, tooltips, shortcuts, list_keys, extra/gestures and
extra/undo. Some parts that might have fitted were left. extra/zoomable zooms on a double click, which
here makes a snore. In the picker, widgets/tabs would put the houses in a row that a phone hasn't room
for. widgets/range_slider would take a loop's stations at each value that it was dragged past, so a
line's limits are selects. list_keys' Typeahead reads 11 as 1, and waits less than a browser's
second for the next key, so typing.stet does that job.
