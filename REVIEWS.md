# Reviews

## 8 January 2027, at c76b427

**No bug was found.** The page was tried in Chromium alone, with a mouse, keys and emulated touch.

- **The rules and the kept hunt.** 102 random hunts on levels and seas, with 1,336 moves and 409 reopenings, were compared with a separate model of the rules. The echo, the cloud's size, the echo counts, the warning, the breath, the curtains left and the ending all agreed, and no ended hunt was kept.
- **Links and damage.** 17 odd addresses, 12 new kinds of damage to the kept hunt, unreadable stars, and a restart of the browser. The page always opened.
- **No storage.** With storage blocked, and with it switched off, a hunt can be played to its catch. The page then says "Your changes couldn't be saved on this device."
- **Days.** A hunt that came back the same day, the next day or a week on won only the day that it was begun. One that was begun a day early won none.
- **Doing things twice.** Enter and Space held on Call make one call. A double tap or click on a level in Hunts makes no move in the new hunt. The whole of a hunt was played at nine window sizes.
- **Hints.** They were followed from 12,000 random positions. None was refused, lost the school to the deep or spent the last breath on a swim or a call. slow/every_sea.stet passes.

### For the owner to decide

These follow from the ticket or README.md, so they aren't counted as bugs. "The opening" is `?sea=60&seed=0`, then swim to (4,6), swim to (2,7), blow a curtain at (-1,6), and call. "The rest" is swim to (2,5), call, swim to (0,5), call, swim to (2,4), and lunge at (4,3).

1. **A second tab can wipe out a hint.** On 1 March 2027, play the opening, and open a second tab with no link. Ask for a hint in the first, and swim to (2,5) in the second. Reload the first, and finish the rest there. It earns three stars and wins the day, though the streak should count only unaided catches. Should a hint count in every tab that has that hunt?
2. **A second tab can bring back a hunt that has ended.** Play the opening, and open a second tab with no link. Play the rest in the first, which shows the trail, and then swim to (2,5) in the second. Reload the first: it says "Your hunt in Sea 60 is as you left it.", with 4 turns taken. Does "A hunt that has ended is never kept" cover its copy in another tab?
3. **Back can lose moves, in a single tab.** Play the opening, go to `?sea=60` in the same tab, and make the first three moves of the rest, so that 6 turns are taken. Back shows the hunt at 3 turns, with no message. A swim there replaces the kept hunt, and a reload has 4 turns. Should a page that Back returns to catch up?
4. **"Start over" in an untouched tab drops another tab's hunt.** Play the opening. In a second tab, open `?sea=61` and press "Start over". Reload the first, and Sea 60 has no turn taken. The ticket says that a button drops the kept hunt. Should it drop only that tab's own?
5. **On a phone, the message hides part of the sea.** At 390 by 664, open `?level=8&seed=0`, call, and reload. The message covers the top row of Black Sound, and part of two cells of the cloud, for five seconds or until it's closed.

## 8 January 2027, again, at 122aef5

**No bug was found.** This looked where the review above didn't. It used the released page in Chromium alone, and a native build of the rules for the hints.

- **Hints in the numbered seas.** They were followed, for every school, from 39,000 random positions that cover all 9999 seas and the levels. In the last five turns they always caught some school if a lunge could be reached, which was also checked at 45,000 positions along the way. From 24,000 of the starts the guesses were checked too: none was marked falsely, and none in the last five turns went unmarked.
- **Dates.** Today's sea was right in ten time zones at seven moments, with the zone changed under the open tab. Those include changes of the clocks at midnight, a leap day and the turn from Sea 9999 to Sea 1. It was also right in eight locales, some with other calendars or digits.
- **Input.** Ctrl, Alt and Meta with C, Caps Lock, Dvorak, the other mouse buttons, and a scroll or a turn of the phone between two taps. A double click or tap in Hunts makes no move and takes no hint, even where Call or Hint lies beneath. The letter keys do nothing in a Russian layout, but the buttons cover them.
- **The replay and a long sitting.** Pressing Replay five times, and picking a level in the middle of one. Over 160 hunts and 4,600 tones, the page's memory stayed at about 5 MB. Mute stops new tones. Nobody listened to them.
- **The screen.** Phones down to 320 by 480, a window shrunk to one pixel and back, text at twice its size, and forced colors.
- **Links and saves.** 18 more odd addresses, eight more kinds of damage to the kept hunt, of up to 3 MB, and Back to a page that has missed a catch. The page always opened, and Back lost no star.

### For the owner to decide

Neither the ticket nor README.md rules these out, so they aren't counted as bugs.

1. **A full storage loses the hunt with no warning.** In `?sea=60&seed=0`, swim to (4,6) and (2,7), and then fill the site's storage. Blow a curtain at (-1,6), and call. The page says nothing, and a reload has no turn taken. Should it say that the hunt can't be kept?
2. **One bad entry hides the whole record of the seas.** Win today's sea, and then add `[7,4]` by hand to `best_by_sea` in the saved `herring-seas`. After a reload, Hunts shows no star for today's sea and "Streak: 0", with no message. Should the good entries count, or the player be told?
3. **A reload wipes out a hint that comes before the first move.** On 8 January 2027, open `?sea=8&seed=0`, ask for a hint, and reload. Swim to (2,4) as she advised, blow a curtain at (5,3), call, swim to (1,6), call, swim to (3,4), blow a curtain at (5,4), and lunge there. It earns three stars and wins the day. Does that count as a retry?
4. **Hints can lead to a dead end with breath to spare.** In `?sea=2771&seed=0`, swim to (4,3), blow curtains at (3,5) and (8,2), and swim to (2,3), (2,5), (3,3), (4,1), (3,3) and (1,5). A lunge can still be reached. She advises a swim and a call, and then "sees no way" with 7 turns left. Hints caught no school like this in only 3 of about 7,000 random positions with six turns or more. README.md's own case is easier to meet: in `?level=9&seed=2`, call as the page advises, and 15 hints later she sees no way. Is that still acceptable?
5. **The challenge link's message outlasts its hunt.** If the browser won't copy, "Send them this link" stays until it's closed. After "Hunt again" at 390 by 664, it covers the top of The Cove and part of its cloud. Should a new hunt close it?
