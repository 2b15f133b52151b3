# Reviews

## 8 January 2027, at c76b427

**No bug was found.** The page was tried in Chromium alone, with a mouse, keys and emulated touch.

- **The rules and the kept hunt.** 102 random hunts on levels and seas, with 1,336 moves and 409 reopenings, were compared with a separate model of the rules. The echo, the cloud's size, the echo counts, the warning, the breath, the curtains left and the ending all agreed, and no ended hunt was kept.
- **Links and damage.** 17 odd addresses, 12 new kinds of damage to the kept hunt, unreadable stars, and a restart of the browser. The page always opened.
- **No storage.** With storage blocked, and with it switched off, a hunt can be played to its catch. The page then says "Your changes couldn't be saved on this device."
- **Days.** A hunt that came back the same day, the next day or a week on won only the day that it was begun. One that was begun a day early won none.
- **Doing things twice.** Enter and Space held on Call make one call. A double tap or click on a level in Hunts makes no move in the new hunt. The whole of a hunt was played at nine window sizes.
- **Hints.** They were followed from 12,000 random positions. None was refused, lost the school to the deep or spent the last breath on a swim or a call. slow/every_sea.stet passes.

### For the owner to decide

These follow from the ticket or README.md, so they aren't counted as bugs. "The opening" is `?sea=60&seed=0`, then swim to (4,6), swim to (2,7), blow a curtain at (-1,6), and call. "The rest" is swim to (2,5), call, swim to (0,5), call, swim to (2,4), and lunge at (4,3).

1. **A second tab can wipe out a hint.** On 1 March 2027, play the opening, and open a second tab with no link. Ask for a hint in the first, and swim to (2,5) in the second. Reload the first, and finish the rest there. It earns three stars and wins the day, though the streak should count only unaided catches. Should a hint count in every tab that has that hunt?
2. **A second tab can bring back a hunt that has ended.** Play the opening, and open a second tab with no link. Play the rest in the first, which shows the trail, and then swim to (2,5) in the second. Reload the first: it says "Your hunt in Sea 60 is as you left it.", with 4 turns taken. Does "A hunt that has ended is never kept" cover its copy in another tab?
3. **Back can lose moves, in a single tab.** Play the opening, go to `?sea=60` in the same tab, and make the first three moves of the rest, so that 6 turns are taken. Back shows the hunt at 3 turns, with no message. A swim there replaces the kept hunt, and a reload has 4 turns. Should a page that Back returns to catch up?
4. **"Start over" in an untouched tab drops another tab's hunt.** Play the opening. In a second tab, open `?sea=61` and press "Start over". Reload the first, and Sea 60 has no turn taken. The ticket says that a button drops the kept hunt. Should it drop only that tab's own?
5. **On a phone, the message hides part of the sea.** At 390 by 664, open `?level=8&seed=0`, call, and reload. The message covers the top row of Black Sound, and part of two cells of the cloud, for five seconds or until it's closed.
