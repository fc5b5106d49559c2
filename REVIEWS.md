# Reviews

## 2027-01-09, of 68122d8

I played the built page in Chromium, by mouse, keys and touch, and found two small bugs. Neither loses a record or gives the wrong stars.

### Bugs

**1. The album asks for a time that the player has just made, and withholds the star.**

- Input: in show 4, hold from 2.5 s to 9.1 s, and wait for the album.
- Right answer: a time to beat that would earn the star. README.md gives three stars for a win by the end of the third line, which is at 17.04 s here. This win takes 17.10 s, so two stars are right, but 17.1 s isn't the limit.
- What it did: it gave two stars and said "All 9 parents saw a total eclipse, in 17.1 s. Do it in 17.1 s for another star."
- Show 18, held from 5.9 s to 12.0 s, says the same with 15.2 s. In 85 of the shows, the limit for three stars falls between two tenths of a second, as these do. No night of the week's does.
- A leaver's time reads late too. Show 94 says "A6, A8 and B7 leave after line 1, at 4.7 s", and they go at 4.64 s.

**2. The hall and the big button jump as Curtain appears, in a window whose scrollbar takes up room.**

- Input: in desktop Chromium with its usual 15-pixel scrollbar, and a page of 1366 by 768, do nothing in show 20. It's lost at 5.2 s.
- Right answer: both stay where they are. README.md says that Curtain "appears without taking the focus, or covering or moving the hall or the big button", and the ticket asks for that too.
- What it did: a scrollbar appeared, and both moved 7.5 pixels left, in the middle of the song.
- At 1024 by 768 in show 19, and at 768 by 1024 in show 1, the hall also gets 15 pixels narrower, and the big button goes up by 11.
- Doing nothing, it happens in 21 shows at 1366 by 768, in 13 at 1536 by 864 and in 12 at 1280 by 720. It happened in 10 of the 14 sizes that I tried, and in no show at 1280 by 800.

### For the owner to decide

- **Curtain can't always be pressed when it appears.** Do nothing in show 7, and it's dimmed from 5.2 s to 10.4 s, waiting for B1. In a pause it stays at "in 6 s", and the only way to the album is to carry on. The ticket has no such wait. This is the question at the top of README.md, whose figures (27 shows, at most 5.5 s) are right.
- **While one finger holds the moon, a second can't press Pause, Mute, Start again or a night.** The tap does nothing. Curtain does take a second finger, so a player may expect these to.
- **A screen reader's click can't stop the moon,** and no night is won without stopping her. README.md names this limit.
- **An album goes without warning.** Show me throws it away, as playing again and a reload do. A player who presses Curtain and then Show me loses any picture that they haven't saved. README.md names this limit, but not that Show me is one of the ways.

### What else I tried, and found right

- One try at each of the 100 shows, with random holds, against a separate model of the rules. Curtain ended 57 of them, in the song or a pause, on the first tick that it could, the last, or one between. Every caption, "Left early" mark and saved record agreed.
- Double clicks on Curtain, Show me and Play it again. A reload in the bow. A show that ends by itself while Curtain has the focus. Space, Escape and digits in All shows, during a pause.
- The teacher's marks after the bow, after Start again, and after picking the same show.
- Two tabs on one show, with Curtain in one after a win in the other. The win was kept.
- Storage that's blocked. The night ends with its album, and the page says that it couldn't save.
- Saving a leaver's snapshot, and opening the file.
- Curtain by touch at 320 by 568, 568 by 320 and 390 by 844.

I didn't listen to the sound, or try another browser or a real phone.

## 2027-01-09, a second review, of 406751d

I played the built page in Chromium, looking where the first review didn't, and found four bugs. The first can cost the player a win. None loses a record. The program hasn't changed since that review, so its two bugs stand too.

### Bugs

**1. The shadow's tip can cross the middle of a phone and give no eclipse.**

- Input: on Friday, hold from 1.3 s to the end, and watch C7.
- Right answer: a white ring, and then Total. README.md says that a parent gets a total eclipse "when the dark shadow crosses the middle" of their phone, and the first screen tells the player to do just that. From C7 the moon looks 1.4% wider than the sun, and passes right across it.
- What it did: the middle of C7's phone was inside the dashed outline, and the shadow went across it 14 times. It was on one side at 2.10 s and on the other at 2.11 s, and so on. There was no ring at any crossing, and the album has 99%.
- It decides nights. On Tuesday, hold from 0.5 s to 3.1 s. The very tip crosses C8 five times, and by the second, at 11.23 s, everyone else has had their eclipse. That should be three stars, but it's 11 of 12 and none.
- In a separate model, I made ten tries at each night, with each press and release within 0.3 s of the teacher's. Of the 344 that weren't won, 42 missed only parents whom the shadow had crossed like this.
- README.md does say that seats are looked at on each hundredth of a second, but not that an eclipse can be lost between two of them.

**2. In a high-contrast theme, every night looks as if it has three stars.**

- Input: turn on forced colors, as Windows' contrast themes do, and do nothing on Monday. I used Chromium's emulation of them.
- Right answer: an album with no stars, and nights and shows that can be told from those that were won.
- What it did: the album has three solid white stars beside "1 of 6 parents saw a total eclipse". So has every tab and every show in All shows, won or not, apart from the selected one.
- The song's track and its moving bar vanish too, so there's nothing to time the teacher's marks by.

**3. Typing a show's number can pick another show.**

- Input: in All shows, type 7. Think better of it, wait ten seconds, type 12 and press Enter.
- Right answer: show 12. README.md says to go to a show "by typing its number".
- What it did: it opened show 2. Likewise 4, a wait of ten seconds, and then 5 opens show 45. The digits that it's keeping aren't shown.

**4. On a phone that's on its side, enlarging a snapshot shrinks it.**

- Input: at 844 by 390, finish Monday and tap a picture in the album.
- Right answer: a larger picture. README.md says that you can enlarge one, and the button is labeled "Enlarge".
- What it did: the picture went from 214 pixels wide to 182, with its seat and verdict in 6-pixel type. At 568 by 320 it went to 128, with 4-pixel type.

### For the owner to decide

- **The press on "Start the song" is a hold too, and it can spoil an exact copy of the teacher.** The moon stands still for as long as that click lasts, which the teacher's try and marks don't allow for. README.md says that every show can be won by copying the teacher, and doesn't mention this. With the teacher's holds copied exactly, a click of 0.12 s lost show 90, one of 0.15 s lost shows 27 and 100, and one of 0.2 s lost Friday. A click of 0.05 s or 0.07 s lost show 69, by bug 1. In the model, a click of 0.1 s loses no night by itself, but loses eight if the holds are also 0.1 s early, which README.md allows. One of 0.2 s loses 21.
- **Records that can't be read are dropped without a word.** With the saved text cut short, the page opens on Monday with no stars and says nothing. The old text is kept under another key at the next save, but nothing offers it back. I had to damage it by hand.

### What else I tried, and found right

- The white rings, at 1,019 moments of random tries at the five nights and twelve shows, against the model. Every ring agreed, and so did who had a Total in each album.
- The pixels of 184 enlarged snapshots, drawn without the page's styles, as a saved one is. Just those marked Total show none of the sun, the rest are within three points of their captions, and the words fit the frame.
- The teacher, on three nights and three shows: three stars each time, and no record changed.
- A win while storage was full, and then another once there was room. Both were saved.
- Leaving the page with Space held, winning in another tab, and going Back. The song was paused, and both records were kept.
- A click on the tab that's already selected, which leaves the album or the pause alone. Space in All shows after a click on its heading. A double tap on a picture's Close, and a tap outside it, at four phone sizes.
- Show 97's full house with the sound on and the processor slowed four times. The song kept time.

I didn't listen to the sound, or try another browser, a real phone or Windows.
