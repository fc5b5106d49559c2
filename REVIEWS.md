# Reviews

## 2027-01-09, of 68122d8

I played the built page in Chromium, by mouse, keys and touch, and found two small bugs. Neither loses a record or gives the wrong stars.

### Bugs

**1. The album asks for a time that the player has just made, and withholds the star.**

- Input: in show 4, hold from 2.5 s to 9.1 s, and wait for the album.
- Right answer: a time to beat that would earn the star. README.md gives three stars for a win by the end of the third line, which is at 17.04 s here. This win takes 17.10 s, so two stars are right, but 17.1 s isn't the limit.
- What it did: it gave two stars and said "All 9 parents saw a total eclipse, in 17.1 s. Do it in 17.1 s for another star."
- Show 18, held from 5.9 s to 12.0 s, says the same with 15.2 s. In 85 of the shows, the limit for three stars falls between two tenths of a second, as these do. No night of the week's does.
- A leaver's time reads late too. Show 94 says "A6, A8 and B7 leave after line 1, at 4.7 s", and they go at 4.64 s.

**2. The hall and the big button jump as Curtain appears, in a window whose scrollbar takes up room.**

- Input: in desktop Chromium with its usual 15-pixel scrollbar, and a page of 1366 by 768, do nothing in show 20. It's lost at 5.2 s.
- Right answer: both stay where they are. README.md says that Curtain "appears without taking the focus, or covering or moving the hall or the big button", and the ticket asks for that too.
- What it did: a scrollbar appeared, and both moved 7.5 pixels left, in the middle of the song.
- At 1024 by 768 in show 19, and at 768 by 1024 in show 1, the hall also gets 15 pixels narrower, and the big button goes up by 11.
- Doing nothing, it happens in 21 shows at 1366 by 768, in 13 at 1536 by 864 and in 12 at 1280 by 720. It happened in 10 of the 14 sizes that I tried, and in no show at 1280 by 800.

### For the owner to decide

- **Curtain can't always be pressed when it appears.** Do nothing in show 7, and it's dimmed from 5.2 s to 10.4 s, waiting for B1. In a pause it stays at "in 6 s", and the only way to the album is to carry on. The ticket has no such wait. This is the question at the top of README.md, whose figures (27 shows, at most 5.5 s) are right.
- **While one finger holds the moon, a second can't press Pause, Mute, Start again or a night.** The tap does nothing. Curtain does take a second finger, so a player may expect these to.
- **A screen reader's click can't stop the moon,** and no night is won without stopping her. README.md names this limit.
- **An album goes without warning.** Show me throws it away, as playing again and a reload do. A player who presses Curtain and then Show me loses any picture that they haven't saved. README.md names this limit, but not that Show me is one of the ways.

### What else I tried, and found right

- One try at each of the 100 shows, with random holds, against a separate model of the rules. Curtain ended 57 of them, in the song or a pause, on the first tick that it could, the last, or one between. Every caption, "Left early" mark and saved record agreed.
- Double clicks on Curtain, Show me and Play it again. A reload in the bow. A show that ends by itself while Curtain has the focus. Space, Escape and digits in All shows, during a pause.
- The teacher's marks after the bow, after Start again, and after picking the same show.
- Two tabs on one show, with Curtain in one after a win in the other. The win was kept.
- Storage that's blocked. The night ends with its album, and the page says that it couldn't save.
- Saving a leaver's snapshot, and opening the file.
- Curtain by touch at 320 by 568, 568 by 320 and 390 by 844.

I didn't listen to the sound, or try another browser or a real phone.
