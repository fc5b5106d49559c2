# Eclipse at the School Play

A one-button game in a web page. The sun runs back and forth upstage, and the moon circles nearer the audience. Hold the button to make the moon stand still, and sweep its shadow over every parent before the song ends. Each parent goes home with a snapshot of their best moment, which you can enlarge and save.

It's written in Stet, whose pages are experimental. It has only been tried in Chromium.

    stet run --watch    # serves it at http://127.0.0.1:8080, and needs Node 22.15 or later
    stet test           # the tests, some of which need Chromium. --scripts adds those in Python
    stet prove          # the proofs
    stet release        # writes the site to site/dist

## How to play

- **Hold** the big button or Space, or press on the hall. Each of them starts the song too. Escape pauses, and so does leaving the page. The big button or Space carries on. Before the song and in a pause, Space is for one of the small buttons if that has the focus.
- Each parent's phone shows their own view. They get a total eclipse when the dark shadow crosses the middle of it.
- The rows' letters are down the aisle, and the chairs' numbers are along the back.
- The dashed outline is what the shadow would sweep before the song ends if the moon stopped now, and the phones that it would reach get a white ring. When the moon is far upstage, its shadow is too short to reach anyone.
- There are five nights, in any order. Reaching everyone earns a star. Doing it by the end of the song's fourth line earns two, and by the third line, three. The browser keeps your best for each night.
- **Tour** has a hundred more nights, called shows, in any order. In each, some parents leave early, and have to be reached before they go. A green sign on each of them counts down the seconds. **All shows** lists every show's stars. Tap one, or go to it with the arrow keys or by typing its number, and press Enter.
- Once a show is lost, **Curtain** ends it early and goes on to the album.
- After a try with fewer than three stars, **Show me** has the teacher play that night. Their holds are marked on the song's track, and stay there for you to copy.

## The rules

Where the brief is silent, these were decided:

- The costumes are flat discs that face the hall at eye level, and a parent watches from a single point. The sun is its disc, so legs don't count.
- If the moon passes from one side of the sun to the other between two hundredths of a second, that's a total eclipse, so long as the parent is seated for both, and the moon looks at least as large as the sun at both. It counts on the later one. If some sun is showing again by then, the snapshot has the moon dead center, as it was in passing. White rings go by the same rule.
- The best picture is the one with the most sun hidden, to a tenth of a percent. A tie goes to the better centered moon, and then to the earlier picture.
- A ring of sun around the moon isn't total. Percentages are rounded down.
- A small picture with none of the sun hidden says "Not yet" in the song and in a pause, and "Missed" from the bow on, or once its owner has gone.
- In one album, no two parents say the same thing. Each has their own remark for a total eclipse, a ring, 90% or more, 50% or more, less than that, and a miss.
- A latecomer sees nothing until they've sat down.
- A night ends as soon as every parent, latecomers included, has had an eclipse or has gone, or when Curtain is pressed.
- A snapshot marked Total shows none of the sun's disc, and any other shows some. A sliver is drawn as thin as it is, which may be a thousandth of the sun's radius.
- A snapshot has a corona just when it's total. It has a white glint just when it isn't total and hides 90% or more. The glint is at the moon's rim, behind both discs, on the side where most of the sun shows. It's on the left if the moon is dead center, as drawn to a thousandth of the sun's radius.
- In every window that the page fits, an enlarged snapshot is larger than it is in the album. Its words are in type of at least 11 pixels, and are in view with it, Save and Close. The saved file has the same size and layout in any window.
- Time moves in hundredths of a second, and every seat is looked at on each one, whatever the screen's frame rate. A press takes effect from the next frame, so one that's over before then does nothing. If a frame takes over a tenth of a second, the song waits for it.
- The press that starts the song, by mouse, key or finger, doesn't stop the moon in the song's first 0.3 seconds. If it's still down then, it's a hold from then on. Any other press is a hold at once, including one that carries on from a pause.
- Before the song, a finger on the hall starts it, so the page is scrolled from anywhere else. The second half of a double click in the album or All shows doesn't start it, though it may land on the hall.
- Nothing moves or is held unless the song is playing.
- While the song is playing or the children are bowing, only a click or a tap on a night, or Start again, leaves the night. It leaves at once, without asking, since a try is only half a minute. Before the song, in a pause and in the album, Left, Right, Home and End move among the nights too.
- In a high-contrast theme, an earned star is solid and any other is hollow, so a won show has a solid one. The song's track is an outline that fills, and its stars turn hollow as they go out.
- Mute cuts off whatever is sounding, in every tab of the game, and nothing is heard until Unmute. What was cut off doesn't come back.
- In tenths of a second, a time to beat and a leaver's time are rounded down. The player's own time is rounded up, and so is a snapshot's. Stars go by the exact times.
- A night's record is the fewest parents missed, and then the shortest time. A night that's left before its end isn't recorded.

### The tour

- Each show is a night, with its own stars, record and album. A number is the same show for everyone, always, and no two are alike. Show 1 is Monday, except that B8 leaves after the first line.
- The Tour tab counts the shows won, and opens at the lowest unwon show, or else at 1. Once the week is won, so does the page. Winning Friday offers show 1, and winning a show offers the next, if any.
- All shows can be opened before the song, in a pause and in the album. Picking one starts it afresh.
- Every show can be won with three stars by copying the teacher, after a starting press of up to 0.3 seconds, and none is won by doing nothing.
- The shows get harder. Someone who holds whenever any ring shows, 0.3 seconds late, wins at least five of shows 1 to 10, and at most fifteen of shows 51 to 100.
- Every show has a leaver, who goes when a given line ends, from the first to the fifth, and at least a line after sitting down. They see that line's last hundredth of a second, and nothing later. They wear a coat for that line, and then their chair is empty.
- A leaver still counts once, and keeps their best picture from while they were seated. The album marks it "Left early", and so does the saved picture. If the show ends before they're due to go, they haven't left, and it isn't marked.
- Until the bow, a leaver's phone has a white ring just when holding would reach them before they go.
- If they go without a total eclipse, the show is lost, and the page says so at once. The song goes on for the others, and the stars on its track go out.

### Curtain

- Curtain is there once the player's show is lost, in the song and in a pause. It's never there while the show can be won, in the week, or for the teacher.
- Everyone goes home with a snapshot, so it can't be pressed until the last latecomer has sat down. Until then it's dimmed and counts down, and the page says who it's waiting for.
- It stops the song where it is. The children bow, the page says that the show is lost, and the album has the pictures as they stand. Only those who had already gone are marked "Left early".
- That's a finished try. Everyone without a total eclipse is missed, and the record goes by the usual rule. Curtain never earns a star or makes a record worse, and a try in which it isn't pressed is like any other.
- Pressing it isn't a hold. Enter presses it, and so does Space in a pause, but in the song Space is only a hold.
- It appears without taking the focus, or covering the hall or the big button. It doesn't move them either, unless it brings a scrollbar that takes up room. In the song it has the place of All shows, which can't be opened then, and in a pause both are there.

### The teacher

- Show me goes by the stars in that album, whatever the night's record is.
- The teacher plays a night from its start and earns three stars, with at most five holds. Each hold and each gap is at least 0.3 seconds. The same holds, all a tenth of a second early or late, still earn three stars. Show 23 is won before its last hold, which is listed and marked all the same.
- The player's holds don't stop the moon meanwhile. Pausing, Mute and leaving work as in any song. After the bow, or on Start again, that night is ready for the player, with no album.
- However the teacher's try ends, their holds stay marked on the track for the player's tries of that night, until another night is chosen or the page is reloaded. The marks only guide, and those tries earn stars as usual.
- Only the player's own finished try changes a record, and only that night's. The teacher never earns the player anything.

### Limits

- Holding is the only way to stop the moon, as the brief says. A screen reader's click starts the song, but can't stop her.
- Albums aren't kept. One goes for good on a reload, on playing again, on Show me or on choosing another night, apart from any pictures that were saved by hand.
- All shows keeps typed digits however long you wait, so typing 7 and then 12 opens show 2.
- Where a scrollbar takes up room, the hall and the big button can move by up to 15 pixels as Curtain appears.
- Pause, Mute and Start again ignore a second finger while the first holds the moon.
- Damaged records are dropped without a word, or shown as they are.
- White rings and the dashed outline stay in the bow after Curtain, though there's nothing left to hold for.
- A snapshot from a leaver's last moment can read a tenth of a second later than they were said to go.

### Proved

The proofs cover the rules. What the page draws from them, such as a picture, a caption or the time to beat, is only tested. A tick is a hundredth of a second, and coverage is how much of the sun is hidden.

**What a seat sees** (sight.stet, sightlines.stet)

- In a total eclipse at a tick, the moon is nearer than the sun and hides all of it, taken at every millimeter. In any other, an edge of the sun can be seen. In a miss, nothing inside the sun's rim is hidden.
- The only other total eclipse is when the moon changes sides between two ticks, and looks at least as large as the sun at both. That always is one.
- Coverage is 100% just in a total eclipse, and zero just in a miss. The figures in between are only tested, and the glint and the best picture both go by them.
- The moon's place and size in a picture are right to two thousandths of the sun's radius, except that one caught between two ticks is drawn dead center, and its size is only tested. In every picture, it hides all of the sun just in a total eclipse, and none of it just in a miss.

**The glint** (glint.stet)

- A picture is given a glint just when it isn't total and its coverage is 90% or more. The glint is on the side where more of the sun shows, or the left in a tie, and some sun always shows there.

**The remarks** (remarks.stet)

- Parents in different chairs never make the same remark, whatever their pictures show. Which remark goes with which picture is only tested.

**A performance** (performance.stet, seat.stet, nights.stet)

- Each parent on the night's seating chart counts once, and nobody else does. A night is won just when they've all had a total eclipse. The charts themselves are only tested.
- A parent's picture is of a moment that really happened in that try, as seen from their own chair, after they sat down and before they left.
- It's the best of all that they saw, with ties settled as above. They're counted just when they've seen a total eclipse, at a tick or between two that they sat through, and nothing takes that away. When a night ends, everyone has a picture.
- The moon takes one step on each tick when it isn't held, and doesn't move when it is. It's always between the sun and the chairs. The paths that the children follow are only tested.
- A leaver goes as one of the first five lines ends, and at least a line after sitting down. A show is lost just when someone has gone without a total eclipse. It then stays lost, and can't be won.
- A night is over just when the song has ended, everyone has had a total eclipse or gone, or Curtain has ended it. After that, nothing in it changes.

**The white rings** (reach.stet, performance.stet)

- If a seat has a white ring, a moon that stands still from that tick on gives it a total eclipse before the song ends, and before its owner goes, unless Curtain ends the show first. That every such seat gets a white ring is only tested.

**Stars and records** (score.stet, records.stet)

- A win earns a star, even on the last note, and a night with a parent missed earns none. A win by the end of the fourth line earns two, and by the end of the third, three.
- When a score is entered, it becomes that night's record if it's better, and otherwise the record stays. No other record changes, and no night or show loses a star.
- Entering a show that Curtain ended changes no stars, and makes no record worse.
- The night to offer first is the earliest without a star, with the week before the tour. The show to offer is the lowest without one, or else show 1. That the page opens on them is only tested.

That the page saves each score by these rules, keeps the other records as it does so, and reads them all back, is only tested.

**A try on the page** (game.stet, state.stet, app.stet)

These assume that Stet's experimental model of a page is right. They say what a hold, a pause or Curtain does to a try. What sets each one off is only tested. So it isn't proved that only its button brings down the curtain, or that a try is thrown away only when the player asks.

- Nothing is held, and no tick is played, unless the song is playing.
- In the player's try, the moon stands still for a tick just if something is held, except that the press which started the song doesn't count for the first 0.3 seconds. Any other new press stops her at once. Letting go of one key or finger leaves the others held.
- In the teacher's try, it stands still just when the teacher holds, whatever the player presses. Neither takes over the other's try. Looking up the teacher's holds is only tested.
- Curtain ends a try just when it's the player's, it's lost, it's in the song or a pause, and everyone has sat down. Otherwise it does nothing. It moves nobody, changes no picture and earns no star.
- The bow starts just when the night is over, and no album comes before then. The teacher's try has no album.
- A score is saved only for a try that the player played to its end or ended with Curtain, and never for the teacher's. Nothing else writes to the browser's storage, apart from Mute.

### Only tested

No claim says what the page draws, or when a tick is played.

- The coverage of a partial eclipse or a ring, against a slow model that traces lines of sight, and its rounding.
- Where the chairs are, how many come on each night, when they come and go, and how the children move.
- That the teacher earns three stars on all 105 nights, on time or up to a tenth of a second early or late, with holds that a person could make. That a player who copies them does too, after a starting press of up to 0.3 seconds. That doing nothing wins none of them.
- That the shows differ, vary and haven't changed. That they get harder, going by their parents and leavers, and by a simulated player who obeys the rings. No person has played them.
- That every seat leaves at least 0.3 seconds, in one stretch, in which to stop the moon, and that it has a ring for as long as stopping would reach it. Both are tried for every night, seat and place on the moon's path, as if the parent stayed to the end. A leaver's ring is tried on each tick of the sun's last lap before they go, at every 17th place.
- That the shadow is drawn over just the seats that see an eclipse at that tick, and that the dashed outline goes as far as the shadow will. That every seat under the outline is reached by holding, wherever the moon stops with the whole song to go.
- That the page shows the same children, shadows, rings and pictures as the rules at 10, 24, 60 and 144 frames a second, and after a stall or a pause.
- That the costumes are drawn at the rules' sizes, that each snapshot and its glint or corona agree with its caption, and that no thumb, head, tree or blur covers the sun. The tests measure the shapes in Chromium, and don't look at pixels.
- That the hall's labels line up with their seats, and cover no phone or ring. That the exit signs cover no phone, ring or label, in a few of the fullest shows.
- That no night of the week can be cut short, and that Curtain waits at most 5.5 seconds for a latecomer. That it's in view at 1280 by 800 and on a small phone, either way up, and that in some eighty window sizes, with no scrollbar, it neither covers nor moves the hall or the big button.
- That a win which is shown in the time that the album asked for, or less, earns that star. Every time is tried, on every night. That no leaver goes before the time that's given.
- That the teacher's marks stay and go when they should.
- That no key leaves a night in the song or the bow. Some twenty keys are tried, from every night's tab.
- Saving: after a reload, from several tabs at once, and when storage is full or can't be read. A browser has no lock on its storage, so if two tabs finish within a few milliseconds, one record may be lost.
- The rest of the page: turning presses into holds, pausing, picking a show, the signs and coats, its figures and words, and fitting windows from 320 by 568 pixels, either way up.

A script, test/contrast.py, looks at the built page's pixels with Chromium's forced colors, dark and light. It checks the shape of every star on seven screens, and that the track, its bar and a teacher's mark can be seen. No real Windows theme has been tried.

Another, test/enlarge.py, measures a leaver's enlarged snapshot in 49 window sizes, and all 24 of a full house in three of the smallest.

A third, test/mute.py, listens to the built page in Chromium. It checks that there's sound, and silence within a tenth of a second of Mute, but nothing checks how it sounds. Hiding the tab is tested, but a test can't move to another window and leave the page in view. That pauses it too, as tried by hand.

### Checked as it runs

- The limits on a chair's number, a beat, a place, a radius and a coverage, wherever they aren't proved.
- That tour.txt can be read, and keeps to those limits. That's checked as the page is built.
- That the page connects to no other site (package.stet).

## The code

It's all in site/src.

| Part | Files |
|-|-|
| Rules, with no vars or views | sight, sightlines, glint, seat, performance, game, nights, staging, tour, lessons, seating, song, score, records, reach |
| State, input and sound | state, controls, hall_press, curtain, sound |
| The hall | hall, audience, leavers, seat_labels, costumes, scenery, backdrop, shadow, perspective |
| The snapshots | photo, quirks, contact_sheet, snapshot, album, keepsake |
| The rest of the page | app, notice, programme, week, show_picker, song_sheet, instructions, stars |
| Words | script, wording, captions, remarks, families |

The shows are listed in tour.txt. They and the teacher's holds were found by a search, which isn't kept, since a show must never change.

The page uses Stet's look, icons, tabs and dialog. It leaves widgets/shortcuts, which runs a command when a key goes down, because the game needs to know how long one is held. The list of shows leaves widgets/combobox, because all hundred should be seen with their stars without typing, and widgets/list_keys, which moves along a row or a column but not a grid.
