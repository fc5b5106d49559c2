# Eclipse at the School Play

This is a one-button game in a web page. The sun runs back and forth upstage, and the moon circles nearer the audience. You hold the button to make the moon stand still, and try to sweep its shadow over every parent before the song ends. Each parent goes home with a snapshot, which you can enlarge and save.

It's written in Stet, whose pages are experimental, and it has only been tried in Chromium.

## Running it

    stet run --watch    # serves it at http://127.0.0.1:8080, and needs Node 22.15 or later
    stet test           # runs the tests, some of which need Chromium. --scripts adds those in test/
    stet prove          # proves the claims
    stet release        # writes the site to site/dist

## How to play

- Hold the big button or Space, or press on the hall. Each of them starts the song too.
- Each parent's phone shows their own view. They get a total eclipse when the dark shadow crosses the middle of it.
- The dashed outline is what the shadow would sweep before the song ends if the moon stopped now, and the phones that it would reach get a white ring. When the moon is far upstage, its shadow reaches nobody.
- Escape pauses, and so does leaving the page. The big button or Space carries on.
- The week has five nights, and **Tour** has a hundred more, called shows. You can play them in any order. In a show, some parents leave early, and a green sign counts down to when each will go.
- If you're stuck, **Show me** has the teacher play the night. If a show is lost, **Curtain** ends it early.

To win Monday, click "Start the song", and hold Space from 0.5 s to 3.5 s. This command does that in a simulated browser:

    stet eval site/src/app.stet 'tab = open_game(); play(tab, [0.5s, 3.5s]); wait_for_album(tab); tab.texts(css("#summary"))'

Its answer is "All 6 parents saw a total eclipse, in 10.5 s. Even the tree is impressed."

## The rules

A tick is a hundredth of a second, coverage is how much of the sun is hidden, and a leaver is a parent who goes early.

### What must always hold

The first four are from the brief, SPEC.md.

1. Holding the button makes the moon stand still. A night is won when every parent has had a total eclipse before the song ends.
2. Coverage is worked out separately from each seat's view of the two costumes.
3. An eclipse is total only when the moon is nearer and hides the whole sun.
4. Each seat counts once and keeps its best picture, from while its parent was seated. Everyone goes home with a snapshot.
5. A snapshot of a total eclipse is marked Total, has a corona and shows none of the sun's disc. Any other shows some, has no corona, and has a glint just when it hides 90% or more.
6. Until the bow, a white ring means that holding gives that parent an eclipse, before the song ends and before they go.
7. Copying the teacher wins every night with three stars, after a starting press of up to 0.3 seconds. Doing nothing wins none.
8. A win that's shown in the time that the album asked for, or less, earns that star.
9. Only the player's own finished try changes a record, and only that night's. The teacher never earns the player anything.
10. Curtain never ends a show that could be won, earns a star or makes a record worse. A try without it is like any other.
11. In the song and the bow, only a click or a tap on a night, or Start again, leaves the night. It leaves at once, without asking.
12. Mute cuts off all sound, in every tab of the game, and nothing is heard until Unmute. What was cut off doesn't come back.

### Eclipses and snapshots

- The costumes are flat discs that face the hall at eye level, and a parent watches from a single point. Legs don't count, and a ring of sun around the moon isn't total.
- A moon that passes from one side of the sun to the other between two ticks gives a total eclipse on the later one, if the parent is seated and the moon looks at least as large as the sun at both. White rings go by this too. If some sun shows again by then, the snapshot has the moon dead center.
- The best picture has the most coverage, to a tenth of a percent. A tie goes to the better centered moon, and then to the earlier picture. Percentages are rounded down.
- A sliver of sun is drawn as thin as it is, down to a thousandth of the sun's radius. A glint is white, and is at the moon's rim, behind both discs, on the side where more sun shows. It's on the left if the moon is drawn dead center.
- A small picture with no coverage says "Not yet". It says "Missed" from the bow on, or once its owner has gone.
- No two parents in an album say the same thing. Each has a remark for a total eclipse, a ring, 90% or more, 50% or more, less than that, and a miss.
- In every window that the page fits, an enlarged snapshot is larger than it is in the album. Its words are at least 11 pixels in size, and are in view with it, Save and Close. The saved file is the same in any window.

### Time and presses

- Nothing moves or is held unless the song is playing. Every seat is looked at on every tick, whatever the frame rate. If a frame takes over a tenth of a second, the song waits for it.
- A press takes effect from the next frame, so one that's over before then does nothing.
- The press that starts the song doesn't stop the moon in the first 0.3 seconds, and is a hold from then on. Any other is a hold at once, even one that carries on from a pause.
- A finger on the hall starts the song, so the page is scrolled from elsewhere. The hall doesn't carry on from a pause, and the second half of a double click in the album or All shows doesn't start the song.
- Before the song and in a pause, Space presses a small button that has the focus. At those times and in the album, Left, Right, Home and End move among the nights, and All shows can be opened.
- A night ends with the song, with Curtain, or as soon as every parent, latecomers included, has had an eclipse or gone.

### Stars and records

- A win earns a star. It earns two by the end of the song's fourth line, and three by the end of the third.
- The browser keeps a record for each night, which is the fewest parents missed, and then the shortest time.
- Times are shown in tenths of a second. A time to beat and a leaver's time are rounded down, and the player's and a snapshot's are rounded up. Stars go by the exact times.
- In a high-contrast theme, an earned star is solid and any other is hollow. The song's track is an outline that fills, and its stars turn hollow as they go out.

### The audience

- The rows' letters are down the aisle, and the chairs' numbers are along the back.
- A latecomer sees nothing until they've sat down.
- Every show has a leaver, who goes as one of the first five lines ends, at least a line after sitting down. They wear a coat for that line, see its last tick, and leave an empty chair. Their phone has a white ring whenever holding would reach them in time.
- A leaver's picture is marked "Left early", in the album and when it's saved, unless the show ended before they were due to go.
- If a leaver goes without a total eclipse, the page says at once that the show is lost. The track's stars go out, and the song goes on for the others.

### The tour

- Each show has its own stars, record and album. A number is always the same show, and no two are alike. Show 1 is Monday, except that B8 leaves after the first line.
- The shows get harder. Someone who holds whenever a ring shows, 0.3 seconds late, wins at least five of the first ten, and at most fifteen of the last fifty.
- The Tour tab counts the shows won, and opens at the lowest unwon one, or else at 1. So does the page, once the week is won. Winning Friday offers show 1, and winning a show offers the next, if any.
- All shows lists every show's stars. You tap one, or go to it by the arrow keys or its number and press Enter, and it starts afresh.

### Curtain

- Curtain is there just when the player's own show is lost, in the song and in a pause. Until the last latecomer has sat down, it can't be pressed. It's dimmed and counts down, and the page says who it's waiting for.
- It stops the song where it is. The children bow, the page says that the show is lost, and the album has the pictures as they stand. That's a finished try, in which everyone without a total eclipse is missed.
- Pressing it isn't a hold. Enter presses it, and so does Space in a pause, but in the song Space is only a hold.
- It appears without taking the focus or covering the hall or the big button, and moves them only if it brings a scrollbar. In the song it has the place of All shows, and in a pause both are there.

### The teacher

- Any album with fewer than three stars offers Show me, whatever the night's record is.
- The teacher plays from the start with at most five holds, and each hold and gap is at least 0.3 seconds. The same holds, all a tenth of a second early or late, still earn three stars. Show 23 is won before its last hold, which is listed and marked all the same.
- The player's holds don't stop the moon meanwhile, but pausing, Mute and leaving work as usual. After the bow, or on Start again, the night is ready for the player, with no album.
- The teacher's holds stay marked on the song's track until another night is chosen or the page is reloaded. The marks only guide, so the player earns stars as usual.

## Limits

- Holding is the only way to stop the moon. A screen reader's click starts the song, but can't stop her.
- Albums aren't kept. A reload, playing again, Show me or choosing another night throws one away, apart from any pictures that were saved by hand.
- All shows keeps typed digits however long you wait, so 7 and then 12 opens show 2.
- Where a scrollbar takes up room, the hall and the big button can move by up to 15 pixels as Curtain appears.
- Pause, Mute and Start again ignore a second finger while the first holds the moon.
- Damaged records are dropped without a word, or shown as they are.
- White rings and the dashed outline stay in the bow after Curtain, when there's nothing left to hold for.
- A snapshot from a leaver's last moment can read a tenth of a second later than they were said to go.

## What's proved

**What a seat sees** is proved in sight.stet, sightlines.stet, glint.stet and remarks.stet.

- In a total eclipse at a tick, the moon is nearer and hides every millimeter of the sun. Otherwise an edge of the sun can be seen, and in a miss nothing inside its rim is hidden. A pass between two ticks, by the rule above, is the only other total eclipse, and always is one.
- Coverage is 100% just in a total eclipse, and zero just in a miss. A picture's moon hides all or none of the sun in just the same cases.
- The moon's place and size in a picture at a tick are right to two thousandths of the sun's radius. One caught between ticks is dead center, and its size is only tested.
- A picture is given a glint just when the rules say, on the side that they say, and some sun always shows there.
- Parents in different chairs never make the same remark.

**A performance** is proved in performance.stet, seat.stet, nights.stet and reach.stet.

- Each parent on the seating chart counts once, and nobody else does. They're counted just when they've seen a total eclipse, and nothing takes that away. A night is won just when they all have.
- A parent's picture is of a moment that really happened while they were seated, as seen from their chair, and is the best that they saw. When a night ends, everyone has one.
- The moon takes one step on each tick unless it's held, and is always between the sun and the chairs.
- A leaver goes as one of the first five lines ends, at least a line after sitting down. A show is lost just when someone has gone without a total eclipse, and then it can't be won.
- A night is over just when the rules say, and then nothing in it changes.
- If a seat has a white ring, a moon that stands still from then on gives it a total eclipse before the song ends and before its owner goes, unless Curtain ends the show first.

**Stars and records** are proved in score.stet and records.stet.

- A win earns one star, two or three by the rule above, and anything else earns none.
- A score becomes its night's record just if it's better. No other record changes, and no night loses a star. A show that Curtain ended changes no stars.
- The night to offer first is the earliest without a star, with the week before the tour. The show to offer is the lowest without one, or else show 1.

**A try on the page** is proved in game.stet, state.stet and app.stet, assuming that Stet's experimental model of a page is right.

- Nothing is held, and no tick is played, unless the song is playing.
- In the player's try, the moon stands still just when something is held, apart from the starting press's first 0.3 seconds. Letting go of one key or finger leaves the others held. In the teacher's, it stands still just when the teacher holds. Neither takes over the other's try.
- Curtain ends a try just when it's the player's, it's lost, it's in the song or a pause, and everyone has sat down. It moves nobody, changes no picture and earns no star.
- The bow starts just when the night is over, and no album comes before then. The teacher's try has none.
- A score is saved only for a try that the player finished. Nothing else writes to the browser's storage, apart from Mute.

## What's only tested

No claim says what the page draws or says, when a tick is played, or what sets off a hold, a pause or Curtain. So it isn't proved that only its button brings down the curtain, or that a try is thrown away only when the player asks.

- **Coverage** between none and all is compared with a slow model that traces lines of sight. The glint and the best picture both go by it. Which remark goes with which picture is tested too.
- **The nights** have the right chairs, seating charts and paths for the children. The shows differ, get harder and haven't changed, though no person has played them. No night of the week can be cut short, and Curtain waits at most 5.5 seconds.
- **The teacher's holds** are looked up and played on all 105 nights, on time, early, late and after a starting press. Doing nothing is played on each too.
- **White rings** are shown for every seat that holding would reach, and every seat leaves 0.3 seconds in one stretch to stop the moon. That's tried for every night, seat and place on the moon's path, as if nobody left. A leaver's ring is tried through the sun's last lap before they go, at every 17th place.
- **The hall** draws the costumes at the rules' sizes, its shadow over just the seats that see an eclipse, and its outline as far as the shadow will go. It agrees with the rules at 10, 24, 60 and 144 frames a second, and after a stall or a pause. Its labels, and the exit signs of a few full shows, cover no phone or ring.
- **Snapshots** agree with their captions, and nothing but the moon covers the sun. These tests measure shapes in Chromium, and not pixels.
- **Times** that are shown can be relied on. On every night, a win in the time to beat earns its star, and no leaver goes before their time.
- **Records** are saved by the rules and read back, even with several tabs at once, and the page opens on the night to offer. The game goes on when storage is full or can't be read. Storage has no lock, so if two tabs finish within a few milliseconds, one record may be lost.
- **The controls** are tried by mouse, key and finger. Some twenty keys are tried from every night's tab, and none leaves the song or the bow. The teacher's marks stay and go when they should.
- **The layout** fits windows from 320 by 568 pixels, either way up. Curtain is in view in three sizes, and moves and covers nothing in some eighty, where no scrollbar takes up room.

Three scripts in test/ try the built page. contrast.py looks at the stars and the track in Chromium's forced colors, but no real Windows theme has been tried. enlarge.py measures enlarged snapshots in 49 window sizes. mute.py listens for sound, and for silence within a tenth of a second of Mute, but nothing checks how it sounds. Pausing on a move to another window has only been tried by hand.

The limits on a chair's number, a beat, a place, a radius and a coverage are checked as the page runs, wherever they aren't proved. So is the rule in package.stet that it connects to no other site. tour.txt is checked as the page is built.

## The code

It's all in site/src, where a file's tests and styles are beside it.

| Part | Files |
|-|-|
| Rules, with no vars or views | sight, sightlines, glint, seat, performance, game, seating, song, score, records, reach |
| The nights, each of which is one Booking | nights, tour, booking, staging, lessons |
| State, input and sound | state, controls, hall_press, curtain, sound |
| The hall | hall, audience, leavers, seat_labels, costumes, scenery, backdrop, shadow, perspective |
| The snapshots | photo, quirks, contact_sheet, snapshot, album, keepsake |
| The rest of the page | app, notice, programme, week, show_picker, song_sheet, instructions, stars |
| Words | script, wording, captions, remarks, families |
| What the tests share | page_helpers, rule_helpers, eclipse_model |

The shows are listed in tour.txt. They and the teacher's holds were found by a search, which isn't kept, since a show must never change. The scripts share chromium.py and hands.js, and each adds the other .js files that it names.

The page uses Stet's look, icons, tabs and dialog. It leaves widgets/shortcuts, which runs a command when a key goes down, because the game needs to know how long one is held. The list of shows leaves widgets/combobox, because all hundred should be seen with their stars without typing, and widgets/list_keys, which moves along a row or a column but not a grid.
