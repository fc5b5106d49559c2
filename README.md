# Eclipse at the School Play

A one-button game in a web page. The sun runs back and forth upstage, and the moon circles nearer the audience. Hold the button to make the moon stand still, and sweep its shadow over every parent before the song ends. Each parent goes home with a snapshot of their best moment, which you can enlarge and save.

It's written in Stet, whose pages are experimental. It has only been tried in Chromium.

    stet run --watch    # serves it at http://127.0.0.1:8080, and needs Node 22.15 or later
    stet test           # the tests, some of which need Chromium
    stet prove          # the proofs
    stet release        # writes the site to site/dist

## How to play

- **Hold** the big button or Space, or press on the hall. Escape pauses, and so does leaving the page.
- Each parent's phone shows their own view. They get a total eclipse when the dark shadow crosses the middle of it.
- The dashed outline is what the shadow would sweep if the moon stopped now, and the phones that it would reach get a white ring. When the moon is far upstage, its shadow is too short to reach anyone.
- There are five nights, in any order. Reaching everyone earns a star. Doing it by the end of the song's fourth line earns two, and by the third line, three. The browser keeps your best for each night.

## The rules

Where the brief is silent, these were decided:

- The costumes are flat discs that face the hall at eye level, and a parent watches from a single point. The sun is its disc, so legs don't count.
- The best picture is the one with the most sun hidden. A tie goes to the better centered moon, and then to the earlier picture.
- A ring of sun around the moon isn't total. Percentages are rounded down.
- A latecomer sees nothing until they've sat down.
- A night ends as soon as everyone has had an eclipse.
- Time moves in hundredths of a second, and every seat is looked at on each one, whatever the screen's frame rate.

### Proved

- An eclipse is total only if the moon is nearer than the sun and blocks the line of sight to all of it, taken at every millimeter. If it isn't total, an edge of the sun can be seen. Coverage is full only in a total eclipse. (sight.stet, sightlines.stet)
- A kept picture has the coverage that its own chair had of the scene that it records, from a time when its owner was seated. (seat.stet)
- Each parent is listed once, and none is left out. A night is won just when they all have an eclipse. (performance.stet)
- On each tick, a seat's coverage becomes the greater of what it had and what it sees, and it gains an eclipse just when it sees a total one. Nothing takes either away.
- On a tick when the moon is held, it doesn't move. Once the song has ended or the night is won, nothing changes.
- A night with a parent missed earns no stars, and a new score never lowers the stars of any night. (score.stet, records.stet)

### Only tested

- The coverage of a partial eclipse or a ring, against a slow model that traces lines of sight, and the tie between pictures.
- Where the chairs are, who comes on each night and how the children move.
- That every night can be won with three stars, that doing nothing never wins, and that every seat leaves at least 0.3 seconds in which to stop the moon.
- That the shadow is drawn over just the seats that see an eclipse, and that the white rings tell the truth.
- All of the page: turning presses into holds, pausing, the figures and pictures that it shows, saving, and fitting small screens.

The sound is run by a test, but nothing checks how it sounds.

## The code

It's all in site/src.

| Part | Files |
|-|-|
| Rules, with no vars or views | sight, sightlines, seat, performance, nights, seating, song, score, records, reach |
| State, input and sound | show, controls, sound |
| The hall | hall, audience, costumes, scenery, backdrop, shadow, perspective |
| The snapshots | photo, quirks, contact_sheet, album, keepsake |
| The rest of the page | app, week, song_sheet, instructions, stars |
| Words | script, captions, families |

The page uses Stet's look, icons, tabs and dialog. It leaves widgets/shortcuts, which runs a command when a key goes down, because the game needs to know how long one is held.
