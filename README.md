# The Round That Never Ends

Miniature golf on a course that builds each new hole from your last one. After every hole, a
greenskeeper studies your strokes. The next hole blocks your favorite habit, and is built so that
one of your misses is a hole in one. The holes join into one long map, each with a sign that
explains it.

It's a web page of HTML and SVG, written in Stet, whose pages are experimental. It has only been
tried in Chromium.

    stet run --watch    # serves it at http://127.0.0.1:8080
    stet prove          # proves the claims
    stet test           # runs the tests, which need Node 22.15 or later and Chromium
    stet release        # writes the site to site/dist

## Playing

Drag back from anywhere on the green, and let go. For an exact shot, use the sliders, or the arrow
keys and then Space. On each new hole, a red ball shows your favorite shot failing and a gold one
shows your miss dropping. Hit that miss again, and you have an ace.

Scroll down the map for earlier holes. The notebook shows which habit is in the lead, and the
scorecard has the log of every stroke.

## Decisions that the brief left open

- **A habit** has to show in at least two of the last eight strokes. With no habit, the hole is
  still built for a miss, and its sign says that none was found. A tie goes to the one that's
  higher in this table.

  | Habit | A stroke shows it if | The next hole has |
  |-|-|-|
  | Banks left, or right | the first rail that it touches is on that side of the map | water along those rails |
  | Hits too hard | it misses, with at least 25 points more power than the distance needs | a lake at the far end |
  | Leaves it short | it was too soft to reach the cup, and didn't roll that far | sand across the green |
  | Aims at the flag | it's within 4° of the cup, and isn't a tap-in | a windmill in the way |

- **The favorite shot** is one of the strokes that showed the habit. From the new tee, it ends in
  water or sand.
- **A replay** is the same aim and power, hit from the new tee.
- **A miss gets one hole,** and the last hole's misses are tried first. If none is left, or no
  draft passes its replays, the hole is a plain one. That blocks nothing, and its sign says why.
- **Scoring.** Water sends the ball back, and costs only that stroke. After eight strokes the ball
  is picked up, and the hole scores nine. Par is 3, or 2 on a plain hole.
- **There's no way to stop, or to start over,** short of clearing the site's data. Each stroke is
  saved in the browser as it's hit, and tabs share one round. There's room for about 2,000 holes.
  If a save fails, the page says so and plays on.

## The rules, and how they're kept

**Proved,** for every call that returns:

- **The miss drops.** On every tailored hole, the chosen miss is a stroke that didn't drop, and
  playing it from the tee scores a hole in one. The favorite shot ends in water or sand. These hold
  because every draft is checked by replaying both, and a plain hole is used if none passes. They're
  checked again whenever a saved round is read. (design.stet, round.stet)
- **The greenskeeper cites only what's in the log.** A new hole's miss is in the log. Its habit
  shows in at least two of the last eight strokes, no other habit shows in more, and the strokes
  that it cites are just those that show it. A tailored hole only goes without a habit if there's
  none. (greenskeeper.stet, round.stet)
- **Finished holes and their scores never change.** Nothing that can be done to a round removes a
  hole, redesigns one, takes a stroke back, or adds a stroke to a finished hole. (round.stet)
- **The round never ends.** Walking on always leaves a hole to play. (round.stet)

**Only tested:**

- The physics, including that the ball stays inside the rails and comes to rest.
- Whether a given stroke shows a given habit, and gathering the holes' strokes into one log. The
  proofs use the same functions for those as the code does.
- That building usually succeeds. Six imaginary golfers each have to get at least nine tailored
  holes in ten.
- That each habit's own hazard is on the hole, and that the sign's words match the hole.
- The sums on the scorecard, the drawings, the controls, saving, and two tabs playing at once.

The sounds aren't tested. A saved round that's edited by hand can have any scores and citations.

## The code

It's all in site/src, with each file's tests and styles beside it.

| Part | Files |
|-|-|
| The ball | geometry, layout, physics, slingshot |
| The round | stroke, habits, hole, round |
| Building a hole | greenskeeper chooses the brief. builder makes drafts with outlines, hazards and routing. design judges them, and stock has the fixed holes |
| Words | notes, words |
| State | game, aiming, keys, replays, playback, sound |
| The map | course, plot, green, ball, sign, garden, scenery, drawing |
| The clubhouse | app, scoreboard, controls, notebook, tools, records, help |

The page uses Stet's look, icons, dialog, tabs, toasts, shortcuts and data_table. It leaves out
extra/zoomable, since a drag on the map has to be a putt and not a pan, and that part frames one
whole picture while this map has no end. The map is a long list that scrolls instead.
