# The Round That Never Ends

Miniature golf on a course that builds each new hole from your last one. After every hole, a
greenskeeper studies your strokes. The next hole blocks your favorite habit, and is built so that
one of your misses is a hole in one. The holes join into one long map, each with a sign that
explains it. Every nine holes are a match between you and him.

It's a web page of HTML and SVG, written in Stet, whose pages are experimental. It has only been
tried in Chromium.

    stet run --watch     # serves it at http://127.0.0.1:8080
    stet prove           # proves the claims
    stet test --scripts  # runs the tests, which need Node 22.15 or later and Chromium
    stet release         # writes the site to site/dist

## Playing

Drag back from anywhere on the green, and let go. For an exact shot, use the sliders, or the arrow
keys and then Space. With Shift, an arrow is worth 10, on a slider too. On each new hole, a red ball
shows your favorite shot failing and a gold one shows your miss dropping. Hit that miss again, and
you have an ace.

A finger that lands on the green or its rails putts, wherever it goes next, and one on the lawn
scrolls the map. Lifting it within 12 pixels of where it landed plays nothing. A second finger calls
the putt off, and none putts until all have lifted.

Scroll down the map for earlier holes. The notebook shows which habit is in the lead, and the
scorecard has your matches and the log of every stroke.

## The contest

- **Caught.** A hole that blocks a habit catches you at the first stroke that doesn't drop, and
  either shows that habit or ends in water. Other holes catch nobody.
- **Sand.** You're playing from sand if the last stroke on this hole that didn't end in water ended
  in the sand. Such a stroke shows neither "Hits too hard" nor "Leaves it short", so it isn't marked,
  caught, cited or trapped for either. It still shows the other habits, catches you if it ends in
  water, and is one of the last eight. It can be the chosen miss, but its sign doesn't say that you
  overdid it or came up short.
- **Habit broken.** Holing out uncaught on such a hole breaks its habit, whatever the score.
- **Miss redeemed.** That's a hole in one within 5°, the short way round, and 10 points of power of
  the hole's named miss.
- **Whose hole.** It's the greenskeeper's if you're caught or pick up. Otherwise it's yours at par
  or better, and halved above par.
- **Forgiveness.** Breaking a habit forgives all its marks, up to the end of that hole. Those strokes
  no longer count for that habit, and aren't cited or trapped for it. They still count for other
  habits, can still be the chosen miss, and stay in the log. The next sign opens by conceding the
  habit. If he blocks it again while some of the last eight strokes are from the hole where you last
  broke it, or earlier, his sign counts only the later ones.
- **Matches.** Each nine holes are a match, and all nine are played. Whoever took more wins. If it's
  level, you win if you redeemed a miss in that match, and otherwise it's halved. On the next match's
  first tee, the caption gives the result until you putt.
- **An older save** gets its stamps, matches and forgiveness from its log. The holes that it already
  has keep their designs and their signs' words, even one that cites a mark that's now forgiven.
- **A hole that was finished before the allowance for sand keeps its stamps,** even if a stroke from
  sand caught you there, and so its match keeps its result. Everywhere else, an older save's strokes
  from sand get the allowance: in the notebook and the log, on the hole in play, and on new signs.

None of this shows until the ball has stopped.

## Decisions that the brief left open

- **A habit** has to show, unforgiven, in at least two of the last eight strokes. With no habit, the
  hole is still built for a miss, and its sign says that none was found. A tie goes to the one
  that's higher in this table. On open green, a point of power rolls the ball ten units.

  | Habit | A stroke shows it if | The next hole has |
  |-|-|-|
  | Banks left, or right | the first rail that it touches is on that side of the map | water along those rails |
  | Hits too hard | it isn't from sand, and misses with at least 25 points more power than the distance needs | a lake at the far end |
  | Leaves it short | it isn't from sand, it stops on the green or in sand, and both its power and its roll were at least 25 units short of the cup | sand across the green |
  | Aims at the flag | it's within 4° of the cup, from at least 100 units away | a windmill in the way |

- **The favorite shot** is one of the strokes that showed the habit. From the new tee, it ends in
  water or sand.
- **A replay** is the same aim and power, hit from the new tee.
- **A miss gets one hole,** and the last hole's misses are tried first. Four at most are tried. If
  none is left, or no draft passes its checks, the hole is a plain one. That blocks nothing, and its
  sign says why.
- **Scoring.** Water sends the ball back, and costs only that stroke. After eight strokes the ball
  is picked up, and the hole scores nine. Par is 3, or 2 on a plain hole.
- **There's no way to stop, or to give up a round that can be read,** short of clearing the site's
  data with the page closed. Each stroke is saved as it's hit, and outlasts a crash two seconds
  later. A round is saved for as long as the browser gives the site room, at about 2.5 KB a hole.
- **If a save is refused, or takes five seconds,** the page says so and plays on, and keeps trying.
  The warning goes when all is saved. One that's dismissed stays away until saving has worked and
  failed again. "Ask to stop" only says that you could slip away if every stroke is saved.
- **The page waits for the saved round,** and keeps trying if it can't be read. After 15 seconds it
  also offers "Start a new round". Pressing that tries the old one once more. If it can be read, it
  stays. If some of its files can't, the rest are put aside as `round.unread`, and the new round is
  saved. If storage can't be reached at all, the new round is played with the warning until it can.
- **If the old round turns up after a stroke of the new one,** the tab plays on with its warning, and
  a reload takes it to the old round.
- **A save that can be read but makes no sense** is put aside at the first stroke of a new round.
- **Damage to the small file, `round.allowances`,** stops neither loading nor saving. It's written
  again at the next stroke.
- **An earlier version's round carries over by itself.** It's removed from local storage only once
  it's all in the new save, and it never replaces later play. One of over fifty holes is moved
  before it's shown, which adds 0.4 to 1 second to that one load at 2,000 holes.
- **Tabs share one round.** If two putt at once, the stroke that's saved second is played after the
  first. The tab that ends a hole walks on and shows the replays. If it's closed or hidden first,
  another walks on about ten seconds after the stroke.
- **The match and the habit to avoid** are in a strip below the score, on every screen. A hole counts
  toward the match once it's finished, even if you were caught earlier.
- **A match's board** appears with the next match's first hole, on the path between the two.
- **A forgiven stroke that's the chosen miss** is still described as it happened, as in "you came up
  short". That isn't a mark against you.
- **On a phone held sideways,** the caption is below the controls, and not on the map. In an
  upright window under 1,050 pixels wide, it has a strip above the map.
- **A pen counts as a finger.** A mouse can also drag from the lawn beside the rails.
- **A drag is how far the hand has moved,** even if the map scrolls under it. A key that's held down
  is one stroke.

## Limits

- **A player who only ever hits one shot gets plain holes.** That shot is both the favorite and the
  miss, and can't both fail and drop.
- **A windmill rules out the named miss and the obvious shot** as aces that are aimed at the flag.
  Other aces are fair finds, and about one such hole in three has one within 4° of the flag. That
  ace breaks the habit, though it shows it.
- **A save's strokes aren't checked as it's read,** though its designs and the order of its holes
  are. So one that's edited by hand can have any scores and citations, can use a miss twice, and can
  have a hole that can't be drawn.
- **An older sign may cite marks that the log no longer shows,** if they were for the power of
  strokes from sand. Its habit is still the one to avoid.
- **A second window can show a result early,** while the ball is still rolling in the first.

Saving has these limits:

- Play that the browser refused to save is lost if the tab is closed or reloaded before there's
  room.
- One damaged file of holes costs the whole round. The others are put aside, but the page can't
  bring them back. An open tab only rereads the latest, of fifty holes at most, so it gives no
  warning of damage to an earlier one. That's found at the next load.
- A file that still fails when "Start a new round" is pressed is gone, even if the disk would have
  given it later. So is one that takes over about ten seconds to read. Putting a very long round
  aside takes a few seconds, and a crash meanwhile loses the new round's first strokes.
- The page doesn't say when play has vanished. If the save's files are cleared, it's a first visit,
  and if just the latest are, the round goes back to where the rest end. A browser that's short of
  room may clear them by itself, and the page doesn't ask it not to.
- If another tab saves different play meanwhile, the tab that was refused plays on by itself, with
  its warning, and never saves again. A reload takes it to the saved round. So one stroke in a second
  tab can cost finished holes, and the warning doesn't say why.
- Two tabs that putt at once make just one stroke if they hit the same shot, or if the first ends
  the hole. A tab that's overtaken while its disk stalls keeps only its latest stroke, so a hole
  that it had shown as finished can reopen.
- Tabs take turns by a lock, which a browser only gives a site on https or localhost. Elsewhere, two
  tabs that save at the same moment can overwrite each other.
- When the save can't be reached, a note in local storage tells the page that there's one to wait
  for. A crash just after the very first save can lose that note. If the save then can't be reached
  either, the page shows a new round, or the earlier version's, which won't replace the saved one.
- Earlier versions of the page don't find the new save. An old tab that's still open starts another
  round, which isn't carried over.
- A tab that's been open since before the contest shares the save, but knows nothing of forgiveness.
  The holes that it builds have none, and if it saves, the latest fifty signs at most lose their
  concessions and their "since hole 2". Layouts, scores, stamps and matches aren't affected.
- Likewise, a tab that's been open since before the allowance for sand knows nothing of it. It shows
  every hole without one, and the holes that it finishes or builds have none. If it saves, any of
  the latest fifty signs may say that a miss from sand was overdone or short. It changes no stamp or
  match in the save, since the holes that had the allowance are also listed in `round.allowances`,
  unless that file is then damaged too. But holing out in it can lose you that hole, for the power
  of a stroke from sand.
- A damaged save that's put aside overwrites an earlier one. If there's no room to put it aside,
  it stays where it is, and the new round may not be saved until there is.

## The rules, and how they're kept

**Proved,** in the files that are named. A *tailored* hole is one that's built for a miss, which is
any but the first and the plain ones. A *move* is a putt, or walking on to the next hole.

- **The miss drops, and the habit is blocked.** On every tailored hole, the chosen miss is a stroke
  that didn't drop, and playing it from the tee scores a hole in one. If the hole blocks a habit, the
  favorite shot ends in water or sand, and the habit's own hazard is there: water along every rail
  on that side, a lake across the far end, sand right across between the tee and the cup, or a
  windmill on the straight line. These hold because they're checked on every draft of a hole, and a
  plain hole is used if none passes. They're checked again whenever a saved round is read. (design,
  remedies, round)
- **The two likeliest aces don't reward the blocked habit.** On a new hole, neither the chosen miss
  nor the obvious shot at the flag is a hole in one that shows that habit. Another shot may be. This
  is checked on every draft too. Which shot is the obvious one is only tested. (design, round)
- **The log says what happened.** Each stroke is numbered by its place, and is played from the tee or
  from where the last one left the ball. Its ending, bank, roll and resting place are the physics'
  own, and the cup is measured from where the ball lay. It's from sand just when the rule above says
  so. The log is every stroke once, in order. (stroke, hole, round)
- **The greenskeeper cites only what's in the log.** A new hole's miss is in the log. Its habit
  has an unforgiven mark in at least two of the last eight strokes, by the table above. No other
  habit has more, a tie goes to the higher row, and the strokes that it cites are just those marks.
  If there's such a habit, a tailored hole always blocks it. (habits, greenskeeper, round)
- **A broken habit is forgiven.** Once you break a habit, no new hole cites or traps a stroke for it
  from that hole or an earlier one, and its count leaves those strokes out. The next hole concedes
  the habit, and no other does. (contest, greenskeeper, round)
- **The power of a stroke from sand isn't held against you.** It shows neither "Hits too hard" nor
  "Leaves it short". No new hole cites or traps it for either, and on a hole that's played now, it
  catches you for neither. The phrase that's picked for a miss from sand never blames its power, but
  it's only tested that the sign uses that phrase. Working out which of an older hole's strokes were
  from sand changes none of its stamps. (habits, round, notes, hole, contest)
- **Stamps and matches follow the rules of the contest.** That covers the stroke that catches you,
  a broken habit, a redeemed miss and whose hole it is. An ace is always yours, and a hole that's
  his breaks and redeems nothing. A match counts just its own nine holes, has no result until all
  are finished, and goes to whoever the rules say. (contest, matches)
- **A miss gets one hole** in the whole round. A hole is plain for want of a miss when every miss has
  had one, and only then. He passes over at most three unused misses to pick one from an earlier
  hole. (round, greenskeeper)
- **A sign's note matches its hole** in the habit that it concedes, the habit and count that it
  gives, the hazard that it names, which strokes are the favorite and the miss, and where the
  favorite shot ends. (notes)
- **No move changes a finished hole or its score,** or its stamps, or a finished match's result. Nor
  does one remove a hole, redesign one or take a stroke back. A hole is finished when the ball drops
  or after eight strokes, and scores its strokes, or nine if it's picked up. (round, hole)
- **A save undoes no play.** Every save first reads the saved round, and is refused unless it keeps
  all of that round's holes, strokes and finished scores. A save that was found to be damaged isn't
  written over until it has been put aside. While a file of holes can't be read, no file is written
  or removed unless the page says to give the round up. That it only says so after "Start a new
  round" is only tested. (cards, round)
- **The page has no other way to save a round,** so no button can skip that check. All else that it
  writes is the mute setting and a few notes in local storage, and those never overwrite an earlier
  version's save. (app)
- **The round never ends.** No move crashes or hangs, short of running out of memory, and walking on
  always leaves a hole to play. (round)

**Where the proofs stop:**

- **At the physics.** "What happened" means what `roll` works out. It's proved that a ball only
  drops at the cup, only ends in a hazard that's there, and has only banked if it hit something. How
  it moves, which rail it touched first, which side a rail is on, and the sums for lengths and
  bearings are only tested. A rail that's within 30° of running across the map is on neither side,
  so a dogleg's elbow is never a bank and is never flooded.
- **At a round that's loaded.** The rules about the log, new holes and finished holes are proved of
  the moves that this version makes. Loading a round, following another tab and carrying an old
  round over are only tested, as is giving an older save its allowance for sand. So an older hole may
  break a newer rule, and a tab can lose a finished hole that it hadn't yet saved. See Limits.
- **At the browser's storage.** It's only tested that the lock keeps other tabs out between a read
  and its write, that the files and `round.allowances` read back as what was written, and that
  putting them aside copies all it can. A tab doesn't read again the earlier files that it already
  has, of fifty holes each. The check before a save trusts its memory of those, so damage to one
  goes unnoticed until the next load. Page tests compare what's saved with a round that's played
  beside it. The scripts in test/ run a real Chromium, which they kill, take past hole 2,200, race
  three tabs in, and give storage that's slow, shut, stalled, damaged on disk or gives out partway.

**Only tested:**

- That the ball stays inside the rails and comes to rest, and that no ball can bank off a flooded
  rail.
- That building usually succeeds, since a greenskeeper who always failed would keep every claim. Six
  imaginary golfers each have to get at least nine tailored holes in ten.
- That rounds saved by earlier versions are still read, and that until a habit is first broken or a
  stroke from sand is excused, the same strokes build the same course as they did then.
- That a round with no stroke from sand has the course and stamps that it had before the allowance.
- That the scorecard lists every finished match, latest first, and fits a window that's 1024 pixels
  wide or more.
- That unsaved play brings the warning within ten seconds, and that "Ask to stop" tells the truth.
- That a scroll, a pinch or a tap plays no stroke. The touches are emulated, and no pen is tried.
- That in an upright window from 320 × 553 up, no caption covers the cup, flag or ball, or moves the
  hole.
- The rest of a sign's words, the words for stamps and results, each hole's par, the sums and the
  record on the scorecard, all that's drawn, the controls, and that the page walks on after each
  hole.

The sounds aren't tested.

## The code

It's all in site/src, with each file's tests and styles beside it. sand.tests, touch.tests and
caption.tests have the page's tests of those things, and test/ has the scripts.

| Part | Files |
|-|-|
| The ball | geometry, layout, physics, slingshot |
| The round | stroke, habits, hole, round |
| The contest | contest has each hole's stamps and what's forgiven, and matches adds them up |
| Building a hole | greenskeeper chooses the brief. builder makes drafts with outlines, hazards and routing. design judges them, with remedies for the habit's hazard, and stock has the fixed holes |
| Words | notes, words |
| State | game, aiming, keys, replays, playback, sound |
| Saving | saving keeps the tab's round and the saved one the same. cards has the files, of fifty holes each, and pocket has what's in local storage |
| The map | course, plot, green, ball, sign, garden, scenery, drawing |
| The clubhouse | app, scoreboard, controls, notebook, tools, records, help |

The page uses Stet's look, icons, dialog, tabs, toasts, shortcuts and data_table. It leaves out
extra/zoomable, since a drag on the map has to be a putt and not a pan, and that part frames one
whole picture while this map has no end. The map is a long list that scrolls instead.

It saves with `Storage`'s files and not `storage.records`, where the later save wins, so that a tab
that had fallen behind could overwrite a finished hole. The warning about a refused save isn't a
toast, since it has to last just as long as the refusal does.
