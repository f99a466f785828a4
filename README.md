# Preschool Room Year Planner

Can we take a two-year-old on Mondays and Thursdays from October? This page helps a preschool's director to answer. It sets out her year as a timetable, and gives the earliest start that still works as every child gets older, or says what blocks it.

It runs in the browser, with no server. It's written in Stet, whose pages are experimental, and it has been tried only in Chromium.

    stet run --watch    # serves it at http://127.0.0.1:8080
    stet prove && stet test
    stet release        # writes the site to site/dist

## Finding a place for Juno

The page opens on a made-up school, with made-up ratios, and asks about Juno under "Try a child". If you've changed it, choose File, Restore the sample, and reload.

1. The answer is "Not until December." Each month is marked as blocked, as open, or with the number of other children's moves that it would take. Such a set of moves is a *chain*.
2. "Why not October?" gives the chain that's blocked, and "Show me" draws it.
   > Juno needs Ada’s place.
   > Ada can’t move until Finches has a Thursday free.
   > Ben’s move to Owls is promised for January.
3. Suppose that Ben's family agrees to a change. Click Ben on the timetable, untick Promised, and click Back. The answer is now "Yes, from October."
   > Juno starts in Robins in October.
   > Ada moves to Finches in October, not January.
   > Ben moves to Owls in October, not January.
4. Click Preview to see that year, and then "Accept start and 2 moves". The page says "Juno is on the timetable.", and keeps the moves listed so that you can tell the families.
5. Click Undo. The start and both moves are taken back, and the offer returns.

You can also plan by hand. Drag an arrow to change a move's month, or focus it and press ← or →. Click a name to edit a child, a room's name to edit the room, or a month's figures for its register. Red is only for trouble, which the Trouble tab lists, with a chain to mend it. For your own school, choose File, Remove all children, and then add yours under Children and set your ratios under House rules.

## What's proved

A room *holds* on a day if its children are the right age for it, within its places, and within the ratio of the youngest one present. The *months ahead* are those of the twelve-month year that haven't begun. The *look-ahead* is up to twelve more, which you can ask for under House rules.

These rules are proved for every school. The proofs cover the rules, and not the page around them. The search isn't proved, so its answer is checked on every call, and the proof is that no offer or chain can get past that check and break a rule.

**Offers and chains**

- After any offer or suggested chain, every room holds on every weekday of the months ahead, with each child counted in just one room.
- In the look-ahead, neither puts a child into a room on a day when it would be over its places or ratio. This check and the one above are exact, so they report no trouble that isn't there.
- An offer adds just the child who was asked about, on all her days, in one of the months ahead. Each of her moves goes to a later room with a higher "until" age, and her room suits her age in each look-ahead month that she attends.
- Her last month is the one that was given, and is never before her start. With none given, she only gets one if the next is a look-ahead month in which no room suits her.
- A mend adds nobody. A mend of the look-ahead clears at least its first month with trouble, and every day holds in the months that it's counted as clearing.
- Otherwise a chain changes only the months of moves, and no more of them than the house rules allow. It never changes a promise, a start, a month that has begun, or anyone's days.
- A chain never makes an enrolled child the wrong age for their room, however far past the year.
- A suggested chain lists each move that it changes, once, and no others. Each line has the child, the room and both months. If the child will have left by then, it says so.
- A chain applies whole, or not at all if the plan has changed. Once it's recorded, one Undo restores the plan before it, and one Redo the plan after it.

**Answers and figures**

- Each month's mark is the search's verdict, and the start that's chosen is the first, from the month asked for, that the search found. The answer is firm, as in "Not until December.", just when the search called each month on the way blocked.
- When "Why not" says to raise a room's until age, no room suits the newcomer in the month in question, and with one month more that room would.
- The count of free places is never negative on a day that holds. It's negative if the room is over its places or ratio and everyone there is the right age.
- A child's line covers just the months that they spend in the room.

**Your own edits**

- Changing a child's start, first room, last month or a move keeps all their promises and makes no new one, or else it's refused. Ticking a promise changes that tick alone. Changing or removing a child changes nobody else.
- A corrected birthday shifts each unpromised move that's still ahead by as many months, or as far as the limits under "Correcting a birthday" allow. It changes nothing else, and keeps each promise and the child's room in every month that has begun.
- If a month in a child's list says "works", they'd be in that room then, the months ahead would hold, and nobody would be added to a crowded room in the look-ahead. If the move is in the look-ahead, the room would suit their age that month.
- Changing a room changes no child. Adding or removing one keeps every start and promise, and drops only unpromised moves into the room that's removed.

## What's only tested

- **The search finds what there is to find.** Plain planners, which try every path under every chain, are compared with it on thousands of small schools. They check that "blocked" means no chain works, that no earlier start or shorter chain exists, the other days suggested, and how many look-ahead months a mend can clear. Other tests check that no move near the year's end is shifted further than needed, and that a search that's cut short never says "blocked".
- **The page uses the proved rules properly.** It gives them the right values and today's month, shows and saves their answers, records each change as one step, and doesn't refuse a fair edit or panic.
- **The wording is true.** That covers each move's reason, "Why not" and when it gives advice, the list that stays after Accept, the lists of problems, the messages, and how months and namesakes are named.
- **The figures and the drawing are right,** beyond what's said above. So is "works": it's said whenever it could be, and allows for the child's age in the other look-ahead months.
- **Saving works,** in fields, in files and with two tabs at once, and so do the other rules below.

A crash of the browser and a real switch of tabs were only tried by hand. The system's own lists, as on a Mac or a phone, weren't tried.

## Its other rules and limits

### The school

- Starts and moves are on the 1st, but ages count on the real dates that a child comes. Every weekday is a school day, and staffing is the same each week.
- Rooms whose ages only meet, such as "twos" and "threes", therefore leave most children with no room in their birthday month. A month's overlap cures that, and the room's panel and "Why not" both say so.
- Rooms run from youngest to oldest, and can't be reordered. Nobody moves down, and an older child never needs a stricter ratio.
- A room can be added after any room or before the first, as an empty copy of that one. A room can't be removed if it's the only one, or while anyone starts in it, is in it this year, or has been promised it. Moves into it past the year are dropped with no question or message.
- "Places free" is at the day's present ratio, so a younger child may not fit them. An empty room is counted at the youngest age that it takes.

### Which months are checked

- Offers, chains and "works" are judged on the months ahead and the look-ahead. They ignore the month under way, and any months between today and the year's start, so an edit that "works" may overfill a room in those.
- The look-ahead is 0 in the sample and in older plans. The timetable runs on through it, but starts are offered in the year alone.
- Beyond the look-ahead, places, ratios and a newcomer's age aren't checked. An August start may then bring trouble in September, and a child may be offered a last month long after she's too old. An offer says how far it was checked, and a move's line says if it falls beyond that.
- Trouble in the months ahead, in any room, stops all offers until it's mended. Trouble that's already in the look-ahead holds up nothing, and may stay, so a move can "work" in a crowded room where the child was already planned.

### Trying a child

- A newcomer may start in any room that suits her age, and her moves may pass over rooms. She takes the path that moves the fewest other children, and keeps to the first class of each age unless another moves fewer. If two classes would do for her start, she takes the first in the younger half of its ages, and the last in the older half. In the look-ahead, her own move gives way before a family's does.
- A chain has at most three moves, unless you change that. The newcomer's own don't count, but a move that's pushed along does, even past the year or after the child has left.
- A chain only re-dates moves that are already planned, so a new room stays empty until you or an offer put someone in it. It may hold a move back past the year, to the first month that suits the child's age, or until they've left.
- Outgrowing the school blocks a newcomer if it's within the year, or in a look-ahead month up to a last month that you gave. With no last month, she leaves just before the look-ahead month in which she'd outgrow it. No start can be chosen after her last month, and that's cleared if moving the year on passes it.
- "Why not" tells one chain, on the path that gets furthest, up to the first thing that stops it, even past the year. Releasing a promise that it names may open no start. Of a chain that's too long, it may name only some moves and draw more than are needed, and doesn't say how many would do.
- A child with the same name and birthday as one who hasn't left by the month asked for is taken to be that child, whatever the capitals. "Add an enrolled child" doesn't check, and would add her twice. Children who share just a name are told apart by their birthdays.

### Accepting and mending

- Accept takes only the chain that was shown, even at a double click.
- The latest offer and the latest mend that you accepted each list their moves until a reload. A move stays listed while it's still planned for that month, even if the child now leaves before it.
- After Accept, "Try a child" stays on that child, even if you correct her in her panel or ask about other days or months. It moves on when you give it another name or birthday, or click "Try another child".
- The Trouble tab lists and counts problems under "This month", "What’s wrong" for the months ahead, and "After the year" for the look-ahead. One that spans two of those is in both. Months that are over are still red, but aren't listed.
- This month's problems get no chain, and if the rest of the year is clear, the headline is "The months ahead hold." The look-ahead's don't change the headline. Once the months ahead hold, they get the shortest chain that clears as many look-ahead months as any can, counting from the first. From the start of the year's last month, nothing is suggested.

### Editing a child

- Your own edits may cause any trouble, but can't disturb a promise, which fixes a move's room and month. Untick it first. A move after a child's last month can't be promised, and a promise doesn't stop you from removing the child.
- Changing a start, a first room or a move may change the child's other dates, with no message. Changing it back doesn't restore them, but Undo does.
- A child's lists offer no months before the year, apart from the one that's chosen. To pick one, move the year back first.

### Correcting a birthday

- Moves follow the birthday by calendar months, whatever its day, even past the year or after the child's last month. A message counts the moves that changed, if any did.
- A move that's promised, or whose month has begun, stays with no message. Earlier moves stop short of a promise, leaving a month in each room. No move goes earlier than next month, or than the month after the child's start or previous move.
- A move that stops short doesn't hold back the others. A second correction shifts each from where it now is, so use Undo to get the old months back.
- The birthday is saved even if nothing shifts, or if it causes trouble. With its moves, it's one step to undo.

### Saving

- The plan is kept in this browser, and File saves a copy. Undo goes back up to 200 steps, and lasts until a reload, or until another tab changes the plan.
- What you type, or reach by keys in a list, is saved when you press Enter or leave the field. Until then the timetable doesn't show it, and Escape or a reload drops it, as Ctrl+Z does in a list. Looking at another tab or window leaves it waiting.
- A number's arrows save each step at once, and so does a pick from an open list. Escape in an open list picks nothing, unless it's held for over a quarter of a second, and a pick from the system's own list may take that long.
- A number that's out of range is refused with a message. A birthday before 1990 or after 2200 just goes back to what was saved.

### Size, screen and paper

- The page is for schools of up to about 120 children. It stops while it searches, after each edit. That can take some seconds at that size, and two minutes if the rooms' ages overlap widely and it looks twelve months ahead.
- The search gives up after 400 plans for each room that a newcomer could start in, or for each look-ahead month that a mend tries to clear. A month is then "unsure", a chain may not be the shortest, or a mend may clear fewer months than it could. Large rooms, wide overlaps, many classes of one age, a long look-ahead and a long chain all make that likelier.
- As the timetable scrolls, a name stays in sight, and its days are dropped if both don't fit. A line of two months or more keeps its last month for the days, so a long name may be cut short.
- In a sentence, a month outside the year is given with its year.
- A printout shrinks to fit every month, and names the months on its first page alone.

## The code

It's all in site/src.

- **rules/** has the rules and their claims, with no vars or views. daily.stet says what "holds" means. search.stet and detours.stet propose plans, verdicts.stet picks one, and chain.stet and offers.stet check it. In names and comments, "the look-ahead" ends at the school's `horizon`, and "past the year" is any month after the year, however far.
- **words/** turns the rules' answers into sentences, and has the claims about a chain's list of moves.
- **state/** has the vars, apart from a view's own, such as a half-typed entry or the name under the pointer. plan.stet has the saved school, trial.stet the child who's being tried, and accepted.stet the chains that families are still to be told of.
- **views/** draws. Anything that's typed or picked from a list into the plan goes through fields.stet, which decides when it's saved.

The page tests are beside app.stet, and each file begins by saying what it covers. They share helpers.tests, and all tests share rules/fixtures.tests. They run in Chromium, since the page listens for scrolling. daily.stet, the spec functions, the proofs that restate a rule, and the plain planners in the tests look like copies of the code that they check. Keep them apart from that code, and keep the planners apart from each other, so that one slip can't change both.

The page uses Stet's look, icons, tabs, dialog, menus, toasts, tooltips, shortcuts, uploads, extra/undo, and extra/data_table for the list of children. These parts were left:

- extra/data_table doesn't suit the timetable, which is a drawing, or a month's register, which is a fixed grid with nothing to sort.
- extra/sortable puts things in order, but a move is dragged along a scale of months.
- widgets/range_slider isn't used for a room's ages, which are exact numbers from a license and easier to type.
- extra/panes isn't needed, since the side panel has one useful width, and stacks on a phone.
