# Preschool Room Year Planner

Can we take a two-year-old on Mondays and Thursdays from October? This page sets out a preschool's year as a timetable, and answers with the earliest start that works, or the chain that blocks it. It runs in the browser, with no server. It's written in Stet, whose pages are experimental, and it has been tried only in Chromium.

    stet run --watch    # serves it at http://127.0.0.1:8080
    stet prove && stet test
    stet release        # writes the site to site/dist

## Using it

- **Try a child.** Give a birthday, days and a month, and a last month if she's leaving. Every month is marked open, blocked, or with the number of moves it would take. Preview the chain on the timetable, then accept it. Its moves stay listed, so that you can tell the families, even if you correct her name or birthday in her panel. They go when you give another name or birthday here, click "Try another child" or reload, and undoing past Accept brings the offer back. "Show me" draws a blocked chain as far as it goes.
- **Drag an arrow** to change the month of a move, or focus it and press ← or →. The free places and ratios follow as you drag. Red is only for trouble, and the Trouble tab suggests a chain to mend it, and lists the latest one that you accepted. A double click on any Accept takes only the chain that was shown.
- **Click a name** for a child's days, dates and promises, or to correct their birthday, which their moves then follow. Click **a room** for its ages, places and teachers, or **a month's figures** for its register. The ratios, the longest chain and the year's first month are under House rules.
- **Look ahead** under House rules, and the timetable, the offers and the Trouble tab run on for up to twelve months past the year.
- **For your own school,** choose File, Remove all children, and add yours under Children. The sample's names and ratios are made up. The plan is kept in this browser, and File saves a copy. Undo lasts until a reload, or until another tab changes the plan.

To see it think, click Ben, untick his promise, and go back to Juno.

## The rules it keeps

These are proved for every school. The claims are in site/src/rules and words/stories.stet, and daily.stet says what "holds" means. Two limits apply to them all:

- The proofs cover the rules, and not the page around them. That the page gives them the right values and today's month, and shows and saves their answers, is only tested.
- Places, ratios and a newcomer's age are covered from the year's first month that hasn't begun to the end of the look-ahead. If the year begins later than next month, the months before it aren't checked. With no look-ahead, as in the sample, the checks stop at the year's end. After they stop, a room may be overfull, and a newcomer may be the wrong age for her room, even before a last month that you gave.

**Offers and chains.** The search itself isn't proved. Its answer is checked on every call, and what's proved is that no offer or chain can be made that breaks these rules.

- In the plan behind every offer and every suggested chain, age, capacity and ratio hold in every room on every weekday, in each month of the year that hasn't begun. Each child is counted in just one room on each of their days, and the ratio is the youngest child's on that day. The check is exact, so it never reports trouble in a year that has none.
- In the look-ahead, no offer or chain puts a child into a room on a day when it would then be over its places or ratio. A room may stay over with children who were already planned there. That check is exact too.
- An offer adds just the child who was asked about, on all of their days, in a month of the year that's still ahead. Each of their moves goes to a later room with a higher "until" age, and their room suits their age in each look-ahead month that they attend.
- A newcomer's last month is the one that was given, and is never before her start. With none given, she only gets one if the month after it is a look-ahead month in which no room suits her.
- A chain for the problems after the year clears at least the first month that has any. In the months that it's said to clear, age, capacity and ratio hold on every day. The sentence that names the last of them is only tested.
- A chain that mends trouble adds nobody. Apart from adding an offer's newcomer, a chain changes only the months of moves, and no more of those than the house rules allow. It never changes a promised date, a start, a month that has begun, or any child's days of care.
- A chain is never the cause of an enrolled child's being the wrong age for their room, even beyond the look-ahead. Their room suits them in the month of each move that it re-dates, and in each month when it has them in another room than was planned. Months after they've left don't count.

**Telling, accepting and undoing.**

- A suggested chain lists every move that it changes, once, and no others. Each line has the child, the room and both months. If the new month is after their last, it says that they leave without the move. The list that stays after Accept is only tested, and so are the months' names, the birthday that tells two namesakes apart, and the reason for each move.
- Each month's mark is the search's verdict for that month. The start that's chosen is the first month, from the one asked for, that the search found to work. The answer is a firm one, such as "Not until December", just when the search called each month on the way blocked.
- A chain applies whole, or not at all if the plan has changed since it was worked out.
- One Undo gives back exactly the plan from before an accepted chain, and one Redo the plan after it. That Accept records the chain as one step is only tested.

**Your own edits.**

- Changing a child's start, first room, last month or a move keeps each of their promises, and makes no new one, or else it's refused. Ticking or unticking a promise changes that tick alone. Changing or removing a child changes nobody else.
- Correcting a birthday changes nothing else of the child's but the months of their moves. It keeps each promise, and the room that they were in for every month that has begun. Each unpromised move that's still ahead shifts by the birthday's months, or stops at a limit that's given under "Correcting a birthday". That it's always saved, and the count in the message, are only tested.
- If a month in a child's list says "works", the child would be in that room then, and the year's months ahead would hold. The month under way isn't judged, nor any before the year, so putting off a move may overfill a room today or in one of those months.
- In the look-ahead, "works" means that nobody would be added to a room that's over its places or ratio. If the move is in one of those months, the room would suit the child's age in it. Their age in the other look-ahead months, and that the list says "works" whenever it could, are only tested.
- Changing a room changes no child. Adding or removing one keeps every start and every promise, in the same room and month. The only moves that go are unpromised ones into the room that's removed.

**Figures.** The count of free places is never negative on a day that holds. It's negative on a day when the room is over its places or ratio, though the proof leaves out a day that also has a child of the wrong age. The number itself is only tested. A child's line has just the months that they spend in the room.

**Advice.** When "Why not" says to raise a room's until age, no room suits the newcomer in that month, and with one month more that room would. Which month and room it asks about, the sentence, and that the advice is given whenever it should be, are only tested.

These are only tested.

- That the search finds a start where there is one, and by the shortest chain. So it's only tested that "blocked" means no path works with any chain, and that no earlier start exists. A plain planner, which tries every path under every chain, is compared with it on 100 small schools, over up to twelve open months and all five weekdays. That covers each month's mark, the earliest start and the other days suggested, and 18 of them are read back from the page. One month's verdict is compared on 1,500 more schools, and the mending of trouble on 480. Chains that reach past the year's end are compared on 3,000 schools for starts, and 1,500 for mends.
- The same with a look-ahead and a last month: on 200 schools over the whole year, and on 3,000 more for starts and 1,500 for mends near its end. On those 3,000, also that a chain for the problems after the year clears as many months as any can, by the fewest moves. Near the year's end, that none of a chain's moves could be nearer its old month.
- That a search which is cut short never calls a month blocked. It stops after 400 plans for each room that she could start in. The month is then "unsure", or if a chain was already found, that's offered and may not be the shortest. This happens in a school with large rooms, with rooms whose ages overlap widely, or with many classes of each age, where the page can also pause for seconds or minutes as it searches. A long look-ahead or a long chain makes it likelier. A chain for the problems after the year has 400 plans for each month that it tries to clear, so there it may clear fewer months than it could.
- A corrected birthday is also compared with shifting the moves a month at a time, for every way to put moves and promises in six months.
- That the controls pass the right values to the proved rules, record each change as one step, and save the result. sittings.tests mixes edits, chains, Undo and Redo, and checks what's saved after each. Also that Undo goes back through as many as 200 steps in order, that a fair edit isn't refused, and adding a child by hand.
- That a newcomer's chain stays listed through corrections, that Accept takes only the chain that was shown, and when a field or a list saves. The tests send the events of a look at another tab themselves. A real switch of tabs was only tried by hand, and a list that's the system's own wasn't tried.
- The explanations, what an offer says about later months, the lists of problems, the other figures, and all that's drawn.
- Which month it is today, saving, files, two tabs at once, and that the page doesn't panic. That the plan outlasts a crash of the browser was only tried by hand.

## Its other rules and limits

- The page is for schools of up to about 120 children. It stops while it searches, which it does again after each edit. That can take some seconds at that size, and two minutes if the ages also overlap widely and it looks twelve months ahead.
- Starts and moves are on the 1st, but ages are counted on the real dates that a child comes. Every weekday is a school day, and staffing is the same each week.
- There's no grace and no mid-month move, so rooms whose ages only meet, such as "twos" and "threes", leave most children with no room in their birthday month. A month's overlap does the job. A room's panel warns of it, and when "Why not" stops at such a month, it says which room's until age to raise.
- No start is offered while the year's months ahead have trouble anywhere, even in another room.
- If the month under way is in the year, its problems are listed first, under "This month", and are counted. They get no chain, and hold up no offer or mend. If they're the only ones, the headline is "The months ahead hold.", even in the year's last month, where the page adds that none are left. One that goes on into the next month is listed and counted in both places. Trouble in a month that's over is still red, but isn't listed.
- Places and ratios are checked for the year's twelve months, and for the months to look ahead. With none of those, an August start is checked for one month, and may bring trouble in September, so the offer says that later months aren't checked.
- A chain may hold a move back past the year, to the first month that suits the child's age, or until they've left. The line of a move beyond the look-ahead says that places and ratios aren't checked then. If only a child's age after the year blocks a start, "Why not" follows that chain, in whichever room it begins, and names the child, the room and the month with its year. If some chain gets her through the year but not the look-ahead, it goes on from the one that gets furthest.
- "Why not" tells one chain, as far as the first thing that stops it. Releasing a promise that it ends at may open no start, and of a chain that's too long it may name only some of the moves.
- The list that stays after Accept has each move that's still planned for that month, even if the child has since been given a last month before it.
- A newcomer may start in any room that suits her age. Each of her own moves may go to any later room whose "until" age is higher than that of the room she leaves, passing over those between. She takes the path that moves the fewest other children, and her moves go to the first class of each age unless another path moves fewer. If she could as well start in either of two such classes, she takes the first in the younger half of its ages, and the last in the older half. If she's blocked, "Why not" follows a path through a second class where that gets further into the year.
- A chain has at most three moves unless you change that, and the newcomer's own moves don't count. A later move that's pushed along does, even if it's after the year or after the child has left. It only re-dates moves that are already planned, so enrolled children keep their rooms, and a new room stays empty until you plan someone into it or a newcomer takes it.
- A promise fixes the room and month of a move. To give the child a last month before it, untick it first. A move after their last month can't be promised. A promise doesn't stop you from removing the child.
- Under "Try a child", a child with the same name and birthday as one who hasn't left by the month asked for is taken to be that child, whatever the capitals. "Add an enrolled child" doesn't check, and would add her twice. Where two children share just a name, chains and problems give their birthdays.
- Rooms run from youngest to oldest, nobody moves down, and an older child never needs a stricter ratio.
- A room can be added after any room, or before the first. It's an empty copy of that room, and is one step to undo. Rooms can't be reordered.
- As the timetable scrolls sideways, a name stays on the part of its line that's in sight. If the name and the days don't both fit there, the days are dropped. But a line of two months or more always keeps its last month for the days, so a long name may be cut short though it would fit without them.
- "Places free" is at the day's present ratio, so a younger child may not fit them. An empty room is counted at the youngest age that it takes.

### Fields and lists

- A name, a birthday or a number that you type is saved when you leave its field or press Enter, so Escape or a reload before that drops it. Under House rules, the field then shows what's saved. A number's up and down arrows save each step at once.
- In a child's lists and "The year begins", a choice that you reach by typing or by the arrow keys is saved when you press Enter or leave the list. It's one step to undo, or none if you end where you began. Until then the timetable doesn't show it, and Escape or Ctrl+Z drops it.
- A pick from an open list is saved at once, and Escape there picks nothing, unless it's held for over a quarter of a second. Where the open list is the system's own, as on a Mac or a phone, a pick may take that long.
- Looking at another tab or window isn't leaving a field or a list. What you were entering waits there, unsaved.

### Correcting a birthday

- Saving a new birthday in a child's panel shifts their moves by as many calendar months as the birthday moved, whatever its day. That includes moves after the year, or after their last month. Their start, last month, days and rooms stay.
- A move in the month under way, or before it, stays. One that's shifted earlier goes no earlier than next month, even where the year begins later than that, nor than the month after their start or previous move.
- **A promised move stays too,** since promised dates never move automatically. Moves that are shifted later stop short of it, with a month in each room. To have it follow, untick it before you correct the birthday.
- Stopping one move short doesn't change how far the others shift. Typing the old birthday again shifts each from where it now is, so use Undo to get the old months back.
- The birthday is saved even if nothing shifts, and may cause trouble. A message counts the moves whose month changed, if any did. The birthday and its moves are one step to undo.

### Looking ahead

- House rules has "Months to look ahead", from 0 to 12. It's saved with the plan, and is 0 in the sample and in older plans. The timetable runs on through those months, but starts are offered in the twelve alone. A printout shrinks to fit them all, and has the months' names on its first page alone. In a sentence, each month after the year has its year.
- Nothing gets worse there. Trouble that's already in a look-ahead month holds up nothing by itself. But after an offer or a chain, a room that's over its places or ratio on a look-ahead day has no child that day who wasn't already planned there. A chain may re-date moves to keep to that, and shifts none further than needed. Your own edits are free.
- A newcomer's room suits her age in those months too, and her moves there are chosen and listed as in the year, except that she gives way first if that lets a family's move shift less. The offer names the last look-ahead month that she attends.
- In a child's list of months, "works" also means that nothing gets worse, and that the move puts them in no room of the wrong age in a look-ahead month. So it may be said of a room that's overfull then, if they were already planned there.
- A newcomer may be given a last month, which can't be before the month asked for. Later months can't be chosen as starts. If the month asked for passes it, as when the year is moved on, it's no longer set. With none set, one who'd be too old for every room in a look-ahead month gets the month before. Outgrowing the school within the year blocks her. So does outgrowing it in a look-ahead month that's no later than a last month that you gave. Beyond the look-ahead her age isn't checked, so she may be offered a last month long after she's too old.
- Problems in look-ahead months are listed last, under "After the year", and are counted, but don't change the headline. One that begins in the year is listed and counted in both places. Once the year's months ahead hold, the page suggests the shortest chain that clears as many look-ahead months as any can, counting from the first.
- Once the year has no months left, which is from the start of its last month, nothing is suggested. Look-ahead problems are still listed, from the month under way.

## The code

site/src/rules has the rules, with no vars or views. There, search.stet and detours.stet propose, and chain.stet decides. words/ turns their answers into sentences, state/ has the vars, and views/ draws. A control whose entry goes into the plan uses views/fields.stet, which decides when it's saved. The page tests are beside app.stet. They run in Chromium, since the page listens for scrolling.

It uses Stet's look, icons, tabs, dialog, menus, toasts, tooltips, shortcuts, uploads, extra/undo, and extra/data_table for the list of children. These parts were left:

- extra/data_table, for the timetable and a month's register. One is a drawing, and the other is a fixed grid with five rows of totals and nothing to sort.
- extra/sortable, since a move is dragged along a scale of months and not into an order.
- widgets/range_slider, since a room's ages are exact numbers from a license, which are easier to type.
- extra/panes, since the side panel has one useful width, and stacks on a phone.
