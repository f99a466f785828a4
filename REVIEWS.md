# Reviews

## 2027-01-08, of b48e0e7

I tried the built page in Chromium, by mouse, keyboard and touch: double clicks, dragging, two tabs, reloads, full storage, opening a copy twice or cut short, Undo after replacing the plan, odd names, a year under way, and schools of 120. I also put 46,000 random questions to the rules, 6,000 on schools like the sample and 40,000 on schools with odd rooms. None panicked. On the 40,000, changing the children's order, the longest chain or the look-ahead never gave answers that contradicted each other. I saw no offer or chain that broke a rule in the months that are checked, and none that moved a promise.

Each case begins with the sample in March 2027, unless it says otherwise.

### Bugs, worst first

**1. Correcting a newcomer's birthday or name swaps the list of families to tell for another.**
- Input: click "Accept start and 2 moves", which moves Ada and Cleo. Click Juno on the timetable, change her birthday to 2025-08-15, press Enter, and click Back. Renaming her "Juno Lee" does the same.
- Right: Ada's and Cleo's moves are still listed. README.md says that they stay "until you try another child or reload", and no other child was tried.
- Seen: they're gone, though both are still in the plan. In their place is a fresh offer for Juno: "Not until December.", "Nell moves to Finches in December, not March." and "Emil moves to Owls in December, not March." A director who works down that list rings the wrong two families. Accepting it enrolls a second Juno.

**2. Looking at another tab while typing a birthday leaves a move in the wrong month.**
- Input: in Ada's panel, click the month in Born and type `0422`. Switch to another browser tab, as if to read the year from her form. Come back, type `2025` where the cursor still is, and press Enter.
- Right: Finches in May 2028 and Owls in May 2029, as in TICKET.md's first case. One birthday was entered, and the cursor never left the field.
- Seen: the half-typed 2024-04-22 is saved at the switch, and her moves shift for it. She ends with the right birthday, and Finches in **October 2028**, so she's too old for Robins from July. The page says "Shifted 2 moves to follow Ada’s birthday." each time.

**3. Looking ahead can stop a school of 120 for two minutes, and again at each edit.**
- Input: four classes of each sample room, listed by age, with the sample's places and teachers. Each set of four classes has its own copy of the sample's children, without Lars and Quinn. Widen each room's ages by 6 months at both ends, and look 12 months ahead. Change Born under "Try a child" to 2024-10-14.
- Right: README.md says that such a school may "pause for some seconds". With no look-ahead, the same question takes 4 s.
- Seen: the page stops for 129 s, and says "No start found." Clicking Tuesday then takes 116 s, and renaming an enrolled child 134 s. With the ages widened by 3 months, the question and the renaming take 68 s and 39 s. With the sample's own ages, they take 2 s.

**4. Escape doesn't drop a number under House rules.**
- Input: under House rules, type 5 over the first band's 3 children per teacher. Press Escape, and click "Try a child".
- Right: the ratio is still 1:3. README.md says that Escape drops a number whose field hasn't been left, as it drops a name or a birthday in a child's panel.
- Seen: 1:5 is saved, with no message, so the youngest children now have a looser ratio than she meant. "Months to look ahead" is saved in the same way.

**5. A child is offered a last month long after she has outgrown the school.**
- Input: look 3 months ahead. Try a child born 2022-12-21, with a last month of September 2029.
- Right: by README.md, "Outgrowing the school within the year, or before a last month that you gave, blocks her." She's too old for every room from December 21, 2028.
- Seen: "Yes, from October.", "It fits through November 2028 too." and "Leaves after September 2029." Accept saves that, and no problem is shown. If ages beyond the look-ahead are meant to go unchecked here, it's README.md's sentence that's wrong.

**6. An accepted chain still tells of a move that the child will never make.**
- Input: click "Accept start and 2 moves". Give Ada a last month of October 2027, and click Back.
- Right: her line goes, as it does if she's removed, or says that she leaves without the move.
- Seen: "Ada moves to Finches in December, not January. That makes room for Juno in Robins on Thursdays."

### For the owner to decide

These look deliberate, or are gaps that README.md or a claim leaves. I saw each, and each could hurt.

1. **Should a month say "works" if it overfills a room today?** With the sample's plan in November 2027, Pia's list for Robins has "Dec 2027, at 2y 1m: works". She moved on November 1, so choosing it puts her back in Wrens, which then has 6 children for 5 places on this month's Mondays. Only the months ahead are judged.
2. **Should a second correction of a birthday start from the moves' old months?** Mistype Ada's as 2015-04-22, and then put it right as 2025-04-22. Her moves end in October and November **2037**, and the message is the usual one. Only Undo gives them back, and that ends at a reload.
3. **Should the page say that a promised move stayed behind?** Change Ben's birthday to 2024-06-13. His promised move stays in January, with no message about it, and only the count of problems changes. TICKET.md makes no exception for promises, though SPEC.md does.
4. **Should a new plan look ahead from the start?** At 0, a child born 2026-03-10 gets "Yes, from August.", which overfills Robins on Mondays in her second month. In an empty school where Robins ends and Finches begins at 36 months, one born 2025-09-14 is offered a place, though no room suits her in September 2028. The offer does say that later months aren't checked.
5. **Should the page say when a start or a first room changes a move?** Set Ada's start to March 2028 and back, and her move to Finches has gone from January to April. Set Cleo's first room to Owls and back, and hers has gone from February to March. Neither gets a message.
6. **Should "Add an enrolled child" warn of a child who's already there?** Adding Ada, born 2024-12-22, makes a second Ada, who takes a place too. "Try a child" knows her.
7. **Should a refused value get a message?** Type 70 or 2.5 for a room's places, or the year 0025 for a birthday, and the field just goes back to what it was.

## 2027-01-08, second review, of 1d9a17b

The code is as the first review found it, so its bugs stand and aren't repeated here. I looked where it didn't, in the built page in Chromium: printing, typing into lists, Ctrl+Z in fields, two chains in a row, full names, the list of children, moving the year on, other time zones and calendars, blocked storage, the browser's Back button, and killing the browser a second after an edit. I also put 20,500 random questions to a native build of the rules and the wording, and checked the explanations with a separate model. Each reason given for a move was true, and so was each "Why not" that ended at a child's being too young or too old to move or stay. None panicked.

Each case begins with the sample in March 2027, in a window of 1440 by 900, unless it says otherwise.

### Bugs, worst first

**1. A double click on Accept under "After the year" also accepts a second chain, unseen.**
- Input: look 12 months ahead, and give Owls 10 places. Set Kit's move to Owls to January 2029, and Felix's to May 2029. Open Trouble, which suggests "Kit moves to Owls in September 2028, not January 2029." Scroll the panel to its end, and double-click "Accept 1 move".
- Right: Kit's move alone changes, and is listed under "Tell the families". It's the only chain that she was shown.
- Seen: a chain of 3 moves is accepted too, which re-dates Felix, Ravi and Nell. "Tell the families" lists those three and **not Kit**, whose move is now four months sooner. One Undo leaves Kit moved, and no list at all. It happens when the next chain's button lands under the pointer, as it also did at 1280 by 720, and in 5 of 11 other schools where one chain follows another.

**2. Typing a start into its list puts the child's next move nine months late.**
- Input: click Nico, who starts in June 2028 and moves to Robins in September 2028. Tab to Starts, and type `May 2028` without opening the list.
- Right: Nico starts in May 2028, and the move stays in September 2028, as it does if that month is picked directly. One start was entered, and it's earlier than before.
- Seen: the start is May 2028, but the move is now in **June 2029**, so Nico is too old for Wrens from November 2028 to May 2029. There's no message, and with no look-ahead no problem is shown. One Undo gives a start in May 2029, which she never chose. Typing `April 2028` for Bea likewise puts her move in May 2029.

**3. A printout has no months after its first page.**
- Input: in Wrens' panel, click "Add a room after this" three times, and print on Letter paper. A school of about 110 children in four rooms does the same, on three pages.
- Right: each page of the timetable says which column is which month.
- Seen: Owls is on page 2 with no months, weekdays or year, so its moves and free places can't be read without page 1 beside it.

**4. A name is cut short to keep its days.**
- Input: rename Ivo "Christopher A." and Theo "Christopher B.", and look at July and August.
- Right: both names can be read, since each is a little over half as wide as its line. README.md says that if the name and the days don't both fit on the part of a line that's in sight, the days are dropped.
- Seen: the lines in Finches and Owls both read "Christoph…", followed by their days. "Pia Lindqvist" is cut in the same way in Wrens.

### For the owner to decide

These look deliberate, or are gaps that README.md or a claim leaves. I saw each, and each could hurt.

1. **Should the months between today and the year's start be checked?** Move the year on to begin in December 2027. Pia's list for Robins has "Dec 2027, at 2y 1m: works", and choosing it shows no problem. But Wrens then has 6 children for 5 places on Mondays in November, which is eight months away. README.md says that places are covered "from the first month that hasn't begun", which is only so within the year.
2. **Should a child's lists offer those months?** With the sample's plan in May 2028, move the year on to September 2028. Dara's last month can't be set to this August, and Ivo's July move can't be put in June or August. She has to move the year back first, and nothing says so.
3. **Should "Why not" blame a promise when releasing it wouldn't help?** Look 6 months ahead. "Why not October?" ends in red at Ben's promise, so she might ask his family to give it up. Untick it, and every month is still blocked. Only then is she told that Finches is full in November 2028.
4. **Should "Why not" tell all of a chain that's too long?** Try a child born 2025-02-27, Tuesday to Friday, from December. It names only Theo's place in August, and the January offer above it moves Theo too. What December adds is Ada's and Cleo's moves, which aren't mentioned. Nor is it said that 4 moves would do, and "Show me" draws 5.
5. **Should a room be removable while children are drawn in it after the year?** Look 6 months ahead, add a room after Owls, and plan Dara into it for September 2028. "Remove this room" then drops her move, with no question or message. Within the year it's refused.
