# Orders Under the Limit

A purchasing dashboard for the compliance officer of a German town. It finds runs of small orders that together pass an approval limit, shows where amounts bunch just under each limit, and picks the few cases that there's time to review this month. Six towns are invented, with all their orders, limits and contracts, and the officer can load their own.

    stet run --watch    # serves it at http://127.0.0.1:8080
    stet test           # needs Node 22.15 or later, and Chromium
    stet prove

It's written in Stet and has no server. Stet's pages are experimental, and this one has only been tried in Chromium.

## Using it

- **Click a department, or drag across a chart** to brush amounts. The arrow keys brush a histogram too, and Shift widens the range. The supplier timelines and the review list follow. Try "just under" on a histogram, and see which departments are left.
- **Click any order, or an entry in the list,** for its case file: the whole group, how its total climbs past the limit, and what might innocently explain it. J and K step through the runs.
- **Mark a run explained or referred,** with a note. That uses one of this month's reviews. Notes and decisions are kept in the browser.
- **Open the record of decisions,** beside the review list, to show what was decided and when. The list and the record can each be downloaded as CSV.
- **Choose "Your town"** to load your own limits, contracts and orders, and add each month's orders as they come. Each invented town offers its three files as samples.
- **"Remove orders"** takes cancelled or mistaken orders out of Your town again, by a file of their numbers.

## Its rules

A *step* is a verdict or a Reopen, and a town's *logbook* holds its notes and steps. An order is *on the record* if a note or a step is about it. The *gap* is the most days between related orders.

The proofs are about the calculations in site/src/rules and site/src/loading, whenever they finish. For all the rules below:

- **The way to and from a calculation is only tested.** That covers handing it the right town, gap, logbook, file or note, keeping its answer, and drawing or downloading it.
- **Reading a file is only tested:** its rows and cells, which rows are faulty, and which spellings are one name. Groups and contracts are proved for the names as they were read.
- **Saving and reading back are only tested,** including after a crash, and that a load, a removal, a note or a step which can't be saved changes nothing. If two tabs save at the same moment, one change can be lost without warning.
- **What's proved of clicks and confirmations** rests on Stet's experimental model of a page.

| Rule | Proved | Only tested |
|-|-|-|
| Each order is judged against the limit on its date, to the cent, before tax. | The limit used is the one in force that day, and it's compared with the net amount in cents. Neither the tax rate nor a later change of limits alters that. The periods that are drawn and listed cover each day of the records once, with the limits that judge that day's orders. | The limit that's shown or downloaded beside each order. |
| Bunching is measured just below each limit. | Each bar, "just under" and "just over" count exactly the orders in their share of that day's limit. Bunching is only reported with at least 4 more orders just under than just over. It's always strong with 20 or more just under, and at least four times as many as just over. Orders that thin out toward a limit, and don't at least halve across it, are never reported as bunching. | The strength in the other cases. |
| Orders under a contract never count as split purchases. | Such an order is in no group, and in no run, whether in the list or in a case file. | That Your town's contracts are the ones that were loaded. That such orders are left out of the histograms too. |
| Selecting one order reveals its whole group. | Each order without a contract is in exactly one group. The group found for it has every order that's related to any of its members. The timelines are given that whole group under any filter, and otherwise just the groups with an order that matches. | That a click selects the mark that's on top. That the charts and the case file draw it all. Each supplier's total, and the order of the lanes. |
| A run is small orders that together pass a limit. | A group is a run exactly when its small orders pass a limit, and it's reported at the highest such limit. One order alone never is. Its total is the sum of those orders. Its date and limit are those of the first order that takes the total past the limit, and the total is over that limit. The same holds for the lower limits in a case file. | How many days it lasts. |
| Only a few reviews fit in a month. | The plan proposes no more than there's room for after this month's decisions, and leaves no room while a run waits. A run counts as reviewed exactly when the last step on those very orders is a verdict, and all the others stay queued, in order. Runs are ranked by their priority. | The priority's points, which runs a filter leaves on the list, and the reader's date. |
| A note or a decision belongs to one group. | Within a logbook, a note changes only that group's note, and a step only its history. Neither changes another town's logbook. A group has one note and one history at most. | That each town's order numbers go on meaning the same orders. |
| No step leaves a history or changes. | A new step goes at the end of its group's history. No change to a logbook, in any town, removes or alters a step, or its order numbers. | That the page changes a logbook in no other way, and that an earlier release's decision becomes a step. |
| A note or a step that the page shows is saved, or the page is saying that it isn't. | Apart from the gap and the choice of town, everything is saved through one function. | That this function refuses what it can't save, that the page warns of that, and that it shows only what's saved. |
| The record has every note and decision. | At any gap, it has each group that has a note or a step exactly once, unchanged, by date and then by lowest order. An entry has the town's orders with its numbers, and their net total if none is missing. It's marked as regrouped exactly when no group has those very orders. | Both downloads, and that no note or loaded name can run as a formula in them. |
| A saved logbook or town that can't be read is never lost unless it's discarded. | What was saved is either read in full, or kept whole as a damaged text. That includes what earlier releases saved. Reading may give a loaded name another of its spellings, and changes nothing else. Only a discard removes such a text, and only after a confirmation. It removes nothing else. If damaged logbooks can be told apart by town, each sound one is read. | Telling them apart. That the page looks in each place where a release has saved, and that a damaged text survives new damage. |
| A file is loaded whole or not at all. | No row is skipped, and one faulty row refuses the file. A refused file changes nothing. A file that's taken has each of its rows there once, with its date and its cents, and nothing else is new. No load removes an order, and there are never more than 10,000. The town has exactly the loaded orders, with their numbers, dates and cents, by date and then by number. | The names that the town's orders show. The counts of corrected and unchanged orders, and the words of a refusal. |
| No load gives a known order both another date and another supplier. | After any one load or removal, each order that's still there has its earlier date or its earlier supplier. | That the refusal names the row, and the known order's date and supplier. |
| A good file isn't refused. | With no faulty row, contracts are always taken, and so are limits that cover every order. So are orders, if each has a limit, none is on the record, none gives a known number both another date and another supplier, and the town and the file together have at most 10,000. A removal that names no order on the record is carried out, unless its orders changed while the page asked. | That known orders can be loaded again unchanged, even if they're on the record or the town is full. |
| A removal is carried out whole or not at all. | One faulty row refuses it, and a refused removal changes nothing. Otherwise every order that the file names is gone. The orders to ask about are exactly those that the file names and the town has. Their count and net total are right, and every other number counts as passed over. | The words of the question and of the answer. |
| No order goes unless the file names it and the officer has confirmed. Every order that's left is exactly as it was. | The page only removes after a confirmation. A removal is handed a list of confirmed orders, and only takes those that are on it, unchanged since, and named in the file. The other orders, the limits and the contracts stay as they were. | That this list is the one that the officer was asked about, even when another tab acts meanwhile. |
| No load or removal changes a note, a step, or an order that they're about. | No file of any kind changes or removes an order that's on the record, as far as the logbook can be read. While it can't be, its orders aren't protected. | That the newest logbook is used, and that loading and removing leave it alone. |
| Every order is judged against a limit that the town gave for its date. | Every loaded order has a row of limits on or before its date, after any load or removal. From each row's date until the next row's, the town's limits are that row's amounts. | That the charts cover the town's dates and amounts, and draw no limit before its date. |
| A typed amount means the same in any browser. | Nothing. | All of it, with generated amounts in each form, and on the page in German, English and French. |
| A stray click decides nothing. | No button gives a verdict or reopens a run with a click that the browser counts as a second or later one. | That the tap which opens a case file presses nothing in it. That a single click or a key does decide, and that a quick double click on an entry presses nothing. |
| Each run comes with innocent explanations. | It has at least one. If its limit moved between its first counted order and its last, that's among them. An emergency, a contract, a moved limit, a larger order, a fixed price, a small excess, or separate departments or sites is only given if the records show it. | That none of the others is missed, the number of departments or sites, the budget years, and the words. |

Some rules are checked as the page runs: that a town's limits rise from level to level and change in date order, that amounts don't overflow, and that what's read from the browser's storage is valid. Saved settings that aren't valid are ignored.

site/src/model.tests is a slow, separate model of the rules. The groups and runs are compared with it in all six towns at every gap from 0 to 60, and in small generated towns with ties, unsorted orders and changing limits. So is the page itself, in all six towns at 7 days and in the first at 21: every entry in the list, every row of the download, and the case file of each run that crosses a change of limits. Each run's points, and which explanations it gets, are compared in all six towns at every gap, though the model takes its weights and thresholds from the rules. The other page tests read back figures and drawings, mostly the first town's. Generated series of order files and removals are compared with a plain model of loading, and every invented town's samples are loaded and compared with that town.

## What the brief left open

- An order that's exactly at a limit is within it.
- "Just under" and "just over" are the tenth of a limit on each side of it. A surplus underneath is possible bunching at two standard deviations, and strong at three. But it's only reported if the orders just under outnumber those in the tenth below them (over 80% of the limit, up to and including 90%), or are at least twice as many as those just over. Chance can still raise an alarm, or hide a heap.
- A group is a chain. Each order follows the last within 7 days, which can be set from 0 to 60, so a group may last longer than that. It may cross departments.
- If a limit changes during a group, the total so far is compared with the limit on the date of each order. So a lowered limit can make a run, and the case file then says that the limit moved.
- An order that's over a limit isn't added to that limit's total, since it needed the approval anyway. It's still shown with its group.
- A contract covers one supplier and one purpose, from its first day to its last.
- Filters apply after grouping. A run is listed, with its whole total, if any order of its group matches.
- A decision is about exactly the orders that were reviewed. If regrouping changes them, the new run is open, and its case file mentions the earlier review.
- The month is the calendar month on the reader's device. Priority is a judgment, and each case file shows its points.

## Typing an amount

The amount fields take the German and the English form, with or without thousands marks, whatever the browser's language. A point or a comma before exactly three digits is a thousands mark, and one before one or two final digits marks the cents. So 20000, 20.000, 20,000, 20.000,00 and 20,000.00 are all the same amount. Spaces around it are ignored.

Any other text sets no bound, and the page says so beside the field. That includes a mix of the two forms, such as 20.000.00 or 1.234,567.

## Your town's files

They're CSV as a German spreadsheet saves it: semicolons, any cell perhaps quoted, in UTF-8 or else Windows-1252. The first row names the columns, in any order. Other columns and blank rows are ignored, and rows come in any order.

| File | Columns | Rules |
|-|-|-|
| Limits | From, Department head, Treasurer, Council | Each row is in force from its date, and its three amounts rise. No date comes twice. |
| Contracts | Contract, Supplier, Purpose, From, To | No contract comes twice, and To isn't before From. |
| Orders | Order, Date, Supplier, Purpose, Department, Buyer, Net, and optionally Site and Urgent | Order is a whole number of up to 12 digits, once in a file. No order is dated after today. Urgent is yes or no. |

- Only Site and Urgent may be blank. A blank site never counts as a separate one.
- Dates are 2026-03-31 or 31.03.2026, from 2000 to 2099.
- Amounts are above zero and under a billion, with at most two decimals and no € sign. The reason for a faulty or blank one shows how to write it. A loaded order shows no gross amount.
- They're read as in the amount fields, except that just one mark, before three final digits, has to be a point that follows a number from 1 to 999. So 1.200 is twelve hundred, and 840,336, 1,200, 0.500 and 4201.681 are faulty. A net that uses a point for three decimals, such as 840.336, can't be told from thousands.
- Suppliers, purposes, departments, buyers and sites are any text. Names that differ only in capitals, or in how many spaces surround their words, are one name, in orders and contracts alike. The letters i, ı, I and İ are all one, so Yılmaz, Yilmaz and YILMAZ are one name. No other likeness counts.

Where that leaves a choice:

- A name keeps the spelling that the town's orders already have. A new one is spelled as in its earliest order, and contracts follow the orders.
- If an earlier release saved one name in several spellings, such as Yılmaz and YILMAZ, they're all read as in its earliest order. If that regroups reviewed orders, it's like a change of the gap.
- ß and ss are different letters, so Weiß and Weiss are two names, and so are Straße and STRASSE. An ü is one letter however it's stored.
- Headings, yes and no may have any capitals. A contract's number has to match exactly, 007 is order 7, and 01.200 is 1.200. Spaces around a cell are ignored.
- A column that's needed can't come twice. A row with more cells than the first is faulty, even if they're blank, since a name or an amount may have been cut in two. A wholly blank row is ignored, however many it has.
- Today is the date on the reader's device.

## Loading

A file is loaded whole or not at all, one at a time. Limits or contracts replace the earlier ones. Orders join those already there: a known number with the same details is unchanged, and with other details corrects that order. A file is refused if it:

- breaks a rule above, or lacks a column;
- would leave any order without a limit in force on its date, so the limits come first;
- gives a known number both another date and another supplier, as when a new year's numbers start again at 1. Use another number, or remove the known order first;
- would correct an order that's in an entry of the record;
- would take the town past 10,000 orders;
- or can't be saved.

The page says why. It gives the first 20 faulty rows by their number in a spreadsheet, each with what's wrong, and counts the rest.

Afterwards every rule works as in an invented town. Orders of one day go by number, and a load that regroups reviewed orders is like a change of the gap. No load changes a note, a step, or an order that they're about.

- **A reused number isn't always caught.** If the new order has the known one's supplier, or its date, it can't be told from a correction, and replaces it. So do two loads of which one changes the date and the other the supplier. Give each year's orders numbers of their own, such as 20270001, and check the count of corrected orders.
- A correction replaces the whole order, so a file without Site or Urgent leaves its orders without them.
- A file of contracts that has only its first row removes them all.
- The charts and the list of limits run from the month of the first order to that of the last, but not from before the first limit.
- Timelines come 20 suppliers to a page, and a part of the review list 200 runs to a page. Both turn to the selected order. The download always has the whole list.
- With 10,000 orders, 500 suppliers and 25 departments, a click took up to about a second in Chromium with no GPU, and a load or a reload up to about two. With 3,000 of the orders in one group, opening that group took about two and a half.

## Removing orders

In Your town, click "Remove orders", beside "Load orders", and choose a file of the same form. It needs only the column Order and ignores the others, so the very file that was loaded will do. Numbers are written as in a file of orders, and none comes twice. A number that the town doesn't have is passed over.

The page says how many orders would go, with their net total, and asks. Cancelling changes nothing. Once you confirm, it says how many were removed and how many numbers were passed over. If the town has none of the numbers, it says so without asking.

A removal is carried out whole or not at all. No order goes unless the file names it and you've confirmed, and every order that's left is exactly as it was. A removal is refused as a load is, with any rows at fault, if:

- the file lacks the column Order, or has a faulty row: a number that's blank, malformed or repeated, or more cells than the first row;
- it would remove an order that's in an entry of the record;
- another tab has added, corrected or removed one of the file's orders while the page was asking;
- or it can't be saved.

Afterwards the runs, the charts, the departments and the summary are those of the orders that are left. The limits and the contracts stay. A removed order no longer counts toward the 10,000, and its number can be loaded again as a new order. With no orders left, the town again says what to load.

- **An order in the record stays,** even in a sample that was loaded by mistake. Otherwise its entry would lose its orders, and a new order with that number would inherit the verdict. Take those rows out of the file to remove the rest. An entry with only a note lets go of its orders when the note is cleared, but one with a step never does, even if it's reopened.
- A removal that regroups reviewed orders is like a change of the gap.
- If the selected order or the clicked department goes, so does that selection or filter. In the tab that removed it, loading it again doesn't bring that back.
- If another tab turns to another town while the page is asking, the question is dropped.
- With 10,000 orders, asking and removing each took about as long as a load.

## The record of decisions

- Each verdict and each Reopen adds a dated step to its group's history, and no step ever leaves it or changes. The last step is what stands. A decision that an earlier release saved is a history of one step.
- The month's count is of the groups whose standing verdict is dated this month.
- Each town's record has an entry for each group that has a note or ever had a verdict, whatever the gap and the filters. Its total is the net of all the entry's orders, including any that were too large to count in the run. An entry says so if its orders are now grouped differently, and each order opens its case file as it's grouped now.
- Entries go by the date of their last step, newest first, and then by their lowest order number. Those with only a note come last.
- Both downloads have semicolons between columns, and amounts with a decimal comma and no thousands marks. The record's has a row for each step, oldest first and each with the present note, or one row with no date or step for a group that has only a note. No note or loaded name can run as a formula: one that could gets a ' before it. A row that has such a name, or any note, is in quotes.

## What's saved

- A note, a step, a number of reviews or a discard that can't be saved is refused, as a load is, and the page goes on showing what's saved. It warns each time, until that's dismissed or the next of these is saved. Once there's room, the change has to be made again.
- Each town's logbook is read by itself, so damage in one costs no other. If a saved text isn't valid JSON, none of its towns can be read. A name that the page doesn't know counts as damage too.
- The page warns of any text that it can't read in full, and offers all of that text for download, exactly as it was. The offer lasts through changes and reloads, until the officer discards it and confirms. If there are several, each has its own.
- Until its first change, the page reads what earlier releases saved, including a damaged text that they set aside. Each town gets its newest logbook that can be read.
- That change carries it all over to a key that earlier releases don't use, so they can't drop a history. After a rollback, or in a tab that was left open, the older page shows the logbooks as they were, and what's done there no longer reaches this one.
- Your town's files and its logbook each have a key of their own, which earlier releases leave alone. The browser has room for about 5 MB in all, and 10,000 orders take from 1.2 MB to about 3, by the length of their names.
- What was loaded is read whole or not at all, since orders would be misjudged without their limits and contracts. If it's damaged, it's offered like any damaged text, the town is empty, and its record stays. Loading the files again gives the record's numbers their orders back, but the page can't tell whether they're the same orders.

## The code

In site/src, rules/ has the rules, invent/ makes the invented towns, loading/ reads and keeps the officer's own, state/ has what the page remembers, and views/ draws it.

The tables, page buttons, file buttons, tabs, dialogs, toasts, tooltips, shortcuts, icons and base look are Stet's own parts. The charts are drawn by hand, since there's no part for them. These parts were left out:

- widgets/range_slider, since amounts are brushed on the charts themselves, and typed when they have to be exact to the cent.
- extra/panes, since the charts scroll with the page, and the side pane becomes a sheet in a narrow window.
- widgets/combobox, since seven towns fit a plain select, and each department's button shows its count of runs.
- uploads' drop zone and list, since a file's button says which kind it is, and nothing is sent.
- extra/data_table for the record, since its order is fixed and each entry holds a list of steps and a note, as cards like the review list's.
- widgets/toasts for a decision that's saved, since it shows where it's made, with Reopen beside it.
