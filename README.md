# Orders Under the Limit

A town's larger purchases need someone's approval, and a purchase that's cut into small orders can slip past that. This page helps the compliance officer of a German town to find such orders, and to pick the few cases that there's time to review each month. It also shows where amounts bunch just under an approval limit. It comes with six invented towns, and you can load your own.

The page is written in Stet and has no server, so your files and decisions stay in your browser. To start it, you need Stet and Node 22.15 or later. Run this in the project's folder, and open http://127.0.0.1:8080:

    stet run --watch

## A first review

Save these two files as UTF-8 text. The first, limits.csv, says that since 2024 an order over €1,000 has needed the department head's approval, one over €5,000 the treasurer's, and one over €15,000 the council's.

    From;Department head;Treasurer;Council
    01.01.2024;1.000;5.000;15.000

The second, orders.csv, has five orders with their amounts before tax.

    Order;Date;Supplier;Purpose;Department;Buyer;Net
    1;02.03.2026;Müller Bau;Dach;Bauamt;A. Kern;600
    2;08.03.2026;Müller Bau;Dach;Bauamt;A. Kern;300
    3;14.03.2026;Müller Bau;Dach;Bauamt;A. Kern;400,01
    4;15.03.2026;Müller Bau;Dach;Bauamt;A. Kern;600
    5;15.11.2024;Lenz;Brücke;Tiefbau;B. Lang;250.000

1. Under "Town", choose "Your town".
2. Click "Load limits" and choose limits.csv. Then click "Load orders" and choose orders.csv. The page says "5 added, 0 corrected, 0 unchanged."
3. Look at the review list, which has one entry: Müller Bau, €1,900.01. Orders 1 to 4 are a *group*, because they went to one supplier for one purpose, each within 7 days of the last. The group is a *run*, because each order stayed within the €1,000 limit and together they passed it. Order 5 is far larger, but it stands alone.
4. Click the entry to open its *case file*. That lists the four orders, says "They passed the limit of €1,000 on 14 Mar 2026", and suggests an innocent explanation, "A need that grew".
5. Type a note, such as "Asked for the quotes". Click "Referred to audit", and then "Back". The run is now under "Reviewed", and the list says "1 done this month."
6. Click "Record of decisions". The *record* has the run with your note and today's date, and still has it after a reload.

Orders that you've decided on stay in Your town for good, so try this in a private window if you mean to load real orders later.

The invented towns have more to explore, and each offers its files as samples. Click a department, or drag across a chart to *brush* a range of amounts, and the supplier timelines and the review list follow. The arrow keys brush a histogram too, and Shift widens the range. Any order opens its case file when it's clicked, and J and K step through the runs.

## What's proved, and what's only tested

`stet prove` proves the following of the calculations in site/src/rules and site/src/loading, for every input on which they finish. The rules further down explain the terms.

- **Limits.** An order is judged by its net cents against the limit in force on its date. The periods that the page is given to draw have those limits. In Your town every order has a limit, and the limits are the loaded rows'.
- **Groups and runs.** Each order without a contract is in exactly one group, with all that are related to it, and an order under a contract is in none. The timelines are given a selected order's whole group under any filter. A group is a run exactly when the rules below say so, with the right level, total, date and limit.
- **Bunching.** The histograms' counts are exact. Bunching needs at least 4 more orders just under than just over, and it's always strong with 20 or more just under, if that's at least four times as many as just over. Orders that thin out toward a limit, and don't at least halve across it, are never reported. The strength in other cases is only tested.
- **The review list.** Runs are ranked by priority, and the month is neither overbooked nor left with room while a run waits. A run is reviewed exactly when a verdict stands on its very orders. It has at least one explanation, and always that of a limit which moved during it. An emergency, a contract, a moved limit, a larger order, a fixed price, a small excess, or separate departments or sites is only given if the data shows it. The priority's points, the rest of the explanations, and which runs a filter leaves on the list are only tested.
- **Notes and decisions.** A note changes only its own group's note, and a step only that group's history. Neither touches another town, and no change to a logbook removes or alters a step. The record has each group with a note or a step once, in order, with its orders and its total.
- **Loads and removals.** Each is carried out whole or not at all, and never changes an order that the logbook it's given has on the record. A load never removes an order, changes both its date and its supplier, or takes the town past 10,000. A removal takes only orders that the file names and that were confirmed, and leaves all else as it was. A file with no faulty row is taken unless a rule below refuses it, but that's only tested for one that repeats orders on the record, or has more rows than the town has room for.
- **Damage.** A saved logbook or town is either read in full, apart from the spelling of names, or kept whole until it's discarded. Where logbooks can be told apart by town, each sound one is read.

Four more claims rest on Stet's experimental model of a page. No damaged text is discarded without a confirmation, and no order is removed without one. No click that the browser counts as a second or later one adds a step. Everything but the gap and the choice of town is saved through one function.

Take everything else as only tested, by `stet test`, which needs Chromium. That includes:

- handing a calculation the right town, gap, logbook, file or confirmed list, and drawing, wording or downloading its answer;
- reading files and typed amounts, finding faulty rows, and telling which spellings are one name, so groups and contracts are proved for the names as they were read;
- saving and reading back, including after a crash or from an earlier release, and refusing what can't be saved.

The groups, runs, points and explanations are compared with a slow, separate model in all six towns at every gap, though that takes its weights and thresholds from the rules. The model also checks the groups and runs of small generated towns, and what the page lists and downloads for each invented town at 7 days. Generated series of loads and removals are compared with a plain model too.

The page checks a few things as it runs: that limits rise from level to level and change in date order, that amounts don't overflow, and that what it reads from storage is valid.

## The rules

### Limits, groups and runs

- Each order is judged against the limit in force on its date, to the cent and before tax. An order that's exactly at a limit is within it.
- A contract covers one supplier and one purpose, from its first day to its last. An order under a contract is in no group, run or histogram, so it never counts as a split purchase.
- Two orders are *related* if they go to one supplier for one purpose, and are no further apart than the *gap*. That's 7 days, and can be set from 0 to 60. A group is a whole chain of related orders, so it may last longer than the gap, and may cross departments.
- For each limit, the group's orders that are within it are added up in date order. The group is a run if the total so far ever passes the limit on the date of the order just added, so one order alone never is. A lowered limit can make a run.
- A run is reported at the highest limit that it passes, with the total of those orders, and with the date and the limit of the first that took it past. Its case file gives the same for lower limits.
- An order that's over a limit isn't added to that limit's total, since it needed the approval anyway. It's still shown with its group.
- Each run comes with at least one innocent explanation. If its limit moved between its first counted order and its last, the case file says so. A blank site never counts as a separate one.

### Charts and filters

- "Just under" and "just over" are the tenth of the day's limit on each side of it. A surplus underneath is possible bunching at two standard deviations, and strong at three. But it's only reported if the orders just under outnumber those in the tenth below them (over 80% of the limit, up to and including 90%), or are at least twice as many as those just over.
- Filters apply after grouping. If any order of a group matches, the timelines show the whole group, and its run is listed with its whole total.
- Selecting an order reveals its whole group, under any filter. Where marks overlap, a click selects the one on top.
- The charts cover the town's amounts. They and the list of limits run from the month of the first order to that of the last, but not from before the first limit.
- Timelines come 20 suppliers to a page, and each part of the review list 200 runs to a page. Both turn to the selected order.
- A typed amount can have the German or the English form, whatever the browser's language, and spaces around it are ignored. A point or a comma before exactly three digits marks thousands, and one before one or two final digits marks cents. So 20000, 20.000, 20,000, 20.000,00 and 20,000.00 are the same. Any other text, such as 20.000.00 or 1.234,567, sets no bound, and the page says so beside the field.

### Reviews and the record

- Runs are ranked by priority, which is a judgment whose points each case file shows. The list proposes as many as this month has room for, and the others wait in order.
- A *verdict* marks a run explained or referred. Each verdict and each Reopen adds a dated *step* to its group's history. No step ever leaves a history or changes, and the last one stands.
- A group has one note and one history at most, and each town keeps its own in its *logbook*. An invented town's order numbers always mean the same orders.
- Each group whose standing verdict is dated this month uses one of the month's reviews. Today and the month are those of the reader's device.
- A note or a decision is about exactly the orders that were reviewed. If they're regrouped, by the gap, a load, a removal or a merging of spellings, the new run is open, and its case file mentions the earlier review.
- A stray click decides nothing. That covers the second half of a double click, and the tap that opens a case file.
- A town's record has an entry for each group that has a note or ever had a verdict, whatever the gap and the filters. Its orders are then *on the record*. Entries go by the date of their last step, newest first, and then by their lowest order number. Those with only a note come last.
- An entry's total is the net of all its orders, including any that were too large to count in the run, and is left out if the town lacks one. An entry says so if its orders are now grouped differently, and each order opens its case file as it's grouped now.
- The review list and the record can be downloaded as CSV, with semicolons, decimal commas and no thousands marks. The list's download has all its pages. The record's has a row for each step, oldest first and each with the present note, or one row with no date or step for an entry with only a note.
- No note or loaded name can run as a formula in a download, since one that could gets a ' before it. A row that has such a name, or any note, is in quotes.

### Your town's files

The files are CSV as a German spreadsheet saves it, with semicolons and perhaps quotes, in UTF-8 or else Windows-1252. The first row names the columns. Columns and rows come in any order, and other columns and wholly blank rows are ignored.

| File | Columns | Rules |
|-|-|-|
| Limits | From, Department head, Treasurer, Council | Each row is in force from its date until the next row's, and its three amounts rise. No date comes twice. |
| Contracts | Contract, Supplier, Purpose, From, To | No contract comes twice, and To isn't before From. |
| Orders | Order, Date, Supplier, Purpose, Department, Buyer, Net, and optionally Site and Urgent | Order is a whole number of up to 12 digits, and none comes twice. No order is dated after today. Urgent is yes or no. |
| Orders to remove | Order | The numbers are as in a file of orders, so the very file that was loaded will do. |

- A column that's needed can't be missing or come twice. A row can't have more cells than the first, even blank ones, since a name or an amount may have been cut in two.
- Only Site and Urgent may be blank. Spaces around a cell are ignored, and headings, yes and no may have any capitals. A contract's number has to match exactly, but 007 is order 7.
- Dates are written 2026-03-31 or 31.03.2026, and lie from 2000 to 2099.
- Amounts are above zero and under a billion, with at most two decimals and no € sign. The reason given for a faulty or blank one shows how to write it.
- Amounts are read as typed ones are, except that a lone mark before three final digits has to be a point that follows a number from 1 to 999. So 1.200 and 01.200 are twelve hundred, and 840,336, 1,200, 0.500 and 4201.681 are faulty.
- Suppliers, purposes, departments, buyers and sites are any text. Names that differ only in capitals, or in how many spaces surround their words, are one name, in orders and contracts alike. The letters i, ı, I and İ are all one, and so is an ü however it's stored. No other likeness counts, so Weiß and Weiss are two names, and so are Straße and STRASSE.
- A name keeps the spelling that the town's orders already have. A new name is spelled as in its earliest order, and so is one that an earlier release saved in several spellings. Contracts follow the orders.

### Loading and removing

Files are taken one at a time, and each load or removal is carried out whole or not at all. Afterwards the runs, the charts, the departments and the summary are those of the orders that the town now has, and every rule works as in an invented town. Orders of one day go by number, and a loaded order shows no gross amount. With no orders, the town says what to load.

- Limits or contracts replace the earlier ones, so a file of contracts that has only its first row removes them all.
- Orders join those already there. A known number with the same details is unchanged, and with other details it corrects that order. A correction replaces the whole order, so a file without Site or Urgent leaves its orders without them.
- "Remove orders" says how many orders would go, with their net total, and asks. Cancelling changes nothing, and the question is dropped if another tab turns to another town. Once you confirm, the page says how many orders were removed, and how many numbers it passed over because the town doesn't have them. If the town has none of the numbers, it says so without asking.
- No order goes unless a file names it and you've confirmed. The other orders, the limits and the contracts stay exactly as they were. A removed order no longer counts toward the most that a town can hold, and its number can be loaded again as a new order.
- If the selected order or the clicked department is removed, so is that selection or filter. In the tab that removed it, loading it again doesn't bring that back.
- No load or removal changes a note or a step.

A file is refused if, and only if:

- it breaks a rule of the section above;
- it would leave any order without a limit in force on its date, so the limits have to come first;
- it gives a known number both another date and another supplier, as when a new year's numbers start again at 1. Use another number, or remove the known order first;
- it would correct or remove an order that's on the record, since the entry would lose that order and a new one could inherit its verdict. Take those rows out to load or remove the rest. An entry with only a note lets go of its orders when the note is cleared;
- it would leave the town with more than 10,000 orders;
- it's a removal, and another tab added, corrected or removed one of its orders while the page was asking;
- or the browser can't read it, or can't save the result.

The page then says why. It gives the first 20 faulty rows by their number in a spreadsheet, each with what's wrong, and counts the rest.

### What's saved

- The browser keeps the logbooks, Your town's files, the gap and the choice of town. If the saved gap or choice of town isn't valid, both are ignored.
- A note, a step, a number of reviews or a discard that can't be saved is refused, and the page goes on showing what's saved. It warns each time, until that's dismissed or the next of these is saved. Once there's room, the change has to be made again.
- A saved text that can't be read in full is *damaged*, and so is one with a name that the page doesn't know. The page warns of each, and offers all of it for download, exactly as it was. That lasts through changes, reloads and new damage, until you discard it and confirm, which removes nothing else.
- Each town's logbook is read by itself, so damage in one costs no other, unless the text that they share is no longer valid JSON.
- What was loaded is read whole or not at all, since orders would be misjudged without their limits and contracts. If it's damaged, Your town is empty and its record stays. Loading the files again gives the record's numbers their orders back.
- Until its first change, the page reads what earlier releases saved, including a damaged text that they set aside. Each town gets its newest logbook that can be read, and an old decision becomes a history of one step. That change carries it all over to a key that those releases don't use, so they can't drop a history. Your town's files and its logbook each have a key of their own, which those releases leave alone too.

## Known limits

- The page has only been tried in Chromium, and Stet's pages are experimental.
- Chance can raise an alarm of bunching, or hide a real heap.
- "An estimate that slipped" ignores a limit that was lowered after the run passed it, so the total may be further over than it says.
- A verdict stands when new limits make its run pass a higher level, with no sign that the review was of a lower one.
- An order that ever had a verdict can never be corrected or removed, even after Reopen, and even in a sample that was loaded by mistake. It stays in its run, and counts toward the 10,000.
- A note that holds orders back can't be cleared while its group is changed or isn't a run. Undo the load or the change of gap that caused that, and then clear the note.
- A reused order number isn't always caught. If the new order has the known one's supplier or its date, it replaces that order as a correction. So do two loads of which one changes the date and the other the supplier. Give each year numbers of its own, such as 20270001, and check the count of corrected orders.
- A net that uses a point for three decimals, such as 840.336, is read as thousands.
- One Windows-1252 letter in a UTF-8 file garbles its umlauts, so contracts are missed. That can happen when two exports are joined.
- A load can bring back a department filter or a case file that a correction had dropped.
- A table set to 10 rows a page can hide rows once it shrinks to 25. Leave its tab and come back to see them all.
- If two entries of the record have the same first order, size and sum of order numbers, Back may put the focus in the other entry.
- If two tabs save at the same moment, one change can be lost, though both report success.
- While Your town's logbook is damaged, the orders in the part that can't be read can be corrected or removed.
- After damage to what was loaded, the page can't tell whether the orders that you load are the record's. A wrong file with the same numbers inherits its verdicts for good.
- If discarding Your town's damaged files can't be saved, the warning is only "Something went wrong."
- An earlier release, after a rollback or in a tab that was left open, shows the logbooks as they were before they were carried over. What's done there no longer reaches this one.
- The browser has room for about 5 MB in all, and 10,000 orders take from 1.2 MB to about 3, by the length of their names.
- A large town is slow. With 10,000 orders in Chromium with no GPU, a click took up to about a second, and a load, a removal or a reload up to about two. Opening a group of 3,000 took two and a half, and the slowest step in the extreme towns that were tried took six. With one decided group of all 10,000, the record took four seconds to open, and so did each key of a note while it was open.

## The code

These folders are in site/src. A file's own tests are beside it.

| Folder | What it has |
|-|-|
| rules/ | The rules, as plain functions with their claims |
| invent/ | The invented towns |
| loading/ | Reading Your town's files, the *ledger* of what's loaded, and how its names are spelled |
| state/ | What the page remembers, and how it's saved |
| views/ | What the page draws |
| page_tests/ | The tests that drive the page, by subject, and the helpers that they share |
| model/ | The slow model, and the tests that compare the rules and the page with it |

The tables, page buttons, file buttons, tabs, dialogs, toasts, tooltips, shortcuts, icons and base look are Stet's own parts. The charts are drawn by hand, since there's no part for them. These parts were left out:

- widgets/range_slider, since amounts are brushed on the charts themselves, and typed when they have to be exact to the cent.
- extra/panes, since the charts scroll with the page, and the side pane becomes a sheet in a narrow window.
- widgets/combobox, since seven towns fit a plain select, and each department's button shows its count of runs.
- uploads' drop zone and list, since a file's button says which kind it is, and nothing is sent.
- extra/data_table for the record, since its order is fixed and each entry holds a list of steps and a note, as cards like the review list's.
- widgets/toasts for a decision that's saved, since it shows where it's made, with Reopen beside it.
