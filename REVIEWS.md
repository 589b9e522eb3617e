# Reviews

## 8 January 2027, of ef364d1

I read the rules, the loading, the state and the views, and drove the built page in Chromium. I found three small bugs, and none in "Remove orders" itself.

These all gave the right answer:

- 90 random loads, removals, changes of limits, contracts or gap, and reloads. After each, the dots, the downloaded list, the counts just under and over, and any removal's count and total matched a separate model.
- 16 odd files of numbers to remove, with stray quotes, mixed line ends, signs, repeats and extra columns.
- A removal with the storage full, and one just before the browser was killed. Enter in the question, which cancels.
- The ticket's case 6, and 10,000 orders in one group, with the largest numbers and amounts, with 3,000 contracts, or in 1,000 departments. A file of 199,999 numbers. The slowest step took 6 seconds.
- Case files of 3 to 400 orders, and the tables' pages and filters as their rows were removed.

### Bugs

Each is in Your town, at 7 days, with the ticket's limits of 1.000, 5.000 and 15.000.

1. **A name with a Turkish ı isn't the same name in capitals, so a run is missed, or a contract is.** Load these orders:

       Order;Date;Supplier;Purpose;Department;Buyer;Net
       1;02.03.2026;Yılmaz Bau;Dach;Bauamt;A. Kern;600
       2;03.03.2026;YILMAZ BAU;Dach;Bauamt;A. Kern;600

   There should be one supplier and a run of €1,200.00. YILMAZ is Yılmaz in capitals, and README.md says that names which differ only in capitals are one, excepting only ß. The page had 2 suppliers and 0 runs, with no warning.

   Then correct order 2's supplier to Yılmaz Bau, and load the contract `RV-1;YILMAZ BAU;Dach;01.01.2026;31.12.2026`. There should be no run, since both orders are under it. The page listed a run of €1,200.00. (The owner may prefer to rule on ı as on ß, since YILMAZ is also Yilmaz in capitals.)

2. **Loading orders can switch an old department filter back on.** With the ticket's five orders, click Tiefbau, and load order 5's row with the department Bauamt. "Whole town" is now pressed, and "Clear filters" is disabled. Load `6;01.05.2026;Lenz;Brücke;Tiefbau;B. Lang;50`. The page should show 6 of 6 orders and run 1, since it showed no filter and none was chosen since. It pressed Tiefbau by itself, showed 1 of 6 orders, and emptied the review list.

3. **The table of contracts can hide rows, with no sign of them.** With the ticket's five orders, open "Limits and contracts", load 26 contracts, set "Rows per page" to 10, and load a file of 25. All 25 should be within reach. The table had 10, with no count, no page buttons and no "Rows per page". Leaving that tab and coming back showed all 25.

### For the owner to decide

I saw each of these. They're deliberate or known, but could hurt an officer.

1. **A decided order can never be removed or corrected,** even after Reopen. The ticket doesn't ask for that. So an order that a review finds to be cancelled stays in its run, a sample with one verdict can't be removed by its own file, and such orders count toward the 10,000 for good.
2. **A note that holds orders back can't always be cleared.** Write a note on run 1, and load limits of 2.000, 5.000 and 15.000. Removing order 2 is refused because of the note, but the group is no longer a run, so its case file has no note or note field. If a newly loaded order joins the run instead, the field is empty, and the old note still holds the orders. The way out is to undo that load, which the page doesn't say.
3. **A net amount with three decimals is loaded a thousand times too large,** with no warning. `840,336` became €840,336.00, `4201,681` became €4,201,681.00, and `0,500` became €500.00. That's README.md's rule, but in a German file the comma marks decimals, as in a net that was worked out from a gross. Two orders of `840,336` on one day are then no run.
4. **After damage to what was loaded, a wrong file inherits verdicts for good.** Mark run 1 explained, cut the saved town short, and load the limits and another supplier's orders 1 to 4. Their run is shown as explained. The right file is then refused, and so is removing them, since they're on the record.
5. **While Your town's logbook can't be read, its orders aren't protected.** With run 1 explained and the logbook cut short, order 1 was corrected and order 2 removed. The page did warn of the damage.
6. **Two tabs that save at the same moment can lose one change, and both report success.** One tab loaded 9,890 new orders, and within 0.2 seconds another confirmed the removal of order 2. It said "1 order removed", but order 2 was back in both tabs, in 5 tries of 5. At 0.25 seconds or more it stayed removed.

## 8 January 2027, second review, of ab33ff4

I looked where the review above didn't: at notes and verdicts, earlier releases' logbooks, the downloads, brushing, keys, dates and misshapen files of orders. I drove the built page in Chromium, and found three more bugs. The code hasn't changed since that review, so its findings stand.

These all gave the right answer:

- 11 saved texts: earlier releases' logbooks, and damaged logbooks, towns and settings. Each was followed by a verdict and a reload, and each damaged logbook or town was downloaded exactly as it was.
- A note with line breaks, quotes, an emoji and composed letters, edited in its middle. One note written from two tabs in turn. A verdict half a second before the browser was killed.
- 12 names that look like formulas or markup, on the page and in the downloaded list. Sorting and searching the table of orders.
- Drags that end outside the chart or with Escape, and huge typed amounts. Today's date at the turn of a month, in Berlin and Los Angeles. Windows of 320 to 1,400 pixels.
- 10,000 orders with 400 decisions, where no click took a second. The slowest case was one decided group of all 10,000. The record took 4 seconds to open, and so did each key of a note while it was open.

### Bugs

"The five orders" and the limits are the ticket's, in Your town at 7 days.

1. **Once the notice of a failed save is dismissed, later verdicts are lost with no warning.** Fill the site's storage (I did it with other keys). In Lindenbrück, mark the first run explained. The page says "Your changes couldn't be saved on this device." Click Dismiss, and refer the next three runs to audit.

   Each should be saved, or the page should say that it wasn't, as it does for every load or removal that can't be. README.md says that notes and decisions are kept. The page showed "Referred to audit on 8 Jan 2027" for each, and "4 done this month", with no notice. After a reload, it had 0 done.

   Making room doesn't save them. In Your town, I referred run 1 with the storage full, dismissed the notice, and removed 190 other orders. That was saved, and the verdict was still shown, but it was gone after a reload.

2. **A row with a cell too many is loaded with its columns shifted, if its last cell is blank.** Load these orders:

       Order;Date;Net;Supplier;Purpose;Department;Buyer;Site
       1;02.03.2026;600;Lenz; Söhne;Dach;Bauamt;A. Kern;
       2;03.03.2026;600;"Lenz; Söhne";Dach;Bauamt;A. Kern;

   Row 2 has 9 cells and the first row has 8, so the file should be refused. README.md says that such a row is faulty, "since a name or an amount may have been cut in two". The page said "2 added". Order 1 had the supplier Lenz, the purpose Söhne and the department Dach, and the run of €1,200.00 was missed. With a site in that row, the file is refused.

   In the samples' order of columns, `1;02.03.2026;Lenz;Dach;Bauamt;A. Kern;1;200;;` has 10 cells for 9, and was loaded as €1.00. (sheet.tests expects extra blank cells to be taken, so the test and README.md disagree.)

3. **A load can open a case file by itself.** With the five orders, open run 1 from the list, and load them with order 3's net as 400,02. The case file closes. Load the original file again. The review list should stay, since nothing has been selected since. The case file opened over it. This is like bug 2 of the review above, but for the selection.

### For the owner to decide

I saw each of these. They follow README.md, but could hurt an officer.

1. **A file that reuses numbers overwrites orders without asking,** though a removal asks. With the five orders, load a file of 2027 whose numbers start again at 1, with two orders to other suppliers. The page said "2 corrected", without saying which. The orders 1 and 2 of 2026 were gone, and the run fell from €1,900.01 to €1,000.01.
2. **One Windows-1252 letter in a UTF-8 file garbles all its umlauts,** as when two exports are joined. With the five orders and a contract for Müller Bau's Dach, load the same file with a row for Köhler added in Windows-1252. The page said "1 added, 5 corrected", and listed the orders under the contract as a run of "MÃ¼ller Bau".
3. **A verdict stands when new limits change what the run passed.** Mark run 1 explained, as a run past the Department head's €1,000, and load limits of 100, 200 and 700. The list and its download now have a run past the Council's limit as explained, with no sign that the review was of a lower one.
4. **"An estimate that slipped" ignores a limit that was lowered later in the run.** Lower the first limit to 500 from 5 March, with orders of 600, 410 and 80 on 2, 3 and 6 March. The case file says that the total is "only €90.00 over the limit", though it's €590.00 over the limit on the last order's date. It does say that the limit moved.
