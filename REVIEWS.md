# Reviews

## 8 January 2027, of ef364d1

I read the rules, the loading, the state and the views, and drove the built page in Chromium. I found three small bugs, and none in "Remove orders" itself.

These all gave the right answer:

- 90 random loads, removals, changes of limits, contracts or gap, and reloads. After each, the dots, the downloaded list, the counts just under and over, and any removal's count and total matched a separate model.
- 16 odd files of numbers to remove, with stray quotes, mixed line ends, signs, repeats and extra columns.
- A removal with the storage full, and one just before the browser was killed. Enter in the question, which cancels.
- The ticket's case 6, and 10,000 orders in one group, with the largest numbers and amounts, with 3,000 contracts, or in 1,000 departments. A file of 199,999 numbers. The slowest step took 6 seconds.
- Case files of 3 to 400 orders, and the tables' pages and filters as their rows were removed.

### Bugs

Each is in Your town, at 7 days, with the ticket's limits of 1.000, 5.000 and 15.000.

1. **A name with a Turkish ı isn't the same name in capitals, so a run is missed, or a contract is.** Load these orders:

       Order;Date;Supplier;Purpose;Department;Buyer;Net
       1;02.03.2026;Yılmaz Bau;Dach;Bauamt;A. Kern;600
       2;03.03.2026;YILMAZ BAU;Dach;Bauamt;A. Kern;600

   There should be one supplier and a run of €1,200.00. YILMAZ is Yılmaz in capitals, and README.md says that names which differ only in capitals are one, excepting only ß. The page had 2 suppliers and 0 runs, with no warning.

   Then correct order 2's supplier to Yılmaz Bau, and load the contract `RV-1;YILMAZ BAU;Dach;01.01.2026;31.12.2026`. There should be no run, since both orders are under it. The page listed a run of €1,200.00. (The owner may prefer to rule on ı as on ß, since YILMAZ is also Yilmaz in capitals.)

2. **Loading orders can switch an old department filter back on.** With the ticket's five orders, click Tiefbau, and load order 5's row with the department Bauamt. "Whole town" is now pressed, and "Clear filters" is disabled. Load `6;01.05.2026;Lenz;Brücke;Tiefbau;B. Lang;50`. The page should show 6 of 6 orders and run 1, since it showed no filter and none was chosen since. It pressed Tiefbau by itself, showed 1 of 6 orders, and emptied the review list.

3. **The table of contracts can hide rows, with no sign of them.** With the ticket's five orders, open "Limits and contracts", load 26 contracts, set "Rows per page" to 10, and load a file of 25. All 25 should be within reach. The table had 10, with no count, no page buttons and no "Rows per page". Leaving that tab and coming back showed all 25.

### For the owner to decide

I saw each of these. They're deliberate or known, but could hurt an officer.

1. **A decided order can never be removed or corrected,** even after Reopen. The ticket doesn't ask for that. So an order that a review finds to be cancelled stays in its run, a sample with one verdict can't be removed by its own file, and such orders count toward the 10,000 for good.
2. **A note that holds orders back can't always be cleared.** Write a note on run 1, and load limits of 2.000, 5.000 and 15.000. Removing order 2 is refused because of the note, but the group is no longer a run, so its case file has no note or note field. If a newly loaded order joins the run instead, the field is empty, and the old note still holds the orders. The way out is to undo that load, which the page doesn't say.
3. **A net amount with three decimals is loaded a thousand times too large,** with no warning. `840,336` became €840,336.00, `4201,681` became €4,201,681.00, and `0,500` became €500.00. That's README.md's rule, but in a German file the comma marks decimals, as in a net that was worked out from a gross. Two orders of `840,336` on one day are then no run.
4. **After damage to what was loaded, a wrong file inherits verdicts for good.** Mark run 1 explained, cut the saved town short, and load the limits and another supplier's orders 1 to 4. Their run is shown as explained. The right file is then refused, and so is removing them, since they're on the record.
5. **While Your town's logbook can't be read, its orders aren't protected.** With run 1 explained and the logbook cut short, order 1 was corrected and order 2 removed. The page did warn of the damage.
6. **Two tabs that save at the same moment can lose one change, and both report success.** One tab loaded 9,890 new orders, and within 0.2 seconds another confirmed the removal of order 2. It said "1 order removed", but order 2 was back in both tabs, in 5 tries of 5. At 0.25 seconds or more it stayed removed.
