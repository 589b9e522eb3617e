# Orders Under the Limit

A purchasing dashboard for the compliance officer of a German town. It finds runs of small orders that together pass an approval limit, shows where amounts bunch just under each limit, and picks the few cases that there's time to review this month. Its six towns are invented, with all their orders, limits and contracts.

    stet run --watch    # serves it at http://127.0.0.1:8080
    stet test           # needs Node 22.15 or later, and Chromium
    stet prove

It's written in Stet and has no server. Stet's pages are experimental, and this one has only been tried in Chromium.

## Using it

- **Click a department, or drag across a chart** to brush amounts. The supplier timelines and the review list follow. Try "just under" on a histogram, and see which departments are left.
- **Click any order, or an entry in the list,** for its case file: the whole group, how its total climbs past the limit, and what might innocently explain it. J and K step through the runs.
- **Mark a run explained or referred,** with a note. That uses one of this month's reviews. Notes and decisions are kept in the browser, and the list can be downloaded as CSV.

## Its rules

The proofs are about the functions in site/src/rules, for calls that return.

| Rule | Proved | Only tested |
|-|-|-|
| Each order is judged against the limit on its date, to the cent, before tax. | The limit used is the one in force that day, and it's compared with the net amount in cents. Neither the tax rate nor a later change of limits alters that. Rounding to a histogram's band never puts an order on the wrong side. | The histograms' counts, and the strength of the bunching. |
| Orders under a contract never count as split purchases. | Such an order is in no group and no run. | That they're left out of the histograms too. |
| Selecting one order reveals its whole group. | Each order without a contract is in exactly one group. The group found for it has every order that's related to any of its members. The timelines' data has that whole group under any filter. | That the charts and the case file draw it all. |
| A run is small orders that together pass a limit. | A group is a run exactly when its small orders pass a limit, and it's reported at the highest such limit. One order alone never is. | The total and the dates that are shown for it. |
| Only a few reviews fit in a month. | The plan proposes no more than there's room for, leaves no room while a run waits, and keeps every open run, in order. Every run has at least one possible explanation. | Counting the reviews already done, telling which runs are open, the priority, which explanations fit, saving and the download. |

The runs in all six towns are also compared with a slow, separate model. Page tests read back the figures, lists and drawings for the first town.

## What the brief left open

- An order that's exactly at a limit is within it.
- A group is a chain. Each order follows the last within 7 days, which can be set from 0 to 60, so a group may last longer than that. It may cross departments.
- If a limit changes during a group, the total so far is compared with the limit on the date of each order. So a lowered limit can make a run, and the case file then gives that as an explanation.
- An order that's over a limit isn't added to that limit's total, since it needed the approval anyway. It's still shown with its group.
- A contract covers one supplier and one purpose, from its first day to its last.
- Filters apply after grouping. A run is listed, with its whole total, if any order of its group matches.
- A decision is about exactly the orders that were reviewed. If regrouping changes them, the new run is open, and its case file mentions the earlier review.
- The month is the calendar month on the reader's device. Priority is a judgment, and each case file shows its points.

## The code

In site/src, rules/ has the rules, invent/ makes the towns, state/ has what the page remembers, and views/ draws it.

The tables, tabs, dialogs, tooltips, shortcuts, icons and base look are Stet's own parts. The charts are drawn by hand, since there's no part for them. These parts were left out:

- widgets/range_slider, since amounts are brushed on the charts themselves, and typed when they have to be exact to the cent.
- extra/panes, since the charts scroll with the page, and the side pane becomes a sheet in a narrow window.
- widgets/combobox, since six towns fit a plain select.
- widgets/toasts, since a decision shows where it's made, with Reopen beside it.
