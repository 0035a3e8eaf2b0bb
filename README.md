# Setting the Property Tax Rate

After a revaluation, a city's budget office has to set a tax rate, and explain why some bills rise even though the rate falls. This page finds the lowest rate that raises the revenue needed, after exemptions, any minimum bill, caps on yearly increases and expected collection. It then shows which properties carry the change. It runs in the browser, with no server, and is written in Stet, whose pages are experimental.

## Set a rate

1. Run `stet run --watch`, and open the address that it prints. The page opens on a made-up city.
2. Under **Start from**, choose **Your own city**. Its rate last year was $10 on each $1,000 of taxable value.
3. Save these lines as roll.csv. Such a list of parcels, from the assessor, is called a *roll*.

   ```csv
   Parcel,Group,Old value,New value,Last bill
   101,Homes,200000,300000,
   102,Homes,250000,275000,2400
   201,Shops,500000,520000,
   ```

4. Press **Load a roll**, and choose that file.
5. Set **Revenue needed** to 9,400, and the **Cap** of Homes to 5. Press Enter after each.

The headline now says "The rate falls 8.1%, yet 2 of 3 bills rise." The rate is 9.193, and the *levy*, which is the sum of the bills, is $9,400.36. Here 9.193 is also the *revenue-neutral rate*, the lowest that levies as much as last year.

Type 101 into **Find a parcel** to see why its bill goes from $2,000.00 to $2,100.00. The revaluation adds $1,000.00, the new rate takes off $242.10, and the cap takes off $657.90. **Download bills** gives all three bills, which are 2100.00, 2520.00 and 4780.36. **Climb from zero** shows the homes meeting their caps as the rate rises.

If you have no roll, press **Add a group**, and type the figures of one typical property.

## What's proved

`stet prove` proves the following of the report that the page draws from, in site/src/rules. It holds for every budget within the limits, and working out the report always ends, with no overflow or panic.

**The rate**

- The rate is never over the ceiling. It meets the target, and no lower rate at the chosen precision does. Otherwise the shortfall is exact, no allowed rate would make it smaller, and the rate is the lowest that levies as much.
- Every shortfall has a cause that's true of the bills. The ceiling is named exactly when a higher rate would bring in more, and named alone exactly when one would meet the target, and then the lowest is given. The caps are only blamed if some rate would meet the target without them.
- A ceiling changes nothing if it allows the rate that would be set without it.
- The revenue-neutral rate, the rate without caps and the rate at which a group is capped are each the lowest that fits its rule below. The report only lacks one if no rate fits. The rate without caps is never above the answer. With no shortfall, it's the answer that clearing every cap would give.

**The bills**

- Each bill is the sum that the rules under Bills give, last year and at the announced rate. No bill breaks its cap, and no cap holds one at $0 or takes it below last year's.
- The minimum lowers no bill, and raises none past itself or the taxable value. It never makes a shortfall larger, or puts up a rate that met the target without it.
- A bill's reasons have the sizes given below, and add up to its change. A value, an exemption or a rate that didn't change is never a reason, nor is the minimum unless the tax is under it, and none counts in the wrong direction.
- A loaded group's sample is one of its parcels, with its own number, and was billed last year if any was.

**The totals**

- Each group's total is the sum of its bills, and the totals add up to the levy to the cent, in both years.
- The counts of bills that rise, first bills and parcels at their cap are right, and so are the bills that the minimum raises and the sum that it adds.
- **Moved by caps** follows its rule below. A group only gains if its own cap holds a bill down, and nothing is moved if no cap does.

**A roll,** once its file has been read into parcels. These don't rule out a panic.

- Each parcel is in just the group that it names, in the list's order. Loading keeps those groups, last year's rate and the minimum, and gives each group the cap of the old one that's matched with it.
- The list behind the download has one bill for each parcel and one row for each typed group. No parcel's bill breaks its cap, and they add up to the groups' totals and the levy.
- A parcel that's found has the number that was asked for, and is in the group that's given. None is found only if no parcel has that number.

**Outside the report,** no typed entry causes a panic or takes a budget past its limits. A row only becomes a parcel if its count of cells equals the count of headings. A group comes back the same from the record that it's saved as. Nothing is saved unless the page has found no other tab's budget in the way, or has asked and been told yes. The chart's scale reaches the new, revenue-neutral and last year's rates, and the code behind **Print** calls the browser's print.

## What's only tested

`stet test` runs the tests, some of them in Chromium. They compare the whole report with a plain model, in site/src/model.tests, on generated budgets and rolls. They also cover what the proofs leave out:

- **Entries:** reading what's typed, clicks that come straight after it, Undo, saving, opening budgets that earlier versions saved, and the questions that are asked before work is dropped.
- **Tabs:** finding another tab's budget, even when saves fail.
- **Files:** turning rows into parcels, counting their cells, each refusal, the order of the groups and matching them by name, and the download's text and order.
- **The page's words and figures:** that the views give the proved rules the right rate, minimum and cap, and write each figure beside the right label. That includes every sentence, which parcel is the middle one, and whatever is worked out only for display, such as percentages and a loaded group's totals of values.
- **The drawing:** the chart, the bars and the climb, and that names and figures fit on a desktop, a phone and a printed sheet.

No test sees the print dialog, where the sheets break, or another browser. A click on **Print**, **Load a roll** or a select straight after an entry was only tried by hand. So was speed: in Chromium, 50,000 parcels load in under two seconds, and answer an entry in under one. `stet profile site/src/views/largest.tests --only parcels` times each step.

Two things are checked as the page runs. A saved budget that breaks a limit gives way to the example, with a notice, though its parcel numbers aren't checked again. Outside the report and the entries, arithmetic that overflows stops with an error in place of a wrong figure.

## Rules

### What must always hold

- The rate is never over the ceiling, and is the lowest at the chosen precision that meets the target with the minimum bill counted. Otherwise the exact shortfall is stated, with a true cause.
- No bill breaks its cap, even to reach the minimum, and no cap holds a property at $0 because it paid nothing last year.
- A bill's reasons add up to its change, and the groups' totals and the download add up to the levy, all to the cent. Every loaded parcel is billed exactly once.
- With no minimum bill, every figure comes from the rate and the caps alone.
- No row is billed unless it has one cell for each heading, and a refused file changes nothing.
- What the page says of a refused file, or of a city with no caps, is true. It gives no cause that isn't one, and no sum as "the same" as another unless it is.
- An analyst's work isn't replaced without a question, whether it's in this tab or another, saved or not. Nor is a typed entry dropped by leaving the page.

### Bills

- A typed group is a number of identical properties. A loaded group's parcels are billed one by one, from their own figures and the group's cap.
- Last year's bill is last year's rate on the old taxable value, unless another is entered.
- A property is asked for its tax, to the nearest cent. If that's under the **Minimum bill**, it's asked for the minimum, or for its taxable value if that's less. Every rate, total, count and chart of this year includes the minimum.
- A cap limits the rise in a bill, and not in a value. It applies to what's asked, and its limit is rounded down. So a lot that paid $14.25 and has an 8% cap is billed $15.39 under a $50 minimum.
- A property whose last bill is $0 has no cap this year, though one that paid a cent has. The cap stays in its field, and one box under the groups says why. Elsewhere the property is shown as uncapped, except in one count under Limits.
- A bill's reasons come from swapping last year's facts for this year's in order: the plain rate's bill for one that was entered, the value, the exemption, the rate, the minimum and the cap. Another order would divide the change differently. **Cap**, like **Held back by cap** in the download, may take off some or all of what the minimum adds.

### Rates

- The target is met when the sum collected, rounded down, reaches it. If the minimums alone are enough, the rate is zero, and the page says why.
- The ceiling, **Highest rate allowed**, may have more decimals than the answer, and the answer may equal it. If no allowed rate meets the target, the page uses the lowest that levies as much as any of them.
- If a rate over the ceiling would meet the target, the page blames the ceiling and gives the lowest such rate. If one would bring in more but never enough, it says both. Otherwise it explains the shortfall as it would with no ceiling. The caps aren't blamed while any taxed property has none.
- The revenue-neutral rate uses this year's exemptions, minimum and caps. It counts new construction, takes collection to be the same in both years, and may be over the ceiling. The page gives what it would levy, and says whether the answer is above, at or below it.
- The rate without caps is the lowest that would meet the target if nobody had one. Under a shortfall it's the lowest that would levy as much as the answer, and the page never calls it the rate that would be set. It isn't given if the caps move nothing.
- **Moved by caps** is a group's total less what it would pay at that rate with no cap. The column adds up to the gap between the two levies, which is put down to rounding unless the minimums alone would be enough with no caps.

### The report

- The headline counts only properties that were billed last year. One sentence under it counts any others that now get a first bill. Another says how many bills are higher than they'd be at the same rate with no minimum, and by how much, if any are.
- A group with something to tax is capped once all of its taxed properties are at their cap. It then gets a lock in the climb, and a paler layer in the chart. For a loaded group with a cap, the climb counts the parcels that are there.
- The chart marks a ceiling that's within its scale. The slider may pass it, and the page then says that the rate isn't allowed. An arrow key moves the slider about a pixel, and with Shift one step.
- A loaded group's sample is its middle parcel by new value, of those that were billed last year if any was. Ties are in file order, and of two middle ones it's the earlier. The rule of thumb over the samples says when it leaves out an entered last bill or the minimum.
- **Find a parcel** and **Download bills** use the answer's rate, wherever the slider is. The finder follows later changes, and stays while there are parcels or a number in its field.
- The download has the parcels in file order, and then a row of totals for each typed group. Text that could run as a formula gets a `'` before it. The file is UTF-8, with the byte-order mark that Excel needs.
- At 1,280 pixels wide, no name, count or column is cut off or has to be scrolled to. On paper, the unit and decimals are plain text, and "Choose a group" is left out.

### Entries

- An entry counts when you press Enter, leave its field or click a control.
- An amount can be written as `250,000` or `1.2m`. One that could be misread is refused, such as `2,5` or `250.000`. A blank cap, ceiling or minimum means none, as does a minimum of $0, and is shown as "None".
- A refused entry stays in its field until it's mended or given up, its figure or unit changes, a roll replaces its group, or another city comes up. A budget from another tab is another city if its name differs. Changing Decimals can drop one too, as Limits says.
- A loaded group can be renamed, capped or removed. Its other figures are totals, with exemptions as they were entered.

### Loading a roll

- The first row names the columns, in any order or case: Parcel, Group, Old value and New value, and if wanted Old exemption, New exemption and Last bill. None of these may come twice. Any run of space or line breaks within a heading counts as one space.
- Empty rows and other columns are ignored. Where the page says what it loaded, it names each ignored column once, unless its heading is blank.
- The file is in UTF-8, or else Windows-1252. Its cells are parted by commas, semicolons, tabs or bars (`|`), whichever gives the first row the most required headings.
- Amounts are read as entries are, and of them only New value can't be blank. Parcel numbers and group names are text, matched exactly apart from surrounding spaces. Neither may be blank, and no parcel may come twice.
- Every row that isn't empty needs as many cells as the first, counting blank cells and headings. Otherwise the page says how many it has and should have, and blames no one cell.
- A file with any fault that the page finds is refused whole. The page counts the bad rows, and gives every fault of the first ten, by the spreadsheet's row numbers. A misplaced quote, or a 50,001st parcel, ends the reading and is the only reason given.
- A good file replaces only the groups, in order of first appearance, as one step of Undo. Each takes the cap of the first old group with its name. The tab names those that had no match until they get a cap, or it's reloaded, loads a roll again or takes another tab's budget.

### Saving and Undo

- The browser keeps one budget, with its roll, for all of its tabs. Undo lasts until a reload, or a change in another tab. So **Start from** and **Load a roll** ask first, unless the budget is an unchanged example.
- If a change can't be saved, the page says so, and the browser asks before you leave. That tab keeps its own budget, whatever the others do.
- A tab that hasn't taken another's save asks before any change. Declining changes nothing in either tab, and a typed entry goes back to the figure that counts. Agreeing is for that one change, so if it can't be saved either, the next asks again. A click that brings up the question by ending an entry changes nothing itself.

## Limits

- There can be 50 groups, of up to 10 million properties each, and a roll has 1 to 50,000 parcels. A group's old values, new values and entered last bills may each total $5 trillion.
- A browser has room for about 5 million characters, and a parcel takes its number and about 60 more.
- No rate is over 100% of taxable value. With no ceiling, a few uncapped properties can be billed their whole taxable value.
- A file that's cut short within its last cell may still load, as may one whose rows are swallowed between two stray quotation marks.
- The warning about ignored columns goes at a reload, and a column with a blank heading is dropped without one.
- Loading a roll a second time ends the warning that a group has no cap.
- Changing Decimals can drop a refused ceiling or last year's rate. The field then shows the figure that counts.
- The climb's "0 of 1 at their cap" counts first bills among a group's parcels, though they have no cap.
- A spreadsheet may read the download's `007` as 7. Nobody has tried that.

## Stet's parts

The page uses Stet's look, data_table, tabs, menus, dialog, icons, undo and the file button of uploads, whose queue isn't needed with no server. It leaves out data_table's grid, so that the groups have the same fields as the budget, which read `1.2m` and keep a refused entry beside its reason. It leaves out sortable, since the groups' order changes no figure, and combobox, since suggesting 007 for 07 could give a resident someone else's bill. The charts are drawn by hand, as Stet has no part for them.
