# Setting the Property Tax Rate

A budget calculator for a city after a revaluation. It finds the lowest tax rate that raises the revenue needed, after exemptions, any minimum bill, caps and expected collection, and shows why some bills rise even though the rate falls. It runs in the browser, with no server. It's written in Stet, whose pages are experimental.

    stet run --watch    # serves the page
    stet prove          # proves the claims
    stet test           # runs the tests, some of them in Chromium

Pick a made-up city or a blank one under **Start from**. Edit the budget and the groups, and press Enter, leave a field or click any control to make its entry count. Amounts can be written as `250,000` or `1.2m`. **Climb from zero**, or the slider, shows each group meeting its cap. An arrow key moves the slider about a pixel, and with Shift one step. Below that are a sample bill for each group, and who carries the change.

**Load a roll**, with the groups, replaces them with the assessor's parcels from a CSV file. **Find a parcel** then explains any one bill, and **Download bills** gives them all.

The browser keeps one budget, for all of its tabs. Undo lasts until a reload, or a change in another tab. So the page asks before an example or a roll replaces your own work, and the browser asks before you leave with an entry that isn't saved.

## Rules that must always hold

- The rate is never over the ceiling, and is the lowest at the chosen precision that meets the target with the minimum bill counted, or else the exact shortfall is stated, with a true cause.
- No bill breaks its cap, even to reach the minimum, and no cap holds a property at $0 because it paid nothing last year.
- A bill's reasons add up to its change, to the cent.
- With no minimum bill, every figure comes from the rate and the caps alone.
- The groups' totals add up to the levy to the cent. Every loaded parcel is billed exactly once, and the downloaded bills add up to the same totals.
- No row is billed unless it has one cell for each heading, and a refused file changes nothing.
- What the page says of a refused file, or of a city with no caps, is true.
- The page gives no cause that isn't one, and no sum as "the same" as another unless it is.
- An analyst's budget isn't replaced, and a typed entry isn't dropped by leaving the page, without a question.
- No tab replaces another tab's work, saved or not, without a question.

## Loading a roll

- The file has a row for each parcel. Its first row names the columns, in any order or case: Parcel, Group, Old value and New value, and if wanted Old exemption, New exemption and Last bill. Any run of spaces, no-break spaces, tabs or line breaks between a heading's words counts as one space. None of those columns may come twice. Other columns and empty rows are ignored. Where the page says what it loaded, it names the ignored columns once each, apart from those with blank headings.
- Amounts are read as in the groups' table, so only New value can't be blank. Parcel numbers and group names are text, matched exactly apart from surrounding spaces. Neither may be blank, and no parcel may come twice.
- A roll has 1 to 50,000 parcels, in up to 50 groups. A group's old values, its new values and its entered last bills may each total $5 trillion.
- A file with any fault that the page finds is refused whole. The page counts the bad rows, and gives every fault of the first ten, by the spreadsheet's row numbers. A misplaced quote, or a 50,001st parcel, ends the reading, and is then the only reason given.
- A row that isn't empty is bad unless it has just as many cells as the first row. Blank cells and blank headings count, so a row can't leave off its blank last cells. The page says how many the row has and should have, and finds no fault with any one cell, since nobody can tell which moved. This doesn't catch everything: a file that's cut short within its last cell, or rows that are swallowed between two stray quotation marks, may still load.
- The file may be in UTF-8, or else is taken to be in Windows-1252, as Excel saves it. Its cells may be parted by commas, semicolons, tabs or bars (`|`). Whichever parts the first row into the required headings, or into the most of them, parts the whole file, whatever its other rows hold.
- A good file replaces only the groups, in order of first appearance, as one step of Undo. Like **Start from**, it asks first unless the budget is an unchanged example.
- Each group takes the cap of the first old group with its name. Those with no match get no cap, and the tab that loaded them names them until they get one, or until it's reloaded, loads another roll or takes another tab's budget.
- The roll is saved with the budget. A browser has room for about 5 million characters, and a parcel takes its number and about 60 more. If it can't be kept, the page says so, and goes on working with it.

## Work that couldn't be saved

- A tab whose last change couldn't be saved keeps its own budget, whatever other tabs do. Their changes still end its Undo and Redo.
- Once another tab has saved, it asks before any change. So does a tab that missed another's save. Declining changes nothing in either tab, and a typed entry goes back to the figure that counts.
- Agreeing is for that one change. If it can't be saved either, the other tab's budget stays, and the next change asks again.
- If a click ends an entry and so brings up the question, the click itself changes nothing.

## Loaded groups

- Each parcel is billed by the same rules as a typed property, from its own figures and its group's cap.
- A loaded group can be renamed, capped or removed. Its other figures are totals. Exemptions are totaled as entered, and last bills as entered or worked out.
- The climb says how many of a capped group's parcels are at their cap. The group as a whole gets its lock, and its paler layer in the chart, once every parcel that has something to tax is there.
- Its sample bill is a real parcel: of those billed last year, or of all if none was, the middle one by new value. Ties are in file order, and of two middle ones it's the earlier.
- **Find a parcel** shows a bill at the answer's rate, and follows later changes. It's on the page while there are parcels, or a number in its field.
- **Download bills** is at the answer's rate, wherever the slider is. Parcels come in file order, and then each typed group as one row of totals. Text that a spreadsheet could run as a formula gets a `'` before it. The file is UTF-8 with a byte-order mark, which Excel needs.

## First bills

- A property whose last bill is $0, entered or worked out, has no cap this year. Its cap stays in its field, it's shown as uncapped everywhere else but in the climb's count of parcels, and a note under the groups says why. All such notes share one box. A last bill of one cent is still capped.
- A first bill isn't a rise. The headline counts only the properties that were billed last year, and a sentence under it says how many get a first bill, if any do. A property that pays nothing in either year is in neither count.

## The minimum bill

- **Minimum bill** is entered as the revenue needed is. Blank or $0 means none, and is shown as "None". Loading a roll keeps it.
- A property whose tax at the rate is less than the minimum is asked for the minimum, or for its taxable value if that's less. So one with nothing to tax pays nothing. Its cap then applies to what's asked. Last year's bills don't change.
- So a cap outranks the minimum. A lot that paid $14.25 and has an 8% cap is billed $15.39 under a $50 minimum. To bill such lots the whole minimum, give their group no cap.
- Every rate, total and count includes the minimum, as do the chart, the slider and the download. If the minimums alone meet the target, the rate is zero, and the page says why.
- On a bill, **Minimum bill** is what's asked beyond the tax. **Cap**, like **Held back by cap** in the download, is all that the cap then takes off, which may include some or all of that.
- A sentence under the headline says how many bills the minimum raises, and by how much, if it raises any. It compares each bill with what it would be at the same rate with no minimum, so it leaves out what the caps take off again.
- The rule of thumb over the sample bills says that it leaves out the minimum, if that's among any bill's reasons.

## The ceiling

- **Highest rate allowed** is entered as last year's rate is, and may have more decimals than the answer. Blank means no ceiling.
- The answer may equal the ceiling. If no allowed rate meets the target, the page uses the lowest that levies as much as any of them.
- If a higher rate would meet the target, the headline blames the ceiling, and the page gives the lowest such rate. If one would bring in more but never enough, the page says both. If none would bring in a cent more after collection, the shortfall is explained as it is with no ceiling.
- The revenue-neutral rate is only a comparison, and may be over the ceiling.
- The chart marks the ceiling when it's within the scale. The slider may pass it, and the readout then says that the rate isn't allowed.

## Where the spec was silent

- A typed group is a number of identical properties. For a spread of values, load a roll.
- A cap limits the rise in a bill, and not in an assessed value.
- Last year's bill is last year's rate on the old taxable value, unless another is entered.
- A bill is rounded to the nearest cent. A cap's limit and the sum collected are rounded down.
- The revenue-neutral rate is the lowest that levies as much as last year, under this year's exemptions, minimum and caps. It counts new construction, and takes collection to be the same in both years. The page gives what it would levy, since with few decimals that can be far more. If there is such a rate, a sentence under the headline says whether the answer is above, at or below it.
- A bill's reasons are found by swapping last year's facts for this year's one at a time: the plain rate's bill for one that was entered, then the value, the exemption, the rate and the minimum, and last the cap. Another order would divide the same change differently.
- The rate without caps is the lowest that would meet the target if nobody had one or, under a shortfall, levy as much as the answer. Under a shortfall the page says just that, and never that it's the rate that would be set. If the caps move nothing, no such rate is given. **Moved by caps** is a group's total less what it would pay at that rate with no cap. Both rates are at the chosen precision, so the column adds up to the gap between their levies. That gap is put down to rounding, unless the minimums alone would be enough with no caps.
- No rate is over 100% of taxable value, even with no ceiling.
- A sum that could be misread is refused, such as `2,5` or `250.000`.
- A refused entry stays in its field until it's mended or given up, or another city comes up, by **Start from**, Undo or Redo. Changing Decimals can drop one too, as Limits says. A budget that another tab saves counts as another city if its name differs. When another roll comes up, only the replaced groups' refused entries are dropped.
- On paper, the unit and decimals are plain text, and "Choose a group" is left out.
- At 1,280 pixels wide, no name, count or column is cut off or has to be scrolled to. Names wrap, and the groups' table is drawn smaller if its amounts are very long.
- There can be 50 groups, each of up to 10 million properties and $5 trillion.

## Limits

- Changing Decimals can drop a refused ceiling or last year's rate. The field then shows the figure that counts.
- The warning about ignored columns goes at a reload, and a column with a blank heading is dropped without one.
- Loading a roll a second time ends the warning that a group has no cap.
- With no ceiling, a few uncapped properties can be billed their whole taxable value.
- The climb's "0 of 1 at their cap" counts first bills among a group's parcels, though they have no cap.
- A spreadsheet may read the download's `007` as 7. Nobody has tried that.

## What's proved

The page draws from a report that's worked out from the budget, in site/src/rules. What follows is proved of that report for every budget within the limits above, and working it out always ends, with no overflow or panic. A property is a loaded parcel, or any one of a typed group's.

**The rate**

- The rate is never over the ceiling. It meets the target, and no lower rate at the chosen precision does.
- If no allowed rate meets the target, the shortfall is exactly what's missing, and no allowed rate would make it smaller. The rate is then the lowest that levies as much as any of them.
- Every shortfall has a cause. The ceiling is named exactly when a rate over it would bring in more. It's named alone exactly when such a rate would meet the target, and the lowest of those is given.
- A ceiling changes neither the rate nor the shortfall if it allows the rate that would be set without it.
- Any other cause is true of the bills at the rate that's named for it. The caps are only blamed if some rate, allowed or not, would meet the target without them. But if any taxed property has no cap, the caps aren't blamed even then.
- The revenue-neutral rate is the lowest at the chosen precision that levies as much as last year, and is missing only if none does.

**The bills**

- The bills, totals, levy and revenue are those of the announced rate and the budget's minimum, rounded as above. The report's other rates count the minimum too.
- A property is asked for its tax. If that's under the minimum, it's asked for the minimum or its taxable value, whichever is less.
- A bill is what's asked, unless that would break its cap. It's then the most that the cap allows, which is never below last year's bill.
- A property that paid nothing last year pays all that's asked, and is never marked as capped. No cap holds any bill at $0.
- Last year's bill is the one that was entered, or else last year's rate on the old taxable value. Caps, last year's totals and the revenue-neutral rate all start from that bill.
- At a given rate, the minimum lowers no bill, and raises none past the minimum or its taxable value. It never makes a shortfall larger, or puts up a rate that met the target without it.
- Each reason on a sample bill has the size that's described above, and they add up to its change. A value, an exemption or a rate that didn't change is never a reason, nor is the minimum unless the tax is under it, and none counts in the wrong direction.
- A loaded group's sample is one of its parcels, with its own number, and was billed last year if any was. That it's the middle one is only tested.

**The totals and counts**

- A typed group's total is its bill times its number of properties, and a loaded group's is the sum of its parcels' bills. The totals add up to the levy to the cent, in both years.
- The counts are right: the properties that were billed last year, those of them whose bill is higher now, and the others that get a first bill.
- The bills that the minimum is said to raise are those that would be lower at the same rate without it. The sum that's given is what it adds to the levy.
- The rate at which a group is capped is the lowest, at the chosen precision, at which all of its taxed properties are at their cap. It's missing only if they never all get there, or there's nothing to tax. The count of a group's parcels at their cap is right at any rate.
- The rate without caps is the lowest that would meet the target if nobody had a cap, and is never above the answer. With no shortfall, it's the answer that clearing every cap would give. Under a shortfall it only levies as much as the answer does, so it may be less than the rate that would be set if the caps were lifted.
- **Moved by caps** is a group's total less what it would pay at that rate with no cap. A group only gains if its own cap holds some of its bills down, and if no cap holds any down, nothing is moved.

**A roll**

These begin once the file has been read into a list of parcels. That each row becomes one parcel, with the figures that were meant, is only tested. Nor do they rule out a panic.

- If the parcels are accepted, each is in just the group that it names, in the list's order.
- Loading keeps those groups' names and parcels, last year's rate and the minimum. Each group takes the cap of the old group that's matched with it. Matching them by name is only tested.
- The list behind **Download bills** has one bill for each parcel and one row for each typed group. No parcel's bill breaks its cap, and they add up to their groups' totals and the levy, to the cent, in both years. That they're in the file's order is only tested.
- The parcel that's found has the number that was asked for, and is in the group that's given. None is found only if no parcel has that number.

The page itself calls these proved rules for the download, the climb and each bill that it explains. That it gives them the right rate, minimum and cap is only tested.

Five more things are proved outside the rules. No typed entry causes a panic or takes a budget past its limits. The chart's scale reaches the new, revenue-neutral and last year's rates. The code behind **Print** calls the browser's print. A row only becomes a parcel if its count of cells equals the count of headings. That those are counted rightly is only tested. Nothing is saved unless the page has first found no other tab's budget in the way, or has asked and been told yes. That it finds such a budget is only tested.

## What's only tested

The proofs begin with a budget and end with its report. What comes before and after is tested.

- **Entries:** that what's typed is read as the number that was meant, and changes only its own figure. Saving, undo, and the questions that are asked before work is dropped are tested too, and so is a click on each kind of control straight after an entry, apart from **Print**, **Load a roll** and the selects, which were tried by hand.
- **Tabs:** each way of changing a budget that another tab has overtaken, drawn sessions of two tabs in which some saves fail, and in Chromium a roll that's really too large to keep.
- **Files:** reading a CSV file, with any separator and any spacing of its headings, which files and rows are refused and why, that no parcel comes twice, and that a refused file changes nothing. So are the order of a file's groups, the columns that are named as ignored, the text of the download, and that a formula in it is marked. No test opens it in a spreadsheet.
- **The largest roll:** a page test checks its figures, but not its speed. By hand, in Chromium, rolls of 50,000 parcels loaded in under two seconds, answered an entry in under one, with or without a minimum, and climbed at about 60 frames a second. `stet profile site/src/views/largest.tests --only parcels` times each step.
- **Words and figures on the page:** that each of the report's figures is written correctly beside the right label, and the sentences around them. Page tests read them back for a town that was worked out by hand, in site/src/fixtures.tests, and for twenty generated cities and rolls. Each sentence about having no caps is also checked by clearing them in the model, on generated budgets.
- **What's worked out for display:** percentages, a loaded group's totals of values and exemptions, which side of the revenue-neutral rate the answer is, what's left over, whether a tried rate is over the ceiling, each group's change, the total of **Moved by caps**, what the revenue-neutral rate would levy, the gain in value that a lower rate makes up for, what the rule of thumb leaves out, the sum that one step lower would miss by, and what last year's levy would bring in.
- **The drawing:** the chart, the bars, and the climb, and in Chromium that names and figures fit at 1,280 pixels and on a phone.
- **Printing:** with print styles at a sheet's width, the figures are the screen's, the entries are those that counted, and 50 groups with long names aren't cut off. A click on **Print** is tested to reach the code that calls the browser's print. No test sees the dialog itself, or where the sheets break.

The whole report is also compared with a plain model, in site/src/model.tests, on thousands of generated budgets and rolls of every precision, with and without a minimum. At whole mills the model tries every rate. At finer precisions it tries every mill, and then the finer rates within the last one.

To check the tests, before there were rolls, 126 mistakes were once planted in the page's code, one at a time, and tests were added for those that got through. The last of them, a miswired **Print** button, is now caught too. Of the last 20, which no test had been written for, they first caught 12, so a new slip in the page's details could still get past.

## What's checked as it runs

A saved budget is checked against the limits when it's read, and gives way to the example, with a notice, if it breaks one. For a roll those are each group's limits, and its parcel numbers aren't checked again. Outside the report and the entries, arithmetic that might overflow is checked at each use, and stops with an error in place of a wrong figure.

## Stet's parts

The page uses Stet's look, data_table, tabs, menus, dialog, icons, undo and the file button of uploads, whose queue isn't needed with no server. It leaves out data_table's grid, so that the groups have the same fields as the budget, which read `1.2m` and keep a refused entry beside its reason. It leaves out sortable, since the groups' order changes no figure. It leaves out combobox, since **Find a parcel** answers for just the number that's typed, and suggesting 007 for 07 could give a resident someone else's bill. The charts are drawn by hand, as Stet has no part for them.
