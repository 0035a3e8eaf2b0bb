# Reviews

## 2027-01-09, of 9599bd5

I read the rules and the views, and drove the built page in Chromium.

- 440 random budgets, from cents to $5 trillion, with typed and loaded groups, minimums, caps, ceilings and every precision, against a model written for this review. The rates, levy, shortfall, groups' totals, counts of first and raised bills, and every downloaded bill agreed, and the reasons on the sample bill added up.
- 50,000 parcels in 50 groups loaded in 2 seconds, or 4 with 60 more columns, and answered an entry in about 1. A million empty rows did no harm, and a roll too large to save was reported.
- Odd amounts, formulas in names, the same roll twice, the page's own download as a roll, Undo and Redo around entries, removals and examples, two tabs, a saved budget cut short, a minimum at each extreme, sorting, a phone's width and print styles.

I didn't try another browser, a spreadsheet or real paper. Below, "the roll with lots" is the file in site/src/fixtures.tests, loaded into Alder Falls with $12,000 needed.

### Bugs, worst first

**1. A stray comma moves a row's figures without a word, if the row's last cell is blank.**

- Input: the roll with lots, with L-2's row as `L-2,Cho,Vacant lots,4,000,4000,,`. That's eight cells under seven headings, and the other rows have seven.
- Right: the file is refused, as it is when such a row's last cell is filled. README.md says that a file with anything wrong is refused, and that a row that runs past the last column is bad because a stray comma may have moved its figures. With `"4,000"` in quotes, the rate is 12.072 and L-2 is billed $48.29.
- Seen: "Loaded 7 parcels", with no warning about the row. L-2 is billed $0.00 in both years, and the rate is 12.133. With S-1's new value as `790,000` instead, the shop is taxed on $790 and the page gives a rate of 999.999. Any row that leaves a last column of exemptions or last bills blank is open to this.

**2. Under a shortfall, "With no caps, the rate would be…" is false.**

- Input: start from Port Merrin, and read the text under **Who carries the change**.
- Right: with no caps the rate would be 15.39, the levy $26,567,757 and the target met, which is what the page says once the five caps are cleared. The column may keep its definition, but its sentence has to be true: 13.84 is the rate that would levy only as much as the capped answer does.
- Seen: "With no caps, the rate would be 13.84 and the levy $23,891,992." Nothing on the page says that this is another comparison. That levy is over $2.5 million short, so a council would read that lifting the caps gains almost nothing. Likewise Alder Falls with a ceiling of 11 says 10.733 and $63,857,082.80, and clearing its caps gives 11.000 and $65,445,600.

**3. Changing Decimals drops a refused rate.** This one is small.

- Input: in Alder Falls, enter `12` as **Highest rate allowed**, and then `11,5`, which is refused. Set **Decimals** to 2.
- Right: `11,5` and its reason stay. README.md says that a refused entry stays until it's mended or given up, or another city comes up. It does stay if the field was blank before.
- Seen: the field goes back to 12.00 and the refusal is gone, so nothing shows that the new ceiling never counted. **Last year's rate** does the same.

### For the owner to decide

These follow README.md as it stands, but could hurt.

- **One uncapped property can be billed its whole value.** Add a group to Port Merrin, of one new house worth $300,000. The rate goes from 20.58 to 1000.00, the download bills that house $300,000, and the city is still short. The headline no longer blames the caps, though lifting them would meet the target. Only a ceiling prevents this, and there's none at first. Most real rolls will have a first bill. Should the page warn?
- **The warning about ignored columns is easily lost, while the wrong rate stays.** With its last column headed `New exemptions`, the roll with lots gives 7.088 in place of 12.072. The warning goes at a reload, or when another file is chosen and refused, and it's never on paper. If that heading is blank, the column's figures are dropped with no warning at all, as the ticket asked. Should the warning be kept with the roll, and cover a blank heading that has cells under it?
- **Loading a roll again ends the warning that a group has no cap.** With `Riverside Homes` for `Riverside homes`, the first load warns that the group has lost its cap. Load the file again, as one would after mending a heading, and the group still has no cap but isn't named. Should it be?
- **A spreadsheet may change the download's parcel numbers.** `007`, `7`, `1-2` and `123456789012345678` are written bare. By `stet doc csv`, a spreadsheet takes such cells for numbers or dates, so 007 and 7 would become one parcel. I had no spreadsheet to see it in. Marking them would show a `'` in Excel. Which is worse?
- **A cap keeps a bill under the minimum,** which is the open question at the top of README.md.

## 2027-01-09, second review, of 6682fc4

The code is as it was for the review above, whose findings still stand and aren't repeated. I drove the built page in Chromium, where that review didn't go.

- 420 random entries, loads, removals, examples, changes of precision, Undos and Redos. Undo and Redo always brought back the right budget, and at every fifth step the figures, fields and chart were those of a fresh tab.
- A second tab beside one that was frozen, had left and come Back, or held a roll that couldn't be saved.
- About 50 odd files: each separator and line end, other separators inside cells, title and total rows, wrapped headings, short rows and files cut short. 50,000 parcels in Windows-1252 loaded in 2 seconds at 12 MB, and 11 at 93 MB. 50,000 bad rows, or as many groups, were refused in under one.
- Real PDFs, on Letter from light and dark mode, and on A4 with 50 groups. I saw no row or figure cut off.
- Widths from 320 to 1,920 pixels, dragging the chart by touch, the slider's keys, double clicks, **Print** and **Load a roll** straight after an entry, and a levy of $250 trillion.

I didn't try another browser, a spreadsheet or a printer.

### Bugs, worst first

**1. A tab whose roll couldn't be saved erases another tab's work, for good.** This takes a roll that the browser can't keep, so it will be rare: 50,000 parcels with 45-character numbers still fitted.

- Input: in Alder Falls, load 50,000 rows of `N,Shops,200000,300000` under the four required headings, where N is the row's count padded with zeros to 70 digits. The page says that it couldn't keep the roll. Open a second tab, and there set **City** to Elm City, **Revenue needed** to 70m and the Shops' cap to 5, which gives 15.590. Go back to the first tab, and press Undo.
- Right: Elm City stays saved, or the page asks. README.md says that Undo lasts until a change in another tab, and that a budget isn't replaced without a question. With a roll that fits, the other tab's entry does end Undo.
- Seen: Undo is still on, and asks nothing. Both tabs go back to Alder Falls as it comes, at 12.333. The second tab's Undo and Redo are off, Redo in the first brings back only the roll, and Elm City is nowhere in the browser's storage. Removing Shops in the first tab, in place of Undo, erases it too.

**2. A semicolon file with bad rows can be refused for a false reason.** This one is small.

- Input: the roll with lots, parted by semicolons, with `, J` after each owner, as in `H-1;Lee, J;Riverside homes;200000;340000;25000;25000`. Make the owner of L-1 and L-2 `Cho, J; Kim`, with no quotes.
- Right: "It has 2 bad rows", with rows 4 and 5, as README.md promises. The page says just that if the owners have no commas.
- Seen: "It has no Parcel column. It has no Group column. It has no Old value column. It has no New value column." All four are there, and nothing points to the rows that need mending.

### For the owner to decide

README.md doesn't clearly rule these out, but they could hurt. The right rate for the roll with lots is 12.072.

- **A row with too few cells loads with no warning, and so does a file that's cut short.** Drop the last four bytes of the roll with lots, so that it ends in `500000,600`. It says "Loaded 7 parcels", the exempt church is billed $4,312.08, and the rate is 7.194. Or leave out H-1's old value and its comma. Its other figures move left, and the rate is 43.389. Short rows are allowed on purpose, since a spreadsheet may leave off blank cells, but README.md doesn't say so. Should the page warn of a short row among full ones, and of a last row with no line end? The cut above falls within a row's last cell, so only the second would catch it.
- **Two stray quotation marks swallow the parcels between them.** Give L-2 and L-4 a ditto mark, `"`, as their owner. It says "Loaded 5 parcels", L-3 and L-4 are gone, L-2 has L-4's figures, and the rate is 12.134. That's valid CSV, with a cell of three lines, and a spreadsheet wouldn't write it, but a hand edit could. In a large roll only the count would show it. Should the page warn of a cell that holds what look like whole rows?
- **A heading that looks right can be ignored.** With a line break, two spaces or a no-break space inside `New exemption`, the rate is 7.088. The page says that it ignored “New exemption”, just under the line that lists New exemption as a column that it reads, and no difference can be seen. Headings are often wrapped in a spreadsheet. Should any space between a heading's words count as one?
- **The climb counts first bills as if they had a cap.** In the ticket's case 8, each group reads "0 of 1 at their cap", while the note under the groups says that its one parcel has no cap. A typed group in that state reads "no cap". README.md asks for the count, and also says that such a property is shown as uncapped everywhere. Should the count leave them out?
