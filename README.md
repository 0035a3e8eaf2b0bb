# Setting the Property Tax Rate

A budget calculator for a city after a revaluation. It finds the lowest tax rate that raises the revenue needed, after exemptions, caps and expected collection, and shows why some bills rise even though the rate falls. It runs in the browser, with no server. It's written in Stet, whose pages are experimental.

    stet run --watch    # serves the page
    stet prove          # proves the claims
    stet test           # runs the tests, some of them in Chromium

Pick a made-up city or a blank one under **Start from**. Edit the budget and the groups, and press Enter or leave a field to make its entry count. Amounts can be written as `250,000` or `1.2m`. **Climb from zero**, or the slider, shows each group meeting its cap. Below that are a sample bill for each group, and who carries the change. The budget is kept in the browser, and Undo lasts until a reload.

## Where the spec was silent

- A group is a number of identical properties. To model a spread of values, split it into several.
- A cap limits the rise in a bill, and not in an assessed value. So a cap on a property that paid nothing holds it at nothing, and the page warns of that.
- Last year's bill is last year's rate on the old taxable value, unless another is entered.
- A bill is rounded to the nearest cent. A cap's limit and the sum collected are rounded down.
- The revenue-neutral rate is the lowest that levies as much as last year, under this year's exemptions and caps. It counts new construction, and takes collection to be the same in both years. A state's legal definition may differ.
- No rate is over 100% of taxable value. If the target is out of reach, the page uses the lowest rate that levies all that can be levied.
- There can be 50 groups, each of up to 10 million properties and $5 trillion.

## What's proved

These hold for every budget. The claims are in site/src/rules.

- The rate meets the target, and no lower rate at the chosen precision does. Otherwise the shortfall is exactly what's missing, and no rate would make it smaller.
- Each group's total is its bill times its number of properties, and the totals add up to the levy to the cent.
- No bill breaks its cap, or is more than the rate asks. A bill is less than the rate asks only if one more cent would break its cap.
- The revenue-neutral rate is the lowest at that precision that levies as much as last year, and is missing only if none does.
- A group's bills are at their cap from the rate that's given for it, and at no lower rate at that precision.
- The reasons on a sample bill add up to its change.

## What's only tested

- What those claims start from: reading what's typed, turning a precision into a step, and choosing last year's bill.
- How a bill's change is divided among its reasons, what the caps move between groups, and the cause that's given for a shortfall.
- All that's drawn, and saving and undo. Page tests read the figures back for a town that was worked out by hand, in site/src/fixtures.tests.

The solver is also compared with trying every rate, on generated cities. Printing isn't tested.

## Stet's parts

The page uses Stet's look, data_table, tabs, menus, icons and undo. It leaves out data_table's grid, so that the groups have the same fields as the budget, which read `1.2m` and keep a refused entry beside its reason. It leaves out sortable, since the groups' order changes no figure, and asks no questions in a dialog, since every change can be undone. The charts are drawn by hand, as Stet has no part for them.
