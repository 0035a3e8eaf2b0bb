# Setting the Property Tax Rate

A page that finds the lowest tax rate that raises a needed sum, after exemptions, caps and expected collection. Run `stet run --watch`, and edit the budget and its groups. Stet's pages are experimental.

Proved: the rate is the lowest at the chosen precision that meets the target, group totals add up to the levy, no bill breaks its cap, and no rate up to 100% of taxable value would shrink a stated shortfall. Reading entries and showing figures are only tested.
