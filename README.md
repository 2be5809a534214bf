# impute

Fills a table's gaps several ways, and pools your analyses so that the gaps widen the uncertainty.
