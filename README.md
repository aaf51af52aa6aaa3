# An island economy in balance

`island` fits a general equilibrium model to a table of who pays whom, and works out what a shock
does to prices, wages, output, jobs and trade. SPEC.md has the brief.
