change demand(Hotels) by -20%
