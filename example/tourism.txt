# At any given price, a fifth fewer visitors want to come.
change demand(Tourism) by -20%
