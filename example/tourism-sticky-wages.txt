# A fifth fewer visitors come, whatever the price.
change exports(Tourism) by -20%
free demand(Tourism)

# Unskilled wages can't fall, so jobs are lost instead.
fix wage(Unskilled)
free jobs(Unskilled)
