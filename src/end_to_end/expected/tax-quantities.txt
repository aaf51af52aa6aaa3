quantity                level  by default
price(Farm)             1.000  free
output(Farm)          1,000.0  free
productivity(Farm)      1.000  fixed
import_price(Farm)      1.000  fixed
tax_rate(Farm)          2.40%  fixed
price(Hotel)            1.000  free
output(Hotel)           800.0  free
productivity(Hotel)     1.000  fixed
import_price(Hotel)     1.000  fixed
tax_rate(Hotel)         2.50%  fixed
income(Work)          1,400.0  free
wage(Work)              1.000  free
real_wage(Work)         1.000  free
jobs(Work)              7,000  fixed
income(Homes)         1,550.0  free
purchases(Homes)      1,320.0  free
import_price(Homes)     1.000  fixed
tax_rate(Homes)         8.39%  fixed
saving_rate(Homes)      7.04%  fixed
purchases(Gov)          201.0  fixed
transfers(Homes)         50.0  fixed
saving(Gov)             230.0  free
purchases(Saving)       350.0  free
import_price(Saving)    1.000  fixed
exports(Farm)           200.0  free
demand(Farm)            200.0  fixed
exports(Hotel)          700.0  free
demand(Hotel)           700.0  fixed
inflow(Work)              0.0  fixed
inflow(Homes)           100.0  fixed
inflow(Gov)               0.0  fixed
inflow(Saving)           20.0  fixed
exchange_rate           1.000  fixed
consumer_prices         1.000  free
duty_rate(Farm)        10.00%  fixed
duty_rate(Hotel)       25.00%  fixed
duty_rate(Homes)       20.00%  fixed
duty_rate(Saving)       5.00%  fixed
duty_scale              1.000  fixed
vat_rate(Farm)          0.00%  fixed
vat_rate(Hotel)         5.00%  fixed
vat_rate(Homes)        10.00%  fixed
vat_rate(Gov)          10.00%  fixed
vat_rate(Saving)        0.00%  fixed
vat_scale               1.000  fixed
