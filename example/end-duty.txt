# End import duty.
set duty_scale to 0

# Raise every rate of VAT in proportion, until the government saves as much as it did.
fix saving(Government)
free vat_scale
