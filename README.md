# scorecard

Judges a classifier over more cases than you can store, by counting them in fixed bins.
