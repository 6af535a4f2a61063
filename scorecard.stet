// Judges a classifier over more cases than you can store, by counting them in fixed bins.

pub module

must only panic explicitly

import ./edges

pub type EdgeError = edges.EdgeError
