// A register of employees' rail passes, which deducts the stretches that they cover from business
// trips.
