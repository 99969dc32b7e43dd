// When the tour waits for the visitor. Its shots are in tour.stet.
part of visit

// After a visitor has touched a pan, the tour waits this long for them to see what comes of it.
const lingering_seconds: F32 = 14

// The tour takes this long to go to a visitor who has sat down, and look at them.
const greeting_seconds: F32 = 6
