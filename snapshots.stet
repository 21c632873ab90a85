// Decides from separate process logs whether a condition across processes could have held, or must
// have held, at some moment, without trusting their clocks.

pub module

part logs
