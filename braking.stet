// Finds where an automatic braking rule stops being good enough.

pub module
