// A sequence that indexes every adjacent pair of symbols, so that all occurrences of one pair can
// be fused without scanning, while original positions stay addressable.

pub module
