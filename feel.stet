// Arranges a tune for a bench of vibrating pads and lamps, and plays it on models of their motors.

pub module
