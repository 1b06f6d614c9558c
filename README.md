# feel

A simulated bench of vibrating pads and lamps that arranges a tune for touch.
