# hysteresis
Turns noisy readings into your own ordered levels, without flicker.
