// The driver, its claims and the simulator all share `read_time`, so none of them would notice one
// that was too short. A tag takes 2 ms to power up, and then sends two frames of 128 chips.
expect read_time == 2ms + 2 * 128 * 128us
