// Drives a brushed motor through an H-bridge, and corrects its duty for dead time.

pub module
