// The passing of time, and what the garden is playing now.
import ./studio
import ./wind { Drift }

pub var drift = Drift()

pub live tones = studio.garden.tones(@drift)
