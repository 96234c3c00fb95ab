// The garden that's open.
import ./samples
import ./wind { Wind }

pub var garden = samples.first_light()

pub fn set_wind(wind: Wind) { @garden.wind = wind }
