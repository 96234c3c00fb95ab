// The garden that's open.
import ./samples

pub var garden = samples.first_light()
