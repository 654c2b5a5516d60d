// Rules of the form "if this would happen, do that instead", for games, simulations and automation.

pub module

part src/events, src/effects

must only panic explicitly
