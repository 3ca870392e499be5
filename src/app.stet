// The state of the game. This module knows nothing about the screen.
import ./designer
import ./round { Round }

pub type App { pub round: Round }

pub fn App.new() -> App { App { round: Round.new(designer.design(1, :daisy_bell)) } }
