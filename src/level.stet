// A level: a fair, its riders, and how long the organ plays.
import ./fair { Fair, Seat, Spot }

pub data Level { fair: Fair, start: Spot, riders: List<Seat>, beats: Size }
