// A slant is the light in which an incident is told, and each has a dye for its tufts. No story
// uses two slants that have the same dye.
import ./prose { Prose }

pub type Dye = white | blue | gold | pink | green | violet

pub table Slant | label: Prose    | dye: Dye {
  chatter       | "small talk"    | :white
  rescue        | "a rescue"      | :blue
  theft         | "a theft"       | :gold
  courtship     | "a courtship"   | :pink
  feud          | "a feud"        | :green
  haunting      | "a haunting"    | :violet

  accident      | "an accident"   | :blue
  attack        | "an attack"     | :green
  swindle       | "a swindle"     | :gold
  miracle       | "a miracle"     | :violet
  experiment    | "an experiment" | :pink

  holiday       | "a holiday"     | :blue
  escape        | "an escape"     | :pink
  smuggling     | "a racket"      | :gold
  espionage     | "a spy story"   | :violet
  mutiny        | "a mutiny"      | :green
}
