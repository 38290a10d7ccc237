// A link that names a storm, so that two people can play the same one.
import ./rules/storm { Rain, Seed }

pub data Invitation { rain: Rain, seed: Seed }

// Reads the two parts of a link's query. It's none unless both are there and make sense.
pub fn Invitation.read(rain: Str?, storm: Str?) -> Invitation? {
  number = try (try storm).to_int()
  Invitation { rain: try Rain.from_name(try rain), seed: try Seed.of(number) }
}

pub fn Invitation.query(self) -> Text { "?rain={@rain.name}&storm={@seed}" }
