// The school that most scenes are played in.
import ../share/program { Kind }
import ./programs { Outline }

pub fn electrician() -> Outline {
  Outline {
    name: "Electrician",
    kinds: [
      Kind { id: 1, name: "Wiring", required: 200 },
      Kind { id: 2, name: "Conduit", required: 100 },
      Kind { id: 3, name: "Motors", required: 50 },
    ],
  }
}
