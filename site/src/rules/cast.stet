// The made-up colleagues who come to a rehearsal.
import ./meeting { Person }

const names: List<Text> = [
  "Priya", "Marcus", "Elena", "Kofi", "Hana", "Diego", "Amara", "Felix", "Noor", "Oscar",
  "Mei", "Jonas", "Zara", "Ivan", "Lucia", "Sam", "Ingrid", "Ravi", "Chloe", "Tariq",
  "Yuki", "Ben", "Sofia", "Emeka", "Freya", "Luis", "Anika", "Owen", "Leila", "Kai",
  "Nina", "Omar", "Rosa", "Hugo", "Asha", "Tom", "Imani", "Jun", "Greta", "Mateo",
  "Alma", "Idris", "Tess", "Arjun", "Lena", "Pablo", "Suki", "Noah", "Vera", "Yusuf",
]

// Once the names run out they're used again, with a number.
pub fn name(person: Person) -> Text {
  first_name = names[person % names.size]
  if person < names.size { first_name } else { "{first_name} {person / names.size + 1}" }
}

expect name(1) == "Marcus" and name(51) == "Marcus 2"
