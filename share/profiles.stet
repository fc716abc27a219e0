// All that an owner enters about a pet.
import ./names { Name }
import ./plans { Plan }

pub table Species | title: Str {
  dog             | "Dog"
  cat             | "Cat"
  rabbit          | "Rabbit"
  bird            | "Bird"
  other           | "Something else"
}

pub type Instructions = Text where it.char_count() <= 300, "Keep this to 300 characters."

pub data Profile { name: Name, species: Species, instructions: Instructions, plan: Plan }
