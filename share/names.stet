// What people call themselves, their households, their pets, and a pet's meals and treats.
pub type Name = Text
  where not it.is_blank() and it.char_count() <= 40, "Enter a name of up to 40 characters."
