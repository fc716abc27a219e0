import icons { Icon }
import ../../share/profiles { Species }

pub view Portrait(species: Species) {
  <span class="portrait"><Icon name={drawing(species)}/></span>
}

table drawing(species: Species) -> icons.Drawing {
  :dog    => icons.dog
  :cat    => icons.cat
  :rabbit => icons.rabbit
  :bird   => icons.bird
  :other  => icons.paw_print
}
